// A slow, plain reading of the spec, which shares no code with the real one.
import ./network { Channel, Network }

// Whether all of `links` can be on the air in the `kept` channels. It tries every plan.
pub fn can_fit(network: Network, kept: [Channel], links: [Size]) -> Bool {
  can_extend(network, kept, Map<Size, Channel>(), links)
}

fn can_extend(network: Network, kept: [Channel], plan: Map<Size, Channel>, rest: [Size]) -> Bool {
  link = rest.first() else return true
  kept.any(channel => {
    var longer = copy plan
    longer[link] = channel
    network.links[link].usable_channels.has(channel)
      and is_quiet(network, longer)
      and can_extend(network, kept, longer, rest[1..])
  })
}

fn is_quiet(network: Network, plan: Map<Size, Channel>) -> Bool {
  network.conflicts.all(conflict => {
    (some(a), some(b)) = (plan.get(conflict.first), plan.get(conflict.second)) else return true
    (a - b).abs() >= if conflict.reach is :same { 1 } else { 2 }
  })
}
