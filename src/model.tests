// A slow, plain reading of the spec, which shares no code with the real one.
import ./network { Channel, Network }
import ./terms { Cents, Terms }

// Whether all of `links` can be on the air in the `kept` channels. It tries every plan.
pub fn can_fit(network: Network, kept: [Channel], links: [Size]) -> Bool {
  can_extend(network, kept, Map<Size, Channel>(), links)
}

fn can_extend(network: Network, kept: [Channel], plan: Map<Size, Channel>, rest: [Size]) -> Bool {
  link = rest.first() else return true
  kept.any(channel => {
    var longer = copy plan
    longer[link] = channel
    network.links[link].usable_channels.has(channel)
      and is_quiet(network, longer)
      and can_extend(network, kept, longer, rest[1..])
  })
}

// Whether no two of the plan's links interfere.
pub fn is_quiet(network: Network, plan: Map<Size, Channel>) -> Bool {
  network.conflicts.all(conflict => {
    (some(a), some(b)) = (plan.get(conflict.first), plan.get(conflict.second)) else return true
    (a - b).abs() >= if conflict.reach is :same { 1 } else { 2 }
  })
}

// Runs the auction one step of the offer at a time. Returns each link's payment, which is none for
// a link that isn't bought, or returns none if the links that aren't for sale don't fit.
pub fn payments(network: Network, terms: Terms, prices: [Cents?]) -> List<Int?>? {
  var retuned = List<Size>(), waiting = List<(Size, Int)>()
  for link, price in prices {
    if network.links[link].channel is none { continue }
    if price is some(sealed) and sealed <= terms.opening_offer {
      waiting.push((link, sealed))
    } else {
      retuned.push(link)
    }
  }

  if not can_fit(network, terms.kept, retuned) { return none }

  var paid = List<Int?>.filled(prices.size, none)
  var offer: Int = terms.opening_offer, offer_before: Int = terms.opening_offer
  while not waiting.is_empty() {
    for (link, price) in waiting {
      if not can_fit(network, terms.kept, retuned + [link]) {
        paid[link] = if price <= offer { offer } else { offer_before }
      }
    }

    waiting.retain(((link, _)) => paid[link] is none)

    // The dearest link goes first. An offer of 0 can't fall, so what still fits then is retuned.
    dearest = waiting.find_min_by(((link, price)) => (-price, link)) else break
    if waiting[dearest].1 > offer or offer == 0 {
      retuned.push(waiting.remove(dearest).0)
    } else {
      offer_before = offer
      offer = max(offer - terms.step, 0)
    }
  }

  paid
}

// The kept channels that `link` could take in this plan with no other link retuned, lowest first.
pub fn free_channels(
  network: Network,
  kept: [Channel],
  plan: Map<Size, Channel>,
  link: Size,
) -> List<Channel> {
  kept.sorted().filter(channel => {
    var longer = copy plan
    longer[link] = channel
    network.links[link].usable_channels.has(channel) and is_quiet(network, longer)
  })
}

// Goes through the links that have a payment, highest first and as listed in a tie. Returns the
// plan with each one added that then has a free channel.
pub fn with_spared(
  network: Network,
  kept: [Channel],
  take plan: Map<Size, Channel>,
  take unseen: List<Int?>,
) -> Map<Size, Channel> {
  while unseen.filter_map(payment => payment).max() is some(highest) {
    link = unseen.find(some(highest)) else break
    unseen[link] = none
    for channel in free_channels(network, kept, plan, link) {
      if not plan.has(link) or network.links[link].channel == channel { plan[link] = channel }
    }
  }

  plan
}
