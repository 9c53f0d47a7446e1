// Networks for tests.
import random
import ./network { Channel, Conflict, Link, Network, Reach }

// Link `at` can use `usable[at]`, and starts on the first of those.
pub fn network_of(usable: [List<Channel>], conflicts: [(Size, Size, Reach)]) -> Network {
  Network {
    links: List.filled_by(usable.size, at => Link {
      name: "link-{at}",
      operator: "ann",
      channel: usable[at][0],
      usable_channels: usable[at],
    }),
    conflicts: conflicts.map(((first, second, reach)) => Conflict { first, second, reach }),
  }
}

// Returns a network of up to `max_links` links on channels 1 to 5, from sparse to crowded.
pub fn small_network(edit rng: random.Rng, max_links: Int) -> Network {
  size = 1 + rng.below(max_links)
  var usable = List<List<Channel>>(), conflicts = List<(Size, Size, Reach)>()
  for _ in 0..size { usable.push(some_channels(edit rng)) }

  density = rng.float()
  for first in 0..size {
    for second in 0..first {
      reach: Reach = if rng.chance(0.25) { :neighboring } else { :same }
      if rng.chance(density) { conflicts.push((first, second, reach)) }
      if rng.chance(0.02) { conflicts.push((second, first, :same)) }  // A pair may be listed twice.
    }
  }

  network_of(usable, conflicts)
}

// Returns two to five of the channels 1 to 5, in any order.
pub fn some_channels(edit rng: random.Rng) -> List<Channel> {
  count = 2 + rng.below(4)
  rng.sample<Channel>([1, 2, 3, 4, 5], count)
}

// Returns `size` links that can use channels 1 to `channels`, and that all interfere.
pub fn clique(size: Size, channels: Channel) -> Network {
  var conflicts = List<(Size, Size, Reach)>()
  for first in 0..size {
    for second in 0..first { conflicts.push((first, second, :same)) }
  }

  network_of(List.filled(size, channels_up_to(channels)), conflicts)
}

pub fn channels_up_to(last: Channel) -> List<Channel> {
  List<Channel>.filled_by(last, at => at + 1)
}

// Returns a network whose links already fit where they are, on channels 1 to `channels`, since its
// conflicts are drawn to agree with that plan.
pub fn quiet_network(edit rng: random.Rng, size: Size, pairs: Size, channels: Channel) -> Network {
  plan = List<Channel>.filled_by(size, _ => 1 + rng.below(channels))
  var conflicts = List<(Size, Size, Reach)>()
  while conflicts.size < pairs {
    (first, second) = (rng.below(size), rng.below(size))
    gap = (plan[first] - plan[second]).abs()
    if gap == 0 { continue }
    conflicts.push((first, second, if gap > 1 and rng.chance(0.3) { :neighboring } else { :same }))
  }

  network_of(List.filled(size, channels_up_to(channels)), conflicts)
    .with_channels(plan.map(channel => some(channel)))
}

// The same, but its plan is hidden, since every link starts on channel 1.
pub fn planted_network(
  edit rng: random.Rng,
  size: Size,
  pairs: Size,
  channels: Channel,
) -> Network {
  quiet_network(edit rng, size, pairs, channels).with_channels(List<Channel?>.filled(size, 1))
}
