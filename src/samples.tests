// Networks for tests.
import ./network { Channel, Conflict, Link, Network, Reach }

// Link `at` can use `usable[at]`, and starts on the first of those.
pub fn network_of(usable: [List<Channel>], conflicts: [(Size, Size, Reach)]) -> Network {
  Network {
    links: List.filled_by(usable.size, at => Link {
      name: "link-{at}",
      operator: "ann",
      channel: usable[at][0],
      usable_channels: usable[at],
    }),
    conflicts: conflicts.map(((first, second, reach)) => Conflict { first, second, reach }),
  }
}
