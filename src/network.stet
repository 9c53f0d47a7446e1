// The links in a band, and which of them interfere.
import json { Json }

pub const max_channel = 256
pub const max_links = 2_000
pub const max_conflicts = 50_000

// Two channels are neighbors if their numbers differ by one.
pub type Channel = Int where 1 <= it <= max_channel
pub type Channels = List<Channel> where 1 <= it.size <= max_channel

// A link's name is a segment of a URL's path.
pub type LinkName = Text
  where 1 <= it.size <= 64
      and it.bytes.all(byte => byte.is_letter() or byte.is_digit() or byte is '-' | '_'),
    "must be 1 to 64 letters, digits, hyphens or underscores"

// `operator` is an account's id. `channel` is none once the link has been shut down.
pub data Link { name: LinkName, operator: Text, channel: Channel?, usable_channels: Channels }

// Links that interfere on neighboring channels interfere on the same one too.
pub type Reach = same | neighboring
pub Reach is Json

// Two links that interfere, by their positions in the network.
pub data Conflict { first: Size, second: Size, reach: Reach } where first != second

pub fn Conflict.pair(self) -> (Size, Size) { (min(@first, @second), max(@first, @second)) }

pub data Network { links: List<Link>, conflicts: List<Conflict> }
  where every conflict in conflicts { conflict.first < links.size and conflict.second < links.size }

// Returns this network with each link on the channel at its position in `channels`.
pub fn Network.with_channels(self, channels: [Channel?]) -> Network {
  require channels.size == @links.size
  claim result.conflicts == @conflicts and result.links.size == @links.size
  claim every at in 0..@links.size {
    result.links[at] == Link { ..@links[at], channel: channels[at] }
  }

  links = List.filled_by(@links.size, at => Link { ..@links[at], channel: channels[at] })
  Network { links, conflicts: @conflicts }
}

// Returns each pair once, where it's first listed, and as neighboring if any of its entries is.
pub fn Network.distinct_conflicts(self) -> List<Conflict> {
  claim every entry in @conflicts {
    any merged in result {
      merged.pair() == entry.pair()
        and (merged.reach == entry.reach or merged.reach is :neighboring)
    }
  }

  claim every merged in result {
    any entry in @conflicts {
      merged.pair() == entry.pair() and merged.reach == entry.reach
    }
  }

  var reaches = Map<(Size, Size), Reach>()
  for at, conflict in @conflicts {
    invariant every entry in @conflicts[..at] {
      reaches.get(entry.pair()) is some(reach) and (reach == entry.reach or reach is :neighboring)
    }

    invariant every pair, reach in reaches {
      any entry in @conflicts { entry.pair() == pair and entry.reach == reach }
    }

    pair = conflict.pair()
    if conflict.reach is :neighboring or not reaches.has(pair) { reaches[pair] = conflict.reach }
  }

  reaches.map((pair, reach) => Conflict { first: pair.0, second: pair.1, reach })
}

// What a channel plan has to satisfy. `channels` has an entry for each link, which is none for one
// that's off the air, and `kept` is the channels that stay in use.
pub spec fn Network.allows(self, kept: [Channel], channels: [Channel?]) -> Bool {
  channels.size == @links.size
    and every at in 0..channels.size {
      if channels[at] is some(channel) {
        @links[at].usable_channels.has(channel) and kept.has(channel)
      }
    }
    and every conflict in @conflicts {
      are_far_enough(conflict.reach, channels[conflict.first], channels[conflict.second])
    }
}

// Whether some channel would let `link` join this plan, with no other link retuned.
pub spec fn Network.has_free_channel(
  self,
  kept: [Channel],
  channels: [Channel?],
  link: Int,
) -> Bool {
  0 <= link < channels.size
    and any channel: Channel { @allows(kept, channels.with_item_at(link, some(channel))) }
}

pub spec fn are_far_enough(reach: Reach, first: Channel?, second: Channel?) -> Bool {
  (some(a), some(b)) = (first, second) else return true
  match reach {
    :same => a != b
    :neighboring => a != b and a != b + 1 and a != b - 1
  }
}
