// A channel plan that's legal at all times. A search can change it only by putting a link on the
// air, which takes off any link that's in the way, or by taking one off. So however a search is
// written, it can't make an illegal plan.
import ./network { Channel, Conflict, Network, Reach, are_far_enough }

// Another link that interferes, unless its channel is more than `spread` away.
pub data Rival { link: Size, spread: Spread }
pub type Spread = Int where 0 <= it <= 1

// Whether the rival, on the channel `held`, keeps the other link off `wanted`.
pub fn Rival.blocks(self, held: Channel, wanted: Channel) -> Bool {
  (held - wanted).abs() <= @spread
}

table spread_of(reach: Reach) -> Spread {
  :same        => 0
  :neighboring => 1
}

// A network and the channels that it has to fit in, arranged for looking up by link.
pub type Puzzle {
  pub readonly network: Network,
  pub readonly kept: List<Channel>,
  pub readonly choices: List<List<Channel>>,
  pub readonly rivals: List<List<Rival>>,
}
  claim @choices.size == @network.links.size and @rivals.size == @network.links.size
  claim every link in 0..@choices.size {
    every channel: Channel {
      @choices[link].has(channel)
        == (@network.links[link].usable_channels.has(channel) and @kept.has(channel))
    }
  }
  claim every conflict in @network.conflicts { is_covered(@rivals, conflict) }
  claim are_real(@rivals, @network.conflicts)

// The pair is listed with its own spread, or with the wider one from another of its entries.
spec fn is_covered(rivals: [List<Rival>], conflict: Conflict) -> Bool {
  is_listed(rivals, conflict, spread_of(conflict.reach)) or is_listed(rivals, conflict, 1)
}

spec fn is_listed(rivals: [List<Rival>], conflict: Conflict, spread: Spread) -> Bool {
  conflict.first < rivals.size
    and conflict.second < rivals.size
    and rivals[conflict.first].has(Rival { link: conflict.second, spread })
    and rivals[conflict.second].has(Rival { link: conflict.first, spread })
}

// Each rival comes from one of the conflicts.
spec fn are_real(rivals: [List<Rival>], conflicts: [Conflict]) -> Bool {
  every link in 0..rivals.size {
    every rival in rivals[link] {
      any conflict in conflicts {
        rival.spread == spread_of(conflict.reach)
          and ((conflict.first == link and conflict.second == rival.link)
            or (conflict.second == link and conflict.first == rival.link))
      }
    }
  }
}

pub fn Puzzle.new(network: Network, kept: [Channel]) -> Puzzle {
  claim result.network == network and result.kept == kept

  // A channel counts once, where it's first listed, or the searches would try it again and again.
  choices = network.links.map(link => {
    Set.of(link.usable_channels).keys().filter(channel => kept.has(channel))
  })

  // So does a pair, or its repeats would use up a search's effort.
  conflicts = network.distinct_conflicts()
  var rivals = List.filled(network.links.size, List<Rival>())
  for at, conflict in conflicts {
    // Each pair so far is listed under both of its links.
    invariant every done in conflicts[..at] { is_listed(rivals, done, spread_of(done.reach)) }

    spread = spread_of(conflict.reach)
    rivals[conflict.first].push(Rival { link: conflict.second, spread })
    rivals[conflict.second].push(Rival { link: conflict.first, spread })
  }

  Puzzle { network, kept, choices, rivals }
}

pub type Plan { pub readonly puzzle: Frozen<Puzzle>, pub readonly channels: List<Channel?> }
  claim @puzzle.network.allows(@puzzle.kept, @channels)

// Returns a plan with no link on the air.
pub fn Plan.new(take puzzle: Puzzle) -> Plan {
  claim result.puzzle.value == old puzzle

  channels = List<Channel?>.filled(puzzle.choices.size, none)
  Plan { puzzle: Frozen.of(puzzle), channels }
}

pub data Placement { link: Size, channel: Channel }

// Puts a link on a channel. Returns the links that were taken off the air to make way for it, and
// where they were.
pub fn Plan.place(edit self, link: Size, channel: Channel) -> List<Placement> {
  proved require link < @channels.size and @puzzle.choices[link].has(channel)
  claim @channels[link] == some(channel)
  claim every moved in result {
    moved.link < @channels.size and @puzzle.choices[moved.link].has(moved.channel)
  }

  var displaced = List<Placement>()
  for at, rival in @puzzle.rivals[link] {
    invariant every done in @puzzle.rivals[link][..at] {
      not (@channels[done.link] is some(held) and done.blocks(held, channel))
    }

    if @channels[rival.link] is some(held) and rival.blocks(held, channel) {
      displaced.push(Placement { link: rival.link, channel: held })
      @channels[rival.link] = none
    }
  }

  @channels[link] = channel
  displaced
}

pub fn Plan.lift(edit self, link: Size) { @channels[link] = none }

// Whether `link` could be on this channel without displacing another.
pub fn Plan.is_free(self, link: Size, channel: Channel) -> Bool {
  claim if link < @channels.size and @puzzle.choices[link].has(channel) {
    result == @puzzle.network.allows(@puzzle.kept, @channels.with_item_at(link, some(channel)))
  }

  not @puzzle.rivals[link].any(rival => {
    @channels[rival.link] is some(held) and rival.blocks(held, channel)
  })
}

// Whether `link` is on the air, or has no free channel to go on.
pub spec fn Plan.is_settled(self, link: Size) -> Bool {
  @channels.get(link) is some(some(_))
    or not @puzzle.network.has_free_channel(@puzzle.kept, @channels, link)
}

// Puts a link that's off the air on its old channel if that's free, or else on its lowest free one.
// If it has none, it stays off.
pub fn Plan.add_if_free(edit self, link: Size) {
  require link < @channels.size and @channels[link] is none
  claim @is_settled(link)
  claim every other: Size {
    if (old self).is_settled(other) { @is_settled(other) }
  }

  free = @puzzle.choices[link].filter(channel => @is_free(link, channel))
  @channels[link] = if @old_channel(link) is some(former) and free.has(former) {
    former
  } else {
    free.min()
  }
}

pub fn Plan.links_on_air(self) -> List<Size> {
  List<Size>.filled_by(@channels.size, link => link).filter(link => @channels[link] is not none)
}

// Takes every link off the air, and then puts these on their old channels. Returns the ones that
// are left off, since their channel isn't kept or another of them displaced them.
pub fn Plan.start_over(edit self, links: [Size]) -> List<Size> {
  claim identical(@puzzle, old @puzzle)

  for link in 0..@channels.size { @lift(link) }
  for link in links {
    if @old_channel(link) is some(former) { _ = @place(link, former) }
  }

  links.filter(link => @channels[link] is none)
}

// Returns the channel that the link had before the round, if the round keeps it.
pub fn Plan.old_channel(self, link: Size) -> Channel? {
  channel = try @puzzle.network.links[link].channel
  if @puzzle.choices[link].has(channel) { channel } else { none }
}
