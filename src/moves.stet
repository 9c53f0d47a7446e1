// The moves from a band's old plan to its new one, and which links are in each other's way.
import ./network { Channel, Conflict, Reach, are_far_enough }

// Where a link was before a round, and where it ends up. A channel is none if it's off the air.
pub data Move { old_channel: Channel?, channel: Channel? }

pub fn Move.takes_part(self) -> Bool { @old_channel is not none and @channel != @old_channel }
pub fn Move.is_bought(self) -> Bool { @takes_part() and @channel is none }
pub fn Move.is_retuned(self) -> Bool { @takes_part() and @channel is not none }

// The code and the claims both call those three, so only this would notice a slip.
claim every move: Move {
  move.is_bought() == ((move.old_channel, move.channel) is (some(_), none))
    and move.is_retuned() == ((move.old_channel, move.channel) is (some(a), some(b)) and a != b)
    and move.takes_part() == (move.is_bought() or move.is_retuned())
}

// Whether this link's old channel and the other's new one are forbidden to a pair of this reach.
fn Move.blocks(self, other: Move, reach: Reach) -> Bool {
  (some(held), some(wanted)) = (@old_channel, other.channel) else return false
  @takes_part()
    and other.is_retuned()
    and (held == wanted or (reach is :neighboring and (held - wanted).abs() == 1))
}

// `links` has a move for each of the band's links. `waiters[link]` has the links that it's in the
// way of while it's on its old channel, once for each entry of their pair.
pub type Moves {
  pub readonly links: List<Move>,
  pub readonly conflicts: List<Conflict>,
  pub readonly waiters: List<List<Size>>,
}
  claim @waiters.size == @links.size
  claim every conflict in @conflicts {
    conflict.first < @links.size and conflict.second < @links.size
  }
  claim lists_waiters(@waiters, @links, @conflicts)

spec fn lists_waiters(waiters: [List<Size>], links: [Move], conflicts: [Conflict]) -> Bool {
  every link in 0..waiters.size {
    every other: Size {
      waiters[link].has(other)
        == any conflict in conflicts { holds_up(links, conflict, link, other) }
    }
  }
}

// Whether, by this entry, `link` is in the other's way for as long as it's on its old channel.
spec fn holds_up(links: [Move], conflict: Conflict, link: Int, other: Int) -> Bool {
  ((conflict.first == link and conflict.second == other)
      or (conflict.first == other and conflict.second == link))
    and links.get(link) is some(leaving)
    and links.get(other) is some(arriving)
    and leaving.takes_part()
    and arriving.is_retuned()
    and not are_far_enough(conflict.reach, leaving.old_channel, arriving.channel)
}

pub fn Moves.new(links: [Move], conflicts: [Conflict]) -> Moves {
  require every conflict in conflicts {
    conflict.first < links.size and conflict.second < links.size
  }

  claim result.links == links and result.conflicts == conflicts

  var waiters = List.filled(links.size, List<Size>())
  for conflict in conflicts {
    Conflict { first, second, reach } = conflict
    if links[first].blocks(links[second], reach) { waiters[first].push(second) }
    if links[second].blocks(links[first], reach) { waiters[second].push(first) }
  }

  Moves { links, conflicts, waiters }
}
