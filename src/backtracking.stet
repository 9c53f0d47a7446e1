// An exhaustive search for room for one more link.
//
// It pins the link to a channel, then does the same for each link that this displaced, and so on.
// Links that nothing displaces stay where they are, so it seldom looks at much of the network.
import ./network { Channel, max_channel }
import ./plan { Plan }

pub type Verdict =
  | solved
  // There's no room while these links stay on the channels that they're pinned to.
  | dead_end(Set<Size>)
  | out_of_effort

// Puts `link` on the air along with all the links that already are. `effort` goes down by about one
// for each link or channel that's looked at. If that runs out, some links may be left off the air.
pub fn make_room(edit plan: Plan, link: Size, edit effort: Int) -> Verdict {
  claim identical(plan.puzzle, old plan.puzzle)

  var is_pinned = List.filled(plan.channels.size, false)
  settle(edit plan, [link], edit is_pinned, edit effort)
}

// Finds channels for the `waiting` links. At a dead end, it leaves the plan as it was.
fn settle(
  edit plan: Plan,
  waiting: [Size],
  edit is_pinned: List<Bool>,
  edit effort: Int,
) -> Verdict {
  claim identical(plan.puzzle, old plan.puzzle)

  // Taking the link with the fewest options first finds dead ends early.
  counts = waiting.map(link => options_for(plan, link, is_pinned, edit effort).size)
  link = waiting[counts.find_min_by(count => count) else return :solved]

  var culprits = Set<Size>()
  for channel in options_for(plan, link, is_pinned, edit effort) {
    if effort <= 0 { return :out_of_effort }
    displaced = plan.place(link, channel)
    is_pinned[link] = true
    still_waiting = waiting.filter(other => other != link) + displaced.map(moved => moved.link)

    // allow(may-not-terminate): Each level pins another link, and a pinned link is never displaced.
    verdict = settle(edit plan, still_waiting, edit is_pinned, edit effort)
    :dead_end(blamed) = verdict else return verdict

    is_pinned[link] = false
    plan.lift(link)
    for moved in displaced { _ = plan.place(moved.link, moved.channel) }

    // If this link's channel played no part in the dead end, its others would lead there too.
    if not blamed.has(link) { return verdict }
    culprits.add_all(blamed)
    effort -= blamed.size
  }

  _ = culprits.swap_remove(link)
  for rival in plan.puzzle.rivals[link] {
    if is_pinned[rival.link] { culprits.add(rival.link) }
  }

  :dead_end(culprits)
}

// Returns the channels that no pinned link keeps `link` off, with those that displace the fewest
// links first.
fn options_for(plan: Plan, link: Size, is_pinned: [Bool], edit effort: Int) -> List<Channel> {
  claim every channel in result { plan.puzzle.choices[link].has(channel) }

  var is_barred = [false; max_channel + 2], in_the_way = [0; max_channel + 2]
  for rival in plan.puzzle.rivals[link] {
    held = plan.channels[rival.link] else continue
    for channel in (held - rival.spread)..=(held + rival.spread) {
      in_the_way[channel] += 1
      if is_pinned[rival.link] { is_barred[channel] = true }
    }
  }

  effort -= plan.puzzle.rivals[link].size + plan.puzzle.choices[link].size
  plan.puzzle.choices[link]
    .filter(channel => not is_barred[channel])
    .sorted_by(channel => in_the_way[channel])
}
