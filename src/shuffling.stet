// A quick search for room for one more link, which can't tell when there's none.
//
// It keeps putting a displaced link on whichever channel displaces least. A link weighs more each
// time that it has to be placed, so the search stops going around in circles and pushes other links
// instead. In a crowded network, that finds room long before backtracking would.
import random
import ./network { Channel, max_channel }
import ./plan { Plan }

// How much more a link weighs at first if it's on its old channel. Without that, a few links that
// need a new channel can stir up the whole of a plan that was nearly right.
const settled_weight = 20

// Puts `link` on the air along with all the links that already are, and returns true. If `effort`
// runs out first, it returns false, and some links are left off the air.
pub fn make_room(edit plan: Plan, link: Size, edit effort: Int) -> Bool {
  claim identical(plan.puzzle, old plan.puzzle)

  place_all(edit plan, [link], List.filled(plan.channels.size, 1), link, edit effort)
}

// The same, but it starts from the channels that the links had before the round. Putting them there
// isn't counted as effort, so links that can all stay where they were always fit.
pub fn make_room_in_old_plan(edit plan: Plan, link: Size, edit effort: Int) -> Bool {
  claim identical(plan.puzzle, old plan.puzzle)

  left_off = plan.start_over(plan.links_on_air() + [link])
  weights = plan.channels.map(channel => if channel is none { 1 } else { settled_weight })
  place_all(edit plan, left_off, weights, link, edit effort)
}

fn place_all(
  edit plan: Plan,
  take waiting: List<Size>,
  take weights: List<Int>,
  seed: Int,
  edit effort: Int,
) -> Bool {
  claim identical(plan.puzzle, old plan.puzzle)

  // The seed is fixed, so that the same round always has the same result.
  var rng = random.new(seed)
  while not waiting.is_empty() {
    if effort <= 0 { return false }
    next = waiting.swap_remove(rng.below(waiting.size))
    channel = lightest_channel(plan, next, weights, edit rng) else return false
    for moved in plan.place(next, channel) { waiting.push(moved.link) }
    weights[next] += 1
    effort -= plan.puzzle.rivals[next].size + plan.puzzle.choices[next].size
  }

  true
}

// Returns the channel on which `link` would displace the least weight, choosing at random in a tie.
fn lightest_channel(plan: Plan, link: Size, weights: [Int], edit rng: random.Rng) -> Channel? {
  claim if result is some(channel) { plan.puzzle.choices[link].has(channel) }

  var in_the_way = [0; max_channel + 2]
  for rival in plan.puzzle.rivals[link] {
    held = plan.channels[rival.link] else continue
    for channel in (held - rival.spread)..=(held + rival.spread) {
      in_the_way[channel] += weights[rival.link]
    }
  }

  plan.puzzle.choices[link].min_by(channel => (in_the_way[channel], rng.next()))
}
