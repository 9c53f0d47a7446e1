// Retuning a link is work for its operator, and the auction's searches move links freely. This
// puts back the ones that it can. It doesn't look for the fewest retunes possible.
import ./plan { Plan }
import ./search { fit }

// Keeps the same links on the air, with more of them on their old channels if it can.
pub fn tidy(edit plan: Plan, effort: Int) {
  claim identical(plan.puzzle, old plan.puzzle)

  if rebuild_from_old_channels(plan, effort) is some(rebuilt) { plan = rebuilt }
  while return_links(edit plan) {}
}

// Starts again with every link that can be on its old channel, and fits the others around those.
// Returns none if the search gives up.
fn rebuild_from_old_channels(plan: Plan, effort: Int) -> Plan? {
  claim if result is some(rebuilt) { identical(rebuilt.puzzle, plan.puzzle) }

  var rebuilt = copy plan, effort_left = effort
  for link in rebuilt.start_over(plan.links_on_air()) {
    :fits(found) = fit(rebuilt, link, edit effort_left) else return none
    rebuilt = found
  }

  rebuilt
}

// Moves each link back to its old channel if that's free. Returns whether any link moved.
fn return_links(edit plan: Plan) -> Bool {
  claim identical(plan.puzzle, old plan.puzzle)

  var has_moved = false
  for link in 0..plan.channels.size {
    current = plan.channels[link] else continue
    former = plan.old_channel(link) else continue
    if current == former or not plan.is_free(link, former) { continue }
    _ = plan.place(link, former)
    has_moved = true
  }

  has_moved
}
