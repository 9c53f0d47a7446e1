// Whether one more link fits in a plan, if the others are retuned to make way for it.
import ./backtracking
import ./plan { Plan }
import ./shuffling

// The most effort that one search spends on each of its first two methods.
const largest_share = 1_000_000

pub type Fit = fits(Plan) | no_room | gave_up

// Returns a plan that has `link` on the air, and all the links that `plan` has. `effort` goes down
// by about one for each link or channel that's looked at, and the search gives up when it runs out.
// Effort is counted and not timed, so that the same round always has the same result.
pub fn fit(plan: Plan, link: Size, edit effort: Int) -> Fit {
  claim if result is :fits(found) { identical(found.puzzle, plan.puzzle) }

  // Backtracking settles the easy cases either way, and it's the only way to a sure "no".
  var trial = copy plan, share = min(effort / 4, largest_share)
  effort -= share
  verdict = backtracking.make_room(edit trial, link, edit share)
  effort += share  // what it didn't use
  match verdict {
    :solved => return :fits(trial)
    :dead_end(_) => return :no_room
    :out_of_effort => {}
  }

  // The band's old plan may be one that no search would find again, so that's tried next.
  trial = plan
  share = min(effort / 8, largest_share)
  effort -= share
  has_room = shuffling.make_room_in_old_plan(edit trial, link, edit share)
  effort += share
  if has_room { return :fits(trial) }

  // Where backtracking gets lost, shuffling does far better with the rest of the effort.
  trial = plan
  if shuffling.make_room(edit trial, link, edit effort) { :fits(trial) } else { :gave_up }
}
