// Whether one more link fits in a plan, if the others are retuned to make way for it.
import ./backtracking
import ./plan { Plan }

pub type Fit = fits(Plan) | no_room | gave_up

// Returns a plan that has `link` on the air, and all the links that `plan` has. `effort` goes down
// by about one for each link or channel that's looked at, and the search gives up when it runs out.
// Effort is counted and not timed, so that the same round always has the same result.
pub fn fit(plan: Plan, link: Size, edit effort: Int) -> Fit {
  claim if result is :fits(found) { identical(found.puzzle, plan.puzzle) }

  var trial = copy plan
  match backtracking.make_room(edit trial, link, edit effort) {
    :solved => :fits(trial)
    :dead_end(_) => :no_room
    :out_of_effort => :gave_up
  }
}
