// The routes for a round's cutover, which guides its links from the old plan to the new one.
import error
import server/http { Created, Reply, Request, Response, SignedIn }
import server/saved_state { Tx }
import server/verbs { Verbs }
import ./access
import ./cutover { Cutover }
import ./cutover_views { CutoverView }
import ./rounds
import ./state { State, database }

// With every link's `waits_for`, the largest cutover is about 7 MB of JSON.
const whole_cutover = http.Options { cpu: 5s }

pub fn add_routes(edit router: http.Router<Text>) {
  router.with(whole_cutover, group => {
    group.write("POST /bands/:band/rounds/:round/cutover", start)
    group.read("GET /bands/:band/rounds/:round/cutover", show)
  })
}

fn start(caller: SignedIn<Text>, request: Request, band: Str, round: Str) -> Response {
  database.write(request, caller, (state, tx) => {
    Created(start_cutover(edit state, tx, band, round)).respond()
  })
}

pub fn start_cutover(edit state: State, tx: Tx, band: Str, round: Str) -> CutoverView {
  seat = access.coordinator_seat(state, tx.user_id, band)
  found = error.found(state.rounds.get((band, round)))
  access.check_approved(tx.user_id)
  :cleared(settlements) =
    found.stage else fail error.conflict("this round hasn't cleared", code: "not_cleared")
  if state.cutovers.has((band, round)) {
    fail error.conflict("this round already has a cutover", code: "cutover_exists")
  }

  rounds.check_none_running(state, band)
  if found.band_version != some(seat.band.version) {
    fail error.conflict("the band may have changed since this round cleared", code: "stale_band")
  }

  cutover = Cutover(seat.band.moves(settlements.value))
  state.cutovers.insert((band, round), cutover)
  cutover_views.in_full(seat, settlements.value, cutover)
}

fn show(caller: SignedIn<Text>, request: Request, band: Str, round: Str) -> CutoverView {
  database.read(request, state => show_cutover(state, caller.id, band, round))
}

pub fn show_cutover(state: State, user_id: Str, band: Str, round: Str) -> CutoverView {
  (seat, settlements, cutover) = access.cutover(state, user_id, band, round)
  cutover_views.in_full(seat, settlements.value, cutover)
}
