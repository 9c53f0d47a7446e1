// The routes for a round's cutover, which guides its links from the old plan to the new one.
import error
import json { Json }
import server/http { Created, Reply, Request, Response, SignedIn }
import server/saved_state { Tx }
import server/verbs { Verbs }
import ./access { FoundCutover }
import ./cutover { Cutover, Report }
import ./cutover_views { CutoverView, ProgressView, is_fit_for }
import ./moves { Moves }
import ./state { RoundKey, State, database }
import ./urgent

// With every link's `waits_for`, the largest cutover is about 7 MB of JSON.
const whole_cutover = http.Options { cpu: 5s }

pub fn add_routes(edit router: http.Router<Text>) {
  router.with(whole_cutover, group => {
    group.write("POST /bands/:band/rounds/:round/cutover", start)
    group.read("GET /bands/:band/rounds/:round/cutover", show)
  })

  router.write("POST /bands/:band/rounds/:round/cutover/links/:link", report)
  router.write("POST /bands/:band/rounds/:round/cutover/links/:link/undo", undo)
  router.write("POST /bands/:band/rounds/:round/cutover/cancel", cancel)
}

// ## Starting and reading

fn start(caller: SignedIn<Text>, request: Request, band: Str, round: Str) -> Response {
  database.write(request, caller, (state, tx) => {
    Created(start_cutover(edit state, tx, (band, round))).respond()
  })
}

pub fn start_cutover(edit state: State, tx: Tx, round_key: RoundKey) -> CutoverView {
  claim if succeeds {
    stored_moves(state, round_key) is some(moves)
      and state.cutovers.row(round_key) is some(started)
      and started == Cutover(moves)
      and started.is_sound(moves)
  }

  seat = access.coordinator_seat(state, tx.user_id, round_key.0)
  round = error.found(state.rounds.get(round_key))
  access.check_approved(tx.user_id)
  :cleared(settlements) =
    round.stage else fail error.conflict("this round hasn't cleared", code: "not_cleared")
  if state.cutovers.has(round_key) {
    fail error.conflict("this round already has a cutover", code: "cutover_exists")
  }

  access.check_no_round_is_running(state, round_key.0)
  if round.band_version != some(seat.band.version) {
    fail error.conflict("the band may have changed since this round cleared", code: "stale_band")
  }

  cutover = Cutover(seat.band.moves(settlements.value))
  state.cutovers.insert(round_key, cutover)
  access.check_allowance(state.bands, state.rounds, state.cutovers, tx.user_id)
  cutover_views.in_full(FoundCutover { seat, settlements, cutover })
}

spec fn stored_moves(state: State, round_key: RoundKey) -> Moves? {
  (some(band), some(round)) =
    (state.bands.row(round_key.0), state.rounds.row(round_key)) else return none
  :cleared(settlements) = round.stage else return none
  if settlements.value.size == band.network.links.size {
    band.moves(settlements.value)
  } else {
    none
  }
}

fn show(caller: SignedIn<Text>, request: Request, band: Str, round: Str) -> CutoverView {
  database.read(request, state => show_cutover(state, caller.id, (band, round)))
}

pub fn show_cutover(state: State, user_id: Str, round_key: RoundKey) -> CutoverView {
  claim if succeeds {
    state.bands.row(round_key.0) is some(stored)
      and every view in result.links { is_fit_for(view, user_id, stored.coordinator) }
  }

  cutover_views.in_full(access.cutover(state, user_id, round_key))
}

// ## Reports and undos

pub data ReportForm is Json { did: Report }

// What a request asks for: that the step in its `did` be accepted, or be taken back.
pub type Asked = report | undo

fn report(
  caller: SignedIn<Text>,
  request: Request,
  band: Str,
  round: Str,
  link: Str,
  form: ReportForm,
) -> Response {
  change_link(caller, request, (band, round), link, form.did, :report)
}

fn undo(
  caller: SignedIn<Text>,
  request: Request,
  band: Str,
  round: Str,
  link: Str,
  form: ReportForm,
) -> Response {
  change_link(caller, request, (band, round), link, form.did, :undo)
}

fn change_link(
  caller: SignedIn<Text>,
  request: Request,
  round_key: RoundKey,
  name: Str,
  did: Report,
  asked: Asked,
) -> Response {
  urgent.write(
    request,
    caller,
    (state, tx) => match asked {
      :report => add_report(edit state, tx, round_key, name, did)
      :undo => undo_report(edit state, tx, round_key, name, did)
    },
    resent: state => answer_resend(state, caller.id, round_key, name, did, asked),
  )
}

pub fn add_report(
  edit state: State,
  tx: Tx,
  round_key: RoundKey,
  name: Str,
  did: Report,
) -> ProgressView {
  // All that it can save is this report, for the link of that name, if that was its next step.
  claim state.cutovers.differs_only_at(old state.cutovers, round_key)
  claim identical(state.cutovers, old state.cutovers)
    or (stored_moves(state, round_key) is some(moves)
      and (old state).cutovers.row(round_key) is some(earlier)
      and state.cutovers.row(round_key) is some(later)
      and state.rounds.row(round_key)?.stage is some(:cleared(saved))
      and any at, settled in saved.value {
        settled.link == name
          and earlier.next(moves, at) == some(did.step)
          and later.follows(earlier, at, did)
      })

  claim if succeeds {
    state.bands.row(round_key.0) is some(band) and is_fit_for(result, tx.user_id, band.coordinator)
  }

  var found = access.cutover(state, tx.user_id, round_key)
  link = found.link_named(name)
  if not found.has_accepted(link, did) {
    if not found.cutover.is_running() or not found.cutover.accept(found.moves(), link, did) {
      fail error.conflict("that isn't this link's next step", code: "out_of_turn")
    }

    state.cutovers.put(round_key, found.cutover)
  }

  cutover_views.one_link(found, link)
}

pub fn undo_report(
  edit state: State,
  tx: Tx,
  round_key: RoundKey,
  name: Str,
  did: Report,
) -> ProgressView {
  // All that it can save is the link of that name going back, if that report may be taken back.
  claim state.cutovers.differs_only_at(old state.cutovers, round_key)
  claim if fails { identical(state.cutovers, old state.cutovers) }
  claim if succeeds {
    stored_moves(state, round_key) is some(moves)
      and (old state).cutovers.row(round_key) is some(earlier)
      and earlier.is_running()
      and state.rounds.row(round_key)?.stage is some(:cleared(saved))
      and any at, settled in saved.value {
        settled.link == name
          and (tx.user_id == settled.operator
            or tx.user_id == state.bands.row(round_key.0)?.coordinator)
          and earlier.may_undo(moves, at, did)
          and state.cutovers.row(round_key) == some(earlier.without_latest(at))
      }
  }

  claim if succeeds {
    state.bands.row(round_key.0) is some(band) and is_fit_for(result, tx.user_id, band.coordinator)
  }

  var found = access.cutover(state, tx.user_id, round_key)
  link = found.link_named(name)
  check_running(found.cutover)
  match found.cutover.take_back(found.moves(), link, did) {
    :undone => {}
    :not_latest => fail error.conflict("that isn't this link's latest report", code: "cannot_undo")
    :relied_on => fail error.conflict("another link relies on that report", code: "cannot_undo")
  }

  state.cutovers.put(round_key, found.cutover)
  cutover_views.one_link(found, link)
}

// Answers a report or an undo that's resent under its Idempotency-Key, and changes nothing.
pub fn answer_resend(
  state: State,
  user_id: Str,
  round_key: RoundKey,
  name: Str,
  did: Report,
  asked: Asked,
) -> ProgressView {
  // It shows the link of that name as it's now stored, and only if what was asked for still holds.
  claim if succeeds {
    state.cutovers.row(round_key) is some(stored)
      and state.rounds.row(round_key)?.stage is some(:cleared(saved))
      and result.name == name
      and any at, settled in saved.value {
        settled.link == name
          and stored.links.get(at) is some(progress)
          and progress.has_accepted(settled.move(), did) == (asked is :report)
          and result.state == progress.state
          and if stored.is_running() {
            stored_moves(state, round_key) is some(moves) and result.next == stored.next(moves, at)
          } else {
            result.next is none
          }
      }
  }

  // A crew is never told that its report stands while the link hasn't got that far.
  claim if succeeds and asked is :report {
    result.state is :done or (did is :pause and result.state is :paused)
  }

  claim if succeeds {
    state.bands.row(round_key.0) is some(band) and is_fit_for(result, user_id, band.coordinator)
  }

  found = access.cutover(state, user_id, round_key)
  link = found.link_named(name)
  still_holds = match asked {
    :report => found.has_accepted(link, did)
    :undo => not found.has_accepted(link, did)
  }

  if not still_holds {
    fail error.conflict(
      "the link has changed since this was first sent, so read the link, and use a new key",
      code: "superseded",
    )
  }

  cutover_views.one_link(found, link)
}

fn check_running(cutover: Cutover) {
  if not cutover.is_running() {
    fail error.conflict("this cutover is already over", code: "cutover_over")
  }
}

// ## Canceling

fn cancel(caller: SignedIn<Text>, request: Request, band: Str, round: Str) -> Response {
  urgent.write(
    request,
    caller,
    (state, tx) => cancel_cutover(edit state, tx, (band, round)),
    resent: state => show_cutover(state, caller.id, (band, round)),
  )
}

pub fn cancel_cutover(edit state: State, tx: Tx, round_key: RoundKey) -> CutoverView {
  claim if succeeds {
    (old state).cutovers.row(round_key) is some(earlier)
      and state.cutovers.row(round_key) == some(Cutover { ..earlier, is_canceled: true })
  }

  _ = access.coordinator_seat(state, tx.user_id, round_key.0)
  var found = access.cutover(state, tx.user_id, round_key)
  check_running(found.cutover)

  found.cutover.is_canceled = true
  state.cutovers.put(round_key, found.cutover)
  cutover_views.in_full(found)
}
