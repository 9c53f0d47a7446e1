// The routes for a band's rounds.
import error
import json { Json }
import server/http { Created, Reply, Request, Response, SignedIn }
import server/saved_state { Tx }
import server/verbs { Verbs }
import ./access { Seat }
import ./bad_input { bad_field }
import ./network { Channels }
import ./paging { WantedPage }
import ./round_views { RoundView }
import ./state { Round, Rounds, State, database, max_rounds_per_band }
import ./terms { Cents, Step, Terms }
import ./urgent

pub fn add_routes(edit router: http.Router<Text>) {
  router.write("POST /bands/:band/rounds", open)
  router.read("GET /bands/:band/rounds", list)
  router.read("GET /bands/:band/rounds/:round", show)
  router.write("POST /bands/:band/rounds/:round/cancel", cancel)
}

pub data RoundForm is Json {
  keep_channels: Channels,
  opening_offer_cents: Cents,
  step_cents: Step,
  budget_cents: Cents,
  closes_at: Moment,
}

fn open(caller: SignedIn<Text>, request: Request, band: Str, form: RoundForm) -> Response {
  database.write(request, caller, (state, tx) => {
    Created(add_round(edit state, edit tx, band, form)).respond()
  })
}

pub fn add_round(edit state: State, edit tx: Tx, band: Str, form: RoundForm) -> RoundView {
  claim if succeeds {
    state.rounds.row((band, result.id)) is some(round)
      and round.terms.kept == form.keep_channels
      and round.terms.opening_offer == form.opening_offer_cents
      and round.terms.step == form.step_cents
      and round.terms.budget == form.budget_cents
      and round.closes_at == form.closes_at
  }

  seat = access.coordinator_seat(state, tx.user_id, band)
  access.check_approved(tx.user_id)
  if form.closes_at <= tx.now { fail bad_field("closes_at", "has already passed") }
  access.check_band_is_idle(state, band)
  opened = insert_round(edit state.rounds, edit tx, seat, band, form)
  access.check_allowance(state.bands, state.rounds, state.cutovers, tx.user_id)
  opened
}

// This gets just the table of rounds, so that the privacy proof needn't look inside it.
fn insert_round(
  edit rounds: Rounds,
  edit tx: Tx,
  seat: Seat,
  band: Str,
  form: RoundForm,
) -> RoundView {
  if rounds.count_under(band) >= max_rounds_per_band {
    fail error.conflict("this band has had {max_rounds_per_band} rounds", code: "too_many_rounds")
  }

  terms = Terms {
    kept: form.keep_channels,
    opening_offer: form.opening_offer_cents,
    step: form.step_cents,
    budget: form.budget_cents,
  }

  id = tx.new_id()
  link_count = seat.band.network.links.size
  round = Round { terms, closes_at: form.closes_at, stage: :open, link_count }
  rounds.insert((band, id), round)
  round_views.summary(seat, id, round)
}

fn cancel(caller: SignedIn<Text>, request: Request, band: Str, round: Str) -> Response {
  urgent.write(
    request,
    caller,
    (state, tx) => cancel_round(edit state, tx, band, round),
    resent: state => show_round(state, caller.id, band, round),
  )
}

pub fn cancel_round(edit state: State, tx: Tx, band: Str, round: Str) -> RoundView {
  claim if succeeds { state.rounds.row((band, round))?.stage is some(:canceled) }

  seat = access.coordinator_seat(state, tx.user_id, band)
  var found = error.found(state.rounds.get((band, round)))
  if not found.is_running() {
    fail error.conflict("this round is already over", code: "round_over")
  }

  found.stage = :canceled
  state.rounds.put((band, round), found)
  round_views.summary(seat, round, found)
}

pub data RoundList { rounds: List<RoundView>, next: Text? }
RoundList is Json { writes_null = true }

fn list(caller: SignedIn<Text>, request: Request, band: Str, wanted: WantedPage) -> RoundList {
  database.read(request, state => list_rounds(state, caller.id, band, wanted))
}

// Lists the newest round first.
pub fn list_rounds(state: State, user_id: Str, band: Str, wanted: WantedPage) -> RoundList {
  seat = access.seat(state, user_id, band)
  rows = state.rounds.all().under(band).reversed()
  page =
    rows.page(wanted.from, wanted.limit, ((_, id), round) => round_views.summary(seat, id, round))
  RoundList { rounds: page.items, next: page.next }
}

fn show(caller: SignedIn<Text>, request: Request, band: Str, round: Str) -> RoundView {
  database.read(request, state => show_round(state, caller.id, band, round))
}

pub fn show_round(state: State, user_id: Str, band: Str, round: Str) -> RoundView {
  (seat, found) = access.round(state, user_id, band, round)
  round_views.in_full(seat, round, found)
}
