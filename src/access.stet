// Who may see and do what, and when. Handlers find rows only through these functions.
//
// A band's coordinator sees all of it but the offers, and an operator sees only its own links.
// Anyone else gets 404, as if the band didn't exist.
import error
import server/http
import server/private_rows { Private }
import ./approval
import ./cutover { Cutover, Report }
import ./moves { Moves }
import ./network { Link }
import ./state {
  Band, Bands, Cutovers, Offer, Round, RoundKey, Rounds, Settlement, State, allowance_mb,
  is_within_allowance,
}

// A band as one of its parties may use it.
pub check Seat { pub readonly band: Band, pub readonly user_id: Text }

pub fn seat(state: State, user_id: Str, band_id: Str) -> Seat {
  band = error.found(state.bands.get(band_id))
  is_party = band.coordinator == user_id or band.network.links.any(link => link.operator == user_id)
  if not is_party { fail error.not_found() }

  Seat { band, user_id }
}

pub fn coordinator_seat(state: State, user_id: Str, band_id: Str) -> Seat {
  found = seat(state, user_id, band_id)
  if not found.is_coordinator() {
    fail error.forbidden("only the band's coordinator can do that", code: "not_coordinator")
  }

  found
}

// A round is for the band's parties. One that cleared is also for the operators who were in it, so
// that revising the band can't hide what they're owed.
pub fn round(state: State, user_id: Str, band_id: Str, round_id: Str) -> (Seat, Round) {
  claim if succeeds {
    result.0.user_id == user_id
      and state.bands.row(band_id) == some(result.0.band)
      and state.rounds.row((band_id, round_id)) == some(result.1)
  }

  found = error.found(state.rounds.get((band_id, round_id)))
  if found.stage is :cleared(settlements)
      and settlements.value.any(settled => settled.operator == user_id) {
    return (Seat { band: error.found(state.bands.get(band_id)), user_id }, found)
  }

  (seat(state, user_id, band_id), found)
}

// A round's cutover, with that round's settlements and the seat of whoever asked for it.
pub data FoundCutover { seat: Seat, settlements: Frozen<List<Settlement>>, cutover: Cutover }

// A cutover is for whoever can read its round.
pub fn cutover(state: State, user_id: Str, round_key: RoundKey) -> FoundCutover {
  claim if succeeds {
    result.seat.user_id == user_id
      and state.bands.row(round_key.0) == some(result.seat.band)
      and state.rounds.row(round_key)?.stage == some(:cleared(result.settlements))
      and state.cutovers.row(round_key) == some(result.cutover)
  }

  (found_seat, found_round) = round(state, user_id, round_key.0, round_key.1)
  found = error.found(state.cutovers.get(round_key))
  :cleared(settlements) = found_round.stage else panic("only a round that cleared has a cutover")
  FoundCutover { seat: found_seat, settlements, cutover: found }
}

// Whoever sees a link in a cutover can also report for it, and take its reports back. Anyone else
// gets 404.
pub fn FoundCutover.link_named(self, name: Str) -> Size {
  error.found(@settlements.value.find_where(it => it.link == name and @seat.sees_in_cutover(it)))
}

pub fn FoundCutover.has_accepted(self, link: Size, did: Report) -> Bool {
  @cutover.links[link].has_accepted(@settlements.value[link].move(), did)
}

// Only call this while the cutover is running, since its band may be revised afterward.
pub fn FoundCutover.moves(self) -> Moves { @seat.band.moves(@settlements.value) }

pub fn Seat.is_coordinator(self) -> Bool { @band.coordinator == @user_id }

pub fn Seat.sees_links_of(self, operator: Str) -> Bool { @is_coordinator() or operator == @user_id }

pub fn Seat.sees_in_cutover(self, settled: Settlement) -> Bool {
  settled.move().takes_part() and @sees_links_of(settled.operator)
}

// Fails with 404 unless the user operates a link of that name, even if it's the coordinator.
pub fn Seat.own_link(self, name: Str) -> Link {
  error.found(
    @band.network.links.first_where(link => link.name == name and link.operator == @user_id)
  )
}

// For registering or revising a band, opening a round or starting a cutover.
pub fn check_approved(user_id: Str) {
  if not approval.is_approved(user_id) {
    fail error.forbidden("your account isn't approved as a coordinator", code: "not_approved")
  }
}

pub fn check_no_round_is_running(state: State, band_id: Str) {
  if state.running_round(band_id) is not none {
    fail error.conflict("a round is running in this band", code: "round_running")
  }
}

// For revising a band or opening a round.
pub fn check_band_is_idle(state: State, band_id: Str) {
  check_no_round_is_running(state, band_id)
  if state.has_running_cutover(band_id) {
    fail error.conflict("a cutover is running in this band", code: "cutover_running")
  }
}

// Call this after adding to what a coordinator stores. If it fails, the change isn't saved.
pub fn check_allowance(bands: Bands, rounds: Rounds, cutovers: Cutovers, coordinator: Str) {
  claim succeeds == is_within_allowance(bands, rounds, cutovers, coordinator)

  if not is_within_allowance(bands, rounds, cutovers, coordinator) {
    fail error.conflict(
      "your bands and rounds would take more than {allowance_mb} MB",
      code: "too_much_stored",
    )
  }
}

// This is the only way for a route to look inside an offer.
pub fn read_offer(caller: http.SignedIn<Text>, stored: Private<Offer>) -> Offer? {
  claim (result is not none) == (stored.owner == caller.id)

  stored.read(private_rows.read_as(caller.id))
}
