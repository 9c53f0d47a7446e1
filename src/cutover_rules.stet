// How a cutover may begin and change. `State.rules` applies these.
part of state

fn may_start_cutover(state: State, key: RoundKey, user_id: Str) -> Bool {
  (some(band), some(round)) = (state.bands.get(key.0), state.rounds.get(key)) else return false
  band.coordinator == user_id
    and round.stage is :cleared(_)
    and round.band_version == some(band.version)
    and state.running_round(key.0) is none
}

// Whether the change leaves each band that has a running cutover as it is, and opens no round in
// it. Only a round that was already running could still change its band, and then no cutover has
// started.
inline fn holds_bands_for_cutovers(before: State, after: State) -> Bool {
  after.bands.all_changes(before.bands, (id, _, _) => {
    before.running_round(id) is not none or not before.has_running_cutover(id)
  })
    and after.rounds.all_changes(before.rounds, ((band_id, _), old_round, _) => {
      old_round is not none or not before.has_running_cutover(band_id)
    })
}

// Whether the change edits no cutover, or else no band and no round.
inline fn changes_cutover_alone(before: State, after: State) -> Bool {
  after.cutovers.all_changes(before.cutovers, (_, _, _) => false)
    or (after.bands.all_changes(before.bands, (_, _, _) => false)
      and after.rounds.all_changes(before.rounds, (_, _, _) => false))
}
