// How a round may begin and change. `State.rules` applies these.
part of state

inline fn stages_are_in_order(before: State, after: State, user_id: Str, now: Moment) -> Bool {
  after.rounds.all_changes(before.rounds, ((band_id, _), old_round, new_round) => {
    is_coordinator = before.bands.get(band_id) is some(band) and band.coordinator == user_id
    is_next_stage(old_round, new_round, is_coordinator, now)
  })
}

fn is_next_stage(old_round: Round?, new_round: Round?, is_coordinator: Bool, now: Moment) -> Bool {
  round = new_round else return false
  earlier = old_round else return is_coordinator and round.stage is :open
  if round.terms != earlier.terms or round.closes_at != earlier.closes_at { return false }

  match round.stage {
    :open => false
    :closing => earlier.stage is :open and now >= round.closes_at
    :failed(_) | :cleared(_) => earlier.stage is :closing
    :canceled => is_coordinator and earlier.is_running()
  }
}

// The allowance of storage goes by this count.
inline fn rounds_note_link_count(before: State, after: State) -> Bool {
  after.rounds.all_changes(before.rounds, ((band_id, _), old_round, new_round) => {
    new_round?.link_count
      == (old_round?.link_count else before.bands.get(band_id)?.network.links.size)
  })
}

// The round's cutover can only start while the band is still at this version.
inline fn cleared_rounds_note_band_version(before: State, after: State) -> Bool {
  after.rounds.all_changes(before.rounds, ((band_id, _), _, new_round) => {
    new_round?.stage is not some(:cleared(_))
      or new_round?.band_version == after.bands.get(band_id)?.version
  })
}
