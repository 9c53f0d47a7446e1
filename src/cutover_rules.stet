// How a cutover may begin and change. `State.rules` applies these.
part of state

// A change edits no cutover, or else no band and no round.
inline fn cutovers_change_nothing_else(before: State, after: State) -> Bool {
  after.cutovers.all_changes(before.cutovers, (_, _, _) => false)
    or (after.bands.all_changes(before.bands, (_, _, _) => false)
      and after.rounds.all_changes(before.rounds, (_, _, _) => false))
}

// Only a round that was already running could still change the band, and then no cutover has
// started.
inline fn bands_wait_for_cutovers(before: State, after: State) -> Bool {
  after.bands.all_changes(before.bands, (id, _, _) => {
    before.running_round(id) is not none or not before.has_running_cutover(id)
  })
    and after.rounds.all_changes(before.rounds, ((band_id, _), old_round, _) => {
      old_round is not none or not before.has_running_cutover(band_id)
    })
}

inline fn cutovers_start_in_unchanged_bands(before: State, after: State, user_id: Str) -> Bool {
  after.cutovers.all_changes(before.cutovers, (round_key, old_cutover, _) => {
    old_cutover is not none or may_start_cutover(before, round_key, user_id)
  })
}

fn may_start_cutover(state: State, round_key: RoundKey, user_id: Str) -> Bool {
  (some(band), some(round)) =
    (state.bands.get(round_key.0), state.rounds.get(round_key)) else return false
  band.coordinator == user_id
    and round.stage is :cleared(_)
    and round.band_version == some(band.version)
    and state.running_round(round_key.0) is none
}

inline fn cutovers_change_by_their_parties(before: State, after: State, user_id: Str) -> Bool {
  after.cutovers.all_changes(before.cutovers, (round_key, old_cutover, new_cutover) => {
    earlier = old_cutover else return true
    new_cutover is some(cutover)
      and may_change_cutover(before, round_key, earlier, cutover, user_id)
  })
}

// A link goes back only one report at a time, and whether it must pause is fixed at the start.
fn may_change_cutover(
  state: State,
  round_key: RoundKey,
  earlier: Cutover,
  cutover: Cutover,
  user_id: Str,
) -> Bool {
  (some(band), some(round)) =
    (state.bands.get(round_key.0), state.rounds.get(round_key)) else return false
  :cleared(settlements) = round.stage else return false
  is_coordinator = band.coordinator == user_id
  earlier.is_running()
    and (is_coordinator or not cutover.is_canceled)
    and cutover.links.size == earlier.links.size
    and every at, link in cutover.links {
      link == earlier.links[at]
        or (link.must_pause == earlier.links[at].must_pause
          and (earlier.links[at].state is not :done or (link.state is :paused) == link.must_pause)
          and (is_coordinator or settlements.value.get(at)?.operator == user_id))
    }
}

inline fn no_retuned_link_interferes(before: State, after: State) -> Bool {
  after.cutovers.all_changes(before.cutovers, (round_key, _, new_cutover) => {
    new_cutover is some(cutover) and retunes_are_quiet(before, round_key, cutover)
  })
}

fn retunes_are_quiet(state: State, round_key: RoundKey, cutover: Cutover) -> Bool {
  (band, round) = state.round_in_band(round_key)
  :cleared(settlements) = round.stage else return false
  band.network.conflicts.all(conflict => {
    (a, a_has_retuned) =
      whereabouts(settlements.value[conflict.first], cutover.links[conflict.first].state)
    (b, b_has_retuned) =
      whereabouts(settlements.value[conflict.second], cutover.links[conflict.second].state)
    not (a_has_retuned or b_has_retuned) or not interfere(conflict.reach, a, b)
  })
}

// Where the reports have left a link, and whether it has retuned.
fn whereabouts(settled: Settlement, state: LinkState) -> (Fate, Bool) {
  former = settled.old_channel else return (:off_air, false)
  match state {
    :old_channel => (:kept(former), false)
    :paused => (:off_air, false)
    :done => (settled.fate, settled.fate is :kept(channel) and channel != former)
  }
}
