// What a coordinator needs in order to register or revise a band, open a round or start a cutover.
// `State.rules` applies these.
part of state

// Whether the change does any of those four. Offers, reports, undos, cancels and closing a round
// need no approval or room.
inline fn needs_approval_and_room(before: State, after: State) -> Bool {
  not after.bands.all_changes(before.bands, (id, _, _) => before.running_round(id) is not none)
    or not after.rounds.all_changes(before.rounds, (_, old_round, _) => old_round is not none)
    or not after.cutovers.all_changes(before.cutovers, (_, earlier, _) => earlier is not none)
}

inline fn is_approved_if_needed(before: State, after: State, user_id: Str) -> Bool {
  not needs_approval_and_room(before, after) or approval.is_approved(user_id)
}

inline fn has_room_if_needed(before: State, after: State, user_id: Str) -> Bool {
  not needs_approval_and_room(before, after)
    or is_within_allowance(after.bands, after.rounds, after.cutovers, user_id)
}
