// How a band may change. `State.rules` applies these.
part of state

inline fn bands_change_by_round_or_coordinator(before: State, after: State, user_id: Str) -> Bool {
  after.bands.all_changes(before.bands, (id, old_band, new_band) => {
    match before.running_round(id) {
      none => is_coordinators_edit(old_band, new_band, user_id)
      some(round_key) => after.rounds.get(round_key)?.stage is some(:cleared(_))
    }
  })
}

fn is_coordinators_edit(old_band: Band?, new_band: Band?, user_id: Str) -> Bool {
  band = new_band else return false
  band.coordinator == user_id
    and (old_band is none or old_band?.coordinator == some(band.coordinator))
}

inline fn versions_count_changes(before: State, after: State) -> Bool {
  after.bands.all_changes(before.bands, (_, old_band, new_band) => {
    new_band?.version == some((old_band?.version else 0) + 1)
  })
}

inline fn only_rounds_take_links_off_air(before: State, after: State) -> Bool {
  after.bands.all_changes(before.bands, (id, old_band, new_band) => {
    before.running_round(id) is not none or shuts_no_link_down(old_band, new_band)
  })
}

fn shuts_no_link_down(old_band: Band?, new_band: Band?) -> Bool {
  band = new_band else return false
  band.network.links.all(link => {
    link.channel is not none
      or (old_band is some(earlier)
        and earlier.network.links.any(it => it.channel is none and it.name == link.name))
  })
}
