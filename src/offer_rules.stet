// Who may change an offer, and when. `State.rules` applies these.
part of state

inline fn only_operators_change_offers(before: State, after: State, user_id: Str) -> Bool {
  after.offers.all_changes(before.offers, ((band_id, _, name), _, offer) => {
    before.bands.get(band_id) is some(band)
      and band.network.links.any(link => link.name == name and link.operator == user_id)
      and (offer is none or offer?.owner == some(user_id))
  })
}

inline fn offers_change_only_while_open(before: State, after: State, now: Moment) -> Bool {
  after.offers.all_changes(before.offers, ((band_id, round_id, _), _, _) => {
    before.rounds.get((band_id, round_id)) is some(round)
      and round.stage is :open
      and now < round.closes_at
  })
}
