// What a round's result has to satisfy to be saved. These read the stored band, terms and offers,
// and trust nothing that the result says about them. `State.rules` applies them.
part of state

// Whether `rule` is true of each result that this change saves. It's given the round's key, the
// band as it was, the round's terms and the settlements.
inline fn all_results(
  before: State,
  after: State,
  rule: fn(RoundKey, Band, Terms, [Settlement]) -> Bool,
) -> Bool {
  after.rounds.all_changes(before.rounds, (round_key, _, new_round) => {
    round = new_round else return true
    :cleared(settlements) = round.stage else return true
    before.bands.get(round_key.0) is some(band)
      and rule(round_key, band, round.terms, settlements.value)
  })
}

inline fn results_settle_each_link(before: State, after: State) -> Bool {
  all_results(before, after, (_, band, _, settlements) => {
    settles_each_link(band.network.value, settlements)
  })
}

// Each link has its own settlement, and only one that was already shut down is left `off_air`.
fn settles_each_link(network: Network, settlements: [Settlement]) -> Bool {
  settlements.size == network.links.size and every at, settled in settlements {
    settled.link == network.links[at].name
      and settled.operator == network.links[at].operator
      and settled.old_channel == network.links[at].channel
      and (settled.fate is :off_air) == (network.links[at].channel is none)
  }
}

inline fn plans_are_legal(before: State, after: State) -> Bool {
  all_results(before, after, (_, band, terms, settlements) => {
    has_legal_plan(band.network.value, terms, settlements)
  })
}

fn has_legal_plan(network: Network, terms: Terms, settlements: [Settlement]) -> Bool {
  settlements.size == network.links.size
    and every at, settled in settlements { can_use(network.links[at], terms, settled.fate) }
    and network.conflicts.all(conflict => {
      not interfere(
        conflict.reach,
        settlements[conflict.first].fate,
        settlements[conflict.second].fate,
      )
    })
}

fn can_use(link: Link, terms: Terms, fate: Fate) -> Bool {
  :kept(channel) = fate else return true
  link.usable_channels.has(channel) and terms.kept.has(channel)
}

fn interfere(reach: Reach, first: Fate, second: Fate) -> Bool {
  (:kept(a), :kept(b)) = (first, second) else return false
  a == b or (reach is :neighboring and (a - b).abs() == 1)
}

inline fn sealed_prices_are_paid(before: State, after: State) -> Bool {
  all_results(before, after, (round_key, _, _, settlements) => {
    pays_sealed_prices(before, round_key, settlements)
  })
}

fn pays_sealed_prices(state: State, round_key: RoundKey, settlements: [Settlement]) -> Bool {
  settlements.all(settled => {
    :bought(purchase) = settled.fate else return true
    stored = state.offers.get((round_key.0, round_key.1, settled.link)) else return false
    stored.read(private_rows.read_as(settled.operator)) is some(offer)
      and purchase.payment >= offer.price
  })
}

inline fn results_are_within_budget(before: State, after: State) -> Bool {
  all_results(before, after, (_, _, terms, settlements) => { is_within_budget(terms, settlements) })
}

fn is_within_budget(terms: Terms, settlements: [Settlement]) -> Bool {
  settlements.sum(settled => settled.fate.payment()) <= terms.budget
}

inline fn bands_get_new_plans(before: State, after: State) -> Bool {
  all_results(before, after, (round_key, band, _, settlements) => {
    is_new_plan(band, after.bands.get(round_key.0), settlements)
  })
}

fn is_new_plan(band: Band, new_band: Band?, settlements: [Settlement]) -> Bool {
  if settlements.size != band.network.links.size { return false }
  network = band.network.value.with_channels(settlements.map(settled => settled.fate.channel()))
  new_band == some(Band { ..band, network: Frozen.of(network), version: band.version + 1 })
}
