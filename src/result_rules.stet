// What a round's result has to satisfy to be saved. These read the stored band, terms and offers,
// and trust nothing that the result says about them. `State.rules` applies them.
part of state

// Whether `rule` is true of each result that this change saves. It's given the round's key, the
// band as it was, the round's terms and the settlements.
inline fn all_results(
  before: State,
  after: State,
  rule: fn(RoundKey, Band, Terms, [Settlement]) -> Bool,
) -> Bool {
  after.rounds.all_changes(before.rounds, (key, _, new_round) => {
    round = new_round else return true
    :cleared(settlements) = round.stage else return true
    before.bands.get(key.0) is some(band) and rule(key, band, round.terms, settlements.value)
  })
}

// Each link has its own settlement, and only one that was already shut down is left `off_air`.
fn settles_each_link(network: Network, settlements: [Settlement]) -> Bool {
  settlements.size == network.links.size and every at, settled in settlements {
    settled.link == network.links[at].name
      and settled.operator == network.links[at].operator
      and settled.old_channel == network.links[at].channel
      and (settled.fate is :off_air) == (network.links[at].channel is none)
  }
}

fn has_legal_plan(network: Network, terms: Terms, settlements: [Settlement]) -> Bool {
  settlements.size == network.links.size
    and every at, settled in settlements { can_use(network.links[at], terms, settled.fate) }
    and network.conflicts.all(conflict => {
      not interfere(
        conflict.reach,
        settlements[conflict.first].fate,
        settlements[conflict.second].fate,
      )
    })
}

fn can_use(link: Link, terms: Terms, fate: Fate) -> Bool {
  :kept(channel) = fate else return true
  link.usable_channels.has(channel) and terms.kept.has(channel)
}

fn interfere(reach: Reach, first: Fate, second: Fate) -> Bool {
  (:kept(a), :kept(b)) = (first, second) else return false
  a == b or (reach is :neighboring and (a - b).abs() == 1)
}

fn pays_sealed_prices(state: State, key: RoundKey, settlements: [Settlement]) -> Bool {
  settlements.all(settled => {
    :bought(purchase) = settled.fate else return true
    stored = state.offers.get((key.0, key.1, settled.link)) else return false
    stored.read(private_rows.read_as(settled.operator)) is some(offer)
      and purchase.payment >= offer.price
  })
}

fn is_within_budget(terms: Terms, settlements: [Settlement]) -> Bool {
  settlements.sum(settled => settled.fate.payment()) <= terms.budget
}

fn is_new_plan(band: Band, new_band: Band?, settlements: [Settlement]) -> Bool {
  if settlements.size != band.network.links.size { return false }
  network = band.network.value.with_channels(settlements.map(settled => settled.fate.channel()))
  new_band == some(Band { ..band, network: Frozen.of(network), version: band.version + 1 })
}
