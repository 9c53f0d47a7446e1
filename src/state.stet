// The stored data, and the rules that every change to it follows.
part band_rules, coordinator_rules, cutover_rules, offer_rules, result_rules, round_rules, storage

import server/private_rows { Private }
import server/saved_state { Tx }
import server/store
import ./approval
import ./auction { Failure, Fate }
import ./cutover { Cutover, LinkState }
import ./moves { Move, Moves }
import ./network { Channel, Link, LinkName, Network, Reach }
import ./terms { Cents, Terms }

pub const max_bands_per_coordinator = 100
pub const max_rounds_per_band = 1_000

pub type BandName = Text where 1 <= it.char_count() <= 200

// The network is Frozen so that looking up a band doesn't copy it. `version` rises by one with each
// revision and each round that clears.
pub data Band { name: BandName, coordinator: Text, network: Frozen<Network>, version: Int = 1 }

// A band's parties are its coordinator and its links' operators.
pub data BandIndexes { coordinator: store.Index<Text>, party: store.Index<Text> }

pub BandIndexes is store.Indexes<Text, Band> {
  fn add_keys(edit self, _id: Text, band: Band) {
    @coordinator.add_amount(band.coordinator, band.stored_size())
    var parties = Set.of(band.network.links.map(link => copy link.operator))
    parties.add(band.coordinator)
    for party in parties { @party.add(party) }
  }
}

// What a round did to one link. It outlasts any later revision of the band.
pub data Settlement { link: LinkName, operator: Text, old_channel: Channel?, fate: Fate }

pub fn Settlement.move(self) -> Move {
  Move { old_channel: @old_channel, channel: @fate.channel() }
}

// The settlements have to be those of the round that gave the band its present version.
pub fn Band.moves(self, settlements: [Settlement]) -> Moves {
  require settlements.size == @network.links.size
  claim result.conflicts == @network.conflicts and result.links.size == settlements.size
  claim every at, settled in settlements {
    result.links[at] == Move { old_channel: settled.old_channel, channel: settled.fate.channel() }
  }

  Moves(settlements.map(settled => settled.move()), @network.conflicts)
}

// A round is `closing` from its closing time until its auction has been run. One that has cleared
// has a settlement for each of the band's links, in their order.
pub type Stage = open | closing | canceled | failed(Failure) | cleared(Frozen<List<Settlement>>)

// `link_count` is how many links the band had when the round opened. It's 0 in older rounds.
// `band_version` is the version that the round gave its band by clearing. It's none in a round that
// cleared before there were cutovers.
pub data Round {
  terms: Terms,
  closes_at: Moment,
  stage: Stage,
  link_count: Size = 0,
  band_version: Int? = none,
}

// A band's id, and the round's.
pub type RoundKey = (Text, Text)

pub fn Round.is_running(self) -> Bool { @stage is :open | :closing }

// The time counts too, since the stage may change late.
pub fn Round.takes_offers(self, now: Moment) -> Bool { @stage is :open and now < @closes_at }

pub data RoundIndexes {
  band: store.Index<Text>,
  running_in_band: store.Index<Text>,
  closes: store.Due,
}

pub RoundIndexes is store.Indexes<RoundKey, Round> {
  fn add_keys(edit self, key: RoundKey, round: Round) {
    @band.add_amount(key.0, round.stored_size())
    if round.is_running() { @running_in_band.add_unique(key.0) }
    if round.stage is :open { @closes.add(round.closes_at) }
  }
}

pub data CutoverIndexes { band: store.Index<Text>, running_in_band: store.Index<Text> }

pub CutoverIndexes is store.Indexes<RoundKey, Cutover> {
  fn add_keys(edit self, key: RoundKey, cutover: Cutover) {
    @band.add_amount(key.0, cutover_size(cutover))
    if cutover.is_running() { @running_in_band.add_unique(key.0) }
  }
}

// The lowest price at which an operator would shut a link down.
pub data Offer { price: Cents }

// A band's id, the round's, and the link's name.
pub type OfferKey = (Text, Text, Text)

pub type Bands = store.Table<Text, Band, store.InMemory, BandIndexes>
pub type Rounds = store.Table<RoundKey, Round, store.InMemory, RoundIndexes>
pub type Cutovers = store.Table<RoundKey, Cutover, store.InMemory, CutoverIndexes>

pub type State {
  pub bands: Bands = store.Table(),
  pub rounds: Rounds = store.Table(),
  pub offers: store.Table<OfferKey, Private<Offer>> = store.Table(),
  pub cutovers: Cutovers = store.Table(),
}

pub State is store.Tables

pub const database = saved_state.Database<State>.new()

// The routes and the rules both call this, so only its own claims would notice a slip in the index.
pub fn State.running_round(self, band_id: Str) -> RoundKey? {
  claim every round_key: RoundKey {
    (result == some(round_key))
      == (round_key.0 == band_id and @rounds.row(round_key)?.stage is some(:open | :closing))
  }

  (round_key, _) = try @rounds.find(it => it.running_in_band, band_id)
  round_key
}

// The same goes for this one.
pub fn State.has_running_cutover(self, band_id: Str) -> Bool {
  claim result == any round_key: RoundKey {
    round_key.0 == band_id and @cutovers.row(round_key) is some(cutover) and cutover.is_running()
  }

  @cutovers.find(it => it.running_in_band, band_id) is not none
}

// For a key that the server itself stored.
pub fn State.round_in_band(self, round_key: RoundKey) -> (Band, Round) {
  band = @bands.get(round_key.0) else panic("a band is never removed")
  round = @rounds.get(round_key) else panic("a round is never removed")
  (band, round)
}

pub State is saved_state.Stored {
  keeps_members = true
  keeps_jobs = true

  // This runs after every change, whichever route or job made it. If a rule is broken, nothing is
  // saved. The headings are those in NOTES.md, and each one names the file that has its conditions.
  fn rules(before: State, after: State, edit tx: Tx) {
    // A new table won't compile until it's listed here.
    State { bands: _, rounds: _, offers: _, cutovers: _ } = after

    // Bands (band_rules.stet). `bands.replace_band` claims that it refuses an out-of-date revision.
    var kept = tx.keeps_rule(
      "a band is changed only by a round that clears, or between rounds by its coordinator",
      bands_change_by_round_or_coordinator(before, after, tx.user_id),
    )
    proved require kept

    kept = tx.keeps_rule(
      "a band's version counts its changes, from 1",
      versions_count_changes(before, after),
    )
    proved require kept

    kept = tx.keeps_rule(
      "only a round takes a link off the air",
      only_rounds_take_links_off_air(before, after),
    )
    proved require kept

    // Rounds (round_rules.stet).
    kept = tx.keeps_rule(
      "a round goes through its stages in order, on the same terms",
      stages_are_in_order(before, after, tx.user_id, tx.now),
    )
    proved require kept

    kept = tx.keeps_rule(
      "a round is counted with its band's links",
      rounds_note_link_count(before, after),
    )
    proved require kept

    kept = tx.keeps_rule(
      "a round that clears notes the version that it gave its band",
      cleared_rounds_note_band_version(before, after),
    )
    proved require kept

    // Offers (offer_rules.stet). privacy.stet covers who can read one.
    kept = tx.keeps_rule(
      "only a link's operator can change its offer",
      only_operators_change_offers(before, after, tx.user_id),
    )
    proved require kept

    kept = tx.keeps_rule(
      "offers can't change once a round has closed",
      offers_change_only_while_open(before, after, tx.now),
    )
    proved require kept

    // Results (result_rules.stet). `auction.clear` claims that no bought link has a free channel.
    kept = tx.keeps_rule(
      "a result settles each of its band's links",
      results_settle_each_link(before, after),
    )
    proved require kept

    kept = tx.keeps_rule(
      "a result's plan is legal in its band and the kept channels",
      plans_are_legal(before, after),
    )
    proved require kept

    kept = tx.keeps_rule(
      "a result pays each link that it buys at least its sealed price",
      sealed_prices_are_paid(before, after),
    )
    proved require kept

    kept = tx.keeps_rule("a result is within its budget", results_are_within_budget(before, after))
    proved require kept

    kept = tx.keeps_rule("a band gets the plan in its result", bands_get_new_plans(before, after))
    proved require kept

    // Cutovers (cutover_rules.stet). cutover_proofs.stet covers each link's `next`, and
    // cutover_views.stet what an operator is shown.
    kept = tx.keeps_rule(
      "a cutover never changes a band or a round",
      cutovers_change_nothing_else(before, after),
    )
    proved require kept

    kept = tx.keeps_rule(
      "while a cutover runs, its band has no revision or round",
      bands_wait_for_cutovers(before, after),
    )
    proved require kept

    kept = tx.keeps_rule(
      "a coordinator starts a cutover between rounds, in the band as its round left it",
      cutovers_start_in_unchanged_bands(before, after, tx.user_id),
    )
    proved require kept

    kept = tx.keeps_rule(
      "a running cutover is changed only by its coordinator, or for a link by its operator",
      cutovers_change_by_their_parties(before, after, tx.user_id),
    )
    proved require kept

    // cutover_proofs.stet proves this one of any series of reports. Here it's only checked.
    tx.guard_rule(
      "no link that has retuned interferes with a link on the air",
      no_retuned_link_interferes(before, after),
    )

    // Coordinators (coordinator_rules.stet).
    kept = tx.keeps_rule(
      "only an approved account adds a band, revision, round or cutover",
      is_approved_if_needed(before, after, tx.user_id),
    )
    proved require kept

    kept = tx.keeps_rule(
      "a coordinator stays within its allowance of storage",
      has_room_if_needed(before, after, tx.user_id),
    )
    proved require kept

    // Resends and short memory aren't about what's stored, and urgent.stet has their rules.
  }
}
