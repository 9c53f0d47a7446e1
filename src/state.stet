// The stored data, and the rules that every change to it follows.
part cutover_rules, result_rules, storage

import server/private_rows { Private }
import server/saved_state { Tx }
import server/store
import ./approval
import ./auction { Failure, Fate }
import ./cutover { Cutover, LinkState }
import ./moves { Move, Moves }
import ./network { Channel, Link, LinkName, Network, Reach }
import ./terms { Cents, Terms }

pub const max_bands_per_coordinator = 100
pub const max_rounds_per_band = 1_000

pub type BandName = Text where 1 <= it.char_count() <= 200

// The network is Frozen so that looking up a band doesn't copy it. `version` rises by one with each
// revision and each round that clears.
pub data Band { name: BandName, coordinator: Text, network: Frozen<Network>, version: Int = 1 }

// A band's parties are its coordinator and its links' operators.
pub data BandIndexes { coordinator: store.Index<Text>, party: store.Index<Text> }

pub BandIndexes is store.Indexes<Text, Band> {
  fn add_keys(edit self, _id: Text, band: Band) {
    @coordinator.add_amount(band.coordinator, band.stored_size())
    var parties = Set.of(band.network.links.map(link => copy link.operator))
    parties.add(band.coordinator)
    for party in parties { @party.add(party) }
  }
}

// What a round did to one link. It outlasts any later revision of the band.
pub data Settlement { link: LinkName, operator: Text, old_channel: Channel?, fate: Fate }

pub fn Settlement.move(self) -> Move {
  Move { old_channel: @old_channel, channel: @fate.channel() }
}

// The settlements have to be those of the round that gave the band its present version.
pub fn Band.moves(self, settlements: [Settlement]) -> Moves {
  require settlements.size == @network.links.size
  claim result.conflicts == @network.conflicts and result.links.size == settlements.size
  claim every at, settled in settlements {
    result.links[at] == Move { old_channel: settled.old_channel, channel: settled.fate.channel() }
  }

  Moves(settlements.map(settled => settled.move()), @network.conflicts)
}

// A round is `closing` from its closing time until its auction has been run. One that has cleared
// has a settlement for each of the band's links, in their order.
pub type Stage = open | closing | canceled | failed(Failure) | cleared(Frozen<List<Settlement>>)

// `link_count` is how many links the band had when the round opened. It's 0 in older rounds.
// `band_version` is the version that the round gave its band by clearing. It's none in a round that
// cleared before there were cutovers.
pub data Round {
  terms: Terms,
  closes_at: Moment,
  stage: Stage,
  link_count: Size = 0,
  band_version: Int? = none,
}

// A band's id, and the round's.
pub type RoundKey = (Text, Text)

pub fn Round.is_running(self) -> Bool { @stage is :open | :closing }

// The time counts too, since the stage may change late.
pub fn Round.takes_offers(self, now: Moment) -> Bool { @stage is :open and now < @closes_at }

pub data RoundIndexes {
  band: store.Index<Text>,
  running_in_band: store.Index<Text>,
  closes: store.Due,
}

pub RoundIndexes is store.Indexes<RoundKey, Round> {
  fn add_keys(edit self, key: RoundKey, round: Round) {
    @band.add_amount(key.0, round.stored_size())
    if round.is_running() { @running_in_band.add_unique(key.0) }
    if round.stage is :open { @closes.add(round.closes_at) }
  }
}

pub data CutoverIndexes { band: store.Index<Text>, running_in_band: store.Index<Text> }

pub CutoverIndexes is store.Indexes<RoundKey, Cutover> {
  fn add_keys(edit self, key: RoundKey, cutover: Cutover) {
    @band.add_amount(key.0, cutover_size(cutover))
    if cutover.is_running() { @running_in_band.add_unique(key.0) }
  }
}

// The lowest price at which an operator would shut a link down.
pub data Offer { price: Cents }

// A band's id, the round's, and the link's name.
pub type OfferKey = (Text, Text, Text)

pub type Bands = store.Table<Text, Band, store.InMemory, BandIndexes>
pub type Rounds = store.Table<RoundKey, Round, store.InMemory, RoundIndexes>
pub type Cutovers = store.Table<RoundKey, Cutover, store.InMemory, CutoverIndexes>

pub type State {
  pub bands: Bands = store.Table(),
  pub rounds: Rounds = store.Table(),
  pub offers: store.Table<OfferKey, Private<Offer>> = store.Table(),
  pub cutovers: Cutovers = store.Table(),
}

pub State is store.Tables

pub const database = saved_state.Database<State>.new()

// The routes and the rules both call this, so only its own claims would notice a slip in the index.
pub fn State.running_round(self, band_id: Str) -> RoundKey? {
  claim every key: RoundKey {
    (result == some(key))
      == (key.0 == band_id and @rounds.row(key)?.stage is some(:open | :closing))
  }

  (key, _) = try @rounds.find(it => it.running_in_band, band_id)
  key
}

// The same goes for this one.
pub fn State.has_running_cutover(self, band_id: Str) -> Bool {
  claim result == any key: RoundKey {
    key.0 == band_id and @cutovers.row(key) is some(cutover) and cutover.is_running()
  }

  @cutovers.find(it => it.running_in_band, band_id) is not none
}

// For a key that the server itself stored.
pub fn State.round_in_band(self, key: RoundKey) -> (Band, Round) {
  band = @bands.get(key.0) else panic("a band is never removed")
  round = @rounds.get(key) else panic("a round is never removed")
  (band, round)
}

pub State is saved_state.Stored {
  keeps_members = true
  keeps_jobs = true

  // This runs after every change, whichever route or job made it. If a rule is broken, nothing is
  // saved.
  fn rules(before: State, after: State, edit tx: Tx) {
    // A new table won't compile until it's listed here.
    State { bands, rounds, offers, cutovers } = after

    bands_ok = bands.all_changes(before.bands, (id, old_band, new_band) => {
      match before.running_round(id) {
        none => is_coordinators_edit(old_band, new_band, tx.user_id)
        some(key) => rounds.get(key)?.stage is some(:cleared(_))
      }
    })

    kept_bands_ok = tx.keeps_rule(
      "a band is changed only by a round that clears, or between rounds by its coordinator",
      bands_ok,
    )
    proved require kept_bands_ok

    versioned = bands.all_changes(before.bands, (_, old_band, new_band) => {
      new_band?.version == some((old_band?.version else 0) + 1)
    })

    kept_versioned = tx.keeps_rule("a band's version counts its changes, from 1", versioned)
    proved require kept_versioned

    only_bought = bands.all_changes(before.bands, (id, old_band, new_band) => {
      before.running_round(id) is not none or shuts_no_link_down(old_band, new_band)
    })

    kept_only_bought = tx.keeps_rule("only a round takes a link off the air", only_bought)
    proved require kept_only_bought

    rounds_ok = rounds.all_changes(before.rounds, ((band_id, _), old_round, new_round) => {
      is_coordinator = before.bands.get(band_id) is some(band) and band.coordinator == tx.user_id
      is_next_stage(old_round, new_round, is_coordinator, tx.now)
    })

    kept_rounds_ok =
      tx.keeps_rule("a round goes through its stages in order, on the same terms", rounds_ok)
    proved require kept_rounds_ok

    settled = all_results(before, after, (_, band, _, settlements) => {
      settles_each_link(band.network.value, settlements)
    })

    kept_settled = tx.keeps_rule("a result settles each of its band's links", settled)
    proved require kept_settled

    legal = all_results(before, after, (_, band, terms, settlements) => {
      has_legal_plan(band.network.value, terms, settlements)
    })

    kept_legal = tx.keeps_rule("a result's plan is legal in its band and the kept channels", legal)
    proved require kept_legal

    paid = all_results(before, after, (key, _, _, settlements) => {
      pays_sealed_prices(before, key, settlements)
    })

    kept_paid =
      tx.keeps_rule("a result pays each link that it buys at least its sealed price", paid)
    proved require kept_paid

    affordable = all_results(before, after, (_, _, terms, settlements) => {
      is_within_budget(terms, settlements)
    })

    kept_affordable = tx.keeps_rule("a result is within its budget", affordable)
    proved require kept_affordable

    installed = all_results(before, after, (key, band, _, settlements) => {
      is_new_plan(band, bands.get(key.0), settlements)
    })

    kept_installed = tx.keeps_rule("a band gets the plan in its result", installed)
    proved require kept_installed

    dated = rounds.all_changes(before.rounds, ((band_id, _), _, new_round) => {
      new_round?.stage is not some(:cleared(_))
        or new_round?.band_version == bands.get(band_id)?.version
    })

    kept_dated = tx.keeps_rule("a round that clears notes the version that it gave its band", dated)
    proved require kept_dated

    by_operator = offers.all_changes(before.offers, ((band_id, _, name), _, offer) => {
      before.bands.get(band_id) is some(band)
        and band.network.links.any(link => link.name == name and link.operator == tx.user_id)
        and (offer is none or offer?.owner == some(tx.user_id))
    })

    kept_by_operator = tx.keeps_rule("only a link's operator can change its offer", by_operator)
    proved require kept_by_operator

    in_time = offers.all_changes(before.offers, ((band_id, round_id, _), _, _) => {
      before.rounds.get((band_id, round_id)) is some(round)
        and round.stage is :open
        and tx.now < round.closes_at
    })

    kept_in_time = tx.keeps_rule("offers can't change once a round has closed", in_time)
    proved require kept_in_time

    counted = rounds.all_changes(before.rounds, ((band_id, _), old_round, new_round) => {
      new_round?.link_count
        == (old_round?.link_count else before.bands.get(band_id)?.network.links.size)
    })

    kept_counted = tx.keeps_rule("a round is counted with its band's links", counted)
    proved require kept_counted

    started_in_turn = cutovers.all_changes(before.cutovers, (key, old_cutover, _) => {
      old_cutover is not none or may_start_cutover(before, key, tx.user_id)
    })

    kept_started_in_turn = tx.keeps_rule(
      "a coordinator starts a cutover between rounds, in the band as its round left it",
      started_in_turn,
    )
    proved require kept_started_in_turn

    reported = cutovers.all_changes(before.cutovers, (key, old_cutover, new_cutover) => {
      earlier = old_cutover else return true
      new_cutover is some(cutover) and may_change_cutover(before, key, earlier, cutover, tx.user_id)
    })

    kept_reported = tx.keeps_rule(
      "a running cutover is changed only by its coordinator, or for a link by its operator",
      reported,
    )
    proved require kept_reported

    // cutover_proofs.stet proves this of any series of reports. Here it's checked against what's
    // stored.
    quiet = cutovers.all_changes(before.cutovers, (key, _, new_cutover) => {
      new_cutover is some(cutover) and retunes_are_quiet(before, key, cutover)
    })

    tx.guard_rule("no link that has retuned interferes with a link on the air", quiet)

    held = holds_bands_for_cutovers(before, after)
    kept_held = tx.keeps_rule("while a cutover runs, its band has no revision or round", held)
    proved require kept_held

    alone = changes_cutover_alone(before, after)
    kept_alone = tx.keeps_rule("a cutover never changes a band or a round", alone)
    proved require kept_alone

    allowed =
      not adds_to_storage(before, after) or is_within_allowance(bands, rounds, cutovers, tx.user_id)
    kept_allowed = tx.keeps_rule("a coordinator stays within its allowance of storage", allowed)
    proved require kept_allowed

    approved = not adds_to_storage(before, after) or approval.is_approved(tx.user_id)
    kept_approved =
      tx.keeps_rule("only an approved account adds a band, revision, round or cutover", approved)
    proved require kept_approved
  }
}

fn is_coordinators_edit(old_band: Band?, new_band: Band?, user_id: Str) -> Bool {
  band = new_band else return false
  band.coordinator == user_id
    and (old_band is none or old_band?.coordinator == some(band.coordinator))
}

fn shuts_no_link_down(old_band: Band?, new_band: Band?) -> Bool {
  band = new_band else return false
  band.network.links.all(link => {
    link.channel is not none
      or (old_band is some(earlier)
        and earlier.network.links.any(it => it.channel is none and it.name == link.name))
  })
}

fn is_next_stage(old_round: Round?, new_round: Round?, is_coordinator: Bool, now: Moment) -> Bool {
  round = new_round else return false
  earlier = old_round else return is_coordinator and round.stage is :open
  if round.terms != earlier.terms or round.closes_at != earlier.closes_at { return false }

  match round.stage {
    :open => false
    :closing => earlier.stage is :open and now >= round.closes_at
    :failed(_) | :cleared(_) => earlier.stage is :closing
    :canceled => is_coordinator and earlier.is_running()
  }
}
