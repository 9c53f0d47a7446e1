// The stored data, and the rules that every change to it follows.
import server/private_rows { Private }
import server/saved_state { Tx }
import server/store
import ./network { Network }
import ./terms { Cents, Terms }

pub const max_bands_per_coordinator = 100
pub const max_rounds_per_band = 1_000

pub type BandName = Text where 1 <= it.char_count() <= 200

// The network is Frozen so that looking up a band doesn't copy it.
pub data Band { name: BandName, coordinator: Text, network: Frozen<Network> }

// A band's parties are its coordinator and its links' operators.
pub data BandIndexes { coordinator: store.Index<Text>, party: store.Index<Text> }

pub BandIndexes is store.Indexes<Text, Band> {
  fn add_keys(edit self, _id: Text, band: Band) {
    @coordinator.add(band.coordinator)
    var parties = Set.of(band.network.links.map(link => copy link.operator))
    parties.add(band.coordinator)
    for party in parties { @party.add(party) }
  }
}

pub type Stage = open | canceled

pub data Round { terms: Terms, closes_at: Moment, stage: Stage }

// A band's id, and the round's.
pub type RoundKey = (Text, Text)

pub fn Round.is_running(self) -> Bool { @stage is :open }

// The time counts too, since the stage may change late.
pub fn Round.takes_offers(self, now: Moment) -> Bool { @stage is :open and now < @closes_at }

pub data RoundIndexes { running_in_band: store.Index<Text> }

pub RoundIndexes is store.Indexes<RoundKey, Round> {
  fn add_keys(edit self, key: RoundKey, round: Round) {
    if round.is_running() { @running_in_band.add_unique(key.0) }
  }
}

// The lowest price at which an operator would shut a link down.
pub data Offer { price: Cents }

// A band's id, the round's, and the link's name.
pub type OfferKey = (Text, Text, Text)

pub type State {
  pub bands: store.Table<Text, Band, store.InMemory, BandIndexes> = store.Table(),
  pub rounds: store.Table<RoundKey, Round, store.InMemory, RoundIndexes> = store.Table(),
  pub offers: store.Table<OfferKey, Private<Offer>> = store.Table(),
}

pub State is store.Tables

pub const database = saved_state.Database<State>.new()

pub fn State.running_round(self, band_id: Str) -> RoundKey? {
  (key, _) = try @rounds.find(it => it.running_in_band, band_id)
  key
}

pub State is saved_state.Stored {
  keeps_members = true

  // This runs after every change, whichever route or job made it. If a rule is broken, nothing is
  // saved.
  fn rules(before: State, after: State, edit tx: Tx) {
    State { bands, rounds, offers } = after  // A new table won't compile until it's listed here.

    bands_ok = bands.all_changes(before.bands, (id, old_band, new_band) => {
      before.running_round(id) is none and is_coordinators_edit(old_band, new_band, tx.user_id)
    })

    tx.guard_rule("only its coordinator can change a band, and not while a round runs", bands_ok)

    rounds_ok = rounds.all_changes(before.rounds, ((band_id, _), old_round, new_round) => {
      is_coordinator = before.bands.get(band_id) is some(band) and band.coordinator == tx.user_id
      is_next_stage(old_round, new_round, is_coordinator)
    })

    tx.guard_rule("a round goes through its stages in order, on the same terms", rounds_ok)

    by_operator = offers.all_changes(before.offers, ((band_id, _, name), _, offer) => {
      before.bands.get(band_id) is some(band)
        and band.network.links.any(link => link.name == name and link.operator == tx.user_id)
        and (offer is none or offer?.owner == some(tx.user_id))
    })

    kept_by_operator = tx.keeps_rule("only a link's operator can change its offer", by_operator)
    proved require kept_by_operator

    in_time = offers.all_changes(before.offers, ((band_id, round_id, _), _, _) => {
      before.rounds.get((band_id, round_id)) is some(round)
        and round.stage is :open
        and tx.now < round.closes_at
    })

    kept_in_time = tx.keeps_rule("offers can't change once a round has closed", in_time)
    proved require kept_in_time
  }
}

fn is_coordinators_edit(old_band: Band?, new_band: Band?, user_id: Str) -> Bool {
  band = new_band else return false
  band.coordinator == user_id
    and (old_band is none or old_band?.coordinator == some(band.coordinator))
}

fn is_next_stage(old_round: Round?, new_round: Round?, is_coordinator: Bool) -> Bool {
  round = new_round else return false
  earlier = old_round else return is_coordinator and round.stage is :open
  if round.terms != earlier.terms or round.closes_at != earlier.closes_at { return false }

  match round.stage {
    :open => false
    :canceled => is_coordinator and earlier.is_running()
  }
}
