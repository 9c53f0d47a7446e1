// The stored data, and the rules that every change to it follows.
import server/saved_state { Tx }
import server/store
import ./network { Network }

pub const max_bands_per_coordinator = 100

pub type BandName = Text where 1 <= it.char_count() <= 200

// The network is Frozen so that looking up a band doesn't copy it.
pub data Band { name: BandName, coordinator: Text, network: Frozen<Network> }

// A band's parties are its coordinator and its links' operators.
pub data BandIndexes { coordinator: store.Index<Text>, party: store.Index<Text> }

pub BandIndexes is store.Indexes<Text, Band> {
  fn add_keys(edit self, _id: Text, band: Band) {
    @coordinator.add(band.coordinator)
    var parties = Set.of(band.network.links.map(link => copy link.operator))
    parties.add(band.coordinator)
    for party in parties { @party.add(party) }
  }
}

pub type State { pub bands: store.Table<Text, Band, store.InMemory, BandIndexes> = store.Table() }
pub State is store.Tables

pub const database = saved_state.Database<State>.new()

pub State is saved_state.Stored {
  keeps_members = true

  // This runs after every change, whichever route or job made it. If a rule is broken, nothing is
  // saved.
  fn rules(before: State, after: State, edit tx: Tx) {
    State { bands } = after  // A new table won't compile until it's listed here.

    by_coordinator = bands.all_old_rows(before.bands, band => band.coordinator == tx.user_id)
      and bands.all_new_values(before.bands, band => band.coordinator, id => id == tx.user_id)
    tx.guard_rule("only its coordinator can change a band", by_coordinator)
  }
}
