// Closes each round when its time comes, runs the auction, and saves the result.
//
// The auction can take minutes, so it's a job and not part of a change. Neither the band nor the
// offers can change while a round is closing, so a job that's run again after a crash gets the
// same result.
import cores
import error
import json { Json }
import tasks
import server/http
import server/jobs
import server/private_rows
import server/saved_state { Tx }
import ./auction { Outcome }
import ./network { Network }
import ./state { Band, Round, RoundKey, Settlement, State, database }
import ./terms { Cents, Terms }

pub data Auction { band: Text, round: Text }
Auction is Json { is_saved = true }

data Auctions {}

Auctions is jobs.Queue {
  name = "auctions"
  Value = Auction
}

pub fn add_work(edit router: http.Router<Text>) {
  options = jobs.Options {
    max_concurrent: 2,
    max_concurrent_per_owner: 1,
    try_timeout: 1h,
    limits: tasks.Limits { cpu: :total(30m) },
  }

  router.background(
    () => jobs.when_due(database, state => state.rounds.times(it => it.closes), close)
  )
  router.background(() => Auctions {}.run(database, :exact, run_auction, save, options))
}

fn close(edit state: State, edit tx: Tx, key: RoundKey) {
  (band, round) = state.round_in_band(key)
  if round.stage is not :open or tx.now < round.closes_at { panic("a round that's due is open") }

  state.rounds.put(key, Round { ..round, stage: :closing })
  Auctions {}.add(edit tx, band.coordinator, Auction { band: key.0, round: key.1 })
}

// Returns none if the round has been canceled.
pub fn run_auction(job: jobs.Job<Auction>) -> Outcome? {
  Inputs { network, terms, prices } = try read_inputs((job.value.band, job.value.round))
  effort = auction.usual_effort(network.value)
  cores.compute(() => auction.clear(network.value, terms, prices, effort))
    else fail error.unavailable("the auction was interrupted")
}

data Inputs { network: Frozen<Network>, terms: Terms, prices: List<Cents?> }

// This is apart from `run_auction` so that the state isn't held while the auction runs.
fn read_inputs(key: RoundKey) -> Inputs? {
  state = database.state()
  (band, round) = state.round_in_band(key)
  if round.stage is not :closing { return none }

  Inputs {
    network: band.network,
    terms: round.terms,
    prices: sealed_prices(state, key, band.network.value),
  }
}

// Returns each link's sealed price, or none if it has no offer.
fn sealed_prices(state: State, key: RoundKey, network: Network) -> List<Cents?> {
  network.links.map(link => {
    stored = try state.offers.get((key.0, key.1, link.name))
    stored.read(private_rows.read_as(link.operator))?.price
  })
}

fn save(edit state: State, edit _tx: Tx, job: Auction, outcome: Outcome?) {
  // Only a round that clears changes its band.
  claim outcome is some(:cleared(_)) or identical(state.bands, old state.bands)

  key = (job.band, job.round)
  (band, round) = state.round_in_band(key)
  if round.stage is :canceled { return }
  if round.stage is not :closing { panic("a round's result is saved once, after it closes") }

  match outcome else panic("only a canceled round has no outcome") {
    :failed(failure) => state.rounds.put(key, Round { ..round, stage: :failed(failure) })
    :cleared(fates) => {
      settlements = List.filled_by(fates.size, at => {
        link = band.network.links[at]
        Settlement {
          link: link.name,
          operator: link.operator,
          old_channel: link.channel,
          fate: fates[at],
        }
      })

      state.rounds.put(key, Round { ..round, stage: :cleared(Frozen.of(settlements)) })
      network = band.network.value.with_channels(fates.map(fate => fate.channel()))
      state.bands.put(job.band, Band { ..band, network: Frozen.of(network) })
    }
  }
}
