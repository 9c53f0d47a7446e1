// Closes each round when its time comes, runs the auction, and saves the result.
//
// The auction can take minutes, so it's a job and not part of a change. Neither the band nor the
// offers can change while a round is closing, so a job that's run again after a crash gets the
// same result.
import cores
import error
import json { Json }
import tasks
import server/http
import server/jobs
import server/private_rows { Private }
import server/saved_state { Tx }
import ./auction { Outcome }
import ./network { Network }
import ./state { Band, Offer, Round, RoundKey, Settlement, Stage, State, database }
import ./terms { Cents, Terms }

pub data Auction { band: Text, round: Text }
Auction is Json { is_saved = true }

data Auctions {}

Auctions is jobs.Queue {
  name = "auctions"
  Value = Auction
}

pub fn add_work(edit router: http.Router<Text>) {
  options = jobs.Options {
    max_concurrent: 2,
    max_concurrent_per_owner: 1,
    try_timeout: 1h,
    limits: tasks.Limits { cpu: :total(30m) },
  }

  router.background(
    () => jobs.when_due(database, state => state.rounds.times(it => it.closes), close)
  )
  router.background(() => Auctions {}.run(database, :exact, run_auction, save, options))
}

fn close(edit state: State, edit tx: Tx, round_key: RoundKey) {
  (band, round) = state.round_in_band(round_key)
  if round.stage is not :open or tx.now < round.closes_at { panic("a round that's due is open") }

  state.rounds.put(round_key, Round { ..round, stage: :closing })
  Auctions {}.add(edit tx, band.coordinator, Auction { band: round_key.0, round: round_key.1 })
}

data Inputs { network: Frozen<Network>, terms: Terms, prices: List<Cents?> }
  where prices.size == network.links.size

// These are the round's stored band and terms, and a link has a price just if its operator's offer
// is stored under that round and the link's name.
spec fn Inputs.are_stored(self, state: State, round_key: RoundKey) -> Bool {
  state.bands.row(round_key.0) is some(band)
    and band.network == @network
    and state.rounds.row(round_key) is some(round)
    and round.terms == @terms
    and every at, link in @network.links {
      every price: Cents {
        (@prices[at] == some(price))
          == (state.offers.row((round_key.0, round_key.1, link.name))
            == some(Private(link.operator, Offer { price })))
      }
    }
}

// The claims below go through this, so only its own would notice if the auction got other inputs.
fn Inputs.outcome(self) -> Outcome {
  claim result
    == auction.clear(@network.value, @terms, @prices, auction.usual_effort(@network.value))

  auction.clear(@network.value, @terms, @prices, auction.usual_effort(@network.value))
}

// An auction's outcome, with what it was worked out from. This carries what's proved of
// `auction.clear` into the change that saves the result.
pub type Decision { inputs: Inputs, outcome: Outcome }
  claim @inputs.outcome() returns _ and @outcome == @inputs.outcome()

// Returns none if the round has been canceled. That also stops an auction that has begun.
pub fn run_auction(job: jobs.Job<Auction>) -> Decision? {
  round_key = (job.value.band, job.value.round)
  inputs = try read_inputs(round_key)
  decision = tasks.cancel_when(
    () => cores.compute(() => Decision { inputs, outcome: inputs.outcome() }),
    () => wait_for_cancel(round_key),
  )

  if decision is none and not is_canceled(database.state().value, round_key) {
    fail error.unavailable("the auction was interrupted")
  }

  decision
}

fn is_canceled(state: State, round_key: RoundKey) -> Bool {
  state.rounds.get(round_key)?.stage is some(:canceled)
}

// It also returns if its own task is canceled.
fn wait_for_cancel(round_key: RoundKey) {
  while not is_canceled(database.state().value, round_key) {
    if tasks.sleep(100ms) is not :woke { return }
  }
}

// This is apart from `run_auction` so that the state isn't held while the auction runs.
fn read_inputs(round_key: RoundKey) -> Inputs? { stored_inputs(database.state(), round_key) }

// Returns none unless the round is waiting for its auction.
fn stored_inputs(state: State, round_key: RoundKey) -> Inputs? {
  claim if result is some(inputs) { inputs.are_stored(state, round_key) }

  (band, round) = state.round_in_band(round_key)
  if round.stage is not :closing { return none }

  Inputs {
    network: band.network,
    terms: round.terms,
    prices: sealed_prices(state, round_key, band.network.value),
  }
}

// Returns each link's sealed price, or none if it has no offer.
fn sealed_prices(state: State, round_key: RoundKey, network: Network) -> List<Cents?> {
  network.links.map(link => {
    stored = try state.offers.get((round_key.0, round_key.1, link.name))
    stored.read(private_rows.read_as(link.operator))?.price
  })
}

// Whether the round is waiting for this decision, on the band, terms and offers that are stored
// now.
pub fn Decision.is_for(self, state: State, round_key: RoundKey) -> Bool {
  stored_inputs(state, round_key) == some(@inputs)
}

spec fn records(stage: Stage, outcome: Outcome) -> Bool {
  match outcome {
    :failed(failure) => stage == :failed(failure)
    :cleared(fates) =>
      stage is :cleared(settlements) and settlements.value.map(settled => settled.fate) == fates
  }
}

fn save(edit state: State, edit _tx: Tx, job: Auction, answer: Decision?) {
  // Only a round that clears changes its band.
  claim answer?.outcome is some(:cleared(_)) or identical(state.bands, old state.bands)

  // Unless it's canceled, the round gets the auction's outcome for what was stored.
  claim (old state).rounds.row((job.band, job.round))?.stage is some(:canceled)
    or (answer is some(decision)
      and decision.inputs.are_stored(old state, (job.band, job.round))
      and state.rounds.row((job.band, job.round)) is some(round)
      and records(round.stage, decision.outcome))

  round_key = (job.band, job.round)
  (band, round) = state.round_in_band(round_key)
  if round.stage is :canceled { return }

  decision = answer else panic("only a canceled round has no decision")
  if not decision.is_for(state, round_key) { panic("nothing changes while a round is closing") }

  match decision.outcome {
    :failed(failure) => state.rounds.put(round_key, Round { ..round, stage: :failed(failure) })
    :cleared(fates) => {
      settlements = List.filled_by(fates.size, at => {
        link = band.network.links[at]
        Settlement {
          link: link.name,
          operator: link.operator,
          old_channel: link.channel,
          fate: fates[at],
        }
      })

      version = band.version + 1
      stage: Stage = :cleared(Frozen.of(settlements))
      state.rounds.put(round_key, Round { ..round, stage, band_version: version })
      network = band.network.value.with_channels(fates.map(fate => fate.channel()))
      state.bands.put(job.band, Band { ..band, network: Frozen.of(network), version })
    }
  }
}
