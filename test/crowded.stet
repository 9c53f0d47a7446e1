// A band whose auction takes a minute or more, so that there's time to cancel it.
import ./harness { Account, ensure }
import ./shapes { Band, Conflict, Terms, channels_up_to }

const link_count = 2_000

fn draw_link(edit x: Int) -> Int {
  x = x * 48_271 % 2_147_483_647
  x % link_count
}

// Returns the new band's path.
pub fn register(coordinator: Account) -> Url {
  links = List.filled_by(link_count, at => {
    coordinator.link("L{at}", 1 + at % 256, channels_up_to(256))
  })

  var x = 1, interference = List<Conflict>()
  for _ in 0..50_000 {
    first = draw_link(edit x)
    second = draw_link(edit x)
    if first == second { continue }
    interference.push(Conflict { between: ["L{first}", "L{second}"], on: "neighboring" })
  }

  // slow/rival_round.stet expects an exact result, and the gate doesn't run it.
  ensure(interference.size == 49_972, "the pairs are those that the slow script's result is for")
  coordinator.register(Band { links, interference })
}

// Returns the new round's path.
pub fn open_round(coordinator: Account, band: Url, closes_at: Moment) -> Url {
  coordinator.open_round(band, Terms {
    keep_channels: channels_up_to(16),
    opening_offer_cents: 2_000,
    step_cents: 1,
    budget_cents: 1_000_000,
    closes_at,
  })
}

pub fn make_offers(operator: Account, round: Url) {
  operator.make_offers(round, List.filled_by(link_count, at => ("L{at}", 2_000 - at)))
}

// Opens a round in each of two coordinators' bands, with offers, to close at the same time.
pub fn open_two_rounds(first: Account, second: Account, bands: (Url, Url)) -> (Url, Url) {
  closes_at = Clock.now() + 20s
  rounds = (open_round(first, bands.0, closes_at), open_round(second, bands.1, closes_at))
  make_offers(first, rounds.0)
  make_offers(second, rounds.1)
  rounds
}

pub fn cancel_during_auction(coordinator: Account, round: Url, after: Duration = 1s) {
  ensure(coordinator.wait_for_closing(round).status == "closing", "the round is closing")
  _ = Timer.sleep(after)
  coordinator.cancel(round)
}
