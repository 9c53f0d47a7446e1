// These tests break each rule in `State.rules` on purpose. The routes never do, so nothing else
// would notice if a rule were weakened or removed.
import ./auction { Purchase }
import ./samples

// Returns whether the rules let `user_id` make this edit.
fn allows(
  before: State,
  user_id: Str,
  make_edit: fn(edit State),
  now: Moment = Moment.epoch(),
) -> Bool {
  var after = copy before, tx = saved_state.fake_tx(user_id, now)
  make_edit(edit after)
  saved_state.run_rules(before, after, edit tx)
  tx.broken_rule is none
}

// Ann operates both of its links, which interfere.
fn coras_band(name: BandName) -> Band {
  Band { name, coordinator: "cora", network: Frozen.of(samples.clique(2, 2)) }
}

test "only its coordinator can change a band" {
  var state = State {}
  state.bands.put("b", coras_band("Valley"))
  expect allows(state, "cora", it => it.bands.put("b", coras_band("Hills")))
  expect not allows(state, "ann", it => it.bands.put("b", coras_band("Hills")))
  expect not allows(state, "ann", it => it.bands.put("c", coras_band("Hills")))
  expect not allows(state, "ann", it => it.bands.remove("b"))
}

const key: RoundKey = ("b", "r")
const closing_time = Moment.epoch() + 1h

fn round_at(stage: Stage, budget: Cents = 100) -> Round {
  Round {
    terms: Terms { kept: [1], opening_offer: 100, step: 10, budget },
    closes_at: closing_time,
    stage,
  }
}

fn state_at(stage: Stage) -> State {
  var state = State {}
  state.bands.put("b", coras_band("Valley"))
  state.rounds.put(key, round_at(stage))
  state
}

test "a band can't be revised while a round runs" {
  expect not allows(state_at(:open), "cora", it => it.bands.put("b", coras_band("Hills")))
  expect allows(state_at(:canceled), "cora", it => it.bands.put("b", coras_band("Hills")))
}

test "only the coordinator opens or cancels a round" {
  for (user_id, may) in [("cora", true), ("ann", false), ("", false)] {
    expect allows(state_at(:canceled), user_id, it => it.rounds.put(("b", "s"), round_at(:open)))
      == may
    expect allows(state_at(:open), user_id, it => it.rounds.put(key, round_at(:canceled))) == may
  }
}

test "a round's terms are fixed, and it can't be reopened or removed" {
  expect not allows(state_at(:open), "cora", it => it.rounds.put(key, round_at(:open, budget: 5)))
  expect not allows(
    state_at(:open),
    "cora",
    it => it.rounds.put(key, round_at(:canceled, budget: 5)),
  )
  expect not allows(state_at(:canceled), "cora", it => it.rounds.put(key, round_at(:open)))
  expect not allows(state_at(:canceled), "cora", it => it.rounds.remove(key))
}

fn seal(edit state: State, link: Str, owner: Str, price: Cents) {
  state.offers.put(("b", "r", link), Private(owner, Offer { price }))
}

test "only a link's operator can change its offer" {
  var state = state_at(:open)
  seal(edit state, "link-0", "ann", 50)
  expect allows(state, "ann", it => seal(edit it, "link-0", "ann", 60))
  expect not allows(state, "ann", it => seal(edit it, "link-0", "cora", 60))
  expect not allows(state, "ann", it => seal(edit it, "link-9", "ann", 60))
  expect not allows(state, "cora", it => seal(edit it, "link-1", "cora", 60))
  expect not allows(state, "cora", it => it.offers.remove(("b", "r", "link-0")))
}

test "offers can't change once a round has closed" {
  expect allows(state_at(:open), "ann", it => seal(edit it, "link-0", "ann", 5), closing_time - 1ms)
  expect not allows(state_at(:open), "ann", it => seal(edit it, "link-0", "ann", 5), closing_time)
  expect not allows(state_at(:canceled), "ann", it => seal(edit it, "link-0", "ann", 5))
}

test "a round closes on time, and only then gets a result, which is final" {
  expect allows(state_at(:open), "", it => it.rounds.put(key, round_at(:closing)), closing_time)
  expect not allows(
    state_at(:open),
    "",
    it => it.rounds.put(key, round_at(:closing)),
    closing_time - 1ms,
  )

  failed = round_at(:failed(:over_budget))
  expect allows(state_at(:closing), "", it => it.rounds.put(key, failed))
  for stage in [Stage.open, :canceled, :failed(:no_room)] {
    expect not allows(state_at(stage), "", it => it.rounds.put(key, failed))
  }

  expect not allows(
    state_at(:failed(:no_room)),
    "cora",
    it => it.rounds.put(key, round_at(:canceled)),
  )
}

fn install(edit state: State, channels: [Channel?]) {
  band = coras_band("Valley")
  state.bands.put("b", Band {
    ..band,
    network: Frozen.of(band.network.value.with_channels(channels)),
  })
}

// Keeps link-0 on channel 1, and buys link-1.
fn buy_second_link(edit state: State, payment: Cents) {
  settlements: List<Settlement> = [
    Settlement { link: "link-0", operator: "ann", old_channel: 1, fate: :kept(1) },
    Settlement {
      link: "link-1",
      operator: "ann",
      old_channel: 1,
      fate: :bought(Purchase { payment, search_gave_up: false }),
    },
  ]

  state.rounds.put(key, round_at(:cleared(Frozen.of(settlements))))
  install(edit state, [1, none])
}

test "a result has to pay each sealed price, keep to the budget and install its own plan" {
  var state = state_at(:closing)
  expect not allows(state, "", it => buy_second_link(edit it, 50))

  seal(edit state, "link-1", "ann", 50)
  for (payment, is_allowed) in [(49, false), (50, true), (100, true), (101, false)] {
    expect allows(state, "", it => buy_second_link(edit it, payment)) == is_allowed
  }

  expect not allows(state, "", it => {
    buy_second_link(edit it, 50)
    install(edit it, [2, none])
  })
}

test "a round that fails can't change its band" {
  expect not allows(state_at(:closing), "", it => {
    it.rounds.put(key, round_at(:failed(:over_budget)))
    install(edit it, [1, none])
  })
}
