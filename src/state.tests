// These tests break each rule in `State.rules` on purpose. The routes never do, so nothing else
// would notice if a rule were weakened or removed.
import ./terms { Cents }

// Returns whether the rules let `user_id` make this edit.
fn allows(before: State, user_id: Str, make_edit: fn(edit State)) -> Bool {
  var after = copy before, tx = saved_state.fake_tx(user_id, Moment.epoch())
  make_edit(edit after)
  saved_state.run_rules(before, after, edit tx)
  tx.broken_rule is none
}

fn coras_band(name: BandName) -> Band {
  Band { name, coordinator: "cora", network: Frozen.of(Network { links: [], conflicts: [] }) }
}

test "only its coordinator can change a band" {
  var state = State {}
  state.bands.put("b", coras_band("Valley"))
  expect allows(state, "cora", it => it.bands.put("b", coras_band("Hills")))
  expect not allows(state, "ann", it => it.bands.put("b", coras_band("Hills")))
  expect not allows(state, "ann", it => it.bands.put("c", coras_band("Hills")))
  expect not allows(state, "ann", it => it.bands.remove("b"))
}

const key: RoundKey = ("b", "r")
const closing_time = Moment.epoch() + 1h

fn round_at(stage: Stage, budget: Cents = 100) -> Round {
  Round {
    terms: Terms { kept: [1], opening_offer: 100, step: 10, budget },
    closes_at: closing_time,
    stage,
  }
}

fn state_at(stage: Stage) -> State {
  var state = State {}
  state.bands.put("b", coras_band("Valley"))
  state.rounds.put(key, round_at(stage))
  state
}

test "a band can't be revised while a round runs" {
  expect not allows(state_at(:open), "cora", it => it.bands.put("b", coras_band("Hills")))
  expect allows(state_at(:canceled), "cora", it => it.bands.put("b", coras_band("Hills")))
}

test "only the coordinator opens or cancels a round" {
  for (user_id, may) in [("cora", true), ("ann", false), ("", false)] {
    expect allows(state_at(:canceled), user_id, it => it.rounds.put(("b", "s"), round_at(:open)))
      == may
    expect allows(state_at(:open), user_id, it => it.rounds.put(key, round_at(:canceled))) == may
  }
}

test "a round's terms are fixed, and it can't be reopened or removed" {
  expect not allows(state_at(:open), "cora", it => it.rounds.put(key, round_at(:open, budget: 5)))
  expect not allows(
    state_at(:open),
    "cora",
    it => it.rounds.put(key, round_at(:canceled, budget: 5)),
  )
  expect not allows(state_at(:canceled), "cora", it => it.rounds.put(key, round_at(:open)))
  expect not allows(state_at(:canceled), "cora", it => it.rounds.remove(key))
}
