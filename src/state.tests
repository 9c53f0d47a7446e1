// These tests break each rule in `State.rules` on purpose. The routes never do, so nothing else
// would notice if a rule were weakened or removed.

// Returns whether the rules let `user_id` make this edit.
fn allows(before: State, user_id: Str, make_edit: fn(edit State)) -> Bool {
  var after = copy before, tx = saved_state.fake_tx(user_id, Moment.epoch())
  make_edit(edit after)
  saved_state.run_rules(before, after, edit tx)
  tx.broken_rule is none
}

fn coras_band(name: BandName) -> Band {
  Band { name, coordinator: "cora", network: Frozen.of(Network { links: [], conflicts: [] }) }
}

test "only its coordinator can change a band" {
  var state = State {}
  state.bands.put("b", coras_band("Valley"))
  expect allows(state, "cora", it => it.bands.put("b", coras_band("Hills")))
  expect not allows(state, "ann", it => it.bands.put("b", coras_band("Hills")))
  expect not allows(state, "ann", it => it.bands.put("c", coras_band("Hills")))
  expect not allows(state, "ann", it => it.bands.remove("b"))
}
