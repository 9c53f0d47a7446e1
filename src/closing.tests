import ./samples

const key: RoundKey = ("b", "r")

fn seal(edit state: State, round_id: Str, link: Str, price: Cents) {
  state.offers.put(("b", round_id, link), Private("ann", Offer { price }))
}

// Three links have to share two channels. The offers are stored in another order than the links.
fn closing_state() -> State {
  var state = State {}, network = samples.clique(3, 3)
  network.links[0].name = "ridge"
  state.bands.put("b", Band { name: "Valley", coordinator: "cora", network: Frozen.of(network) })
  state.rounds.put(key, Round {
    terms: Terms { kept: [1, 2], opening_offer: 100, step: 10, budget: 100 },
    closes_at: Moment.epoch(),
    stage: :closing,
  })

  seal(edit state, "r", "ridge", 75)
  seal(edit state, "r", "link-2", 20)
  seal(edit state, "earlier", "link-1", 5)
  state
}

test "the auction gets each link's own offer, from this round alone" {
  expect stored_inputs(closing_state(), key)?.prices == some([some(75), none, some(20)])
}

fn fits_after(make_edit: fn(edit State)) -> Bool {
  var state = closing_state()
  inputs = stored_inputs(state, key) else panic("the round is closing")
  decision = Decision { inputs, outcome: inputs.outcome() }
  make_edit(edit state)
  decision.is_for(state, key)
}

test "a decision only counts for the band, terms and offers that it was made from" {
  expect fits_after(it => seal(edit it, "earlier", "ridge", 1))
  expect not fits_after(it => seal(edit it, "r", "link-2", 21))
  expect not fits_after(it => seal(edit it, "r", "link-1", 5))
  expect not fits_after(it => {
    _ = it.rounds.update(key, round => { round.terms.step = 5 })
  })

  expect not fits_after(it => {
    _ = it.rounds.update(key, round => { round.stage = :canceled })
  })

  expect not fits_after(it => {
    _ = it.bands.update("b", band => {
      band.network.edit_value(network => network.conflicts.clear())
    })
  })
}
