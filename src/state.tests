// These tests break each rule in `State.rules` on purpose. The routes never do, so nothing else
// would notice if a rule were weakened or removed.
import settings
import ./approval { Approved }
import ./auction { Purchase }
import ./samples

// Returns whether the rules let `user_id` make this edit.
fn allows(
  before: State,
  user_id: Str,
  make_edit: fn(edit State),
  now: Moment = Moment.epoch(),
  approved: Approved = :everybody,
) -> Bool {
  var after = copy before, tx = saved_state.fake_tx(user_id, now)
  make_edit(edit after)
  with settings.Given = settings.give(approved) { saved_state.run_rules(before, after, edit tx) }
  tx.broken_rule is none
}

// Ann operates both of its links, which interfere.
fn coras_band(name: BandName, version: Int = 1) -> Band {
  Band { name, coordinator: "cora", network: Frozen.of(samples.clique(2, 2)), version }
}

test "only its coordinator can change a band" {
  var state = State {}
  state.bands.put("b", coras_band("Valley"))
  expect allows(state, "cora", it => it.bands.put("b", coras_band("Hills", version: 2)))
  expect not allows(state, "ann", it => it.bands.put("b", coras_band("Hills", version: 2)))
  expect not allows(state, "ann", it => it.bands.put("c", coras_band("Hills")))
  expect not allows(state, "ann", it => it.bands.remove("b"))
}

test "a band starts at version 1, and each change raises that by one" {
  var state = State {}
  state.bands.put("b", coras_band("Valley", version: 2))
  for version in 0..5 {
    band = coras_band("Hills", version)
    expect allows(state, "cora", it => it.bands.put("c", band)) == (version == 1)
    expect allows(state, "cora", it => it.bands.put("b", band)) == (version == 3)
  }
}

fn revision(channels: [Channel?], version: Int) -> Band {
  band = coras_band("Valley", version)
  Band { ..band, network: Frozen.of(band.network.value.with_channels(channels)) }
}

test "a coordinator can leave a link off the air or revive it, but can't shut one down" {
  var state = State {}
  state.bands.put("b", revision([1, none], 1))
  expect allows(state, "cora", it => it.bands.put("b", revision([2, none], 2)))
  expect allows(state, "cora", it => it.bands.put("b", revision([1, 2], 2)))
  expect not allows(state, "cora", it => it.bands.put("b", revision([none, 2], 2)))
  expect not allows(state, "cora", it => it.bands.put("c", revision([1, none], 1)))
}

const key: RoundKey = ("b", "r")
const closing_time = Moment.epoch() + 1h

fn round_at(stage: Stage, budget: Cents = 100) -> Round {
  Round {
    terms: Terms { kept: [1], opening_offer: 100, step: 10, budget },
    closes_at: closing_time,
    stage,
    link_count: 2,
  }
}

fn state_at(stage: Stage) -> State {
  var state = State {}
  state.bands.put("b", coras_band("Valley"))
  state.rounds.put(key, round_at(stage))
  state
}

test "a band can't be revised while a round runs" {
  expect not allows(
    state_at(:open),
    "cora",
    it => it.bands.put("b", coras_band("Hills", version: 2)),
  )
  expect allows(
    state_at(:canceled),
    "cora",
    it => it.bands.put("b", coras_band("Hills", version: 2)),
  )
}

test "only the coordinator opens or cancels a round" {
  for (user_id, may) in [("cora", true), ("ann", false), ("", false)] {
    expect allows(state_at(:canceled), user_id, it => it.rounds.put(("b", "s"), round_at(:open)))
      == may
    expect allows(state_at(:open), user_id, it => it.rounds.put(key, round_at(:canceled))) == may
  }
}

test "a round's terms are fixed, and it can't be reopened or removed" {
  expect not allows(state_at(:open), "cora", it => it.rounds.put(key, round_at(:open, budget: 5)))
  expect not allows(
    state_at(:open),
    "cora",
    it => it.rounds.put(key, round_at(:canceled, budget: 5)),
  )
  expect not allows(state_at(:canceled), "cora", it => it.rounds.put(key, round_at(:open)))
  expect not allows(state_at(:canceled), "cora", it => it.rounds.remove(key))
}

fn seal(edit state: State, link: Str, owner: Str, price: Cents) {
  state.offers.put(("b", "r", link), Private(owner, Offer { price }))
}

test "only a link's operator can change its offer" {
  var state = state_at(:open)
  seal(edit state, "link-0", "ann", 50)
  expect allows(state, "ann", it => seal(edit it, "link-0", "ann", 60))
  expect not allows(state, "ann", it => seal(edit it, "link-0", "cora", 60))
  expect not allows(state, "ann", it => seal(edit it, "link-9", "ann", 60))
  expect not allows(state, "cora", it => seal(edit it, "link-1", "cora", 60))
  expect not allows(state, "cora", it => it.offers.remove(("b", "r", "link-0")))
}

test "offers can't change once a round has closed" {
  expect allows(state_at(:open), "ann", it => seal(edit it, "link-0", "ann", 5), closing_time - 1ms)
  expect not allows(state_at(:open), "ann", it => seal(edit it, "link-0", "ann", 5), closing_time)
  expect not allows(state_at(:canceled), "ann", it => seal(edit it, "link-0", "ann", 5))
}

test "a round closes on time, and only then gets a result, which is final" {
  expect allows(state_at(:open), "", it => it.rounds.put(key, round_at(:closing)), closing_time)
  expect not allows(
    state_at(:open),
    "",
    it => it.rounds.put(key, round_at(:closing)),
    closing_time - 1ms,
  )

  failed = round_at(:failed(:over_budget))
  expect allows(state_at(:closing), "", it => it.rounds.put(key, failed))
  for stage in [Stage.open, :canceled, :failed(:no_room)] {
    expect not allows(state_at(stage), "", it => it.rounds.put(key, failed))
  }

  expect not allows(
    state_at(:failed(:no_room)),
    "cora",
    it => it.rounds.put(key, round_at(:canceled)),
  )
}

fn install(edit state: State, channels: [Channel?]) { state.bands.put("b", revision(channels, 2)) }

// Keeps link-0 on channel 1, and buys link-1.
fn buy_second_link(edit state: State, payment: Cents, band_version: Int? = 2) {
  settlements: List<Settlement> = [
    Settlement { link: "link-0", operator: "ann", old_channel: 1, fate: :kept(1) },
    Settlement {
      link: "link-1",
      operator: "ann",
      old_channel: 1,
      fate: :bought(Purchase { payment, search_gave_up: false }),
    },
  ]

  state.rounds.put(key, Round { ..round_at(:cleared(Frozen.of(settlements))), band_version })
  install(edit state, [1, none])
}

test "a result has to pay each sealed price, keep to the budget and install its own plan" {
  var state = state_at(:closing)
  expect not allows(state, "", it => buy_second_link(edit it, 50))

  seal(edit state, "link-1", "ann", 50)
  for (payment, is_allowed) in [(49, false), (50, true), (100, true), (101, false)] {
    expect allows(state, "", it => buy_second_link(edit it, payment)) == is_allowed
  }

  expect not allows(state, "", it => {
    buy_second_link(edit it, 50)
    install(edit it, [2, none])
  })
}

test "a round that clears has to note its band's new version" {
  var state = state_at(:closing)
  seal(edit state, "link-1", "ann", 50)
  for version in [none, some(1), some(2), some(3)] {
    expect allows(state, "", it => buy_second_link(edit it, 50, version)) == (version == 2)
  }
}

test "a round that fails can't change its band" {
  expect not allows(state_at(:closing), "", it => {
    it.rounds.put(key, round_at(:failed(:over_budget)))
    install(edit it, [1, none])
  })
}

// ## Results in a band of three links

// Link 0 interferes with link 1 on the same channel, and with link 2 on neighboring ones too. All
// three have offers of 10, and the round keeps channels 1 to 4.
fn closing_trio() -> State {
  network =
    samples.network_of([[1, 2, 3, 5], [1, 2, 4], [1, 2, 3]], [(0, 1, :same), (2, 0, :neighboring)])

  var state = State {}, round = round_at(:closing)
  round.terms.kept = [1, 2, 3, 4]
  state.bands.put("b", Band { ..coras_band("Valley"), network: Frozen.of(network) })
  state.rounds.put(key, round)
  for link in network.links { seal(edit state, link.name, "ann", 10) }
  state
}

fn settlements_for(state: State, fates: [Fate]) -> List<Settlement> {
  (band, _) = state.round_in_band(key)
  List.filled_by(fates.size, at => {
    Link { name, operator, channel, .. } = band.network.links[at]
    Settlement { link: name, operator, old_channel: channel, fate: fates[at] }
  })
}

// Returns whether the rules allow this result, if the band gets its plan.
fn allows_result(before: State, settlements: [Settlement]) -> Bool {
  (band, round) = before.round_in_band(key)
  channels = List.filled_by(3, at => settlements.get(at)?.fate.channel())
  allows(before, "", it => {
    it.rounds.put(key, Round {
      ..round,
      stage: :cleared(Frozen.of(copy settlements)),
      band_version: 2,
    })

    it.bands.put("b", Band {
      ..band,
      network: Frozen.of(band.network.value.with_channels(channels)),
      version: 2,
    })
  })
}

fn allows_fates(before: State, fates: [Fate]) -> Bool {
  allows_result(before, settlements_for(before, fates))
}

fn bought_for(payment: Cents) -> Fate { :bought(Purchase { payment, search_gave_up: false }) }

test "a result's plan has no forbidden pair, and only usable channels that are kept" {
  for (channels, is_allowed) in [
    ([1, 2, 3], true),
    ([3, 1, 1], true),   // Links 1 and 2 don't interfere.
    ([1, 1, 3], false),  // the same channel
    ([1, 2, 1], false),  // the same channel, for links that can't even be neighbors
    ([1, 4, 2], false),  // the channel above
    ([2, 4, 1], false),  // the channel below
    ([1, 3, 3], false),  // Link 1 can't use channel 3.
    ([5, 2, 3], false),  // Channel 5 isn't kept.
  ] {
    expect allows_fates(closing_trio(), channels.map(channel => Fate.kept(channel))) == is_allowed
  }
}

test "a link that was on the air can't be left off it unpaid" {
  expect allows_fates(closing_trio(), [:kept(1), :kept(2), bought_for(10)])
  expect not allows_fates(closing_trio(), [:kept(1), :kept(2), :off_air])
  expect not allows_fates(closing_trio(), [:kept(1), :kept(2)])
}

test "a link that was shut down isn't bought again, or put back on the air" {
  var state = closing_trio()
  _ = state.bands.update("b", band => {
    band.network = Frozen.of(band.network.value.with_channels([1, 2, none]))
  })

  expect allows_fates(state, [:kept(1), :kept(2), :off_air])
  expect not allows_fates(state, [:kept(1), :kept(2), bought_for(10)])
  expect not allows_fates(state, [:kept(1), :kept(2), :kept(3)])
}

test "a settlement has the name, operator and old channel of the link at its position" {
  var state = closing_trio()
  right = settlements_for(state, [:kept(1), :kept(2), bought_for(10)])
  expect allows_result(state, right)
  for (at, wrong) in [
    (2, Settlement { ..right[2], link: "link-1" }),  // whose offer the payment would cover
    (1, Settlement { ..right[1], operator: "bo" }),
    (1, Settlement { ..right[1], old_channel: 2 }),
  ] {
    var settlements = copy right
    settlements[at] = wrong
    expect not allows_result(state, settlements)
  }
}

test "a link is only bought on its own operator's offer in that round" {
  fates: List<Fate> = [:kept(1), :kept(2), bought_for(10)]
  var state = closing_trio()
  seal(edit state, "link-2", "bo", 10)
  expect not allows_fates(state, fates)

  state.offers.remove(("b", "r", "link-2"))
  state.offers.put(("b", "earlier", "link-2"), Private("ann", Offer { price: 10 }))
  expect not allows_fates(state, fates)
}

test "the budget is for all of the payments together" {
  expect allows_fates(closing_trio(), [:kept(1), bought_for(50), bought_for(50)])
  expect not allows_fates(closing_trio(), [:kept(1), bought_for(50), bought_for(51)])
}

// ## Storage

test "a round is counted with its band's links, from start to end" {
  for (id, stage) in [("s", Stage.open), ("r", :canceled)] {
    before = state_at(if id == "s" { :canceled } else { :open })
    for link_count in [0, 2, 3] {
      round = Round { ..round_at(stage), link_count }
      expect allows(before, "cora", it => it.rounds.put(("b", id), round)) == (link_count == 2)
    }
  }
}

fn largest_band(coordinator: Str) -> Band {
  network = samples.network_of(
    List.filled(2_000, samples.channels_up_to(256)),
    List<(Size, Size, Reach)>.filled(50_000, (0, 1, :same)),
  )

  Band { name: "Largest", coordinator, network: Frozen.of(network) }
}

// Cora has the largest band, and it has had this many rounds, which kept every channel.
fn after_largest_rounds(count: Int) -> State {
  var state = State {}, round = Round { ..round_at(:canceled), link_count: 2_000 }
  round.terms.kept = samples.channels_up_to(256)
  state.bands.put("b", largest_band("cora"))
  for id in 0..count { state.rounds.put(("b", "{id}"), round) }
  state
}

test "the largest band can have 187 rounds" {
  next = Round { ..round_at(:open), link_count: 2_000 }
  expect allows(after_largest_rounds(186), "cora", it => it.rounds.put(key, next))
  expect not allows(after_largest_rounds(187), "cora", it => it.rounds.put(key, next))
}

test "an account's bands and rounds share one allowance, which is its own" {
  var state = after_largest_rounds(180)
  state.bands.put("small", coras_band("Valley"))
  expect allows(state, "cora", it => it.bands.put("c", coras_band("Hills")))
  expect not allows(state, "cora", it => it.bands.put("c", largest_band("cora")))
  grown = Band { ..largest_band("cora"), version: 2 }
  expect not allows(state, "cora", it => it.bands.put("small", grown))
  expect allows(state, "ann", it => it.bands.put("c", largest_band("ann")))
}

// ## Approval

test "where coordinators are listed, no other registers or revises a band, or opens a round" {
  (ids, may): (List<Text>, Bool) =
    each((["eve", "cora"], true), (["eve", "cor", "coral"], false), ([], false))
  approved = Approved.listed(ids)
  idle = state_at(:canceled)
  expect allows(idle, "cora", it => it.bands.put("c", coras_band("Hills")), approved: approved)
    == may
  expect allows(idle, "cora", it => install(edit it, [1, 2]), approved: approved) == may
  expect allows(idle, "cora", it => it.rounds.put(("b", "s"), round_at(:open)), approved: approved)
    == may
}

// ## Cutovers

// The two links of Cora's band have to swap channels, and it's at version 2.
fn cleared_swap() -> State {
  var state = State {}
  state.bands.put("b", revision([2, 1], 2))
  settlements: List<Settlement> = [
    Settlement { link: "link-0", operator: "ann", old_channel: 1, fate: :kept(2) },
    Settlement { link: "link-1", operator: "bo", old_channel: 2, fate: :kept(1) },
  ]

  state.rounds.put(key, Round { ..round_at(:cleared(Frozen.of(settlements))), band_version: 2 })
  state
}

fn start_swap(edit state: State) {
  links = [Move { old_channel: 1, channel: 2 }, Move { old_channel: 2, channel: 1 }]
  state.cutovers.put(key, Cutover(Moves(links, samples.clique(2, 2).conflicts)))
}

fn allows_start_after(make_edit: fn(edit State)) -> Bool {
  var state = cleared_swap()
  make_edit(edit state)
  allows(state, "cora", start_swap)
}

test "only the coordinator starts a cutover, between rounds and in the band as its round left it" {
  expect allows(cleared_swap(), "cora", start_swap)
  expect not allows(cleared_swap(), "ann", start_swap)
  expect not allows_start_after(it => it.bands.put("b", revision([2, 1], 3)))
  expect not allows_start_after(it => it.rounds.put(("b", "s"), round_at(:open)))
  expect not allows_start_after(it => {
    it.rounds.put(key, Round { ..round_at(:canceled), band_version: 2 })
  })

  expect not allows_start_after(it => {
    _ = it.rounds.update(key, round => { round.band_version = none })
  })
}

fn running_swap() -> State {
  var state = cleared_swap()
  start_swap(edit state)
  state
}

fn cancel_swap(edit state: State) {
  _ = state.cutovers.update(key, cutover => { cutover.is_canceled = true })
}

test "a band has no revision or round until its cutover is over" {
  var state = running_swap()
  is_over = each(false, true)
  if is_over { cancel_swap(edit state) }
  expect allows(state, "cora", it => it.bands.put("b", revision([2, 1], 3))) == is_over
  expect allows(state, "cora", it => it.rounds.put(("b", "s"), round_at(:open))) == is_over
  expect allows(state, "cora", it => it.bands.put("c", coras_band("Hills")))
}

test "a cutover can't start along with a revision or a round" {
  expect not allows(cleared_swap(), "cora", it => {
    start_swap(edit it)
    it.bands.put("b", revision([2, 1], 3))
  })

  expect not allows(cleared_swap(), "cora", it => {
    start_swap(edit it)
    it.rounds.put(("b", "s"), round_at(:open))
  })
}

test "starting a cutover needs approval and room, and canceling it needs neither" {
  nobody = Approved.listed([])
  expect not allows(cleared_swap(), "cora", start_swap, approved: nobody)

  var state = cleared_swap()
  for id in 0..20 { state.bands.put("{id}", largest_band("cora")) }
  expect not allows(state, "cora", start_swap)
  start_swap(edit state)
  expect allows(state, "cora", cancel_swap, approved: nobody)
}

fn set_states(edit state: State, first: LinkState, second: LinkState) {
  _ = state.cutovers.update(key, cutover => {
    cutover.links[0].state = first
    cutover.links[1].state = second
  })
}

test "a link's state is changed by its operator or the coordinator, who alone can cancel" {
  for user_id in ["cora", "bo", "ann", ""] {
    expect allows(running_swap(), user_id, it => set_states(edit it, :old_channel, :paused))
      == (user_id is "cora" | "bo")
    expect allows(running_swap(), user_id, cancel_swap) == (user_id == "cora")
  }
}

test "a cutover's links and pauses are fixed, and it's final once it's over" {
  var state = running_swap()
  set_states(edit state, :old_channel, :paused)
  expect allows(state, "cora", it => set_states(edit it, :done, :paused))
  expect not allows(state, "cora", it => it.cutovers.remove(key))
  expect not allows(state, "cora", it => {
    _ = it.cutovers.update(key, cutover => { cutover.links[0].must_pause = true })
  })

  cancel_swap(edit state)
  expect not allows(state, "cora", it => set_states(edit it, :done, :paused))
  expect not allows(state, "cora", it => set_states(edit it, :old_channel, :old_channel))

  state = running_swap()
  set_states(edit state, :done, :done)
  expect not allows(state, "cora", cancel_swap)
  expect not allows(state, "cora", it => set_states(edit it, :done, :paused))
}

test "a link goes back one report at a time, and only for its operator or the coordinator" {
  var state = running_swap()
  set_states(edit state, :old_channel, :paused)
  for user_id in ["cora", "bo", "ann", ""] {
    expect allows(state, user_id, it => set_states(edit it, :old_channel, :old_channel))
      == (user_id is "cora" | "bo")
  }

  // The first link never paused.
  set_states(edit state, :done, :paused)
  expect allows(state, "ann", it => set_states(edit it, :old_channel, :paused))
  expect not allows(state, "ann", it => set_states(edit it, :paused, :paused))

  // The second one did.
  set_states(edit state, :old_channel, :done)
  expect allows(state, "bo", it => set_states(edit it, :old_channel, :paused))
  expect not allows(state, "bo", it => set_states(edit it, :old_channel, :old_channel))
}

test "a link can't retune while another's old channel is forbidden beside its new one" {
  expect not allows(running_swap(), "cora", it => set_states(edit it, :done, :old_channel))
  expect not allows(running_swap(), "cora", it => set_states(edit it, :old_channel, :done))
  expect allows(running_swap(), "cora", it => set_states(edit it, :done, :done))
}
