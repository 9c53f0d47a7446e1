import random
import ./model
import ./network { Conflict, Reach }
import ./samples { channels_up_to, clique, network_of }

const plenty = Effort { for_holdouts: 10_000_000, per_search: 10_000_000, for_tidying: 10_000_000 }

// The links that aren't for sale share their effort, so they get more.
fn scaled_effort(per_search: Int) -> Effort {
  Effort { for_holdouts: 4 * per_search, per_search, for_tidying: per_search }
}

const most_cents = 1_000_000_000_000

// The offers are 100, 90 and so on.
fn in_tens(channels: Channel, budget: Cents = 1_000) -> Terms {
  Terms { kept: channels_up_to(channels), opening_offer: 100, step: 10, budget }
}

fn paid(outcome: Outcome) -> List<Int?> {
  :cleared(fates) = outcome else panic("the round failed")
  fates.map(fate => if fate is :bought(purchase) { some(Int(purchase.payment)) } else { none })
}

// A plan as the model takes it, with just the links that have a channel.
fn on_air(channels: [Channel?]) -> Map<Size, Channel> {
  var plan = Map<Size, Channel>()
  for link, channel in channels { plan[link] = channel else continue }
  plan
}

test "a link is bought at the offer that crowded it out, and not at its own price" {
  expect paid(clear(clique(3, 3), in_tens(2), [75, 20, 55], plenty)) == [none, some(50), none]
  expect paid(clear(clique(3, 3), in_tens(1), [75, 20, 55], plenty)) == [none, some(70), some(70)]
}

test "an owner accepts an offer that equals its price" {
  expect paid(clear(clique(2, 2), in_tens(1), [71, 70], plenty)) == [none, some(70)]
  expect paid(clear(clique(2, 2), in_tens(1), [none, 100], plenty)) == [none, some(100)]
}

test "of owners who refuse the same offer, the dearer is retuned and the other gets the offer before" {
  expect paid(clear(clique(2, 2), in_tens(1), [72, 78], plenty)) == [some(80), none]
  expect paid(clear(clique(2, 2), in_tens(1), [75, 75], plenty)) == [none, some(80)]
}

test "nothing is bought if everything fits, even at a price of 0" {
  expect paid(clear(clique(2, 2), in_tens(2), [0, 0], plenty)) == [none, none]
  expect paid(clear(clique(2, 2), in_tens(1), [0, 0], plenty)) == [none, some(0)]
}

test "a link that can't use any kept channel is bought at the opening offer" {
  expect paid(clear(network_of([[9]], []), in_tens(2), [5], plenty)) == [some(100)]
}

test "the round fails if the links that aren't for sale don't fit" {
  expect clear(clique(2, 2), in_tens(1), [none, 101], plenty) == :failed(:no_room)
}

test "a total may equal the budget, but not exceed it" {
  expect clear(clique(3, 3), in_tens(1, budget: 140), [75, 20, 55], plenty) is :cleared(_)
  expect clear(clique(3, 3), in_tens(1, budget: 139), [75, 20, 55], plenty) == :failed(:over_budget)
}

test "the result says when a search gave up" {
  little = Effort { for_holdouts: 2_000, per_search: 2_000, for_tidying: 2_000 }
  expect clear(clique(7, 7), in_tens(6), List<Cents?>.filled(7, none), little)
    == :failed(:search_gave_up)

  prices: List<Cents?> = [90, 80, 70, 60, 50, 40, 10]
  for (effort, search_gave_up) in [(little, true), (plenty, false)] {
    expect clear(clique(7, 7), in_tens(6), prices, effort) is :cleared(fates)
      and fates[6] == :bought(Purchase { payment: 30, search_gave_up })
  }
}

test "the largest offer can fall a cent at a time" {
  most = 1_000_000_000_000
  terms = Terms { kept: [1], opening_offer: most, step: 1, budget: most }
  expect paid(clear(clique(2, 2), terms, [7, 3], plenty)) == [none, some(6)]
}

test "links keep their channels when a displaced link has somewhere else to go" {
  // Link 0 loses channel 9. Taking channel 1 would push link 1 along to link 2's, and so on.
  network = network_of([[9, 1, 4], [1, 2], [2, 3]], [(0, 1, :same), (1, 2, :same)])
  expect clear(network, in_tens(4), [none, none, none], plenty)
    == :cleared([:kept(4), :kept(1), :kept(2)])
}

data Sample { network: Network, terms: Terms, prices: List<Cents?> }

fn sample(seed: u32) -> Sample {
  var rng = random.new(seed)
  var network = samples.small_network(edit rng, 7), prices = List<Cents?>()
  for link in 0..network.links.size {
    if rng.chance(0.1) { network.links[link].channel = none }
    prices.push(if rng.chance(0.15) { none } else { some(rng.below(22)) })
  }

  kept = samples.some_channels(edit rng)
  terms = Terms {
    kept,
    opening_offer: 17 + rng.below(4),
    step: 1 + rng.below(6),
    budget: rng.below(80),
  }

  Sample { network, terms, prices }
}

// Draws terms of any size, from an opening offer of 0 or less than one step up to the limit. Most
// prices are on an offer or a cent away from one.
fn any_terms_for(network: Network, take kept: List<Channel>, edit rng: random.Rng) -> Sample {
  step = 1 + rng.below(rng.choice([3, 1_000, 50_000_000_000]) else 1)
  steps = rng.below(if rng.chance(0.2) { 2 } else { 12 })
  opening_offer = steps * step + if rng.chance(0.5) { rng.below(step) } else { 0 }
  prices = List<Cents?>.filled_by(network.links.size, _ => {
    if rng.chance(0.1) { return none }
    if rng.chance(0.3) { return rng.below(opening_offer + 1) }
    max(opening_offer - rng.below(steps + 2) * step + rng.below(3) - 1, 0)
  })

  budget = if rng.chance(0.3) { rng.below(opening_offer + 1) } else { most_cents }
  Sample { network, terms: Terms { kept, opening_offer, step, budget }, prices }
}

fn sample_with_any_terms(seed: u32) -> Sample {
  var rng = random.new(seed)
  network = samples.small_network(edit rng, 7)
  any_terms_for(network, samples.some_channels(edit rng), edit rng)
}

test "it buys the same links for the same payments as lowering the offer step by step" (seed: u32) {
  for drawn in [sample(seed), sample_with_any_terms(seed)] {
    Sample { network, terms, prices } = drawn
    outcome = clear(network, terms, prices, plenty)
    match model.payments(network, terms, prices) {
      none => expect outcome == :failed(:no_room)
      some(due) if due.sum(each => each else 0) > terms.budget =>
        expect outcome == :failed(:over_budget)
      some(due) => expect paid(outcome) == due
    }
  }
}

test "no link is retuned if its old channel is free in the new plan" (seed: u32) {
  Sample { network, terms, prices } = sample(seed)
  effort = Effort { ..plenty, for_tidying: each(0, 10_000_000) }
  :cleared(fates) = clear(network, terms, prices, effort) else return
  for link, fate in fates {
    (some(former), some(current)) = (network.links[link].channel, fate.channel()) else continue
    if former == current or not terms.kept.has(former) { continue }

    var moved_back = on_air(fates.map(it => it.channel()))
    moved_back[link] = former
    expect not model.is_quiet(network, moved_back)
  }
}

// What an owner gains from the round if shutting `link` down really costs it `cost`.
fn gain(outcome: Outcome, link: Size, cost: Cents) -> Int {
  if outcome is :cleared(fates) and fates[link] is :bought(purchase) {
    purchase.payment - cost
  } else {
    0
  }
}

test "misstating one link's price gains its owner at most a step" (seed: u32) {
  Sample { network, terms: drawn, prices } = sample(seed)
  terms = Terms { ..drawn, budget: 1_000 }
  cost = prices[0] else 10
  var stated = copy prices
  stated[0] = cost
  honest = gain(clear(network, terms, stated, plenty), 0, cost)
  for price in 0..=21 {
    stated[0] = price
    expect gain(clear(network, terms, stated, plenty), 0, cost) <= honest + terms.step
  }
}

// ## Searches that give up

fn purchase_of(outcome: Outcome, link: Size) -> Purchase? {
  :cleared(fates) = outcome else panic("the round failed")
  if fates[link] is :bought(purchase) { purchase } else { none }
}

const chain_size = 150

// This is enough to take a free channel, but not to retune a whole chain.
const hurried = Effort { ..plenty, per_search: 400 }

// The first `size` links interfere in these `pairs`, and can use channels 3 and 1. But a chain of
// links that aren't for sale starts on channel 1, and all of it has to be retuned to free that.
fn behind_a_chain(size: Size, pairs: [(Size, Size, Reach)]) -> Network {
  usable = List<List<Channel>>.filled(size, [3, 1]) + List<List<Channel>>.filled(chain_size, [1, 2])
  var conflicts = copy pairs
  for link in 0..size { conflicts.push((link, size, :same)) }
  for link in size + 1..size + chain_size { conflicts.push((link - 1, link, :same)) }
  network_of(usable, conflicts)
}

fn with_chain(prices: [Cents?]) -> List<Cents?> { prices + List<Cents?>.filled(chain_size, none) }

test "a link that would fit is bought at the offer at which the search first gave up" {
  // Only link 1 interferes with link 3. Its owner refuses 50, between the other two.
  network = behind_a_chain(4, [(1, 3, :same)])
  prices = with_chain([85, 55, 35, 5])
  expect purchase_of(clear(network, in_tens(3), prices, plenty), 3) is none
  expect purchase_of(clear(network, in_tens(3), prices, hurried), 3)
    == some(Purchase { payment: 50, search_gave_up: true })
  expect clear(network, in_tens(3, budget: 49), prices, hurried) == :failed(:over_budget)

  // In a near tie it gets the offer before, and if it never had room, the opening one.
  expect purchase_of(clear(network, in_tens(3), with_chain([85, 55, 35, 52]), hurried), 3)
    == some(Purchase { payment: 60, search_gave_up: true })
  expect purchase_of(clear(network, in_tens(3), with_chain([85, none, 35, 5]), hurried), 3)
    == some(Purchase { payment: 100, search_gave_up: true })
}

test "a purchase is marked by the search at its own offer, though a later one finds no room" {
  // Link 2 can only use channel 2, so once its owner refuses 30, the chain plainly can't move.
  var network = behind_a_chain(3, [(0, 1, :same)])
  network.links[2].usable_channels = [2]
  prices = with_chain([55, 5, 35])
  expect purchase_of(clear(network, in_tens(3), prices, hurried), 1)
    == some(Purchase { payment: 50, search_gave_up: true })
}

test "a purchase isn't marked if there was no room at its own offer, though a later search gave up" {
  // Link 0 crowds link 2 out for certain. Link 1 interferes with so many others that any search
  // which displaces it runs out of effort.
  var usable: List<List<Channel>> = [[1], [1], [1, 2]]
  var pairs: List<(Size, Size, Reach)> = [(0, 2, :neighboring), (1, 2, :neighboring)]
  for other in 3..503 {
    usable.push([2])
    pairs.push((1, other, :same))
  }

  network = network_of(usable, pairs)
  others = List<Cents?>.filled(500, none)
  expect purchase_of(clear(network, in_tens(2), [75, 35, 5] + others, hurried), 2)
    == some(Purchase { payment: 70, search_gave_up: false })
  expect purchase_of(clear(network, in_tens(2), [35, 75, 5] + others, hurried), 2)
    == some(Purchase { payment: 70, search_gave_up: true })
}

test "room that's too hard to find counts as no room, at every offer" (seed: u32) {
  var rng = random.new(seed)
  size = 2 + rng.below(6)
  var pairs = List<(Size, Size, Reach)>()
  for first in 0..size {
    for second in 0..first {
      if rng.chance(0.4) { pairs.push((first, second, :same)) }
    }
  }

  // The model is told that these links can only use channel 3. They're all for sale, or the
  // holdouts' larger effort would find the way to channel 1.
  easy = network_of(List<List<Channel>>.filled(size, [3]), pairs)
  drawn = any_terms_for(easy, [1, 2, 3], edit rng)
  terms = Terms { ..drawn.terms, budget: most_cents }
  prices = List<Cents?>.filled_by(size, link => min(drawn.prices[link] else 0, terms.opening_offer))
  due = model.payments(easy, terms, prices) else panic("every link is for sale")

  outcome = clear(behind_a_chain(size, pairs), terms, with_chain(prices), hurried)
  if due.sum(each => each else 0) > most_cents {
    expect outcome == :failed(:over_budget)
    return
  }

  for link, payment in due {
    expect purchase_of(outcome, link)
      == payment.map(paid => Purchase { payment: paid, search_gave_up: true })
  }
}

// What the clock buys, before any link is spared.
fn clock_purchases(drawn: Sample, effort: Effort) -> List<Purchase?> {
  Sample { network, terms, prices } = drawn
  var plan = Plan(Puzzle(network, terms.kept)), sellers = List<Seller>()
  var effort_left = effort.for_holdouts
  for link, price in prices {
    if price is some(sealed) and terms.last_accepted(sealed) is some(floor) {
      sellers.push(Seller { link, price: sealed, floor })
    } else {
      :fits(found) = fit(plan, link, edit effort_left) else panic("the holdouts fitted")
      plan = found
    }
  }

  run_clock(edit plan, terms, sellers.sorted_by(seller => -seller.price), effort.per_search)
}

// What the model pays for `link`, if it retunes the same other links as the clock did.
fn exact_payment(drawn: Sample, purchases: [Purchase?], link: Size) -> Int? {
  var network = copy drawn.network
  for other, purchase in purchases {
    if other != link and purchase is not none { network.links[other].channel = none }
  }

  (model.payments(network, drawn.terms, drawn.prices) else panic("the holdouts fitted"))[link]
}

test "giving up never lowers a payment, and one that isn't marked is exact" (seed: u32) {
  var drawn = sample_with_any_terms(seed)
  drawn.terms.budget = most_cents
  Sample { network, terms, prices } = drawn
  for allowed in [0, 10, 20, 40, 80, 160, 320] {
    effort = scaled_effort(allowed)
    match clear(network, terms, prices, effort) {
      :failed(:no_room) => expect model.payments(network, terms, prices) is none
      :failed(:search_gave_up) =>
        expect prices.any(price => (price else most_cents) > terms.opening_offer)
      :failed(:over_budget) => expect prices.size * terms.opening_offer > most_cents
      :cleared(fates) => {
        purchases = clock_purchases(drawn, effort)
        for link, fate in fates {
          :bought(purchase) = fate else continue
          expect purchases[link] == purchase  // Sparing a link changes no other's payment.
          exact = exact_payment(drawn, purchases, link)
          if purchase.search_gave_up {
            expect purchase.payment >= (exact else 0)
          } else {
            expect exact == some(Int(purchase.payment))
          }
        }
      }
    }
  }
}

// ## The plan that a band already has

const modest = Effort { for_holdouts: 2_000_000, per_search: 100_000, for_tidying: 100_000 }

test "a crowded band that already fits is left as it is, whether or not its links are for sale" {
  var rng = random.new(1)
  network = samples.quiet_network(edit rng, 150, 1_200, 6)
  prices = List<Cents?>.filled(150, each(some(5), none))
  outcome = clear(network, in_tens(6, budget: most_cents), prices, modest)
  expect outcome is :cleared(fates)
    and fates.map(fate => fate.channel()) == network.links.map(link => link.channel)
}

fn can_all_stay(network: Network, terms: Terms, links: [Size]) -> Bool {
  var plan = Map<Size, Channel>()
  for link in links {
    channel = network.links[link].channel else continue
    if not terms.kept.has(channel) { return false }
    plan[link] = channel
  }

  model.is_quiet(network, plan)
}

test "with any effort, no link is lost if it and the rest could stay where they are" (seed: u32) {
  var rng = random.new(seed)
  var network = samples.quiet_network(edit rng, 12, rng.below(40), 4)
  for edit link in network.links {
    if rng.chance(0.1) { link.channel = 1 + rng.below(4) }
  }

  kept = channels_up_to(3 + rng.below(2))
  Sample { terms: drawn, prices, .. } = any_terms_for(network, kept, edit rng)
  terms = Terms { ..drawn, budget: most_cents }
  links = List<Size>.filled_by(prices.size, link => link)
  holdouts = links.filter(link => (prices[link] else most_cents) > terms.opening_offer)

  for allowed in [0, 20, 80, 320] {
    effort = Effort { for_holdouts: allowed, per_search: allowed, for_tidying: allowed }
    match clear(network, terms, prices, effort) {
      :failed(:over_budget) => expect not can_all_stay(network, terms, links)
      :failed(_) => expect not can_all_stay(network, terms, holdouts)
      :cleared(fates) => {
        staying = links.filter(link => fates[link] is :kept(_))
        for link in links {
          if fates[link] is :bought(_) { expect not can_all_stay(network, terms, staying + [link]) }
        }
      }
    }
  }
}

// The seeds are fixed, since the search doesn't promise to find room in every network.
test "when a crowded band loses a channel, its links move into the gaps in the old plan" {
  var rng = random.new(each(0..5))
  var network = samples.quiet_network(edit rng, 150, 1_200, 6)
  share = each(0.05, 0.3)
  for edit link in network.links {
    link.usable_channels = channels_up_to(7)
    if rng.chance(share) { link.channel = 7 }
  }

  prices = List<Cents?>.filled_by(150, _ => if rng.chance(0.2) { none } else { rng.below(100) })
  expect clear(network, in_tens(6, budget: most_cents), prices, modest) is :cleared(fates)
    and fates.count(fate => fate is :bought(_)) == 0
}

// ## Links that the finished plan has a channel for

// The first 300 of its 2,000 links are crowded, and the others leave each search less effort.
fn crowded_corner(seed: Int, budget: Cents) -> Sample {
  var draw = seed, pairs = List<(Size, Size, Reach)>()
  for _ in 0..3_000 {
    draw = draw * 48_271 % 2_147_483_647
    first = draw % 300
    draw = draw * 48_271 % 2_147_483_647
    if first != draw % 300 { pairs.push((first, draw % 300, :same)) }
  }

  Sample {
    network: network_of(List.filled(2_000, channels_up_to(16)), pairs)
      .with_channels(List<Channel?>.filled(2_000, 16)),
    terms: Terms { kept: channels_up_to(5), opening_offer: 1_000, step: 1, budget },
    prices: List<Cents?>.filled_by(2_000, link => if link < 300 { 1_000 - link } else { none }),
  }
}

fn Sample.outcome(self) -> Outcome { clear(@network, @terms, @prices, usual_effort(@network)) }

test "a link with a free channel in the finished plan isn't bought, and the others are paid the same" {
  set_time_limit(5m)
  corner = crowded_corner(2, budget: 64_290)
  purchases = clock_purchases(corner, usual_effort(corner.network))
  var due = purchases.map(purchase => purchase.map(made => Int(made.payment)))
  expect due[186] is not none
  due[186] = none

  outcome = corner.outcome()
  expect outcome is :cleared(fates) and fates[186] is :kept(_)
  expect paid(outcome) == due and due.sum(payment => payment else 0) == 64_290
}

test "the budget has to cover the links that are still bought" {
  set_time_limit(5m)
  expect crowded_corner(2, budget: 64_289).outcome() == :failed(:over_budget)
}

test "with any effort, no link is bought that the new plan has a free channel for" (seed: u32) {
  Sample { network, terms, prices } = sample(seed)
  for allowed in [0, 10, 20, 40] {
    effort = Effort { ..plenty, per_search: allowed }
    :cleared(fates) = clear(network, terms, prices, effort) else continue
    for link, fate in fates {
      if fate is not :bought(_) { continue }
      expect model.free_channels(network, terms.kept, on_air(fates.map(it => it.channel())), link)
        .is_empty()
    }
  }
}

test "bought links are spared in the model's order, and on its channels" (seed: u32) {
  var rng = random.new(seed)
  network = samples.small_network(edit rng, 9)
  kept = samples.some_channels(edit rng)
  var plan = Plan(Puzzle(network, kept))
  for link in 0..network.links.size {
    channel = rng.choice(plan.puzzle.choices[link]) else continue
    if rng.chance(0.4) { _ = plan.place(link, channel) }
  }

  // There are few amounts, so that many of them tie.
  purchases = List<Purchase?>.filled_by(plan.channels.size, link => {
    if plan.channels[link] is not none or rng.chance(0.1) { return none }
    Purchase { payment: rng.below(3), search_gave_up: true }
  })

  payments = purchases.map(purchase => purchase.map(made => Int(made.payment)))
  expected = model.with_spared(network, kept, on_air(plan.channels), payments)
  spare(edit plan, purchases)
  expect on_air(plan.channels) == expected
}

test "a link that's spared counts against the next, and not against the budget" {
  // With no effort, the clock buys both at the opening offer. The one listed first is spared.
  network = network_of([[9, 1], [9, 1]], [(0, 1, :same)])
  outcome = clear(network, in_tens(1, budget: 100), [5, 20], Effort { ..plenty, per_search: 0 })
  expect outcome == :cleared([:kept(1), :bought(Purchase { payment: 100, search_gave_up: true })])
}

// ## Channels that are listed more than once

test "four links that list their channels 60 times over have no room in three" {
  var network = clique(4, 4).with_channels([1, 2, 3, 4])
  for edit link in network.links {
    link.usable_channels = List<Channel>.filled_by(240, at => 1 + at % 4)
  }

  terms = Terms { kept: [1, 2, 3], opening_offer: 1_000, step: 100, budget: 1_000 }
  effort = usual_effort(network)
  expect clear(network, terms, [none, none, none, none], effort) == :failed(:no_room)

  outcome = clear(network, terms, [100, 140, 180, 220], effort)
  expect paid(outcome) == [some(100), none, none, none]
  expect purchase_of(outcome, 0) == some(Purchase { payment: 100, search_gave_up: false })
}

// Lists some of the channels again, anywhere after they first come.
fn with_repeats(take channels: List<Channel>, edit rng: random.Rng) -> List<Channel> {
  for _ in 0..rng.below(10) {
    at = rng.below(channels.size)
    channel = channels[at]
    channels.insert(at + 1 + rng.below(channels.size - at), channel)
  }

  channels
}

test "with any effort, listing usable or kept channels again changes nothing" (seed: u32) {
  Sample { network, terms, prices } = sample(seed)
  var rng = random.new(seed), repeated = copy network
  for edit link in repeated.links {
    link.usable_channels = with_repeats(link.usable_channels, edit rng)
  }

  repeated_terms = Terms { ..terms, kept: with_repeats(terms.kept, edit rng) }
  for allowed in [0, 20, 80, 320, 100_000] {
    effort = scaled_effort(allowed)
    expect clear(repeated, repeated_terms, prices, effort) == clear(network, terms, prices, effort)
  }
}

// ## Pairs that are listed more than once

test "seven links whose pairs are each listed 2,000 times have no room in six channels" {
  once = clique(7, 7).with_channels([1, 2, 3, 4, 5, 6, 7])
  network = Network { ..once, conflicts: once.conflicts.flat_map(it => List.filled(2_000, it)) }
  terms = Terms { kept: channels_up_to(6), opening_offer: 1_000, step: 100, budget: 1_000 }
  expect Sample { network, terms, prices: List<Cents?>.filled(7, none) }.outcome()
    == :failed(:no_room)
}

test "a crowded band with repeated pairs costs what its distinct pairs do" {
  set_time_limit(5m)
  corner = crowded_corner(1, budget: most_cents)
  expect corner.network.conflicts.size == 2_984
  expect corner.network.distinct_conflicts().size == 2_879

  payments = paid(corner.outcome()).filter_map(payment => payment)
  expect payments.size == 67 and payments.sum() == 53_998
}

// Lists some of the pairs again, in either order and anywhere after they first come. One entry or
// the other still has the pair's reach.
fn with_repeated_pairs(take conflicts: List<Conflict>, edit rng: random.Rng) -> List<Conflict> {
  for _ in 0..rng.below(3 * conflicts.size + 1) {
    at = rng.below(conflicts.size)
    var again = copy conflicts[at]
    if rng.chance(0.5) {
      again = Conflict { ..again, first: again.second, second: again.first }
    }

    match rng.below(3) {
      0 => again.reach = :same
      1 => conflicts[at].reach = :same
      else => {}
    }

    conflicts.insert(at + 1 + rng.below(conflicts.size - at), again)
  }

  conflicts
}

test "with any effort, listing pairs again changes nothing" (seed: u32) {
  Sample { network, terms, prices } = sample(seed)
  var rng = random.new(seed)
  repeated = Network { ..network, conflicts: with_repeated_pairs(network.conflicts, edit rng) }
  for allowed in [0, 20, 80, 320, 100_000] {
    effort = scaled_effort(allowed)
    expect clear(repeated, terms, prices, effort) == clear(network, terms, prices, effort)
  }
}
