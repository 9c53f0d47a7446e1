import random
import ./model
import ./samples { channels_up_to, clique, network_of }

const plenty = Effort { for_holdouts: 10_000_000, per_search: 10_000_000, for_tidying: 10_000_000 }

const no_limit = 1_000_000_000_000

// The offers are 100, 90 and so on.
fn in_tens(channels: Channel, budget: Cents = 1_000) -> Terms {
  Terms { kept: channels_up_to(channels), opening_offer: 100, step: 10, budget }
}

fn paid(outcome: Outcome) -> List<Int?> {
  :cleared(fates) = outcome else panic("the round failed")
  fates.map(fate => if fate is :bought(purchase) { some(Int(purchase.payment)) } else { none })
}

test "a link is bought at the offer that crowded it out, and not at its own price" {
  expect paid(clear(clique(3, 3), in_tens(2), [75, 20, 55], plenty)) == [none, some(50), none]
  expect paid(clear(clique(3, 3), in_tens(1), [75, 20, 55], plenty)) == [none, some(70), some(70)]
}

test "an owner accepts an offer that equals its price" {
  expect paid(clear(clique(2, 2), in_tens(1), [71, 70], plenty)) == [none, some(70)]
  expect paid(clear(clique(2, 2), in_tens(1), [none, 100], plenty)) == [none, some(100)]
}

test "of owners who refuse the same offer, the dearer is retuned and the other gets the offer before" {
  expect paid(clear(clique(2, 2), in_tens(1), [72, 78], plenty)) == [some(80), none]
  expect paid(clear(clique(2, 2), in_tens(1), [75, 75], plenty)) == [none, some(80)]
}

test "nothing is bought if everything fits, even at a price of 0" {
  expect paid(clear(clique(2, 2), in_tens(2), [0, 0], plenty)) == [none, none]
  expect paid(clear(clique(2, 2), in_tens(1), [0, 0], plenty)) == [none, some(0)]
}

test "a link that can't use any kept channel is bought at the opening offer" {
  expect paid(clear(network_of([[9]], []), in_tens(2), [5], plenty)) == [some(100)]
}

test "the round fails if the links that aren't for sale don't fit" {
  expect clear(clique(2, 2), in_tens(1), [none, 101], plenty) == :failed(:no_room)
}

test "a total may equal the budget, but not exceed it" {
  expect clear(clique(3, 3), in_tens(1, budget: 140), [75, 20, 55], plenty) is :cleared(_)
  expect clear(clique(3, 3), in_tens(1, budget: 139), [75, 20, 55], plenty) == :failed(:over_budget)
}

test "the result says when a search gave up" {
  little = Effort { for_holdouts: 2_000, per_search: 2_000, for_tidying: 2_000 }
  expect clear(clique(7, 7), in_tens(6), List<Cents?>.filled(7, none), little)
    == :failed(:search_gave_up)

  prices: List<Cents?> = [90, 80, 70, 60, 50, 40, 10]
  for (effort, search_gave_up) in [(little, true), (plenty, false)] {
    expect clear(clique(7, 7), in_tens(6), prices, effort) is :cleared(fates)
      and fates[6] == :bought(Purchase { payment: 30, search_gave_up })
  }
}

test "the largest offer can fall a cent at a time" {
  most = 1_000_000_000_000
  terms = Terms { kept: [1], opening_offer: most, step: 1, budget: most }
  expect paid(clear(clique(2, 2), terms, [7, 3], plenty)) == [none, some(6)]
}

test "links keep their channels when a displaced link has somewhere else to go" {
  // Link 0 loses channel 9. Taking channel 1 would push link 1 along to link 2's, and so on.
  network = network_of([[9, 1, 4], [1, 2], [2, 3]], [(0, 1, :same), (1, 2, :same)])
  expect clear(network, in_tens(4), [none, none, none], plenty)
    == :cleared([:kept(4), :kept(1), :kept(2)])
}

data Sample { network: Network, terms: Terms, prices: List<Cents?> }

fn sample(seed: u32) -> Sample {
  var rng = random.new(seed)
  var network = samples.small_network(edit rng, 7), prices = List<Cents?>()
  for link in 0..network.links.size {
    if rng.chance(0.1) { network.links[link].channel = none }
    prices.push(if rng.chance(0.15) { none } else { some(rng.below(22)) })
  }

  kept = samples.some_channels(edit rng)
  terms = Terms {
    kept,
    opening_offer: 17 + rng.below(4),
    step: 1 + rng.below(6),
    budget: rng.below(80),
  }

  Sample { network, terms, prices }
}

// Draws terms of any size, from an opening offer of 0 or less than one step up to the limit. Most
// prices are on an offer or a cent away from one.
fn any_terms_for(network: Network, take kept: List<Channel>, edit rng: random.Rng) -> Sample {
  step = 1 + rng.below(rng.choice([3, 1_000, 50_000_000_000]) else 1)
  steps = rng.below(if rng.chance(0.2) { 2 } else { 12 })
  opening_offer = steps * step + if rng.chance(0.5) { rng.below(step) } else { 0 }
  prices = List<Cents?>.filled_by(network.links.size, _ => {
    if rng.chance(0.1) { return none }
    if rng.chance(0.3) { return rng.below(opening_offer + 1) }
    max(opening_offer - rng.below(steps + 2) * step + rng.below(3) - 1, 0)
  })

  budget = if rng.chance(0.3) { rng.below(opening_offer + 1) } else { no_limit }
  Sample { network, terms: Terms { kept, opening_offer, step, budget }, prices }
}

fn sample_with_any_terms(seed: u32) -> Sample {
  var rng = random.new(seed)
  network = samples.small_network(edit rng, 7)
  any_terms_for(network, samples.some_channels(edit rng), edit rng)
}

test "it buys the same links for the same payments as lowering the offer step by step" (seed: u32) {
  for drawn in [sample(seed), sample_with_any_terms(seed)] {
    Sample { network, terms, prices } = drawn
    outcome = clear(network, terms, prices, plenty)
    match model.payments(network, terms, prices) {
      none => expect outcome == :failed(:no_room)
      some(due) if due.sum(each => each else 0) > terms.budget =>
        expect outcome == :failed(:over_budget)
      some(due) => expect paid(outcome) == due
    }
  }
}

test "no link is retuned if its old channel is free in the new plan" (seed: u32) {
  Sample { network, terms, prices } = sample(seed)
  effort = Effort { ..plenty, for_tidying: each(0, 10_000_000) }
  :cleared(fates) = clear(network, terms, prices, effort) else return
  for link, fate in fates {
    (some(former), some(current)) = (network.links[link].channel, fate.channel()) else continue
    if former == current or not terms.kept.has(former) { continue }

    var moved_back = Map<Size, Channel>()
    for other in 0..fates.size { moved_back[other] = fates[other].channel() else continue }
    moved_back[link] = former
    expect not model.is_quiet(network, moved_back)
  }
}

// What an owner gains from the round if shutting `link` down really costs it `cost`.
fn gain(outcome: Outcome, link: Size, cost: Cents) -> Int {
  if outcome is :cleared(fates) and fates[link] is :bought(purchase) {
    purchase.payment - cost
  } else {
    0
  }
}

test "misstating one link's price gains its owner at most a step" (seed: u32) {
  Sample { network, terms: drawn, prices } = sample(seed)
  terms = Terms { ..drawn, budget: 1_000 }
  cost = prices[0] else 10
  var stated = copy prices
  stated[0] = cost
  honest = gain(clear(network, terms, stated, plenty), 0, cost)
  for price in 0..=21 {
    stated[0] = price
    expect gain(clear(network, terms, stated, plenty), 0, cost) <= honest + terms.step
  }
}
