import random
import ./model
import ./plan { Puzzle }
import ./samples { channels_up_to, clique, network_of }

fn fit_with(plan: Plan, link: Size, allowed: Int) -> Fit {
  var effort = allowed
  fit(plan, link, edit effort)
}

// Adds every link but the last, which have to fit.
fn all_but_last(puzzle: Puzzle) -> Plan {
  var plan = Plan(puzzle)
  for link in 0..plan.channels.size - 1 {
    :fits(found) = fit_with(plan, link, 1_000_000) else panic("link {link} didn't fit")
    plan = found
  }

  plan
}

test "a chain of links is retuned to make room" {
  network = network_of([[1, 2], [2, 3], [3, 4], [1]], [(0, 1, :same), (1, 2, :same), (3, 0, :same)])
  plan = all_but_last(Puzzle(network, [1, 2, 3, 4]))
  expect fit_with(plan, 3, 1_000_000) is :fits(found)
    and found.channels == [some(2), some(3), some(4), some(1)]
}

test "a link whose equipment can't use a kept channel has no room" {
  expect fit_with(Plan(Puzzle(network_of([[7, 8]], []), [1, 2])), 0, 0) is :no_room
}

test "a search that runs out of effort doesn't claim that there's no room" {
  plan = all_but_last(Puzzle(clique(7, 6), channels_up_to(6)))
  expect fit_with(plan, 6, 1_000) is :gave_up
  expect fit_with(plan, 6, 10_000_000) is :no_room
}

test "in a small network, a link fits exactly when some plan has room for it" (seed: u32) {
  var rng = random.new(seed)
  network = samples.small_network(edit rng, 9)
  kept = samples.some_channels(edit rng)
  var plan = Plan(Puzzle(network, kept)), on_air = List<Size>()
  for link in 0..network.links.size {
    answer = fit_with(plan, link, 1_000_000)
    if model.can_fit(network, kept, on_air + [link]) {
      :fits(found) = answer else panic("link {link} should fit")
      plan = found
      on_air.push(link)
      for at, channel in plan.channels { expect (channel is not none) == on_air.has(at) }
    } else {
      expect answer is :no_room
    }
  }
}

test "every link of a crowded network finds room, where backtracking alone gets lost" {
  var rng = random.new(1)
  var plan = Plan(Puzzle(samples.planted_network(edit rng, 200, 1_600, 8), channels_up_to(8)))
  var times_lost = 0
  for link in 0..200 {
    var alone = copy plan, effort = 1_000_000
    if backtracking.make_room(edit alone, link, edit effort) is :out_of_effort { times_lost += 1 }
    :fits(found) = fit_with(plan, link, 1_000_000) else panic("link {link} should fit")
    plan = found
  }

  expect times_lost > 0 and plan.channels.all(channel => channel is not none)
}
