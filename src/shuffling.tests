import ./model
import ./plan { Puzzle }
import ./samples

// The seeds are fixed, since this search doesn't promise to find room in every network.
test "in small networks, it finds the room that there is, and keeps the other links on" {
  for seed in 0..500 { compare_with_model(seed) }
}

fn compare_with_model(seed: Int) {
  var rng = random.new(seed)
  network = samples.small_network(edit rng, 8)
  kept = samples.some_channels(edit rng)
  var plan = Plan(Puzzle(network, kept)), on_air = List<Size>()
  for link in 0..network.links.size {
    var trial = copy plan, effort = 20_000
    found = make_room(edit trial, link, edit effort)
    expect found == model.can_fit(network, kept, on_air + [link])
    if not found { continue }

    plan = trial
    on_air.push(link)
    for at, channel in plan.channels { expect (channel is not none) == on_air.has(at) }
  }
}

// This search can go around in circles, so only its "yes" is compared with the model.
test "room that's found in the old plan is real, and keeps the other links on" (seed: u32) {
  var rng = random.new(seed)
  network = samples.small_network(edit rng, 8)
  kept = samples.some_channels(edit rng)
  var plan = Plan(Puzzle(network, kept)), on_air = List<Size>()
  for link in 0..network.links.size {
    var trial = copy plan, effort = 2_000
    if not make_room_in_old_plan(edit trial, link, edit effort) { continue }

    plan = trial
    on_air.push(link)
    expect model.can_fit(network, kept, on_air)
    for at, channel in plan.channels { expect (channel is not none) == on_air.has(at) }
  }
}
