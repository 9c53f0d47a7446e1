import ./model
import ./plan { Puzzle }
import ./samples

// The seeds are fixed, since this search doesn't promise to find room in every network.
test "in small networks, it finds the room that there is, and keeps the other links on" {
  for seed in 0..500 { compare_with_model(seed) }
}

fn compare_with_model(seed: Int) {
  var rng = random.new(seed)
  network = samples.small_network(edit rng, 8)
  kept = samples.some_channels(edit rng)
  var plan = Plan(Puzzle(network, kept)), on_air = List<Size>()
  for link in 0..network.links.size {
    var trial = copy plan, effort = 20_000
    found = make_room(edit trial, link, edit effort)
    expect found == model.can_fit(network, kept, on_air + [link])
    if not found { continue }

    plan = trial
    on_air.push(link)
    for at, channel in plan.channels { expect (channel is not none) == on_air.has(at) }
  }
}
