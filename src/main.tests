// These try every route of the whole server. The scenes for each subject are in scenes/.
import json
import server/access_test { Customer }
import server/request_search
import server/scenarios { wait }
import ./scenes/set_up {
  BandJson, Cast, PairJson, register_band, until_closed, valley_json, with_server,
}

with scenarios

// A customer is a band's coordinator along with its operators.
fn set_up_customer(name: Str) -> Customer {
  cast = register_band((ann, bo) => valley_json(ann, bo).replace("Valley", "{name}Valley"), name)
  Cast { cora, ann, band, .. } = cast

  // The coordinator gets a link too, so that each person has an offer to be shown. Harbor is
  // bought, and ridge has to swap with mill, so that the cutover needs each kind of report.
  (ridge, harbor) = ("{name}-ridge", "{name}-harbor")
  revised = json.encode(BandJson {
    name: "{name} valley",
    links: [
      cora.link(ridge, 1, [1, 2]),
      ann.link(harbor, 2, [2]),
      ann.link("mill", 2, [1, 2]),
      ann.link("dam", 3, [1, 3]),
    ],
    interference: [
      PairJson { between: [ridge, harbor], on: :neighboring },
      PairJson { between: [ridge, "mill"], on: :same },
      PairJson { between: [ridge, "dam"], on: :same },
    ],
  })

  expect cora.client.post("/bands", revised).status() == 201
  expect cast.revise(revised).status() == 200
  expect cora.cancel_round(cast.open_round()).status() == 200

  // The first of these rounds clears, and the second stays open.
  for is_last in [false, true] {
    round = cast.open_round()
    expect cora.offer(round, ridge, 500).status() == 200
    expect cora.client.delete("{round}/offers/{ridge}").status() == 204
    expect cora.offer(round, ridge, 400).status() == 200
    expect ann.offer(round, harbor, 300).status() == 200
    if is_last { break }

    wait(until_closed)
    expect cora.client.get(round).text_at("status") == "cleared"
    expect cora.start_cutover(round).status() == 201
    expect ann.report(round, harbor, "shut_down").status() == 200
    expect ann.report(round, "mill", "pause").status() == 200
    expect cora.report(round, ridge, "retune").status() == 200
    expect ann.report(round, "mill", "retune").status() == 200
    expect ann.undo(round, "mill", "retune").status() == 200
    expect cora.cancel_cutover(round).status() == 200
    expect cast.revise(revised).status() == 200
  }

  Customer { people: [cora.client, ann.client] }
}

test "each route keeps one band's parties away from another's" {
  set_time_limit(5m)

  // An operator may have links in several coordinators' bands, and gives each of them its id.
  access_test.run(with_server, set_up_customer, [
    :shared_input("POST /bands", "operator"),
    :shared_input("PUT /bands/:band", "operator"),
  ])
}

test "no sequence of requests breaks a rule, panics or gets a 500" (seed: request_search.Seed) {
  set_time_limit(5m)
  request_search.run(with_server, seed, set_up_customer)
}
