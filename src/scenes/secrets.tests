// Each of these runs a scene with two different offers, or with one and none, and compares all that
// the other parties can see.
import server/scenarios { anonymous, wait }
import server/two_worlds
import ./set_up {
  Cast, at_version, example_json, expect_refusal, register_valley, sign_up, until_closed,
  valley_json, with_server,
}

with scenarios

// These have a test of their own for secrets, since one scene with every route is too large.
const cutover_writes: [Str] = [
  "POST /bands/:band/rounds/:round/cutover",
  "POST /bands/:band/rounds/:round/cutover/links/:link",
  "POST /bands/:band/rounds/:round/cutover/links/:link/undo",
  "POST /bands/:band/rounds/:round/cutover/cancel",
]

test "while a round is open, nobody else can tell that Ann has made an offer" {
  set_time_limit(5m)
  two_worlds.run(with_server, except: cutover_writes, worlds => {
    cast = register_valley()
    round = cast.open_round()
    _ = worlds.secretly(
      owner: cast.ann.client,
      outsiders: [cast.cora.client, cast.bo.client, anonymous()],
      () => cast.ann.offer(round, "ridge", 400),
    )

    for outsider in [cast.cora.client, cast.bo.client, anonymous()] {
      _ = outsider.put(cast.band, at_version(1, valley_json(cast.bo, cast.ann)))
    }
  })
}

test "a bought link's sealed price stays hidden after closing" {
  set_time_limit(5m)
  two_worlds.run(with_server, except: cutover_writes, worlds => {
    cast = register_valley()
    round = cast.open_round()
    _ = cast.bo.offer(round, "mill", 650)
    _ = worlds.secretly_either(
      owner: cast.bo.client,
      outsiders: [cast.cora.client, cast.ann.client],
      () => cast.bo.offer(round, "harbor", 217),
      () => cast.bo.offer(round, "harbor", 583),
    )

    wait(until_closed)
    for outsider in [cast.cora.client, cast.ann.client] {
      _ = outsider.delete("{round}/offers/harbor")
      _ = outsider.post("{round}/cancel", "")
      _ = outsider.put(cast.band, at_version(2, valley_json(cast.ann, cast.bo)))
    }
  })
}

test "a cutover gives away no sealed price" {
  set_time_limit(5m)
  tested_above: [Str] = [
    "PUT /bands/:band",
    "POST /bands/:band/rounds/:round/cancel",
    "DELETE /bands/:band/rounds/:round/offers/:link",
  ]

  two_worlds.run(with_server, except: tested_above, worlds => {
    (cora, ann) = (sign_up("cora"), sign_up("ann"))
    cast = Cast { cora, ann, bo: ann, band: cora.register(example_json(ann)) }
    round = cast.example_round_with_offers()
    _ = worlds.secretly_either(
      owner: ann.client,
      outsiders: [cora.client],
      () => ann.offer(round, "mill", 217),
      () => ann.offer(round, "mill", 583),
    )

    wait(until_closed)
    expect cora.start_cutover(round).status() == 201
    expect cora.report(round, "mill", "shut_down").status() == 200
    expect_refusal(cora.undo(round, "mill", "shut_down"), 409, "cannot_undo")
    expect cora.cancel_cutover(round).status() == 200
  })
}
