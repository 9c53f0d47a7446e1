// The setting COORDINATORS.
import server/scenarios { start, wait }
import ./set_up {
  Cast, at_version, expect_refusal, nobody_approved, register_valley, round_json, sign_up,
  start_swap, until_closed, valley_json, with_server,
}

with scenarios

test "where coordinators are listed, no other account adds to what's stored, but its round goes on" {
  with_server(() => {
    coras = register_valley()
    Cast { cora, ann, bo, .. } = coras
    (eve, valley) = (sign_up("eve"), valley_json(ann, bo))
    eves = Cast { ..coras, cora: eve, band: eve.register(valley) }
    round = eves.open_round()

    start(["COORDINATORS={cora.id}"])
    expect cora.client.post("/bands", valley).status() == 201
    expect coras.revise(valley).status() == 200
    _ = coras.open_round()
    expect_refusal(eve.client.post("/bands", valley), 403, "not_approved")

    expect ann.offer(round, "ridge", 400).status() == 200
    wait(until_closed)
    expect eve.client.get(round).int_at("total_cents") == 1_000
    expect_refusal(eves.revise(valley), 403, "not_approved")
    expect_refusal(eve.client.post("{eves.band}/rounds", round_json()), 403, "not_approved")
    expect eve.client.put(coras.band, at_version(coras.version(), valley)).status() == 404

    start([nobody_approved])
    expect_refusal(cora.client.post("/bands", valley), 403, "not_approved")
  })
}

test "with nobody approved, people still sign up, read, make offers and cancel" {
  with_server(() => {
    cast = register_valley()
    Cast { cora, ann, bo, band } = cast
    round = cast.open_round()
    start([nobody_approved])

    expect sign_up("dee").client.get("/bands").status() == 200
    expect ann.offer(round, "ridge", 400).status() == 200
    expect ann.client.delete("{round}/offers/ridge").status() == 204
    for path in [band, "{band}/rounds", round, "{round}/offers"] {
      expect cora.client.get(path).status() == 200
    }

    // An operator hears that it's not the coordinator, and the coordinator that it's not approved.
    for (person, code) in [(ann, "not_coordinator"), (cora, "not_approved")] {
      expect_refusal(person.client.put(band, at_version(9, valley_json(ann, bo))), 403, code)
      expect_refusal(person.client.post("{band}/rounds", round_json()), 403, code)
    }

    expect cora.cancel_round(round).status() == 200
  })
}

test "the setting lists whole ids, and may have spaces and spare commas" {
  with_server(() => {
    Cast { cora, ann, bo, .. } = register_valley()
    start(["COORDINATORS= {cora.id} ,,{ann.id},{bo.id}x,{bo.id.first_bytes(9)},bo,"])
    for (person, status) in [(cora, 201), (ann, 201), (bo, 403)] {
      expect person.client.post("/bands", valley_json(ann, bo)).status() == status
    }
  })
}

test "with nobody approved, no cutover starts, but one that's running goes on" {
  with_server(() => {
    (cast, round) = start_swap()
    Cast { cora, ann, bo, band } = cast
    start([nobody_approved])
    expect_refusal(cora.start_cutover(round), 403, "not_approved")
    expect_refusal(ann.start_cutover(round), 403, "not_coordinator")
    expect cora.start_cutover("{band}/rounds/unknown").status() == 404

    expect cora.cutover(round).status == "running"
    expect cora.report(round, "D", "shut_down").status() == 200
    expect bo.report(round, "B", "pause").status() == 200
    expect cora.cancel_cutover(round).status() == 200
  })
}
