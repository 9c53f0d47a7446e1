// Registering and reading bands.
import server/scenarios { anonymous }
import ./set_up { Cast, expect_bad_field, register_valley, sign_up, valley_json, with_server }

with scenarios

test "whoever registers a band is its coordinator" {
  with_server(() => {
    (cora, ann) = (sign_up("cora"), sign_up("ann"))
    expect anonymous().post("/bands", valley_json(ann, ann)).status() == 401
    made = cora.client.post("/bands", valley_json(ann, ann))
    expect made.status() == 201 and made.text_at("coordinator") == cora.id
  })
}

test "a band that makes no sense is refused, and the reply names the field" {
  with_server(() => {
    cast = register_valley()
    Cast { cora, ann, .. } = cast
    for (right, wrong, field) in [
      (`"name": "mill"`, `"name": "ridge"`, "links[2].name"),
      (`"name": "mill"`, `"name": "old mill"`, "links[2].name"),
      (`"channel": 3`, `"channel": 1`, "links[2].channel"),
      (`"channel": 3`, `"channel": 257`, "links[2].channel"),
      (`"channel": 3`, `"channel": null`, "links[2].channel"),
      (`"channel": 3,`, "", "links[2].channel"),
      (`[2, 3]`, `[]`, "links[2].usable_channels"),
      (`"operator": "`, `"operator": "x`, "links[0].operator"),
      (`["ridge", "mill"]`, `["ridge", "mine"]`, "interference[1].between"),
      (`["ridge", "mill"]`, `["mill", "mill"]`, "interference[1].between"),
      (`"same"`, `"near"`, "interference[0].on"),
      (`"name": "Valley"`, `"name": "Valley", "title": "Hills"`, "title"),
    ] {
      band = valley_json(ann, ann).replace(right, wrong)
      expect_bad_field(cora.client.post("/bands", band), field)
      expect_bad_field(cast.revise(band), field)
    }
  })
}

test "the coordinator sees a whole band, an operator its own links, and a stranger nothing" {
  with_server(() => {
    Cast { cora, ann, bo, band } = register_valley()
    whole = cora.client.get(band)
    expect whole.int_at("links.size") == 3 and whole.int_at("links.2.channel") == 3
    expect whole.json_at("interference.1") == `{"between":["ridge","mill"],"on":"same"}`

    anns = ann.client.get(band)
    expect anns.int_at("links.size") == 1 and anns.text_at("links.0.name") == "ridge"
    expect not anns.contains("harbor") and not anns.contains(bo.id)
    for party in [cora, ann, bo] { expect party.client.get("/bands").int_at("bands.size") == 1 }

    stranger = sign_up("dee").client
    expect stranger.get(band).status() == 404 and stranger.get("/bands").int_at("bands.size") == 0
  })
}
