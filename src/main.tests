// These tests run the real server on a simulated network, disk and clock.
import json
import server/scenarios { Reply, TestClient, anonymous, as_user, kill, start }

with scenarios

fn with_server(scene: fn()) { scenarios.run(main, scene) }

data Person { id: Text, client: TestClient }

fn sign_up(name: Str) -> Person {
  joined = anonymous().post("/join", "name={name}&password={name}+password", :form)
  Person { id: joined.text_at("id"), client: as_user(name).with_login(joined) }
}

fn expect_refusal(reply: Reply, status: Int, code: Str) {
  expect reply.status() == status and reply.text_at("error") == code
}

// ## Bands

// Three links that each need a channel of their own.
const valley = `
  {"name": "Valley",
   "links": [
     {"name": "ridge", "operator": "ANN", "channel": 1, "usable_channels": [1, 2, 3]},
     {"name": "harbor", "operator": "BO", "channel": 2, "usable_channels": [1, 2, 3]},
     {"name": "mill", "operator": "BO", "channel": 3, "usable_channels": [2, 3]}],
   "interference": [
     {"between": ["ridge", "harbor"], "on": "same"},
     {"between": ["ridge", "mill"], "on": "same"},
     {"between": ["harbor", "mill"], "on": "same"}]}
  `

// Ann runs ridge, and Bo runs the other two.
fn band_json(ann: Person, bo: Person) -> Text {
  valley.replace(`"ANN"`, json.quote(ann.id)).replace(`"BO"`, json.quote(bo.id))
}

test "whoever registers a band is its coordinator" {
  with_server(() => {
    (cora, ann) = (sign_up("cora"), sign_up("ann"))
    expect anonymous().post("/bands", band_json(ann, ann)).status() == 401
    made = cora.client.post("/bands", band_json(ann, ann))
    expect made.status() == 201 and made.text_at("coordinator") == cora.id
  })
}

test "a band that makes no sense is refused, and the reply names the field" {
  with_server(() => {
    (cora, ann) = (sign_up("cora"), sign_up("ann"))
    for (right, wrong, field) in [
      (`"name": "mill"`, `"name": "ridge"`, "links[2].name"),
      (`"name": "mill"`, `"name": "old mill"`, "links[2].name"),
      (`"channel": 3`, `"channel": 1`, "links[2].channel"),
      (`"channel": 3`, `"channel": 257`, "links[2].channel"),
      (`[2, 3]`, `[]`, "links[2].usable_channels"),
      (`"operator": "`, `"operator": "x`, "links[0].operator"),
      (`["ridge", "mill"]`, `["ridge", "mine"]`, "interference[1].between"),
      (`["ridge", "mill"]`, `["mill", "mill"]`, "interference[1].between"),
      (`"same"`, `"near"`, "interference[0].on"),
    ] {
      reply = cora.client.post("/bands", band_json(ann, ann).replace(right, wrong))
      expect reply.status() == 400 and reply.text_at("field") == field
    }
  })
}

test "a coordinator has at most 100 bands, even after a restart" {
  with_server(() => {
    cora = sign_up("cora")
    band = band_json(cora, cora)
    for _ in 0..100 { expect cora.client.post("/bands", band).status() == 201 }
    kill()
    start([])
    expect_refusal(cora.client.post("/bands", band), 409, "too_many_bands")
  })
}
