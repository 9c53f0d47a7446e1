// Revising a band, and the version that guards against an old copy.
import json
import tasks
import server/scenarios { start, wait }
import ./set_up {
  BandJson, Cast, at_version, clear_example, example_json, expect_bad_field, expect_refusal,
  register_example, register_valley, sign_up, until_closed, valley_json, with_server,
}

with scenarios

test "only the coordinator revises a band, and an operator who's left out loses sight of it" {
  with_server(() => {
    cast = register_valley()
    Cast { ann, bo, band, .. } = cast
    expect_refusal(bo.client.put(band, at_version(1, valley_json(bo, bo))), 403, "not_coordinator")
    expect cast.revise(valley_json(bo, bo).replace(bo.id, "nobody")).status() == 400
    expect cast.revise(valley_json(bo, bo)).status() == 200
    expect bo.client.get(band).int_at("links.size") == 3
    expect ann.client.get(band).status() == 404
      and ann.client.get("/bands").int_at("bands.size") == 0
  })
}

test "a band's version starts at 1 and rises with each revision, wherever it's shown" {
  with_server(() => {
    cast = register_valley()
    Cast { cora, ann, bo, band } = cast
    expect cora.client.post("/bands", valley_json(bo, bo)).int_at("version") == 1

    // A revision counts even if it changes nothing else.
    for version in 2..=3 {
      expect cast.revise(valley_json(ann, bo)).int_at("version") == version
      expect ann.client.get(band).int_at("version") == version
      expect ann.client.get("/bands").int_at("bands.0.version") == version
    }
  })
}

test "a round raises its band's version only by clearing, even if it moves no link" {
  with_server(() => {
    cast = register_example()
    over_budget = cast.example_round_with_offers(budget: 599)
    wait(until_closed)
    expect cast.cora.client.get(over_budget).text_at("failure") == "over_budget"
    expect cast.cora.cancel_round(cast.open_round()).status() == 200
    expect cast.version() == 1
    start([])
    expect cast.version() == 1

    _ = cast.open_round()
    expect cast.version() == 1
    wait(until_closed)
    start([])
    expect cast.version() == 2 and cast.channels() == ["2", "1"]
  })
}

test "an old copy of a band can't undo a round" {
  with_server(() => {
    (cast, _) = clear_example()
    Cast { cora, band, .. } = cast
    expect_refusal(cora.client.put(band, at_version(1, example_json(cast.ann))), 409, "stale_band")
    expect_bad_field(cora.client.put(band, example_json(cast.ann)), "version")
    expect cast.channels() == ["1", "null"] and cast.version() == 2
  })
}

test "a revision needs the band's present version, but hears of a running round first" {
  with_server(() => {
    cast = register_valley()
    Cast { cora, ann, bo, band } = cast
    expect cast.revise(valley_json(ann, bo)).status() == 200
    before = cora.client.get(band).body
    for version in [-1, 0, 1, 3, Int.max_value()] {
      revision = at_version(version, valley_json(bo, ann))
      expect_refusal(cora.client.put(band, revision), 409, "stale_band")
    }

    for wrong in ["null", "2.5", `"2"`] {
      revision = at_version(2, valley_json(bo, ann)).replace(`"version": 2`, `"version": ` + wrong)
      expect_bad_field(cora.client.put(band, revision), "version")
    }

    _ = cast.open_round()
    expect_refusal(cora.client.put(band, at_version(1, valley_json(bo, ann))), 409, "round_running")
    expect cora.client.get(band).body == before
  })
}

test "a revision with no version gets 400, whoever sends it and even while a round runs" {
  with_server(() => {
    cast = register_valley()
    Cast { cora, ann, band, .. } = cast
    (stranger, as_read) = (sign_up("dee"), cora.client.get(band).body)
    _ = cast.open_round()
    for person in [stranger, ann, cora] {
      expect_bad_field(person.client.put(band, as_read.replace(`"version":1,`, "")), "version")
    }

    expect stranger.client.put(band, as_read).status() == 404
    expect_refusal(ann.client.put(band, as_read), 403, "not_coordinator")
    expect_refusal(cora.client.put(band, as_read), 409, "round_running")
  })
}

test "of two revisions that are sent at once, the band gets one and the other is stale" {
  with_server(() => {
    cast = register_valley()
    Cast { cora, ann, bo, band } = cast
    names = ["Hills", "Plains"]
    replies = simulate(only: [], () => tasks.map(names, name => {
      cora.client.put(band, at_version(1, valley_json(ann, bo).replace("Valley", name)))
    }))

    winner = replies.find_where(reply => reply.status() == 200) else panic("both were refused")
    expect_refusal(replies[1 - winner], 409, "stale_band")
    expect cora.client.get(band).text_at("name") == names[winner] and cast.version() == 2
  })
}

test "a band can be sent back as it was read, and a link that was bought stays off the air" {
  with_server(() => {
    (cast, _) = clear_example()
    Cast { cora, band, .. } = cast
    as_read = cora.client.get(band).body
    expect cora.client.put(band, as_read).status() == 200
    expect cora.client.get(band).body == as_read.replace(`"version":2`, `"version":3`)
    expect cast.channels() == ["1", "null"]
    expect_refusal(cora.client.put(band, as_read), 409, "stale_band")
  })
}

test "only a link that's off the air may have a null channel, and it can be revived" {
  with_server(() => {
    (cast, _) = clear_example()
    Cast { cora, band, .. } = cast
    as_read = cora.client.get(band).body
    for (right, wrong, field) in [
      (`"channel":1`, `"channel":null`, "links[0].channel"),
      (`"mill"`, `"dam"`, "links[1].channel"),
      (`"channel":null,`, "", "links[1].channel"),
    ] {
      expect_bad_field(cora.client.put(band, as_read.replace(right, wrong)), field)
    }

    expect cora.client.put(band, as_read.replace("null", "2")).int_at("version") == 3
    expect cast.channels() == ["1", "2"]

    // The copy's null is now wrong too, but what its sender needs to hear is that it's old.
    expect_refusal(cora.client.put(band, as_read), 409, "stale_band")
  })
}

test "a link that's off the air is known by its name, and can be dropped" {
  with_server(() => {
    (cast, _) = clear_example()
    var band = json.decode<BandJson>(cast.cora.client.get(cast.band).body)
    band.links.reverse()
    expect cast.revise(json.encode(band)).status() == 200
    expect cast.channels() == ["null", "1"]

    dropped = BandJson { ..band, links: band.links[1..], interference: [] }
    expect cast.revise(json.encode(dropped)).status() == 200
    expect_bad_field(cast.revise(json.encode(band)), "links[0].channel")
  })
}

test "a revision's id and coordinator are ignored" {
  with_server(() => {
    Cast { cora, ann, band, .. } = register_valley()
    before = cora.client.get(band)
    other_id = before.body.replace(before.json_at("id"), each(`"other"`, "7", "null"))
    expect cora.client.put(band, other_id.replace(cora.id, ann.id)).status() == 200
    expect cora.client.get(band).body == before.body.replace(`"version":1`, `"version":2`)
  })
}
