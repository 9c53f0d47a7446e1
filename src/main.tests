// These tests run the real server on a simulated network, disk and clock.
import json { Json }
import random
import runtime
import sim
import tasks
import time
import server/access_test { Customer }
import server/request_search
import server/scenarios {
  Reply, TestClient, anonymous, as_user, kill, move_clock, set_disk_fault, start, stored_rows, wait,
  write_file,
}
import server/two_worlds
import ./model
import ./network { Channel, Network, Reach }
import ./samples
import ./scenes/set_up {
  BandJson, Cast, LinkJson, PairJson, Person, RoundTerms, at_version, band_json, clear_example,
  example_json, expect_bad_field, expect_refusal, nobody_approved, on_same, register_band,
  register_example, register_valley, round_json, sign_up, start_free_moves, start_swap,
  start_two_pauses, until_closed, valley_json, with_server,
}
import ./terms { Cents, Terms }

with scenarios

// ## Bands

test "whoever registers a band is its coordinator" {
  with_server(() => {
    (cora, ann) = (sign_up("cora"), sign_up("ann"))
    expect anonymous().post("/bands", valley_json(ann, ann)).status() == 401
    made = cora.client.post("/bands", valley_json(ann, ann))
    expect made.status() == 201 and made.text_at("coordinator") == cora.id
  })
}

test "a band that makes no sense is refused, and the reply names the field" {
  with_server(() => {
    cast = register_valley()
    Cast { cora, ann, .. } = cast
    for (right, wrong, field) in [
      (`"name": "mill"`, `"name": "ridge"`, "links[2].name"),
      (`"name": "mill"`, `"name": "old mill"`, "links[2].name"),
      (`"channel": 3`, `"channel": 1`, "links[2].channel"),
      (`"channel": 3`, `"channel": 257`, "links[2].channel"),
      (`"channel": 3`, `"channel": null`, "links[2].channel"),
      (`"channel": 3,`, "", "links[2].channel"),
      (`[2, 3]`, `[]`, "links[2].usable_channels"),
      (`"operator": "`, `"operator": "x`, "links[0].operator"),
      (`["ridge", "mill"]`, `["ridge", "mine"]`, "interference[1].between"),
      (`["ridge", "mill"]`, `["mill", "mill"]`, "interference[1].between"),
      (`"same"`, `"near"`, "interference[0].on"),
      (`"name": "Valley"`, `"name": "Valley", "title": "Hills"`, "title"),
    ] {
      band = valley_json(ann, ann).replace(right, wrong)
      expect_bad_field(cora.client.post("/bands", band), field)
      expect_bad_field(cast.revise(band), field)
    }
  })
}

test "a coordinator has at most 100 bands, even after a restart" {
  with_server(() => {
    cora = sign_up("cora")
    band = valley_json(cora, cora)
    for _ in 0..100 { expect cora.client.post("/bands", band).status() == 201 }
    kill()
    start([])
    expect_refusal(cora.client.post("/bands", band), 409, "too_many_bands")
  })
}

test "the coordinator sees a whole band, an operator its own links, and a stranger nothing" {
  with_server(() => {
    Cast { cora, ann, bo, band } = register_valley()
    whole = cora.client.get(band)
    expect whole.int_at("links.size") == 3 and whole.int_at("links.2.channel") == 3
    expect whole.json_at("interference.1") == `{"between":["ridge","mill"],"on":"same"}`

    anns = ann.client.get(band)
    expect anns.int_at("links.size") == 1 and anns.text_at("links.0.name") == "ridge"
    expect not anns.contains("harbor") and not anns.contains(bo.id)
    for party in [cora, ann, bo] { expect party.client.get("/bands").int_at("bands.size") == 1 }

    stranger = sign_up("dee").client
    expect stranger.get(band).status() == 404 and stranger.get("/bands").int_at("bands.size") == 0
  })
}

test "only the coordinator revises a band, and an operator who's left out loses sight of it" {
  with_server(() => {
    cast = register_valley()
    Cast { ann, bo, band, .. } = cast
    expect_refusal(bo.client.put(band, at_version(1, valley_json(bo, bo))), 403, "not_coordinator")
    expect cast.revise(valley_json(bo, bo).replace(bo.id, "nobody")).status() == 400
    expect cast.revise(valley_json(bo, bo)).status() == 200
    expect bo.client.get(band).int_at("links.size") == 3
    expect ann.client.get(band).status() == 404
      and ann.client.get("/bands").int_at("bands.size") == 0
  })
}

// ## Rounds

test "operators see a round's terms but not its budget, and can't open or cancel one" {
  with_server(() => {
    cast = register_valley()
    Cast { cora, ann, band, .. } = cast
    expect_refusal(ann.client.post("{band}/rounds", round_json()), 403, "not_coordinator")
    round = cast.open_round()
    expect_refusal(ann.cancel_round(round), 403, "not_coordinator")

    expect cora.client.get(round).int_at("budget_cents") == 987_654
    seen = ann.client.get(round)
    expect seen.text_at("status") == "open" and seen.int_at("opening_offer_cents") == 1_000
    expect not seen.contains("budget") and not ann.client.get("{band}/rounds").contains("budget")
    expect sign_up("dee").client.get(round).status() == 404
  })
}

test "terms that make no sense are refused" {
  with_server(() => {
    Cast { cora, band, .. } = register_valley()
    for (right, wrong, field) in [
      (`[1,2]`, `[]`, "keep_channels"),
      (`"step_cents":100`, `"step_cents":0`, "step_cents"),
      (`987654`, `-1`, "budget_cents"),
      (`"closes_at":"2027`, `"closes_at":"2026`, "closes_at"),
    ] {
      reply = cora.client.post("{band}/rounds", round_json().replace(right, wrong))
      expect reply.status() == 400 and reply.text_at("field") == field
    }
  })
}

test "a running round holds its band until it's canceled" {
  with_server(() => {
    cast = register_valley()
    Cast { cora, ann, bo, band } = cast
    round = cast.open_round()
    expect_refusal(cast.revise(valley_json(bo, ann)), 409, "round_running")
    expect_refusal(cora.client.post("{band}/rounds", round_json()), 409, "round_running")

    expect cora.cancel_round(round).text_at("status") == "canceled"
    expect_refusal(cora.cancel_round(round), 409, "round_over")
    expect cast.revise(valley_json(bo, ann)).status() == 200
    _ = cast.open_round()
    listed = ann.client.get("{band}/rounds")
    expect listed.text_at("rounds.0.status") == "open"
      and listed.text_at("rounds.1.status") == "canceled"
  })
}

test "of two rounds that are opened at once, only one runs" {
  with_server(() => {
    Cast { cora, band, .. } = register_valley()
    body = round_json()
    statuses = simulate(
      only: [],
      () => tasks.map_index(2, _ => cora.client.post("{band}/rounds", body).status()),
    )
    expect statuses.sorted() == [201, 409]
  })
}

test "a band has at most 1,000 rounds" {
  set_time_limit(2m)
  with_server(() => {
    cast = register_valley()
    for _ in 0..1_000 { _ = cast.cora.cancel_round(cast.open_round()) }
    expect_refusal(
      cast.cora.client.post("{cast.band}/rounds", round_json()),
      409,
      "too_many_rounds",
    )
  })
}

test "a round that would take an account past its allowance isn't saved, even after a restart" {
  set_time_limit(2m)
  with_server(() => {
    cast =
      register_band((ann, _) => band_json(List.filled_by(2_000, at => ann.link("L{at}", 1, [1]))))
    Cast { cora, ann, bo, band } = cast
    for _ in 0..198 { _ = cora.cancel_round(cast.open_round()) }
    kill()
    start([])

    expect_refusal(cora.client.post("{band}/rounds", round_json()), 409, "too_much_stored")
    expect cora.client.get("{band}/rounds?limit=200").int_at("rounds.size") == 198

    // A small band's round still fits.
    expect cast.revise(valley_json(ann, bo)).status() == 200
    _ = cast.open_round()
  })
}

// ## Offers

test "an operator seals, changes and withdraws offers for its own links" {
  with_server(() => {
    cast = register_valley()
    Cast { cora, ann, bo, .. } = cast
    round = cast.open_round()
    for (link, price) in [("harbor", 300), ("mill", 400), ("mill", 450)] {
      expect bo.offer(round, link, price).status() == 200
    }

    expect bo.offer(round, "mill", -1).status() == 400
    expect bo.client.delete("{round}/offers/harbor").status() == 204
    expect bo.client.delete("{round}/offers/harbor").status() == 404
    for other in [ann, cora] {
      expect other.offer(round, "mill", 1).status() == 404
      expect other.client.delete("{round}/offers/mill").status() == 404
      expect other.client.get("{round}/offers").body == `{"offers":[]}`
    }

    expect bo.client.get("{round}/offers").body == `{"offers":[{"link":"mill","price_cents":450}]}`
  })
}

test "whatever fails as operators make offers at once, each acknowledged one is kept" {
  with_server(() => {
    cast = register_valley()
    round = cast.open_round()
    wanted = [(cast.ann, "ridge"), (cast.bo, "harbor"), (cast.bo, "mill")]
    replies = simulate(() => tasks.map(wanted, ((person, link)) => person.offer(round, link, 400)))
    for at, (person, link) in wanted {
      if replies[at].end is :status(200) {
        expect person.client.get("{round}/offers").contains(link)
      }
    }
  })
}

test "offers are fixed from the closing time on" {
  with_server(() => {
    cast = register_valley()
    round = cast.open_round()
    wait(59m)
    expect cast.bo.offer(round, "mill", 400).status() == 200
    wait(1m)
    expect_refusal(cast.bo.offer(round, "mill", 1), 409, "round_closed")
    expect_refusal(cast.bo.client.delete("{round}/offers/mill"), 409, "round_closed")
  })
}

test "a link's new operator can't read the offers of its last one" {
  with_server(() => {
    cast = register_valley()
    Cast { cora, ann, bo, band } = cast
    round = cast.open_round()
    _ = ann.offer(round, "ridge", 400)
    _ = cora.cancel_round(round)
    expect cast.revise(valley_json(bo, ann)).status() == 200
    expect bo.client.get("{round}/offers").int_at("offers.size") == 0
  })
}

// These have a test of their own for secrets, since one scene with every route is too large.
const cutover_writes: [Str] = [
  "POST /bands/:band/rounds/:round/cutover",
  "POST /bands/:band/rounds/:round/cutover/links/:link",
  "POST /bands/:band/rounds/:round/cutover/links/:link/undo",
  "POST /bands/:band/rounds/:round/cutover/cancel",
]

test "while a round is open, nobody else can tell that Ann has made an offer" {
  set_time_limit(5m)
  two_worlds.run(with_server, except: cutover_writes, worlds => {
    cast = register_valley()
    round = cast.open_round()
    _ = worlds.secretly(
      owner: cast.ann.client,
      outsiders: [cast.cora.client, cast.bo.client, anonymous()],
      () => cast.ann.offer(round, "ridge", 400),
    )

    for outsider in [cast.cora.client, cast.bo.client, anonymous()] {
      _ = outsider.put(cast.band, at_version(1, valley_json(cast.bo, cast.ann)))
    }
  })
}

// ## Closing

fn Cast.wait_for_last_second(self, round: Str) {
  closes_at = time.parse(@cora.client.get(round).text_at("closes_at")) else panic("that's a time")
  wait(closes_at - Clock.now() - 1s)
}

test "at closing, the band gets its new plan, and a link that was bought stays off the air" {
  with_server(() => {
    cast = register_valley()
    round = cast.valley_round_with_offers(RoundTerms { budget: 600 })
    wait(until_closed)
    expect cast.ann.client.get(round).text_at("status") == "cleared"
    expect cast.channels() == ["1", "null", "2"]
    expect_refusal(cast.cora.cancel_round(round), 409, "round_over")

    second = cast.open_round(RoundTerms { budget: 0 })
    expect_refusal(cast.bo.offer(second, "harbor", 1), 409, "link_shut_down")
    wait(until_closed)
    expect cast.ann.client.get(second).text_at("status") == "cleared"
    expect cast.channels() == ["1", "null", "2"]
  })
}

test "a round that fails changes nothing, and its offers don't carry over" {
  with_server(() => {
    cast = register_valley()
    band_before = cast.cora.client.get(cast.band).body
    over_budget = cast.valley_round_with_offers(RoundTerms { budget: 599 })
    wait(until_closed)
    no_offers = cast.open_round()
    wait(until_closed)

    for (round, failure) in [(over_budget, "over_budget"), (no_offers, "no_room")] {
      seen = cast.cora.client.get(round)
      expect seen.text_at("status") == "failed" and seen.text_at("failure") == failure
    }

    expect cast.cora.client.get(cast.band).body == band_before
  })
}

test "a round that was due while the server was down closes when it's back" {
  with_server(() => {
    cast = register_valley()
    _ = cast.valley_round_with_offers()
    kill()
    wait(3h)
    start([])
    wait(10s)
    expect cast.channels() == ["1", "null", "2"]
  })
}

test "whatever fails as a round closes, it ends up cleared" {
  with_server(() => {
    cast = register_valley()
    round = cast.valley_round_with_offers(RoundTerms { lasts: 3s })
    cast.wait_for_last_second(round)
    simulate(() => wait(5s))
    wait(30m)
    expect cast.cora.client.get(round).text_at("status") == "cleared"
    expect cast.channels() == ["1", "null", "2"]
  })
}

test "an offer that races with closing counts if it was accepted, and only then" {
  with_server(() => {
    cast = register_valley()
    round = cast.open_round(RoundTerms { lasts: 3s })
    cast.wait_for_last_second(round)
    offered = simulate(only: [], () => {
      wait(990ms + 1ms * Sim.below(20))
      cast.bo.offer(round, "harbor", 217)
    })

    wait(5s)
    ending = (offered.status(), cast.cora.client.get(round).text_at("status"))
    expect ending == (200, "cleared") or ending == (409, "failed")
  })
}

test "a cancel that races with closing either stops the whole round or is refused" {
  with_server(() => {
    cast = register_valley()
    round = cast.valley_round_with_offers(RoundTerms { lasts: 3s })
    cast.wait_for_last_second(round)
    canceled = simulate(only: [], () => {
      wait(995ms + 1ms * Sim.below(20))
      cast.cora.cancel_round(round)
    })

    wait(5s)
    ending = (canceled.status(), cast.cora.client.get(round).text_at("status"), cast.channels())
    expect ending == (200, "canceled", ["1", "2", "3"])
      or ending == (409, "cleared", ["1", "null", "2"])
  })
}

// ## Results

test "the coordinator sees the whole result, and an operator only its own links" {
  with_server(() => {
    cast = register_valley()
    Cast { cora, ann, bo, .. } = cast
    round = cast.valley_round_with_offers()
    wait(until_closed)

    whole = cora.client.get(round)
    expect whole.int_at("total_cents") == 600
    expected = `
      [{"name":"ridge","operator":"ANN","outcome":"unchanged","old_channel":1,"channel":1},
      {"name":"harbor","operator":"BO","outcome":"bought","old_channel":2,"payment_cents":600,"search_gave_up":false},
      {"name":"mill","operator":"BO","outcome":"retuned","old_channel":3,"channel":2}]
      `
    expect whole.json_at("links")
      == expected.replace("\n", "").replace("ANN", ann.id).replace("BO", bo.id)

    (anns, bos) = (ann.client.get(round), bo.client.get(round))
    expect anns.int_at("links.size") == 1 and anns.json_at("links.0") == whole.json_at("links.0")
    expect bos.int_at("links.size") == 2 and bos.json_at("links.0") == whole.json_at("links.1")
    expect not anns.contains("total") and not bos.contains("total")

    // Harbor has no part in a later round.
    second = cast.open_round()
    wait(until_closed)
    later = cora.client.get(second)
    expect later.int_at("links.size") == 2 and later.int_at("total_cents") == 0
  })
}

test "an operator who's dropped from the band still sees what it was paid, but no later round" {
  with_server(() => {
    cast = register_valley()
    Cast { cora, ann, bo, band } = cast
    round = cast.valley_round_with_offers()
    wait(until_closed)
    expect cast.revise(valley_json(ann, ann)).status() == 200

    expect bo.client.get(round).int_at("links.0.payment_cents") == 600
    expect bo.client.get("{round}/offers").int_at("offers.size") == 2
    expect ann.client.get(round).int_at("links.size") == 1
    expect bo.client.get(cast.open_round()).status() == 404
  })
}

test "a bought link's sealed price stays hidden after closing" {
  set_time_limit(5m)
  two_worlds.run(with_server, except: cutover_writes, worlds => {
    cast = register_valley()
    round = cast.open_round()
    _ = cast.bo.offer(round, "mill", 650)
    _ = worlds.secretly_either(
      owner: cast.bo.client,
      outsiders: [cast.cora.client, cast.ann.client],
      () => cast.bo.offer(round, "harbor", 217),
      () => cast.bo.offer(round, "harbor", 583),
    )

    wait(until_closed)
    for outsider in [cast.cora.client, cast.ann.client] {
      _ = outsider.delete("{round}/offers/harbor")
      _ = outsider.post("{round}/cancel", "")
      _ = outsider.put(cast.band, at_version(2, valley_json(cast.ann, cast.bo)))
    }
  })
}

// ## Versions

test "a band's version starts at 1 and rises with each revision, wherever it's shown" {
  with_server(() => {
    cast = register_valley()
    Cast { cora, ann, bo, band } = cast
    expect cora.client.post("/bands", valley_json(bo, bo)).int_at("version") == 1

    // A revision counts even if it changes nothing else.
    for version in 2..=3 {
      expect cast.revise(valley_json(ann, bo)).int_at("version") == version
      expect ann.client.get(band).int_at("version") == version
      expect ann.client.get("/bands").int_at("bands.0.version") == version
    }
  })
}

test "a round raises its band's version only by clearing, even if it moves no link" {
  with_server(() => {
    cast = register_example()
    over_budget = cast.example_round_with_offers(budget: 599)
    wait(until_closed)
    expect cast.cora.client.get(over_budget).text_at("failure") == "over_budget"
    expect cast.cora.cancel_round(cast.open_round()).status() == 200
    expect cast.version() == 1
    start([])
    expect cast.version() == 1

    _ = cast.open_round()
    expect cast.version() == 1
    wait(until_closed)
    start([])
    expect cast.version() == 2 and cast.channels() == ["2", "1"]
  })
}

test "an old copy of a band can't undo a round" {
  with_server(() => {
    (cast, _) = clear_example()
    Cast { cora, band, .. } = cast
    expect_refusal(cora.client.put(band, at_version(1, example_json(cast.ann))), 409, "stale_band")
    expect_bad_field(cora.client.put(band, example_json(cast.ann)), "version")
    expect cast.channels() == ["1", "null"] and cast.version() == 2
  })
}

test "a revision needs the band's present version, but hears of a running round first" {
  with_server(() => {
    cast = register_valley()
    Cast { cora, ann, bo, band } = cast
    expect cast.revise(valley_json(ann, bo)).status() == 200
    before = cora.client.get(band).body
    for version in [-1, 0, 1, 3, Int.max_value()] {
      revision = at_version(version, valley_json(bo, ann))
      expect_refusal(cora.client.put(band, revision), 409, "stale_band")
    }

    for wrong in ["null", "2.5", `"2"`] {
      revision = at_version(2, valley_json(bo, ann)).replace(`"version": 2`, `"version": ` + wrong)
      expect_bad_field(cora.client.put(band, revision), "version")
    }

    _ = cast.open_round()
    expect_refusal(cora.client.put(band, at_version(1, valley_json(bo, ann))), 409, "round_running")
    expect cora.client.get(band).body == before
  })
}

test "of two revisions that are sent at once, the band gets one and the other is stale" {
  with_server(() => {
    cast = register_valley()
    Cast { cora, ann, bo, band } = cast
    names = ["Hills", "Plains"]
    replies = simulate(only: [], () => tasks.map(names, name => {
      cora.client.put(band, at_version(1, valley_json(ann, bo).replace("Valley", name)))
    }))

    winner = replies.find_where(reply => reply.status() == 200) else panic("both were refused")
    expect_refusal(replies[1 - winner], 409, "stale_band")
    expect cora.client.get(band).text_at("name") == names[winner] and cast.version() == 2
  })
}

test "a band can be sent back as it was read, and a link that was bought stays off the air" {
  with_server(() => {
    (cast, _) = clear_example()
    Cast { cora, band, .. } = cast
    as_read = cora.client.get(band).body
    expect cora.client.put(band, as_read).status() == 200
    expect cora.client.get(band).body == as_read.replace(`"version":2`, `"version":3`)
    expect cast.channels() == ["1", "null"]
    expect_refusal(cora.client.put(band, as_read), 409, "stale_band")
  })
}

test "only a link that's off the air may have a null channel, and it can be revived" {
  with_server(() => {
    (cast, _) = clear_example()
    Cast { cora, band, .. } = cast
    as_read = cora.client.get(band).body
    for (right, wrong, field) in [
      (`"channel":1`, `"channel":null`, "links[0].channel"),
      (`"mill"`, `"dam"`, "links[1].channel"),
      (`"channel":null,`, "", "links[1].channel"),
    ] {
      expect_bad_field(cora.client.put(band, as_read.replace(right, wrong)), field)
    }

    expect cora.client.put(band, as_read.replace("null", "2")).int_at("version") == 3
    expect cast.channels() == ["1", "2"]

    // The copy's null is now wrong too, but what its sender needs to hear is that it's old.
    expect_refusal(cora.client.put(band, as_read), 409, "stale_band")
  })
}

test "a link that's off the air is known by its name, and can be dropped" {
  with_server(() => {
    (cast, _) = clear_example()
    var band = json.decode<BandJson>(cast.cora.client.get(cast.band).body)
    band.links.reverse()
    expect cast.revise(json.encode(band)).status() == 200
    expect cast.channels() == ["null", "1"]

    dropped = BandJson { ..band, links: band.links[1..], interference: [] }
    expect cast.revise(json.encode(dropped)).status() == 200
    expect_bad_field(cast.revise(json.encode(band)), "links[0].channel")
  })
}

test "a revision's id and coordinator are ignored" {
  with_server(() => {
    Cast { cora, ann, band, .. } = register_valley()
    before = cora.client.get(band)
    other_id = before.body.replace(before.json_at("id"), each(`"other"`, "7", "null"))
    expect cora.client.put(band, other_id.replace(cora.id, ann.id)).status() == 200
    expect cora.client.get(band).body == before.body.replace(`"version":1`, `"version":2`)
  })
}

// ## Approved coordinators

test "where coordinators are listed, no other account adds to what's stored, but its round goes on" {
  with_server(() => {
    coras = register_valley()
    Cast { cora, ann, bo, .. } = coras
    (eve, valley) = (sign_up("eve"), valley_json(ann, bo))
    eves = Cast { ..coras, cora: eve, band: eve.register(valley) }
    round = eves.open_round()

    start(["COORDINATORS={cora.id}"])
    expect cora.client.post("/bands", valley).status() == 201
    expect coras.revise(valley).status() == 200
    _ = coras.open_round()
    expect_refusal(eve.client.post("/bands", valley), 403, "not_approved")

    expect ann.offer(round, "ridge", 400).status() == 200
    wait(until_closed)
    expect eve.client.get(round).int_at("total_cents") == 1_000
    expect_refusal(eves.revise(valley), 403, "not_approved")
    expect_refusal(eve.client.post("{eves.band}/rounds", round_json()), 403, "not_approved")
    expect eve.client.put(coras.band, at_version(coras.version(), valley)).status() == 404

    start([nobody_approved])
    expect_refusal(cora.client.post("/bands", valley), 403, "not_approved")
  })
}

test "with nobody approved, people still sign up, read, make offers and cancel" {
  with_server(() => {
    cast = register_valley()
    Cast { cora, ann, bo, band } = cast
    round = cast.open_round()
    start([nobody_approved])

    expect sign_up("dee").client.get("/bands").status() == 200
    expect ann.offer(round, "ridge", 400).status() == 200
    expect ann.client.delete("{round}/offers/ridge").status() == 204
    for path in [band, "{band}/rounds", round, "{round}/offers"] {
      expect cora.client.get(path).status() == 200
    }

    // An operator hears that it's not the coordinator, and the coordinator that it's not approved.
    for (person, code) in [(ann, "not_coordinator"), (cora, "not_approved")] {
      expect_refusal(person.client.put(band, at_version(9, valley_json(ann, bo))), 403, code)
      expect_refusal(person.client.post("{band}/rounds", round_json()), 403, code)
    }

    expect cora.cancel_round(round).status() == 200
  })
}

test "the setting lists whole ids, and may have spaces and spare commas" {
  with_server(() => {
    Cast { cora, ann, bo, .. } = register_valley()
    start(["COORDINATORS= {cora.id} ,,{ann.id},{bo.id}x,{bo.id.first_bytes(9)},bo,"])
    for (person, status) in [(cora, 201), (ann, 201), (bo, 403)] {
      expect person.client.post("/bands", valley_json(ann, bo)).status() == status
    }
  })
}

// ## Several rounds, against the model

fn as_json(band: Network) -> BandJson {
  BandJson {
    name: "Drawn",
    links: band.links.map(link => LinkJson {
      name: link.name,
      operator: link.operator,
      channel: link.channel,
      usable_channels: link.usable_channels,
    }),
    interference: band.conflicts.map(pair => PairJson {
      between: [band.links[pair.first].name, band.links[pair.second].name],
      on: pair.reach,
    }),
  }
}

// The names are shuffled, so that a revision gives one to another link or another operator.
fn Cast.revise_at_random(self, edit rng: random.Rng) -> Network {
  var band = samples.small_network(edit rng, 6)
  names = rng.sample<Text>(["a", "ab", "b", "c", "d", "e"], band.links.size)
  for at, edit link in band.links {
    link.name = names[at]
    link.operator = if rng.chance(0.5) { @ann.id } else { @bo.id }
  }

  expect @revise(json.encode(as_json(band))).status() == 200
  band
}

// Places, changes and withdraws offers, and returns each link's price at the end.
fn Cast.offer_at_random(self, round: Str, band: Network, edit rng: random.Rng) -> List<Cents?> {
  var prices = List<Cents?>.filled(band.links.size, none)
  for _ in 0..3 * prices.size {
    at = rng.below(prices.size)
    link = band.links[at]
    operator = if link.operator == @ann.id { @ann } else { @bo }
    price: Cents? = if rng.chance(0.1) { none } else { rng.below(1_100) }
    reply = if price is some(sealed) {
      operator.offer(round, link.name, sealed)
    } else {
      operator.client.delete("{round}/offers/{link.name}")
    }

    if link.channel is none {
      expect_refusal(reply, 409, "link_shut_down")
    } else {
      expect reply.status()
        == if price is not none { 200 } else if prices[at] is none { 404 } else { 204 }
      prices[at] = price
    }
  }

  prices
}

data SettledJson is Json { name: Text, operator: Text, channel: Channel?, payment_cents: Int? }

data ResultJson is Json {
  status: Text,
  failure: Text?,
  total_cents: Int?,
  links: List<SettledJson> = [],
}

// Compares a round's result with the model's, and moves the band's links to their new channels.
fn check_result(result: ResultJson, edit band: Network, terms: Terms, prices: [Cents?]) {
  due = model.payments(band, terms, prices) else {
    expect result.failure == "no_room"
    return
  }

  total = due.sum(each => each else 0)
  if total > terms.budget {
    expect result.failure == "over_budget"
    return
  }

  expect result.status == "cleared" and result.total_cents == total
  expect result.links.size == band.links.count(link => link.channel is not none)
  var plan = Map<Size, Channel>()
  for at, edit link in band.links {
    if link.channel is none { continue }
    settled = result.links.first_where(it => it.name == link.name) else panic("a link is missing")
    expect settled.operator == link.operator and settled.payment_cents == due[at]
    expect (settled.channel is none) == (due[at] is not none)
    link.channel = settled.channel
    channel = settled.channel else continue
    expect terms.kept.has(channel) and link.usable_channels.has(channel)
    plan[at] = channel
  }

  expect model.is_quiet(band, plan)
}

test "through revisions and restarts, each round ends as the model says, and stays so" (seed: u32) {
  set_time_limit(2m)
  with_server(() => {
    cast = register_valley()
    cora = cast.cora.client
    var rng = random.new(seed), results = Map<Text, Text>()
    var band = cast.revise_at_random(edit rng)
    for _ in 0..4 {
      terms = Terms {
        kept: rng.sample<Channel>([1, 2, 3, 4, 5], 2 + rng.below(2)),
        opening_offer: 1_000,
        step: 100,
        budget: rng.below(3_000),
      }

      round = cast.open_round(RoundTerms { kept: terms.kept, budget: terms.budget })
      prices = cast.offer_at_random(round, band, edit rng)
      if rng.chance(0.3) {
        kill()
        start([])
      }

      is_canceled = rng.chance(0.15)
      if is_canceled { expect cast.cora.cancel_round(round).status() == 200 }
      wait(until_closed)
      results[round] = cora.get(round).body
      if not is_canceled {
        check_result(json.decode<ResultJson>(results[round]), edit band, terms, prices)
      }

      expect json.decode<BandJson>(cora.get(cast.band).body) == as_json(band)
      if rng.chance(0.5) { cast.send_back() }
      if rng.chance(0.4) { band = cast.revise_at_random(edit rng) }
    }

    for round, result in results { expect cora.get(round).body == result }
  })
}

test "a crowded band that already fits in the kept channels loses no link, and costs nothing" {
  set_time_limit(2m)
  with_server(() => {
    cast = register_valley()
    Cast { cora, ann, band, .. } = cast
    var rng = random.new(1)
    var crowded = samples.quiet_network(edit rng, 150, 1_200, 6)
    for edit link in crowded.links { link.operator = ann.id }
    expect cast.revise(json.encode(as_json(crowded))).status() == 200

    round = cast.open_round(RoundTerms { kept: samples.channels_up_to(6) })
    for link in crowded.links { expect ann.offer(round, link.name, 500).status() == 200 }
    wait(until_closed)

    expect cora.client.get(round).int_at("total_cents") == 0
    expect json.decode<BandJson>(cora.client.get(band).body) == as_json(crowded)
  })
}

// ## Starting a cutover

test "the coordinator starts a cleared round's one cutover, which shows who waits for whom" {
  with_server(() => {
    (cast, round) = clear_example()
    Cast { cora, ann, .. } = cast
    expect cora.client.get("{round}/cutover").status() == 404
    expect_refusal(ann.start_cutover(round), 403, "not_coordinator")
    expect cast.bo.start_cutover(round).status() == 404
    expect cora.start_cutover("{round}0").status() == 404

    started = cora.start_cutover(round)
    expected = `
      {"status":"running","links":[
      {"name":"ridge","operator":"ANN","old_channel":2,"channel":1,"must_pause":false,
      "state":"old_channel","next":"wait","waits_for":["mill"]},
      {"name":"mill","operator":"ANN","old_channel":1,"must_pause":false,
      "state":"old_channel","next":"shut_down","waits_for":[]}]}
      `
    expect started.status() == 201
    expect started.body == expected.replace("\n", "").replace("ANN", ann.id)
    expect cora.client.get("{round}/cutover").body == started.body
    expect_refusal(cora.start_cutover(round), 409, "cutover_exists")
  })
}

test "an operator is shown only its own links in a cutover, and not who's in their way" {
  with_server(() => {
    (cast, round) = start_swap()
    expect cast.ann.progress(round) == ["A old_channel wait", "C old_channel wait"]
    expect cast.bo.progress(round) == ["B old_channel wait", "D old_channel shut_down"]
    expect sign_up("dee").client.get("{round}/cutover").status() == 404
  })
}

test "a round that hasn't cleared has no cutover" {
  with_server(() => {
    cast = register_valley()
    canceled = cast.open_round()
    expect cast.cora.cancel_round(canceled).status() == 200
    failed = cast.open_round()
    wait(until_closed)
    for round in [canceled, failed, cast.open_round()] {
      expect_refusal(cast.cora.start_cutover(round), 409, "not_cleared")
      expect cast.cora.client.get("{round}/cutover").status() == 404
    }
  })
}

test "a cutover can't start during a later round, or once the band has changed" {
  with_server(() => {
    (cast, round) = clear_example()
    cora = cast.cora
    later = cast.open_round()
    expect_refusal(cora.start_cutover(round), 409, "round_running")
    expect cora.cancel_round(later).status() == 200
    if each(true, false) {
      expect cora.start_cutover(round).status() == 201
      return
    }

    cast.send_back()
    expect_refusal(cora.start_cutover(round), 409, "stale_band")
    _ = cast.open_round()
    expect_refusal(cora.start_cutover(round), 409, "round_running")
  })
}

test "a round that moves no link has a cutover that's done at once" {
  with_server(() => {
    (cast, _) = clear_example()
    round = cast.open_round()
    wait(until_closed)
    started = cast.cora.start_cutover(round)
    expect started.status() == 201 and started.body == `{"status":"done","links":[]}`

    cast.send_back()
    _ = cast.open_round()
    expect_refusal(cast.cora.start_cutover(round), 409, "cutover_exists")
  })
}

// ## Reporting

test "README.md's cutover runs from start to end, and leaves the band and the result alone" {
  with_server(() => {
    (cast, round) = clear_example()
    Cast { cora, ann, band, .. } = cast
    (band_before, result) = (cora.client.get(band).body, cora.client.get(round).body)
    expect ann.report(round, "mill", "shut_down").status() == 404
    expect cora.start_cutover(round).status() == 201

    expect_refusal(ann.report(round, "ridge", "retune"), 409, "out_of_turn")
    for word in ["wait", "done", "Retune", ""] {
      expect_bad_field(ann.report(round, "ridge", word), "did")
    }

    expected = `{"name":"mill","operator":"ANN","old_channel":1,"must_pause":false,"state":"done"}`
    shut_down = ann.report(round, "mill", "shut_down")
    expect shut_down.status() == 200 and shut_down.body == expected.replace("ANN", ann.id)
    expect cora.cutover(round).status == "running" and cast.version() == 2

    for _ in 0..2 {
      retuned = ann.report(round, "ridge", "retune")
      expect retuned.status() == 200 and retuned.text_at("state") == "done"
      expect cora.cutover(round).status == "done"
    }

    for (link, did) in [("ridge", "pause"), ("ridge", "shut_down"), ("mill", "retune")] {
      expect_refusal(ann.report(round, link, did), 409, "out_of_turn")
    }

    expect cora.client.get(band).body == band_before and cora.client.get(round).body == result
    cast.send_back()
  })
}

test "a link pauses only once that clears another's way, and a restart loses no report" {
  with_server(() => {
    (cast, round) = start_swap()
    Cast { cora, ann, bo, .. } = cast
    expect cora.client.get(round).int_at("total_cents") == 1_000
    expect cora.cutover(round).links.map(link => link.channel) == [some(2), some(1), some(1), none]
    expect cora.pausers(round) == ["B"]
    expect cora.progress(round) == [
      "A old_channel wait [B D]",
      "B old_channel wait [A]",
      "C old_channel wait [A]",
      "D old_channel shut_down []",
    ]

    expect_refusal(bo.report(round, "B", "pause"), 409, "out_of_turn")
    expect bo.report(round, "D", "shut_down").status() == 200
    expect bo.progress(round) == ["B old_channel pause", "D done"]
    paused = bo.report(round, "B", "pause")
    expect paused.text_at("next") == "wait" and not paused.contains("waits_for")
    expect cora.report(round, "B", "pause").json_at("waits_for") == `["A"]`

    kill()
    start([])
    expect cora.progress(round)
      == ["A old_channel retune []", "B paused wait [A]", "C old_channel wait [A]", "D done"]
    expect ann.report(round, "A", "retune").status() == 200
    expect cora.progress(round)
      == ["A done", "B paused retune []", "C old_channel retune []", "D done"]

    for link in each(["B", "C"], ["C", "B"]) {
      expect cora.cutover(round).status == "running"
      expect cora.report(round, link, "retune").status() == 200
    }

    expect bo.report(round, "B", "pause").text_at("state") == "done"
    expect cora.cutover(round).status == "done"
  })
}

test "a report for another's link gets the same 404 as one for no link" {
  with_server(() => {
    (cast, round) = start_swap()
    unknown = cast.ann.report(round, "Z", "shut_down")
    expect unknown.status() == 404
    for _ in 0..2 {
      for person in [cast.ann, cast.bo] {
        reply = person.report(round, if person.id == cast.ann.id { "D" } else { "A" }, "shut_down")
        expect reply.status() == 404 and reply.body == unknown.body
      }

      expect cast.cora.report(round, "D", "shut_down").status() == 200
    }

    expect sign_up("dee").report(round, "D", "shut_down").status() == 404
  })
}

test "a pair that's listed again as neighboring makes its links wait, and an unmoved link has no part" {
  with_server(() => {
    var pairs = on_same(["EF"])
    is_listed_again = each(false, true)
    if is_listed_again {
      pairs.push(PairJson { between: ["F", "E"], on: :neighboring })
    }

    cast = register_band((ann, _) => {
      band_json([ann.link("E", 5, [2, 5]), ann.link("F", 3, [3, 4]), ann.link("G", 2, [2])], pairs)
    })

    Cast { cora, ann, .. } = cast
    round = cast.set_up_cutover(kept: [2, 4])

    expect json.decode<BandJson>(cora.client.get(cast.band).body).interference == pairs
    expect cora.cutover(round).links.map(link => link.channel) == [some(2), some(4)]
    expect cora.progress(round)
      == if is_listed_again {
        ["E old_channel wait [F]", "F old_channel pause [E]"]
      } else {
        ["E old_channel retune []", "F old_channel retune []"]
      }

    for person in [cora, ann] { expect person.report(round, "G", "retune").status() == 404 }
  })
}

test "a ring of three is only accepted in one order" {
  with_server(() => {
    cast = register_band((ann, _) => {
      links = [
        ann.link("P", 1, [1, 2]),
        ann.link("Q", 2, [2, 3]),
        ann.link("R", 3, [1, 3]),
        ann.link("S", 4, [1, 4]),
      ]

      band_json(links, on_same(["PQ", "PR", "QR", "PS"]))
    })

    Cast { cora, ann, .. } = cast
    round = cast.set_up_cutover(kept: [1, 2, 3])
    expect cora.cutover(round).links.filter_map(link => link.channel) == [2, 3, 1, 1]
    expect cora.pausers(round) == ["R"]

    (fourth, fifth) = each(("R", "S"), ("S", "R"))
    steps = [
      ("R", "pause"),
      ("Q", "retune"),
      ("P", "retune"),
      (fourth, "retune"),
      (fifth, "retune"),
    ]
    for at, (due_link, due) in steps {
      in_turn = if at < 3 { steps[..=at] } else { steps[..] }
      for link in ["P", "Q", "R", "S"] {
        for did in ["shut_down", "retune", "pause"] {
          if in_turn.has((link, did)) { continue }
          expect_refusal(ann.report(round, link, did), 409, "out_of_turn")
        }
      }

      expect ann.report(round, due_link, due).status() == 200
    }

    expect cora.cutover(round).status == "done"
  })
}

test "whatever fails as crews report at once, each acknowledged report is kept, and in its turn" {
  with_server(() => {
    (cast, round) = start_swap()
    Cast { cora, ann, bo, .. } = cast
    expect bo.report(round, "D", "shut_down").status() == 200
    sent = [(bo, "B", "pause"), (ann, "A", "retune"), (ann, "C", "retune"), (cora, "B", "pause")]
    replies =
      simulate(() => tasks.map(sent, ((person, link, did)) => person.report(round, link, did)))

    moved =
      cora.cutover(round).links.filter(it => it.state != "old_channel").map(it => copy it.name)
    for at, (_, link, _) in sent {
      if replies[at].end is :status(200) { expect moved.has(link) }
    }

    expect ["D", "BD", "ABD", "ABCD"].has(moved.join(""))
  })
}

// ## Canceling a cutover

test "a cutover holds its band until it's canceled, and then outlasts a revision" {
  with_server(() => {
    (cast, round) = start_swap()
    Cast { cora, ann, bo, band } = cast
    expect_refusal(ann.cancel_cutover(round), 403, "not_coordinator")
    expect sign_up("dee").cancel_cutover(round).status() == 404
    expect cora.report(round, "D", "shut_down").status() == 200
    for version in [1, cast.version(), 99] {
      revision = at_version(version, valley_json(ann, ann))
      expect_refusal(cora.client.put(band, revision), 409, "cutover_running")
    }

    expect_refusal(cora.client.post("{band}/rounds", round_json()), 409, "cutover_running")

    canceled = cora.cancel_cutover(round)
    expect canceled.status() == 200 and canceled.text_at("status") == "canceled"
    expect cora.progress(round) == ["A old_channel", "B old_channel", "C old_channel", "D done"]
    expect cast.version() == 2

    for _ in 0..2 {
      expect cora.client.get("{round}/cutover").body == canceled.body
      expect bo.progress(round) == ["B old_channel", "D done"]
      expect_refusal(bo.report(round, "B", "pause"), 409, "out_of_turn")
      expect bo.report(round, "D", "shut_down").text_at("state") == "done"
      expect_refusal(cora.cancel_cutover(round), 409, "cutover_over")
      expect_refusal(cora.start_cutover(round), 409, "cutover_exists")
      expect cast.revise(valley_json(ann, ann)).status() == 200
    }
  })
}

test "a later round's cutover makes an earlier round stale, and can't be canceled once it's done" {
  with_server(() => {
    cast = register_example()
    cora = cast.cora
    earlier = cast.open_round()
    wait(until_closed)
    round = cast.example_round_with_offers()
    wait(until_closed)
    expect cora.start_cutover(round).status() == 201
    expect_refusal(cora.start_cutover(earlier), 409, "stale_band")
    expect cora.cancel_cutover(earlier).status() == 404

    expect cora.report(round, "mill", "shut_down").status() == 200
    expect cora.report(round, "ridge", "retune").status() == 200
    expect_refusal(cora.cancel_cutover(round), 409, "cutover_over")
    _ = cast.open_round()
  })
}

test "of a cutover, a revision and a round that are sent at once, only one goes ahead" {
  with_server(() => {
    (cast, round) = clear_example()
    Cast { cora, band, .. } = cast
    (revision, terms) = (cora.client.get(band).body, round_json())
    replies = simulate(only: [], () => tasks.map_index(3, at => match at {
      0 => cora.start_cutover(round)
      1 => cora.client.put(band, revision)
      else => cora.client.post("{band}/rounds", terms)
    }))

    // A round can follow a revision.
    expect replies.map(reply => reply.status()) is [201, 409, 409]
      | [409, 200, 201]
      | [409, 409, 201]
  })
}

test "a report that races with a cancel counts if it was accepted, and only then" {
  with_server(() => {
    (cast, round) = start_swap()
    replies = simulate(only: [], () => tasks.map_index(2, at => {
      if at == 0 {
        cast.bo.report(round, "D", "shut_down")
      } else {
        cast.cora.cancel_cutover(round)
      }
    }))

    expect cast.cora.client.get("{round}/cutover").body == replies[1].body
    ending = (replies[0].status(), replies[1].text_at("links.3.state"))
    expect ending == (200, "done") or ending == (409, "old_channel")
  })
}

test "a cutover gives away no sealed price" {
  set_time_limit(5m)
  tested_above: [Str] = [
    "PUT /bands/:band",
    "POST /bands/:band/rounds/:round/cancel",
    "DELETE /bands/:band/rounds/:round/offers/:link",
  ]

  two_worlds.run(with_server, except: tested_above, worlds => {
    (cora, ann) = (sign_up("cora"), sign_up("ann"))
    cast = Cast { cora, ann, bo: ann, band: cora.register(example_json(ann)) }
    round = cast.example_round_with_offers()
    _ = worlds.secretly_either(
      owner: ann.client,
      outsiders: [cora.client],
      () => ann.offer(round, "mill", 217),
      () => ann.offer(round, "mill", 583),
    )

    wait(until_closed)
    expect cora.start_cutover(round).status() == 201
    expect cora.report(round, "mill", "shut_down").status() == 200
    expect_refusal(cora.undo(round, "mill", "shut_down"), 409, "cannot_undo")
    expect cora.cancel_cutover(round).status() == 200
  })
}

// ## Taking a report back

test "a link's latest report can be taken back once, and is then judged afresh" {
  with_server(() => {
    (cast, round) = start_free_moves()
    Cast { cora, ann, bo, band } = cast
    (band_before, result) = (cora.client.get(band).body, cora.client.get(round).body)
    expect cast.version() == 2
    expect_refusal(ann.undo(round, "E", "retune"), 409, "cannot_undo")
    expect ann.report(round, "E", "retune").text_at("state") == "done"
    expect_refusal(ann.undo(round, "E", "shut_down"), 409, "cannot_undo")

    expected = `
      {"name":"E","operator":"ANN","old_channel":3,"channel":1,"must_pause":false,
      "state":"old_channel","next":"retune"}
      `
    undone = ann.undo(round, "E", "retune")
    expect undone.status() == 200
    expect undone.body == expected.replace("\n", "").replace("ANN", ann.id)
    expect cora.client.get(band).body == band_before and cora.client.get(round).body == result
    expect_refusal(ann.undo(round, "E", "retune"), 409, "cannot_undo")

    expect ann.report(round, "E", "retune").text_at("state") == "done"
    expect bo.report(round, "F", "retune").status() == 200
    expect_refusal(bo.undo(round, "F", "retune"), 409, "cutover_over")
    expect cora.cutover(round).status == "done" and cast.version() == 2
  })
}

test "a report is taken back by its link's operator or the coordinator, whoever sent it" {
  with_server(() => {
    (cast, round) = start_free_moves()
    Cast { cora, ann, bo, .. } = cast
    expect cora.report(round, "E", "retune").status() == 200

    unknown = bo.undo(round, "Z", "retune")
    expect unknown.status() == 404 and bo.undo(round, "E", "retune").body == unknown.body
    for person in [bo, sign_up("dee")] { expect person.undo(round, "E", "retune").status() == 404 }
    expect anonymous().post("{round}/cutover/links/E/undo", `{"did":"retune"}`).status() == 401
    expect ann.undo(round, "G", "retune").status() == 404
    for link in ["E", "Z"] { expect_bad_field(ann.undo(round, link, "wait"), "did") }
    expect ann.undo(round, "E", "retune").status() == 200

    expect ann.report(round, "E", "retune").status() == 200
    start([nobody_approved])
    undone = cora.undo(round, "E", "retune")
    expect undone.status() == 200 and undone.json_at("waits_for") == "[]"
  })
}

test "nothing is taken back once a cutover is canceled, even after a revision" {
  with_server(() => {
    (cast, round) = start_free_moves()
    Cast { cora, ann, bo, .. } = cast
    expect ann.report(round, "E", "retune").status() == 200
    expect cora.cancel_cutover(round).status() == 200
    for _ in 0..2 {
      expect_refusal(ann.undo(round, "E", "retune"), 409, "cutover_over")
      expect_refusal(bo.undo(round, "F", "retune"), 409, "cutover_over")
      expect bo.undo(round, "E", "retune").status() == 404
      expect cora.progress(round) == ["E done", "F old_channel"]
      expect cast.revise(example_json(cast.ann)).status() == 200
    }
  })
}

// Ann's ridge waits for Bo's M and N, which are both bought.
fn start_two_purchases() -> (Cast, Text) {
  cast = register_band((ann, bo) => {
    links = [ann.link("ridge", 2, [1, 2]), bo.link("M", 1, [1]), bo.link("N", 1, [1])]
    band_json(links, ["M", "N"].map(name => PairJson { between: ["ridge", name], on: :same }))
  })

  round = cast.set_up_cutover(kept: [1], for_sale: [(cast.bo, "M"), (cast.bo, "N")])
  (cast, round)
}

test "a link whose shutdown is taken back is in the way again, and is still bought" {
  with_server(() => {
    (cast, round) = start_two_purchases()
    Cast { cora, bo, .. } = cast
    result = cora.client.get(round)
    for at in [1, 2] { expect result.int_at("links.{at}.payment_cents") == 1_000 }
    expect bo.report(round, "M", "shut_down").status() == 200
    expect cora.progress(round)[0] == "ridge old_channel wait [N]"

    undone = bo.undo(round, "M", "shut_down")
    expect undone.status() == 200
    expect undone.text_at("state") == "old_channel" and undone.text_at("next") == "shut_down"
    expect cora.progress(round)[0] == "ridge old_channel wait [M N]"
    expect cora.client.get(round).body == result.body
  })
}

test "a pause can be taken back, and so can the retune after it, even through a restart" {
  with_server(() => {
    (cast, round) = start_two_pauses()
    Cast { cora, ann, .. } = cast
    expect cora.cutover(round).links.filter_map(link => link.channel) == [2, 1, 1, 1]
    expect cora.pausers(round) == ["B", "C"]
    expect ann.report(round, "B", "pause").status() == 200
    expect cora.progress(round)[0] == "A old_channel wait [C]"

    unpaused = ann.undo(round, "B", "pause")
    expect unpaused.status() == 200 and unpaused.json_at("must_pause") == "true"
    expect unpaused.text_at("state") == "old_channel" and unpaused.text_at("next") == "pause"
    expect cora.progress(round)[0] == "A old_channel wait [B C]"
    expect ann.report(round, "B", "pause").text_at("state") == "paused"

    for (link, did) in [("C", "pause"), ("A", "retune"), ("B", "retune")] {
      expect ann.report(round, link, did).status() == 200
    }

    expect_refusal(ann.undo(round, "B", "pause"), 409, "cannot_undo")
    undone = ann.undo(round, "B", "retune")
    expect undone.status() == 200
    expect undone.text_at("state") == "paused" and undone.text_at("next") == "retune"

    shown = cora.client.get("{round}/cutover").body
    kill()
    start([])
    expect cora.client.get("{round}/cutover").body == shown
    expect_refusal(ann.undo(round, "B", "retune"), 409, "cannot_undo")
    expect_refusal(ann.undo(round, "B", "pause"), 409, "cannot_undo")  // A has taken its channel.
    expect ann.report(round, "B", "pause").status() == 200
    expect cora.client.get("{round}/cutover").body == shown

    for link in ["B", "C", "D"] { expect ann.report(round, link, "retune").status() == 200 }
    expect cora.cutover(round).status == "done"
  })
}

test "a report that another link relies on stands, and the refusal doesn't name that link" {
  with_server(() => {
    (cast, round) = start_swap()
    Cast { cora, ann, bo, .. } = cast

    // In turn, D's shutdown is relied on by B's step, by A's step, and by A's retune.
    for (link, did) in [("D", "shut_down"), ("B", "pause"), ("A", "retune")] {
      expect cora.report(round, link, did).status() == 200
      shown = cora.client.get("{round}/cutover").body
      for person in [bo, cora] {
        refused = person.undo(round, "D", "shut_down")
        expect_refusal(refused, 409, "cannot_undo")
        expect refused.text_at("message") == "another link relies on that report"
        expect not refused.contains(ann.id)
      }

      expect_refusal(cora.undo(round, link, did), 409, "cannot_undo")
      expect cora.client.get("{round}/cutover").body == shown
    }
  })
}

test "of an undo and a report that would rely on what it takes back, one is seen to be first" {
  with_server(() => {
    (cast, round) = start_two_purchases()
    Cast { cora, ann, bo, .. } = cast
    expect bo.report(round, "M", "shut_down").status() == 200
    replies = simulate(only: [], () => tasks.map_index(4, at => match at {
      0 => bo.report(round, "N", "shut_down")
      1 => ann.report(round, "ridge", "retune")
      2 => bo.undo(round, "M", "shut_down")
      else => cora.undo(round, "M", "shut_down")
    }))

    states = cora.cutover(round).links.map(link => copy link.state).join(" ")
    expect states == match replies.map(reply => reply.status()) {
      [200, 409, 200, 409] | [200, 409, 409, 200] => "old_channel old_channel done"
      [200, 409, 409, 409] => "old_channel done done"
      [200, 200, 409, 409] => "done done done"
      else => panic("no order of the requests gives those replies")
    }
  })
}

test "whatever fails as an undo is sent twice at once, its link goes back no more than one step" {
  with_server(() => {
    (cast, round) = start_two_pauses()
    Cast { cora, ann, .. } = cast
    for (link, did) in [("B", "pause"), ("C", "pause"), ("A", "retune"), ("B", "retune")] {
      expect ann.report(round, link, did).status() == 200
    }

    replies = simulate(() => tasks.map([ann, cora], person => person.undo(round, "B", "retune")))
    acknowledged = replies.count(reply => reply.end is :status(200))
    states = cora.cutover(round).links.map(link => copy link.state).join(" ")
    expect (acknowledged, states[..]) is (0 | 1, "done paused paused old_channel")
      | (0, "done done paused old_channel")
  })
}

// ## Resending under a key

fn expect_state(reply: Reply, state: Str) {
  expect reply.status() == 200 and reply.text_at("state") == state
}

test "a resent report or undo gets 200 only while what it asked for holds, even after the end" {
  with_server(() => {
    (cast, round) = start_free_moves()
    Cast { cora, ann, bo, .. } = cast
    (a, b, c) = (ann.keyed("a"), ann.keyed("b"), ann.keyed("c"))
    for _ in 0..2 { expect_state(a.report(round, "E", "retune"), "done") }
    for _ in 0..2 { expect_state(b.undo(round, "E", "retune"), "old_channel") }

    resent = a.report(round, "E", "retune")
    expect_refusal(resent, 409, "superseded")
    expect resent.contains("read the link") and resent.contains("use a new key")
    expect ann.progress(round) == ["E old_channel retune"]

    expect_state(c.report(round, "E", "retune"), "done")
    expect_refusal(b.undo(round, "E", "retune"), 409, "superseded")
    expect ann.progress(round) == ["E done"]
    expect_state(a.report(round, "E", "retune"), "done")
    expect_refusal(a.undo(round, "E", "retune"), 409, "key_reused")

    kill()
    start([])
    expect_state(bo.report(round, "F", "retune"), "done")
    expect cora.cutover(round).status == "done"
    expect_state(c.report(round, "E", "retune"), "done")
    expect_refusal(b.undo(round, "E", "retune"), 409, "superseded")
    expect_refusal(ann.keyed("d").undo(round, "E", "retune"), 409, "cutover_over")
  })
}

test "a resent pause shows its link's present step" {
  with_server(() => {
    (cast, round) = start_two_pauses()
    (ann, p) = (cast.ann, cast.ann.keyed("p"))
    first = p.report(round, "B", "pause")
    expect_state(first, "paused")
    expect first.text_at("next") == "wait"

    expect_state(ann.report(round, "C", "pause"), "paused")
    expect_state(ann.report(round, "A", "retune"), "done")
    freed = p.report(round, "B", "pause")
    expect_state(freed, "paused")
    expect freed.text_at("next") == "retune" and not freed.contains("waits_for")

    expect_state(ann.report(round, "B", "retune"), "done")
    retuned = p.report(round, "B", "pause")
    expect_state(retuned, "done")
    expect not retuned.contains("next")
  })
}

test "a key that was used on another route can't be used for a report, nor the other way round" {
  with_server(() => {
    (cast, round) = start_free_moves()
    cora = cast.cora
    expect cora.keyed("a").client.post("/bands", example_json(cast.ann)).status() == 201
    expect_refusal(cora.keyed("a").report(round, "E", "retune"), 409, "key_reused")

    expect_state(cora.keyed("b").report(round, "E", "retune"), "done")
    expect_refusal(cora.keyed("b").cancel_cutover(round), 409, "key_reused")
    expect_refusal(cora.keyed("b").report(round, "E", "pause"), 409, "key_reused")
  })
}

test "whatever fails as a report is resent at once and taken back, it's accepted at most once" {
  with_server(() => {
    (cast, round) = start_free_moves()
    crew = cast.ann.keyed("a")
    replies = simulate(() => tasks.map_index(3, at => {
      if at == 1 { cast.cora.undo(round, "E", "retune") } else { crew.report(round, "E", "retune") }
    }))

    for reply in [replies[0], replies[2]] {
      if reply.end is :status(200) { expect_state(reply, "done") }
      if reply.end is :status(409) { expect_refusal(reply, 409, "superseded") }
    }

    // Only an undo that may have been saved can supersede the report.
    if replies[1].end is :status(409) {
      expect replies[0].end is not :status(409) and replies[2].end is not :status(409)
    }

    if replies[1].end is :status(200) {
      expect_refusal(crew.report(round, "E", "retune"), 409, "superseded")
      expect cast.ann.progress(round) == ["E old_channel retune"]
    }
  })
}

test "a key lasts for a day" {
  with_server(() => {
    (cast, round) = start_free_moves()
    crew = cast.ann.keyed("a")
    expect_state(crew.report(round, "E", "retune"), "done")
    expect_state(cast.ann.undo(round, "E", "retune"), "old_channel")
    wait(23h + 59m)
    expect_refusal(crew.report(round, "E", "retune"), 409, "superseded")
    wait(2m)
    expect_state(crew.report(round, "E", "retune"), "done")
  })
}

test "a report that a full disk refuses isn't saved, and can be sent again under its key" {
  with_server(() => {
    (cast, round) = start_free_moves()
    crew = cast.ann.keyed("a")
    set_disk_fault(:full)
    expect_refusal(crew.report(round, "E", "retune"), 507, "full")
    set_disk_fault(:ok)
    expect cast.ann.progress(round) == ["E old_channel retune"]
    expect_state(crew.report(round, "E", "retune"), "done")
  })
}

// A report or an undo, from the person at this position in `Crews.people`.
data Sent { by: Size, link: Text, did: Text, is_undo: Bool }

// What the replies so far have told a cutover's crews: each link's accepted reports, and the
// request that each person's key was used for.
data Crews {
  people: List<Person>,
  round: Text,
  accepted: Set<(Text, Text)> = Set(),
  keys: Map<(Size, Text), Sent> = Map(),
  is_memory_short: Bool = false,
}

// It's usually a link's next step, or the undo of an accepted report.
fn Crews.draw(self, edit rng: random.Rng) -> Sent {
  by = rng.below(@people.size)
  if rng.chance(0.35) and rng.choice(@accepted.keys()) is some((link, did)) {
    return Sent { by, link, did, is_undo: rng.chance(0.8) }
  }

  link = rng.choice(@people[0].cutover(@round).links) else panic("a cutover has links")
  did = if link.next is some(next) and next != "wait" { next } else { "retune" }
  Sent { by, link: link.name, did, is_undo: rng.chance(0.1) }
}

// Sends the request, and checks its reply against the cutover as it's then shown.
fn Crews.send(edit self, sent: Sent, key: Str?) {
  reader = @people[sent.by]
  sender = if key is some(text) { reader.keyed(text) } else { reader }
  before = reader.client.get("{@round}/cutover").body
  reply = if sent.is_undo {
    sender.undo(@round, sent.link, sent.did)
  } else {
    sender.report(@round, sent.link, sent.did)
  }

  after = reader.client.get("{@round}/cutover").body
  if reply.status() == 200 {
    expect reply.text_at("name") == sent.link and after.contains(reply.body)
  }

  step = (copy sent.link, copy sent.did)
  if key is some(text) and @keys.get((sent.by, text)) is some(first) {
    expect after == before
    if first != sent {
      expect_refusal(reply, 409, "key_reused")
    } else if @accepted.has(step) == sent.is_undo {
      expect_refusal(reply, 409, "superseded")
    } else {
      expect reply.status() == 200
    }
  } else if reply.status() == 200 {
    if sent.is_undo { expect @accepted.swap_remove(step) } else { @accepted.add(step) }
    if key is some(text) and not @is_memory_short { @keys[(sent.by, text)] = sent }
  } else {
    expect reply.status() == 409 and after == before
    expect reply.text_at("error") is "out_of_turn" | "cannot_undo" | "cutover_over"
  }
}

test "in any series of requests, a 200 shows the link as it is, and a resend changes nothing" (
  seed: u32,
) {
  set_time_limit(2m)
  with_server(() => {
    (cast, round) = start_two_pauses(bought: ["E"])
    var crews = Crews { people: [cast.cora, cast.ann], round }, rng = random.new(seed)
    for at in 0..60 {
      if rng.chance(0.4) and rng.choice(crews.keys.entry_list()) is some(used) {
        crews.send(used.value, used.key.1)
      } else {
        // A key that may not be remembered is never sent again.
        key = if crews.is_memory_short { "once-{at}" } else { "key-{rng.below(60)}" }
        crews.send(crews.draw(edit rng), if rng.chance(0.8) { key } else { none })
      }

      if rng.chance(0.1) {
        crews.is_memory_short = not crews.is_memory_short
        runtime.simulate_memory_shortage(crews.is_memory_short)
      }

      if rng.chance(0.01) { _ = cast.cora.cancel_cutover(round) }
      if rng.chance(0.02) {
        kill()
        start([])
      }
    }
  })
}

fn stored_bytes() -> Int { stored_rows().sum(row => row.key.size + row.value.size) }

test "under 500 bytes are kept for a report or an undo, whatever its band, names and key" (
  seed: u32,
) {
  set_time_limit(2m)
  with_server(() => {
    var rng = random.new(seed)

    // Two links must pause, and each of them waits for all the others.
    (width, count) = (rng.between(3, 64), rng.between(1, 100))
    names = List.filled_by(count + 2, at => at.zero_pad(width))
    (others, pausers) = (names[..count], names[count..])
    cast = register_band((ann, _) => {
      links = others.map(it => ann.link(it, 3, [3, 5])) + pausers.map(it => ann.link(it, 4, [2, 4]))
      pairs = pausers.flat_map(pauser => {
        others.map(other => PairJson { between: [pauser, other], on: :neighboring })
      })

      band_json(links, pairs)
    })

    round = cast.set_up_cutover(kept: [2, 5])
    for at, is_undo in [false, false, true] {
      (crew, before) = (cast.cora.keyed(at.zero_pad(rng.between(1, 2_000))), stored_bytes())
      for _ in 0..2 {
        reply = if is_undo {
          crew.undo(round, pausers[0], "pause")
        } else {
          crew.report(round, pausers[0], "pause")
        }

        expect reply.status() == 200 and reply.json_at("waits_for") == json.encode(copy others)
        expect stored_bytes() - before < 500
      }
    }
  })
}

// The last release that kept replies wrote these files. Ann reported E's retune with key a, and
// took it back with key b.
const with_replies = embed "../test/with_replies/"

test "a reply that an older release kept for a key isn't sent again" {
  scenarios.run(main, autostart: false, () => {
    for (name, bytes) in with_replies { write_file("data/{name}", bytes) }
    written_at = time.parse("2027-01-09T16:40:46Z") else panic("that's a time")
    move_clock(written_at - Clock.now())
    start([])

    round = "/bands/0664a5bbda1508719f0f439c0a4c16db/rounds/0664a5bbda1cd8e1801e80a889a3fe76"
    token = "Bearer [REDACTED]"
    ann = Person { id: "", client: as_user("ann").with_header("authorization", token) }
    expect_refusal(ann.keyed("a").report(round, "E", "retune"), 409, "superseded")
    expect_state(ann.keyed("b").undo(round, "E", "retune"), "old_channel")
    expect_state(ann.report(round, "E", "retune"), "done")
    expect_refusal(ann.keyed("b").undo(round, "E", "retune"), 409, "superseded")
  })
}

// ## Short memory

test "short memory refuses no report, undo or cancel, whatever its key and however busy its sender" {
  set_time_limit(2m)
  with_server(() => {
    (cast, round) = start_free_moves()
    cora = cast.cora
    open_round = Cast { ..cast, band: cora.register(valley_json(cora, cora)) }.open_round()
    for at in 0..each(0, 1_000) {
      expect cora.keyed("busy-{at}").offer(open_round, "ridge", at).status() == 200
    }

    (key, retune) = (each("none", "new", "remembered"), `{"did":"retune"}`)
    for at, (path, body, field, value) in [
      ("{round}/cutover/links/E", retune, "state", "done"),
      ("{round}/cutover/links/E", retune, "state", "done"),
      ("{round}/cutover/links/E/undo", retune, "state", "old_channel"),
      ("{round}/cutover/cancel", "", "status", "canceled"),
      ("{open_round}/cancel", "", "status", "canceled"),
    ] {
      sender = if key == "none" { cora.client } else { cora.keyed("key-{at}").client }
      if key == "remembered" { expect sender.post(path, body).status() == 200 }

      runtime.simulate_memory_shortage(true)
      reply = sender.post(path, body)
      expect reply.status() == 200 and reply.text_at(field) == value
      expect_refusal(cora.client.post("/bands", example_json(cast.ann)), 507, "memory")
      runtime.simulate_memory_shortage(false)

      kill()
      start([])
      expect ["{round}/cutover", open_round].any(it => cora.client.get(it).contains(reply.body))
    }
  })
}

// ## What a cutover needs

test "with nobody approved, no cutover starts, but one that's running goes on" {
  with_server(() => {
    (cast, round) = start_swap()
    Cast { cora, ann, bo, band } = cast
    start([nobody_approved])
    expect_refusal(cora.start_cutover(round), 403, "not_approved")
    expect_refusal(ann.start_cutover(round), 403, "not_coordinator")
    expect cora.start_cutover("{band}/rounds/unknown").status() == 404

    expect cora.cutover(round).status == "running"
    expect cora.report(round, "D", "shut_down").status() == 200
    expect bo.report(round, "B", "pause").status() == 200
    expect cora.cancel_cutover(round).status() == 200
  })
}

test "a cutover counts each of the band's links against the allowance, even those that don't move" {
  set_time_limit(2m)
  with_server(() => {
    cast = register_band((ann, _) => {
      band_json(List.filled_by(2_000, at => ann.link("L{at}", if at < 2 { 2 } else { 1 }, [1, 2])))
    })

    Cast { cora, band, .. } = cast
    round = cast.open_round(RoundTerms { kept: [1] })
    wait(until_closed)

    // The band takes 1.065 MB, and each round or cutover about 1 MB.
    has_room = each(true, false)
    for _ in 0..if has_room { 196 } else { 197 } {
      expect cora.cancel_round(cast.open_round()).status() == 200
    }

    if not has_room {
      expect_refusal(cora.start_cutover(round), 409, "too_much_stored")
      expect cora.client.get("{round}/cutover").status() == 404
      return
    }

    expect cora.start_cutover(round).int_at("links.size") == 2
    expect cora.report(round, "L0", "retune").status() == 200
    expect cora.undo(round, "L0", "retune").status() == 200
    expect cora.cancel_cutover(round).status() == 200
    start([])
    expect_refusal(cora.client.post("{band}/rounds", round_json()), 409, "too_much_stored")
  })
}

// ## Every route

// A customer is a band's coordinator along with its operators.
fn set_up_customer(name: Str) -> Customer {
  cast = register_band((ann, bo) => valley_json(ann, bo).replace("Valley", "{name}Valley"), name)
  Cast { cora, ann, band, .. } = cast

  // The coordinator gets a link too, so that each person has an offer to be shown. Harbor is
  // bought, and ridge has to swap with mill, so that the cutover needs each kind of report.
  (ridge, harbor) = ("{name}-ridge", "{name}-harbor")
  revised = json.encode(BandJson {
    name: "{name} valley",
    links: [
      cora.link(ridge, 1, [1, 2]),
      ann.link(harbor, 2, [2]),
      ann.link("mill", 2, [1, 2]),
      ann.link("dam", 3, [1, 3]),
    ],
    interference: [
      PairJson { between: [ridge, harbor], on: :neighboring },
      PairJson { between: [ridge, "mill"], on: :same },
      PairJson { between: [ridge, "dam"], on: :same },
    ],
  })

  expect cora.client.post("/bands", revised).status() == 201
  expect cast.revise(revised).status() == 200
  expect cora.cancel_round(cast.open_round()).status() == 200

  // The first of these rounds clears, and the second stays open.
  for is_last in [false, true] {
    round = cast.open_round()
    expect cora.offer(round, ridge, 500).status() == 200
    expect cora.client.delete("{round}/offers/{ridge}").status() == 204
    expect cora.offer(round, ridge, 400).status() == 200
    expect ann.offer(round, harbor, 300).status() == 200
    if is_last { break }

    wait(until_closed)
    expect cora.client.get(round).text_at("status") == "cleared"
    expect cora.start_cutover(round).status() == 201
    expect ann.report(round, harbor, "shut_down").status() == 200
    expect ann.report(round, "mill", "pause").status() == 200
    expect cora.report(round, ridge, "retune").status() == 200
    expect ann.report(round, "mill", "retune").status() == 200
    expect ann.undo(round, "mill", "retune").status() == 200
    expect cora.cancel_cutover(round).status() == 200
    expect cast.revise(revised).status() == 200
  }

  Customer { people: [cora.client, ann.client] }
}

test "each route keeps one band's parties away from another's" {
  set_time_limit(5m)

  // An operator may have links in several coordinators' bands, and gives each of them its id.
  access_test.run(with_server, set_up_customer, [
    :shared_input("POST /bands", "operator"),
    :shared_input("PUT /bands/:band", "operator"),
  ])
}

test "no sequence of requests breaks a rule, panics or gets a 500" (seed: request_search.Seed) {
  set_time_limit(5m)
  request_search.run(with_server, seed, set_up_customer)
}
