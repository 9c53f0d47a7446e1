// Reporting a link's step in a cutover.
import json
import tasks
import server/scenarios { kill, start }
import ./set_up {
  BandJson, Cast, PairJson, band_json, clear_example, expect_bad_field, expect_refusal, on_same,
  register_band, sign_up, start_swap, with_server,
}

with scenarios

test "README.md's cutover runs from start to end, and leaves the band and the result alone" {
  with_server(() => {
    (cast, round) = clear_example()
    Cast { cora, ann, band, .. } = cast
    (band_before, result) = (cora.client.get(band).body, cora.client.get(round).body)
    expect ann.report(round, "mill", "shut_down").status() == 404
    expect cora.start_cutover(round).status() == 201

    expect_refusal(ann.report(round, "ridge", "retune"), 409, "out_of_turn")
    for word in ["wait", "done", "Retune", ""] {
      expect_bad_field(ann.report(round, "ridge", word), "did")
    }

    expected = `{"name":"mill","operator":"ANN","old_channel":1,"must_pause":false,"state":"done"}`
    shut_down = ann.report(round, "mill", "shut_down")
    expect shut_down.status() == 200 and shut_down.body == expected.replace("ANN", ann.id)
    expect cora.cutover(round).status == "running" and cast.version() == 2

    for _ in 0..2 {
      retuned = ann.report(round, "ridge", "retune")
      expect retuned.status() == 200 and retuned.text_at("state") == "done"
      expect cora.cutover(round).status == "done"
    }

    for (link, did) in [("ridge", "pause"), ("ridge", "shut_down"), ("mill", "retune")] {
      expect_refusal(ann.report(round, link, did), 409, "out_of_turn")
    }

    expect cora.client.get(band).body == band_before and cora.client.get(round).body == result
    cast.send_back()
  })
}

test "a link pauses only once that clears another's way, and a restart loses no report" {
  with_server(() => {
    (cast, round) = start_swap()
    Cast { cora, ann, bo, .. } = cast
    expect cora.client.get(round).int_at("total_cents") == 1_000
    expect cora.cutover(round).links.map(link => link.channel) == [some(2), some(1), some(1), none]
    expect cora.pausers(round) == ["B"]
    expect cora.progress(round) == [
      "A old_channel wait [B D]",
      "B old_channel wait [A]",
      "C old_channel wait [A]",
      "D old_channel shut_down []",
    ]

    expect_refusal(bo.report(round, "B", "pause"), 409, "out_of_turn")
    expect bo.report(round, "D", "shut_down").status() == 200
    expect bo.progress(round) == ["B old_channel pause", "D done"]
    paused = bo.report(round, "B", "pause")
    expect paused.text_at("next") == "wait" and not paused.contains("waits_for")
    expect cora.report(round, "B", "pause").json_at("waits_for") == `["A"]`

    kill()
    start([])
    expect cora.progress(round)
      == ["A old_channel retune []", "B paused wait [A]", "C old_channel wait [A]", "D done"]
    expect ann.report(round, "A", "retune").status() == 200
    expect cora.progress(round)
      == ["A done", "B paused retune []", "C old_channel retune []", "D done"]

    for link in each(["B", "C"], ["C", "B"]) {
      expect cora.cutover(round).status == "running"
      expect cora.report(round, link, "retune").status() == 200
    }

    expect bo.report(round, "B", "pause").text_at("state") == "done"
    expect cora.cutover(round).status == "done"
  })
}

test "a report for another's link gets the same 404 as one for no link" {
  with_server(() => {
    (cast, round) = start_swap()
    unknown = cast.ann.report(round, "Z", "shut_down")
    expect unknown.status() == 404
    for _ in 0..2 {
      for person in [cast.ann, cast.bo] {
        reply = person.report(round, if person.id == cast.ann.id { "D" } else { "A" }, "shut_down")
        expect reply.status() == 404 and reply.body == unknown.body
      }

      expect cast.cora.report(round, "D", "shut_down").status() == 200
    }

    expect sign_up("dee").report(round, "D", "shut_down").status() == 404
  })
}

test "a pair that's listed again as neighboring makes its links wait, and an unmoved link has no part" {
  with_server(() => {
    var pairs = on_same(["EF"])
    is_listed_again = each(false, true)
    if is_listed_again {
      pairs.push(PairJson { between: ["F", "E"], on: :neighboring })
    }

    cast = register_band((ann, _) => {
      band_json([ann.link("E", 5, [2, 5]), ann.link("F", 3, [3, 4]), ann.link("G", 2, [2])], pairs)
    })

    Cast { cora, ann, .. } = cast
    round = cast.set_up_cutover(kept: [2, 4])

    expect json.decode<BandJson>(cora.client.get(cast.band).body).interference == pairs
    expect cora.cutover(round).links.map(link => link.channel) == [some(2), some(4)]
    expect cora.progress(round)
      == if is_listed_again {
        ["E old_channel wait [F]", "F old_channel pause [E]"]
      } else {
        ["E old_channel retune []", "F old_channel retune []"]
      }

    for person in [cora, ann] { expect person.report(round, "G", "retune").status() == 404 }
  })
}

test "a ring of three is only accepted in one order" {
  with_server(() => {
    cast = register_band((ann, _) => {
      links = [
        ann.link("P", 1, [1, 2]),
        ann.link("Q", 2, [2, 3]),
        ann.link("R", 3, [1, 3]),
        ann.link("S", 4, [1, 4]),
      ]

      band_json(links, on_same(["PQ", "PR", "QR", "PS"]))
    })

    Cast { cora, ann, .. } = cast
    round = cast.set_up_cutover(kept: [1, 2, 3])
    expect cora.cutover(round).links.filter_map(link => link.channel) == [2, 3, 1, 1]
    expect cora.pausers(round) == ["R"]

    (fourth, fifth) = each(("R", "S"), ("S", "R"))
    steps = [
      ("R", "pause"),
      ("Q", "retune"),
      ("P", "retune"),
      (fourth, "retune"),
      (fifth, "retune"),
    ]
    for at, (due_link, due) in steps {
      in_turn = if at < 3 { steps[..=at] } else { steps[..] }
      for link in ["P", "Q", "R", "S"] {
        for did in ["shut_down", "retune", "pause"] {
          if in_turn.has((link, did)) { continue }
          expect_refusal(ann.report(round, link, did), 409, "out_of_turn")
        }
      }

      expect ann.report(round, due_link, due).status() == 200
    }

    expect cora.cutover(round).status == "done"
  })
}

test "whatever fails as crews report at once, each acknowledged report is kept, and in its turn" {
  with_server(() => {
    (cast, round) = start_swap()
    Cast { cora, ann, bo, .. } = cast
    expect bo.report(round, "D", "shut_down").status() == 200
    sent = [(bo, "B", "pause"), (ann, "A", "retune"), (ann, "C", "retune"), (cora, "B", "pause")]
    replies =
      simulate(() => tasks.map(sent, ((person, link, did)) => person.report(round, link, did)))

    moved =
      cora.cutover(round).links.filter(it => it.state != "old_channel").map(it => copy it.name)
    for at, (_, link, _) in sent {
      if replies[at].end is :status(200) { expect moved.has(link) }
    }

    expect ["D", "BD", "ABD", "ABCD"].has(moved.join(""))
  })
}
