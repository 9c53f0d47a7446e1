// Taking a report back.
import tasks
import server/scenarios { anonymous, kill, start }
import ./set_up {
  Cast, PairJson, band_json, example_json, expect_bad_field, expect_refusal, nobody_approved,
  register_band, sign_up, start_free_moves, start_swap, start_two_pauses, with_server,
}

with scenarios

test "a link's latest report can be taken back once, and is then judged afresh" {
  with_server(() => {
    (cast, round) = start_free_moves()
    Cast { cora, ann, bo, band } = cast
    (band_before, result) = (cora.client.get(band).body, cora.client.get(round).body)
    expect cast.version() == 2
    expect_refusal(ann.undo(round, "E", "retune"), 409, "cannot_undo")
    expect ann.report(round, "E", "retune").text_at("state") == "done"
    expect_refusal(ann.undo(round, "E", "shut_down"), 409, "cannot_undo")

    expected = `
      {"name":"E","operator":"ANN","old_channel":3,"channel":1,"must_pause":false,
      "state":"old_channel","next":"retune"}
      `
    undone = ann.undo(round, "E", "retune")
    expect undone.status() == 200
    expect undone.body == expected.replace("\n", "").replace("ANN", ann.id)
    expect cora.client.get(band).body == band_before and cora.client.get(round).body == result
    expect_refusal(ann.undo(round, "E", "retune"), 409, "cannot_undo")

    expect ann.report(round, "E", "retune").text_at("state") == "done"
    expect bo.report(round, "F", "retune").status() == 200
    expect_refusal(bo.undo(round, "F", "retune"), 409, "cutover_over")
    expect cora.cutover(round).status == "done" and cast.version() == 2
  })
}

test "a report is taken back by its link's operator or the coordinator, whoever sent it" {
  with_server(() => {
    (cast, round) = start_free_moves()
    Cast { cora, ann, bo, .. } = cast
    expect cora.report(round, "E", "retune").status() == 200

    unknown = bo.undo(round, "Z", "retune")
    expect unknown.status() == 404 and bo.undo(round, "E", "retune").body == unknown.body
    for person in [bo, sign_up("dee")] { expect person.undo(round, "E", "retune").status() == 404 }
    expect anonymous().post("{round}/cutover/links/E/undo", `{"did":"retune"}`).status() == 401
    expect ann.undo(round, "G", "retune").status() == 404
    for link in ["E", "Z"] { expect_bad_field(ann.undo(round, link, "wait"), "did") }
    expect ann.undo(round, "E", "retune").status() == 200

    expect ann.report(round, "E", "retune").status() == 200
    start([nobody_approved])
    undone = cora.undo(round, "E", "retune")
    expect undone.status() == 200 and undone.json_at("waits_for") == "[]"
  })
}

test "nothing is taken back once a cutover is canceled, even after a revision" {
  with_server(() => {
    (cast, round) = start_free_moves()
    Cast { cora, ann, bo, .. } = cast
    expect ann.report(round, "E", "retune").status() == 200
    expect cora.cancel_cutover(round).status() == 200
    for _ in 0..2 {
      expect_refusal(ann.undo(round, "E", "retune"), 409, "cutover_over")
      expect_refusal(bo.undo(round, "F", "retune"), 409, "cutover_over")
      expect bo.undo(round, "E", "retune").status() == 404
      expect cora.progress(round) == ["E done", "F old_channel"]
      expect cast.revise(example_json(cast.ann)).status() == 200
    }
  })
}

// Ann's ridge waits for Bo's M and N, which are both bought.
fn start_two_purchases() -> (Cast, Text) {
  cast = register_band((ann, bo) => {
    links = [ann.link("ridge", 2, [1, 2]), bo.link("M", 1, [1]), bo.link("N", 1, [1])]
    band_json(links, ["M", "N"].map(name => PairJson { between: ["ridge", name], on: :same }))
  })

  round = cast.set_up_cutover(kept: [1], for_sale: [(cast.bo, "M"), (cast.bo, "N")])
  (cast, round)
}

test "a link whose shutdown is taken back is in the way again, and is still bought" {
  with_server(() => {
    (cast, round) = start_two_purchases()
    Cast { cora, bo, .. } = cast
    result = cora.client.get(round)
    for at in [1, 2] { expect result.int_at("links.{at}.payment_cents") == 1_000 }
    expect bo.report(round, "M", "shut_down").status() == 200
    expect cora.progress(round)[0] == "ridge old_channel wait [N]"

    undone = bo.undo(round, "M", "shut_down")
    expect undone.status() == 200
    expect undone.text_at("state") == "old_channel" and undone.text_at("next") == "shut_down"
    expect cora.progress(round)[0] == "ridge old_channel wait [M N]"
    expect cora.client.get(round).body == result.body
  })
}

test "a pause can be taken back, and so can the retune after it, even through a restart" {
  with_server(() => {
    (cast, round) = start_two_pauses()
    Cast { cora, ann, .. } = cast
    expect cora.cutover(round).links.filter_map(link => link.channel) == [2, 1, 1, 1]
    expect cora.pausers(round) == ["B", "C"]
    expect ann.report(round, "B", "pause").status() == 200
    expect cora.progress(round)[0] == "A old_channel wait [C]"

    unpaused = ann.undo(round, "B", "pause")
    expect unpaused.status() == 200 and unpaused.json_at("must_pause") == "true"
    expect unpaused.text_at("state") == "old_channel" and unpaused.text_at("next") == "pause"
    expect cora.progress(round)[0] == "A old_channel wait [B C]"
    expect ann.report(round, "B", "pause").text_at("state") == "paused"

    for (link, did) in [("C", "pause"), ("A", "retune"), ("B", "retune")] {
      expect ann.report(round, link, did).status() == 200
    }

    expect_refusal(ann.undo(round, "B", "pause"), 409, "cannot_undo")
    undone = ann.undo(round, "B", "retune")
    expect undone.status() == 200
    expect undone.text_at("state") == "paused" and undone.text_at("next") == "retune"

    shown = cora.client.get("{round}/cutover").body
    kill()
    start([])
    expect cora.client.get("{round}/cutover").body == shown
    expect_refusal(ann.undo(round, "B", "retune"), 409, "cannot_undo")
    expect_refusal(ann.undo(round, "B", "pause"), 409, "cannot_undo")  // A has taken its channel.
    expect ann.report(round, "B", "pause").status() == 200
    expect cora.client.get("{round}/cutover").body == shown

    for link in ["B", "C", "D"] { expect ann.report(round, link, "retune").status() == 200 }
    expect cora.cutover(round).status == "done"
  })
}

test "a report that another link relies on stands, and the refusal doesn't name that link" {
  with_server(() => {
    (cast, round) = start_swap()
    Cast { cora, ann, bo, .. } = cast

    // In turn, D's shutdown is relied on by B's step, by A's step, and by A's retune.
    for (link, did) in [("D", "shut_down"), ("B", "pause"), ("A", "retune")] {
      expect cora.report(round, link, did).status() == 200
      shown = cora.client.get("{round}/cutover").body
      for person in [bo, cora] {
        refused = person.undo(round, "D", "shut_down")
        expect_refusal(refused, 409, "cannot_undo")
        expect refused.text_at("message") == "another link relies on that report"
        expect not refused.contains(ann.id)
      }

      expect_refusal(cora.undo(round, link, did), 409, "cannot_undo")
      expect cora.client.get("{round}/cutover").body == shown
    }
  })
}

test "of an undo and a report that would rely on what it takes back, one is seen to be first" {
  with_server(() => {
    (cast, round) = start_two_purchases()
    Cast { cora, ann, bo, .. } = cast
    expect bo.report(round, "M", "shut_down").status() == 200
    replies = simulate(only: [], () => tasks.map_index(4, at => match at {
      0 => bo.report(round, "N", "shut_down")
      1 => ann.report(round, "ridge", "retune")
      2 => bo.undo(round, "M", "shut_down")
      else => cora.undo(round, "M", "shut_down")
    }))

    states = cora.cutover(round).links.map(link => copy link.state).join(" ")
    expect states == match replies.map(reply => reply.status()) {
      [200, 409, 200, 409] | [200, 409, 409, 200] => "old_channel old_channel done"
      [200, 409, 409, 409] => "old_channel done done"
      [200, 200, 409, 409] => "done done done"
      else => panic("no order of the requests gives those replies")
    }
  })
}

test "whatever fails as an undo is sent twice at once, its link goes back no more than one step" {
  with_server(() => {
    (cast, round) = start_two_pauses()
    Cast { cora, ann, .. } = cast
    for (link, did) in [("B", "pause"), ("C", "pause"), ("A", "retune"), ("B", "retune")] {
      expect ann.report(round, link, did).status() == 200
    }

    replies = simulate(() => tasks.map([ann, cora], person => person.undo(round, "B", "retune")))
    acknowledged = replies.count(reply => reply.end is :status(200))
    states = cora.cutover(round).links.map(link => copy link.state).join(" ")
    expect (acknowledged, states[..]) is (0 | 1, "done paused paused old_channel")
      | (0, "done done paused old_channel")
  })
}
