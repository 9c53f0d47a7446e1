// Starting and canceling a cutover.
import tasks
import server/scenarios { wait }
import ./set_up {
  Cast, at_version, band_json, clear_example, expect_refusal, expect_state, register_example,
  register_valley, round_json, sign_up, start_free_moves, start_swap, until_closed, valley_json,
  with_server,
}

with scenarios

// ## Starting

test "the coordinator starts a cleared round's one cutover, which shows who waits for whom" {
  with_server(() => {
    (cast, round) = clear_example()
    Cast { cora, ann, .. } = cast
    expect cora.client.get("{round}/cutover").status() == 404
    expect_refusal(ann.start_cutover(round), 403, "not_coordinator")
    expect cast.bo.start_cutover(round).status() == 404
    expect cora.start_cutover("{round}0").status() == 404

    started = cora.start_cutover(round)
    expected = `
      {"status":"running","links":[
      {"name":"ridge","operator":"ANN","old_channel":2,"channel":1,"must_pause":false,
      "state":"old_channel","next":"wait","waits_for":["mill"]},
      {"name":"mill","operator":"ANN","old_channel":1,"must_pause":false,
      "state":"old_channel","next":"shut_down","waits_for":[]}]}
      `
    expect started.status() == 201
    expect started.body == expected.replace("\n", "").replace("ANN", ann.id)
    expect cora.client.get("{round}/cutover").body == started.body
    expect_refusal(cora.start_cutover(round), 409, "cutover_exists")
  })
}

test "an operator is shown only its own links in a cutover, and not who's in their way" {
  with_server(() => {
    (cast, round) = start_swap()
    expect cast.ann.progress(round) == ["A old_channel wait", "C old_channel wait"]
    expect cast.bo.progress(round) == ["B old_channel wait", "D old_channel shut_down"]
    expect sign_up("dee").client.get("{round}/cutover").status() == 404
  })
}

test "a round that hasn't cleared has no cutover" {
  with_server(() => {
    cast = register_valley()
    canceled = cast.open_round()
    expect cast.cora.cancel_round(canceled).status() == 200
    failed = cast.open_round()
    wait(until_closed)
    for round in [canceled, failed, cast.open_round()] {
      expect_refusal(cast.cora.start_cutover(round), 409, "not_cleared")
      expect cast.cora.client.get("{round}/cutover").status() == 404
    }
  })
}

test "a cutover can't start during a later round, or once the band has changed" {
  with_server(() => {
    (cast, round) = clear_example()
    cora = cast.cora
    later = cast.open_round()
    expect_refusal(cora.start_cutover(round), 409, "round_running")
    expect cora.cancel_round(later).status() == 200
    if each(true, false) {
      expect cora.start_cutover(round).status() == 201
      return
    }

    cast.send_back()
    expect_refusal(cora.start_cutover(round), 409, "stale_band")
    _ = cast.open_round()
    expect_refusal(cora.start_cutover(round), 409, "round_running")
  })
}

test "a round that moves no link has a cutover that's done at once" {
  with_server(() => {
    (cast, _) = clear_example()
    round = cast.open_round()
    wait(until_closed)
    started = cast.cora.start_cutover(round)
    expect started.status() == 201 and started.body == `{"status":"done","links":[]}`

    cast.send_back()
    _ = cast.open_round()
    expect_refusal(cast.cora.start_cutover(round), 409, "cutover_exists")
  })
}

// ## Canceling

test "a cutover holds its band until it's canceled, and then outlasts a revision" {
  with_server(() => {
    (cast, round) = start_swap()
    Cast { cora, ann, bo, band } = cast
    expect_refusal(ann.cancel_cutover(round), 403, "not_coordinator")
    expect sign_up("dee").cancel_cutover(round).status() == 404
    expect cora.report(round, "D", "shut_down").status() == 200
    for version in [1, cast.version(), 99] {
      revision = at_version(version, valley_json(ann, ann))
      expect_refusal(cora.client.put(band, revision), 409, "cutover_running")
    }

    expect_refusal(cora.client.post("{band}/rounds", round_json()), 409, "cutover_running")

    canceled = cora.cancel_cutover(round)
    expect canceled.status() == 200 and canceled.text_at("status") == "canceled"
    expect cora.progress(round) == ["A old_channel", "B old_channel", "C old_channel", "D done"]
    expect cast.version() == 2

    for _ in 0..2 {
      expect cora.client.get("{round}/cutover").body == canceled.body
      expect bo.progress(round) == ["B old_channel", "D done"]
      expect_refusal(bo.report(round, "B", "pause"), 409, "out_of_turn")
      expect bo.report(round, "D", "shut_down").text_at("state") == "done"
      expect_refusal(cora.cancel_cutover(round), 409, "cutover_over")
      expect_refusal(cora.start_cutover(round), 409, "cutover_exists")
      expect cast.revise(valley_json(ann, ann)).status() == 200
    }
  })
}

test "a later round's cutover makes an earlier round stale, and can't be canceled once it's done" {
  with_server(() => {
    cast = register_example()
    cora = cast.cora
    earlier = cast.open_round()
    wait(until_closed)
    round = cast.example_round_with_offers()
    wait(until_closed)
    expect cora.start_cutover(round).status() == 201
    expect_refusal(cora.start_cutover(earlier), 409, "stale_band")
    expect cora.cancel_cutover(earlier).status() == 404

    expect cora.report(round, "mill", "shut_down").status() == 200
    expect cora.report(round, "ridge", "retune").status() == 200
    expect_refusal(cora.cancel_cutover(round), 409, "cutover_over")
    _ = cast.open_round()
  })
}

test "of a cutover, a revision and a round that are sent at once, only one goes ahead" {
  with_server(() => {
    (cast, round) = clear_example()
    Cast { cora, band, .. } = cast
    (revision, terms) = (cora.client.get(band).body, round_json())
    replies = simulate(only: [], () => tasks.map_index(3, at => match at {
      0 => cora.start_cutover(round)
      1 => cora.client.put(band, revision)
      else => cora.client.post("{band}/rounds", terms)
    }))

    // A round can follow a revision.
    expect replies.map(reply => reply.status()) is [201, 409, 409]
      | [409, 200, 201]
      | [409, 409, 201]
  })
}

test "a report that races with a cancel counts if it was accepted, and only then" {
  with_server(() => {
    (cast, round) = start_swap()
    replies = simulate(only: [], () => tasks.map_index(2, at => {
      if at == 0 {
        cast.bo.report(round, "D", "shut_down")
      } else {
        cast.cora.cancel_cutover(round)
      }
    }))

    expect cast.cora.client.get("{round}/cutover").body == replies[1].body
    ending = (replies[0].status(), replies[1].text_at("links.3.state"))
    expect ending == (200, "done") or ending == (409, "old_channel")
  })
}

// ## After a revision

test "an operator who's dropped from the band can still read its cutover, and repeat its report" {
  with_server(() => {
    (cast, round) = start_free_moves()
    Cast { ann, bo, band, .. } = cast
    expect_state(ann.report(round, "E", "retune"), "done")
    expect_state(bo.report(round, "F", "retune"), "done")
    expect cast.revise(band_json([ann.link("E", 1, [1, 3])])).status() == 200

    expect bo.progress(round) == ["F done"]
    expect_state(bo.report(round, "F", "retune"), "done")
    expect bo.client.get(band).status() == 404
    for path in ["{round}/cutover", "{round}/cutover/cancel", "{round}/cancel"] {
      expect bo.client.post(path, "").status() == 404
      expect_refusal(ann.client.post(path, ""), 403, "not_coordinator")
    }
  })
}
