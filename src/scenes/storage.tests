// The limits on what an account stores, and what happens when memory or the disk is short.
import json
import random
import runtime
import server/scenarios { kill, set_disk_fault, start, stored_rows, wait }
import ./set_up {
  Cast, PairJson, RoundTerms, band_json, example_json, expect_refusal, expect_state, register_band,
  register_valley, round_json, sign_up, start_free_moves, until_closed, valley_json, with_server,
}

with scenarios

test "a coordinator has at most 100 bands, even after a restart" {
  with_server(() => {
    cora = sign_up("cora")
    band = valley_json(cora, cora)
    for _ in 0..100 { expect cora.client.post("/bands", band).status() == 201 }
    kill()
    start([])
    expect_refusal(cora.client.post("/bands", band), 409, "too_many_bands")
  })
}

test "a band has at most 1,000 rounds" {
  set_time_limit(2m)
  with_server(() => {
    cast = register_valley()
    for _ in 0..1_000 { _ = cast.cora.cancel_round(cast.open_round()) }
    expect_refusal(
      cast.cora.client.post("{cast.band}/rounds", round_json()),
      409,
      "too_many_rounds",
    )
  })
}

test "a round that would take an account past its allowance isn't saved, even after a restart" {
  set_time_limit(2m)
  with_server(() => {
    cast =
      register_band((ann, _) => band_json(List.filled_by(2_000, at => ann.link("L{at}", 1, [1]))))
    Cast { cora, ann, bo, band } = cast
    for _ in 0..198 { _ = cora.cancel_round(cast.open_round()) }
    kill()
    start([])

    expect_refusal(cora.client.post("{band}/rounds", round_json()), 409, "too_much_stored")
    expect cora.client.get("{band}/rounds?limit=200").int_at("rounds.size") == 198

    // A small band's round still fits.
    expect cast.revise(valley_json(ann, bo)).status() == 200
    _ = cast.open_round()
  })
}

test "a report that a full disk refuses isn't saved, and can be sent again under its key" {
  with_server(() => {
    (cast, round) = start_free_moves()
    crew = cast.ann.keyed("a")
    set_disk_fault(:full)
    expect_refusal(crew.report(round, "E", "retune"), 507, "full")
    set_disk_fault(:ok)
    expect cast.ann.progress(round) == ["E old_channel retune"]
    expect_state(crew.report(round, "E", "retune"), "done")
  })
}

fn stored_bytes() -> Int { stored_rows().sum(row => row.key.size + row.value.size) }

test "under 500 bytes are kept for a report or an undo, whatever its band, names and key" (
  seed: u32,
) {
  set_time_limit(2m)
  with_server(() => {
    var rng = random.new(seed)

    // Two links must pause, and each of them waits for all the others.
    (width, count) = (rng.between(3, 64), rng.between(1, 100))
    names = List.filled_by(count + 2, at => at.zero_pad(width))
    (others, pausers) = (names[..count], names[count..])
    cast = register_band((ann, _) => {
      links = others.map(it => ann.link(it, 3, [3, 5])) + pausers.map(it => ann.link(it, 4, [2, 4]))
      pairs = pausers.flat_map(pauser => {
        others.map(other => PairJson { between: [pauser, other], on: :neighboring })
      })

      band_json(links, pairs)
    })

    round = cast.set_up_cutover(kept: [2, 5])
    for at, is_undo in [false, false, true] {
      (crew, before) = (cast.cora.keyed(at.zero_pad(rng.between(1, 2_000))), stored_bytes())
      for _ in 0..2 {
        reply = if is_undo {
          crew.undo(round, pausers[0], "pause")
        } else {
          crew.report(round, pausers[0], "pause")
        }

        expect reply.status() == 200 and reply.json_at("waits_for") == json.encode(copy others)
        expect stored_bytes() - before < 500
      }
    }
  })
}

test "short memory refuses no report, undo or cancel, whatever its key and however busy its sender" {
  set_time_limit(2m)
  with_server(() => {
    (cast, round) = start_free_moves()
    cora = cast.cora
    open_round = Cast { ..cast, band: cora.register(valley_json(cora, cora)) }.open_round()
    for at in 0..each(0, 1_000) {
      expect cora.keyed("busy-{at}").offer(open_round, "ridge", at).status() == 200
    }

    (key, retune) = (each("none", "new", "remembered"), `{"did":"retune"}`)
    for at, (path, body, field, value) in [
      ("{round}/cutover/links/E", retune, "state", "done"),
      ("{round}/cutover/links/E", retune, "state", "done"),
      ("{round}/cutover/links/E/undo", retune, "state", "old_channel"),
      ("{round}/cutover/cancel", "", "status", "canceled"),
      ("{open_round}/cancel", "", "status", "canceled"),
    ] {
      sender = if key == "none" { cora.client } else { cora.keyed("key-{at}").client }
      if key == "remembered" { expect sender.post(path, body).status() == 200 }

      runtime.simulate_memory_shortage(true)
      reply = sender.post(path, body)
      expect reply.status() == 200 and reply.text_at(field) == value
      expect_refusal(cora.client.post("/bands", example_json(cast.ann)), 507, "memory")
      runtime.simulate_memory_shortage(false)

      kill()
      start([])
      expect ["{round}/cutover", open_round].any(it => cora.client.get(it).contains(reply.body))
    }
  })
}

test "a cutover counts each of the band's links against the allowance, even those that don't move" {
  set_time_limit(2m)
  with_server(() => {
    cast = register_band((ann, _) => {
      band_json(List.filled_by(2_000, at => ann.link("L{at}", if at < 2 { 2 } else { 1 }, [1, 2])))
    })

    Cast { cora, band, .. } = cast
    round = cast.open_round(RoundTerms { kept: [1] })
    wait(until_closed)

    // The band takes 1.065 MB, and each round or cutover about 1 MB.
    has_room = each(true, false)
    for _ in 0..if has_room { 196 } else { 197 } {
      expect cora.cancel_round(cast.open_round()).status() == 200
    }

    if not has_room {
      expect_refusal(cora.start_cutover(round), 409, "too_much_stored")
      expect cora.client.get("{round}/cutover").status() == 404
      return
    }

    expect cora.start_cutover(round).int_at("links.size") == 2
    expect cora.report(round, "L0", "retune").status() == 200
    expect cora.undo(round, "L0", "retune").status() == 200
    expect cora.cancel_cutover(round).status() == 200
    start([])
    expect_refusal(cora.client.post("{band}/rounds", round_json()), 409, "too_much_stored")
  })
}
