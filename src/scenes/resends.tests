// Resending a request under an Idempotency-Key.
import random
import runtime
import tasks
import time
import server/scenarios { as_user, kill, move_clock, start, wait, write_file }
import ../main
import ./set_up {
  Cast, Person, example_json, expect_refusal, expect_state, register_free_moves, round_json,
  start_free_moves, start_two_pauses, until_closed, with_server,
}

with scenarios

test "a resent round or offer gets its first reply, and changes nothing" {
  with_server(() => {
    Cast { cora, ann, band, .. } = register_free_moves()
    terms = round_json()
    opened = cora.keyed("r").client.post("{band}/rounds", terms)
    resent = cora.keyed("r").client.post("{band}/rounds", terms)
    expect opened.status() == 201 and resent.status() == 201 and resent.body == opened.body
    expect cora.client.get("{band}/rounds").int_at("rounds.size") == 1

    round = "{band}/rounds/{opened.text_at("id")}"
    expect ann.keyed("a").offer(round, "E", 650).status() == 200
    expect ann.keyed("b").offer(round, "E", 700).status() == 200
    first = ann.keyed("a").offer(round, "E", 650)
    expect first.status() == 200 and first.int_at("price_cents") == 650
    expect_refusal(ann.keyed("a").offer(round, "E", 600), 409, "key_reused")
    expect ann.client.get("{round}/offers").body == `{"offers":[{"link":"E","price_cents":700}]}`
  })
}

test "a resent start of a cutover gets its first reply, even if that's out of date" {
  with_server(() => {
    cast = register_free_moves()
    Cast { cora, ann, .. } = cast
    round = cast.open_round()
    wait(until_closed)
    started = cora.keyed("s").start_cutover(round)
    expect started.status() == 201
    expect_state(ann.report(round, "E", "retune"), "done")

    resent = cora.keyed("s").start_cutover(round)
    expect resent.status() == 201 and resent.body == started.body
    expect resent.text_at("links.0.state") == "old_channel"
    expect ann.progress(round) == ["E done"]
    expect_refusal(cora.keyed("t").start_cutover(round), 409, "cutover_exists")
  })
}

test "a resent report or undo gets 200 only while what it asked for holds, even after the end" {
  with_server(() => {
    (cast, round) = start_free_moves()
    Cast { cora, ann, bo, .. } = cast
    (a, b, c) = (ann.keyed("a"), ann.keyed("b"), ann.keyed("c"))
    for _ in 0..2 { expect_state(a.report(round, "E", "retune"), "done") }
    for _ in 0..2 { expect_state(b.undo(round, "E", "retune"), "old_channel") }

    resent = a.report(round, "E", "retune")
    expect_refusal(resent, 409, "superseded")
    expect resent.contains("read the link") and resent.contains("use a new key")
    expect ann.progress(round) == ["E old_channel retune"]

    expect_state(c.report(round, "E", "retune"), "done")
    expect_refusal(b.undo(round, "E", "retune"), 409, "superseded")
    expect ann.progress(round) == ["E done"]
    expect_state(a.report(round, "E", "retune"), "done")
    expect_refusal(a.undo(round, "E", "retune"), 409, "key_reused")

    kill()
    start([])
    expect_state(bo.report(round, "F", "retune"), "done")
    expect cora.cutover(round).status == "done"
    expect_state(c.report(round, "E", "retune"), "done")
    expect_refusal(b.undo(round, "E", "retune"), 409, "superseded")
    expect_refusal(ann.keyed("d").undo(round, "E", "retune"), 409, "cutover_over")
  })
}

test "a resent pause shows its link's present step" {
  with_server(() => {
    (cast, round) = start_two_pauses()
    (ann, p) = (cast.ann, cast.ann.keyed("p"))
    first = p.report(round, "B", "pause")
    expect_state(first, "paused")
    expect first.text_at("next") == "wait"

    expect_state(ann.report(round, "C", "pause"), "paused")
    expect_state(ann.report(round, "A", "retune"), "done")
    freed = p.report(round, "B", "pause")
    expect_state(freed, "paused")
    expect freed.text_at("next") == "retune" and not freed.contains("waits_for")

    expect_state(ann.report(round, "B", "retune"), "done")
    retuned = p.report(round, "B", "pause")
    expect_state(retuned, "done")
    expect not retuned.contains("next")
  })
}

test "a key that was used on another route can't be used for a report, nor the other way round" {
  with_server(() => {
    (cast, round) = start_free_moves()
    cora = cast.cora
    expect cora.keyed("a").client.post("/bands", example_json(cast.ann)).status() == 201
    expect_refusal(cora.keyed("a").report(round, "E", "retune"), 409, "key_reused")

    expect_state(cora.keyed("b").report(round, "E", "retune"), "done")
    expect_refusal(cora.keyed("b").cancel_cutover(round), 409, "key_reused")
    expect_refusal(cora.keyed("b").report(round, "E", "pause"), 409, "key_reused")
  })
}

test "whatever fails as a report is resent at once and taken back, it's accepted at most once" {
  with_server(() => {
    (cast, round) = start_free_moves()
    crew = cast.ann.keyed("a")
    replies = simulate(() => tasks.map_index(3, at => {
      if at == 1 { cast.cora.undo(round, "E", "retune") } else { crew.report(round, "E", "retune") }
    }))

    for reply in [replies[0], replies[2]] {
      if reply.end is :status(200) { expect_state(reply, "done") }
      if reply.end is :status(409) { expect_refusal(reply, 409, "superseded") }
    }

    // Only an undo that may have been saved can supersede the report.
    if replies[1].end is :status(409) {
      expect replies[0].end is not :status(409) and replies[2].end is not :status(409)
    }

    if replies[1].end is :status(200) {
      expect_refusal(crew.report(round, "E", "retune"), 409, "superseded")
      expect cast.ann.progress(round) == ["E old_channel retune"]
    }
  })
}

test "a key lasts for a day" {
  with_server(() => {
    (cast, round) = start_free_moves()
    crew = cast.ann.keyed("a")
    expect_state(crew.report(round, "E", "retune"), "done")
    expect_state(cast.ann.undo(round, "E", "retune"), "old_channel")
    wait(23h + 59m)
    expect_refusal(crew.report(round, "E", "retune"), 409, "superseded")
    wait(2m)
    expect_state(crew.report(round, "E", "retune"), "done")
  })
}

// A report or an undo, from the person at this position in `Crews.people`.
data Sent { by: Size, link: Text, did: Text, is_undo: Bool }

// What the replies so far have told a cutover's crews: each link's accepted reports, and the
// request that each person's key was used for.
data Crews {
  people: List<Person>,
  round: Text,
  accepted: Set<(Text, Text)> = Set(),
  keys: Map<(Size, Text), Sent> = Map(),
  is_memory_short: Bool = false,
}

// It's usually a link's next step, or the undo of an accepted report.
fn Crews.draw(self, edit rng: random.Rng) -> Sent {
  by = rng.below(@people.size)
  if rng.chance(0.35) and rng.choice(@accepted.keys()) is some((link, did)) {
    return Sent { by, link, did, is_undo: rng.chance(0.8) }
  }

  link = rng.choice(@people[0].cutover(@round).links) else panic("a cutover has links")
  did = if link.next is some(next) and next != "wait" { next } else { "retune" }
  Sent { by, link: link.name, did, is_undo: rng.chance(0.1) }
}

// Sends the request, and checks its reply against the cutover as it's then shown.
fn Crews.send(edit self, sent: Sent, key: Str?) {
  reader = @people[sent.by]
  sender = if key is some(text) { reader.keyed(text) } else { reader }
  before = reader.client.get("{@round}/cutover").body
  reply = if sent.is_undo {
    sender.undo(@round, sent.link, sent.did)
  } else {
    sender.report(@round, sent.link, sent.did)
  }

  after = reader.client.get("{@round}/cutover").body
  if reply.status() == 200 {
    expect reply.text_at("name") == sent.link and after.contains(reply.body)
  }

  step = (copy sent.link, copy sent.did)
  if key is some(text) and @keys.get((sent.by, text)) is some(first) {
    expect after == before
    if first != sent {
      expect_refusal(reply, 409, "key_reused")
    } else if @accepted.has(step) == sent.is_undo {
      expect_refusal(reply, 409, "superseded")
    } else {
      expect reply.status() == 200
    }
  } else if reply.status() == 200 {
    if sent.is_undo { expect @accepted.swap_remove(step) } else { @accepted.add(step) }
    if key is some(text) and not @is_memory_short { @keys[(sent.by, text)] = sent }
  } else {
    expect reply.status() == 409 and after == before
    expect reply.text_at("error") is "out_of_turn" | "cannot_undo" | "cutover_over"
  }
}

test "in any series of requests, a 200 shows the link as it is, and a resend changes nothing" (
  seed: u32,
) {
  set_time_limit(2m)
  with_server(() => {
    (cast, round) = start_two_pauses(bought: ["E"])
    var crews = Crews { people: [cast.cora, cast.ann], round }, rng = random.new(seed)
    for at in 0..60 {
      if rng.chance(0.4) and rng.choice(crews.keys.entry_list()) is some(used) {
        crews.send(used.value, used.key.1)
      } else {
        // A key that may not be remembered is never sent again.
        key = if crews.is_memory_short { "once-{at}" } else { "key-{rng.below(60)}" }
        crews.send(crews.draw(edit rng), if rng.chance(0.8) { key } else { none })
      }

      if rng.chance(0.1) {
        crews.is_memory_short = not crews.is_memory_short
        runtime.simulate_memory_shortage(crews.is_memory_short)
      }

      if rng.chance(0.01) { _ = cast.cora.cancel_cutover(round) }
      if rng.chance(0.02) {
        kill()
        start([])
      }
    }
  })
}

// The last release that kept replies wrote these files. Ann reported E's retune with key a, and
// took it back with key b.
const with_replies = embed "../../test/with_replies/"

test "a reply that an older release kept for a key isn't sent again" {
  scenarios.run(main.main, autostart: false, () => {
    for (name, bytes) in with_replies { write_file("data/{name}", bytes) }
    written_at = time.parse("2027-01-09T16:40:46Z") else panic("that's a time")
    move_clock(written_at - Clock.now())
    start([])

    round = "/bands/0664a5bbda1508719f0f439c0a4c16db/rounds/0664a5bbda1cd8e1801e80a889a3fe76"
    token = "Bearer [REDACTED]"
    ann = Person { id: "", client: as_user("ann").with_header("authorization", token) }
    expect_refusal(ann.keyed("a").report(round, "E", "retune"), 409, "superseded")
    expect_state(ann.keyed("b").undo(round, "E", "retune"), "old_channel")
    expect_state(ann.report(round, "E", "retune"), "done")
    expect_refusal(ann.keyed("b").undo(round, "E", "retune"), 409, "superseded")
  })
}
