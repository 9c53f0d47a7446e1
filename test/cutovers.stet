// Runs the largest cutovers that the limits allow through the built server.
//
// It runs in an empty folder, with the program's path in PROGRAM and its address in URL.
import exec
import json { Json }
import settings
import tasks
import web

data Login is Json { name: Text, password: Text }
data Joined is Json { id: Text, token: Text }
data Created is Json { id: Text }

data Link is Json { name: Text, operator: Text, channel: Int, usable_channels: List<Int> }
data Conflict is Json { between: List<Text>, on: Text = "same" }
data Band is Json { name: Text, links: List<Link>, interference: List<Conflict> }

data Terms is Json {
  keep_channels: List<Int>,
  opening_offer_cents: Int = 1_000,
  step_cents: Int = 100,
  budget_cents: Int = 1_000,
  closes_at: Moment,
}

data Round is Json { status: Text }
data Progress is Json { name: Text, must_pause: Bool, next: Text?, waits_for: List<Text> = [] }
data Cutover is Json { status: Text, links: List<Progress> }

fn ensure(holds: Bool, what: Literal) {
  if holds { return }
  Log.line("expected that {what}")
  panic("a check failed")
}

// Starts the server, and waits until it says that it's ready.
fn start() -> exec.Child {
  program = settings.program("PROGRAM") else panic("PROGRAM isn't set")
  options = exec.Start { output: :pipe, error: :discard, overrides: exec.any_environment() }
  :started(server) = exec.start(program, options) else panic("the server didn't start")
  ensure(Exec.stream(server, :output)?.next() is not none, "the server started")
  server
}

fn link_name(at: Int) -> Text { at.zero_pad(64) }

fn pair(first: Int, second: Int) -> Conflict {
  Conflict { between: [link_name(first), link_name(second)] }
}

// Cora coordinates every band, and operates every link.
data Cora { id: Text, api: web.Client }

// The link starts on the first of its usable channels.
fn Cora.link(self, at: Int, usable_channels: [Int]) -> Link {
  Link { name: link_name(at), operator: @id, channel: usable_channels[0], usable_channels }
}

data Ids { band: Text, round: Text }

// Clears a round in a new band, and starts its cutover.
fn Cora.start_cutover(self, links: [Link], interference: [Conflict], kept: [Int]) -> Ids {
  band =
    @api.post_json<Created>("/bands", json.encode(Band { name: "Large", links, interference })).id
  terms = Terms { keep_channels: kept, closes_at: Clock.now() + 5s }
  round = @api.post_json<Created>("/bands/{band}/rounds", json.encode(terms)).id
  deadline = Clock.now() + 10m
  while @api.get_json<Round>("/bands/{band}/rounds/{round}").status is "open" | "closing" {
    ensure(Clock.now() < deadline, "the round closed in time")
    _ = Timer.sleep(100ms)
  }

  started = @api.post_json<Cutover>("/bands/{band}/rounds/{round}/cutover", `{}`)
  ensure(started.status == "running", "the cutover started")
  Ids { band, round }
}

fn Cora.cutover(self, ids: Ids) -> Cutover {
  @api.get_json<Cutover>("/bands/{ids.band}/rounds/{ids.round}/cutover")
}

// Checks that just these links have something to do, and that it's this. Then they all do it at
// once.
fn Cora.report_all(self, ids: Ids, did: Str, links: [Int]) {
  due = @cutover(ids).links.filter(link => link.next is some(next) and next != "wait")
  ensure(due.map(link => copy link.name) == links.map(link_name), "the right links are due")
  ensure(due.all(link => link.next == did), "they have the right step")
  _ = tasks.map(due, max_tasks: 8, link => {
    body = json.object().put("did", did).finish()
    @api.post_json<Progress>(
      "/bands/{ids.band}/rounds/{ids.round}/cutover/links/{link.name}",
      body,
    ).must_pause
  })
}

// Returns the reply's status.
fn Cora.send(self, ids: Ids, link: Int, did: Str, is_undo: Bool) -> Int? {
  report: Url = "/bands/{ids.band}/rounds/{ids.round}/cutover/links/{link_name(link)}"
  request = web.Request { method: "POST", body: :json(json.object().put("did", did).finish()) }
  @api.send(if is_undo { "{report}/undo" } else { report }, request).status()
}

// Like `report_all`, but the first link's report is also taken back before the others come, which
// works, and after, when it's relied on.
fn Cora.report_all_with_undos(self, ids: Ids, did: Str, links: [Int]) {
  ensure(@send(ids, links[0], did, is_undo: false) == 200, "the first report is accepted")
  ensure(@send(ids, links[0], did, is_undo: true) == 200, "it's taken back")
  @report_all(ids, did, links)
  ensure(@send(ids, links[0], did, is_undo: true) == 409, "a report that's relied on stands")
}

fn every_other(from: Int, count: Size) -> List<Int> { List.filled_by(count, at => from + 2 * at) }

// The last link loses its channel, so each link of a chain has to swap with its neighbors.
fn longest_chain(cora: Cora) {
  links = List.filled_by(1_999, at => cora.link(at, if at % 2 == 0 { [1, 2] } else { [2, 1] }))
  pairs = List.filled_by(1_998, at => pair(at, at + 1))
  ids = cora.start_cutover(links + [cora.link(1_999, [3, 1])], pairs + [pair(1_999, 0)], [1, 2])

  shown = cora.cutover(ids).links
  ensure(shown.size == 2_000, "every link is retuned")
  ensure(shown.all(link => link.must_pause == (link.next == "pause")), "each pause is due at once")
  cora.report_all(ids, "pause", every_other(1, 999))
  cora.report_all(ids, "retune", every_other(0, 1_000))
  cora.report_all(ids, "retune", every_other(1, 1_000))
  ensure(cora.cutover(ids).status == "done", "the chain's cutover is done")
}

// Two sides swap channels, and each link is in the way of the whole other side. That's the longest
// reply.
fn widest_swap(cora: Cora) {
  links = List.filled_by(446, at => cora.link(at, if at % 2 == 0 { [1, 2] } else { [2, 1] }))
  (evens, odds) = (every_other(0, 223), every_other(1, 223))
  pairs = evens.flat_map(even => odds.map(odd => pair(even, odd)))
  ids = cora.start_cutover(links + [cora.link(446, [3, 1])], pairs + [pair(446, 0)], [1, 2])

  waits = cora.cutover(ids).links.sum(link => link.waits_for.size)
  ensure(waits == 2 * pairs.size + 1, "every wait is shown")
  cora.report_all_with_undos(ids, "pause", odds)
  cora.report_all(ids, "retune", evens)
  cora.report_all(ids, "retune", odds + [446])
  ensure(cora.cutover(ids).status == "done", "the swap's cutover is done")
}

// 80 groups each move up a channel, so every link holds up all of the groups before its own. That's
// the longest search for rings.
fn deepest_queue(cora: Cora) {
  links = List.filled_by(2_000, at => cora.link(at, [1 + at / 25, 2 + at / 25]))
  var pairs = List<Conflict>()
  for at in 25..2_000 {
    for earlier in 0..25 { pairs.push(pair(at, (at / 25 - 1) * 25 + earlier)) }
  }

  ids = cora.start_cutover(links, pairs, List.filled_by(80, at => at + 2))
  shown = cora.cutover(ids).links
  ensure(shown.size == 2_000 and not shown.any(link => link.must_pause), "a queue needs no pause")
  cora.report_all_with_undos(ids, "retune", List.filled_by(25, at => 1_975 + at))
  canceled =
    cora.api.post_json<Cutover>("/bands/{ids.band}/rounds/{ids.round}/cutover/cancel", `{}`)
  ensure(canceled.status == "canceled", "the queue's cutover is canceled")
}

fn main() {
  url = settings.url("URL") else panic("URL isn't set")
  var api = web.Client { site: web.site(url) }
  server = start()
  joined =
    api.post_json<Joined>("/join", json.encode(Login { name: "cora", password: "a long password" }))
  api.auth = web.bearer_from_secret(copy joined.token, url)

  cora = Cora { id: joined.id, api }
  longest_chain(cora)
  widest_swap(cora)
  deepest_queue(cora)
  ensure(exec.stop(server, :term, 10s) is :exited(0), "the server stopped cleanly")
}
