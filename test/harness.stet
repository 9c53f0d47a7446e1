// Starts and calls the built server, for the scripts beside this file.
//
// They run in an empty folder, with the program's path in PROGRAM and its address in URL.
import exec
import json { Json }
import settings
import tasks
import web
import ./shapes { Band, Cutover, Link, Progress, Round, Terms }

pub fn ensure(holds: Bool, what: Literal) {
  if holds { return }
  Log.line("expected that {what}")
  panic("a check failed")
}

// ## The server

// Starts a server with its data in this folder, and waits until it says that it's ready. The other
// two set STET_MEMORY and COORDINATORS.
pub fn start(
  folder: Setting = "data",
  memory: Setting? = none,
  coordinators: Setting? = none,
) -> exec.Child {
  var variables: List<exec.EnvVar> = [exec.EnvVar { name: "DATA", value: folder }]
  if memory is some(value) { variables.push(exec.EnvVar { name: "STET_MEMORY", value }) }
  if coordinators is some(value) { variables.push(exec.EnvVar { name: "COORDINATORS", value }) }

  program = settings.program("PROGRAM") else panic("PROGRAM isn't set")
  options = exec.Start {
    output: :pipe,
    error: :discard,
    overrides: exec.any_environment(),
    settings: variables,
  }

  :started(server) = exec.start(program, options) else panic("the server didn't start")
  ensure(Exec.stream(server, :output)?.next() is not none, "the server started")
  server
}

pub fn stop(server: exec.Child) {
  ensure(exec.stop(server, :term, 10s) is :exited(0), "the server stopped cleanly")
}

pub fn kill(server: exec.Child) { _ = exec.stop(server, :kill, 0s) }

// ## Accounts

data Login is Json { name: Text, password: Text }
data Joined is Json { id: Text, token: Text }

pub data Account { id: Text, api: web.Client }

pub fn join(name: Str) -> Account { sign_in("/join", name) }
pub fn log_in(name: Str) -> Account { sign_in("/login", name) }

// The accounts in older releases' data have these passwords too.
fn sign_in(path: Url, name: Str) -> Account {
  url = settings.url("URL") else panic("URL isn't set")
  var api = web.Client { site: web.site(url) }
  joined = api.post_json<Joined>(path, json.encode(Login { name, password: "{name} password" }))
  api.auth = web.bearer_from_secret(copy joined.token, url)
  Account { id: joined.id, api }
}

// ## Requests

pub data Reply { status: Int, body: List<u8> }

data Refusal is Json { error: Text }

pub fn Reply.is_refusal(self, status: Int, code: Str) -> Bool {
  @status == status and json.decode<Refusal>(@body).error == code
}

// Whether a report or an undo got 200, with its link in this state.
pub fn Reply.shows(self, state: Str) -> Bool {
  @status == 200 and json.decode<Progress>(@body).state == state
}

// `key` is an Idempotency-Key.
pub fn Account.send(self, method: Literal, path: Url, body: json.Whole, key: Str? = none) -> Reply {
  var headers = List<(Str, Str)>()
  if key is some(text) { headers.push(("idempotency-key", text)) }
  :response(reply) = @api.send(path, web.Request { method, headers, body: :json(body) })
    else panic("the server didn't reply")
  Reply { status: Int(reply.status), body: reply.body }
}

// ## Bands and rounds

data Created is Json { id: Text }

pub fn Account.link(self, name: Str, channel: Int, usable_channels: [Int]) -> Link {
  Link { name, operator: @id, channel, usable_channels }
}

// Returns the new band's path.
pub fn Account.register(self, band: Band) -> Url {
  "/bands/{@api.post_json<Created>("/bands", json.encode(band)).id}"
}

// Returns the new round's path.
pub fn Account.open_round(self, band: Url, terms: Terms) -> Url {
  @try_open_round(band, terms) else panic("the round got 409")
}

// The same, but returns none if the round gets 409.
pub fn Account.try_open_round(self, band: Url, terms: Terms) -> Url? {
  reply = @send("POST", "{band}/rounds", json.encode(terms))
  if reply.status == 409 { return none }
  ensure(reply.status == 201, "the round opened")
  round: Url = "{band}/rounds/{json.decode<Created>(reply.body).id}"
  round
}

// Each offer is a link's name and its price.
pub fn Account.make_offers(self, round: Url, offers: [(Text, Int)]) {
  statuses = tasks.map(offers, max_tasks: 32, ((link, price)) => {
    @send("PUT", "{round}/offers/{link}", json.object().put("price_cents", price).finish()).status
  })

  ensure(statuses.all(status => status == 200), "each offer is accepted")
}

// Returns the round once it's no longer open, though its auction may still be running.
pub fn Account.wait_for_closing(self, round: Url) -> Round { @wait_while(round, ["open"], 10m) }

pub fn Account.wait_for_result(self, round: Url, limit: Duration = 10m) -> Round {
  @wait_while(round, ["open", "closing"], limit)
}

fn Account.wait_while(self, round: Url, statuses: [Str], limit: Duration) -> Round {
  deadline = Clock.now() + limit
  loop {
    shown = @api.get_json<Round>(round)
    if not statuses.has(shown.status) { return shown }
    ensure(Clock.now() < deadline, "the round moved on in time")
    _ = Timer.sleep(50ms)
  }
}

// ## Cutovers

// Returns the new cutover's path.
pub fn Account.start_cutover(self, round: Url) -> Url {
  started = @send("POST", "{round}/cutover", `{}`)
  ensure(started.status == 201, "the cutover started")
  ensure(json.decode<Cutover>(started.body).status == "running", "it has links to move")
  "{round}/cutover"
}

// Clears a round with no offers in a new band, and returns the path of its running cutover.
pub fn Account.set_up_cutover(self, band: Band, kept: [Int]) -> Url {
  round = @open_round(@register(band), Terms { keep_channels: kept, closes_at: Clock.now() + 2s })
  _ = @wait_for_result(round)
  @start_cutover(round)
}

pub fn Account.read_cutover(self, cutover: Url) -> Cutover { @api.get_json<Cutover>(cutover) }

pub fn Account.report(self, cutover: Url, link: Str, did: Str, key: Str? = none) -> Reply {
  @send("POST", "{cutover}/links/{link}", json.object().put("did", did).finish(), key)
}

pub fn Account.undo(self, cutover: Url, link: Str, did: Str, key: Str? = none) -> Reply {
  @send("POST", "{cutover}/links/{link}/undo", json.object().put("did", did).finish(), key)
}

// Reports these links' next steps, several at a time.
pub fn Account.report_steps(self, cutover: Url, due: [Progress]) {
  statuses = tasks.map(due, max_tasks: 8, link => {
    @report(cutover, link.name, link.next else panic("a link that's due has a step")).status
  })

  ensure(statuses.all(status => status == 200), "each step that's due is accepted")
}

data Canceled is Json { status: Text }

// Cancels the round or the cutover at this path.
pub fn Account.cancel(self, path: Url, key: Str? = none) {
  reply = @send("POST", "{path}/cancel", `{}`, key)
  ensure(reply.status == 200, "the cancel is accepted")
  ensure(json.decode<Canceled>(reply.body).status == "canceled", "its reply says so")
}
