// Starts and calls the built server, for the scripts beside this file.
//
// They run in an empty folder, with the program's path in PROGRAM and its address in URL.
import exec
import json { Json }
import settings
import web

pub fn ensure(holds: Bool, what: Literal) {
  if holds { return }
  Log.line("expected that {what}")
  panic("a check failed")
}

// Starts a server on this folder, and waits until it says that it's ready.
pub fn start(folder: Setting, memory: Setting) -> exec.Child {
  program = settings.program("PROGRAM") else panic("PROGRAM isn't set")
  options = exec.Start {
    output: :pipe,
    error: :discard,
    overrides: exec.any_environment(),
    settings: [
      exec.EnvVar { name: "DATA", value: folder },
      exec.EnvVar { name: "STET_MEMORY", value: memory },
    ],
  }

  :started(server) = exec.start(program, options) else panic("the server didn't start")
  ensure(Exec.stream(server, :output)?.next() is not none, "the server started")
  server
}

pub fn stop(server: exec.Child) {
  ensure(exec.stop(server, :term, 10s) is :exited(0), "the server stopped cleanly")
}

data Login is Json { name: Text, password: Text }
data Joined is Json { id: Text, token: Text }
data Created is Json { id: Text }

pub data Link is Json { name: Text, operator: Text, channel: Int, usable_channels: List<Int> }
pub data Conflict is Json { between: List<Text>, on: Text }
pub data Band is Json { name: Text = "Band", links: List<Link>, interference: List<Conflict> = [] }

pub data Terms is Json {
  keep_channels: List<Int>,
  opening_offer_cents: Int = 1_000,
  step_cents: Int = 100,
  budget_cents: Int = 5_000,
  closes_at: Moment,
}

// The fields that the scripts look at, in any reply.
pub data Shown is Json {
  error: Text?,
  status: Text?,
  version: Int?,
  total_cents: Int?,
  outcome: Text?,
  state: Text?,
  waits_for: List<Text> = [],
  links: List<Shown> = [],
}

pub data Account { id: Text, api: web.Client }

pub fn join(name: Str) -> Account {
  url = settings.url("URL") else panic("URL isn't set")
  var api = web.Client { site: web.site(url) }
  joined = api.post_json<Joined>("/join", json.encode(Login { name, password: "a long password" }))
  api.auth = web.bearer_from_secret(copy joined.token, url)
  Account { id: joined.id, api }
}

pub fn Account.link(self, name: Str, channel: Int, usable_channels: [Int]) -> Link {
  Link { name, operator: @id, channel, usable_channels }
}

pub fn channels_up_to(last: Int) -> List<Int> { List.filled_by(last, at => at + 1) }

// Returns the reply's status and body.
pub fn Account.post(self, path: Url, body: json.Whole, key: Str? = none) -> (Int, Shown) {
  var headers = List<(Str, Str)>()
  if key is some(text) { headers.push(("idempotency-key", text)) }
  :response(reply) = @api.send(path, web.Request { method: "POST", headers, body: :json(body) })
    else panic("the server didn't reply")
  (Int(reply.status), json.decode<Shown>(reply.body))
}

// Returns the new band's path.
pub fn Account.register(self, band: Band) -> Url {
  "/bands/{@api.post_json<Created>("/bands", json.encode(band)).id}"
}

// Returns the new round's path.
pub fn Account.open_round(self, band: Url, terms: Terms) -> Url {
  "{band}/rounds/{@api.post_json<Created>("{band}/rounds", json.encode(terms)).id}"
}

// Returns the round once its status is none of these.
pub fn Account.wait_while(self, round: Url, statuses: [Str]) -> Shown {
  deadline = Clock.now() + 10m
  loop {
    shown = @api.get_json<Shown>(round)
    if shown.status is some(status) and not statuses.has(status) { return shown }
    ensure(Clock.now() < deadline, "the round moved on in time")
    _ = Timer.sleep(50ms)
  }
}

// Clears a round in a new band, starts its cutover, and returns that one's path.
pub fn Account.start_cutover(self, band: Band, kept: [Int]) -> Url {
  round = @open_round(@register(band), Terms { keep_channels: kept, closes_at: Clock.now() + 2s })
  _ = @wait_while(round, ["open", "closing"])
  ensure(@post("{round}/cutover", `{}`).0 == 201, "the cutover started")
  "{round}/cutover"
}
