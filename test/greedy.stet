// One account stores all that it can in the built server, which has little memory. It has to be
// refused while there's still room for someone else to hold a round.
//
// It runs in an empty folder, with the program's path in PROGRAM and its address in URL.
import error
import exec
import json { Json }
import settings
import web

const link_count = 2_000

data Login is Json { name: Text, password: Text }
data Joined is Json { id: Text, token: Text }
data Created is Json { id: Text }
data Link is Json { name: Text, operator: Text, channel: Int, usable_channels: List<Int> }
data Conflict is Json { between: List<Text>, on: Text }

data Band is Json {
  name: Text,
  version: Int? = none,  // for a revision
  links: List<Link>,
  interference: List<Conflict>,
}

data Round is Json { status: Text }

data Terms is Json {
  keep_channels: List<Int> = [1],
  opening_offer_cents: Int = 1_000,
  step_cents: Int = 1,
  budget_cents: Int = 1_000,
  closes_at: Moment,
}

fn ensure(holds: Bool, what: Literal) {
  if holds { return }
  Log.line("expected that {what}")
  panic("a check failed")
}

// Starts a server on a new folder, and waits until it says that it's ready.
fn start(folder: Setting) -> exec.Child {
  program = settings.program("PROGRAM") else panic("PROGRAM isn't set")
  options = exec.Start {
    output: :pipe,
    error: :discard,
    overrides: exec.any_environment(),
    settings: [
      exec.EnvVar { name: "STET_MEMORY", value: "400M" },
      exec.EnvVar { name: "DATA", value: folder },
    ],
  }

  :started(server) = exec.start(program, options) else panic("the server didn't start")
  ensure(Exec.stream(server, :output)?.next() is not none, "the server started")
  server
}

data Account { id: Text, api: web.Client }

fn join(name: Str) -> Account {
  url = settings.url("URL") else panic("URL isn't set")
  var api = web.Client { site: web.site(url) }
  joined = api.post_json<Joined>("/join", json.encode(Login { name, password: "a long password" }))
  api.auth = web.bearer_from_secret(copy joined.token, url)
  Account { id: joined.id, api }
}

fn link_name(at: Int) -> Text { at.zero_pad(64) }

fn Account.band(self, links: Int) -> Band {
  Band {
    name: "Band",
    links: List.filled_by(links, at => {
      Link { name: link_name(at), operator: @id, channel: 1, usable_channels: [1] }
    }),
    interference: [],
  }
}

fn Account.register(self, band: Band) -> Text {
  @api.post_json<Created>("/bands", json.encode(band)).id
}

// Returns whether the write was saved. It may only be refused for the account's own limits.
fn Account.is_saved(self, method: Literal, path: Url, body: json.Whole) -> Bool {
  status = @api.send(path, web.Request { method, body: :json(body) }).status()
  ensure(status is some(200 | 201 | 409), "the account met its own limit before the server's")
  status != some(409)
}

data RoundList is Json { rounds: List<Round> }

fn Account.last_result(self, band: Str) -> Text {
  deadline = Clock.now() + 1m
  loop {
    status = @api.get_json<RoundList>("/bands/{band}/rounds?limit=1").rounds[0].status
    if status != "open" and status != "closing" { return status }
    ensure(Clock.now() < deadline, "the round ended in time")
    _ = Timer.sleep(10ms)
  }
}

// A request of 150 bytes opens a round, whose result has an entry for each link.
fn store_results(greedy: Account) {
  bands = List.filled_by(50, _ => greedy.register(greedy.band(link_count)))
  var is_refused = false
  while not is_refused {
    for band in bands {
      terms = Terms { closes_at: Clock.now() + 1s }
      is_refused = not greedy.is_saved("POST", "/bands/{band}/rounds", json.encode(terms))
      if is_refused { break }
    }

    for band in bands {
      ensure(greedy.last_result(band) == "cleared", "each round that was opened cleared")
    }
  }
}

// A list of 129 channels may take the room of 256.
fn Account.heavy_band(self) -> Band {
  var band = @band(link_count)
  for edit link in band.links { link.usable_channels = List.filled_by(129, at => at + 1) }
  band
}

fn store_bands(greedy: Account) {
  band = greedy.heavy_band()
  while greedy.is_saved("POST", "/bands", json.encode(band)) {}
}

fn store_revisions(greedy: Account) {
  band = Band { ..greedy.heavy_band(), version: 1 }
  for id in List.filled_by(100, _ => greedy.register(greedy.band(1))) {
    if not greedy.is_saved("PUT", "/bands/{id}", json.encode(band)) { return }
  }
}

fn hold_round(ann: Account) {
  band = ann.register(ann.band(2))
  terms = Terms { closes_at: Clock.now() + 3s }
  round = ann.api.post_json<Created>("/bands/{band}/rounds", json.encode(terms)).id
  offer = json.object().put("price_cents", 5).finish()
  ensure(
    ann.is_saved("PUT", "/bands/{band}/rounds/{round}/offers/{link_name(0)}", offer),
    "someone else could still make an offer",
  )

  ensure(ann.last_result(band) == "cleared", "someone else's round cleared")
}

fn withstand(folder: Setting, store: fn(Account) fails error.Error) {
  server = start(folder)
  store(join("greedy"))
  hold_round(join("ann"))
  ensure(exec.stop(server, :term, 10s) is :exited(0), "the server stopped cleanly")
}

fn main() {
  withstand("results", store_results)
  withstand("bands", store_bands)
  withstand("revisions", store_revisions)
}
