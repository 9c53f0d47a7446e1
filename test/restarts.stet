// Starts the built server in ways that a scene can't.
//
// It runs in an empty folder, with the program's path in PROGRAM and its address in URL.
import exec
import json { Json }
import settings
import web

data Login is Json { name: Text, password: Text }
data Joined is Json { id: Text, token: Text }

fn ensure(holds: Bool, what: Literal) {
  if holds { return }
  Log.line("expected that {what}")
  panic("a check failed")
}

// Starts the server with these variables, and waits until it says that it's ready.
fn start(variables: List<exec.EnvVar>) -> exec.Child {
  program = settings.program("PROGRAM") else panic("PROGRAM isn't set")
  options = exec.Start {
    output: :pipe,
    error: :discard,
    overrides: exec.any_environment(),
    settings: variables,
  }

  :started(server) = exec.start(program, options) else panic("the server didn't start")
  ensure(Exec.stream(server, :output)?.next() is not none, "the server started")
  server
}

fn stop(server: exec.Child) {
  ensure(exec.stop(server, :term, 10s) is :exited(0), "the server stopped cleanly")
}

data Account { id: Text, api: web.Client }

// `path` is /join or /login.
fn sign_in_as_cora(path: Url) -> Account {
  url = settings.url("URL") else panic("URL isn't set")
  var api = web.Client { site: web.site(url) }
  joined =
    api.post_json<Joined>(path, json.encode(Login { name: "cora", password: "cora password" }))
  api.auth = web.bearer_from_secret(copy joined.token, url)
  Account { id: joined.id, api }
}

data Link is Json { name: Text, operator: Text, channel: Int?, usable_channels: List<Int> }
data NewBand is Json { name: Text, links: List<Link>, interference: List<Text> }

// Returns the reply's status.
fn Account.register(self) -> Int? {
  link = Link { name: "ridge", operator: @id, channel: 1, usable_channels: [1] }
  band = json.encode(NewBand { name: "Valley", links: [link], interference: [] })
  @api.send("/bands", web.Request { method: "POST", body: :json(band) }).status()
}

fn empty_setting_approves_nobody() {
  var server = start([exec.EnvVar { name: "COORDINATORS", value: "" }])
  cora = sign_in_as_cora("/join")
  ensure(cora.register() == 403, "an empty setting approves nobody")
  stop(server)

  server = start([])
  ensure(cora.register() == 201, "no setting approves everybody")
  stop(server)
}

fn main() { empty_setting_approves_nobody() }
