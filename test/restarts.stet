// Starts the built server in ways that a scene can't.
//
// It runs in an empty folder, with the program's path in PROGRAM and its address in URL.
import exec
import io
import json { Json }
import settings
import web

data Login is Json { name: Text, password: Text }
data Joined is Json { id: Text, token: Text }

fn ensure(holds: Bool, what: Literal) {
  if holds { return }
  Log.line("expected that {what}")
  panic("a check failed")
}

// Starts the server with these variables, and waits until it says that it's ready.
fn start(variables: List<exec.EnvVar>) -> exec.Child {
  program = settings.program("PROGRAM") else panic("PROGRAM isn't set")
  options = exec.Start {
    output: :pipe,
    error: :discard,
    overrides: exec.any_environment(),
    settings: variables,
  }

  :started(server) = exec.start(program, options) else panic("the server didn't start")
  ensure(Exec.stream(server, :output)?.next() is not none, "the server started")
  server
}

fn stop(server: exec.Child) {
  ensure(exec.stop(server, :term, 10s) is :exited(0), "the server stopped cleanly")
}

data Account { id: Text, api: web.Client }

// `path` is /join or /login.
fn sign_in(name: Str, path: Url) -> Account {
  url = settings.url("URL") else panic("URL isn't set")
  var api = web.Client { site: web.site(url) }
  joined = api.post_json<Joined>(path, json.encode(Login { name, password: "{name} password" }))
  api.auth = web.bearer_from_secret(copy joined.token, url)
  Account { id: joined.id, api }
}

data Link is Json { name: Text, operator: Text, channel: Int?, usable_channels: List<Int> }
data NewBand is Json { name: Text, links: List<Link>, interference: List<Text> }

// Returns the reply's status.
fn Account.register(self) -> Int? {
  link = Link { name: "ridge", operator: @id, channel: 1, usable_channels: [1] }
  band = json.encode(NewBand { name: "Valley", links: [link], interference: [] })
  @api.send("/bands", web.Request { method: "POST", body: :json(band) }).status()
}

fn empty_setting_approves_nobody() {
  var server = start([exec.EnvVar { name: "COORDINATORS", value: "" }])
  cora = sign_in("cora", "/join")
  ensure(cora.register() == 403, "an empty setting approves nobody")
  stop(server)

  server = start([])
  ensure(cora.register() == 201, "no setting approves everybody")
  stop(server)
}

// A release whose bands had no version wrote these files, as it ran README.md's example.
const unversioned = embed "unversioned/"
const old_band = "0664a218ce2e8819b17072898c0cb8d5"
const old_round = "0664a218ce36580b1ec69644444c4b0f"

// This is what that release showed.
const old_result = `
  {"id":"0664a218ce36580b1ec69644444c4b0f","status":"cleared","closes_at":"2027-01-09T12:20:25.000Z",
  "keep_channels":[1],"opening_offer_cents":1000,"step_cents":100,"budget_cents":5000,"total_cents":600,
  "links":[{"name":"ridge","operator":"m0664a218ce0e23c4ec8cd992445a3b33","outcome":"retuned",
  "old_channel":2,"channel":1},{"name":"mill","operator":"m0664a218ce0e23c4ec8cd992445a3b33",
  "outcome":"bought","old_channel":1,"payment_cents":600,"search_gave_up":false}]}
  `

data Band is Json { version: Int, links: List<Link> }

fn old_data_opens() {
  io.make_folders("old")
  for (name, bytes) in unversioned { io.save("old/{name}", bytes) }
  server = start([exec.EnvVar { name: "DATA", value: "old" }])
  api = sign_in("cora", "/login").api

  band = api.get_json<Band>("/bands/{old_band}")
  ensure(band.version == 1, "an old band is at version 1")
  ensure(band.links.map(link => link.channel) == [some(1), none], "it has its round's plan")
  result = api.get_json<json.RawJson>("/bands/{old_band}/rounds/{old_round}")
  ensure(result.text() == old_result.replace("\n", ""), "its round's result is as it was")
  stop(server)
}

// The last release without cutovers wrote these files. It ran README.md's example in two bands, and
// was stopped while the second one's round was open.
const before_cutovers = embed "before_cutovers/"

const cleared_round: Url =
  "/bands/0664a3295899183e971f206313efc5f0/rounds/0664a329589d0037434c5c982b742e5c"

const open_round: Url =
  "/bands/0664a3297456a8b4fd39fab0dee879b3/rounds/0664a329745a90ccda6083d7e067c85c"

data Round is Json { status: Text }
data Refusal is Json { error: Text }

fn only_new_results_get_a_cutover() {
  io.make_folders("last")
  for (name, bytes) in before_cutovers { io.save("last/{name}", bytes) }
  server = start([exec.EnvVar { name: "DATA", value: "last" }])
  api = sign_in("cora", "/login").api
  post = web.Request { method: "POST" }

  refused = api.send("{cleared_round}/cutover", post)
  ensure(refused.status() == 409, "an old result gets no cutover")
  ensure(
    refused is :response(reply) and json.decode<Refusal>(reply.body).error == "stale_band",
    "its band counts as stale",
  )

  deadline = Clock.now() + 1m
  while api.get_json<Round>(open_round).status != "cleared" {
    ensure(Clock.now() < deadline, "the open round cleared")
    _ = Timer.sleep(100ms)
  }

  ensure(api.send("{open_round}/cutover", post).status() == 201, "its result gets a cutover")
  stop(server)
}

// The last release without undo wrote these files. In its running cutover, Ann has reported that E
// has retuned, and Bob's F hasn't yet.
const before_undo = embed "before_undo/"

const running_cutover: Url =
  "/bands/0664a3e3463d30594b26f6bf18ba77ed/rounds/0664a3e3464118b49ad25d3ea8896980/cutover"

data Progress is Json { state: Text }
data Cutover is Json { status: Text, links: List<Progress> }

fn a_running_cutover_gets_undo() {
  io.make_folders("running")
  for (name, bytes) in before_undo { io.save("running/{name}", bytes) }
  server = start([exec.EnvVar { name: "DATA", value: "running" }])
  (cora, ann, bob) = (sign_in("cora", "/login"), sign_in("ann", "/login"), sign_in("bob", "/login"))
  retune = `{"did": "retune"}`

  undone = ann.api.post_json<Progress>("{running_cutover}/links/E/undo", retune)
  ensure(undone.state == "old_channel", "an old report is taken back")
  again = ann.api.post_json<Progress>("{running_cutover}/links/E", retune)
  ensure(again.state == "done", "it's accepted again")
  _ = cora.api.post_json<Cutover>("{running_cutover}/cancel", `{}`)

  for (api, link) in [(ann.api, "E"), (bob.api, "F")] {
    request = web.Request { method: "POST", body: :json(retune) }
    refused = api.send("{running_cutover}/links/{link}/undo", request)
    ensure(refused.status() == 409, "a canceled cutover has no undo")
    ensure(
      refused is :response(reply) and json.decode<Refusal>(reply.body).error == "cutover_over",
      "that's because it's over",
    )
  }

  ensure(cora.api.get_json<Cutover>(running_cutover).links[0].state == "done", "E stays done")
  stop(server)
}

fn main() {
  empty_setting_approves_nobody()
  old_data_opens()
  only_new_results_get_a_cutover()
  a_running_cutover_gets_undo()
}
