// Runs the largest band that the limits allow through the built server, kills the server during the
// auction, and checks the result from the replies alone.
//
// It runs in an empty folder, with the program's path in PROGRAM and its address in URL.
import exec
import json { Json }
import random
import settings
import tasks
import web

const link_count = 2_000
const conflict_count = 50_000
const kept_count = 18

data Login is Json { name: Text, password: Text }
data Joined is Json { id: Text, token: Text }
data Created is Json { id: Text }

data Link is Json { name: Text, operator: Text, channel: Int?, usable_channels: List<Int> }
data Conflict is Json { between: List<Text>, on: Text }
data Band is Json { name: Text, links: List<Link>, interference: List<Conflict> }

data Terms is Json {
  keep_channels: List<Int>,
  opening_offer_cents: Int = 1_000_000_000,
  step_cents: Int = 1,
  budget_cents: Int = 1_000_000_000_000,
  closes_at: Moment,
}

data Settlement is Json { outcome: Text, channel: Int?, payment_cents: Int? }
data Round is Json { status: Text, total_cents: Int?, links: List<Settlement> = [] }

fn ensure(holds: Bool, what: Literal) {
  if holds { return }
  Log.line("expected that {what}")
  panic("a check failed")
}

// Starts the server, and waits until it says that it's ready.
fn start() -> exec.Child {
  program = settings.program("PROGRAM") else panic("PROGRAM isn't set")
  options = exec.Start { output: :pipe, error: :discard, overrides: exec.any_environment() }
  :started(server) = exec.start(program, options) else panic("the server didn't start")
  ensure(Exec.stream(server, :output)?.next() is not none, "the server started")
  server
}

fn link_name(at: Int) -> Text { at.zero_pad(64) }
fn channels_up_to(last: Int) -> List<Int> { List.filled_by(last, at => at + 1) }

fn largest_band(operator: Str, edit rng: random.Rng) -> Band {
  var links = List<Link>(), interference = List<Conflict>()
  for at in 0..link_count {
    links.push(Link {
      name: link_name(at),
      operator,
      channel: 1 + rng.below(256),
      usable_channels: channels_up_to(256),
    })
  }

  // Links interfere with those that are near them in the list.
  for _ in 0..conflict_count {
    first = rng.below(link_count)
    second = (first + 1 + rng.below(32)) % link_count
    on = if rng.chance(0.5) { "neighboring" } else { "same" }
    interference.push(Conflict { between: [link_name(first), link_name(second)], on })
  }

  Band { name: "Largest", links, interference }
}

// A chain in which the last link only fits if every other one is retuned, which is the deepest that
// a search can go.
fn longest_chain(operator: Str) -> Band {
  last = link_count - 1
  links = List.filled_by(link_count, at => Link {
    name: link_name(at),
    operator,
    channel: 1,
    usable_channels: channels_up_to(if at == last { 1 } else { 2 }),
  })

  interference = List.filled_by(last, at => {
    Conflict {
      between: [link_name(at), link_name(if at == 0 { last } else { at - 1 })],
      on: "same",
    }
  })

  Band { name: "Chain", links, interference }
}

data Opened { band: Text, round: Text }

fn open_round(api: web.Client, band: Band, terms: Terms) -> Opened {
  band_id = api.post_json<Created>("/bands", json.encode(band)).id
  Opened {
    band: band_id,
    round: api.post_json<Created>("/bands/{band_id}/rounds", json.encode(terms)).id,
  }
}

// Returns the round once its status is none of these.
fn wait_while(api: web.Client, opened: Opened, statuses: [Str]) -> Round {
  deadline = Clock.now() + 10m
  loop {
    round = api.get_json<Round>("/bands/{opened.band}/rounds/{opened.round}")
    if not statuses.has(round.status) { return round }
    ensure(Clock.now() < deadline, "the round moved on in time")
    _ = Timer.sleep(100ms)
  }
}

fn check_plan(api: web.Client, opened: Opened, sent: Band, round: Round) {
  ensure(round.status == "cleared", "the round cleared")
  saved = api.get_json<Band>("/bands/{opened.band}")
  ensure(
    saved.links.map(link => link.channel) == round.links.map(link => link.channel),
    "the plan was installed",
  )

  channels = Map.of(saved.links, link => (copy link.name, link.channel))
  for conflict in sent.interference {
    (some(a), some(b)) =
      (channels[conflict.between[0]], channels[conflict.between[1]]) else continue
    ensure((a - b).abs() >= if conflict.on == "same" { 1 } else { 2 }, "no links interfere")
  }
}

fn check_payments(round: Round, prices: [Int]) {
  for at, link in round.links {
    if link.channel is some(channel) {
      ensure(channel <= kept_count, "each link is on a kept channel")
    } else {
      ensure(link.payment_cents is some(paid) and paid >= prices[at], "each price is paid")
    }
  }

  ensure(round.links.any(link => link.outcome == "bought"), "some link had to be bought")
  ensure(
    round.total_cents == round.links.sum(link => link.payment_cents else 0),
    "the total adds up",
  )
}

data Progress is Json { name: Text, next: Text? }
data Cutover is Json { status: Text, links: List<Progress> }

// Reports every step that's due, until none is.
fn cut_over(api: web.Client, opened: Opened) {
  path: Url = "/bands/{opened.band}/rounds/{opened.round}/cutover"
  var cutover = api.post_json<Cutover>(path, `{}`)
  while cutover.status == "running" {
    due = cutover.links.filter(link => link.next is some(next) and next != "wait")
    ensure(not due.is_empty(), "some link has a step to take")
    _ = tasks.map(due, max_tasks: 8, link => {
      body = json.object().put("did", link.next else "").finish()
      api.post_json<Progress>("{path}/links/{link.name}", body).next
    })

    cutover = api.get_json<Cutover>(path)
  }

  ensure(cutover.status == "done" and not cutover.links.is_empty(), "the cutover is done")
}

// The reply for the largest band has to fit in a request, null channels and all.
fn send_back(api: web.Client, band: Str) {
  as_read = api.get_json<json.RawJson>("/bands/{band}")
  revision = web.Request { method: "PUT", body: :json(json.encode(as_read)) }
  ensure(api.send("/bands/{band}", revision).status() == 200, "the band can be sent back")
  ensure(api.send("/bands/{band}", revision).status() == 409, "that copy is then stale")
}

fn main() {
  url = settings.url("URL") else panic("URL isn't set")
  var api = web.Client { site: web.site(url) }, server = start(), rng = random.new(1)
  joined =
    api.post_json<Joined>("/join", json.encode(Login { name: "cora", password: "a long password" }))
  api.auth = web.bearer_from_secret(copy joined.token, url)

  chain = longest_chain(joined.id)
  chain_round =
    open_round(api, chain, Terms { keep_channels: [1, 2], closes_at: Clock.now() + 10s })

  band = largest_band(joined.id, edit rng)
  opened = open_round(api, band, Terms {
    keep_channels: channels_up_to(kept_count),
    closes_at: Clock.now() + 30s,
  })

  prices = List.filled_by(link_count, _ => rng.below(1_000_000_000))
  _ = tasks.map_index(link_count, max_tasks: 32, at => {
    offer = web.Request {
      method: "PUT",
      body: :json(json.object().put("price_cents", prices[at]).finish()),
    }

    api.request("/bands/{opened.band}/rounds/{opened.round}/offers/{link_name(at)}", offer).status
  })

  check_plan(api, chain_round, chain, wait_while(api, chain_round, ["open", "closing"]))

  _ = wait_while(api, opened, ["open"])
  _ = exec.stop(server, :kill, 0s)
  server = start()

  round = wait_while(api, opened, ["closing"])
  check_plan(api, opened, band, round)
  check_payments(round, prices)
  cut_over(api, opened)
  send_back(api, opened.band)
  check_plan(api, opened, band, round)
  ensure(exec.stop(server, :term, 10s) is :exited(0), "the server stopped cleanly")
}
