// Runs the largest band that the limits allow through the built server, kills the server during the
// auction, and checks the result from the replies alone.
import json
import random
import ./harness { Account, ensure, join, kill, start, stop }
import ./shapes { Band, Conflict, Link, Round, Terms, channels_up_to, long_name }

const link_count = 2_000
const conflict_count = 50_000
const kept_count = 18
const opening_offer = 1_000_000_000

// The offer falls a cent at a time, and the budget is the most that the limits allow.
fn largest_terms(kept: Int, lasts: Duration) -> Terms {
  Terms {
    keep_channels: channels_up_to(kept),
    opening_offer_cents: opening_offer,
    step_cents: 1,
    budget_cents: 1_000_000_000_000,
    closes_at: Clock.now() + lasts,
  }
}

fn largest_band(operator: Account, edit rng: random.Rng) -> Band {
  var links = List<Link>(), interference = List<Conflict>()
  for at in 0..link_count {
    links.push(operator.link(long_name(at), 1 + rng.below(256), channels_up_to(256)))
  }

  // Links interfere with those that are near them in the list.
  for _ in 0..conflict_count {
    first = rng.below(link_count)
    second = (first + 1 + rng.below(32)) % link_count
    on = if rng.chance(0.5) { "neighboring" } else { "same" }
    interference.push(Conflict { between: [long_name(first), long_name(second)], on })
  }

  Band { name: "Largest", links, interference }
}

// A chain in which the last link only fits if every other one is retuned, which is the deepest that
// a search can go.
fn longest_chain(operator: Account) -> Band {
  last = link_count - 1
  links = List.filled_by(link_count, at => {
    operator.link(long_name(at), 1, channels_up_to(if at == last { 1 } else { 2 }))
  })

  interference = List.filled_by(last, at => {
    Conflict { between: [long_name(at), long_name(if at == 0 { last } else { at - 1 })] }
  })

  Band { name: "Chain", links, interference }
}

fn check_plan(cora: Account, band: Url, sent: Band, result: Round) {
  ensure(result.status == "cleared", "the round cleared")
  saved = cora.api.get_json<Band>(band)
  ensure(
    saved.links.map(link => link.channel) == result.links.map(link => link.channel),
    "the plan was installed",
  )

  channels = Map.of(saved.links, link => (copy link.name, link.channel))
  for conflict in sent.interference {
    (some(a), some(b)) =
      (channels[conflict.between[0]], channels[conflict.between[1]]) else continue
    ensure((a - b).abs() >= if conflict.on == "same" { 1 } else { 2 }, "no links interfere")
  }
}

fn check_payments(result: Round, prices: [Int]) {
  for at, link in result.links {
    if link.channel is some(channel) {
      ensure(channel <= kept_count, "each link is on a kept channel")
    } else {
      ensure(link.payment_cents is some(paid) and paid >= prices[at], "each price is paid")
    }
  }

  ensure(result.links.any(link => link.outcome == "bought"), "some link had to be bought")
  ensure(
    result.total_cents == result.links.sum(link => link.payment_cents else 0),
    "the total adds up",
  )
}

// Reports every step that's due, until none is.
fn cut_over(cora: Account, round: Url) {
  cutover = cora.start_cutover(round)
  var shown = cora.read_cutover(cutover)
  while shown.status == "running" {
    due = shown.due()
    ensure(not due.is_empty(), "some link has a step to take")
    cora.report_steps(cutover, due)
    shown = cora.read_cutover(cutover)
  }

  ensure(shown.status == "done" and not shown.links.is_empty(), "the cutover is done")
}

// The reply for the largest band has to fit in a request, null channels and all.
fn send_back(cora: Account, band: Url) {
  as_read = json.encode(cora.api.get_json<json.RawJson>(band))
  ensure(cora.send("PUT", band, as_read).status == 200, "the band can be sent back")
  ensure(cora.send("PUT", band, as_read).status == 409, "that copy is then stale")
}

fn main() {
  var server = start(), rng = random.new(1)
  cora = join("cora")

  chain = longest_chain(cora)
  chain_band = cora.register(chain)
  chain_round = cora.open_round(chain_band, largest_terms(kept: 2, lasts: 10s))

  largest = largest_band(cora, edit rng)
  band = cora.register(largest)
  round = cora.open_round(band, largest_terms(kept: kept_count, lasts: 30s))
  prices = List.filled_by(link_count, _ => rng.below(opening_offer))
  cora.make_offers(round, List.filled_by(link_count, at => (long_name(at), prices[at])))

  check_plan(cora, chain_band, chain, cora.wait_for_result(chain_round))

  _ = cora.wait_for_closing(round)
  kill(server)
  server = start()

  result = cora.wait_for_result(round)
  check_plan(cora, band, largest, result)
  check_payments(result, prices)
  cut_over(cora, round)
  send_back(cora, band)
  check_plan(cora, band, largest, result)
  stop(server)
}
