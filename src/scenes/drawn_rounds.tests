// Rounds in drawn bands, most of them against the slow model in model.tests.
import json { Json }
import random
import server/scenarios { kill, start, wait }
import ../model
import ../network { Channel, Network }
import ../samples
import ../terms { Cents, Terms }
import ./set_up {
  BandJson, Cast, LinkJson, PairJson, Person, RoundTerms, expect_refusal, register_band,
  register_valley, until_closed, with_server,
}

with scenarios

fn as_json(band: Network) -> BandJson {
  BandJson {
    name: "Drawn",
    links: band.links.map(link => LinkJson {
      name: link.name,
      operator: link.operator,
      channel: link.channel,
      usable_channels: link.usable_channels,
    }),
    interference: band.conflicts.map(pair => PairJson {
      between: [band.links[pair.first].name, band.links[pair.second].name],
      on: pair.reach,
    }),
  }
}

// The names are shuffled, so that a revision gives one to another link or another operator.
fn Cast.revise_at_random(self, edit rng: random.Rng) -> Network {
  var band = samples.small_network(edit rng, 6)
  names = rng.sample<Text>(["a", "ab", "b", "c", "d", "e"], band.links.size)
  for at, edit link in band.links {
    link.name = names[at]
    link.operator = if rng.chance(0.5) { @ann.id } else { @bo.id }
  }

  expect @revise(json.encode(as_json(band))).status() == 200
  band
}

// Places, changes and withdraws offers, and returns each link's price at the end.
fn Cast.offer_at_random(self, round: Str, band: Network, edit rng: random.Rng) -> List<Cents?> {
  var prices = List<Cents?>.filled(band.links.size, none)
  for _ in 0..3 * prices.size {
    at = rng.below(prices.size)
    link = band.links[at]
    operator = if link.operator == @ann.id { @ann } else { @bo }
    price: Cents? = if rng.chance(0.1) { none } else { rng.below(1_100) }
    reply = if price is some(sealed) {
      operator.offer(round, link.name, sealed)
    } else {
      operator.client.delete("{round}/offers/{link.name}")
    }

    if link.channel is none {
      expect_refusal(reply, 409, "link_shut_down")
    } else {
      expect reply.status()
        == if price is not none { 200 } else if prices[at] is none { 404 } else { 204 }
      prices[at] = price
    }
  }

  prices
}

data SettledJson is Json { name: Text, operator: Text, channel: Channel?, payment_cents: Int? }

data ResultJson is Json {
  status: Text,
  failure: Text?,
  total_cents: Int?,
  links: List<SettledJson> = [],
}

// Compares a round's result with the model's, and moves the band's links to their new channels.
fn check_result(result: ResultJson, edit band: Network, terms: Terms, prices: [Cents?]) {
  due = model.payments(band, terms, prices) else {
    expect result.failure == "no_room"
    return
  }

  total = due.sum(each => each else 0)
  if total > terms.budget {
    expect result.failure == "over_budget"
    return
  }

  expect result.status == "cleared" and result.total_cents == total
  expect result.links.size == band.links.count(link => link.channel is not none)
  var plan = Map<Size, Channel>()
  for at, edit link in band.links {
    if link.channel is none { continue }
    settled = result.links.first_where(it => it.name == link.name) else panic("a link is missing")
    expect settled.operator == link.operator and settled.payment_cents == due[at]
    expect (settled.channel is none) == (due[at] is not none)
    link.channel = settled.channel
    channel = settled.channel else continue
    expect terms.kept.has(channel) and link.usable_channels.has(channel)
    plan[at] = channel
  }

  expect model.is_quiet(band, plan)
}

test "through revisions and restarts, each round ends as the model says, and stays so" (seed: u32) {
  set_time_limit(2m)
  with_server(() => {
    cast = register_valley()
    cora = cast.cora.client
    var rng = random.new(seed), results = Map<Text, Text>()
    var band = cast.revise_at_random(edit rng)
    for _ in 0..4 {
      terms = Terms {
        kept: rng.sample<Channel>([1, 2, 3, 4, 5], 2 + rng.below(2)),
        opening_offer: 1_000,
        step: 100,
        budget: rng.below(3_000),
      }

      round = cast.open_round(RoundTerms { kept: terms.kept, budget: terms.budget })
      prices = cast.offer_at_random(round, band, edit rng)
      if rng.chance(0.3) {
        kill()
        start([])
      }

      is_canceled = rng.chance(0.15)
      if is_canceled { expect cast.cora.cancel_round(round).status() == 200 }
      wait(until_closed)
      results[round] = cora.get(round).body
      if not is_canceled {
        check_result(json.decode<ResultJson>(results[round]), edit band, terms, prices)
      }

      expect json.decode<BandJson>(cora.get(cast.band).body) == as_json(band)
      if rng.chance(0.5) { cast.send_back() }
      if rng.chance(0.4) { band = cast.revise_at_random(edit rng) }
    }

    for round, result in results { expect cora.get(round).body == result }
  })
}

fn run_by(operator: Person, network: Network) -> BandJson {
  var band = as_json(network)
  for edit link in band.links { link.operator = operator.id }
  band
}

test "a crowded band that already fits in the kept channels loses no link, and costs nothing" {
  set_time_limit(2m)
  with_server(() => {
    var rng = random.new(1)
    crowded = samples.quiet_network(edit rng, 150, 1_200, 6)
    cast = register_band((ann, _) => json.encode(run_by(ann, crowded)))
    Cast { cora, ann, band, .. } = cast

    round = cast.open_round(RoundTerms { kept: samples.channels_up_to(6) })
    for link in crowded.links { expect ann.offer(round, link.name, 500).status() == 200 }
    wait(until_closed)

    expect cora.client.get(round).int_at("total_cents") == 0
    expect json.decode<BandJson>(cora.client.get(band).body) == run_by(ann, crowded)
  })
}
