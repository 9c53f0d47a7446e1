// Closing a round on time, through restarts, faults and races.
import sim
import time
import server/scenarios { kill, start, wait }
import ./set_up { Cast, RoundTerms, expect_refusal, register_valley, until_closed, with_server }

with scenarios

fn Cast.wait_for_last_second(self, round: Str) {
  closes_at = time.parse(@cora.client.get(round).text_at("closes_at")) else panic("that's a time")
  wait(closes_at - Clock.now() - 1s)
}

test "at closing, the band gets its new plan, and a link that was bought stays off the air" {
  with_server(() => {
    cast = register_valley()
    round = cast.valley_round_with_offers(RoundTerms { budget: 600 })
    wait(until_closed)
    expect cast.ann.client.get(round).text_at("status") == "cleared"
    expect cast.channels() == ["1", "null", "2"]
    expect_refusal(cast.cora.cancel_round(round), 409, "round_over")

    second = cast.open_round(RoundTerms { budget: 0 })
    expect_refusal(cast.bo.offer(second, "harbor", 1), 409, "link_shut_down")
    wait(until_closed)
    expect cast.ann.client.get(second).text_at("status") == "cleared"
    expect cast.channels() == ["1", "null", "2"]
  })
}

test "a round that fails changes nothing, and its offers don't carry over" {
  with_server(() => {
    cast = register_valley()
    band_before = cast.cora.client.get(cast.band).body
    over_budget = cast.valley_round_with_offers(RoundTerms { budget: 599 })
    wait(until_closed)
    no_offers = cast.open_round()
    wait(until_closed)

    for (round, failure) in [(over_budget, "over_budget"), (no_offers, "no_room")] {
      seen = cast.cora.client.get(round)
      expect seen.text_at("status") == "failed" and seen.text_at("failure") == failure
    }

    expect cast.cora.client.get(cast.band).body == band_before
  })
}

test "a round that was due while the server was down closes when it's back" {
  with_server(() => {
    cast = register_valley()
    _ = cast.valley_round_with_offers()
    kill()
    wait(3h)
    start([])
    wait(10s)
    expect cast.channels() == ["1", "null", "2"]
  })
}

test "whatever fails as a round closes, it ends up cleared" {
  with_server(() => {
    cast = register_valley()
    round = cast.valley_round_with_offers(RoundTerms { lasts: 3s })
    cast.wait_for_last_second(round)
    simulate(() => wait(5s))
    wait(30m)
    expect cast.cora.client.get(round).text_at("status") == "cleared"
    expect cast.channels() == ["1", "null", "2"]
  })
}

test "an offer that races with closing counts if it was accepted, and only then" {
  with_server(() => {
    cast = register_valley()
    round = cast.open_round(RoundTerms { lasts: 3s })
    cast.wait_for_last_second(round)
    offered = simulate(only: [], () => {
      wait(990ms + 1ms * Sim.below(20))
      cast.bo.offer(round, "harbor", 217)
    })

    wait(5s)
    ending = (offered.status(), cast.cora.client.get(round).text_at("status"))
    expect ending == (200, "cleared") or ending == (409, "failed")
  })
}

test "a cancel that races with closing either stops the whole round or is refused" {
  with_server(() => {
    cast = register_valley()
    round = cast.valley_round_with_offers(RoundTerms { lasts: 3s })
    cast.wait_for_last_second(round)
    canceled = simulate(only: [], () => {
      wait(995ms + 1ms * Sim.below(20))
      cast.cora.cancel_round(round)
    })

    wait(5s)
    ending = (canceled.status(), cast.cora.client.get(round).text_at("status"), cast.channels())
    expect ending == (200, "canceled", ["1", "2", "3"])
      or ending == (409, "cleared", ["1", "null", "2"])
  })
}
