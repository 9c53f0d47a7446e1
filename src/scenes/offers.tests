// Sealing, changing and withdrawing offers.
import tasks
import server/scenarios { wait }
import ./set_up { Cast, expect_refusal, register_valley, valley_json, with_server }

with scenarios

test "an operator seals, changes and withdraws offers for its own links" {
  with_server(() => {
    cast = register_valley()
    Cast { cora, ann, bo, .. } = cast
    round = cast.open_round()
    for (link, price) in [("harbor", 300), ("mill", 400), ("mill", 450)] {
      expect bo.offer(round, link, price).status() == 200
    }

    expect bo.offer(round, "mill", -1).status() == 400
    expect bo.client.delete("{round}/offers/harbor").status() == 204
    expect bo.client.delete("{round}/offers/harbor").status() == 404
    for other in [ann, cora] {
      expect other.offer(round, "mill", 1).status() == 404
      expect other.client.delete("{round}/offers/mill").status() == 404
      expect other.client.get("{round}/offers").body == `{"offers":[]}`
    }

    expect bo.client.get("{round}/offers").body == `{"offers":[{"link":"mill","price_cents":450}]}`
  })
}

test "whatever fails as operators make offers at once, each acknowledged one is kept" {
  with_server(() => {
    cast = register_valley()
    round = cast.open_round()
    wanted = [(cast.ann, "ridge"), (cast.bo, "harbor"), (cast.bo, "mill")]
    replies = simulate(() => tasks.map(wanted, ((person, link)) => person.offer(round, link, 400)))
    for at, (person, link) in wanted {
      if replies[at].end is :status(200) {
        expect person.client.get("{round}/offers").contains(link)
      }
    }
  })
}

test "offers are fixed from the closing time on" {
  with_server(() => {
    cast = register_valley()
    round = cast.open_round()
    wait(59m)
    expect cast.bo.offer(round, "mill", 400).status() == 200
    wait(1m)
    expect_refusal(cast.bo.offer(round, "mill", 1), 409, "round_closed")
    expect_refusal(cast.bo.client.delete("{round}/offers/mill"), 409, "round_closed")
  })
}

test "a link's new operator can't read the offers of its last one" {
  with_server(() => {
    cast = register_valley()
    Cast { cora, ann, bo, band } = cast
    round = cast.open_round()
    _ = ann.offer(round, "ridge", 400)
    _ = cora.cancel_round(round)
    expect cast.revise(valley_json(bo, ann)).status() == 200
    expect bo.client.get("{round}/offers").int_at("offers.size") == 0
  })
}
