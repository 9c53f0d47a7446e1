// A round's result, and what each party is shown of it.
import server/scenarios { wait }
import ./set_up {
  Cast, RoundTerms, band_json, on_same, register_band, register_valley, until_closed, valley_json,
  with_server,
}

with scenarios

test "the coordinator sees the whole result, and an operator only its own links" {
  with_server(() => {
    cast = register_valley()
    Cast { cora, ann, bo, .. } = cast
    round = cast.valley_round_with_offers()
    wait(until_closed)

    whole = cora.client.get(round)
    expect whole.int_at("total_cents") == 600
    expected = `
      [{"name":"ridge","operator":"ANN","outcome":"unchanged","old_channel":1,"channel":1},
      {"name":"harbor","operator":"BO","outcome":"bought","old_channel":2,"payment_cents":600,"search_gave_up":false},
      {"name":"mill","operator":"BO","outcome":"retuned","old_channel":3,"channel":2}]
      `
    expect whole.json_at("links")
      == expected.replace("\n", "").replace("ANN", ann.id).replace("BO", bo.id)

    (anns, bos) = (ann.client.get(round), bo.client.get(round))
    expect anns.int_at("links.size") == 1 and anns.json_at("links.0") == whole.json_at("links.0")
    expect bos.int_at("links.size") == 2 and bos.json_at("links.0") == whole.json_at("links.1")
    expect not anns.contains("total") and not bos.contains("total")

    // Harbor has no part in a later round.
    second = cast.open_round()
    wait(until_closed)
    later = cora.client.get(second)
    expect later.int_at("links.size") == 2 and later.int_at("total_cents") == 0
  })
}

test "an operator who's dropped from the band still sees what it was paid, but no later round" {
  with_server(() => {
    cast = register_valley()
    Cast { cora, ann, bo, band } = cast
    round = cast.valley_round_with_offers()
    wait(until_closed)
    expect cast.revise(valley_json(ann, ann)).status() == 200

    expect bo.client.get(round).int_at("links.0.payment_cents") == 600
    expect bo.client.get("{round}/offers").int_at("offers.size") == 2
    expect ann.client.get(round).int_at("links.size") == 1
    expect bo.client.get(cast.open_round()).status() == 404
  })
}

test "a link is paid the offer that its rival refused, or the one before if it refused that too" {
  with_server(() => {
    cast = register_band((ann, bo) => {
      band_json([ann.link("A", 1, [1]), bo.link("B", 1, [1])], on_same(["AB"]))
    })

    // The offers are 1,000, 700, 400, 100 and 0.
    round = cast.open_round(RoundTerms { kept: [1], step: 300, budget: 5_000 })
    (anns_price, bos_price, payment) = each((150, 50, 100), (150, 120, 400), (50, 0, 0))
    expect cast.ann.offer(round, "A", anns_price).status() == 200
    expect cast.bo.offer(round, "B", bos_price).status() == 200
    wait(until_closed)

    result = cast.cora.client.get(round)
    expect result.text_at("status") == "cleared"
    expect result.text_at("links.0.outcome") == "unchanged"
    expect result.text_at("links.1.outcome") == "bought"
    expect result.int_at("links.1.payment_cents") == payment
  })
}
