// Opening, listing and canceling rounds.
import tasks
import server/scenarios
import ./set_up {
  Cast, expect_refusal, register_valley, round_json, sign_up, valley_json, with_server,
}

with scenarios

test "operators see a round's terms but not its budget, and can't open or cancel one" {
  with_server(() => {
    cast = register_valley()
    Cast { cora, ann, band, .. } = cast
    expect_refusal(ann.client.post("{band}/rounds", round_json()), 403, "not_coordinator")
    round = cast.open_round()
    expect_refusal(ann.cancel_round(round), 403, "not_coordinator")

    expect cora.client.get(round).int_at("budget_cents") == 987_654
    seen = ann.client.get(round)
    expect seen.text_at("status") == "open" and seen.int_at("opening_offer_cents") == 1_000
    expect not seen.contains("budget") and not ann.client.get("{band}/rounds").contains("budget")
    expect sign_up("dee").client.get(round).status() == 404
  })
}

test "terms that make no sense are refused" {
  with_server(() => {
    Cast { cora, band, .. } = register_valley()
    for (right, wrong, field) in [
      (`[1,2]`, `[]`, "keep_channels"),
      (`"step_cents":100`, `"step_cents":0`, "step_cents"),
      (`987654`, `-1`, "budget_cents"),
      (`"closes_at":"2027`, `"closes_at":"2026`, "closes_at"),
    ] {
      reply = cora.client.post("{band}/rounds", round_json().replace(right, wrong))
      expect reply.status() == 400 and reply.text_at("field") == field
    }
  })
}

test "a running round holds its band until it's canceled" {
  with_server(() => {
    cast = register_valley()
    Cast { cora, ann, bo, band } = cast
    round = cast.open_round()
    expect_refusal(cast.revise(valley_json(bo, ann)), 409, "round_running")
    expect_refusal(cora.client.post("{band}/rounds", round_json()), 409, "round_running")

    expect cora.cancel_round(round).text_at("status") == "canceled"
    expect_refusal(cora.cancel_round(round), 409, "round_over")
    expect cast.revise(valley_json(bo, ann)).status() == 200
    _ = cast.open_round()
    listed = ann.client.get("{band}/rounds")
    expect listed.text_at("rounds.0.status") == "open"
      and listed.text_at("rounds.1.status") == "canceled"
  })
}

test "of two rounds that are opened at once, only one runs" {
  with_server(() => {
    Cast { cora, band, .. } = register_valley()
    body = round_json()
    statuses = simulate(
      only: [],
      () => tasks.map_index(2, _ => cora.client.post("{band}/rounds", body).status()),
    )
    expect statuses.sorted() == [201, 409]
  })
}
