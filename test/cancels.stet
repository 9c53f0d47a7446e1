// Cancels rounds during their auctions in the built server, since an auction takes no time in a
// scene.
import ./crowded
import ./harness { ensure, join, start, stop }
import ./shapes { Band, Round }

fn the_next_round_is_prompt() {
  server = start("one", memory: "2G")
  cora = join("cora")
  band = crowded.register(cora)
  round = crowded.open_round(cora, band, Clock.now() + 15s)
  crowded.make_offers(cora, round)
  crowded.cancel_during_auction(cora, round)

  crowded.check_small_round_is_prompt(cora)
  ensure(cora.api.get_json<Round>(round).status == "canceled", "the first round stays canceled")
  ensure(cora.api.get_json<Band>(band).version == 1, "its band is as it was")
  stop(server)
}

fn another_coordinators_round_is_prompt() {
  server = start("two", memory: "2G")
  (cora, dora) = (join("cora"), join("dora"))
  (coras, doras) = crowded.open_two_rounds(cora, dora)
  crowded.cancel_during_auction(cora, coras)
  crowded.cancel_during_auction(dora, doras, after: 0s)
  crowded.check_small_round_is_prompt(join("eve"))
  stop(server)
}

fn main() {
  the_next_round_is_prompt()
  another_coordinators_round_is_prompt()
}
