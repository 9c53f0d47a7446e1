// However far its auction has got, a canceled round has to leave no work running, and hold up no
// other round. This needs the built server, since an auction takes no time in a scene.
import exec
import io
import tasks
import ./crowded
import ./harness { Account, ensure, join, kill, start, stop }
import ./shapes { Band, Round, Terms }

fn check_small_round_is_prompt(coordinator: Account) {
  band = coordinator.register(Band { links: [coordinator.link("A", 1, [1])] })
  closes_at = Clock.now() + 1s
  round = coordinator.open_round(band, Terms { keep_channels: [1], closes_at })
  ensure(coordinator.wait_for_result(round).status == "cleared", "a round of one link cleared")
  ensure(Clock.now() < closes_at + 5s, "it cleared within five seconds")
}

// The CPU time that all of the server's threads have used, or none if this system doesn't say.
fn cpu_time(server: exec.Child) -> Duration? {
  stat = io.read("/proc/{Exec.pid(server)}/stat") catch e {
    if e.reason is :missing { return none }
    fail e
  }

  fields = stat.words().list()
  (some(user), some(system)) =
    (fields[13].to_int(), fields[14].to_int()) else panic("those are numbers")
  10ms * (user + system)
}

fn check_server_is_idle(server: exec.Child) {
  before = cpu_time(server) else return
  _ = Timer.sleep(1s)
  ensure(cpu_time(server) is some(after) and after - before < 200ms, "the server is idle")
}

// The server runs two auctions at a time, and one for each coordinator. So Cora's would hold up her
// next round, and with Dora's it would hold up Eve's.
fn cancel_among_offers() {
  server = start("offers", memory: "2G")
  (cora, dora, eve) = (join("cora"), join("dora"), join("eve"))
  bands = (crowded.register(cora), crowded.register(dora))
  (coras, doras) = crowded.open_two_rounds(cora, dora, bands)
  crowded.cancel_during_auction(cora, coras)
  crowded.cancel_during_auction(dora, doras, after: 0s)

  _ = tasks.all(() => check_small_round_is_prompt(cora), () => check_small_round_is_prompt(eve))
  check_server_is_idle(server)
  ensure(cora.api.get_json<Round>(coras).status == "canceled", "the first round stays canceled")
  ensure(cora.api.get_json<Band>(bands.0).version == 1, "its band is as it was")
  stop(server)
}

// With no offers, the auction is one long search for the links that aren't for sale.
fn cancel_during_one_search() {
  server = start("search", memory: "2G")
  cora = join("cora")
  band = crowded.register(cora)
  for after in [0s, 1ms * Random.below(1_000)] {
    crowded.cancel_during_auction(cora, crowded.open_round(cora, band, Clock.now() + 1s), after)
    check_small_round_is_prompt(cora)
    check_server_is_idle(server)
  }

  stop(server)
}

// One auction is run again after the crash, and the other is waiting for its turn.
fn cancel_after_a_crash() {
  var server = start("crash", memory: "2G")
  cora = join("cora")
  (band, other_band) = (crowded.register(cora), crowded.register(cora))
  closes_at = Clock.now() + 15s
  running = crowded.open_round(cora, band, closes_at)
  waiting = crowded.open_round(cora, other_band, closes_at + 1s)
  crowded.make_offers(cora, running)
  _ = cora.wait_for_closing(waiting)

  kill(server)
  server = start("crash", memory: "2G")
  crowded.cancel_during_auction(cora, waiting, 1ms * Random.below(2_000))
  crowded.cancel_during_auction(cora, running, 1ms * Random.below(2_000))
  check_small_round_is_prompt(cora)
  check_server_is_idle(server)
  stop(server)
}

fn main() {
  cancel_among_offers()
  cancel_during_one_search()
  cancel_after_a_crash()
}
