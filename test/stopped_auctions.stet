// However far its auction has got, a canceled round has to leave no work running in the built
// server.
import exec
import io
import ./crowded
import ./harness { Account, ensure, join, kill, start, stop }

// The CPU time that all of the server's threads have used, or none if this system doesn't say.
fn cpu_time(server: exec.Child) -> Duration? {
  stat = io.read("/proc/{Exec.pid(server)}/stat") catch e {
    if e.reason is :missing { return none }
    fail e
  }

  fields = stat.words().list()
  (some(user), some(system)) =
    (fields[13].to_int(), fields[14].to_int()) else panic("those are numbers")
  10ms * (user + system)
}

// Each canceled round is followed by one that's prompt, and then by a server with nothing to do.
fn check_nothing_is_left(server: exec.Child, coordinator: Account) {
  crowded.check_small_round_is_prompt(coordinator)
  before = cpu_time(server) else return
  _ = Timer.sleep(1s)
  ensure(cpu_time(server) is some(after) and after - before < 200ms, "the server is idle")
}

fn main() {
  var server = start(memory: "2G")
  cora = join("cora")
  (band, other_band) = (crowded.register(cora), crowded.register(cora))

  // With no offers, the auction is one long search for the links that aren't for sale.
  for after in [0s, 1ms * Random.below(1_000)] {
    crowded.cancel_during_auction(cora, crowded.open_round(cora, band, Clock.now() + 1s), after)
    check_nothing_is_left(server, cora)
  }

  // One auction is run again after a crash, and the other is waiting for its turn.
  closes_at = Clock.now() + 15s
  running = crowded.open_round(cora, band, closes_at)
  waiting = crowded.open_round(cora, other_band, closes_at + 1s)
  crowded.make_offers(cora, running)
  _ = cora.wait_for_closing(waiting)
  kill(server)
  server = start(memory: "2G")
  crowded.cancel_during_auction(cora, waiting, 1ms * Random.below(2_000))
  crowded.cancel_during_auction(cora, running, 1ms * Random.below(2_000))
  check_nothing_is_left(server, cora)
  stop(server)
}
