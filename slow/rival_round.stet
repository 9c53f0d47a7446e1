// One of two crowded rounds is canceled during its auction. The other has to get the result that it
// would have had anyway.
//
// The gate doesn't run this. Run it in an empty folder, with PROGRAM, PORT and URL set.
import ../test/crowded
import ../test/harness { ensure, join, start, stop }

fn main() {
  server = start(memory: "2G")
  (cora, dora) = (join("cora"), join("dora"))
  bands = (crowded.register(cora), crowded.register(dora))
  (coras, doras) = crowded.open_two_rounds(cora, dora, bands)
  crowded.cancel_during_auction(cora, coras)

  result = dora.wait_for_result(doras)
  ensure(result.links.count(link => link.outcome == "bought") == 739, "739 links are bought")
  ensure(result.total_cents == 697_679, "they cost 697,679")
  stop(server)
}
