// Starts the built server on data that older releases wrote.
import exec
import io
import json
import ./harness { ensure, log_in, start, stop }
import ./shapes { Band }

fn start_on(folder: Setting, files: [(Str, [u8])]) -> exec.Child {
  io.make_folders("{folder}")
  for (name, bytes) in files { io.save("{folder}/{name}", bytes) }
  start(folder)
}

// A release whose bands had no version wrote these files, as it ran README.md's example.
const unversioned = embed "unversioned/"
const old_band = "0664a218ce2e8819b17072898c0cb8d5"
const old_round = "0664a218ce36580b1ec69644444c4b0f"

// This is what that release showed.
const old_result = `
  {"id":"0664a218ce36580b1ec69644444c4b0f","status":"cleared","closes_at":"2027-01-09T12:20:25.000Z",
  "keep_channels":[1],"opening_offer_cents":1000,"step_cents":100,"budget_cents":5000,"total_cents":600,
  "links":[{"name":"ridge","operator":"m0664a218ce0e23c4ec8cd992445a3b33","outcome":"retuned",
  "old_channel":2,"channel":1},{"name":"mill","operator":"m0664a218ce0e23c4ec8cd992445a3b33",
  "outcome":"bought","old_channel":1,"payment_cents":600,"search_gave_up":false}]}
  `

fn an_old_band_gets_a_version() {
  server = start_on("unversioned", unversioned)
  api = log_in("cora").api

  band = api.get_json<Band>("/bands/{old_band}")
  ensure(band.version == 1, "an old band is at version 1")
  ensure(band.links.map(link => link.channel) == [some(1), none], "it has its round's plan")
  result = api.get_json<json.RawJson>("/bands/{old_band}/rounds/{old_round}")
  ensure(result.text() == old_result.replace("\n", ""), "its round's result is as it was")
  stop(server)
}

// The last release without cutovers wrote these files. It ran README.md's example in two bands, and
// was stopped while the second one's round was open.
const before_cutovers = embed "before_cutovers/"

const cleared_round: Url =
  "/bands/0664a3295899183e971f206313efc5f0/rounds/0664a329589d0037434c5c982b742e5c"

const open_round: Url =
  "/bands/0664a3297456a8b4fd39fab0dee879b3/rounds/0664a329745a90ccda6083d7e067c85c"

fn only_new_results_get_a_cutover() {
  server = start_on("before_cutovers", before_cutovers)
  cora = log_in("cora")

  refused = cora.send("POST", "{cleared_round}/cutover", `{}`)
  ensure(refused.is_refusal(409, "stale_band"), "an old result's band counts as stale")

  ensure(cora.wait_for_result(open_round, 1m).status == "cleared", "the open round cleared")
  _ = cora.start_cutover(open_round)
  stop(server)
}

// The last release without undo wrote these files. In its running cutover, Ann has reported that E
// has retuned, and Bob's F hasn't yet.
const before_undo = embed "before_undo/"

const running_cutover: Url =
  "/bands/0664a3e3463d30594b26f6bf18ba77ed/rounds/0664a3e3464118b49ad25d3ea8896980/cutover"

fn a_running_cutover_gets_undo() {
  server = start_on("before_undo", before_undo)
  (cora, ann, bob) = (log_in("cora"), log_in("ann"), log_in("bob"))

  undone = ann.undo(running_cutover, "E", "retune")
  ensure(undone.shows("old_channel"), "an old report is taken back")
  ensure(ann.report(running_cutover, "E", "retune").shows("done"), "it's accepted again")
  cora.cancel(running_cutover)

  for (operator, link) in [(ann, "E"), (bob, "F")] {
    refused = operator.undo(running_cutover, link, "retune")
    ensure(refused.is_refusal(409, "cutover_over"), "a canceled cutover has no undo")
  }

  ensure(cora.read_cutover(running_cutover).links[0].state == "done", "E stays done")
  stop(server)
}

fn main() {
  an_old_band_gets_a_version()
  only_new_results_get_a_cutover()
  a_running_cutover_gets_undo()
}
