// Reports, undos and cancels in the built server: whether they go through once other accounts have
// filled its memory, and how much of it their keys take.
import exec
import json
import unix
import ./harness { Account, Band, Conflict, Shown, channels_up_to, ensure, join, start, stop }

const retune = `{"did": "retune"}`
const pause = `{"did": "pause"}`

fn wide_band(operator: Account, links: Size) -> Band {
  Band { links: List.filled_by(links, at => operator.link("L{at}", 1, channels_up_to(256))) }
}

// Registers smaller and smaller bands, until there's no room for one of a single link.
fn fill_memory() {
  fillers = List.filled_by(6, at => join("filler{at}"))
  var sent = 0
  for links in [400, 20, 1] {
    loop {
      filler = fillers[sent % fillers.size]
      sent += 1
      (status, _) = filler.post("/bands", json.encode(wide_band(filler, links)))
      if status == 507 { break }

      // Near the limit, the server may also stop a large request that it's still reading.
      ensure(status is 201 | 500 | 503, "only memory limits the bands")
    }
  }
}

fn shows(reply: (Int, Shown), state: Str) -> Bool { reply.0 == 200 and reply.1.state == state }

fn a_busy_account_reports() {
  var server = start("busy", "200M")
  (cora, ann) = (join("cora"), join("ann"))
  links = List.filled_by(2_000, at => ann.link("L{at}", 2, [1, 2]))
  cutover = cora.start_cutover(Band { links }, [1])
  ensure(shows(ann.post("{cutover}/links/L0", retune, "a"), "done"), "L0 is done")

  fill_memory()
  for at in 1..=1_998 {
    key: Text = "key-{at}"
    reply = ann.post("{cutover}/links/L{at}", retune, key)
    ensure(shows(reply, "done"), "each report is accepted")
  }

  undone = ann.post("{cutover}/links/L0/undo", retune, "b")
  ensure(shows(undone, "old_channel"), "L0's report is taken back")
  (status, resent) = ann.post("{cutover}/links/L0", retune, "a")
  ensure(status == 409 and resent.error == "superseded", "a key that's remembered still counts")

  _ = exec.stop(server, :kill, 0s)
  server = start("busy", "200M")
  for at, link in cora.api.get_json<Shown>(cutover).links {
    ensure(link.state == if at is 0 | 1_999 { "old_channel" } else { "done" }, "all of it is saved")
  }

  ensure(cora.post("{cutover}/cancel", `{}`, "c").0 == 200, "the cutover is canceled")
  ensure(cora.post("{cutover}/cancel", `{}`, "c").0 == 200, "the cancel can be resent")
  stop(server)
}

fn a_report_is_repeated() {
  server = start("repeated", "200M")
  (cora, ann, bob) = (join("cora"), join("ann"), join("bob"))
  links = [ann.link("E", 3, [1, 3]), bob.link("F", 4, [2, 4])]
  cutover = cora.start_cutover(Band { links }, [1, 2])

  fill_memory()
  ensure(shows(ann.post("{cutover}/links/E", retune, "a"), "done"), "E is done")
  ensure(shows(ann.post("{cutover}/links/E", retune, "b"), "done"), "Ann can repeat it")
  ensure(shows(cora.post("{cutover}/links/E", retune, "b"), "done"), "so can Cora")
  ensure(cora.post("/bands", json.encode(wide_band(cora, 400))).0 == 507, "a new band is refused")
  stop(server)
}

fn memory_of(server: exec.Child) -> Int {
  :ok(process) = unix.Machine.process(Exec.pid(server)) else panic("the server is running")
  process.memory else panic("this system doesn't report a process's memory")
}

// The last link waits for all the others, so each reply to its pause is about 130 KB.
fn keys_take_little_room() {
  var server = start("keys", "2G")
  (cora, ann) = (join("cora"), join("ann"))
  last = Int(1_999).zero_pad(64)
  others = List.filled_by(1_999, at => ann.link(at.zero_pad(64), 3, [3, 5]))
  interference = others.map(link => Conflict { between: [last, link.name], on: "neighboring" })
  links = others + [ann.link(last, 4, [2, 4])]
  cutover = cora.start_cutover(Band { links, interference }, [2, 5])
  path: Url = "{cutover}/links/{last}"
  ensure(shows(cora.post(path, pause), "paused"), "the last link pauses")

  limit = memory_of(server) + 50_000_000
  for at in 0..=6_000 {
    key: Text = "key-{at % 6_000}"  // The last request resends the first.
    reply = cora.post(path, pause, key)
    ensure(shows(reply, "paused") and reply.1.waits_for.size == 1_999, "every wait is shown")
  }

  ensure(memory_of(server) < limit, "the server grew by less than 50 MB")
  stop(server)
  server = start("keys", "2G")
  ensure(memory_of(server) < limit, "it's no larger after a restart")
  stop(server)
}

fn main() {
  a_report_is_repeated()
  a_busy_account_reports()
  keys_take_little_room()
}
