// Reports, undos and cancels in the built server: whether they go through once other accounts have
// filled its memory, and how much of it their keys take.
import exec
import json
import unix
import ./harness { Account, Reply, ensure, join, kill, start, stop }
import ./shapes { Band, Conflict, Progress, channels_up_to, long_name }

// Each of the band's links can use every channel.
fn send_wide_band(coordinator: Account, link_count: Size) -> Reply {
  links = List.filled_by(link_count, at => coordinator.link("L{at}", 1, channels_up_to(256)))
  coordinator.send("POST", "/bands", json.encode(Band { links }))
}

// Registers smaller and smaller bands, until there's no room for one of a single link.
fn fill_memory() {
  fillers = List.filled_by(6, at => join("filler{at}"))
  var sent = 0
  for links in [400, 20, 1] {
    loop {
      filler = fillers[sent % fillers.size]
      sent += 1
      status = send_wide_band(filler, links).status
      if status == 507 { break }

      // Near the limit, the server may also stop a large request that it's still reading.
      ensure(status is 201 | 500 | 503, "only memory limits the bands")
    }
  }
}

fn a_busy_account_reports() {
  var server = start("busy", memory: "200M")
  (cora, ann) = (join("cora"), join("ann"))
  links = List.filled_by(2_000, at => ann.link("L{at}", 2, [1, 2]))
  cutover = cora.set_up_cutover(Band { links }, [1])
  ensure(ann.report(cutover, "L0", "retune", "a").shows("done"), "L0 is done")

  fill_memory()
  for at in 1..=1_998 {
    key: Text = "key-{at}"
    reply = ann.report(cutover, "L{at}", "retune", key)
    ensure(reply.shows("done"), "each report is accepted")
  }

  undone = ann.undo(cutover, "L0", "retune", "b")
  ensure(undone.shows("old_channel"), "L0's report is taken back")
  resent = ann.report(cutover, "L0", "retune", "a")
  ensure(resent.is_refusal(409, "superseded"), "a key that's remembered still counts")

  kill(server)
  server = start("busy", memory: "200M")
  for at, link in cora.read_cutover(cutover).links {
    ensure(link.state == if at is 0 | 1_999 { "old_channel" } else { "done" }, "all of it is saved")
  }

  cora.cancel(cutover, "c")
  cora.cancel(cutover, "c")  // It can be resent.
  stop(server)
}

fn a_report_is_repeated() {
  server = start("repeated", memory: "200M")
  (cora, ann, bob) = (join("cora"), join("ann"), join("bob"))
  links = [ann.link("E", 3, [1, 3]), bob.link("F", 4, [2, 4])]
  cutover = cora.set_up_cutover(Band { links }, [1, 2])

  fill_memory()
  ensure(ann.report(cutover, "E", "retune", "a").shows("done"), "E is done")
  ensure(ann.report(cutover, "E", "retune", "b").shows("done"), "Ann can repeat it")
  ensure(cora.report(cutover, "E", "retune", "b").shows("done"), "so can Cora")
  ensure(send_wide_band(cora, 400).status == 507, "a new band is refused")
  stop(server)
}

fn memory_of(server: exec.Child) -> Int {
  :ok(process) = unix.Machine.process(Exec.pid(server)) else panic("the server is running")
  process.memory else panic("this system doesn't report a process's memory")
}

// The last link waits for all the others, so each reply to its pause is about 130 KB.
fn keys_take_little_room() {
  var server = start("keys", memory: "2G")
  (cora, ann) = (join("cora"), join("ann"))
  last = long_name(1_999)
  others = List.filled_by(1_999, at => ann.link(long_name(at), 3, [3, 5]))
  interference = others.map(link => Conflict { between: [last, link.name], on: "neighboring" })
  links = others + [ann.link(last, 4, [2, 4])]
  cutover = cora.set_up_cutover(Band { links, interference }, [2, 5])
  ensure(cora.report(cutover, last, "pause").shows("paused"), "the last link pauses")

  limit = memory_of(server) + 50_000_000
  for at in 0..=6_000 {
    key: Text = "key-{at % 6_000}"  // The last request resends the first.
    reply = cora.report(cutover, last, "pause", key)
    ensure(reply.shows("paused"), "the pause is repeated")
    ensure(json.decode<Progress>(reply.body).waits_for.size == 1_999, "every wait is shown")
  }

  ensure(memory_of(server) < limit, "the server grew by less than 50 MB")
  stop(server)
  server = start("keys", memory: "2G")
  ensure(memory_of(server) < limit, "it's no larger after a restart")
  stop(server)
}

fn main() {
  a_report_is_repeated()
  a_busy_account_reports()
  keys_take_little_room()
}
