// Runs the largest cutovers that the limits allow through the built server.
import ./harness { Account, ensure, join, start, stop }
import ./shapes { Band, Conflict, Link, long_name }

// The link starts on the first of its usable channels.
fn link_at(operator: Account, at: Int, usable_channels: [Int]) -> Link {
  operator.link(long_name(at), usable_channels[0], usable_channels)
}

fn pair(first: Int, second: Int) -> Conflict {
  Conflict { between: [long_name(first), long_name(second)] }
}

// Checks that just these links have something to do, and that it's this. Then they all do it at
// once.
fn report_all(cora: Account, cutover: Url, did: Str, links: [Int]) {
  due = cora.read_cutover(cutover).due()
  ensure(due.map(link => copy link.name) == links.map(long_name), "the right links are due")
  ensure(due.all(link => link.next == did), "they have the right step")
  cora.report_steps(cutover, due)
}

// Like `report_all`, but the first link's report is also taken back before the others come, which
// works, and after, when it's relied on.
fn report_all_with_undos(cora: Account, cutover: Url, did: Str, links: [Int]) {
  first = long_name(links[0])
  ensure(cora.report(cutover, first, did).status == 200, "the first report is accepted")
  ensure(cora.undo(cutover, first, did).status == 200, "it's taken back")
  report_all(cora, cutover, did, links)
  ensure(cora.undo(cutover, first, did).status == 409, "a report that's relied on stands")
}

fn every_other(from: Int, count: Size) -> List<Int> { List.filled_by(count, at => from + 2 * at) }

// The last link loses its channel, so each link of a chain has to swap with its neighbors.
fn longest_chain(cora: Account) {
  links = List.filled_by(1_999, at => link_at(cora, at, if at % 2 == 0 { [1, 2] } else { [2, 1] }))
  pairs = List.filled_by(1_998, at => pair(at, at + 1))
  band = Band {
    links: links + [link_at(cora, 1_999, [3, 1])],
    interference: pairs + [pair(1_999, 0)],
  }

  cutover = cora.set_up_cutover(band, [1, 2])

  shown = cora.read_cutover(cutover).links
  ensure(shown.size == 2_000, "every link is retuned")
  ensure(shown.all(link => link.must_pause == (link.next == "pause")), "each pause is due at once")
  report_all(cora, cutover, "pause", every_other(1, 999))
  report_all(cora, cutover, "retune", every_other(0, 1_000))
  report_all(cora, cutover, "retune", every_other(1, 1_000))
  ensure(cora.read_cutover(cutover).status == "done", "the chain's cutover is done")
}

// Two sides swap channels, and each link is in the way of the whole other side. That's the longest
// reply.
fn widest_swap(cora: Account) {
  links = List.filled_by(446, at => link_at(cora, at, if at % 2 == 0 { [1, 2] } else { [2, 1] }))
  (evens, odds) = (every_other(0, 223), every_other(1, 223))
  pairs = evens.flat_map(even => odds.map(odd => pair(even, odd)))
  band = Band { links: links + [link_at(cora, 446, [3, 1])], interference: pairs + [pair(446, 0)] }
  cutover = cora.set_up_cutover(band, [1, 2])

  waits = cora.read_cutover(cutover).links.sum(link => link.waits_for.size)
  ensure(waits == 2 * pairs.size + 1, "every wait is shown")
  report_all_with_undos(cora, cutover, "pause", odds)
  report_all(cora, cutover, "retune", evens)
  report_all(cora, cutover, "retune", odds + [446])
  ensure(cora.read_cutover(cutover).status == "done", "the swap's cutover is done")
}

// 80 groups each move up a channel, so every link holds up all of the groups before its own. That's
// the longest search for rings.
fn deepest_queue(cora: Account) {
  links = List.filled_by(2_000, at => link_at(cora, at, [1 + at / 25, 2 + at / 25]))
  var pairs = List<Conflict>()
  for at in 25..2_000 {
    for earlier in 0..25 { pairs.push(pair(at, (at / 25 - 1) * 25 + earlier)) }
  }

  cutover =
    cora.set_up_cutover(Band { links, interference: pairs }, List.filled_by(80, at => at + 2))
  shown = cora.read_cutover(cutover).links
  ensure(shown.size == 2_000 and not shown.any(link => link.must_pause), "a queue needs no pause")
  report_all_with_undos(cora, cutover, "retune", List.filled_by(25, at => 1_975 + at))
  cora.cancel(cutover)
}

fn main() {
  server = start()
  cora = join("cora")
  longest_chain(cora)
  widest_swap(cora)
  deepest_queue(cora)
  stop(server)
}
