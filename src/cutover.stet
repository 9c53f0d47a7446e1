// How far each link has got on its way from the old plan to the new one, and what it may do next.
part cutover_proofs

import ./moves { Move, Moves }
import ./network { Channel, are_far_enough }
import ./rings { completes_ring, has_no_ring, is_ring_for, is_stuck, is_within }

pub type LinkState = old_channel | paused | done
pub data Progress { must_pause: Bool, state: LinkState }

// `links` has an entry for each of the band's links. One that takes no part is `done` from the
// start. Who waits for whom isn't kept, since the band can't change while a cutover is running.
pub data Cutover { links: List<Progress>, is_canceled: Bool }

pub type Next = shut_down | retune | pause | wait

pub table Report | step: Next | leaves: LinkState {
  shut_down      | :shut_down | :done
  retune         | :retune    | :done
  pause          | :pause     | :paused
}

// `waits_for` has the links that are in this one's way, once each and in order.
pub data Turn { next: Next, waits_for: List<Size> }

pub fn Cutover.new(moves: Moves) -> Cutover {
  claim result.is_sound(moves) and not result.is_canceled
  claim every link, move in moves.links {
    result.links[link].state == if move.takes_part() { :old_channel } else { :done }
  }

  must_pause = rings.choose_pauses(moves.waiters)
  links = List.filled_by(moves.links.size, link => Progress {
    must_pause: must_pause[link],
    state: if moves.links[link].takes_part() { :old_channel } else { :done },
  })

  Cutover { links, is_canceled: false }
}

// The code and the claims both call this, so only its own claim would notice a slip.
pub fn Cutover.is_running(self) -> Bool {
  claim result == not (@is_canceled or every link in @links { link.state is :done })

  not @is_canceled and @links.any(link => link.state is not :done)
}

// Returns each link's turn, which is none once it's done.
pub fn Cutover.turns(self, moves: Moves) -> List<Turn?> {
  require @links.size == moves.links.size
  claim result.size == @links.size
  claim every link, turn in result { turn?.next == @next(moves, link) }
  claim every link, turn in result {
    if turn is some(due) { @lists_in_way(moves, link, due.waits_for) }
  }

  in_the_way = @links_in_the_way(moves)
  needs_only_pauses = in_the_way.map(links => links.all(link => @links[link].must_pause))
  List<Turn?>.filled_by(@links.size, link => {
    state = @links[link].state
    if state is :done { return none }

    next: Next = if moves.links[link].is_bought() {
      :shut_down
    } else if in_the_way[link].is_empty() {
      :retune
    } else if state is :old_channel and moves.waiters[link].any(it => needs_only_pauses[it]) {
      :pause
    } else {
      :wait
    }

    Turn { next, waits_for: in_the_way[link] }
  })
}

fn Cutover.links_in_the_way(self, moves: Moves) -> List<List<Size>> {
  require @links.size == moves.links.size
  claim result.size == @links.size
  claim every link, others in result { @lists_in_way(moves, link, others) }

  var in_the_way = List.filled(@links.size, List<Size>())
  for link, progress in @links {
    invariant every others in in_the_way { others.strictly_sorted((a, b) => a < b) }
    invariant every it, others in in_the_way {
      every other: Size {
        others.has(other) == (other < link and @is_in_way(moves, other, it))
      }
    }

    if progress.state is not :old_channel { continue }
    for at, waiter in moves.waiters[link] {
      invariant every it, others in in_the_way {
        every other: Size {
          others.has(other)
            == ((other < link and @is_in_way(moves, other, it))
              or (other == link and moves.waiters[link][..at].has(it)))
        }
      }

      if in_the_way[waiter].last() != some(link) { in_the_way[waiter].push(link) }
    }
  }

  in_the_way
}

// Returns false, and changes nothing, unless that's the link's next step.
pub fn Cutover.accept(edit self, moves: Moves, link: Size, report: Report) -> Bool {
  require link < @links.size and @links.size == moves.links.size
  claim result == (not (old self).is_canceled and (old self).next(moves, link) == some(report.step))
  claim if result { @follows(old self, link, report) } else { self == old self }

  if @is_canceled or @turns(moves)[link]?.next != some(report.step) { return false }
  @links[link].state = report.leaves
  true
}

// Whether this report has been accepted for a link that makes this move. A link that must pause is
// held up by its own ring, so it can't have left its old channel in any other way.
pub fn Progress.has_accepted(self, move: Move, report: Report) -> Bool {
  match report {
    :shut_down => move.is_bought() and @state is :done
    :retune => move.is_retuned() and @state is :done
    :pause => @must_pause and @state is not :old_channel
  }
}

pub type Undo = undone | not_latest | relied_on

// Takes back the link's latest report, unless another link relies on it. A refusal changes nothing.
pub fn Cutover.take_back(edit self, moves: Moves, link: Size, report: Report) -> Undo {
  require link < @links.size and @links.size == moves.links.size and @is_running()
  claim (result is :not_latest) == not (old self).is_latest(moves, link, report)
  claim (result is :undone) == (old self).may_undo(moves, link, report)
  claim self == if result is :undone { (old self).without_latest(link) } else { old self }

  progress = @links[link]
  if progress.state != report.leaves or not progress.has_accepted(moves.links[link], report) {
    return :not_latest
  }

  var undone = copy self
  has_paused = progress.state is :done and progress.must_pause
  undone.links[link].state = if has_paused { :paused } else { :old_channel }
  if undone.is_in_way_of_retuned(moves, link) or undone.withdraws_a_step(self, moves) {
    return :relied_on
  }

  self = undone
  :undone
}

fn Cutover.is_in_way_of_retuned(self, moves: Moves, link: Size) -> Bool {
  @links[link].state is :old_channel and moves.waiters[link].any(it => @links[it].state is :done)
}

// A crew may be acting on any step but `wait` that its link was given.
fn Cutover.withdraws_a_step(self, earlier: Cutover, moves: Moves) -> Bool {
  require @links.size == moves.links.size and earlier.links.size == moves.links.size
  claim result == not @keeps_steps_of(earlier, moves)

  turns = @turns(moves)
  any link, given in earlier.turns(moves) {
    given is some(due) and due.next is not :wait and turns[link]?.next != some(due.next)
  }
}
