// The rules for who waits, and proofs that a cutover which follows them is safe and never stuck.
part of cutover

// ## The rules

pub spec fn Cutover.is_in_way(self, moves: Moves, link: Int, other: Int) -> Bool {
  @links.get(link)?.state is some(:old_channel)
    and moves.waiters.get(link) is some(waiters)
    and any waiter in waiters { waiter == other }
}

// Whether these are the links in this one's way, once each and in order.
pub spec fn Cutover.lists_in_way(self, moves: Moves, link: Int, others: [Size]) -> Bool {
  others.strictly_sorted((a, b) => a < b)
    and every other: Size { others.has(other) == @is_in_way(moves, other, link) }
}

spec fn Cutover.is_clear(self, moves: Moves, link: Int) -> Bool {
  every other in 0..@links.size { not @is_in_way(moves, other, link) }
}

spec fn Cutover.needs_only_pauses(self, moves: Moves, link: Int) -> Bool {
  every other, progress in @links { progress.must_pause or not @is_in_way(moves, other, link) }
}

pub spec fn Cutover.next(self, moves: Moves, link: Int) -> Next? {
  (some(progress), some(move)) = (@links.get(link), moves.links.get(link)) else return none
  if progress.state is :done { return none }
  if move.is_bought() { return :shut_down }
  if @is_clear(moves, link) { return :retune }
  clears_a_way = any other in 0..@links.size {
    @is_in_way(moves, link, other) and @needs_only_pauses(moves, other)
  }

  if clears_a_way { :pause } else { :wait }
}

// Whether this is `earlier` with just that report added.
pub spec fn Cutover.follows(self, earlier: Cutover, link: Int, report: Report) -> Bool {
  earlier.links.get(link) is some(progress)
    and @is_canceled == earlier.is_canceled
    and @links == earlier.links.with_item_at(link, Progress { ..progress, state: report.leaves })
}

// ## What's true from the start, and after each report

spec fn Cutover.stayers(self) -> [Bool] { @links.map(link => not link.must_pause) }

spec fn Cutover.unmoved_stayers(self) -> [Bool] {
  @links.map(link => not link.must_pause and link.state is :old_channel)
}

// The links that needn't pause form no ring, and one that must is held up by its ring until it
// does.
pub spec fn Cutover.is_sound(self, moves: Moves) -> Bool {
  @links.size == moves.links.size
    and has_no_ring(moves.waiters, @stayers())
    and every link, progress in @links {
      match progress.state {
        :old_channel => moves.links[link].takes_part()
          and (not progress.must_pause or completes_ring(moves.waiters, @unmoved_stayers(), link))
        :paused => moves.links[link].is_retuned() and progress.must_pause
        :done => @is_clear(moves, link)
      }
    }
}

proof fn pauses_before_it_retunes(cutover: Cutover, moves: Moves, link: Size) {
  require cutover.is_sound(moves), link < cutover.links.size
  require cutover.links[link].must_pause and cutover.links[link].state is :old_channel
  claim not cutover.is_clear(moves, link) and moves.links[link].is_retuned()
}

pub proof fn stays_sound(
  earlier: Cutover,
  later: Cutover,
  moves: Moves,
  link: Size,
  report: Report,
) {
  require earlier.is_sound(moves),
    earlier.next(moves, link) == some(report.step),
    later.follows(earlier, link, report)
  claim later.is_sound(moves)

  prove every other in 0..later.links.size {
    if completes_ring(moves.waiters, earlier.unmoved_stayers(), other)
        and earlier.links[other].state is :old_channel {
      completes_ring(moves.waiters, later.unmoved_stayers(), other)
    }
  } by {
    prove every group: List<Bool> {
      if is_ring_for(moves.waiters, earlier.unmoved_stayers(), other, group) {
        is_ring_for(moves.waiters, later.unmoved_stayers(), other, group)
      }
    } by {
      // No link of a ring can retune, so a report from one of them is the pause that ends it.
      prove if group[link] { earlier.links[link].must_pause }
    }
  }
}

// ## What that guarantees

// The channel that the reports leave a link on.
spec fn Cutover.channel(self, moves: Moves, link: Int) -> Channel? {
  (some(progress), some(move)) = (@links.get(link), moves.links.get(link)) else return none
  match progress.state {
    :old_channel => move.old_channel
    :paused => none
    :done => move.channel
  }
}

spec fn Cutover.has_retuned(self, moves: Moves, link: Int) -> Bool {
  moves.links.get(link)?.old_channel is some(former)
    and @channel(moves, link) is some(present)
    and present != former
}

// If the new plan is legal, no link that has retuned interferes with any link on the air.
pub proof fn no_retune_interferes(cutover: Cutover, moves: Moves) {
  require cutover.is_sound(moves)
  require every pair in moves.conflicts {
    are_far_enough(pair.reach, moves.links[pair.first].channel, moves.links[pair.second].channel)
  }

  claim every pair in moves.conflicts {
    if cutover.has_retuned(moves, pair.first) or cutover.has_retuned(moves, pair.second) {
      are_far_enough(
        pair.reach,
        cutover.channel(moves, pair.first),
        cutover.channel(moves, pair.second),
      )
    }
  }
}

spec fn Cutover.has_step(self, moves: Moves, link: Int) -> Bool {
  @next(moves, link) is some(:shut_down | :retune | :pause)
}

// A running cutover has a link whose next step isn't to wait.
pub proof fn is_never_stuck(cutover: Cutover, moves: Moves) {
  require cutover.is_sound(moves), cutover.is_running()
  claim any link in 0..cutover.links.size { cutover.has_step(moves, link) }

  if any link in 0..cutover.links.size { cutover.has_step(moves, link) } { return }

  // Otherwise each unfinished link waits for one that needn't pause, so those would form a ring.
  group = cutover.unmoved_stayers()
  prove every link, progress in cutover.links {
    if progress.state is not :done { not cutover.needs_only_pauses(moves, link) }
  }

  prove is_stuck(moves.waiters, group)
}

// One link's report never changes another's next step, unless that was to wait.
pub proof fn steps_stand(
  earlier: Cutover,
  later: Cutover,
  moves: Moves,
  link: Size,
  report: Report,
  other: Size,
) {
  require earlier.is_sound(moves),
    earlier.next(moves, link) == some(report.step),
    later.follows(earlier, link, report)
  require other != link, earlier.has_step(moves, other)
  claim later.next(moves, other) == earlier.next(moves, other)

  stays_sound(earlier, later, moves, link, report)

  if earlier.next(moves, other) is some(:pause) { pauses_before_it_retunes(later, moves, other) }
}

// A report counts as accepted from the moment that it is, and for good.
pub proof fn remembers_reports(
  earlier: Cutover,
  later: Cutover,
  moves: Moves,
  link: Size,
  report: Report,
  asked: Report,
) {
  require earlier.is_sound(moves),
    earlier.next(moves, link) == some(report.step),
    later.follows(earlier, link, report)
  claim not earlier.links[link].has_accepted(moves.links[link], report)
  claim later.links[link].has_accepted(moves.links[link], asked)
    == (asked == report or earlier.links[link].has_accepted(moves.links[link], asked))
}
