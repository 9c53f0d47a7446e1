// The rules for who waits, and proofs that a cutover which follows them is safe and never stuck.
part of cutover

// ## The rules

pub spec fn Cutover.is_in_way(self, moves: Moves, link: Int, other: Int) -> Bool {
  @links.get(link)?.state is some(:old_channel)
    and moves.waiters.get(link) is some(waiters)
    and any waiter in waiters { waiter == other }
}

// Whether these are the links in this one's way, once each and in order.
pub spec fn Cutover.lists_in_way(self, moves: Moves, link: Int, others: [Size]) -> Bool {
  others.strictly_sorted((a, b) => a < b)
    and every other: Size { others.has(other) == @is_in_way(moves, other, link) }
}

spec fn Cutover.is_clear(self, moves: Moves, link: Int) -> Bool {
  every other in 0..@links.size { not @is_in_way(moves, other, link) }
}

spec fn Cutover.needs_only_pauses(self, moves: Moves, link: Int) -> Bool {
  every other, progress in @links { progress.must_pause or not @is_in_way(moves, other, link) }
}

pub spec fn Cutover.next(self, moves: Moves, link: Int) -> Next? {
  (some(progress), some(move)) = (@links.get(link), moves.links.get(link)) else return none
  if progress.state is :done { return none }
  if move.is_bought() { return :shut_down }
  if @is_clear(moves, link) { return :retune }
  clears_a_way = any other in 0..@links.size {
    @is_in_way(moves, link, other) and @needs_only_pauses(moves, other)
  }

  if clears_a_way { :pause } else { :wait }
}

// Whether this is `earlier` with just that report added.
pub spec fn Cutover.follows(self, earlier: Cutover, link: Int, report: Report) -> Bool {
  earlier.links.get(link) is some(progress)
    and @is_canceled == earlier.is_canceled
    and @links == earlier.links.with_item_at(link, Progress { ..progress, state: report.leaves })
}

spec fn Cutover.is_latest(self, moves: Moves, link: Int, report: Report) -> Bool {
  (some(progress), some(move)) = (@links.get(link), moves.links.get(link)) else return false
  progress.has_accepted(move, report) and progress.state == report.leaves
}

// The cutover with this link as it was before its latest report, and nothing else changed.
pub spec fn Cutover.without_latest(self, link: Int) -> Cutover {
  progress = @links.get(link) else return self
  state: LinkState = if progress.state is :done and progress.must_pause {
    :paused
  } else {
    :old_channel
  }

  Cutover { ..self, links: @links.with_item_at(link, Progress { ..progress, state }) }
}

spec fn Cutover.keeps_steps_of(self, earlier: Cutover, moves: Moves) -> Bool {
  every link in 0..earlier.links.size {
    if earlier.has_step(moves, link) { @next(moves, link) == earlier.next(moves, link) }
  }
}

pub spec fn Cutover.may_undo(self, moves: Moves, link: Int, report: Report) -> Bool {
  undone = @without_latest(link)
  @is_latest(moves, link, report)
    and undone.keeps_steps_of(self, moves)
    and every other, progress in undone.links {
      if progress.state is :done { not undone.is_in_way(moves, link, other) }
    }
}

// ## What's true from the start, and after each report or undo

spec fn Cutover.stayers(self) -> [Bool] { @links.map(link => not link.must_pause) }

spec fn Cutover.unmoved_stayers(self) -> [Bool] {
  @links.map(link => not link.must_pause and link.state is :old_channel)
}

// The links that needn't pause form no ring, and one that must would complete one.
pub spec fn Cutover.is_sound(self, moves: Moves) -> Bool {
  @links.size == moves.links.size
    and has_no_ring(moves.waiters, @stayers())
    and every link, progress in @links {
      (not progress.must_pause or completes_ring(moves.waiters, @stayers(), link))
        and match progress.state {
          :old_channel => moves.links[link].takes_part()
          :paused => moves.links[link].is_retuned() and progress.must_pause
          :done => @is_clear(moves, link)
        }
    }
}

// A link that must pause is held up by its ring for as long as it's on its old channel.
proof fn pauses_before_it_retunes(cutover: Cutover, moves: Moves, link: Size) {
  require cutover.is_sound(moves), link < cutover.links.size
  require cutover.links[link].must_pause and cutover.links[link].state is :old_channel
  claim completes_ring(moves.waiters, cutover.unmoved_stayers(), link)
  claim not cutover.is_clear(moves, link) and moves.links[link].is_retuned()

  prove every group: List<Bool> {
    if is_ring_for(moves.waiters, cutover.stayers(), link, group) {
      is_ring_for(moves.waiters, cutover.unmoved_stayers(), link, group)
    }
  } by {
    // Any of the ring's links that had moved would form a ring by themselves.
    moved = range_list(0, group.size)
      .map(other => group[other] and cutover.links[other].state is not :old_channel)
    prove is_stuck(moves.waiters, moved)
    prove is_within(moved, cutover.stayers())
    prove every other in 0..group.size { not moved[other] }
  }
}

pub proof fn stays_sound(
  earlier: Cutover,
  later: Cutover,
  moves: Moves,
  link: Size,
  report: Report,
) {
  require earlier.is_sound(moves),
    earlier.next(moves, link) == some(report.step),
    later.follows(earlier, link, report)
  claim later.is_sound(moves)
}

pub proof fn undo_stays_sound(cutover: Cutover, moves: Moves, link: Size, report: Report) {
  require cutover.is_sound(moves), cutover.may_undo(moves, link, report)
  claim cutover.without_latest(link).is_sound(moves)
}

// ## What that guarantees

// The channel that the reports leave a link on.
spec fn Cutover.channel(self, moves: Moves, link: Int) -> Channel? {
  (some(progress), some(move)) = (@links.get(link), moves.links.get(link)) else return none
  match progress.state {
    :old_channel => move.old_channel
    :paused => none
    :done => move.channel
  }
}

spec fn Cutover.has_retuned(self, moves: Moves, link: Int) -> Bool {
  moves.links.get(link)?.old_channel is some(former)
    and @channel(moves, link) is some(present)
    and present != former
}

spec fn Cutover.has_quiet_retunes(self, moves: Moves) -> Bool {
  every pair in moves.conflicts {
    if @has_retuned(moves, pair.first) or @has_retuned(moves, pair.second) {
      are_far_enough(pair.reach, @channel(moves, pair.first), @channel(moves, pair.second))
    }
  }
}

// If the new plan is legal, no link that has retuned interferes with any link on the air.
pub proof fn no_retune_interferes(cutover: Cutover, moves: Moves) {
  require cutover.is_sound(moves)
  require every pair in moves.conflicts {
    are_far_enough(pair.reach, moves.links[pair.first].channel, moves.links[pair.second].channel)
  }

  claim cutover.has_quiet_retunes(moves)
}

spec fn Cutover.has_step(self, moves: Moves, link: Int) -> Bool {
  @next(moves, link) is some(:shut_down | :retune | :pause)
}

// A running cutover has a link whose next step isn't to wait.
pub proof fn is_never_stuck(cutover: Cutover, moves: Moves) {
  require cutover.is_sound(moves), cutover.is_running()
  claim any link in 0..cutover.links.size { cutover.has_step(moves, link) }

  if any link in 0..cutover.links.size { cutover.has_step(moves, link) } { return }

  // Otherwise each unfinished link waits for one that needn't pause, so those would form a ring.
  group = cutover.unmoved_stayers()
  prove every link, progress in cutover.links {
    if progress.state is not :done { not cutover.needs_only_pauses(moves, link) }
  }

  prove is_stuck(moves.waiters, group)
}

// One link's report never changes another's next step, unless that was to wait.
pub proof fn steps_stand(
  earlier: Cutover,
  later: Cutover,
  moves: Moves,
  link: Size,
  report: Report,
  other: Size,
) {
  require earlier.is_sound(moves),
    earlier.next(moves, link) == some(report.step),
    later.follows(earlier, link, report)
  require other != link, earlier.has_step(moves, other)
  claim later.next(moves, other) == earlier.next(moves, other)

  if earlier.next(moves, other) is some(:pause) { pauses_before_it_retunes(later, moves, other) }
}

// A report counts as accepted from the moment that it is, and no later report changes that.
pub proof fn remembers_reports(
  earlier: Cutover,
  later: Cutover,
  moves: Moves,
  link: Size,
  report: Report,
  asked: Report,
) {
  require earlier.is_sound(moves),
    earlier.next(moves, link) == some(report.step),
    later.follows(earlier, link, report)
  claim not earlier.links[link].has_accepted(moves.links[link], report)
  claim later.links[link].has_accepted(moves.links[link], asked)
    == (asked == report or earlier.links[link].has_accepted(moves.links[link], asked))

  if earlier.links[link].must_pause and earlier.links[link].state is :old_channel {
    pauses_before_it_retunes(earlier, moves, link)
  }
}

// ## What an undo does

// A report becomes its link's only latest one, and taking it back restores what was there before.
pub proof fn undo_reverses_report(
  earlier: Cutover,
  later: Cutover,
  moves: Moves,
  link: Size,
  report: Report,
  asked: Report,
) {
  require earlier.is_sound(moves),
    earlier.next(moves, link) == some(report.step),
    later.follows(earlier, link, report)
  claim later.is_latest(moves, link, asked) == (asked == report)
  claim later.without_latest(link) == earlier

  if earlier.links[link].must_pause and earlier.links[link].state is :old_channel {
    pauses_before_it_retunes(earlier, moves, link)
  }
}

// Just that report stops counting as accepted, so the same undo can't be made twice.
pub proof fn undo_forgets_report(
  cutover: Cutover,
  moves: Moves,
  link: Size,
  report: Report,
  asked: Report,
) {
  require cutover.is_sound(moves), cutover.is_latest(moves, link, report)
  claim cutover.without_latest(link).links[link].has_accepted(moves.links[link], asked)
    == (asked != report and cutover.links[link].has_accepted(moves.links[link], asked))
  claim not cutover.without_latest(link).is_latest(moves, link, report)
}

// If the new plan is legal, a link's latest report can be taken back just if that leaves no retuned
// link with interference, and withdraws no step.
pub proof fn undo_is_refused_only_for_harm(
  cutover: Cutover,
  moves: Moves,
  link: Size,
  report: Report,
) {
  require cutover.is_sound(moves), cutover.is_latest(moves, link, report)
  require every pair in moves.conflicts {
    are_far_enough(pair.reach, moves.links[pair.first].channel, moves.links[pair.second].channel)
  }

  spec undone = cutover.without_latest(link)
  claim cutover.may_undo(moves, link, report)
    == (undone.has_quiet_retunes(moves) and undone.keeps_steps_of(cutover, moves))

  if cutover.may_undo(moves, link, report) { undo_stays_sound(cutover, moves, link, report) }
}
