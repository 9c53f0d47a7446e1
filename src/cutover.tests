import random
import ./cutover_model { Model }
import ./network { Channel, Conflict }
import ./samples

// The old plan may have interference, and the new one has none.
fn drawn_model(edit rng: random.Rng, max_links: Int) -> Model {
  var band = samples.small_network(edit rng, max_links), plan = List<Channel?>()
  for edit link in band.links {
    if rng.chance(0.05) { link.channel = none }
    is_kept = link.channel is not none and rng.chance(0.9)
    plan.push(if is_kept { rng.choice(link.usable_channels) } else { none })
  }

  // Some pairs are listed again, perhaps with another reach.
  for pair in copy band.conflicts {
    again = Conflict { first: pair.second, second: pair.first, reach: :neighboring }
    if rng.chance(0.3) { band.conflicts.push(again) }
  }

  band.conflicts.retain(pair => {
    (some(a), some(b)) = (plan[pair.first], plan[pair.second]) else return true
    (a - b).abs() > if pair.reach is :same { 0 } else { 1 }
  })

  Model { band, plan }
}

fn moves_in(model: Model) -> Moves {
  links = model.all_links()
    .map(link => Move { old_channel: model.band.links[link].channel, channel: model.plan[link] })

  Moves(links, model.band.conflicts)
}

fn check_against(model: Model, cutover: Cutover, moves: Moves) {
  for link, turn in cutover.turns(moves) {
    expect turn.map(it => "{it.next.name}") == model.next(link)
    if not model.takes_part(link) { continue }

    progress = cutover.links[link]
    expect progress.must_pause == model.must_pause(link)
    expect progress.state.name == model.state(link)
    if turn is some(due) { expect due.waits_for == model.waits_for(link) }
    for report in Report.all {
      expect progress.has_accepted(moves.links[link], report) == model.did(link, report.name)
    }
  }

  expect cutover.is_running() == model.all_links().any(link => model.next(link) is not none)
}

test "whatever is reported, a cutover does as the model says" (seed: u32) {
  var rng = random.new(seed)
  var model = drawn_model(edit rng, 10)
  moves = moves_in(model)
  var cutover = Cutover(moves)
  check_against(model, cutover, moves)
  while cutover.is_running() {
    (link, report) = (rng.below(model.plan.size), Report.all[rng.below(3)])
    before = copy cutover
    if model.next(link) == "{report.name}" {
      expect cutover.accept(moves, link, report)
      model.accepted.push((link, report.name))
      check_against(model, cutover, moves)
    } else {
      expect not cutover.accept(moves, link, report) and cutover == before
    }
  }
}

// Returns the reports that would be accepted now.
fn due_reports(cutover: Cutover, moves: Moves) -> List<(Size, Report)> {
  var due = List<(Size, Report)>()
  for link, turn in cutover.turns(moves) {
    if Report.all.first_where(it => turn?.next == some(it.step)) is some(report) {
      due.push((link, report))
    }
  }

  due
}

// This judges by the reports alone, and not by the rules for who waits.
test "in any order, no retune causes interference, no step is withdrawn and none is stuck" (
  seed: u32,
) {
  var rng = random.new(seed)
  var model = drawn_model(edit rng, 25)
  moves = moves_in(model)
  var cutover = Cutover(moves)
  while cutover.is_running() {
    due = due_reports(cutover, moves)
    (link, report) = rng.choice(due) else panic("every link waits")
    expect cutover.accept(moves, link, report)
    model.accepted.push((link, report.name))

    still_due = due_reports(cutover, moves)
    expect due.all(it => it.0 == link or still_due.has(it))
    if report is not :retune { continue }
    for other in model.all_links() {
      expect not model.is_forbidden(link, model.channel(link), other, model.channel(other))
    }
  }

  expect model.all_links().map(link => model.channel(link)) == model.plan
}

test "a canceled cutover accepts nothing" {
  moves = Moves([Move { old_channel: 2, channel: 1 }], [])
  var cutover = Cutover { ..Cutover(moves), is_canceled: true }
  expect not cutover.is_running() and not cutover.accept(moves, 0, :retune)
}

// ## Taking a report back

fn expected_undo(model: Model, link: Size, report: Report) -> Undo {
  if model.latest(link) != "{report.name}" { return :not_latest }
  undone = model.without(link, report.name)
  if undone.has_quiet_retunes() and undone.keeps_steps_of(model) { :undone } else { :relied_on }
}

test "an undo is as if its report had never come, and is only refused if it must be" (seed: u32) {
  var rng = random.new(seed)
  var model = drawn_model(edit rng, 10)
  moves = moves_in(model)
  var cutover = Cutover(moves)
  while cutover.is_running() {
    // Every undo is tried, and now and then one of them is kept.
    for link in model.all_links() {
      for report in Report.all {
        var tried = copy cutover
        ending = tried.take_back(moves, link, report)
        expect ending == expected_undo(model, link, report)
        if ending is not :undone {
          expect tried == cutover
          continue
        }

        undone = model.without(link, report.name)
        check_against(undone, tried, moves)
        if rng.chance(0.1) { (model, cutover) = (undone, tried) }
      }
    }

    (link, report) = rng.choice(due_reports(cutover, moves)) else panic("every link waits")
    expect cutover.accept(moves, link, report)
    model.accepted.push((link, report.name))
  }

  expect model.all_links().map(link => model.channel(link)) == model.plan
}

test "a link can't go back once another has been told to take its channel, or has taken it" {
  links = [
    Move { old_channel: 1, channel: each(none, some(3)) },
    Move { old_channel: 2, channel: 1 },
    Move { old_channel: 2, channel: 1 },
  ]

  moves = Moves(links, [Conflict { first: 0, second: 1, reach: :same }])
  report: Report = if links[0].is_bought() { :shut_down } else { :retune }
  var cutover = Cutover(moves)
  expect cutover.accept(moves, 0, report)
  expect cutover.take_back(moves, 0, report) is :relied_on
  expect cutover.accept(moves, 1, :retune)
  expect cutover.take_back(moves, 0, report) is :relied_on
  expect cutover.take_back(moves, 1, :retune) is :undone
  expect cutover.take_back(moves, 0, report) is :relied_on
}
