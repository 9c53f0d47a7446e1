// What a round's parties are shown of its cutover.
import json { Json }
import ./access { Seat }
import ./cutover { Cutover, LinkState, Next, Turn }
import ./network { Channel }
import ./state { Settlement }

pub type Status = running | done | canceled

pub data CutoverView is Json { status: Status, links: List<ProgressView> }

pub data ProgressView is Json {
  name: Text,
  operator: Text,
  old_channel: Channel?,
  channel: Channel?,
  must_pause: Bool,
  state: LinkState,
  next: Next?,
  waits_for: List<Text>?,  // for the coordinator
}

pub fn in_full(seat: Seat, settlements: [Settlement], cutover: Cutover) -> CutoverView {
  status: Status = if cutover.is_canceled {
    :canceled
  } else if cutover.is_running() {
    :running
  } else {
    :done
  }

  turns = present_turns(seat, settlements, cutover)
  links = List<Size>
    .filled_by(settlements.size, link => link)
    .filter(link => seat.sees_in_cutover(settlements[link]))
    .map(link => progress_view(seat, settlements, cutover, link, turns[link]))
  CutoverView { status, links }
}

pub fn one_link(
  seat: Seat,
  settlements: [Settlement],
  cutover: Cutover,
  link: Size,
) -> ProgressView {
  progress_view(seat, settlements, cutover, link, present_turns(seat, settlements, cutover)[link])
}

// Once a cutover is over, no link has a turn, and the band may have been revised.
fn present_turns(seat: Seat, settlements: [Settlement], cutover: Cutover) -> List<Turn?> {
  if not cutover.is_running() { return List<Turn?>.filled(cutover.links.size, none) }
  cutover.turns(seat.band.moves(settlements))
}

fn progress_view(
  seat: Seat,
  settlements: [Settlement],
  cutover: Cutover,
  link: Size,
  turn: Turn?,
) -> ProgressView {
  waits_for = if seat.is_coordinator() and turn is some(due) {
    some(due.waits_for.map(other => Text(settlements[other].link)))
  } else {
    none
  }

  settled = settlements[link]
  ProgressView {
    name: settled.link,
    operator: settled.operator,
    old_channel: settled.old_channel,
    channel: settled.fate.channel(),
    must_pause: cutover.links[link].must_pause,
    state: cutover.links[link].state,
    next: turn?.next,
    waits_for,
  }
}
