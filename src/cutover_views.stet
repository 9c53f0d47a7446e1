// What a round's parties are shown of its cutover.
import json { Json }
import ./access { Seat }
import ./cutover { Cutover, LinkState, Next, Turn }
import ./network { Channel }
import ./state { Settlement }

pub type Status = running | done | canceled

pub data CutoverView is Json { status: Status, links: List<ProgressView> }

pub data ProgressView is Json {
  name: Text,
  operator: Text,
  old_channel: Channel?,
  channel: Channel?,
  must_pause: Bool,
  state: LinkState,
  next: Next?,
  waits_for: List<Text>?,  // for the coordinator
}

pub fn in_full(seat: Seat, settlements: [Settlement], cutover: Cutover) -> CutoverView {
  // It shows each link that takes part and that the seat may see, and no other.
  claim every link, settled in settlements {
    if is_shown_to(seat, settled) {
      result.links.any(view => shows(view, seat, settlements, cutover, link))
    }
  }

  claim every view in result.links {
    any link, settled in settlements {
      is_shown_to(seat, settled) and shows(view, seat, settlements, cutover, link)
    }
  }

  // An operator sees no link but its own, and not who's in the way.
  claim every view in result.links { is_fit_for(view, seat.user_id, seat.band.coordinator) }

  status: Status = if cutover.is_canceled {
    :canceled
  } else if cutover.is_running() {
    :running
  } else {
    :done
  }

  turns = present_turns(seat, settlements, cutover)
  links = List<Size>
    .filled_by(settlements.size, link => link)
    .filter(link => seat.sees_in_cutover(settlements[link]))
    .map(link => progress_view(seat, settlements, cutover, link, turns[link]))
  CutoverView { status, links }
}

pub fn one_link(
  seat: Seat,
  settlements: [Settlement],
  cutover: Cutover,
  link: Size,
) -> ProgressView {
  claim shows(result, seat, settlements, cutover, link)

  progress_view(seat, settlements, cutover, link, present_turns(seat, settlements, cutover)[link])
}

pub spec fn is_fit_for(view: ProgressView, user_id: Str, coordinator: Str) -> Bool {
  user_id == coordinator or (view.operator == user_id and view.waits_for is none)
}

spec fn is_shown_to(seat: Seat, settled: Settlement) -> Bool {
  settled.old_channel is not none
    and settled.fate.channel() != settled.old_channel
    and (seat.user_id == seat.band.coordinator or seat.user_id == settled.operator)
}

pub spec fn shows(
  view: ProgressView,
  seat: Seat,
  settlements: [Settlement],
  cutover: Cutover,
  link: Int,
) -> Bool {
  (some(settled), some(progress)) =
    (settlements.get(link), cutover.links.get(link)) else return false
  view.name == settled.link
    and view.operator == settled.operator
    and view.old_channel == settled.old_channel
    and view.channel == settled.fate.channel()
    and view.must_pause == progress.must_pause
    and view.state == progress.state
    and (seat.user_id == seat.band.coordinator or view.waits_for is none)
    and if cutover.is_running() {
      settlements.size == seat.band.network.links.size
        and view.next == cutover.next(seat.band.moves(settlements), link)
    } else {
      view.next is none
    }
}

// Once a cutover is over, no link has a turn, and the band may have been revised.
fn present_turns(seat: Seat, settlements: [Settlement], cutover: Cutover) -> List<Turn?> {
  if not cutover.is_running() { return List<Turn?>.filled(cutover.links.size, none) }
  cutover.turns(seat.band.moves(settlements))
}

fn progress_view(
  seat: Seat,
  settlements: [Settlement],
  cutover: Cutover,
  link: Size,
  turn: Turn?,
) -> ProgressView {
  waits_for = if seat.is_coordinator() and turn is some(due) {
    some(due.waits_for.map(other => Text(settlements[other].link)))
  } else {
    none
  }

  settled = settlements[link]
  ProgressView {
    name: settled.link,
    operator: settled.operator,
    old_channel: settled.old_channel,
    channel: settled.fate.channel(),
    must_pause: cutover.links[link].must_pause,
    state: cutover.links[link].state,
    next: turn?.next,
    waits_for,
  }
}
