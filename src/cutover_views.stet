// What a round's parties are shown of its cutover.
import json { Json }
import ./access { FoundCutover, Seat }
import ./cutover { LinkState, Next, Turn }
import ./network { Channel }
import ./state { Settlement }

pub type Status = running | done | canceled

pub data CutoverView is Json { status: Status, links: List<ProgressView> }

pub data ProgressView is Json {
  name: Text,
  operator: Text,
  old_channel: Channel?,
  channel: Channel?,
  must_pause: Bool,
  state: LinkState,
  next: Next?,
  waits_for: List<Text>?,  // for the coordinator
}

pub fn in_full(found: FoundCutover) -> CutoverView {
  // It shows each link that takes part and that the seat may see, and no other.
  claim every link, settled in found.settlements.value {
    if is_shown_to(found.seat, settled) { result.links.any(view => shows(view, found, link)) }
  }

  claim every view in result.links {
    any link, settled in found.settlements.value {
      is_shown_to(found.seat, settled) and shows(view, found, link)
    }
  }

  // An operator sees no link but its own, and not who's in the way.
  claim every view in result.links {
    is_fit_for(view, found.seat.user_id, found.seat.band.coordinator)
  }

  status: Status = if found.cutover.is_canceled {
    :canceled
  } else if found.cutover.is_running() {
    :running
  } else {
    :done
  }

  turns = present_turns(found)
  links = List<Size>
    .filled_by(found.settlements.value.size, link => link)
    .filter(link => found.seat.sees_in_cutover(found.settlements.value[link]))
    .map(link => progress_view(found, link, turns[link]))
  CutoverView { status, links }
}

pub fn one_link(found: FoundCutover, link: Size) -> ProgressView {
  claim shows(result, found, link)

  progress_view(found, link, present_turns(found)[link])
}

pub spec fn is_fit_for(view: ProgressView, user_id: Str, coordinator: Str) -> Bool {
  user_id == coordinator or (view.operator == user_id and view.waits_for is none)
}

spec fn is_shown_to(seat: Seat, settled: Settlement) -> Bool {
  settled.old_channel is not none
    and settled.fate.channel() != settled.old_channel
    and (seat.user_id == seat.band.coordinator or seat.user_id == settled.operator)
}

pub spec fn shows(view: ProgressView, found: FoundCutover, link: Int) -> Bool {
  FoundCutover { seat, settlements, cutover } = found
  (some(settled), some(progress)) =
    (settlements.value.get(link), cutover.links.get(link)) else return false
  view.name == settled.link
    and view.operator == settled.operator
    and view.old_channel == settled.old_channel
    and view.channel == settled.fate.channel()
    and view.must_pause == progress.must_pause
    and view.state == progress.state
    and (seat.user_id == seat.band.coordinator or view.waits_for is none)
    and if cutover.is_running() {
      settlements.value.size == seat.band.network.links.size
        and view.next == cutover.next(seat.band.moves(settlements.value), link)
    } else {
      view.next is none
    }
}

// Once a cutover is over, no link has a turn, and the band may have been revised.
fn present_turns(found: FoundCutover) -> List<Turn?> {
  if not found.cutover.is_running() { return List<Turn?>.filled(found.cutover.links.size, none) }
  found.cutover.turns(found.moves())
}

fn progress_view(found: FoundCutover, link: Size, turn: Turn?) -> ProgressView {
  FoundCutover { seat, settlements, cutover } = found
  waits_for = if seat.is_coordinator() and turn is some(due) {
    some(due.waits_for.map(other => Text(settlements.value[other].link)))
  } else {
    none
  }

  settled = settlements.value[link]
  ProgressView {
    name: settled.link,
    operator: settled.operator,
    old_channel: settled.old_channel,
    channel: settled.fate.channel(),
    must_pause: cutover.links[link].must_pause,
    state: cutover.links[link].state,
    next: turn?.next,
    waits_for,
  }
}
