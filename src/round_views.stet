// What a band's parties are shown of its rounds.
import json { Json }
import ./access { Seat }
import ./auction { Failure }
import ./network { Channel }
import ./state { Round, Settlement }
import ./terms { Cents }

pub type Status = open | closing | canceled | failed | cleared

pub data RoundView is Json {
  id: Text,
  status: Status,
  failure: Failure?,
  closes_at: Moment,
  keep_channels: List<Channel>,
  opening_offer_cents: Cents,
  step_cents: Cents,
  budget_cents: Cents?,      // for the coordinator
  total_cents: Int? = none,  // for the coordinator
  links: List<SettlementView>? = none,
}

pub type LinkOutcome = unchanged | retuned | bought

pub data SettlementView is Json {
  name: Text,
  operator: Text,
  outcome: LinkOutcome,
  old_channel: Channel?,
  channel: Channel?,
  payment_cents: Cents?,
  search_gave_up: Bool?,
}

pub fn summary(seat: Seat, id: Str, round: Round) -> RoundView {
  status: Status = match round.stage {
    :open => :open
    :closing => :closing
    :canceled => :canceled
    :failed(_) => :failed
    :cleared(_) => :cleared
  }

  RoundView {
    id,
    status,
    failure: if round.stage is :failed(failure) { failure } else { none },
    closes_at: round.closes_at,
    keep_channels: round.terms.kept,
    opening_offer_cents: round.terms.opening_offer,
    step_cents: round.terms.step,
    budget_cents: if seat.is_coordinator() { round.terms.budget } else { none },
  }
}

// Adds the result of a round that has cleared, as far as the seat may see it.
pub fn in_full(seat: Seat, id: Str, round: Round) -> RoundView {
  // It shows each link that the round dealt with and the seat may see, as it was saved, and no
  // other.
  claim if round.stage is :cleared(settlements) {
    result.links is some(links)
      and every settled in settlements.value {
        if is_shown_to(seat, settled) { links.any(view => shows(view, settled)) }
      }
      and every view in links {
        settlements.value.any(settled => is_shown_to(seat, settled) and shows(view, settled))
      }
  }

  claim if round.stage is :cleared(settlements) and seat.user_id == seat.band.coordinator {
    result.total_cents is some(total)
      and total == settlements.value.sum(settled => settled.fate.payment())
  }

  claim seat.user_id == seat.band.coordinator
    or (result.budget_cents is none and result.total_cents is none)

  var view = summary(seat, id, round)
  :cleared(settlements) = round.stage else return view

  visible = settlements.value.filter(settled => seat.sees_links_of(settled.operator))
  view.links = visible.filter_map(settled => settlement_view(settled))
  if seat.is_coordinator() {
    view.total_cents = visible.sum(settled => Int(settled.fate.payment()))
  }

  view
}

spec fn is_shown_to(seat: Seat, settled: Settlement) -> Bool {
  settled.fate is not :off_air
    and (seat.user_id == seat.band.coordinator or seat.user_id == settled.operator)
}

spec fn shows(view: SettlementView, settled: Settlement) -> Bool {
  view.name == settled.link
    and view.operator == settled.operator
    and view.old_channel == settled.old_channel
    and match settled.fate {
      :kept(channel) => view.channel == some(channel)
        and view.payment_cents is none
        and view.outcome == if view.channel == view.old_channel { :unchanged } else { :retuned }
      :bought(purchase) => view.outcome is :bought
        and view.channel is none
        and view.payment_cents == some(purchase.payment)
        and view.search_gave_up == some(purchase.search_gave_up)
      :off_air => false
    }
}

// Returns none for a link that had been shut down before the round.
fn settlement_view(settled: Settlement) -> SettlementView? {
  claim if result is some(view) { shows(view, settled) } else { settled.fate is :off_air }

  Settlement { link, operator, old_channel, fate } = settled
  outcome: LinkOutcome = match fate {
    :kept(channel) => if old_channel == some(channel) { :unchanged } else { :retuned }
    :bought(_) => :bought
    :off_air => return none
  }

  purchase = if fate is :bought(made) { some(made) } else { none }
  SettlementView {
    name: link,
    operator,
    outcome,
    old_channel,
    channel: fate.channel(),
    payment_cents: purchase?.payment,
    search_gave_up: purchase?.search_gave_up,
  }
}
