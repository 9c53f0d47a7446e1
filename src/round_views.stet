// What a band's parties are shown of its rounds.
import json { Json }
import ./access { Seat }
import ./auction { Failure }
import ./network { Channel }
import ./state { Round, Settlement }
import ./terms { Cents }

pub type Status = open | closing | canceled | failed | cleared

pub data RoundView is Json {
  id: Text,
  status: Status,
  failure: Failure?,
  closes_at: Moment,
  keep_channels: List<Channel>,
  opening_offer_cents: Cents,
  step_cents: Cents,
  budget_cents: Cents?,      // for the coordinator
  total_cents: Int? = none,  // for the coordinator
  links: List<SettlementView>? = none,
}

pub type LinkOutcome = unchanged | retuned | bought

pub data SettlementView is Json {
  name: Text,
  operator: Text,
  outcome: LinkOutcome,
  old_channel: Channel?,
  channel: Channel?,
  payment_cents: Cents?,
  search_gave_up: Bool?,
}

pub fn summary(seat: Seat, id: Str, round: Round) -> RoundView {
  status: Status = match round.stage {
    :open => :open
    :closing => :closing
    :canceled => :canceled
    :failed(_) => :failed
    :cleared(_) => :cleared
  }

  RoundView {
    id,
    status,
    failure: if round.stage is :failed(failure) { failure } else { none },
    closes_at: round.closes_at,
    keep_channels: round.terms.kept,
    opening_offer_cents: round.terms.opening_offer,
    step_cents: round.terms.step,
    budget_cents: if seat.is_coordinator() { round.terms.budget } else { none },
  }
}

// Adds the result of a round that has cleared, as far as the seat may see it.
pub fn in_full(seat: Seat, id: Str, round: Round) -> RoundView {
  var view = summary(seat, id, round)
  :cleared(settlements) = round.stage else return view

  visible = settlements.value.filter(settled => seat.sees_links_of(settled.operator))
  view.links = visible.filter_map(settled => settlement_view(settled))
  if seat.is_coordinator() {
    view.total_cents = visible.sum(settled => Int(settled.fate.payment()))
  }

  view
}

// Returns none for a link that had been shut down before the round.
fn settlement_view(settled: Settlement) -> SettlementView? {
  Settlement { link, operator, old_channel, fate } = settled
  outcome: LinkOutcome = match fate {
    :kept(channel) => if old_channel == some(channel) { :unchanged } else { :retuned }
    :bought(_) => :bought
    :off_air => return none
  }

  purchase = if fate is :bought(made) { some(made) } else { none }
  SettlementView {
    name: link,
    operator,
    outcome,
    old_channel,
    channel: fate.channel(),
    payment_cents: purchase?.payment,
    search_gave_up: purchase?.search_gave_up,
  }
}
