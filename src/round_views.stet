// What a band's parties are shown of its rounds.
import json { Json }
import ./access { Seat }
import ./auction { Failure }
import ./network { Channel }
import ./state { Round }
import ./terms { Cents }

pub type Status = open | closing | canceled | failed | cleared

pub data RoundView is Json {
  id: Text,
  status: Status,
  failure: Failure?,
  closes_at: Moment,
  keep_channels: List<Channel>,
  opening_offer_cents: Cents,
  step_cents: Cents,
  budget_cents: Cents?,  // for the coordinator
}

pub fn summary(seat: Seat, id: Str, round: Round) -> RoundView {
  status: Status = match round.stage {
    :open => :open
    :closing => :closing
    :canceled => :canceled
    :failed(_) => :failed
    :cleared(_) => :cleared
  }

  RoundView {
    id,
    status,
    failure: if round.stage is :failed(failure) { failure } else { none },
    closes_at: round.closes_at,
    keep_channels: round.terms.kept,
    opening_offer_cents: round.terms.opening_offer,
    step_cents: round.terms.step,
    budget_cents: if seat.is_coordinator() { round.terms.budget } else { none },
  }
}
