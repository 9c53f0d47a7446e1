// The JSON that the scripts send, and the fields that they look at in each reply.
import json { Json }

pub data Link is Json { name: Text, operator: Text, channel: Int?, usable_channels: List<Int> }
pub data Conflict is Json { between: List<Text>, on: Text = "same" }

pub data Band is Json {
  name: Text = "Band",
  version: Int? = none,  // in a revision or a reply
  links: List<Link>,
  interference: List<Conflict> = [],
}

pub data Terms is Json {
  keep_channels: List<Int>,
  opening_offer_cents: Int = 1_000,
  step_cents: Int = 100,
  budget_cents: Int = 5_000,
  closes_at: Moment,
}

pub data Settlement is Json { outcome: Text, channel: Int?, payment_cents: Int? }
pub data Round is Json { status: Text, total_cents: Int?, links: List<Settlement> = [] }

pub data Progress is Json {
  name: Text,
  must_pause: Bool,
  state: Text,
  next: Text?,
  waits_for: List<Text> = [],
}

pub data Cutover is Json { status: Text, links: List<Progress> }

// The links that have a step to take.
pub fn Cutover.due(self) -> List<Progress> {
  @links.filter(link => link.next is some(next) and next != "wait")
}

pub fn channels_up_to(last: Int) -> List<Int> { List.filled_by(last, at => at + 1) }

// A link's name that's as long as the limits allow.
pub fn long_name(at: Int) -> Text { at.zero_pad(64) }
