// What a coordinator sets for a round, and the offers that the clock passes through.
import ./network { Channels }

// Up to ten billion dollars, so that any total is exact in every JSON reader.
pub type Cents = Int where 0 <= it <= 1_000_000_000_000
pub type Step = Cents where it >= 1

// The offer starts at `opening_offer`, and goes down by `step` until it reaches 0. Its last step
// may be a short one. `kept` is the channels that stay in use.
pub data Terms { kept: Channels, opening_offer: Cents, step: Step, budget: Cents }

pub spec fn Terms.is_offer(self, amount: Int) -> Bool {
  amount == 0 or (0 < amount <= @opening_offer and (@opening_offer - amount) % @step == 0)
}

pub fn Terms.offer_after(self, offer: Cents) -> Cents {
  claim if @is_offer(offer) { @is_offer(result) }

  max(offer - @step, 0)
}

// Returns the lowest offer that an owner with this sealed price accepts, or none if it refuses even
// the opening one.
pub fn Terms.last_accepted(self, price: Cents) -> Cents? {
  claim (result is none) == (price > @opening_offer)
  claim if result is some(offer) { price <= offer <= @opening_offer and offer < price + @step }
  claim if result is some(offer) { @is_offer(offer) }

  if price > @opening_offer { return none }
  if price == 0 { return 0 }
  price + (@opening_offer - price) % @step
}
