// The falling-offer auction, from sealed prices to a new channel plan.
//
// Lowering the offer a step at a time, and trying every waiting link after each refusal, would take
// a search for each pair of links. But retuning a link never makes room for another. So this tries
// each link once, when its owner refuses, and only if it doesn't fit then looks back for the offer
// at which it stopped fitting. model.tests has the step-by-step version, which this has to match.
import json { Json }
import ./network { Channel, Network }
import ./plan { Plan, Puzzle }
import ./search { fit }
import ./terms { Cents, Terms }
import ./tidying

// `search_gave_up` means that the link might still have fitted at this offer.
pub data Purchase { payment: Cents, search_gave_up: Bool }

// `off_air` is for a link that had been shut down before the round.
pub type Fate = kept(Channel) | bought(Purchase) | off_air

// The first two are about the links that aren't for sale at the opening offer.
pub type Failure = no_room | search_gave_up | over_budget
pub Failure is Json

// A round that clears has a fate for each of the network's links.
pub type Outcome = cleared(List<Fate>) | failed(Failure)

// The code and the claims below both call these two, so only their own claims would notice a slip.
pub fn Fate.channel(self) -> Channel? {
  claim every channel: Channel { (result == some(channel)) == (self == :kept(channel)) }

  if self is :kept(channel) { channel } else { none }
}

pub fn Fate.payment(self) -> Cents {
  claim if self is :bought(purchase) { result == purchase.payment } else { result == 0 }

  if self is :bought(purchase) { purchase.payment } else { 0 }
}

// How hard to search, in the units of `search.fit`. The links that aren't for sale share
// `for_holdouts`, since the round fails if one of them is left out. Each search for a seller gets
// `per_search`.
pub data Effort { for_holdouts: Int, per_search: Int, for_tidying: Int }

// Keeps the largest round to a minute or two, and lets a smaller one search harder.
pub fn usual_effort(network: Network) -> Effort {
  Effort {
    for_holdouts: 2_000_000_000,
    per_search: 2_000_000_000 / max(network.links.size, 100),
    for_tidying: 50_000_000,
  }
}

// A link whose owner accepts the opening offer, and the lowest offer that it accepts.
data Seller { link: Size, price: Cents, floor: Cents }

spec fn covers(payment: Cents, price: Cents?, terms: Terms) -> Bool {
  price is some(sealed) and sealed <= payment <= terms.opening_offer and terms.is_offer(payment)
}

// `prices` has each link's sealed price, or none if it isn't for sale.
pub fn clear(network: Network, terms: Terms, prices: [Cents?], effort: Effort) -> Outcome {
  require prices.size == network.links.size

  // The new plan is legal.
  claim if result is :cleared(fates) {
    network.allows(terms.kept, fates.map(fate => fate.channel()))
  }

  // A link is only shut down by buying it, at one of the offers and for at least its sealed price.
  claim if result is :cleared(fates) {
    fates.size == prices.size and every link in 0..fates.size {
      match fates[link] {
        :kept(_) => network.links[link].channel is not none
        :bought(purchase) =>
          network.links[link].channel is not none and covers(purchase.payment, prices[link], terms)
        :off_air => network.links[link].channel is none
      }
    }
  }

  // No link is bought that the new plan has a free channel for.
  claim if result is :cleared(fates) {
    every link, fate in fates {
      if fate is :bought(_) {
        not network.has_free_channel(terms.kept, fates.map(it => it.channel()), link)
      }
    }
  }

  claim if result is :cleared(fates) { fates.sum(fate => fate.payment()) <= terms.budget }

  var plan = Plan(Puzzle(network, terms.kept)), sellers = List<Seller>()
  var effort_left = effort.for_holdouts
  for link, price in prices {
    invariant every seller in sellers { covers(seller.floor, prices[seller.link], terms) }

    if network.links[link].channel is none { continue }
    if price is some(sealed) and terms.last_accepted(sealed) is some(floor) {
      sellers.push(Seller { link, price: sealed, floor })
      continue
    }

    match fit(plan, link, edit effort_left) {
      :fits(found) => plan = found
      :no_room => return :failed(:no_room)
      :gave_up => return :failed(:search_gave_up)
    }
  }

  // The sort is stable, so of two owners with the same price, the one listed first refuses first.
  sellers.sort_by(seller => -seller.price)
  purchases = run_clock(edit plan, terms, sellers, effort.per_search)
  tidying.tidy(edit plan, effort.for_tidying)
  spare(edit plan, purchases)

  fates = List.filled_by(prices.size, link => fate_of(plan, link, purchases[link]))
  prove fates.map(fate => fate.channel()) == plan.channels
  if fates.sum(fate => fate.payment()) > terms.budget { return :failed(:over_budget) }
  :cleared(fates)
}

// A search that gave up may have missed room that's plain to see in the finished plan. This puts
// each bought link that has a free channel back on the air, starting with the highest payment.
fn spare(edit plan: Plan, purchases: [Purchase?]) {
  claim identical(plan.puzzle, old plan.puzzle)
  claim every link in 0..purchases.size { purchases[link] is none or plan.is_settled(link) }

  var bought = List<(Size, Cents)>()
  for link, purchase in purchases {
    invariant every done in 0..link {
      if purchases[done] is some(made) { bought.has((done, made.payment)) }
    }

    if purchase is some(made) { bought.push((link, made.payment)) }
  }

  // The sort is stable, so equal payments stay in the order that their links are listed.
  bought.sort_by(((_, paid)) => -paid)
  for at, (link, _) in bought {
    invariant every done in bought[..at] { plan.is_settled(done.0) }

    plan.add_if_free(link)
  }
}

// A link that's in the plan isn't paid, even if the clock bought it.
fn fate_of(plan: Plan, link: Size, purchase: Purchase?) -> Fate {
  match (plan.puzzle.network.links[link].channel, plan.channels[link], purchase) {
    (none, none, _) => :off_air
    (some(_), some(channel), _) => :kept(channel)
    (some(_), none, some(made)) => :bought(made)
    else => panic("the searches lose no link, and revive none")
  }
}

// Adds to the plan each seller that still fits when its owner refuses, and buys the others.
// `sellers` is in the order that they refuse. The result has an entry for each of the plan's links.
fn run_clock(edit plan: Plan, terms: Terms, sellers: [Seller], effort: Int) -> List<Purchase?> {
  proved require every seller in sellers { terms.is_offer(seller.floor) }
  claim identical(plan.puzzle, old plan.puzzle)
  claim pays_floors(result, sellers, terms)

  var purchases = List<Purchase?>.filled(plan.channels.size, none), retuned = List<Seller>()
  for seller in sellers {
    var effort_left = effort
    match fit(plan, seller.link, edit effort_left) {
      :fits(found) => {
        plan = found
        retuned.push(seller)
      }
      missed =>
        purchases[seller.link] = buy(plan, terms, retuned, seller, missed is :gave_up, effort)
    }
  }

  purchases
}

spec fn pays_floors(purchases: [Purchase?], sellers: [Seller], terms: Terms) -> Bool {
  every link in 0..purchases.size {
    if purchases[link] is some(purchase) {
      any seller in sellers {
        seller.link == link
          and seller.floor <= purchase.payment
          and terms.is_offer(purchase.payment)
      }
    }
  }
}

// Prices a seller that doesn't fit in the plan, by a binary search for how many of the `retuned`
// sellers it took to leave no room for it.
fn buy(
  plan: Plan,
  terms: Terms,
  retuned: [Seller],
  seller: Seller,
  gave_up: Bool,
  effort: Int,
) -> Purchase {
  proved require terms.is_offer(seller.floor)
  proved require every earlier in retuned { terms.is_offer(earlier.floor) }
  claim seller.floor <= result.payment and terms.is_offer(result.payment)

  var fewest = 0, most = retuned.size, search_gave_up = gave_up
  while payment(terms, retuned[..fewest], seller) != payment(terms, retuned[..most], seller) {
    middle = (fewest + most) / 2
    var earlier = copy plan, effort_left = effort
    for later in retuned[middle..] { earlier.lift(later.link) }

    match fit(earlier, seller.link, edit effort_left) {
      :fits(_) => fewest = middle + 1
      missed => {
        most = middle
        search_gave_up = missed is :gave_up
      }
    }
  }

  Purchase { payment: payment(terms, retuned[..most], seller), search_gave_up }
}

// What a seller is paid if it stops fitting once these sellers have been retuned. That's the offer
// which the last of them refused, unless this one's owner refuses it too.
fn payment(terms: Terms, retuned: [Seller], seller: Seller) -> Cents {
  last = retuned.last() else return terms.opening_offer
  max(terms.offer_after(last.floor), seller.floor)
}
