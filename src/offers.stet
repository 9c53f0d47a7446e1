// The routes for sealed offers.
import error
import json { Json }
import server/http { Request, Response, SignedIn }
import server/private_rows { Private }
import server/saved_state { Tx }
import server/verbs { Verbs }
import ./access
import ./state { Offer, OfferKey, State, database }
import ./terms { Cents }

pub fn add_routes(edit router: http.Router<Text>) {
  router.read("GET /bands/:band/rounds/:round/offers", list)
  router.write("PUT /bands/:band/rounds/:round/offers/:link", seal)
  router.write("DELETE /bands/:band/rounds/:round/offers/:link", withdraw)
}

pub data OfferForm is Json { price_cents: Cents }
pub data OfferView is Json { link: Text, price_cents: Cents }

fn seal(
  caller: SignedIn<Text>,
  request: Request,
  band: Str,
  round: Str,
  link: Str,
  form: OfferForm,
) -> Response {
  database.write(request, caller, (state, tx) => {
    http.json_of(200, put_offer(edit state, tx, (band, round, link), form))
  })
}

pub fn put_offer(edit state: State, tx: Tx, key: OfferKey, form: OfferForm) -> OfferView {
  claim state.offers.differs_only_at(old state.offers, key)
  claim if succeeds {
    state.offers.row(key) == some(Private(tx.user_id, Offer { price: form.price_cents }))
  }

  check_may_offer(state, tx, key)
  state.offers.put(key, Private(tx.user_id, Offer { price: form.price_cents }))
  OfferView { link: key.2, price_cents: form.price_cents }
}

fn withdraw(
  caller: SignedIn<Text>,
  request: Request,
  band: Str,
  round: Str,
  link: Str,
) -> Response {
  database.write(request, caller, (state, tx) => {
    remove_offer(edit state, tx, (band, round, link))
    http.empty(204)
  })
}

pub fn remove_offer(edit state: State, tx: Tx, key: OfferKey) {
  claim state.offers.differs_only_at(old state.offers, key)
  claim if succeeds { state.offers.row(key) is none }

  check_may_offer(state, tx, key)
  if state.offers.get(key)?.owner != some(tx.user_id) { fail error.not_found() }
  state.offers.remove(key)
}

fn check_may_offer(state: State, tx: Tx, key: OfferKey) {
  (band_id, round_id, link_name) = key
  link = access.seat(state, tx.user_id, band_id).own_link(link_name)
  if not error.found(state.rounds.get((band_id, round_id))).takes_offers(tx.now) {
    fail error.conflict("this round no longer takes offers", code: "round_closed")
  }

  if link.channel is none {
    fail error.conflict("this link has been shut down", code: "link_shut_down")
  }
}

pub data OfferList is Json { offers: List<OfferView> }

fn list(caller: SignedIn<Text>, request: Request, band: Str, round: Str) -> OfferList {
  database.read(request, state => list_offers(state, caller, band, round))
}

// Lists the caller's own offers.
pub fn list_offers(state: State, caller: SignedIn<Text>, band: Str, round: Str) -> OfferList {
  _ = access.round(state, caller.id, band, round)
  keys = own_keys(state, caller.id, band, round)
  offers = keys.map(key => own_offer(state, caller, key))
  OfferList { offers }
}

// Returns the keys of the user's offers in a round, in order.
pub fn own_keys(state: State, user_id: Str, band: Str, round: Str) -> List<OfferKey> {
  claim result.strictly_sorted((a, b) => a < b)
  claim every key: OfferKey {
    result.has(key)
      == (key.0 == band and key.1 == round and state.offers.row(key)?.owner == some(user_id))
  }

  state.offers.keys_in(:under((band, round)))
    .filter(key => state.offers.get(key)?.owner == some(user_id))
}

fn own_offer(state: State, caller: SignedIn<Text>, key: OfferKey) -> OfferView {
  stored = state.offers.get(key) else panic("that key was just listed")
  offer = access.read_offer(caller, stored) else panic("that offer is the caller's")
  OfferView { link: key.2, price_cents: offer.price }
}
