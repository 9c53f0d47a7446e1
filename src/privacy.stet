// Proves that no reply gives away someone else's sealed offer, or that there is one. Nothing calls
// this code. Add each new route that uses bands, rounds or offers to it.
//
// It trusts each handler to pass the real caller, and to send just what these functions return. It
// says nothing of the auction, whose result has to depend on the offers.
import error
import server/http { SignedIn }
import server/private_rows { Private }
import ./bands
import ./offers
import ./paging { WantedPage }
import ./rounds
import ./state { Offer, OfferKey, State }

// An offer that's placed or changed, or with none, withdrawn.
pub data Secret { key: OfferKey, offer: Private<Offer>? }

fn Secret.is_own(self, user_id: Str, state: State) -> Bool {
  state.offers.get(@key)?.owner == some(user_id) or @offer?.owner == some(user_id)
}

fn Secret.applied_to(self, take state: State) -> State {
  if @offer is some(offer) { state.offers.put(@key, offer) } else { state.offers.remove(@key) }
  state
}

// Refusals are compared too, since one could name a price.
type Outcome<T> = replied(T) | refused(error.Error)

inline fn outcome<T>(reply: fn() -> T fails error.Error) -> Outcome<T> {
  :replied(reply() catch refusal { return :refused(refusal) })
}

// ## Reads

pub type Get =
  | band_list(wanted: WantedPage)
  | band(id: Text)
  | round_list(band: Text, wanted: WantedPage)
  | round(band: Text, id: Text)
  | offer_list(band: Text, round: Text)

pub fn no_read_depends_on_anothers_offer(
  state: State,
  secret: Secret,
  caller: SignedIn<Text>,
  get: Get,
) -> ProofOnly<Bool> fails nothing {
  claim result

  if secret.is_own(caller.id, state) { return proof_only(true) }
  other = secret.applied_to(copy state)

  match get {
    :band_list(wanted) => reads_alike(state, other, it => bands.list_bands(it, caller.id, wanted))
    :band(id) => reads_alike(state, other, it => bands.show_band(it, caller.id, id))
    :round_list(band, wanted) =>
      reads_alike(state, other, it => rounds.list_rounds(it, caller.id, band, wanted))
    :round(band, id) => reads_alike(state, other, it => rounds.show_round(it, caller.id, band, id))
    :offer_list(band, round) => {
      // The two walks may pass different rows, but they keep the same ones in the same order.
      keys = offers.own_keys(state, caller.id, band, round)
      other_keys = offers.own_keys(other, caller.id, band, round)
      proof same_members_sorted(keys, other_keys, (a, b) => a < b)
      reads_alike(state, other, it => offers.list_offers(it, caller, band, round))
    }
  }
}

inline fn reads_alike<T: Owned>(
  state: State,
  other: State,
  reply: fn(State) -> T fails error.Error,
) -> ProofOnly<Bool> {
  first = outcome(() => reply(state))
  second = outcome(() => reply(other))
  proof_only(identical(first, second))
}
