// Proves that no reply gives away someone else's sealed offer, or that there is one. Nothing calls
// this code. Add each new route that uses bands, rounds, offers or cutovers to it.
//
// It trusts each handler to pass the real caller, and to send just what these functions return. It
// says nothing of the auction, whose result has to depend on the offers.
import error
import settings
import server/http { SignedIn }
import server/private_rows { Private }
import server/saved_state { Tx }
import ./approval { Approved }
import ./band_forms { BandForm, RevisionForm }
import ./bands
import ./cutover { Report }
import ./cutovers { Asked }
import ./offers { OfferForm }
import ./paging { WantedPage }
import ./rounds { RoundForm }
import ./state { Offer, OfferKey, RoundKey, State }

// An offer that's placed or changed, or with none, withdrawn.
pub data Secret { key: OfferKey, offer: Private<Offer>? }

fn Secret.is_own(self, user_id: Str, state: State) -> Bool {
  state.offers.get(@key)?.owner == some(user_id) or @offer?.owner == some(user_id)
}

fn Secret.applied_to(self, take state: State) -> State {
  if @offer is some(offer) { state.offers.put(@key, offer) } else { state.offers.remove(@key) }
  state
}

// Refusals are compared too, since one could name a price.
type Outcome<T> = replied(T) | refused(error.Error)

inline fn outcome<T>(reply: fn() -> T fails error.Error) -> Outcome<T> {
  :replied(reply() catch refusal { return :refused(refusal) })
}

// ## Reads

pub type Get =
  | band_list(wanted: WantedPage)
  | band(id: Text)
  | round_list(band: Text, wanted: WantedPage)
  | round(band: Text, id: Text)
  | offer_list(band: Text, round: Text)
  | cutover(round_key: RoundKey)
  | resend(round_key: RoundKey, link: Text, did: Report, asked: Asked)

pub fn no_read_depends_on_anothers_offer(
  state: State,
  secret: Secret,
  caller: SignedIn<Text>,
  get: Get,
) -> ProofOnly<Bool> fails nothing {
  claim result

  if secret.is_own(caller.id, state) { return proof_only(true) }
  other = secret.applied_to(copy state)

  match get {
    :band_list(wanted) => reads_alike(state, other, it => bands.list_bands(it, caller.id, wanted))
    :band(id) => reads_alike(state, other, it => bands.show_band(it, caller.id, id))
    :round_list(band, wanted) =>
      reads_alike(state, other, it => rounds.list_rounds(it, caller.id, band, wanted))
    :round(band, id) => reads_alike(state, other, it => rounds.show_round(it, caller.id, band, id))
    :cutover(round_key) =>
      reads_alike(state, other, it => cutovers.show_cutover(it, caller.id, round_key))
    :resend(round_key, link, did, asked) => reads_alike(
      state,
      other,
      it => cutovers.answer_resend(it, caller.id, round_key, link, did, asked),
    )
    :offer_list(band, round) => {
      // The two walks may pass different rows, but they keep the same ones in the same order.
      keys = offers.own_keys(state, caller.id, band, round)
      other_keys = offers.own_keys(other, caller.id, band, round)
      proof same_members_sorted(keys, other_keys, (a, b) => a < b)
      reads_alike(state, other, it => offers.list_offers(it, caller, band, round))
    }
  }
}

inline fn reads_alike<T: Owned>(
  state: State,
  other: State,
  reply: fn(State) -> T fails error.Error,
) -> ProofOnly<Bool> {
  first = outcome(() => reply(state))
  second = outcome(() => reply(other))
  proof_only(identical(first, second))
}

// ## Writes

// A change that's about to begin, which is tried with the secret and without it. Each route has a
// proof of its own, since one for all of them is too slow.
pub data Trial { state: State, secret: Secret, tx: Tx, approved: Approved }

// In these two, a form that makes no sense is refused before the stored data is read.
pub fn Trial.register(self, form: BandForm) -> ProofOnly<Bool> fails nothing {
  claim result

  network = Frozen.of(form.network() catch _ { return proof_only(true) })
  with settings.Given = settings.give(@approved) {
    @writes_alike((state, tx) => bands.add_band(edit state, edit tx, form, network))
  }
}

pub fn Trial.revise(self, band: Str, form: RevisionForm) -> ProofOnly<Bool> fails nothing {
  claim result

  network = Frozen.of(form.band.value.network() catch _ { return proof_only(true) })
  with settings.Given = settings.give(@approved) {
    @writes_alike((state, tx) => bands.replace_band(edit state, tx, band, form, network))
  }
}

pub fn Trial.open(self, band: Str, form: RoundForm) -> ProofOnly<Bool> fails nothing {
  claim result

  with settings.Given = settings.give(@approved) {
    @writes_alike((state, tx) => rounds.add_round(edit state, edit tx, band, form))
  }
}

pub fn Trial.cancel(self, band: Str, round: Str) -> ProofOnly<Bool> fails nothing {
  claim result

  @writes_alike((state, tx) => rounds.cancel_round(edit state, tx, band, round))
}

pub fn Trial.seal(self, key: OfferKey, form: OfferForm) -> ProofOnly<Bool> fails nothing {
  claim result

  @writes_alike((state, tx) => offers.put_offer(edit state, tx, key, form))
}

pub fn Trial.withdraw(self, key: OfferKey) -> ProofOnly<Bool> fails nothing {
  claim result

  @writes_alike((state, tx) => offers.remove_offer(edit state, tx, key))
}

pub fn Trial.start_cutover(self, round_key: RoundKey) -> ProofOnly<Bool> fails nothing {
  claim result

  with settings.Given = settings.give(@approved) {
    @writes_alike((state, tx) => cutovers.start_cutover(edit state, tx, round_key))
  }
}

pub fn Trial.report(self, round_key: RoundKey, link: Str, did: Report) -> ProofOnly<Bool>
    fails nothing {
  claim result

  @writes_alike((state, tx) => cutovers.add_report(edit state, tx, round_key, link, did))
}

pub fn Trial.undo(self, round_key: RoundKey, link: Str, did: Report) -> ProofOnly<Bool>
    fails nothing {
  claim result

  @writes_alike((state, tx) => cutovers.undo_report(edit state, tx, round_key, link, did))
}

pub fn Trial.cancel_cutover(self, round_key: RoundKey) -> ProofOnly<Bool> fails nothing {
  claim result

  @writes_alike((state, tx) => cutovers.cancel_cutover(edit state, tx, round_key))
}

// The reply is the same, and afterward the two states still differ only in an offer that's someone
// else's. So the write can't copy the secret to where a later read would find it.
inline fn Trial.writes_alike<T: Owned>(
  self,
  change: fn(edit State, edit Tx) -> T fails error.Error,
) -> ProofOnly<Bool> {
  if @secret.is_own(@tx.user_id, @state) { return proof_only(true) }

  (first, one, _) = run(copy @state, copy @tx, change)
  (second, other, _) = run(@secret.applied_to(copy @state), copy @tx, change)

  // A new table won't compile until it's listed here.
  State { bands, rounds, offers, cutovers } = other
  proof_only(
    identical(first, second)
      and identical(one.bands.contents(), bands.contents())
      and identical(one.rounds.contents(), rounds.contents())
      and identical(one.cutovers.contents(), cutovers.contents())
      and every key: OfferKey {
        key == @secret.key or identical(one.offers.row(key), offers.row(key))
      }
      and identical(
        own_offer(one, @secret.key, @tx.user_id),
        own_offer(other, @secret.key, @tx.user_id),
      )
  )
}

spec fn own_offer(state: State, key: OfferKey, user_id: Str) -> Private<Offer>? {
  if state.offers.row(key) is some(offer) and offer.owner == user_id { offer } else { none }
}

inline fn run<T: Owned>(
  take state: State,
  take tx: Tx,
  change: fn(edit State, edit Tx) -> T fails error.Error,
) -> (Outcome<T>, State, Tx) {
  ending = outcome(() => change(edit state, edit tx))
  (ending, state, tx)
}
