// Saves reports, undos and cancels. A link may be off the air until one of these goes through, so
// short memory never refuses it.
import error
import json { Json }
import server/http { Request, Response, SignedIn }
import server/saved_state { Tx }
import ./state { State, database }

// Replies with what `change` returns. A request that's resent under its Idempotency-Key changes
// nothing, and gets what `resent` makes of the present state, since its first reply may be untrue
// by now.
pub fn write<T: Json + Owned>(
  request: Request,
  caller: SignedIn<Text>,
  change: saved_state.Edit<State, T>,
  resent: fn(State) -> T fails error.Error,
) -> Response {
  response = database.write(request, caller, (state, tx) => {
    tx.mark_response_secret()  // The store then keeps just the key, and not a reply of any size.
    let_through(edit state, edit tx, change)
  }) catch e {
    return match e.cause {
      :already_done => answer_afresh(resent)

      // There's no room for a new key, so the change is made without one.
      :no_memory => database.change(caller, (state, tx) => let_through(edit state, edit tx, change))
      else => fail e
    }
  }

  // An older release may have kept a reply for the key.
  if response.is_repeat { answer_afresh(resent) } else { response }
}

fn let_through<T: Json + Owned>(
  edit state: State,
  edit tx: Tx,
  change: saved_state.Edit<State, T>,
) -> Response {
  tx.allow_when_full()
  http.json_of(200, change(edit state, edit tx))
}

fn answer_afresh<T: Json + Owned>(resent: fn(State) -> T fails error.Error) -> Response {
  http.json_of(200, resent(database.state().value)).as_repeat()
}
