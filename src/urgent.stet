// Saves the writes that crews in the field depend on: reports and undos.
import error
import json { Json }
import server/http { Request, Response, SignedIn }
import server/saved_state
import ./state { State, database }

// Replies with what `change` returns. A request that's resent under its Idempotency-Key changes
// nothing, and gets what `resent` makes of the present state, since its first reply may be untrue
// by now.
pub fn write<T: Json + Owned>(
  request: Request,
  caller: SignedIn<Text>,
  change: saved_state.Edit<State, T>,
  resent: fn(State) -> T fails error.Error,
) -> Response {
  first_reply = database.write(request, caller, (state, tx) => {
    http.json_of(200, change(edit state, edit tx))
  }) catch e {
    // This is a resend too, but the store didn't keep its first reply.
    if e.client_code() != "already_done" { fail e }
    return answer_afresh(resent)
  }

  if first_reply.is_repeat { answer_afresh(resent) } else { first_reply }
}

fn answer_afresh<T: Json + Owned>(resent: fn(State) -> T fails error.Error) -> Response {
  http.json_of(200, resent(database.state().value)).as_repeat()
}
