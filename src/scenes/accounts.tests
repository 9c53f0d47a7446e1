// Logging out, and logging in again.
import server/scenarios { Reply, anonymous, as_user }
import ./set_up { register_free_moves, with_server }

with scenarios

fn log_in(name: Str, password: Str) -> Reply {
  anonymous().post("/login", "name={name}&password={password}", :form)
}

test "logging out ends a token, and the right password gets a new one for the same account" {
  with_server(() => {
    cast = register_free_moves()
    (ann, round) = (cast.ann, cast.open_round())
    expect ann.offer(round, "E", 700).status() == 200
    expect ann.client.post("/logout", "").status() == 204
    expect ann.client.get("{round}/offers").status() == 401

    expect log_in("ann", "bo+password").status() == 401
    logged_in = log_in("ann", "ann+password")
    expect logged_in.text_at("id") == ann.id
    expect as_user("ann").with_login(logged_in).get("{round}/offers").body
      == `{"offers":[{"link":"E","price_cents":700}]}`
  })
}
