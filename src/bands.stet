// The routes for bands. Whoever registers a band is its coordinator.
import error
import json { Json }
import server/http { Created, Reply, Request, Response, SignedIn }
import server/saved_state { Tx }
import server/verbs { Verbs }
import ./band_forms { BandForm, bad_field }
import ./network { Network }
import ./state { Band, database, max_bands_per_coordinator }

// The largest band is about 12 MB of JSON.
const whole_band = http.Options { max_body: 16 << 20, cpu: 5s }

pub fn add_routes(edit router: http.Router<Text>) {
  router.with(whole_band, group => group.write("POST /bands", register))
}

data BandSummary is Json { id: Text, name: Text, coordinator: Text }

fn summary(id: Str, band: Band) -> BandSummary {
  BandSummary { id, name: band.name, coordinator: band.coordinator }
}

fn register(caller: SignedIn<Text>, request: Request, form: BandForm) -> Response {
  network = Frozen.of(form.network())
  database.write(request, caller, (state, tx) => {
    check_operators(tx, network.value)
    if state.bands.count_by(it => it.coordinator, tx.user_id) >= max_bands_per_coordinator {
      fail error.conflict(
        "you already coordinate {max_bands_per_coordinator} bands",
        code: "too_many_bands",
      )
    }

    id = tx.new_id()
    band = Band { name: form.name, coordinator: tx.user_id, network }
    state.bands.insert(id, band)
    Created(summary(id, band)).respond()
  })
}

fn check_operators(tx: Tx, network: Network) {
  if network.links.find_where(link => tx.members.get(link.operator) is none) is some(at) {
    fail bad_field("links[{at}].operator", "isn't an account's id")
  }
}
