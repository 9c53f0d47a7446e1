// One account stores all that it can in the built server, which has little memory. It has to be
// refused while there's still room for someone else to hold a round.
import error
import json
import ./harness { Account, ensure, join, start, stop }
import ./shapes { Band, Terms, channels_up_to, long_name }

const max_links = 2_000

fn band_of(operator: Account, link_count: Size, usable_channels: [Int] = [1]) -> Band {
  Band { links: List.filled_by(link_count, at => operator.link(long_name(at), 1, usable_channels)) }
}

// A list of 129 channels may take the room of 256.
fn heavy_band(operator: Account) -> Band { band_of(operator, max_links, channels_up_to(129)) }

// Returns whether the write was saved. It may only be refused for the account's own limits.
fn is_saved(greedy: Account, method: Literal, path: Url, body: json.Whole) -> Bool {
  status = greedy.send(method, path, body).status
  ensure(status is 200 | 201 | 409, "the account met its own limit before the server's")
  status != 409
}

// A request of 150 bytes opens a round, whose result has an entry for each link.
fn store_results(greedy: Account) {
  bands = List.filled_by(50, _ => greedy.register(band_of(greedy, max_links)))
  loop {
    var rounds = List<Url>()
    for band in bands {
      terms = Terms { keep_channels: [1], closes_at: Clock.now() + 1s }
      rounds.push(greedy.try_open_round(band, terms) else break)
    }

    for round in rounds {
      ensure(greedy.wait_for_result(round, 1m).status == "cleared", "each round cleared")
    }

    if rounds.size < bands.size { return }
  }
}

fn store_bands(greedy: Account) {
  band = heavy_band(greedy)
  while is_saved(greedy, "POST", "/bands", json.encode(band)) {}
}

fn store_revisions(greedy: Account) {
  revision = Band { ..heavy_band(greedy), version: 1 }
  for band in List.filled_by(100, _ => greedy.register(band_of(greedy, 1))) {
    if not is_saved(greedy, "PUT", band, json.encode(revision)) { return }
  }
}

fn hold_round(ann: Account) {
  band = ann.register(band_of(ann, 2))
  round = ann.open_round(band, Terms { keep_channels: [1], closes_at: Clock.now() + 3s })
  ann.make_offers(round, [(long_name(0), 5)])
  ensure(ann.wait_for_result(round, 1m).status == "cleared", "someone else's round cleared")
}

fn withstand(folder: Setting, store: fn(Account) fails error.Error | json.Error) {
  server = start(folder, memory: "400M")
  store(join("greedy"))
  hold_round(join("ann"))
  stop(server)
}

fn main() {
  withstand("results", store_results)
  withstand("bands", store_bands)
  withstand("revisions", store_revisions)
}
