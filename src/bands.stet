// The routes for bands. Whoever registers a band is its coordinator.
import error
import json { Json }
import server/http { Created, Reply, Request, Response, SignedIn }
import server/saved_state { Tx }
import server/verbs { Verbs }
import ./access { Seat }
import ./bad_input { bad_field }
import ./band_forms { BandForm, ConflictForm, RevisionForm }
import ./network { Channel, Link, Network }
import ./paging { WantedPage }
import ./state { Band, State, database, max_bands_per_coordinator }

// The largest band is about 12 MB of JSON.
const whole_band = http.Options { max_body: 16 << 20, cpu: 5s }

pub fn add_routes(edit router: http.Router<Text>) {
  router.read("GET /bands", list)
  router.with(whole_band, group => {
    group.write("POST /bands", register)
    group.read("GET /bands/:band", show)
    group.write("PUT /bands/:band", revise)
  })
}

pub data BandSummary is Json { id: Text, name: Text, coordinator: Text, version: Int }

fn summary(id: Str, band: Band) -> BandSummary {
  BandSummary { id, name: band.name, coordinator: band.coordinator, version: band.version }
}

fn register(caller: SignedIn<Text>, request: Request, form: BandForm) -> Response {
  network = Frozen.of(form.network())
  database.write(request, caller, (state, tx) => {
    Created(add_band(edit state, edit tx, form, network)).respond()
  })
}

// `network` is worked out before the change, so that other writers don't wait for it.
pub fn add_band(
  edit state: State,
  edit tx: Tx,
  form: BandForm,
  network: Frozen<Network>,
) -> BandSummary {
  proved require form.describes(network.value)
  claim if succeeds { is_stored(state, result.id, form) }

  access.check_approved(tx.user_id)
  check_null_channels(network.value, [])
  check_operators(tx, network.value)
  if state.bands.count_by(it => it.coordinator, tx.user_id) >= max_bands_per_coordinator {
    fail error.conflict(
      "you already coordinate {max_bands_per_coordinator} bands",
      code: "too_many_bands",
    )
  }

  id = tx.new_id()
  if state.running_round(id) is not none or state.has_running_cutover(id) {
    panic("a new band has no rounds")
  }

  band = Band { name: form.name, coordinator: tx.user_id, network, version: 1 }
  state.bands.insert(id, band)
  access.check_allowance(state.bands, state.rounds, state.cutovers, tx.user_id)
  summary(id, band)
}

fn revise(caller: SignedIn<Text>, request: Request, band: Str, form: RevisionForm) -> Response {
  network = Frozen.of(form.band.value.network())
  database.write(request, caller, (state, tx) => {
    http.json_of(200, replace_band(edit state, tx, band, form, network))
  })
}

pub fn replace_band(
  edit state: State,
  tx: Tx,
  id: Str,
  form: RevisionForm,
  network: Frozen<Network>,
) -> BandSummary {
  proved require form.band.value.describes(network.value)
  claim if succeeds { is_stored(state, id, form.band.value) }

  // Only a revision of the band as it is now can change anything, and none can be used twice.
  claim if (old state).bands.row(id)?.version != some(form.version) {
    fails and identical(state, old state)
  }

  claim if succeeds {
    state.bands.row(id) is some(band) and band.version == form.version + 1
  }

  seat = access.coordinator_seat(state, tx.user_id, id)
  access.check_approved(tx.user_id)
  access.check_band_is_idle(state, id)
  if form.version != seat.band.version {
    fail error.conflict("that isn't the band's present version", code: "stale_band")
  }

  check_null_channels(network.value, seat.band.network.links)
  check_operators(tx, network.value)
  revised = Band {
    ..seat.band,
    name: form.band.value.name,
    network,
    version: seat.band.version + 1,
  }

  state.bands.put(id, revised)
  access.check_allowance(state.bands, state.rounds, state.cutovers, tx.user_id)
  summary(id, revised)
}

spec fn is_stored(state: State, id: Str, form: BandForm) -> Bool {
  state.bands.row(id) is some(band)
    and band.name == form.name
    and form.describes(band.network.value)
}

// A link may only have no channel if it's off the air in the band's `present` links.
fn check_null_channels(network: Network, present: [Link]) {
  shut_down = network.links.find_where(link => {
    link.channel is none and not present.any(it => it.channel is none and it.name == link.name)
  })

  if shut_down is some(at) {
    fail bad_field("links[{at}].channel", "can only be null for a link that's off the air")
  }
}

fn check_operators(tx: Tx, network: Network) {
  if network.links.find_where(link => tx.members.get(link.operator) is none) is some(at) {
    fail bad_field("links[{at}].operator", "isn't an account's id")
  }
}

pub data BandList { bands: List<BandSummary>, next: Text? }
BandList is Json { writes_null = true }

fn list(caller: SignedIn<Text>, request: Request, wanted: WantedPage) -> BandList {
  database.read(request, state => list_bands(state, caller.id, wanted))
}

pub fn list_bands(state: State, user_id: Str, wanted: WantedPage) -> BandList {
  rows = state.bands.all_with_key(it => it.party, user_id)
  page = rows.page(wanted.from, wanted.limit, (id, band) => summary(id, band))
  BandList { bands: page.items, next: page.next }
}

pub data LinkView { name: Text, operator: Text, channel: Channel?, usable_channels: List<Channel> }
LinkView is Json { writes_null = true }

pub data BandView is Json {
  id: Text,
  name: Text,
  coordinator: Text,
  version: Int,
  links: List<LinkView>,
  interference: List<ConflictForm>?,  // for the coordinator
}

fn show(caller: SignedIn<Text>, request: Request, band: Str) -> BandView {
  database.read(request, state => show_band(state, caller.id, band))
}

pub fn show_band(state: State, user_id: Str, id: Str) -> BandView {
  view(id, access.seat(state, user_id, id))
}

fn view(id: Str, seat: Seat) -> BandView {
  Band { name, coordinator, network, version } = seat.band
  links = network.links.filter(link => seat.sees_links_of(link.operator)).map(link => LinkView {
    name: link.name,
    operator: link.operator,
    channel: link.channel,
    usable_channels: link.usable_channels,
  })

  interference = if seat.is_coordinator() {
    some(band_forms.interference_in(network.value))
  } else {
    none
  }

  BandView { id, name, coordinator, version, links, interference }
}
