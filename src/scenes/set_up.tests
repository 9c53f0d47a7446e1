// The people, bands, rounds and cutovers that the scenes in this folder share. A scene runs the
// real server on a simulated network, disk and clock.
import json { Json }
import server/scenarios { Reply, TestClient, anonymous, as_user, wait }
import ../main
import ../network { Channel, Reach }

pub fn with_server(scene: fn()) { scenarios.run(main.main, scene) }

// A scene unsets a variable that's given no value, so test/approval.stet tries the empty setting.
pub const nobody_approved = "COORDINATORS=,"

// ## Replies

pub fn expect_refusal(reply: Reply, status: Int, code: Str) {
  expect reply.status() == status and reply.text_at("error") == code
}

pub fn expect_bad_field(reply: Reply, field: Str) {
  expect reply.status() == 400 and reply.text_at("field") == field
}

// For a report or an undo.
pub fn expect_state(reply: Reply, state: Str) {
  expect reply.status() == 200 and reply.text_at("state") == state
}

// ## People

pub data Person { id: Text, client: TestClient }

pub fn sign_up(name: Str) -> Person {
  joined = anonymous().post("/join", "name={name}&password={name}+password", :form)
  Person { id: joined.text_at("id"), client: as_user(name).with_login(joined) }
}

// The same person, sending this Idempotency-Key.
pub fn Person.keyed(self, key: Str) -> Person {
  Person { id: @id, client: @client.with_header("idempotency-key", key) }
}

// ## Writing a band

pub data LinkJson { name: Text, operator: Text, channel: Channel?, usable_channels: List<Channel> }
pub LinkJson is Json { writes_null = true }

pub data PairJson is Json { between: List<Text>, on: Reach }
pub data BandJson is Json { name: Text, links: List<LinkJson>, interference: List<PairJson> }

pub fn Person.link(self, name: Str, channel: Channel, usable_channels: [Channel]) -> LinkJson {
  LinkJson { name, operator: @id, channel, usable_channels }
}

// Each pair is two names of one letter.
pub fn on_same(pairs: [Str]) -> List<PairJson> {
  pairs.map(pair => PairJson { between: [pair[..1], pair[1..]], on: :same })
}

pub fn band_json(links: [LinkJson], interference: [PairJson] = []) -> Text {
  json.encode(BandJson { name: "Hills", links, interference })
}

// Three links that each need a channel of their own. Ann runs ridge, and Bo runs the other two.
pub fn valley_json(ann: Person, bo: Person) -> Text {
  valley = `
    {"name": "Valley",
     "links": [
       {"name": "ridge", "operator": "ANN", "channel": 1, "usable_channels": [1, 2, 3]},
       {"name": "harbor", "operator": "BO", "channel": 2, "usable_channels": [1, 2, 3]},
       {"name": "mill", "operator": "BO", "channel": 3, "usable_channels": [2, 3]}],
     "interference": [
       {"between": ["ridge", "harbor"], "on": "same"},
       {"between": ["ridge", "mill"], "on": "same"},
       {"between": ["harbor", "mill"], "on": "same"}]}
    `
  valley.replace(`"ANN"`, json.quote(ann.id)).replace(`"BO"`, json.quote(bo.id))
}

// The band in README.md's example.
pub fn example_json(ann: Person) -> Text {
  links = [ann.link("ridge", 2, [1, 2]), ann.link("mill", 1, [1, 2])]
  band_json(links, [PairJson { between: ["ridge", "mill"], on: :same }])
}

// Makes a band's JSON into a revision.
pub fn at_version(version: Int, band: Str) -> Text {
  `{"version": ` + "{version}, " + band.trim().trim_prefix(`{`)
}

// ## Bands

// A band's path, and its parties. Cora is the coordinator.
pub data Cast { cora: Person, ann: Person, bo: Person, band: Text }

// Returns the new band's path.
pub fn Person.register(self, band: Str) -> Text {
  made = @client.post("/bands", band)
  expect made.status() == 201
  "/bands/{made.text_at("id")}"
}

// Signs all three up, and has Cora register the band that `write_band` makes for Ann and Bo.
pub fn register_band(write_band: fn(Person, Person) -> Text, prefix: Str = "") -> Cast {
  (cora, ann, bo) = (sign_up("{prefix}cora"), sign_up("{prefix}ann"), sign_up("{prefix}bo"))
  Cast { cora, ann, bo, band: cora.register(write_band(ann, bo)) }
}

pub fn register_valley() -> Cast { register_band(valley_json) }
pub fn register_example() -> Cast { register_band((ann, _) => example_json(ann)) }

// In the usual round, Ann's E and Bo's F are retuned, and nothing is in their way. Ann's G stays.
pub fn register_free_moves() -> Cast {
  register_band((ann, bo) => {
    band_json([ann.link("E", 3, [1, 3]), ann.link("G", 1, [1]), bo.link("F", 4, [2, 4])])
  })
}

pub fn Cast.version(self) -> Int { @cora.client.get(@band).int_at("version") }

pub fn Cast.channels(self) -> List<Text> {
  band = @cora.client.get(@band)
  List.filled_by(band.int_at("links.size"), at => band.json_at("links.{at}.channel"))
}

// The coordinator sends this band as a revision of the present one.
pub fn Cast.revise(self, band: Str) -> Reply {
  @cora.client.put(@band, at_version(@version(), band))
}

// Sends the band back as it's shown, which changes nothing but its version.
pub fn Cast.send_back(self) {
  (as_read, version) = (@cora.client.get(@band).body, @version())
  expect @cora.client.put(@band, as_read).status() == 200
  expect @cora.client.get(@band).body
    == as_read.replace(`"version":` + "{version}", `"version":` + "{version + 1}")
}

// ## Rounds

// A round opens at 1,000. By default its budget is ample, and one of the valley's links has to go.
pub data RoundTerms {
  kept: List<Channel> = [1, 2],
  step: Int = 100,
  budget: Int = 987_654,
  lasts: Duration = 1h,
}

// Long enough for a round of the usual length to get its result.
pub const until_closed = 1h + 10s

pub fn round_json(terms: RoundTerms = RoundTerms {}) -> Text {
  json.object()
    .put("keep_channels", terms.kept)
    .put("opening_offer_cents", 1_000)
    .put("step_cents", terms.step)
    .put("budget_cents", terms.budget)
    .put("closes_at", Clock.now() + terms.lasts)
    .finish()
}

// Returns the new round's path.
pub fn Cast.open_round(self, terms: RoundTerms = RoundTerms {}) -> Text {
  opened = @cora.client.post("{@band}/rounds", round_json(terms))
  expect opened.status() == 201
  "{@band}/rounds/{opened.text_at("id")}"
}

pub fn Person.cancel_round(self, round: Str) -> Reply { @client.post("{round}/cancel", "") }

pub fn Person.offer(self, round: Str, link: Str, price: Int) -> Reply {
  @client.put("{round}/offers/{link}", json.object().put("price_cents", price).finish())
}

// Ridge isn't for sale. Mill's owner refuses 600, and then there's no room for harbor.
pub fn Cast.valley_round_with_offers(self, terms: RoundTerms = RoundTerms {}) -> Text {
  round = @open_round(terms)
  expect @bo.offer(round, "mill", 650).status() == 200
  expect @bo.offer(round, "harbor", 217).status() == 200
  round
}

// Ann's mill will be bought for 600, and her ridge will move to channel 1.
pub fn Cast.example_round_with_offers(self, budget: Int = 5_000) -> Text {
  round = @open_round(RoundTerms { kept: [1], budget })
  expect @ann.offer(round, "ridge", 650).status() == 200
  expect @ann.offer(round, "mill", 250).status() == 200
  round
}

// README.md's example and its round's path, once that has cleared.
pub fn clear_example() -> (Cast, Text) {
  cast = register_example()
  round = cast.example_round_with_offers()
  wait(until_closed)
  (cast, round)
}

// ## A cutover's routes

pub fn Person.start_cutover(self, round: Str) -> Reply { @client.post("{round}/cutover", "") }

pub fn Person.cancel_cutover(self, round: Str) -> Reply {
  @client.post("{round}/cutover/cancel", "")
}

pub fn Person.report(self, round: Str, link: Str, did: Str) -> Reply {
  @client.post("{round}/cutover/links/{link}", json.object().put("did", did).finish())
}

pub fn Person.undo(self, round: Str, link: Str, did: Str) -> Reply {
  @client.post("{round}/cutover/links/{link}/undo", json.object().put("did", did).finish())
}

pub data ProgressJson is Json {
  name: Text,
  channel: Channel?,
  must_pause: Bool,
  state: Text,
  next: Text?,
  waits_for: List<Text>?,
}

pub data CutoverJson is Json { status: Text, links: List<ProgressJson> }

pub fn Person.cutover(self, round: Str) -> CutoverJson {
  json.decode<CutoverJson>(@client.get("{round}/cutover").body)
}

// Each link's name and state, and then any `next` and `waits_for`, as in "A old_channel wait [B]".
pub fn Person.progress(self, round: Str) -> List<Text> {
  @cutover(round).links.map(link => {
    var line = "{link.name} {link.state}"
    if link.next is some(next) { line += " {next}" }
    if link.waits_for is some(names) { line += " [{names.join(" ")}]" }
    line
  })
}

pub fn Person.pausers(self, round: Str) -> List<Text> {
  @cutover(round).links.filter(link => link.must_pause).map(link => copy link.name)
}

// ## Running cutovers

// Clears a round in which each of these links offers 100, starts its cutover, and returns the
// round's path.
pub fn Cast.set_up_cutover(self, kept: [Channel] = [1, 2], for_sale: [(Person, Str)] = []) -> Text {
  round = @open_round(RoundTerms { kept })
  for (operator, link) in for_sale { expect operator.offer(round, link, 100).status() == 200 }
  wait(until_closed)
  expect @cora.start_cutover(round).status() == 201
  round
}

// Ann's E and Bo's F can both retune at once, and Ann's G takes no part.
pub fn start_free_moves() -> (Cast, Text) {
  cast = register_free_moves()
  round = cast.set_up_cutover()
  (cast, round)
}

// Ann's A and Bo's B have to swap channels. Ann's C waits for A, and Bo's D is bought.
pub fn start_swap() -> (Cast, Text) {
  cast = register_band((ann, bo) => {
    links = [
      ann.link("A", 1, [1, 2]),
      bo.link("B", 2, [1, 2]),
      ann.link("C", 3, [1, 3]),
      bo.link("D", 2, [2]),
    ]

    band_json(links, on_same(["AB", "AC", "AD"]))
  })

  round = cast.set_up_cutover(for_sale: [(cast.bo, "D")])
  (cast, round)
}

// Ann's A has to swap with both B and C, which must pause. Her D waits for A. She also has a link
// for each name in `bought`, which is in nobody's way.
pub fn start_two_pauses(bought: [Str] = []) -> (Cast, Text) {
  cast = register_band((ann, _) => {
    links = [
      ann.link("A", 1, [1, 2]),
      ann.link("B", 2, [1, 2]),
      ann.link("C", 2, [1, 2]),
      ann.link("D", 3, [1, 3]),
    ]

    band_json(links + bought.map(name => ann.link(name, 4, [4])), on_same(["AB", "AC", "AD"]))
  })

  round = cast.set_up_cutover(for_sale: bought.map(name => (cast.ann, name)))
  (cast, round)
}
