# Buying Back Radio Channels

This HTTP service helps a band's coordinator to squeeze microwave links into fewer channels, by buying
some of them out and retuning the rest. It records what's owed, and moves no money.

1. The coordinator registers a **band**, which lists the links, who operates each, and which pairs interfere.
2. The coordinator opens a **round**, and says which channels to keep. Each operator seals the lowest price
   at which it would shut a link down.
3. At closing, the service lowers an imaginary offer step by step. A link whose owner refuses is retuned.
   One that no longer fits is bought at the current offer, unless the finished plan has a channel free for
   it. If the total is within the budget, the band gets its new plan. Otherwise nothing changes.
4. A **cutover** then tells each link's crew when it's safe to move.

**Operators: a coordinator can work out your sealed prices.** No route shows them to it, but payments
give them away. With decoy links of its own and a step of one cent, it can read every price exactly,
and you couldn't tell. So only make offers to a coordinator that you trust, and check the band's
`coordinator` first. A stranger can copy a band's name, and name you in it without asking.

**Coordinators: later rounds and cutovers trust the band's channels.** The band has its new plan from the
moment that a round clears, even if the cutover is canceled or never started. In that case, finish the moves
by hand, or revise the band to say where the links really are. Otherwise a later cutover may send a link onto
one that never moved.

## Running it

    stet build
    tmp/main

The server listens on `HOST` and `PORT`, which are 127.0.0.1 and 8080 unless you set them. It keeps its data
in the folder that `DATA` names, or else in data/.

**On a public server, set `COORDINATORS`** to the ids of the accounts that may coordinate, separated by
commas. Any other account then gets 403 `not_approved` if it would register or revise a band, open a round or
start a cutover. Nothing else needs approval, not even signing up, and running rounds still close. If the
setting is missing, everybody is approved, and strangers can fill the server's memory for good. If it's empty,
nobody is, so start that way until your coordinators have sent you their ids. It's read when the server starts.

## An example

With a new server running, paste these commands into another terminal. They need bash, curl, python3 and
GNU date. The replies below have been spaced out, and `…` stands for an id or a time.

Cora and Ann sign up. Cora registers a band in which Ann's two links can't share a channel.

```sh
url=http://127.0.0.1:8080
field() { python3 -c "import json, sys; print(json.load(sys.stdin)['$1'])"; }
send() {
  curl -s -w '\n' -X "$2" "$url$3" -H "Authorization: Bearer $(echo "$1" | field token)" ${4:+--json "$4"}
}

cora=$(curl -s $url/join --json '{"name": "cora", "password": "a long password"}')
ann=$(curl -s $url/join --json '{"name": "ann", "password": "another long one"}')
ann_id=$(echo "$ann" | field id)

band=/bands/$(send "$cora" POST /bands '{"name": "Valley",
  "links": [
    {"name": "ridge", "operator": "'$ann_id'", "channel": 2, "usable_channels": [1, 2]},
    {"name": "mill", "operator": "'$ann_id'", "channel": 1, "usable_channels": [1, 2]}],
  "interference": [{"between": ["ridge", "mill"], "on": "same"}]}' | field id)
```

Cora opens a round that keeps only channel 1, so one of the links has to go. It closes in ten seconds, so
paste this block all at once. Ann seals a price for each link, and Cora reads the result.

```sh
round=$band/rounds/$(send "$cora" POST $band/rounds '{"keep_channels": [1],
  "opening_offer_cents": 1000, "step_cents": 100, "budget_cents": 5000,
  "closes_at": "'$(date -u -d '+10 seconds' +%FT%TZ)'"}' | field id)

send "$ann" PUT $round/offers/ridge '{"price_cents": 650}'
send "$ann" PUT $round/offers/mill '{"price_cents": 250}'
sleep 12
send "$cora" GET $round
```
```json
{"link": "ridge", "price_cents": 650}
{"link": "mill", "price_cents": 250}
{"id": "…", "status": "cleared", "closes_at": "…", "keep_channels": [1],
 "opening_offer_cents": 1000, "step_cents": 100, "budget_cents": 5000, "total_cents": 600,
 "links": [
   {"name": "ridge", "operator": "…", "outcome": "retuned", "old_channel": 2, "channel": 1},
   {"name": "mill", "operator": "…", "outcome": "bought", "old_channel": 1,
    "payment_cents": 600, "search_gave_up": false}]}
```

When the offer fell to 600, Ann refused it for the ridge, which was given channel 1. That left no room for the
mill, so it was bought for 600, though Ann would have taken 250. Now Cora starts the cutover.

```sh
send "$cora" POST $round/cutover
```
```json
{"status": "running", "links": [
  {"name": "ridge", "operator": "…", "old_channel": 2, "channel": 1, "must_pause": false,
   "state": "old_channel", "next": "wait", "waits_for": ["mill"]},
  {"name": "mill", "operator": "…", "old_channel": 1, "must_pause": false,
   "state": "old_channel", "next": "shut_down", "waits_for": []}]}
```

The ridge has to wait, since the mill is still on channel 1. Ann shuts the mill down, and reports that. She
then sees that the ridge's `next` step is to retune.

```sh
send "$ann" POST $round/cutover/links/mill '{"did": "shut_down"}'
send "$ann" GET $round/cutover
```
```json
{"name": "mill", "operator": "…", "old_channel": 1, "must_pause": false, "state": "done"}
{"status": "running", "links": [
  {"name": "ridge", "operator": "…", "old_channel": 2, "channel": 1, "must_pause": false,
   "state": "old_channel", "next": "retune"},
  {"name": "mill", "operator": "…", "old_channel": 1, "must_pause": false, "state": "done"}]}
```

Once she reports that step too, the cutover is done.

```sh
send "$ann" POST $round/cutover/links/ridge '{"did": "retune"}'
send "$cora" GET $round/cutover | field status
```
```json
{"name": "ridge", "operator": "…", "old_channel": 2, "channel": 1, "must_pause": false, "state": "done"}
done
```

## Routes

A band's *parties* are its coordinator and its links' operators. An operator sees only its own links, and not
the interference list, the budget or the total. NOTES.md has the finer rules.

| Route | Who | What it does |
|-|-|-|
| `POST /join`, `/login` | anyone | Takes `name` and `password`, and returns `id` and `token` |
| `POST /logout` | any account | Ends the caller's token |
| `POST /bands` | any approved account | Registers a band, and makes the caller its coordinator |
| `GET /bands` | any account | Lists the bands that the caller is a party to |
| `GET /bands/:band` | any party | Shows the links and their current channels |
| `PUT /bands/:band` | coordinator, if approved | Revises the name, links and interference, between rounds and cutovers |
| `POST /bands/:band/rounds` | coordinator, if approved | Opens a round, which closes by itself at `closes_at` |
| `GET /bands/:band/rounds` | any party | Lists the rounds, newest first |
| `GET …/rounds/:round` | any party | Shows a round's terms, status and result |
| `POST …/rounds/:round/cancel` | coordinator | Cancels a round that has no result yet, and stops its auction |
| `PUT`, `DELETE …/rounds/:round/offers/:link` | the link's operator | Seals, changes or withdraws an offer |
| `GET …/rounds/:round/offers` | any party | Lists the caller's own offers |
| `POST …/rounds/:round/cutover` | coordinator, if approved | Starts a cleared round's one cutover, before the band changes again |
| `GET …/rounds/:round/cutover` | any party | Shows each link's state and next step |
| `POST …/cutover/links/:link` | the link's operator, or the coordinator | Reports that the link `did` its next step |
| `POST …/cutover/links/:link/undo` | the same | Takes back the link's latest report, which `did` names |
| `POST …/cutover/cancel` | coordinator | Cancels a running cutover, and leaves each link's `state` as it is |
| `GET /healthz` | anyone | Says that the server is up |

Lists of bands and rounds take a `limit` of 1 to 200, and `from`, which is the last page's `next`. An error has
`error`, `message` and, for bad input, `field`.

**Bands.** A link's `operator` is an account's id. A pair of links interferes `on` the `same` channel, or on
`neighboring` ones as well. To revise a band, read it, edit it, and send it back with its `version`. That starts at 1,
and rises by one with each revision and each round that clears. Any other version gets 409 `stale_band`.

**Rounds.** A round is `open`, then `closing`, and then `cleared` or `failed`, unless it's `canceled`. Its `failure`
is `over_budget`, or else `no_room` or `search_gave_up` if the links that weren't for sale couldn't be fitted. In a
result, each link is `unchanged`, `retuned` or `bought`. A purchase is marked `search_gave_up` if the link might still
have fitted at that offer, which is usual in a large, crowded band.

## Cutovers

A round's retuned and bought links take part in its cutover, which is `running`, and then `done` or `canceled`. A link
is *in the way* of a retuned one while it's still on its old channel, if it would interfere with the other's new
channel from there. Links can wait for each other in a ring, so some `must_pause`, which means going off the air until
they can retune. While the cutover runs, an unfinished link's `next` is the first of these that applies.

| `next` | When | Its `state` once that's reported |
|-|-|-|
| `shut_down` | It was bought | `done` |
| `retune` | Nothing is in its way | `done` |
| `pause` | It's in some link's way, and all the links now in that one's way must pause | `paused` |
| `wait` | Otherwise | It can't be reported, and gets 400 |

A report that isn't the link's `next` gets 409 `out_of_turn`. Repeating one that was accepted gives 200 and changes
nothing, even after the end. While the cutover runs, an undo takes back a link's latest report, and puts the link in
the `state` that it had before.

**A report that another link relies on can't be taken back,** and its undo gets 409 `cannot_undo`. That's when the
undo would put its link in the way of one that has retuned, or change a `next` that isn't `wait`. In the example, the
mill's `shut_down` stands, since the ridge has been told to retune. If such a report is mistaken, get its step done,
or stop the other link's crew and cancel the cutover.

## Resending a request

Give a write under `/bands` an `Idempotency-Key` header if you may need to resend it. Once it has succeeded, the
same request under that key changes nothing, and any other request gets 409 `key_reused`.

- A resent report or undo gets 200 and the link as it now is, if what it asked for still holds, even after the
  cutover is over. Otherwise it gets 409 `superseded`, so read the link, and use a new key.
- A resent cancel gets 200 and what it canceled.
- Any other write gets its first reply, or 409 `already_done` if that was over 1 MiB, or over 2,000 bytes with
  memory half full. **So the reply to a resent start of a cutover may be out of date.** Read the cutover to see
  where its links are now.

## Limits

- A band may have 2,000 links and 50,000 interfering pairs, on channels 1 to 256. At that size, an auction took
  up to a minute and a half, starting a cutover 50 to 100 ms, and a report or an undo about 5 ms.
- An amount is in whole cents, up to 10^12.
- An account may coordinate 100 bands, and a band may have 1,000 rounds.
- An account's bands, rounds and cutovers may take about 200 MB of the server's memory in all, which is the
  largest band and 187 of its rounds or cutovers. Past that, it gets 409 `too_much_stored`.
- A key lasts for 24 hours. An account may have 100,000 at a time, and then a new one gets 429 `too_many`, though
  a request with no key still goes through.
- Keys are outside an account's 200 MB. One for a report, an undo or a cancel takes under 500 bytes, but other
  writes' replies are kept with their keys. Coordinators are trusted with that: the reply to starting a cutover can
  be 1 MB, so **many starts with keys can take up to half of the server's memory for a day.**
- Most writes get 507 `memory` once the server's memory is 75% full. Its limit is `STET_MEMORY`, or else the
  machine's. **Don't restart the server with a limit that its data already fills by over 80%,** or it may have no
  room to work on a large cutover.
- Short memory doesn't refuse a report, an undo or a cancel. But from 70% for an account that has 1,000 keys, and
  from about 80% for any, there's no room to remember a new key. The request is then handled as one with no key, and
  its reply doesn't say so. **If it's resent, a report that has been taken back may be accepted again.** A key
  that's already remembered still counts.
- A disk that takes no writes may refuse even a report, an undo or a cancel, with 507 `full`.

## What's proved

A proof covers every band and every set of offers, where a test tries only some. In short, these are proved:

- A new plan never puts two links on channels that you listed as interfering for them. Each link that stays on
  the air gets a channel that the round keeps and its equipment can use.
- A link is only bought if its operator sealed a price, and is paid at least that. The total is within the budget,
  and a round that fails leaves the band as it was.
- During a cutover, no link that has retuned interferes with a link on the air, and some link always has a step to
  take. That goes by your band and the crews' reports, so it only holds in the field if those are true.
- No reply about a band, a round, an offer or a cutover gives away someone else's offer, except through a result.
  Its payments can, as the warning to operators says.

It's only tested that a round clears when it should, and buys the right links at the right offers. So is the code
around the proved steps, which signs the caller in, reads and writes JSON, passes on the caller and the request, and
picks the round or cutover that a reply shows. The proofs don't show that a request or an auction finishes, and they
take the store's library on trust.

### The proofs in more detail

**The auction** (src/auction.stet). Even if its searches give up, each link that was on the air is either kept or
bought, and each payment is one of the falling offers. No link is bought if the new plan has a free channel for
it, though one may be bought when retuning others would have made room.

**A cutover** (src/cutover_proofs.stet). After any series of reports and undos, each link's `next` and the links in
its way follow the rules above. No other link's report, and no undo, changes a `next` that isn't `wait`. The links
that needn't pause form no ring, and each one that must would complete one. A new report is accepted just if it's the
link's `next` and the cutover isn't canceled. It only counts as a repeat if it was accepted and hasn't been taken back.
In a running cutover, an undo is accepted just if it's for the link's latest report and no other link relies on that.
It restores the link's earlier state, and changes nothing else.

**What's saved** (`State.rules` in src/state.stet). No route or job can break these rules, and each change is also
checked against them.

- A band starts at version 1, and each change raises that by one. While a round runs, only its clearing changes
  the band. Only a round takes a link off the air, though a revision can drop one from the band.
- A round's terms never change, it doesn't close early, and its result is final.
- Only a link's operator can change its offer, and only while the round is open and before its closing time.
- A result settles each of the band's links, and the band gets its plan. The plan, the payments and the total are
  judged against the stored band, terms and offers.
- Only the coordinator starts or cancels a cutover. It starts between rounds, in the band as its round left it. It
  changes no band or result, and while it runs, the band has no revision or round.
- Only the coordinator or a link's operator changes that link's `state`, which goes back one report at a time. No
  `must_pause` changes, and nor does a cutover that's over.
- A new band, revision, round or cutover is only saved for an approved account, and only if the server's count for
  that account stays within 200 MB.

**From a request to its reply.** A band, a round or an offer is stored as it was sent, and no two of a band's links
share a name. A revision that doesn't give the present version changes nothing. The result that's saved is the
auction's, for the stored band, terms and offers, and a cutover starts from that result. A report or an undo can save
only its own step, for the link that it names, and only if the rules above accept it. A result or a cutover shows each
link as it's saved, with its true `next`, and the coordinator is shown the true total. An operator is shown all of its
own links that take part, and never another's or a `waits_for`. A resent report or undo is shown its link only if what
it asked for still holds, and then as it now is.

**Sealed offers** (src/privacy.stet). Apart from a result, the routes for bands, rounds, offers and cutovers don't
even reveal that someone else has made an offer. Within the server, an offer is only opened for its own operator, for
the auction, and to check the result. That says nothing of how long a reply takes, and doesn't hide an offer from
whoever runs the server or can read its data folder.

### Checked as the server runs

If one of these checks fails, nothing is saved. The proofs rely on all but the last.

- A round that's being closed is open and due, and a new band has no round or cutover yet.
- The auction's searches dropped no link without buying it, and put none that was shut down back on the air.
- The band, terms and offers that an auction read are still the stored ones when its result is saved.
- After each change to a cutover, no link that has retuned interferes, going by the stored pairs.

### What's only tested

- **The auction's choices** are compared, on small bands, with a slow model that lowers the offer step by step and
  tries every plan. That covers which links are bought or spared, and what's paid, even when a search gives up. Other
  tests show that links which could all stay on their channels aren't bought and don't fail a round, and that listing
  a channel or a pair again changes nothing.
- **Which of a ring's links must pause** is compared with a slow model too.
- **Requests and replies** are tested through the whole server. That covers accepting each valid request, which error
  a refusal gets, who may see a band, a round or a cutover, and what's shown of a band and of a round's terms. It also
  covers the link in the reply to a new report or undo, a cutover's `status`, its order of links and the names in
  `waits_for`, and that the whole server keeps an offer secret.
- **Resends** are tested for being recognized by their key, changing nothing, and getting 200 when they should.
- **Limits and faults** are tested too: reading `COORDINATORS`, counting the 200 MB, what's kept for a key, short
  memory, stopping a canceled auction, and closing on time through crashes and disk faults. The count is only compared
  with real memory for bands and rounds.

## Working on it

`stet test` runs the tests in a few minutes, and `stet prove` checks the proofs. The full check is .ci/run, which
can take half an hour.

- src/ has the program, and each module's own tests are beside it.
- src/scenes/ tests the whole server on a simulated machine, with a file for each subject. Its set_up.tests has the
  people, bands, rounds and cutovers that they share.
- test/ has scripts that run the built server, for large inputs, real memory and older releases' data. They share
  harness.stet. The script in slow/ is run by hand.
