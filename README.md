# Buying Back Radio Channels

An HTTP service that squeezes microwave links into fewer channels, by buying some out and retuning
the rest. A coordinator registers a band and opens a round, and operators seal the lowest price at
which they'd shut each link down. At closing, the service lowers an imaginary offer step by step. A
link whose owner refuses is retuned, and one that no longer fits is bought at the current offer,
unless the finished plan has a channel free for it. If the total is within the budget, the band gets
its new plan, and a cutover tells each link when it's safe to move. The service records what's owed,
and moves no money. NOTES.md has the finer rules.

**Operators: a coordinator can work out your sealed prices.** No route shows them to it, but payments
give them away. With decoy links of its own and a step of one cent, it can read every price exactly,
and you couldn't tell. So only make offers to a coordinator that you trust, and check the band's
`coordinator` first. A stranger can copy a band's name, and name you in it without asking.

## Running it

    stet build
    tmp/main

It listens on `HOST` and `PORT` (127.0.0.1 and 8080), and keeps its data in the folder `DATA` (data).

**On a public server, set `COORDINATORS`** to the ids of the accounts that may coordinate, separated by
commas. It's read at start. Any other account then gets 403 `not_approved` if it would register or
revise a band, open a round or start a cutover. Offers, reports, undos, reading and canceling need no approval,
and running rounds still close. Set but empty, it approves nobody, so start that way until your
coordinators have signed up and sent you their ids. Unset, it approves everybody, and strangers can fill
the server's memory for good. It doesn't limit sign-ups.

Here two links have to share one channel. Ann's ridge is retuned when she refuses 600, so her mill
is bought for 600, though she'd have taken 250.

```sh
url=http://127.0.0.1:8080
field() { python3 -c "import json, sys; print(json.load(sys.stdin)['$1'])"; }
send() { curl -s -X "$2" "$url$3" -H "Authorization: Bearer $(echo "$1" | field token)" ${4:+--json} ${4:+"$4"}; }

cora=$(curl -s $url/join --json '{"name": "cora", "password": "a long password"}')
ann=$(curl -s $url/join --json '{"name": "ann", "password": "another long one"}')
ann_id=$(echo "$ann" | field id)

band=/bands/$(send "$cora" POST /bands '{"name": "Valley",
  "links": [
    {"name": "ridge", "operator": "'$ann_id'", "channel": 2, "usable_channels": [1, 2]},
    {"name": "mill", "operator": "'$ann_id'", "channel": 1, "usable_channels": [1, 2]}],
  "interference": [{"between": ["ridge", "mill"], "on": "same"}]}' | field id)

round=$band/rounds/$(send "$cora" POST $band/rounds '{"keep_channels": [1],
  "opening_offer_cents": 1000, "step_cents": 100, "budget_cents": 5000,
  "closes_at": "'$(date -u -d '+10 seconds' +%FT%TZ)'"}' | field id)

send "$ann" PUT $round/offers/ridge '{"price_cents": 650}'
send "$ann" PUT $round/offers/mill '{"price_cents": 250}'
sleep 12
send "$cora" GET $round
```

The ridge can't move to channel 1 while the mill is on it. So Cora starts a cutover, and Ann reports
each step when it's her link's `next`.

```sh
send "$cora" POST $round/cutover                                    # the ridge waits for the mill
send "$ann" POST $round/cutover/links/ridge '{"did": "retune"}'     # 409 out_of_turn
send "$ann" POST $round/cutover/links/mill '{"did": "shut_down"}'   # the mill is done
send "$ann" GET $round/cutover                                      # the ridge's next is retune
send "$ann" POST $round/cutover/links/ridge '{"did": "retune"}'     # the ridge is done
send "$cora" GET $round/cutover                                     # and so is the cutover
```

A mistaken report can be taken back. Here the dam and the farm both move to channel 1, and the farm's
crew names the wrong link.

```sh
band=/bands/$(send "$cora" POST /bands '{"name": "Hills", "interference": [],
  "links": [
    {"name": "dam", "operator": "'$ann_id'", "channel": 2, "usable_channels": [1, 2]},
    {"name": "farm", "operator": "'$ann_id'", "channel": 3, "usable_channels": [1, 3]}]}' | field id)

round=$band/rounds/$(send "$cora" POST $band/rounds '{"keep_channels": [1],
  "opening_offer_cents": 1000, "step_cents": 100, "budget_cents": 5000,
  "closes_at": "'$(date -u -d '+3 seconds' +%FT%TZ)'"}' | field id)

sleep 5
send "$cora" POST $round/cutover
send "$ann" POST $round/cutover/links/dam '{"did": "retune"}'        # the dam is done, by mistake
send "$ann" POST $round/cutover/links/dam/undo '{"did": "retune"}'   # it's on its old channel again
send "$ann" POST $round/cutover/links/dam/undo '{"did": "retune"}'   # 409 cannot_undo
send "$ann" POST $round/cutover/links/farm '{"did": "retune"}'       # the farm is done
```

## Routes

| Route | Who | What it does |
|-|-|-|
| `POST /join`, `/login`, `/logout` | anyone | Accounts. The first two take `name` and `password`, and return `id` and `token` |
| `POST /bands` | any approved account | Registers a band, and makes the caller its coordinator |
| `GET /bands` | any account | Lists the bands that the caller coordinates or has links in |
| `GET /bands/:band` | either | Shows the links and their current channels |
| `PUT /bands/:band` | coordinator, if approved | Replaces the name, links and interference, between rounds and cutovers. It needs the band's `version` |
| `POST /bands/:band/rounds` | coordinator, if approved | Opens a round, which closes by itself at `closes_at` |
| `GET /bands/:band/rounds` | either | Lists the rounds, newest first |
| `GET …/rounds/:round` | either | Shows a round's terms, status and result |
| `POST …/rounds/:round/cancel` | coordinator | Cancels a round that has no result yet, and stops its auction |
| `PUT`, `DELETE …/rounds/:round/offers/:link` | the link's operator | Seals, changes or withdraws an offer |
| `GET …/rounds/:round/offers` | either | Lists the caller's own offers |
| `POST …/rounds/:round/cutover` | coordinator, if approved | Starts a cleared round's cutover |
| `GET …/rounds/:round/cutover` | either | Shows each link's state and next step |
| `POST …/cutover/links/:link` | the link's operator, or the coordinator | Reports that the link `did` its next step |
| `POST …/cutover/links/:link/undo` | the same | Takes back the link's latest report, which `did` names |
| `POST …/cutover/cancel` | coordinator | Cancels a cutover that's running |
| `GET /healthz` | anyone | Says that the server is up |

- A pair of links interferes `on` the `same` channel, or on `neighboring` ones as well. A pair that's
  listed again counts once.
- A band's `version` starts at 1, and rises by one with each revision and each round that clears. A
  revision that gives another version gets 409 `stale_band`. Any revision or new round gets
  `round_running` during a round, and `cutover_running` during a cutover.
- A coordinator can send a band straight back as it read it. `id` and `coordinator` are ignored, and a
  link that's off the air may keep its null `channel`. Any other null channel gets 400.
- A round is `open`, then `closing`, and then `cleared` or `failed`, unless it's `canceled`. A `failure`
  is `over_budget`, or else `no_room` or `search_gave_up` for the links that weren't for sale.
- In a result, each link's `outcome` is `unchanged`, `retuned` or `bought`. A purchase has its
  `payment_cents`, and `search_gave_up` if the link might still have fitted at that offer. That's
  usual in a large, crowded band.
- An operator sees only its own links, and not the interference list, the budget or the total.
- Lists of bands and rounds take `limit`, and `from`, which is the last page's `next`. An error has
  `error`, `message` and, for bad input, `field`.
- A band may have 2,000 links and 50,000 interfering pairs, on channels 1 to 256. Auctions of that
  size took up to a minute and a half. An amount is whole cents, up to 10^12. An account may
  coordinate 100 bands, and a band may have 1,000 rounds.
- An account's bands, rounds and cutovers may take about 200 MB of the server's memory in all, which is
  the largest band and 187 of its rounds or cutovers. Past that, it gets 409 `too_much_stored`.

## Cutovers

A round's retuned and bought links take part. A link is *in the way* of a retuned one while it's still on
its old channel, if that channel and the other's new one are forbidden to the pair. Links can wait for each
other in a ring, so some `must_pause`: go off the air until they can retune. Taking the retuned links as
listed, one must pause if it would complete a ring with earlier links that needn't.

An unfinished link's `next` is the first of these that applies:

| `next` | When | Its `state` once that's reported |
|-|-|-|
| `shut_down` | It was bought | `done` |
| `retune` | Nothing is in its way | `done` |
| `pause` | It's in some link's way, and all the links now in that one's way must pause | `paused` |
| `wait` | Otherwise | It can't be reported, and gets 400 |

- A round has one cutover, which has to start before its band changes again. A start's 409s are, in order,
  `not_cleared`, `cutover_exists`, `round_running`, `stale_band` and `too_much_stored`.
- A cutover's `status` is `running`, and then `done` or `canceled`. Canceling leaves each link's `state`
  as it is, and gets 409 `cutover_over` unless the cutover is running.
- Each of its `links` has `name`, `operator`, `old_channel`, `channel` if it's retuned, `must_pause` and
  `state`, which starts as `old_channel`. While the cutover is running, an unfinished link has `next`, and
  the coordinator also sees `waits_for`, the links in its way. An operator sees only its own links.
- A report that isn't the link's `next` gets 409 `out_of_turn`. Repeating one that was accepted gives 200
  and changes nothing, even after the end.
- An undo puts a link back in the `state` that it had before its latest report, which is judged afresh if
  it's sent again. A link that paused and then retuned goes back to `paused`. Its 409s are `cutover_over`
  unless the cutover is running, and then `cannot_undo` if that isn't the link's latest accepted report.
- **A report that another link relies on can't be taken back,** and gets `cannot_undo` too. That's when
  the undo would put its link in the way of one that has retuned, or change a `next` that isn't `wait`. In
  the first example, the mill's `shut_down` stands, since the ridge has been told to retune. If such a
  report is mistaken, get its step done, or stop the other link's crew and cancel.
- A cutover never changes its band, the band's version or a result. The band has the new plan from the
  moment that its round clears, even if the cutover is canceled.
- At the largest sizes, starting a cutover took about 50 ms, and a report or an undo about 5 ms.

**Coordinators: later rounds and cutovers trust the band's channels.** A cutover that's canceled or never
started stays as it is. So first finish the moves by hand, or revise the band to say where the links really
are. Otherwise a later cutover may send a link onto one that never moved.

## Resending a request

A write under `/bands` may have an `Idempotency-Key`. Once it has succeeded, the same request under that key
changes nothing, and any other gets 409 `key_reused`.

- **A resent report or undo** gets 200 and the link as it now is, if what it asked for still holds: that
  report is now accepted or, for an undo, isn't. Otherwise it gets 409 `superseded`, so read the link, and use
  a new key. That's so after the cutover is over, too.
- A resent cancel gets 200 and what it canceled. Any other write gets its first reply, or 409 `already_done`
  if that was over 1 MiB, or over 2,000 bytes with memory half full.
- **A resent start of a cutover gets its first reply, which may be out of date,** so read the cutover. Such a reply
  can be 1 MB, and isn't counted in the account's 200 MB, since coordinators are trusted. So a coordinator who starts
  many cutovers with keys can take up to half of the server's memory for a day.
- A key lasts for 24 hours. An account may have 100,000 at a time, and then a new one gets 429 `too_many`.
  A request with no key still goes through.
- Keys are outside an account's 200 MB. One for a report, an undo or a cancel takes under 500 bytes, whatever
  the band. Other writes' replies are kept with their keys.

**Short memory doesn't refuse a report, an undo or a cancel,** though other writes get 507 `memory` once the
server's limit (`STET_MEMORY`, or else the machine's) is 75% full. But if there's no room to remember a new key,
the request is handled as one with no key, and its reply doesn't say so. If it's resent, it's then judged
afresh, so a report that has been taken back may be accepted again. That happens from 70% for an account that
has 1,000 keys, and from about 80% for any. A key that's already remembered still counts.

**A disk that takes no writes may refuse a report, an undo or a cancel,** with 507 `full`. And don't restart the
server with a limit that its data already fills by over 80%, or it may have no room to work on a large cutover.

## What's proved

**The auction** (src/auction.stet). In any auction that clears, even if its searches gave up:
- No two interfering links are on channels forbidden to them.
- Each link that was on the air is either bought, or has a kept channel that its equipment can use.
- A link is only bought if it has a sealed price. It's paid one of the falling offers, and at least
  that price.
- No link is bought if the new plan has a free channel for it, kept and usable. One may still be bought
  though retuning others would have made room.
- The payments add up to no more than the budget.

**A cutover** (src/cutover_proofs.stet), after any series of reports and undos. These go by the band and the
accepted reports, so they only hold in the field if those are true:
- No link that has retuned interferes with any link on the air.
- While it's running, some link's `next` isn't `wait`. No other link's report, and no undo, changes such a `next`.
- Each link's `next`, and the links in its way, are as the rules above say. The links that needn't pause
  form no ring, and each one that must would complete a ring with earlier ones that needn't.
- A new report is accepted if it's the link's `next` and the cutover isn't canceled, and otherwise refused.
  A report counts as a repeat only if it was accepted and hasn't been taken back.
- An undo gives its link the state that it had before that report, and changes nothing else. The same undo
  is then refused, unless the report has been accepted again.
- In a running cutover, only a link's latest report can be taken back. That's refused if it would leave a
  retuned link with interference, or change a `next` that isn't `wait`, and otherwise it's accepted.

**What's saved** (src/state.stet), by any route or job. These are also checked at each change:
- A result has a settlement for each of the band's links, with that link's name and operator. A link
  that was on the air is either kept or bought.
- Its plan is legal for the stored band and the round's kept channels, and is the one that the band gets.
- Each link that it buys is paid at least its operator's stored offer for that round, and the total
  is within the round's budget.
- While a round runs, only its clearing changes the band. So a round that fails leaves it as it was.
- A band starts at version 1, and each change to it raises that by one.
- Only a round takes a link off the air. A revision can leave it off, or drop it from the band.
- A round's terms never change, it doesn't close early, and its result is final.
- Only a link's operator can change its offer, and only while the round is open and before its closing time.
- Only its coordinator starts a cutover, between rounds, and in a band at the version that its round gave it.
  While it runs, the band isn't revised and no round opens. It changes no band or result.
- Only the coordinator cancels a cutover, and only the coordinator or a link's operator changes that link's
  state, which goes back only one report at a time. No `must_pause` changes. A cutover that's over never changes.
- Where coordinators are listed, no other account registers or revises a band, opens a round or starts
  a cutover. Reading the list from `COORDINATORS` is only tested.
- No new band, revision, round or cutover is saved if the server's count for its coordinator would pass 200 MB.
  The counting itself is only tested. So is how near it comes to real memory, and just for bands and rounds.

**From a request to a result:**
- A band is stored with just the links and pairs that were sent, each pair with its reach. No two of
  its links share a name. A round is stored with the terms that were sent, and an offer with its price.
- A revision that doesn't give the band's present version is refused, and changes nothing.
- The result that's saved is the auction's, for the stored band and terms, with each link's own
  stored offer for that round.
- A result shows each link's outcome, and its channel or payment, as saved. The coordinator is shown
  the true total. An operator is shown all of its own links that were in the round, and no others.
- A cutover starts from the stored band's pairs and the round's saved result. A report can save only that
  step, for the link that it names, and only if that was the link's `next`. An undo can save only the step
  back, for the link that it names, and only if the rules above accept it. A refused undo saves nothing.
- A cutover shows each link's channels, `must_pause` and `state` as saved, and its true `next`. An operator is
  shown all of its own links that take part.
- A resent report or undo is shown its link only if what it asked for still holds, and then with the `state`
  that's now saved and its true `next`.
- No view of a cutover, and no reply to a report or an undo, shows an operator another's link or a `waits_for`.

**Sealed offers** (src/privacy.stet):
- The routes for bands, rounds, offers and cutovers give nothing away about someone else's offer, not even that
  there is one, except through the auction's result. That result's payments can give sealed prices away (NOTES.md).
- Within the server, an offer is only opened for its own operator, for the auction, and to check the result.
  That doesn't hide it from whoever runs the server, or can read its data folder.

**Where the proofs stop.** They don't show that a request or an auction finishes, and they take the store's
library on trust. They also leave out the code around the proved steps, which signs the caller in, reads and
writes JSON, passes on the caller and the request, and picks the round or cutover that a reply shows. That code
is only tested. The proof about sealed offers says nothing of how long a reply takes.

**Checked at run time.** If one of these checks fails, nothing is saved. The proofs rely on all but the last:
- A round that's being closed is open and due, and a new band has no round or cutover yet.
- The auction's searches dropped no link without buying it, and put none that was shut down back on the air.
- The band, terms and offers that an auction read are still the stored ones when its result is saved.
- After each change to a cutover, no link that has retuned interferes, going by the stored pairs.

**Only tested:**
- That a round clears when it should, and buys the right links at the right offers. On small bands,
  that's compared with lowering the offer step by step and trying every plan, both in the auction
  alone and through the server over several rounds.
- What's paid when a search gives up. That's compared with the same model, on bands whose only room is
  too hard to find, and on small ones with little effort allowed.
- Which bought links are spared when they compete for a free channel, and which channel each gets.
- That listing a channel or a pair again makes no difference to a result.
- That the server accepts and saves each report or undo that the rules allow, with no need for approval or room
  in an account's 200 MB. Also that a repeated report gets 200, and which error each refusal gets.
- That a resend is recognized by its key and changes nothing, that it gets 200 whenever what it asked for
  holds, and how much is kept for a key.
- That short memory refuses no report, undo or cancel, and that canceling a round stops its auction.
- That the reply to a new report or undo shows the right link, as it now is. Also a cutover's `status`, the
  order of its links, and the names in `waits_for`.
- That no link is bought, and no round fails for room, if the links could stay on their channels.
- That valid requests are accepted, reading and writing JSON, who may see a band, a round or a cutover, and
  what's shown of a band's links and a round's terms.
- That the whole server's replies keep an offer secret, and closing on time through crashes and disk faults.
