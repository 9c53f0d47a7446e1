# Notes

There are no open questions about the spec.

## Rules that must always hold
`State.rules` in src/state.stet has the same headings, and leads to the code for each rule.

### Bands
1. A band changes only when a round clears, or when its coordinator revises it between rounds. Each change
   raises its version by one, and a revision made from an out-of-date band never changes it.
2. Only a round takes a link off the air.

### Rounds
3. A round's terms never change, it doesn't close early, and its result is final. If it fails, nothing changes.

### Offers
4. Nobody but its operator can read, place or withdraw a sealed offer, and it can't change after closing.
   A result can still give a price away.

### Results
5. The final plan never puts two interfering links on channels that are forbidden to them. Every link that
   stays on the air gets a channel that its equipment can use and that the round keeps.
6. No operator is paid less than its sealed price, and a link with no offer is never shut down.
7. A round never spends more than its budget.
8. No round buys a link that its own final plan has a free channel for.

### Cutovers
9. A cutover never changes its band or a result. While it runs, the band isn't revised and has no round.
10. Only a link's operator or the coordinator can report its step, or take its report back. Neither changes
    another link's `state`, or any link's `must_pause`.
11. By a cutover's accepted reports, no link that has retuned interferes with any link on the air.
12. A running cutover always has a link whose `next` isn't `wait`, and such a `next` stands until it's
    reported or the cutover is canceled.
13. A cutover never shows an operator another's link, or who is in its way.

### Coordinators
14. Where coordinators are listed, no other account registers or revises a band, opens a round or starts
    a cutover.
15. None of those four takes an account past its 200 MB.

### Resends and short memory
16. A 200 for a report or an undo always shows the link as it now is.
17. A request that's resent under a remembered `Idempotency-Key` never changes anything.
18. Short memory never refuses a report, an undo or a cancel.

## Other rules

### Accounts and storage
- Accounts, bands, rounds and cutovers can't be deleted.
- `not_approved` comes after a malformed body's 400, a 404 and `not_coordinator`, and before any 409.
  An id in `COORDINATORS` that isn't an account's approves nobody, and isn't an error.
- A round uses up 500 bytes of its coordinator's 200 MB for each of the band's links, however it ends. A
  cutover uses up another 500 for each, even for those that take no part. Rounds from before that limit
  count only for their terms. An offer, a report, an undo or a cancel is never refused for it.

### Bands
- A band's current channels may already interfere. Each has to be one of its link's usable channels.
- A usable channel or a pair that's listed again is shown as it was sent, and each entry counts toward the
  band's limits. For a result it counts once, where it's first listed, since a list's order can break a tie.
  A pair is the same in either order, and counts as `neighboring` if any of its entries says so.
- A link that was bought stays in the band with a null channel, and has no part in later rounds. A
  revision may drop it, revive it with a channel, or leave it null. It's known by its name, so it can't
  be renamed while it's null. Any other null channel gets 400.
- Only a revision may have `id` and `coordinator`, which are ignored, and `version`. One with no `version` gets its
  400 before any 404, 403 or 409, as any malformed body does. A revision, or a round that clears, raises the
  `version` even if it changes nothing else.
- A revision or a new round gets 409 `round_running` during a round, and `cutover_running` during a cutover.
- An operator who's dropped from a band can still read the cleared rounds that it was in, and their
  cutovers, and can repeat its reports. Starting or canceling a cutover gives it 404, as canceling a round does.

### The auction
- An owner accepts an offer that equals its sealed price. A link with no offer, or with a price over the
  opening offer, isn't for sale. Offers don't carry over to the next round.
- A payment is the offer that some other owner refused, so it shows that owner's price to within a step, and the
  operator who's paid sees it too.
- One operator's links may set each other's payments. In README.md's example, Ann would get 900 for
  her mill, and not 600, by asking 1,000 for her ridge.
- Within one step, the dearest link is retuned first. At equal prices, the one listed first is.
- In a near tie, where an owner refuses the very offer at which its link stops fitting, the link is
  paid the offer before. So overstating a price can gain up to one step.
- The offer stops at 0. A link that still fits then is kept, even if its price is 0.
- A link that can't be fitted from the start, as when its equipment can't use any kept channel, is
  bought at the opening offer, unless it's spared.
- Each search has a fixed amount of effort, so nine interfering links in eight channels may give
  `search_gave_up`. A link whose search runs out counts as not fitting. It's paid an offer at which a
  search gave up, which is never less than the one at which it really stopped fitting.
- Once the plan is made, the bought links are taken highest payment first, and as listed in a tie.
  One that has a free channel, kept and usable, is spared: it stays on the air unpaid, on its old
  channel if that's free, and else on the lowest. It then counts against those after it. The other
  payments stay as they were, and the budget is judged on what's left.
- A link always fits if it, and every link that has been kept so far, can stay on their old
  channels. So a band that already fits in the kept channels is left as it is, at no cost.
- A link isn't retuned if its old channel is kept and free in the new plan. The number of retunes
  isn't always the least possible.
- The same band, terms and offers always give the same result.
- A failed round shows only why it failed. Its total, or the link that didn't fit, would give away
  sealed prices.
- Canceling a round that's `closing` stops its auction within a few seconds, and it then holds up no other.

### Cutovers
- A start's 409s are, in order, `not_cleared`, `cutover_exists`, `round_running`, `stale_band` and
  `too_much_stored`. Starting an earlier round's cutover while a later one's is running gets `stale_band`.
- A round that cleared before there were cutovers can't have one. One that was still running then can.
- Taking the retuned links as listed, one must pause if it would complete a ring with earlier links that needn't.
- A link has a `channel` only if it's retuned. It has a `next`, and for the coordinator a `waits_for`, only while
  it's unfinished and the cutover is running.
- A cutover's links keep the names and operators that they had in its round, whatever is revised later.
- A `pause` that was accepted, and not taken back, can be repeated even after the link has retuned, and by the
  coordinator or the operator, whoever sent it first.
- A report or an undo whose `did` isn't one of the three words gets its 400 before any 404.
- An undo or a cancel gets 409 `cutover_over` unless the cutover is running, so the report that finishes one can't
  be taken back. Otherwise an undo gets `cannot_undo` if that isn't the link's latest accepted report, or if another
  link relies on it, and isn't told which link.
- A link that paused and then retuned goes back to `paused` by an undo. A report that's taken back is judged afresh
  if it's sent again, unless that's under a key that's remembered.
