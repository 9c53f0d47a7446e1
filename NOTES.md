# Notes

## Open questions
- **Should a resent start of a cutover be answered as a resent report is?** The ticket names only reports
  and undos, so it still gets its first reply, whose steps may be out of date. That reply is kept with its
  key, outside the account's 200 MB, and can be 1 MB. So a coordinator who starts many cutovers with keys
  can still take up to half of the server's memory for a day.

## Rules that must always hold
1. The final plan never puts two interfering links on channels that are forbidden to them.
2. Every link that stays on the air gets a channel that its equipment can use and that the round keeps.
3. No operator is paid less than its sealed price, and a link with no offer is never shut down.
4. A round never spends more than its budget. If it fails, nothing changes.
5. Nobody but its operator can read, place or withdraw a sealed offer, and it can't change after closing.
   A result can still give a price away (the first rule below).
6. A round's terms and its band stay as they are while it runs, and its result is final.
7. A revision made from an out-of-date band never changes it.
8. No round buys a link that its own final plan has a free channel for.
9. Where coordinators are listed, no other account registers or revises a band, opens a round or starts
   a cutover.
10. By a cutover's accepted reports, no link that has retuned interferes with any link on the air.
11. A running cutover always has a link whose `next` isn't `wait`, and such a `next` stands until it's
    reported or the cutover is canceled.
12. A cutover never shows an operator another's link, or who is in its way.
13. A cutover never changes its band or a result. While it runs, the band isn't revised and has no round.
14. Only a link's operator or the coordinator can take back its report.
15. Taking a report back changes no other link's `state`, no link's `must_pause`, and no band or result.
16. A 200 for a report or an undo always shows the link as it now is.
17. A request that's resent under a remembered `Idempotency-Key` never changes anything.
18. Short memory never refuses a report, an undo or a cancel.

## Other rules
- Coordinators are trusted, and there's no least step. A payment is the offer that some other owner
  refused, so it shows that owner's price to within a step, and the operator who's paid sees it too.
- One operator's links may set each other's payments. In README.md's example, Ann would get 900 for
  her mill, and not 600, by asking 1,000 for her ridge.
- Anyone may sign up. A coordinator names each operator by the account id that the operator gave it,
  and the operator needn't agree to be named.
- `not_approved` comes after a malformed body's 400, a 404 and `not_coordinator`, and before any 409.
  An id in `COORDINATORS` that isn't an account's approves nobody, and isn't an error.
- An owner accepts an offer that equals its sealed price. A link with no offer, or with a price over
  the opening offer, isn't for sale. Offers don't carry over to the next round.
- Within one step, the dearest link is retuned first. At equal prices, the one listed first is.
- In a near tie, where an owner refuses the very offer at which its link stops fitting, the link is
  paid the offer before. So overstating a price can gain up to one step.
- If the links that aren't for sale don't fit by themselves, the round fails.
- Each search has a fixed amount of effort, so nine interfering links in eight channels may give
  `search_gave_up`. A link whose search runs out counts as not fitting. It's paid an offer at which a
  search gave up, which is never less than the one at which it really stopped fitting.
- Once the plan is made, the bought links are taken highest payment first, and as listed in a tie.
  One that has a free channel, kept and usable, is spared: it stays on the air unpaid, on its old
  channel if that's free, and else on the lowest. It then counts against those after it. The other
  payments stay as they were, and the budget is judged on what's left.
- Two links that interfere on neighboring channels can't share one either.
- The offer stops at 0. A link that still fits then is kept, even if its price is 0.
- A link that can't be fitted from the start, as when its equipment can't use any kept channel, is
  bought at the opening offer, unless it's spared.
- A link always fits if it, and every link that has been kept so far, can stay on their old
  channels. So a band that already fits in the kept channels is left as it is, at no cost.
- A link isn't retuned if its old channel is kept and free in the new plan. The number of retunes
  isn't always the least possible.
- A usable channel that's listed again is shown as it was sent, but makes no difference to a result.
  It counts where it first comes, since the list's order can break a tie between channels.
- A pair that's listed again, in either order, is shown as it was sent. It counts once, where it's first
  listed, and as `neighboring` if any entry says so. Each entry still counts toward the band's limits.
- The same band, terms and offers always give the same result.
- Canceling a round that's `closing` stops its auction within a few seconds, and it then holds up no other.
- A failed round shows only why it failed. Its total, or the link that didn't fit, would give away
  sealed prices.
- A band's current channels may already interfere. Each has to be one of its link's usable channels.
- A link that was bought stays in the band with a null channel, and has no part in later rounds. A
  revision may drop it, revive it with a channel, or leave it null. It's known by its name, so it can't
  be renamed while it's null. Only a revision may have `id`, `coordinator` and `version`.
- A revision, or a round that clears, raises the band's `version` even if it changes nothing else.
  A revision with no `version` gets its 400 before any 404, 403 or 409, as any malformed body does.
- An operator who's dropped from a band can still read the cleared rounds that it was in, and their
  cutovers, and can repeat its reports. Starting or canceling a cutover gives it 404, as canceling a round does.
- A cutover's links keep the names and operators that they had in its round, whatever is revised later.
- A round that cleared before there were cutovers can't have one. One that was still running then can.
- Starting an earlier round's cutover while a later one's is running gets `stale_band`.
- A cutover that's canceled or never started stays as it is. Later rounds and cutovers trust the band's channels.
- A `pause` that was accepted, and not taken back, can be repeated even after the link has retuned, and by the
  coordinator or the operator, whoever sent it first. A report or an undo whose `did` isn't one of the three
  words gets its 400 before any 404.
- Only a link's latest accepted report can be taken back, and only while the cutover is running. So the
  report that finishes a cutover can't be. One that's taken back is judged afresh if it's sent again, unless
  that's under a key that's remembered.
- A report that another link relies on can't be taken back, since a crew may be acting on it. The refusal
  doesn't say which link.
- A disk that takes no writes may refuse a report, an undo or a cancel with 507 `full`.
- Accounts, bands, rounds and cutovers can't be deleted.
- An account may store 200 MB. A round uses up 500 bytes of that for each of the band's links, however
  it ends. Rounds from before that limit count only for their terms. A cutover uses up another 500 for
  each of the band's links, even those that take no part. An offer, a report, an undo or a cancel is never
  refused for it.
