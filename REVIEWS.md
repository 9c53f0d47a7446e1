# Reviews

## 2027-01-09, at 921610f

One small bug. I saw no wrong plan, payment or cutover step, no lost data, no leak and no panic.

### Bug: a repeated report is refused when memory is short
- **Input.** Run with `STET_MEMORY=200M`. Start a cutover in which Ann's E and F both have `retune` next
  (case 1 of the ticket for undo). From other accounts, register bands of 400 links with 256 usable channels
  each until they get 507, and then bands of 20 links and of one link in the same way. Ann reports
  `{"did": "retune"}` for E: 200, `done`. Then she or the coordinator sends that report again, with an
  `Idempotency-Key` that hasn't been used.
- **Right answer.** 200, with E `done`. README.md says that repeating an accepted report gives 200, and
  NOTES.md that a report is let through when memory is short.
- **What it did.** 507 `memory`, "there's no room to save it". So a crew is told that its report wasn't saved,
  though it was. Nothing is lost. The repeat gets 200 with no key, or with the first report's key. A first
  report, an undo and a cancel get 200 with or without a key.

### For the owner to decide
README.md or NOTES.md names each of these gaps. I saw each one, and each could hurt a user.

Still open:
1. **The most dangerous mistaken report can't be taken back** (NOTES.md's open question). In README.md's first
   example, report `shut_down` for the mill by mistake. Ann's undo and Cora's both get 409 `cannot_undo`, though
   the ridge hasn't moved. The ridge is still told to retune onto the live mill's channel, and its report is
   accepted. The ticket's only 409s are for a cutover that's over and a report that isn't the latest, so it would
   allow this undo. All that the service offers instead is to cancel the round's only cutover.
2. **A report that's resent with its old key after an undo looks accepted.** Report `retune` with a key, undo it,
   and send the first request again. The reply is 200 and `done`, but the link is still on `old_channel`. A
   client that makes its key from the link and the step would hit this on every corrected report.
3. **Anyone approved can name an operator in a look-alike band.** With `COORDINATORS` unset, Eve registered her
   own "Valley" with Ann's ridge and a decoy. It appeared in Ann's list, with only the coordinator's id to give it
   away. Ann offered 637 there, and with a step of 1 the decoy's payment of 636 gave Eve her price.

Settled by earlier tickets, and still so:

4. **A search that gives up can buy links that all fit.** I made 300 links in five groups, on channels 6 to 10 and
   able to use 1 to 10, with 2,400 random `same` pairs between groups. Keeping 1 to 5, every link could move down
   five channels at no cost. With random offers under 1,000, it bought 45 links for 10,180, each marked
   `search_gave_up`. With no offers, the round failed as `search_gave_up`.
5. **A mistaken report that finishes a cutover can't be taken back.** The undo gets `cutover_over`. So in a
   cutover of one retune, no report can be.
6. **After a canceled cutover, a later one can send a link onto one that never moved.** X (3; 1, 3) and
   Y (2; 2, 3) interfere. Keep 1 and 2, and cancel the cutover before X moves. Then keep 1 and 3: Y is told at
   once to retune to 3, where X still is.
7. **An operator can raise its own payment.** In README.md's example, asking 1,000 for the ridge gets Ann 900 for
   the mill, and not 600.

### What I tried
All of it was through the built server.
- 1,200 rounds on 600 random bands of up to 10 links, against a step-by-step model of my own, with ties, zero
  prices, tight budgets, repeated pairs, and channels 1 and 256. Their 1,073 cutovers, 134 of them with rings,
  got 20,000 reports and undos from right and wrong callers. Every answer matched README.md's rules.
- Odd names, numbers, dates, paths and `COORDINATORS` values. Strangers and other operators. The limits of 100
  bands and 1,000 rounds, and paging through those rounds. README.md's examples, as written.
- Three starts at once, and two undos racing a report, 60 times each. Repeats with and without keys.
- Killing the server as 100 rounds closed together, and during a cutover. With a data file cut short, it
  refuses to start.
- Offers, reports, undos, cancels and closing while memory was full.
- Crowded bands of up to 2,000 links and 50,000 pairs. The slowest auction took 45 s. A cutover of that size
  started in 54 ms, and ran to its end with undos along the way.

I didn't try a full disk, a clock that jumps, or an older release's data.
