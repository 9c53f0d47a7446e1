# Reviews

## 2027-01-09, at 921610f

One small bug. I saw no wrong plan, payment or cutover step, no lost data, no leak and no panic.

### Bug: a repeated report is refused when memory is short
- **Input.** Run with `STET_MEMORY=200M`. Start a cutover in which Ann's E and F both have `retune` next
  (case 1 of the ticket for undo). From other accounts, register bands of 400 links with 256 usable channels
  each until they get 507, and then bands of 20 links and of one link in the same way. Ann reports
  `{"did": "retune"}` for E: 200, `done`. Then she or the coordinator sends that report again, with an
  `Idempotency-Key` that hasn't been used.
- **Right answer.** 200, with E `done`. README.md says that repeating an accepted report gives 200, and
  NOTES.md that a report is let through when memory is short.
- **What it did.** 507 `memory`, "there's no room to save it". So a crew is told that its report wasn't saved,
  though it was. Nothing is lost. The repeat gets 200 with no key, or with the first report's key. A first
  report, an undo and a cancel get 200 with or without a key.

### For the owner to decide
README.md or NOTES.md names each of these gaps. I saw each one, and each could hurt a user.

Still open:
1. **The most dangerous mistaken report can't be taken back** (NOTES.md's open question). In README.md's first
   example, report `shut_down` for the mill by mistake. Ann's undo and Cora's both get 409 `cannot_undo`, though
   the ridge hasn't moved. The ridge is still told to retune onto the live mill's channel, and its report is
   accepted. The ticket's only 409s are for a cutover that's over and a report that isn't the latest, so it would
   allow this undo. All that the service offers instead is to cancel the round's only cutover.
2. **A report that's resent with its old key after an undo looks accepted.** Report `retune` with a key, undo it,
   and send the first request again. The reply is 200 and `done`, but the link is still on `old_channel`. A
   client that makes its key from the link and the step would hit this on every corrected report.
3. **Anyone approved can name an operator in a look-alike band.** With `COORDINATORS` unset, Eve registered her
   own "Valley" with Ann's ridge and a decoy. It appeared in Ann's list, with only the coordinator's id to give it
   away. Ann offered 637 there, and with a step of 1 the decoy's payment of 636 gave Eve her price.

Settled by earlier tickets, and still so:

4. **A search that gives up can buy links that all fit.** I made 300 links in five groups, on channels 6 to 10 and
   able to use 1 to 10, with 2,400 random `same` pairs between groups. Keeping 1 to 5, every link could move down
   five channels at no cost. With random offers under 1,000, it bought 45 links for 10,180, each marked
   `search_gave_up`. With no offers, the round failed as `search_gave_up`.
5. **A mistaken report that finishes a cutover can't be taken back.** The undo gets `cutover_over`. So in a
   cutover of one retune, no report can be.
6. **After a canceled cutover, a later one can send a link onto one that never moved.** X (3; 1, 3) and
   Y (2; 2, 3) interfere. Keep 1 and 2, and cancel the cutover before X moves. Then keep 1 and 3: Y is told at
   once to retune to 3, where X still is.
7. **An operator can raise its own payment.** In README.md's example, asking 1,000 for the ridge gets Ann 900 for
   the mill, and not 600.

### What I tried
All of it was through the built server.
- 1,200 rounds on 600 random bands of up to 10 links, against a step-by-step model of my own, with ties, zero
  prices, tight budgets, repeated pairs, and channels 1 and 256. Their 1,073 cutovers, 134 of them with rings,
  got 20,000 reports and undos from right and wrong callers. Every answer matched README.md's rules.
- Odd names, numbers, dates, paths and `COORDINATORS` values. Strangers and other operators. The limits of 100
  bands and 1,000 rounds, and paging through those rounds. README.md's examples, as written.
- Three starts at once, and two undos racing a report, 60 times each. Repeats with and without keys.
- Killing the server as 100 rounds closed together, and during a cutover. With a data file cut short, it
  refuses to start.
- Offers, reports, undos, cancels and closing while memory was full.
- Crowded bands of up to 2,000 links and 50,000 pairs. The slowest auction took 45 s. A cutover of that size
  started in 54 ms, and ran to its end with undos along the way.

I didn't try a full disk, a clock that jumps, or an older release's data.

## 2027-01-09, second review, at 592d166

One bug, a worse relative of the one above. I saw no wrong plan or payment, no lost data, no leak and no panic.
The code hasn't changed since the first review, so its bug and its seven gaps stand.

### Bug: a busy account's first reports and undos are refused when memory is short
- **Input.** Run with `STET_MEMORY=200M`. Ann has L0 to L1999, each on channel 2 and able to use 1 and 2, and
  nothing interferes. Keep 1, and start the cutover. Fill the memory from other accounts, as in the bug above.
  Ann reports `{"did": "retune"}` for each link in turn, each time with a new `Idempotency-Key`.
- **Right answer.** 200 and `done` for all 2,000, and 200 for an undo while the cutover runs. NOTES.md says that
  a report or an undo is let through when memory is short, and the ticket that an undo is never refused for storage.
- **What it did.** The first 1,000 got 200. L1000's got 507 `memory`, and so did its retry. Unlike the repeat
  above, this report isn't saved: the link stays on `old_channel`. Her undo for L0, with a new key, got 507 too.
  Both got 200 with no key, but nothing tells a crew to try that.
- **Also.** It happens to a coordinator who has sent 1,000 reports with keys, though her cancel still gets 200.
  After 1,000 offers with keys, Ann is refused within her first 150 reports, while new bands are still accepted.

### For the owner to decide
I saw each of these. They're numbered on from the list above.

8. **Replies kept for `Idempotency-Key` aren't counted in an account's 200 MB.** In a band of 2,000 links with
   64-character names, one link waited for 1,998 others. Its coordinator repeated its `pause` with 6,000 new keys.
   In 14 s the server grew from 23 MB to 915 MB, with `STET_MEMORY=2G`, and that outlasted a restart. It then
   stopped growing, and another account could still register a band.
9. **Canceling a round doesn't stop its auction.** I canceled a crowded round of 2,000 links as it was closing.
   That coordinator's next round, of one link, then took 40 s to clear. Two such auctions at once held up a third
   coordinator's round for 42 s. Every result still arrived.
10. **A full disk refuses reports and cancels,** with 507 `full`, though the ticket for cutovers says that they're
    never refused for storage. That was on a simulated disk that refused every write, even a logout. A real one
    may do better, since the store keeps a reserve. Nothing was lost.

### What I tried
I looked where the first review didn't. The disk and the clock were simulated, and the rest used the built server.
- A disk that's full at the closing time, during the auction and during a cutover, for up to 100 hours. Each round
  cleared once there was room, and no late offer got in. The clock jumping days forward and back, with restarts.
- Data written by four older releases, killed with rounds open, closing, cleared and failed. All of it carried on.
  Going back to a release from before cutovers is refused at start.
- 600 rounds of 15 to 35 links, with 1,534 purchases, against an exact step-by-step model of my own. All matched.
- 15 crowded bands of 300 or 2,000 links, in which up to 400 links had to move to a free channel. None was bought,
  and no extra link was retuned. Eight more shapes of 2,000 links, built to be slow: the slowest took 52 s.
- 14 kills and SIGTERMs in a row during two large auctions. A restart, a round's cancel and withdrawing an offer
  with memory full. Keys on replies of several MB, and another account's key.
- Two servers on one folder, a folder reached through a link, and data files replaced while in use, which gets 503.
  Logging out, look-alike account names, and looking for a price in the log.
- The largest band, indented by two spaces, is 17.7 MB and gets 413. Without the indents it's accepted.

I didn't try a real full disk, or restoring a backup.
