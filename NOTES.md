# Notes

## Open questions
- **Should a coordinator be able to work out sealed prices?** It can today. A payment is the offer
  that some other owner refused, so it shows that owner's price to within a step, and the operator
  who's paid sees it too. A coordinator can list a decoy link of its own against each real one, and
  with a step of a cent read every price exactly. The operators see only that their links were kept.
  Barring a coordinator's own links wouldn't help, since it can have a second account. A least step
  would blur the prices. Otherwise coordinators have to be trusted.
- **Who may be a coordinator?** Anyone who signs up. Each account may store 200 MB, which is my own
  figure, so someone with several accounts can still fill the server's memory for good, or keep
  others' auctions waiting. Approving each coordinator would stop that.
- **Should a revision be able to undo a purchase?** It can today, with no warning. Sending a band as
  it was before a round puts the bought links back on the air, and the others on their old channels.
  The round's result still stands, and a later round can buy the same link again. The alternative is
  to refuse a revision that wasn't made from the band's latest plan.
- **May one operator's links set each other's payments?** They do. In README.md's example, Ann would
  get 900 for her mill, and not 600, by asking 1,000 for her ridge.
- **What is a link paid if its owner refuses the very offer at which it stops fitting?** That happens
  when two sealed prices lie within one step. "The current offer" would be under its sealed price,
  so it's paid the offer before, the last that its owner accepted. An operator in such a near tie can
  gain up to one step by overstating its price, so small steps are best. They take little more time.
- **What if the links that aren't for sale don't fit by themselves?** They can't be bought, so the
  round fails and nothing changes.
- **When can the service "no longer fit" a link?** No method decides that quickly for every band, so
  each search has a fixed amount of effort. If that runs out, the link counts as not fitting, and the
  result says that the search gave up. The link is paid an offer at which a search gave up, which is
  never less than the one at which it really stopped fitting. That may cost money or fail a round,
  but breaks no rule below. Such a link stays bought even if the final plan happens to leave a channel
  free for it, as it did for 3 of 706 in one large round.
- **Does "neighboring" include the same channel?** It does here: two links that interfere on
  neighboring channels can't share one either.

## Rules that must always hold
1. The final plan never puts two interfering links on channels that are forbidden to them.
2. Every link that stays on the air gets a channel that its equipment can use and that the round keeps.
3. No operator is paid less than its sealed price, and a link with no offer is never shut down.
4. A round never spends more than its budget. If it fails, nothing changes.
5. Nobody but its operator can read, place or withdraw a sealed offer, and it can't change after closing.
   A result can still give a price away (the first question above).
6. A round's terms and its band stay as they are while it runs, and its result is final.

## Other rules
- Anyone may sign up. A coordinator names each operator by the account id that the operator gave it,
  and the operator needn't agree. So an operator should check a band's `coordinator` before it bids.
- An owner accepts an offer that equals its sealed price. A link with no offer, or with a price over
  the opening offer, isn't for sale. Offers don't carry over to the next round.
- Within one step, the dearest link is retuned first. At equal prices, the one listed first is.
- The offer stops at 0. A link that still fits then is kept, even if its price is 0.
- A link that can't be fitted from the start, as when its equipment can't use any kept channel, is
  bought at the opening offer.
- A link always fits if it, and every link that has been kept so far, can stay on their old
  channels. So a band that already fits in the kept channels is left as it is, at no cost.
- A link isn't retuned if its old channel is kept and free in the new plan. The number of retunes
  isn't always the least possible.
- The same band, terms and offers always give the same result.
- A failed round shows only why it failed. Its total, or the link that didn't fit, would give away
  sealed prices.
- A band's current channels may already interfere. Each has to be one of its link's usable channels.
- A link that was bought stays in the band with a null channel, and has no part in later rounds. A
  revision lists only links that are on the air, so it drops such a link, or revives it with a channel.
- An operator who's dropped from a band can still read the cleared rounds that it was in.
- Accounts, bands and rounds can't be deleted.
- A round uses up 500 bytes of its coordinator's 200 MB for each of the band's links, however it ends.
  Rounds from before that limit count only for their terms. An offer is never refused for that limit.
