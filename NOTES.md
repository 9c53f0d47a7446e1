# Notes

## Open questions
- **What is a link paid if its owner refuses the very offer at which it stops fitting?** That happens
  when two sealed prices lie within one step. "The current offer" would be under its sealed price,
  so it's paid the offer before, the last that its owner accepted. An operator in such a near tie can
  gain up to one step by overstating its price, so small steps are best. They take little more time.
- **What if the links that aren't for sale don't fit by themselves?** They can't be bought, so the
  round fails and nothing changes.
- **When can the service "no longer fit" a link?** No method decides that quickly for every band, so
  each search has a fixed amount of effort. If that runs out, the link counts as not fitting, and the
  result says that the search gave up. That may cost money or fail a round, but breaks no rule below.
- **Does "neighboring" include the same channel?** It does here: two links that interfere on
  neighboring channels can't share one either.

## Rules that must always hold
1. The final plan never puts two interfering links on channels that are forbidden to them.
2. Every link that stays on the air gets a channel that its equipment can use and that the round keeps.
3. No operator is paid less than its sealed price, and a link with no offer is never shut down.
4. A round never spends more than its budget. If it fails, nothing changes.
5. Nobody but its operator can read, place or withdraw a sealed offer, and it can't change after closing.
6. A round's terms and its band stay as they are while it runs, and its result is final.
