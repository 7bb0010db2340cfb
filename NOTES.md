# Notes

## Open questions about the spec
- **What is an "irrelevant" record?** Here it's a pinned record that isn't on any chain of pinned
  records that breaks the handbook. So a second receipt that shows the same lie is accepted, though
  the proof would stand without it. The stricter reading would refuse it. A chain may pass through a
  record that has a time, so a later record counts if the first one's waits alone make it too early.
  In tour 0's first case, C4 and C9 are a proof, and C12, C14 and R4 may be pinned with them, though the
  board shows no broken sum for those three. Cases 1 to 5 have such records 29% to 58% of the time.
- **Which entry is falsified?** Always a checklist entry, as the spec's first line has it. The player
  needn't single it out: a proof always includes it, and the manager then owns up. Often they couldn't.
  In 44% of first cases and 98% of last ones, the rest would also agree without some other checklist
  entry. If the records should point to just one entry, dealing has to change.

## Rules that must always hold
1. Every case can be solved from the records and the handbook that I can see.
2. Just one checklist entry is false. The untouched records always agree with one another.
3. If my pins break the handbook and none of them is irrelevant, my proof is accepted, even if it
   isn't the one that the game had in mind.
4. Pins that could all be true never close a case, and nor does pinning everything.
5. Each case needs a longer chain than the one before, and has no shortcut.
6. Browsing never loses my pins or hides a record for good.

## Other rules that a player would notice
- A lie changes one detail of its entry: the time, the signer, or the thing that was used.
- If the false entry has no time, nor has the "In truth" line below it on the closing page.
- The handbook only sets least waits. Waiting longer, or signing two jobs at once, breaks no rule.
- A freezer's colder reading waits for its warmer one, so the board shows a sum between the two.
- A proof has to pin every link. The judge draws nothing from a record that isn't pinned.
- Badges, freezer readings and receipts always have times. Other records may not, whether they're
  guilty or innocent.
- The proof that nudges reveal breaks its rule by at least 3 minutes. Any other is accepted from 1.
- A search lists the rows that have all of its words, even half typed. A number after a kind of thing,
  as in "Fryer 1", has to be that thing's own.
- A case starts with five stars and never drops below one. Accusing with fewer than two pins is free.
- A refusal says how many pins are irrelevant, but not which.
- The board shows its sums at once, but marks the broken one only after the case is closed.
- Coming back with `--seed` and `--case` starts that case afresh, without earlier cases' stars.
- After the report, the next tour is the one with the next number.
