# Notes

## Open questions about the spec
- **What is an "irrelevant" record?** Here it's a pinned record that isn't on any chain of pinned
  records that breaks the handbook. So a second receipt that shows the same lie is accepted, though
  the proof would stand without it. The stricter reading would refuse it.
- **Which entry is falsified?** Always a checklist entry, as the spec's first line has it. The player
  needn't single it out: a proof always includes it, and the manager then owns up.

## Rules that must always hold
1. Every case can be solved from the records and the handbook that I can see.
2. Just one checklist entry is false. The untouched records always agree with one another.
3. If my pins break the handbook and none of them is irrelevant, my proof is accepted, even if it
   isn't the one that the game had in mind.
4. Pins that could all be true never close a case, and nor does pinning everything.
5. Each case needs a longer chain than the one before, and has no shortcut.
6. Browsing never loses my pins or hides a record for good.
