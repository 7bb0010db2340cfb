# Notes

## Open questions about the spec
- Should a held `n` be able to answer the question about quitting and then leave a closing page? The
  first `n` withdraws the question and the second goes on, as the ticket says of each, and a terminal
  can't tell a held key from two presses. The page was in view before `q`, so I don't count that as
  passing over it (rule 12). The same goes for `t` on the report.

## Rules that must always hold
1. Every case can be solved from the records and the handbook that I can see.
2. Just one checklist entry is false. The untouched records always agree with one another.
3. If my pins break the handbook and none of them is irrelevant, my proof is accepted, even if it
   isn't the one that the game had in mind.
4. Pins that could all be true never close a case, and nor does pinning everything.
5. Each case needs a longer chain than the one before, and has no shortcut.
6. Browsing never loses my pins or hides a record for good.
7. Whatever proof was accepted, two well-chosen looks at the camera always let me work out the false
   entry without guessing.
8. The camera never lies, and I never get more than two looks in a case.
9. An accepted proof always closes the case, whichever suspect I name.
10. Putting a record away is free, and never changes the answer to an accusation.
11. Putting a record away tells me nothing about whether it matters to the case.
12. Repeating a key never quits the game, or passes over a closing page or the report.
13. `x` and enough presses of `u` always list the whole file. Bringing a record back is free, changes no
    pin, and tells me nothing about whether it matters.
14. The same refused pins never cost me a second star in a case.

## Other rules that a player would notice
- An "irrelevant" record is a pin that isn't on any chain of pins that breaks the handbook. So a second
  witness is accepted. A chain may pass through a record that has a time, so a later record counts if
  the first one's waits alone make it too early, though the board shows no broken sum for it.
- The false record is always a checklist entry. The records alone needn't single it out.
- A lie changes one detail of its entry: the time, the signer, or a thing that was used. It never
  changes the thing that the job made or started.
- If the false entry has no time, nor has the "In truth" line below it on the closing page.
- The handbook only sets least waits. Waiting longer, or signing two jobs at once, breaks no rule.
- A freezer's colder reading waits for its warmer one, so the board shows a sum between the two.
- A proof has to pin every link. The judge draws nothing from a record that isn't pinned.
- Badges, freezer readings and receipts always have times. Other records may not, whether they're
  guilty or innocent.
- The proof that nudges reveal breaks its rule by at least 3 minutes. Any other is accepted from 1.
- A search lists the rows that have all of its words, even half typed. A number after a kind of thing,
  as in "Fryer 1", has to be that thing's own.
- Any listed record can be put away, even one that's pinned or marked with a `!`. A pinned one stays
  pinned, on the board and in the office. The link panel still speaks of the whole file.
- The cursor then goes to the record below, or to the one above if it was last. Going back puts it on
  the record that it left, or else on the next that's listed, or else on the last.
- A record stays away until `u`, a nudge that shows it, or the next case. A nudge that has nothing left
  to give brings back the records marked with a `!`, since it says to pin those.
- The list's title ends with how many are put away in the whole file, if any are. To leave room for that,
  a long title drops its oldest links, and then the end of its search.
- A case starts with five stars and never drops below one. Accusing with fewer than two pins is free.
- A refusal says how many pins are irrelevant, but not which.
- The board shows its sums at once, but marks none. The back office and the closing page mark each
  broken one, with how many minutes short it is.
- An accepted proof leads to the back office, where the suspects are the pinned checklist entries. If
  there's only one, the office is skipped, and it counts as rightly named.
- The camera shows only the minute when a suspect's job was really done. A second look at the same
  suspect uses none of the two, and a look at a third is refused.
- The camera's time stands in for the written one in the office's sums, and nowhere else.
- Nothing else in the office gives the answer away. The pins keep the board's order whatever the camera
  shows, and the top suspect is chosen first.
- A suspect is named once, by Enter and then `y`. Any other key only withdraws the question, even `q`.
  Ctrl-C, Ctrl-Z and Ctrl-L withdraw it too, and still do their usual jobs.
- The same three keys withdraw the question about quitting, and a click does nothing while it's asked.
- A wrong name costs a star. The report counts the right names, but the rank follows the stars alone.
- Once a proof is accepted, the pins are fixed and nudges are off, but the records can still be browsed.
- A case stays open until a suspect is named, so quitting before then offers the same case again.
- Coming back with `--seed` and `--case` doesn't restore earlier cases' stars.
- After the report, the next tour is the one with the next number.
