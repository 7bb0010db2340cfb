# Notes

## Open questions about the spec
None.

## Rules that must always hold
1. Every case can be solved from the records and the handbook that I can see.
2. Just one checklist entry is false. The untouched records always agree with one another.
3. If my pins break the handbook and none of them is irrelevant, my proof is accepted, even if it
   isn't the one that the game had in mind. Pins that could all be true never close a case, and nor
   does pinning everything.
4. Each case needs a longer chain than the one before, and has no shortcut.
5. Browsing never loses my pins or hides a record for good: `x` and enough presses of `u` always list
   the whole file. Putting a record away or bringing it back is free, changes no pin and no answer to
   an accusation, and tells me nothing about whether the record matters to the case.
6. The camera never lies, and I never get more than two looks in a case. Whatever proof was accepted,
   two well-chosen looks always let me work out the false entry without guessing.
7. An accepted proof always closes the case, whichever suspect I name.
8. Repeating a key never quits the game, or passes over a closing page or the report.
9. The same refused pins never cost me a second star in a case.

## Other rules that a player would notice
- A chain may pass through a record that has a time. So a later record is relevant if the first one's
  waits alone make it too early, though the board shows no broken sum for it.
- If the false entry has no time, nor has the "In truth" line below it on the closing page.
- The handbook only sets least waits. Waiting longer, or signing two jobs at once, breaks no rule.
- A freezer's colder reading waits for its warmer one, so the board shows a sum between the two.
- Innocent records may have no time, as well as guilty ones.
- A proof is accepted even if it breaks its rule by just 1 minute.
- A search lists the rows that have all of its words, even half typed. A number after a kind of thing,
  as in "Fryer 1", has to be that thing's own.
- Putting a record away moves the cursor to the one below, or to the one above if it was last. Bringing
  one back puts the cursor on it, and `u` does nothing if none of the list's matches is away.
- Going back puts the cursor on the record that it left, or else on the next that's listed, or else on
  the last.
- A nudge that has nothing left to give is free. It brings back the records marked with a `!`, since it
  says to pin those.
- The list's title ends with how many are put away in the whole file, if any are. To leave room for that,
  a long title drops its oldest links, and then the end of its search. If none are, a long title is cut
  off at its end, counts and all.
- Accusing with fewer than two pins is free.
- A refusal says how many pins are irrelevant, but not which.
- The board shows its sums at once, but marks none. The back office and the closing page mark each
  broken one, with how many minutes short it is.
- The office chooses its top suspect first.
- A proof's only suspect counts as rightly named.
- A key that withdraws a question does nothing else, even `q` at the naming question. So after `q`, the
  first `n` on a closing page or `t` on the report only withdraws the question, and a second goes on.
- Ctrl-C, Ctrl-Z and Ctrl-L are the exceptions: they withdraw either question, and do their usual jobs too.
- A click does nothing while the game asks about quitting.
- The report's rank follows the stars alone.
- Coming back with `--seed` and `--case` doesn't restore earlier cases' stars.
- After the report, the next tour is the one with the next number. After the last number comes tour 0.
