# Reviews

## 2027-01-08, at 284fdf1: no bug found

All of this was tried on a terminal, with the built program, apart from the mass dealing.
- Played 816 cases, of all six lengths, against a separate model that reads only the screen. Each began
  with 150 random steps of putting away, linking, searching, sorting, clicking and going back, and the
  list, cursor, pins and counts matched after every step. Then up to four broken chains were pinned
  together. They were refused with one stray pin, and accepted without it, even with records put away.
  The shortest proof always had the promised length, and two looks always found the false entry.
- Sent 140,000 random keys, pastes, clicks and resizes, from 1 by 1 to 200 by 60. Nothing panicked.
- Dealt 16,000 whole tours. None panicked or hung, and the largest case had 91 records.
- Tried odd searches, a search of 200,000 letters (0.3 s), 20,000 links in a row (2 s), the last tour's
  number, options out of range, no terminal, Ctrl-Z at the naming question, and SIGTERM.

### For the owner to decide
These follow README.md or NOTES.md, so they aren't bugs, but each could hurt a player.
1. **The screen's own advice undoes all the putting away.** In tour 3, case 1, put some records away,
   search for "zz" and press Enter. It says "No records match. Press x to show them all." Pressing `x`
   also brings back every record that was put away, with no undo. Esc would have kept them away, but
   isn't what it advises. Nor can a player get back just one record, after a slip onto `d`, without
   losing the rest. This is the open question in NOTES.md.
2. **"No records match" is also said when the matches are put away.** In the same case, put away C6 and
   search for "fryer 1 sw". A player could conclude that Fryer 1 was never switched on. The title does
   say "1 put away", but it says that whether or not the record matches.
3. **`q` quits at once, and nothing is saved.** It's next to `a`, and one slip loses the pins, what's put
   away and the earlier cases' stars. Coming back also gives five stars and two fresh looks at the same
   case, so "never more than two looks in a case" holds only within one run.

## 2027-01-08, at e25507d, a second look: no bug found

This looked where the review above didn't, with the built program on a terminal.
- Played 3,000 more cases (tours 2000 to 2499) by nudges, and counted their lies. No two were alike, and
  a separate model found each shortest proof as long as promised.
- Took the 90 of those with the most relevant records, up to 13, and pinned every one. All were accepted.
  The office kept the chosen suspect in view through looks, resizes, the handbook and the records. At 80
  by 24 the arrows reached every row of it, and every sum and pin on the closing page.
- Pinned the whole file in 12 cases, and emptied the board by keys, clicks and the wheel. Space always
  took the highlighted pin.
- Typed 360 rows into the search a letter at a time, and none ever left the list. An open search kept its
  letters after Tab, clicks, the wheel and a resize to 1 by 1. The put-away count stayed in view beside
  long searches of wide, combining, control and invalid characters.
- Tried NO_COLOR, `TERM=dumb`, `LANG=C`, pipes in and out, SIGHUP, SIGINT, SIGQUIT and closing the terminal.
- Tried NOTES.md's chain that passes a written time. In tour 2000, case 1, C6, C10 and C11 are accepted,
  though C11 has no broken sum. That only adds a suspect.

### For the owner to decide
No rule forbids these, but each could hurt a player. The three above are still open.

4. **One Enter too many loses the verdict, or the report.** In tour 3, case 1, answer the naming question
   with `y` and Enter, as at a shell's prompt. Case 2's briefing appears, and the closing page, with the
   false entry and the truth, can't be seen again in that run. Likewise two Enters on case 6's closing
   page pass over the report and start the next tour, and the six results are gone.
5. **The same refusal is charged again.** In tour 3, case 1, pin C1 and C2 and press `a` three times, as a
   held key would. Five stars become two, though the pins and the refusal never change.
6. **The last two cases nearly always tell the same lie.** It was a wrong thing in 426 of 500 fifth cases
   and 482 of 500 sixth cases, so most tours end on the same confession twice. No sixth case had a wrong
   signer, and none after the third had a time that was too late. In the sixth, the second suspect of the
   nudges' proof was the false entry 272 times. The first three cases mix all four lies.
7. **The records marked with a `!` can be hard to find.** In tour 3, case 1, take both nudges, choose the
   Staff ledger and press `n`. It says to pin the marked records, and lists neither. A search for "!" says
   "No records match" in any ledger, since a search doesn't see a row's `!`, `●` or `✓`. So a checklist
   row that's pasted in from the screen doesn't find itself either.
