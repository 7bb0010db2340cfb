# Reviews

## 2027-01-08, at 284fdf1: no bug found

All of this was tried on a terminal, with the built program, apart from the mass dealing.
- Played 816 cases, of all six lengths, against a separate model that reads only the screen. Each began
  with 150 random steps of putting away, linking, searching, sorting, clicking and going back, and the
  list, cursor, pins and counts matched after every step. Then up to four broken chains were pinned
  together. They were refused with one stray pin, and accepted without it, even with records put away.
  The shortest proof always had the promised length, and two looks always found the false entry.
- Sent 140,000 random keys, pastes, clicks and resizes, from 1 by 1 to 200 by 60. Nothing panicked.
- Dealt 16,000 whole tours. None panicked or hung, and the largest case had 91 records.
- Tried odd searches, a search of 200,000 letters (0.3 s), 20,000 links in a row (2 s), the last tour's
  number, options out of range, no terminal, Ctrl-Z at the naming question, and SIGTERM.

### For the owner to decide
These follow README.md or NOTES.md, so they aren't bugs, but each could hurt a player.
1. **The screen's own advice undoes all the putting away.** In tour 3, case 1, put some records away,
   search for "zz" and press Enter. It says "No records match. Press x to show them all." Pressing `x`
   also brings back every record that was put away, with no undo. Esc would have kept them away, but
   isn't what it advises. Nor can a player get back just one record, after a slip onto `d`, without
   losing the rest. This is the open question in NOTES.md.
2. **"No records match" is also said when the matches are put away.** In the same case, put away C6 and
   search for "fryer 1 sw". A player could conclude that Fryer 1 was never switched on. The title does
   say "1 put away", but it says that whether or not the record matches.
3. **`q` quits at once, and nothing is saved.** It's next to `a`, and one slip loses the pins, what's put
   away and the earlier cases' stars. Coming back also gives five stars and two fresh looks at the same
   case, so "never more than two looks in a case" holds only within one run.
