# Reviews

## 2027-01-07, at f5e99c9

**No bug found.**

### Tried
- About 160,000 puzzles from double-three to double-twelve, most of them hard, were read back by a
  checker written for this review. It checked the set, the one answer, the grade, each sentence of
  `--explain` and of the hints, that no hint has a rule-out to spare, and any drawn-in list.
- About 1,000 boards in each grade, half with the longest start: every rectangle, every frame up to
  double-six, and 500 boards at random. None panicked, and only those that can't be tiled were
  refused. All the others gave an easy puzzle. The slowest run gave up after 4.4 s.
- 201 sheets, over all 18 sets and both papers. Their numbers, outlines, crosses, tips and hints match
  the printed puzzle. Measured in Chromium, no text is under 18 points, in a margin or over other
  text. Eight more were printed to PDF, with the right pages and paper. No printer was tried.
- Options at and past their limits. `--out` through links, to a folder and a pipe, with odd names,
  and from eight runs at once.

### For the owner to decide
These follow README.md and NOTES.md, but could trouble a resident.
1. **A hint can go the long way round.** It keeps `--explain`'s reason even where a plain one would do.
   In `--grade hard --seed 5 --hints`, hint 5 gives two rule-outs for the 2-3, which by then fits in
   only one place. Hint 6 of `--seed 567` gives eight where none is needed. Of 1,000 hard double-six
   puzzles, 467 have such a hint. Should a hint give the plain reason?
2. **A hard hint can be very long.** The first hint of `--grade hard --seed 1648 --hints` has 23
   rule-outs. Of 3,000 hard double-six puzzles, 115 have a hint with ten or more. Should there be a limit?
3. **One number often has the same borders in several grades.** `--seed 1` has the same in all three.
   Of 1,000 double-six numbers, 702 share their borders between at least two grades. So staff who
   number each grade's sheets from 1 will often give away a harder sheet's answer with an easy key.
4. **A start can leave a "Hard" sheet with only easy steps,** as `--grade hard --seed 5 --start 14`
   does. This is the open question in NOTES.md.
5. **The caption names neither the board nor the start.** `--seed 5` and `--seed 5 --frame` are
   different puzzles, and both say "Easy · double-six set · puzzle 5". A loose hint page for another
   board, or for a longer start, won't work, and tells the resident that she has misplaced a domino.

## 2027-01-07, second review, at 392289a

**No bug found.** This looked where the first review didn't.

### Tried
- 11,800 puzzles with their hints and any start, read back by a new checker. They include 2,880 from
  double-thirteen to double-eighteen, and 6,000 on the smallest boards. The search never gave up on
  double-four's frame, which it suggests, in 1,000 runs each of medium and hard.
- Whether an old sheet's number still works. 300 numbers give the same puzzle and steps in builds of
  0f31425, 7e8bf44 and a3d55a1, and with the usual board spelled out by `--size` and `--hole`. The
  first 5,000 numbers all give different easy double-six puzzles.
- 46 sheets printed to PDF, with up to 11 pages and on eight sizes of paper. Each has the right
  paper and number of pages. Four crowded sheets with a start were looked at. One A4 sheet with hints
  was measured in a wider font, DejaVu Sans, and stays inside the side margins. Only Chromium was
  tried, and no printer.
- Mistyped, repeated and oddly written options. A save that's cut short is reported, and leaves the
  old sheet whole. If standard output is full or closed, it says so and exits with 101.

### For the owner to decide
These follow README.md and NOTES.md too. The numbers go on from the first review's.

6. **A hard hint can blame the wrong domino.** Hint 15 of `--grade hard --seed 31 --hints` says "Rule
   out the 1-3 at G3 and G4. It would force the 0-3 at F2 and F3, which would leave no place for the
   3-3." By then the 3-3's only place is G4 and G5, so the 1-3 itself takes it, and the 0-3 plays no
   part. Of 3,000 hard double-six puzzles, 91 have such a sentence. The rule-out is right, and NOTES.md
   keeps `--explain`'s words here. But a resident who can't see what the 0-3 does is told that she has
   misplaced a domino. Is that sentence true enough for rule 8? If not, this is a bug.
7. **The medium tip is enough for only half of the puzzles.** It says to "rule out any pair that would
   strand a number". With that and the easy steps, `--grade medium --seed 1` sticks after 15 dominoes,
   and 510 of 1,000 double-six puzzles stick somewhere. They need the other medium step, that a pair
   would leave no place for another domino. Should the tip give both?
8. **The first hint page can have no hint on it.** In `--grade hard --seed 1990 --hints -o a.svg`, it
   says to read down and is then blank, since the long first hint has moved to page 2. That's 3 of
   3,000 hard double-six puzzles.
9. **A two-digit domino's cross can look like a thick middle line,** and not like an X. Compare the
   4-9 and the 4-10 in `--set 12 --seed 3 --start 45 -o a.svg`. Would a resident see it as crossed off?
10. **Sets from double-ten up need a large printer.** `--set 10` and `--set 12` ask for 11 x 17 paper.
    README.md warns that a smaller printer shrinks the sheet. By arithmetic, letter paper takes its
    18-point print to under 12 points. Should the board and the checklist get a page each?
