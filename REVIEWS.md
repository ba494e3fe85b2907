# Reviews

## 2027-01-07, at f5e99c9

**No bug found.**

### Tried
- About 160,000 puzzles from double-three to double-twelve, most of them hard, were read back by a
  checker written for this review. It checked the set, the one answer, the grade, each sentence of
  `--explain` and of the hints, that no hint has a rule-out to spare, and any drawn-in list.
- About 1,000 boards in each grade, half with the longest start: every rectangle, every frame up to
  double-six, and 500 boards at random. None panicked, and only those that can't be tiled were
  refused. All the others gave an easy puzzle. The slowest run gave up after 4.4 s.
- 201 sheets, over all 18 sets and both papers. Their numbers, outlines, crosses, tips and hints match
  the printed puzzle. Measured in Chromium, no text is under 18 points, in a margin or over other
  text. Eight more were printed to PDF, with the right pages and paper. No printer was tried.
- Options at and past their limits. `--out` through links, to a folder and a pipe, with odd names,
  and from eight runs at once.

### For the owner to decide
These follow README.md and NOTES.md, but could trouble a resident.
1. **A hint can go the long way round.** It keeps `--explain`'s reason even where a plain one would do.
   In `--grade hard --seed 5 --hints`, hint 5 gives two rule-outs for the 2-3, which by then fits in
   only one place. Hint 6 of `--seed 567` gives eight where none is needed. Of 1,000 hard double-six
   puzzles, 467 have such a hint. Should a hint give the plain reason?
2. **A hard hint can be very long.** The first hint of `--grade hard --seed 1648 --hints` has 23
   rule-outs. Of 3,000 hard double-six puzzles, 115 have a hint with ten or more. Should there be a limit?
3. **One number often has the same borders in several grades.** `--seed 1` has the same in all three.
   Of 1,000 double-six numbers, 702 share their borders between at least two grades. So staff who
   number each grade's sheets from 1 will often give away a harder sheet's answer with an easy key.
4. **A start can leave a "Hard" sheet with only easy steps,** as `--grade hard --seed 5 --start 14`
   does. This is the open question in NOTES.md.
5. **The caption names neither the board nor the start.** `--seed 5` and `--seed 5 --frame` are
   different puzzles, and both say "Easy · double-six set · puzzle 5". A loose hint page for another
   board, or for a longer start, won't work, and tells the resident that she has misplaced a domino.
