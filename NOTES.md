# Notes

## Rules that must always hold
1. Each domino in the chosen set appears exactly once, and together they cover the board.
2. There is only one way to draw the borders, and the key shows it.
3. I never have to guess: reasoning about unique pairs and stranded squares gets me to the end.
4. The grade is honest about the sheet that I'm handed, with any start drawn in: its kind of
   reasoning is enough, and no easier kind is.
5. A board that the set can't tile is refused before any numbers are placed, and any other is accepted.
6. The puzzle's page gives no border away, apart from the dominoes that `--start` draws in. Its
   checklist is the whole set.
7. I can read it: nothing is printed smaller than 18 points, off the page or over other print. That
   goes for labels, hints and crosses too, and no hint is left off the pages.
8. Each hint stands alone. With just the drawn-in dominoes and the earlier hints' on the board, every
   sentence in it is true, and it leads to its domino in the key.
9. No hint takes harder reasoning than the sheet's grade.
10. Every domino that's drawn in is in the key, and just those are crossed off.
11. Any one page says enough to make the same puzzle and start again.
12. A hint never has me picture a domino that plays no part, or rule anything out when its domino is
    already forced.

## Other rules

### Boards and puzzles
- The sets go from double-one to double-eighteen, the largest that's sold.
- A frame has at least one square on each side of its hole. Double-one is too small for a frame.
- `--frame` alone chooses the frame, whatever the grade, so double-three's is only ever easy.
  `--hole` needs `--size`, and implies `--frame`. `--frame` with `--size` needs `--hole`.
- The search gives up after a fixed amount of work, so exit code 1 doesn't mean that no such puzzle exists.

### The sheet
- `--out` replaces a file that's already there, and the numbers are printed as well.
- `--pages` and `--paper` only affect what `--out` saves. But `--pages hints` without `--hints` is a
  wrong option, even with no `--out`.
- Paper grows by doubling: letter, 11 x 17, 17 x 22 and so on, or A4, A3, A2 and so on. A1 and up are
  up to 1 mm small. It's the same whichever pages are saved. It's never turned sideways, and a board
  is never spread over several pages.
- An easy sheet's tip names a domino, but not where it is: one that fits in only one place, or after a
  start the first hint's, even without `--hints`. Other sheets give a general tip, and a medium one's
  covers both of the medium steps.
- The SVG's title, which a browser shows in its tab, is just the caption's first line.
- A sheet has labels only with `--hints`: letters above the board and row numbers at its left. They're
  in plain type on a gray band, where the puzzle's numbers are bold.
- After column Z come AA, AB and so on. A hole's rows and columns count.

### Hints
Where a start lowers the grade, read that grade's own steps from the start for `--explain`'s.
- There's a hint for each domino that isn't drawn in, in the order that `--explain` draws them.
  They're numbered from 1.
- A hint gives `--explain`'s reason, unless that needs a rule-out and another reason doesn't. Then it
  says that the domino fits in only one place, if so, or else names its square that has one partner
  left: the upper or left, if both have.
- A hint gives just the rule-outs, and in each just the forced dominoes, that its sentences need. They
  come from what `--explain` gives before that domino, in its order and its words. If either of two
  would do, the earlier stays. A forced domino that has since been drawn is left out. At one that has
  lost its place the sentence ends, and what would have forced that domino is stranded instead.
- Hints don't allow for dominoes that were found out of order. If I've drawn a later one, a hint
  still leads to its domino, but one of its rule-outs may name squares that I've already covered.
- The hints are printed after the numbers and any drawn-in dominoes, and before the key and the steps.
- Each hint page has a heading, the caption and its place, and the first says how to use them. The
  domino to find is bold.
- A hint is split between pages only if it's longer than a page. So a long first hint can leave the
  first page with no hint on it.

### A start
- `--start` takes a whole number, up to half of the set's dominoes, rounded down. Anything else is a
  wrong option. `--start 0` is the same as leaving it out.
- A drawn-in domino has no dot at its corners, or at the middle of its long sides.
- In the checklist it has an X, which bends to pass between its numbers. With a two-digit number, that
  can look like a thick middle line.
