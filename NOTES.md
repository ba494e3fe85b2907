# Notes

## Open questions
None.

## Rules that must always hold
1. Each domino in the chosen set appears exactly once, and together they cover the board.
2. There is only one way to draw the borders, and the key shows it.
3. I never have to guess: reasoning about unique pairs and stranded squares gets me to the end.
4. The grade is honest about the sheet that I'm handed, with any start drawn in: its kind of
   reasoning is enough, and no easier kind is.
5. A board that the set can't tile is refused before any numbers are placed, and any other is accepted.
6. The puzzle's page gives no border away, apart from the dominoes that `--start` draws in. Its
   checklist is the whole set.
7. I can read it: nothing is printed smaller than 18 points, off the page or over other print. That
   goes for labels, hints and crosses too, and no hint is left off the pages.
8. Each hint stands alone. With just the drawn-in dominoes and the earlier hints' on the board, every
   sentence in it is true, and it leads to its domino in the key.
9. No hint takes harder reasoning than the sheet's grade.
10. Every domino that's drawn in is in the key, and just those are crossed off.
11. Any one page says enough to make the same puzzle and start again.
12. A hint never has me picture a domino that plays no part, or rule anything out when its domino is
    already forced.

## Other rules
- The sets go from double-one to double-eighteen, the largest that's sold.
- A hole that can't be centered exactly lies half a square up or to the left.
- A frame has at least one square on each side of its hole. Double-one is too small for a frame.
- `--frame` alone chooses the frame, whatever the grade, so double-three's is only ever easy.
  `--hole` needs `--size`, and implies `--frame`.
- One puzzle number may have the same borders in several grades.
- An easy sheet names a domino to look for, but not where it is. Other sheets give a general tip,
  and a medium one's covers both of the medium steps.
- The SVG's title, which a browser shows in its tab, is just the caption's first line.
- `--out` replaces a file that's already there, and the numbers are printed as well.
- `--pages` and `--paper` only affect what `--out` saves.
- Paper grows by doubling: letter, 11 x 17, 17 x 22 and so on, or A4, A3, A2 and so on. It's never
  turned sideways, and a board is never spread over several pages. A1 and up are up to 1 mm small.
- The search gives up after a fixed amount of work, so exit code 1 doesn't mean that no such puzzle exists.

With `--hints`:
- A puzzle's number makes the same puzzle as it does without.
- A square is named by its column's letter and its row's number, from A1 at the top left. Letters
  skip I and O, and after Z come AA, AB and so on. A hole's rows and columns count.
- There's a hint for each domino that isn't drawn in, in the order that `--explain` draws them.
  They're numbered from 1.
- A hint gives `--explain`'s reason, unless that needs a rule-out and another reason doesn't. Then it
  says that the domino fits in only one place, if so, or else names its square that has one partner
  left: the upper or left, if both have.
- Hints don't allow for dominoes that were found out of order. If I've drawn a later one, a hint
  still leads to its domino, but one of its rule-outs may name squares that I've already covered.
- A hint gives every rule-out that its sentences need, and none that they can do without. These
  come from those that `--explain` gives before that domino, in that order. If either of two would
  do, it gives the earlier.
- A rule-out keeps `--explain`'s words, apart from the dominoes that it would force. One that has since
  been drawn is left out. At one that has lost its place the sentence ends, and what would have
  forced that domino is stranded instead. Any that the sentence is true without is left out too, and
  if either of two would do, the earlier stays.
- The hints are printed after the numbers and any drawn-in dominoes, and before anything from
  `--explain`.
- The puzzle and the key have letters above the board and row numbers at its left. These are in plain
  type on a gray band, where the puzzle's numbers are bold.
- Hint pages come between the puzzle and the key. Each has a heading, the caption and its place, and
  the first says how to use them. The domino to find is bold.
- A hint is split between pages only if it's longer than a page.
- `--pages hints` saves just the hint pages. Without `--hints` it's a wrong option, even with no `--out`.
- The usual boards up to double-nine still fit letter and A4, but others may get larger paper. It's
  the same paper whichever pages are saved.

With `--start N`:
- The first N dominoes that `--explain` draws are drawn in. `--start 0` is the same as leaving it out.
- N is a whole number, and at most half of the set's dominoes, rounded down. Anything else is a wrong
  option.
- The numbers, `--explain`, the key's borders and the paper are the same as without.
- The dominoes are listed after the numbers, in that order, with squares named as in the hints. The
  sheet still has labels only with `--hints`.
- On the puzzle's page they're outlined as in the key. There's no dot at their corners, or at the
  middle of their long sides.
- In the checklist, each has an X, which bends to pass between its numbers and touches neither.
- An easy sheet's tip is "Look for the 1-3 next.", with the first hint's domino, even without `--hints`.
- If the start lowers the grade, the caption, the tip and the key's sentence are the lower grade's.
  The hints then follow that grade's own steps from the start, wherever the rules above say
  `--explain`'s.
