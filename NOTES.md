# Notes

## Open questions
- The spec puts the key in the SVG, but a key beside the puzzle would spoil it. So the SVG is two
  pages long, and the key is the second.
- The spec names no sets. They go from double-one to double-eighteen, the largest that's sold.
- Is there a printer for large paper? Double-ten and up need 11 x 17 or A3 at least, and so do long
  boards: 28x2 gets 17 x 22, since paper is never turned sideways. A letter printer shrinks such a
  sheet, to about 12 points for double-twelve. The alternative is to spread it over several pages.
- Should the grades of one puzzle number be unrelated? About half the time, a double-six number has
  the same borders in medium or hard as in easy, so one key can spoil another sheet. That only
  matters if `--seed` is reused, and changing it would change what today's numbers make.
- Should `--frame` choose by grade? For double-three it chooses a ring one square thick, which is
  only ever easy, though `--size 6x4 --hole 2x2` has every grade.
- Should A1 and up be exact? The sheet and the size that's named are up to 1 mm under A1 or A0, as
  in 594 x 840 mm. It still fits that paper, and no usual board needs it.

## Rules that must always hold
1. Each domino in the chosen set appears exactly once, and together they cover the board.
2. There is only one way to draw the borders, and the key shows it.
3. I never have to guess: reasoning about unique pairs and stranded squares gets me to the end.
4. The grade is honest: its kind of reasoning is enough, and no easier kind is.
5. A board that the set can't tile is refused before any numbers are placed, and any other is accepted.
6. The puzzle's page gives no border away, and its checklist is the whole set.
7. I can read it: nothing is printed smaller than 18 points, or off the page.

## Other rules
- A hole that can't be centered exactly lies half a square up or to the left.
- A frame has at least one square on each side of its hole. Double-one is too small for a frame.
- `--frame` alone chooses the frame. `--hole` needs `--size`, and implies `--frame`.
- An easy sheet names a domino to start with, but not where it is. Other sheets give a general tip.
- `--out` replaces a file that's already there, and the numbers are printed as well.
- `--pages` and `--paper` only affect what `--out` saves.
- Paper grows by doubling: letter, 11 x 17, 17 x 22 and so on, or A4, A3, A2 and so on.
- The search gives up after a fixed amount of work, so exit code 1 doesn't mean that no such puzzle exists.
