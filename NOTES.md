# Notes

## Open questions
- The spec puts the key in the SVG, but a key beside the puzzle would spoil it. So the SVG is two
  pages long, and the key is the second.
- The spec names no sets. They go from double-one to double-eighteen, the largest that's sold.

## Rules that must always hold
1. Each domino in the chosen set appears exactly once, and together they cover the board.
2. There is only one way to draw the borders, and the key shows it.
3. I never have to guess: reasoning about unique pairs and stranded squares gets me to the end.
4. The grade is honest: its kind of reasoning is enough, and no easier kind is.
5. A board that the set can't tile is refused before any numbers are placed, and any other is accepted.
6. The puzzle's page gives no border away, and its checklist is the whole set.
7. I can read it: nothing is printed smaller than 18 points, or off the page.
