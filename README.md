# Find the Hidden Dominoes

This command lays a full set of dominoes in a rectangle or a frame, erases the borders, and leaves
you to find every domino again. There's only one answer, and you never have to guess. It prints the
numbers, and can save a large-print SVG with a checklist to cross off and an answer key.

## Making puzzles

Build it with `stet build`, which writes tmp/main. Then:

    tmp/main --out puzzle.svg                        # an easy double-six puzzle
    tmp/main --grade medium --frame --out frame.svg  # with a hole in the middle
    tmp/main --set 4 --paper a4 --out short.svg      # a short one, with 15 dominoes
    tmp/main --size 10x8 --hole 6x4                  # a board of your own, as columns by rows
    tmp/main --seed 1234 --pages puzzle -o hand.svg  # a sheet without the key
    tmp/main --seed 1234 --explain                   # its key, and each step that leads there

To print a sheet, open it in a web browser and print it at full size. The key comes out on a second
page. Sets up to double-nine fit letter or A4 paper. A larger board gets larger paper, never smaller
print, and the command says which paper that is.

Each puzzle has a number. Give that to `--seed`, with the same set, board and grade, to get it again.

| Grade | The hardest reasoning that it needs |
|-|-|
| easy | A domino fits in only one place, or a square has only one partner left. |
| medium | A domino here would strand a square, or leave no place for another domino. |
| hard | A domino here would force one or two more, and those would strand something. |

It exits with 2 for a wrong option or a board that the set can't tile, and with 3 if the sheet can't
be saved. It exits with 1 if it finds no puzzle of that grade, which happens with medium and hard on
tiny or very thin boards.

## How sure it is

**Checked on every run, by a check that's proved right.** The search isn't proved, but no puzzle is
printed until it has passed this check:
- The key covers every numbered square, and has each domino of the set exactly once.
- There's no other way to draw the borders.

**Checked on every run, by a check that's only tested:**
- The board has the set's area and a tiling, before any numbers are placed.
- Each step of the reasoning holds for the reason that it gives, and looks no further ahead than the
  grade allows.

**Proved:** the page's plan gives the board and the checklist numbers of at least 18 points, and room
inside the margins.

**Only tested:**
- No easier reasoning would solve a medium or a hard puzzle.
- The squares are those of the shape that you asked for, and a shape that can be tiled is accepted.
  Every shape up to double-seven is tried.
- The search finds a puzzle.
- The text and the SVG show the puzzle that was checked, and the SVG follows the plan. The tests read
  sheets back, and solve them by trying every layout.

That the instructions fit across the page was only judged by eye, in a font with Arial's widths.
