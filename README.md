# Find the Hidden Dominoes

This command lays a full set of dominoes in a rectangle or a frame, erases the borders, and leaves
you to find every domino again. There's only one answer, and you never have to guess. It prints the
numbers, and can save a large-print SVG with a checklist to cross off, hints and an answer key.

## Making puzzles

Build it with `stet build`, which writes tmp/main. Then:

    tmp/main --out puzzle.svg                        # an easy double-six puzzle
    tmp/main --grade medium --frame --out frame.svg  # with a hole in the middle
    tmp/main --set 4 --paper a4 --out short.svg      # a short one, with 15 dominoes
    tmp/main --size 10x8 --hole 6x4                  # a board of your own, as columns by rows
    tmp/main --seed 1234 --pages puzzle -o hand.svg  # a sheet without the key
    tmp/main --seed 1234 --explain                   # its key, and each step that leads there
    tmp/main --hints --out puzzle.svg                # with pages of hints, for someone who's stuck
    tmp/main --start 3 --out puzzle.svg              # with three dominoes already drawn in

To print a sheet, open it in a web browser and print it at full size, on the paper that the command
names. The key comes out on the last page. On their usual boards, sets up to double-nine fit letter
or A4 paper. A larger or longer board gets larger paper, never smaller print. The sheet asks the
browser for that paper, but a printer that only has a smaller size will shrink it.

Each puzzle has a number. Give that to `--seed`, with the same set, board and grade, to get it again.
The caption on every page has all of those, and any start:

    Easy · double-six set · puzzle 18
    8x7 rectangle · start 3 · made as medium

That one is `--set 6 --seed 18 --size 8x7 --start 3 --grade medium`. If it doesn't say "made as", the
grade to ask for is the first word. For a "9x9 frame (5x5 hole)", give `--size 9x9 --hole 5x5`.

| Grade | The hardest reasoning that it needs |
|-|-|
| easy | A domino fits in only one place, or a square has only one partner left. |
| medium | A domino here would strand a square, or leave no place for another domino. |
| hard | A domino here would force one or two more, and those would strand something. |

It exits with 2 for a wrong option or a board that the set can't tile, and with 3 if the sheet can't
be saved. It exits with 1 if it finds no puzzle of that grade, which happens with medium and hard on
tiny or very thin boards. It then suggests a set and board that have that grade.

## Hints

`--hints` gives a hint for each domino. If you're stuck, read down to the first domino that you
haven't crossed off, and follow just that hint. It has all the reasoning that you need:

    1. Find the 3-3. It fits in only one place.
    2. Find the 0-0.
       Rule out the 0-1 at A1 and A2. It would strand B1.
       Then A1 has one partner left.

A1 is the top left square, and the letters skip I and O. On the sheet, the puzzle and the key get
those labels, and the hints have large-print pages between the two. `--pages hints` saves just those
pages, and `puzzle` or `key` just that one. The labels take room, so an unusual board or a set above
double-nine may get larger paper. To add hints to a sheet that's already printed, make it again from
its caption, and print the puzzle's page again too, for its labels.

## A start

`--start N` draws in the first N dominoes that `--explain` draws, up to half of the set. They're
listed after the numbers:

    Drawn in
    The 1-1 at D1 and E1.
    The 2-2 at B1 and B2.

On the sheet they're outlined as in the key and crossed off in the checklist, and an easy sheet's tip
names the domino to look for next. Any hints begin with that next domino. The numbers, the key, the
paper and `--explain` are the same as without a start.

The grade is the easiest that finishes the puzzle with the start drawn in. A long start often does
the hardest part, and then the first line reads like this:

    Puzzle 18: easy (made as medium), double-six set, 8x7 rectangle

The sheet's words and its hints are then the lower grade's, so the hints may take another route than
`--explain` does.

## How sure it is

**Checked on every run, by a check that's proved right.** The search isn't proved, but no puzzle is
printed until it has passed this check:
- The key covers every numbered square, and has each domino of the set exactly once.
- There's no other way to draw the borders.
- The steps of `--explain` lead to the key, and have the grade that you asked for. Easy steps don't
  look ahead, medium ones look at most one domino ahead, and hard ones at most three.
- No easier grade's steps would solve it, in whatever order they're tried.
- With a start drawn in, the same holds of the grade that's printed: its steps lead from the start
  to the key, and no easier grade's would.
- Each hint finds a domino of the key, and rules none of the key's out.

**Proved:**
- The puzzle is for the set that you asked for. It has a number on each square of the board, and
  nowhere else. With `--size` and `--hole`, that's the board that you gave.
- A hole is centered, or else lies half a square up or to the left.
- The numbers on the board and in the checklist are given a size of at least 18 points.
- The space that's set aside for the board, any labels and the checklist is inside half-inch margins.
- With `--start N`, the dominoes to draw in are the first N that the steps draw, and each is in the key.
- The hints follow the dominoes that the steps draw from the start, in the same order. One that has
  rule-outs gives the same reason. None looks further ahead than the printed grade allows.
- A hint has no rule-out if the start and the earlier hints' dominoes already force its domino.
- Once the hints are broken into lines, each line gets its own space on a page, in order and above
  the bottom margin.

**Where the proofs stop:**
- They begin once the options have been read, and end before anything is worded, printed or drawn.
- They don't say that a puzzle is ever found.
- They don't say that print fits its space, such as a number in its square, or that a page is the
  size of the paper that's named. Both are only tested.
- They don't say that the steps draw every domino just once. So it's only tested that a start and its
  hints neither repeat a domino nor miss one.
- They don't say that the steps from a start are the rest of `--explain`'s, where the grade stays the
  same. That's only tested.
- They use the program's own definitions of a step, and of which squares and numbers a domino covers.
  So the tests also solve and grade puzzles with a plain model that shares no code with the program.

**Checked on every run, by a check that's only tested:**
- The board has the set's area and a tiling, before any numbers are placed.
- Each step holds for the reason that it gives.
- Each hint's reasoning holds with just the start and the earlier hints' dominoes drawn.

**Only tested:**
- A shape that can be tiled is accepted. Every rectangle and frame with a set's area is tried, for
  all 18 sets.
- The search finds a puzzle, and any page's caption makes it again, with its start. Where it gives
  up, what it suggests works.
- The text and the SVG show the puzzle that was checked, and its key. Both are read back for every
  set, and sheets from double-four to double-six are solved by trying every layout.
- Each sentence of `--explain` is true, and so are the grade in the sheet's words and the domino in
  its tip. The easy steps and what a medium tip names are enough to finish its puzzle.
- There's one hint for each domino that isn't drawn in. Each of its sentences is true, and no rule-out
  could be left out with the others still true. A rule-out names no forced domino that it would be
  true without, and otherwise differs from `--explain`'s only where that's no longer true.
- A hint with no rule-out keeps `--explain`'s reason where it can.
- The labels name the right rows and columns. The hint pages read as the printed hints do, and split
  a hint only if it's longer than a page.
- The checklist is the whole set, and without a start the puzzle's page gives no border away: two
  puzzles with different keys get the same page, apart from their numbers and the domino in the tip.
- A start gives no other border away. It adds the key's outlines for the listed dominoes, removes the
  dots on those, crosses just those off and changes the caption, an easy sheet's tip and a lowered
  grade's words. The rest of the puzzle's page, the key and the paper stay the same. No cross touches
  a number.
- All print is black, at least 18 points, inside the margins and clear of other print and of the
  outlines. The key has a page of its own, and each page is the size of the paper that the sheet
  asks for. Text is measured by Arial's widths, so a much wider substitute font might not fit. No
  test uses a browser or a printer.
