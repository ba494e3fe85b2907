# Find the Hidden Dominoes

This command makes large-print puzzles for residents of a senior center who like dominoes and want
something to do alone. A member of staff runs it, prints the sheet and hands it out with a pencil.

Each puzzle is a full set of dominoes, laid out in a rectangle or a frame with the borders erased.
The solver draws the borders back in, and crosses each domino off a checklist as she finds it. There
is only one answer, and she never has to guess.

## Making and printing a sheet

Run `stet build` once, which writes the program to tmp/main. This command then makes a small puzzle,
shows its numbers and saves its sheet:

    $ tmp/main --set 3 --grade medium --seed 1 --out puzzle.svg
    Puzzle 1: medium, double-three set, 5x4 rectangle

    0  0  3  1  3
    1  1  3  1  0
    3  2  0  3  2
    1  2  0  2  2

    Saved puzzle.svg, for 8.5 x 11 inch paper.

Open puzzle.svg in a web browser, and print it at full size on the paper that the command names. The
puzzle and its checklist are on the first page. The answer key is on the last, so keep that one back.

For everyday use, `tmp/main --out puzzle.svg` is enough. It makes a new easy puzzle with the usual
double-six set each time. These options change that, and `tmp/main --help` lists them too.

| Option | What it does |
|-|-|
| `--set 4` | It chooses the set by its highest number. Double-four has just 15 dominoes. |
| `--grade medium` | It chooses how hard the reasoning is: easy, medium or hard. |
| `--frame` | It leaves a hole in the middle of the board. |
| `--size 10x8 --hole 6x4` | It uses a board of your own, given as columns by rows. The hole is optional. |
| `--seed 1234` | It makes the puzzle with that number. |
| `--hints` | It adds pages of hints, for someone who's stuck. |
| `--start 3` | It draws in the first three dominoes. |
| `--explain` | It shows the key on the screen, with each step that leads there. |
| `--paper a4` | It fits the sheet to A4 paper in place of letter. |
| `--pages puzzle` | It saves just the puzzle's page. You can ask for `hints` or `key` in the same way. |

### Warnings for staff

- One puzzle number often has the same borders in several grades, so an easy key can give away a
  harder sheet. Use a different number for each.
- Sets from double-ten up need 11 x 17 or A3 paper, or larger. Smaller sets fit letter or A4 on their
  usual boards, but a long board may not. The command never makes the print smaller, but a printer
  that only has smaller paper will shrink it.
- A hard puzzle's hint can be long, with ten rule-outs or more. A rule-out is a step that shows why a
  domino can't go in some place.

## Grades

| Grade | The hardest reasoning that it needs |
|-|-|
| easy | A domino fits in only one place, or a square has only one partner left. |
| medium | A domino here would strand a square with no partner, or leave no place for another domino. |
| hard | A domino here would force one or two more, and those would strand something. |

## Hints

With `--hints`, each domino gets a hint. Someone who's stuck reads down to the first domino that she
hasn't crossed off, and follows just that hint, which has all the reasoning that she needs.

    $ tmp/main --set 3 --grade medium --seed 1 --hints
    Puzzle 1: medium, double-three set, 5x4 rectangle

    0  0  3  1  3
    1  1  3  1  0
    3  2  0  3  2
    1  2  0  2  2

    Hints
    1. Find the 3-3. It fits in only one place.
    2. Find the 0-0.
       Rule out the 0-1 at A1 and A2. It would strand B1.
       Then A1 has one partner left.
    3. Find the 0-1. It fits in only one place.
    4. Find the 1-3. D1 has one partner left.
    5. Find the 1-1. A2 has one partner left.
    6. Find the 2-3. A3 has one partner left.
    7. Find the 0-3. C3 has one partner left.
    8. Find the 2-2. E3 has one partner left.
    9. Find the 1-2. A4 has one partner left.
    10. Find the 0-2. C4 has one partner left.

A letter names a column and a number names a row, so A1 is the top left square. The letters skip I
and O. On a saved sheet, the puzzle and the key get those labels, and the hints have large-print
pages between the two. The labels take room, so an unusual board or a set above double-nine may get
larger paper.

## A start

`--start N` draws in the first N dominoes that `--explain` draws, up to half of the set. On the sheet
they're outlined as in the key, and crossed off in the checklist. Any hints begin with the next
domino. The numbers, the key, the paper and `--explain` are the same as without a start.

    $ tmp/main --set 3 --grade medium --seed 1 --start 2
    Puzzle 1: easy (made as medium), double-three set, 5x4 rectangle

    0  0  3  1  3
    1  1  3  1  0
    3  2  0  3  2
    1  2  0  2  2

    Drawn in
    The 3-3 at C1 and C2.
    The 0-0 at A1 and B1.

The grade is the easiest that finishes the puzzle from its start. Here the start has done the hardest
part, so a medium puzzle has become easy. The sheet's words and its hints are then the lower grade's,
and the hints may take another route than `--explain` does.

## Making a sheet again

Every page has a caption that says how to make the same sheet again. The puzzle above has this one:

    Easy · double-three set · puzzle 1
    5x4 rectangle · start 2 · made as medium

That stands for `--set 3 --seed 1 --size 5x4 --start 2 --grade medium`. If a caption doesn't say
"made as", the grade to ask for is its first word. For a "9x9 frame (5x5 hole)", give
`--size 9x9 --hole 5x5`. To add hints to a sheet that's already printed, make it again with `--hints`,
and print the puzzle's page again too, for its labels.

## When it makes no sheet

The command says what went wrong. It exits with 2 for a wrong option or a board that the set can't
tile, and with 3 if the sheet can't be saved. It exits with 1 if it finds no puzzle of that grade,
which happens with medium and hard on tiny or very thin boards. It then suggests a set and a board
that have that grade.

## What is proved

The search for a puzzle isn't proved. Instead, every puzzle is checked before it's printed, and the
check is proved right. A puzzle that passes has a key that covers the board with each domino exactly
once, and there is no other way to draw the borders. Its grade is honest, both from the bare numbers
and from any start: that grade's steps lead to the key, and no easier grade's would, in any order.
Hints are checked on every run too. One that passes finds a domino of the key and rules none out.

These things are proved outright:

- The puzzle has the set and the board that you asked for, with a number on each square and nowhere
  else. A hole is centered, or else lies half a square up or to the left.
- A start is the first dominoes that `--explain` draws, and each of them is in the key.
- Unless a start lowers the grade, the hints find the rest of `--explain`'s dominoes in the same order,
  and a hint that has rule-outs ends with `--explain`'s reason. With a lowered grade, they follow that
  grade's own steps in the same way.
- No hint looks further ahead than the printed grade allows, or rules anything out when the start and
  the earlier hints' dominoes already force its domino.
- The numbers on the board and in the checklist are given a size of at least 18 points. The space
  that's set aside for those and for any labels is inside half-inch margins. Once the hints are broken
  into lines, each line gets a space of its own, in order and above the bottom margin.

The proofs begin once the options have been read, and end before anything is worded or drawn. They use
the program's own definitions of a step, and of what a domino covers. `stet prove` checks them.

## What is only tested

`stet test --scripts` tries the rest on many puzzles. The tests read back what's printed and saved,
and solve and grade it with a plain model that shares no code with the program.

- A board is accepted just if the set can tile it. Every rectangle and frame with a set's area is tried.
- The search finds a puzzle, or else suggests something that works. Any page's caption makes the same
  sheet again.
- The text and the sheet show the puzzle that was checked, with its key, its grade, the right labels
  and a checklist of the whole set. The puzzle's page gives away no border but the start's.
- Each sentence of `--explain` and of the hints is true. An easy sheet's tip names the right domino,
  and a medium one's is enough to finish the puzzle, together with the easy steps.
- The start and the hints together give each domino just once. A hint's rule-outs come from the steps,
  and it has no rule-out or forced domino to spare.
- All print is black, at least 18 points, inside the margins and clear of other print. Each page is the
  size of the paper that's named, and the hint pages read as the hints on the screen do.

The program also checks on every run that the board can be tiled, and that each step and each hint
holds for the reason that it gives. Those checks are only tested.

No test uses a browser or a printer. Text is measured by Arial's widths, so a much wider substitute
font might not fit.
