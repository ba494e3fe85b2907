// These tests run the real main on a simulated machine.
import server/scenarios { CommandResult, read_file, run_command, write_file }
import ./command_tests/helpers { grade_of_printed, saved_pages }
import ./model
import ./svg_reader {
  Label, Page, bands, between, expect_readable, group, labels, pages_of, read_borders, read_numbers,
}

pub fn with_tool(scene: fn()) { scenarios.run(main, autostart: false, scene) }

test "the heading gives the grade" with scenarios {
  with_tool(() => {
    expect run_command("--seed 3").stdout.starts_with("Puzzle 3: easy, double-six set")
    expect run_command("--seed 3 --grade hard").stdout.starts_with("Puzzle 3: hard, double-six set")
  })
}

test "a grade that can't be found prints no puzzle" with scenarios {
  with_tool(() => {
    result = run_command("--set 2 --frame --grade medium")
    expect result.exit_code == 1 and result.stdout == ""
    expect result.stderr.contains("found no medium puzzle for the 4x4 frame (2x2 hole)")
  })
}

test "a set that's too small for a grade is told of one that isn't" with scenarios {
  with_tool(() => {
    expect run_command("--set 3 --frame --grade medium").stderr
      .ends_with("Try an easier grade, or a usual board: --set 4 --frame --grade medium\n")
  })
}

// A board that's one square thick has no medium or hard puzzle, and every set has one.
fn thin_board(set: Int, is_frame: Bool) -> Text {
  area = (set + 1) * (set + 2)
  if is_frame and set > 1 { return "--size {area / 2 - 1}x3 --hole {area / 2 - 3}x1" }
  "--size {area}x1"
}

test "when it gives up, each thing that it suggests makes a puzzle" with scenarios {
  set_time_limit(120s)
  set = each(1..=7)
  board = thin_board(set, is_frame: each(false, true))
  grade = each("medium", "hard")
  with_tool(() => {
    gave_up = run_command("--set {set} {board} --grade {grade} --seed 1")
    expect gave_up.exit_code == 1
    expect run_command("--set {set} {board} --grade easy --seed 1").exit_code == 0

    (_, after) = gave_up.stderr.trim_end().cut_text("Try an easier grade, or a usual board: ")
    expect after is some(suggested)
      and run_command("{suggested} --seed 1").stdout.starts_with("Puzzle 1: {grade}, ")
  })
}

test "a wrong option is explained" with scenarios {
  (arguments, message) = each(
    ("--set 19", "must be from 1 to 18"),
    ("--set 0", "must be from 1 to 18"),
    ("--size big", "such as 8x7"),
    ("--hole 2x2", "--hole needs --size"),
    ("--frame --size 9x9", "needs --hole"),
    ("--seed 1 --pages hints -o hints.svg", "--pages hints needs --hints"),
    ("--pages hints", "--pages hints needs --hints"),
  )
  with_tool(() => {
    result = run_command(arguments)
    expect result.exit_code == 2 and result.stdout == ""
    expect result.stderr.contains(message)
  })
}

test "--explain adds the key and the steps to the numbers" with scenarios {
  with_tool(() => {
    puzzle = """
      Puzzle 1: easy, double-two set, 4x4 frame (2x2 hole)

      0  1  1  1
      2        2
      2        0
      2  0  1  0

      """
    explanation = """

      +---+---+---+---+
      | 0 | 1   1 | 1 |
      +   +---+---+   +
      | 2 |       | 2 |
      +---+       +---+
      | 2 |       | 0 |
      +   +---+---+   +
      | 2 | 0   1 | 0 |
      +---+---+---+---+

      1. The 0-0 fits in only one place: rows 3 and 4, column 4.
      2. The square at row 2, column 4 has one partner left: draw the 1-2 at rows 1 and 2, column 4.
      3. The square at row 1, column 3 has one partner left: draw the 1-1 at row 1, columns 2 and 3.
      4. The square at row 1, column 1 has one partner left: draw the 0-2 at rows 1 and 2, column 1.
      5. The square at row 3, column 1 has one partner left: draw the 2-2 at rows 3 and 4, column 1.
      6. The square at row 4, column 2 has one partner left: draw the 0-1 at row 4, columns 2 and 3.

      """
    expect run_command("--set 2 --frame --seed 1") == CommandResult { stdout: puzzle }
    expect run_command("--set 2 --frame --seed 1 --explain")
      == CommandResult { stdout: puzzle + explanation }
  })
}

test "--start lists the first dominoes after the numbers" with scenarios {
  with_tool(() => {
    stdout = """
      Puzzle 1: easy, double-three set, 5x4 rectangle

      1  2  0  1  1
      3  2  0  2  0
      3  3  0  1  3
      3  1  2  0  2

      Drawn in
      The 1-1 at D1 and E1.
      The 2-2 at B1 and B2.

      """
    expect run_command("--set 3 --seed 1 --start 2") == CommandResult { stdout }
  })
}

test "half of the set can be drawn in, on the usual paper" with scenarios {
  with_tool(() => {
    stdout = """
      Puzzle 7: easy, double-six set, 8x7 rectangle

      0  5  3  6  5  0  2  1
      0  6  3  1  2  5  5  5
      3  6  2  6  3  6  4  4
      0  4  5  6  0  5  4  1
      0  4  6  0  0  1  2  2
      4  4  1  2  2  3  5  3
      1  3  1  6  4  2  1  3

      Drawn in
      The 0-1 at E5 and F5.
      The 1-1 at C6 and C7.
      The 3-4 at B6 and B7.
      The 1-4 at A6 and A7.
      The 1-2 at H4 and H5.
      The 1-5 at H1 and H2.
      The 4-4 at G3 and H3.
      The 1-3 at G7 and H7.
      The 3-5 at G6 and H6.
      The 2-4 at G4 and G5.
      The 4-6 at D7 and E7.
      The 0-4 at A5 and B5.
      The 0-3 at A3 and A4.
      The 4-5 at B4 and C4.

      Saved sheet.svg, for 8.5 x 11 inch paper.

      """
    expect run_command("--seed 7 --start 14 -o sheet.svg") == CommandResult { stdout }
  })
}

test "a hard frame's drawn-in squares are named as in the hints" with scenarios {
  with_tool(() => {
    stdout = """
      Puzzle 1: hard, double-six set, 9x9 frame (5x5 hole)

      3  1  1  4  6  6  5  0  0
      5  6  0  4  0  3  6  3  6
      2  0                 4  6
      2  2                 1  1
      4  1                 5  6
      0  2                 3  3
      4  1                 0  5
      4  1  5  2  0  4  5  2  4
      5  5  3  3  1  6  2  2  3

      Drawn in
      The 0-0 at H1 and J1.
      The 0-5 at H7 and J7.
      The 0-3 at E2 and F2.

      Saved frame.svg, for 210 x 297 mm paper.

      """
    expect run_command(
      "--grade hard --frame --seed 1 --start 3 --paper a4 --pages puzzle -o frame.svg"
    ) == CommandResult { stdout }
  })
}

test "a start that's over half of the set, or isn't a whole number, is a wrong option"
    with scenarios {
  arguments = each(
    "--set 4 --seed 1 --start 8",
    "--seed 1 --start few",
    "--start 15",
    "--set 1 --start 2",
    "--set 18 --start 96",
    "--start -1",
    "--start 1.5",
    "--start=",
    "--start",
    "--start 9223372036854775807",
    "--start 99999999999999999999",
    "--set 2 --frame --grade medium --start 4",  // The search would give up on this one.
  )
  with_tool(() => {
    result = run_command("-o a.svg {arguments}")
    expect result.exit_code == 2 and result.stdout == "" and read_file("a.svg") is none
    expect result.stderr.contains("--start")
  })
}

test "--start 0 prints and saves the same as leaving it out" with scenarios {
  arguments = "--set 4 --seed 1 --grade {each(Grade.all)} {each("", "--hints")} -o a.svg"
  with_tool(() => {
    without = run_command(arguments)
    svg = read_file("a.svg") else panic("it was saved")
    expect run_command("{arguments} --start 0") == without and read_file("a.svg") == svg
  })
}

// Rewords a step that draws a domino, on a board of up to eight columns.
fn as_drawn_in(step: Str) -> Text {
  name = step.words().first_where(word => word.contains("-")) else panic("it names a domino")
  squares = match step.trim_suffix(".").replace(",", "").words().list() {
    [.., "row", row, "columns", one, "and", other] => [(one, row), (other, row)]
    [.., "rows", one, "and", other, "column", column] => [(column, one), (column, other)]
    else => panic("it ends with a place")
  }

  names = squares.map(((column, row)) => {
    "{Char("ABCDEFGH"[(column.to_int() else panic("it's a number")) - 1])}{row}"
  })

  "The {name} at {names.join(" and ")}."
}

type StartOfFifteen = Int where 1 <= it <= 7

test "--start adds the first dominoes that --explain draws, and changes no other print but the grade" (
  grade: Grade,
  seed: u32,
  start: StartOfFifteen,
) with scenarios {
  set_time_limit(120s)
  with_tool(() => {
    arguments = "--set 4 --grade {grade} --seed {seed} --explain"
    [heading, numbers, key, steps] = run_command(arguments).stdout
        .split_text("\n\n")
        .map(part => Text(part))
      else panic("it prints four paragraphs")
    drawing = steps.lines().filter(step => not step.contains("Rule out"))
    listed = drawing[..start].map(step => as_drawn_in(step)).join("\n")
    printed = run_command("{arguments} --start {start}").stdout
    left = grade_of_printed(printed, 4)
    said = if left == grade.name { left } else { "{left} (made as {grade})" }
    expect printed
      == [heading.replace(grade.name, said), numbers, "Drawn in\n{listed}", key, steps].join("\n\n")
  })
}

test "hints begin after the start, and --explain still begins from the bare numbers"
    with scenarios {
  with_tool(() => {
    stdout = """
      Puzzle 2: medium, double-three set, 5x4 rectangle

      0  2  0  3  1
      0  2  1  1  2
      3  3  3  0  1
      0  1  2  2  3

      Drawn in
      The 0-0 at A1 and A2.
      The 1-1 at C2 and D2.

      Hints
      1. Find the 2-2.
         Rule out the 2-3 at B2 and B3. It would leave no place for the 3-3.
         Then B2 has one partner left.
      2. Find the 0-3. C1 has one partner left.
      3. Find the 1-2. E1 has one partner left.
      4. Find the 3-3. A3 has one partner left.
      5. Find the 2-3. C3 has one partner left.
      6. Find the 0-1. A4 has one partner left.
      7. Find the 0-2. D3 has one partner left.
      8. Find the 1-3. E3 has one partner left.

      +---+---+---+---+---+
      | 0 | 2 | 0   3 | 1 |
      +   +   +---+---+   +
      | 0 | 2 | 1   1 | 2 |
      +---+---+---+---+---+
      | 3   3 | 3 | 0 | 1 |
      +---+---+   +   +   +
      | 0   1 | 2 | 2 | 3 |
      +---+---+---+---+---+

      1. The 0-0 fits in only one place: rows 1 and 2, column 1.
      2. The 1-1 fits in only one place: row 2, columns 3 and 4.
      3. Rule out the 2-3 at rows 2 and 3, column 2. It would leave no place for the 3-3.
      4. The square at row 2, column 2 has one partner left: draw the 2-2 at rows 1 and 2, column 2.
      5. The square at row 1, column 3 has one partner left: draw the 0-3 at row 1, columns 3 and 4.
      6. The square at row 1, column 5 has one partner left: draw the 1-2 at rows 1 and 2, column 5.
      7. The square at row 3, column 1 has one partner left: draw the 3-3 at row 3, columns 1 and 2.
      8. The square at row 3, column 3 has one partner left: draw the 2-3 at rows 3 and 4, column 3.
      9. The square at row 4, column 1 has one partner left: draw the 0-1 at row 4, columns 1 and 2.
      10. The square at row 3, column 4 has one partner left: draw the 0-2 at rows 3 and 4, column 4.
      11. The square at row 3, column 5 has one partner left: draw the 1-3 at rows 3 and 4, column 5.

      """
    expect run_command("--set 3 --grade medium --seed 2 --start 2 --hints --explain")
      == CommandResult { stdout }
  })
}

test "the smallest set can have one domino drawn in" with scenarios {
  with_tool(() => {
    stdout = """
      Puzzle 2: easy, double-one set, 3x2 rectangle

      1  1  0
      0  0  1

      Drawn in
      The 0-0 at A2 and B2.

      Hints
      1. Find the 1-1. A1 has one partner left.
      2. Find the 0-1. C1 has one partner left.

      """
    expect run_command("--set 1 --seed 2 --start 1 --hints") == CommandResult { stdout }
  })
}

test "--start 0 leaves every hint" with scenarios {
  with_tool(() => {
    stdout = """
      Puzzle 1: medium, double-three set, 5x4 rectangle

      0  0  3  1  3
      1  1  3  1  0
      3  2  0  3  2
      1  2  0  2  2

      Hints
      1. Find the 3-3. It fits in only one place.
      2. Find the 0-0.
         Rule out the 0-1 at A1 and A2. It would strand B1.
         Then A1 has one partner left.
      3. Find the 0-1. It fits in only one place.
      4. Find the 1-3. D1 has one partner left.
      5. Find the 1-1. A2 has one partner left.
      6. Find the 2-3. A3 has one partner left.
      7. Find the 0-3. C3 has one partner left.
      8. Find the 2-2. E3 has one partner left.
      9. Find the 1-2. A4 has one partner left.
      10. Find the 0-2. C4 has one partner left.

      """
    expect run_command("--set 3 --grade medium --seed 1 --start 0 --hints")
      == CommandResult { stdout }
  })
}

test "the hint pages leave out the drawn-in dominoes too" with scenarios {
  with_tool(() => {
    [only] = saved_pages("--set 1 --seed 2 --start 1 --hints --pages hints")
      else panic("two hints fit a page")
    expect labels(only.content).filter(label => not label.is_centered).map(label => label.content)
      == ["1. Find the 1-1. A1 has one partner left.", "2. Find the 0-1. C1 has one partner left."]
  })
}

test "the saved sheet outlines the listed dominoes, on the same paper as without" with scenarios {
  arguments = "--set 3 --seed 1 {each("", "--hints", "--paper a4")}"
  with_tool(() => {
    bare = saved_pages("{arguments} --pages puzzle")
    started = saved_pages("{arguments} --pages puzzle --start 2")
    expect started.map(part => (part.width, part.height)) == [(bare[0].width, bare[0].height)]

    // The 1-1 is at D1 and E1, and the 2-2 at B1 and B2. The first outline is the board's edge.
    board = group(started[0].content, "puzzle")
    (_, some(inside)) = board.cut_text("</rect>") else panic("the board has an edge")
    expect read_borders(inside) == [((0, 1), (1, 1)), ((0, 3), (0, 4))]
  })
}

test "with a start, an easy sheet's tip names the next domino" with scenarios {
  with_tool(() => {
    front = saved_pages("--set 1 --seed 2 --start 1")[0].content
    expect front.contains(">Look for the 1-1 next.<") and not front.contains("Start with")
  })
}

test "a start that leaves a medium puzzle easy says so" with scenarios {
  with_tool(() => {
    stdout = """
      Puzzle 18: easy (made as medium), double-six set, 8x7 rectangle

      4  1  5  5  3  3  4  5
      1  6  2  0  6  1  6  2
      2  0  6  0  6  2  1  0
      3  0  4  6  6  6  1  3
      5  4  4  5  1  2  3  3
      0  2  2  5  1  2  0  4
      3  4  4  3  1  0  5  5

      Drawn in
      The 3-6 at E1 and E2.
      The 5-6 at D4 and D5.
      The 2-2 at F5 and F6.

      Saved sheet.svg, for 8.5 x 11 inch paper.

      """
    expect run_command("--grade medium --seed 18 --start 3 -o sheet.svg")
      == CommandResult { stdout }
  })
}

test "a start can leave a hard puzzle medium" with scenarios {
  with_tool(() => {
    stdout = """
      Puzzle 5: medium (made as hard), double-six set, 8x7 rectangle

      6  0  1  6  3  6  6  0
      2  2  5  5  3  2  5  1
      3  4  1  6  6  2  5  2
      3  5  5  3  4  1  3  0
      6  3  4  4  5  1  6  0
      4  1  3  0  2  1  5  2
      0  0  4  4  4  1  0  2

      Drawn in
      The 0-5 at G6 and G7.
      The 2-2 at H6 and H7.
      The 2-6 at A1 and A2.

      """
    expect run_command("--grade hard --seed 5 --start 3") == CommandResult { stdout }
  })
}

test "a start that lowers the grade leaves --explain as it was" with scenarios {
  with_tool(() => {
    stdout = """
      Puzzle 5: easy (made as hard), double-six set, 8x7 rectangle

      6  0  1  6  3  6  6  0
      2  2  5  5  3  2  5  1
      3  4  1  6  6  2  5  2
      3  5  5  3  4  1  3  0
      6  3  4  4  5  1  6  0
      4  1  3  0  2  1  5  2
      0  0  4  4  4  1  0  2

      Drawn in
      The 0-5 at G6 and G7.
      The 2-2 at H6 and H7.
      The 2-6 at A1 and A2.
      The 3-3 at A3 and A4.
      The 2-3 at E2 and F2.
      The 4-6 at A5 and A6.
      The 6-6 at D3 and E3.
      The 3-6 at E1 and F1.
      The 0-0 at A7 and B7.
      The 0-6 at G5 and H5.
      The 5-6 at G1 and G2.
      The 1-6 at C1 and D1.
      The 0-2 at B1 and B2.
      The 0-1 at H1 and H2.

      +---+---+---+---+---+---+---+---+
      | 6 | 0 | 1   6 | 3   6 | 6 | 0 |
      +   +   +---+---+---+---+   +   +
      | 2 | 2 | 5   5 | 3   2 | 5 | 1 |
      +---+---+---+---+---+---+---+---+
      | 3 | 4   1 | 6   6 | 2 | 5   2 |
      +   +---+---+---+---+   +---+---+
      | 3 | 5 | 5 | 3   4 | 1 | 3   0 |
      +---+   +   +---+---+---+---+---+
      | 6 | 3 | 4 | 4 | 5   1 | 6   0 |
      +   +---+---+   +---+---+---+---+
      | 4 | 1   3 | 0 | 2 | 1 | 5 | 2 |
      +---+---+---+---+   +   +   +   +
      | 0   0 | 4   4 | 4 | 1 | 0 | 2 |
      +---+---+---+---+---+---+---+---+

      1. The 0-5 fits in only one place: rows 6 and 7, column 7.
      2. The square at row 7, column 8 has one partner left: draw the 2-2 at rows 6 and 7, column 8.
      3. Rule out the 3-6 at rows 2 and 3, column 5. It would strand the square at row 1, column 5.
      4. Rule out the 0-4 at row 7, columns 2 and 3. It would strand the square at row 7, column 1.
      5. Rule out the 3-5 at row 2, columns 4 and 5. It would force the 3-3 at rows 3 and 4, column 1, which would leave no place for the 2-3.
      6. Rule out the 3-4 at row 3, columns 1 and 2. It would force the 2-3 at row 2, columns 5 and 6, which would leave no place for the 3-3.
      7. Rule out the 0-6 at row 1, columns 1 and 2. It would force the 0-1 at rows 1 and 2, column 8, which would force the 0-0 at row 7, columns 1 and 2, which would strand the square at row 5, column 8.
      8. The square at row 1, column 1 has one partner left: draw the 2-6 at rows 1 and 2, column 1.
      9. The square at row 3, column 1 has one partner left: draw the 3-3 at rows 3 and 4, column 1.
      10. The square at row 2, column 5 has one partner left: draw the 2-3 at row 2, columns 5 and 6.
      11. Rule out the 3-6 at row 5, columns 1 and 2. It would strand the square at row 1, column 5.
      12. The square at row 5, column 1 has one partner left: draw the 4-6 at rows 5 and 6, column 1.
      13. The square at row 3, column 5 has one partner left: draw the 6-6 at row 3, columns 4 and 5.
      14. The square at row 1, column 6 has one partner left: draw the 3-6 at row 1, columns 5 and 6.
      15. The square at row 7, column 1 has one partner left: draw the 0-0 at row 7, columns 1 and 2.
      16. The square at row 5, column 8 has one partner left: draw the 0-6 at row 5, columns 7 and 8.
      17. The square at row 1, column 7 has one partner left: draw the 5-6 at rows 1 and 2, column 7.
      18. The square at row 1, column 4 has one partner left: draw the 1-6 at row 1, columns 3 and 4.
      19. The square at row 1, column 2 has one partner left: draw the 0-2 at rows 1 and 2, column 2.
      20. The square at row 1, column 8 has one partner left: draw the 0-1 at rows 1 and 2, column 8.
      21. The square at row 2, column 4 has one partner left: draw the 5-5 at row 2, columns 3 and 4.
      22. The square at row 3, column 8 has one partner left: draw the 2-5 at row 3, columns 7 and 8.
      23. The square at row 3, column 6 has one partner left: draw the 1-2 at rows 3 and 4, column 6.
      24. The square at row 4, column 7 has one partner left: draw the 0-3 at row 4, columns 7 and 8.
      25. The square at row 6, column 5 has one partner left: draw the 2-4 at rows 6 and 7, column 5.
      26. The square at row 7, column 6 has one partner left: draw the 1-1 at rows 6 and 7, column 6.
      27. The square at row 5, column 6 has one partner left: draw the 1-5 at row 5, columns 5 and 6.
      28. The square at row 3, column 3 has one partner left: draw the 1-4 at row 3, columns 2 and 3.
      29. The square at row 4, column 2 has one partner left: draw the 3-5 at rows 4 and 5, column 2.
      30. The square at row 4, column 3 has one partner left: draw the 4-5 at rows 4 and 5, column 3.
      31. The square at row 4, column 5 has one partner left: draw the 3-4 at row 4, columns 4 and 5.
      32. The square at row 5, column 4 has one partner left: draw the 0-4 at rows 5 and 6, column 4.
      33. The square at row 6, column 2 has one partner left: draw the 1-3 at row 6, columns 2 and 3.
      34. The square at row 7, column 3 has one partner left: draw the 4-4 at row 7, columns 3 and 4.

      """
    expect run_command("--grade hard --seed 5 --start 14 --explain") == CommandResult { stdout }
  })
}

test "where a start lowers the grade, the sheet and the hints are the lower grade's"
    with scenarios {
  with_tool(() => {
    arguments = "--grade medium --seed 18 --start 3"
    [front, back] = saved_pages(arguments) else panic("it has two pages")
    expect [front, back].all(part => part.content.contains(">Easy · double-six set · puzzle 18<"))
    expect back.content.contains(">At every turn, some domino has only one way to go.<")

    printed = run_command("{arguments} --hints").stdout
    expect not printed.contains("Rule out")
    expect front.content.contains(">Look for the {between(printed, "\n1. Find the ", ".")} next.<")
  })
}

type SmallSet = Int where 4 <= it <= 6

test "with any start, all that's said of the grade is true of the sheet that's handed out" (
  set: SmallSet,
  asked: Grade,
  seed: u32,
  pick: u8,
) with scenarios {
  set_time_limit(120s)
  start = Int(pick) % (model.whole_set(set).size / 2 + 1)
  with_tool(() => {
    arguments = "--set {set} --grade {asked} --seed {seed} --start {start}"
    printed = run_command("{arguments} --hints").stdout
    grade = grade_of_printed(printed, set)
    made_as = if grade == asked.name { "" } else { " (made as {asked})" }
    expect printed.starts_with("Puzzle {seed}: {grade}{made_as}, ")

    (title, tip, reasoning, most_pictured) = match grade {
      "easy" if start == 0 => ("Easy", "Start with the ", "only one way to go", 0)
      "easy" => {
        first_hint = between(printed, "\n1. Find the ", ".")
        ("Easy", "Look for the {first_hint} next.", "only one way to go", 0)
      }
      "medium" => ("Medium", "Tip: leave each", "look one domino ahead", 1)
      else => ("Hard", "Tip: picture", "look two or three dominoes ahead", 3)
    }

    expect printed.lines().all(line => line.count("would") <= most_pictured)
    [front, back] = saved_pages(arguments) else panic("it has two pages")
    expect [front, back].all(part => part.content.contains(">{title} · double-"))
    expect front.content.contains(">{tip}") and back.content.contains(reasoning)
  })
}

test "double-nine's frame still fits letter paper, with a start and hints" with scenarios {
  with_tool(() => {
    stdout = """
      Puzzle 5: easy, double-nine set, 13x10 frame (5x4 hole)

      4  0  5  0  3  3  7  9  4  5  6  2  5
      5  1  3  6  8  4  1  1  8  8  8  2  6
      0  5  4  5  9  9  3  6  9  6  0  6  4
      0  5  3  2                 8  3  2  4
      2  4  8  5                 3  5  9  7
      8  6  1  9                 4  3  1  1
      3  6  1  9                 7  7  7  9
      0  7  7  8  6  6  4  9  7  0  8  1  2
      9  2  3  1  0  8  5  4  8  2  7  0  6
      0  1  2  2  1  3  9  7  5  7  2  0  4

      Drawn in
      The 3-3 at E1 and F1.
      The 1-4 at F2 and G2.
      The 7-9 at G1 and H1.

      Hints
      1. Find the 4-4. It fits in only one place.
      2. Find the 1-7. N5 has one partner left.
      3. Find the 7-7. M7 has one partner left.
      4. Find the 2-9. N7 has one partner left.
      5. Find the 1-1. It fits in only one place.
      6. Find the 2-4. It fits in only one place.
      7. Find the 5-5. It fits in only one place.
      8. Find the 0-0. A4 has one partner left.
      9. Find the 1-5. It fits in only one place.
      10. Find the 0-4. A1 has one partner left.
      11. Find the 0-2. M10 has one partner left.
      12. Find the 4-6. N10 has one partner left.
      13. Find the 0-5. It fits in only one place.
      14. Find the 1-6. It fits in only one place.
      15. Find the 3-9. G3 has one partner left.
      16. Find the 5-9. G10 has one partner left.
      17. Find the 8-9. E3 has one partner left.
      18. Find the 6-9. J3 has one partner left.
      19. Find the 1-9. M5 has one partner left.
      20. Find the 9-9. D6 has one partner left.
      21. Find the 4-9. G8 has one partner left.
      22. Find the 3-7. It fits in only one place.
      23. Find the 1-3. It fits in only one place.
      24. Find the 6-7. It fits in only one place.
      25. Find the 6-8. B6 has one partner left.
      26. Find the 0-3. A7 has one partner left.
      27. Find the 1-8. D8 has one partner left.
      28. Find the 6-6. F8 has one partner left.
      29. Find the 0-1. M8 has one partner left.
      30. Find the 0-9. A9 has one partner left.
      31. Find the 1-2. B9 has one partner left.
      32. Find the 0-8. E9 has one partner left.
      33. Find the 0-6. L3 has one partner left.
      34. Find the 2-3. M4 has one partner left.
      35. Find the 3-8. K4 has one partner left.
      36. Find the 3-4. C4 has one partner left.
      37. Find the 3-6. C2 has one partner left.
      38. Find the 2-5. D3 has one partner left.
      39. Find the 5-6. N1 has one partner left.
      40. Find the 2-6. L1 has one partner left.
      41. Find the 2-8. M2 has one partner left.
      42. Find the 5-8. C5 has one partner left.
      43. Find the 4-5. K1 has one partner left.
      44. Find the 8-8. J2 has one partner left.
      45. Find the 3-5. L5 has one partner left.
      46. Find the 4-7. K6 has one partner left.
      47. Find the 0-7. K8 has one partner left.
      48. Find the 7-8. L8 has one partner left.
      49. Find the 4-8. H9 has one partner left.
      50. Find the 2-7. K9 has one partner left.
      51. Find the 2-2. C10 has one partner left.
      52. Find the 5-7. H10 has one partner left.

      Saved nine.svg, for 8.5 x 11 inch paper.

      """
    expect run_command("--set 9 --frame --seed 5 --start 3 --hints -o nine.svg")
      == CommandResult { stdout }
  })
}

test "the medium tip gives both of the medium steps" with scenarios {
  with_tool(() => {
    expect saved_pages("--grade medium --seed 1")[0].content
      .contains(">Tip: leave each number a partner and each domino a place.<")
  })
}

test "three dominoes can take a hard double-four puzzle down to easy" with scenarios {
  with_tool(() => {
    printed = run_command("--set 4 --grade hard --seed 0 --start 3 --hints").stdout
    expect printed.starts_with("Puzzle 0: easy (made as hard), ")
      and not printed.contains("Rule out")
  })
}
