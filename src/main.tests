// These tests run the real main on a simulated machine.
import server/scenarios { CommandResult, read_file, run_command, write_file }
import ./command_tests/helpers { grade_of_printed, saved_pages }
import ./model
import ./svg_reader {
  Label, Page, bands, between, expect_readable, group, labels, pages_of, read_borders, read_numbers,
}

pub fn with_tool(scene: fn()) { scenarios.run(main, autostart: false, scene) }

test "the heading gives the grade" with scenarios {
  with_tool(() => {
    expect run_command("--seed 3").stdout.starts_with("Puzzle 3: easy, double-six set")
    expect run_command("--seed 3 --grade hard").stdout.starts_with("Puzzle 3: hard, double-six set")
  })
}

test "a grade that can't be found prints no puzzle" with scenarios {
  with_tool(() => {
    result = run_command("--set 2 --frame --grade medium")
    expect result.exit_code == 1 and result.stdout == ""
    expect result.stderr.contains("found no medium puzzle for the 4x4 frame (2x2 hole)")
  })
}

test "a set that's too small for a grade is told of one that isn't" with scenarios {
  with_tool(() => {
    expect run_command("--set 3 --frame --grade medium").stderr
      .ends_with("Try an easier grade, or a usual board: --set 4 --frame --grade medium\n")
  })
}

// A board that's one square thick has no medium or hard puzzle, and every set has one.
fn thin_board(set: Int, is_frame: Bool) -> Text {
  area = (set + 1) * (set + 2)
  if is_frame and set > 1 { return "--size {area / 2 - 1}x3 --hole {area / 2 - 3}x1" }
  "--size {area}x1"
}

test "when it gives up, each thing that it suggests makes a puzzle" with scenarios {
  set_time_limit(120s)
  set = each(1..=7)
  board = thin_board(set, is_frame: each(false, true))
  grade = each("medium", "hard")
  with_tool(() => {
    gave_up = run_command("--set {set} {board} --grade {grade} --seed 1")
    expect gave_up.exit_code == 1
    expect run_command("--set {set} {board} --grade easy --seed 1").exit_code == 0

    (_, after) = gave_up.stderr.trim_end().cut_text("Try an easier grade, or a usual board: ")
    expect after is some(suggested)
      and run_command("{suggested} --seed 1").stdout.starts_with("Puzzle 1: {grade}, ")
  })
}

test "a wrong option is explained" with scenarios {
  (arguments, message) = each(
    ("--set 19", "must be from 1 to 18"),
    ("--set 0", "must be from 1 to 18"),
    ("--size big", "such as 8x7"),
    ("--hole 2x2", "--hole needs --size"),
    ("--frame --size 9x9", "needs --hole"),
    ("--seed 1 --pages hints -o hints.svg", "--pages hints needs --hints"),
    ("--pages hints", "--pages hints needs --hints"),
  )
  with_tool(() => {
    result = run_command(arguments)
    expect result.exit_code == 2 and result.stdout == ""
    expect result.stderr.contains(message)
  })
}

test "--explain adds the key and the steps to the numbers" with scenarios {
  with_tool(() => {
    puzzle = """
      Puzzle 1: easy, double-two set, 4x4 frame (2x2 hole)

      0  1  1  1
      2        2
      2        0
      2  0  1  0

      """
    explanation = """

      +---+---+---+---+
      | 0 | 1   1 | 1 |
      +   +---+---+   +
      | 2 |       | 2 |
      +---+       +---+
      | 2 |       | 0 |
      +   +---+---+   +
      | 2 | 0   1 | 0 |
      +---+---+---+---+

      1. The 0-0 fits in only one place: rows 3 and 4, column 4.
      2. The square at row 2, column 4 has one partner left: draw the 1-2 at rows 1 and 2, column 4.
      3. The square at row 1, column 3 has one partner left: draw the 1-1 at row 1, columns 2 and 3.
      4. The square at row 1, column 1 has one partner left: draw the 0-2 at rows 1 and 2, column 1.
      5. The square at row 3, column 1 has one partner left: draw the 2-2 at rows 3 and 4, column 1.
      6. The square at row 4, column 2 has one partner left: draw the 0-1 at row 4, columns 2 and 3.

      """
    expect run_command("--set 2 --frame --seed 1") == CommandResult { stdout: puzzle }
    expect run_command("--set 2 --frame --seed 1 --explain")
      == CommandResult { stdout: puzzle + explanation }
  })
}

test "a start that leaves a medium puzzle easy says so" with scenarios {
  with_tool(() => {
    stdout = """
      Puzzle 18: easy (made as medium), double-six set, 8x7 rectangle

      4  1  5  5  3  3  4  5
      1  6  2  0  6  1  6  2
      2  0  6  0  6  2  1  0
      3  0  4  6  6  6  1  3
      5  4  4  5  1  2  3  3
      0  2  2  5  1  2  0  4
      3  4  4  3  1  0  5  5

      Drawn in
      The 3-6 at E1 and E2.
      The 5-6 at D4 and D5.
      The 2-2 at F5 and F6.

      Saved sheet.svg, for 8.5 x 11 inch paper.

      """
    expect run_command("--grade medium --seed 18 --start 3 -o sheet.svg")
      == CommandResult { stdout }
  })
}

test "a start can leave a hard puzzle medium" with scenarios {
  with_tool(() => {
    stdout = """
      Puzzle 5: medium (made as hard), double-six set, 8x7 rectangle

      6  0  1  6  3  6  6  0
      2  2  5  5  3  2  5  1
      3  4  1  6  6  2  5  2
      3  5  5  3  4  1  3  0
      6  3  4  4  5  1  6  0
      4  1  3  0  2  1  5  2
      0  0  4  4  4  1  0  2

      Drawn in
      The 0-5 at G6 and G7.
      The 2-2 at H6 and H7.
      The 2-6 at A1 and A2.

      """
    expect run_command("--grade hard --seed 5 --start 3") == CommandResult { stdout }
  })
}

test "a start that lowers the grade leaves --explain as it was" with scenarios {
  with_tool(() => {
    stdout = """
      Puzzle 5: easy (made as hard), double-six set, 8x7 rectangle

      6  0  1  6  3  6  6  0
      2  2  5  5  3  2  5  1
      3  4  1  6  6  2  5  2
      3  5  5  3  4  1  3  0
      6  3  4  4  5  1  6  0
      4  1  3  0  2  1  5  2
      0  0  4  4  4  1  0  2

      Drawn in
      The 0-5 at G6 and G7.
      The 2-2 at H6 and H7.
      The 2-6 at A1 and A2.
      The 3-3 at A3 and A4.
      The 2-3 at E2 and F2.
      The 4-6 at A5 and A6.
      The 6-6 at D3 and E3.
      The 3-6 at E1 and F1.
      The 0-0 at A7 and B7.
      The 0-6 at G5 and H5.
      The 5-6 at G1 and G2.
      The 1-6 at C1 and D1.
      The 0-2 at B1 and B2.
      The 0-1 at H1 and H2.

      +---+---+---+---+---+---+---+---+
      | 6 | 0 | 1   6 | 3   6 | 6 | 0 |
      +   +   +---+---+---+---+   +   +
      | 2 | 2 | 5   5 | 3   2 | 5 | 1 |
      +---+---+---+---+---+---+---+---+
      | 3 | 4   1 | 6   6 | 2 | 5   2 |
      +   +---+---+---+---+   +---+---+
      | 3 | 5 | 5 | 3   4 | 1 | 3   0 |
      +---+   +   +---+---+---+---+---+
      | 6 | 3 | 4 | 4 | 5   1 | 6   0 |
      +   +---+---+   +---+---+---+---+
      | 4 | 1   3 | 0 | 2 | 1 | 5 | 2 |
      +---+---+---+---+   +   +   +   +
      | 0   0 | 4   4 | 4 | 1 | 0 | 2 |
      +---+---+---+---+---+---+---+---+

      1. The 0-5 fits in only one place: rows 6 and 7, column 7.
      2. The square at row 7, column 8 has one partner left: draw the 2-2 at rows 6 and 7, column 8.
      3. Rule out the 3-6 at rows 2 and 3, column 5. It would strand the square at row 1, column 5.
      4. Rule out the 0-4 at row 7, columns 2 and 3. It would strand the square at row 7, column 1.
      5. Rule out the 3-5 at row 2, columns 4 and 5. It would force the 3-3 at rows 3 and 4, column 1, which would leave no place for the 2-3.
      6. Rule out the 3-4 at row 3, columns 1 and 2. It would force the 2-3 at row 2, columns 5 and 6, which would leave no place for the 3-3.
      7. Rule out the 0-6 at row 1, columns 1 and 2. It would force the 0-1 at rows 1 and 2, column 8, which would force the 0-0 at row 7, columns 1 and 2, which would strand the square at row 5, column 8.
      8. The square at row 1, column 1 has one partner left: draw the 2-6 at rows 1 and 2, column 1.
      9. The square at row 3, column 1 has one partner left: draw the 3-3 at rows 3 and 4, column 1.
      10. The square at row 2, column 5 has one partner left: draw the 2-3 at row 2, columns 5 and 6.
      11. Rule out the 3-6 at row 5, columns 1 and 2. It would strand the square at row 1, column 5.
      12. The square at row 5, column 1 has one partner left: draw the 4-6 at rows 5 and 6, column 1.
      13. The square at row 3, column 5 has one partner left: draw the 6-6 at row 3, columns 4 and 5.
      14. The square at row 1, column 6 has one partner left: draw the 3-6 at row 1, columns 5 and 6.
      15. The square at row 7, column 1 has one partner left: draw the 0-0 at row 7, columns 1 and 2.
      16. The square at row 5, column 8 has one partner left: draw the 0-6 at row 5, columns 7 and 8.
      17. The square at row 1, column 7 has one partner left: draw the 5-6 at rows 1 and 2, column 7.
      18. The square at row 1, column 4 has one partner left: draw the 1-6 at row 1, columns 3 and 4.
      19. The square at row 1, column 2 has one partner left: draw the 0-2 at rows 1 and 2, column 2.
      20. The square at row 1, column 8 has one partner left: draw the 0-1 at rows 1 and 2, column 8.
      21. The square at row 2, column 4 has one partner left: draw the 5-5 at row 2, columns 3 and 4.
      22. The square at row 3, column 8 has one partner left: draw the 2-5 at row 3, columns 7 and 8.
      23. The square at row 3, column 6 has one partner left: draw the 1-2 at rows 3 and 4, column 6.
      24. The square at row 4, column 7 has one partner left: draw the 0-3 at row 4, columns 7 and 8.
      25. The square at row 6, column 5 has one partner left: draw the 2-4 at rows 6 and 7, column 5.
      26. The square at row 7, column 6 has one partner left: draw the 1-1 at rows 6 and 7, column 6.
      27. The square at row 5, column 6 has one partner left: draw the 1-5 at row 5, columns 5 and 6.
      28. The square at row 3, column 3 has one partner left: draw the 1-4 at row 3, columns 2 and 3.
      29. The square at row 4, column 2 has one partner left: draw the 3-5 at rows 4 and 5, column 2.
      30. The square at row 4, column 3 has one partner left: draw the 4-5 at rows 4 and 5, column 3.
      31. The square at row 4, column 5 has one partner left: draw the 3-4 at row 4, columns 4 and 5.
      32. The square at row 5, column 4 has one partner left: draw the 0-4 at rows 5 and 6, column 4.
      33. The square at row 6, column 2 has one partner left: draw the 1-3 at row 6, columns 2 and 3.
      34. The square at row 7, column 3 has one partner left: draw the 4-4 at row 7, columns 3 and 4.

      """
    expect run_command("--grade hard --seed 5 --start 14 --explain") == CommandResult { stdout }
  })
}

test "where a start lowers the grade, the sheet and the hints are the lower grade's"
    with scenarios {
  with_tool(() => {
    arguments = "--grade medium --seed 18 --start 3"
    [front, back] = saved_pages(arguments) else panic("it has two pages")
    expect [front, back].all(part => part.content.contains(">Easy · double-six set · puzzle 18<"))
    expect back.content.contains(">At every turn, some domino has only one way to go.<")

    printed = run_command("{arguments} --hints").stdout
    expect not printed.contains("Rule out")
    expect front.content.contains(">Look for the {between(printed, "\n1. Find the ", ".")} next.<")
  })
}

type SmallSet = Int where 4 <= it <= 6

test "with any start, all that's said of the grade is true of the sheet that's handed out" (
  set: SmallSet,
  asked: Grade,
  seed: u32,
  pick: u8,
) with scenarios {
  set_time_limit(120s)
  start = Int(pick) % (model.whole_set(set).size / 2 + 1)
  with_tool(() => {
    arguments = "--set {set} --grade {asked} --seed {seed} --start {start}"
    printed = run_command("{arguments} --hints").stdout
    grade = grade_of_printed(printed, set)
    made_as = if grade == asked.name { "" } else { " (made as {asked})" }
    expect printed.starts_with("Puzzle {seed}: {grade}{made_as}, ")

    (title, tip, reasoning, most_pictured) = match grade {
      "easy" if start == 0 => ("Easy", "Start with the ", "only one way to go", 0)
      "easy" => {
        first_hint = between(printed, "\n1. Find the ", ".")
        ("Easy", "Look for the {first_hint} next.", "only one way to go", 0)
      }
      "medium" => ("Medium", "Tip: leave each", "look one domino ahead", 1)
      else => ("Hard", "Tip: picture", "look two or three dominoes ahead", 3)
    }

    expect printed.lines().all(line => line.count("would") <= most_pictured)
    [front, back] = saved_pages(arguments) else panic("it has two pages")
    expect [front, back].all(part => part.content.contains(">{title} · double-"))
    expect front.content.contains(">{tip}") and back.content.contains(reasoning)
  })
}

test "the medium tip gives both of the medium steps" with scenarios {
  with_tool(() => {
    expect saved_pages("--grade medium --seed 1")[0].content
      .contains(">Tip: leave each number a partner and each domino a place.<")
  })
}

test "three dominoes can take a hard double-four puzzle down to easy" with scenarios {
  with_tool(() => {
    printed = run_command("--set 4 --grade hard --seed 0 --start 3 --hints").stdout
    expect printed.starts_with("Puzzle 0: easy (made as hard), ")
      and not printed.contains("Rule out")
  })
}
