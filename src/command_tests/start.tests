// What --start prints and saves. What it does to the grade is in grades.tests.
import server/scenarios { read_file, run_command }
import ../grade { Grade }
import ../main { with_tool }
import ../svg_reader { group, read_borders, texts }
import ./helpers { expect_printout, grade_of_printed, saved_pages }

type StartOfFifteen = Int where 1 <= it <= 7

// Rewords a step that draws a domino, on a board of up to eight columns.
fn as_drawn_in(step: Str) -> Text {
  name = step.words().first_where(word => word.contains("-")) else panic("it names a domino")
  squares = match step.trim_suffix(".").replace(",", "").words().list() {
    [.., "row", row, "columns", one, "and", other] => [(one, row), (other, row)]
    [.., "rows", one, "and", other, "column", column] => [(column, one), (column, other)]
    else => panic("it ends with a place")
  }

  names = squares.map(((column, row)) => {
    "{Char("ABCDEFGH"[(column.to_int() else panic("it's a number")) - 1])}{row}"
  })

  "The {name} at {names.join(" and ")}."
}

test "--start lists the first dominoes after the numbers" with scenarios {
  expect_printout("--set 3 --seed 1 --start 2", "start_two.txt")
}

test "--start adds the first dominoes that --explain draws, and changes no other print but the grade" (
  grade: Grade,
  seed: u32,
  start: StartOfFifteen,
) with scenarios {
  set_time_limit(120s)
  with_tool(() => {
    arguments = "--set 4 --grade {grade} --seed {seed} --explain"
    [heading, numbers, key, steps] = run_command(arguments).stdout
        .split_text("\n\n")
        .map(part => Text(part))
      else panic("it prints four paragraphs")
    drawing = steps.lines().filter(step => not step.contains("Rule out"))
    listed = drawing[..start].map(step => as_drawn_in(step)).join("\n")
    printed = run_command("{arguments} --start {start}").stdout
    left = grade_of_printed(printed, 4)
    said = if left == grade.name { left } else { "{left} (made as {grade})" }
    expect printed
      == [heading.replace(grade.name, said), numbers, "Drawn in\n{listed}", key, steps].join("\n\n")
  })
}

test "a hard frame's drawn-in squares are named as in the hints" with scenarios {
  expect_printout(
    "--grade hard --frame --seed 1 --start 3 --paper a4 --pages puzzle -o frame.svg",
    "start_hard_frame.txt",
  )
}

test "half of the set can be drawn in, on the usual paper" with scenarios {
  expect_printout("--seed 7 --start 14 -o sheet.svg", "start_half.txt")
}

test "the smallest set can have one domino drawn in" with scenarios {
  expect_printout("--set 1 --seed 2 --start 1 --hints", "start_double_one.txt")
}

test "a start that's over half of the set, or isn't a whole number, is a wrong option"
    with scenarios {
  arguments = each(
    "--set 4 --seed 1 --start 8",
    "--seed 1 --start few",
    "--start 15",
    "--set 1 --start 2",
    "--set 18 --start 96",
    "--start -1",
    "--start 1.5",
    "--start=",
    "--start",
    "--start 9223372036854775807",
    "--start 99999999999999999999",
    "--set 2 --frame --grade medium --start 4",  // The search would give up on this one.
  )
  with_tool(() => {
    result = run_command("-o a.svg {arguments}")
    expect result.exit_code == 2 and result.stdout == "" and read_file("a.svg") is none
    expect result.stderr.contains("--start")
  })
}

test "--start 0 prints and saves the same as leaving it out" with scenarios {
  arguments = "--set 4 --seed 1 --grade {each(Grade.all)} {each("", "--hints")} -o a.svg"
  with_tool(() => {
    without = run_command(arguments)
    svg = read_file("a.svg") else panic("it was saved")
    expect run_command("{arguments} --start 0") == without and read_file("a.svg") == svg
  })
}

test "--start 0 leaves every hint" with scenarios {
  expect_printout("--set 3 --grade medium --seed 1 --start 0 --hints", "hints_medium.txt")
}

test "hints begin after the start, and --explain still begins from the bare numbers"
    with scenarios {
  expect_printout(
    "--set 3 --grade medium --seed 2 --start 2 --hints --explain",
    "start_hints_and_explain.txt",
  )
}

test "the hint pages leave out the drawn-in dominoes too" with scenarios {
  with_tool(() => {
    [only] = saved_pages("--set 1 --seed 2 --start 1 --hints --pages hints")
      else panic("two hints fit a page")
    expect texts(only.content).filter(text => not text.is_centered).map(text => text.content)
      == ["1. Find the 1-1. A1 has one partner left.", "2. Find the 0-1. C1 has one partner left."]
  })
}

test "the saved sheet outlines the listed dominoes, on the same paper as without" with scenarios {
  arguments = "--set 3 --seed 1 {each("", "--hints", "--paper a4")}"
  with_tool(() => {
    bare = saved_pages("{arguments} --pages puzzle")
    started = saved_pages("{arguments} --pages puzzle --start 2")
    expect started.map(part => (part.width, part.height)) == [(bare[0].width, bare[0].height)]

    // The 1-1 is at D1 and E1, and the 2-2 at B1 and B2. The first outline is the board's edge.
    board = group(started[0].content, "puzzle")
    (_, some(inside)) = board.cut_text("</rect>") else panic("the board has an edge")
    expect read_borders(inside) == [((0, 1), (1, 1)), ((0, 3), (0, 4))]
  })
}

test "with a start, an easy sheet's tip names the next domino" with scenarios {
  with_tool(() => {
    front = saved_pages("--set 1 --seed 2 --start 1")[0].content
    expect front.contains(">Look for the 1-1 next.<") and not front.contains("Start with")
  })
}

test "double-nine's frame still fits letter paper, with a start and hints" with scenarios {
  expect_printout(
    "--set 9 --frame --seed 5 --start 3 --hints -o nine.svg",
    "start_double_nine_frame.txt",
  )
}
