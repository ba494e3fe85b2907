// The grade that's printed, one that can't be found, and one that a start lowers.
import server/scenarios { run_command }
import ../grade { Grade }
import ../main { with_tool }
import ../model
import ../samples { SmallSet }
import ../svg_reader { between }
import ./helpers { expect_printout, grade_of_printed, saved_pages }

// A board that's one square thick has no medium or hard puzzle, and every set has one.
fn thin_board(set: Int, is_frame: Bool) -> Text {
  area = (set + 1) * (set + 2)
  if is_frame and set > 1 { return "--size {area / 2 - 1}x3 --hole {area / 2 - 3}x1" }
  "--size {area}x1"
}

test "the heading gives the grade" with scenarios {
  with_tool(() => {
    expect run_command("--seed 3").stdout.starts_with("Puzzle 3: easy, double-six set")
    expect run_command("--seed 3 --grade hard").stdout.starts_with("Puzzle 3: hard, double-six set")
  })
}

test "the medium tip gives both of the medium steps" with scenarios {
  with_tool(() => {
    expect saved_pages("--grade medium --seed 1")[0].content
      .contains(">Tip: leave each number a partner and each domino a place.<")
  })
}

test "a grade that can't be found prints no puzzle" with scenarios {
  with_tool(() => {
    result = run_command("--set 2 --frame --grade medium")
    expect result.exit_code == 1 and result.stdout == ""
    expect result.stderr.contains("found no medium puzzle for the 4x4 frame (2x2 hole)")
  })
}

test "a strip has no medium puzzle, and an easier grade is suggested" with scenarios {
  with_tool(() => {
    result = run_command("--set 4 --size 30x1 --grade medium --seed 1")
    expect result.exit_code == 1 and result.stdout == "" and result.stderr.contains("easier")
  })
}

test "a set that's too small for a grade is told of one that isn't" with scenarios {
  with_tool(() => {
    expect run_command("--set 3 --frame --grade medium").stderr
      .ends_with("Try an easier grade, or a usual board: --set 4 --frame --grade medium\n")
  })
}

test "when it gives up, each thing that it suggests makes a puzzle" with scenarios {
  set_time_limit(120s)
  set = each(1..=7)
  board = thin_board(set, is_frame: each(false, true))
  grade = each("medium", "hard")
  with_tool(() => {
    gave_up = run_command("--set {set} {board} --grade {grade} --seed 1")
    expect gave_up.exit_code == 1
    expect run_command("--set {set} {board} --grade easy --seed 1").exit_code == 0

    (_, after) = gave_up.stderr.trim_end().cut_text("Try an easier grade, or a usual board: ")
    expect after is some(suggested)
      and run_command("{suggested} --seed 1").stdout.starts_with("Puzzle 1: {grade}, ")
  })
}

test "a start that leaves a medium puzzle easy says so" with scenarios {
  expect_printout("--grade medium --seed 18 --start 3 -o sheet.svg", "grade_medium_to_easy.txt")
}

test "a start can leave a hard puzzle medium" with scenarios {
  expect_printout("--grade hard --seed 5 --start 3", "grade_hard_to_medium.txt")
}

test "three dominoes can take a hard double-four puzzle down to easy" with scenarios {
  with_tool(() => {
    printed = run_command("--set 4 --grade hard --seed 0 --start 3 --hints").stdout
    expect printed.starts_with("Puzzle 0: easy (made as hard), ")
      and not printed.contains("Rule out")
  })
}

test "a start that lowers the grade leaves --explain as it was" with scenarios {
  expect_printout("--grade hard --seed 5 --start 14 --explain", "grade_hard_to_easy.txt")
}

test "a hard puzzle that's left easy gets hints in another order than --explain's" with scenarios {
  expect_printout(
    "--set 4 --grade hard --seed 0 --start 3 --hints --explain",
    "grade_hard_to_easy_hints.txt",
  )
}

test "a hard puzzle that's left medium gets medium hints" with scenarios {
  expect_printout("--grade hard --seed 5 --start 3 --hints", "grade_hard_to_medium_hints.txt")
}

test "where a start lowers the grade, the sheet and the hints are the lower grade's"
    with scenarios {
  with_tool(() => {
    arguments = "--grade medium --seed 18 --start 3"
    [front, back] = saved_pages(arguments) else panic("it has two pages")
    expect [front, back].all(part => part.content.contains(">Easy · double-six set · puzzle 18<"))
    expect back.content.contains(">At every turn, some domino has only one way to go.<")

    printed = run_command("{arguments} --hints").stdout
    expect not printed.contains("Rule out")
    expect front.content.contains(">Look for the {between(printed, "\n1. Find the ", ".")} next.<")
  })
}

test "with any start, all that's said of the grade is true of the sheet that's handed out" (
  set: SmallSet,
  asked: Grade,
  seed: u32,
  pick: u8,
) with scenarios {
  set_time_limit(120s)
  start = Int(pick) % (model.whole_set(set).size / 2 + 1)
  with_tool(() => {
    arguments = "--set {set} --grade {asked} --seed {seed} --start {start}"
    printed = run_command("{arguments} --hints").stdout
    grade = grade_of_printed(printed, set)
    made_as = if grade == asked.name { "" } else { " (made as {asked})" }
    expect printed.starts_with("Puzzle {seed}: {grade}{made_as}, ")

    (title, tip, reasoning, most_pictured) = match grade {
      "easy" if start == 0 => ("Easy", "Start with the ", "only one way to go", 0)
      "easy" => {
        first_hint = between(printed, "\n1. Find the ", ".")
        ("Easy", "Look for the {first_hint} next.", "only one way to go", 0)
      }
      "medium" => ("Medium", "Tip: leave each", "look one domino ahead", 1)
      else => ("Hard", "Tip: picture", "look two or three dominoes ahead", 3)
    }

    expect printed.lines().all(line => line.count("would") <= most_pictured)
    [front, back] = saved_pages(arguments) else panic("it has two pages")
    expect [front, back].all(part => part.content.contains(">{title} · double-"))
    expect front.content.contains(">{tip}") and back.content.contains(reasoning)
  })
}
