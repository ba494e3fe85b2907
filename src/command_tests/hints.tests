// What --hints prints and saves. Hints after a start are in start.tests.
import server/scenarios { run_command }
import ../grade { Grade }
import ../main { with_tool }
import ../svg_reader { Page, PlacedText, bands, texts }
import ./helpers { expect_printout, saved_pages }

fn look_of(part: Page) -> (Int, Int, List<PlacedText>) {
  (part.width, part.height, texts(part.content))
}

test "--hints adds a hint for each domino to the numbers" with scenarios {
  expect_printout("--set 3 --grade medium --seed 1 --hints", "hints_medium.txt")
}

test "the hints come before --explain, and each gives just its own rule-outs" with scenarios {
  expect_printout(
    "--set 3 --grade medium --seed 24 --hints --explain -o sheet.svg",
    "hints_and_explain.txt",
  )
}

test "--hints changes neither the puzzle nor --explain, and without it there are no labels" (
  grade: Grade,
  seed: u32,
) with scenarios {
  set_time_limit(120s)
  with_tool(() => {
    arguments = "--set 4 --grade {grade} --seed {seed} --explain"
    (before, some(rest)) =
      run_command("{arguments} --hints").stdout.cut_text("Hints\n") else panic("it prints hints")
    expect run_command(arguments).stdout == before + (rest.cut_text("\n\n").1 else "")
    expect saved_pages(arguments).map(part => bands(part.content).size) == [0, 0]
  })
}

test "a hint repeats a rule-out that an earlier hint gave" with scenarios {
  // See hints 2 and 4.
  expect_printout("--set 3 --grade hard --seed 24 --hints", "hints_repeated_rule_out.txt")
}

test "a hint doesn't blame a forced domino that plays no part" with scenarios {
  // Compare hint 9 with the first rule-out of hint 4.
  expect_printout("--set 4 --grade hard --seed 219 --hints", "hints_no_idle_domino.txt")
}

test "a hint whose domino has one place left says just that" with scenarios {
  // See hint 5.
  expect_printout("--grade hard --seed 5 --hints", "hints_one_place_left.txt")
}

test "a hint names the square that has one partner left, though --explain names the other"
    with scenarios {
  // See hint 5, where --explain names B2.
  expect_printout("--set 4 --grade medium --seed 133 --start 1 --hints", "hints_other_square.txt")
}

test "hints drop both needless rule-outs and a needless forced domino" with scenarios {
  // See hints 13 and 15.
  expect_printout("--set 5 --grade hard --seed 904 --hints", "hints_trimmed_both_ways.txt")
}

test "after column Z come AA, AB and so on" with scenarios {
  expect_printout("--size 28x2 --seed 3 --hints", "hints_past_column_z.txt")
}

test "a hole's rows and columns count in a square's name, and there's no column I" with scenarios {
  expect_printout("--frame --seed 7 --hints --pages puzzle -o frame.svg", "hints_frame.txt")
}

test "double-nine's hints have two-digit rows, and its sheet fits letter paper" with scenarios {
  expect_printout("--set 9 --seed 7 --hints -o nine.svg", "hints_double_nine.txt")
}

test "--pages hints still prints the numbers and the hints" with scenarios {
  expect_printout(
    "--grade medium --seed 92 --hints --pages hints --paper a4 -o hints.svg",
    "hints_pages_alone.txt",
  )
}

test "the hint pages lie between the puzzle and the key, and each kind can be saved alone"
    with scenarios {
  set_time_limit(120s)
  board = each("--grade medium", "--paper a4", "--size 28x2")
  with_tool(() => {
    [front, hint_pages, back, both] = ["puzzle", "hints", "key", "both"].map(pages => {
      saved_pages("{board} --seed 92 --hints --pages {pages}").map(part => look_of(part))
    }) else panic("there are four")

    expect front.map(look => look.2[0].content) == ["Find the Hidden Dominoes"]
    expect not hint_pages.is_empty() and hint_pages.all(look => look.2[0].content == "Hints")
    expect back.map(look => look.2[0].content) == ["Answer Key"]
    expect both == front + hint_pages + back
    expect [front[0], back[0]].all(look => look.2.any(text => text.content == "H"))
  })
}
