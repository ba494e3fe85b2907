// Making the same puzzle again, from its number or from a page's caption.
import server/scenarios { CommandResult, read_file, run_command }
import ../grade { Grade }
import ../main { with_tool }
import ../svg_reader { Page, between, pages_of, texts }
import ./helpers { saved_pages }

type SmallStart = Int where 0 <= it <= 7
type Layout = usual | usual_frame | other_rectangle | other_frame

// The options that someone would type who has just this page, and takes the default for the rest.
fn options_on(part: Page) -> Text {
  phrases = texts(part.content)[1..3]
    .flat_map(text => text.content.split_text(" · ").map(phrase => Text(phrase)))
  set_names = ["double-four", "double-five", "double-six"]
  var grade = phrases[0].lower_ascii(), options = ""
  for phrase in phrases[1..] {
    match phrase.words().list() {
      [name, "set"] => options += " --set {4 + (set_names.find(name) else panic("it's small"))}"
      ["puzzle", number] => options += " --seed {number}"
      [size, "rectangle"] => options += " --size {size}"
      [size, "frame", hole, "hole)"] => options += " --size {size} --hole {hole.trim_prefix("(")}"
      ["start", count] => options += " --start {count}"
      ["made", "as", asked] => grade = asked
      else => {}
    }
  }

  "--grade {grade}{options}"
}

test "the number that's printed makes the same puzzle again" with scenarios {
  with_tool(() => {
    first = run_command("--frame").stdout
    seed = first.trim_prefix("Puzzle ").cut(':').0
    expect run_command("--frame --seed {seed}") == CommandResult { stdout: first }
  })
}

test "the number on a sheet makes the same sheet again" with scenarios {
  with_tool(() => {
    expect run_command("{each("", "--seed 4294967295")} -o a.svg").exit_code == 0
    svg = read_file("a.svg") else panic("it was saved")
    expect run_command("--seed {between(svg, "· puzzle ", "<")} -o b.svg").exit_code == 0
    expect read_file("b.svg") == svg
  })
}

test "on every page, the caption's second line has the board, the start and the grade that was made"
    with scenarios {
  (arguments, second_line) = each(
    ("--seed 5", "8x7 rectangle"),
    ("--seed 5 --frame", "9x9 frame (5x5 hole)"),
    ("--seed 5 --start 1", "8x7 rectangle · start 1"),
    ("--grade medium --seed 18 --start 3", "8x7 rectangle · start 3 · made as medium"),
  )
  with_tool(() => {
    for part in saved_pages("{arguments} {each("", "--hints")}") {
      expect texts(part.content)[2].content == second_line
    }
  })
}

test "any one page says enough to make the same puzzle and start again" (
  layout: Layout,
  grade: Grade,
  seed: u32,
  start: SmallStart,
) with scenarios {
  set_time_limit(120s)
  board = match layout {
    :usual => "--set 4"
    :usual_frame => "--set 4 --frame"
    :other_rectangle => "--set 5 --size 6x7"
    :other_frame => "--size 10x8 --hole 6x4"
  }

  with_tool(() => {
    first = run_command("{board} --grade {grade} --seed {seed} --start {start} --hints -o a.svg")
    svg = read_file("a.svg") else panic("it was saved")
    for options in Set.of(pages_of(svg).map(part => options_on(part))) {
      expect run_command("{options} --hints -o a.svg") == first and read_file("a.svg") == svg
    }
  })
}
