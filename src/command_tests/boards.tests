// Choosing a set and a board, and what's refused.
import server/scenarios { CommandResult, read_file, run_command }
import ../main { with_tool }
import ../model
import ../shapes { Extent }
import ../svg_reader { group, read_borders, read_numbers }
import ./helpers { expect_printout }

fn refusal(message: Str) -> CommandResult {
  CommandResult { exit_code: 2, stderr: "dominoes: {message}\n" }
}

test "the options choose the board" with scenarios {
  with_tool(() => {
    expect run_command("").stdout.contains("8x7 rectangle")
    expect run_command("--set 4 --size 10x3").stdout.contains("10x3 rectangle")
    expect run_command("--frame").stdout.contains("9x9 frame (5x5 hole)")
    expect run_command("--size 10x8 --hole 6x4").stdout.contains("10x8 frame (6x4 hole)")
  })
}

test "a board that can't be tiled is refused, with the reason" with scenarios {
  with_tool(() => {
    expect run_command("--size 8x8") == refusal(
      "the 8x8 rectangle can't be tiled: it has 64 squares, and a double-six set covers 56"
    )
    expect run_command("--set 9 --size 15x9 --hole 5x5") == refusal(
      "the 15x9 frame (5x5 hole) can't be tiled: however the dominoes are laid, 2 squares stay bare"
    )
    expect run_command("--size 9x8 --hole 2x8") == refusal(
      "the 9x8 frame (2x8 hole) can't be tiled: its hole leaves no room for a frame on all four sides"
    )
    expect run_command("--set 1 --frame")
      == refusal("a double-one set is too small to make a frame")
  })
}

test "a frame with an off-center hole is saved with its one answer" with scenarios {
  with_tool(() => {
    expect run_command("--set 5 --size 8x6 --hole 3x2 --seed 2 -o a.svg").exit_code == 0
    svg = read_file("a.svg") else panic("it was saved")
    printed = read_numbers(group(svg, "puzzle"), Extent { columns: 8, rows: 6 })
    expect printed.map(row => row.map(number => if number is none { "." } else { "#" }).join(""))
      == ["########", "########", "##...###", "##...###", "########", "########"]
    expect model.all_answers(printed, 5) == [read_borders(group(svg, "key"))]
  })
}

test "an off-center hole is in the same place in the numbers and the key" with scenarios {
  expect_printout("--set 5 --size 8x6 --hole 3x2 --seed 4 --explain", "board_off_center_hole.txt")
}
