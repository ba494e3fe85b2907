// These tests run the real main on a simulated machine. So do those in command_tests/, which has a
// file for each larger subject: boards, grades, hints, the start, saving and captions.
import server/scenarios { CommandResult, run_command }

pub fn with_tool(scene: fn()) { scenarios.run(main, autostart: false, scene) }

test "a wrong option is explained" with scenarios {
  (arguments, message) = each(
    ("--set 19", "must be from 1 to 18"),
    ("--set 0", "must be from 1 to 18"),
    ("--size big", "such as 8x7"),
    ("--hole 2x2", "--hole needs --size"),
    ("--frame --size 9x9", "needs --hole"),
    ("--seed 1 --pages hints -o hints.svg", "--pages hints needs --hints"),
    ("--pages hints", "--pages hints needs --hints"),
  )
  with_tool(() => {
    result = run_command(arguments)
    expect result.exit_code == 2 and result.stdout == ""
    expect result.stderr.contains(message)
  })
}

test "--explain adds the key and the steps to the numbers" with scenarios {
  with_tool(() => {
    puzzle = """
      Puzzle 1: easy, double-two set, 4x4 frame (2x2 hole)

      0  1  1  1
      2        2
      2        0
      2  0  1  0

      """
    explanation = """

      +---+---+---+---+
      | 0 | 1   1 | 1 |
      +   +---+---+   +
      | 2 |       | 2 |
      +---+       +---+
      | 2 |       | 0 |
      +   +---+---+   +
      | 2 | 0   1 | 0 |
      +---+---+---+---+

      1. The 0-0 fits in only one place: rows 3 and 4, column 4.
      2. The square at row 2, column 4 has one partner left: draw the 1-2 at rows 1 and 2, column 4.
      3. The square at row 1, column 3 has one partner left: draw the 1-1 at row 1, columns 2 and 3.
      4. The square at row 1, column 1 has one partner left: draw the 0-2 at rows 1 and 2, column 1.
      5. The square at row 3, column 1 has one partner left: draw the 2-2 at rows 3 and 4, column 1.
      6. The square at row 4, column 2 has one partner left: draw the 0-1 at row 4, columns 2 and 3.

      """
    expect run_command("--set 2 --frame --seed 1") == CommandResult { stdout: puzzle }
    expect run_command("--set 2 --frame --seed 1 --explain")
      == CommandResult { stdout: puzzle + explanation }
  })
}
