// What the tests of the whole command share.
import server/scenarios { CommandResult, read_file, run_command }
import ../main { with_tool }
import ../model { read_square }
import ../svg_reader { Page, between, pages_of }

const printouts = embed "printouts/"

// The command succeeds, and prints just what this file in printouts/ holds.
pub fn expect_printout(arguments: Str, file: Str) {
  (_, bytes) = printouts.first_where(((name, _)) => name == file) else panic("the file is there")
  stdout = bytes.utf8() else panic("it's text")
  with_tool(() => { expect run_command(arguments) == CommandResult { stdout } })
}

// Runs the command, and reads back the sheet that it saves.
pub fn saved_pages(arguments: Str) -> List<Page> {
  expect run_command("{arguments} -o a.svg").exit_code == 0
  pages_of(read_file("a.svg") else panic("it was saved"))
}

// Grades a printed rectangle with the plain model, from its numbers and any drawn-in dominoes.
pub fn grade_of_printed(stdout: Str, set: Int) -> Text {
  rows = stdout.split_text("\n\n").get(1) else panic("the numbers follow the heading")
  numbers = rows.lines().map(row => row.words().map(word => word.to_int()))
  listed = (stdout.cut_text("Drawn in\n").1 else "").cut_text("\n\n").0
  drawn_in = listed.lines().map(line => {
    (read_square(between(line, " at ", " ")), read_square(between(line, " and ", ".")))
  })

  model.grade(numbers, set, drawn_in)
}
