// Saving a sheet, with --out, --pages and --paper.
import server/scenarios { CommandResult, read_file, run_command, write_file }
import ../main { with_tool }
import ../svg_reader { between, expect_readable, group, pages_of, texts }
import ./helpers { expect_printout }

test "--out saves the sheet, and says what paper it's for" with scenarios {
  with_tool(() => {
    numbers = run_command("--seed 5").stdout
    expect run_command("--seed 5 --out a.svg")
      == CommandResult { stdout: "{numbers}\nSaved a.svg, for 8.5 x 11 inch paper.\n" }
    expect read_file("a.svg") is some(svg)
      and svg.contains("puzzle 5")
      and svg.contains("Answer Key")

    expect run_command("--paper a4 --pages puzzle -o b.svg").stdout
      .ends_with("210 x 297 mm paper.\n")
    expect read_file("b.svg") is some(alone) and not alone.contains("Answer Key")
  })
}

test "the saved sheet has the printed numbers, and fits the paper that's named" with scenarios {
  (arguments, width, height, paper) = each(
    ("--set 4 --grade hard --size 10x3", 612, 792, "8.5 x 11 inch"),
    ("--set 5 --grade medium --size 8x6 --hole 3x2 --paper a4", 595, 842, "210 x 297 mm"),
    ("--set 12", 792, 1224, "11 x 17 inch"),
    ("--set 12 --paper a4", 842, 1190, "297 x 420 mm"),
  )
  with_tool(() => {
    [_, numbers, saved] = run_command("{arguments} --seed 2 -o a.svg").stdout
        .split_text("\n\n")
        .map(part => Text(part))
      else panic("it prints a heading, the numbers and what it saved")
    expect saved == "Saved a.svg, for {paper} paper.\n"

    svg = read_file("a.svg") else panic("it was saved")
    expect texts(group(svg, "puzzle")).map(text => text.content)
      == numbers.words().map(word => Text(word))
    expect pages_of(svg).map(part => (part.top, part.width, part.height))
      == [(0, width, height), (height, width, height)]
    for part in pages_of(svg) { expect_readable(part) }
  })
}

test "a sheet for 11 x 17 paper asks the browser for that paper" with scenarios {
  with_tool(() => {
    expect run_command("--set 12 --seed 1 -o a.svg").stdout.ends_with("11 x 17 inch paper.\n")
    svg = read_file("a.svg") else panic("it was saved")
    expect between(svg, "<style>", "</style>") == "@page \{ size: 792pt 1224pt; margin: 0 }"
  })
}

test "double-ten needs A3 paper, even for its key alone" with scenarios {
  expect_printout(
    "--set 10 --seed 1 --paper a4 --pages key -o key.svg",
    "saving_double_ten_key.txt",
  )
}

test "--pages and --paper change nothing else, and --out replaces a file" with scenarios {
  with_tool(() => {
    plain = run_command("--seed 5")
    expect run_command("--seed 5 --pages key --paper a4") == plain

    write_file("a.svg", "an old sheet\n".repeat(10_000))
    for name in ["a.svg", "b.svg"] {
      expect run_command("--seed 5 --pages key --paper a4 -o {name}").stdout
        .starts_with(plain.stdout)
    }

    expect read_file("a.svg") is some(svg)
      and svg.contains("Answer Key")
      and not svg.contains("Cross off")
    expect read_file("a.svg") == read_file("b.svg")
  })
}

test "a refused board saves nothing, and a sheet that can't be saved is reported" with scenarios {
  with_tool(() => {
    expect run_command("--size 8x8 --out a.svg").exit_code == 2
    expect run_command("--set 9 --size 15x9 --hole 5x5 --seed 1 -o a.svg").exit_code == 2
    expect read_file("a.svg") is none

    result = run_command("--out missing/a.svg")
    expect result.exit_code == 3 and result.stdout == ""
    expect result.stderr.contains("no such file or folder")
    expect result.stderr.contains("missing") and read_file("missing/a.svg") is none
  })
}
