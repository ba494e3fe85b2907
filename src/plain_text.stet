// A puzzle as text, for the terminal.
import ./hints { Hint }
import ./puzzle { Puzzle }
import ./shapes { Coordinate, Extent, Place, Shape, Square }
import ./tiles { set_name }
import ./wording { describe_drawn_in, describe_hint, describe_step }

pub fn heading(puzzle: Puzzle, shape: Shape, seed: Int) -> Text {
  made_as = if puzzle.lowered_from() is some(grade) { " (made as {grade})" } else { "" }
  "Puzzle {seed}: {puzzle.grade}{made_as}, {set_name(puzzle.grid.set)} set, {shape}\n"
}

// The numbers alone, in rows and columns.
pub fn numbers(puzzle: Puzzle, outer: Extent) -> Text {
  width = "{puzzle.grid.set}".size
  var text = ""
  for row in 0..outer.rows {
    cells = List.filled_by(outer.columns, column => {
      label(puzzle, Square { row, column }).pad_start(width)
    })

    text.add("{cells.join("  ")}\n")
  }

  text
}

// The numbers with their borders restored.
pub fn key(puzzle: Puzzle, outer: Extent) -> Text {
  width = "{puzzle.grid.set}".size
  var text = ""
  for row in 0..=outer.rows {
    var borders = "", cells = ""
    for column in 0..=outer.columns {
      here = domino_at(puzzle, row, column)
      above = domino_at(puzzle, row - 1, column)
      left = domino_at(puzzle, row, column - 1)
      is_corner = [above, left, domino_at(puzzle, row - 1, column - 1)].any(other => other != here)

      borders.add(if is_corner { "+" } else { " " })
      borders.add((if here != above { "-" } else { " " }).repeat(width + 2))
      cells.add(if here != left { "|" } else { " " })
      number = if here is none { "" } else { label(puzzle, Square { row, column }) }
      cells.add(" {number.pad_start(width)} ")
    }

    text.add("{borders.trim_end()}\n")
    if row < outer.rows { text.add("{cells.trim_end()}\n") }
  }

  text
}

// The reasoning, with a numbered line for each step.
pub fn steps(puzzle: Puzzle) -> Text {
  var text = ""
  for at, step in puzzle.steps { text.add("{at + 1}. {describe_step(puzzle.grid, step)}\n") }
  text
}

// The dominoes that are drawn in, under a heading.
pub fn drawn_in_list(puzzle: Puzzle) -> Text {
  var text = "Drawn in\n"
  for place in puzzle.drawn_in { text.add("{describe_drawn_in(puzzle.grid, place)}\n") }
  text
}

// The hints, numbered, under a heading.
pub fn hint_list(puzzle: Puzzle, hints: [Hint]) -> Text {
  var text = "Hints\n"
  for at, hint in hints {
    lines = describe_hint(puzzle.grid, hint).join("\n   ")
    text.add("{at + 1}. {lines}\n")
  }

  text
}

// Returns the key's domino at a position, or none if that's in the hole or beyond the edge.
fn domino_at(puzzle: Puzzle, row: Int, column: Int) -> Place? {
  square = Square { row: try Coordinate.of(row), column: try Coordinate.of(column) }
  puzzle.key.first_where(place => place.covers(square))
}

fn label(puzzle: Puzzle, square: Square) -> Text {
  pips = puzzle.grid.numbers.get(square) else return ""
  "{pips}"
}
