// A puzzle as text, for the terminal.
import ./puzzle { Puzzle }
import ./shapes { Extent, Square }

// The numbers alone, in rows and columns.
pub fn numbers(puzzle: Puzzle, outer: Extent) -> Text {
  width = "{puzzle.grid.set}".size
  var text = ""
  for row in 0..outer.rows {
    cells = List.filled_by(outer.columns, column => {
      label(puzzle, Square { row, column }).pad_start(width)
    })

    text.add("{cells.join("  ")}\n")
  }

  text
}

fn label(puzzle: Puzzle, square: Square) -> Text {
  pips = puzzle.grid.numbers.get(square) else return ""
  "{pips}"
}
