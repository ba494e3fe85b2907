// Helpers for writing grids and layouts in tests.
import ./grid { Grid }
import ./shapes { Place, Square }
import ./tiles { DominoSet, Pips }

// Reads rows of digits, with a slash between rows and a dot for a square in the hole.
pub fn grid_of(set: DominoSet, picture: Str) -> Grid {
  var numbers = Map<Square, Pips>()
  for row, line in picture.split('/').list() {
    for column, digit in line.bytes {
      if digit.to_digit(10) is some(pips) { numbers[Square { row, column }] = Int(pips) }
    }
  }

  Grid { set, numbers }
}

pub fn across(row: Int, column: Int) -> Place {
  Place { first: Square { row, column }, second: Square { row, column: column + 1 } }
}

pub fn down(row: Int, column: Int) -> Place {
  Place { first: Square { row, column }, second: Square { row: row + 1, column } }
}
