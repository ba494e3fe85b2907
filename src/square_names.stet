// The names that hints give to squares, from A1 at the top left.
import ./shapes { Coordinate, Square }

// There's no I or O, since they look like digits.
const letters = "ABCDEFGHJKLMNPQRSTUVWXYZ"

// After Z come AA, AB and so on. Two letters are enough for the widest board.
pub fn column_name(column: Coordinate) -> Text {
  last = Char(letters[column % letters.size])
  if column < letters.size { return "{last}" }
  "{Char(letters[column / letters.size - 1])}{last}"
}

pub fn row_name(row: Coordinate) -> Text { "{row + 1}" }

pub fn square_name(square: Square) -> Text { column_name(square.column) + row_name(square.row) }

test column_name {
  0   => "A"
  7   => "H"
  8   => "J"
  13  => "P"
  23  => "Z"
  24  => "AA"
  32  => "AJ"
  48  => "BA"
  216 => "JA"
  379 => "QV"
}

expect square_name(Square { row: 0, column: 0 }) == "A1"
expect square_name(Square { row: 9, column: 25 }) == "AB10"

test "no two columns share a name, and none has an I or an O" {
  names = List.filled_by(380, column => column_name(column))
  expect Set.of(names).size == 380
  expect not names.any(name => name.contains("I") or name.contains("O"))
}
