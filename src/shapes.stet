// The geometry of a board: its squares, and the places where a domino could lie.

// The largest set has 380 halves, so no board that it fills has a longer side.
const max_side = 380

pub type Side = Int where 1 <= it <= max_side

// Rows and columns count from 0, at the top left.
pub type Coordinate = Int where 0 <= it < max_side
pub data Square { row: Coordinate, column: Coordinate }

// Two squares that share an edge. The second is to the right of the first, or below it.
pub data Place { first: Square, second: Square } where are_neighbors(first, second)

fn are_neighbors(first: Square, second: Square) -> Bool {
  (second.row == first.row and second.column == first.column + 1)
    or (second.column == first.column and second.row == first.row + 1)
}

pub fn Place.covers(self, square: Square) -> Bool { square == @first or square == @second }

// Lists every place whose two squares are both among these.
pub fn places_among(squares: [Square]) -> List<Place> {
  claim every place: Place {
    result.has(place) == (squares.has(place.first) and squares.has(place.second))
  }

  squares.flat_map(first => {
    squares.filter(second => are_neighbors(first, second)).map(second => Place { first, second })
  })
}

// Whether these dominoes stay on the squares, and cover each of them exactly once.
pub fn is_tiling(squares: [Square], layout: [Place]) -> Bool {
  layout.all(place => squares.has(place.first) and squares.has(place.second))
    and squares.all(square => layout.count(place => place.covers(square)) == 1)
}

// It's written as columns by rows, such as 8x7.
pub data Extent { columns: Side, rows: Side }

pub Extent is Shown {
  fn text(self) -> Text { "{@columns}x{@rows}" }
}

pub Extent is FromText {
  misfit = "must be columns by rows, such as 8x7, each from 1 to 380"

  fn read(text: Str) -> Extent? {
    (columns, rows) = text.cut('x')
    Extent { columns: try parse_side(columns), rows: try parse_side(try rows) }
  }
}

fn parse_side(text: Str) -> Side? { Side.of(try text.to_int()) }

// A rectangle, or a frame if it has a hole. The hole is as near the middle as it can be.
pub data Shape { outer: Extent, hole: Extent? = none }

pub Shape is Shown {
  fn text(self) -> Text {
    hole = @hole else return "{@outer} rectangle"
    "{@outer} frame ({hole} hole)"
  }
}

// Whether there are squares on all four sides of the hole.
pub fn Shape.surrounds_hole(self) -> Bool {
  hole = @hole else return true
  hole.columns + 2 <= @outer.columns and hole.rows + 2 <= @outer.rows
}

// The frame is equally thick before and after the hole, or else it's one square thicker after it.
pub spec fn is_centered(before: Int, hole: Int, outer: Int) -> Bool {
  after = outer - before - hole
  after == before or after == before + 1
}

// Returns the top left square of a hole that this shape surrounds.
pub fn Shape.hole_corner(self, hole: Extent) -> Square {
  require hole.columns <= @outer.columns and hole.rows <= @outer.rows
  claim is_centered(result.row, hole.rows, @outer.rows)
  claim is_centered(result.column, hole.columns, @outer.columns)

  Square { row: (@outer.rows - hole.rows) / 2, column: (@outer.columns - hole.columns) / 2 }
}

fn Shape.is_in_hole(self, square: Square) -> Bool {
  hole = @hole else return false
  Square { row: top, column: left } = @hole_corner(hole)
  left <= square.column < left + hole.columns and top <= square.row < top + hole.rows
}

// A shape's squares are those inside its outer edge, apart from the ones that its hole takes.
pub spec fn Shape.includes(self, square: Square) -> Bool {
  is_inside = square.row < @outer.rows and square.column < @outer.columns
  hole = @hole else return is_inside
  is_inside
    and not (is_in_middle(square.row, hole.rows, @outer.rows)
      and is_in_middle(square.column, hole.columns, @outer.columns))
}

// Whether a row or a column is among the `hole` that are nearest the middle. A tie goes to the one
// that comes first.
pub spec fn is_in_middle(at: Int, hole: Int, outer: Int) -> Bool {
  -hole <= 2 * at + 1 - outer < hole
}

// Lists the squares in reading order.
pub fn Shape.squares(self) -> List<Square> {
  require @surrounds_hole()
  claim every square: Square { result.has(square) == @includes(square) }

  var squares = List<Square>()
  for row in 0..@outer.rows {
    for column in 0..@outer.columns {
      invariant every other: Square {
        squares.has(other)
          == (@includes(other)
            and (other.row < row or (other.row == row and other.column < column)))
      }

      square = Square { row, column }
      if not @is_in_hole(square) { squares.push(square) }
    }
  }

  squares
}

expect Extent.read("8x7") == Extent { columns: 8, rows: 7 }
expect ["8", "8x", "x7", "0x7", "8x381", "8x7x2", "-8x7"].all(text => Extent.read(text) is none)

test "a tiling has no gap, overlap or overhang" {
  squares = Shape { outer: Extent { columns: 2, rows: 2 } }.squares()
  [top, left, right, bottom] = places_among(squares) else panic("a 2x2 board has four places")
  expect is_tiling(squares, [top, bottom]) and is_tiling(squares, [left, right])
  expect not is_tiling(squares, [top])
  expect not is_tiling(squares, [top, bottom, left])
  expect not is_tiling(squares, [top, bottom, top])
  expect not is_tiling(squares[..3], [top, bottom])
}
