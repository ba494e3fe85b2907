// Helpers for writing grids, layouts and puzzles in tests.
import ./board { Board, standard_frame, standard_rectangle }
import ./grade { Grade }
import ./grid { Grid }
import ./head_start { with_start }
import ./maker
import ./model { Numbers, Spot }
import ./puzzle { Puzzle }
import ./shapes { Extent, Place, Shape, Square }
import ./tiles { DominoSet, Pips }

// These sets are quick to solve, and both of their usual boards have puzzles of every grade.
pub type SmallSet = Int where 4 <= it <= 6

// Reads rows of digits, with a slash between rows and a dot for a square in the hole.
pub fn grid_of(set: DominoSet, picture: Str) -> Grid {
  var numbers = Map<Square, Pips>()
  for row, line in picture.split('/').list() {
    for column, digit in line.bytes {
      if digit.to_digit(10) is some(pips) { numbers[Square { row, column }] = Int(pips) }
    }
  }

  Grid { set, numbers }
}

pub fn across(row: Int, column: Int) -> Place {
  Place { first: Square { row, column }, second: Square { row, column: column + 1 } }
}

pub fn down(row: Int, column: Int) -> Place {
  Place { first: Square { row, column }, second: Square { row: row + 1, column } }
}

pub fn rectangle(columns: Int, rows: Int) -> Shape { Shape { outer: Extent { columns, rows } } }

pub fn frame(columns: Int, rows: Int, hole_columns: Int, hole_rows: Int) -> Shape {
  Shape { ..rectangle(columns, rows), hole: Extent { columns: hole_columns, rows: hole_rows } }
}

pub fn usual_shape(set: DominoSet, is_frame: Bool) -> Shape {
  if not is_frame or set == 1 { return standard_rectangle(set) }
  standard_frame(set) else panic("only double-one has no frame")
}

pub fn puzzle_for(set: DominoSet, shape: Shape, grade: Grade, seed: Int) -> Puzzle {
  maker.make(Board(set, shape), grade, seed) else panic("no puzzle was found")
}

pub fn started(bare: Puzzle, shape: Shape, start: Size) -> Puzzle {
  with_start(Board(bare.grid.set, shape), bare, start)
}

// A puzzle's numbers, in the model's terms.
pub fn numbers_of(made: Puzzle, shape: Shape) -> Numbers {
  List.filled_by(shape.outer.rows, row => {
    List.filled_by(shape.outer.columns, column => made.grid.numbers.get(Square { row, column }))
  })
}

// A puzzle's key, in the model's terms.
pub fn key_of(made: Puzzle) -> List<Spot> { made.key.map(place => spot_of(place)).sorted() }

pub fn spot_of(place: Place) -> Spot { (position(place.first), position(place.second)) }

fn position(square: Square) -> (Int, Int) { (square.row, square.column) }
