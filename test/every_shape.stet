// Offers each set every rectangle and frame that has its area. That's too many for a plain test.
//
// A domino covers a dark square and a light one, so a shape with more of either has no tiling. Any
// other has to be accepted, and a Board is proved to come with a tiling.
import /src/board { Board }
import /src/shapes { Extent, Shape }
import /src/tiles { DominoSet }

// This was counted separately, so that a slip in the loops below can't skip shapes unnoticed.
const shape_count = 22_860

fn shapes_with_area(area: Int) -> List<Shape> {
  var found = List<Shape>()
  for columns in 1..=area {
    for rows in 1..=area {
      outer = Extent { columns, rows }
      spare = columns * rows - area
      if spare == 0 { found.push(Shape { outer }) }

      for hole_rows in 1..=rows - 2 {
        hole_columns = spare / hole_rows
        if spare % hole_rows == 0 and 1 <= hole_columns <= columns - 2 {
          found.push(Shape { outer, hole: Extent { columns: hole_columns, rows: hole_rows } })
        }
      }
    }
  }

  found
}

fn is_accepted(set: DominoSet, shape: Shape) -> Bool {
  _ = Board(set, shape) catch _ { return false }
  true
}

fn main() -> u8 {
  var tried = 0
  for set in 1..=18 {
    area = (set + 1) * (set + 2)
    for shape in shapes_with_area(area) {
      dark = shape.squares().count(square => (square.row + square.column) % 2 == 0)
      if is_accepted(set, shape) != (2 * dark == area) {
        Console.print("set {set} got the wrong answer for the {shape}, with {dark} dark squares")
        return 1
      }

      tried += 1
    }
  }

  Console.print("tried {tried} shapes")
  if tried == shape_count { 0 } else { 1 }
}
