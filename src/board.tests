import ./samples { frame, rectangle }

test "each kind of bad shape is refused" {
  expect Board(6, rectangle(8, 8)) fails :wrong_area(6, 64)
  expect Board(6, rectangle(380, 380)) fails :wrong_area(6, 144_400)
  expect Board(6, frame(9, 8, 2, 8)) fails :hole_too_large
  expect Board(6, frame(8, 7, 20, 20)) fails :hole_too_large

  // It has 110 squares, as it should, but 56 would be dark on a checkerboard and 54 light.
  expect Board(9, frame(15, 9, 5, 5)) fails :no_tiling(2)
}

// A domino covers a dark square and a light one, so a shape with more of either has no tiling. Any
// other that's accepted comes with its tiling, so this shows that each answer is right.
test "a shape with the right area is refused only if its checkerboard colors are uneven" {
  set = each(1..=7)
  area = (set + 1) * (set + 2)
  for columns in 1..=area {
    if area % columns == 0 { expect can_tile(set, rectangle(columns, area / columns)) }

    for rows in 3..=area / 2 + 2 - columns {
      for hole_rows in 1..=rows - 2 {
        hole_columns = (columns * rows - area) / hole_rows
        if not 1 <= hole_columns <= columns - 2 { continue }
        if columns * rows - hole_columns * hole_rows != area { continue }

        shape = frame(columns, rows, hole_columns, hole_rows)
        dark = shape.squares().count(square => (square.row + square.column) % 2 == 0)
        expect can_tile(set, shape) == (2 * dark == area)
      }
    }
  }
}

test "every set has a rectangle, and all but the smallest have a frame" {
  set = each(1..=18)
  expect can_tile(set, standard_rectangle(set))
  expect (standard_frame(set) is some(shape) and can_tile(set, shape)) == (set > 1)
}

expect standard_rectangle(6) == rectangle(8, 7)
expect standard_frame(6) == frame(9, 9, 5, 5)

test "a hole that can't be centered lies up and to the left" {
  expect frame(5, 5, 2, 2)
      .squares()
      .filter(square => 1 <= square.row <= 3)
      .map(square => { (square.row, square.column) })
    == [(1, 0), (1, 3), (1, 4), (2, 0), (2, 3), (2, 4), (3, 0), (3, 1), (3, 2), (3, 3), (3, 4)]
}
