// Draws the board, with any labels. The key has the same size and position as the puzzle, to make
// them easy to compare.
import markup
import ./grid { Grid }
import ./header
import ./page { Plan, column_band, label_height, label_width, min_font, row_band }
import ./shapes { Extent, Place, Shape, Square }
import ./square_names { column_name, row_name }
import ./svg { Rectangle }

pub fn unsolved(grid: Grid, drawn_in: [Place], shape: Shape, plan: Plan) -> Html {
  area = board_area(plan, shape.outer)
  board = svg.group_with_id("puzzle", [
    edges(area, shape),
    Html.join(drawn_in.map(place => border(area, place))),
    corner_dots(area, grid, drawn_in),
    numbers(area, grid, plan),
  ])
  Html.join([square_labels(plan, shape.outer), board])
}

pub fn solved(grid: Grid, key: [Place], outer: Extent, plan: Plan) -> Html {
  area = board_area(plan, outer)
  borders = key.map(place => border(area, place))
  board = svg.group_with_id("key", borders + [numbers(area, grid, plan)])
  Html.join([square_labels(plan, outer), board])
}

// How far down the page the board ends.
pub fn bottom(outer: Extent, plan: Plan) -> Int { board_area(plan, outer).y(outer.rows) }

// Where the board's squares are on the page.
type Area { left: Int, top: Int, square: Int }

fn board_area(plan: Plan, outer: Extent) -> Area {
  left = (plan.width + label_width(plan.has_labels) - outer.columns * plan.square) / 2
  Area { left, top: header.puzzle_top + label_height(plan.has_labels), square: plan.square }
}

fn Area.x(self, column: Int) -> Int { @left + column * @square }
fn Area.y(self, row: Int) -> Int { @top + row * @square }

fn Area.outline(self, corner: Square, extent: Extent, fill: Str) -> Html {
  (width, height) = (extent.columns * @square, extent.rows * @square)
  edge = Rectangle { x: @x(corner.column), y: @y(corner.row), width, height }
  edge.outlined(radius: 6, fill, thickness: "3")
}

// Labels are in plain type on gray bands, so that they aren't taken for the board's bold numbers.
fn square_labels(plan: Plan, outer: Extent) -> Html {
  if not plan.has_labels { return "" }

  area = board_area(plan, outer)
  left = area.left - label_width(plan.has_labels)
  above = Rectangle {
    x: area.left,
    y: header.puzzle_top,
    width: outer.columns * area.square,
    height: column_band,
  }

  beside = Rectangle { x: left, y: area.top, width: row_band, height: outer.rows * area.square }
  var parts = [above, beside].map(band => band.shaded("#d8d8d8"))
  for column in 0..outer.columns {
    baseline = svg.centered_baseline(header.puzzle_top, column_band, min_font)
    parts.push(svg.text(area.x(column) + area.square / 2, baseline, column_name(column)))
  }

  for row in 0..outer.rows {
    baseline = svg.centered_baseline(area.y(row), area.square, min_font)
    parts.push(svg.text(left + row_band / 2, baseline, row_name(row)))
  }

  svg.group_with_class("labels", parts)
}

fn edges(area: Area, shape: Shape) -> Html {
  outside = area.outline(Square { row: 0, column: 0 }, shape.outer, "none")
  hole = shape.hole else return outside
  Html.join([outside, area.outline(shape.hole_corner(hole), hole, "#e4e4e4")])
}

// A dot wherever four squares meet gives the pencil something to aim for, unless an outline is
// already there.
fn corner_dots(area: Area, grid: Grid, drawn_in: [Place]) -> Html {
  var dots = List<Html>()
  for Square { row, column }, _ in grid.numbers {
    if row == 0 or column == 0 { continue }
    if drawn_in.any(place => is_on_outline(place, row, column)) { continue }
    others = [(row - 1, column - 1), (row - 1, column), (row, column - 1)]
    if others.all(((r, c)) => grid.numbers.has(Square { row: r, column: c })) {
      dots.push(svg.dot(area.x(column), area.y(row)))
    }
  }

  Html.join(dots)
}

// Whether a square's top left corner is one of the six along a domino's outline.
fn is_on_outline(place: Place, row: Int, column: Int) -> Bool {
  place.first.row <= row <= place.second.row + 1
    and place.first.column <= column <= place.second.column + 1
}

fn numbers(area: Area, grid: Grid, plan: Plan) -> Html {
  Html.join(grid.numbers.map((square, pips) => {
    svg.number(area.x(square.column), area.y(square.row), area.square, plan.board_font, pips)
  }))
}

fn border(area: Area, place: Place) -> Html {
  inset = max(area.square / 16, 2)
  x = area.x(place.first.column) + inset
  y = area.y(place.first.row) + inset
  width = area.x(place.second.column + 1) - inset - x
  height = area.y(place.second.row + 1) - inset - y
  Rectangle { x, y, width, height }.outlined(radius: area.square / 5, "#f0f0f0", thickness: "2.5")
}
