// Draws the large-print sheet as SVG: a page with the puzzle and its checklist, any pages of hints,
// and then the key.
import markup
import ./grid { Grid }
import ./header
import ./hint_layout { PlacedLine, place_lines, wrap_hint }
import ./hints { Hint }
import ./page {
  Plan, checklist_heading, column_band, label_height, label_width, line_height, margin, min_font,
  row_band, tile_gap,
}
import ./puzzle { Puzzle }
import ./shapes { Extent, Place, Shape, Square }
import ./sheet_words { Caption }
import ./square_names { column_name, row_name }
import ./svg { Rectangle }
import ./tiles { DominoSet, Tile, full_set }
import ./wording { describe_hint }

pub type Pages = both | puzzle | hints | key

pub fn draw(
  puzzle: Puzzle,
  shape: Shape,
  plan: Plan,
  seed: Int,
  pages: Pages,
  hints: [Hint],
) -> Text {
  caption = Caption(puzzle, shape, seed)
  var drawn = List<Html>()
  if pages is :both | :puzzle {
    drawn.push(
      puzzle_page(puzzle.grid, puzzle.drawn_in, shape, plan, caption, sheet_words.tip(puzzle))
    )
  }

  if pages is :both | :hints { drawn += hint_pages(puzzle.grid, hints, plan, caption) }
  if pages is :both | :key { drawn.push(key_page(puzzle, shape.outer, plan, caption)) }

  svg.document(caption.name, plan.width, plan.height, drawn)
}

// This is given the grid and not the puzzle, so it can't show a border that isn't drawn in.
fn puzzle_page(
  grid: Grid,
  drawn_in: [Place],
  shape: Shape,
  plan: Plan,
  caption: Caption,
  tip: Text,
) -> Html {
  heading =
    header.draw(plan.width, sheet_words.puzzle_title, caption, sheet_words.how_to_solve + [tip])
  area = board_area(plan, shape.outer)
  borders = drawn_in.map(place => border(area, place))
  dots = corner_dots(area, grid, drawn_in)
  board = svg.group_with_id("puzzle", [
    edges(area, shape),
    Html.join(borders),
    dots,
    numbers(area, grid, plan),
  ])
  found = drawn_in.map(place => grid.tile_on_board(place))
  list = checklist(grid.set, found, plan, area.y(shape.outer.rows))
  names = square_labels(plan, shape.outer)
  Html.join([heading, names, board, list])
}

fn hint_pages(grid: Grid, hints: [Hint], plan: Plan, caption: Caption) -> List<Html> {
  wrapped = List.filled_by(hints.size, at => {
    wrap_hint(at + 1, describe_hint(grid, hints[at]), plan.width)
  })

  placed = place_lines(wrapped, plan.height)
  last = placed.last() else return []
  count = last.page + 1

  var drawn = List<Html>()
  for at in 0..count {
    heading = header.draw(
      plan.width,
      sheet_words.hints_title,
      caption,
      sheet_words.hint_page_lines(at, count),
    )
    lines = placed.filter(line => line.page == at).map(line => hint_line(line))
    drawn.push(Html.join([heading, svg.group_with_class("hints", lines)]))
  }

  drawn
}

// Only the domino to find is bold. Its number hangs to the left, so the dominoes form a column.
fn hint_line(placed: PlacedLine) -> Html {
  line = placed.line
  baseline = placed.top + min_font
  number = line.number else return svg.text_from(line.left, baseline, "{line.words}")

  (lead, some(rest)) = line.words.cut('.') else panic("a hint's first sentence fits on a line")

  // The period and the space after the number are together as wide as one more digit.
  left = line.left - svg.width_of_digits("{number}".size + 1, min_font)
  svg.text_from(left, baseline, "{number}. {svg.bold_span("{lead}.")}{rest}")
}

// The key has the same size and position as the puzzle, to make them easy to compare.
fn key_page(puzzle: Puzzle, outer: Extent, plan: Plan, caption: Caption) -> Html {
  heading =
    header.draw(plan.width, sheet_words.key_title, caption, sheet_words.key_lines(puzzle.grade))
  area = board_area(plan, outer)
  borders = puzzle.key.map(place => border(area, place))
  names = square_labels(plan, outer)
  Html.join([
    heading,
    names,
    svg.group_with_id("key", borders + [numbers(area, puzzle.grid, plan)]),
  ])
}

// Where the board's squares are on the page.
type Area { left: Int, top: Int, square: Int }

fn board_area(plan: Plan, outer: Extent) -> Area {
  left = (plan.width + label_width(plan.has_labels) - outer.columns * plan.square) / 2
  Area { left, top: header.puzzle_top + label_height(plan.has_labels), square: plan.square }
}

fn Area.x(self, column: Int) -> Int { @left + column * @square }
fn Area.y(self, row: Int) -> Int { @top + row * @square }

fn Area.outline(self, corner: Square, extent: Extent, fill: Str) -> Html {
  (width, height) = (extent.columns * @square, extent.rows * @square)
  Rectangle { x: @x(corner.column), y: @y(corner.row), width, height }.outlined(
    radius: 6,
    fill,
    thickness: 3.0,
  )
}

// Labels are in plain type on gray bands, so that they aren't taken for the board's bold numbers.
fn square_labels(plan: Plan, outer: Extent) -> Html {
  if not plan.has_labels { return "" }

  area = board_area(plan, outer)
  left = area.left - label_width(plan.has_labels)
  above = Rectangle {
    x: area.left,
    y: header.puzzle_top,
    width: outer.columns * area.square,
    height: column_band,
  }

  beside = Rectangle { x: left, y: area.top, width: row_band, height: outer.rows * area.square }
  var parts = [above, beside].map(band => band.shaded("#d8d8d8"))
  for column in 0..outer.columns {
    baseline = svg.centered_baseline(header.puzzle_top, column_band, min_font)
    parts.push(svg.text(area.x(column) + area.square / 2, baseline, column_name(column)))
  }

  for row in 0..outer.rows {
    baseline = svg.centered_baseline(area.y(row), area.square, min_font)
    parts.push(svg.text(left + row_band / 2, baseline, row_name(row)))
  }

  svg.group_with_class("labels", parts)
}

fn edges(area: Area, shape: Shape) -> Html {
  outside = area.outline(Square { row: 0, column: 0 }, shape.outer, "none")
  hole = shape.hole else return outside
  Html.join([outside, area.outline(shape.hole_corner(hole), hole, "#e4e4e4")])
}

// A dot wherever four squares meet gives the pencil something to aim for, unless an outline is
// already there.
fn corner_dots(area: Area, grid: Grid, drawn_in: [Place]) -> Html {
  var dots = List<Html>()
  for Square { row, column }, _ in grid.numbers {
    if row == 0 or column == 0 { continue }
    if drawn_in.any(place => is_on_outline(place, row, column)) { continue }
    others = [(row - 1, column - 1), (row - 1, column), (row, column - 1)]
    if others.all(((r, c)) => grid.numbers.has(Square { row: r, column: c })) {
      dots.push(svg.dot(area.x(column), area.y(row)))
    }
  }

  Html.join(dots)
}

// Whether a square's top left corner is one of the six along a domino's outline.
fn is_on_outline(place: Place, row: Int, column: Int) -> Bool {
  place.first.row <= row <= place.second.row + 1
    and place.first.column <= column <= place.second.column + 1
}

fn numbers(area: Area, grid: Grid, plan: Plan) -> Html {
  Html.join(grid.numbers.map((square, pips) => {
    svg.number(area.x(square.column), area.y(square.row), area.square, plan.board_font, pips)
  }))
}

fn border(area: Area, place: Place) -> Html {
  inset = max(area.square / 16, 2)
  x = area.x(place.first.column) + inset
  y = area.y(place.first.row) + inset
  width = area.x(place.second.column + 1) - inset - x
  height = area.y(place.second.row + 1) - inset - y
  Rectangle { x, y, width, height }.outlined(radius: area.square / 5, "#f0f0f0", thickness: 2.5)
}

fn checklist(set: DominoSet, found: [Tile], plan: Plan, top: Int) -> Html {
  var parts: List<Html> = [
    svg.bold_text(
      plan.width / 2,
      top + checklist_heading - 12,
      min_font,
      sheet_words.checklist_title,
    ),
  ]
  all_tiles = full_set(set)
  pitch = 2 * plan.half + tile_gap
  left = (plan.width - min(plan.tiles_per_row, all_tiles.size) * pitch + tile_gap) / 2
  for at, tile in all_tiles {
    x = left + at % plan.tiles_per_row * pitch
    y = top + checklist_heading + at / plan.tiles_per_row * (plan.half + tile_gap)
    parts.push(listed_tile(x, y, plan, tile))
    if found.has(tile) { parts.push(cross(x, y, plan, tile)) }
  }

  svg.group_with_id("checklist", parts)
}

// A double begins each number's run in the list, so shading it helps the eye to find its place.
fn listed_tile(x: Int, y: Int, plan: Plan, tile: Tile) -> Html {
  half = plan.half
  fill = if tile.low == tile.high { "#e4e4e4" } else { "white" }
  Html.join([
    Rectangle { x, y, width: 2 * half, height: half }.outlined(
      radius: half / 6,
      fill,
      thickness: 1.5,
    ),
    svg.upright_line(x + half, y + 4, y + half - 4),
    svg.number(x, y, half, plan.checklist_font, tile.low),
    svg.number(x + half, y, half, plan.checklist_font, tile.high),
  ])
}

// An X over a listed domino. Its strokes bend to pass between the numbers, since a straight X that
// missed two-digit numbers would be no more than a bar.
fn cross(x: Int, y: Int, plan: Plan, tile: Tile) -> Html {
  font = plan.checklist_font
  number_width = svg.width_of_digits("{tile.high}".size, font)
  (center, middle) = (x + plan.half, y + plan.half / 2)

  // From the X's center, a bend is this far down and across, just clear of a number's corner.
  down = 2 * font / 5 + 3
  across = min((plan.half - number_width) / 2 - 2, down)
  tip = plan.half / 2 + 1

  Html.join([1, -1].map(side => {
    bends = [(-tip, -tip), (-across, -down), (across, down), (tip, tip)]
    svg.stroke(bends.map(((right, below)) => (center + side * right, middle + below)))
  }))
}
