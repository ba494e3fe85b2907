// Draws the large-print sheet as SVG: a page with the puzzle and its checklist, any pages of hints,
// and then the key.
import markup
import ./board_picture
import ./grid { Grid }
import ./header
import ./hint_layout { PlacedLine, place_lines, wrap_hint }
import ./hints { Hint }
import ./page { Plan, checklist_heading, min_font, tile_gap }
import ./puzzle { Puzzle }
import ./shapes { Extent, Place, Shape }
import ./sheet_words { Caption }
import ./svg { Rectangle }
import ./tiles { DominoSet, Tile, full_set }
import ./wording { describe_hint }

pub type Pages = both | puzzle | hints | key

pub fn draw(
  puzzle: Puzzle,
  shape: Shape,
  plan: Plan,
  seed: Int,
  pages: Pages,
  hints: [Hint],
) -> Text {
  caption = Caption(puzzle, shape, seed)
  var drawn = List<Html>()
  if pages is :both | :puzzle {
    drawn.push(
      puzzle_page(puzzle.grid, puzzle.drawn_in, shape, plan, caption, sheet_words.tip(puzzle))
    )
  }

  if pages is :both | :hints { drawn += hint_pages(puzzle.grid, hints, plan, caption) }
  if pages is :both | :key { drawn.push(key_page(puzzle, shape.outer, plan, caption)) }

  svg.document(caption.name, plan.width, plan.height, drawn)
}

// This is given the grid and not the puzzle, so it can't show a border that isn't drawn in.
fn puzzle_page(
  grid: Grid,
  drawn_in: [Place],
  shape: Shape,
  plan: Plan,
  caption: Caption,
  tip: Text,
) -> Html {
  heading =
    header.draw(plan.width, sheet_words.puzzle_title, caption, sheet_words.how_to_solve + [tip])
  board = board_picture.unsolved(grid, drawn_in, shape, plan)
  found = drawn_in.map(place => grid.tile_on_board(place))
  list = checklist(grid.set, found, plan, top: board_picture.bottom(shape.outer, plan))
  Html.join([heading, board, list])
}

fn hint_pages(grid: Grid, hints: [Hint], plan: Plan, caption: Caption) -> List<Html> {
  wrapped = List.filled_by(hints.size, at => {
    wrap_hint(at + 1, describe_hint(grid, hints[at]), plan.width)
  })

  placed = place_lines(wrapped, plan.height)
  last = placed.last() else return []
  count = last.page + 1

  var drawn = List<Html>()
  for at in 0..count {
    heading = header.draw(
      plan.width,
      sheet_words.hints_title,
      caption,
      sheet_words.hint_page_lines(at, count),
    )
    lines = placed.filter(line => line.page == at).map(line => hint_line(line))
    drawn.push(Html.join([heading, svg.group_with_class("hints", lines)]))
  }

  drawn
}

// Only the domino to find is bold. Its number hangs to the left, so the dominoes form a column.
fn hint_line(placed: PlacedLine) -> Html {
  line = placed.line
  baseline = placed.top + min_font
  number = line.number else return svg.text_from(line.left, baseline, "{line.words}")

  (lead, some(rest)) = line.words.cut('.') else panic("a hint's first sentence fits on a line")

  // The period and the space after the number are together as wide as one more digit.
  left = line.left - svg.width_of_digits("{number}".size + 1, min_font)
  svg.text_from(left, baseline, "{number}. {svg.bold_span("{lead}.")}{rest}")
}

fn key_page(puzzle: Puzzle, outer: Extent, plan: Plan, caption: Caption) -> Html {
  heading =
    header.draw(plan.width, sheet_words.key_title, caption, sheet_words.key_lines(puzzle.grade))
  Html.join([heading, board_picture.solved(puzzle.grid, puzzle.key, outer, plan)])
}

fn checklist(set: DominoSet, found: [Tile], plan: Plan, top: Int) -> Html {
  var parts: List<Html> = [
    svg.bold_text(
      plan.width / 2,
      top + checklist_heading - 12,
      min_font,
      sheet_words.checklist_title,
    ),
  ]
  all_tiles = full_set(set)
  pitch = 2 * plan.half + tile_gap
  left = (plan.width - min(plan.tiles_per_row, all_tiles.size) * pitch + tile_gap) / 2
  for at, tile in all_tiles {
    x = left + at % plan.tiles_per_row * pitch
    y = top + checklist_heading + at / plan.tiles_per_row * (plan.half + tile_gap)
    parts.push(listed_tile(x, y, plan, tile))
    if found.has(tile) { parts.push(cross(x, y, plan, tile)) }
  }

  svg.group_with_id("checklist", parts)
}

// A double begins each number's run in the list, so shading it helps the eye to find its place.
fn listed_tile(x: Int, y: Int, plan: Plan, tile: Tile) -> Html {
  half = plan.half
  fill = if tile.low == tile.high { "#e4e4e4" } else { "white" }
  Html.join([
    Rectangle { x, y, width: 2 * half, height: half }.outlined(
      radius: half / 6,
      fill,
      thickness: 1.5,
    ),
    svg.upright_line(x + half, y + 4, y + half - 4),
    svg.number(x, y, half, plan.checklist_font, tile.low),
    svg.number(x + half, y, half, plan.checklist_font, tile.high),
  ])
}

// An X over a listed domino. Its strokes bend to pass between the numbers, since a straight X that
// missed two-digit numbers would be no more than a bar.
fn cross(x: Int, y: Int, plan: Plan, tile: Tile) -> Html {
  font = plan.checklist_font
  number_width = svg.width_of_digits("{tile.high}".size, font)
  (center, middle) = (x + plan.half, y + plan.half / 2)

  // From the X's center, a bend is this far down and across, just clear of a number's corner.
  down = 2 * font / 5 + 3
  across = min((plan.half - number_width) / 2 - 2, down)
  tip = plan.half / 2 + 1

  Html.join([1, -1].map(side => {
    bends = [(-tip, -tip), (-across, -down), (across, down), (tip, tip)]
    svg.stroke(bends.map(((right, below)) => (center + side * right, middle + below)))
  }))
}
