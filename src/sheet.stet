// Draws the large-print sheet as SVG: a page with the puzzle and its checklist, any pages of hints,
// and then the key.
import markup
import ./board_picture
import ./checklist
import ./grid { Grid }
import ./header
import ./hint_pages
import ./hints { Hint }
import ./page { Plan }
import ./puzzle { Puzzle }
import ./shapes { Extent, Place, Shape }
import ./sheet_words { Caption, how_to_solve, key_lines, key_title, puzzle_title, tip }
import ./svg

pub type Pages = both | puzzle | hints | key

pub fn draw(
  puzzle: Puzzle,
  shape: Shape,
  plan: Plan,
  seed: Int,
  pages: Pages,
  hints: [Hint],
) -> Text {
  caption = Caption(puzzle, shape, seed)
  var drawn = List<Html>()
  if pages is :both | :puzzle {
    drawn.push(puzzle_page(puzzle.grid, puzzle.drawn_in, shape, plan, caption, tip(puzzle)))
  }

  if pages is :both | :hints { drawn += hint_pages.draw(puzzle.grid, hints, plan, caption) }
  if pages is :both | :key { drawn.push(key_page(puzzle, shape.outer, plan, caption)) }

  svg.document(caption.name, plan.width, plan.height, drawn)
}

// This is given the grid and not the puzzle, so it can't show a border that isn't drawn in.
fn puzzle_page(
  grid: Grid,
  drawn_in: [Place],
  shape: Shape,
  plan: Plan,
  caption: Caption,
  tip_line: Text,
) -> Html {
  heading = header.draw(plan.width, puzzle_title, caption, how_to_solve + [tip_line])
  board = board_picture.unsolved(grid, drawn_in, shape, plan)
  found = drawn_in.map(place => grid.tile_on_board(place))
  list = checklist.draw(grid.set, found, plan, top: board_picture.bottom(shape.outer, plan))
  Html.join([heading, board, list])
}

fn key_page(puzzle: Puzzle, outer: Extent, plan: Plan, caption: Caption) -> Html {
  heading = header.draw(plan.width, key_title, caption, key_lines(puzzle.grade))
  Html.join([heading, board_picture.solved(puzzle.grid, puzzle.key, outer, plan)])
}
