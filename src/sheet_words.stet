// What a sheet says, apart from its numbers and its hints.
import ./grade { Grade }
import ./grid { Grid }
import ./head_start { next_domino }
import ./puzzle { Puzzle }
import ./shapes { Shape, places_among }
import ./tiles { Tile, set_name }

pub const puzzle_title = "Find the Hidden Dominoes"
pub const checklist_title = "Cross off each domino as you find it"
pub const hints_title = "Hints"
pub const key_title = "Answer Key"

pub const how_to_solve: List<Text> = [
  "Outline the numbers in pairs, across or down, so that",
  "each domino in the list below appears exactly once.",
]

pub const how_to_use_hints: List<Text> = [
  "Read down to the first domino that is not crossed off,",
  "and follow just that hint. A1 means column A, row 1.",
  "If a hint does not work, then one of the dominoes",
  "that you have drawn is misplaced.",
]

// Every page has both lines, so that a loose one can be matched to its puzzle, or made again.
pub data Caption { name: Text, details: Text }

pub fn Caption.new(puzzle: Puzzle, shape: Shape, seed: Int) -> Caption {
  var details = "{shape}"
  if not puzzle.drawn_in.is_empty() { details.add(" · start {puzzle.drawn_in.size}") }
  if puzzle.lowered_from() is some(grade) { details.add(" · made as {grade}") }
  Caption {
    name: "{puzzle.grade.title} · {set_name(puzzle.grid.set)} set · puzzle {seed}",
    details,
  }
}

pub fn tip(puzzle: Puzzle) -> Text {
  match puzzle.grade {
    :easy if not puzzle.drawn_in.is_empty() => "Look for the {next_domino(puzzle)} next."
    :easy => "Start with the {unique_pair(puzzle.grid)}. It fits in only one place."
    :medium => "Tip: leave each number a partner and each domino a place."
    :hard => "Tip: picture a domino, and follow what it would force."
  }
}

// An easy puzzle has to begin with a unique pair, unless it's a strip. And a strip has too few
// places to give each domino two. Of several, this picks the one that the solver sees first.
fn unique_pair(grid: Grid) -> Tile {
  pairs = places_among(grid.numbers.keys()).filter_map(place => grid.tile_at(place))
  pairs
      .filter(tile => pairs.count(other => other == tile) == 1)
      .min_by(tile => (tile.high, tile.low))
    else panic("an easy puzzle has a unique pair")
}

pub fn key_lines(grade: Grade) -> List<Text> {
  ["This is the only way to draw the borders.", reasoning_needed(grade)]
}

pub table reasoning_needed(grade: Grade) -> Str {
  :easy   => "At every turn, some domino has only one way to go."
  :medium => "To find it, you have to look one domino ahead."
  :hard   => "To find it, you have to look two or three dominoes ahead."
}

// Each hint page gives its place, and the first also says how to use them. Pages count from 0.
pub fn hint_page_lines(page: Int, page_count: Int) -> List<Text> {
  var lines: List<Text> = ["Page {page + 1} of {page_count}"]
  if page == 0 { lines += how_to_use_hints }
  lines
}
