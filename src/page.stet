// Where things go on a page, in points. Print never shrinks to fit: the paper grows instead.
import ./header
import ./shapes { Extent }
import ./square_names { column_name }
import ./tiles { DominoSet, tile_count }

pub table Paper | width: Int | height: Int {
  letter        | 612        | 792
  a4            | 595        | 842
}

pub const min_font = 18
pub const line_height = 24
pub const margin = 36

// The room between the board and the checklist, which holds the checklist's heading.
pub const checklist_heading = 44

// The room around each domino of the checklist.
pub const tile_gap = 6

// Labels lie on bands above the board and at its left. The row band has room for three digits.
pub const column_band = 26
pub const row_band = 36
const band_gap = 6

const min_square = 30  // Any smaller, and there's no room for a pencil between the numbers.
const min_square_for_two_letters = 38  // This keeps the widest labels, such as MW and MX, apart.
const max_square = 72
const max_half = 40

// `square` is the side of a square on the board, and `half` of half a domino in the checklist.
pub data Plan {
  width: Int,
  height: Int,
  square: Int,
  board_font: Int,
  half: Int,
  checklist_font: Int,
  tiles_per_row: Int,
  has_labels: Bool,
}

// The room that labels take at the board's left, and above it.
pub fn label_width(has_labels: Bool) -> Int {
  if has_labels { row_band + band_gap } else { 0 }
}

pub fn label_height(has_labels: Bool) -> Int {
  if has_labels { column_band + band_gap } else { 0 }
}

pub fn plan(set: DominoSet, outer: Extent, paper: Paper, has_labels: Bool) -> Plan {
  claim result.board_font >= 18 and result.checklist_font >= 18
  claim fits(result, set, outer) and result.has_labels == has_labels

  var width = paper.width, height = paper.height
  loop {
    if plan_on(set, outer, has_labels, width, height) is some(found) { return found }

    // The next size up is two sheets side by side, as tabloid is to letter and A3 is to A4.
    (width, height) = (height, 2 * width)
  }
}

// The board, its labels and the checklist below it are inside the margins, which are at least half
// an inch.
pub spec fn fits(plan: Plan, set: DominoSet, outer: Extent) -> Bool {
  checklist_rows = tile_count(set).ceil_div(max(plan.tiles_per_row, 1))
  board_top = header.puzzle_top + label_height(plan.has_labels)
  checklist_top = board_top + outer.rows * plan.square + checklist_heading

  margin >= 36
    and plan.tiles_per_row >= 1
    and label_width(plan.has_labels) + outer.columns * plan.square <= plan.width - 2 * margin
    and plan.tiles_per_row * (2 * plan.half + tile_gap) - tile_gap <= plan.width - 2 * margin
    and checklist_top + checklist_rows * (plan.half + tile_gap) <= plan.height - margin
}

// Shrinks the checklist until the board is clearly the larger of the two, or it can't shrink more.
fn plan_on(set: DominoSet, outer: Extent, has_labels: Bool, width: Int, height: Int) -> Plan? {
  claim if result is some(found) {
    found.board_font >= min_font and found.checklist_font >= min_font and fits(found, set, outer)
  }

  claim if result is some(found) { found.has_labels == has_labels }

  has_two_letters = has_labels and column_name(outer.columns - 1).size > 1
  smallest_square = if has_two_letters { min_square_for_two_letters } else { min_square }
  board_width = width - 2 * margin - label_width(has_labels)
  board_top = header.puzzle_top + label_height(has_labels)
  has_two_digits = set >= 10
  min_half = if has_two_digits { 28 } else { 24 }
  for half in reverse min_half..=max_half {
    tiles_per_row = (width - 2 * margin + tile_gap) / (2 * half + tile_gap)
    if tiles_per_row < 1 { continue }

    checklist_height = tile_count(set).ceil_div(tiles_per_row) * (half + tile_gap)
    board_height = height - margin - checklist_height - checklist_heading - board_top
    square = min(min(board_width / outer.columns, board_height / outer.rows), max_square)
    if square < smallest_square { continue }

    board_font = if has_two_digits { square * 9 / 16 } else { square * 5 / 8 }
    if board_font >= min_font and (2 * square >= 3 * half or half == min_half) {
      checklist_font = max(half * 2 / 3, min_font)
      return Plan {
        width,
        height,
        square,
        board_font,
        half,
        checklist_font,
        tiles_per_row,
        has_labels,
      }
    }
  }

  none
}

// The paper's size, in the units that it's sold by.
pub fn Plan.paper_size(self, paper: Paper) -> Text {
  match paper {
    :letter => "{inches(@width)} x {inches(@height)} inch"
    :a4 => "{millimeters(@width)} x {millimeters(@height)} mm"
  }
}

fn inches(points: Int) -> F64 { F64(points) / 72.0 }
fn millimeters(points: Int) -> F64 { (inches(points) * 25.4).round() }
