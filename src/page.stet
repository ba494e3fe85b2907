// Where things go on a page, in points. Print never shrinks to fit: the paper grows instead.
import ./shapes { Extent }
import ./tiles { DominoSet, tile_count }

pub table Paper | width: Int | height: Int {
  letter        | 612        | 792
  a4            | 595        | 842
}

pub const min_font = 18
pub const margin = 36

// The title and the instructions end here.
pub const header_bottom = 180

// The room between the board and the checklist, which holds the checklist's heading.
pub const checklist_heading = 44

// The room around each domino of the checklist.
pub const tile_gap = 6

const min_square = 30  // Any smaller, and there's no room for a pencil between the numbers.
const max_square = 72
const max_half = 40

// `square` is the side of a square on the board, and `half` of half a domino in the checklist.
pub data Plan {
  width: Int,
  height: Int,
  square: Int,
  board_font: Int,
  half: Int,
  checklist_font: Int,
  tiles_per_row: Int,
}

pub fn plan(set: DominoSet, outer: Extent, paper: Paper) -> Plan {
  claim result.board_font >= 18 and result.checklist_font >= 18
  claim fits(result, set, outer)

  var width = paper.width, height = paper.height
  loop {
    if plan_on(set, outer, width, height) is some(found) { return found }

    // The next size up is two sheets side by side, as tabloid is to letter and A3 is to A4.
    (width, height) = (height, 2 * width)
  }
}

// The board and the checklist below it are inside the margins, which are at least half an inch.
pub spec fn fits(plan: Plan, set: DominoSet, outer: Extent) -> Bool {
  checklist_rows = tile_count(set).ceil_div(max(plan.tiles_per_row, 1))
  checklist_top = header_bottom + outer.rows * plan.square + checklist_heading

  margin >= 36
    and plan.tiles_per_row >= 1
    and outer.columns * plan.square <= plan.width - 2 * margin
    and plan.tiles_per_row * (2 * plan.half + tile_gap) - tile_gap <= plan.width - 2 * margin
    and checklist_top + checklist_rows * (plan.half + tile_gap) <= plan.height - margin
}

// Shrinks the checklist until the board is clearly the larger of the two, or it can't shrink more.
fn plan_on(set: DominoSet, outer: Extent, width: Int, height: Int) -> Plan? {
  claim if result is some(found) {
    found.board_font >= min_font and found.checklist_font >= min_font and fits(found, set, outer)
  }

  has_two_digits = set >= 10
  min_half = if has_two_digits { 28 } else { 24 }
  for half in reverse min_half..=max_half {
    tiles_per_row = (width - 2 * margin + tile_gap) / (2 * half + tile_gap)
    if tiles_per_row < 1 { continue }

    checklist_height = tile_count(set).ceil_div(tiles_per_row) * (half + tile_gap)
    board_height = height - margin - checklist_height - checklist_heading - header_bottom
    square = min(min((width - 2 * margin) / outer.columns, board_height / outer.rows), max_square)
    if square < min_square { continue }

    board_font = if has_two_digits { square * 9 / 16 } else { square * 5 / 8 }
    if board_font >= min_font and (2 * square >= 3 * half or half == min_half) {
      checklist_font = max(half * 2 / 3, min_font)
      return Plan { width, height, square, board_font, half, checklist_font, tiles_per_row }
    }
  }

  none
}

// The paper's size, in the units that it's sold by.
pub fn Plan.paper_size(self, paper: Paper) -> Text {
  match paper {
    :letter => "{inches(@width)} x {inches(@height)} inch"
    :a4 => "{millimeters(@width)} x {millimeters(@height)} mm"
  }
}

fn inches(points: Int) -> F64 { F64(points) / 72.0 }
fn millimeters(points: Int) -> F64 { (inches(points) * 25.4).round() }
