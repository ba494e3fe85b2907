// Draws the list of the whole set, with the dominoes that are drawn in crossed off.
import markup
import ./page { Plan, checklist_heading, min_font, tile_gap }
import ./sheet_words { checklist_title }
import ./svg { Rectangle }
import ./tiles { DominoSet, Tile, full_set }

pub fn draw(set: DominoSet, found: [Tile], plan: Plan, top: Int) -> Html {
  var parts: List<Html> = [
    svg.bold_text(plan.width / 2, top + checklist_heading - 12, min_font, checklist_title),
  ]
  all_tiles = full_set(set)
  pitch = 2 * plan.half + tile_gap
  left = (plan.width - min(plan.tiles_per_row, all_tiles.size) * pitch + tile_gap) / 2
  for at, tile in all_tiles {
    x = left + at % plan.tiles_per_row * pitch
    y = top + checklist_heading + at / plan.tiles_per_row * (plan.half + tile_gap)
    parts.push(listed_tile(x, y, plan, tile))
    if found.has(tile) { parts.push(cross(x, y, plan, tile)) }
  }

  svg.group_with_id("checklist", parts)
}

// A double begins each number's run in the list, so shading it helps the eye to find its place.
fn listed_tile(x: Int, y: Int, plan: Plan, tile: Tile) -> Html {
  half = plan.half
  fill = if tile.low == tile.high { "#e4e4e4" } else { "white" }
  edge = Rectangle { x, y, width: 2 * half, height: half }
  Html.join([
    edge.outlined(radius: half / 6, fill, thickness: "1.5"),
    svg.upright_line(x + half, y + 4, y + half - 4),
    svg.number(x, y, half, plan.checklist_font, tile.low),
    svg.number(x + half, y, half, plan.checklist_font, tile.high),
  ])
}

// An X over a listed domino. Its strokes bend to pass between the numbers, since a straight X that
// missed two-digit numbers would be no more than a bar.
fn cross(x: Int, y: Int, plan: Plan, tile: Tile) -> Html {
  font = plan.checklist_font
  number_width = svg.width_of_digits("{tile.high}".size, font)
  (center, middle) = (x + plan.half, y + plan.half / 2)

  // From the X's center, a bend is this far down and across, just clear of a number's corner.
  down = 2 * font / 5 + 3
  across = min((plan.half - number_width) / 2 - 2, down)
  tip = plan.half / 2 + 1

  Html.join([1, -1].map(side => {
    bends = [(-tip, -tip), (-across, -down), (across, down), (tip, tip)]
    svg.stroke(bends.map(((right, below)) => (center + side * right, middle + below)))
  }))
}
