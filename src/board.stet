// An empty board that a set is known to tile. Numbers can only be placed on one of these, so a
// shape that can't be tiled is always refused first.
import graph
import ./shapes { Extent, Place, Shape, Square, is_tiling, places_among }
import ./tiles { DominoSet, set_name, tile_count }

// A place, with the positions of its two squares in the board's list.
pub data Link { place: Place, first: Int, second: Int }

pub type Board {
  pub readonly set: DominoSet,
  pub readonly shape: Shape,
  pub readonly squares: List<Square>,
  pub readonly links: List<Link>,
  pub readonly tiling: List<Place>,  // One way to cover it.
}
  claim every square: Square { @squares.has(square) == @shape.includes(square) }
  claim @squares.size == 2 * tile_count(@set)
  claim is_tiling(@squares, @tiling)

pub type Refusal =
  | hole_too_large
  | wrong_area(set: DominoSet, squares: Int)
  | no_tiling(bare_squares: Int)

pub Refusal is Shown {
  fn text(self) -> Text {
    match self {
      :hole_too_large => "its hole leaves no room for a frame on all four sides"
      :wrong_area(set, squares) => "it has {squares.with_noun("square", "squares")}, and a {set_name(set)} set covers {2 * tile_count(set)}"
      :no_tiling(bare_squares) => "however the dominoes are laid, {bare_squares} squares stay bare"
    }
  }
}

pub fn Board.new(set: DominoSet, shape: Shape) -> Board {
  claim if succeeds { result.set == set and result.shape == shape }

  if not shape.surrounds_hole() { fail Refusal.hole_too_large }
  squares = shape.squares()
  if squares.size != 2 * tile_count(set) { fail Refusal.wrong_area(set, squares.size) }

  links = places_among(squares).map(place => link(squares, place))
  tiling = fullest_layout(squares, links)
  if not is_tiling(squares, tiling) { fail Refusal.no_tiling(squares.size - 2 * tiling.size) }
  Board { set, shape, squares, links, tiling }
}

// Lays as many dominoes as the squares can hold, which is a maximum matching of neighbors.
fn fullest_layout(squares: [Square], links: [Link]) -> List<Place> {
  edges = links.map(edge => (edge.first, edge.second))
  network = graph.Network.undirected(squares.size, edges) else panic("each edge joins two squares")

  var layout = List<Place>()
  for at, matched in network.maximum_matching() {
    if matched is some(partner) and at < partner {
      layout.push(Place { first: squares[at], second: squares[partner] })
    }
  }

  layout
}

fn link(squares: [Square], place: Place) -> Link {
  first = squares.find(place.first) else panic("the place is on the board")
  second = squares.find(place.second) else panic("the place is on the board")
  Link { place, first, second }
}

// The usual board for a set, which is one column wider than it's tall.
pub fn standard_rectangle(set: DominoSet) -> Shape {
  Shape { outer: Extent { columns: set + 2, rows: set + 1 } }
}

// Returns the best-looking frame that the set can tile, or none if the set is too small for one.
pub fn standard_frame(set: DominoSet) -> Shape? {
  claim if result is some(frame) { frame.hole is not none }

  area = 2 * tile_count(set)
  var frames = List<(Int, Shape)>()

  // No frame that's anywhere near square is twice as wide as the standard rectangle.
  for columns in 3..=2 * (set + 2) {
    for rows in 3..=columns {
      for hole_rows in 1..rows - 1 {
        invariant every scored in frames { scored.1.hole is not none }

        hole_area = columns * rows - area
        hole_columns = hole_area / hole_rows
        if hole_area % hole_rows != 0 or not 1 <= hole_columns <= columns - 2 { continue }

        outer = Extent { columns, rows }
        hole = Extent { columns: hole_columns, rows: hole_rows }
        frames.push((awkwardness(outer, hole), Shape { outer, hole }))
      }
    }
  }

  frames.sort_by(((score, _)) => score)
  frames.first_where(((_, shape)) => can_tile(set, shape))?.1
}

// A frame looks best if it's compact and evenly thick, with a hole that's centered and easy to
// see. One that's a single square thick makes a dull puzzle, since it has only two tilings.
fn awkwardness(outer: Extent, hole: Extent) -> Int {
  across = outer.columns - hole.columns
  down = outer.rows - hole.rows
  is_off_center = across % 2 == 1 or down % 2 == 1
  is_thin = min(across, down) < 4
  is_slit = min(hole.columns, hole.rows) < 2

  faults = [is_off_center, is_thin, is_slit].count(fault => fault)
  5 * faults + (across - down).abs() + outer.columns
}

fn can_tile(set: DominoSet, shape: Shape) -> Bool {
  _ = Board(set, shape) catch _ { return false }
  true
}
