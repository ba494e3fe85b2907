// What the solver sees, and what counts as an answer.
import ./shapes { Place, Shape, Square, is_tiling }
import ./tiles { DominoSet, Pips, Tile, full_set }

// The numbers on a board, with no borders.
pub data Grid { set: DominoSet, numbers: Map<Square, Pips> }

// Returns the domino that would lie at a place, or none if the place is off the board.
pub fn Grid.tile_at(self, place: Place) -> Tile? {
  Tile.of(try @numbers.get(place.first), try @numbers.get(place.second))
}

// The same, for a place that's known to be on the board, as a step's places are.
pub fn Grid.tile_on_board(self, place: Place) -> Tile {
  @tile_at(place) else panic("a step's places are on the board")
}

// There's a number on each square of the shape, and nowhere else.
pub spec fn Grid.fills(self, shape: Shape) -> Bool {
  every square: Square { @numbers.has(square) == shape.includes(square) }
}

// The rules of the puzzle. Every domino lies on the board and belongs to the set, every square is
// covered exactly once, and every domino of the set appears exactly once.
pub spec fn is_answer(grid: Grid, layout: [Place]) -> Bool {
  (every place in layout { grid.tile_at(place) is some(tile) and tile.high <= grid.set })
    and (every square: Square {
      if grid.numbers.has(square) { layout.count(place => place.covers(square)) == 1 }
    })
    and (every tile: Tile {
      if tile.high <= grid.set { layout.count(place => grid.tile_at(place) == tile) == 1 }
    })
}

pub fn Grid.is_solved_by(self, layout: [Place]) -> Bool {
  claim result == is_answer(self, layout)

  is_tiling(@numbers.keys(), layout)
    and layout.all(place => @tile_at(place) is some(tile) and tile.high <= @set)
    and full_set(@set).all(tile => layout.count(place => @tile_at(place) == tile) == 1)
}
