// A whole set laid on a board, and the ways to rearrange it. Each of them moves whole dominoes, so
// the set stays complete.
import random { Rng }
import ./board { Board }
import ./grid { Grid }
import ./shapes { Square }
import ./tiles { Pips, full_set }

// Both lists follow the order of the board's squares.
pub type Arrangement {
  pub readonly numbers: List<Pips>,
  partners: List<Int>,  // The square that holds the other half of the same domino.
}

pub fn Arrangement.shuffled(board: Board, edit rng: Rng) -> Arrangement {
  partners = random_tiling(board, edit rng)
  var tiles = full_set(board.set), numbers = List<Pips>.filled(partners.size, 0)
  rng.shuffle(edit tiles)
  for square, partner in partners {
    if partner < square { continue }
    tile = tiles.pop() else panic("the board has room for just this set")
    numbers[square] = tile.low
    numbers[partner] = tile.high
    if rng.chance(0.5) { numbers.swap(square, partner) }
  }

  Arrangement { numbers, partners }
}

// Exchanges the dominoes on two squares. Given both halves of one, it turns it end for end.
pub fn Arrangement.exchange(edit self, one: Int, other: Int) {
  @numbers.swap(one, other)
  if @partners[one] != other { @numbers.swap(@partners[one], @partners[other]) }
}

pub fn Arrangement.grid(self, board: Board) -> Grid {
  claim result.set == board.set and result.fills(board.shape)

  var grid = Grid { set: board.set, numbers: Map() }
  for at, square in board.squares {
    invariant every other: Square { grid.numbers.has(other) == board.squares[..at].has(other) }

    grid.numbers[square] = @numbers[at]
  }

  grid
}

// Stirs the board's own tiling until no pattern is left in it, and returns each square's partner.
fn random_tiling(board: Board, edit rng: Rng) -> List<Int> {
  size = board.squares.size
  var partners = List.filled(size, 0), neighbors = List.filled(size, List<Int>())
  for link in board.links {
    neighbors[link.first].push(link.second)
    neighbors[link.second].push(link.first)
    if board.tiling.has(link.place) { join(edit partners, link.first, link.second) }
  }

  // The count varies, since on a thin frame each slide just swaps its two tilings.
  for _ in 0..rng.between(4 * size, 5 * size) { slide_loop(edit partners, neighbors, edit rng) }
  partners
}

// Wanders from domino to domino until it meets its own trail, and slides the loop that it found
// along by one square. Unlike turning pairs of dominoes, this can go around a frame's hole, so it
// reaches every tiling. It never visits a square twice, so it's quick on a board of any shape.
fn slide_loop(edit partners: List<Int>, neighbors: [List<Int>], edit rng: Rng) {
  var trail = List<(Int, Int)>(), position = List<Int?>.filled(partners.size, none)
  var square = rng.below(partners.size)
  loop {
    if position[square] is some(start) {
      for (one, other) in trail[start..] { join(edit partners, one, other) }
      return
    }

    // At the end of a strip there's no way on, and nothing slides.
    next = rng.choice(neighbors[square].filter(other => other != partners[square])) else return
    position[square] = trail.size
    trail.push((square, next))
    square = partners[next]
  }
}

fn join(edit partners: List<Int>, one: Int, other: Int) {
  partners[one] = other
  partners[other] = one
}
