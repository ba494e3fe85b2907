// A whole set laid on a board, and the ways to rearrange it. Each of them moves whole dominoes, so
// the set stays complete.
import random { Rng }
import ./board { Board }
import ./grid { Grid }
import ./tiles { Pips, full_set }

// Both lists follow the order of the board's squares.
pub type Arrangement {
  pub readonly numbers: List<Pips>,
  partners: List<Int>,  // The square that holds the other half of the same domino.
}

pub fn Arrangement.shuffled(board: Board, edit rng: Rng) -> Arrangement {
  partners = random_tiling(board, edit rng)
  var tiles = full_set(board.set), numbers = List<Pips>.filled(partners.size, 0)
  rng.shuffle(edit tiles)
  for square, partner in partners {
    if partner < square { continue }
    tile = tiles.pop() else panic("the board has room for just this set")
    numbers[square] = tile.low
    numbers[partner] = tile.high
    if rng.chance(0.5) { numbers.swap(square, partner) }
  }

  Arrangement { numbers, partners }
}

// Exchanges the dominoes on two squares. Given both halves of one, it turns it end for end.
pub fn Arrangement.exchange(edit self, one: Int, other: Int) {
  @numbers.swap(one, other)
  if @partners[one] != other { @numbers.swap(@partners[one], @partners[other]) }
}

pub fn Arrangement.grid(self, board: Board) -> Grid {
  var grid = Grid { set: board.set, numbers: Map() }
  for at, square in board.squares { grid.numbers[square] = @numbers[at] }
  grid
}

// Stirs the board's own tiling until no pattern is left in it, and returns each square's partner.
fn random_tiling(board: Board, edit rng: Rng) -> List<Int> {
  size = board.squares.size
  var partners = List.filled(size, 0), neighbors = List.filled(size, List<Int>())
  for link in board.links {
    neighbors[link.first].push(link.second)
    neighbors[link.second].push(link.first)
    if board.tiling.has(link.place) { join(edit partners, link.first, link.second) }
  }

  for _ in 0..4 * size { slide_loop(edit partners, neighbors, edit rng) }
  partners
}

// Lifts a domino, and lets one of its two gaps wander, sliding dominoes aside, until it meets the
// other. Unlike turning pairs of dominoes, this can go around a frame's hole, so it reaches every
// tiling.
fn slide_loop(edit partners: List<Int>, neighbors: [List<Int>], edit rng: Rng) {
  var gap = rng.below(partners.size)
  other_gap = partners[gap]
  loop {
    next = rng.choice(neighbors[gap]) else panic("a square that was covered has a neighbor")
    displaced = partners[next]
    join(edit partners, gap, next)
    if next == other_gap { return }
    gap = displaced
  }
}

fn join(edit partners: List<Int>, one: Int, other: Int) {
  partners[one] = other
  partners[other] = one
}
