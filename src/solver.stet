// Solves a puzzle as a person would, and records the steps. The maker runs this on each arrangement
// that it tries, so it works on indexes: a place is its position in the board's links, and a need
// is a square's position, or comes after those if it's a tile.
import ./board { Board }
import ./reasoning { Forced, Need, Step }
import ./tiles { Pips, Tile }

// How far reasoning got. `unsettled` lists the squares that it left without a domino.
pub data Attempt { steps: List<Step>, unsettled: List<Int> }

// `numbers` has a number for each of the board's squares.
pub fn solve(board: Board, numbers: [Pips]) -> Attempt {
  var pad = Pad(board, numbers), steps = List<Step>()
  while pad.find_forced() is some(need) {
    place = pad.open[need][0]
    steps.push(:lay(Forced { need: pad.names[need], place: board.links[place].place }))
    pad.lay(place)
  }

  var unsettled = List<Int>()
  for square in 0..board.squares.size {
    if not pad.is_met[square] { unsettled.push(square) }
  }

  Attempt { steps, unsettled }
}

// A solver's pencil marks.
type Pad {
  names: List<Need>,
  needs: List<[Int; 3]>,  // For each place, its two squares and its tile.
  open: List<List<Int>>,  // For each need, the places that could still meet it.
  is_met: List<Bool>,
}

fn Pad.new(board: Board, numbers: [Pips]) -> Pad {
  var names = board.squares.map(square => Need.square(square))
  for high in 0..=board.set {
    for low in 0..=high { names.push(:tile(Tile { low, high })) }
  }

  var needs = List<[Int; 3]>(), open = List.filled(names.size, List<Int>())
  for place, link in board.links {
    tile = Tile.of(numbers[link.first], numbers[link.second])
    tile_need = board.squares.size + tile.high * (tile.high + 1) / 2 + tile.low
    needs.push([link.first, link.second, tile_need])
    for need in needs[place] { open[need].push(place) }
  }

  is_met = List.filled(names.size, false)
  Pad { names, needs, open, is_met }
}

// Squares come first, since one that's hemmed in is easier to spot than a unique pair.
fn Pad.find_forced(self) -> Int? {
  for need, places in @open {
    if places.size == 1 and not @is_met[need] { return need }
  }

  none
}

fn Pad.lay(edit self, place: Int) {
  for need in copy @needs[place] {
    @is_met[need] = true
    while @open[need].first_where(other => other != place) is some(rival) { @close(rival) }
  }
}

fn Pad.close(edit self, place: Int) {
  for need in @needs[place] { @open[need].retain(other => other != place) }
}
