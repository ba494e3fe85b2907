// Solves a puzzle as a person would, and records the steps. The maker runs this on each arrangement
// that it tries, so it works on indexes: a place is its position in the board's links, and a need
// is a square's position, or comes after those if it's a tile.
import ./board { Board, Link }
import ./grade { Grade, dominoes_pictured }
import ./reasoning { DeadEnd, Forced, Need, Step }
import ./shapes { Place }
import ./tiles { Pips, Tile }

// How far reasoning got. `unsettled` lists the squares that it left without a domino.
pub data Attempt { steps: List<Step>, unsettled: List<Int> }

pub fn Attempt.is_finished(self) -> Bool { @unsettled.is_empty() }

// `numbers` has a number for each of the board's squares. It always takes the easiest step that
// there is, so its hardest step is one that nobody could have done without.
pub fn solve(board: Board, numbers: [Pips], limit: Grade, drawn_in: [Place] = []) -> Attempt {
  claim result.steps.all(step => dominoes_pictured(step) <= limit.lookahead)

  var pad = Pad(board, numbers), steps = List<Step>()
  for place in drawn_in {
    pad.lay(board.links.find_where(link => link.place == place) else panic("it's on the board"))
  }

  loop {
    if pad.find_forced() is some(need) {
      place = pad.open[need][0]
      steps.push(:lay(Forced { need: pad.names[need], place: pad.links[place].place }))
      pad.lay(place)
    } else {
      (place, dead_end) = pad.find_dead_end(limit.lookahead) else break
      steps.push(:rule_out(dead_end))
      pad.close(place)
    }
  }

  var unsettled = List<Int>()
  for square in 0..board.squares.size {
    if not pad.is_met[square] { unsettled.push(square) }
  }

  Attempt { steps, unsettled }
}

// A solver's pencil marks.
type Pad {
  links: [Link],
  names: List<Need>,
  needs: List<[Int; 3]>,  // For each place, its two squares and its tile.
  open: List<List<Int>>,  // For each need, the places that could still meet it.
  is_met: List<Bool>,
}

fn Pad.new(board: Board, numbers: [Pips]) -> Pad {
  var names = board.squares.map(square => Need.square(square))
  for high in 0..=board.set {
    for low in 0..=high { names.push(:tile(Tile { low, high })) }
  }

  var needs = List<[Int; 3]>(), open = List.filled(names.size, List<Int>())
  for place, link in board.links {
    tile = Tile.of(numbers[link.first], numbers[link.second])
    tile_need = board.squares.size + tile.high * (tile.high + 1) / 2 + tile.low
    needs.push([link.first, link.second, tile_need])
    for need in needs[place] { open[need].push(place) }
  }

  is_met = List.filled(names.size, false)
  Pad { links: board.links, names, needs, open, is_met }
}

// Squares come first, since one that's hemmed in is easier to spot than a unique pair.
fn Pad.find_forced(self) -> Int? {
  for need, places in @open {
    if places.size == 1 and not @is_met[need] { return need }
  }

  none
}

fn Pad.lay(edit self, place: Int) {
  for need in copy @needs[place] {
    @is_met[need] = true
    while @open[need].first_where(other => other != place) is some(rival) { @close(rival) }
  }
}

fn Pad.close(edit self, place: Int) {
  for need in @needs[place] { @open[need].retain(other => other != place) }
}

// Finds a place to rule out, by picturing as few dominoes as it can.
fn Pad.find_dead_end(self, max_lookahead: Int) -> (Int, DeadEnd)? {
  claim if result is some((_, dead_end)) { dead_end.chain.size < max_lookahead }

  for lookahead in 1..=max_lookahead {
    for place, link in @links {
      if @is_met[link.first] or not @open[link.first].has(place) { continue }
      if @follow([place], [], lookahead) is some(dead_end) { return (place, dead_end) }
    }
  }

  none
}

// Pictures dominoes at these places, of which all but the first are forced as `chain` says, and
// looks for a need that the latest one strands. Each forced domino has to be a consequence of the
// one just before it, so that a person can follow the line of thought.
fn Pad.follow(self, pictured: [Int], chain: [Forced], lookahead: Int) -> DeadEnd? {
  claim if chain.size < pictured.size <= lookahead and result is some(dead_end) {
    dead_end.chain.size < lookahead
  }

  for need in @disturbed_by(pictured[pictured.size - 1]) {
    if pictured.any(place => @needs[place].has(need)) { continue }

    left = @open[need].filter(place => not pictured.any(laid => @share_a_need(laid, place)))
    if left.is_empty() {
      return DeadEnd { place: @links[pictured[0]].place, chain, stranded: @names[need] }
    }

    if left is [only] and pictured.size < lookahead {
      forced = Forced { need: @names[need], place: @links[only].place }
      found = @follow(pictured + [only], chain + [forced], lookahead)
      if found is not none { return found }
    }
  }

  none
}

// Lists the needs that would lose a place if a domino were laid at this one.
fn Pad.disturbed_by(self, place: Int) -> List<Int> {
  var disturbed = List<Int>()
  for need in @needs[place] {
    for rival in @open[need] {
      for other_need in @needs[rival] { disturbed.push_unique(other_need) }
    }
  }

  disturbed
}

fn Pad.share_a_need(self, one: Int, other: Int) -> Bool {
  @needs[one].any(need => @needs[other].has(need))
}
