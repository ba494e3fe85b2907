// The steps that a person takes to solve a puzzle, and a check that they hold. The check is proved
// never to rule out a domino of any answer, so the code that finds the steps needn't be trusted.
import ./grid { Grid, is_answer }
import ./impasse { forces_nothing, strands_nothing, blocks }
import ./shapes { Place, Square, places_among }
import ./tiles { Tile }

// Something that an answer has exactly one domino for.
pub type Need = square(Square) | tile(Tile)

// A need that has only this place left: a square with one free neighbor, or a unique pair.
pub data Forced { need: Need, place: Place }

// A domino at `place` would force those in `chain`, and then `stranded` would have no place left.
pub data DeadEnd { place: Place, chain: List<Forced>, stranded: Need }

pub type Step = lay(Forced) | rule_out(DeadEnd)

// The dominoes that the steps draw, each with its reason.
pub spec fn drawn_by(steps: [Step]) -> [Forced] {
  steps.filter_map(step => if step is :lay(forced) { some(forced) } else { none })
}

pub fn is_real(grid: Grid, need: Need) -> Bool {
  match need {
    :square(square) => grid.numbers.has(square)
    :tile(tile) => tile.high <= grid.set
  }
}

pub fn meets(grid: Grid, place: Place, need: Need) -> Bool {
  match need {
    :square(square) => place.covers(square)
    :tile(tile) => grid.tile_at(place) == tile
  }
}

// Whether two different places share a square, or would hold the same domino.
pub fn are_rivals(grid: Grid, one: Place, other: Place) -> Bool {
  one != other
    and (other.covers(one.first)
      or other.covers(one.second)
      or grid.tile_at(one) == grid.tile_at(other))
}

pub spec fn is_within(layout: [Place], open: [Place]) -> Bool {
  every place in layout { open.has(place) }
}

// Returns the places that stay open once a domino is laid at this one.
pub fn after_laying(grid: Grid, open: [Place], laid: Place) -> List<Place> {
  claim every answer: List<Place> {
    if is_answer(grid, answer) and is_within(answer, open) and answer.has(laid) {
      is_within(answer, result)
    }
  }

  claim every place in open { are_rivals(grid, laid, place) or result.has(place) }

  open.filter(place => not are_rivals(grid, laid, place))
}

// Lays a forced domino, or returns none if its need has another place.
pub fn after_forced(grid: Grid, open: [Place], forced: Forced) -> List<Place>? {
  claim every answer: List<Place> {
    if is_answer(grid, answer) and is_within(answer, open) and result is some(left) {
      answer.has(forced.place) and is_within(answer, left)
    }
  }

  claim every stuck: List<Place> {
    if forces_nothing(grid, stuck) and is_within(stuck, open) and result is some(left) {
      is_within(stuck, left)
    }
  }

  if not is_real(grid, forced.need) { return none }
  if open.any(place => place != forced.place and meets(grid, place, forced.need)) { return none }
  after_laying(grid, open, forced.place)
}

pub fn is_dead_end(grid: Grid, open: [Place], dead_end: DeadEnd) -> Bool {
  claim every answer: List<Place> {
    if result and is_answer(grid, answer) and is_within(answer, open) {
      not answer.has(dead_end.place)
    }
  }

  claim every stuck: List<Place> {
    if result
        and dead_end.chain.is_empty()
        and strands_nothing(grid, stuck)
        and is_within(stuck, open) {
      not stuck.has(dead_end.place)
    }
  }

  var left = after_laying(grid, open, dead_end.place)
  prove every stuck: List<Place> {
    if strands_nothing(grid, stuck)
        and is_within(stuck, open)
        and stuck.has(dead_end.place)
        and is_real(grid, dead_end.stranded) {
      left.any(place => meets(grid, place, dead_end.stranded))
    }
  }

  spec at_first = left
  for forced in dead_end.chain {
    invariant if dead_end.chain.is_empty() { left == at_first }
    invariant every answer: List<Place> {
      if is_answer(grid, answer) and is_within(answer, open) and answer.has(dead_end.place) {
        is_within(answer, left)
      }
    }

    left = after_forced(grid, left, forced) else return false
  }

  // An answer has a domino for every need, so it can't lie within places that have none.
  prove every answer: List<Place> {
    if is_answer(grid, answer) and is_real(grid, dead_end.stranded) {
      answer.any(place => meets(grid, place, dead_end.stranded))
    }
  }

  is_real(grid, dead_end.stranded) and not left.any(place => meets(grid, place, dead_end.stranded))
}

// Each domino that the steps draw is in the layout.
pub spec fn draws_within(steps: [Step], layout: [Place]) -> Bool {
  every step in steps {
    if step is :lay(forced) { layout.has(forced.place) }
  }
}

// The place is on the board, and none of these dominoes is its rival.
pub spec fn is_open(grid: Grid, drawn: [Place], place: Place) -> Bool {
  grid.tile_at(place) is not none and not drawn.any(laid => are_rivals(grid, laid, place))
}

// Returns the places that are open when these dominoes are drawn, and nothing is ruled out.
pub fn open_places(grid: Grid, drawn: [Place]) -> List<Place> {
  claim every answer: List<Place> {
    if is_answer(grid, answer) and is_within(drawn, answer) { is_within(answer, result) }
  }

  claim every place: Place { result.has(place) == is_open(grid, drawn, place) }

  var open = places_among(grid.numbers.keys())
  for at, place in drawn {
    invariant every other: Place { open.has(other) == is_open(grid, drawn[..at], other) }

    open = after_laying(grid, open, place)
  }

  open
}

// Follows the steps from a grid that has just these dominoes drawn in, and returns the places where
// a domino could still lie. Returns none if a step doesn't follow from those before it.
pub fn places_left(grid: Grid, steps: [Step], drawn_in: [Place] = []) -> List<Place>? {
  claim every answer: List<Place> {
    if is_answer(grid, answer) and is_within(drawn_in, answer) and result is some(left) {
      is_within(answer, left) and draws_within(steps, answer)
    }
  }

  claim every stuck: List<Place> {
    if blocks(grid, stuck, steps, drawn_in) and result is some(left) { is_within(stuck, left) }
  }

  var open = open_places(grid, drawn_in)
  for at, step in steps {
    // An impasse stays open, which is why no easier grade can finish.
    invariant every stuck: List<Place> {
      if blocks(grid, stuck, steps, drawn_in) { is_within(stuck, open) }
    }

    // So does every answer, which is why there's only one if just the key is left.
    invariant every answer: List<Place> {
      if is_answer(grid, answer) and is_within(drawn_in, answer) {
        is_within(answer, open) and draws_within(steps[..at], answer)
      }
    }

    match step {
      :lay(forced) => open = try after_forced(grid, open, forced)
      :rule_out(dead_end) => {
        if not is_dead_end(grid, open, dead_end) { return none }
        open.retain(place => place != dead_end.place)
      }
    }
  }

  open
}
