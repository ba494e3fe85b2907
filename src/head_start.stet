// The dominoes that are drawn in to start the solver off. They're the first that the steps draw.
import ./board { Board }
import ./detours { remove_detours }
import ./grade { Grade }
import ./puzzle { Puzzle }
import ./reasoning { drawn_by, places_left }
import ./shapes { Place }
import ./solver { Attempt }
import ./tiles { Tile }

// It's the same puzzle, with just `count` dominoes drawn in, in the order of the bare one's steps.
pub spec fn is_started_from(bare: Puzzle, count: Size, started: Puzzle) -> Bool {
  identical(started.grid, bare.grid)
    and started.bare_grade == bare.bare_grade
    and started.drawn_in.size == count
    and started.drawn_in == drawn_by(bare.steps).map(forced => forced.place).first_items(count)
}

// Draws in the first dominoes, and grades what's left. If an easier grade can finish that, the
// steps are that grade's. Otherwise they're the bare puzzle's, apart from drawing those dominoes.
pub fn with_start(board: Board, bare: Puzzle, count: Size) -> Puzzle {
  require bare.drawn_in.is_empty()
  claim is_started_from(bare, count, result)

  if count == 0 { return bare }

  drawn_in = dominoes_in_order(bare)[..count]
  attempts = try_easier_grades(board, bare, drawn_in)
  steps = match attempts.first_where(attempt => attempt.is_finished()) {
    some(finished) => remove_detours(bare.grid, finished.steps)
    none => bare.steps.filter(step => not (step is :lay(forced) and drawn_in.has(forced.place)))
  }

  // The check asks where the grade just below the steps' own gets stuck. The attempts go up one
  // grade at a time, so that's the last of them that didn't finish. Easy has no grade below it.
  impasse: List<Place> = match attempts.last_where(attempt => not attempt.is_finished()) {
    some(stuck) =>
      places_left(bare.grid, stuck.steps, drawn_in) else panic("the solver's steps hold")
    none => []
  }

  bare.check_start(drawn_in, steps, impasse)
    else panic("the steps lead from the start to the key, and easier ones don't")
}

// Solves from the start with each grade below the bare puzzle's, easiest first, until one finishes.
fn try_easier_grades(board: Board, bare: Puzzle, drawn_in: [Place]) -> List<Attempt> {
  numbers = board.squares.map(square => bare.grid.numbers.get(square) else panic("it's its board"))
  var attempts = List<Attempt>()
  for easier in Grade.all.filter(grade => grade.lookahead < bare.grade.lookahead) {
    if attempts.any(attempt => attempt.is_finished()) { break }
    attempts.push(solver.solve(board, numbers, easier, drawn_in))
  }

  attempts
}

// The domino that the steps draw first. It doesn't say where that lies.
pub fn next_domino(puzzle: Puzzle) -> Tile {
  claim drawn_by(puzzle.steps).first() is some(next) and puzzle.grid.tile_at(next.place) == result

  puzzle.grid.tile_on_board(dominoes_in_order(puzzle)[0])
}

fn dominoes_in_order(puzzle: Puzzle) -> List<Place> {
  claim result == drawn_by(puzzle.steps).map(forced => forced.place)

  puzzle.steps.filter_map(step => if step is :lay(forced) { some(forced.place) } else { none })
}
