// The dominoes that are drawn in to start the solver off. They're the first that the steps draw.
import ./board { Board }
import ./detours { remove_detours }
import ./grade { Grade, dominoes_pictured }
import ./puzzle { Puzzle }
import ./reasoning { Step, drawn_by, places_left }
import ./shapes { Place }
import ./solver { Attempt }
import ./tiles { Tile }

// It's the same puzzle, with just `count` dominoes drawn in, in the order of the bare one's steps.
// Unless that lowers the grade, its steps are the rest of the bare one's.
pub spec fn is_started_from(bare: Puzzle, count: Size, started: Puzzle) -> Bool {
  identical(started.grid, bare.grid)
    and started.bare_grade == bare.bare_grade
    and started.drawn_in.size == count
    and started.drawn_in == drawn_by(bare.steps).map(forced => forced.place).first_items(count)
    and (count > 0 or identical(started, bare))
    and (started.grade.lookahead < bare.grade.lookahead
      or are_rest_of(bare.steps, count, started.steps))
}

// `rest` draws all but the first `count` dominoes of these steps, in the same order and for the
// same reasons, and has the same rule-outs.
pub spec fn are_rest_of(steps: [Step], count: Size, rest: [Step]) -> Bool {
  count <= drawn_by(steps).size
    and drawn_by(rest) == drawn_by(steps)[count..]
    and rest.filter(step => step is :rule_out(_)) == steps.filter(step => step is :rule_out(_))
}

// Some grade below this one allows all of the steps.
spec fn are_easier_than(grade: Grade, steps: [Step]) -> Bool {
  any easier: Grade {
    easier.lookahead < grade.lookahead
      and steps.all(step => dominoes_pictured(step) <= easier.lookahead)
  }
}

// Draws in the first dominoes, and grades what's left. If an easier grade can finish that, the
// steps are that grade's. Otherwise they're the bare puzzle's, apart from drawing those dominoes.
pub fn with_start(board: Board, bare: Puzzle, count: Size) -> Puzzle {
  require bare.drawn_in.is_empty()
  claim is_started_from(bare, count, result)

  if count == 0 { return bare }

  drawn_in = dominoes_in_order(bare)[..count]
  attempts = try_easier_grades(board, bare, drawn_in)
  steps = match attempts.first_where(attempt => attempt.is_finished()) {
    some(finished) => remove_detours(bare.grid, finished.steps)
    none => skip_first_dominoes(bare.steps, count)
  }

  // Any steps but the bare puzzle's own will lower the grade.
  prove are_easier_than(bare.grade, steps) or are_rest_of(bare.steps, count, steps)

  // The check asks where the grade just below the steps' own gets stuck. The attempts go up one
  // grade at a time, so that's the last of them that didn't finish. Easy has no grade below it.
  impasse: List<Place> = match attempts.last_where(attempt => not attempt.is_finished()) {
    some(stuck) =>
      places_left(bare.grid, stuck.steps, drawn_in) else panic("the solver's steps hold")
    none => []
  }

  bare.check_start(drawn_in, steps, impasse)
    else panic("the steps lead from the start to the key, and easier ones don't")
}

// Solves from the start with each grade below the bare puzzle's, easiest first, until one finishes.
fn try_easier_grades(board: Board, bare: Puzzle, drawn_in: [Place]) -> List<Attempt> {
  claim every attempt in result { are_easier_than(bare.grade, attempt.steps) }

  numbers = board.squares.map(square => bare.grid.numbers.get(square) else panic("it's its board"))
  var attempts = List<Attempt>()
  for easier in Grade.all.filter(grade => grade.lookahead < bare.grade.lookahead) {
    if attempts.any(attempt => attempt.is_finished()) { break }
    attempts.push(solver.solve(board, numbers, easier, drawn_in))
  }

  attempts
}

// Leaves out the steps that draw the first `count` dominoes. The rule-outs among those stay, since
// later steps may rely on them.
fn skip_first_dominoes(steps: [Step], count: Size) -> List<Step> {
  claim if count <= drawn_by(steps).size { are_rest_of(steps, count, result) }

  var rest = List<Step>(), skipped = 0
  for at, step in steps {
    invariant skipped == min(count, drawn_by(steps[..at]).size)
    invariant drawn_by(rest) == drawn_by(steps[..at])[skipped..]

    if step is :lay(_) and skipped < count { skipped += 1 } else { rest.push(step) }
  }

  rest
}

// The domino that the steps draw first. It doesn't say where that lies.
pub fn next_domino(puzzle: Puzzle) -> Tile {
  claim drawn_by(puzzle.steps).first() is some(next) and puzzle.grid.tile_at(next.place) == result

  puzzle.grid.tile_on_board(dominoes_in_order(puzzle)[0])
}

fn dominoes_in_order(puzzle: Puzzle) -> List<Place> {
  claim result == drawn_by(puzzle.steps).map(forced => forced.place)

  puzzle.steps.filter_map(step => if step is :lay(forced) { some(forced.place) } else { none })
}
