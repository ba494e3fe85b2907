// Rearranges the dominoes until reasoning recovers them.
import random { Rng }
import ./arrangement { Arrangement }
import ./board { Board }
import ./detours { remove_detours }
import ./grade { Grade, grade_of }
import ./grid { Grid }
import ./puzzle { Puzzle }
import ./reasoning { Step, places_left }
import ./shapes { Place }
import ./solver { Attempt }

// How long to search before giving up. These are counts and not times, so that a seed always gives
// the same puzzle. A small board gets more fresh starts, since they're quick and few of them are
// hard.
const max_squares_shuffled = 100_000
const max_fruitless_exchanges_per_square = 2

// From this set up, the usual rectangle and the usual frame both have puzzles of every grade.
pub const smallest_set_for_every_grade = 4

// Returns none if the search gives up.
pub fn make(board: Board, grade: Grade, seed: Int) -> Puzzle? {
  claim if result is some(bare) { bare.grade == grade and bare.grid.set == board.set }
  claim if result is some(bare) { bare.bare_grade == grade and bare.drawn_in.is_empty() }
  claim if result is some(bare) { bare.grid.fills(board.shape) }

  var rng = random.new(seed)
  for _ in 0..max_squares_shuffled / board.squares.size {
    (laid, attempt) = search(board, grade, edit rng)
    if not attempt.is_finished() or grade_of(attempt.steps) != grade { continue }

    grid = laid.grid(board)
    impasse = find_impasse(grid, attempt.steps, grade)
    bare = Puzzle.check(grid, remove_detours(grid, attempt.steps), impasse)
      else panic("the solver's steps lead to an answer, and easier ones don't")
    if bare.grade != grade {
      panic("no easier step could stand in for the solver's hardest")
    }

    return bare
  }

  none
}

// Returns the places that were open when the solver first needed this grade's reasoning. It always
// takes the easiest step that there is, so anything easier is stuck there.
fn find_impasse(grid: Grid, steps: [Step], grade: Grade) -> List<Place> {
  at = steps.find_where(step => grade_of([step]) == grade) else panic("a step has this grade")
  places_left(grid, steps[..at]) else panic("the solver's steps hold")
}

// Starts from a fresh shuffle, moves dominoes that the solver couldn't find, and keeps each move
// that leaves it no worse off.
fn search(board: Board, limit: Grade, edit rng: Rng) -> (Arrangement, Attempt) {
  var laid = Arrangement.shuffled(board, edit rng)
  var best = solver.solve(board, laid.numbers, limit), fruitless = 0
  while fruitless < max_fruitless_exchanges_per_square * board.squares.size {
    one = rng.choice(best.unsettled) else break
    other = rng.below(board.squares.size)
    laid.exchange(one, other)

    attempt = solver.solve(board, laid.numbers, limit)
    fruitless = if attempt.unsettled.size < best.unsettled.size { 0 } else { fruitless + 1 }
    if attempt.unsettled.size <= best.unsettled.size {
      best = attempt
    } else {
      laid.exchange(one, other)
    }
  }

  (laid, best)
}
