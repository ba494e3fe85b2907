// Rearranges the dominoes until reasoning recovers them.
import random { Rng }
import ./arrangement { Arrangement }
import ./board { Board }
import ./puzzle { Puzzle }
import ./solver { Attempt }

// How long to search before giving up. These are counts and not times, so that a seed always gives
// the same puzzle.
const max_fresh_starts = 200
const max_fruitless_exchanges = 200

// Returns none if the search gives up.
pub fn make(board: Board, seed: Int) -> Puzzle? {
  var rng = random.new(seed)
  for _ in 0..max_fresh_starts {
    (laid, attempt) = improve(board, Arrangement.shuffled(board, edit rng), edit rng)
    if not attempt.unsettled.is_empty() { continue }

    return Puzzle.check(laid.grid(board), attempt.steps)
      else panic("the solver's steps lead to an answer")
  }

  none
}

// Moves dominoes that the solver couldn't find, and keeps each move that leaves it no worse off.
fn improve(board: Board, take start: Arrangement, edit rng: Rng) -> (Arrangement, Attempt) {
  var laid = start, best = solver.solve(board, laid.numbers), fruitless = 0
  while fruitless < max_fruitless_exchanges {
    one = rng.choice(best.unsettled) else break
    other = rng.below(board.squares.size)
    laid.exchange(one, other)

    attempt = solver.solve(board, laid.numbers)
    fruitless = if attempt.unsettled.size < best.unsettled.size { 0 } else { fruitless + 1 }
    if attempt.unsettled.size <= best.unsettled.size {
      best = attempt
    } else {
      laid.exchange(one, other)
    }
  }

  (laid, best)
}
