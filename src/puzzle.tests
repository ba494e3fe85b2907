import ./reasoning { DeadEnd, Forced, Need }
import ./samples { across, down, grid_of, puzzle_for, started, usual_shape }
import ./shapes { Square, places_among }
import ./tiles { Tile }

fn tile(one: Int, other: Int) -> Need { :tile(Tile.of(one, other)) }
fn square(row: Int, column: Int) -> Need { :square(Square { row, column }) }
fn lay(need: Need, place: Place) -> Step { :lay(Forced { need, place }) }

fn rule_out(place: Place, stranded: Need, take chain: List<Forced> = []) -> Step {
  :rule_out(DeadEnd { place, chain, stranded })
}

// A strip whose only answer is 0-0, 0-1, 1-1.
const strip = grid_of(1, "000111")

const strip_steps: List<Step> = [
  lay(tile(0, 1), across(0, 2)),
  lay(square(0, 0), across(0, 0)),
  lay(square(0, 5), across(0, 4)),
]

test "steps that hold give the key" {
  expect Puzzle.check(strip, strip_steps)?.key == [across(0, 0), across(0, 2), across(0, 4)]
}

test "steps that stop short are rejected" {
  expect Puzzle.check(grid_of(1, "001/101"), []) is none
  expect Puzzle.check(strip, []) is none
}

test "a guess is rejected, even if it leads to an answer" {
  // The 0-0 can lie across the top or down the left, and both work.
  two_answers = grid_of(1, "001/011")
  expect two_answers.is_solved_by([down(0, 0), down(0, 1), down(0, 2)])
  expect places_left(two_answers, [lay(tile(0, 0), down(0, 0))]) is none
  expect places_left(two_answers, [lay(square(0, 0), down(0, 0))]) is none
}

test "a square off the board, or a domino outside the set, forces nothing" {
  expect places_left(strip, [lay(square(3, 3), across(0, 1))]) is none
  expect places_left(strip, [lay(tile(2, 2), across(0, 1))]) is none
  expect places_left(strip, [rule_out(across(0, 0), tile(2, 2))]) is none
}

test "a place is ruled out only if it strands what the step says" {
  expect places_left(strip, [rule_out(across(0, 1), square(0, 0))])?.size == 4
  expect places_left(strip, [rule_out(across(0, 1), tile(0, 1))])?.size == 4
  expect places_left(strip, [rule_out(across(0, 1), square(0, 5))]) is none
}

test "each link of a what-if has to be forced" {
  // The 0-0 in the second place leaves the fourth square one neighbor, which strands the last.
  forced = Forced { need: square(0, 3), place: across(0, 3) }
  expect places_left(strip, [rule_out(across(0, 1), square(0, 5), [forced])])?.size == 4

  guess = Forced { need: square(0, 4), place: across(0, 3) }
  expect places_left(strip, [rule_out(across(0, 1), square(0, 5), [guess])]) is none
}

test "a needless what-if doesn't make an easy puzzle medium" {
  padded = [rule_out(across(0, 1), square(0, 0))] + strip_steps
  key = [across(0, 0), across(0, 2), across(0, 4)]
  expect places_left(strip, padded) == key

  // Try every impasse that could be offered, even with a place that's off the board.
  var offered = List<Place>()
  for place in places_among(strip.numbers.keys()) + [across(3, 3)] {
    if each(false, true) { offered.push(place) }
  }

  expect Puzzle.check(strip, padded, offered) is none
}

test "a start has to be in the key, and its steps begin with it drawn in" {
  bare = Puzzle.check(strip, strip_steps) else panic("the steps hold")
  expect bare.check_start([across(0, 2)], strip_steps[1..], [])?.drawn_in == [across(0, 2)]
  expect bare.check_start([across(0, 1)], strip_steps, []) is none
  expect bare.check_start([], [], []) is none
}

test "the bare numbers' impasse doesn't keep up a grade that a start has lowered" {
  shape = usual_shape(6, is_frame: false)
  bare = puzzle_for(6, shape, :medium, 18)
  stuck_at = bare.steps.find_where(step => step is :rule_out(_)) else panic("it's medium")
  impasse = places_left(bare.grid, bare.steps[..stuck_at]) else panic("the steps hold")
  expect bare.check_start([], bare.steps, impasse)?.grade == :medium
  expect bare.check_start(started(bare, shape, 3).drawn_in, bare.steps, impasse) is none
}
