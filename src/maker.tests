import ./model
import ./reasoning { DeadEnd, Forced, Need }
import ./samples { SmallSet, key_of, numbers_of, puzzle_for, usual_shape }
import ./shapes { Extent, Shape }

test "trying every layout finds the key, and nothing else" (
  set: SmallSet,
  is_frame: Bool,
  grade: Grade,
  seed: u32,
) {
  set_time_limit(120s)
  shape = usual_shape(set, is_frame)
  made = puzzle_for(set, shape, grade, seed)
  expect made.grid.numbers.keys() == shape.squares()
  expect model.all_answers(numbers_of(made, shape), set) == [key_of(made)]
}

test "no easier reasoning would do" (set: SmallSet, is_frame: Bool, grade: Grade, seed: u32) {
  set_time_limit(120s)
  shape = usual_shape(set, is_frame)
  made = puzzle_for(set, shape, grade, seed)
  numbers = numbers_of(made, shape)
  expect model.is_settled(numbers, set, looks_ahead: false) == (grade == :easy)
  expect model.is_settled(numbers, set, looks_ahead: true) == (grade != :hard)
}

test "the reasoning has no step that could be left out" (set: SmallSet, grade: Grade, seed: u32) {
  set_time_limit(120s)
  made = puzzle_for(set, usual_shape(set, is_frame: false), grade, seed)
  for at, step in made.steps {
    if step is :rule_out(_) {
      expect places_left(made.grid, made.steps[..at] + made.steps[at + 1..]) != made.key
    }
  }
}

test "double-two and double-three have easy puzzles" (is_frame: Bool, seed: u32) {
  set = each(2, 3)
  shape = usual_shape(set, is_frame)
  made = puzzle_for(set, shape, :easy, seed)
  expect model.all_answers(numbers_of(made, shape), set) == [key_of(made)]
}

test "it gives up on a grade that the board can't have" {
  // A strip unravels from its ends, whatever its numbers.
  strip = Board(2, Shape { outer: Extent { columns: 12, rows: 1 } })
  expect make(strip, :medium, 1) is none
}

test "the smallest and the thinnest boards have puzzles" {
  (set, columns, rows) = each((1, 3, 2), (1, 1, 6), (6, 56, 1), (6, 2, 28), (6, 14, 4))
  board = Board(set, Shape { outer: Extent { columns, rows } })
  made = make(board, :easy, 1) else panic("no puzzle was found")
  expect model.all_answers(numbers_of(made, board.shape), set) == [key_of(made)]
}

test "a seed always gives the same puzzle, and another seed gives another" {
  board = Board(6, usual_shape(6, is_frame: false))
  expect make(board, :easy, 7)?.grid == make(board, :easy, 7)?.grid
  expect make(board, :easy, 7)?.grid != make(board, :easy, 8)?.grid
}

test "a needlessly long what-if doesn't make a medium puzzle hard" (seed: u32) {
  made = puzzle_for(4, usual_shape(4, is_frame: false), :medium, seed)
  impasse = find_impasse(made.grid, made.steps, :medium)

  // Once the key is laid, any of its dominoes is forced, and any other place strands a square.
  wrong = impasse.first_where(place => not made.key.has(place)) else panic("it's an impasse")
  rival = made.key.first_where(place => place.covers(wrong.first)) else panic("the key covers it")
  stranded = Need.square(if wrong.covers(rival.first) { rival.second } else { rival.first })
  chain: List<Forced> = [Forced { need: stranded, place: rival }]
  padded = made.steps + [:rule_out(DeadEnd { place: wrong, chain, stranded })]
  expect places_left(made.grid, padded) == made.key and grade_of(padded) == :hard
  expect Puzzle.check(made.grid, padded, impasse) is none
}
