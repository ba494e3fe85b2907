// A finished puzzle. Only one that has passed its checks can be made, so only those are printed.
import ./grade { Grade, allows, grade_of }
import ./grid { Grid, is_answer }
import ./impasse { is_impasse }
import ./reasoning { Step, are_rivals, draws_within, is_within, places_left }
import ./shapes { Place }

// A puzzle is bare when it's made, and started once `with_start` has drawn in any first dominoes.
// Its steps and its grade are those of the numbers with `drawn_in` on the board.
pub type Puzzle {
  pub readonly grid: Grid,
  pub readonly key: List<Place>,
  pub readonly drawn_in: List<Place>,
  pub readonly steps: List<Step>,
  pub readonly grade: Grade,
  pub readonly bare_grade: Grade,
}
  // The key covers the board, and has each domino of the set exactly once.
  claim is_answer(@grid, @key)

  // There's no other way to draw the borders.
  claim every answer: List<Place>, place: Place {
    if is_answer(@grid, answer) { answer.has(place) == @key.has(place) }
  }

  claim is_within(@drawn_in, @key)

  // The steps hold, and leave nothing but the key.
  claim places_left(@grid, @steps, @drawn_in) == @key
  claim draws_within(@steps, @key)
  claim grade_of(@steps) == @grade

  // No step looks further ahead than the grade promises.
  claim @steps.all(step => allows(@grade, step))

  // No easier reasoning would do: whichever steps it takes, a wrong place is still open.
  claim every easier: Grade, tried: List<Step> {
    if Int(easier) < Int(@grade) and tried.all(step => allows(easier, step)) {
      if places_left(@grid, tried, @drawn_in) is some(left) {
        left.any(place => not @key.has(place))
      }
    }
  }

// Returns the bare puzzle's grade, if the start has lowered it.
pub fn Puzzle.lowered_from(self) -> Grade? {
  if @grade == @bare_grade { none } else { @bare_grade }
}

// Returns none unless the steps lead from the bare numbers to an answer, and some grade allows
// them. Unless that's easy, `impasse` has to show where the grade below it gets stuck.
pub fn Puzzle.check(take grid: Grid, take steps: List<Step>, impasse: [Place] = []) -> Puzzle? {
  claim if result is some(puzzle) {
    identical(puzzle.grid, old grid)
      and puzzle.steps == old steps
      and puzzle.drawn_in.is_empty()
      and puzzle.bare_grade == puzzle.grade
  }

  key = try places_left(grid, steps)
  if not grid.is_solved_by(key) { return none }
  grade = try honest_grade(grid, key, [], steps, impasse)
  Puzzle { grid, key, drawn_in: [], steps, grade, bare_grade: grade }
}

// Checks the same of steps and an impasse that begin with some of the key's dominoes drawn in.
pub fn Puzzle.check_start(self, drawn_in: [Place], steps: [Step], impasse: [Place]) -> Puzzle? {
  claim if result is some(started) {
    identical(started.grid, @grid)
      and started.drawn_in == drawn_in
      and started.steps == steps
      and started.bare_grade == @bare_grade
  }

  if not drawn_in.all(place => @key.has(place)) { return none }
  if places_left(@grid, steps, drawn_in) != @key { return none }
  grade = try honest_grade(@grid, @key, drawn_in, steps, impasse)
  Puzzle { ..self, drawn_in, steps, grade }
}

// Returns the steps' grade, if no easier one would do. Above easy, the grade below has to be stuck
// at `impasse`, whose places are open with `drawn_in` on the board and include a wrong one.
fn honest_grade(
  grid: Grid,
  key: [Place],
  drawn_in: [Place],
  steps: [Step],
  impasse: [Place],
) -> Grade? {
  grade = try grade_of(steps)
  if grade == :easy { return grade }

  if impasse.any(place => drawn_in.any(laid => are_rivals(grid, laid, place))) { return none }
  if impasse.all(place => key.has(place)) { return none }
  if not is_impasse(grid, impasse, looks_ahead: grade == :hard) { return none }
  grade
}
