// A finished puzzle. Only one that has passed its checks can be made, so only those are printed.
import ./grade { Grade, allows, grade_of }
import ./grid { Grid, is_answer }
import ./impasse { is_impasse }
import ./reasoning { Step, draws_within, places_left }
import ./shapes { Place }

pub type Puzzle {
  pub readonly grid: Grid,
  pub readonly key: List<Place>,
  pub readonly steps: List<Step>,
  pub readonly grade: Grade,
}
  // The key covers the board, and has each domino of the set exactly once.
  claim is_answer(@grid, @key)

  // There's no other way to draw the borders.
  claim every answer: List<Place>, place: Place {
    if is_answer(@grid, answer) { answer.has(place) == @key.has(place) }
  }

  // The steps hold, and leave nothing but the key.
  claim places_left(@grid, @steps) == @key
  claim draws_within(@steps, @key)
  claim grade_of(@steps) == @grade

  // No step looks further ahead than the grade promises.
  claim @steps.all(step => allows(@grade, step))

  // No easier reasoning would do: whichever steps it takes, a wrong place is still open.
  claim every easier: Grade, tried: List<Step> {
    if Int(easier) < Int(@grade) and tried.all(step => allows(easier, step)) {
      if places_left(@grid, tried) is some(left) { left.any(place => not @key.has(place)) }
    }
  }

// Returns none unless the steps lead from the bare numbers to an answer, and some grade allows
// them. Unless that's easy, `impasse` has to show where the grade below it gets stuck.
pub fn Puzzle.check(take grid: Grid, take steps: List<Step>, impasse: [Place] = []) -> Puzzle? {
  claim if result is some(puzzle) {
    identical(puzzle.grid, old grid) and puzzle.steps == old steps
  }

  key = try places_left(grid, steps)
  if not grid.is_solved_by(key) { return none }
  grade = try grade_of(steps)
  if grade != :easy {
    if impasse.all(place => key.has(place)) { return none }
    if not is_impasse(grid, impasse, looks_ahead: grade == :hard) { return none }
  }

  Puzzle { grid, key, steps, grade }
}
