// How hard a puzzle's reasoning is.
import ./reasoning { Step }

// `lookahead` is how many dominoes the solver may have to picture before seeing a dead end.
pub table Grade | lookahead: Int | title: Str {
  easy          | 0              | "Easy"
  medium        | 1              | "Medium"
  hard          | 3              | "Hard"
}

// Laying a forced domino takes no picturing.
pub fn dominoes_pictured(step: Step) -> Int {
  match step {
    :lay(_) => 0
    :rule_out(dead_end) => 1 + dead_end.chain.size
  }
}

// What each grade promises the solver, as README.md puts it. Easy never rules a place out, medium
// may if a domino there would strand something, and hard may follow one or two more dominoes first.
pub spec fn allows(grade: Grade, step: Step) -> Bool {
  :rule_out(dead_end) = step else return true
  match grade {
    :easy => false
    :medium => dead_end.chain.is_empty()
    :hard => dead_end.chain.size <= 2
  }
}

// Returns the easiest grade that allows all of these steps, or none if one looks too far ahead.
pub fn grade_of(steps: [Step]) -> Grade? {
  claim every grade: Grade {
    (result is some(found) and found.lookahead <= grade.lookahead)
      == steps.all(step => dominoes_pictured(step) <= grade.lookahead)
  }

  claim if result is some(found) { steps.all(step => allows(found, step)) }
  claim (result is not none) == steps.all(step => allows(:hard, step))

  Grade.all.first_where(grade => steps.all(step => dominoes_pictured(step) <= grade.lookahead))
}
