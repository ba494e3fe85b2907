// How hard a puzzle's reasoning is.
import ./reasoning { Step }

// `lookahead` is how many dominoes the solver may have to picture before seeing a dead end.
pub table Grade | lookahead: Int | title: Str {
  easy          | 0              | "Easy"
  medium        | 1              | "Medium"
  hard          | 3              | "Hard"
}

// Laying a forced domino takes no picturing.
pub fn dominoes_pictured(step: Step) -> Int {
  match step {
    :lay(_) => 0
    :rule_out(dead_end) => 1 + dead_end.chain.size
  }
}

// Returns the easiest grade that allows all of these steps, or none if one looks too far ahead.
pub fn grade_of(steps: [Step]) -> Grade? {
  claim every grade: Grade {
    (result is some(found) and found.lookahead <= grade.lookahead)
      == steps.all(step => dominoes_pictured(step) <= grade.lookahead)
  }

  Grade.all.first_where(grade => steps.all(step => dominoes_pictured(step) <= grade.lookahead))
}
