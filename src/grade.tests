import ./reasoning { DeadEnd, Forced }
import ./samples { across }

const forced = Forced { need: :square(across(0, 0).first), place: across(0, 0) }

fn picturing(dominoes: Int) -> Step {
  chain = List.filled(dominoes - 1, forced)
  :rule_out(DeadEnd { place: across(0, 1), chain, stranded: forced.need })
}

test "the hardest step sets the grade, and none allows more than three dominoes" {
  expect grade_of([:lay(forced)]) == :easy
  expect grade_of([picturing(1), :lay(forced)]) == :medium
  expect grade_of([picturing(1), picturing(2), :lay(forced)]) == :hard
  expect grade_of([picturing(3), picturing(1)]) == :hard
  expect grade_of([:lay(forced), picturing(each(4..=7))]) is none
}
