import ./grade { Grade }
import ./model { Spot }
import ./plain_text
import ./samples { SmallSet, across, down, grid_of, key_of, numbers_of, puzzle_for, usual_shape }
import ./sentence_reader { Reader, read_rule_out }
import ./tiles { Tile }

const sample = grid_of(2, "0011/2202/1120")
const corner = Square { row: 0, column: 3 }

test "a forced domino says what forced it" {
  expect describe_step(sample, :lay(Forced { need: :tile(Tile.of(0, 0)), place: across(0, 0) }))
    == "The 0-0 fits in only one place: row 1, columns 1 and 2."
  expect describe_step(sample, :lay(Forced { need: :square(corner), place: down(0, 3) }))
    == "The square at row 1, column 4 has one partner left: draw the 1-2 at rows 1 and 2, column 4."
}

test "a dead end follows its chain to what's stranded" {
  at_once = DeadEnd { place: down(0, 0), chain: [], stranded: :tile(Tile.of(0, 0)) }
  expect describe_step(sample, :rule_out(at_once))
    == "Rule out the 0-2 at rows 1 and 2, column 1. It would leave no place for the 0-0."

  chain: List<Forced> = [Forced { need: :tile(Tile.of(1, 1)), place: across(2, 0) }]
  expect describe_step(sample, :rule_out(DeadEnd { ..at_once, chain, stranded: :square(corner) }))
    == "Rule out the 0-2 at rows 1 and 2, column 1. It would force the 1-1 at row 3, columns 1 and 2, "
      + "which would strand the square at row 1, column 4."
}

test "a dead end can name its squares by letter, the upper or left one first" {
  chain: List<Forced> = [Forced { need: :tile(Tile.of(1, 1)), place: across(2, 0) }]
  dead_end = DeadEnd { place: down(0, 0), chain, stranded: :square(corner) }
  expect describe_dead_end(sample, dead_end, :lettered)
    == "Rule out the 0-2 at A1 and A2. It would force the 1-1 at A3 and B3, which would strand D1."
}

// Returns the spot that a step draws, which has to be the only one for its square or its domino.
fn spot_drawn_by(reader: Reader, sentence: Str) -> Spot {
  (reason, some(action)) = sentence.trim_suffix(".").cut_text(": ") else panic("it gives a reason")
  spot = if action.starts_with("draw ") {
    reader.read_domino(action)
  } else {
    reader.read_spot(action)
  }

  subject: Text = match reason.strip_suffix(" fits in only one place") {
    some(domino) => domino.trim_prefix("The ")
    none => reason.trim_suffix(" has one partner left").lower_ascii()
  }

  expect reader.spots_for(subject) == [spot]
  spot
}

fn expect_steps_lead_to_key(set: Int, is_frame: Bool, grade: Grade, seed: Int) {
  shape = usual_shape(set, is_frame)
  made = puzzle_for(set, shape, grade, seed)
  var reader = Reader(numbers_of(made, shape), set, :counted), most_pictured = 0
  for at, line in plain_text.steps(made).lines() {
    sentence = line.strip_prefix("{at + 1}. ") else panic("the steps are numbered in order")
    if sentence.starts_with("Rule out ") {
      rule_out = read_rule_out(sentence)
      reader.rule_out(reader.ruled_out_by(rule_out) else panic("the sentence is true"))
      most_pictured = max(most_pictured, rule_out.effects.size)
    } else {
      reader.draw(spot_drawn_by(reader, sentence))
    }
  }

  expect reader.drawn.sorted() == key_of(made)
  match grade {
    :easy => expect most_pictured == 0
    :medium => expect most_pictured == 1
    :hard => expect 2 <= most_pictured <= 3
  }
}

test "each printed step is true, and they draw the whole key with the grade's reasoning" (
  set: SmallSet,
  is_frame: Bool,
  grade: Grade,
  seed: u32,
) {
  set_time_limit(120s)
  expect_steps_lead_to_key(set, is_frame, grade, seed)
}

test "the printed steps hold with two-digit numbers, rows and columns" {
  set_time_limit(120s)
  expect_steps_lead_to_key(10, is_frame: each(false, true), grade: each(Grade.all), seed: 1)
}
