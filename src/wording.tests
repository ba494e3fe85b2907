import ./grade { Grade }
import ./model { Numbers, Spot }
import ./plain_text
import ./samples { SmallSet, across, down, grid_of, key_of, numbers_of, puzzle_for, usual_shape }
import ./tiles { Tile }

const sample = grid_of(2, "0011/2202/1120")
const corner = Square { row: 0, column: 3 }

test "a forced domino says what forced it" {
  expect describe_step(sample, :lay(Forced { need: :tile(Tile.of(0, 0)), place: across(0, 0) }))
    == "The 0-0 fits in only one place: row 1, columns 1 and 2."
  expect describe_step(sample, :lay(Forced { need: :square(corner), place: down(0, 3) }))
    == "The square at row 1, column 4 has one partner left: draw the 1-2 at rows 1 and 2, column 4."
}

test "a dead end follows its chain to what's stranded" {
  at_once = DeadEnd { place: down(0, 0), chain: [], stranded: :tile(Tile.of(0, 0)) }
  expect describe_step(sample, :rule_out(at_once))
    == "Rule out the 0-2 at rows 1 and 2, column 1. It would leave no place for the 0-0."

  chain: List<Forced> = [Forced { need: :tile(Tile.of(1, 1)), place: across(2, 0) }]
  expect describe_step(sample, :rule_out(DeadEnd { ..at_once, chain, stranded: :square(corner) }))
    == "Rule out the 0-2 at rows 1 and 2, column 1. It would force the 1-1 at row 3, columns 1 and 2, "
      + "which would strand the square at row 1, column 4."
}

test "a dead end can name its squares by letter, the upper or left one first" {
  chain: List<Forced> = [Forced { need: :tile(Tile.of(1, 1)), place: across(2, 0) }]
  dead_end = DeadEnd { place: down(0, 0), chain, stranded: :square(corner) }
  expect describe_dead_end(sample, dead_end, :lettered)
    == "Rule out the 0-2 at A1 and A2. It would force the 1-1 at A3 and B3, which would strand D1."
}

// Someone who has only the numbers and the printed steps, and checks each thing that those say.
type Reader {
  numbers: Numbers,
  highest: Int,
  open: List<Spot>,
  drawn: List<Spot> = [],
  most_pictured: Int = 0,
}

fn figures_in(words: Str) -> List<Int> {
  words.replace("-", " ")
    .words()
    .filter_map(word => word.trim_suffix(",").trim_suffix(".").to_int())
}

fn read_spot(words: Str) -> Spot {
  [a, b, c] = figures_in(words).map(figure => figure - 1) else panic("a place has three figures")
  if words.starts_with("rows ") { ((a, c), (b, c)) } else { ((a, b), (a, c)) }
}

// Reads words such as "draw the 1-2 at row 3, columns 1 and 2".
fn Reader.read_domino(self, words: Str) -> Spot {
  (name, some(place)) = words.cut_text(" at ") else panic("it says where the domino is")
  spot = read_spot(place)
  expect model.pair_at(@numbers, spot) is some((low, high)) and figures_in(name) == [low, high]
  spot
}

// Returns the open spots for the square or the domino that the words name.
fn Reader.spots_for(self, words: Str, open: [Spot]) -> List<Spot> {
  [a, b] = figures_in(words) else panic("a square or a domino has two figures")
  if words.contains("square at") {
    expect @numbers[a - 1][b - 1] is not none
    return open.filter(spot => model.touches(spot, (a - 1, b - 1)))
  }

  expect a <= b <= @highest
  open.filter(spot => model.pair_at(@numbers, spot) == (a, b))
}

fn Reader.draw(edit self, sentence: Str) {
  (reason, some(action)) = sentence.cut_text(": ") else panic("it gives a reason first")
  spot = if action.starts_with("draw ") { @read_domino(action) } else { read_spot(action) }
  expect @spots_for(reason, @open) == [spot]
  @open = model.after_laying(@numbers, @open, spot)
  @drawn.push(spot)
}

fn Reader.rule_out(edit self, sentence: Str) {
  (subject, some(rest)) = sentence.cut_text(". It would ") else panic("it says what would happen")
  spot = @read_domino(subject)
  expect @open.has(spot)

  effects = rest.split_text(", which would ").list()
  var pictured = model.after_laying(@numbers, @open, spot)
  for effect in effects[..effects.size - 1] {
    forced = @read_domino(effect)
    expect model.options(@numbers, @highest, pictured).has([forced])
    pictured = model.after_laying(@numbers, pictured, forced)
  }

  expect @spots_for(effects[effects.size - 1], pictured).is_empty()
  @open.retain(other => other != spot)
  @most_pictured = max(@most_pictured, effects.size)
}

fn expect_steps_lead_to_key(set: Int, is_frame: Bool, grade: Grade, seed: Int) {
  shape = usual_shape(set, is_frame)
  made = puzzle_for(set, shape, grade, seed)
  numbers = numbers_of(made, shape)
  var reader = Reader { numbers, highest: set, open: model.all_spots(numbers) }
  for at, line in plain_text.steps(made).lines() {
    sentence = line.strip_prefix("{at + 1}. ") else panic("the steps are numbered in order")
    if sentence.starts_with("Rule out ") {
      reader.rule_out(sentence)
    } else {
      reader.draw(sentence)
    }
  }

  expect reader.drawn.sorted() == key_of(made)
  match grade {
    :easy => expect reader.most_pictured == 0
    :medium => expect reader.most_pictured == 1
    :hard => expect 2 <= reader.most_pictured <= 3
  }
}

test "each printed step is true, and they draw the whole key with the grade's reasoning" (
  set: SmallSet,
  is_frame: Bool,
  grade: Grade,
  seed: u32,
) {
  set_time_limit(120s)
  expect_steps_lead_to_key(set, is_frame, grade, seed)
}

test "the printed steps hold with two-digit numbers, rows and columns" {
  set_time_limit(120s)
  expect_steps_lead_to_key(10, is_frame: each(false, true), grade: each(Grade.all), seed: 1)
}
