// These tests follow the printed hints with the plain model, as someone would who has drawn the
// earlier hints' dominoes and read nothing else.
import ./grade { Grade }
import ./model { Numbers, Spot }
import ./plain_text
import ./reasoning { Step }
import ./samples {
  SmallSet, across, grid_of, key_of, numbers_of, puzzle_for, spot_of, started, usual_shape,
}
import ./sentence_reader { Reader, RuleOut, read_rule_out }
import ./square_names { square_name }
import ./wording { describe_dead_end }

// A hint's lines, without its number or their indents.
fn read_hints(printed: Str) -> List<List<Text>> {
  var found = List<List<Text>>()
  for line in printed.lines()[1..] {
    if line.strip_prefix("   ") is some(more) {
      found[found.size - 1].push(more)
    } else {
      found.push([line.strip_prefix("{found.size + 1}. ") else panic("they're numbered in order")])
    }
  }

  found
}

fn printed_hints(made: Puzzle) -> List<List<Text>> {
  read_hints(plain_text.hint_list(made, hints_for(made)))
}

// A hint is one line, unless it has rule-outs between its first line and its last.
fn rule_outs_in(lines: [Text]) -> List<Text> {
  rule_outs = lines.filter(line => line.starts_with("Rule out "))
  expect lines.size == if rule_outs.is_empty() { 1 } else { rule_outs.size + 2 }
  rule_outs
}

// Returns the domino or the square that a hint ends by saying has only one way to go.
fn reason_in(lines: [Text]) -> Text {
  match lines[lines.size - 1].words().list() {
    ["Find", "the", name, "It", "fits", "in", "only", "one", "place."] => name.trim_suffix(".")
    ["Then", "the", name, "fits", "in", "only", "one", "place."] => name
    [.., square, "has", "one", "partner", "left."] => square
    else => panic("it gives one of the two reasons")
  }
}

// Returns the spot that a hint leads to, or none if any sentence in it is untrue.
fn follow(take reader: Reader, lines: [Text]) -> Spot? {
  for sentence in lines[1..max(lines.size - 1, 1)] {
    reader.rule_out(try reader.ruled_out_by(read_rule_out(sentence)))
  }

  [spot] = reader.spots_for(reason_in(lines)) else return none
  if lines[0].starts_with("Find the {reader.name(spot)}.") { spot } else { none }
}

// Returns the sentence with as few of its forced dominoes as leave it true, and the earlier of two.
fn shortest_true(reader: Reader, sentence: RuleOut) -> RuleOut? {
  choices: List<List<Text>> = match sentence.effects {
    [end] => [[end]]
    [only, end] => [[end], [only, end]]
    [first, second, end] => [[end], [first, end], [second, end], [first, second, end]]
    else => panic("it forces at most two dominoes")
  }

  choices
    .map(effects => RuleOut { ..sentence, effects })
    .first_where(shorter => reader.ruled_out_by(shorter) is not none)
}

fn expect_leads_to(reader: Reader, lines: [Text], place: Place) {
  expect follow(reader, lines) == spot_of(place)
}

// A hint has the step's reason, unless that needs a rule-out and another reason doesn't.
fn expect_plainest_reason(reader: Reader, lines: [Text], forced: Forced) {
  own_reason = match forced.need {
    :square(square) => square_name(square)
    :tile(tile) => "{tile}"
  }

  spot = spot_of(forced.place)
  Place { first, second } = forced.place
  reasons = [own_reason, reader.name(spot), square_name(first), square_name(second)]
  plain_reason = reasons.first_where(reason => reader.spots_for(reason) == [spot])
  expect (lines.size == 1) == (plain_reason is not none)
  expect reason_in(lines) == (plain_reason else own_reason)
}

// Each hint's rule-outs come from the steps before its domino, in their order. None names a domino
// that it would be true without, and one is otherwise reworded only if it's no longer true.
fn expect_rule_outs_from(reader: Reader, lines: [Text], grid: Grid, steps: [Step]) {
  sentences = rule_outs_in(lines).map(line => read_rule_out(line))
  var after_steps = copy reader, after_sentences = copy reader, used = 0
  for step in steps {
    :rule_out(dead_end) = step else continue
    original = read_rule_out(describe_dead_end(grid, dead_end, :lettered))
    wrong = reader.read_domino(original.subject)
    if sentences.get(used) is some(sentence) and sentence.subject == original.subject {
      expect shortest_true(after_sentences, sentence) == sentence
      expect shortest_true(after_sentences, original) == sentence
        or after_steps.ruled_out_by(original) is none
      after_sentences.rule_out(wrong)
      used += 1
    }

    after_steps.rule_out(wrong)
  }

  expect used == sentences.size
}

fn expect_no_spare_rule_out(reader: Reader, lines: [Text]) {
  for sentence in rule_outs_in(lines) {
    expect follow(reader, lines.filter(line => line != sentence)) is none
  }
}

fn expect_within_grade(lines: [Text], grade: Str) {
  most_pictured = match grade {
    "easy" => 0
    "medium" => 1
    else => 3
  }

  expect rule_outs_in(lines).all(sentence => sentence.count("would") <= most_pictured)
}

// Returns a reader who has drawn the dominoes that are listed as drawn in.
fn reader_at_start(given: Puzzle, numbers: Numbers) -> Reader {
  var reader = Reader(numbers, given.grid.set, :lettered)
  for line in plain_text.drawn_in_list(given).lines()[1..] {
    reader.draw(reader.read_domino(line.replace("The ", "the ").trim_suffix(".")))
  }

  reader
}

// Goes through a puzzle's hints in order, and holds each to all of the rules above.
fn expect_good_hints(set: Int, is_frame: Bool, grade: Grade, seed: Int, start: Size = 0) {
  shape = usual_shape(set, is_frame)
  bare = puzzle_for(set, shape, grade, seed)
  given = started(bare, shape, start)
  numbers = numbers_of(given, shape)
  hints = printed_hints(given)
  var reader = reader_at_start(given, numbers)

  // The hints follow --explain, unless the start has lowered the grade.
  grade_left = model.grade(numbers, set, reader.drawn)
  steps = if grade_left == grade.name { bare.steps } else { given.steps }
  for at, step in steps {
    :lay(forced) = step else continue
    if given.drawn_in.has(forced.place) { continue }

    lines = hints[reader.drawn.size - start]
    expect_leads_to(reader, lines, forced.place)
    expect_plainest_reason(reader, lines, forced)
    expect_rule_outs_from(reader, lines, given.grid, steps[..at])
    expect_no_spare_rule_out(reader, lines)
    expect_within_grade(lines, grade_left)
    reader.draw(spot_of(forced.place))
  }

  expect reader.drawn.size == start + hints.size and reader.drawn.sorted() == key_of(given)
}

test "each hint stands alone, leads to its domino and has nothing to spare" (
  set: SmallSet,
  is_frame: Bool,
  grade: Grade,
  seed: u32,
) {
  set_time_limit(120s)
  expect_good_hints(set, is_frame, grade, seed)
}

// Only a hard puzzle has rule-outs that can go stale, so this tries more of those.
test "the hints hold in many small hard puzzles" {
  set_time_limit(120s)
  expect_good_hints(4, is_frame: false, grade: :hard, seed: each(0..400))
}

test "after any start, each hint stands alone with the drawn-in dominoes on the board" {
  set_time_limit(120s)
  expect_good_hints(4, is_frame: false, each(Grade.all), seed: each(1, 441), start: each(1..=7))
}

test "the hints hold where a start leaves a hard puzzle medium or easy" {
  expect_good_hints(6, is_frame: false, grade: :hard, seed: 5, start: each(3, 14))
}

test "the hints hold with two-digit numbers and rows" {
  set_time_limit(120s)
  expect_good_hints(10, is_frame: each(false, true), grade: each(Grade.all), seed: 1)
}

fn expect_in_hard_hint(set: Int, seed: Int, number: Int, sentence: Str) {
  expect_good_hints(set, is_frame: false, grade: :hard, seed)
  expect printed_hints(puzzle_for(set, usual_shape(set, false), :hard, seed))[number - 1]
    .has(sentence)
}

test "a domino that's been drawn since is no longer forced" {
  // In --explain, this would first force the 0-2 at C4 and D4.
  expect_in_hard_hint(
    3,
    8,
    4,
    "Rule out the 0-3 at A2 and B2. It would leave no place for the 2-3.",
  )
}

test "where a forced domino has lost its place, what forced it is stranded" {
  // In --explain, these would force the 2-3 at C1 and D1, and the 0-3 at A1 and B1.
  expect_in_hard_hint(3, 21, 4, "Rule out the 0-1 at B1 and B2. It would strand C1.")
  expect_in_hard_hint(
    3,
    34,
    3,
    "Rule out the 0-1 at E2 and E3. It would leave no place for the 0-3.",
  )
}

test "a domino that only led to one that's been drawn isn't blamed for what's stranded" {
  // In --explain, this would force the 1-2 at A5 and B5, and then the 3-4 at A4 and B4.
  expect_in_hard_hint(4, 441, 4, "Rule out the 2-4 at F2 and F3. It would strand F4.")
}

test "a forced domino is left out if the ruled-out one takes the last place itself" {
  // In --explain, this would force the 0-4 at B3 and C3.
  expect_in_hard_hint(
    4,
    43,
    8,
    "Rule out the 1-4 at F2 and F3. It would leave no place for the 0-1.",
  )
}

test "a rule-out goes altogether if it would only take the last place of the domino to find" {
  // In --explain, the 1-3 at G3 and G4 would force the 0-3, and leave no place for the 3-3.
  expect_in_hard_hint(6, 31, 15, "Find the 3-3. It fits in only one place.")
}

test "of two forced dominoes, one that plays no part is left out" {
  // In --explain, this would go on to force the 2-4 at F4 and G4.
  expect_in_hard_hint(
    5,
    904,
    13,
    "Rule out the 2-3 at A4 and B4. It would force the 3-4 at F5 and F6, which would leave no place for the 1-4.",
  )
}

// This is too rare to find among drawn puzzles, so the open places are chosen by hand.
test "if either of two forced dominoes would do, the earlier stays" {
  // E1's last place is the 1-2 at D1 and E1. One domino takes D1, and the other takes the 1-2.
  grid = grid_of(2, "00112012")
  open = [0, 1, 2, 3, 6].map(column => across(0, column))
  forced = [across(0, 2), across(0, 6)].map(place => Forced { need: :square(place.first), place })
  for chain in [forced, forced.reversed()] {
    both = DeadEnd { place: across(0, 0), chain, stranded: :square(across(0, 3).second) }
    expect shorten_chain(grid, open, both).chain == chain[..1]
  }
}
