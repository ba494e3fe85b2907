// Someone who has only the numbers and the printed sentences, and checks what those say with the
// plain model. Like the model, it shares no code with the program.
import ./model { Numbers, Spot }

// --explain points to a square as "row 2, column 1", and a hint as "A2". A reader knows just one.
pub type Notation = counted | lettered

// `open` has the spots that are still possible, which leaves out those that are drawn.
pub type Reader {
  numbers: Numbers,
  highest: Int,
  notation: Notation,
  open: List<Spot>,
  pub readonly drawn: List<Spot>,
}

pub fn Reader.new(numbers: Numbers, highest: Int, notation: Notation) -> Reader {
  Reader { numbers, highest, notation, open: model.all_spots(numbers), drawn: [] }
}

pub fn Reader.draw(edit self, laid: Spot) {
  @open = model.after_laying(@numbers, @open, laid).filter(spot => spot != laid)
  @drawn.push(laid)
}

pub fn Reader.rule_out(edit self, wrong: Spot) { @open.retain(spot => spot != wrong) }

pub fn Reader.name(self, spot: Spot) -> Text {
  (low, high) = model.pair_at(@numbers, spot) else panic("it's on the board")
  "{low}-{high}"
}

// Reads words that end as "the 1-2 at A1 and B1" or "the 1-2 at row 1, columns 1 and 2" does.
pub fn Reader.read_domino(self, words: Str) -> Spot {
  (lead, some(place)) = words.cut_text(" at ") else panic("it says where the domino is")
  spot = @read_spot(place)
  expect model.all_spots(@numbers).has(spot) and lead.ends_with("the {@name(spot)}")
  spot
}

pub fn Reader.read_spot(self, words: Str) -> Spot {
  match (@notation, words.words().list()) {
    (:lettered, [one, "and", other]) => (model.read_square(one), model.read_square(other))
    (:counted, ["row", row, "columns", one, "and", other]) =>
      (counted(row, one), counted(row, other))
    (:counted, ["rows", one, "and", other, "column", column]) =>
      (counted(one, column), counted(other, column))
    else => panic("it names two squares")
  }
}

fn Reader.read_square(self, words: Str) -> (Int, Int) {
  match (@notation, words.words().list()) {
    (:lettered, [name]) => model.read_square(name)
    (:counted, ["the", "square", "at", "row", row, "column", column]) => counted(row, column)
    else => panic("it names a square")
  }
}

fn counted(row: Str, column: Str) -> (Int, Int) { (figure(row) - 1, figure(column) - 1) }

fn figure(word: Str) -> Int { word.trim_suffix(",").to_int() else panic("it's a number") }

// Returns the open spots for a square, or for a domino such as 1-2.
pub fn Reader.spots_for(self, name: Str) -> List<Spot> {
  if name.contains("-") { return @open.filter(spot => @name(spot) == name) }
  square = @read_square(name)
  @open.filter(spot => model.touches(spot, square))
}

// A rule-out's sentence, taken apart. Each effect but the last is a domino that would be forced,
// and the last is what would be stranded.
pub data RuleOut { subject: Text, effects: List<Text> }

pub fn read_rule_out(sentence: Str) -> RuleOut {
  (subject, some(rest)) = sentence.cut_text(". It would ") else panic("it says what would happen")
  effects = rest.strip_suffix(".") else panic("it ends with a period")
  RuleOut { subject, effects: effects.split_text(", which would ").map(effect => Text(effect)) }
}

// Returns the spot that a sentence rules out, or none if any part of it is untrue.
pub fn Reader.ruled_out_by(self, sentence: RuleOut) -> Spot? {
  spot = @read_domino(sentence.subject)
  if not @open.has(spot) { return none }

  var pictured = copy self
  pictured.draw(spot)
  last = sentence.effects.size - 1
  for effect in sentence.effects[..last] {
    forced = @read_domino(effect)
    if not model.options(@numbers, @highest, pictured.open).has([forced]) { return none }
    pictured.draw(forced)
  }

  // What's stranded has to be something that still wants a domino.
  stranded = sentence.effects[last].trim_prefix("strand ").trim_prefix("leave no place for the ")
  wanted = @spots_for(stranded)
  if wanted.is_empty() or wanted.any(other => pictured.drawn.has(other)) { return none }
  if pictured.spots_for(stranded).is_empty() { spot } else { none }
}
