// A slow, plain model of the puzzle, written from the spec. It shares no code with the program.

// Rows of numbers, with none for a square in the hole.
pub type Numbers = List<List<Int?>>

// A domino's two squares, each as a row and a column.
pub type Spot = ((Int, Int), (Int, Int))

// Reads a name such as B1.
pub fn read_square(name: Str) -> (Int, Int) {
  letters = name.trim_chars(ascii_set("0123456789"))
  var column = 0
  for letter in letters.bytes {
    column = 24 * column + 1 + ("ABCDEFGHJKLMNPQRSTUVWXYZ".find(letter) else panic("it's a letter"))
  }

  ((name.trim_prefix(letters).to_int() else panic("it ends with a row")) - 1, column - 1)
}

fn number_at(numbers: Numbers, square: (Int, Int)) -> Int? {
  try (try numbers.get(square.0)).get(square.1)
}

fn squares_of(numbers: Numbers) -> List<(Int, Int)> {
  var squares = List<(Int, Int)>()
  for row, line in numbers {
    for column, number in line {
      if number is not none { squares.push((row, column)) }
    }
  }

  squares
}

// The sorted numbers at a spot, or none if it's off the board.
pub fn pair_at(numbers: Numbers, spot: Spot) -> (Int, Int)? {
  one = try number_at(numbers, spot.0)
  other = try number_at(numbers, spot.1)
  (min(one, other), max(one, other))
}

pub fn whole_set(highest: Int) -> List<(Int, Int)> {
  var pairs = List<(Int, Int)>()
  for low in 0..=highest {
    for high in low..=highest { pairs.push((low, high)) }
  }

  pairs
}

pub fn all_spots(numbers: Numbers) -> List<Spot> {
  var spots = List<Spot>()
  for (row, column) in squares_of(numbers) {
    for next in [(row, column + 1), (row + 1, column)] {
      if number_at(numbers, next) is not none { spots.push(((row, column), next)) }
    }
  }

  spots
}

// The numbers of each two neighboring squares.
pub fn pairs(numbers: Numbers) -> List<(Int, Int)> {
  all_spots(numbers).filter_map(spot => pair_at(numbers, spot))
}

pub fn touches(spot: Spot, square: (Int, Int)) -> Bool { spot.0 == square or spot.1 == square }

// Tries every way to draw the borders, and returns those that use the whole set, each sorted.
pub fn all_answers(numbers: Numbers, highest: Int) -> List<List<Spot>> {
  completions(numbers, all_spots(numbers), squares_of(numbers), whole_set(highest))
}

fn completions(
  numbers: Numbers,
  spots: [Spot],
  bare: [(Int, Int)],
  unused: [(Int, Int)],
) -> List<List<Spot>> {
  square = bare.first() else return if unused.is_empty() { [[]] } else { [] }
  var answers = List<List<Spot>>()
  for spot in spots {
    if spot.0 != square or not bare.has(spot.1) { continue }
    pair = pair_at(numbers, spot) else continue
    if not unused.has(pair) { continue }

    still_bare = bare.filter(other => not touches(spot, other))
    for rest in completions(numbers, spots, still_bare, unused.filter(other => other != pair)) {
      answers.push((rest + [spot]).sorted())
    }
  }

  answers
}

fn clash(numbers: Numbers, one: Spot, other: Spot) -> Bool {
  touches(one, other.0) or touches(one, other.1) or pair_at(numbers, one) == pair_at(numbers, other)
}

// The spots that stay open once a domino is laid at this one.
pub fn after_laying(numbers: Numbers, open: [Spot], laid: Spot) -> List<Spot> {
  open.filter(spot => spot == laid or not clash(numbers, laid, spot))
}

// Lists the spots that are left for each square, and for each domino of the set.
pub fn options(numbers: Numbers, highest: Int, open: [Spot]) -> List<List<Spot>> {
  squares_of(numbers).map(square => open.filter(spot => touches(spot, square)))
    + whole_set(highest).map(pair => open.filter(spot => pair_at(numbers, spot) == pair))
}

// What a solver looks out for when she pictures a domino.
pub data Lookout { squares: Bool, pairs: Bool }

// Whether it's enough to lay each domino that's the only one for a square or a pair, and to rule
// out each spot that clashes with all that's left for one of those that she looks out for.
pub fn is_settled_by(numbers: Numbers, highest: Int, lookout: Lookout, drawn_in: [Spot]) -> Bool {
  square_count = squares_of(numbers).size
  var open = all_spots(numbers)
  for laid in drawn_in { open = after_laying(numbers, open, laid) }
  loop {
    size_before = open.size
    for at, left in options(numbers, highest, open) {
      is_watched = if at < square_count { lookout.squares } else { lookout.pairs }
      if left.size == 1 or is_watched {
        open.retain(spot => left.has(spot) or not left.all(other => clash(numbers, spot, other)))
      }
    }

    if open.size == size_before { return open.size == whole_set(highest).size }
  }
}

pub fn is_settled(
  numbers: Numbers,
  highest: Int,
  looks_ahead: Bool,
  drawn_in: [Spot] = [],
) -> Bool {
  is_settled_by(numbers, highest, Lookout { squares: looks_ahead, pairs: looks_ahead }, drawn_in)
}

// The easiest grade that finishes a puzzle, given that the hardest does.
pub fn grade(numbers: Numbers, highest: Int, drawn_in: [Spot]) -> Text {
  if is_settled(numbers, highest, looks_ahead: false, drawn_in) { return "easy" }
  if is_settled(numbers, highest, looks_ahead: true, drawn_in) { "medium" } else { "hard" }
}

expect all_answers([[0, 0, 1], [0, 1, 1]], 1).size == 3
expect all_answers([[0, 0, 0], [1, 1, 1]], 1).size == 2
expect all_answers([[0, 1, 0], [1, 0, 1]], 1).size == 0
