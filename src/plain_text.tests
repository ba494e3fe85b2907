// These tests read the printed text back by where things are in it, as a person would.
import ./model { Numbers, Spot }
import ./samples { key_of, numbers_of, puzzle_for, usual_shape }

// A number, and the position of its last digit.
data Figure { line: Int, at: Int, value: Int }

fn figures(text: Str) -> List<Figure> {
  var found = List<Figure>()
  for line, content in text.lines() {
    var value = 0
    for at, byte in content.bytes {
      digit = byte.to_digit(10) else continue
      value = 10 * value + Int(digit)
      if content.get(at + 1) is some(next) and next.is_digit() { continue }
      found.push(Figure { line, at, value })
      value = 0
    }
  }

  found
}

// Numbers are in the same column only if their last digits line up.
fn by_position(text: Str) -> Map<(Int, Int), Figure> {
  found = figures(text)
  lines = Set.of(found.map(figure => figure.line)).keys()
  columns = Set.of(found.map(figure => figure.at)).keys()
  Map.of(found, figure => {
    ((lines.count(line => line < figure.line), columns.count(at => at < figure.at)), figure)
  })
}

fn read_numbers(text: Str) -> Numbers {
  found = by_position(text)
  rows = Set.of(found.keys().map(((row, _)) => row)).size
  columns = Set.of(found.keys().map(((_, column)) => column)).size
  List.filled_by(rows, row => List.filled_by(columns, column => found.get((row, column))?.value))
}

// Two neighbors are one domino if no line runs between them.
fn read_borders(text: Str) -> List<Spot> {
  lines = text.lines()
  found = by_position(text)
  var spots = List<Spot>()
  for (row, column), here in found {
    if found.get((row, column + 1)) is some(right)
        and not lines[here.line][here.at..right.at].has('|') {
      spots.push(((row, column), (row, column + 1)))
    }

    if found.has((row + 1, column)) and lines[here.line + 1].get(here.at) != '-' {
      spots.push(((row, column), (row + 1, column)))
    }
  }

  spots.sorted()
}

test "every set's numbers and key line up, and show the puzzle that was checked" {
  set_time_limit(120s)
  set = each(1..=18)
  shape = usual_shape(set, is_frame: each(false, true))
  made = puzzle_for(set, shape, :easy, 1)
  expect read_numbers(numbers(made, shape.outer)) == numbers_of(made, shape)

  printed_key = key(made, shape.outer)
  expect read_numbers(printed_key) == numbers_of(made, shape)
  expect read_borders(printed_key) == key_of(made)
  expect Set.of(printed_key.lines().map(line => line.size)).size == 1
}
