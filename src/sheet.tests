// These tests read the drawn sheet back by where things are on it, as a person would.
import ./board { standard_rectangle }
import ./model { Numbers, Spot }
import ./page { Paper }
import ./samples { key_of, numbers_of, puzzle_for, usual_shape }

data Label { x: Int, y: Int, font: Int, content: Text }
data Outline { x: Int, y: Int, width: Int, height: Int }

fn Outline.holds(self, label: Label) -> Bool {
  @x < label.x < @x + @width and @y < label.y < @y + @height
}

fn between(text: Str, start: Str, end: Str) -> Text {
  (_, rest) = text.cut_text(start)
  (rest else panic("the text is there")).cut_text(end).0
}

fn attribute(line: Str, name: Str) -> Int {
  between(line, " {name}=\"", "\"").to_int() else panic("it's a whole number")
}

fn group(svg: Str, id: Str) -> Text { between(svg, "<g id=\"{id}\">", "</g>") }

fn labels(svg: Str) -> List<Label> {
  svg.lines().filter(line => line.starts_with("<text ")).map(line => Label {
    x: attribute(line, "x"),
    y: attribute(line, "y"),
    font: attribute(line, "font-size"),
    content: between(line, ">", "<"),
  })
}

fn outlines(svg: Str) -> List<Outline> {
  svg.lines().filter(line => line.starts_with("<rect x=")).map(line => Outline {
    x: attribute(line, "x"),
    y: attribute(line, "y"),
    width: attribute(line, "width"),
    height: attribute(line, "height"),
  })
}

// A label's row and column, among those that the labels line up in.
fn position(among: [Label], label: Label) -> (Int, Int) {
  rows_above = Set.of(among.map(other => other.y).filter(y => y < label.y))
  columns_before = Set.of(among.map(other => other.x).filter(x => x < label.x))
  (rows_above.size, columns_before.size)
}

fn read_numbers(svg: Str, outer: Extent) -> Numbers {
  var rows: Numbers = List.filled(outer.rows, List<Int?>.filled(outer.columns, none))
  printed = labels(svg)
  for label in printed {
    (row, column) = position(printed, label)
    rows[row][column] = label.content.to_int()
  }

  rows
}

fn read_borders(svg: Str) -> List<Spot> {
  printed = labels(svg)
  var spots = List<Spot>()
  for outline in outlines(svg) {
    [one, other] = printed.filter(label => outline.holds(label)) else panic("it holds two numbers")
    spots.push((position(printed, one), position(printed, other)))
  }

  spots.sorted()
}

fn sheet_for(
  set: DominoSet,
  shape: Shape,
  grade: Grade,
  seed: Int,
  paper: Paper,
  pages: Pages,
) -> Text {
  made = puzzle_for(set, shape, grade, seed)
  draw(made, shape, page.plan(set, shape.outer, paper), seed, pages)
}

type SmallSet = Int where 4 <= it <= 6

test "the printed numbers have one answer, and the printed key shows it" (
  set: SmallSet,
  is_frame: Bool,
  grade: Grade,
  seed: u32,
) {
  set_time_limit(120s)
  shape = usual_shape(set, is_frame)
  svg = sheet_for(set, shape, grade, seed, :letter, :both)
  printed = read_numbers(group(svg, "puzzle"), shape.outer)
  expect read_numbers(group(svg, "key"), shape.outer) == printed
  expect model.all_answers(printed, set) == [read_borders(group(svg, "key"))]
}

// Trying every layout is too slow for the large sets, but their puzzles have passed the same check.
test "every set's sheet shows the puzzle that was checked, and its key" {
  set_time_limit(120s)
  set = each(1..=18)
  shape = usual_shape(set, is_frame: each(false, true))
  made = puzzle_for(set, shape, :easy, 1)
  svg = draw(made, shape, page.plan(set, shape.outer, :letter), 1, :both)
  expect read_numbers(group(svg, "puzzle"), shape.outer) == numbers_of(made, shape)
  expect read_numbers(group(svg, "key"), shape.outer) == numbers_of(made, shape)
  expect read_borders(group(svg, "key")) == key_of(made)
}

test "the domino that the tip names fits in only one place" (is_frame: Bool, seed: u32) {
  shape = usual_shape(6, is_frame)
  svg = sheet_for(6, shape, :easy, seed, :letter, :puzzle)
  printed = read_numbers(group(svg, "puzzle"), shape.outer)
  named = between(svg, "Start with the ", ".")
  expect model.pairs(printed).count(((low, high)) => "{low}-{high}" == named) == 1
}

test "the puzzle's page has no borders but the board's edges" {
  is_frame = each(false, true)
  svg = sheet_for(6, usual_shape(6, is_frame), :easy, 1, :letter, :puzzle)
  drawn = group(svg, "puzzle")
  expect outlines(drawn).map(edge => labels(drawn).count(label => edge.holds(label)))
    == if is_frame { [56, 0] } else { [56] }
  expect not drawn.contains("<line") and not svg.contains("id=\"key\"")
}

test "the checklist is the whole set, and everything is large and inside the margins" {
  set = each(1..=18)
  shape = usual_shape(set, each(false, true))
  svg = sheet_for(set, shape, :easy, 1, each(Paper.all), :puzzle)
  list = group(svg, "checklist")
  listed = labels(list)
  expect outlines(list).map(tile => {
    listed.filter(label => tile.holds(label)).map(label => label.content).join("-")
  }) == model.whole_set(set).map(((low, high)) => "{low}-{high}")

  paper = between(svg, "<rect", ">")
  expect labels(svg).all(label => label.font >= 18)
  for drawn in outlines(svg) {
    expect drawn.x >= 36 and drawn.x + drawn.width <= attribute(paper, "width") - 36
    expect drawn.y >= 36 and drawn.y + drawn.height <= attribute(paper, "height") - 36
  }
}

test "the key is on a page of its own" {
  both = sheet_for(6, standard_rectangle(6), :easy, 1, :letter, :both)
  expect both.contains("width=\"612pt\" height=\"1584pt\"")
  expect between(both, "translate(0 792)", "</svg>").contains("id=\"key\"")

  key = sheet_for(6, standard_rectangle(6), :easy, 1, :letter, :key)
  expect key.contains("height=\"792pt\"") and not key.contains("id=\"puzzle\"")
  expect group(key, "key") == group(both, "key")
}
