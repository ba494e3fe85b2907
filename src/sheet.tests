// These tests read the drawn sheet back by where things are on it, as a person would.
import ./board { standard_rectangle }
import ./grade { Grade }
import ./hint_layout
import ./hints { hints_for }
import ./model
import ./page { Paper }
import ./plain_text
import ./samples {
  SmallSet, frame, key_of, numbers_of, puzzle_for, rectangle, started, usual_shape,
}
import ./sheet_words { reasoning_needed, tip }
import ./svg_reader {
  Outline, Page, PlacedText, attribute, bands, between, expect_readable, group, outlines, pages_of,
  read_borders, read_numbers, strokes, texts,
}
import ./tiles { DominoSet, full_set }

fn sheet_for(
  set: DominoSet,
  shape: Shape,
  grade: Grade,
  seed: Int,
  paper: Paper,
  pages: Pages,
) -> Text {
  made = puzzle_for(set, shape, grade, seed)
  draw(made, shape, page.plan(set, shape.outer, paper, has_labels: false), seed, pages, hints: [])
}

test "the printed numbers have one answer, and the printed key shows it" (
  set: SmallSet,
  is_frame: Bool,
  grade: Grade,
  seed: u32,
) {
  set_time_limit(120s)
  shape = usual_shape(set, is_frame)
  svg = sheet_for(set, shape, grade, seed, :letter, :both)
  printed = read_numbers(group(svg, "puzzle"), shape.outer)
  expect read_numbers(group(svg, "key"), shape.outer) == printed
  expect model.all_answers(printed, set) == [read_borders(group(svg, "key"))]
}

// Trying every layout is too slow for the large sets, but their puzzles have passed the same check.
test "every set's sheet shows the puzzle that was checked, and its key" {
  set_time_limit(120s)
  set = each(1..=18)
  shape = usual_shape(set, is_frame: each(false, true))
  made = puzzle_for(set, shape, :easy, 1)
  svg = draw(
    made,
    shape,
    page.plan(set, shape.outer, :letter, has_labels: false),
    1,
    :both,
    hints: [],
  )
  expect read_numbers(group(svg, "puzzle"), shape.outer) == numbers_of(made, shape)
  expect read_numbers(group(svg, "key"), shape.outer) == numbers_of(made, shape)
  expect read_borders(group(svg, "key")) == key_of(made)
}

// A strip is the one board where the solver begins at a square, and not with a unique pair.
test "the domino that the tip names fits in only one place" (seed: u32) {
  shape = each(usual_shape(6, false), usual_shape(6, true), rectangle(56, 1), rectangle(1, 56))
  svg = sheet_for(6, shape, :easy, seed, :letter, :puzzle)
  printed = read_numbers(group(svg, "puzzle"), shape.outer)
  named = between(svg, "Start with the ", ".")
  expect model.pairs(printed).count(((low, high)) => "{low}-{high}" == named) == 1
}

test "the easy steps, and looking out for just what its tip names, finish a medium sheet" (
  set: SmallSet,
  is_frame: Bool,
  seed: u32,
) {
  set_time_limit(120s)
  shape = usual_shape(set, is_frame)
  svg = sheet_for(set, shape, :medium, seed, :letter, :puzzle)
  advice = between(svg, ">Tip: ", "<")
  lookout = model.Lookout { squares: advice.contains("number"), pairs: advice.contains("domino") }
  expect model.is_settled_by(read_numbers(group(svg, "puzzle"), shape.outer), set, lookout, [])
}

test "the puzzle's page has no borders but the board's edges" {
  is_frame = each(false, true)
  svg = sheet_for(6, usual_shape(6, is_frame), :easy, 1, :letter, :puzzle)
  drawn = group(svg, "puzzle")
  expect outlines(drawn).map(edge => texts(drawn).count(text => edge.holds(text)))
    == if is_frame { [56, 0] } else { [56] }
  expect not drawn.contains("<line") and not svg.contains("id=\"key\"")
}

// Leaves out what may differ between two puzzles: each number's value, and the domino in the tip.
fn without_numbers(svg: Str) -> List<Text> {
  svg.lines().map(line => {
    is_figure = texts(line) is [text] and (text.is_number() or text.content.starts_with("Start"))
    if is_figure { line.cut('>').0 } else { line }
  })
}

test "two puzzles with different keys have the same page, apart from their numbers" (
  is_frame: Bool,
  grade: Grade,
  seed: u32,
) {
  set_time_limit(120s)
  shape = usual_shape(5, is_frame)
  one = puzzle_for(5, shape, grade, seed)
  var other = one, other_seed = 0
  while key_of(other) == key_of(one) {
    other = puzzle_for(5, shape, grade, other_seed)
    other_seed += 1
  }

  plan = page.plan(5, shape.outer, :letter, has_labels: false)
  expect without_numbers(draw(one, shape, plan, 1, :puzzle, hints: []))
    == without_numbers(draw(other, shape, plan, 1, :puzzle, hints: []))
}

test "the edges, the numbers and the dots of a frame lie on one grid" {
  svg = sheet_for(5, frame(8, 6, 3, 2), :easy, 1, :letter, :puzzle)
  drawn = group(svg, "puzzle")
  [edge, hole] = outlines(drawn) else panic("a frame has two edges")
  side = edge.width / 8
  expect (edge.width, edge.height) == (8 * side, 6 * side)
  expect hole
    == Outline { x: edge.x + 2 * side, y: edge.y + 2 * side, width: 3 * side, height: 2 * side }

  for text in texts(drawn) {
    ink = text.ink()
    expect (text.x - edge.x) % side == side / 2
    expect ((ink.y + ink.height / 2 - edge.y) % side - side / 2).abs() <= 1
  }

  // There's a dot at each corner that isn't on an edge or in the hole.
  var corners = List<(Int, Int)>()
  for row in 1..6 {
    for column in 1..8 {
      if 2 <= row <= 4 and 2 <= column <= 5 { continue }
      corners.push((edge.x + column * side, edge.y + row * side))
    }
  }

  dots = drawn.lines().filter(line => line.starts_with("<circle "))
  expect dots.map(dot => (attribute(dot, "cx"), attribute(dot, "cy"))) == corners
}

test "the checklist is the whole set" {
  set = each(1..=18)
  shape = usual_shape(set, each(false, true))
  svg = sheet_for(set, shape, :easy, 1, each(Paper.all), :puzzle)
  list = group(svg, "checklist")
  listed = texts(list)
  expect outlines(list).map(tile => {
    listed.filter(text => tile.holds(text)).map(text => text.content).join("-")
  }) == model.whole_set(set).map(((low, high)) => "{low}-{high}")
}

fn expect_readable_sheet(svg: Str) {
  [front, back] = pages_of(svg) else panic("a sheet has two pages")
  expect_readable(front)
  expect_readable(back)

  // No domino of the checklist or the key lies on another, or on the board.
  board_edge = outlines(group(svg, "puzzle"))[0]
  for apart in [[board_edge] + outlines(group(svg, "checklist")), outlines(group(svg, "key"))] {
    expect apart.all(one => apart.count(other => other.overlaps(one)) == 1)
  }
}

test "every set's sheet is large print, inside the margins, with nothing in the way" {
  set_time_limit(120s)
  set = each(1..=18)
  shape = usual_shape(set, is_frame: each(false, true))
  expect_readable_sheet(sheet_for(set, shape, :easy, 1, each(Paper.all), :both))
}

test "each grade's words fit the page, with the longest puzzle number" {
  set_time_limit(120s)
  shape = standard_rectangle(7)
  expect_readable_sheet(sheet_for(7, shape, each(Grade.all), 4_294_967_295, each(Paper.all), :both))
}

// Larger boards have longer names, but they're on larger paper.
test "the longest second line of a caption fits on every kind of page" {
  set_time_limit(120s)
  shape = usual_shape(9, is_frame: true)
  made = started(puzzle_for(9, shape, :medium, 1), shape, 27)
  plan = page.plan(9, shape.outer, each(Paper.all), has_labels: true)
  for part in pages_of(draw(made, shape, plan, 4_294_967_295, :both, hints_for(made))) {
    expect part.content.contains(">13x10 frame (5x4 hole) · start 27 · made as medium<")
    expect_readable(part)
  }
}

test "the widest, tallest and emptiest boards are readable too" {
  set_time_limit(120s)
  (set, shape) = each(
    (1, rectangle(1, 6)),
    (6, rectangle(28, 2)),
    (6, rectangle(2, 28)),
    (18, rectangle(380, 1)),
    (18, rectangle(1, 380)),
    (18, frame(96, 96, 94, 94)),
  )
  expect_readable_sheet(sheet_for(set, shape, :easy, 1, each(Paper.all), :both))
}

test "the key is on a page of its own" {
  both = sheet_for(6, standard_rectangle(6), :easy, 1, :letter, :both)
  expect both.contains("width=\"612pt\" height=\"1584pt\"")
  expect between(both, "translate(0 792)", "</svg>").contains("id=\"key\"")

  key = sheet_for(6, standard_rectangle(6), :easy, 1, :letter, :key)
  expect key.contains("height=\"792pt\"") and not key.contains("id=\"puzzle\"")
  expect group(key, "key") == group(both, "key")
}

test "on any paper, each page is what it would be alone, and the key begins where the puzzle ends" {
  set_time_limit(120s)
  (set, shape) = each((6, rectangle(8, 7)), (12, rectangle(14, 13)), (6, rectangle(56, 1)))
  made = puzzle_for(set, shape, :easy, 1)
  plan = page.plan(set, shape.outer, each(Paper.all), has_labels: false)
  [front, back] =
    pages_of(draw(made, shape, plan, 1, :both, hints: [])) else panic("it has two pages")
  expect (front.width, front.height) == (plan.width, plan.height)
  expect front.top == 0 and back.top == plan.height

  for (pages, within_both, id) in [(Pages.puzzle, front, "puzzle"), (Pages.key, back, "key")] {
    [alone] = pages_of(draw(made, shape, plan, 1, pages, hints: [])) else panic("it has one page")
    expect (alone.top, alone.width, alone.height) == (0, plan.width, plan.height)
    expect texts(alone.content) == texts(within_both.content)
    expect outlines(alone.content) == outlines(within_both.content)
    expect alone.content.contains("id=\"{id}\"")
  }
}

fn words_on(printed: Page) -> List<Text> {
  texts(printed.content).filter(text => not text.is_number()).map(text => text.content)
}

test "both pages give the puzzle's own grade, set and number, and words that suit the grade" {
  (grade, title, advice, reasoning) = each(
    (Grade.easy, "Easy", "Start with the ", "At every turn, some domino has only one way to go."),
    (:medium, "Medium", "Tip: leave each number", "To find it, you have to look one domino ahead."),
    (
      :hard,
      "Hard",
      "Tip: picture a domino",
      "To find it, you have to look two or three dominoes ahead.",
    ),
  )
  (set, name, seed) = each((4, "double-four", 7), (5, "double-five", 123_456))
  svg = sheet_for(set, standard_rectangle(set), grade, seed, :letter, :both)
  [front, back] = pages_of(svg) else panic("it has two pages")
  caption = "{title} · {name} set · puzzle {seed}"
  expect between(svg, "<title>", "</title>") == caption
  board = "{set + 2}x{set + 1} rectangle"
  expect words_on(back)
    == ["Answer Key", caption, board, "This is the only way to draw the borders.", reasoning]

  words = words_on(front)
  expect words.size == 7 and words[..3] == ["Find the Hidden Dominoes", caption, board]
  expect words[5].starts_with(advice)
}

// The columns are A to Z without I or O, and then AA, AB and so on.
fn column_names(count: Int) -> List<Text> {
  alphabet = "A B C D E F G H J K L M N P Q R S T U V W X Y Z".words().map(letter => Text(letter))
  names = alphabet + alphabet.flat_map(first => alphabet.map(second => first + second))
  names[..count]
}

// Each column's letter is right above it and each row's number at its left, in a different style.
fn expect_labeled(printed: Page, board_id: Str, outer: Extent) {
  [above, beside] = bands(printed.content) else panic("it has two bands")
  letters = texts(printed.content).filter(text => above.holds(text))
  rows = texts(printed.content).filter(text => beside.holds(text))
  expect letters.map(text => text.content) == column_names(outer.columns)
  expect rows.map(text => text.content) == List.filled_by(outer.rows, row => "{row + 1}")

  figures = texts(group(printed.content, board_id))
  expect letters.map(text => text.x) == Set.of(figures.map(text => text.x)).keys().sorted()
  for at, baseline in Set.of(figures.map(text => text.y)).keys().sorted() {
    expect ((rows[at].y - rows[at].font * 7 / 20) - (baseline - figures[0].font * 7 / 20)).abs()
      <= 1
  }

  expect figures.all(text => text.bold == text.content and text.x > beside.x + beside.width)
  expect figures.all(text => text.y > above.y + above.height)
  expect (letters + rows).all(text => text.bold == "")

  // There's a space between any two letters' names, so that they don't read as one.
  for at in 1..letters.size {
    before = letters[at - 1].ink()
    expect letters[at].ink().x - (before.x + before.width) >= 5
  }
}

fn expect_labeled_sheet(set: DominoSet, shape: Shape, paper: Paper) {
  made = puzzle_for(set, shape, :easy, 1)
  svg = draw(made, shape, page.plan(set, shape.outer, paper, has_labels: true), 1, :both, hints: [])
  expect_readable_sheet(svg)
  expect read_numbers(group(svg, "puzzle"), shape.outer) == numbers_of(made, shape)
  expect read_borders(group(svg, "key")) == key_of(made)

  printed = pages_of(svg)
  expect_labeled(printed[0], "puzzle", shape.outer)
  expect_labeled(printed[printed.size - 1], "key", shape.outer)
}

test "with labels, every set's puzzle and key name their rows and columns, and stay readable" {
  set_time_limit(120s)
  set = each(1..=18)
  expect_labeled_sheet(set, usual_shape(set, is_frame: each(false, true)), each(Paper.all))
}

test "the widest, tallest and emptiest boards have room for their labels" {
  set_time_limit(120s)
  (set, shape) = each(
    (1, rectangle(1, 6)),
    (6, rectangle(28, 2)),
    (9, rectangle(110, 1)),
    (18, rectangle(380, 1)),
    (18, rectangle(1, 380)),
    (18, frame(96, 96, 94, 94)),
  )
  expect_labeled_sheet(set, shape, each(Paper.all))
}

// Reads the hint pages back, and returns the pages that each hint is on.
fn expect_hint_pages(
  set: DominoSet,
  shape: Shape,
  grade: Grade,
  seed: Int,
  paper: Paper,
) -> List<List<Int>> {
  made = puzzle_for(set, shape, grade, seed)
  plan = page.plan(set, shape.outer, paper, has_labels: true)
  given = hints_for(made)
  svg = draw(made, shape, plan, seed, :hints, given)
  printed = pages_of(svg)

  var lines = List<Text>(), pages_used = List<List<Int>>(), heights = List<Int>()
  for at, part in printed {
    expect_readable(part)
    expect (part.top, part.width, part.height) == (at * plan.height, plan.width, plan.height)
    heading = texts(part.content).filter(text => text.is_centered).map(text => text.content)
    expect heading[..4] == [
      "Hints",
      between(svg, "<title>", "</title>"),
      "{shape}",
      "Page {at + 1} of {printed.size}",
    ]
    expect heading.join(" ").contains("is misplaced") == (at == 0)

    for text in texts(part.content).filter(text => not text.is_centered).sorted_by(text => text.y) {
      // The domino to find is bold, and nothing else is.
      if text.content.strip_prefix("{pages_used.size + 1}. ") is some(first) {
        expect text.bold == "{first.cut('.').0}." and text.bold.starts_with("Find the ")
        pages_used.push([])
        heights.push(0)
      } else {
        expect text.bold == ""
      }

      if text.x > hint_layout.sentence_left {
        lines[lines.size - 1] += " {text.content}"
      } else {
        lines.push(text.content)
      }

      pages_used[pages_used.size - 1].push_unique(at)
      heights[heights.size - 1] += 24
    }
  }

  expect lines == plain_text.hint_list(made, given).lines()[1..].map(line => Text(line.trim()))
  for at, used in pages_used {
    expect used.size == 1 or heights[at] > plan.height - 156 - 36
  }

  pages_used
}

test "the hint pages read as the printed hints do, in large print" (
  set: SmallSet,
  is_frame: Bool,
  grade: Grade,
  seed: u32,
  paper: Paper,
) {
  set_time_limit(120s)
  _ = expect_hint_pages(set, usual_shape(set, is_frame), grade, seed, paper)
}

test "the hint pages hold the longest numbers and names, on the puzzle's paper" {
  set_time_limit(120s)
  (set, shape, grade) = each(
    (1, rectangle(3, 2), Grade.easy),
    (9, rectangle(11, 10), Grade.hard),
    (13, rectangle(15, 14), Grade.medium),
    (18, rectangle(380, 1), Grade.easy),
    (18, rectangle(1, 380), Grade.easy),
  )
  _ = expect_hint_pages(set, shape, grade, 4_294_967_295, each(Paper.all))
}

test "a hint that's longer than a page is split, and loses nothing" {
  set_time_limit(120s)
  expect expect_hint_pages(5, rectangle(7, 6), :hard, 65, each(Paper.all))[0].size > 1
}

// The numbers inside an outline, lowest first.
fn domino_in(outline: Outline, printed: [PlacedText]) -> Text {
  inside = printed.filter(text => outline.holds(text))
  inside
    .sorted_by(text => text.content.to_int() else panic("it's a number"))
    .map(text => text.content)
    .join("-")
}

// An outline runs just inside its squares, so this allows for a third of a square around it.
fn is_dot_on(line: Str, outline: Outline, square: Int) -> Bool {
  if not line.starts_with("<circle ") { return false }
  near = square / 3
  outline.overlaps(Outline {
    x: attribute(line, "cx") - near,
    y: attribute(line, "cy") - near,
    width: 2 * near,
    height: 2 * near,
  })
}

// Returns the checklist's dominoes that have an X on them. It has to be as tall as the domino and
// at least as wide as half of it, and no stroke may be anywhere else.
fn crossed_off(svg: Str) -> List<Text> {
  list = group(svg, "checklist")
  (drawn, figures) = (strokes(list), texts(list))
  var crossed = List<Text>()
  for tile in outlines(list) {
    over = drawn.filter(stroke => stroke.extent().overlaps(tile))
    if over.is_empty() { continue }

    [one, other] = over else panic("an X has two strokes")
    expect other.points == one.points.map(((x, y)) => (2 * tile.x + tile.width - x, y))
    [(left, top), .., (right, bottom)] = one.points else panic("a stroke has two ends")
    expect top <= tile.y and bottom >= tile.y + tile.height and 2 * (right - left) >= tile.width
    crossed.push(domino_in(tile, figures))
  }

  expect strokes(svg).size == 2 * crossed.size
  crossed
}

// Compares a sheet with the one that has no start, line by line, so that nothing else can differ.
fn expect_started_sheet(made: Puzzle, shape: Shape, plan: Plan, start: Size) {
  given = started(made, shape, start)
  svg = draw(given, shape, plan, 1, :both, hints: [])
  listed = plain_text.drawn_in_list(given).lines()[1..].map(line => between(line, " ", " "))
  var bare = draw(made, shape, plan, 1, :both, hints: [])
  expect_readable_sheet(svg)

  // Of the words, only the caption, a lowered grade's and an easy sheet's tip change.
  made_as = if given.grade == made.grade { "" } else { " · made as {made.grade}" }
  first_hint = between(plain_text.hint_list(given, hints_for(given)), "Find the ", ".")
  tip_now = if given.grade == :easy { "Look for the {first_hint} next." } else { tip(given) }
  bare = bare
    .replace(tip(made), tip_now)
    .replace("{made.grade.title} · ", "{given.grade.title} · ")
    .replace(">{shape}<", ">{shape} · start {start}{made_as}<")
    .replace(reasoning_needed(made.grade), reasoning_needed(given.grade))

  expect crossed_off(svg).sorted() == listed.sorted()

  // The board gains the key's own lines for the listed dominoes, and loses the dots on them.
  key = group(bare, "key")
  figures = texts(key)
  borders =
    key.lines().filter(line => outlines(line) is [one] and listed.has(domino_in(one, figures)))
  expect borders.size == start and borders.all(line => group(svg, "puzzle").contains(line))
  drawn_in = outlines(borders.join("\n"))

  [front, back] = pages_of(svg) else panic("it has two pages")
  [bare_front, bare_back] = pages_of(bare) else panic("it has two pages")
  expect front.content.lines().filter(line => not borders.has(line) and strokes(line).is_empty())
    == bare_front.content.lines()
      .filter(line => not drawn_in.any(one => is_dot_on(line, one, plan.square)))
  expect back == bare_back
}

test "a start draws its dominoes as the key does, crosses just those off, and shows no more" (
  set: SmallSet,
  is_frame: Bool,
  grade: Grade,
  seed: u32,
  paper: Paper,
  has_labels: Bool,
  pick: u8,
) {
  set_time_limit(120s)
  shape = usual_shape(set, is_frame)
  plan = page.plan(set, shape.outer, paper, has_labels)
  start = 1 + Int(pick) % (model.whole_set(set).size / 2)
  expect_started_sheet(puzzle_for(set, shape, grade, seed), shape, plan, start)
}

test "half of every set can be drawn in, and the sheet stays readable" {
  set_time_limit(120s)
  set = each(1..=18)
  shape = usual_shape(set, is_frame: each(false, true))
  plan = page.plan(set, shape.outer, each(Paper.all), has_labels: false)
  expect_started_sheet(puzzle_for(set, shape, :easy, 1), shape, plan, model.whole_set(set).size / 2)
}

// A cross's shape depends on the checklist's size, which the board's shape sets.
test "a cross misses its numbers at every size of checklist" {
  set = each(9, 10)
  half = each((if set == 9 { 24 } else { 28 })..=40)
  plan = Plan {
    ..page.plan(set, standard_rectangle(set).outer, :letter, has_labels: false),
    width: 1224,
    height: 1584,
    half,
    checklist_font: max(half * 2 / 3, 18),
    tiles_per_row: 10,
  }

  list = checklist.draw(set, full_set(set), plan, 100).xml()
  expect_readable(Page { top: 0, width: plan.width, height: plan.height, content: list })
  expect crossed_off(list).size == model.whole_set(set).size
}
