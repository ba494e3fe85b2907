import ./svg_reader { PlacedText }

// Gives the page of each line, for hints with these numbers of lines on letter paper. Its first
// page holds 21 lines of one hint, and any other holds 25.
fn pages_for(sizes: [Int]) -> List<Int> {
  line = Line { number: none, left: sentence_left, words: "a line" }
  place_lines(sizes.map(size => List.filled(size, line)), 792).map(placed => placed.page)
}

test "a hint that fits stays on its page, and one that doesn't moves to the next whole" {
  expect pages_for([1, 19]) == List.filled(20, 0)
  expect pages_for([1, 20]) == [0] + List.filled(20, 1)
  expect pages_for([1, 25, 1]) == [0] + List.filled(25, 1) + [2]
}

test "a first hint that fits a page, but not below the instructions, starts the second" {
  expect pages_for([21]) == List.filled(21, 0)
  expect pages_for([22]) == List.filled(22, 1)
}

test "a hint that's longer than a page goes on where it is, over as many pages as it takes" {
  expect pages_for([26]) == List.filled(21, 0) + List.filled(5, 1)
  expect pages_for([47, 1]) == List.filled(21, 0) + List.filled(25, 1) + [2, 2]
}

test "a long line is wrapped between words, and its later parts are indented" {
  long = "Rule out the 3-3 at A3 and B3. It would leave no place for the 2-3."
  expect wrap_hint(4, ["Find the 2-3.", long], 612) == [
    Line { number: 4, left: 78, words: "Find the 2-3." },
    Line { number: none, left: 78, words: "Rule out the 3-3 at A3 and B3. It would leave no" },
    Line { number: none, left: 96, words: "place for the 2-3." },
  ]
  expect wrap_hint(4, ["Find the 2-3.", long], 792).size == 2
}

test "the widest names and numbers stay inside the margin, wherever the lines break" {
  widest = "Rule out the 18-18 at MW100 and MW101. It would force the 10-18 at MM100 and MN100, "
    + "which would force the 10-10 at QM100 and QN100, which would leave no place for the 17-18."
  page_width = each(595..900)
  lines = wrap_hint(190, ["Find the 18-18.", widest], page_width)
  expect lines[1..].map(line => line.words).join(" ") == widest
  for Line { left, words, .. } in lines {
    ink = PlacedText { x: left, y: 0, font: 18, is_centered: false, content: words, bold: "" }.ink()
    expect ink.x + ink.width <= page_width - 36
  }
}
