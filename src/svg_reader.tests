// Reads a sheet back from its SVG, for tests.
import ./model { Numbers, Spot }
import ./shapes { Extent }

// Any piece of print: a line of words, a number, or the label of a row or a column.
// `x` is the middle of centered text, and otherwise its left end. `bold` is the part that's bold.
pub data PlacedText { x: Int, y: Int, font: Int, is_centered: Bool, content: Text, bold: Text }

pub data Outline { x: Int, y: Int, width: Int, height: Int }

pub fn Outline.holds(self, text: PlacedText) -> Bool {
  @x < text.x < @x + @width and @y < text.y < @y + @height
}

pub fn between(text: Str, start: Str, end: Str) -> Text {
  (_, rest) = text.cut_text(start)
  (rest else panic("the text is there")).cut_text(end).0
}

pub fn attribute(line: Str, name: Str) -> Int {
  between(line, " {name}=\"", "\"").to_int() else panic("it's a whole number")
}

pub fn group(svg: Str, id: Str) -> Text { between(svg, "<g id=\"{id}\">", "</g>") }

const bold_start = " font-weight=\"bold\">"
const bold_span = "<tspan font-weight=\"bold\">"

pub fn texts(svg: Str) -> List<PlacedText> {
  svg.lines().filter(line => line.starts_with("<text ")).map(line => PlacedText {
    x: attribute(line, "x"),
    y: attribute(line, "y"),
    font: attribute(line, "font-size"),
    is_centered: not line.contains(" text-anchor=\"start\""),
    content: between(line, ">", "</text>").replace(bold_span, "").replace("</tspan>", ""),
    bold: if line.contains(bold_start) { between(line, bold_start, "<") } else { "" },
  })
}

pub fn outlines(svg: Str) -> List<Outline> { rectangles(svg, has_stroke: true) }

// A band is shading with no edge.
pub fn bands(svg: Str) -> List<Outline> { rectangles(svg, has_stroke: false) }

fn rectangles(svg: Str, has_stroke: Bool) -> List<Outline> {
  drawn = svg.lines().filter(line => line.starts_with("<rect x="))
  drawn.filter(line => line.contains(" stroke=\"none\"") != has_stroke).map(line => Outline {
    x: attribute(line, "x"),
    y: attribute(line, "y"),
    width: attribute(line, "width"),
    height: attribute(line, "height"),
  })
}

// The points of a line that may bend, such as one stroke of a cross.
pub data Stroke { points: List<(Int, Int)> }

pub fn strokes(svg: Str) -> List<Stroke> {
  svg.lines().filter(line => line.starts_with("<polyline ")).map(line => {
    expect line.contains(" fill=\"none\" stroke=\"black\" stroke-width=\"2.5\"")
    Stroke { points: between(line, " points=\"", "\"").words().map(point => read_point(point)) }
  })
}

fn read_point(text: Str) -> (Int, Int) {
  [x, y] = text.split(',').filter_map(part => part.to_int()) else panic("it's two whole numbers")
  (x, y)
}

// The room that the ink takes, which is 2.5 points wide.
pub fn Stroke.extent(self) -> Outline {
  xs = @points.map(point => point.0).sorted()
  ys = @points.map(point => point.1).sorted()
  last = @points.size - 1
  Outline { x: xs[0] - 2, y: ys[0] - 2, width: xs[last] - xs[0] + 4, height: ys[last] - ys[0] + 4 }
}

// Walks along the stroke in small steps, to see if its ink reaches the box.
fn Stroke.touches(self, box: Outline) -> Bool {
  if not @extent().overlaps(box) { return false }
  for at in 1..@points.size {
    (from, to) = (@points[at - 1], @points[at])
    for step in 0..=100 {
      x = F64(100 * from.0 + step * (to.0 - from.0)) / 100.0
      y = F64(100 * from.1 + step * (to.1 - from.1)) / 100.0
      across = x - x.clamp(F64(box.x), F64(box.x + box.width))
      down = y - y.clamp(F64(box.y), F64(box.y + box.height))
      if (across * across + down * down).sqrt() <= 1.25 { return true }
    }
  }

  false
}

// A text's row and column, among those that the texts line up in.
fn position(among: [PlacedText], text: PlacedText) -> (Int, Int) {
  rows_above = Set.of(among.map(other => other.y).filter(y => y < text.y))
  columns_before = Set.of(among.map(other => other.x).filter(x => x < text.x))
  (rows_above.size, columns_before.size)
}

pub fn read_numbers(svg: Str, outer: Extent) -> Numbers {
  var rows: Numbers = List.filled(outer.rows, List<Int?>.filled(outer.columns, none))
  printed = texts(svg)
  for text in printed {
    (row, column) = position(printed, text)
    rows[row][column] = text.content.to_int()
  }

  rows
}

pub fn read_borders(svg: Str) -> List<Spot> {
  printed = texts(svg)
  var spots = List<Spot>()
  for outline in outlines(svg) {
    [one, other] = printed.filter(text => outline.holds(text)) else panic("it holds two numbers")
    spots.push((position(printed, one), position(printed, other)))
  }

  spots.sorted()
}

// `top` is how far down the whole picture the page begins.
pub data Page { top: Int, width: Int, height: Int, content: Text }

// The paper that a browser prints on, in points. It's letter unless the sheet asks for another.
fn paper_of(svg: Str) -> (Int, Int) {
  rule = between(svg, "<style>@page \{", "}</style>")
  expect rule.contains(" margin: 0 ")
  if not rule.contains(" size: ") { return (612, 792) }

  [width, height] = between(rule, " size: ", ";")
      .words()
      .filter_map(side => (try side.strip_suffix("pt")).to_int())
    else panic("it's a width and a height, in points")
  (width, height)
}

// Cuts the picture into pages as a browser does, so each has to be just the size of the paper. Its
// units have to be points, and nothing else may be moved or scaled, or what's read from a page
// wouldn't be what's printed.
pub fn pages_of(svg: Str) -> List<Page> {
  width = attribute(between(svg, "<rect", ">"), "width")
  height = attribute(between(svg, "<rect", ">"), "height")
  root = between(svg, "<svg", ">")
  expect root.contains("width=\"{width}pt\" height=\"{height}pt\" viewBox=\"0 0 {width} {height}\"")
  expect root.contains("font-family=\"Arial,") and root.contains("text-anchor=\"middle\"")

  parts = svg.split_text("<g transform=\"translate(0 ").map(part => Text(part))[1..]
  expect svg.count("transform") == parts.size
  expect svg.count("text-anchor") == 1 + texts(svg).count(text => not text.is_centered)
  expect paper_of(svg) == (width, height / parts.size) and height % parts.size == 0
  parts.map(content => Page {
    top: content.cut_text(")\">").0.to_int() else panic("it's a whole number"),
    width,
    height: height / parts.size,
    content,
  })
}

// Arial's widths, in thousandths of the font's size. They're for bold, which is never narrower.
const letter_widths: List<(Int, Text)> = [
  (278, "ijlI .,·"),
  (333, "ft:-()"),
  (389, "r"),
  (500, "z"),
  (556, "aceksvxyJ0123456789"),
  (611, "bdghnopquFLTZ"),
  (667, "EPSVXY"),
  (722, "ABCDHKNRU"),
  (778, "wGOQ"),
  (833, "M"),
  (889, "m"),
  (944, "W"),
]

fn letter_width(letter: Char) -> Int {
  letter_widths.first_where(((_, letters)) => letters.contains("{letter}"))?.0
    else panic("the table has this letter")
}

pub fn PlacedText.is_number(self) -> Bool { @content.to_int() is not none }

// The room that the ink takes. Only letters reach below the baseline.
pub fn PlacedText.ink(self) -> Outline {
  half_width = (@content.char_list().sum(letter => letter_width(letter)) * @font).ceil_div(2000)
  above = (73 * @font).ceil_div(100)
  below = if @is_number() { 0 } else { (22 * @font).ceil_div(100) }
  left = if @is_centered { @x - half_width } else { @x }
  Outline { x: left, y: @y - above, width: 2 * half_width, height: above + below }
}

pub fn Outline.surrounds(self, other: Outline) -> Bool {
  @x <= other.x
    and other.x + other.width <= @x + @width
    and @y <= other.y
    and other.y + other.height <= @y + @height
}

pub fn Outline.overlaps(self, other: Outline) -> Bool {
  @x < other.x + other.width
    and other.x < @x + @width
    and @y < other.y + other.height
    and other.y < @y + @height
}

// Text is the default black, and outlines are black with a pale inside. What's drawn later lies on
// top, so none may be filled in over text that's already there.
fn expect_visible(page: Page) {
  var inked = List<Outline>()
  for line in page.content.lines() {
    if texts(line) is [text] {
      expect not line.contains("fill=")
      inked.push(text.ink())
    }

    if outlines(line) is [outline] {
      fill = between(line, " fill=\"", "\"")
      expect line.contains(" stroke=\"black\"") and is_pale(fill)
      expect fill == "none" or not inked.any(ink => ink.overlaps(outline))
    }

    if bands(line) is [band] {
      expect is_pale(between(line, " fill=\"", "\"")) and not inked.any(ink => ink.overlaps(band))
    }
  }
}

fn is_pale(color: Str) -> Bool {
  digits = color.strip_prefix("#") else return color == "none" or color == "white"
  digits.size == 6
    and digits.bytes.chunks(2).all(part => part.parse_digits(16) is some(level) and level >= 0xd0)
}

// Everything is large print and half an inch from the paper's edge, and nothing is written over
// anything else. A number lies inside an outline or outside it, and words lie outside them all.
// A band is clear of the outlines, and any print that's on it is wholly on it. No stroke of a
// cross touches any print.
pub fn expect_readable(page: Page) {
  expect_visible(page)

  printable = Outline { x: 36, y: 36, width: page.width - 72, height: page.height - 72 }
  drawn = outlines(page.content)
  shaded = bands(page.content)
  expect (drawn + shaded).all(outline => printable.surrounds(outline))
  crossing = strokes(page.content)
  expect crossing.all(stroke => printable.surrounds(stroke.extent()))
  expect not shaded.any(band => drawn.any(outline => outline.overlaps(band)))

  var inked = List<Outline>()
  for text in texts(page.content) {
    ink = text.ink()
    expect text.font >= 18 and printable.surrounds(ink)
    expect not inked.any(other => other.overlaps(ink))
    expect drawn.all(
      outline => not outline.overlaps(ink) or (text.is_number() and outline.surrounds(ink))
    )
    expect shaded.all(band => not band.overlaps(ink) or band.surrounds(ink))
    expect not crossing.any(stroke => stroke.touches(ink))
    inked.push(ink)
  }

  expect inked.size == page.content.count("<text")
  expect drawn.size + shaded.size == page.content.count("<rect")
}
