// Wraps the hints' lines and shares them out among pages. Everything is in points.
import ./page { line_height, margin, min_font }

// The hints begin here, below the heading and the page's place.
pub const hints_top = 140

// The first page also says how to use them.
pub const first_hints_top = hints_top + 4 * line_height

// Sentences begin here, which leaves room for a three-digit number.
pub const sentence_left = margin + 42

const wrap_indent = 18
const hint_gap = 10

// A hint's first line has its number, which hangs to the left of `left`.
pub data Line { number: Int?, left: Int, words: Text }

// Pages count from 0. The line takes `line_height` below `top`.
pub data PlacedLine { page: Int, top: Int, line: Line }

// Wraps a hint's lines to fit a page of this width.
pub fn wrap_hint(number: Int, printed: [Text], page_width: Int) -> List<Line> {
  var lines = List<Line>()
  for sentences in printed {
    var line = Line {
      number: if lines.is_empty() { number } else { none },
      left: sentence_left,
      words: "",
    }

    for word in sentences.words() {
      longer = if line.words.is_empty() { Text(word) } else { "{line.words} {word}" }
      if line.left + max_width(longer) <= page_width - margin {
        line.words = longer
      } else {
        lines.push(line)
        line = Line { number: none, left: sentence_left + wrap_indent, words: word }
      }
    }

    lines.push(line)
  }

  lines
}

// The font is the reader's, so this allows for letters that are a little wider than Arial's bold.
fn max_width(words: Str) -> Int {
  (words.bytes.sum(letter => max_percent_of_font(letter)) * min_font).ceil_div(100)
}

table max_percent_of_font(letter: u8) -> Int {
  ' ' or ',' or '.' or 'i' or 'l' => 32
  '-' or 'f' or 'r' or 't'        => 42
  'M' or 'W' or 'm'               => 100
  'A'..='Z' or 'w'                => 82
  else                            => 64
}

// A hint that doesn't fit starts a new page, unless it's too long for that as well.
pub fn place_lines(hints: [List<Line>], page_height: Int) -> List<PlacedLine> {
  bottom = page_height - margin
  var placed = List<PlacedLine>(), page = 0, top = first_hints_top
  for lines in hints {
    height = lines.size * line_height
    if top + height > bottom and hints_top + height <= bottom {
      (page, top) = (page + 1, hints_top)
    }

    for line in lines {
      if top + line_height > bottom { (page, top) = (page + 1, hints_top) }
      placed.push(PlacedLine { page, top, line })
      top += line_height
    }

    top += hint_gap
  }

  placed
}
