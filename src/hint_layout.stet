// Wraps the hints' lines and shares them out among pages. Everything is in points.
import ./header { first_hints_top, hints_top }
import ./page { line_height, margin, min_font }

// Sentences begin here, which leaves room for a three-digit number.
pub const sentence_left = margin + 42

const wrap_indent = 18
const hint_gap = 10

// A hint's first line has its number, which hangs to the left of `left`.
pub data Line { number: Int?, left: Int, words: Text }

// Pages count from 0. The line takes `line_height` below `top`.
pub data PlacedLine { page: Int, top: Int, line: Line }

// Wraps a hint's lines to fit a page of this width.
pub fn wrap_hint(number: Int, printed: [Text], page_width: Int) -> List<Line> {
  var lines = List<Line>()
  for sentences in printed {
    var line = Line {
      number: if lines.is_empty() { number } else { none },
      left: sentence_left,
      words: "",
    }

    for word in sentences.words() {
      longer = if line.words.is_empty() { Text(word) } else { "{line.words} {word}" }
      if line.left + max_width(longer) <= page_width - margin {
        line.words = longer
      } else {
        lines.push(line)
        line = Line { number: none, left: sentence_left + wrap_indent, words: word }
      }
    }

    lines.push(line)
  }

  lines
}

// The font is the reader's, so this allows for letters that are a little wider than Arial's bold.
fn max_width(words: Str) -> Int {
  (words.bytes.sum(letter => max_percent_of_font(letter)) * min_font).ceil_div(100)
}

table max_percent_of_font(letter: u8) -> Int {
  ' ' or ',' or '.' or 'i' or 'l' => 32
  '-' or 'f' or 'r' or 't'        => 42
  'M' or 'W' or 'm'               => 100
  'A'..='Z' or 'w'                => 82
  else                            => 64
}

// The line is below its page's heading, and at least half an inch from the bottom edge.
pub spec fn is_on_page(placed: PlacedLine, page_height: Int) -> Bool {
  placed.page >= 0
    and placed.top >= (if placed.page == 0 { first_hints_top } else { hints_top })
    and placed.top + line_height <= page_height - 36
}

// The line is wholly below the one before it, or else it's on a later page.
pub spec fn comes_after(placed: PlacedLine, before: PlacedLine) -> Bool {
  placed.page > before.page
    or (placed.page == before.page and placed.top >= before.top + line_height)
}

pub spec fn are_readable(placed: [PlacedLine], page_height: Int) -> Bool {
  (every one in placed { is_on_page(one, page_height) })
    and (every at in 1..placed.size { comes_after(placed[at], placed[at - 1]) })
}

// A line at this position would be clear of the heading, and of the lines so far.
spec fn is_clear(placed: [PlacedLine], page: Int, top: Int) -> Bool {
  page >= 0
    and top >= (if page == 0 { first_hints_top } else { hints_top })
    and if placed.last() is some(last) {
      page > last.page or (page == last.page and top >= last.top + line_height)
    } else {
      true
    }
}

// A hint that doesn't fit starts a new page, unless it's too long for that as well.
pub fn place_lines(hints: [List<Line>], page_height: Int) -> List<PlacedLine> {
  require page_height >= first_hints_top + line_height + margin

  // No line is left out, and they're in order.
  claim result.map(one => one.line) == hints.flat_map(hint => hint)
  claim are_readable(result, page_height)

  bottom = page_height - margin
  var placed = List<PlacedLine>(), page = 0, top = first_hints_top
  for done, lines in hints {
    height = lines.size * line_height
    if top + height > bottom and hints_top + height <= bottom {
      (page, top) = (page + 1, hints_top)
    }

    for at, line in lines {
      invariant placed.map(one => one.line) == hints[..done].flat_map(hint => hint) + lines[..at]
      invariant are_readable(placed, page_height) and is_clear(placed, page, top)

      if top + line_height > bottom { (page, top) = (page + 1, hints_top) }
      placed.push(PlacedLine { page, top, line })
      top += line_height
    }

    top += hint_gap
  }

  placed
}
