// The top of every page: a title, the caption and a few lines of words. Its height is worked out
// here alone, in points from the top of the page.
import markup
import ./page { line_height, margin, min_font }
import ./sheet_words { Caption, how_to_solve, how_to_use_hints }
import ./svg

const title_font = 30
const title_baseline = margin + 24
const name_baseline = title_baseline + 26
const details_baseline = name_baseline + 22
const first_line_baseline = details_baseline + 26

// The room below the last line's baseline.
const gap_above_board = 14
const gap_above_hints = 22

// The board, with any labels, begins below the instructions and a line for the tip.
pub const puzzle_top = line_baseline(how_to_solve.size + 1) + gap_above_board

// Hints begin below the line with the page's place. The first page also says how to use them.
pub const hints_top = line_baseline(1) + gap_above_hints
pub const first_hints_top = line_baseline(1 + how_to_use_hints.size) + gap_above_hints

// The lines below the caption count from 1.
fn line_baseline(line: Int) -> Int { first_line_baseline + (line - 1) * line_height }

pub fn draw(page_width: Int, title: Str, caption: Caption, lines: [Text]) -> Html {
  center = page_width / 2
  var parts: List<Html> = [
    svg.bold_text(center, title_baseline, title_font, title),
    svg.bold_text(center, name_baseline, min_font, caption.name),
    svg.bold_text(center, details_baseline, min_font, caption.details),
  ]
  for at, line in lines { parts.push(svg.text(center, line_baseline(at + 1), line)) }
  Html.join(parts)
}
