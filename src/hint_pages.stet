// Draws the hints, on as many pages as they take.
import markup
import ./grid { Grid }
import ./header
import ./hint_layout { PlacedLine, place_lines, wrap_hint }
import ./hints { Hint }
import ./page { Plan, min_font }
import ./sheet_words { Caption, hint_page_lines, hints_title }
import ./svg
import ./wording { describe_hint }

pub fn draw(grid: Grid, hints: [Hint], plan: Plan, caption: Caption) -> List<Html> {
  wrapped = List.filled_by(hints.size, at => {
    wrap_hint(at + 1, describe_hint(grid, hints[at]), plan.width)
  })

  placed = place_lines(wrapped, plan.height)
  last = placed.last() else return []
  count = last.page + 1

  var drawn = List<Html>()
  for at in 0..count {
    heading = header.draw(plan.width, hints_title, caption, hint_page_lines(at, count))
    lines = placed.filter(line => line.page == at).map(line => hint_line(line))
    drawn.push(Html.join([heading, svg.group_with_class("hints", lines)]))
  }

  drawn
}

// Only the domino to find is bold. Its number hangs to the left, so the dominoes form a column.
fn hint_line(placed: PlacedLine) -> Html {
  line = placed.line
  baseline = placed.top + min_font
  number = line.number else return svg.text_from(line.left, baseline, "{line.words}")

  (lead, some(rest)) = line.words.cut('.') else panic("a hint's first sentence fits on a line")

  // The period and the space after the number are together as wide as one more digit.
  left = line.left - svg.width_of_digits("{number}".size + 1, min_font)
  svg.text_from(left, baseline, "{number}. {svg.bold_span("{lead}.")}{rest}")
}
