// The SVG that a sheet is made of. Everything is in points, and each element has a line to itself.
import markup
import ./page { min_font }

// Puts the pages one below another, in one file.
pub fn document(title: Str, page_width: Int, page_height: Int, pages: [Html]) -> Text {
  var stacked = List<Html>()
  for at, content in pages {
    stacked.push("<g transform=\"translate(0 {at * page_height})\">\n{content}</g>\n")
  }

  with_root(page_width, page_height, pages.size, "<title>{title}</title>\n{stacked}")
}

// The style asks a browser for paper of the page's size, with no margins. Otherwise it would shrink
// the print, and break the pages in the wrong places. An Html can't hold a style inside an svg
// element, so this outer part is plain text, and takes no strings.
fn with_root(width: Int, page_height: Int, page_count: Int, content: Html) -> Text {
  height = page_count * page_height
  """
    <svg xmlns="http://www.w3.org/2000/svg" width="{width}pt" height="{height}pt" viewBox="0 0 {width} {height}" font-family="Arial, Helvetica, sans-serif" text-anchor="middle">
    <style>@page \{ size: {width}pt {page_height}pt; margin: 0 }</style>
    <rect width="{width}" height="{height}" fill="white"></rect>
    {content.xml()}</svg>

    """
}

pub fn group_with_id(id: Str, parts: [Html]) -> Html { "<g id=\"{id}\">\n{Html.join(parts)}</g>\n" }

pub fn group_with_class(class: Str, parts: [Html]) -> Html {
  "<g class=\"{class}\">\n{Html.join(parts)}</g>\n"
}

pub data Rectangle { x: Int, y: Int, width: Int, height: Int }

// Draws it with round corners and a black edge. The thickness is text, as floats are slow to print.
pub fn Rectangle.outlined(self, radius: Int, fill: Str, thickness: Str) -> Html {
  """
    <rect x="{@x}" y="{@y}" width="{@width}" height="{@height}" rx="{radius}" fill="{fill}" stroke="black" stroke-width="{thickness}"></rect>

    """
}

// Draws it with no edge.
pub fn Rectangle.shaded(self, fill: Str) -> Html {
  """
    <rect x="{@x}" y="{@y}" width="{@width}" height="{@height}" fill="{fill}" stroke="none"></rect>

    """
}

pub fn dot(x: Int, y: Int) -> Html {
  "<circle cx=\"{x}\" cy=\"{y}\" r=\"2\" fill=\"#777\"></circle>\n"
}

pub fn upright_line(x: Int, top: Int, bottom: Int) -> Html {
  "<line x1=\"{x}\" y1=\"{top}\" x2=\"{x}\" y2=\"{bottom}\" stroke=\"black\"></line>\n"
}

// A thick line through these points.
pub fn stroke(bends: [(Int, Int)]) -> Html {
  points = bends.map(((x, y)) => "{x},{y}").join(" ")
  """
    <polyline points="{points}" fill="none" stroke="black" stroke-width="2.5" stroke-linejoin="round"></polyline>

    """
}

// In Arial every digit is 5/9 of the font's size wide, whether or not it's bold.
pub fn width_of_digits(count: Int, font: Int) -> Int { (5 * count * font).ceil_div(9) }

// Digits and capitals are about 0.7 of their font's size tall.
pub fn centered_baseline(top: Int, height: Int, font: Int) -> Int {
  top + (10 * height + 7 * font + 10) / 20
}

// Centers a number in a square.
pub fn number(left: Int, top: Int, side: Int, font: Int, pips: Int) -> Html {
  bold_text(left + side / 2, centered_baseline(top, side, font), font, "{pips}")
}

pub fn bold_text(x: Int, baseline: Int, font: Int, content: Str) -> Html {
  require font >= min_font

  "<text x=\"{x}\" y=\"{baseline}\" font-size=\"{font}\" font-weight=\"bold\">{content}</text>\n"
}

pub fn text(x: Int, baseline: Int, content: Str) -> Html {
  "<text x=\"{x}\" y=\"{baseline}\" font-size=\"{min_font}\">{content}</text>\n"
}

// This begins at `left`, where other text is centered.
pub fn text_from(left: Int, baseline: Int, content: Html) -> Html {
  "<text x=\"{left}\" y=\"{baseline}\" font-size=\"{min_font}\" text-anchor=\"start\">{content}</text>\n"
}

pub fn bold_span(content: Str) -> Html { "<tspan font-weight=\"bold\">{content}</tspan>" }
