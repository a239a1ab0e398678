// The SVG elements that the sheet is made of. Their classes are styled in style.html.
import markup
import ./cards { Lines, Rect }
import ./lettering { Font }

pub fn rounded(class: Str, rect: Rect, radius: Int) -> Html {
  """
    <rect class="{class}" x="{rect.x}" y="{rect.y}" width="{rect.width}" height="{rect.height}" rx="{radius}"/>
    """
}

pub fn circle(class: Str, x: Int, y: Int, radius: Int) -> Html {
  """
    <circle class="{class}" cx="{x}" cy="{y}" r="{radius}"/>
    """
}

pub fn path(class: Str, steps: Str) -> Html {
  """
    <path class="{class}" d="{steps}"/>
    """
}

// `y` is the middle of the line. Not every editor knows dominant-baseline, so it isn't used.
pub fn line_of_text(class: Str, font: Font, x: Int, y: Int, text: Str) -> Html {
  baseline = y + font.size * 37 / 100
  weight = if font.is_bold { 600 } else { 400 }
  """
    <text class="{class}" x="{x}" y="{baseline}" font-size="{font.size}" font-weight="{weight}">{text}</text>
    """
}

// Each line but the first is moved right by `hanging_indent`.
pub fn text(class: Str, font: Font, x: Int, lines: Lines, hanging_indent: Int = 0) -> Html {
  Html.join(List.filled_by(lines.rows.size, at => {
    indent = if at == 0 { 0 } else { hanging_indent }
    line_of_text(class, font, x + indent, lines.y + at * font.line_height, lines.rows[at])
  }))
}

// Draws the parts as if x, y were the sheet's corner.
pub fn group_at(class: Str, x: Int, y: Int, parts: [Html]) -> Html {
  shift = "translate({x} {y})"
  """
    <g class="{class}" transform="{shift}">{parts}</g>

    """
}
