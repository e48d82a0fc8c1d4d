// The shapes that the pages are drawn with. Positions are in pixels from the top left of the page.
import markup
import vectors { Vec2, vec2 }

pub type Xy = Vec2<F64>

pub const page_width = 794.0  // A4, at 96 pixels to the inch
pub const page_height = 1123.0

pub const ink = "#24323a"
pub const faint_ink = "#667780"

pub data Pen { color: Str = ink, width: F64 = 1.0, dashes: Str = "none" }

pub type Anchor = start | middle | end

pub data Font { size: F64 = 14.0, color: Str = ink, is_bold: Bool = false, anchor: Anchor = :start }

fn number(n: F64) -> Text { n.to_fixed(1) }

fn point_list(points: [Xy]) -> Text {
  points.map(point => "{number(point.x)},{number(point.y)}").join(" ")
}

pub fn stroke(points: [Xy], pen: Pen) -> Html {
  """
    <polyline points="{point_list(points)}" fill="none" stroke="{pen.color}" stroke-width="{number(pen.width)}" stroke-dasharray="{pen.dashes}"/>\n
    """
}

pub fn text(at: Xy, words: Str, font: Font = Font {}) -> Html {
  weight = if font.is_bold { "bold" } else { "normal" }
  """
    <text x="{number(at.x)}" y="{number(at.y)}" font-size="{number(font.size)}" font-weight="{weight}" text-anchor="{font.anchor.name}" fill="{font.color}">{words}</text>\n
    """
}

// Writes each line below the one before. `at` is on the first one's baseline.
pub fn paragraph(at: Xy, lines: [Text], font: Font = Font {}) -> Html {
  var drawn: Html = ""
  for i, line in lines {
    drawn.add(text(at + vec2(0.0, F64(i) * font.size * 1.45), line, font))
  }

  drawn
}

pub fn document(title: Str, body: Html) -> Text {
  whole: Html = """
    <svg xmlns="http://www.w3.org/2000/svg" width="210mm" height="297mm" viewBox="0 0 {number(page_width)} {number(page_height)}" font-family="Helvetica, Arial, sans-serif" stroke-linecap="round" stroke-linejoin="round">
    <title>{title}</title>
    <rect width="100%" height="100%" fill="white"/>
    {body}</svg>\n
    """
  whole.xml()
}
