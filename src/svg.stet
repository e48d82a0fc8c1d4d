// The shapes that the pages are drawn with. Positions are in pixels from the top left of the page.
import markup
import vectors { Vec2, vec2 }

pub type Xy = Vec2<F64>

pub const page_width = 794.0  // A4, at 96 pixels to the inch
pub const page_height = 1123.0

pub const ink = "#24323a"
pub const faint_ink = "#667780"

// A rectangle of the page.
pub data Frame { left: F64, top: F64, width: F64, height: F64 }

pub fn Frame.center(self) -> Xy { vec2(@left + @width / 2.0, @top + @height / 2.0) }

// Takes points of a drawing, whose y runs up, to the page, whose y runs down.
pub data Fit { middle: Xy, center: Xy, scale: F64 }

pub fn Fit.to_page(self, point: Xy) -> Xy {
  @center + vec2(point.x - @middle.x, @middle.y - point.y) * @scale
}

// Centers a drawing in this frame, as large as it can be.
pub fn Frame.fit(self, points: [Xy]) -> Fit {
  var low = points[0], high = points[0]
  for point in points {
    low = low.min(point)
    high = high.max(point)
  }

  scale = min(@width / (high.x - low.x), @height / (high.y - low.y))
  Fit { middle: low.mix(high, 0.5), center: @center(), scale }
}

pub data Pen { color: Str = ink, width: F64 = 1.0, dashes: Str = "none" }

pub type Anchor = start | middle | end

pub data Font { size: F64 = 14.0, color: Str = ink, is_bold: Bool = false, anchor: Anchor = :start }

fn number(n: F64) -> Text { n.to_fixed(1) }

fn point_list(points: [Xy]) -> Text {
  points.map(point => "{number(point.x)},{number(point.y)}").join(" ")
}

pub fn stroke(points: [Xy], pen: Pen) -> Html {
  """
    <polyline points="{point_list(points)}" fill="none" stroke="{pen.color}" stroke-width="{number(pen.width)}" stroke-dasharray="{pen.dashes}"/>\n
    """
}

pub fn fill(corners: [Xy], color: Str, opacity: F64 = 1.0) -> Html {
  """
    <polygon points="{point_list(corners)}" fill="{color}" fill-opacity="{opacity.to_fixed(2)}"/>\n
    """
}

pub fn dot(at: Xy, radius: F64, color: Str) -> Html {
  """
    <circle cx="{number(at.x)}" cy="{number(at.y)}" r="{number(radius)}" fill="{color}" stroke="white"/>\n
    """
}

// Draws a picture with its origin at `at`, and with these steps as its units of x and y.
pub fn placed(picture: Html, at: Xy, x_step: Xy, y_step: Xy) -> Html {
  matrix = [x_step.x, x_step.y, y_step.x, y_step.y, at.x, at.y].map(n => n.to_fixed(3)).join(" ")
  """
    <g transform="matrix({matrix})">{picture}</g>\n
    """
}

pub fn text(at: Xy, words: Str, font: Font = Font {}) -> Html {
  weight = if font.is_bold { "bold" } else { "normal" }
  """
    <text x="{number(at.x)}" y="{number(at.y)}" font-size="{number(font.size)}" font-weight="{weight}" text-anchor="{font.anchor.name}" fill="{font.color}">{words}</text>\n
    """
}

// Puts a white edge behind some text, so that it can be read on top of other things.
pub fn with_halo(words: Html) -> Html {
  """
    <g stroke="white" stroke-width="3.5">{words}</g>{words}
    """
}

// Writes words parallel to a line, centered on `at`, and never upside down.
pub fn text_along(at: Xy, direction: Xy, words: Str, font: Font) -> Html {
  is_steep = direction.x.abs() < 0.2 * direction.y.abs()
  is_backward = if is_steep { direction.y > 0.0 } else { direction.x < 0.0 }
  reading = if is_backward { -direction } else { direction }
  degrees = reading.y.atan2(reading.x).to_degrees()
  centered = text(at + vec2(0.0, font.size * 0.35), words, Font { ..font, anchor: :middle })
  """
    <g transform="rotate({number(degrees)} {number(at.x)} {number(at.y)})">{centered}</g>\n
    """
}

// Draws a dimension line beside two points, on the side that's away from `inside`.
pub fn measure(from: Xy, to: Xy, inside: Xy, words: Str) -> Html {
  normal = (to - from).perpendicular().normalize() else panic("a measured length isn't 0")
  out = if normal.dot(from - inside) < 0.0 { -normal } else { normal }
  pen = Pen { color: faint_ink, width: 0.8 }
  Html.join([
    stroke([from + out * 4.0, from + out * 14.0], pen),
    stroke([to + out * 4.0, to + out * 14.0], pen),
    stroke([from + out * 10.0, to + out * 10.0], pen),
    text_along(from.mix(to, 0.5) + out * 23.0, to - from, words, Font { size: 13.0 }),
  ])
}

// Writes each line below the one before. `at` is on the first one's baseline.
pub fn paragraph(at: Xy, lines: [Text], font: Font = Font {}) -> Html {
  var drawn: Html = ""
  for i, line in lines {
    drawn.add(text(at + vec2(0.0, F64(i) * font.size * 1.45), line, font))
  }

  drawn
}

pub fn document(title: Str, body: Html) -> Html {
  """
    <svg xmlns="http://www.w3.org/2000/svg" width="210mm" height="297mm" viewBox="0 0 {number(page_width)} {number(page_height)}" font-family="Helvetica, Arial, sans-serif" stroke-linecap="round" stroke-linejoin="round">
    <title>{title}</title>
    <rect width="100%" height="100%" fill="white"/>
    {body}</svg>\n
    """
}
