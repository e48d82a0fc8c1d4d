// Draws an unfolding: its faces, its straight line and the right triangle that measures the line.
import markup
import vectors { vec2 }
import ./animals { Animal }
import ./clutter { Mark, Place }
import ./shapes
import ./svg { Fit, Font, Frame, Pen, Xy }
import ./unfolding { Panel, Unfolding }

pub const off_glass_color = "#e03100"

// Where an unfolding goes on the page. A tall one is given a quarter turn, to use a wide frame.
pub data Layout { fit: Fit, is_turned: Bool }

fn turned(point: Xy) -> Xy { vec2(point.y, -point.x) }

pub fn Layout.new(line: Unfolding, frame: Frame) -> Layout {
  corners = line.panels.flat_map(panel => shapes.corners(panel))
  (upright, sideways) = (frame.fit(corners), frame.fit(corners.map(corner => turned(corner))))
  is_turned = sideways.scale > upright.scale
  Layout { fit: if is_turned { sideways } else { upright }, is_turned }
}

fn Layout.to_page(self, point: Xy) -> Xy {
  @fit.to_page(if @is_turned { turned(point) } else { point })
}

fn Layout.outline(self, panel: Panel) -> List<Xy> {
  shapes.corners(panel).map(corner => @to_page(corner))
}

// Returns the lengths that add up to the triangle's two short sides, as they lie on the page:
// first across, and then up or down. Each side is cut wherever a hinge is square to it.
pub fn Layout.sides(self, line: Unfolding) -> (List<Int>, List<Int>) {
  xs = pieces(line.start.x, line.end.x, line.panels.flat_map(panel => [panel.low.x, panel.high.x]))
  ys = pieces(line.start.y, line.end.y, line.panels.flat_map(panel => [panel.low.y, panel.high.y]))
  if @is_turned { (ys, xs) } else { (xs, ys) }
}

fn pieces(from: Int, to: Int, cuts: [Int]) -> List<Int> {
  var stops =
    cuts.filter(cut => min(from, to) < cut < max(from, to)).map(cut => (cut - from).abs()).sorted()
  stops.dedup()
  stops.insert(0, 0)
  stops.push((to - from).abs())
  List.filled_by(stops.size - 1, i => stops[i + 1] - stops[i])
}

// A part of the picture, and the paper that it takes up, which the faces' names keep clear of.
data Layer { drawn: Html, marks: List<Mark> }

pub fn Layout.draw(self, line: Unfolding, pen: Pen) -> Html {
  animals = @draw_animals(line)
  straight = @draw_line(line, pen)
  triangle = @draw_triangle(line, pen.color)
  names = @draw_names(line, animals.marks + straight.marks + triangle.marks)
  Html.join([
    @draw_faces(line),
    animals.drawn,
    straight.drawn,
    @draw_gaps(line),
    triangle.drawn,
    names,
  ])
}

// Returns where the line starts and ends on the page.
fn Layout.ends(self, line: Unfolding) -> (Xy, Xy) {
  (@to_page(shapes.xy(line.start)), @to_page(shapes.xy(line.end)))
}

fn Layout.draw_faces(self, line: Unfolding) -> Html {
  var drawn: Html = ""
  for i, panel in line.panels {
    tint: Str = if i == 0 {
      Animal.gecko.pale
    } else if i == line.panels.size - 1 {
      Animal.cricket.pale
    } else {
      "#e6f4f9"
    }

    outline = @outline(panel)
    drawn.add(svg.fill(outline, tint))
    drawn.add(svg.stroke(outline + [outline[0]], Pen { width: 0.8 }))
  }

  drawn
}

fn Layout.draw_animals(self, line: Unfolding) -> Layer {
  last = line.panels.size - 1
  gecko = Animal.gecko.figure(line.panels[0], line.start, point => @to_page(point))
  cricket = Animal.cricket.figure(line.panels[last], line.end, point => @to_page(point))
  Layer { drawn: Html.join([gecko.draw(), cricket.draw()]), marks: gecko.marks() + cricket.marks() }
}

fn Layout.draw_line(self, line: Unfolding, pen: Pen) -> Layer {
  (start, end) = @ends(line)
  mark = Mark { from: start, to: end, reach: vec2(1.5, 1.5) }
  Layer { drawn: svg.stroke([start, end], pen), marks: [mark] }
}

// Draws the parts of the line that are off the glass, in red.
fn Layout.draw_gaps(self, line: Unfolding) -> Html {
  (start, end) = @ends(line)
  pen = Pen { color: off_glass_color, width: 4.0 }
  Html.join(
    gaps(line).map(((from, to)) => svg.stroke([start.mix(end, from), start.mix(end, to)], pen))
  )
}

// Draws the triangle's two short sides, with their lengths. A line that runs straight across or
// straight up has no triangle.
fn Layout.draw_triangle(self, line: Unfolding, color: Str) -> Layer {
  (across, up) = @sides(line)
  if across.sum() == 0 or up.sum() == 0 { return Layer { drawn: "", marks: [] } }

  (start, end) = @ends(line)
  corner = vec2(end.x, start.y)
  var drawn = svg.stroke([start, corner, end], Pen { color, width: 0.9, dashes: "2 3" })
  var marks = List<Mark>()
  for (from, third, length) in [(start, end, across.sum()), (end, start, up.sum())] {
    at = beside(from, corner, third)
    drawn.add(side_length(at, length, color))
    marks.push(Mark { from, to: corner, reach: vec2(0.5, 0.5) })
    marks.push(Mark { from: at, to: at, reach: number_reach(length) })
  }

  Layer { drawn, marks }
}

fn Layout.draw_names(self, line: Unfolding, marks: [Mark]) -> Html {
  Html.join(line.panels.map(panel => face_name(panel, @outline(panel), marks)))
}

// Returns the stretches of the line that are on no face, as fractions of the whole line.
fn gaps(line: Unfolding) -> List<(F64, F64)> {
  parts = line.panels.filter_map(panel => part_on(line, panel)).sorted()
  var found = List<(F64, F64)>()
  for i in 1..parts.size {
    if parts[i - 1].1 < parts[i].0 { found.push((parts[i - 1].1, parts[i].0)) }
  }

  found
}

// Returns the stretch of the line that's on a panel, as fractions of the whole line.
fn part_on(line: Unfolding, panel: Panel) -> (F64, F64)? {
  var from = 0.0, to = 1.0
  for (start, end, low, high) in [
    (line.start.x, line.end.x, panel.low.x, panel.high.x),
    (line.start.y, line.end.y, panel.low.y, panel.high.y),
  ] {
    if start == end {
      if start < low or start > high { return none }
    } else {
      (a, b) = (F64(low - start) / F64(end - start), F64(high - start) / F64(end - start))
      from = max(from, min(a, b))
      to = min(to, max(a, b))
    }
  }

  if from < to { (from, to) } else { none }
}

// The ways to write a face's name, from the best down. A narrow face may have no room for the
// first.
table Lettering | size: F64 | is_upward: Bool {
  horizontal    | 10.0      | false
  upward        | 10.0      | true
  small         | 8.0       | false
  small_upward  | 8.0       | true
}

fn Lettering.place(self, outline: [Xy], marks: [Mark]) -> Place {
  // This holds the widest name, with a little room around it.
  reach = (if @is_upward { vec2(0.65, 1.25) } else { vec2(1.25, 0.65) }) * @size
  clutter.clearest_place(outline, reach, marks)
}

// Names a face in the first way that clears the marks, or else in the way that comes nearest.
fn face_name(panel: Panel, outline: [Xy], marks: [Mark]) -> Html {
  (lettering, place) = Lettering.all
      .map(lettering => (lettering, lettering.place(outline, marks)))
      .max_by(((_, place)) => min(place.gap, 0.0))
    else panic("there are four ways")
  direction = if lettering.is_upward { vec2(0.0, -1.0) } else { vec2(1.0, 0.0) }
  font = Font { size: lettering.size, color: svg.faint_ink }
  svg.text_along(place.at, direction, panel.face.name, font)
}

// Returns where to label the triangle's side from `from` to `to`, away from its third corner.
fn beside(from: Xy, to: Xy, third: Xy) -> Xy {
  from.mix(to, 0.5) + (to - third).normalize_or_zero().times(vec2(11.0, 8.0))
}

// Returns half the width and height of a side's length, with its halo.
fn number_reach(length: Int) -> Xy { vec2(3.2 * F64("{length}".size) + 1.8, 5.8) }

fn side_length(at: Xy, length: Int, color: Str) -> Html {
  svg.with_halo(svg.text(at + vec2(0.0, 4.0), "{length}", Font {
    size: 11.0,
    color,
    is_bold: true,
    anchor: :middle,
  }))
}
