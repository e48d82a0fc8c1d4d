// Draws an unfolding: its faces, its straight line and the right triangle that measures the line.
import markup
import vectors { vec2 }
import ./animals { Animal }
import ./shapes
import ./svg { Fit, Font, Frame, Pen, Xy }
import ./unfolding { Panel, Unfolding }

pub const off_glass_color = "#e03100"

// Where an unfolding goes on the page. A tall one is given a quarter turn, to use a wide frame.
pub data Layout { fit: Fit, is_turned: Bool }

fn turned(point: Xy) -> Xy { vec2(point.y, -point.x) }

pub fn Layout.new(line: Unfolding, frame: Frame) -> Layout {
  corners = line.panels.flat_map(panel => shapes.corners(panel))
  (upright, sideways) = (frame.fit(corners), frame.fit(corners.map(corner => turned(corner))))
  is_turned = sideways.scale > upright.scale
  Layout { fit: if is_turned { sideways } else { upright }, is_turned }
}

fn Layout.to_page(self, point: Xy) -> Xy {
  @fit.to_page(if @is_turned { turned(point) } else { point })
}

fn Layout.outline(self, panel: Panel) -> List<Xy> {
  shapes.corners(panel).map(corner => @to_page(corner))
}

// Returns the lengths that add up to the triangle's two short sides, as they lie on the page:
// first across, and then up or down. Each side is cut wherever a hinge is square to it.
pub fn Layout.sides(self, line: Unfolding) -> (List<Int>, List<Int>) {
  xs = pieces(line.start.x, line.end.x, line.panels.flat_map(panel => [panel.low.x, panel.high.x]))
  ys = pieces(line.start.y, line.end.y, line.panels.flat_map(panel => [panel.low.y, panel.high.y]))
  if @is_turned { (ys, xs) } else { (xs, ys) }
}

fn pieces(from: Int, to: Int, cuts: [Int]) -> List<Int> {
  var stops =
    cuts.filter(cut => min(from, to) < cut < max(from, to)).map(cut => (cut - from).abs()).sorted()
  stops.dedup()
  stops.insert(0, 0)
  stops.push((to - from).abs())
  List.filled_by(stops.size - 1, i => stops[i + 1] - stops[i])
}

pub fn Layout.draw(self, line: Unfolding, pen: Pen) -> Html {
  (start, end) = (@to_page(shapes.xy(line.start)), @to_page(shapes.xy(line.end)))
  corner = vec2(end.x, start.y)
  last = line.panels.size - 1

  var drawn: Html = ""
  for i, panel in line.panels {
    tint: Str = if i == 0 {
      Animal.gecko.pale
    } else if i == last {
      Animal.cricket.pale
    } else {
      "#e6f4f9"
    }

    outline = @outline(panel)
    drawn.add(svg.fill(outline, tint))
    drawn.add(svg.stroke(outline + [outline[0]], Pen { width: 0.8 }))
  }

  for panel in line.panels {
    drawn.add(face_name(panel, @outline(panel), [start, corner, end]))
  }

  drawn.add(Animal.gecko.draw(line.panels[0], line.start, point => @to_page(point)))
  drawn.add(Animal.cricket.draw(line.panels[last], line.end, point => @to_page(point)))

  drawn.add(svg.stroke([start, end], pen))
  for (from, to) in gaps(line) {
    drawn.add(svg.stroke([start.mix(end, from), start.mix(end, to)], Pen {
      color: off_glass_color,
      width: 4.0,
    }))
  }

  (across, up) = @sides(line)
  if across.sum() > 0 and up.sum() > 0 {
    drawn.add(svg.stroke([start, corner, end], Pen { color: pen.color, width: 0.9, dashes: "2 3" }))
    drawn.add(side_length(start, corner, end, across.sum(), pen.color))
    drawn.add(side_length(end, corner, start, up.sum(), pen.color))
  }

  drawn
}

// Returns the stretches of the line that are on no face, as fractions of the whole line.
fn gaps(line: Unfolding) -> List<(F64, F64)> {
  parts = line.panels.filter_map(panel => part_on(line, panel)).sorted()
  var found = List<(F64, F64)>()
  for i in 1..parts.size {
    if parts[i - 1].1 < parts[i].0 { found.push((parts[i - 1].1, parts[i].0)) }
  }

  found
}

// Returns the stretch of the line that's on a panel, as fractions of the whole line.
fn part_on(line: Unfolding, panel: Panel) -> (F64, F64)? {
  var from = 0.0, to = 1.0
  for (start, end, low, high) in [
    (line.start.x, line.end.x, panel.low.x, panel.high.x),
    (line.start.y, line.end.y, panel.low.y, panel.high.y),
  ] {
    if start == end {
      if start < low or start > high { return none }
    } else {
      (a, b) = (F64(low - start) / F64(end - start), F64(high - start) / F64(end - start))
      from = max(from, min(a, b))
      to = min(to, max(a, b))
    }
  }

  if from < to { (from, to) } else { none }
}

// Names a face in whichever of its corners is farthest from the triangle.
fn face_name(panel: Panel, outline: [Xy], triangle: [Xy; 3]) -> Html {
  middle = outline[0].mix(outline[2], 0.5)
  reach = ((outline[0] - middle).abs() - vec2(15.0, 8.0)).max(vec2(0.0, 0.0))
  places =
    [reach, -reach, vec2(reach.x, -reach.y), vec2(-reach.x, reach.y)].map(step => middle + step)
  place = places.max_by(at => distance_to_triangle(at, triangle)) else panic("a face has corners")
  svg.text(place + vec2(0.0, 3.5), panel.face.name, Font {
    size: 10.0,
    color: svg.faint_ink,
    anchor: :middle,
  })
}

fn distance_to_triangle(point: Xy, corners: [Xy; 3]) -> F64 {
  distances =
    [0, 1, 2].map(i => shapes.distance_to_segment(point, corners[i], corners[(i + 1) % 3]))
  min(distances[0], min(distances[1], distances[2]))
}

// Labels the triangle's side from `from` to `to`, away from its third corner.
fn side_length(from: Xy, to: Xy, third: Xy, length: Int, color: Str) -> Html {
  out = (to - third).normalize_or_zero()
  at = from.mix(to, 0.5) + out.times(vec2(11.0, 8.0)) + vec2(0.0, 4.0)
  svg.with_halo(svg.text(at, "{length}", Font {
    size: 11.0,
    color,
    is_bold: true,
    anchor: :middle,
  }))
}
