// Reads the picture of an unfolding back.
import vectors { vec2 }
import ./net
import ./reader { Fill, Label, Page, is_near }
import ./shapes
import ./svg { Frame, Xy }
import ./unfolding { Unfolding }

pub data DrawnNet { picture: Page, gecko: Xy, cricket: Xy, line: Unfolding }

// Takes the picture that's below a heading and its working, and the line that it should show.
pub fn DrawnNet.new(key: Page, heading: Label, take line: Unfolding) -> DrawnNet {
  picture = key.part(Frame {
    left: heading.at.x - 15.0,
    top: heading.at.y + 40.0,
    width: 364.0,
    height: 230.0,
  })

  DrawnNet { gecko: picture.nose(:gecko), cricket: picture.nose(:cricket), picture, line }
}

fn diagonal(points: [Xy]) -> F64 {
  var low = points[0], high = points[0]
  for point in points { (low, high) = (low.min(point), high.max(point)) }
  (high - low).length()
}

// Returns how many pixels there are to a centimeter.
pub fn DrawnNet.scale(self) -> F64 {
  diagonal(@picture.fills.flat_map(fill => fill.corners))
    / diagonal(@line.panels.flat_map(panel => shapes.corners(panel)))
}

// Returns how far inside a face a point is, which is negative if it's outside.
fn depth_in(fill: Fill, at: Xy) -> F64 {
  (low, high) = (fill.corners[0].min(fill.corners[2]), fill.corners[0].max(fill.corners[2]))
  room = (at - low).min(high - at)
  min(room.x, room.y)
}

// The picture may be turned, but not mirrored. On the page, y runs down.
pub fn DrawnNet.expect_faces(self) {
  expect @picture.fills.size == @line.panels.size
  expect [vec2(1.0, 0.0), vec2(0.0, 1.0), vec2(-1.0, 0.0), vec2(0.0, -1.0)].any(
    east => @is_laid_with(east)
  )

  for i, panel in @line.panels {
    expect depth_in(@picture.fills[i], @picture.label(panel.face.name).at) > 0.0
  }

  expect @picture.strokes.any(
    stroke => stroke.points == [@gecko, @cricket] and not stroke.is_dashed
  )
}

fn DrawnNet.is_laid_with(self, east: Xy) -> Bool {
  flat = [shapes.xy(@line.end)] + @line.panels.flat_map(panel => shapes.corners(panel))
  drawn = [@cricket] + @picture.fills.flat_map(fill => fill.corners)
  for i, point in flat {
    step = (point - shapes.xy(@line.start)) * @scale()
    if not is_near(@gecko + east * step.x + vec2(east.y, -east.x) * step.y, drawn[i]) {
      return false
    }
  }

  true
}

// Walks along the line, which has to be red wherever it's on no face, and nowhere else.
pub fn DrawnNet.expect_red_off_faces(self, leaves_faces: Bool) {
  reds = @picture.strokes.filter(stroke => stroke.color == net.off_glass_color)
  expect reds.is_empty() == not leaves_faces
  expect reds.all(
    red => red.points.all(end => shapes.distance_to_segment(end, @gecko, @cricket) < 0.2)
  )

  for step in 0..=500 {
    at = @gecko.mix(@cricket, F64(step) / 500.0)
    depth = @picture.fills.map(fill => depth_in(fill, at)).max() else panic("there are faces")
    is_red = reds.any(red => shapes.distance_to_segment(at, red.points[0], red.points[1]) < 0.2)
    if depth.abs() > 0.5 { expect is_red == (depth < 0.0) }
  }
}

// Checks the working's terms against the hinges, and their sums against the triangle's labels.
pub fn DrawnNet.expect_sides(self, across: [Int], up: [Int]) {
  expect @pieces(0) == across and @pieces(1) == up

  corner = vec2(@cricket.x, @gecko.y)
  numbered = @picture.labels.filter(label => label.words.to_int() is not none)
  if across.sum() == 0 or up.sum() == 0 {
    expect numbered.is_empty()
    return
  }

  expect @picture.strokes.any(stroke => stroke.points == [@gecko, corner, @cricket])
  expect numbered.map(label => label.words) == ["{across.sum()}", "{up.sum()}"]
  expect (numbered[0].at - @gecko.mix(corner, 0.5)).length() < 13.0
  expect (numbered[1].at - @cricket.mix(corner, 0.5)).length() < 13.0
}

// Returns the centimeters between the edges that lie between the animals, along one axis.
fn DrawnNet.pieces(self, axis: Int) -> List<Int> {
  (from, to) = (@gecko.component(axis), @cricket.component(axis))
  edges = @picture.fills.flat_map(fill => fill.corners.map(corner => corner.component(axis)))
  var stops = ([from, to] + edges.filter(edge => min(from, to) < edge < max(from, to)))
    .map(stop => ((stop - from).abs() / @scale()).round().to_int() else panic("the scale isn't 0"))
    .sorted()
  if from != to { stops.dedup() }
  List.filled_by(stops.size - 1, i => stops[i + 1] - stops[i])
}
