// The exact geometry as floats, for drawing. Nothing here has a say in an answer.
import vectors { Vec3, vec2, vec3 }
import ./line
import ./svg { Xy }
import ./tank { Face, Point, Tank }
import ./unfolding { Flat, Panel, Unfolding }

pub type Xyz = Vec3<F64>

pub fn xy(flat: Flat) -> Xy { vec2(F64(flat.x), F64(flat.y)) }

pub fn xyz(point: Point) -> Xyz { vec3(F64(point.x), F64(point.y), F64(point.z)) }

pub fn distance_to_segment(point: Xy, from: Xy, to: Xy) -> F64 {
  if from == to { return (point - from).length() }
  nearest = ((point - from).dot(to - from) / (to - from).length_squared()).clamp(0.0, 1.0)
  (from.mix(to, nearest) - point).length()
}

pub fn center(tank: Tank) -> Xyz {
  vec3(F64(tank.length), F64(tank.depth), F64(tank.height)) / 2.0
}

// Returns the unit vector that points out of the tank through a face.
pub fn outward(face: Face) -> Xyz {
  along = match face.axis {
    :x => vec3(1.0, 0.0, 0.0)
    :y => vec3(0.0, 1.0, 0.0)
    :z => vec3(0.0, 0.0, 1.0)
  }

  if face.is_at_zero { -along } else { along }
}

// Returns the step from the tank's center to a face's.
pub fn toward(tank: Tank, face: Face) -> Xyz { outward(face) * (F64(tank.span(face)) / 2.0) }

// Returns a face's corners, in order around it.
pub fn face_corners(tank: Tank, face: Face) -> List<Xyz> {
  sides = [Face.right, :back, :lid].filter(side => side.meets(face))
  (middle, a, b) =
    (center(tank) + toward(tank, face), toward(tank, sides[0]), toward(tank, sides[1]))
  [middle - a - b, middle + a - b, middle + a + b, middle - a + b]
}

// One of the tank's twelve edges.
pub data Edge { faces: [Face; 2], from: Xyz, to: Xyz }

pub fn edge(tank: Tank, a: Face, b: Face) -> Edge {
  end = Face.all.first_where(face => face.meets(a) and face.meets(b)) else panic("there are 3 axes")
  middle = center(tank) + toward(tank, a) + toward(tank, b)
  Edge { faces: [a, b], from: middle + toward(tank, end), to: middle - toward(tank, end) }
}

pub fn edges(tank: Tank) -> List<Edge> {
  var found = List<Edge>()
  for i, a in Face.all {
    for b in Face.all[..i] {
      if a.meets(b) { found.push(edge(tank, a, b)) }
    }
  }

  found
}

// Returns a panel's corners, counterclockwise from the southwest.
pub fn corners(panel: Panel) -> List<Xy> {
  (low, high) = (xy(panel.low), xy(panel.high))
  [low, vec2(high.x, low.y), high, vec2(low.x, high.y)]
}

// Folds a point of a panel back up onto the tank.
pub fn fold(tank: Tank, panel: Panel, point: Xy) -> Xyz {
  offset = point - xy(panel.low).mix(xy(panel.high), 0.5)
  center(tank)
    + toward(tank, panel.face)
    + outward(panel.east) * offset.x
    + outward(panel.north) * offset.y
}

// The part of a route that's on one face.
pub data Leg { face: Face, from: Xyz, to: Xyz }

// Folds a route's straight line back up onto the tank.
pub fn legs(tank: Tank, route: Unfolding) -> List<Leg> {
  (start, end) = (xy(route.start), xy(route.end))
  var stops: List<Xy> = [start]
  for i in 1..route.panels.size {
    at = line.crossing(route, route.panels[i - 1], route.panels[i])
      else panic("a route crosses every hinge")
    stops.push(start.mix(end, F64(at.part) / F64(at.whole)))
  }

  stops.push(end)
  List.filled_by(route.panels.size, i => {
    panel = route.panels[i]
    Leg { face: panel.face, from: fold(tank, panel, stops[i]), to: fold(tank, panel, stops[i + 1]) }
  })
}
