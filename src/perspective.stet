// Draws the tank in perspective, as glass that the far edges show through.
import markup
import random
import vectors { vec2, vec3 }
import ./animals { Animal }
import ./shapes { Leg, Xyz }
import ./svg { Fit, Font, Frame, Pen, Xy }
import ./tank { Face, Scene, Spot, Tank, is_glass }
import ./unfolding { Unfolding }

// Looks at the center of the tank, from in front, above and to one side.
type Camera { eye: Xyz, right: Xyz, up: Xyz, forward: Xyz }

// `turn` is how many degrees it stands to the right, and `tilt` how many it looks down.
fn Camera.new(tank: Tank, turn: F64, tilt: F64) -> Camera {
  (yaw, pitch) = (turn.to_radians(), tilt.to_radians())
  forward = vec3(-yaw.sin() * pitch.cos(), yaw.cos() * pitch.cos(), -pitch.sin())
  right = vec3(yaw.cos(), yaw.sin(), 0.0)
  center = shapes.center(tank)
  Camera {
    eye: center - forward * (5.0 * center.length()),
    right,
    up: right.cross(forward),
    forward,
  }
}

fn Camera.project(self, point: Xyz) -> Xy {
  ray = point - @eye
  vec2(ray.dot(@right), ray.dot(@up)) / ray.dot(@forward)
}

pub type View { tank: Tank, camera: Camera, fit: Fit }

fn View.new(tank: Tank, camera: Camera, frame: Frame) -> View {
  corners = shapes.face_corners(tank, :floor) + shapes.face_corners(tank, :lid)
  View { tank, camera, fit: frame.fit(corners.map(corner => camera.project(corner))) }
}

// Returns the same view, this many pixels further down the page.
pub fn View.lowered(self, pixels: F64) -> View {
  View { ..self, fit: Fit { ..@fit, center: @fit.center + vec2(0.0, pixels) } }
}

fn View.to_page(self, point: Xyz) -> Xy { @fit.to_page(@camera.project(point)) }

// Returns true if the camera sees the outside of a face, and false if it looks through the tank at
// it.
fn View.is_near(self, face: Face) -> Bool {
  middle = shapes.center(@tank) + shapes.toward(@tank, face)
  (@camera.eye - middle).dot(shapes.outward(face)) > 0.0
}

// Tries a range of angles, and returns the one that shows the animals and their route most clearly.
pub fn choose_view(scene: Scene, route: Unfolding, frame: Frame) -> View {
  var views = List<View>()
  for turn in [36.0, -36.0, 28.0, -28.0, 44.0, -44.0, 54.0, -54.0] {
    for tilt in [22.0, 28.0, 35.0] {
      views.push(View(scene.tank, Camera(scene.tank, turn, tilt), frame))
    }
  }

  legs = shapes.legs(scene.tank, route)
  views.max_by(view => view.clarity(scene, legs)) else panic("the list of angles isn't empty")
}

// Each term is from 0 to 1. The weights were chosen by eye.
fn View.clarity(self, scene: Scene, legs: [Leg]) -> F64 {
  var end_on = 0.0, doubling_back = 0.0
  for i, leg in legs {
    end_on = max(end_on, (leg.to - leg.from).normalize_or_zero().dot(@camera.forward).pow(2.0))
    if i > 0 {
      doubling_back = max(doubling_back, -@direction(legs[i - 1]).dot(@direction(leg)))
    }
  }

  near_share = F64(legs.count(leg => @is_near(leg.face))) / F64(legs.size)
  min(@clearance(scene) / 24.0, 1.0) + 0.6 * near_share - end_on - doubling_back.pow(4.0)
}

fn View.direction(self, leg: Leg) -> Xy {
  (@to_page(leg.to) - @to_page(leg.from)).normalize_or_zero()
}

// Returns how near an animal comes, in pixels, to something that would confuse the picture.
fn View.clearance(self, scene: Scene) -> F64 {
  (gecko, cricket) = (shapes.xyz(scene.gecko.point), shapes.xyz(scene.cricket.point))
  var least = (@to_page(gecko) - @to_page(cricket)).length() / 5.0
  for spot in [scene.gecko, scene.cricket] {
    at = @to_page(shapes.xyz(spot.point))
    for edge in shapes.edges(@tank) {
      if edge.faces.has(spot.wall) { continue }
      least = min(least, shapes.distance_to_segment(at, @to_page(edge.from), @to_page(edge.to)))
    }
  }

  least
}

// Draws the measured tank. What's far is drawn first, so that the near glass tints it.
pub fn View.draw(self, scene: Scene) -> Html {
  var drawn: Html = ""
  for is_near in [false, true] {
    for face in Face.all {
      if @is_near(face) == is_near { drawn.add(@pane(scene, face)) }
    }

    drawn.add(@edges(is_near))
    for animal in Animal.all {
      if @is_near(animal.spot(scene).wall) == is_near {
        drawn.add(@animal(animal, animal.spot(scene)))
      }
    }
  }

  drawn.add(@measures())
  drawn
}

// Draws a route over the tank. It's dashed where it's seen through the glass.
pub fn View.route(self, route: Unfolding, pen: Pen) -> Html {
  var drawn: Html = ""
  for leg in shapes.legs(@tank, route) {
    ends = [@to_page(leg.from), @to_page(leg.to)]
    drawn.add(svg.stroke(ends, if @is_near(leg.face) { pen } else { Pen { ..pen, dashes: "4 6" } }))
    for end in ends { drawn.add(svg.dot(end, pen.width + 0.6, pen.color)) }
  }

  drawn
}

fn View.pane(self, scene: Scene, face: Face) -> Html {
  corners = shapes.face_corners(@tank, face).map(corner => @to_page(corner))
  if Animal.all.first_where(animal => animal.spot(scene).wall == face) is some(animal) {
    return svg.fill(corners, animal.tint, opacity: 0.38)
  }

  if is_glass(@tank.style, face) {
    return svg.fill(corners, "#9fd3e6", opacity: if face.is_wall() { 0.12 } else { 0.3 })
  }

  if face == :floor { @sand(corners) } else { @no_lid() }
}

fn View.sand(self, corners: [Xy]) -> Html {
  var drawn = svg.fill(corners, "#e3d3a8", opacity: 0.8), rng = random.new(0)
  for _ in 0..160 {
    (x, y) = (rng.float() * F64(@tank.length), rng.float() * F64(@tank.depth))
    grain = @to_page(vec3(x, y, 0.0))
    drawn.add(svg.stroke([grain, grain], Pen { color: "#a8905a", width: 1.6 }))
  }

  drawn
}

fn View.no_lid(self) -> Html {
  rim = shapes.edge(@tank, :back, :lid)
  (from, to) = (@to_page(rim.from), @to_page(rim.to))
  font = Font { size: 13.0, color: svg.faint_ink }
  svg.text_along(from.mix(to, 0.5) - vec2(0.0, 12.0), to - from, "no lid", font)
}

fn View.animal(self, animal: Animal, spot: Spot) -> Html {
  wall = unfolding.upright(@tank, spot.wall)
  nose = wall.place(@tank, spot.point)
  animal.figure(wall, nose, point => @to_page(shapes.fold(@tank, wall, point))).draw()
}

fn View.edges(self, is_near: Bool) -> Html {
  pen = if is_near { Pen { width: 1.6 } } else { Pen { color: "#8fa3ad" } }
  var drawn: Html = ""
  for edge in shapes.edges(@tank) {
    if edge.faces.any(face => @is_near(face)) == is_near {
      drawn.add(svg.stroke([@to_page(edge.from), @to_page(edge.to)], pen))
    }
  }

  drawn
}

// Measures three edges of the outline, and names the two near walls on the way.
fn View.measures(self) -> Html {
  side: Face = if @is_near(:right) { :right } else { :left }
  Html.join([
    @measure(:front, :floor, "front: {@tank.length} cm"),
    @measure(side, :floor, "{side.name}: {@tank.depth} cm"),
    @measure(:front, side.opposite(), "height: {@tank.height} cm"),
  ])
}

fn View.measure(self, a: Face, b: Face, words: Str) -> Html {
  edge = shapes.edge(@tank, a, b)
  svg.measure(
    @to_page(edge.from),
    @to_page(edge.to),
    inside: @to_page(shapes.center(@tank)),
    words: words,
  )
}
