// Finds the shortest walk without unfolding anything, as a check on the code that does. It ties
// knots close together along every edge of the tank, joins each pair of knots that share a glass
// face, and runs Dijkstra's algorithm. The walk that it finds is real, so it's never too short, and
// it's only too long by a hair.
import ./tank { Face, Scene }

// `faces` has a bit for each glass face that the knot is on.
type Knot { at: [F64; 3], faces: u8 }

const knots_per_cm = 8

fn knot(scene: Scene, allowed: [Face], at: [F64; 3]) -> Knot {
  tank = scene.tank
  touches = [
    at[0] == 0.0,
    at[0] == F64(tank.length),
    at[1] == 0.0,
    at[1] == F64(tank.depth),
    at[2] == 0.0 and tank.style != :sand_floor,
    at[2] == F64(tank.height) and tank.style != :open_top,
  ]

  var faces: u8 = 0
  for i, face in [Face.left, :right, :front, :back, :floor, :lid] {
    faces = faces * 2 + if touches[i] and allowed.has(face) { 1 } else { 0 }
  }

  Knot { at, faces }
}

// The gecko is the first knot, and the cricket is the second.
fn knots(scene: Scene, allowed: [Face]) -> List<Knot> {
  var all = [scene.gecko.point, scene.cricket.point].map(point => knot(scene, allowed, [
    F64(point.x),
    F64(point.y),
    F64(point.z),
  ]))
  sizes = [scene.tank.length, scene.tank.depth, scene.tank.height]
  for axis in 0..3 {
    (second, third) = ((axis + 1) % 3, (axis + 2) % 3)
    for corner in 0..4 {
      for step in 0..=sizes[axis] * knots_per_cm {
        var at = [0.0; 3]
        at[axis] = F64(step) / F64(knots_per_cm)
        at[second] = F64(sizes[second] * (corner % 2))
        at[third] = F64(sizes[third] * (corner / 2))
        all.push(knot(scene, allowed, at))
      }
    }
  }

  all
}

fn apart(a: Knot, b: Knot) -> F64 {
  (x, y, z) = (a.at[0] - b.at[0], a.at[1] - b.at[1], a.at[2] - b.at[2])
  (x * x + y * y + z * z).sqrt()
}

// Returns the square of the shortest walk's length, with the hair rounded off.
pub fn shortest_squared(scene: Scene) -> Int {
  shortest_squared_over(scene, Face.all) else panic("the walls are all joined")
}

// The same, for a walk that crosses just this many faces.
pub fn shortest_squared_crossing(scene: Scene, face_count: Int) -> Int? {
  var choices: List<List<Face>> = [[scene.gecko.wall, scene.cricket.wall]]
  for face in Face.all.filter(face => face != scene.gecko.wall and face != scene.cricket.wall) {
    choices.append(choices.map(faces => faces + [face]))
  }

  choices
    .filter(faces => faces.size == face_count)
    .filter_map(faces => shortest_squared_over(scene, faces))
    .min()
}

// The same, for a walk that keeps to these faces. It's none if they don't join the animals.
pub fn shortest_squared_over(scene: Scene, allowed: [Face]) -> Int? {
  var waiting = knots(scene, allowed).map(knot => (knot, F64.infinity()))
  cricket = waiting[1].0
  waiting[0].1 = 0.0
  loop {
    nearest = waiting.find_min_by(entry => entry.1) else panic("the cricket is still waiting")
    (here, walked) = waiting.swap_remove(nearest)
    if walked == F64.infinity() { return none }
    if here.at == cricket.at { return (walked * walked + 0.000001).floor().to_int() }

    for edit entry in waiting {
      if (entry.0.faces & here.faces) != 0 { entry.1 = min(entry.1, walked + apart(here, entry.0)) }
    }
  }
}
