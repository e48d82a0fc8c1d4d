// Tries every sequence of glass faces from the gecko to the cricket, and picks out the best.
//
// That finds the shortest walk of all. Such a walk never returns to a face, since it could have cut
// across that face instead. It never bends at a corner either: the glass there spans at most 270°,
// or 180° at a rim, so there's always a shorter way past. Unfolded, it's therefore a straight line.
import ./line { never_leaves, stays_on_faces }
import ./tank { Face, Scene, is_glass }
import ./unfolding { Unfolding, unfold }

// Returns true if the faces are all glass and all different, and lead edge to edge from the gecko's
// wall to the cricket's.
pub spec fn is_sequence(scene: Scene, faces: [Face]) -> Bool {
  is_beginning(scene, faces) and faces[faces.size - 1] == scene.cricket.wall
}

spec fn is_beginning(scene: Scene, faces: [Face]) -> Bool {
  faces.size > 0
    and faces[0] == scene.gecko.wall
    and (every face in faces { is_glass(scene.tank.style, face) })
    and (every i in 1..faces.size { faces[i - 1].meets(faces[i]) })
    and (every i in 0..faces.size, j in 0..i { faces[i] != faces[j] })
}

// Returns every way to finish a sequence that begins with `so_far`.
fn completions(scene: Scene, so_far: [Face]) -> List<List<Face>> {
  proved require is_beginning(scene, so_far)
  claim every faces in result { is_sequence(scene, faces) }
  claim every faces: List<Face> {
    if is_sequence(scene, faces) and begins_with(faces, so_far) { result.has(faces) }
  }

  here = so_far[so_far.size - 1]
  if here == scene.cricket.wall { return [copy so_far] }

  var found = List<List<Face>>()
  for at, next in Face.all {
    invariant every faces: List<Face> {
      if is_sequence(scene, faces) and begins_with(faces, so_far) and Int(faces[so_far.size]) < at {
        found.has(faces)
      }
    }

    if here.meets(next) and is_glass(scene.tank.style, next) and not so_far.has(next) {
      found.append(completions(scene, so_far + [next]))
    }
  }

  found
}

spec fn begins_with(faces: [Face], beginning: [Face]) -> Bool {
  beginning.size <= faces.size and every i in 0..beginning.size { faces[i] == beginning[i] }
}

pub fn sequences(scene: Scene) -> List<List<Face>> {
  claim every faces in result { is_sequence(scene, faces) }
  claim every faces: List<Face> {
    if is_sequence(scene, faces) { result.has(faces) }
  }

  completions(scene, [scene.gecko.wall])
}

pub spec fn is_unfolding_of(scene: Scene, line: Unfolding) -> Bool {
  any faces: List<Face> { is_sequence(scene, faces) and line == unfold(scene, faces) }
}

// Returns the unfoldings whose lines count, with the shortest first.
pub fn routes(scene: Scene) -> List<Unfolding> {
  claim every route in result { is_unfolding_of(scene, route) and never_leaves(route) }
  claim every route in result, panel in route.panels { is_glass(scene.tank.style, panel.face) }
  claim every faces: List<Face> {
    if is_sequence(scene, faces) and never_leaves(unfold(scene, faces)) {
      result.has(unfold(scene, faces))
    }
  }

  claim every i in 0..result.size, j in 0..i {
    result[j].squared_length() <= result[i].squared_length()
  }

  unfoldings(scene).filter(line => stays_on_faces(line)).sorted_by(line => line.squared_length())
}

// Returns the unfoldings whose lines leave their faces, with the shortest first.
pub fn false_routes(scene: Scene) -> List<Unfolding> {
  claim every line in result { is_unfolding_of(scene, line) and not never_leaves(line) }
  claim every faces: List<Face> {
    if is_sequence(scene, faces) and not never_leaves(unfold(scene, faces)) {
      result.has(unfold(scene, faces))
    }
  }

  claim every i in 0..result.size, j in 0..i {
    result[j].squared_length() <= result[i].squared_length()
  }

  unfoldings(scene)
    .filter(line => not stays_on_faces(line))
    .sorted_by(line => line.squared_length())
}

fn unfoldings(scene: Scene) -> List<Unfolding> {
  sequences(scene).map(faces => unfold(scene, faces))
}
