import ./routes
import ./samples { dudeney, neighbors }

test "the tank has twelve edges, four of each length" {
  lengths = edges(neighbors().tank).map(edge => (edge.to - edge.from).length())
  expect lengths.size == 12
  expect [20.0, 15.0, 10.0].all(side => lengths.count(length => length == side) == 4)
}

test "folding an unfolding back up puts the animals where they were" {
  scene = each(dudeney(), neighbors())
  for faces in routes.sequences(scene) {
    line = unfolding.unfold(scene, faces)
    expect fold(scene.tank, line.panels[0], xy(line.start)) == xyz(scene.gecko.point)
    expect fold(scene.tank, line.panels[faces.size - 1], xy(line.end)) == xyz(scene.cricket.point)
  }
}

fn is_on_face(tank: Tank, face: Face, point: Xyz) -> Bool {
  beyond = Face.all.map(side => (point - center(tank) - toward(tank, side)).dot(outward(side)))
  beyond[Int(face)].abs() < 1e-9 and beyond.all(distance => distance < 1e-9)
}

test "a folded route is one unbroken walk on its faces, as long as its straight line" {
  scene = each(dudeney(), neighbors())
  for route in routes.routes(scene) {
    var here = xyz(scene.gecko.point), walked = 0.0
    for leg in legs(scene.tank, route) {
      expect (leg.from - here).length() < 1e-9
      expect is_on_face(scene.tank, leg.face, leg.from) and is_on_face(scene.tank, leg.face, leg.to)
      walked += (leg.to - leg.from).length()
      here = leg.to
    }

    expect here == xyz(scene.cricket.point)
    expect (walked * walked - F64(route.squared_length())).abs() < 1e-6
  }
}
