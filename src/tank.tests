const tank = Tank { length: 30, depth: 20, height: 10 }

test "a face meets four others, and never its opposite" {
  face = each(Face.all)
  expect Face.all.count(other => face.meets(other)) == 4
  expect not face.meets(face.opposite())
}

test "only an open top or a sand floor isn't glass" {
  expect Face.all.filter(face => not is_glass(:all_glass, face)).is_empty()
  expect Face.all.filter(face => not is_glass(:open_top, face)) == [Face.lid]
  expect Face.all.filter(face => not is_glass(:sand_floor, face)) == [Face.floor]
}

test "a spot is measured from each face" {
  spot = tank.spot(:back, along: 4, up: 7)
  expect Face.all.map(face => tank.distance(spot.point, face)) == [4, 26, 20, 0, 7, 3]
}

test "an animal sits on a wall, clear of its edges" {
  expect tank.holds(tank.spot(:right, along: 19, up: 1))
  expect not tank.holds(tank.spot(:right, along: 20, up: 1))
  expect not tank.holds(tank.spot(:right, along: 19, up: 0))
  expect not tank.holds(Spot { wall: :front, point: Point { x: 5, y: 5, z: 5 } })
  expect not tank.holds(Spot { wall: :floor, point: Point { x: 5, y: 5, z: 0 } })
}
