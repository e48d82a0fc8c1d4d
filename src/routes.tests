import ./model
import ./samples { dudeney, neighbors }
import ./tank { Style, Tank }

test "Dudeney's answer is 40, by either side of the room" {
  found = routes(dudeney())
  expect found.first_items(3).map(route => route.squared_length()) == [1600, 1600, 1658]
  expect found[0].faces() == [Face.left, :lid, :front, :floor, :right]
}

test "a face that isn't glass takes its routes with it" {
  expect routes(neighbors())[0].faces() == [Face.front, :lid, :right]
  expect routes(neighbors(:open_top))[0].faces() == [Face.front, :right]
  expect routes(dudeney(:open_top))[0].squared_length() == 1658
}

test "every unfolding is either a route or a false one" {
  expect routes(dudeney()).size + false_routes(dudeney()).size == 28
  expect routes(neighbors()).size + false_routes(neighbors()).size == 26
}

type Side = Int where 2 <= it <= 12
type FullSide = Int where 10 <= it <= 60  // The levels' tanks are all in this range.
type Wall = Int where 0 <= it <= 3
data Perch { along: u8, up: u8 }
data Drawn { style: Style, wall: Wall, skip: u8, gecko: Perch, cricket: Perch }

fn Drawn.scene(self, sides: [Int; 3]) -> Scene {
  tank = Tank { length: sides[0], depth: sides[1], height: sides[2], style: @style }
  spots = [(@wall, @gecko), ((@wall + 1 + Int(@skip) % 3) % 4, @cricket)].map(((index, perch)) => {
    wall = Face.all[index]
    width = if wall.axis == :x { tank.depth } else { tank.length }
    tank.spot(wall, 1 + Int(perch.along) % (width - 1), 1 + Int(perch.up) % (tank.height - 1))
  })

  Scene { tank, gecko: spots[0], cricket: spots[1] }
}

test "the first route is as short as any walk over the glass" (sides: [Side; 3], drawn: Drawn) {
  set_time_limit(120s)
  scene = drawn.scene([sides[0], sides[1], sides[2]])
  expect routes(scene)[0].squared_length() == model.shortest_squared(scene)
}

test "no walk is shorter on a full-sized tank either" (sides: [FullSide; 3], drawn: Drawn) {
  set_time_limit(120s)
  scene = drawn.scene([sides[0], sides[1], sides[2]])
  expect routes(scene)[0].squared_length() == model.shortest_squared(scene)
}

test "the model agrees with Dudeney" { expect model.shortest_squared(dudeney()) == 1600 }

// The line can only move on or off a panel at a multiple of 1 / (across × up) of its length. So if
// it leaves its faces at all, one of the points halfway between those multiples is off them.
fn has_point_off_faces(line: Unfolding) -> Bool {
  (across, up) = (line.end.x - line.start.x, line.end.y - line.start.y)
  whole = 2 * max(across.abs(), 1) * max(up.abs(), 1)
  for part in 1..whole by 2 {
    (x, y) = (line.start.x * whole + across * part, line.start.y * whole + up * part)
    is_on_a_face = line.panels.any(panel => {
      panel.low.x * whole <= x <= panel.high.x * whole
        and panel.low.y * whole <= y <= panel.high.y * whole
    })

    if not is_on_a_face { return true }
  }

  false
}

test "a line is only refused if some point of it really is off its faces" (
  sides: [Side; 3],
  drawn: Drawn,
) {
  scene = drawn.scene([sides[0], sides[1], sides[2]])
  expect false_routes(scene).all(line => has_point_off_faces(line))
  expect not routes(scene).any(line => has_point_off_faces(line))
}
