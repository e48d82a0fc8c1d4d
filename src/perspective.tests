import ./routes
import ./samples { dudeney }

const frame = Frame { left: 100.0, top: 200.0, width: 300.0, height: 250.0 }

fn view_of(scene: Scene) -> View { choose_view(scene, routes.routes(scene)[0], frame) }

type Side = Int where 10 <= it <= 60

test "any tank fits its frame, and shows its front, its top and one side" (sides: [Side; 3]) {
  tank = Tank { length: sides[0], depth: sides[1], height: sides[2] }
  view = view_of(Scene { tank, gecko: tank.spot(:left, 2, 8), cricket: tank.spot(:back, 5, 2) })
  expect view.is_near(:front) and view.is_near(:lid) and view.is_near(:left) != view.is_near(:right)
  for edge in shapes.edges(tank) {
    for at in [view.to_page(edge.from), view.to_page(edge.to)] {
      expect 99.99 < at.x < 400.01 and 199.99 < at.y < 450.01
    }
  }
}

test "the picture isn't mirrored, and a far edge looks shorter than a near one" {
  view = view_of(dudeney())
  near = shapes.edge(view.tank, :front, :floor)
  far = shapes.edge(view.tank, :back, :floor)
  expect view.to_page(vec3(0.0, 0.0, 0.0)).x < view.to_page(vec3(30.0, 0.0, 0.0)).x
  expect view.to_page(vec3(0.0, 0.0, 12.0)).y < view.to_page(vec3(0.0, 0.0, 0.0)).y
  expect (view.to_page(far.to) - view.to_page(far.from)).length()
    < (view.to_page(near.to) - view.to_page(near.from)).length()
}
