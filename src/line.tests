import ./samples { dudeney, neighbors }
import ./tank { Scene, Tank }
import ./unfolding { unfold }

test "Dudeney's winning line crosses all four of its hinges" {
  line = unfold(dudeney(), [:left, :lid, :back, :floor, :right])
  expect stays_on_faces(line)
  expect crossing(line, line.panels[0], line.panels[1]) == Fraction { part: 1, whole: 32 }
}

test "a line that misses a hinge doesn't count" {
  expect stays_on_faces(unfold(neighbors(), [:front, :lid, :right]))
  expect not stays_on_faces(unfold(neighbors(), [:front, :floor, :back, :right]))
}

// The line over the lid passes the corner where the lid meets both walls.
fn past_the_corner(cricket_along: Int) -> Unfolding {
  tank = Tank { length: 1000, depth: 1000, height: 1000 }
  gecko = tank.spot(:front, 500, 500)
  unfold(Scene { tank, gecko, cricket: tank.spot(:right, cricket_along, 500) }, [
    :front,
    :lid,
    :right,
  ])
}

test "a line may touch a corner, but not pass outside it" {
  expect stays_on_faces(past_the_corner(501))
  expect stays_on_faces(past_the_corner(500))
  expect not stays_on_faces(past_the_corner(499))
}
