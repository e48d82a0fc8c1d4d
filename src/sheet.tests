import ./animals { Animal }
import ./drawn_tank { DrawnTank }
import ./reader { Page, numbers }
import ./samples { Edition, editions }
import ./tank { Face }

fn read_sheet(edition: Edition) -> Page { Page(draw(edition.puzzle(), edition.seed).xml()) }

test "the story and the picture both give the puzzle's tank" {
  edition = each(editions())
  sheet = read_sheet(edition)
  expect sheet.scene() == edition.scene
  DrawnTank(sheet.part(drawn_tank.on_sheet)).expect_shows(edition.scene)
}

test "a spot is measured from its two nearest edges" {
  tank = Tank { length: 30, depth: 20, height: 10 }
  expect describe_spot("gecko", tank, tank.spot(:back, 4, 7))
    == "The gecko is on the back wall, 4 cm from the left wall and 3 cm from the top."
  expect describe_spot("cricket", tank, tank.spot(:right, 18, 5))
    == "The cricket is on the right wall, 2 cm from the back wall and 5 cm from the bottom."
}

// Returns the walls to the left and the right of this one, for someone who's outside the tank.
fn flanks(wall: Face) -> (Face, Face) {
  match wall {
    :front => (:left, :right)
    :right => (:front, :back)
    :back => (:right, :left)
    else => (:back, :front)
  }
}

test "each card shows its animal's wall to scale, and measures from an edge to the nose" {
  (edition, animal) = (each(editions()), each(Animal.all))
  tank = edition.scene.tank
  (spot, top) = if animal == :gecko {
    (edition.scene.gecko, 220.0)
  } else {
    (edition.scene.cricket, 432.0)
  }

  card = read_sheet(edition).part(Frame { left: 510.0, top, width: 236.0, height: 204.0 })
  (left, right) = flanks(spot.wall)
  expect card.label("The").words == "The {spot.wall.name} wall, from outside"
  expect card.label("←").words == "← {left.name} · {right.name} →"

  [wall] = card.fills else panic("a card has one wall")
  (low, high) = (wall.corners[0].min(wall.corners[2]), wall.corners[0].max(wall.corners[2]))
  scale = (high - low).length() / vec2(F64(tank.span(left)), F64(tank.height)).length()
  expect reader.is_near(high - low, vec2(F64(tank.span(left)), F64(tank.height)) * scale)

  nose = card.nose(animal)
  from_corner = vec2(F64(tank.distance(spot.point, left)), -F64(spot.point.z))
  expect reader.is_near(nose, vec2(low.x, high.y) + from_corner * scale)

  measures = card.labels.filter(label => label.words.ends_with(" cm"))
  expect measures.size == 2
  for axis, label in measures {
    [edge, end] = card.dimension_line(label).points.map(point => point.component(axis))
      else panic("a dimension line has two ends")
    expect edge == low.component(axis) or edge == high.component(axis)
    expect end == nose.component(axis)
    expect ((end - edge).abs() - F64(numbers(label.words)[0]) * scale).abs() < 0.3
  }
}

test "the sheet gives away no length and draws no route" {
  sheet = read_sheet(each(editions()))
  expect not sheet.labels.any(label => label.words.contains("√"))

  // A route has a dot at each bend, and the two noses are the only dots here.
  expect sheet.part(drawn_tank.on_sheet).dots.size == 2
}
