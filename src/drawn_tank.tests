// Reads a tank in perspective from its twelve edges and three labels, knowing nothing of the
// camera.
import vectors { vec2 }
import ./animals { Animal }
import ./reader { Label, Page, is_near, numbers }
import ./shapes { Xyz }
import ./svg { Frame, Xy }
import ./tank { Face, Scene }

// The parts of the two pages that hold the tank and nothing else.
pub const on_sheet = Frame { left: 0.0, top: 210.0, width: 510.0, height: 440.0 }
pub const on_key = Frame { left: 0.0, top: 90.0, width: 510.0, height: 410.0 }

// `sides` are the length, the depth and the height. A corner's index has 1 for the right, 2 for the
// back and 4 for the top.
pub data DrawnTank { picture: Page, near_side: Face, sides: [Int; 3], corners: List<Xy> }

pub fn DrawnTank.new(take picture: Page) -> DrawnTank {
  near_side: Face = if picture.labels.any(label => label.words.starts_with("left: ")) {
    :left
  } else {
    :right
  }

  labels = ["front", near_side.name, "height"].map(name => picture.label("{name}: "))
  (front, side) = (measured_edge(picture, labels[0]), measured_edge(picture, labels[1]))

  // The side's edge runs back from the end of the front that it's named for.
  (near, away) = if near_side == :left { (front[0], front[1]) } else { (front[1], front[0]) }
  expect side.has(near)
  behind = only(side.filter(corner => corner != near))
  farthest = only(
    neighbors(picture, behind)
      .filter(corner => corner != near and neighbors(picture, away).has(corner))
  )
  expect behind.y < near.y and farthest.y < away.y

  floor: List<Xy> = if near_side == :left {
    [near, away, behind, farthest]
  } else {
    [away, near, farthest, behind]
  }

  top = floor.map(corner => only(neighbors(picture, corner).filter(other => not floor.has(other))))
  expect [0, 1, 2, 3].all(i => top[i].y < floor[i].y)

  upright = measured_edge(picture, labels[2])
  expect [0, 1, 2, 3].any(i => upright.has(floor[i]) and upright.has(top[i]))

  lengths = labels.map(label => only(numbers(label.words)))
  DrawnTank {
    picture,
    near_side,
    sides: [lengths[0], lengths[1], lengths[2]],
    corners: floor + top,
  }
}

fn only<T: Copy>(items: [T]) -> T {
  expect items.size == 1
  items[0]
}

fn edges(picture: Page) -> List<reader.Stroke> {
  found = picture.strokes.filter(stroke => stroke.color == svg.ink or stroke.color == "#8fa3ad")
  expect found.size == 12
  found
}

fn neighbors(picture: Page, corner: Xy) -> List<Xy> {
  edges(picture)
    .filter(edge => edge.points.has(corner))
    .flat_map(edge => edge.points.filter(end => end != corner))
}

// Returns the ends of the edge that a label measures, with the left one first.
fn measured_edge(picture: Page, label: Label) -> List<Xy> {
  ends = picture.dimension_line(label).points
  beside = edges(picture)
    .filter(edge => edge.points.all(corner => ends.any(end => (end - corner).length() < 10.3)))
  only(beside).points.sorted_by(corner => corner.x)
}

// Returns a face's corners in order around it, and the axes of its first and last edges.
fn DrawnTank.outline(self, face: Face) -> (List<Xy>, Int, Int) {
  axis = Int(face.axis)
  (u, v) = ((axis + 1) % 3, (axis + 2) % 3)
  first = if face.is_at_zero { 0 } else { 1 << axis }
  ([0, 1 << u, (1 << u) + (1 << v), 1 << v].map(step => @corners[first + step]), u, v)
}

// Returns where a point of a face belongs in the picture. The face's center is where its diagonals
// cross, and how unevenly they cut each other gives each corner's distance from the eye.
pub fn DrawnTank.place(self, face: Face, point: Xyz) -> Xy {
  (corners, u_axis, v_axis) = @outline(face)
  (first, second) = (corners[2] - corners[0], corners[3] - corners[1])
  s = (corners[1] - corners[0]).cross(second) / first.cross(second)
  t = (corners[1] - corners[0]).cross(first) / first.cross(second)

  at = [point.x, point.y, point.z]
  (u, v) = (at[u_axis] / F64(@sides[u_axis]), at[v_axis] / F64(@sides[v_axis]))
  weights = [
    (1.0 - s) * (1.0 - u) * (1.0 - v),
    (1.0 - t) * u * (1.0 - v),
    s * u * v,
    t * (1.0 - u) * v,
  ]
  var sum = vec2(0.0, 0.0)
  for i, weight in weights { sum += corners[i] * weight }
  sum / weights.sum()
}

// Returns the color that a face is filled with, if it's filled.
fn DrawnTank.color(self, face: Face) -> Text? {
  corners = @outline(face).0
  @picture.fills.first_where(fill => corners.all(corner => fill.corners.has(corner)))?.color
}

pub fn DrawnTank.expect_shows(self, scene: Scene) {
  expect @sides == [scene.tank.length, scene.tank.depth, scene.tank.height]
  for (animal, spot) in [(Animal.gecko, scene.gecko), (Animal.cricket, scene.cricket)] {
    expect is_near(@picture.nose(animal), @place(spot.wall, shapes.xyz(spot.point)))
    expect @color(spot.wall) == Text(animal.tint)
  }

  // An animal on a far wall is seen through the glass. Only the floor has nothing behind it.
  floor = @outline(:floor).0
  expect @picture.fills.all(
    fill => fill.opacity <= 0.5 or fill.corners.all(corner => floor.has(corner))
  )

  is_open = scene.tank.style == :open_top
  expect (@color(:lid) is none) == is_open
  expect @picture.labels.any(label => label.words == "no lid") == is_open
  expect (@color(:floor) == Text("#e3d3a8")) == (scene.tank.style == :sand_floor)
}
