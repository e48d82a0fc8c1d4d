import ./routes
import ./samples { dudeney, neighbors }
import ./unfolding { unfold }

const wide = Frame { left: 0.0, top: 0.0, width: 300.0, height: 200.0 }

test "the triangle's sides are added up face by face" {
  line = unfold(dudeney(), [:left, :lid, :front, :floor, :right])
  (across, up) = Layout(line, wide).sides(line)
  expect [across, up].sorted() == [[1, 30, 1], [6, 12, 6]]
}

test "the sides of every unfolding give its length, and lie as they're described" {
  scene = each(dudeney(), neighbors())
  for faces in routes.sequences(scene) {
    line = unfold(scene, faces)
    layout = Layout(line, wide)
    (across, up) = layout.sides(line)
    expect across.sum().pow(2) + up.sum().pow(2) == line.squared_length()

    drawn = (layout.to_page(shapes.xy(line.end)) - layout.to_page(shapes.xy(line.start))).abs()
    expect (drawn / layout.fit.scale - vec2(F64(across.sum()), F64(up.sum()))).length() < 1e-9
  }
}

test "only a false route is drawn with a gap" {
  scene = each(dudeney(), neighbors())
  expect routes.routes(scene).all(line => gaps(line).is_empty())
  expect routes.false_routes(scene).all(line => not gaps(line).is_empty())
}
