import ./samples { dudeney, neighbors }

test "two walls open out side by side" {
  unfolding = unfold(neighbors(), [:front, :right])
  expect unfolding.panels.map(panel => (panel.low.x, panel.high.x)) == [(0, 20), (20, 35)]
  expect unfolding.start == Flat { x: 12, y: 8 }
  expect unfolding.end == Flat { x: 28, y: 8 }
  expect unfolding.squared_length() == 256
}

test "a wall that hangs from the lid lies on its side" {
  unfolding = unfold(neighbors(), [:front, :lid, :right])
  expect unfolding.end == Flat { x: 22, y: 18 }
  expect unfolding.squared_length() == 200
}

test "Dudeney's room has the lengths that he published" {
  expect unfold(dudeney(), [:left, :floor, :right]).squared_length() == 42 * 42
  expect unfold(dudeney(), [:left, :lid, :front, :right]).squared_length() == 37 * 37 + 17 * 17
  expect unfold(dudeney(), [:left, :lid, :back, :floor, :right]).squared_length() == 40 * 40
}

test "faces only connect the animals edge to edge" {
  expect connects(dudeney(), [:left, :lid, :right])
  expect not connects(dudeney(), [:left, :right])
  expect not connects(dudeney(), [:left, :lid])
  expect not connects(dudeney(), [])
}
