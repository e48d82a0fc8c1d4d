import ./routes
import ./samples { dudeney, neighbors }

test "the tank has twelve edges, four of each length" {
  lengths = edges(neighbors().tank).map(edge => (edge.to - edge.from).length())
  expect lengths.size == 12
  expect [20.0, 15.0, 10.0].all(side => lengths.count(length => length == side) == 4)
}

test "folding an unfolding back up puts the animals where they were" {
  scene = each(dudeney(), neighbors())
  for faces in routes.sequences(scene) {
    line = unfolding.unfold(scene, faces)
    expect fold(scene.tank, line.panels[0], xy(line.start)) == xyz(scene.gecko.point)
    expect fold(scene.tank, line.panels[faces.size - 1], xy(line.end)) == xyz(scene.cricket.point)
  }
}
