import ./puzzle { Puzzle }
import ./tank { Scene, Tank }

// An answer that's listed but can't be had would let a hopeless search run forever.
test "the answers are just those of the puzzles around a corner of the largest tank" {
  set_time_limit(120s)
  tank = Tank { length: 30, depth: 30, height: 30, style: :sand_floor }
  spots = List.filled_by(27 * 27, i => (2 + i / 27, 2 + i % 27))
  var found = Set<Answers>()
  for at, (along, up) in spots {
    gecko = tank.spot(:front, along, up)

    // Swapping the animals' places changes neither answer.
    for (other_along, other_up) in spots[at..] {
      scene = Scene { tank, gecko, cricket: tank.spot(:left, other_along, other_up) }
      if Puzzle.of(scene, :beginner) is some(made) { found.add(made.answers()) }
    }
  }

  expect found == Set.of(all) and all.size == 238
}

// An answer that's missing could get a class refused that can be made.
test "any seed's answers are listed" (seed: Int) {
  expect all.has(puzzle.make(:beginner, seed).answers())
}
