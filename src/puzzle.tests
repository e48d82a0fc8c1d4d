import ./model
import ./samples { dudeney, editions, neighbors }

test "a surprise over three faces is a beginner's puzzle only if its length is whole" {
  tank = Tank { length: 20, depth: 15, height: 10 }
  scene = Scene { tank, gecko: tank.spot(:front, 10, 8), cricket: tank.spot(:right, 14, 8) }
  puzzle = Puzzle.of(scene, :beginner) else panic("12² + 16² = 20²")
  expect whole_length(puzzle.winner) == 20
  expect whole_length(puzzle.obvious) == 24
  expect Puzzle.of(scene, :intermediate) is none
  expect Puzzle.of(neighbors(), :beginner) is none
}

test "a scene is no puzzle if the obvious route wins, or if two routes tie" {
  level = each(Level.all)
  expect Puzzle.of(neighbors(:open_top), level) is none
  expect Puzzle.of(dudeney(), level) is none
}

test "of two routes that tie for the obvious one, it's the first that was tried" {
  tank = Tank { length: 39, depth: 34, height: 18 }
  scene = Scene { tank, gecko: tank.spot(:right, 17, 13), cricket: tank.spot(:left, 30, 5) }
  puzzle = Puzzle.of(scene, :intermediate) else panic("this is intermediate puzzle 5")
  expect puzzle.obvious.faces() == [Face.right, :floor, :left]
  expect puzzle.obvious.squared_length() == unfold(scene, [:right, :lid, :left]).squared_length()
}

test "the saving has to be a whole centimeter" {
  expect saves_a_centimeter(400, 441)
  expect not saves_a_centimeter(400, 440)
  expect not saves_a_centimeter(400, 400)
  expect not saves_a_centimeter(441, 100)
}

test "no walk beats a puzzle's winner, and the obvious route is the best over the fewest faces" {
  set_time_limit(120s)
  puzzle = make(each(Level.all), each(0..20))
  expect puzzle.winner.squared_length() == model.shortest_squared(puzzle.scene)

  (from, to) = (puzzle.scene.gecko.wall, puzzle.scene.cricket.wall)
  direct: List<List<Face>> = if from.meets(to) {
    [[from, to]]
  } else {
    Face.all
      .filter(face => face.meets(from) and is_glass(puzzle.scene.tank.style, face))
      .map(face => [from, face, to])
  }

  lengths = direct.map(faces => unfold(puzzle.scene, faces).squared_length())
  expect puzzle.obvious.squared_length() == lengths.min()
  expect F64(puzzle.obvious.squared_length()).sqrt()
    >= F64(puzzle.winner.squared_length()).sqrt() + 1.0
}

test "a seed repeats its puzzle, and other seeds give other puzzles in every style of tank" {
  set_time_limit(120s)
  level = each(Level.all)
  scenes = List.filled_by(12, seed => make(level, seed).scene)
  expect make(level, 7).scene == scenes[7]
  expect scenes.all(scene => scenes.count(other => other == scene) == 1)
  expect Style.all.all(style => scenes.any(scene => scene.tank.style == style))
}

test "a seed still gives the puzzle that was printed for it" {
  set_time_limit(120s)
  edition = each(editions())
  expect make(edition.level, edition.seed).scene == edition.scene
}
