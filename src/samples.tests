// Scenes that several modules' tests share.
import ./puzzle { Level, Puzzle }
import ./tank { Face, Scene, Style, Tank }

// Dudeney's "The Spider and the Fly" (1903). The obvious route is 42 long, and the best is 40.
pub fn dudeney(style: Style = :all_glass) -> Scene {
  tank = Tank { length: 30, depth: 12, height: 12, style }
  Scene { tank, gecko: tank.spot(:left, 6, 11), cricket: tank.spot(:right, 6, 1) }
}

// The animals are high on neighboring walls. Round the corner is 16, and over the lid is √200.
pub fn neighbors(style: Style = :all_glass) -> Scene {
  tank = Tank { length: 20, depth: 15, height: 10, style }
  Scene { tank, gecko: tank.spot(:front, 12, 8), cricket: tank.spot(:right, 8, 8) }
}

// A puzzle that's in print. A teacher may ask for its key at any time, so never change one.
pub data Edition { level: Level, seed: Int, scene: Scene }

// This skips the search, which is slow for an expert.
pub fn Edition.puzzle(self) -> Puzzle {
  Puzzle.of(@scene, @level) else panic("a scene that's in print is a puzzle")
}

// A wall, and how far along and up it an animal sits.
type Perch = (Face, Int, Int)

fn edition(
  level: Level,
  seed: Int,
  sides: [Int; 3],
  style: Style,
  gecko: Perch,
  cricket: Perch,
) -> Edition {
  tank = Tank { length: sides[0], depth: sides[1], height: sides[2], style }
  spots = [gecko, cricket].map(((wall, along, up)) => tank.spot(wall, along, up))
  Edition { level, seed, scene: Scene { tank, gecko: spots[0], cricket: spots[1] } }
}

// Among these are keys with a tie (beginner 95), a horizontal line (beginner 20), no line that
// leaves the glass (beginner 19 and 78) and one that leaves it twice (intermediate 2).
pub fn editions() -> List<Edition> {
  [
    edition(:beginner, 1, [26, 23, 30], :sand_floor, (:right, 5, 24), (:back, 17, 28)),
    edition(:beginner, 2, [26, 21, 12], :all_glass, (:left, 11, 9), (:back, 13, 10)),
    edition(:beginner, 5, [20, 26, 10], :all_glass, (:front, 16, 7), (:left, 21, 8)),
    edition(:beginner, 19, [19, 25, 15], :sand_floor, (:left, 23, 11), (:front, 17, 10)),
    edition(:beginner, 20, [13, 29, 22], :sand_floor, (:left, 13, 20), (:front, 6, 20)),
    edition(:beginner, 78, [23, 18, 10], :sand_floor, (:back, 2, 4), (:right, 3, 3)),
    edition(:beginner, 95, [28, 29, 27], :open_top, (:back, 2, 7), (:right, 15, 2)),
    edition(:beginner, 185, [25, 19, 17], :open_top, (:back, 5, 2), (:left, 6, 3)),
    edition(:intermediate, 1, [40, 42, 17], :all_glass, (:front, 5, 13), (:back, 7, 3)),
    edition(:intermediate, 2, [40, 45, 16], :open_top, (:front, 37, 13), (:back, 11, 14)),
    edition(:intermediate, 3, [19, 35, 15], :open_top, (:front, 10, 2), (:back, 17, 10)),
    edition(:intermediate, 5, [39, 34, 18], :all_glass, (:right, 17, 13), (:left, 30, 5)),
    edition(:intermediate, 17, [44, 25, 19], :all_glass, (:left, 20, 15), (:right, 3, 3)),
    edition(:intermediate, 44, [25, 44, 15], :sand_floor, (:front, 6, 5), (:back, 23, 5)),
    edition(:intermediate, 183, [40, 23, 23], :sand_floor, (:right, 2, 16), (:left, 10, 21)),
    edition(:intermediate, 350, [45, 19, 20], :open_top, (:left, 17, 9), (:right, 8, 4)),
    edition(:expert, 0, [19, 60, 24], :sand_floor, (:back, 2, 17), (:front, 17, 14)),
    edition(:expert, 1, [20, 54, 27], :open_top, (:back, 2, 14), (:front, 18, 10)),
    edition(:expert, 2, [30, 59, 24], :all_glass, (:front, 13, 2), (:back, 12, 22)),
    edition(:expert, 9, [30, 60, 25], :open_top, (:front, 28, 13), (:back, 2, 12)),
    edition(:expert, 33, [56, 18, 21], :open_top, (:left, 2, 11), (:right, 16, 7)),
    edition(:expert, 38, [24, 58, 20], :sand_floor, (:back, 3, 8), (:front, 21, 8)),
    edition(:expert, 110, [22, 58, 19], :sand_floor, (:back, 2, 7), (:front, 20, 4)),
    edition(:expert, 125, [18, 58, 22], :sand_floor, (:front, 16, 11), (:back, 2, 10)),
  ]
}
