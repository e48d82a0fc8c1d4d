// Draws tanks and spots at random, and keeps one where an unexpected route beats the obvious one.
import random
import ./line { never_leaves }
import ./routes { is_sequence, is_unfolding_of }
import ./tank { Face, Scene, Spot, Style, Tank, is_glass }
import ./unfolding { Unfolding, unfold }

// `face_count` is how many faces the winning route crosses. The sides of the tank are in cm.
pub table Level | face_count: Int | shortest_side: Int | longest_side: Int | title: Str {
  beginner      | 3               | 10                 | 30                | "Beginner"
  intermediate  | 4               | 15                 | 45                | "Intermediate"
  expert        | 5               | 18                 | 60                | "Expert"
}

pub type Puzzle {
  pub readonly level: Level,
  pub readonly scene: Scene,
  pub readonly winner: Unfolding,
  pub readonly obvious: Unfolding,
  pub readonly beaten: List<Unfolding>,  // Every route but the winner, with the shortest first.
}

// What a pupil and a teacher can rely on.
pub spec fn Puzzle.is_sound(self) -> Bool {
  is_unfolding_of(@scene, @winner)
    and never_leaves(@winner)
    and (every panel in @winner.panels { is_glass(@scene.tank.style, panel.face) })
    and (every route in @beaten { is_unfolding_of(@scene, route) and never_leaves(route) })
    and @beaten.has(@obvious)
    and @obvious.panels.size < @winner.panels.size
    and @winner.panels.size == match @level {
      :beginner => 3
      :intermediate => 4
      :expert => 5
    }
}

// The squares of the answers to questions 1 and 2.
pub data Answers { obvious: Int, winner: Int }

pub fn Puzzle.answers(self) -> Answers {
  Answers { obvious: @obvious.squared_length(), winner: @winner.squared_length() }
}

// Returns the length of a line, if it's a whole number.
pub fn whole_length(line: Unfolding) -> Int? {
  claim if result is some(length) { length >= 0 and length * length == line.squared_length() }

  root = line.squared_length().isqrt()
  if root * root == line.squared_length() { root } else { none }
}

// Returns true if √longer ≥ √shorter + 1, said without roots: add 1 to any fraction that's at most
// √shorter, and it's at most √longer.
pub spec fn is_a_centimeter_less(shorter: Int, longer: Int) -> Bool {
  every part: Int, whole: Int {
    if part >= 0 and whole > 0 and part * part <= shorter * whole * whole {
      (part + whole) * (part + whole) <= longer * whole * whole
    }
  }
}

// Returns true if √longer ≥ √shorter + 1. Both sides are squared twice, to keep it exact.
pub fn saves_a_centimeter(shorter: Int, longer: Int) -> Bool {
  claim if result { is_a_centimeter_less(shorter, longer) }

  slack = longer - shorter - 1

  // The slack has to cover the middle term of (part + whole)².
  prove every part: Int, whole: Int {
    if whole > 0
        and part * part <= shorter * whole * whole
        and slack >= 0
        and slack * slack >= 4 * shorter {
      2 * part <= slack * whole
    }
  } by {
    prove (2 * part) * (2 * part) <= (slack * whole) * (slack * whole)
  }

  slack >= 0 and slack * slack >= 4 * shorter
}

// Returns none unless the scene makes a good puzzle at this level.
pub fn Puzzle.of(scene: Scene, level: Level) -> Puzzle? {
  claim if result is some(puzzle) {
    puzzle.level == level and puzzle.scene == scene and puzzle.is_sound()
  }

  claim if result is some(puzzle) and level == :beginner { whole_length(puzzle.winner) is not none }
  claim if result is some(puzzle) {
    puzzle.winner.squared_length() < puzzle.obvious.squared_length()
      and is_a_centimeter_less(puzzle.winner.squared_length(), puzzle.obvious.squared_length())
  }

  // The winner is shorter than any other line that stays on its faces.
  claim every faces: List<Face> {
    if result is some(puzzle) and is_sequence(scene, faces) and never_leaves(unfold(scene, faces)) {
      unfold(scene, faces) == puzzle.winner
        or puzzle.winner.squared_length() < unfold(scene, faces).squared_length()
    }
  }

  // No such line crosses fewer faces than the obvious one, or as few and is shorter.
  claim every faces: List<Face> {
    if result is some(puzzle) and is_sequence(scene, faces) and never_leaves(unfold(scene, faces)) {
      puzzle.obvious.panels.size < faces.size
        or (puzzle.obvious.panels.size == faces.size
          and puzzle.obvious.squared_length() <= unfold(scene, faces).squared_length())
    }
  }

  ranked = routes.routes(scene)
  [winner, runner_up, ..] = ranked else return none
  if winner.panels.size != level.face_count { return none }
  if winner.squared_length() == runner_up.squared_length() { return none }
  if level == :beginner and whole_length(winner) is none { return none }

  // Of the routes over the fewest faces, this finds the first, which is the shortest.
  obvious = ranked.min_by(route => route.panels.size) else panic("there are two routes at least")
  if not saves_a_centimeter(winner.squared_length(), obvious.squared_length()) { return none }

  Puzzle { level, scene, winner, obvious, beaten: copy ranked[1..] }
}

// Returns true if the tank is of the level's size, and both noses are 2 cm or more from every edge.
// It spells out its numbers, so that a slip in `Level` or `margin` can't change it too.
spec fn suits(scene: Scene, level: Level) -> Bool {
  (shortest, longest) = match level {
    :beginner => (10, 30)
    :intermediate => (15, 45)
    :expert => (18, 60)
  }

  (every face: Face { shortest <= scene.tank.span(face) <= longest })
    and is_clear_of_edges(scene.tank, scene.gecko)
    and is_clear_of_edges(scene.tank, scene.cricket)
}

spec fn is_clear_of_edges(tank: Tank, spot: Spot) -> Bool {
  every face: Face { face == spot.wall or tank.distance(spot.point, face) >= 2 }
}

// Returns the puzzle that a seed stands for at this level. Sheets in print rely on it, so neither
// the order of the draws nor the test of a good puzzle may change.
pub fn make(level: Level, seed: Int) -> Puzzle {
  claim Puzzle.of(result.scene, level) == result
  claim suits(result.scene, level)

  var rng = random.stream(seed, Int(level))

  // The style is settled first, or the search would favor the one that has the most puzzles.
  style = Style.all[rng.below(Style.all.size)]
  loop {
    if Puzzle.of(draw_scene(edit rng, level, style), level) is some(puzzle) { return puzzle }
  }
}

fn draw_scene(edit rng: random.Rng, level: Level, style: Style) -> Scene {
  claim suits(result, level)

  length = draw_between(edit rng, level.shortest_side, level.longest_side)
  depth = draw_between(edit rng, level.shortest_side, level.longest_side)
  height = draw_between(edit rng, level.shortest_side, level.longest_side)
  tank = Tank { length, depth, height, style }

  walls = rng.sample([Face.left, :right, :front, :back], 2)
  gecko = draw_spot(edit rng, level, tank, walls[0])
  cricket = draw_spot(edit rng, level, tank, walls[1])
  Scene { tank, gecko, cricket }  // allow(slow-guard): its loop is over just the six faces
}

// An animal keeps this far from the edges, so that a picture shows which wall it's on.
pub const margin = 2

fn draw_spot(edit rng: random.Rng, level: Level, tank: Tank, wall: Face) -> Spot {
  width = if wall.axis == :x { tank.depth } else { tank.length }
  along = draw_offset(edit rng, level, width)
  tank.spot(wall, along, up: draw_offset(edit rng, level, tank.height))
}

fn draw_offset(edit rng: random.Rng, level: Level, span: Int) -> Int {
  // Five faces only win when both animals are near an edge, which even draws would seldom hit.
  if level == :expert and toss(edit rng) {
    inset = draw_between(edit rng, margin, margin + 2)
    return if toss(edit rng) { inset } else { span - inset }
  }

  draw_between(edit rng, margin, span - margin)
}

// `random` promises that `below`, `float` and `sample` give the same numbers in its later releases.
// It doesn't promise that of `between` or `chance`, so these two stand in for them.
fn draw_between(edit rng: random.Rng, low: Int, high: Int) -> Int {
  low + rng.below(high - low + 1)
}

fn toss(edit rng: random.Rng) -> Bool { rng.float() < 0.5 }
