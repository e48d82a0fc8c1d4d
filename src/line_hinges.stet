// Proves that a line can only stay on its faces by crossing every hinge. The faces form a
// staircase, so there's empty paper beside both ends of a hinge, and a line that misses it runs
// over that.
part of line

proof fn must_cross_hinge(line: Unfolding, i: Int) {
  require 1 <= i < line.panels.size
  claim if line.is_chain() and line.repeats_no_face() and never_leaves(line) {
    crosses_hinge(line, line.panels[i - 1], line.panels[i])
  }

  if line.is_chain() and line.repeats_no_face() and never_leaves(line) {
    spec ahead = step(line, i)
    spec square = if ahead is :east | :west { Heading.north } else { Heading.east }
    spec side = if tends(line, square) { square } else { square.reversed() }

    // The whole staircase tends ahead, and to one side.
    staircase.tends_one_way(line, ahead)
    staircase.tends_one_way(line, square)
    prove line.panels[i - 1].is_hinged_to(line.panels[i])

    // The gecko is short of the hinge, and the cricket is past it.
    staircase.advances(line, ahead, 0, i - 1)
    staircase.advances(line, ahead, i, line.panels.size - 1)
    spec at = abreast_of(line, line.panels[i - 1], ahead)

    cannot_overshoot(line, i, side)
    cannot_undershoot(line, i, side)
    prove offset(line, at, ahead) == line.panels[i - 1].reach(ahead) * at.whole
    is_on_by_edges(line, at, line.panels[i - 1])
    is_on_by_edges(line, at, line.panels[i])
  }
}

// Returns how far a point of the line lies in a direction, times `at.whole`.
spec fn offset(line: Unfolding, at: Ratio, heading: Heading) -> Int {
  heading.measure(line.start) * (at.whole - at.part) + heading.measure(line.end) * at.part
}

spec fn is_past(line: Unfolding, at: Ratio, panel: Panel, edge: Heading) -> Bool {
  offset(line, at, edge) > panel.reach(edge) * at.whole
}

proof fn is_on_by_edges(line: Unfolding, at: Ratio, panel: Panel) {
  claim is_on(line, at.part, at.whole, panel)
    == not (is_past(line, at, panel, :east)
      or is_past(line, at, panel, :north)
      or is_past(line, at, panel, :west)
      or is_past(line, at, panel, :south))
}

// Returns a point that's a hair before or after this one, so near that a line which has passed an
// edge here has passed it there too.
spec fn nudged(line: Unfolding, at: Ratio, side: Heading, hairs: Int) -> Ratio {
  zoom = (side.measure(line.end) - side.measure(line.start)).abs() + 1
  Ratio { part: at.part * zoom + hairs, whole: at.whole * zoom }
}

// If the line passed the hinge on the side that the staircase tends to, then just before, it would
// be beside all the earlier panels and short of all the later ones.
proof fn cannot_overshoot(line: Unfolding, i: Int, side: Heading) {
  require line.is_chain(), never_leaves(line), 1 <= i < line.panels.size

  spec ahead = step(line, i)
  spec at = abreast_of(line, line.panels[i - 1], ahead)

  require tends(line, ahead), tends(line, side), 0 < at.part < at.whole

  claim not is_past(line, at, line.panels[i - 1], side)

  if is_past(line, at, line.panels[i - 1], side) {
    spec near = nudged(line, at, side, -1)
    prove line.panels[i - 1].is_hinged_to(line.panels[i])
    prove 0 <= near.part <= near.whole and near.whole > 0
    prove is_past(line, near, line.panels[i - 1], side)
    prove every j, panel in line.panels { not is_on(line, near.part, near.whole, panel) } by {
      if j < i {
        staircase.advances(line, side, j, i - 1)
        is_off(line, near, side, line.panels[i - 1], panel)
      } else {
        staircase.advances(line, ahead, i, j)

        // It's short of the later panels.
        is_off(line, near, ahead.reversed(), line.panels[i], panel)
      }
    }

    prove not is_on_a_face(line, near)  // So the line would leave its faces, which it never does.
  }
}

// If it passed on the other side, then just after, it would be past all the earlier panels and
// beside all the later ones.
proof fn cannot_undershoot(line: Unfolding, i: Int, side: Heading) {
  require line.is_chain(), never_leaves(line), 1 <= i < line.panels.size

  spec ahead = step(line, i)
  spec at = abreast_of(line, line.panels[i - 1], ahead)

  require tends(line, ahead), tends(line, side), 0 < at.part < at.whole

  claim not is_past(line, at, line.panels[i], side.reversed())

  if is_past(line, at, line.panels[i], side.reversed()) {
    spec near = nudged(line, at, side, 1)
    prove 0 <= near.part <= near.whole and near.whole > 0

    // It has passed the hinge, and is still beside it.
    prove is_past(line, near, line.panels[i - 1], ahead)
    prove is_past(line, near, line.panels[i], side.reversed())
    prove every j, panel in line.panels { not is_on(line, near.part, near.whole, panel) } by {
      if j < i {
        staircase.advances(line, ahead, j, i - 1)
        is_off(line, near, ahead, line.panels[i - 1], panel)
      } else {
        staircase.advances(line, side, i, j)

        // It's beside the later panels.
        is_off(line, near, side.reversed(), line.panels[i], panel)
      }
    }

    prove not is_on_a_face(line, near)  // So the line would leave its faces, which it never does.
  }
}

// A point that's past one panel's edge is off any panel that reaches no further.
proof fn is_off(line: Unfolding, at: Ratio, edge: Heading, passed: Panel, panel: Panel) {
  require at.whole > 0, is_past(line, at, passed, edge), panel.reach(edge) <= passed.reach(edge)
  claim not is_on(line, at.part, at.whole, panel)
}
