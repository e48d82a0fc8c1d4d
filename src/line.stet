// Decides whether an unfolding's straight line stays on its faces. It uses whole numbers only, so a
// line that clips the smallest sliver of empty paper is still refused.
part line_hinges

import ./staircase { step, tends }
import ./unfolding { Heading, Panel, Unfolding }

// How far along the line a point is: 0/1 at the gecko, and 1/1 at the cricket.
pub data Fraction { part: Int, whole: Int } where 0 <= part <= whole and whole > 0

// Returns true if the point at `part / whole` of the way along the line is on the panel.
pub spec fn is_on(line: Unfolding, part: Int, whole: Int, panel: Panel) -> Bool {
  x = line.start.x * (whole - part) + line.end.x * part
  y = line.start.y * (whole - part) + line.end.y * part
  panel.low.x * whole <= x <= panel.high.x * whole
    and panel.low.y * whole <= y <= panel.high.y * whole
}

// A fraction for proofs, whose numbers aren't limited to 64 bits.
pub spec data Ratio { part: Int, whole: Int }

pub spec fn is_on_a_face(line: Unfolding, at: Ratio) -> Bool {
  any panel in line.panels { is_on(line, at.part, at.whole, panel) }
}

// Returns true if every point of the line is on one of the unfolded faces.
pub spec fn never_leaves(line: Unfolding) -> Bool {
  every at: Ratio {
    if 0 <= at.part <= at.whole and at.whole > 0 { is_on_a_face(line, at) }
  }
}

fn reaches(line: Unfolding, at: Fraction, panel: Panel) -> Bool {
  claim result == is_on(line, at.part, at.whole, panel)

  x = line.start.x * at.whole + (line.end.x - line.start.x) * at.part
  y = line.start.y * at.whole + (line.end.y - line.start.y) * at.part
  panel.low.x * at.whole <= x <= panel.high.x * at.whole
    and panel.low.y * at.whole <= y <= panel.high.y * at.whole
}

// Returns where the line comes abreast of a panel's edge.
pub spec fn abreast_of(line: Unfolding, panel: Panel, edge: Heading) -> Ratio {
  from = edge.measure(line.start)
  Ratio { part: panel.reach(edge) - from, whole: edge.measure(line.end) - from }
}

pub spec fn crosses_hinge(line: Unfolding, panel: Panel, next: Panel) -> Bool {
  at = abreast_of(line, panel, panel.heading_to(next.face))
  0 <= at.part <= at.whole
    and at.whole > 0
    and is_on(line, at.part, at.whole, panel)
    and is_on(line, at.part, at.whole, next)
}

// Returns where the line crosses the hinge from one panel to the next, or none if it misses it.
pub fn crossing(line: Unfolding, panel: Panel, next: Panel) -> Fraction? {
  claim (result is not none) == crosses_hinge(line, panel, next)
  claim if result is some(at) {
    is_on(line, at.part, at.whole, panel) and is_on(line, at.part, at.whole, next)
  }

  (start, end) = (line.start, line.end)
  (part, whole) = match panel.heading_to(next.face) {
    :east => (panel.high.x - start.x, end.x - start.x)
    :north => (panel.high.y - start.y, end.y - start.y)
    :west => (start.x - panel.low.x, start.x - end.x)
    :south => (start.y - panel.low.y, start.y - end.y)
  }

  if not (0 <= part <= whole and whole > 0) { return none }
  at = Fraction { part, whole }
  if reaches(line, at, panel) and reaches(line, at, next) { at } else { none }
}

// Returns true if the line starts on the first face, crosses every hinge and ends on the last.
pub fn stays_on_faces(line: Unfolding) -> Bool {
  require not line.panels.is_empty()
  claim if result { never_leaves(line) }

  // Nor is a good line ever refused.
  claim if line.is_chain() and line.repeats_no_face() and never_leaves(line) { result }

  var entry = Fraction { part: 0, whole: 1 }
  if not reaches(line, entry, line.panels[0]) { return false }

  for i in 1..line.panels.size {
    // The line has reached this panel,
    invariant is_on(line, entry.part, entry.whole, line.panels[i - 1])

    // and it hasn't left the faces on its way here.
    invariant is_covered_until(line, entry)

    proof must_cross_hinge(line, i)
    exit = crossing(line, line.panels[i - 1], line.panels[i]) else return false
    proof covers_further(line, line.panels[i - 1], entry, exit)
    entry = exit
  }

  finish = Fraction { part: 1, whole: 1 }
  last = line.panels[line.panels.size - 1]
  if not reaches(line, finish, last) { return false }

  proof covers_further(line, last, entry, finish)
  true
}

spec fn is_covered_until(line: Unfolding, limit: Fraction) -> Bool {
  every at: Ratio {
    if 0 <= at.part and at.whole > 0 and at.part * limit.whole <= limit.part * at.whole {
      is_on_a_face(line, at)
    }
  }
}

// A face has no dents, so a line that's on it at two points is on it all the way between them.
proof fn covers_further(line: Unfolding, panel: Panel, entry: Fraction, exit: Fraction) {
  require line.panels.has(panel), is_covered_until(line, entry)
  require is_on(line, entry.part, entry.whole, panel), is_on(line, exit.part, exit.whole, panel)
  claim is_covered_until(line, exit)

  prove every at: Ratio {
    if at.whole > 0
        and entry.part * at.whole <= at.part * entry.whole
        and at.part * exit.whole <= exit.part * at.whole {
      is_on(line, at.part, at.whole, panel)
    }
  } by {
    // From west to east, the point is between two that are on the face.
    stays_between(
      line.start.x, line.end.x, panel.low.x, panel.high.x, entry, exit, at.part, at.whole,
    )

    // The same argument holds from south to north.
    stays_between(
      line.start.y, line.end.y, panel.low.y, panel.high.y, entry, exit, at.part, at.whole,
    )
  }
}

spec fn is_within(start: Int, end: Int, low: Int, high: Int, part: Int, whole: Int) -> Bool {
  low * whole <= start * (whole - part) + end * part <= high * whole
}

proof fn stays_between(
  start: Int,
  end: Int,
  low: Int,
  high: Int,
  entry: Fraction,
  exit: Fraction,
  part: Int,
  whole: Int,
) {
  require whole > 0,
    entry.part * whole <= part * entry.whole,
    part * exit.whole <= exit.part * whole
  require is_within(start, end, low, high, entry.part, entry.whole)
  require is_within(start, end, low, high, exit.part, exit.whole)
  claim is_within(start, end, low, high, part, whole)
}
