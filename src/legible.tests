// Checks that every word on a page can be read.
import vectors { vec2 }
import ./key
import ./page { name_tag }
import ./puzzle { Level }
import ./reader { Page }
import ./sheet
import ./svg { Xy }

// Returns true if two convex shapes overlap. If they don't, one has an edge that parts them.
fn overlap(a: [Xy], b: [Xy]) -> Bool { not is_beyond_an_edge(a, b) and not is_beyond_an_edge(b, a) }

fn is_beyond_an_edge(shape: [Xy], other: [Xy]) -> Bool {
  for i, corner in shape {
    edge = shape[(i + 1) % shape.size] - corner
    inward = edge.cross(shape[(i + 2) % shape.size] - corner)
    if other.all(point => edge.cross(point - corner) * inward < 0.0) { return true }
  }

  false
}

// Returns the rectangle that a pen of this width draws. It has no length if it's a dot.
fn band(from: Xy, to: Xy, width: F64) -> List<Xy> {
  along = ((to - from).normalize() else vec2(1.0, 0.0)) * (width / 2.0)
  across = along.perpendicular()
  [from - along - across, to + along - across, to + along + across, from - along + across]
}

// Returns a complaint for each thing that runs into some words.
fn clashes(page: Page) -> List<Text> {
  var ink = page.figures.map(figure => ("the {figure.animal}", figure.outline))
  for dot in page.dots { ink.push(("a dot", band(dot, dot, 4.0))) }
  for stroke in page.strokes {
    for i in 1..stroke.points.size {
      ink.push(("a line", band(stroke.points[i - 1], stroke.points[i], stroke.width)))
    }
  }

  var found = List<Text>()
  for i, label in page.labels {
    for other in page.labels[..i] {
      if overlap(label.outline, other.outline) { found.push("{label.words} hits {other.words}") }
    }

    if label.outline.any(at => not (0.0 < at.x < svg.page_width and 0.0 < at.y < svg.page_height)) {
      found.push("the page's edge hits {label.words}")
    }

    // A halo lets words be read on top of a picture.
    if label.has_halo { continue }
    for (name, outline) in ink {
      if overlap(label.outline, outline) { found.push("{name} hits {label.words}") }
    }
  }

  found
}

// In the first two, a side's number hid a face's name. In the others, the cricket's nose did.
test "the faces' names can be read in a crowded unfolding" {
  set_time_limit(120s)
  (level, seed) =
    each((Level.expert, 874), (Level.beginner, 336), (Level.expert, 893), (Level.beginner, 765))
  expect clashes(Page(key.draw(puzzle.make(level, seed), seed).xml())) == []
}

// In the first two, a name only fits if it runs upward. In the others, it has to be smaller.
test "a face's name can be read even if the face is narrow" {
  seed = each(25, 226, 1826, 6138)
  expect clashes(Page(key.draw(puzzle.make(:beginner, seed), seed).xml())) == []
}

test "nothing runs into any word of any sheet or key" (level: Level, seed: Int) {
  set_time_limit(120s)
  made = puzzle.make(level, seed)
  expect clashes(Page(sheet.draw(made, seed).xml())) == []
  expect clashes(Page(key.draw(made, seed).xml())) == []
}

test "a pupil's name and place touch nothing, even with the longest name and seed" {
  (name, seed) = (each("I", "m", "W").repeat(40), Int.min_value())
  (made, tag) = (puzzle.make(:intermediate, seed), name_tag(60, name))
  for drawing in [sheet.draw(made, seed, tag), key.draw(made, seed, tag)] {
    named = Page(drawing.xml())
    expect named.label(name).words == name and named.label("Place").words == "Place 60"
    expect clashes(named) == []
  }
}
