import ./drawn_net { DrawnNet }
import ./drawn_tank { DrawnTank }
import ./line { stays_on_faces }
import ./model
import ./puzzle { Level }
import ./reader { Label, Page, between, decimal, numbers }
import ./samples { Edition, editions, neighbors }
import ./shapes
import ./sheet
import ./tank { Face }
import ./unfolding { unfold }

test "a length is exact, with a decimal only if it isn't whole" {
  expect describe_length(unfold(neighbors(), [:front, :right])) == "√256 = 16 cm"
  expect describe_length(unfold(neighbors(), [:front, :lid, :right])) == "√200 ≈ 14.14 cm"
}

test "the key compares four different unfoldings, and skips no shorter route" {
  set_time_limit(120s)
  made = puzzle.make(each(Level.all), each(0..10))
  picked = entries(made)
  expect picked.size == 4
    and picked.all(entry => picked.count(other => other.line == entry.line) == 1)
  expect picked[0] == Entry { line: made.winner, verdict: :winner }
  expect picked.has(Entry { line: made.obvious, verdict: :obvious })
  expect picked.all(entry => stays_on_faces(entry.line) == (entry.verdict != :off_glass))

  for route in made.beaten.filter(route => not picked.any(entry => entry.line == route)) {
    expect picked.all(
      entry => entry.verdict != :beaten or entry.line.squared_length() <= route.squared_length()
    )
  }
}

fn read_key(edition: Edition) -> Page { Page(draw(edition.puzzle(), edition.seed).xml()) }

// Checks "√400 = 20 cm" or "√200 ≈ 14.14 cm".
fn expect_root(words: Str, squared: Int) {
  root = squared.isqrt()
  if root * root == squared {
    expect words == "√{squared} = {root} cm"
  } else {
    expect (decimal(between(words, "√{squared} ≈ ", " cm")) - F64(squared).sqrt()).abs() <= 0.005
  }
}

// Checks an answer's length against the faces named below it, and returns both.
fn checked_answer(edition: Edition, key: Page, heading: Str) -> (F64, List<Face>) {
  lines = key.lines_under(key.label(heading))
  faces = reader.faces(lines[1])
  squared = model.shortest_squared_over(edition.scene, faces) else panic("the faces aren't joined")
  expect_root(lines[0], squared)
  expect unfold(edition.scene, faces).squared_length() == squared
  (F64(squared).sqrt(), faces)
}

test "each answer names the faces that give it, and the note says what the winner saves" {
  set_time_limit(120s)
  edition = each(editions())
  key = read_key(edition)
  (shortest, winner) = checked_answer(edition, key, "The shortest walk")
  (longer, obvious) = checked_answer(edition, key, "The obvious walk")
  expect winner == edition.puzzle().winner.faces() and obvious == edition.puzzle().obvious.faces()
  expect numbers(key.label("Crossing").words) == [winner.size, obvious.size]

  saving = decimal(between(key.label("saves").words, "about ", " cm"))
  expect (saving - (longer - shortest)).abs() <= 0.05
}

// Returns the headings of the unfoldings, in reading order.
fn headings(key: Page) -> List<Label> {
  key.labels
    .filter(label => label.words.contains(": ") and label.words.contains(" → "))
    .sorted_by(label => (label.at.y, label.at.x))
}

fn line_named(edition: Edition, heading: Label) -> Unfolding {
  unfold(edition.scene, reader.faces(between(heading.words, ": ", "\n")))
}

// Reads "2 + 40 + 2 = 44" or "8", and returns the terms once it has checked their sum.
fn terms(words: Str) -> List<Int> {
  (added, total) = words.cut('=')
  found = numbers(added)
  if found.size > 1 { expect numbers(total else "") == [found.sum()] }
  found
}

// Returns the terms that the working adds up across, and those up or down.
fn working(key: Page, heading: Label) -> (List<Int>, List<Int>) {
  sums = key.lines_under(heading)[0]
  (terms(between(sums, "Across: ", ".")), terms(between(sums, "Up or down: ", ".")))
}

test "the working under each unfolding is right, and is for the faces that it names" {
  edition = each(editions())
  key = read_key(edition)
  expect headings(key).size == 4
  for heading in headings(key) {
    line = line_named(edition, heading)
    (across, up) = working(key, heading)
    (a, b) = (across.sum(), up.sum())
    expect [a, b].sorted()
      == [(line.end.x - line.start.x).abs(), (line.end.y - line.start.y).abs()].sorted()

    rest = key.lines_under(heading)[1].strip_prefix("{a}² + {b}² = {a * a + b * b}, ")
      else panic("the wrong numbers are squared under {heading.words}")
    if stays_on_faces(line) {
      expect_root(between(rest, "and ", "cm.") + "cm", a * a + b * b)
    } else {
      expect rest == "but the red part is off the glass."
    }
  }
}

test "the key shows the best of the other routes, and the shortest line that doesn't count" {
  edition = each(editions())
  (key, made) = (read_key(edition), edition.puzzle())
  lines = routes.sequences(edition.scene).map(faces => unfold(edition.scene, faces))
  off_glass = lines.filter(line => not stays_on_faces(line))
  others =
    lines.filter(line => stays_on_faces(line) and line != made.winner and line != made.obvious)
  expect numbers(key.label("Lines that stay").words) == [others.size + 2, lines.size]

  off_glass_count = if off_glass.is_empty() { 0 } else if others.is_empty() { 2 } else { 1 }
  kinds: List<(Text, List<Unfolding>, Int)> = [
    ("The winner", [made.winner], 1),
    ("The obvious one", [made.obvious], 1),
    ("Also beaten", others, 2 - off_glass_count),
    ("Doesn't count", off_glass, off_glass_count),
  ]

  for (verdict, candidates, count) in kinds {
    shown = headings(key)
      .filter(heading => heading.words.starts_with(verdict))
      .map(heading => line_named(edition, heading))
    expect shown.size == count and shown.all(line => candidates.has(line))
    expect shown.map(line => line.squared_length())
      == candidates.map(line => line.squared_length()).sorted().first_items(count)
  }
}

test "the key's tank is the puzzle's" {
  edition = each(editions())
  DrawnTank(read_key(edition).part(drawn_tank.on_key)).expect_shows(edition.scene)
}

test "each answer's color follows its own route over the tank, dashed on the far faces" {
  (edition, heading) = (each(editions()), each("The shortest walk", "The obvious walk"))
  key = read_key(edition)
  route = unfold(edition.scene, reader.faces(key.lines_under(key.label(heading))[1]))
  tank = DrawnTank(key.part(drawn_tank.on_key))
  strokes = tank.picture.strokes.filter(stroke => stroke.color == key.label(heading).color)
  expect strokes.size == route.panels.size

  for i, leg in shapes.legs(edition.scene.tank, route) {
    expect reader.is_near(strokes[i].points[0], tank.place(leg.face, leg.from))
    expect reader.is_near(strokes[i].points[1], tank.place(leg.face, leg.to))
    expect strokes[i].is_dashed == not [Face.front, :lid, tank.near_side].has(leg.face)
  }
}

// Beginner 185, intermediate 183 and 350, and expert 33 were once shown from opposite sides.
test "the key shows the tank just as the sheet does" {
  edition = each(editions())
  on_key = DrawnTank(read_key(edition).part(drawn_tank.on_key))
  on_sheet =
    DrawnTank(Page(sheet.draw(edition.puzzle(), edition.seed).xml()).part(drawn_tank.on_sheet))
  expect on_key.near_side == on_sheet.near_side

  shift = on_key.corners[0] - on_sheet.corners[0]
  for i, corner in on_sheet.corners { expect reader.is_near(corner + shift, on_key.corners[i]) }
}

test "each unfolding is drawn as its words say, and all to one scale" {
  edition = each(editions())
  key = read_key(edition)
  nets = headings(key).map(heading => DrawnNet(key, heading, line_named(edition, heading)))
  for i, heading in headings(key) {
    (across, up) = working(key, heading)
    nets[i].expect_faces()
    nets[i].expect_sides(across, up)
    nets[i].expect_red_off_faces(leaves_faces: heading.words.starts_with("Doesn't count"))
    expect (nets[i].scale() / nets[0].scale() - 1.0).abs() < 0.005
  }
}
