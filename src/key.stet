// The teacher's page: the answers, the winning route in perspective, and the best unfoldings.
import markup
import vectors { vec2 }
import ./net { Layout }
import ./page
import ./puzzle { Puzzle, whole_length }
import ./routes
import ./svg { Font, Frame, Pen }
import ./unfolding { Unfolding }

const winner_pen = Pen { color: "#d6246e", width: 3.0 }
const obvious_pen = Pen { color: "#2f62b5", width: 1.6 }

pub fn draw(puzzle: Puzzle, seed: Int, name_tag: Html = "") -> Html {
  view = page.tank_view(puzzle, top: 112.0)
  body = Html.join([
    name_tag,
    view.draw(puzzle.scene),
    view.route(puzzle.obvious, obvious_pen),
    view.route(puzzle.winner, winner_pen),
    answers(puzzle),
    comparison(puzzle),
  ])

  page.finish("Key: The Gecko's Shortest Walk", puzzle.level, seed, body)
}

const answers_left = 516.0

fn answers(puzzle: Puzzle) -> Html {
  saving = length(puzzle.obvious) - length(puzzle.winner)
  notes: List<Text> = [
    "Crossing {puzzle.winner.panels.size} faces in place of {puzzle.obvious.panels.size}",
    "saves about {saving.to_fixed(1)} cm.",
  ]

  legend: List<Text> = ["A route is dashed where you see it", "through the tank, on a far face."]
  Html.join([
    answer(136.0, "The shortest walk (question 2)", puzzle.winner, winner_pen),
    answer(246.0, "The obvious walk (question 1)", puzzle.obvious, obvious_pen),
    svg.paragraph(vec2(answers_left, 356.0), notes),
    svg.paragraph(vec2(answers_left, 416.0), legend, Font { size: 12.0, color: svg.faint_ink }),
  ])
}

fn answer(top: F64, heading: Str, route: Unfolding, pen: Pen) -> Html {
  Html.join([
    svg.text(vec2(answers_left, top), heading, Font { color: pen.color, is_bold: true }),
    svg.stroke([vec2(answers_left, top + 9.0), vec2(page.right, top + 9.0)], pen),
    svg.text(vec2(answers_left, top + 40.0), describe_length(route), Font {
      size: 22.0,
      is_bold: true,
    }),
    svg.text(vec2(answers_left, top + 63.0), describe_faces(route), Font { size: 13.0 }),
  ])
}

table Verdict | heading: Str      | pen: Pen {
  winner      | "The winner"      | winner_pen
  obvious     | "The obvious one" | obvious_pen
  beaten      | "Also beaten"     | Pen { width: 1.6 }
  off_glass   | "Doesn't count"   | Pen { color: svg.faint_ink, width: 1.6 }
}

data Entry { line: Unfolding, verdict: Verdict }

const entry_count = 4

// Picks the shortest routes, and the obvious one wherever it ranks. The last place goes to the
// shortest line that leaves its faces, as do any places that there are no routes for.
fn entries(puzzle: Puzzle) -> List<Entry> {
  false_routes = routes.false_routes(puzzle.scene)
  var places_left = entry_count - 2 - min(false_routes.size, 1)
  var picked: List<Entry> = [Entry { line: puzzle.winner, verdict: :winner }]
  for line in puzzle.beaten {
    if line == puzzle.obvious {
      picked.push(Entry { line, verdict: :obvious })
    } else if places_left > 0 {
      picked.push(Entry { line, verdict: :beaten })
      places_left -= 1
    }
  }

  for line in false_routes.first_items(entry_count - picked.size) {
    picked.push(Entry { line, verdict: :off_glass })
  }

  picked
}

// The entries stand in two rows of two. Each has three lines of words above its picture.
fn picture_frame(place: Int) -> Frame {
  Frame {
    left: page.left + 364.0 * F64(place % 2),
    top: 604.0 + 282.0 * F64(place / 2),
    width: 334.0,
    height: 200.0,
  }
}

fn comparison(puzzle: Puzzle) -> Html {
  picked = entries(puzzle)
  var layouts = List.filled_by(picked.size, i => Layout(picked[i].line, picture_frame(i)))

  // They share one scale, so that a line that looks shorter is shorter.
  scale = layouts.map(layout => layout.fit.scale).min() else panic("there's a winner")
  for edit layout in layouts { layout.fit.scale = scale }

  tally = "Lines that stay on their faces: {puzzle.beaten.size + 1} of {routes.sequences(puzzle.scene).size}"
  var drawn = Html.join([
    svg.text(vec2(page.left, 518.0), "The best unfoldings, to one scale", Font {
      size: 16.0,
      is_bold: true,
    }),
    svg.text(vec2(page.right, 518.0), tally, Font {
      size: 12.0,
      color: svg.faint_ink,
      anchor: :end,
    }),
    svg.stroke([vec2(page.left, 527.0), vec2(page.right, 527.0)], Pen {}),
  ])

  for i, entry in picked {
    drawn.add(caption(entry, layouts[i], picture_frame(i)))
    drawn.add(layouts[i].draw(entry.line, entry.verdict.pen))
  }

  drawn
}

fn caption(entry: Entry, layout: Layout, frame: Frame) -> Html {
  (across, up) = layout.sides(entry.line)
  squares = "{across.sum()}² + {up.sum()}² = {entry.line.squared_length()}"
  working: List<Text> = [
    "Across: {describe_sum(across)}. Up or down: {describe_sum(up)}.",
    if entry.verdict == :off_glass {
      "{squares}, but the red part is off the glass."
    } else {
      "{squares}, and {describe_length(entry.line)}."
    },
  ]

  heading = "{entry.verdict.heading}: {describe_faces(entry.line)}"
  color = if entry.verdict == :off_glass { net.off_glass_color } else { entry.verdict.pen.color }
  font = Font { size: 13.0, color, is_bold: true }
  Html.join([
    svg.text(vec2(frame.left, frame.top - 52.0), heading, font),
    svg.paragraph(vec2(frame.left, frame.top - 34.0), working, Font { size: 12.0 }),
  ])
}

fn describe_sum(pieces: [Int]) -> Text {
  terms = pieces.map(piece => "{piece}").join(" + ")
  if pieces.size == 1 { terms } else { "{terms} = {pieces.sum()}" }
}

fn length(line: Unfolding) -> F64 { F64(line.squared_length()).sqrt() }

pub fn describe_length(line: Unfolding) -> Text {
  value = if whole_length(line) is some(whole) {
    "= {whole}"
  } else {
    "≈ {length(line).to_fixed(2)}"
  }

  "√{line.squared_length()} {value} cm"
}

pub fn describe_faces(line: Unfolding) -> Text { line.faces().map(face => face.name).join(" → ") }
