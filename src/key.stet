// The teacher's page: the answers, and the winning route in perspective.
import markup
import vectors { vec2 }
import ./page
import ./perspective
import ./puzzle { Puzzle, whole_length }
import ./svg { Font, Pen }
import ./unfolding { Unfolding }

const winner_pen = Pen { color: "#d6246e", width: 3.0 }
const obvious_pen = Pen { color: "#2f62b5", width: 1.6 }

pub fn draw(puzzle: Puzzle, seed: Int) -> Text {
  view = perspective.choose_view(puzzle.scene, page.tank_frame(top: 116.0))
  body = Html.join([
    view.draw(puzzle.scene),
    view.route(puzzle.obvious, obvious_pen),
    view.route(puzzle.winner, winner_pen),
    answers(puzzle),
  ])

  page.finish("Key: The Gecko's Shortest Walk", puzzle.level, seed, body)
}

const answers_left = 516.0

fn answers(puzzle: Puzzle) -> Html {
  saving = length(puzzle.obvious) - length(puzzle.winner)
  notes: List<Text> = [
    "Crossing {puzzle.winner.panels.size} faces in place of {puzzle.obvious.panels.size}",
    "saves about {saving.to_fixed(1)} cm.",
  ]

  legend: List<Text> = ["A route is dashed where you see it", "through the tank, on a far face."]
  Html.join([
    answer(136.0, "The shortest walk (question 2)", puzzle.winner, winner_pen),
    answer(246.0, "The obvious walk (question 1)", puzzle.obvious, obvious_pen),
    svg.paragraph(vec2(answers_left, 356.0), notes),
    svg.paragraph(vec2(answers_left, 416.0), legend, Font { size: 12.0, color: svg.faint_ink }),
  ])
}

fn answer(top: F64, heading: Str, route: Unfolding, pen: Pen) -> Html {
  Html.join([
    svg.text(vec2(answers_left, top), heading, Font { color: pen.color, is_bold: true }),
    svg.stroke([vec2(answers_left, top + 9.0), vec2(page.right, top + 9.0)], pen),
    svg.text(vec2(answers_left, top + 40.0), describe_length(route), Font {
      size: 22.0,
      is_bold: true,
    }),
    svg.text(vec2(answers_left, top + 63.0), describe_faces(route), Font { size: 13.0 }),
  ])
}

fn length(line: Unfolding) -> F64 { F64(line.squared_length()).sqrt() }

fn describe_length(line: Unfolding) -> Text {
  value = if whole_length(line) is some(whole) {
    "= {whole}"
  } else {
    "≈ {length(line).to_fixed(2)}"
  }

  "√{line.squared_length()} {value} cm"
}

fn describe_faces(line: Unfolding) -> Text { line.faces().map(face => face.name).join(" → ") }
