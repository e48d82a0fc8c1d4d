// The pupil's page: the story, the measured tank, the questions and squared paper to work on.
import markup
import vectors { vec2 }
import ./page
import ./puzzle { Puzzle }
import ./svg { Font, Frame, Pen }
import ./tank { Scene, Spot, Style, Tank }
import ./wall_card

pub fn draw(puzzle: Puzzle, seed: Int, name_tag: Html = "") -> Html {
  view = page.tank_view(puzzle, top: 246.0)
  body = Html.join([
    name_tag,
    story(puzzle.scene),
    view.draw(puzzle.scene),
    wall_card.draw(:gecko, puzzle.scene, Frame {
      left: 510.0,
      top: 220.0,
      width: 236.0,
      height: 204.0,
    }),
    wall_card.draw(:cricket, puzzle.scene, Frame {
      left: 510.0,
      top: 432.0,
      width: 236.0,
      height: 204.0,
    }),
    questions(puzzle),
    squared_paper(top: 756.0),
  ])

  page.finish("The Gecko's Shortest Walk", puzzle.level, seed, body)
}

fn story(scene: Scene) -> Html {
  lines: List<Text> = [
    "A gecko wants to reach a cricket without leaving the glass. Measure from nose to nose.",
    describe_tank(scene.tank),
    describe_style(scene.tank.style),
    describe_spot("gecko", scene.tank, scene.gecko),
    describe_spot("cricket", scene.tank, scene.cricket),
  ]

  svg.paragraph(vec2(page.left, 116.0), lines, Font { size: 15.0 })
}

fn describe_tank(tank: Tank) -> Text {
  "The tank is {tank.length} cm long, {tank.depth} cm from front to back and {tank.height} cm high."
}

table describe_style(style: Style) -> Str {
  :all_glass  => "Its four walls, its floor and its lid are all glass."
  :open_top   => "Its four walls and its floor are glass, but it has no lid."
  :sand_floor => "Its four walls and its lid are glass, but its floor is sand, which the gecko won't cross."
}

fn describe_spot(animal: Str, tank: Tank, spot: Spot) -> Text {
  side = tank.nearer_face(spot, if spot.wall.axis == :x { :front } else { :left })
  floor_or_lid = tank.nearer_face(spot, :floor)
  along = "{tank.distance(spot.point, side)} cm from the {side.title}"
  edge = if floor_or_lid == :floor { "bottom" } else { "top" }
  up = "{tank.distance(spot.point, floor_or_lid)} cm from the {edge}"
  "The {animal} is on the {spot.wall.title}, {along} and {up}."
}

fn questions(puzzle: Puzzle) -> Html {
  hint = if puzzle.level == :beginner { "It's a whole number." } else { "A square root will do." }
  Html.join([
    question(
      668.0,
      "1.  How long is the best walk that crosses only {puzzle.obvious.panels.size} faces? A square root will do.",
    ),
    question(700.0, "2.  Another walk is shorter. How long is the shortest of all? {hint}"),
    svg.text(
      vec2(page.left, 738.0),
      "Unfold some faces flat, and draw a straight line. It only counts if it stays on those faces.",
      Font { size: 13.0, color: svg.faint_ink },
    ),
  ])
}

fn question(y: F64, words: Str) -> Html {
  Html.join([
    svg.text(vec2(page.left, y), words, Font { size: 15.0 }),
    svg.stroke([vec2(page.right - 120.0, y + 2.0), vec2(page.right - 26.0, y + 2.0)], Pen {}),
    svg.text(vec2(page.right, y), "cm", Font { size: 15.0, anchor: :end }),
  ])
}

fn squared_paper(top: F64) -> Html {
  (columns, rows) = (50, 23)
  square = (page.right - page.left) / F64(columns)
  pen = Pen { color: "#c9d9e0", width: 0.6 }
  var lines: Html = ""
  for column in 0..=columns {
    x = page.left + F64(column) * square
    lines.add(svg.stroke([vec2(x, top), vec2(x, top + F64(rows) * square)], pen))
  }

  for row in 0..=rows {
    y = top + F64(row) * square
    lines.add(svg.stroke([vec2(page.left, y), vec2(page.right, y)], pen))
  }

  lines
}
