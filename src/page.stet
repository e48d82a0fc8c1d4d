// What the sheet and the key have in common: their heading, their view of the tank and their words
// for a scene.
import markup
import vectors { vec2 }
import ./perspective { View }
import ./puzzle { Level, Puzzle }
import ./svg { Font, Frame, Pen }
import ./tank { Face, Spot, Style, Tank }

pub const left = 48.0
pub const right = svg.page_width - left

const tank_frame = Frame { left: 84.0, top: 246.0, width: 376.0, height: 348.0 }

// Returns the view of the tank that both pages show. It's chosen in one frame and then moved, since
// two angles can be so close that even the rounding in another frame would pick the other one.
pub fn tank_view(puzzle: Puzzle, top: F64) -> View {
  perspective.choose_view(puzzle.scene, puzzle.winner, tank_frame).lowered(top - tank_frame.top)
}

// Returns a whole SVG picture. Its heading has the level and the seed, which pair a sheet with its
// key.
pub fn finish(title: Str, level: Level, seed: Int, body: Html) -> Html {
  edition = "{level.title} puzzle {seed}"
  page = Html.join([
    svg.text(vec2(left, 72.0), title, Font { size: 26.0, is_bold: true }),
    svg.text(vec2(right, 72.0), edition, Font { size: 13.0, color: svg.faint_ink, anchor: :end }),
    svg.stroke([vec2(left, 86.0), vec2(right, 86.0)], Pen { width: 1.5 }),
    body,
  ])

  svg.document("{title}, {edition}", page)
}

// Says whose page this is, in the free strip above the heading.
pub fn name_tag(place: Int, name: Str) -> Html {
  room = right - left - 64.0
  size = min(15.0, room / name.char_list().sum(letter => most_width(letter)))
  written = svg.text(vec2(left, 42.0), name, Font { size })
  Html.join([
    "<g class=\"name\">{written}</g>",
    svg.text(vec2(right, 42.0), "Place {place}", Font { size: 13.0, anchor: :end }),
  ])
}

// Returns how wide a letter may be, as a share of the font's size. The browser picks the font for
// other scripts and for emoji, so those get plenty of room.
table most_width(letter: Char) -> F64 {
  ' '..='\u{17f}' => 1.05
  else            => 1.8
}

pub fn describe_tank(tank: Tank) -> Text {
  "The tank is {tank.length} cm long, {tank.depth} cm from front to back and {tank.height} cm high."
}

pub table describe_style(style: Style) -> Str {
  :all_glass  => "Its four walls, its floor and its lid are all glass."
  :open_top   => "Its four walls and its floor are glass, but it has no lid."
  :sand_floor => "Its four walls and its lid are glass, but its floor is sand, which the gecko won't cross."
}

// Returns whichever of a face and its opposite is nearer to the spot, which is measured from there.
pub fn nearer(tank: Tank, spot: Spot, face: Face) -> Face {
  is_nearer = tank.distance(spot.point, face) <= tank.distance(spot.point, face.opposite())
  if is_nearer { face } else { face.opposite() }
}

pub fn describe_spot(animal: Str, tank: Tank, spot: Spot) -> Text {
  side = nearer(tank, spot, if spot.wall.axis == :x { :front } else { :left })
  level = nearer(tank, spot, :floor)
  along = "{tank.distance(spot.point, side)} cm from the {side.title}"
  up = "{tank.distance(spot.point, level)} cm from the {if level == :floor { "bottom" } else { "top" }}"
  "The {animal} is on the {spot.wall.title}, {along} and {up}."
}

test "a spot is measured from its two nearest edges" {
  tank = Tank { length: 30, depth: 20, height: 10 }
  expect describe_spot("gecko", tank, tank.spot(:back, 4, 7))
    == "The gecko is on the back wall, 4 cm from the left wall and 3 cm from the top."
  expect describe_spot("cricket", tank, tank.spot(:right, 18, 5))
    == "The cricket is on the right wall, 2 cm from the back wall and 5 cm from the bottom."
}
