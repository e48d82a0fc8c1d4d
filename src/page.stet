// What the sheet and the key have in common: their margins, their view of the tank, their heading
// and a pupil's name tag.
import markup
import vectors { vec2 }
import ./perspective { View }
import ./puzzle { Level, Puzzle }
import ./svg { Font, Frame, Pen }

pub const left = 48.0
pub const right = svg.page_width - left

const tank_frame = Frame { left: 84.0, top: 246.0, width: 376.0, height: 348.0 }

// Returns the view of the tank that both pages show. It's chosen in one frame and then moved, since
// two angles can be so close that even the rounding in another frame would pick the other one.
pub fn tank_view(puzzle: Puzzle, top: F64) -> View {
  perspective.choose_view(puzzle.scene, puzzle.winner, tank_frame).lowered(top - tank_frame.top)
}

// Returns a whole SVG picture. Its heading has the level and the seed, which pair a sheet with its
// key.
pub fn finish(title: Str, level: Level, seed: Int, body: Html) -> Html {
  edition = "{level.title} puzzle {seed}"
  page = Html.join([
    svg.text(vec2(left, 72.0), title, Font { size: 26.0, is_bold: true }),
    svg.text(vec2(right, 72.0), edition, Font { size: 13.0, color: svg.faint_ink, anchor: :end }),
    svg.stroke([vec2(left, 86.0), vec2(right, 86.0)], Pen { width: 1.5 }),
    body,
  ])

  svg.document("{title}, {edition}", page)
}

// Says whose page this is, in the free strip above the heading.
pub fn name_tag(place: Int, name: Str) -> Html {
  room = right - left - 64.0
  size = min(15.0, room / name.char_list().sum(letter => most_width(letter)))
  written = svg.text(vec2(left, 42.0), name, Font { size })
  Html.join([
    "<g class=\"name\">{written}</g>",
    svg.text(vec2(right, 42.0), "Place {place}", Font { size: 13.0, anchor: :end }),
  ])
}

// Returns how wide a letter may be, as a share of the font's size. The browser picks the font for
// other scripts and for emoji, so those get plenty of room.
table most_width(letter: Char) -> F64 {
  ' '..='\u{17f}' => 1.05
  else            => 1.8
}
