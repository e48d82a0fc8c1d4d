// Reads a page of SVG back as the words and shapes that someone would see on it.
import vectors { vec2 }
import ./animals { Animal }
import ./svg { Frame, Xy }
import ./tank { Face, Scene, Spot, Style, Tank }

// `outline` is the paper that the letters take up, with their halo if they have one.
pub data Label { at: Xy, words: Text, color: Text, outline: List<Xy>, has_halo: Bool }

pub data Stroke { points: List<Xy>, color: Text, width: F64, is_dashed: Bool }
pub data Fill { corners: List<Xy>, color: Text, opacity: F64 }
pub data Figure { animal: Animal, nose: Xy, outline: List<Xy> }

pub data Page {
  labels: List<Label> = [],
  strokes: List<Stroke> = [],
  fills: List<Fill> = [],
  figures: List<Figure> = [],
  dots: List<Xy> = [],
}

pub fn Page.new(source: Str) -> Page {
  var page = Page {}
  tags = source.split('<').list()
  for i, tag in tags {
    if tag.starts_with("text ") {
      // Words with a halo are written twice.
      label = read_label(tag, before: tags[i - 1])
      is_repeat = page.labels.last() is some(last) and last.has_halo and last.at == label.at
      if not is_repeat { page.labels.push(label) }
    } else if tag.starts_with("polyline ") {
      page.strokes.push(Stroke {
        points: points(tag),
        color: attribute(tag, "stroke"),
        width: decimal(attribute(tag, "stroke-width")),
        is_dashed: attribute(tag, "stroke-dasharray") != "none",
      })
    } else if tag.starts_with("polygon ") {
      page.fills.push(Fill {
        corners: points(tag),
        color: attribute(tag, "fill"),
        opacity: decimal(attribute(tag, "fill-opacity")),
      })
    } else if tag.starts_with("circle ") {
      page.dots.push(position(tag, "cx", "cy"))
    } else if tag.starts_with("g transform=\"matrix") {
      // An animal is known by the color of its picture, which has its nose at the origin.
      matrix = between(tag, "(", ")").words().map(word => decimal(word))
      animal = Animal.all.first_where(animal => animal.color == attribute(tags[i + 1], "fill"))
        else panic("only the animals are placed by a matrix")
      (along, across) = (vec2(matrix[0], matrix[1]), vec2(matrix[2], matrix[3]))
      nose = vec2(matrix[4], matrix[5])
      outline = animal_outline.map(((x, y)) => nose + along * x + across * y)
      page.figures.push(Figure { animal, nose, outline })
    }
  }

  page
}

// This goes round either animal's body and legs, in the units of its picture.
const animal_outline = [
  (0.0, 0.0),
  (12.0, -22.0),
  (75.0, -25.0),
  (100.0, 0.0),
  (75.0, 25.0),
  (12.0, 22.0),
]

// The tag before some words may turn them, or give them a halo.
fn read_label(tag: Str, before: Str) -> Label {
  (at, words) = (position(tag, "x", "y"), between(tag, ">", "<").replace("&#39;", "'"))
  size = decimal(attribute(tag, "font-size"))
  boldness = if attribute(tag, "font-weight") == "bold" { 1.05 } else { 1.0 }
  width = words.char_list().map(letter => letter_width(letter)).sum() * size * boldness
  left = at.x
    - width * match attribute(tag, "text-anchor") {
      "start" => 0.0
      "middle" => 0.5
      else => 1.0
    }

  has_halo = before.starts_with("g stroke=")
  halo = if has_halo { decimal(attribute(before, "stroke-width")) / 2.0 } else { 0.0 }
  descent = if words.bytes.any(byte => "gjpqy,()".has(byte)) { 0.21 * size } else { 0.0 }
  low = vec2(left - halo, at.y - 0.72 * size - halo)
  high = vec2(left + width + halo, at.y + descent + halo)

  var outline: List<Xy> = [low, vec2(high.x, low.y), high, vec2(low.x, high.y)]
  if before.starts_with("g transform=\"rotate") {
    turn = between(before, "(", ")").words().map(word => decimal(word))
    (angle, pivot) = (turn[0].to_radians(), vec2(turn[1], turn[2]))
    outline = outline.map(corner => pivot + (corner - pivot).rotate(vec2(angle.cos(), angle.sin())))
  }

  Label { at, words, color: attribute(tag, "fill"), outline, has_halo }
}

// Returns about how wide a letter is in Helvetica and Arial, as a share of the font's size.
table letter_width(letter: Char) -> F64 {
  'i' or 'j' or 'l' or '\''              => 0.22
  ' ' or '.' or ',' or ':' or 'f' or 't' => 0.28
  'r' or '(' or ')' or '-' or '²' or '·' => 0.33
  'c' or 'k' or 's' or 'v' or 'x' or 'y' => 0.5
  'A'..='Z' or 'w'                       => 0.72
  'm'                                    => 0.83
  '←' or '→'                             => 1.0
  else                                   => 0.56
}

fn position(tag: Str, x: Str, y: Str) -> Xy {
  vec2(decimal(attribute(tag, x)), decimal(attribute(tag, y)))
}

fn points(tag: Str) -> List<Xy> {
  attribute(tag, "points")
    .words()
    .map(pair => vec2(decimal(pair.cut(',').0), decimal(between(pair, ",", " "))))
}

// Returns what follows `opening`, as far as `closing` or the end.
pub fn between(words: Str, opening: Str, closing: Str) -> Text {
  (_, some(rest)) = words.cut_text(opening) else panic("there's no {opening} in {words}")
  rest.cut_text(closing).0
}

fn attribute(tag: Str, name: Str) -> Text { between(tag, " {name}=\"", "\"") }

pub fn decimal(word: Str) -> F64 { word.to_float() else panic("{word} isn't a number") }

// Returns each run of digits in some words.
pub fn numbers(words: Str) -> List<Int> {
  words.bytes.split_where(byte => not byte.is_digit()).filter_map(digits => digits.to_int())
}

pub fn face(name: Str) -> Face { Face.from_name(name) else panic("{name} isn't a face") }

// Reads "left → lid → right".
pub fn faces(words: Str) -> List<Face> { words.split_text(" → ").map(name => face(name)) }

// Returns the only label that begins this way.
pub fn Page.label(self, beginning: Str) -> Label {
  [found] = @labels.filter(label => label.words.starts_with(beginning))
    else panic("the page doesn't say {beginning} just once")
  found
}

// Returns the lines of words that stand under a heading, from the top down.
pub fn Page.lines_under(self, heading: Label) -> List<Text> {
  @labels
    .filter(label => label.at.x == heading.at.x and label.at.y > heading.at.y)
    .sorted_by(label => label.at.y)
    .map(label => label.words)
}

fn is_in(frame: Frame, at: Xy) -> Bool {
  0.0 <= at.x - frame.left <= frame.width and 0.0 <= at.y - frame.top <= frame.height
}

// Returns what lies wholly in one part of the page.
pub fn Page.part(self, frame: Frame) -> Page {
  Page {
    labels: @labels.filter(label => is_in(frame, label.at)),
    strokes: @strokes.filter(stroke => stroke.points.all(at => is_in(frame, at))),
    fills: @fills.filter(fill => fill.corners.all(at => is_in(frame, at))),
    figures: @figures.filter(figure => is_in(frame, figure.nose)),
    dots: @dots.filter(at => is_in(frame, at)),
  }
}

// Positions are written to a tenth of a pixel, and one that's worked out from others is less exact.
pub fn is_near(a: Xy, b: Xy) -> Bool { (a - b).length() < 0.3 }

// Returns the dot that marks the only such animal's nose.
pub fn Page.nose(self, animal: Animal) -> Xy {
  [figure] =
    @figures.filter(figure => figure.animal == animal) else panic("there's not one {animal}")
  @dots.first_where(dot => is_near(dot, figure.nose)) else panic("the {animal}'s nose has no dot")
}

pub fn Stroke.middle(self) -> Xy { @points[0].mix(@points[1], 0.5) }

// Returns the dimension line that a label is written beside.
pub fn Page.dimension_line(self, label: Label) -> Stroke {
  center = label.at - vec2(0.0, 4.5)
  @strokes
      .filter(stroke => stroke.color == svg.faint_ink)
      .min_by(stroke => (stroke.middle() - center).length())
    else panic("nothing is measured")
}

// Reads the story on a sheet, as a pupil would.
pub fn Page.scene(self) -> Scene {
  story = @label("The tank is").words
  style: Style = match @label("Its four walls").words {
    "Its four walls, its floor and its lid are all glass." => :all_glass
    "Its four walls and its floor are glass, but it has no lid." => :open_top
    "Its four walls and its lid are glass, but its floor is sand, which the gecko won't cross." =>
      :sand_floor
    else => panic("the sheet doesn't say which faces are glass")
  }

  tank = Tank {
    length: numbers(story.cut_text("cm long").0).last() else panic("no length"),
    depth: numbers(story.cut_text("cm from front to back").0).last() else panic("no depth"),
    height: numbers(story.cut_text("cm high").0).last() else panic("no height"),
    style,
  }

  Scene { tank, gecko: @spot(tank, "gecko"), cricket: @spot(tank, "cricket") }
}

// Reads "The gecko is on the back wall, 4 cm from the left wall and 3 cm from the top."
fn Page.spot(self, tank: Tank, animal: Str) -> Spot {
  words = @label("The {animal} is on the").words
  [along, up] = numbers(words) else panic("a spot has two measurements")
  tank.spot(
    face(between(words, "is on the ", " ")),
    match between(words, "cm from the ", " ") {
      "right" => tank.length - along
      "back" => tank.depth - along
      else => along
    },
    if words.ends_with("from the top.") { tank.height - up } else { up },
  )
}
