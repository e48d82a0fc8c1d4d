// Reads a page of SVG back as the words and shapes that someone would see on it.
import vectors { vec2 }
import ./svg { Xy }
import ./tank { Face, Scene, Spot, Style, Tank }

pub data Label { at: Xy, words: Text, color: Text }

pub data Page { labels: List<Label> = [] }

pub fn Page.new(source: Str) -> Page {
  var page = Page {}
  for tag in source.split('<') {
    if tag.starts_with("text ") {
      // Words with a halo are written twice.
      page.labels.push_unique(Label {
        at: vec2(decimal(attribute(tag, "x")), decimal(attribute(tag, "y"))),
        words: between(tag, ">", "<").replace("&#39;", "'"),
        color: attribute(tag, "fill"),
      })
    }
  }

  page
}

// Returns what follows `opening`, as far as `closing` or the end.
pub fn between(words: Str, opening: Str, closing: Str) -> Text {
  (_, some(rest)) = words.cut_text(opening) else panic("there's no {opening} in {words}")
  rest.cut_text(closing).0
}

fn attribute(tag: Str, name: Str) -> Text { between(tag, " {name}=\"", "\"") }

pub fn decimal(word: Str) -> F64 { word.to_float() else panic("{word} isn't a number") }

// Returns each run of digits in some words.
pub fn numbers(words: Str) -> List<Int> {
  words.bytes.split_where(byte => not byte.is_digit()).filter_map(digits => digits.to_int())
}

pub fn face(name: Str) -> Face { Face.from_name(name) else panic("{name} isn't a face") }

// Reads "left → lid → right".
pub fn faces(words: Str) -> List<Face> { words.split_text(" → ").map(name => face(name)) }

// Returns the only label that begins this way.
pub fn Page.label(self, beginning: Str) -> Label {
  [found] = @labels.filter(label => label.words.starts_with(beginning))
    else panic("the page doesn't say {beginning} just once")
  found
}

// Returns the lines of words that stand under a heading, from the top down.
pub fn Page.lines_under(self, heading: Label) -> List<Text> {
  @labels
    .filter(label => label.at.x == heading.at.x and label.at.y > heading.at.y)
    .sorted_by(label => label.at.y)
    .map(label => label.words)
}

// Reads the story on a sheet, as a pupil would.
pub fn Page.scene(self) -> Scene {
  story = @label("The tank is").words
  glass = @label("Its four walls").words
  style: Style = if glass.contains("it has no lid") {
    :open_top
  } else if glass.contains("its floor is sand") {
    :sand_floor
  } else {
    :all_glass
  }

  tank = Tank {
    length: numbers(story.cut_text("cm long").0).last() else panic("no length"),
    depth: numbers(story.cut_text("cm from front to back").0).last() else panic("no depth"),
    height: numbers(story.cut_text("cm high").0).last() else panic("no height"),
    style,
  }

  Scene { tank, gecko: @spot(tank, "gecko"), cricket: @spot(tank, "cricket") }
}

// Reads "The gecko is on the back wall, 4 cm from the left wall and 3 cm from the top."
fn Page.spot(self, tank: Tank, animal: Str) -> Spot {
  words = @label("The {animal} is on the").words
  [along, up] = numbers(words) else panic("a spot has two measurements")
  tank.spot(
    face(between(words, "is on the ", " ")),
    match between(words, "cm from the ", " ") {
      "right" => tank.length - along
      "back" => tank.depth - along
      else => along
    },
    if words.ends_with("from the top.") { tank.height - up } else { up },
  )
}
