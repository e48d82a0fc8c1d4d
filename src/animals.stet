// The gecko and the cricket, drawn from above, as they cling to their walls.
import markup
import vectors { vec2 }
import ./clutter { Mark }
import ./shapes
import ./svg { Xy }
import ./tank { Scene, Spot }
import ./unfolding { Flat, Panel }

// Its wall is `tint` where that's seen through, and `pale` where it's solid. `most_pixels` limits
// its length on the page.
pub table Animal | color: Str | tint: Str | pale: Str | most_pixels: F64 {
  gecko          | "#2b8a3e"  | "#a9e0a0" | "#d8f1d4" | 84.0
  cricket        | "#8a4b14"  | "#f7c98b" | "#fbe7cb" | 54.0
}

pub fn Animal.spot(self, scene: Scene) -> Spot {
  match self {
    :gecko => scene.gecko
    :cricket => scene.cricket
  }
}

// Each picture has its nose at (0, 0) and its tail at (100, 0).
const gecko_picture: Html = embed "gecko.svg"
const cricket_picture: Html = embed "cricket.svg"

// Returns the step from an animal's nose to its tail. It points at the middle of the wall and is
// shorter than half of either side, so that the whole animal is on its wall.
fn body(wall: Panel, nose: Flat) -> Xy {
  (low, high) = (shapes.xy(wall.low), shapes.xy(wall.high))
  inward = (low.mix(high, 0.5) - shapes.xy(nose)).normalize() else vec2(0.0, -1.0)
  inward * (0.48 * min(high.x - low.x, high.y - low.y))
}

// An animal on the page. `along` and `across` are the units of x and y in its picture.
pub type Figure { animal: Animal, nose: Xy, along: Xy, across: Xy }

pub fn Animal.figure(self, wall: Panel, nose: Flat, to_page: fn(Xy) -> Xy) -> Figure {
  tail = body(wall, nose)
  at = to_page(shapes.xy(nose))
  along = (to_page(shapes.xy(nose) + tail) - at) / 100.0
  across = (to_page(shapes.xy(nose) + tail.perpendicular()) - at) / 100.0

  // On a large wall, a full-grown animal would hide the lines around it.
  shrink = min(1.0, @most_pixels / (100.0 * max(along.length(), across.length())))
  Figure { animal: self, nose: at, along: along * shrink, across: across * shrink }
}

const dot_radius = 2.6

// Draws the animal with a dot at its nose, which is the point that's measured.
pub fn Figure.draw(self) -> Html {
  picture = if @animal == :gecko { gecko_picture } else { cricket_picture }
  Html.join([svg.placed(picture, @nose, @along, @across), svg.dot(@nose, dot_radius, svg.ink)])
}

// Returns the paper that its dot and its body take up.
pub fn Figure.marks(self) -> List<Mark> {
  legs = 25.0 * @across.length()
  [
    Mark { from: @nose, to: @nose, reach: vec2(dot_radius, dot_radius) },
    Mark { from: @nose + @along * 20.0, to: @nose + @along * 80.0, reach: vec2(legs, legs) },
  ]
}

test "an animal's tail is on its wall, wherever its nose is" {
  wall = unfolding.upright(tank.Tank { length: 12, depth: 9, height: 6 }, :front)
  nose = Flat { x: each(1..12), y: each(1..6) }
  tail = shapes.xy(nose) + body(wall, nose)
  expect 0.0 < tail.x < 12.0 and 0.0 < tail.y < 6.0
}
