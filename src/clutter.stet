// Finds room for some words in a picture that's already drawn.
import vectors { vec2 }
import ./svg { Xy }

// What a rectangle covers as its center moves from `from` to `to`. It can stand for a line, a dot,
// a label or an animal. `reach` is half of its width and height.
pub data Mark { from: Xy, to: Xy, reach: Xy }

// Returns the gap between this mark and a rectangle, which is negative if they overlap.
fn Mark.gap(self, center: Xy, reach: Xy) -> F64 {
  (offset, both) = (center - @from.mix(@to, 0.5), @reach + reach)
  gaps = offset.abs() - (@to - @from).abs() / 2.0 - both
  square_gap = max(gaps.x, gaps.y)
  normal = (@to - @from).perpendicular().normalize() else return square_gap
  max(square_gap, offset.dot(normal).abs() - both.dot(normal.abs()))
}

// Where a rectangle's center goes, and its gap from the nearest mark.
pub data Place { at: Xy, gap: F64 }

const steps = 12

// Returns the place that keeps a rectangle inside an upright outline, and farthest from the marks.
pub fn clearest_place(outline: [Xy], reach: Xy, marks: [Mark]) -> Place {
  (low, high) = (outline[0].min(outline[2]) + reach, outline[0].max(outline[2]) - reach)
  var places = List<Place>()
  for row in 0..=steps {
    for column in 0..=steps {
      at = low + (high - low).times(vec2(F64(column), F64(row))) / F64(steps)
      gap = marks.map(mark => mark.gap(at, reach)).min() else F64.infinity()
      places.push(Place { at, gap })
    }
  }

  places.max_by(place => place.gap) else panic("the grid isn't empty")
}
