// Lists the answers that a beginner can get. They're so few that neighbors can rule out them all.
//
// A beginner's obvious route crosses two faces, so the animals' walls meet, and the winner cuts
// across the lid or the floor. Both lengths then depend only on how far each animal is from that
// face and from the corner between the walls.
import ./puzzle { Answers, Level, margin, saves_a_centimeter }

pub const all: List<Answers> = find_all()

fn find_all() -> List<Answers> {
  farthest = Level.beginner.longest_side - margin
  var found = Set<Answers>()

  // The winner is the long side of a right triangle, whose other sides are `across` and `up`.
  for across in 2 * margin..=2 * farthest {
    for up in 2 * margin..=2 * farthest {
      winner = across * across + up * up
      if winner.isqrt().pow(2) != winner { continue }

      for gecko_to_corner in margin..=farthest {
        for cricket_to_corner in margin..=farthest {
          (gecko_to_lid, cricket_to_lid) = (up - cricket_to_corner, across - gecko_to_corner)
          obvious =
            (gecko_to_corner + cricket_to_corner).pow(2) + (gecko_to_lid - cricket_to_lid).pow(2)
          if margin <= gecko_to_lid <= farthest
              and margin <= cricket_to_lid <= farthest
              and saves_a_centimeter(winner, obvious) {
            found.add(Answers { obvious, winner })
          }
        }
      }
    }
  }

  found.keys()
}
