// Deals puzzles to a class, so that nobody can copy an answer from a neighbor.
import ./puzzle { Puzzle, saves_a_centimeter }
import ./roster { Pupil }

const neighbor_count = 6

// A pupil's sheet, key and line in the marking list are all made from their Seat.
pub type Seat {
  pub readonly place: Int,
  pub readonly name: Text,
  pub readonly seed: Int,
  pub readonly puzzle: Puzzle,
}

// The pupil in this place would need a seed above the largest.
pub data OutOfSeeds { place: Int }

// Returns true if two lengths, given as their squares, are less than 1 cm apart.
fn are_close(a: Int, b: Int) -> Bool { not saves_a_centimeter(min(a, b), max(a, b)) }

fn clash(a: Puzzle, b: Puzzle) -> Bool {
  are_close(a.obvious.squared_length(), b.obvious.squared_length())
    or are_close(a.winner.squared_length(), b.winner.squared_length())
}

pub fn deal(pupils: [Pupil], first_seed: Int) -> List<Seat> {
  var seats = List<Seat>()
  for at, pupil in pupils {
    place = at + 1
    lowest = if at == 0 { first_seed } else { seed_after(seats[at - 1].seed, place) }
    seat = find_seat(pupil, place, lowest, seats.last_items(neighbor_count))
    seats.push(seat)
  }

  seats
}

// Takes the first seed, from `lowest` up, whose puzzle clashes with no neighbor's.
fn find_seat(pupil: Pupil, place: Int, lowest: Int, neighbors: [Seat]) -> Seat {
  var seed = lowest
  loop {
    made = puzzle.make(pupil.level, seed)
    if not neighbors.any(neighbor => clash(neighbor.puzzle, made)) {
      return Seat { place, name: pupil.name, seed, puzzle: made }
    }

    seed = seed_after(seed, place)
  }
}

fn seed_after(seed: Int, place: Int) -> Int { seed.checked_add(1) else fail OutOfSeeds { place } }
