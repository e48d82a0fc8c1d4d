// Deals puzzles to a class, so that nobody can copy an answer from a neighbor.
import ./beginner_answers
import ./puzzle { Answers, Puzzle, is_a_centimeter_less, saves_a_centimeter }
import ./roster { Pupil }

const neighbor_count = 6

// How many seeds a search may try, if `is_search_limited`. For an expert that takes about a minute.
const search_limit = 500

// A pupil's sheet, key and line in the marking list are all made from their Seat.
pub type Seat {
  pub readonly place: Int,
  pub readonly name: Text,
  pub readonly seed: Int,
  pub readonly puzzle: Puzzle,
}
  claim @puzzle == puzzle.make(@puzzle.level, @seed)

// Why a class is refused.
pub type Error =
  | out_of_seeds(place: Int)
  | kept_clash(earlier: Int, later: Int)  // the places of two neighbors
  | no_puzzle_left(place: Int)
  | gave_up(place: Int, tries: Int)  // a search reached its limit

pub Error is Shown {
  fn text(self) -> LogLine {
    match self {
      :out_of_seeds(place) => "the pupil in place {place} would need a seed above the largest"
      :kept_clash(earlier, later) =>
        "the pupils in places {earlier} and {later} keep puzzles with answers less than 1 cm apart"
      :no_puzzle_left(place) =>
        "every puzzle for the pupil in place {place} is too close to a neighbor's"
      :gave_up(place, tries) => "none of {tries} puzzles suits the pupil in place {place}, so try another --seed, or drop a neighbor's number"
    }
  }
}

type Tries = Int where it >= 1

// Returns true if the answers to question 1 are at least 1 cm apart, and so are those to
// question 2.
spec fn cannot_copy(a: Puzzle, b: Puzzle) -> Bool {
  are_apart(a.obvious.squared_length(), b.obvious.squared_length())
    and are_apart(a.winner.squared_length(), b.winner.squared_length())
}

spec fn are_apart(a: Int, b: Int) -> Bool {
  opaque
  is_a_centimeter_less(a, b) or is_a_centimeter_less(b, a)
}

// Returns true if two lengths, given as their squares, are less than 1 cm apart.
fn are_close(a: Int, b: Int) -> Bool { not saves_a_centimeter(min(a, b), max(a, b)) }

fn clash(a: Answers, b: Answers) -> Bool {
  claim result or (are_apart(a.obvious, b.obvious) and are_apart(a.winner, b.winner))

  are_close(a.obvious, b.obvious) or are_close(a.winner, b.winner)
}

// Returns true if this is an intermediate or an expert who has to be dealt a puzzle, and has a kept
// one within six places.
spec fn has_limit(pupils: [Pupil], at: Int) -> Bool {
  0 <= at < pupils.size
    and pupils[at].number is none
    and pupils[at].level != :beginner
    and any j in 0..pupils.size { at - 6 <= j <= at + 6 and pupils[j].number is not none }
}

// Only tests pass `most_tries`, to reach the limit quickly.
pub fn deal(pupils: [Pupil], first_seed: Int, most_tries: Tries = search_limit) -> List<Seat> {
  claim if succeeds {
    result.size == pupils.size and every i, seat in result {
      seat.place == i + 1 and seat.name == pupils[i].name and seat.puzzle.level == pupils[i].level
    }
  }

  // A pupil with a number is never handed any other puzzle.
  claim if succeeds {
    every i, pupil in pupils {
      if pupil.number is some(number) {
        result[i].seed == number and result[i].puzzle == puzzle.make(pupil.level, number)
      }
    }
  }

  claim if succeeds and pupils.size > 0 and pupils.all(pupil => pupil.number is none) {
    result[0].seed == first_seed
  }

  claim if succeeds {
    every i, pupil in pupils {
      if pupil.number is none { result[i].seed >= first_seed }
    }
  }

  claim if succeeds {
    every i in 0..result.size, j in 0..i {
      if pupils[j].number is none and pupils[i].number is none { result[j].seed < result[i].seed }
    }
  }

  // This spells out its six, so that a slip in `neighbor_count` can't change it too.
  claim if succeeds {
    every i in 0..result.size, j in 0..i {
      if i - j <= 6 { cannot_copy(result[j].puzzle, result[i].puzzle) }
    }
  }

  // A search with a limit never gets past it, wherever it starts, and no other search gives up.
  claim if succeeds {
    every i in 0..result.size {
      if has_limit(pupils, i) {
        result[i].seed < first_seed + most_tries or any j in 0..i {
          pupils[j].number is none and result[i].seed <= result[j].seed + most_tries
        }
      }
    }
  }

  claim before find_seat(_, place, _, _, limit) {
    if has_limit(pupils, place - 1) { limit == most_tries }
  }

  claim if fails Error.gave_up(place, _) { has_limit(pupils, place - 1) }

  kept = kept_seats(pupils)
  var seats = List<Seat>(), last_dealt: Int? = none
  for at, pupil in pupils {
    invariant seats.size == at
    invariant last_dealt is none or at > 0
    invariant if at > 0 and pupils.all(other => other.number is none) {
      seats[0].seed == first_seed
    }

    invariant if last_dealt is some(seed) { seed >= first_seed }
    invariant every j in 0..at {
      if pupils[j].number is none {
        last_dealt is some(seed) and first_seed <= seats[j].seed <= seed
      }
    }

    invariant every j in 0..at {
      if kept[j] is some(seat) { seats[j] == seat }
    }

    invariant if last_dealt is some(seed) {
      any j in 0..at { pupils[j].number is none and seats[j].seed == seed }
    }

    invariant every i in 0..at {
      if has_limit(pupils, i) {
        seats[i].seed < first_seed + most_tries or any j in 0..i {
          pupils[j].number is none and seats[i].seed <= seats[j].seed + most_tries
        }
      }
    }

    // Whoever is seated is already clear of the kept puzzles to come.
    invariant every j in 0..at, i in at..kept.size {
      if i - j <= neighbor_count and kept[i] is some(seat) {
        cannot_copy(seats[j].puzzle, seat.puzzle)
      }
    }

    invariant every i in 0..at, j in 0..i {
      if i - j <= neighbor_count { cannot_copy(seats[j].puzzle, seats[i].puzzle) }
    }

    if kept[at] is some(seat) {
      seats.push(seat)
      continue
    }

    // A kept puzzle can't give way, so those ahead have to be avoided too.
    before = seats.last_items(neighbor_count).map(seat => seat.puzzle.answers())
    ahead = kept[at + 1..].first_items(neighbor_count).filter_map(seat => seat?.puzzle.answers())
    neighbors = before + ahead
    prove every i in at + 1..kept.size {
      if i - at <= neighbor_count and kept[i] is some(seat) { neighbors.has(seat.puzzle.answers()) }
    } by {
      if i - at <= neighbor_count {
        prove kept[at + 1..].first_items(neighbor_count)[i - at - 1] == kept[i]
      }
    }

    place = at + 1
    lowest = if last_dealt is some(seed) { seed_after(seed, place) } else { first_seed }
    limit: Tries? = if is_search_limited(pupils, at) { most_tries } else { none }
    seat = find_seat(pupil, place, lowest, neighbors, limit)
    last_dealt = seat.seed
    seats.push(seat)
  }

  seats
}

// Returns true if the search for this pupil has a limit on its tries. Kept puzzles nearby may leave
// them none, and the search would then never end. A beginner needs no limit, since their few
// answers can all be checked beforehand.
fn is_search_limited(pupils: [Pupil], at: Int) -> Bool {
  claim if pupils[at].number is none { result == has_limit(pupils, at) }

  nearby = pupils[max(at - neighbor_count, 0)..min(at + neighbor_count + 1, pupils.size)]
  pupils[at].level != :beginner and nearby.any(other => other.number is not none)
}

// Seats the pupils who have a number, and leaves the other places empty.
fn kept_seats(pupils: [Pupil]) -> List<Seat?> {
  claim if succeeds {
    result.size == pupils.size and every i, pupil in pupils {
      result[i]?.seed == pupil.number
        and if result[i] is some(seat) {
          seat.place == i + 1 and seat.name == pupil.name and seat.puzzle.level == pupil.level
        }
    }
  }

  claim if succeeds {
    every i in 0..result.size, j in 0..i {
      if i - j <= neighbor_count and result[j] is some(a) and result[i] is some(b) {
        cannot_copy(a.puzzle, b.puzzle)
      }
    }
  }

  var seats = List<Seat?>()
  for at, pupil in pupils {
    invariant seats.size == at
    invariant every i in 0..at, j in 0..i {
      if i - j <= neighbor_count and seats[j] is some(a) and seats[i] is some(b) {
        cannot_copy(a.puzzle, b.puzzle)
      }
    }

    seed = pupil.number else {
      seats.push(none)
      continue
    }

    (place, made) = (at + 1, puzzle.make(pupil.level, seed))
    for other in seats.last_items(neighbor_count) {
      if other is some(neighbor) and clash(neighbor.puzzle.answers(), made.answers()) {
        fail Error.kept_clash(earlier: neighbor.place, later: place)
      }
    }

    seats.push(Seat { place, name: pupil.name, seed, puzzle: made })
  }

  seats
}

// Takes the first seed, from `lowest` up, whose puzzle clashes with no neighbor's. It refuses a
// beginner at once if there's no such puzzle, and gives up if `limit` seeds have all clashed.
fn find_seat(pupil: Pupil, place: Int, lowest: Int, neighbors: [Answers], limit: Tries?) -> Seat {
  claim if limit is some(tries) { puzzle.make.calls.size <= tries }
  claim if succeeds and limit is some(tries) { result.seed < lowest + tries }
  claim if fails Error.gave_up(reported, _) { reported == place and limit is not none }

  claim if succeeds {
    result.place == place and result.name == pupil.name and result.puzzle.level == pupil.level
  }

  claim if succeeds {
    if neighbors.is_empty() { result.seed == lowest } else { result.seed >= lowest }
  }

  claim if succeeds {
    every neighbor in neighbors {
      are_apart(neighbor.obvious, result.puzzle.obvious.squared_length())
        and are_apart(neighbor.winner, result.puzzle.winner.squared_length())
    }
  }

  if pupil.level == :beginner and not has_room_for_beginner(neighbors) {
    fail Error.no_puzzle_left(place)
  }

  var seed = lowest, tries = 0
  loop {
    invariant puzzle.make.calls.size == tries and seed == lowest + tries
    invariant if limit is some(most) { tries < most }

    made = puzzle.make(pupil.level, seed)
    if fits(made.answers(), neighbors) {
      return Seat { place, name: pupil.name, seed, puzzle: made }
    }

    tries += 1
    if tries == limit { fail Error.gave_up(place, tries) }
    seed = seed_after(seed, place)
  }
}

fn has_room_for_beginner(neighbors: [Answers]) -> Bool {
  beginner_answers.all.any(answers => fits(answers, neighbors))
}

fn fits(answers: Answers, neighbors: [Answers]) -> Bool {
  not neighbors.any(neighbor => clash(neighbor, answers))
}

fn seed_after(seed: Int, place: Int) -> Int {
  seed.checked_add(1) else fail Error.out_of_seeds(place)
}
