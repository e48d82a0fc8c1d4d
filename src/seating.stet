// Deals puzzles to a class, so that nobody can copy an answer from a neighbor.
part seating_rules

import ./beginner_answers
import ./puzzle { Answers, Puzzle, is_a_centimeter_less, saves_a_centimeter }
import ./roster { Pupil }

const neighbor_count = 6

// How many seeds a search may try, if `is_search_limited`. An expert's take a minute or two.
const search_limit = 500

// A pupil's sheet, key and line in the marking list are all made from their Seat.
pub type Seat {
  pub readonly place: Int,
  pub readonly name: Text,
  pub readonly seed: Int,
  pub readonly puzzle: Puzzle,
}
  claim @puzzle == puzzle.make(@puzzle.level, @seed)

// Why a class is refused.
pub type Error =
  | out_of_seeds(place: Int)
  | kept_clash(earlier: Int, later: Int)  // the places of two neighbors
  | no_puzzle_left(place: Int)
  | gave_up(place: Int, tries: Int)  // a search reached its limit

pub Error is Shown {
  fn text(self) -> LogLine {
    match self {
      :out_of_seeds(place) => "the pupil in place {place} would need a seed above the largest"
      :kept_clash(earlier, later) =>
        "the pupils in places {earlier} and {later} keep puzzles with answers less than 1 cm apart"
      :no_puzzle_left(place) =>
        "every puzzle for the pupil in place {place} is too close to a neighbor's"
      :gave_up(place, tries) => "none of {tries} puzzles suits the pupil in place {place}, so try another --seed, or drop a neighbor's number"
    }
  }
}

type Tries = Int where it >= 1

// Returns true if two lengths, given as their squares, are less than 1 cm apart.
fn are_close(a: Int, b: Int) -> Bool { not saves_a_centimeter(min(a, b), max(a, b)) }

fn clash(a: Answers, b: Answers) -> Bool {
  claim result or (are_apart(a.obvious, b.obvious) and are_apart(a.winner, b.winner))

  are_close(a.obvious, b.obvious) or are_close(a.winner, b.winner)
}

// Seats those who keep a puzzle, and then deals the others rising seeds that suit their neighbors.
// Only tests pass `most_tries`, to reach the limit quickly.
pub fn deal(pupils: [Pupil], first_seed: Int, most_tries: Tries = search_limit) -> List<Seat> {
  claim if succeeds {
    result.size == pupils.size and pupils_stay_in_order(pupils, result)
  }

  claim if succeeds { numbered_puzzles_are_kept(pupils, result) }
  claim if succeeds { starts_at(first_seed, pupils, result) }
  claim if succeeds { none_is_dealt_below(first_seed, pupils, result) }
  claim if succeeds { seeds_rise(pupils, result) }
  claim if succeeds { neighbors_cannot_copy(result) }

  // A search with a limit keeps to it, even in a class that's refused, and no other one gives up.
  claim if succeeds { seeds_are_within(most_tries, first_seed, pupils, result) }
  claim before find_seat(_, place, _, _, limit) {
    if has_limit(pupils, place - 1) { limit == most_tries }
  }

  claim if fails Error.gave_up(place, _) { has_limit(pupils, place - 1) }

  kept = kept_seats(pupils)
  var seats = List<Seat>(), last_dealt: Int? = none
  for at, pupil in pupils {
    invariant seats.size == at and is_last_dealt(last_dealt, pupils, seats)

    // Every rule holds of the seats so far. The prover can find most of these itself, but slowly.
    invariant pupils_stay_in_order(pupils, seats) and numbered_puzzles_are_kept(pupils, seats)
    invariant starts_at(first_seed, pupils, seats) and seeds_rise(pupils, seats)
    invariant none_is_dealt_below(first_seed, pupils, seats)
    invariant neighbors_cannot_copy(seats) and are_clear_of_kept(seats, kept)
    invariant seeds_are_within(most_tries, first_seed, pupils, seats)

    if kept[at] is some(seat) {
      seats.push(seat)
      continue
    }

    place = at + 1
    lowest = if last_dealt is some(seed) { seed_after(seed, place) } else { first_seed }
    limit: Tries? = if is_search_limited(pupils, at) { most_tries } else { none }
    seat = find_seat(pupil, place, lowest, answers_to_avoid(seats, kept), limit)
    proof being_apart_is_mutual()  // So the kept puzzles ahead are clear of this one too.
    last_dealt = seat.seed
    seats.push(seat)
  }

  seats
}

// Returns the answers of the next pupil's neighbors. Those are the ones who are already seated, and
// any ahead who keep a puzzle, since that can't give way.
fn answers_to_avoid(seats: [Seat], kept: [Seat?]) -> List<Answers> {
  require seats.size < kept.size

  // No neighbor is left out, on either side.
  claim every j, seat in seats {
    if seats.size - j <= neighbor_count { result.has(seat.puzzle.answers()) }
  }

  claim every i in seats.size + 1..kept.size {
    if i - seats.size <= neighbor_count and kept[i] is some(seat) {
      result.has(seat.puzzle.answers())
    }
  }

  at = seats.size
  before = seats.last_items(neighbor_count).map(seat => seat.puzzle.answers())
  ahead = kept[at + 1..].first_items(neighbor_count).filter_map(seat => seat?.puzzle.answers())
  before + ahead
}

// Returns true if the search for this pupil has a limit on its tries. Kept puzzles nearby may leave
// them none, and the search would then never end. A beginner needs no limit, since their few
// answers can all be checked beforehand.
fn is_search_limited(pupils: [Pupil], at: Int) -> Bool {
  claim if pupils[at].number is none { result == has_limit(pupils, at) }

  nearby = pupils[max(at - neighbor_count, 0)..min(at + neighbor_count + 1, pupils.size)]
  pupils[at].level != :beginner and nearby.any(other => other.number is not none)
}

// Seats the pupils who have a number, and leaves the other places empty.
fn kept_seats(pupils: [Pupil]) -> List<Seat?> {
  // A place is filled just when its pupil has a number, and then with that puzzle.
  claim if succeeds {
    result.size == pupils.size and every i, pupil in pupils {
      result[i]?.seed == pupil.number
        and if result[i] is some(seat) {
          seat.place == i + 1 and seat.name == pupil.name and seat.puzzle.level == pupil.level
        }
    }
  }

  // Neighbors who both keep a puzzle can't copy.
  claim if succeeds {
    every i in 0..result.size, j in 0..i {
      if i - j <= neighbor_count and result[j] is some(a) and result[i] is some(b) {
        cannot_copy(a.puzzle, b.puzzle)
      }
    }
  }

  claim succeeds or fails Error.kept_clash(_, _)

  var seats = List<Seat?>()
  for at, pupil in pupils {
    invariant seats.size == at
    invariant every i in 0..at, j in 0..i {
      if i - j <= neighbor_count and seats[j] is some(a) and seats[i] is some(b) {
        cannot_copy(a.puzzle, b.puzzle)
      }
    }

    seed = pupil.number else {
      seats.push(none)
      continue
    }

    (place, made) = (at + 1, puzzle.make(pupil.level, seed))
    for other in seats.last_items(neighbor_count) {
      if other is some(neighbor) and clash(neighbor.puzzle.answers(), made.answers()) {
        fail Error.kept_clash(earlier: neighbor.place, later: place)
      }
    }

    seats.push(Seat { place, name: pupil.name, seed, puzzle: made })
  }

  seats
}

// Takes the first seed, from `lowest` up, whose puzzle clashes with no neighbor's. It refuses a
// beginner at once if there's no such puzzle, and gives up if `limit` seeds have all clashed.
fn find_seat(pupil: Pupil, place: Int, lowest: Int, neighbors: [Answers], limit: Tries?) -> Seat {
  // It keeps to its limit, and only gives up if it has one.
  claim if limit is some(tries) { puzzle.make.calls.size <= tries }
  claim if succeeds and limit is some(tries) { result.seed < lowest + tries }
  claim if fails Error.gave_up(reported, _) { reported == place and limit is not none }

  // The seat is this pupil's, its seed is no lower than `lowest`, and no neighbor can copy from it.
  claim if succeeds {
    result.place == place and result.name == pupil.name and result.puzzle.level == pupil.level
  }

  claim if succeeds {
    if neighbors.is_empty() { result.seed == lowest } else { result.seed >= lowest }
  }

  claim if succeeds {
    every neighbor in neighbors {
      are_apart(neighbor.obvious, result.puzzle.obvious.squared_length())
        and are_apart(neighbor.winner, result.puzzle.winner.squared_length())
    }
  }

  if pupil.level == :beginner and not has_room_for_beginner(neighbors) {
    fail Error.no_puzzle_left(place)
  }

  var seed = lowest, tries = 0
  loop {
    invariant puzzle.make.calls.size == tries and seed == lowest + tries
    invariant if limit is some(most) { tries < most }

    made = puzzle.make(pupil.level, seed)
    if fits(made.answers(), neighbors) {
      return Seat { place, name: pupil.name, seed, puzzle: made }
    }

    tries += 1
    if tries == limit { fail Error.gave_up(place, tries) }
    seed = seed_after(seed, place)
  }
}

fn has_room_for_beginner(neighbors: [Answers]) -> Bool {
  beginner_answers.all.any(answers => fits(answers, neighbors))
}

fn fits(answers: Answers, neighbors: [Answers]) -> Bool {
  not neighbors.any(neighbor => clash(neighbor, answers))
}

fn seed_after(seed: Int, place: Int) -> Int {
  seed.checked_add(1) else fail Error.out_of_seeds(place)
}
