// The rules that `deal` is proved to keep. They spell out their own numbers, so that a slip in the
// code can't change them too. `seats` runs from the first place, and is either the whole class or
// the part that's been dealt so far.
part of seating

// Each seat has its place's pupil, and a puzzle at their level.
spec fn pupils_stay_in_order(pupils: [Pupil], seats: [Seat]) -> Bool {
  every i, seat in seats {
    seat.place == i + 1 and seat.name == pupils[i].name and seat.puzzle.level == pupils[i].level
  }
}

// A pupil with a number is never handed any other puzzle.
spec fn numbered_puzzles_are_kept(pupils: [Pupil], seats: [Seat]) -> Bool {
  every i, seat in seats {
    if pupils[i].number is some(number) {
      seat.seed == number and seat.puzzle == puzzle.make(pupils[i].level, number)
    }
  }
}

// If nobody has a number, the first pupil gets the first seed.
spec fn starts_at(first_seed: Int, pupils: [Pupil], seats: [Seat]) -> Bool {
  if seats.size > 0 and pupils.all(pupil => pupil.number is none) { seats[0].seed == first_seed }
}

spec fn none_is_dealt_below(first_seed: Int, pupils: [Pupil], seats: [Seat]) -> Bool {
  every i, seat in seats {
    if pupils[i].number is none { seat.seed >= first_seed }
  }
}

// The seeds that are dealt rise from place to place.
spec fn seeds_rise(pupils: [Pupil], seats: [Seat]) -> Bool {
  every i in 0..seats.size, j in 0..i {
    if pupils[j].number is none and pupils[i].number is none { seats[j].seed < seats[i].seed }
  }
}

spec fn neighbors_cannot_copy(seats: [Seat]) -> Bool {
  every i in 0..seats.size, j in 0..i {
    if i - j <= 6 { cannot_copy(seats[j].puzzle, seats[i].puzzle) }
  }
}

// Returns true if the answers to question 1 are at least 1 cm apart, and so are those to
// question 2.
spec fn cannot_copy(a: Puzzle, b: Puzzle) -> Bool {
  are_apart(a.obvious.squared_length(), b.obvious.squared_length())
    and are_apart(a.winner.squared_length(), b.winner.squared_length())
}

spec fn are_apart(a: Int, b: Int) -> Bool {
  opaque
  is_a_centimeter_less(a, b) or is_a_centimeter_less(b, a)
}

proof fn being_apart_is_mutual() {
  claim every a: Int, b: Int { are_apart(a, b) == are_apart(b, a) }
}

// Returns true if this is an intermediate or an expert who has to be dealt a puzzle, and has a kept
// one within six places.
spec fn has_limit(pupils: [Pupil], at: Int) -> Bool {
  0 <= at < pupils.size
    and pupils[at].number is none
    and pupils[at].level != :beginner
    and any j in 0..pupils.size { at - 6 <= j <= at + 6 and pupils[j].number is not none }
}

// A search with a limit never gets past it, whether it starts at the first seed or above a dealt
// one.
spec fn seeds_are_within(most_tries: Int, first_seed: Int, pupils: [Pupil], seats: [Seat]) -> Bool {
  every i in 0..seats.size {
    if has_limit(pupils, i) {
      seats[i].seed < first_seed + most_tries or any j in 0..i {
        pupils[j].number is none and seats[i].seed <= seats[j].seed + most_tries
      }
    }
  }
}

// The two below aren't rules of a class. They're what `deal` has to know midway.

// `last` is the highest seed that's been dealt, or none if there's been none.
spec fn is_last_dealt(last: Int?, pupils: [Pupil], seats: [Seat]) -> Bool {
  seed = last else return every j in 0..seats.size { pupils[j].number is not none }
  (any j, seat in seats { pupils[j].number is none and seat.seed == seed })
    and (every j, seat in seats { pupils[j].number is not none or seat.seed <= seed })
}

// Whoever is seated is already clear of the kept puzzles to come.
spec fn are_clear_of_kept(seats: [Seat], kept: [Seat?]) -> Bool {
  every j in 0..seats.size, i in seats.size..kept.size {
    if i - j <= 6 and kept[i] is some(seat) { cannot_copy(seats[j].puzzle, seat.puzzle) }
  }
}
