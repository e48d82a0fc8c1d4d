import ./puzzle { Level }

// Returns a pupil at this level for each number. Those with none keep no puzzle.
fn class_of(level: Level, numbers: [Int?]) -> List<Pupil> {
  numbers.map(number => Pupil { name: "Sam", level, number })
}

fn seeds(pupils: [Pupil], first_seed: Int, most_tries: Int = 500) -> List<Int> {
  deal(pupils, first_seed, most_tries).map(seat => seat.seed)
}

// ---- Particular classes

// Beginner 27 has the same answers as beginner 2, which is seven places before it.
test "a seed is skipped if it clashes with one of the six pupils before, and no others" {
  expect seeds(class_of(:beginner, List<Int?>.filled(9, none)), 1) == [1, 2, 3, 4, 8, 9, 20, 24, 27]
}

test "a class may use the largest seed, but none above it" {
  last = Int.max_value()
  expect seeds(class_of(:beginner, [none]), last) == [last]
  expect seeds(class_of(:beginner, [none, none]), last) fails :out_of_seeds(place: 2)

  mixed = class_of(:beginner, [none]) + class_of(:intermediate, [none])
  expect seeds(mixed, last - 1) == [last - 1, last]

  // Ten seeds aren't enough for ten beginners, since some clash.
  expect seeds(class_of(:beginner, List<Int?>.filled(10, none)), last - 9) fails :out_of_seeds(_)
}

test "a pupil with a number keeps that puzzle, and uses up no seed" {
  expect seeds(class_of(:beginner, [20, none, 9, none]), 1) == [20, 1, 9, 2]

  last = Int.max_value()
  expect seeds(class_of(:beginner, [1, none, 2]), last) == [1, last, 2]
  expect seeds(class_of(:beginner, [none, 2, none]), last) fails :out_of_seeds(place: 3)
}

test "a seed is skipped if it clashes with a puzzle kept up to six places before or after" {
  expect seeds(class_of(:beginner, [1, none]), 1) == [1, 2]
  expect seeds(class_of(:beginner, [none, 1]), 1) == [2, 1]
  expect seeds(class_of(:beginner, [none, 3, 4, 8, 9, 20, 1]), 1) == [2, 3, 4, 8, 9, 20, 1]
  expect seeds(class_of(:beginner, [1, 3, 4, 8, 9, 20, none]), 1) == [1, 3, 4, 8, 9, 20, 2]
  expect seeds(class_of(:beginner, [none, 2, 3, 4, 8, 9, 20, 1]), 1) == [1, 2, 3, 4, 8, 9, 20, 1]
  expect seeds(class_of(:beginner, [1, 2, 3, 4, 8, 9, 20, none]), 1) == [1, 2, 3, 4, 8, 9, 20, 1]
}

test "two kept puzzles that clash are refused, unless they're over six places apart" {
  expect seeds(class_of(:beginner, [7, 7]), 1) fails :kept_clash(earlier: 1, later: 2)

  between = List<Int?>.filled(5, none)
  expect seeds(class_of(:beginner, [2] + between + [27]), 1) fails :kept_clash(earlier: 1, later: 7)

  expect seeds(class_of(:beginner, [2] + between + [none, 27]), 1) == [2, 1, 3, 4, 8, 9, 20, 27]
}

// Intermediate 56 clashes with 55, and 57 doesn't.
test "the limit counts the seed where a search starts, and the last one may still be dealt" {
  expect seeds(class_of(:intermediate, [55, none]), 55, 3) == [55, 57]
  expect seeds(class_of(:intermediate, [55, none]), 55, 2) fails :gave_up(place: 2, tries: 2)
  expect seeds(class_of(:intermediate, [none, 55]), 55, 2) fails :gave_up(place: 1, tries: 2)

  last = Int.max_value()
  expect seeds(class_of(:intermediate, [last, none]), last, 1) fails :gave_up(place: 2, tries: 1)
  expect seeds(class_of(:intermediate, [last, none]), last, 2) fails :out_of_seeds(place: 2)
}

// Only slow/long_search.sh gets this message from the program itself.
test "a search that gives up says what to try next" {
  expect "{Error.gave_up(place: 7, tries: 500)}"
    == "none of 500 puzzles suits the pupil in place 7, so try another --seed, or drop a neighbor's number"
}

test "a beginner's search has no limit, and nor has one with no kept puzzle near" {
  expect seeds(class_of(:beginner, [1, none]), 1, 1) == [1, 2]
  expect seeds(class_of(:intermediate, [none, none]), 55, 1) == [55, 57]
}

// ---- The model, which shares no logic with the code

// Floats are good enough here. The roots of small numbers are exact if they're whole, and otherwise
// no two are within a millionth of being 1 apart.
fn look_close(a: Int, b: Int) -> Bool { (F64(a).sqrt() - F64(b).sqrt()).abs() < 1.0 }

fn look_alike(a: Puzzle, b: Puzzle) -> Bool {
  look_close(a.obvious.squared_length(), b.obvious.squared_length())
    or look_close(a.winner.squared_length(), b.winner.squared_length())
}

fn fits_in(placed: Map<Int, Puzzle>, at: Int, made: Puzzle) -> Bool {
  placed.all((other_at, other) => (other_at - at).abs() > 6 or not look_alike(other, made))
}

// Deals in the plainest way: the kept puzzles go down first, and then each gap is filled to suit
// all that's near it. Returns none if two kept puzzles clash.
fn model_class(pupils: [Pupil], first_seed: Int, most_tries: Int) -> List<Int>? {
  var found = pupils.map(pupil => pupil.number else 0), placed = Map<Int, Puzzle>()
  for at, pupil in pupils {
    number = pupil.number else continue
    made = puzzle.make(pupil.level, number)
    if not fits_in(placed, at, made) { return none }
    placed[at] = made
  }

  var seed = first_seed
  for at, pupil in pupils {
    is_near_kept = placed.any(
      (other_at, _) => (other_at - at).abs() <= 6 and pupils[other_at].number is not none
    )
    start = seed
    while not placed.has(at) {
      if is_near_kept and pupil.level != :beginner and seed == start + most_tries {
        fail Error.gave_up(place: at + 1, tries: most_tries)
      }

      made = puzzle.make(pupil.level, seed)
      if fits_in(placed, at, made) {
        placed[at] = made
        found[at] = seed
      }

      seed += 1
    }
  }

  found
}

test "answers are close only if they're less than a whole centimeter apart" {
  expect not are_close(29 * 29, 30 * 30) and are_close(29 * 29 + 1, 30 * 30)

  // Every pair of answers up to 100 cm, as far as 2 cm apart.
  for a in 1..=10_000 {
    for b in a..=a + 404 {
      expect are_close(a, b) == look_close(a, b) and are_close(b, a) == look_close(a, b)
    }
  }
}

test "a class of beginners and intermediates gets the model's seeds" (
  first: i32,
  is_new: [Bool; 10],
) {
  set_time_limit(120s)
  pupils = is_new.flat_map(new => class_of(if new { :beginner } else { :intermediate }, [none]))
  expect seeds(pupils, first) == model_class(pupils, first, 500)
}

test "experts get the model's seeds too" {
  set_time_limit(120s)
  levels: List<Level> = [:expert, :intermediate, :expert, :expert, :beginner, :intermediate]
  pupils = levels.flat_map(level => class_of(level, [none]))
  expect seeds(pupils, -3) == model_class(pupils, -3, 500)
}

// The numbers are close to the first seed, so that the search often meets a kept puzzle.
test "a class where some keep their puzzles gets the model's seeds, or its refusal" (
  first: i32,
  lines: [(Bool, u8); 10],
  small: u8,
) {
  set_time_limit(120s)
  pupils = lines.map(((is_new, draw)) => Pupil {
    name: "Sam",
    level: if is_new { :beginner } else { :intermediate },
    number: if draw % 3 == 1 { Int(first) + draw % 20 } else { none },
  })

  // Only a small limit is ever reached here.
  for most_tries in [500, 1 + Int(small) % 4] {
    modeled = model_class(pupils, first, most_tries) catch expected {
      expect deal(pupils, first, most_tries) fails refusal and refusal == expected
      continue
    }

    if modeled is some(expected) {
      expect seeds(pupils, first, most_tries) == expected
    } else {
      expect deal(pupils, first, most_tries) fails :kept_clash(_, _)
    }
  }
}
