import ./puzzle { Level }

fn pupils_at(levels: [Level]) -> List<Pupil> { levels.map(level => Pupil { name: "Sam", level }) }

fn seeds(levels: [Level], first_seed: Int) -> List<Int> {
  deal(pupils_at(levels), first_seed).map(seat => seat.seed)
}

// Floats are good enough here. The roots of small numbers are exact if they're whole, and otherwise
// no two are within a millionth of being 1 apart.
fn look_close(a: Int, b: Int) -> Bool { (F64(a).sqrt() - F64(b).sqrt()).abs() < 1.0 }

// The ticket's rule, written plainly.
fn model_seeds(levels: [Level], first_seed: Int) -> List<Int> {
  var found = List<Int>(), answers = List<(Int, Int)>(), seed = first_seed
  while found.size < levels.size {
    made = puzzle.make(levels[found.size], seed)
    (first, second) = (made.obvious.squared_length(), made.winner.squared_length())
    if answers.last_items(6)
        .all(((a, b)) => not look_close(a, first) and not look_close(b, second)) {
      found.push(seed)
      answers.push((first, second))
    }

    seed += 1
  }

  found
}

test "answers are close only if they're less than a whole centimeter apart" {
  expect not are_close(29 * 29, 30 * 30) and are_close(29 * 29 + 1, 30 * 30)

  // Every pair of answers up to 100 cm, as far as 2 cm apart.
  for a in 1..=10_000 {
    for b in a..=a + 404 {
      expect are_close(a, b) == look_close(a, b) and are_close(b, a) == look_close(a, b)
    }
  }
}

// Beginner 27 has the same answers as beginner 2, which is seven places before it.
test "a seed is skipped if it clashes with one of the six pupils before, and no others" {
  expect seeds(List.filled(9, Level.beginner), 1) == [1, 2, 3, 4, 8, 9, 20, 24, 27]
}

test "a class of beginners and intermediates gets the model's seeds" (
  first: i32,
  is_new: [Bool; 10],
) {
  set_time_limit(120s)
  levels = is_new.map(new => if new { Level.beginner } else { :intermediate })
  expect seeds(levels, first) == model_seeds(levels, first)
}

test "experts get the model's seeds too" {
  set_time_limit(120s)
  levels: List<Level> = [:expert, :intermediate, :expert, :expert, :beginner, :intermediate]
  expect seeds(levels, -3) == model_seeds(levels, -3)
}

test "a class may use the largest seed, but none above it" {
  last = Int.max_value()
  expect seeds([:beginner], last) == [last]
  expect seeds([:beginner, :beginner], last) fails OutOfSeeds { place: 2 }
  expect seeds([:beginner, :intermediate], last - 1) == [last - 1, last]

  // Ten seeds aren't enough for ten beginners, since some clash.
  expect seeds(List.filled(10, Level.beginner), last - 9) fails OutOfSeeds { .. }
}
