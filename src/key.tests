import ./line { stays_on_faces }
import ./puzzle { Level }
import ./samples { neighbors }
import ./unfolding { unfold }

test "a length is exact, with a decimal only if it isn't whole" {
  expect describe_length(unfold(neighbors(), [:front, :right])) == "√256 = 16 cm"
  expect describe_length(unfold(neighbors(), [:front, :lid, :right])) == "√200 ≈ 14.14 cm"
}

test "the key compares four different unfoldings, and skips no shorter route" {
  set_time_limit(120s)
  made = puzzle.make(each(Level.all), each(0..10))
  picked = entries(made)
  expect picked.size == 4
    and picked.all(entry => picked.count(other => other.line == entry.line) == 1)
  expect picked[0] == Entry { line: made.winner, verdict: :winner }
  expect picked.has(Entry { line: made.obvious, verdict: :obvious })
  expect picked.all(entry => stays_on_faces(entry.line) == (entry.verdict != :off_glass))

  for route in made.beaten.filter(route => not picked.any(entry => entry.line == route)) {
    expect picked.all(
      entry => entry.verdict != :beaten or entry.line.squared_length() <= route.squared_length()
    )
  }
}
