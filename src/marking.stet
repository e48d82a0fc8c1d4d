// The marking list, which has each pupil's answers as the key writes them.
import ./key { describe_faces, describe_length }
import ./seating { Seat }

pub const headings: List<Text> = [
  "Place", "Name", "Level", "Puzzle", "Question 1", "Question 2", "Route",
]

pub fn cells(seat: Seat) -> List<Text> {
  [
    "{seat.place}",
    seat.name,
    seat.puzzle.level.name,
    "{seat.seed}",
    describe_length(seat.puzzle.obvious),
    describe_length(seat.puzzle.winner),
    describe_faces(seat.puzzle.winner),
  ]
}

pub fn with_tabs(seats: [Seat]) -> Text {
  var list = headings.join("\t") + "\n"
  for seat in seats { list.add(cells(seat).join("\t") + "\n") }
  list
}
