// Reads a class's names file, which has a line for each pupil, in seating order.
import ./puzzle { Level }

pub const most_pupils = 60
const longest_name = 40  // in code points

// `number` is the seed of a puzzle that the pupil keeps from an earlier lesson.
pub data Pupil { name: Text, level: Level, number: Int? = none }

table Problem   | message: LogLine {
  second_tab    | "there's a second tab"
  no_name       | "the name is missing"
  long_name     | "the name has more than 40 characters"
  control       | "the name has a control character"
  unknown_level | "the level has to be one of beginner, intermediate, expert"
}

pub type Error = bad_line(Int, Problem) | no_pupils | too_many_pupils

pub Error is Shown {
  fn text(self) -> LogLine {
    match self {
      :bad_line(number, problem) => "line {number}: {problem.message}"
      :no_pupils => "there are no pupils"
      :too_many_pupils => "there are more than {most_pupils} pupils"
    }
  }
}

// `usual_level` is for the pupils who have none of their own.
pub fn parse(text: Str, usual_level: Level) -> List<Pupil> {
  var pupils = List<Pupil>()

  // `lines()` would keep the carriage return of a last line that has no line feed.
  for index, ended in text.trim_prefix("\u{feff}").split('\n').list() {
    line = ended.trim_suffix("\r")
    if line.bytes.all(byte => byte is ' ' | '\t') { continue }
    pupil = parse_line(line, usual_level) catch problem { fail Error.bad_line(index + 1, problem) }
    pupils.push(pupil)
  }

  if pupils.is_empty() { fail Error.no_pupils }
  if pupils.size > most_pupils { fail Error.too_many_pupils }
  pupils
}

fn parse_line(line: Str, usual_level: Level) -> Pupil {
  cells = line.split('\t').map(cell => cell.trim_chars(" "))
  if cells.size > 2 { fail Problem.second_tab }

  name = cells[0]
  if name.is_empty() { fail Problem.no_name }
  if name.char_count() > longest_name { fail Problem.long_name }
  if name.char_list().any(letter => is_control(letter)) { fail Problem.control }

  if cells.size == 1 or cells[1].is_empty() { return Pupil { name, level: usual_level } }
  Pupil { name, level: Level.from_name(cells[1]) else fail Problem.unknown_level }
}

fn is_control(letter: Char) -> Bool { letter is '\u{0}'..='\u{1f}' | '\u{7f}'..='\u{9f}' }
