// Reads a class's names file, which has a line for each pupil, in seating order.
import ./puzzle { Level }

pub const most_pupils = 60
const longest_name = 40  // in code points

// `number` is the seed of a puzzle that the pupil keeps from an earlier lesson.
pub data Pupil { name: Text, level: Level, number: Int? = none }

pub data Roster {
  pupils: List<Pupil>,
  lines_missing_tabs: List<Int>,  // the numbers of the lines whose tabs seem to have become spaces
}

table Problem   | message: LogLine {
  third_tab     | "there's a third tab"
  no_name       | "the name is missing"
  long_name     | "the name has more than 40 characters"
  control       | "the name has a control character"
  unknown_level | "the level has to be one of beginner, intermediate, expert"
  bad_number    | "the puzzle number has to be a whole number from -9223372036854775808 to 9223372036854775807"
}

pub type Error = bad_line(Int, Problem) | no_pupils | too_many_pupils

pub Error is Shown {
  fn text(self) -> LogLine {
    match self {
      :bad_line(number, problem) => "line {number}: {problem.message}"
      :no_pupils => "there are no pupils"
      :too_many_pupils => "there are more than {most_pupils} pupils"
    }
  }
}

// `usual_level` is for the pupils who have none of their own.
pub fn parse(text: Str, usual_level: Level) -> Roster {
  var pupils = List<Pupil>(), lines_missing_tabs = List<Int>()

  // `lines()` would keep the carriage return of a last line that has no line feed.
  for index, ended in text.trim_prefix("\u{feff}").split('\n').list() {
    line = ended.trim_suffix("\r")
    if line.bytes.all(byte => byte is ' ' | '\t') { continue }
    pupil = parse_line(line, usual_level) catch problem { fail Error.bad_line(index + 1, problem) }
    if ends_like_columns(pupil.name) { lines_missing_tabs.push(index + 1) }
    pupils.push(pupil)
  }

  if pupils.is_empty() { fail Error.no_pupils }
  if pupils.size > most_pupils { fail Error.too_many_pupils }
  Roster { pupils, lines_missing_tabs }
}

fn parse_line(line: Str, usual_level: Level) -> Pupil {
  cells = line.split('\t').map(cell => cell.trim_chars(" "))
  if cells.size > 3 { fail Problem.third_tab }

  name = cells[0]
  if name.is_empty() { fail Problem.no_name }
  if name.char_count() > longest_name { fail Problem.long_name }
  if name.char_list().any(letter => is_control(letter)) { fail Problem.control }

  var pupil = Pupil { name, level: usual_level }
  if cells.get(1) is some(cell) and not cell.is_empty() {
    pupil.level = Level.from_name(cell) else fail Problem.unknown_level
  }

  if cells.get(2) is some(cell) and not cell.is_empty() { pupil.number = parse_number(cell) }
  pupil
}

fn parse_number(cell: Str) -> Int {
  if cell.starts_with("+") { fail Problem.bad_number }  // `to_int` would accept it.
  cell.to_int() else fail Problem.bad_number
}

// Returns true if the name ends in a space and a level, perhaps followed by spaces and a number.
fn ends_like_columns(name: Str) -> Bool {
  var words = name.split(' ').filter(word => not word.is_empty())
  if words.last() is some(word) and looks_like_number(word) { _ = words.pop() }
  words.size >= 2 and Level.from_name(words[words.size - 1]) is not none
}

// Unlike a puzzle's number, it may be of any size.
fn looks_like_number(word: Str) -> Bool {
  digits = word.trim_prefix("-")
  not digits.is_empty() and digits.bytes.all(byte => byte.is_digit())
}

fn is_control(letter: Char) -> Bool { letter is '\u{0}'..='\u{1f}' | '\u{7f}'..='\u{9f}' }
