import unicode

fn names(text: Str) -> List<Text> { parse(text, :beginner).map(pupil => pupil.name) }

test "a pupil has their own level, or else the usual one" {
  expect parse("Ada\texpert\nBen\nCleo\t\nDev\t  \nEli\t beginner \n", :intermediate) == [
    Pupil { name: "Ada", level: :expert },
    Pupil { name: "Ben", level: :intermediate },
    Pupil { name: "Cleo", level: :intermediate },
    Pupil { name: "Dev", level: :intermediate },
    Pupil { name: "Eli", level: :beginner },
  ]
}

test "what a spreadsheet adds is ignored, and the rest of a name is kept" {
  expect names("\u{feff}Ada\r\n\r\n \t\t \r\n  Ben  Lee \r\nAda\r") == ["Ada", "Ben  Lee", "Ada"]
  expect names("\u{feff}\nAda\n\u{feff}Ben\u{a0}") == ["Ada", "\u{feff}Ben\u{a0}"]
}

test "a name has at most 40 code points, however many bytes they take" {
  longest = each("a", "é", "\u{301}", "🦎").repeat(40)
  expect names(" {longest} \t") == [longest]
  expect names("{longest}a") fails Error.bad_line(1, :long_name)
}

test "the first bad line is reported, and blank lines count toward its number" {
  (line, problem) = each(
    ("Ben\texpert\t", Problem.second_tab),
    ("Ben\t\t", Problem.second_tab),
    (" \texpert", Problem.no_name),
    ("Ben\thard", Problem.unknown_level),
    ("Ben\tExpert", Problem.unknown_level),
    ("Ben\r\r", Problem.control),
    ("Ben\r\texpert", Problem.control),
    ("\u{c}", Problem.control),
  )
  expect names("Ada\n\n \t\r\n{line}\nCleo\thard") fails Error.bad_line(4, problem)
}

test "a name may have any character but Unicode's controls" {
  for code in 0..0x300 {
    letter = Char.of(u32(code)) else panic("these are all characters")
    if letter is '\t' | '\n' { continue }
    if unicode.category(letter).label == "Cc" {
      expect names("A{letter}a") fails Error.bad_line(1, :control)
    } else {
      expect names("A{letter}a") == ["A{letter}a"]
    }
  }
}

test "a class has 1 to 60 pupils" {
  expect names(each("", "\u{feff}", "\n \t\r\n")) fails Error.no_pupils
  expect names("Ada").size == 1
  expect names("Ada\n\n".repeat(60)).size == 60
  expect names("Ada\n".repeat(61)) fails Error.too_many_pupils
}
