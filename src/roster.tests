import unicode

fn names(text: Str) -> List<Text> { parse(text, :beginner).pupils.map(pupil => pupil.name) }

test "a pupil has their own level, or else the usual one" {
  expect parse("Ada\texpert\nBen\nCleo\t\nDev\t  \nEli\t beginner \n", :intermediate).pupils == [
    Pupil { name: "Ada", level: :expert },
    Pupil { name: "Ben", level: :intermediate },
    Pupil { name: "Cleo", level: :intermediate },
    Pupil { name: "Dev", level: :intermediate },
    Pupil { name: "Eli", level: :beginner },
  ]
}

test "a third column has the number of a puzzle to keep, unless it's empty" {
  expect parse("Ada\texpert\t7\nBen\t\t -057 \r\nCleo\texpert\t\nDev\t\t \n", :intermediate).pupils
    == [
      Pupil { name: "Ada", level: :expert, number: 7 },
      Pupil { name: "Ben", level: :intermediate, number: -57 },
      Pupil { name: "Cleo", level: :expert },
      Pupil { name: "Dev", level: :intermediate },
    ]
}

fn number_in(cell: Str) -> Int? { parse("Ada\t\t{cell}\n", :beginner).pupils[0].number }

test "any number that a marking list prints is read back" (number: Int) {
  expect number_in("{number}") == number
}

test "a number may be any seed, after any count of zeros" {
  zeros = "0".repeat(each(0, 1, 50))
  expect number_in("{zeros}0") == 0 and number_in("-{zeros}0") == 0
  expect number_in("{zeros}9223372036854775807") == Int.max_value()
  expect number_in("-{zeros}9223372036854775808") == Int.min_value()
}

test "anything else in the third column is bad" {
  cell = each(
    "+7",
    "-",
    "--7",
    "-+7",
    "- 7",
    "7-",
    "−7",
    "2.0",
    "1e3",
    "0x10",
    "1_000",
    "1,000",
    "1 000",
    "٧",
    "seven",
    "7\u{a0}",
    "7\r\r",
    "9223372036854775808",
    "-9223372036854775809",
    "18446744073709551617",
  )
  expect number_in(cell) fails Error.bad_line(1, :bad_number)
}

test "a line of only tabs is blank, however many it has" {
  expect names("Ada\n\t\t\t\n \t\t\t\t \r\nBen") == ["Ada", "Ben"]
}

test "what a spreadsheet adds is ignored, and the rest of a name is kept" {
  expect names("\u{feff}Ada\r\n\r\n \t\t \r\n  Ben  Lee \r\nAda\r") == ["Ada", "Ben  Lee", "Ada"]
  expect names("\u{feff}\nAda\n\u{feff}Ben\u{a0}") == ["Ada", "\u{feff}Ben\u{a0}"]
}

test "a name has at most 40 code points, however many bytes they take" {
  longest = each("a", "é", "\u{301}", "🦎").repeat(40)
  expect names(" {longest} \t") == [longest]
  expect names("{longest}a") fails Error.bad_line(1, :long_name)
}

test "the first bad line is reported, and blank lines count toward its number" {
  (line, problem) = each(
    ("Ben\texpert\t7\t", Problem.third_tab),
    ("Ben\t\t\t", Problem.third_tab),
    ("\t\t7", Problem.no_name),
    ("Ben\t7", Problem.unknown_level),
    ("Ben\thard\t7", Problem.unknown_level),
    (" \texpert", Problem.no_name),
    ("Ben\thard", Problem.unknown_level),
    ("Ben\tExpert", Problem.unknown_level),
    ("Ben\r\r", Problem.control),
    ("Ben\r\texpert", Problem.control),
    ("\u{c}", Problem.control),
  )
  expect names("Ada\n\n \t\r\n{line}\nCleo\thard") fails Error.bad_line(4, problem)
}

test "a name may have any character but Unicode's controls" {
  for code in 0..0x300 {
    letter = Char.of(u32(code)) else panic("these are all characters")
    if letter is '\t' | '\n' { continue }
    if unicode.category(letter).label == "Cc" {
      expect names("A{letter}a") fails Error.bad_line(1, :control)
    } else {
      expect names("A{letter}a") == ["A{letter}a"]
    }
  }
}

test "a class has 1 to 60 pupils" {
  expect names(each("", "\u{feff}", "\n \t\r\n")) fails Error.no_pupils
  expect names("Ada").size == 1
  expect names("Ada\n\n".repeat(60)).size == 60
  expect names("Ada\n".repeat(61)) fails Error.too_many_pupils
}

test "a line is missing its tabs just when its name ends in a space, a level and perhaps a number" {
  (start, start_counts) = each(
    ("A ", true),
    ("A  B    ", true),
    ("expert ", true),
    ("7 ", true),
    ("", false),
    ("  ", false),
    ("A in", false),
    ("A\u{a0}", false),
  )
  (level, level_counts) = each(
    ("beginner", true),
    ("intermediate", true),
    ("expert", true),
    ("Expert", false),
    ("exper", false),
  )
  (end, end_counts) = each(
    ("", true),
    ("  ", true),
    (" 3", true),
    ("   -03 ", true),
    (" 9223372036854775808", true),
    ("3", false),
    (" -", false),
    (" --3", false),
    (" +3", false),
    (" - 3", false),
    (" 3 4", false),
    (" 2b", false),
    (" 2.0", false),
    (" ٧", false),
    ("\u{a0}3", false),
  )
  columns = each("", "\texpert\t7")
  found = parse("Ada\n{start}{level}{end}{columns}", :beginner).lines_missing_tabs
  expect found == if start_counts and level_counts and end_counts { [2] } else { [] }
}
