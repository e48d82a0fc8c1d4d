// Runs `class` to see which lines get a warning that they've lost their tabs.
import server/scenarios { CommandResult }
import ./main { expect_refusal, listing, run_class, with_tool }
import ./puzzle { Level }

fn warnings(line_numbers: [Int]) -> Text {
  reason = "the level is read as part of the name, since columns need tabs between them"
  line_numbers.map(number => "gecko: warning: line {number}: {reason}\n").join("")
}

test "a line whose tabs have become spaces gets a warning, and is still one name" with scenarios {
  with_tool(() => {
    expect run_class("Ada\nBen\nCleo    intermediate    3\n", "--seed 100") == CommandResult {
      ..listing([
        "1\tAda\tbeginner\t100\t√442 ≈ 21.02 cm\t√400 = 20 cm\tback → lid → left",
        "2\tBen\tbeginner\t101\t√1682 ≈ 41.01 cm\t√1156 = 34 cm\tback → lid → right",
        "3\tCleo    intermediate    3\tbeginner\t102\t√257 ≈ 16.03 cm\t√225 = 15 cm\tleft → lid → back",
      ]),
      stderr: warnings([3]),
    }
  })
}

test "a warning counts blank lines, and needs no number after the level" with scenarios {
  with_tool(() => {
    expect run_class("Ada\tbeginner\t7\r\n\r\nBen\r\n  Dev expert \r\n", "--seed 100")
      == CommandResult {
        ..listing([
          "1\tAda\tbeginner\t7\t√1010 ≈ 31.78 cm\t√900 = 30 cm\tfront → lid → left",
          "2\tBen\tbeginner\t100\t√442 ≈ 21.02 cm\t√400 = 20 cm\tback → lid → left",
          "3\tDev expert\tbeginner\t101\t√1682 ≈ 41.01 cm\t√1156 = 34 cm\tback → lid → right",
        ]),
        stderr: warnings([4]),
      }
  })
}

test "each such line gets one warning, in order, even if it has a tab too" with scenarios {
  with_tool(() => {
    expect run_class("Kim beginner 7\nLee\nSam expert  -03\t\n", "--level intermediate --seed 55")
      == CommandResult {
        ..listing([
          "1\tKim beginner 7\tintermediate\t55\t√2960 ≈ 54.41 cm\t√2690 ≈ 51.87 cm\tright → back → lid → left",
          "2\tLee\tintermediate\t57\t√3856 ≈ 62.10 cm\t√3362 ≈ 57.98 cm\tfront → floor → left → back",
          "3\tSam expert  -03\tintermediate\t59\t√2353 ≈ 48.51 cm\t√2245 ≈ 47.38 cm\tleft → back → lid → front",
        ]),
        stderr: warnings([1, 3]),
      }
  })
}

test "names that only come close get no warning" with scenarios {
  names = "Pupil 1\nexpert\nAnn Expert\nIvo inexpert 3\nJo beginner 2b\nCleo        3\n"
  with_tool(() => {
    expect run_class(names, "--seed 1") == listing([
      "1\tPupil 1\tbeginner\t1\t√745 ≈ 27.29 cm\t√625 = 25 cm\tright → lid → back",
      "2\texpert\tbeginner\t2\t√530 ≈ 23.02 cm\t√400 = 20 cm\tleft → lid → back",
      "3\tAnn Expert\tbeginner\t3\t√1557 ≈ 39.46 cm\t√1225 = 35 cm\tright → lid → front",
      "4\tIvo inexpert 3\tbeginner\t4\t√964 ≈ 31.05 cm\t√900 = 30 cm\tback → floor → right",
      "5\tJo beginner 2b\tbeginner\t8\t√1033 ≈ 32.14 cm\t√841 = 29 cm\tback → lid → left",
      "6\tCleo        3\tbeginner\t9\t√1972 ≈ 44.41 cm\t√1600 = 40 cm\tback → lid → right",
    ])
  })
}

test "a file with a bad line gets its error, and no warning" with scenarios {
  names = "Ada expert 2\n\nBe\u{7}n\nCleo\thard\n"
  with_tool(() => expect_refusal(names, "line 3: the name has a control character"))
}

// A pupil's columns, and how many spaces an editor makes of each tab between them.
data Paste { level: Level, number: i32?, spaces: u8, has_trailing_gap: Bool }

test "no pupil's level or puzzle is lost to spaces without a warning for their line" (
  lines: [Paste?; 5],
) with scenarios {
  set_time_limit(120s)
  var names = "", pasted = List<Int>()
  for at, line in lines {
    names.add(["Ada", "Zoë Lowe", "Pupil 3", "expert", "Ng, Kim"][at])
    if line is some(paste) {
      gap = " ".repeat(1 + paste.spaces % 4)
      names.add("{gap}{paste.level.name}")
      if paste.number is some(number) { names.add("{gap}{number}") }
      if paste.has_trailing_gap { names.add("{gap}\r") }
      pasted.push(at + 1)
    }

    names.add("\n")
  }

  with_tool(() => {
    ran = run_class(names)
    expect ran.exit_code == 0 and ran.stderr == warnings(pasted)
  })
}
