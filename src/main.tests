// These tests run the real main on a simulated machine.
import server/scenarios { CommandResult, read_file, run_command, write_file }
import ./model
import ./reader { numbers }

pub fn with_tool(scene: fn()) { scenarios.run(main, autostart: false, scene) }

// This is for a test that starts the run itself, and has written names.txt.
pub fn class_command(options: Str) -> Text { "class --names names.txt {options}" }

pub fn run_class(names: Str, options: Str = "") -> CommandResult {
  write_file("names.txt", names)
  run_command(class_command(options))
}

// Returns the result of a run that prints a marking list with these lines.
pub fn listing(lines: [Text]) -> CommandResult {
  heading = "Place\tName\tLevel\tPuzzle\tQuestion 1\tQuestion 2\tRoute"
  CommandResult { stdout: "{heading}\n{lines.join("\n")}\n" }
}

// A class's two files. One that's missing is none.
pub data Pages { sheets: Text?, keys: Text? }

pub const no_pages = Pages { sheets: none, keys: none }

pub fn pages_in(folder: Str) -> Pages {
  Pages { sheets: read_file("{folder}/sheets.html"), keys: read_file("{folder}/keys.html") }
}

// These names have all that a spreadsheet may add.
pub const pasted_names = "\u{feff}Zoë O'Neil\texpert\r\n\r\n  Tom & <Jo> \t\r\n \t \r\nMaria-Magdalena Wojciechowska-Núñez Lowe\t beginner \r\nNg, Kim\r\n"

test "a page is printed, or else saved" with scenarios {
  with_tool(() => {
    printed = run_command("sheet --level intermediate --seed 5")
    expect printed.exit_code == 0 and printed.stdout.starts_with("<svg ")
    expect printed.stdout.contains(">Intermediate puzzle 5<")
    expect run_command("sheet -l intermediate -s 5 -o page.svg") == CommandResult {}
    expect read_file("page.svg") == printed.stdout
  })
}

test "a saved page replaces a longer file that's already there" with scenarios {
  with_tool(() => {
    write_file("page.svg", "old ".repeat(50_000))
    expect run_command("key -o page.svg") == CommandResult {}
    expect read_file("page.svg") == run_command("key").stdout
  })
}

test "the first beginner's puzzle is the default" with scenarios {
  with_tool(() => {
    expect run_command("sheet") == run_command("sheet --level beginner --seed 1")
  })
}

test "a wrong command line exits with 2, and prints no page" with scenarios {
  arguments =
    each("", "poster", "sheet --level easy", "sheet --seed 1.5", "sheet -s 9223372036854775808")
  with_tool(() => {
    ran = run_command(arguments)
    expect ran.exit_code == 2 and ran.stdout == "" and ran.stderr != ""
  })
}

test "a page that can't be saved exits with 1" with scenarios {
  with_tool(() => {
    expect run_command("sheet -o missing/page.svg") == CommandResult {
      exit_code: 1,
      stderr: "gecko: \"missing/page.svg\": no such file or folder\n",
    }
  })
}

// Returns the number under the root sign in one of the key's answers.
fn answer_to(key: reader.Page, heading: Str) -> Int {
  numbers(key.lines_under(key.label(heading))[0])[0]
}

test "the key answers both of the sheet's questions, in the tank that it describes" with scenarios {
  set_time_limit(120s)
  (level, seed) = (each(Level.all), each(1..=8))
  with_tool(() => {
    sheet = reader.Page(run_command("sheet -l {level} -s {seed}").stdout)
    key = reader.Page(run_command("key -l {level} -s {seed}").stdout)
    expect key.label("{level.title} puzzle") == sheet.label("{level.title} puzzle {seed}")

    // Question 1 asks for the fewest faces that any walk can cross.
    scene = sheet.scene()
    [_, face_count] = numbers(sheet.label("1.").words) else panic("question 1 has one count")
    first = answer_to(key, "The obvious walk (question 1)")
    expect model.shortest_squared_crossing(scene, face_count) == first
    expect model.shortest_squared_crossing(scene, face_count - 1) is none

    second = answer_to(key, "The shortest walk (question 2)")
    expect second == model.shortest_squared(scene) and second < first
    expect sheet.label("2.").words.ends_with("It's a whole number.") == (level == :beginner)
    if level == :beginner {
      answer = key.lines_under(key.label("The shortest walk"))[0]
      expect answer == "√{second} = {second.isqrt()} cm" and second.isqrt().pow(2) == second
    }
  })
}

test "a class's marking list is printed, from the first beginner's puzzle on" with scenarios {
  with_tool(() => {
    expect run_class("Ada\nBen\nCleo\nDev\nEli\nFay\nGus\nHana\nIvo\n") == listing([
      "1\tAda\tbeginner\t1\t√745 ≈ 27.29 cm\t√625 = 25 cm\tright → lid → back",
      "2\tBen\tbeginner\t2\t√530 ≈ 23.02 cm\t√400 = 20 cm\tleft → lid → back",
      "3\tCleo\tbeginner\t3\t√1557 ≈ 39.46 cm\t√1225 = 35 cm\tright → lid → front",
      "4\tDev\tbeginner\t4\t√964 ≈ 31.05 cm\t√900 = 30 cm\tback → floor → right",
      "5\tEli\tbeginner\t8\t√1033 ≈ 32.14 cm\t√841 = 29 cm\tback → lid → left",
      "6\tFay\tbeginner\t9\t√1972 ≈ 44.41 cm\t√1600 = 40 cm\tback → lid → right",
      "7\tGus\tbeginner\t20\t√361 = 19 cm\t√289 = 17 cm\tleft → lid → front",
      "8\tHana\tbeginner\t24\t√738 ≈ 27.17 cm\t√676 = 26 cm\tback → lid → left",
      "9\tIvo\tbeginner\t27\t√530 ≈ 23.02 cm\t√400 = 20 cm\tfront → lid → right",
    ])
  })
}

test "a class takes a level and a first seed, and two pupils may share a name" with scenarios {
  with_tool(() => {
    expect run_class("Sam\nSam\nLee", "--level intermediate --seed 55") == listing([
      "1\tSam\tintermediate\t55\t√2960 ≈ 54.41 cm\t√2690 ≈ 51.87 cm\tright → back → lid → left",
      "2\tSam\tintermediate\t57\t√3856 ≈ 62.10 cm\t√3362 ≈ 57.98 cm\tfront → floor → left → back",
      "3\tLee\tintermediate\t59\t√2353 ≈ 48.51 cm\t√2245 ≈ 47.38 cm\tleft → back → lid → front",
    ])
  })
}

test "a class may be pasted from a spreadsheet, with pupils at their own levels" with scenarios {
  with_tool(() => {
    expect run_class(pasted_names, "-l intermediate -s 2 -o set") == listing([
      "1\tZoë O'Neil\texpert\t2\t√6890 ≈ 83.01 cm\t√6370 ≈ 79.81 cm\tfront → floor → left → lid → back",
      "2\tTom & <Jo>\tintermediate\t3\t√2180 ≈ 46.69 cm\t√1882 ≈ 43.38 cm\tfront → floor → right → back",
      "3\tMaria-Magdalena Wojciechowska-Núñez Lowe\tbeginner\t4\t√964 ≈ 31.05 cm\t√900 = 30 cm\tback → floor → right",
      "4\tNg, Kim\tintermediate\t5\t√3418 ≈ 58.46 cm\t√3204 ≈ 56.60 cm\tright → lid → back → left",
    ])
  })
}

test "a pupil keeps a puzzle, and the next one is dealt the seed that's next anyway"
    with scenarios {
  names = "Ada\nBen\nCleo\tintermediate\t3\nDev\n"
  with_tool(() => {
    expect run_class(names, "--seed 100") == listing([
      "1\tAda\tbeginner\t100\t√442 ≈ 21.02 cm\t√400 = 20 cm\tback → lid → left",
      "2\tBen\tbeginner\t101\t√1682 ≈ 41.01 cm\t√1156 = 34 cm\tback → lid → right",
      "3\tCleo\tintermediate\t3\t√2180 ≈ 46.69 cm\t√1882 ≈ 43.38 cm\tfront → floor → right → back",
      "4\tDev\tbeginner\t102\t√257 ≈ 16.03 cm\t√225 = 15 cm\tleft → lid → back",
    ])
  })
}

test "a pupil in the first place may keep a puzzle, and the search starts at the second"
    with scenarios {
  names = "Ada\tbeginner\t20\nBen\nCleo\nDev\nEli\nFay\n"
  with_tool(() => {
    expect run_class(names, "--out set") == listing([
      "1\tAda\tbeginner\t20\t√361 = 19 cm\t√289 = 17 cm\tleft → lid → front",
      "2\tBen\tbeginner\t1\t√745 ≈ 27.29 cm\t√625 = 25 cm\tright → lid → back",
      "3\tCleo\tbeginner\t2\t√530 ≈ 23.02 cm\t√400 = 20 cm\tleft → lid → back",
      "4\tDev\tbeginner\t3\t√1557 ≈ 39.46 cm\t√1225 = 35 cm\tright → lid → front",
      "5\tEli\tbeginner\t4\t√964 ≈ 31.05 cm\t√900 = 30 cm\tback → floor → right",
      "6\tFay\tbeginner\t8\t√1033 ≈ 32.14 cm\t√841 = 29 cm\tback → lid → left",
    ])
  })
}

test "a number may follow an empty level, have spaces and zeros, or be left out" with scenarios {
  set_time_limit(120s)
  names = "Sam\t\t 057 \r\nLee\t\t\r\nKim\texpert\t-3\r\nJo\tbeginner\t \r\n"
  with_tool(() => {
    expect run_class(names, "--level intermediate --seed 55") == listing([
      "1\tSam\tintermediate\t57\t√3856 ≈ 62.10 cm\t√3362 ≈ 57.98 cm\tfront → floor → left → back",
      "2\tLee\tintermediate\t55\t√2960 ≈ 54.41 cm\t√2690 ≈ 51.87 cm\tright → back → lid → left",
      "3\tKim\texpert\t-3\t√6290 ≈ 79.31 cm\t√5860 ≈ 76.55 cm\tfront → right → lid → left → back",
      "4\tJo\tbeginner\t56\t√842 ≈ 29.02 cm\t√676 = 26 cm\tfront → floor → left",
    ])
  })
}

test "the smallest and largest seeds may be kept, and use up none" with scenarios {
  set_time_limit(120s)
  names = "Ada\tintermediate\t9223372036854775807\nBen\nCleo\texpert\t-9223372036854775808\n"
  with_tool(() => {
    expect run_class(names, "--seed 9223372036854775807") == listing([
      "1\tAda\tintermediate\t9223372036854775807\t√4589 ≈ 67.74 cm\t√4201 ≈ 64.82 cm\tback → floor → left → front",
      "2\tBen\tbeginner\t9223372036854775807\t√909 ≈ 30.15 cm\t√841 = 29 cm\tright → floor → back",
      "3\tCleo\texpert\t-9223372036854775808\t√5501 ≈ 74.17 cm\t√5165 ≈ 71.87 cm\tright → back → floor → front → left",
    ])
  })
}

test "lines pasted from an old marking list keep their answers in a new class" with scenarios {
  set_time_limit(120s)
  with_tool(() => {
    last_week =
      run_class(pasted_names, "-l intermediate -s 2").stdout.lines().map(line => Text(line))
    pasted = last_week[1..].map(line => line.split('\t').list()[1..4].join("\t"))
    this_week = run_class("{pasted.join("\n")}\nNew", "-s 900").stdout
    expect this_week.lines().size == 6 and this_week.starts_with(last_week.join("\n"))
  })
}

test "the help describes the column for a puzzle to keep" with scenarios {
  with_tool(() => {
    expect run_command("class --help").stdout.contains("the number of a puzzle to keep")
  })
}

test "a class that can't be made exits with 2, says why and writes nothing" with scenarios {
  bad_number =
    "the puzzle number has to be a whole number from -9223372036854775808 to 9223372036854775807"
  (names, options, reason): (Text, Text, Text) = each(
    (
      "Ada\n\nBen\thard\nCleo\n",
      "",
      "line 3: the level has to be one of beginner, intermediate, expert",
    ),
    (
      "Ada\nMaria-Magdalena Wojciechowska-Núñez Lowes\n",
      "",
      "line 2: the name has more than 40 characters",
    ),
    ("\n", "", "there are no pupils"),
    (List.filled_by(61, i => "Pupil {i + 1}\n").join(""), "", "there are more than 60 pupils"),
    (
      "Ada\nBen\n",
      "--seed 9223372036854775807",
      "the pupil in place 2 would need a seed above the largest",
    ),
    ("Ada\tbeginner\t7\n\nBen\tbeginner\t2.0\n", "", "line 3: {bad_number}"),
    ("Ada\nBen\t\t9223372036854775808\n", "", "line 2: {bad_number}"),
    ("Ada\tbeginner\t7\t\nBen\n", "", "line 1: there's a third tab"),
    (
      "Ada\t\t2\n\nBen\nCleo\t\t27\n",
      "",
      "the pupils in places 1 and 3 keep puzzles with answers less than 1 cm apart",
    ),
    (
      "Ada\nBen\tbeginner\t2\nCleo\nDev\nFay\nGus\nHana\nIvo\tbeginner\t27\n",
      "--seed 200",
      "the pupils in places 2 and 8 keep puzzles with answers less than 1 cm apart",
    ),
  )
  with_tool(() => {
    ran = run_class(names, "--out set {options}")
    expect ran == CommandResult { exit_code: 2, stderr: "gecko: {reason}\n" }
    expect pages_in("set") == no_pages
  })
}

// Between them, the twelve puzzles around Gus clash with all of a beginner's.
const hemmed_in = """
  Ada\t\t218
  Ben\t\t20
  Cleo\t\t155
  Dev\tintermediate\t129
  Eli\t\t148
  Fay\tintermediate\t61
  Gus
  Hana\t\t183
  Ivo\t\t140
  Jo\tintermediate\t94
  Kim\t\t19
  Lee\t\t45
  Max\tintermediate\t221
  """

test "a class is refused if the kept puzzles leave a beginner none" with scenarios {
  with_tool(() => {
    expect run_class(hemmed_in, "--out set") == CommandResult {
      exit_code: 2,
      stderr: "gecko: every puzzle for the pupil in place 7 is too close to a neighbor's\n",
    }

    expect pages_in("set") == no_pages
  })
}

test "a pupil is dealt a puzzle if even one pair of answers is left" with scenarios {
  set_time_limit(120s)
  with_tool(() => {
    without_ada = run_class(hemmed_in.trim_prefix("Ada\t\t218"))
    expect without_ada.stdout.contains("\tGus\tbeginner\t92\t√900 = 30 cm\t√676 = 26 cm\t")
    expect run_class(hemmed_in.replace("Gus", "Gus\tintermediate")).exit_code == 0
  })
}

test "an expert between twelve kept puzzles gets one that's within reach" with scenarios {
  set_time_limit(120s)
  names = """
    P1\texpert\t120
    P2\texpert\t613
    P3\texpert\t1106
    P4\texpert\t1395
    P5\texpert\t1007
    P6\texpert\t1049
    P7\texpert\t
    P8\texpert\t1297
    P9\texpert\t1295
    P10\texpert\t991
    P11\texpert\t1193
    P12\texpert\t317
    P13\texpert\t1051
    """
  with_tool(() => {
    expect run_class(names, "--seed 1535") == listing([
      "1\tP1\texpert\t120\t√4628 ≈ 68.03 cm\t√4178 ≈ 64.64 cm\tright → back → floor → front → left",
      "2\tP2\texpert\t613\t√8101 ≈ 90.01 cm\t√7345 ≈ 85.70 cm\tleft → back → lid → front → right",
      "3\tP3\texpert\t1106\t√5193 ≈ 72.06 cm\t√4985 ≈ 70.60 cm\tback → right → floor → left → front",
      "4\tP4\texpert\t1395\t√6266 ≈ 79.16 cm\t√5540 ≈ 74.43 cm\tback → left → lid → right → front",
      "5\tP5\texpert\t1007\t√7234 ≈ 85.05 cm\t√7012 ≈ 83.74 cm\tright → back → floor → front → left",
      "6\tP6\texpert\t1049\t√3917 ≈ 62.59 cm\t√3709 ≈ 60.90 cm\tright → lid → front → floor → left",
      "7\tP7\texpert\t1539\t√7745 ≈ 88.01 cm\t√7569 = 87 cm\tfront → left → floor → right → back",
      "8\tP8\texpert\t1297\t√4904 ≈ 70.03 cm\t√4394 ≈ 66.29 cm\tright → back → floor → front → left",
      "9\tP9\texpert\t1295\t√5485 ≈ 74.06 cm\t√5281 ≈ 72.67 cm\tback → left → floor → right → front",
      "10\tP10\texpert\t991\t√4226 ≈ 65.01 cm\t√4082 ≈ 63.89 cm\tleft → front → floor → back → right",
      "11\tP11\texpert\t1193\t√6893 ≈ 83.02 cm\t√6725 ≈ 82.01 cm\tfront → floor → left → lid → back",
      "12\tP12\texpert\t317\t√3677 ≈ 60.64 cm\t√3425 ≈ 58.52 cm\tfront → right → floor → left → back",
      "13\tP13\texpert\t1051\t√6565 ≈ 81.02 cm\t√5777 ≈ 76.01 cm\tleft → back → floor → front → right",
    ])
  })
}

test "a class needs --names, and a sheet or a key refuses it" with scenarios {
  arguments = each("class", "class names.txt", "sheet --names names.txt", "key --names names.txt")
  with_tool(() => {
    write_file("names.txt", "Ada\n")
    ran = run_command(arguments)
    expect ran.exit_code == 2 and ran.stdout == "" and ran.stderr != ""
  })
}

test "names that can't be read as UTF-8 exit with 1" with scenarios {
  file = each("missing.txt", "latin1.txt")
  with_tool(() => {
    write_file("latin1.txt", ['Z', 'o', 0xeb])
    ran = run_command("class --names {file}")
    expect ran.exit_code == 1 and ran.stdout == "" and ran.stderr.contains(file)
  })
}

test "the help for a class says how to get new puzzles" with scenarios {
  with_tool(() => {
    help = run_command("class --help").stdout.words().list().join(" ")
    expect help.contains(
      "For new puzzles, --seed has to be above every number dealt in earlier lessons"
    )
  })
}

test "a second lesson from a higher seed has new puzzles for all who keep none" with scenarios {
  with_tool(() => {
    expect run_class("Ada\nBen\nCleo\nDev\n", "--seed 1 --out set") == listing([
      "1\tAda\tbeginner\t1\t√745 ≈ 27.29 cm\t√625 = 25 cm\tright → lid → back",
      "2\tBen\tbeginner\t2\t√530 ≈ 23.02 cm\t√400 = 20 cm\tleft → lid → back",
      "3\tCleo\tbeginner\t3\t√1557 ≈ 39.46 cm\t√1225 = 35 cm\tright → lid → front",
      "4\tDev\tbeginner\t4\t√964 ≈ 31.05 cm\t√900 = 30 cm\tback → floor → right",
    ])

    names = "Ada\nBen\tbeginner\t2\nCleo\nDev\n"
    second = run_class(names, "--seed 5 --out set")
    expect second == listing([
      "1\tAda\tbeginner\t5\t√1370 ≈ 37.01 cm\t√900 = 30 cm\tfront → lid → left",
      "2\tBen\tbeginner\t2\t√530 ≈ 23.02 cm\t√400 = 20 cm\tleft → lid → back",
      "3\tCleo\tbeginner\t8\t√1033 ≈ 32.14 cm\t√841 = 29 cm\tback → lid → left",
      "4\tDev\tbeginner\t9\t√1972 ≈ 44.41 cm\t√1600 = 40 cm\tback → lid → right",
    ])

    expect run_class(names, "--seed 5 --out again") == second
    expect pages_in("again") == pages_in("set")
  })
}
