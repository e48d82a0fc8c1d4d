// These tests run the real main on a simulated machine.
import server/scenarios { CommandResult, read_file, run_command, write_file }
import ./model
import ./reader { numbers }

pub fn with_tool(scene: fn()) { scenarios.run(main, autostart: false, scene) }

// This is for a test that starts the run itself, and has written names.txt.
pub fn class_command(options: Str) -> Text { "class --names names.txt {options}" }

pub fn run_class(names: Str, options: Str = "") -> CommandResult {
  write_file("names.txt", names)
  run_command(class_command(options))
}

// Returns the result of a run that prints a marking list with these lines.
pub fn listing(lines: [Text]) -> CommandResult {
  heading = "Place\tName\tLevel\tPuzzle\tQuestion 1\tQuestion 2\tRoute"
  CommandResult { stdout: "{heading}\n{lines.join("\n")}\n" }
}

// A class's two files. One that's missing is none.
pub data Pages { sheets: Text?, keys: Text? }

pub const no_pages = Pages { sheets: none, keys: none }

pub fn pages_in(folder: Str) -> Pages {
  Pages { sheets: read_file("{folder}/sheets.html"), keys: read_file("{folder}/keys.html") }
}

// These names have all that a spreadsheet may add.
pub const pasted_names = "\u{feff}Zoë O'Neil\texpert\r\n\r\n  Tom & <Jo> \t\r\n \t \r\nMaria-Magdalena Wojciechowska-Núñez Lowe\t beginner \r\nNg, Kim\r\n"

test "a page is printed, or else saved" with scenarios {
  with_tool(() => {
    printed = run_command("sheet --level intermediate --seed 5")
    expect printed.exit_code == 0 and printed.stdout.starts_with("<svg ")
    expect printed.stdout.contains(">Intermediate puzzle 5<")
    expect run_command("sheet -l intermediate -s 5 -o page.svg") == CommandResult {}
    expect read_file("page.svg") == printed.stdout
  })
}

test "a saved page replaces a longer file that's already there" with scenarios {
  with_tool(() => {
    write_file("page.svg", "old ".repeat(50_000))
    expect run_command("key -o page.svg") == CommandResult {}
    expect read_file("page.svg") == run_command("key").stdout
  })
}

test "the first beginner's puzzle is the default" with scenarios {
  with_tool(() => {
    expect run_command("sheet") == run_command("sheet --level beginner --seed 1")
  })
}

test "a wrong command line exits with 2, and prints no page" with scenarios {
  arguments =
    each("", "poster", "sheet --level easy", "sheet --seed 1.5", "sheet -s 9223372036854775808")
  with_tool(() => {
    ran = run_command(arguments)
    expect ran.exit_code == 2 and ran.stdout == "" and ran.stderr != ""
  })
}

test "a page that can't be saved exits with 1" with scenarios {
  with_tool(() => {
    expect run_command("sheet -o missing/page.svg") == CommandResult {
      exit_code: 1,
      stderr: "gecko: \"missing/page.svg\": no such file or folder\n",
    }
  })
}

// Returns the number under the root sign in one of the key's answers.
fn answer_to(key: reader.Page, heading: Str) -> Int {
  numbers(key.lines_under(key.label(heading))[0])[0]
}

test "the key answers both of the sheet's questions, in the tank that it describes" with scenarios {
  set_time_limit(120s)
  (level, seed) = (each(Level.all), each(1..=8))
  with_tool(() => {
    sheet = reader.Page(run_command("sheet -l {level} -s {seed}").stdout)
    key = reader.Page(run_command("key -l {level} -s {seed}").stdout)
    expect key.label("{level.title} puzzle") == sheet.label("{level.title} puzzle {seed}")

    // Question 1 asks for the fewest faces that any walk can cross.
    scene = sheet.scene()
    [_, face_count] = numbers(sheet.label("1.").words) else panic("question 1 has one count")
    first = answer_to(key, "The obvious walk (question 1)")
    expect model.shortest_squared_crossing(scene, face_count) == first
    expect model.shortest_squared_crossing(scene, face_count - 1) is none

    second = answer_to(key, "The shortest walk (question 2)")
    expect second == model.shortest_squared(scene) and second < first
    expect sheet.label("2.").words.ends_with("It's a whole number.") == (level == :beginner)
    if level == :beginner {
      answer = key.lines_under(key.label("The shortest walk"))[0]
      expect answer == "√{second} = {second.isqrt()} cm" and second.isqrt().pow(2) == second
    }
  })
}

test "a class may be pasted from a spreadsheet, with pupils at their own levels" with scenarios {
  with_tool(() => {
    expect run_class(pasted_names, "-l intermediate -s 2 -o set") == listing([
      "1\tZoë O'Neil\texpert\t2\t√6890 ≈ 83.01 cm\t√6370 ≈ 79.81 cm\tfront → floor → left → lid → back",
      "2\tTom & <Jo>\tintermediate\t3\t√2180 ≈ 46.69 cm\t√1882 ≈ 43.38 cm\tfront → floor → right → back",
      "3\tMaria-Magdalena Wojciechowska-Núñez Lowe\tbeginner\t4\t√964 ≈ 31.05 cm\t√900 = 30 cm\tback → floor → right",
      "4\tNg, Kim\tintermediate\t5\t√3418 ≈ 58.46 cm\t√3204 ≈ 56.60 cm\tright → lid → back → left",
    ])
  })
}

test "a number may follow an empty level, have spaces and zeros, or be left out" with scenarios {
  set_time_limit(120s)
  names = "Sam\t\t 057 \r\nLee\t\t\r\nKim\texpert\t-3\r\nJo\tbeginner\t \r\n"
  with_tool(() => {
    expect run_class(names, "--level intermediate --seed 55") == listing([
      "1\tSam\tintermediate\t57\t√3856 ≈ 62.10 cm\t√3362 ≈ 57.98 cm\tfront → floor → left → back",
      "2\tLee\tintermediate\t55\t√2960 ≈ 54.41 cm\t√2690 ≈ 51.87 cm\tright → back → lid → left",
      "3\tKim\texpert\t-3\t√6290 ≈ 79.31 cm\t√5860 ≈ 76.55 cm\tfront → right → lid → left → back",
      "4\tJo\tbeginner\t56\t√842 ≈ 29.02 cm\t√676 = 26 cm\tfront → floor → left",
    ])
  })
}

test "the help describes the column for a puzzle to keep" with scenarios {
  with_tool(() => {
    expect run_command("class --help").stdout.contains("the number of a puzzle to keep")
  })
}

test "a class that can't be made exits with 2, says why and writes nothing" with scenarios {
  bad_number =
    "the puzzle number has to be a whole number from -9223372036854775808 to 9223372036854775807"
  (names, options, reason): (Text, Text, Text) = each(
    (
      "Ada\n\nBen\thard\nCleo\n",
      "",
      "line 3: the level has to be one of beginner, intermediate, expert",
    ),
    (
      "Ada\nMaria-Magdalena Wojciechowska-Núñez Lowes\n",
      "",
      "line 2: the name has more than 40 characters",
    ),
    ("\n", "", "there are no pupils"),
    (List.filled_by(61, i => "Pupil {i + 1}\n").join(""), "", "there are more than 60 pupils"),
    (
      "Ada\nBen\n",
      "--seed 9223372036854775807",
      "the pupil in place 2 would need a seed above the largest",
    ),
    ("Ada\tbeginner\t7\n\nBen\tbeginner\t2.0\n", "", "line 3: {bad_number}"),
    ("Ada\nBen\t\t9223372036854775808\n", "", "line 2: {bad_number}"),
    ("Ada\tbeginner\t7\t\nBen\n", "", "line 1: there's a third tab"),
    (
      "Ada\t\t2\n\nBen\nCleo\t\t27\n",
      "",
      "the pupils in places 1 and 3 keep puzzles with answers less than 1 cm apart",
    ),
    (
      "Ada\nBen\tbeginner\t2\nCleo\nDev\nFay\nGus\nHana\nIvo\tbeginner\t27\n",
      "--seed 200",
      "the pupils in places 2 and 8 keep puzzles with answers less than 1 cm apart",
    ),
  )
  with_tool(() => {
    ran = run_class(names, "--out set {options}")
    expect ran == CommandResult { exit_code: 2, stderr: "gecko: {reason}\n" }
    expect pages_in("set") == no_pages
  })
}

test "a class needs --names, and a sheet or a key refuses it" with scenarios {
  arguments = each("class", "class names.txt", "sheet --names names.txt", "key --names names.txt")
  with_tool(() => {
    write_file("names.txt", "Ada\n")
    ran = run_command(arguments)
    expect ran.exit_code == 2 and ran.stdout == "" and ran.stderr != ""
  })
}

test "names that can't be read as UTF-8 exit with 1" with scenarios {
  file = each("missing.txt", "latin1.txt")
  with_tool(() => {
    write_file("latin1.txt", ['Z', 'o', 0xeb])
    ran = run_command("class --names {file}")
    expect ran.exit_code == 1 and ran.stdout == "" and ran.stderr.contains(file)
  })
}

test "the help for a class says how to get new puzzles" with scenarios {
  with_tool(() => {
    help = run_command("class --help").stdout.words().list().join(" ")
    expect help.contains(
      "For new puzzles, --seed has to be above every number dealt in earlier lessons"
    )
  })
}
