// These tests run the real main on a simulated machine. Those of `class` share the helpers here,
// and are in a file for each subject: class_names, class_warnings, class_dealing, class_pages and
// class_saving.
import server/scenarios { CommandResult, read_file, run_command, write_file }
import ./model
import ./reader { numbers }

pub fn with_tool(scene: fn()) { scenarios.run(main, autostart: false, scene) }

// This is for a test that starts the run itself, and has written names.txt.
pub fn class_command(options: Str) -> Text { "class --names names.txt {options}" }

pub fn run_class(names: Str, options: Str = "") -> CommandResult {
  write_file("names.txt", names)
  run_command(class_command(options))
}

// Returns the result of a run that prints a marking list with these lines.
pub fn listing(lines: [Text]) -> CommandResult {
  heading = "Place\tName\tLevel\tPuzzle\tQuestion 1\tQuestion 2\tRoute"
  CommandResult { stdout: "{heading}\n{lines.join("\n")}\n" }
}

// A class's two files. One that's missing is none.
pub data Pages { sheets: Text?, keys: Text? }

pub fn pages_in(folder: Str) -> Pages {
  Pages { sheets: read_file("{folder}/sheets.html"), keys: read_file("{folder}/keys.html") }
}

pub fn files_in(folder: Path) -> List<Text> {
  scenarios.main_host().run_function(() => io.list_names(folder) catch e { panic("{e}") })
}

// Checks that the class exits with 2, gives just this reason and writes nothing.
pub fn expect_refusal(names: Str, reason: Str, options: Str = "") {
  write_file("names.txt", names)
  before = files_in(".")
  ran = run_command(class_command("--out set {options}"))
  expect ran == CommandResult { exit_code: 2, stderr: "gecko: {reason}\n" }
  expect files_in(".") == before
}

// These names have all that a spreadsheet may add.
pub const pasted_names = "\u{feff}Zoë O'Neil\texpert\r\n\r\n  Tom & <Jo> \t\r\n \t \r\nMaria-Magdalena Wojciechowska-Núñez Lowe\t beginner \r\nNg, Kim\r\n"

// ---- The command line

test "a wrong command line exits with 2, and prints no page" with scenarios {
  arguments =
    each("", "poster", "sheet --level easy", "sheet --seed 1.5", "sheet -s 9223372036854775808")
  with_tool(() => {
    ran = run_command(arguments)
    expect ran.exit_code == 2 and ran.stdout == "" and ran.stderr != ""
  })
}

test "a class needs --names, and a sheet or a key refuses it" with scenarios {
  arguments = each("class", "class names.txt", "sheet --names names.txt", "key --names names.txt")
  with_tool(() => {
    write_file("names.txt", "Ada\n")
    before = files_in(".")
    ran = run_command(arguments)
    expect ran.exit_code == 2 and ran.stdout == "" and ran.stderr != ""
    if arguments != "class names.txt" { expect ran.stderr.contains("--names") }
    expect files_in(".") == before
  })
}

test "the help describes the column for a puzzle to keep" with scenarios {
  with_tool(() => {
    expect run_command("class --help").stdout.contains("the number of a puzzle to keep")
  })
}

test "the help for a class says how to get new puzzles" with scenarios {
  with_tool(() => {
    help = run_command("class --help").stdout.words().list().join(" ")
    expect help.contains(
      "For new puzzles, --seed has to be above every number dealt in earlier lessons"
    )
  })
}

// ---- A single page

test "the first beginner's puzzle is the default" with scenarios {
  with_tool(() => {
    expect run_command("sheet") == run_command("sheet --level beginner --seed 1")
  })
}

test "a page is printed, or else saved" with scenarios {
  with_tool(() => {
    printed = run_command("sheet --level intermediate --seed 5")
    expect printed.exit_code == 0 and printed.stdout.starts_with("<svg ")
    expect printed.stdout.contains(">Intermediate puzzle 5<")
    expect run_command("sheet -l intermediate -s 5 -o page.svg") == CommandResult {}
    expect read_file("page.svg") == printed.stdout
  })
}

test "a saved key is just what would have been printed" with scenarios {
  set_time_limit(120s)
  with_tool(() => {
    expect run_command("key --level expert --seed 2 --out key.svg") == CommandResult {}
    expect read_file("key.svg") == run_command("key --level expert --seed 2").stdout
  })
}

test "a saved page replaces a longer file that's already there" with scenarios {
  with_tool(() => {
    write_file("page.svg", "old ".repeat(50_000))
    expect run_command("key -o page.svg") == CommandResult {}
    expect read_file("page.svg") == run_command("key").stdout
  })
}

test "a page that can't be saved exits with 1, and writes nothing" with scenarios {
  (command, path) = each(("sheet -o", "missing/page.svg"), ("key --out", "missing/key.svg"))
  with_tool(() => {
    before = files_in(".")
    expect run_command("{command} {path}")
      == CommandResult { exit_code: 1, stderr: "gecko: \"{path}\": no such file or folder\n" }

    expect files_in(".") == before
  })
}

// Returns the number under the root sign in one of the key's answers.
fn answer_to(key: reader.Page, heading: Str) -> Int {
  numbers(key.lines_under(key.label(heading))[0])[0]
}

test "the key answers both of the sheet's questions, in the tank that it describes" with scenarios {
  set_time_limit(120s)
  (level, seed) = (each(Level.all), each(1..=8))
  with_tool(() => {
    sheet = reader.Page(run_command("sheet -l {level} -s {seed}").stdout)
    key = reader.Page(run_command("key -l {level} -s {seed}").stdout)
    expect key.label("{level.title} puzzle") == sheet.label("{level.title} puzzle {seed}")

    // Question 1 asks for the fewest faces that any walk can cross.
    scene = sheet.scene()
    [_, face_count] = numbers(sheet.label("1.").words) else panic("question 1 has one count")
    first = answer_to(key, "The obvious walk (question 1)")
    expect model.shortest_squared_crossing(scene, face_count) == first
    expect model.shortest_squared_crossing(scene, face_count - 1) is none

    second = answer_to(key, "The shortest walk (question 2)")
    expect second == model.shortest_squared(scene) and second < first
    expect sheet.label("2.").words.ends_with("It's a whole number.") == (level == :beginner)
    if level == :beginner {
      answer = key.lines_under(key.label("The shortest walk"))[0]
      expect answer == "√{second} = {second.isqrt()} cm" and second.isqrt().pow(2) == second
    }
  })
}
