// These tests run the real main on a simulated machine.
import server/scenarios { CommandResult, read_file, run_command }
import ./model
import ./tank { Face, Scene, Spot, Style, Tank }

fn with_tool(scene: fn()) { scenarios.run(main, autostart: false, scene) }

test "a page is printed, or else saved" with scenarios {
  with_tool(() => {
    printed = run_command("sheet --level intermediate --seed 5")
    expect printed.exit_code == 0 and printed.stdout.starts_with("<svg ")
    expect printed.stdout.contains(">Intermediate puzzle 5<")
    expect run_command("sheet -l intermediate -s 5 -o page.svg") == CommandResult {}
    expect read_file("page.svg") == printed.stdout
  })
}

test "the first beginner's puzzle is the default" with scenarios {
  with_tool(() => {
    expect run_command("sheet") == run_command("sheet --level beginner --seed 1")
  })
}

test "a wrong command line exits with 2, and prints no page" with scenarios {
  arguments =
    each("", "poster", "sheet --level easy", "sheet --seed 1.5", "sheet -s 9223372036854775808")
  with_tool(() => {
    ran = run_command(arguments)
    expect ran.exit_code == 2 and ran.stdout == "" and ran.stderr != ""
  })
}

test "a page that can't be saved exits with 1" with scenarios {
  with_tool(() => {
    expect run_command("sheet -o missing/page.svg") == CommandResult {
      exit_code: 1,
      stderr: "gecko: \"missing/page.svg\": no such file or folder\n",
    }
  })
}

// Returns the words of the first line on a page that begins this way, without that beginning.
fn words_after(page: Str, beginning: Str) -> List<Text> {
  (_, some(rest)) = page.cut_text(">{beginning}") else panic("the page doesn't say {beginning}")
  rest.cut('<').0.words().map(word => Text(word.trim_suffix(".")))
}

fn number(word: Str) -> Int { word.to_int() else panic("{word} isn't a number") }

// Reads "back wall, 4 cm from the left wall and 3 cm from the top".
fn read_spot(tank: Tank, words: [Text]) -> Spot {
  (along, up) = (number(words[2]), number(words[9]))
  tank.spot(
    Face.from_name(words[0]) else panic("{words[0]} isn't a wall"),
    match words[6] {
      "right" => tank.length - along
      "back" => tank.depth - along
      else => along
    },
    if words[13] == "top" { tank.height - up } else { up },
  )
}

// Reads the story on a sheet, as a pupil would.
fn read_scene(sheet: Str) -> Scene {
  sides = words_after(sheet, "The tank is").filter_map(word => word.to_int())
  style: Style = if sheet.contains("it has no lid") {
    :open_top
  } else if sheet.contains("its floor is sand") {
    :sand_floor
  } else {
    :all_glass
  }

  tank = Tank { length: sides[0], depth: sides[1], height: sides[2], style }
  gecko = read_spot(tank, words_after(sheet, "The gecko is on the"))
  Scene { tank, gecko, cricket: read_spot(tank, words_after(sheet, "The cricket is on the")) }
}

test "the key's answer is the shortest walk in the tank that the sheet describes" with scenarios {
  set_time_limit(120s)
  (level, seed) = (each(Level.all), each(1..=8))
  with_tool(() => {
    sheet = run_command("sheet -l {level} -s {seed}").stdout
    answer = words_after(run_command("key -l {level} -s {seed}").stdout, "√")
    squared = model.shortest_squared(read_scene(sheet))
    expect number(answer[0]) == squared
    if level == :beginner {
      expect answer[1] == "=" and number(answer[2]).pow(2) == squared
    }
  })
}
