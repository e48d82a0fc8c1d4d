// These tests run the real main on a simulated machine.
import server/scenarios { CommandResult, read_file, run_command }

fn with_tool(scene: fn()) { scenarios.run(main, autostart: false, scene) }

test "a page is printed, or else saved" with scenarios {
  with_tool(() => {
    printed = run_command("sheet --level intermediate --seed 5")
    expect printed.exit_code == 0 and printed.stdout.starts_with("<svg ")
    expect printed.stdout.contains(">Intermediate puzzle 5<")
    expect run_command("sheet -l intermediate -s 5 -o page.svg") == CommandResult {}
    expect read_file("page.svg") == printed.stdout
  })
}

test "the first beginner's puzzle is the default" with scenarios {
  with_tool(() => {
    expect run_command("sheet") == run_command("sheet --level beginner --seed 1")
  })
}

test "a wrong command line exits with 2, and prints no page" with scenarios {
  arguments =
    each("", "poster", "sheet --level easy", "sheet --seed 1.5", "sheet -s 9223372036854775808")
  with_tool(() => {
    ran = run_command(arguments)
    expect ran.exit_code == 2 and ran.stdout == "" and ran.stderr != ""
  })
}

test "a page that can't be saved exits with 1" with scenarios {
  with_tool(() => {
    expect run_command("sheet -o missing/page.svg") == CommandResult {
      exit_code: 1,
      stderr: "gecko: \"missing/page.svg\": no such file or folder\n",
    }
  })
}
