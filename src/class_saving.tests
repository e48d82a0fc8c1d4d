// Runs `class` to see how it saves its two files: over old ones, on a disk that fails, when it's
// stopped, and beside other runs.
import file_details
import io
import server/scenarios { CommandResult, read_file, run_command, write_file }
import ./main { Pages, class_command, files_in, pages_in, run_class, with_tool }

const page_files: List<Text> = ["sheets.html", "keys.html"]

const no_pages = Pages { sheets: none, keys: none }

const changed_notice = "the pages in the folder have changed, so run the command again"

// Returns the pages that this seed gives Ada, from a run that nothing disturbs.
fn pages_of(seed: Int) -> Pages {
  expect run_class("Ada\n", "-s {seed} -o seed{seed}").exit_code == 0
  pages_in("seed{seed}")
}

// Returns true if each file in set/ is missing, or else is the whole of that run's.
fn is_all_from(run: Pages) -> Bool {
  found = pages_in("set")
  (found.sheets is none or found.sheets == run.sheets)
    and (found.keys is none or found.keys == run.keys)
}

test "a class's pages replace the old ones, and leave other files alone" with scenarios {
  with_tool(() => {
    expect run_class("Ada\nBen\n", "--out set").exit_code == 0
    write_file("set/notes.txt", "mine")
    expect run_class("Cleo\n", "--out set") == run_class("Cleo\n", "--out fresh")
    expect pages_in("fresh") is Pages { sheets: some(_), keys: some(_) }
    expect pages_in("set") == pages_in("fresh")
    expect read_file("set/notes.txt") == "mine"
  })
}

test "a folder that can't be made exits with 1, and prints no list" with scenarios {
  with_tool(() => {
    ran = run_class("Ada\n", "--out names.txt")
    expect ran.exit_code == 1 and ran.stdout == "" and ran.stderr.contains("names.txt")
  })
}

test "a disk with room for the sheets but not the keys keeps the old pair" with scenarios {
  with_tool(() => {
    expect run_class("Ada\n", "--out set").exit_code == 0
    before = pages_in("set")
    Pages { sheets: some(sheets), keys: some(_) } = before else panic("both are saved")
    scenarios.main_host().edit_disk((edit disk) => { disk.free_bytes = sheets.size + 4096 })
    ran = run_class("Ben\n", "--seed 2 --out set")
    expect ran.exit_code == 1 and ran.stdout == "" and ran.stderr.contains("keys.html")
    expect pages_in("set") == before
  })
}

test "a read-only file or a link in either place leaves the folder as it was" with scenarios {
  (name, is_link) = (each(page_files), each(false, true))
  with_tool(() => {
    expect run_class("Ada\n", "--out set").exit_code == 0
    scenarios.main_host().run_function(() => {
      {
        if is_link {
          io.rename("set/{name}", "set/moved")
          file_details.make_symlink("moved", "set/{name}")
        } else {
          file_details.chmod("set/{name}", 0o444)
        }
      } catch e {
        panic("{e}")
      }
    })

    before = (pages_in("set"), files_in("set"))
    ran = run_class("Ben\n", "--out set")
    expect ran.exit_code == 1 and ran.stderr.contains(name) and not ran.stderr.contains("changed")
    expect (pages_in("set"), files_in("set")) == before
  })
}

test "a disk where runs can't take turns is refused, and keeps the old pair" with scenarios {
  with_tool(() => {
    expect run_class("Ada\n", "--out set").exit_code == 0
    before = pages_in("set")
    scenarios.main_host().edit_disk((edit disk) => { disk.has_flock = false })
    expect run_class("Ben\n", "--out set") == CommandResult {
      exit_code: 1,
      stderr: "gecko: \"set\": the disk or system doesn't support that\n",
    }

    expect pages_in("set") == before
  })
}

test "a list that can't be printed says that the pages have changed, if they have" with scenarios {
  options = each("", "--out set")
  with_tool(() => {
    write_file("names.txt", "Ada\n")
    run = scenarios.start_command(class_command(options), has_piped_output: true)
    run.close_output()
    expect run.wait_for_exit(1m) == 1
    expect run.stderr().contains(changed_notice) == (pages_in("set") != no_pages)
  })
}

test "however a run stops, the folder has one run's pages, and a failure says if they changed"
    with scenarios {
  set_time_limit(120s)

  // An earlier run that was stopped may have left either file missing.
  missing: List<Text> = each([], ["sheets.html"], ["keys.html"], page_files)
  with_tool(() => {
    (earlier, later) = (pages_of(100), pages_of(200))
    expect run_class("Ada\n", "-s 100 -o set").exit_code == 0
    scenarios.main_host().run_function(() => {
      for name in missing {
        io.remove("set/{name}") catch e { panic("{e}") }
      }
    })

    // `simulate` may add a power cut once the run has ended, which its message can't foresee.
    before = pages_in("set")
    (ran, at_exit) = simulate(() => (run_command(class_command("-s 200 -o set")), pages_in("set")))
    after = pages_in("set")
    expect is_all_from(earlier) or is_all_from(later)
    if missing.is_empty() { expect after != no_pages }
    if ran.exit_code == 0 { expect after == later }
    if ran.exit_code == 1 {
      expect ran.stdout == "" and ran.stderr.contains(changed_notice) == (at_exit != before)
    }

    expect run_class("Ada\n", "-s 200 -o set").exit_code == 0
    expect pages_in("set") == later and files_in("set") == page_files.sorted()
  })
}

test "two runs at once leave the folder as if one had run after the other" with scenarios {
  set_time_limit(120s)
  has_old_pair = each(false, true)
  with_tool(() => {
    write_file("names.txt", "Ada\nBen\n")
    if has_old_pair {
      expect run_command(class_command("-s 1 -o set")).exit_code == 0
    }

    scenarios.check_concurrent(class_command("-s 100 -o set"), class_command("-s 200 -o set"))
  })
}

test "runs that overlap in any way leave one's pages, and a killed one holds up no other"
    with scenarios {
  set_time_limit(120s)
  seeds: List<Int> = [100, 200, 300]
  with_tool(() => {
    runs = seeds.map(seed => pages_of(seed))
    exit_codes = simulate(only: [:slow, :process_crash], () => {
      started = seeds.map(seed => scenarios.start_command(class_command("-s {seed} -o set")))
      started.map(process => process.wait_for_exit(1h))
    })

    expect runs.any(run => is_all_from(run))
    if scenarios.current_failure() is none {
      expect exit_codes == [0, 0, 0] and runs.has(pages_in("set"))
      expect files_in("set") == page_files.sorted()
    } else {
      expect exit_codes.all(code => code == 0 or code == 137)  // 137 is a run that was killed.
    }

    expect run_class("Ada\n", "-s 100 -o set").exit_code == 0
    expect pages_in("set") == runs[0] and files_in("set") == page_files.sorted()
  })
}
