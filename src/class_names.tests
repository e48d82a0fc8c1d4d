// Runs `class` to see how it reads a names file, and which files it refuses.
import server/scenarios { run_command, write_file }
import ./main { expect_refusal, listing, pasted_names, run_class, with_tool }

test "a class may be pasted from a spreadsheet, with pupils at their own levels" with scenarios {
  with_tool(() => {
    expect run_class(pasted_names, "-l intermediate -s 2 -o set") == listing([
      "1\tZoë O'Neil\texpert\t2\t√6890 ≈ 83.01 cm\t√6370 ≈ 79.81 cm\tfront → floor → left → lid → back",
      "2\tTom & <Jo>\tintermediate\t3\t√2180 ≈ 46.69 cm\t√1882 ≈ 43.38 cm\tfront → floor → right → back",
      "3\tMaria-Magdalena Wojciechowska-Núñez Lowe\tbeginner\t4\t√964 ≈ 31.05 cm\t√900 = 30 cm\tback → floor → right",
      "4\tNg, Kim\tintermediate\t5\t√3418 ≈ 58.46 cm\t√3204 ≈ 56.60 cm\tright → lid → back → left",
    ])
  })
}

test "a number may follow an empty level, have spaces and zeros, or be left out" with scenarios {
  set_time_limit(120s)
  names = "Sam\t\t 057 \r\nLee\t\t\r\nKim\texpert\t-3\r\nJo\tbeginner\t \r\n"
  with_tool(() => {
    expect run_class(names, "--level intermediate --seed 55") == listing([
      "1\tSam\tintermediate\t57\t√3856 ≈ 62.10 cm\t√3362 ≈ 57.98 cm\tfront → floor → left → back",
      "2\tLee\tintermediate\t55\t√2960 ≈ 54.41 cm\t√2690 ≈ 51.87 cm\tright → back → lid → left",
      "3\tKim\texpert\t-3\t√6290 ≈ 79.31 cm\t√5860 ≈ 76.55 cm\tfront → right → lid → left → back",
      "4\tJo\tbeginner\t56\t√842 ≈ 29.02 cm\t√676 = 26 cm\tfront → floor → left",
    ])
  })
}

test "a bad names file exits with 2, says why and writes nothing" with scenarios {
  bad_number =
    "the puzzle number has to be a whole number from -9223372036854775808 to 9223372036854775807"
  (names, reason): (Text, Text) = each(
    (
      "Ada\n\nBen\thard\nCleo\n",
      "line 3: the level has to be one of beginner, intermediate, expert",
    ),
    (
      "Ada\nMaria-Magdalena Wojciechowska-Núñez Lowes\n",
      "line 2: the name has more than 40 characters",
    ),
    ("\n", "there are no pupils"),
    ("\u{feff}\r\n \t \n\t\t\t\n", "there are no pupils"),
    (List.filled_by(61, i => "Pupil {i + 1}\n").join(""), "there are more than 60 pupils"),
    ("Ada\tbeginner\t7\n\nBen\tbeginner\t2.0\n", "line 3: {bad_number}"),
    ("Ada\nBen\t\t9223372036854775808\n", "line 2: {bad_number}"),
    ("Ada\tbeginner\t7\t\nBen\n", "line 1: there's a third tab"),
  )
  with_tool(() => expect_refusal(names, reason))
}

test "names that can't be read as UTF-8 exit with 1" with scenarios {
  file = each("missing.txt", "latin1.txt")
  with_tool(() => {
    write_file("latin1.txt", ['Z', 'o', 0xeb])
    ran = run_command("class --names {file}")
    expect ran.exit_code == 1 and ran.stdout == "" and ran.stderr.contains(file)
  })
}
