// Runs `class` to see which puzzle each pupil gets, and which classes are refused.
import server/scenarios
import ./main { expect_refusal, listing, pages_in, pasted_names, run_class, with_tool }

// ---- A first lesson

test "a class's marking list is printed, from the first beginner's puzzle on" with scenarios {
  with_tool(() => {
    expect run_class("Ada\nBen\nCleo\nDev\nEli\nFay\nGus\nHana\nIvo\n") == listing([
      "1\tAda\tbeginner\t1\t√745 ≈ 27.29 cm\t√625 = 25 cm\tright → lid → back",
      "2\tBen\tbeginner\t2\t√530 ≈ 23.02 cm\t√400 = 20 cm\tleft → lid → back",
      "3\tCleo\tbeginner\t3\t√1557 ≈ 39.46 cm\t√1225 = 35 cm\tright → lid → front",
      "4\tDev\tbeginner\t4\t√964 ≈ 31.05 cm\t√900 = 30 cm\tback → floor → right",
      "5\tEli\tbeginner\t8\t√1033 ≈ 32.14 cm\t√841 = 29 cm\tback → lid → left",
      "6\tFay\tbeginner\t9\t√1972 ≈ 44.41 cm\t√1600 = 40 cm\tback → lid → right",
      "7\tGus\tbeginner\t20\t√361 = 19 cm\t√289 = 17 cm\tleft → lid → front",
      "8\tHana\tbeginner\t24\t√738 ≈ 27.17 cm\t√676 = 26 cm\tback → lid → left",
      "9\tIvo\tbeginner\t27\t√530 ≈ 23.02 cm\t√400 = 20 cm\tfront → lid → right",
    ])
  })
}

test "a class takes a level and a first seed, and two pupils may share a name" with scenarios {
  with_tool(() => {
    expect run_class("Sam\nSam\nLee", "--level intermediate --seed 55") == listing([
      "1\tSam\tintermediate\t55\t√2960 ≈ 54.41 cm\t√2690 ≈ 51.87 cm\tright → back → lid → left",
      "2\tSam\tintermediate\t57\t√3856 ≈ 62.10 cm\t√3362 ≈ 57.98 cm\tfront → floor → left → back",
      "3\tLee\tintermediate\t59\t√2353 ≈ 48.51 cm\t√2245 ≈ 47.38 cm\tleft → back → lid → front",
    ])
  })
}

test "a class is refused if it runs out of seeds" with scenarios {
  reason = "the pupil in place 2 would need a seed above the largest"
  with_tool(() => expect_refusal("Ada\nBen\n", reason, "--seed 9223372036854775807"))
}

// ---- A later lesson, where some pupils keep their puzzles

test "a second lesson from a higher seed has new puzzles for all who keep none" with scenarios {
  with_tool(() => {
    expect run_class("Ada\nBen\nCleo\nDev\n", "--seed 1 --out set") == listing([
      "1\tAda\tbeginner\t1\t√745 ≈ 27.29 cm\t√625 = 25 cm\tright → lid → back",
      "2\tBen\tbeginner\t2\t√530 ≈ 23.02 cm\t√400 = 20 cm\tleft → lid → back",
      "3\tCleo\tbeginner\t3\t√1557 ≈ 39.46 cm\t√1225 = 35 cm\tright → lid → front",
      "4\tDev\tbeginner\t4\t√964 ≈ 31.05 cm\t√900 = 30 cm\tback → floor → right",
    ])

    names = "Ada\nBen\tbeginner\t2\nCleo\nDev\n"
    second = run_class(names, "--seed 5 --out set")
    expect second == listing([
      "1\tAda\tbeginner\t5\t√1370 ≈ 37.01 cm\t√900 = 30 cm\tfront → lid → left",
      "2\tBen\tbeginner\t2\t√530 ≈ 23.02 cm\t√400 = 20 cm\tleft → lid → back",
      "3\tCleo\tbeginner\t8\t√1033 ≈ 32.14 cm\t√841 = 29 cm\tback → lid → left",
      "4\tDev\tbeginner\t9\t√1972 ≈ 44.41 cm\t√1600 = 40 cm\tback → lid → right",
    ])

    expect run_class(names, "--seed 5 --out again") == second
    expect pages_in("again") == pages_in("set")
  })
}

test "lines pasted from an old marking list keep their answers in a new class" with scenarios {
  set_time_limit(120s)
  with_tool(() => {
    last_week =
      run_class(pasted_names, "-l intermediate -s 2").stdout.lines().map(line => Text(line))
    pasted = last_week[1..].map(line => line.split('\t').list()[1..4].join("\t"))
    this_week = run_class("{pasted.join("\n")}\nNew", "-s 900").stdout
    expect this_week.lines().size == 6 and this_week.starts_with(last_week.join("\n"))
  })
}

test "a pupil keeps a puzzle, and the next one is dealt the seed that's next anyway"
    with scenarios {
  names = "Ada\nBen\nCleo\tintermediate\t3\nDev\n"
  with_tool(() => {
    expect run_class(names, "--seed 100") == listing([
      "1\tAda\tbeginner\t100\t√442 ≈ 21.02 cm\t√400 = 20 cm\tback → lid → left",
      "2\tBen\tbeginner\t101\t√1682 ≈ 41.01 cm\t√1156 = 34 cm\tback → lid → right",
      "3\tCleo\tintermediate\t3\t√2180 ≈ 46.69 cm\t√1882 ≈ 43.38 cm\tfront → floor → right → back",
      "4\tDev\tbeginner\t102\t√257 ≈ 16.03 cm\t√225 = 15 cm\tleft → lid → back",
    ])
  })
}

test "a pupil in the first place may keep a puzzle, and the search starts at the second"
    with scenarios {
  names = "Ada\tbeginner\t20\nBen\nCleo\nDev\nEli\nFay\n"
  with_tool(() => {
    expect run_class(names, "--out set") == listing([
      "1\tAda\tbeginner\t20\t√361 = 19 cm\t√289 = 17 cm\tleft → lid → front",
      "2\tBen\tbeginner\t1\t√745 ≈ 27.29 cm\t√625 = 25 cm\tright → lid → back",
      "3\tCleo\tbeginner\t2\t√530 ≈ 23.02 cm\t√400 = 20 cm\tleft → lid → back",
      "4\tDev\tbeginner\t3\t√1557 ≈ 39.46 cm\t√1225 = 35 cm\tright → lid → front",
      "5\tEli\tbeginner\t4\t√964 ≈ 31.05 cm\t√900 = 30 cm\tback → floor → right",
      "6\tFay\tbeginner\t8\t√1033 ≈ 32.14 cm\t√841 = 29 cm\tback → lid → left",
    ])
  })
}

test "a pupil skips the seeds that clash with puzzles kept in the six places ahead" with scenarios {
  names = "Ada\nBen\tbeginner\t2\nCleo\nDev\nEli\nFay\nGus\tbeginner\t1\nHana\nIvo\tbeginner\t27\n"
  with_tool(() => {
    expect run_class(names) == listing([
      "1\tAda\tbeginner\t3\t√1557 ≈ 39.46 cm\t√1225 = 35 cm\tright → lid → front",
      "2\tBen\tbeginner\t2\t√530 ≈ 23.02 cm\t√400 = 20 cm\tleft → lid → back",
      "3\tCleo\tbeginner\t4\t√964 ≈ 31.05 cm\t√900 = 30 cm\tback → floor → right",
      "4\tDev\tbeginner\t8\t√1033 ≈ 32.14 cm\t√841 = 29 cm\tback → lid → left",
      "5\tEli\tbeginner\t9\t√1972 ≈ 44.41 cm\t√1600 = 40 cm\tback → lid → right",
      "6\tFay\tbeginner\t20\t√361 = 19 cm\t√289 = 17 cm\tleft → lid → front",
      "7\tGus\tbeginner\t1\t√745 ≈ 27.29 cm\t√625 = 25 cm\tright → lid → back",
      "8\tHana\tbeginner\t36\t√1681 = 41 cm\t√1225 = 35 cm\tfront → lid → left",
      "9\tIvo\tbeginner\t27\t√530 ≈ 23.02 cm\t√400 = 20 cm\tfront → lid → right",
    ])
  })
}

test "seeds rise through zero, past one that's kept, at each pupil's own level" with scenarios {
  names = "Ada\nBen\tbeginner\nCleo\nDev\tbeginner\t-1\nEli\n"
  with_tool(() => {
    expect run_class(names, "-l intermediate --seed=-2") == listing([
      "1\tAda\tintermediate\t-2\t√3677 ≈ 60.64 cm\t√3485 ≈ 59.03 cm\tfront → lid → right → back",
      "2\tBen\tbeginner\t0\t√745 ≈ 27.29 cm\t√625 = 25 cm\tfront → floor → left",
      "3\tCleo\tintermediate\t1\t√3016 ≈ 54.92 cm\t√2900 ≈ 53.85 cm\tfront → left → floor → back",
      "4\tDev\tbeginner\t-1\t√442 ≈ 21.02 cm\t√400 = 20 cm\tfront → floor → right",
      "5\tEli\tintermediate\t2\t√5860 ≈ 76.55 cm\t√5608 ≈ 74.89 cm\tfront → right → floor → back",
    ])
  })
}

test "the smallest and largest seeds may be kept, and use up none" with scenarios {
  set_time_limit(120s)
  names = "Ada\tintermediate\t9223372036854775807\nBen\nCleo\texpert\t-9223372036854775808\n"
  with_tool(() => {
    expect run_class(names, "--seed 9223372036854775807") == listing([
      "1\tAda\tintermediate\t9223372036854775807\t√4589 ≈ 67.74 cm\t√4201 ≈ 64.82 cm\tback → floor → left → front",
      "2\tBen\tbeginner\t9223372036854775807\t√909 ≈ 30.15 cm\t√841 = 29 cm\tright → floor → back",
      "3\tCleo\texpert\t-9223372036854775808\t√5501 ≈ 74.17 cm\t√5165 ≈ 71.87 cm\tright → back → floor → front → left",
    ])
  })
}

test "a class is refused if two neighbors keep puzzles that clash" with scenarios {
  (names, options, places) = each(
    ("Ada\t\t2\n\nBen\nCleo\t\t27\n", "", "1 and 3"),
    (
      "Ada\nBen\tbeginner\t2\nCleo\nDev\nFay\nGus\nHana\nIvo\tbeginner\t27\n",
      "--seed 200",
      "2 and 8",
    ),
  )
  reason = "the pupils in places {places} keep puzzles with answers less than 1 cm apart"
  with_tool(() => expect_refusal(names, reason, options))
}

// ---- A pupil between twelve kept puzzles

// Gus is a beginner, and between them the twelve puzzles around him clash with all of his.
const around_gus = """
  Ada\t\t218
  Ben\t\t20
  Cleo\t\t155
  Dev\tintermediate\t129
  Eli\t\t148
  Fay\tintermediate\t61
  Gus
  Hana\t\t183
  Ivo\t\t140
  Jo\tintermediate\t94
  Kim\t\t19
  Lee\t\t45
  Max\tintermediate\t221\n
  """

test "a class is refused if the kept puzzles leave a beginner none" with scenarios {
  with_tool(() => {
    expect_refusal(around_gus, "every puzzle for the pupil in place 7 is too close to a neighbor's")
  })
}

test "a pupil is dealt a puzzle if even one pair of answers is left" with scenarios {
  set_time_limit(120s)
  with_tool(() => {
    without_ada = run_class(around_gus.trim_prefix("Ada\t\t218"))
    expect without_ada.stdout.contains("\tGus\tbeginner\t92\t√900 = 30 cm\t√676 = 26 cm\t")
    expect run_class(around_gus.replace("Gus", "Gus\tintermediate")).exit_code == 0
  })
}

test "an expert between twelve kept puzzles gets one that's within reach" with scenarios {
  set_time_limit(120s)
  names = """
    P1\texpert\t120
    P2\texpert\t613
    P3\texpert\t1106
    P4\texpert\t1395
    P5\texpert\t1007
    P6\texpert\t1049
    P7\texpert\t
    P8\texpert\t1297
    P9\texpert\t1295
    P10\texpert\t991
    P11\texpert\t1193
    P12\texpert\t317
    P13\texpert\t1051
    """
  with_tool(() => {
    expect run_class(names, "--seed 1535") == listing([
      "1\tP1\texpert\t120\t√4628 ≈ 68.03 cm\t√4178 ≈ 64.64 cm\tright → back → floor → front → left",
      "2\tP2\texpert\t613\t√8101 ≈ 90.01 cm\t√7345 ≈ 85.70 cm\tleft → back → lid → front → right",
      "3\tP3\texpert\t1106\t√5193 ≈ 72.06 cm\t√4985 ≈ 70.60 cm\tback → right → floor → left → front",
      "4\tP4\texpert\t1395\t√6266 ≈ 79.16 cm\t√5540 ≈ 74.43 cm\tback → left → lid → right → front",
      "5\tP5\texpert\t1007\t√7234 ≈ 85.05 cm\t√7012 ≈ 83.74 cm\tright → back → floor → front → left",
      "6\tP6\texpert\t1049\t√3917 ≈ 62.59 cm\t√3709 ≈ 60.90 cm\tright → lid → front → floor → left",
      "7\tP7\texpert\t1539\t√7745 ≈ 88.01 cm\t√7569 = 87 cm\tfront → left → floor → right → back",
      "8\tP8\texpert\t1297\t√4904 ≈ 70.03 cm\t√4394 ≈ 66.29 cm\tright → back → floor → front → left",
      "9\tP9\texpert\t1295\t√5485 ≈ 74.06 cm\t√5281 ≈ 72.67 cm\tback → left → floor → right → front",
      "10\tP10\texpert\t991\t√4226 ≈ 65.01 cm\t√4082 ≈ 63.89 cm\tleft → front → floor → back → right",
      "11\tP11\texpert\t1193\t√6893 ≈ 83.02 cm\t√6725 ≈ 82.01 cm\tfront → floor → left → lid → back",
      "12\tP12\texpert\t317\t√3677 ≈ 60.64 cm\t√3425 ≈ 58.52 cm\tfront → right → floor → left → back",
      "13\tP13\texpert\t1051\t√6565 ≈ 81.02 cm\t√5777 ≈ 76.01 cm\tleft → back → floor → front → right",
    ])
  })
}
