#!/usr/bin/env python3
# Makes the largest class with the built program, $PROGRAM, and then the next lesson's, with some
# lines pasted from the first marking list. It starts in an empty folder.
import os
import re
import subprocess
from math import sqrt
from pathlib import Path


def marking_list(lines, seed):
    Path("names.txt").write_text("\n".join("\t".join(cells) for cells in lines))
    command = [os.environ["PROGRAM"], "class", "--names", "names.txt", "-s", seed, "-o", "set"]
    printed = subprocess.check_output(command, encoding="utf-8", timeout=120)
    return [line.split("\t") for line in printed.splitlines()[1:]]


def length(answer):
    return sqrt(int(re.match(r"√(\d+)", answer)[1]))


levels = ["beginner"] * 30 + ["beginner", "intermediate"] * 14 + ["expert"] * 2
before = marking_list([[f"Pupil {i}", level] for i, level in enumerate(levels)], "1")

# A few keep their puzzles, then all but a few, who have twelve to avoid, and then everyone.
for keeping in [range(3, 60, 5), [i for i in range(60) if i % 7 != 6], range(60)]:
    lines = [row[1:4] if i in keeping else row[1:3] for i, row in enumerate(before)]
    after = marking_list(lines, "1000")
    assert len(after) == 60
    for i, row in enumerate(after):
        if i in keeping:
            assert row == before[i], row
        else:
            assert row[:3] == before[i][:3] and int(row[3]) >= 1000, row
        for other in after[i + 1 : i + 7]:
            assert all(abs(length(row[q]) - length(other[q])) >= 1 for q in (4, 5)), (row, other)

    for name in ["sheets", "keys"]:
        pages = Path(f"set/{name}.html").read_text(encoding="utf-8")
        headings = re.findall(r">(\w+) puzzle (\d+)<", pages)
        assert headings == [(row[2].title(), row[3]) for row in after], name
