#!/usr/bin/env python3
# Stops the built program, $PROGRAM, as it replaces a class's pages on a real disk. strace makes a
# system call fail, or kills the program there. It starts in an empty folder.
import os
import re
import subprocess
from pathlib import Path

RENAME = "/^rename"


def save(seed, fault=None):
    command = [os.environ["PROGRAM"], "class", "--names", "names.txt", "-s", seed, "-o", "set"]
    tracer = ["strace", "-f", "-o", os.devnull, f"--inject={fault}"] if fault else []
    return subprocess.run(tracer + command, capture_output=True, encoding="utf-8", timeout=60)


# Returns Ada's puzzle in each of the files that are there.
def puzzles():
    return [re.search(rb"puzzle (\d+)<", p.read_bytes())[1] for p in Path("set").glob("*.html")]


# A whole run also has to clear away whatever the last one left.
def save_old_pair():
    assert save("100").returncode == 0
    assert sorted(os.listdir("set")) == ["keys.html", "sheets.html"] and puzzles() == [b"100"] * 2


if subprocess.run("strace true", shell=True, capture_output=True).returncode != 0:
    Path(os.environ["SKIP_FILE"]).write_text("a run can't be stopped partway without strace")
    raise SystemExit

Path("names.txt").write_text("Ada\nBen\n")

for call in [RENAME, "/^unlink", "fsync"]:
    for stop in ["error=EIO", "signal=KILL"]:
        for turn in range(1, 20):
            save_old_pair()
            fault = f"{call}:{stop}:when={turn}"
            ran = save("200", fault)
            if ran.returncode == 0:
                break

            assert len(set(puzzles())) == 1, (fault, puzzles())
            if stop == "error=EIO":
                has_changed = puzzles() != [b"100"] * 2
                assert (ran.returncode, ran.stdout) == (1, ""), (fault, ran)
                assert ("have changed, so run" in ran.stderr) == has_changed, (fault, ran)

        assert ran.returncode == 0 and puzzles() == [b"200"] * 2, (fault, ran)

# A full disk may not show until a file is synced, or even renamed.
for call in ["pwrite64:when=2+", "fsync:when=2+", "fsync:when=3", RENAME]:
    save_old_pair()
    ran = save("200", f"{call}:error=ENOSPC")
    assert ran.returncode == 1 and "changed" not in ran.stderr, (call, ran)
    assert len(os.listdir("set")) == 2 and puzzles() == [b"100"] * 2, call
