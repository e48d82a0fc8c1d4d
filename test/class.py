#!/usr/bin/env python3
# Makes the largest classes with the built program, $PROGRAM, and prints their pages from Chromium.
# It starts in an empty folder.
import os
import re
import shutil
import subprocess
import zlib
from pathlib import Path


def make_class(lines, *options):
    Path("names.txt").write_text("\n".join(lines), encoding="utf-8")
    command = [os.environ["PROGRAM"], "class", "--names", "names.txt", *options]
    return subprocess.run(command, capture_output=True, encoding="utf-8")


def chromium(path, option):
    # It can't start its sandbox as root, and it only opens the files that are made here.
    flags = ["--headless", "--no-sandbox", "--user-data-dir=profile", "--no-pdf-header-footer"]
    command = ["chromium", *flags, option, Path(path).resolve().as_uri()]
    return subprocess.run(command, capture_output=True, check=True, timeout=120).stdout.decode()


# Returns a letter for each printed page: P for a picture, T for only text, and B if it's blank.
def printed_pages(path):
    chromium(path, "--print-to-pdf=printed.pdf")
    pdf = Path("printed.pdf").read_bytes()
    kinds = ""
    page = rb"/MediaBox \[0 0 (\S+) (\S+)\].*?/Contents (\d+) 0 R"
    for width, height, number in re.findall(page, pdf, re.S):
        assert (round(float(width)), round(float(height))) == (595, 842), "the page isn't A4"
        start = pdf.index(b"stream\n", pdf.index(b"\n" + number + b" 0 obj")) + 7
        operators = set(zlib.decompressobj().decompress(pdf[start:]).split())
        kinds += "B" if b"BT" not in operators else "P" if b"S" in operators else "T"
    return kinds


MEASURE = """<script>
const faults = [], box = element => element.getBoundingClientRect();
const meet = (a, b) => a.left <= b.right && b.left <= a.right && a.top <= b.bottom && b.top <= a.bottom;
const names = document.querySelectorAll(".name text");
for (const name of names) {
  const picture = name.closest("svg"), words = name.textContent;
  if (box(name).right > box(picture).right || box(name).top < box(picture).top) faults.push(words + " is cut off");
  if (name.getNumberOfChars() != words.length) faults.push(words + " has lost a space");
  for (const other of picture.querySelectorAll("text, polyline, polygon")) {
    if (other != name && meet(box(name), box(other))) faults.push(words + " touches " + other.outerHTML);
  }
}
for (const table of document.querySelectorAll("table")) {
  if (box(table).right > 200 / 25.4 * 96) faults.push("the list is too wide");
}
document.body.textContent = `${names.length} names, faults: [${faults}]`;
</script>"""


def measured(path):
    Path("measured.html").write_bytes(Path(path).read_bytes() + MEASURE.encode())
    return re.search("<body>(.*)</body>", chromium("measured.html", "--dump-dom"), re.S)[1]


assert make_class(["Ada"] * 61, "--out", "refused").returncode == 2
assert not Path("refused").exists()

# Keys that can't be saved leave no sheets either.
os.makedirs("blocked/keys.html")
blocked = make_class(["Ada"], "--out", "blocked")
assert (blocked.returncode, blocked.stdout, os.listdir("blocked")) == (1, "", ["keys.html"])

assert make_class(["Ada"], "--out", "one").returncode == 0

# This class has the widest names and seeds, and every level.
names = [letter * 40 for letter in "W@ÆЩ漢🦎‱"] + ["Tom  &  <Jo>", "שרה כהן", "Zoë O'Neil"]
levels = ["beginner", "intermediate"] * 29 + ["expert"] * 2
lines = [f"{name}\t{level}" for name, level in zip(names * 6, levels)]
full = make_class(lines, "--seed=-9223372036854775808", "--out", "full")
assert (full.returncode, len(full.stdout.splitlines())) == (0, 61)

if not shutil.which("chromium"):
    Path(os.environ["SKIP_FILE"]).write_text("the pages can't be printed without Chromium")
    raise SystemExit

for folder, count, list_pages in [("one", 1, "T"), ("full", 60, "T{2,}")]:
    for name, before in [("sheets", ""), ("keys", list_pages)]:
        path = f"{folder}/{name}.html"
        pages, found = printed_pages(path), measured(path)
        assert re.fullmatch(before + "P" * count, pages), (path, pages)
        assert found.strip() == f"{count} names, faults: []", (path, found)
