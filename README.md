# The Gecko's Shortest Walk

Makes shortest-path puzzles for a geometry class. A gecko on one wall of a glass tank wants the
cricket on another, and the best route only appears when the right faces are unfolded.

Each puzzle has two A4 pages, in SVG. The **sheet** shows the measured tank, asks two questions and
has squared paper. The **key** gives the answers, draws the winner in perspective, and compares four
unfoldings with their working, usually ending with a line that leaves the glass and doesn't count.
The part of that line that's off the glass is red, and it can be as small as a dot.

## Running it

    stet build -o tmp/gecko
    tmp/gecko sheet --level beginner --seed 7 --out sheet.svg
    tmp/gecko key --level beginner --seed 7 --out key.svg

The same level and seed always give the same puzzle, and both pages show them in the heading. The
seed is any 64-bit integer, and 1 by default. Without `--out`, the page is printed. The exit code is
2 for a wrong command line, and 1 if the page can't be written.

| Level | The winner crosses | Sides of the tank | The answer |
|-|-|-|-|
| `beginner` (the default) | 3 faces | 10 to 30 cm | a whole number |
| `intermediate` | 4 faces | 15 to 45 cm | usually a square root |
| `expert` | 5 faces | 18 to 60 cm | usually a square root |

## Making a class

Put 1 to 60 pupils in a UTF-8 file, one to a line, in seating order. A name has up to 40 characters,
and may be followed by a tab and that pupil's own level. The others get `--level`.

    $ printf 'Ada\nBen\nCleo\tintermediate\n' > names.txt
    $ tmp/gecko class --names names.txt --level beginner --seed 1 --out tmp/set
    Place  Name  Level         Puzzle  Question 1        Question 2        Route
    1      Ada   beginner      1       √745 ≈ 27.29 cm   √625 = 25 cm      right → lid → back
    2      Ben   beginner      2       √530 ≈ 23.02 cm   √400 = 20 cm      left → lid → back
    3      Cleo  intermediate  3       √2180 ≈ 46.69 cm  √1882 ≈ 43.38 cm  front → floor → right → back

This marking list is always printed, with tabs between its columns. The first pupil gets the seed.
Each later one gets the next seed whose answers are both at least 1 cm from those of the six pupils
before. To make one pupil's puzzle again, give `sheet` or `key` the level and number on their line.

`--out` names a folder for two files, which you print from a browser on A4. **sheets.html** has each
pupil's sheet, with their name and place. **keys.html** has the marking list and then each key. A
class usually takes under a second, unless it has experts: 60 of those take 20 to 40 seconds.

The two files are never from different runs. If a run fails or is killed as it replaces them,
sheets.html may be missing. If a failure has changed either file, its message says so. Run the command
again to get both. Runs that save to one folder at once take turns, and the last one's pages stay.

A class isn't saved to a disk that has no locks, as a few network drives don't. Any old pages stay, and
the message is `gecko: "FOLDER": the disk or system doesn't support that`. Save the class somewhere
else, and copy both files to that disk.

The exit code is 2 for a wrong command line, a bad line in the file, too few or too many pupils, a
class that runs out of seeds, or kept puzzles that can't be fitted in. It's 1 if the names can't be
read, the pages can't be written or the list can't be printed.

### New puzzles for a later lesson

The program doesn't remember earlier lessons. For new puzzles, `--seed` has to be above every number
dealt in earlier lessons, or pupils may get their own old puzzles again, or a classmate's. Here the
first lesson's highest number is 4, so the second starts at 5, and a third would start at 10. Ben keeps
his puzzle, as the next section explains.

    $ printf 'Ada\nBen\nCleo\nDev\n' > names.txt
    $ tmp/gecko class --names names.txt --seed 1 --out tmp/set
    Place  Name  Level     Puzzle  Question 1        Question 2     Route
    1      Ada   beginner  1       √745 ≈ 27.29 cm   √625 = 25 cm   right → lid → back
    2      Ben   beginner  2       √530 ≈ 23.02 cm   √400 = 20 cm   left → lid → back
    3      Cleo  beginner  3       √1557 ≈ 39.46 cm  √1225 = 35 cm  right → lid → front
    4      Dev   beginner  4       √964 ≈ 31.05 cm   √900 = 30 cm   back → floor → right

    $ printf 'Ada\nBen\tbeginner\t2\nCleo\nDev\n' > names.txt
    $ tmp/gecko class --names names.txt --seed 5 --out tmp/set
    Place  Name  Level     Puzzle  Question 1        Question 2     Route
    1      Ada   beginner  5       √1370 ≈ 37.01 cm  √900 = 30 cm   front → lid → left
    2      Ben   beginner  2       √530 ≈ 23.02 cm   √400 = 20 cm   left → lid → back
    3      Cleo  beginner  8       √1033 ≈ 32.14 cm  √841 = 29 cm   back → lid → left
    4      Dev   beginner  9       √1972 ≈ 44.41 cm  √1600 = 40 cm  back → lid → right

### Keeping a puzzle from an earlier lesson

After the level, add a tab and the puzzle's number. You can paste a pupil's Name, Level and Puzzle
from an old marking list. If the level is empty, `--level` applies. Here Cleo keeps her puzzle:

    $ printf 'Ada\nBen\nCleo\tintermediate\t3\nDev\n' > names.txt
    $ tmp/gecko class --names names.txt --seed 100
    Place  Name  Level         Puzzle  Question 1        Question 2        Route
    1      Ada   beginner      100     √442 ≈ 21.02 cm   √400 = 20 cm      back → lid → left
    2      Ben   beginner      101     √1682 ≈ 41.01 cm  √1156 = 34 cm     back → lid → right
    3      Cleo  intermediate  3       √2180 ≈ 46.69 cm  √1882 ≈ 43.38 cm  front → floor → right → back
    4      Dev   beginner      102     √257 ≈ 16.03 cm   √225 = 15 cm      left → lid → back

A kept puzzle uses up no seed. Neighbors still can't copy, so the others skip any seed with an answer
less than 1 cm from that of a puzzle kept within six places, before or after them. The class is
refused if two kept puzzles within six places are that close, or if they leave a beginner no puzzle
at all. The message names the places, so that you can move a pupil or drop a number.

For an intermediate or an expert with a kept puzzle within six places, on either side, at most 500
seeds are tried, counting the one where their search starts. For an expert that takes about a minute.
If none fits, the class is refused, and the message gives the place. Try another `--seed`, or drop a
neighbor's number. Other searches have no limit.

Columns need tabs, and some editors turn those into spaces. A line such as `Cleo    intermediate    3`
is then one name, and Cleo loses her level and her puzzle. The class is still made, but standard error
has a warning for each line whose name ends in a space and a level, perhaps followed by spaces and a
number. Other pastes aren't noticed, such as one with an empty level.

## What's proved

These hold for every tank, of any size.

- Unfolding never stretches a face, tears it from the one before or folds it back over that one.
- A line counts if every point of it is on its unfolded faces, and only then. No good line is
  refused.
- Every sequence of different glass faces from the gecko to the cricket is tried, and no other.
- The winner is one of those unfoldings, and its exact squared length is less than that of every
  other line that stays on its faces. The obvious route is the shortest of those over the fewest
  faces.

To make a puzzle, the program draws tanks at random and checks each, until one passes. In every
puzzle that passes:

- The tank's sides are in its level's range, and both animals' noses are 2 cm or more from every edge
  of their walls.
- The winner crosses its level's number of faces. It crosses more faces than the obvious route, and
  is at least 1 cm shorter.
- A beginner's shortest walk is a whole number of centimeters.

In every class that's made:

- Pupils within six places of each other have exact answers that are at least 1 cm apart, on each
  question.
- The pupils stay in order, and each has one puzzle: the one that their level and seed stand for.
- A pupil with a puzzle number has that number as their seed, and so keeps that puzzle.
- The other pupils' seeds rise from place to place, and none is below `--seed`. If nobody has a
  number, the first pupil has `--seed` itself.

Whether a class is made or refused, the search for an intermediate or an expert with a kept puzzle
within six places tries at most 500 seeds. No other search is stopped by that limit.

The proofs start after the command line and the names file have been read. They stop at each puzzle's
measurements and answers, and don't reach the pages or the marking list. They compare only straight
lines on unfoldings. Apart from that limit, they say nothing of a class that's refused, or a run that
crashes or never ends.

## What's only tested

- That no walk of any shape beats the winner. The tests compare it with a search that walks between
  knots on the tank's edges and unfolds nothing, on tanks with sides of 2 to 60 cm. On 24 seeds, the
  same search solves both questions from the sheet's story, and has to get the key's answers.
- Which faces are glass in each kind of tank, which faces meet, and how far a spot is from each
  face. The proofs take these as given.
- That the search finds a puzzle. It has no limit on its tries. The slowest of 1,000 expert seeds
  took about a second.
- That a seed keeps its puzzle from one version to the next. The tests hold 24 puzzles in full, and
  test/seeds.sh holds checksums of the stories of 652.
- The words and pictures, which are read back from the SVG of those 24 puzzles: the story, the
  answers and their working, the choice of unfoldings, the tank's labels, the animals' places, the
  routes in perspective, the wall cards, and each unfolding's faces, scale and red part. Both pages
  have to show the tank from the same angle, with glass that can be seen through.
- That no word is hidden by another, or by a line or an animal. This is tried on seeds drawn at
  random, with Helvetica's letter widths.
- Reading the command line and the names file, and warning of lines that have lost their tabs.
- That a kept puzzle uses up no seed, that a class skips no seed that it could have used, and that
  it's only refused when it should be. The tests compare the seeds with those of a simpler version.
  That a search uses all of its tries before it gives up is tested with small limits, and with the
  real one by slow/long_search.sh, which takes minutes and has to be run by hand.
- That a beginner has just 238 possible pairs of answers, which is how the program knows when none is
  left. The list is compared with every puzzle around one corner of the largest tank, and with seeds
  drawn at random.
- That a pupil's pages are those of `sheet` and `key` plus a name and a place, and that their line in
  the marking list has their key's answers.
- That a stopped run never leaves two runs' pages, that a failure says whether they've changed, and
  that a full disk leaves the old pair. A simulation tries a kill, a power cut and a disk error at each
  step of a save, and test/stopped.py tries kills and errors on a real disk.
- That runs which save to one folder at once all succeed, and leave one's pages and no other file, and
  that a killed one holds up no other. They take turns by a lock on the folder, which on a network
  drive may not keep out another computer.
- That each sheet or key of a class prints on one A4 page, with no blank ones, and that the widest
  names touch nothing. test/class.py tries this in Chromium alone, with the fonts that it has.

Nothing else checks how a page looks.
