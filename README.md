# The Gecko's Shortest Walk

This program makes shortest-path puzzles for a geometry class. A gecko on one wall of a glass tank
wants to reach a cricket on another, and the best route only appears when the right faces are
unfolded. You give it your pupils' names, and it makes each of them a puzzle whose answers can't be
copied from a neighbor.

Each puzzle has two A4 pages. The **sheet** is for the pupil. It shows the measured tank, has squared
paper and asks two questions: how long is the obvious walk, which is the best over the fewest faces,
and how long is the shortest walk of all? The **key** is for you. It gives the answers, draws the
winner in perspective and compares four unfoldings, with their working. The last of those is usually a
line that leaves the glass, and so doesn't count. The part that's off the glass is red, and it can be
as small as a dot.

## Making a class

Build the program, put your pupils in a file in seating order, and run `class`. Type these commands in
the project's folder, without the `$`.

    $ stet build -o tmp/gecko
    $ printf 'Ada\nBen\nCleo\nDev\n' > tmp/names.txt
    $ tmp/gecko class --names tmp/names.txt --out tmp/week1
    Place  Name  Level     Puzzle  Question 1        Question 2     Route
    1      Ada   beginner  1       √745 ≈ 27.29 cm   √625 = 25 cm   right → lid → back
    2      Ben   beginner  2       √530 ≈ 23.02 cm   √400 = 20 cm   left → lid → back
    3      Cleo  beginner  3       √1557 ≈ 39.46 cm  √1225 = 35 cm  right → lid → front
    4      Dev   beginner  4       √964 ≈ 31.05 cm   √900 = 30 cm   back → floor → right

That's the marking list. It's printed with tabs between its columns, which are lined up here. The
pages are now in two files, which you open in a browser and print on A4.

- **tmp/week1/sheets.html** has each pupil's sheet, with their name and place.
- **tmp/week1/keys.html** has the marking list, and then each pupil's key.

Without `--out`, you get only the list. A class usually takes under a second, unless it has experts:
60 of those take 20 to 40 seconds.

### Getting new puzzles next week

Each puzzle has a number, which is also called its seed. The first pupil is dealt the one in `--seed`,
which is 1 by default. Each later pupil gets the next number whose answers are both at least 1 cm from
those of the six pupils before them.

The program doesn't remember earlier lessons. For new puzzles, `--seed` has to be above every number
dealt in earlier lessons, or pupils may get their own old puzzles again, or a classmate's. The first
lesson ended at 4, so the second starts at 5. That ends at 11, so the third will start at 12.

    $ tmp/gecko class --names tmp/names.txt --seed 5 --out tmp/week2
    Place  Name  Level     Puzzle  Question 1        Question 2     Route
    1      Ada   beginner  5       √1370 ≈ 37.01 cm  √900 = 30 cm   front → lid → left
    2      Ben   beginner  8       √1033 ≈ 32.14 cm  √841 = 29 cm   back → lid → left
    3      Cleo  beginner  9       √1972 ≈ 44.41 cm  √1600 = 40 cm  back → lid → right
    4      Dev   beginner  11      √701 ≈ 26.48 cm   √625 = 25 cm   left → floor → front

### Choosing levels

Everyone is a beginner unless you give `--level`, as in `--level intermediate`.

| Level | The winner crosses | Sides of the tank | The answer |
|-|-|-|-|
| `beginner` | 3 faces | 10 to 30 cm | a whole number |
| `intermediate` | 4 faces | 15 to 45 cm | usually a square root |
| `expert` | 5 faces | 18 to 60 cm | usually a square root |

The names file is UTF-8 text, with a line for each of 1 to 60 pupils. A name has up to 40 characters.
To give one pupil a level of their own, follow their name with a tab and that level.

### Letting a pupil keep a puzzle

After the level, add another tab and the puzzle's number. You can paste a pupil's Name, Level and
Puzzle from an old marking list. If the level is empty, `--level` applies. Here Ben keeps his puzzle
from the first lesson, and Cleo moves up a level.

    $ printf 'Ada\nBen\tbeginner\t2\nCleo\tintermediate\nDev\n' > tmp/names.txt
    $ tmp/gecko class --names tmp/names.txt --seed 12 --out tmp/week3
    Place  Name  Level         Puzzle  Question 1        Question 2        Route
    1      Ada   beginner      12      √1049 ≈ 32.39 cm  √841 = 29 cm      front → lid → left
    2      Ben   beginner      2       √530 ≈ 23.02 cm   √400 = 20 cm      left → lid → back
    3      Cleo  intermediate  13      √4420 ≈ 66.48 cm  √4058 ≈ 63.70 cm  front → lid → right → back
    4      Dev   beginner      16      √733 ≈ 27.07 cm   √625 = 25 cm      back → lid → right

A kept puzzle uses up no seed. Neighbors still can't copy, so the others skip any seed with an answer
less than 1 cm from that of a puzzle kept within six places, before or after them.

## Making a single page

`sheet` and `key` each make one page, as SVG. To make a pupil's puzzle again, give them the level and
the number on that pupil's line.

    $ tmp/gecko sheet --level beginner --seed 2 --out tmp/sheet.svg
    $ tmp/gecko key --level beginner --seed 2 --out tmp/key.svg

The same level and seed always give the same puzzle, and both pages show them in the heading. A seed
is any 64-bit integer. Without `--out`, the page goes to standard output.

## When something goes wrong

The exit code is 2 for a wrong command line, a bad line in the names file, too few or too many pupils,
or a class that's refused. It's 1 if the names can't be read, a page can't be written or the list
can't be printed.

### A line has lost its tabs

Columns need tabs, and some editors turn those into spaces. A line such as `Cleo    intermediate    3`
is then one name, and Cleo loses her level and her puzzle. The class is still made, but standard error
has a warning for each line whose name ends in a space and a level, perhaps followed by spaces and a
number. Other pastes aren't noticed, such as one with an empty level.

### A class is refused

There are four reasons, and the message names the places concerned.

- Two pupils within six places keep puzzles with answers less than 1 cm apart. Move one of them, or
  drop a number.
- The kept puzzles nearby leave a beginner no puzzle at all. Move a pupil, or drop a number.
- An intermediate or an expert has a kept puzzle within six places, on either side, and none of 500
  seeds fits, counting the one where their search starts. For an expert that takes a minute or two. Try
  another `--seed`, or drop a neighbor's number. Other searches have no limit.
- A pupil would need a seed above the largest. Start from a lower `--seed`.

### The pages can't be saved

A folder's two files are never from different runs. If a run fails or is killed as it replaces them,
sheets.html may be missing. If a failure has changed either file, its message says so. Run the command
again to get both. A full disk leaves the old pair.

Runs that save to one folder at once take turns, and the last one's pages stay. They do that by a lock
on the folder, which on a network drive may not keep out another computer. A few network drives have
no locks at all, and a class isn't saved to such a disk. Any old pages stay, and the message names the
folder:

    gecko: "tmp/week1": the disk or system doesn't support that

Save the class somewhere else, and then copy both files to that disk.

## What's proved

These hold for every tank, of any size.

- Unfolding never stretches a face, tears it from the one before or folds it back over that one.
- A line counts if every point of it is on its unfolded faces, and only then. No good line is
  refused.
- Every sequence of different glass faces from the gecko to the cricket is tried, and no other.
- The winner is one of those unfoldings, and its exact squared length is less than that of every
  other line that stays on its faces. The obvious route is the shortest of those over the fewest
  faces.

To make a puzzle, the program draws tanks at random and checks each, until one passes. In every
puzzle that passes:

- The tank's sides are in its level's range, and both animals' noses are 2 cm or more from every edge
  of their walls.
- The winner crosses its level's number of faces. It crosses more faces than the obvious route, and
  is at least 1 cm shorter.
- A beginner's shortest walk is a whole number of centimeters.

In every class that's made:

- Pupils within six places of each other have exact answers that are at least 1 cm apart, on each
  question.
- The pupils stay in order, and each has one puzzle: the one that their level and seed stand for.
- A pupil with a puzzle number has that number as their seed, and so keeps that puzzle.
- The other pupils' seeds rise from place to place, and none is below `--seed`. If nobody has a
  number, the first pupil has `--seed` itself.

Whether a class is made or refused, the search for an intermediate or an expert with a kept puzzle
within six places tries at most 500 seeds. No other search is stopped by that limit.

The proofs start after the command line and the names file have been read. They stop at each puzzle's
measurements and answers, and don't reach the pages or the marking list. They compare only straight
lines on unfoldings. Apart from that limit, they say nothing of a class that's refused, or a run that
crashes or never ends.

## What's only tested

### The puzzles

- No walk of any shape beats the winner. The tests compare it with a search that walks between knots
  on the tank's edges and unfolds nothing, on tanks with sides of 2 to 60 cm. On 24 seeds, that search
  also solves both questions from the sheet's story, and has to get the key's answers.
- The program knows which faces are glass, which faces meet and how far a spot is from each face. The
  proofs take these as given.
- The search finds a puzzle for each seed, though it has no limit on its tries. The slowest of 1,000
  expert seeds took about a second.
- A seed keeps its puzzle from one version to the next. The tests hold 24 puzzles in full, and
  test/seeds.sh holds checksums of the stories of 652.

### The pages

- The words and the pictures match the puzzle. The tests read 24 puzzles back from their SVG: the
  story, the answers and their working, the tank's labels, the animals, the routes, the wall cards,
  and the choice of unfoldings, with their faces, scale and red parts.
- Both pages show the tank from the same angle, with glass that can be seen through.
- No word is hidden by another, or by a line or an animal. This is tried on random seeds, with
  Helvetica's letter widths.
- A pupil's pages are those of `sheet` and `key`, plus a name and a place. Their line in the marking
  list has their key's answers.
- Each sheet or key of a class prints on one A4 page, with no blank ones, and the widest names touch
  nothing. test/class.py tries this in Chromium alone, with the fonts that it has.

Nothing else checks how a page looks.

### Reading and dealing

- The command line and the names file are read correctly, and lines that have lost their tabs get
  their warnings.
- A kept puzzle uses up no seed, no seed that fits is skipped, and a class is only refused when it
  should be. The tests compare the seeds with those of a simpler version.
- A search uses all of its tries before it gives up. The tests try small limits. slow/long_search.sh
  tries the real one, but it takes minutes and has to be run by hand.
- A beginner has just 238 possible pairs of answers, which is how the program knows when none is left.
  The list is compared with every puzzle around one corner of the largest tank, and with random seeds.

### Saving

- A stopped run never leaves two runs' pages, a failure says whether they've changed, and a full disk
  leaves the old pair. A simulation tries a kill, a power cut and a disk error at each step of a save,
  and test/stopped.py tries kills and errors on a real disk.
- Runs that save to one folder at once all succeed, and leave one's pages and no other file. A killed
  run holds up no other.

`stet prove --thorough` checks the proofs, and `stet test --thorough --scripts` runs the tests.
