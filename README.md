# The Gecko's Shortest Walk

Makes shortest-path puzzles for a geometry class. A gecko on one wall of a glass tank wants the
cricket on another, and the best route only appears when the right faces are unfolded.

Each puzzle has two A4 pages, in SVG. The **sheet** shows the measured tank, asks two questions and
has squared paper. The **key** gives the answers, draws the winner in perspective, and compares four
unfoldings with their working, usually ending with a line that leaves the glass and doesn't count.

## Running it

    stet build -o tmp/gecko
    tmp/gecko sheet --level beginner --seed 7 --out sheet.svg
    tmp/gecko key --level beginner --seed 7 --out key.svg

The same level and seed always give the same puzzle, and both pages show them in the heading. The
seed is any 64-bit integer, and 1 by default. Without `--out`, the page is printed. The exit code is
2 for a wrong command line, and 1 if the page can't be written.

| Level | The winner crosses | Sides of the tank | The answer |
|-|-|-|-|
| `beginner` (the default) | 3 faces | 10 to 30 cm | a whole number |
| `intermediate` | 4 faces | 15 to 45 cm | usually a square root |
| `expert` | 5 faces | 18 to 60 cm | usually a square root |

## What's proved

- Unfolding never stretches a face, tears it from the one before or folds it back over that one.
- A line only counts if every point of it is on its unfolded faces.
- Every sequence of different glass faces from the gecko to the cricket is tried, and no other.
- The winner is one of those unfoldings, and its exact squared length is less than that of every
  other line that counts. The obvious route is the shortest of those over the fewest faces.
- The program checks each tank that it draws, and keeps none unless the winner crosses more faces
  than the obvious route and is shorter, and for a beginner, is a whole number long.

## What's only tested

- That no walk of any shape beats the winner, and that no line is refused wrongly. The tests compare
  the answers with a search that walks between knots on the tank's edges and unfolds nothing.
- Which faces are glass in each kind of tank, and how far a spot is from each face.
- That the winner saves at least 1 cm, and that the search finds a puzzle. It has no limit on its
  tries. The slowest of 1,000 expert seeds took about a second.
- The words and pictures. One test solves the story on the sheet, and compares that with the key.
