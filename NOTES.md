# Notes

## What must always hold
1. No walk over the glass is shorter than the key's answer, and lengths are compared exactly.
2. The gecko never leaves the glass. It sets foot on no other face, and a straight line that leaves
   its unfolded faces never counts.
3. Every puzzle has a surprise: one route wins outright, and it beats the obvious one.
4. On a beginner's sheet, the answer is a whole number.
5. A sheet gives all the measurements that a pupil needs. The sheet, its key and any line for it in a
   marking list are all of one puzzle, the one that their level and seed stand for.
6. A level and a seed give the same puzzle in every version, since a key may be printed weeks after
   its sheet.
7. Pupils within six places of each other can't copy: on each question, their answers are at least
   1 cm apart.
8. A pupil with a number is never handed any other puzzle.
9. The sheets and keys in a folder are never from different runs.

## Other rules
These are the rules that neither SPEC.md nor README.md gives.

### A puzzle
- The four walls are always glass. The seed chooses whether the tank is all glass, has no lid or has
  a sand floor, each as often, and the sheet says which. The glass has no thickness.
- The animals sit on two different walls, never on the floor or the lid. Their noses are a whole
  number of centimeters from each edge.
- A line that just touches a corner doesn't leave its faces, since a gecko could walk it.
- The obvious route crosses two faces if the animals' walls are neighbors, and three if they face each
  other. If several routes tie for it, the key calls the first that it tried obvious.
- The winner needs no margin over the second-best route, and may win by under a millimeter.

### The pages
- The key's unfoldings are the winner, the obvious route, the best of the other routes and the
  shortest line that doesn't count. If there's none of one of the last two kinds, it shows two of
  the other.
- The key shows the tank at the same size as the sheet does.
- On a narrow face of an unfolding, the face's name may run upward, or be smaller. A side's number is
  written on top, and may cover part of an animal.
- In a class's pages, the pupil's name and place are above the heading, and a name that might not fit
  is written smaller. sheets.html has no answers anywhere.

### The names file
- `sheet` and `key` refuse `--names`.
- The file may have a leading byte order mark, a carriage return at the end of any line, spaces around
  a name, a level or a number, and lines of only spaces and tabs, however many. Only U+0020 counts as
  a space, and spaces inside a name are kept. Two pupils may share a name.
- A number is the digits 0 to 9, perhaps after a minus sign but never a plus, and fits in 64 bits.
  Leading zeros aren't printed. An empty third column means no number.
- A line is bad if it has a third tab, a third column that's neither empty nor a number, a level that
  isn't spelled as `--level` takes it, or a name that's empty, has over 40 code points or has a
  control character (U+0000 to U+001F and U+007F to U+009F). The first bad line is reported, by its
  number among all of the file's lines.
- Warnings about lost tabs come once the whole file is accepted, and before any dealing. So a class
  that's then refused still gets them, and a file with a bad line doesn't. They go by the name alone,
  even if other columns follow it, and its number may be too large for a seed.

### Dealing
- Neighbors' exact answers are compared whatever their levels. Answers of 29 and 30 cm are far enough
  apart.
- Each search starts just above the last seed that was dealt, or at `--seed` if none has been. Earlier
  pupils aren't dealt again to make room.
- A seed that one pupil keeps may be dealt to another, if their answers are far enough apart or they
  aren't neighbors.
- If a search's 500th seed is also the largest, the message is the one about the limit.
- A refused class writes nothing, and no failure prints a list.

### Saving
- `--out` replaces a file that's already there.
- A class's two files are written in full before either old one is touched. So a read-only file, a
  link or a folder in either one's place leaves the old pair, as a full disk does.
- If a stopped run leaves sheets.html missing, it comes back with a new file's permissions. Such a run
  may also leave hidden files, which the next one removes.
- A list that can't be printed after the pages are saved counts as a failure that has changed them.
