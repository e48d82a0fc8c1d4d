# Notes

## Open questions about the spec
1. **What if the disk has no locks,** as a few network drives don't? Two runs couldn't take turns
   there, so to keep rule 12, saving a class to it fails with exit code 1 and leaves the old pair.
   Would you rather it saved anyway, and risked mixing two runs that start together?

## What must always hold
1. No walk over the glass is shorter than the key's answer, and lengths are compared exactly.
2. A straight line that leaves its unfolded faces never counts.
3. The gecko never sets foot on a face that isn't glass.
4. Every puzzle has a surprise: one route wins outright, and it beats the obvious one.
5. On a beginner's sheet, the answer is a whole number.
6. The sheet gives all the measurements that a pupil needs, and the key answers that same puzzle.
7. A level and a seed give the same puzzle in every version, since a key may be printed weeks after
   its sheet.
8. Pupils within six places of each other can't copy: on each question, their answers are at least
   1 cm apart.
9. A pupil's sheet, key and line in the marking list are all of one puzzle, the one that `sheet` and
   `key` make for that level and seed.
10. A pupil with a number is never handed any other puzzle.
11. A names file that was accepted before there were numbers still makes the same class.
12. The sheets and keys in a folder are never from different runs.

## Other rules
- The obvious route is the shortest of those that cross the fewest faces: two faces if the walls are
  neighbors, and three if they face each other. An "unexpected" route crosses more.
- The allowed faces are those that are glass. The four walls always are. A tank may have an open top
  or a floor of sand, and its sheet says so.
- A line that just touches a corner doesn't leave its faces, since a gecko could walk it.
- The winner is strictly shorter than the second-best route, but needs no margin over it. It may win
  by under a millimeter.
- Beginners get no larger tank than 30 cm, though that leaves them few different answers.
- The seed chooses whether the tank is all glass, has no lid or has a sand floor, each as often.
- The animals sit on two different walls, never on the floor or the lid. Their noses are a whole
  number of centimeters from each edge, and 2 cm at least. The glass has no thickness.
- If several routes tie for the obvious one, the key calls the first that it tried obvious.
- The key's unfoldings are the winner, the obvious route, the best of the other routes and the
  shortest line that doesn't count. If there's none of one of the last two kinds, it shows two of
  the other.
- The key shows the tank from the same angle as the sheet, and at the same size.
- In an unfolding, a face's name keeps clear of the lines, numbers and animals. On a narrow face it
  may run upward, or be smaller. A side's number is written on top, and may cover part of an animal.
- `--out` replaces a file that's already there.

### A class
- A pupil with a number keeps the puzzle of their level with that seed, and uses up no seed. So the
  same seed may be dealt to someone else, if their puzzles don't clash or they sit far enough apart.
- Each of the others is dealt the lowest seed whose puzzle, at their own level, clashes with none of
  the six before them and none that's kept in the six places after them, at any level. The search
  starts at the given seed for the first of them, and then just above the last seed dealt.
- Two puzzles clash if their exact answers to question 1 are less than 1 cm apart, or those to
  question 2 are. 29 and 30 don't clash.
- The names file may have a leading byte order mark, a carriage return at the end of any line, spaces
  around a name, a level or a number, and lines of only spaces and tabs, however many. Only U+0020
  counts as a space, and spaces inside a name are kept. Two pupils may share a name.
- A number is the digits 0 to 9, perhaps after a minus sign but never a plus, and fits in 64 bits.
  Leading zeros aren't printed. An empty third column means no number.
- A line is bad if it has a third tab, a third column that's neither empty nor a number, a level that
  isn't spelled as `--level` takes it, or a name that's empty, has over 40 code points or has a
  control character (U+0000 to U+001F and U+007F to U+009F). The first bad line is reported, by its
  number among all of the file's lines.
- Warnings about lost tabs come once the whole names file is accepted, and before any dealing. So a
  class that's then refused still gets them, and a file with a bad line doesn't. They go by the name
  alone, even if other columns follow it, and its number may be too large for a seed.
- A class is refused if it would need a seed above the largest, if two kept puzzles within six places
  clash, if a beginner's neighbors clash with every puzzle there is, or if a search reaches its limit
  of 500 seeds. Earlier pupils aren't dealt again to make room. A refused class writes nothing, and no
  failure prints a list.
- If a search's 500th seed is also the largest, the message is the one about the limit.
- sheets.html has no answers anywhere. Each sheet or key is its puzzle's usual page, with the pupil's
  name and place above the heading, and prints on exactly one A4 page. A name that might not fit is
  written smaller.
- Both files are written in full before either old one is touched. So a full disk leaves the old pair,
  as does a read-only file, a link or a folder in either one's place.
- It's sheets.html that a stopped run may leave missing, and it then comes back with a new file's
  permissions. Such a run may also leave hidden files, which the next one removes.
- A list that can't be printed after the pages are saved counts as a failure that has changed them.
- `sheet` and `key` refuse `--names`.
