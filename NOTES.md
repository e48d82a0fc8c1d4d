# Notes

## Open questions about the spec
- **Which route is "the obvious one"?** We take the shortest of the routes that cross the fewest
  faces: two faces if the walls are neighbors, and three if they face each other. An "unexpected"
  route crosses more faces than that.
- **Which faces are "allowed"?** Those that are glass. The four walls always are. A tank may have
  an open top or a floor of sand, and its sheet says so.
- **Does a line that just touches a corner leave its faces?** We say no, since a gecko could walk it.
  It never changes an answer, only the key's other unfoldings and its count of them.
- **Should the winner also beat the second-best route by a margin?** We only ask that it's strictly
  shorter. In about one expert puzzle in seven it wins by under a millimeter, so a pupil has to
  calculate, and can't measure. A margin would change the puzzles of those seeds (rule 7).
- **Do beginners need more varied answers?** Few whole-number triangles fit a 30 cm tank. The first
  1,000 seeds have 13 different answers, and two in three are 20, 25, 29 or 30. Larger tanks would
  give more, but would change every beginner's puzzle (rule 7).

## What must always hold
1. No walk over the glass is shorter than the key's answer, and lengths are compared exactly.
2. A straight line that leaves its unfolded faces never counts.
3. The gecko never sets foot on a face that isn't glass.
4. Every puzzle has a surprise: one route wins outright, and it beats the obvious one.
5. On a beginner's sheet, the answer is a whole number.
6. The sheet gives all the measurements that a pupil needs, and the key answers that same puzzle.
7. A level and a seed give the same puzzle in every version, since a key may be printed weeks after
   its sheet.

## Other rules
- The seed chooses whether the tank is all glass, has no lid or has a sand floor, each as often.
- The animals sit on two different walls, never on the floor or the lid. Their noses are a whole
  number of centimeters from each edge, and 2 cm at least. The glass has no thickness.
- If several routes tie for the obvious one, the key calls the first that it tried obvious.
- The key's unfoldings are the winner, the obvious route, the best of the other routes and the
  shortest line that doesn't count. If there's none of one of the last two kinds, it shows two of
  the other.
- The key shows the tank from the same angle as the sheet, and at the same size.
- In an unfolding, a face's name keeps clear of the lines, numbers and animals. On a narrow face it
  may run upward, or be smaller. A side's number is written on top, and may cover part of an animal.
- `--out` replaces a file that's already there.
