// Shows that a chain of different faces unfolds into a staircase: it never goes both east and west,
// or both north and south. So it can't curl round and offer a line a way past one of its hinges.
import ./unfolding { Heading, Unfolding }

// Returns the direction from the panel before this one to this one.
pub spec fn step(line: Unfolding, i: Int) -> Heading {
  line.panels[i - 1].heading_to(line.panels[i].face)
}

// Returns true if no step goes against this direction.
pub spec fn tends(line: Unfolding, heading: Heading) -> Bool {
  every i in 1..line.panels.size { step(line, i) != heading.reversed() }
}

// Once the chain has stepped one way, the face behind it is always one that it has been on.
proof fn cannot_turn_back(line: Unfolding, first: Int, later: Int) {
  require line.is_chain(), line.repeats_no_face(), 1 <= first <= later < line.panels.size

  spec back = step(line, first).reversed()
  claim step(line, later) != back
  claim any i in 0..later { line.panels[i].face == line.panels[later].beyond(back) }

  if later > first { cannot_turn_back(line, first, later - 1) }
}

pub proof fn tends_one_way(line: Unfolding, heading: Heading) {
  require line.is_chain(), line.repeats_no_face()
  claim tends(line, heading) or tends(line, heading.reversed())

  prove every i in 1..line.panels.size, j in 1..=i {
    step(line, i) != step(line, j).reversed()
  } by {
    cannot_turn_back(line, j, i)
  }
}

// Both edges of a later panel are at least as far along as those of an earlier one.
pub proof fn advances(line: Unfolding, heading: Heading, earlier: Int, later: Int) {
  require line.is_chain(), tends(line, heading), 0 <= earlier <= later < line.panels.size
  claim line.panels[earlier].reach(heading) <= line.panels[later].reach(heading)
  claim line.panels[earlier].reach(heading.reversed())
    >= line.panels[later].reach(heading.reversed())

  if earlier < later { advances(line, heading, earlier, later - 1) }
}
