// Finds the fewest moves from a start to a goal, by searching from both until the searches meet.
import parallel
import ./alike { Merged }
import ./finish
import ./moves { Rules }
import ./packed { Arrangement }
import ./referee { Answer }
import ./sweep { Sweep }
import ./yard { Goal, Layout, Move, Yard }

// Returns none if the goal can't be reached. It fails rather than hold over `limit` arrangements.
pub fn solve(plan: Yard, start: Layout, goal: Goal, limit: Int) -> Answer? {
  merged = Merged.of(plan, goal)
  way = try search(merged.plan, merged.pack(start), goal, limit)
  refereed(plan, start, goal, way)
}

pub fn refereed(plan: Yard, start: Layout, goal: Goal, way: [Move]) -> Answer {
  referee.replay(plan, start, goal, way) catch foul {
    panic("the referee refused the search's answer: {foul}")
  }
}

fn search(plan: Yard, start: Arrangement, goal: Goal, limit: Int) -> List<Move>? {
  rules = Rules.of(plan)
  var outward = Sweep.new([start])

  // A loose goal can be met in billions of ways. So search from the start alone, until that has
  // cost as much as listing them would.
  while not outward.frontier.is_empty() {
    if finish.first_in(outward.frontier, goal) is some(end) {
      return undone(outward.way_back(rules, end))
    }

    if finish.list(plan, goal, min(outward.size, limit - outward.size)) is some(ends) {
      var inward = Sweep.new(ends)
      return meet(rules, edit outward, edit inward, Int.max_value(), limit)
    }

    outward.advance(rules, limit)
  }

  none
}

// Returns a shortest way from outward's origin to one of inward's, if it takes at most `max_moves`.
// On entry the sweeps may only overlap in outward's frontier. They then grow a move at a time, so
// the first arrangement that's in both is on a shortest way.
pub fn meet(
  rules: Rules,
  edit outward: Sweep,
  edit inward: Sweep,
  max_moves: Int,
  limit: Int,
) -> List<Move>? {
  var meeting = first_shared(outward, inward)
  loop {
    if meeting is some(middle) {
      return undone(outward.way_back(rules, middle)) + inward.way_back(rules, middle)
    }

    if outward.frontier.is_empty() or inward.frontier.is_empty() { return none }
    if outward.depth + inward.depth >= max_moves { return none }
    if outward.frontier.size <= inward.frontier.size {
      outward.advance(rules, limit - inward.size)
      meeting = first_shared(outward, inward)
    } else {
      inward.advance(rules, limit - outward.size)
      meeting = first_shared(inward, outward)
    }
  }
}

fn first_shared(grown: Sweep, other: Sweep) -> Arrangement? {
  grown.frontier[try parallel.find_where(grown.frontier, candidate => other.has(candidate))]
}

fn undone(way: [Move]) -> List<Move> { way.reversed().map(move => move.undone()) }
