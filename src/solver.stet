// Finds the fewest moves from a start to a goal, by searching from both until the searches meet.
import ./alike { Merged }
import ./atlas { Atlas }
import ./finish
import ./packed { Arrangement }
import ./referee { Answer }
import ./search { Outgrown, OverLimit, Search }
import ./shape_sweep { ShapeSweep }
import ./strategy
import ./sweep { Sweep }
import ./yard { Goal, Layout, Move, Yard }

// Returns none if the goal can't be reached. It fails rather than reach over `limit` arrangements.
pub fn solve(plan: Yard, start: Layout, goal: Goal, limit: Int) -> Answer? {
  claim if succeeds and result is some(answer) {
    answer.start == start and answer.goal == goal and answer.is_right_for(plan)
  }

  merged = Merged.of(plan, goal)
  way = try find_way(Atlas.of(merged.plan), merged.pack(start), goal, limit)
  refereed(plan, start, goal, way)
}

pub fn refereed(plan: Yard, start: Layout, goal: Goal, way: [Move]) -> Answer {
  claim result.start == start and result.goal == goal and result.is_right_for(plan)

  referee.replay(plan, start, goal, way) catch foul {
    panic("the referee refused the search's answer: {foul}")
  }
}

fn find_way(take atlas: Atlas, start: Arrangement, goal: Goal, limit: Int) -> List<Move>? {
  strategy.run(atlas.sweep_allowance(), limit, (method, most) => match method {
    :sweep => shortest_way<Sweep>(atlas, start, goal, limit, most)
    :shapes => shortest_way<ShapeSweep>(atlas, start, goal, limit, most)
  })
}

// It fails rather than reach over `most` arrangements. It needs the user's whole `limit` as well,
// since that decides when it begins to search from the goal, and so which shortest way it finds.
fn shortest_way<S: Search>(
  take atlas: Atlas,
  start: Arrangement,
  goal: Goal,
  limit: Int,
  most: Int,
) -> List<Move>? {
  var outward = S.begin(edit atlas, [start], :ordered), lister = finish.Lister.of(atlas.plan, goal)

  // A loose goal can be met in billions of ways. So search from the start alone, until its frontier
  // outnumbers them. That's when `meet` would first move from the goal's side.
  while outward.frontier_size() > 0 {
    if outward.first_finish(atlas, goal) is some(end) {
      return undone(outward.way_back(atlas, end))
    }

    if lister.list(min(outward.frontier_size() - 1, limit - outward.size())) is some(ends) {
      var inward = S.begin(edit atlas, ends, :ordered)
      return way_between(edit atlas, edit outward, edit inward, most)
    }

    outward.advance(edit atlas, most)
  }

  none
}

// Returns a shortest way between the origins of two searches that haven't met.
fn way_between<S: Search>(
  edit atlas: Atlas,
  edit outward: S,
  edit inward: S,
  limit: Int,
) -> List<Move>? {
  last = try meet(
    edit outward,
    edit inward,
    Int.max_value(),
    limit,
    (edit one, edit other, room) => { one.close_in(edit atlas, edit other, room) },
  )

  way_through(edit atlas, outward, inward, last)
}

pub type Side = outward | inward

// Grows two searches that haven't met, a move at a time, and returns the one whose move made them
// meet. Their depths then add up to the fewest moves between their origins. It returns none if that
// would be over `max_moves`. `step` makes one move, by `advance_toward` or `close_in`.
pub fn meet<S: Search, E>(
  edit outward: S,
  edit inward: S,
  max_moves: Int,
  limit: Int,
  step: fn(edit S, edit S, Int) -> Bool fails E,
) -> Side? {
  while outward.depth() + inward.depth() < max_moves {
    if outward.frontier_size() == 0 or inward.frontier_size() == 0 { break }
    if outward.frontier_size() <= inward.frontier_size() {
      if step(edit outward, edit inward, limit - inward.size()) { return :outward }
    } else if step(edit inward, edit outward, limit - outward.size()) {
      return :inward
    }
  }

  none
}

// Returns a shortest way from outward's origin to one of inward's, once they've met.
pub fn way_through<S: Search>(edit atlas: Atlas, outward: S, inward: S, last: Side) -> List<Move> {
  middle = match last {
    :outward => outward.first_shared(edit atlas, inward)
    :inward => inward.first_shared(edit atlas, outward)
  }

  undone(outward.way_back(atlas, middle)) + inward.way_back(atlas, middle)
}

pub fn undone(way: [Move]) -> List<Move> { way.reversed().map(move => move.undone()) }
