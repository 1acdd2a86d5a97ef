// Draws the goal of each of a session's cards, by searching out from the card's start.
import random
import ./atlas { Atlas }
import ./lottery { Lottery }
import ./packed { Arrangement }
import ./par_range { Pars }
import ./search { Search }
import ./shape_sweep { ShapeSweep }
import ./solver
import ./strategy
import ./sweep { Sweep }
import ./yard { Goal, Layout, Move, Yard }

// An exact goal gives every track, and an open one only those that the pattern names.
pub type Ending = exact | open

pub type GoalSetter { atlas: Atlas, lottery: Lottery, pars: Pars, limit: Int }

pub fn GoalSetter.new(plan: Yard, pattern: Goal, pars: Pars, limit: Int) -> GoalSetter {
  // A goal may name any wagon, so none are merged.
  GoalSetter { atlas: Atlas.of(plan), lottery: Lottery.new(pattern), pars, limit }
}

// Returns where the next card's answer ends, and a shortest way there, or none if no goal is left.
// Its train is never that of a start which the setter has been given.
pub fn GoalSetter.draw(
  edit self,
  start: Layout,
  ending: Ending,
  edit rng: random.Rng,
) -> (Layout, List<Move>)? {
  from = Arrangement.of(start)
  @lottery.rule_out(from)
  @lottery.reissue_tickets(edit rng)
  drawn = try rng.choice(draw_goals(edit @atlas, from, @lottery, @pars, ending, @limit))
  (drawn.goal.layout(start.size), drawn.way)
}

// A goal, and a shortest way to it from the card's start.
type Drawn { goal: Arrangement, way: List<Move> }

// Returns a goal for each of the pars that has a new one.
fn draw_goals(
  edit atlas: Atlas,
  start: Arrangement,
  lottery: Lottery,
  pars: Pars,
  ending: Ending,
  limit: Int,
) -> List<Drawn> {
  strategy.run(atlas.sweep_allowance(), limit, (method, most) => match method {
    :sweep => draw_goals_with<Sweep>(edit atlas, start, lottery, pars, ending, most)
    :shapes => draw_goals_with<ShapeSweep>(edit atlas, start, lottery, pars, ending, most)
  })
}

// It has its own copy of the lottery, so a search that's begun again makes the same draws.
fn draw_goals_with<S: Search>(
  edit atlas: Atlas,
  start: Arrangement,
  take lottery: Lottery,
  pars: Pars,
  ending: Ending,
  limit: Int,
) -> List<Drawn> {
  var outward = S.begin(edit atlas, [start], :unordered), drawn = List<Drawn>()
  while outward.depth() < pars.high and outward.frontier_size() > 0 {
    // Any arrangement with the right train meets an open goal, so a train may only be drawn at the
    // depth where it first appears.
    if ending is :open {
      for train in outward.new_trains(atlas, lottery) { lottery.rule_out(train) }
    }

    outward.advance(edit atlas, limit)
    if outward.depth() >= pars.low and outward.draw_goal(atlas, lottery) is some(goal) {
      drawn.push(Drawn { goal, way: solver.undone(outward.way_back(atlas, goal)) })
    }
  }

  drawn
}
