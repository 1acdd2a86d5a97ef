// Deals a chain of cards, each of which begins at the goal of the one before.
import random
import ./atlas { Atlas }
import ./lottery { Lottery }
import ./packed { Arrangement }
import ./referee { Answer }
import ./search { Outgrown, OverLimit, Search }
import ./shape_sweep { ShapeSweep }
import ./solver
import ./sweep { Sweep }
import ./yard { Goal, Layout, Move, Yard }

// Both ends are included.
pub data Pars { low: Int, high: Int } where 1 <= low <= high

pub Pars is Shown {
  fn text(self) -> Text {
    if @low == @high { "{@low}" } else { "{@low}-{@high}" }
  }
}

pub Pars is FromText {
  misfit = "has to be a par of at least 1, or a range of them such as 8-12"

  fn read(text: Str) -> Pars? {
    (first, last) = text.cut('-')
    low = try first.to_int()
    high = if last is some(digits) { try digits.parse_digits(10) } else { low }
    if 1 <= low <= high { Pars { low, high } } else { none }
  }
}

pub data Order { pars: Pars, cards: Int } where cards >= 1

// No new goal lies at any ordered par from this card's start. The first card is 1.
pub data NoGoalLeft { card: Int }

// It fails if any one card's search has to reach over `limit` arrangements.
pub fn deal(
  plan: Yard,
  start: Layout,
  pattern: Goal,
  limit: Int,
  order: Order,
  edit rng: random.Rng,
) -> List<Answer> {
  // A goal names every wagon, so none are merged.
  var atlas = Atlas.of(plan), lottery = Lottery.new(pattern)
  var answers = List<Answer>(), layout = start
  while answers.size < order.cards {
    from = Arrangement.of(layout)
    lottery.rule_out(from)
    lottery.shuffle(edit rng)
    drawn = rng.choice(draw_goals(edit atlas, from, lottery, order.pars, limit))
      else fail NoGoalLeft { card: answers.size + 1 }
    end = drawn.goal.layout(plan.tracks.size)
    answers.push(solver.refereed(plan, layout, end.map(rake => some(rake)), drawn.way))
    layout = end
  }

  answers
}

// A goal, and a shortest way to it from the card's start.
type Drawn { goal: Arrangement, way: List<Move> }

// Returns a goal for each of the pars that has a new one.
fn draw_goals(
  edit atlas: Atlas,
  start: Arrangement,
  lottery: Lottery,
  pars: Pars,
  limit: Int,
) -> List<Drawn> {
  allowance = atlas.sweep_allowance()
  if allowance < limit {
    {
      return draw_goals_with<Sweep>(edit atlas, start, lottery, pars, allowance)
    } catch OverLimit { .. } {}

    return draw_goals_with<ShapeSweep>(
      edit atlas,
      start,
      lottery,
      pars,
      limit,
    ) catch Outgrown { .. } {
      panic("a session's search keeps no order")
    }
  }

  draw_goals_with<Sweep>(edit atlas, start, lottery, pars, limit)
}

fn draw_goals_with<S: Search>(
  edit atlas: Atlas,
  start: Arrangement,
  lottery: Lottery,
  pars: Pars,
  limit: Int,
) -> List<Drawn> {
  var outward = S.begin(edit atlas, [start], :session), drawn = List<Drawn>()
  while outward.depth() < pars.high and outward.frontier_size() > 0 {
    outward.advance(edit atlas, limit)
    if outward.depth() >= pars.low and outward.draw_goal(atlas, lottery) is some(goal) {
      drawn.push(Drawn { goal, way: solver.undone(outward.way_back(atlas, goal)) })
    }
  }

  drawn
}
