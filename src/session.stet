// Deals a chain of cards, each of which begins at the goal of the one before.
import random
import ./atlas { Atlas }
import ./lottery { Lottery }
import ./packed { Arrangement }
import ./par_range { Pars }
import ./referee { Answer }
import ./search { Outgrown, OverLimit, Search }
import ./shape_sweep { ShapeSweep }
import ./solver
import ./strategy
import ./sweep { Sweep }
import ./yard { Goal, Layout, Move, Rake, Yard }

// With an open end, the last card leaves free the tracks that the pattern does.
pub data Order { pars: Pars, cards: Int, open_end: Bool } where cards >= 1

// The first card is 1.
pub fn Order.is_open(self, card: Int) -> Bool { @open_end and card == @cards }

// No new goal lies at any ordered par from this card's start. The first card is 1.
pub data NoGoalLeft { card: Int }

// It fails if any one card's search has to reach over `limit` arrangements.
pub fn deal(
  plan: Yard,
  start: Layout,
  pattern: Goal,
  limit: Int,
  order: Order,
  edit rng: random.Rng,
) -> List<Answer> {
  claim if succeeds { result.size == order.cards }
  claim if succeeds { is_chain(start, result) }
  claim if succeeds { has_new_trains(pattern, start, result) }
  claim if succeeds { gives_tracks(pattern, order.cards, order.open_end, result) }
  claim if succeeds {
    every card in result { is_good_card(plan, pattern, order.pars, card) }
  }

  // A goal names every wagon, so none are merged.
  var atlas = Atlas.of(plan), lottery = Lottery.new(pattern)
  var answers = List<Answer>(), layout = start
  var trains = Set.of([train_asked_for(pattern, exactly(start))])
  while answers.size < order.cards {
    invariant answers.size <= order.cards and is_chain(start, answers)
    invariant if answers.last() is some(last) {
      answers.size == order.cards or only_met_by(last.goal, layout)
    } else {
      layout == start
    }

    invariant has_new_trains(pattern, start, answers)
    invariant gives_tracks(pattern, order.cards, order.open_end, answers)
    invariant every card in answers { is_good_card(plan, pattern, order.pars, card) }
    invariant any train in trains { train == masked(pattern, exactly(start)) }
    invariant every card in answers {
      any train in trains { train == masked(pattern, card.goal) }
    }

    ending: Ending = if order.is_open(answers.size + 1) { :open } else { :exact }
    from = Arrangement.of(layout)
    lottery.rule_out(from)
    lottery.reissue_tickets(edit rng)
    drawn = rng.choice(draw_goals(edit atlas, from, lottery, order.pars, ending, limit))
      else fail NoGoalLeft { card: answers.size + 1 }
    end = drawn.goal.layout(plan.tracks.size)
    goal = if ending is :open { train_asked_for(pattern, exactly(end)) } else { exactly(end) }

    // These checks ask the card as it will be printed, and nothing that the search used.
    card = solver.refereed(plan, layout, goal, drawn.way)
    if not is_as_ordered(card, pattern, order.pars) {
      panic("the search's card isn't as it was ordered")
    }

    if not trains.add(train_asked_for(pattern, card.goal)) { panic("the search's train isn't new") }
    proof trains_differ(pattern, card.goal, exactly(start))
    prove every earlier in answers { differ(pattern, card.goal, earlier.goal) } by {
      trains_differ(pattern, card.goal, earlier.goal)
    }

    answers.push(card)
    layout = end
  }

  answers
}

fn exactly(layout: Layout) -> Goal { layout.map(rake => some(rake)) }

// Returns what a goal asks of the pattern's tracks.
fn train_asked_for(pattern: Goal, goal: Goal) -> Goal {
  claim result == masked(pattern, goal)

  List.filled_by(pattern.size, track => if pattern[track] is none { none } else { goal[track] })
}

fn is_as_ordered(card: Answer, pattern: Goal, pars: Pars) -> Bool {
  claim result == (pars.low <= card.steps.size <= pars.high and fits_pattern(pattern, card.goal))

  for track, wanted in pattern {
    places = wanted else continue
    rake = card.goal[track] else return false
    if rake.size != places.size or rake.find(yard.engine) != places.find(yard.engine) {
      return false
    }
  }

  pars.low <= card.par() <= pars.high
}

// An exact goal gives every track, and an open one only those that the pattern names.
type Ending = exact | open

// A goal, and a shortest way to it from the card's start.
type Drawn { goal: Arrangement, way: List<Move> }

// Returns a goal for each of the pars that has a new one.
fn draw_goals(
  edit atlas: Atlas,
  start: Arrangement,
  lottery: Lottery,
  pars: Pars,
  ending: Ending,
  limit: Int,
) -> List<Drawn> {
  strategy.run(atlas.sweep_allowance(), limit, (method, most) => match method {
    :sweep => draw_goals_with<Sweep>(edit atlas, start, lottery, pars, ending, most)
    :shapes => draw_goals_with<ShapeSweep>(edit atlas, start, lottery, pars, ending, most)
  })
}

fn draw_goals_with<S: Search>(
  edit atlas: Atlas,
  start: Arrangement,
  lottery: Lottery,
  pars: Pars,
  ending: Ending,
  limit: Int,
) -> List<Drawn> {
  // Any arrangement with the right train meets an open goal, so a train may only be drawn at the
  // depth where it first appears. They're ruled out in a copy, since the search may be begun again.
  var open_lottery: Lottery? = if ending is :open { lottery } else { none }
  var outward = S.begin(edit atlas, [start], :unordered), drawn = List<Drawn>()
  while outward.depth() < pars.high and outward.frontier_size() > 0 {
    if edit open_lottery is some(open) {
      for train in outward.new_trains(atlas, open) { open.rule_out(train) }
    }

    outward.advance(edit atlas, limit)
    if outward.depth() >= pars.low
        and outward.draw_goal(atlas, open_lottery else lottery) is some(goal) {
      drawn.push(Drawn { goal, way: solver.undone(outward.way_back(atlas, goal)) })
    }
  }

  drawn
}

// The rest of this file states what the claims above mean.

// However a player finishes a card, the yard then stands as the next one begins.
pub spec fn is_chain(start: Layout, pack: [Answer]) -> Bool {
  every i, card in pack {
    if i == 0 { card.start == start } else { only_met_by(pack[i - 1].goal, card.start) }
  }
}

spec fn only_met_by(goal: Goal, layout: Layout) -> Bool {
  every finish: Layout { referee.meets(finish, goal) == (finish == layout) }
}

// Each goal differs from the start, and from every earlier goal, on a track that the pattern names.
pub spec fn has_new_trains(pattern: Goal, start: Layout, pack: [Answer]) -> Bool {
  every i, card in pack {
    differ(pattern, card.goal, start.map(rake => some(rake)))
      and every earlier in 0..i { differ(pattern, card.goal, pack[earlier].goal) }
  }
}

spec fn differ(pattern: Goal, a: [Rake?], b: [Rake?]) -> Bool {
  any track in 0..pattern.size { pattern[track] is not none and a.get(track) != b.get(track) }
}

spec fn masked(pattern: Goal, goal: [Rake?]) -> [Rake?] {
  range_list(0, pattern.size).map(track => {
    if 0 <= track < min(pattern.size, goal.size) and pattern[track] is not none {
      goal[track]
    } else {
      none
    }
  })
}

proof fn trains_differ(pattern: Goal, a: [Rake?], b: [Rake?]) {
  claim masked(pattern, a) == masked(pattern, b) or differ(pattern, a, b)
}

pub spec fn is_good_card(plan: Yard, pattern: Goal, pars: Pars, card: Answer) -> Bool {
  pars.low <= card.steps.size <= pars.high
    and card.is_right_for(plan)
    and fits_pattern(pattern, card.goal)
}

// An open end's last card asks for nothing on a track that the pattern leaves free. Any other card
// gives every track.
pub spec fn gives_tracks(pattern: Goal, cards: Int, open_end: Bool, pack: [Answer]) -> Bool {
  every i, card in pack {
    every track, wanted in card.goal {
      (wanted is none) == (open_end and i == cards - 1 and pattern.get(track) is some(none))
    }
  }
}

spec fn fits_pattern(pattern: Goal, goal: Goal) -> Bool {
  every track in 0..pattern.size {
    if pattern[track] is some(places) {
      track < goal.size
        and goal[track] is some(rake)
        and rake.size == places.size
        and rake.find(yard.engine) == places.find(yard.engine)
    }
  }
}
