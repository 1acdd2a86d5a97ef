// Deals a chain of cards, each of which begins at the goal of the one before.
import random
import ./goal_setter { Ending, GoalSetter }
import ./par_range { Pars }
import ./referee { Answer }
import ./solver
import ./yard { Goal, Layout, Rake, Yard }

pub data Order { pars: Pars, cards: Int, last_ending: Ending } where cards >= 1

// The first card is 1. All but the last have to be exact, so that the next one's start is known.
pub fn Order.ending(self, card: Int) -> Ending {
  if card == @cards { @last_ending } else { :exact }
}

// No new goal lies at any ordered par from this card's start. The first card is 1.
pub data NoGoalLeft { card: Int }

// It fails if any one card's search has to reach over `limit` arrangements.
pub fn deal(
  plan: Yard,
  start: Layout,
  pattern: Goal,
  limit: Int,
  order: Order,
  edit rng: random.Rng,
) -> List<Answer> {
  claim if succeeds { result.size == order.cards }
  claim if succeeds { is_chain(start, result) }
  claim if succeeds { has_new_trains(pattern, start, result) }
  claim if succeeds {
    gives_tracks(pattern, order.cards, order.last_ending is :open, result)
  }

  claim if succeeds {
    every card in result { is_good_card(plan, pattern, order.pars, card) }
  }

  var setter = GoalSetter.new(plan, pattern, order.pars, limit)
  var answers = List<Answer>(), layout = start
  var trains = Set.of([train_asked_for(pattern, exactly(start))])
  while answers.size < order.cards {
    invariant answers.size <= order.cards and is_chain(start, answers)
    invariant if answers.last() is some(last) {
      answers.size == order.cards or only_met_by(last.goal, layout)
    } else {
      layout == start
    }

    invariant has_new_trains(pattern, start, answers)
    invariant gives_tracks(pattern, order.cards, order.last_ending is :open, answers)
    invariant every card in answers { is_good_card(plan, pattern, order.pars, card) }
    invariant has_train(trains, pattern, exactly(start))
    invariant every card in answers { has_train(trains, pattern, card.goal) }

    number = answers.size + 1
    ending = order.ending(number)
    (end, way) = setter.draw(layout, ending, edit rng) else fail NoGoalLeft { card: number }
    card = solver.refereed(plan, layout, goal_for(ending, pattern, end), way)
    check_card(card, pattern, order.pars, edit trains)
    answers.push(card)
    layout = end
  }

  answers
}

// Returns the goal of a card whose answer ends in this layout.
fn goal_for(ending: Ending, pattern: Goal, end: Layout) -> Goal {
  claim result == if ending is :open { masked(pattern, exactly(end)) } else { exactly(end) }

  match ending {
    :exact => exactly(end)
    :open => train_asked_for(pattern, exactly(end))
  }
}

fn exactly(layout: Layout) -> Goal { layout.map(rake => some(rake)) }

// Returns what a goal asks of the pattern's tracks.
fn train_asked_for(pattern: Goal, goal: Goal) -> Goal {
  claim result == masked(pattern, goal)

  List.filled_by(pattern.size, track => if pattern[track] is none { none } else { goal[track] })
}

// The last checks ask the card as it will be printed, and nothing that the search used. So `trains`
// is their own record of the earlier trains, and gains this one.
fn check_card(card: Answer, pattern: Goal, pars: Pars, edit trains: Set<Goal>) {
  claim pars.low <= card.steps.size <= pars.high and fits_pattern(pattern, card.goal)
  claim has_train(trains, pattern, card.goal)
  claim every earlier: Goal {
    if has_train(old trains, pattern, earlier) {
      has_train(trains, pattern, earlier) and differ(pattern, card.goal, earlier)
    }
  }

  if not is_as_ordered(card, pattern, pars) { panic("the search's card isn't as it was ordered") }
  if not trains.add(train_asked_for(pattern, card.goal)) { panic("the search's train isn't new") }
}

fn is_as_ordered(card: Answer, pattern: Goal, pars: Pars) -> Bool {
  claim result == (pars.low <= card.steps.size <= pars.high and fits_pattern(pattern, card.goal))

  for track, wanted in pattern {
    places = wanted else continue
    rake = card.goal[track] else return false
    if rake.size != places.size or rake.find(yard.engine) != places.find(yard.engine) {
      return false
    }
  }

  pars.low <= card.par() <= pars.high
}

// The rest of this file states what the claims above mean.

// However a player finishes a card, the yard then stands as the next one begins.
pub spec fn is_chain(start: Layout, pack: [Answer]) -> Bool {
  every i, card in pack {
    if i == 0 { card.start == start } else { only_met_by(pack[i - 1].goal, card.start) }
  }
}

spec fn only_met_by(goal: Goal, layout: Layout) -> Bool {
  every finish: Layout { referee.meets(finish, goal) == (finish == layout) }
}

// Each goal differs from the start, and from every earlier goal, on a track that the pattern names.
pub spec fn has_new_trains(pattern: Goal, start: Layout, pack: [Answer]) -> Bool {
  every i, card in pack {
    differ(pattern, card.goal, start.map(rake => some(rake)))
      and every earlier in 0..i { differ(pattern, card.goal, pack[earlier].goal) }
  }
}

spec fn differ(pattern: Goal, a: [Rake?], b: [Rake?]) -> Bool {
  any track in 0..pattern.size { pattern[track] is not none and a.get(track) != b.get(track) }
}

spec fn masked(pattern: Goal, goal: [Rake?]) -> [Rake?] {
  range_list(0, pattern.size).map(track => {
    if 0 <= track < min(pattern.size, goal.size) and pattern[track] is not none {
      goal[track]
    } else {
      none
    }
  })
}

spec fn has_train(trains: Set<Goal>, pattern: Goal, goal: [Rake?]) -> Bool {
  any train in trains { train == masked(pattern, goal) }
}

pub spec fn is_good_card(plan: Yard, pattern: Goal, pars: Pars, card: Answer) -> Bool {
  pars.low <= card.steps.size <= pars.high
    and card.is_right_for(plan)
    and fits_pattern(pattern, card.goal)
}

// An open end's last card asks for nothing on a track that the pattern leaves free. Any other card
// gives every track.
pub spec fn gives_tracks(pattern: Goal, cards: Int, open_end: Bool, pack: [Answer]) -> Bool {
  every i, card in pack {
    every track, wanted in card.goal {
      (wanted is none) == (open_end and i == cards - 1 and pattern.get(track) is some(none))
    }
  }
}

spec fn fits_pattern(pattern: Goal, goal: Goal) -> Bool {
  every track in 0..pattern.size {
    if pattern[track] is some(places) {
      track < goal.size
        and goal[track] is some(rake)
        and rake.size == places.size
        and rake.find(yard.engine) == places.find(yard.engine)
    }
  }
}
