// Finds starts for a yard's goal, by their par.
import random
import ./alike { Merged }
import ./finish
import ./moves { Rules }
import ./packed { Arrangement }
import ./referee { Answer }
import ./solver
import ./sweep { OverLimit, Sweep }
import ./yard { Goal, Move, TrackId, Yard }

// `inward` spreads out from the goal, so its frontier has everything whose par is its depth.
type Dealer { merged: Merged, rules: Rules, home: TrackId?, limit: Int, inward: Sweep }

fn Dealer.new(plan: Yard, goal: Goal, home: TrackId?, limit: Int) -> Dealer {
  merged = Merged.of(plan, goal)
  ends = finish.list(merged.plan, goal, limit) else fail OverLimit {}
  Dealer { rules: Rules.of(merged.plan), merged, home, limit, inward: Sweep.new(ends) }
}

// If the engine has a home, a card starts with it there alone.
fn Dealer.is_start(self, arrangement: Arrangement) -> Bool {
  home = @home else return true
  arrangement.size(home) == 1 and arrangement.string(home) == yard.engine
}

// How many arrangements have a par, and how many of those can start a card.
pub data Tally { par: Size, arrangements: Size, starts: Size }

// Reports each par as soon as it's counted, from 0 to the highest.
pub fn survey(plan: Yard, goal: Goal, home: TrackId?, limit: Int, report: fn(Tally)) {
  var dealer = Dealer.new(plan, goal, home, limit)
  while not dealer.inward.frontier.is_empty() {
    report(Tally {
      par: dealer.inward.depth,
      arrangements: dealer.inward.frontier.size,
      starts: dealer.inward.frontier.count(found => dealer.is_start(found)),
    })

    dealer.inward.advance(dealer.rules, limit)
  }
}

pub data Order { par: Int, cards: Int } where par >= 1 and cards >= 1

// The yard has only this many different cards at the par that was ordered.
pub data TooFew { available: Size }

// Deals cards that are all different puzzles, and that all have the par.
pub fn deal(
  plan: Yard,
  goal: Goal,
  home: TrackId?,
  limit: Int,
  order: Order,
  edit rng: random.Rng,
) -> List<Answer> {
  var dealer = Dealer.new(plan, goal, home, limit), answers = List<Answer>()
  for start, way in dealer.pick(order, edit rng) {
    layout = dealer.merged.unpack(plan, start, edit rng)
    answers.push(solver.refereed(plan, layout, goal, way))
  }

  answers
}

// Returns the starts, each with a shortest way to the goal.
fn Dealer.pick(edit self, order: Order, edit rng: random.Rng) -> Map<Arrangement, List<Move>> {
  while @inward.depth < order.par and not @inward.frontier.is_empty() {
    @inward.advance(@rules, @limit)
  }

  starts = @inward.frontier.filter(found => @is_start(found))
  if starts.size < order.cards { fail TooFew { available: starts.size } }
  Map.of(rng.sample(starts, order.cards), start => (start, @inward.way_back(@rules, start)))
}
