// Finds starts for a yard's goal, by their par.
import random
import ./alike { Merged }
import ./atlas { Atlas }
import ./finish
import ./layer { Layer }
import ./moves { Rules }
import ./packed { Arrangement }
import ./referee { Answer }
import ./solver
import ./sweep { OverLimit, Sweep }
import ./yard { Goal, Move, TrackId, Yard }

// `inward` spreads out from the goal, so its frontier has everything whose par is its depth.
type Dealer { merged: Merged, rules: Rules, home: TrackId?, limit: Int, inward: Sweep }

fn Dealer.new(plan: Yard, goal: Goal, home: TrackId?, limit: Int) -> Dealer {
  merged = Merged.of(plan, goal)
  ends = finish.list(merged.plan, goal, limit) else fail OverLimit {}
  Dealer { rules: Rules.of(merged.plan), merged, home, limit, inward: Sweep.new(ends) }
}

// If the engine has a home, a card starts with it there alone.
fn is_start(arrangement: Arrangement, home: TrackId?) -> Bool {
  track = home else return true
  arrangement.size(track) == 1 and arrangement.string(track) == yard.engine
}

// How many arrangements have a par, and how many of those can start a card.
pub data Tally { par: Size, arrangements: Size, starts: Size }

// Reports each par as soon as it's counted, from 0 to the highest.
pub fn survey(plan: Yard, goal: Goal, home: TrackId?, limit: Int, report: fn(Tally)) {
  merged = Merged.of(plan, goal)
  if atlas.suits(merged.plan) {
    survey_by_shapes(merged.plan, goal, home, limit, report)
  } else {
    survey_by_sweep(plan, goal, home, limit, report)
  }
}

// It keeps only the last two layers.
fn survey_by_shapes(plan: Yard, goal: Goal, home: TrackId?, limit: Int, report: fn(Tally)) {
  var atlas = Atlas.of(plan), previous = Layer.empty(), par = 0, total = 0
  var frontier = Layer.of(edit atlas, finish.list(plan, goal, limit) else fail OverLimit {})
  while frontier.size > 0 {
    starts = frontier.count(shape => is_start(atlas.shapes[shape].outline, home))
    report(Tally { par, arrangements: frontier.size, starts })
    par += 1
    total += frontier.size
    next = frontier.next(edit atlas, previous, limit - total) else fail OverLimit {}
    previous = replace(edit frontier, next)
  }
}

fn survey_by_sweep(plan: Yard, goal: Goal, home: TrackId?, limit: Int, report: fn(Tally)) {
  var dealer = Dealer.new(plan, goal, home, limit)
  while not dealer.inward.frontier.is_empty() {
    report(Tally {
      par: dealer.inward.depth,
      arrangements: dealer.inward.frontier.size,
      starts: dealer.inward.frontier.count(found => is_start(found, home)),
    })

    dealer.inward.advance(dealer.rules, limit)
  }
}

// With `shuffle`, each card has its own draw of wagons in the goal's places.
pub data Order { par: Int, cards: Int, shuffle: Bool = false } where par >= 1 and cards >= 1

// The yard has only this many different cards at the par that was ordered.
pub data TooFew { available: Size }

// Deals cards that are all different puzzles, and that all have the par.
pub fn deal(
  plan: Yard,
  goal: Goal,
  home: TrackId?,
  limit: Int,
  order: Order,
  edit rng: random.Rng,
) -> List<Answer> {
  var dealer = Dealer.new(plan, goal, home, limit), answers = List<Answer>()
  for start, way in dealer.pick(order, edit rng) {
    var layout = dealer.merged.unpack(plan, start, edit rng), wanted = copy goal
    if order.shuffle {
      (layout, wanted) = alike.recast(plan, layout, goal, edit rng)
    }

    answers.push(solver.refereed(plan, layout, wanted, way))
  }

  answers
}

// Returns the starts, each with a shortest way to the goal.
//
// Sweeping all the way out to the par finds every start, but in a large yard that's billions of
// arrangements. So at each depth it first tries to find them by wandering, and only goes further
// once a start has cost about as much as going further would.
fn Dealer.pick(edit self, order: Order, edit rng: random.Rng) -> Map<Arrangement, List<Move>> {
  var picked = Map<Arrangement, List<Move>>()
  while @inward.depth < order.par and not @inward.frontier.is_empty() {
    if @wander(order.par, edit rng) is some((start, way)) and not picked.has(start) {
      picked[start] = way
      if picked.size == order.cards { return picked }
    } else if @inward.depth < order.par {
      @inward.advance(@rules, @limit)
    }
  }

  others = @inward.frontier.filter(found => is_start(found, @home) and not picked.has(found))
  available = picked.size + others.size
  if available < order.cards { fail TooFew { available } }
  for start in rng.sample(others, order.cards - picked.size) {
    picked[start] = @inward.way_back(@rules, start)
  }

  picked
}

// Makes random moves from the frontier, and solves each start that it comes to, until one has the
// par. It only carries on from a start that's at least as hard as the last.
fn Dealer.wander(edit self, par: Int, edit rng: random.Rng) -> (Arrangement, List<Move>)? {
  var hardest = try rng.choice(@inward.frontier), hardest_par: Int = @inward.depth, effort = 0
  while effort < @inward.frontier.size {
    var start = hardest, moves_made = 0
    while moves_made < par - hardest_par or not is_start(start, @home) {
      start = try @after_any_move(start, edit rng)
      moves_made += 1
      effort += 1
      if effort > @inward.frontier.size { return none }
    }

    var outward = Sweep.new([start])
    if solver.meet(@rules, edit outward, edit @inward, par, @limit) is some(way) {
      if way.size == par { return (start, way) }
      if way.size >= hardest_par { (hardest, hardest_par) = (start, way.size) }
    }

    effort += outward.size
  }

  none
}

// Returns none if the engine is stuck.
fn Dealer.after_any_move(self, from: Arrangement, edit rng: random.Rng) -> Arrangement? {
  var choices = List<Move>()
  @rules.each_move(from, move => choices.push(move))
  from.after(try rng.choice(choices))
}
