// Finds starts for a yard's goal, by their par.
import random
import ./alike { Merged }
import ./atlas { Atlas }
import ./finish
import ./layer { Layer }
import ./moves { Rules }
import ./packed { Arrangement }
import ./referee { Answer }
import ./search { Outgrown, OverLimit, Search, Trial }
import ./seen
import ./shape_sweep { ShapeSweep }
import ./solver
import ./strategy
import ./sweep { Sweep }
import ./yard { Goal, Move, TrackId, Yard }

// How many arrangements have a par, and how many of those can start a card.
pub data Tally { par: Size, arrangements: Size, starts: Size }

// Reports each par as soon as it's counted, from 0 to the highest.
pub fn survey(plan: Yard, goal: Goal, home: TrackId?, limit: Int, report: fn(Tally)) {
  tally_pars(Atlas.of(Merged.of(plan, goal).plan), goal, home, limit, report)
}

// A search that's begun again counts from par 0, so the rows that are already out are skipped.
fn tally_pars(take atlas: Atlas, goal: Goal, home: TrackId?, limit: Int, report: fn(Tally)) {
  var reported = Set<Size>()
  strategy.run(atlas.sweep_allowance(), limit, (method, most) => match method {
    :sweep => survey_by_sweep(atlas.plan, goal, home, most, tally => {
      if reported.add(tally.par) { report(tally) }
    })
    :shapes => survey_by_shapes(atlas, goal, home, most, tally => {
      if reported.add(tally.par) { report(tally) }
    })
  })
}

// A survey never traces a way back. So unlike a ShapeSweep, this keeps only the last two layers.
fn survey_by_shapes(take atlas: Atlas, goal: Goal, home: TrackId?, limit: Int, report: fn(Tally)) {
  var previous = Layer.empty(), par = 0, total = 0
  var frontier = Layer.of(edit atlas, finish.list(atlas.plan, goal, limit) else fail OverLimit {})
  while frontier.size > 0 {
    starts = frontier.count(shape => atlas.shapes[shape].outline.is_start(home))
    report(Tally { par, arrangements: frontier.size, starts })
    par += 1
    total += frontier.size
    next = frontier.next(edit atlas, edit previous, limit - total) else fail OverLimit {}
    previous = replace(edit frontier, next)
  }
}

fn survey_by_sweep(plan: Yard, goal: Goal, home: TrackId?, limit: Int, report: fn(Tally)) {
  rules = Rules.of(plan)
  var inward = Sweep.new(finish.list(plan, goal, limit) else fail OverLimit {})
  while not inward.frontier.is_empty() {
    starts = inward.frontier.count(found => found.is_start(home))
    report(Tally { par: inward.depth, arrangements: inward.frontier.size, starts })
    inward.advance(rules, limit)
  }
}

// With `shuffle`, each card has its own draw of wagons in the goal's places.
pub data Order { par: Int, cards: Int, shuffle: Bool = false } where par >= 1 and cards >= 1

// The yard has only this many different cards at the par that was ordered.
pub data TooFew { available: Size }

// Deals cards that are all different puzzles, and that all have the par.
pub fn deal(
  plan: Yard,
  goal: Goal,
  home: TrackId?,
  limit: Int,
  order: Order,
  edit rng: random.Rng,
) -> List<Answer> {
  claim if succeeds { result.size == order.cards }
  claim if succeeds {
    every card in result {
      card.steps.size == order.par
        and card.is_right_for(plan)
        and (home is not some(track) or card.start.get(track) == [yard.engine])
        and if order.shuffle {
          alike.is_like_goal(plan, goal, card.goal)
        } else {
          card.goal == goal
        }
    }
  }

  merged = Merged.of(plan, goal)
  var answers = List<Answer>()
  for start, way in pick(Atlas.of(merged.plan), goal, home, limit, order, edit rng) {
    var layout = merged.unpack(plan, start, edit rng), wanted = copy goal
    if order.shuffle {
      (layout, wanted) = alike.recast(plan, layout, goal, edit rng)
    }

    card = solver.refereed(plan, layout, wanted, way)
    if not is_as_ordered(card, home, order) { panic("the search's card isn't as it was ordered") }
    answers.push(card)
  }

  if answers.size != order.cards { panic("the search found the wrong number of cards") }
  answers
}

// This asks the card as it will be printed, and nothing that the search used.
fn is_as_ordered(card: Answer, home: TrackId?, order: Order) -> Bool {
  card.par() == order.par and (home is not some(track) or card.start[track] == [yard.engine])
}

fn pick(
  take atlas: Atlas,
  goal: Goal,
  home: TrackId?,
  limit: Int,
  order: Order,
  edit rng: random.Rng,
) -> Map<Arrangement, List<Move>> {
  strategy.run(atlas.sweep_allowance(), limit, (method, most) => match method {
    :sweep => pick_with<Sweep>(atlas, goal, home, most, order, edit rng)
    :shapes => pick_with<ShapeSweep>(atlas, goal, home, most, order, edit rng)
  })
}

// If it fails, it leaves `rng` as it was, so that another search can make the same draws.
fn pick_with<S: Search>(
  take atlas: Atlas,
  goal: Goal,
  home: TrackId?,
  limit: Int,
  order: Order,
  edit rng: random.Rng,
) -> Map<Arrangement, List<Move>> {
  var dealer = Dealer<S>.new(atlas, goal, home, limit), draws = copy rng
  picked = dealer.pick(order, edit draws)
  rng = draws
  picked
}

// `inward` spreads out from the goal, so its frontier has everything whose par is its depth.
type Dealer<S: Search> {
  atlas: Atlas,
  home: TrackId?,
  limit: Int,
  inward: S,
  recent: List<Neighborhood> = List.filled(neighborhoods_kept, Neighborhood {}),
}

// Where each of an arrangement's moves leads. The dealer keeps the recent ones, by their hash.
type Neighborhood { center: Arrangement? = none, neighbors: List<Arrangement> = [] }

const neighborhoods_kept = 2048

fn Dealer.new<S: Search>(take atlas: Atlas, goal: Goal, home: TrackId?, limit: Int) -> Dealer<S> {
  ends = finish.list(atlas.plan, goal, limit) else fail OverLimit {}
  inward = S.begin(edit atlas, ends, :ordered)
  Dealer { atlas, home, limit, inward }
}

// Returns the starts, each with a shortest way to the goal.
//
// Sweeping all the way out to the par finds every start, but in a large yard that's billions of
// arrangements. So at each depth it first tries to find them by wandering, and only goes further
// once a start has cost about as much as going further would.
fn Dealer.pick(edit self, order: Order, edit rng: random.Rng) -> Map<Arrangement, List<Move>> {
  var picked = Map<Arrangement, List<Move>>()
  while @inward.depth() < order.par and @inward.frontier_size() > 0 {
    if @wander(order.par, edit rng) is some((start, way)) and not picked.has(start) {
      picked[start] = way
      if picked.size == order.cards { return picked }
    } else if @inward.depth() < order.par {
      @inward.advance(edit @atlas, @limit)
    }
  }

  others = @inward.draw_starts(
    @atlas,
    @home,
    Set.of(picked.keys()),
    min(order.cards - picked.size, @inward.frontier_size()),
    edit rng,
  )
  available = picked.size + others.size
  if available < order.cards { fail TooFew { available } }
  for start in others { picked[start] = @inward.way_back(@atlas, start) }
  picked
}

// Makes random moves from the frontier, and solves each start that it comes to, until one has the
// par. It only carries on from a start that's at least as hard as the last.
fn Dealer.wander(edit self, par: Int, edit rng: random.Rng) -> (Arrangement, List<Move>)? {
  var hardest = @inward.frontier_at(@atlas, rng.below(@inward.frontier_size()))
  var hardest_par: Int = @inward.depth(), effort = 0

  // It comes to the same starts again and again. A trial goes the same way each time, as long as
  // `inward` has the same depth when it begins.
  var trials = Map<(Arrangement, Size), Trial>()
  while effort < @inward.frontier_size() {
    var start = hardest, moves_made = 0
    while moves_made < par - hardest_par or not start.is_start(@home) {
      start = try @after_any_move(start, edit rng)
      moves_made += 1
      effort += 1
      if effort > @inward.frontier_size() { return none }
    }

    key = (start, @inward.depth())
    if not trials.has(key) {
      (trial, answer) = @try_start(start, par)
      if answer is some(way) { return (start, way) }
      trials[key] = trial
    }

    trial = trials.get(key) else panic("the start has been tried")
    if trial.par is some(found) and found >= hardest_par { (hardest, hardest_par) = (start, found) }
    effort += trial.size
  }

  none
}

// Also returns a shortest way to the goal, if the start has the par. That's deeper than `inward`.
fn Dealer.try_start(edit self, start: Arrangement, par: Int) -> (Trial, List<Move>?) {
  var outward = match take @inward.open_trial(edit @atlas, start, par, @limit) {
    :settled(trial) => return (trial, none)
    :under_way(begun) => begun
  }

  // A trial's size steers the deal, and `inward` is used again, so every frontier has to be made.
  last = solver.meet(edit outward, edit @inward, par, @limit, (edit one, edit other, room) => {
    one.advance_toward(edit @atlas, edit other, room)
  }) else return (Trial { par: none, size: outward.size() }, none)

  trial = Trial { par: outward.depth() + @inward.depth(), size: outward.size() }
  if trial.par != par { return (trial, none) }
  (trial, solver.way_through(edit @atlas, outward, @inward, last))
}

// Returns none if the engine is stuck.
fn Dealer.after_any_move(edit self, from: Arrangement, edit rng: random.Rng) -> Arrangement? {
  edit near = @recent[seen.hash(from) % neighborhoods_kept]
  if near.center != from {
    near.center = from
    near.neighbors.clear()
    @atlas.rules.each_move(from, move => near.neighbors.push(from.after(move)))
  }

  rng.choice(near.neighbors)
}
