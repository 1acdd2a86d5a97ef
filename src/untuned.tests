// The solver's and the dealer's searches, written without any tuning. The tuned ones have to
// give the same answers, deal the same cards from a seed, and reach the limit at the same point.
import parallel
import random
import ./dealer { Order, TooFew }
import ./dials { Dials }
import ./finish
import ./moves { Rules }
import ./packed { Arrangement }
import ./search { OverLimit }
import ./sweep { Sweep }
import ./yard { Goal, Move, TrackId, Yard }

// The tags are just enough for a frontier of 4,096, or are all 16 bits.
pub fn any_dials(edit rng: random.Rng) -> Dials {
  batch_bits = rng.between(2, 8)
  Dials {
    batch_bits,
    tag_bits: if rng.chance(0.5) { 12 - batch_bits } else { 16 },
    words_per_slot: rng.between(2, 30),
    bin_work: rng.choice([0, 5, 1000]) else 0,
    block_work: rng.choice([0, 20, 4096]) else 0,
    scout_density: rng.below(30),
    few_shapes: rng.below(200),
    quick_scan: rng.below(3),
  }
}

pub fn shortest_way(
  plan: Yard,
  dials: Dials,
  start: Arrangement,
  goal: Goal,
  limit: Int,
) -> List<Move>? {
  rules = Rules.of(plan)
  var outward = Sweep.new([start], dials)

  while not outward.frontier.is_empty() {
    if finish.first_in(outward.frontier, goal) is some(end) {
      return undone(outward.way_back(rules, end))
    }

    budget = min(outward.frontier.size - 1, limit - outward.size)
    if finish.list(plan, goal, budget) is some(ends) {
      var inward = Sweep.new(ends, dials)
      return meet(rules, edit outward, edit inward, Int.max_value(), limit)
    }

    outward.advance(rules, limit)
  }

  none
}

fn meet(
  rules: Rules,
  edit outward: Sweep,
  edit inward: Sweep,
  max_moves: Int,
  limit: Int,
) -> List<Move>? {
  var meeting = first_shared(outward, inward)
  loop {
    if meeting is some(middle) {
      return undone(outward.way_back(rules, middle)) + inward.way_back(rules, middle)
    }

    if outward.frontier.is_empty() or inward.frontier.is_empty() { return none }
    if outward.depth + inward.depth >= max_moves { return none }
    if outward.frontier.size <= inward.frontier.size {
      outward.advance(rules, limit - inward.size)
      meeting = first_shared(outward, inward)
    } else {
      inward.advance(rules, limit - outward.size)
      meeting = first_shared(inward, outward)
    }
  }
}

fn first_shared(grown: Sweep, other: Sweep) -> Arrangement? {
  grown.frontier[try parallel.find_where(grown.frontier, candidate => other.has(candidate))]
}

fn undone(way: [Move]) -> List<Move> { way.reversed().map(move => move.undone()) }

type Dealer { dials: Dials, rules: Rules, home: TrackId?, limit: Int, inward: Sweep }

pub fn pick(
  plan: Yard,
  dials: Dials,
  goal: Goal,
  home: TrackId?,
  limit: Int,
  order: Order,
  edit rng: random.Rng,
) -> Map<Arrangement, List<Move>> {
  ends = finish.list(plan, goal, limit) else fail OverLimit {}
  var dealer = Dealer { dials, rules: Rules.of(plan), home, limit, inward: Sweep.new(ends, dials) }
  dealer.pick(order, edit rng)
}

fn Dealer.is_start(self, arrangement: Arrangement) -> Bool {
  home = @home else return true
  arrangement.size(home) == 1 and arrangement.string(home) == yard.engine
}

fn Dealer.pick(edit self, order: Order, edit rng: random.Rng) -> Map<Arrangement, List<Move>> {
  var picked = Map<Arrangement, List<Move>>()
  while @inward.depth < order.par and not @inward.frontier.is_empty() {
    if @wander(order.par, edit rng) is some((start, way)) and not picked.has(start) {
      picked[start] = way
      if picked.size == order.cards { return picked }
    } else if @inward.depth < order.par {
      @inward.advance(@rules, @limit)
    }
  }

  others = @inward.frontier.filter(found => @is_start(found) and not picked.has(found))
  available = picked.size + others.size
  if available < order.cards { fail TooFew { available } }
  for start in rng.sample(others, order.cards - picked.size) {
    picked[start] = @inward.way_back(@rules, start)
  }

  picked
}

fn Dealer.wander(edit self, par: Int, edit rng: random.Rng) -> (Arrangement, List<Move>)? {
  var hardest = try rng.choice(@inward.frontier), hardest_par: Int = @inward.depth, effort = 0
  while effort < @inward.frontier.size {
    var start = hardest, moves_made = 0
    while moves_made < par - hardest_par or not @is_start(start) {
      start = try @after_any_move(start, edit rng)
      moves_made += 1
      effort += 1
      if effort > @inward.frontier.size { return none }
    }

    var outward = Sweep.new([start], @dials)
    if meet(@rules, edit outward, edit @inward, par, @limit) is some(way) {
      if way.size == par { return (start, way) }
      if way.size >= hardest_par { (hardest, hardest_par) = (start, way.size) }
    }

    effort += outward.size
  }

  none
}

fn Dealer.after_any_move(self, from: Arrangement, edit rng: random.Rng) -> Arrangement? {
  var choices = List<Move>()
  @rules.each_move(from, move => choices.push(move))
  from.after(try rng.choice(choices))
}
