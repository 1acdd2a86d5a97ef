// The rules of shunting, on unpacked lists. The search only proposes moves. An answer can't be
// made, and so can't be printed, unless this module has played it through.
part proofs/referee

import ./yard { Goal, Heading, KindId, Layout, Move, Rake, TrackId, Yard }

pub type Foul = wrong_stock | not_a_move | no_engine | too_long | barred | no_route | misses_goal

// What the engine does in a move. It stays on a new track after a run, and goes back to its own
// after the other two.
pub type Job = run | set_out | pick_up

// `cut` has the vehicles that changed tracks, and `via` the empty tracks that they passed over.
pub data Step { move: Move, job: Job, cut: Rake, via: List<TrackId>, after: Layout }

pub type Answer {
  pub readonly start: Layout,
  pub readonly goal: Goal,
  pub readonly steps: List<Step>,
}

pub fn Answer.par(self) -> Int { @steps.size }

// Plays the moves from the start, and fails unless all are fair and they end at the goal.
pub fn replay(plan: Yard, start: Layout, goal: Goal, moves: [Move]) -> Answer {
  claim if succeeds {
    result.start == start and result.goal == goal and result.steps.size == moves.size
  }

  claim if succeeds { result.is_right_for(plan) }

  check_stock(plan, start)
  for track, rake in start { check_fit(plan, track, rake) }

  var steps = List<Step>(), layout = start
  for at, move in moves {
    invariant steps.size == at and layout == layout_after(start, steps, at)
    invariant every i in 0..at { is_fair(plan, layout_after(start, steps, i), steps[i]) }
    invariant every i in 0..=at { all_fit(plan, layout_after(start, steps, i)) }
    invariant every i in 0..=at { is_stocked(plan, layout_after(start, steps, i)) }

    step = play(plan, layout, move)
    proof keeps_stock(plan, layout, step)
    layout = step.after
    steps.push(step)
  }

  if layout.size != goal.size { fail Foul.misses_goal }
  for track, wanted in goal {
    if wanted is some(rake) and rake != layout[track] { fail Foul.misses_goal }
  }

  Answer { start, goal, steps }
}

// The two tracks' vehicles make one line from west to east, and a move only changes where that
// line is divided.
pub fn play(plan: Yard, before: Layout, move: Move) -> Step {
  claim if succeeds { result.move == move and is_fair(plan, before, result) }

  (west, east) = if move.heading is :east {
    (move.source, move.target)
  } else {
    (move.target, move.source)
  }

  if west == east
      or max(west, east) >= before.size
      or not (1 <= move.count <= before[move.source].size) {
    fail Foul.not_a_move
  }

  line = before[west] + before[east]
  divide = before[west].size
  new_divide = if move.heading is :east { divide - move.count } else { divide + move.count }
  (first, end) = (min(divide, new_divide), max(divide, new_divide))
  engine_at = line.find(yard.engine) else fail Foul.no_engine

  var after = before
  after[west] = copy line[..new_divide]
  after[east] = copy line[new_divide..]
  check_fit(plan, west, after[west])
  check_fit(plan, east, after[east])

  // The train is all that moves: the cut, the engine, and the wagons that couple one to the other.
  // It can work a spur from outside, but may have to go into a through track to reach its wagons.
  train = line[min(first, engine_at)..max(end, engine_at + 1)]
  far = if engine_at < divide { east } else { west }
  if plan.is_through(far) and not plan.admits(far, train) { fail Foul.barred }
  via = find_route(plan, before, move, train) else fail Foul.no_route

  job: Job = if first <= engine_at < end {
    :run
  } else if far == move.target {
    :set_out
  } else {
    :pick_up
  }

  Step { move, job, cut: line[first..end], via, after }
}

// A search that goes back from the goal relies on this, and so does one that keeps only two layers.
pub proof fn fair_moves_can_be_undone(plan: Yard, before: Layout, step: Step) {
  require all_fit(plan, before), is_fair(plan, before, step)
  claim any back: Step {
    back.move == step.move.undone() and back.after == before and is_fair(plan, step.after, back)
  }

  undoing_is_fair(plan, before, step)
}

fn check_stock(plan: Yard, layout: Layout) {
  claim succeeds == is_stocked(plan, layout)

  if layout.size != plan.tracks.size { fail Foul.wrong_stock }
  if layout.any(rake => rake.any(id => id >= plan.kinds.size)) { fail Foul.wrong_stock }
  for id, kind in plan.kinds {
    if layout.sum(rake => rake.count(other => other == id)) != kind.count { fail Foul.wrong_stock }
  }
}

fn check_fit(plan: Yard, track: TrackId, rake: [KindId]) {
  claim if succeeds { fits(plan, track, rake) }

  if not plan.has_room(track, rake) { fail Foul.too_long }
  if not plan.admits(track, rake) { fail Foul.barred }
}

// Returns the fewest empty tracks by which the train can get from the source to the target.
fn find_route(plan: Yard, layout: Layout, move: Move, train: [KindId]) -> List<TrackId>? {
  claim if result is some(via) {
    is_clear_path(plan, layout, move, train, via)
      and are_joined(plan, via.last() else move.source, move.heading, move.target)
  }

  var paths: List<List<TrackId>> = [[]], seen: List<Int> = [move.source, move.target], next = 0
  while next < paths.size {
    invariant every path in paths { is_clear_path(plan, layout, move, train, path) }

    via = paths[next]
    from = via.last() else move.source
    if plan.joins(from, move.heading, move.target) { return via }
    for track, rake in layout {
      if seen.has(track) or not rake.is_empty() { continue }
      if plan.joins(from, move.heading, track) and plan.admits(track, train) {
        seen.push(track)
        paths.push(via + [track])
      }
    }

    next += 1
  }

  none
}

// The rest of this file states the rules for the claims above.

// Every move is fair, and the last meets the goal. From the start to the end, no track is overfull
// or has a barred vehicle on it, and no vehicle is lost, gained, or turned into another kind.
pub spec fn Answer.is_right_for(self, plan: Yard) -> Bool {
  meets(layout_after(@start, @steps, @steps.size), @goal)
    and (every i in 0..@steps.size { is_fair(plan, layout_after(@start, @steps, i), @steps[i]) })
    and (every i in 0..=@steps.size { all_fit(plan, layout_after(@start, @steps, i)) })
    and every i in 0..=@steps.size { is_stocked(plan, layout_after(@start, @steps, i)) }
}

pub spec fn is_fair(plan: Yard, before: Layout, step: Step) -> Bool {
  step.after.size == before.size
    and step.move.source < before.size
    and step.move.target < before.size
    and moves_only_with_engine(before, step)
    and keeps_order(before, step)
    and does_its_job(before, step)
    and has_clear_route(plan, before, step)
    and may_call(plan, before, step)
    and fits(plan, step.move.source, step.after[step.move.source])
    and fits(plan, step.move.target, step.after[step.move.target])
}

// Only two tracks change, and the engine is on one of them.
spec fn moves_only_with_engine(before: Layout, step: Step) -> Bool {
  (before[step.move.source].has(yard.engine) or before[step.move.target].has(yard.engine))
    and every track in 0..before.size {
      track == step.move.source or track == step.move.target or step.after[track] == before[track]
    }
}

// The cut leaves the leading end of one track and joins the near end of the other, in its order.
spec fn keeps_order(before: Layout, step: Step) -> Bool {
  (source, target) = (step.move.source, step.move.target)
  source != target and step.cut.size == step.move.count >= 1 and match step.move.heading {
    :east => before[source] == step.after[source] + step.cut
      and step.after[target] == step.cut + before[target]
    :west => before[source] == step.cut + step.after[source]
      and step.after[target] == before[target] + step.cut
  }
}

// The engine goes with the cut, stays behind when it leaves, or is there when it arrives.
spec fn does_its_job(before: Layout, step: Step) -> Bool {
  match step.job {
    :run => step.cut.has(yard.engine)
    :set_out => step.after[step.move.source].has(yard.engine)
    :pick_up => before[step.move.target].has(yard.engine)
  }
}

// All that travels. On a trip, that's the engine and everything ahead of it, with the cut coupled.
pub spec fn train_of(before: Layout, step: Step) -> [KindId] {
  match step.job {
    :run => step.cut
    :set_out => from_engine(before[step.move.source], step.move.heading)
    :pick_up => from_engine(step.after[step.move.target], step.move.heading.opposite())
  }
}

// The engine, and the wagons between it and one end of its track.
spec fn from_engine(rake: [KindId], end: Heading) -> [KindId] {
  at = rake.find(yard.engine) else return []
  if end is :east { rake[at..] } else { rake[..at + 1] }
}

// Only a spur can be worked from outside. Any other track has to be open to the whole train.
spec fn may_call(plan: Yard, before: Layout, step: Step) -> Bool {
  far = if step.job is :pick_up { step.move.source } else { step.move.target }
  is_spur(plan, far) or is_open(plan, far, train_of(before, step))
}

pub spec fn is_spur(plan: Yard, track: Int) -> Bool {
  (every next in 0..yard.max_tracks { not are_joined(plan, track, :east, next) })
    or (every next in 0..plan.tracks.size { not are_joined(plan, track, :west, next) })
}

spec fn has_clear_route(plan: Yard, before: Layout, step: Step) -> Bool {
  is_clear_path(plan, before, step.move, train_of(before, step), step.via)
    and are_joined(plan, step.via.last() else step.move.source, step.move.heading, step.move.target)
}

// Each track follows from the one before it, is empty throughout the move, and is open to all of
// the vehicles.
spec fn is_clear_path(
  plan: Yard,
  layout: Layout,
  move: Move,
  vehicles: [KindId],
  via: [TrackId],
) -> Bool {
  every i in 0..via.size {
    are_joined(plan, if i == 0 { move.source } else { via[i - 1] }, move.heading, via[i])
      and via[i] < layout.size
      and via[i] != move.source
      and via[i] != move.target
      and layout[via[i]].size == 0
      and is_open(plan, via[i], vehicles)
  }
}

pub spec fn are_joined(plan: Yard, from: Int, heading: Heading, to: Int) -> Bool {
  (west, east) = if heading is :east { (from, to) } else { (to, from) }
  plan.tracks.get(west) is some(track) and track.leads_to.any(next => next == east)
}

spec fn all_fit(plan: Yard, layout: Layout) -> Bool {
  every track in 0..layout.size { fits(plan, track, layout[track]) }
}

spec fn fits(plan: Yard, track: Int, rake: [KindId]) -> Bool {
  0 <= track < plan.tracks.size
    and is_open(plan, track, rake)
    and rake.sum(kind => Int(plan.kinds[kind].length)) <= plan.tracks[track].length
}

pub spec fn is_open(plan: Yard, track: Int, vehicles: [KindId]) -> Bool {
  every kind in vehicles {
    kind < plan.kinds.size and every barred in plan.kinds[kind].barred_from { barred != track }
  }
}

// The layout has the yard's own tracks and vehicles, and no others.
pub spec fn is_stocked(plan: Yard, layout: Layout) -> Bool {
  layout.size == plan.tracks.size
    and (every rake in layout {
      every id in rake { id < plan.kinds.size }
    })
    and every id in 0..plan.kinds.size { count_in(layout, id) == plan.kinds[id].count }
}

spec fn count_in(layout: Layout, id: Int) -> Int {
  layout.sum(rake => rake.count(other => other == id))
}

pub spec fn meets(layout: Layout, goal: Goal) -> Bool {
  layout.size == goal.size and every track in 0..goal.size {
    if goal[track] is some(rake) { layout[track] == rake }
  }
}

spec fn layout_after(start: Layout, steps: [Step], count: Int) -> Layout {
  if 1 <= count <= steps.size { steps[count - 1].after } else { start }
}
