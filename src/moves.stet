// Lists the fair moves from a packed arrangement. A Sweep does this for every arrangement, and
// the atlas for every shape.
//
// Every move can be undone by one move, so the same code serves to search back from the goal.
part proofs/moves, proofs/fair_moves

import ./packed { Arrangement, item, sum_below }
import ./referee { Step }
import ./yard { Heading, KindId, Layout, Length, Move, TrackId, Yard }

// Bit t stands for track t.
type TrackSet = u16

// A yard as small tables, which are indexed by a track or by a kind.
pub type Rules {
  track_count: Int where 0 <= it <= yard.max_tracks,
  vehicle_count: packed.Nibble,
  track_length: [Length; 16] = [1; 16],
  kind_length: [Length; 16] = [1; 16],
  barred_from: [TrackSet; 16] = [0; 16],
  to_west: [TrackSet; 16] = [0; 16],
  to_east: [TrackSet; 16] = [0; 16],
  through: TrackSet = 0,
}

pub fn Rules.of(plan: Yard) -> Rules {
  claim result.describes(plan)

  tracks = plan.tracks
  var rules = Rules {
    track_count: tracks.size,
    vehicle_count: plan.kinds.sum(kind => Int(kind.count)),
    through: tracks_where(id => id < tracks.size and plan.is_through(id)),
  }

  prove every id in 0..tracks.size { has(rules.through, id) == not referee.is_spur(plan, id) } by {
    through_is_not_spur(plan, id)
  }

  for id in 0..yard.max_tracks {
    invariant every i in 0..id { rules.describes_track(plan, i) }

    rules.track_length[id] = tracks.get(id)?.length else 1
    rules.to_east[id] = tracks_where(next => id < tracks.size and plan.joins(id, :east, next))
    rules.to_west[id] = tracks_where(next => next < tracks.size and plan.joins(id, :west, next))
  }

  for id, kind in plan.kinds {
    invariant every i in 0..id { rules.describes_kind(plan, i) }

    rules.kind_length[id] = kind.length
    rules.barred_from[id] = tracks_where(track => kind.barred_from.has(track))
  }

  rules
}

// Whatever the referee's rules call fair is allowed, so `each_move` leaves out no fair move.
pub proof fn fair_moves_are_allowed(
  rules: Rules,
  plan: Yard,
  layout: Layout,
  from: Arrangement,
  step: Step,
) {
  require rules.describes(plan), from.stands_for(layout), layout.size == plan.tracks.size
  require has_one_engine(layout), sum_below(from.sizes, 16) <= rules.vehicle_count
  require referee.is_fair(plan, layout, step)
  claim rules.allows(from, step.move)

  fair_move_is_allowed(rules, plan, layout, from, step)
}

// Calls `visit` once for each fair move. Two moves may lead to the same arrangement.
pub inline fn Rules.each_move(self, from: Arrangement, visit: fn(Move)) {
  claim every move: Move {
    if @allows(from, move) { offer(move, _) called }
  }

  scene = @scene(from)
  @each_move_toward(scene, :west, visit)
  @each_move_toward(scene, :east, visit)
}

// Every move is visited by this, so that claims can say which ones are.
inline fn offer(move: Move, visit: fn(Move)) { visit(move) }

// Of the moves that lead somewhere good, this returns the first that has the shortest cut, which is
// the least work for whoever plays the card.
pub fn Rules.lightest_move(self, from: Arrangement, is_good: fn(Arrangement) -> Bool) -> Move? {
  var lightest: Move? = none
  @each_move(from, move => {
    if (lightest is not some(best) or move.count < best.count) and is_good(from.after(move)) {
      lightest = move
    }
  })

  lightest
}

// Returns whether the bars on through tracks leave a route for the train that makes this move.
pub fn Rules.has_route(self, from: Arrangement, move: Move) -> Bool {
  (source, target, engine_at) = (move.source, move.target, from.engine_at())
  is_pick_up = from.start(target) <= engine_at < from.start(target) + from.size(target)
  (own, far) = if is_pick_up { (target, source) } else { (source, target) }
  var closed =
    @closed_ahead(from, own, if is_pick_up { move.heading.opposite() } else { move.heading })
  for skipped in 0..move.count {
    closed |= @barred_from[from.kind_from_end(source, move.heading, skipped)] & @through
  }

  has(@reach(source, move.heading, @passable(from) & ~closed), target) and not has(closed, far)
}

// Returns the through tracks that are empty.
inline fn Rules.passable(self, from: Arrangement) -> TrackSet {
  claim every track in 0..16 {
    if has(@through, track) and from.size(track) == 0 { has(result, track) }
  }

  var empty: TrackSet = 0, left = @through
  while left != 0 {
    invariant every other in 0..16 {
      if has(@through, other) and from.size(other) == 0 { has(empty, other) or has(left, other) }
    }

    track = take_first(edit left)
    empty |= TrackSet(from.size(track) == 0) << track
  }

  empty
}

// The engine pushes all that's ahead of it, whatever the move. This returns the through tracks that
// any of those vehicles is barred from.
inline fn Rules.closed_ahead(self, from: Arrangement, own: TrackId, heading: Heading) -> TrackSet {
  claim if has_engine_on(from, own) {
    every track in 0..16 {
      if has(result, track) {
        has(@through, track) and not @admits_ahead(from, own, heading, track)
      }
    }
  }

  start = from.start(own)
  (first, end) = match heading {
    :west => (start, from.engine_at() + 1)
    :east => (from.engine_at(), start + from.size(own))
  }

  var closed: TrackSet = 0
  for at in first..end {
    proof sets_combine(closed, @barred_from[item(from.vehicles, at)])
    closed |= @barred_from[from.kind_at(at)]
  }

  closed & @through
}

// What's worked out once for an arrangement.
type Scene {
  from: Arrangement,
  own: TrackId,              // the engine's track
  empty: TrackSet,           // the through tracks that a train may pass over
  length_before: [Int; 16],  // the total length of the vehicles before each position
}

inline fn Rules.scene(self, from: Arrangement) -> Scene {
  claim result.from == from and if @is_playable(from) { @is_set(result) }

  engine_at = from.engine_at()
  var own = 0
  for track in 1..@track_count {
    invariant if from.is_valid() {
      sum_below(from.sizes, own) <= engine_at
        and (own + 1 == track or engine_at < sum_below(from.sizes, own + 1))
    }

    proof packed.sums_grow(from.sizes, own + 1, track)
    own += Int(from.start(track) <= engine_at)
  }

  var length_before = [0; 16]
  for at in 0..@vehicle_count {
    invariant every i in 0..=at { length_before[i] == @length_below(from, i) }

    length_before[at + 1] = length_before[at] + @kind_length[from.kind_at(at)]
  }

  Scene { from, own, empty: @passable(from), length_before }
}

inline fn Rules.each_move_toward(self, scene: Scene, heading: Heading, visit: fn(Move)) {
  claim every move: Move {
    if @is_set(scene) and @allows_toward(scene.from, scene.own, heading, move) {
      offer(move, _) called
    }
  }

  (from, own) = (scene.from, scene.own)
  proof if @next_to(own, heading) == 0 { dead_end_allows_nothing(self, from, own, heading) }
  if @next_to(own, heading) == 0 { return }

  closed = @closed_ahead(from, own, heading)
  open = scene.empty & ~closed
  var left = @reach(own, heading, open) & ~closed & ~only(own)
  prove every move: Move {
    if @is_set(scene) and @allows_toward(from, own, heading, move) {
      has(left, far_end(own, move)) and @can_take(from, move, open)
    }
  } by {
    allowed_move_is_open(self, scene, heading, move, closed)
  }

  while left != 0 {
    invariant not has(left, own)
    invariant every move: Move {
      if @is_set(scene) and @allows_toward(from, own, heading, move) {
        has(left, far_end(own, move)) or offer(move, _) called
      }
    }

    far = take_first(edit left)
    @each_cut(scene, own, heading, far, open, visit)             // runs, and trips to set out
    @each_cut(scene, far, heading.opposite(), own, open, visit)  // trips to pick up
  }
}

// Visits longer and longer cuts from the source, until one can't go to the target.
inline fn Rules.each_cut(
  self,
  scene: Scene,
  source: TrackId,
  heading: Heading,
  target: TrackId,
  open: TrackSet,
  visit: fn(Move),
) {
  claim every move: Move {
    if @is_set(scene)
        and goes(move, source, heading, target)
        and @can_take(scene.from, move, open) {
      offer(move, _) called
    }
  }

  from = scene.from
  start = from.start(target)
  load = scene.length_before[start + from.size(target)] - scene.length_before[start]
  var room: Int = @track_length[target] - load, still_open = open
  proof packed.tracks_are_apart(from.sizes, source, target)
  for skipped in 0..from.size(source) {
    invariant if @is_set(scene) { room == @room_after(from, source, heading, target, skipped) }
    invariant if @is_set(scene) {
      every track in 0..16 {
        if has(open, track) and @admits_cut(from, source, heading, skipped, track) {
          has(still_open, track)
        }
      }
    }

    invariant every move: Move {
      if goes(move, source, heading, target) and 1 <= move.count <= skipped {
        offer(move, _) called
      }
    }

    kind = from.kind_from_end(source, heading, skipped)
    room -= @kind_length[kind]
    barred = @barred_from[kind]
    prove if @is_set(scene) {
      kind == item(
        from.vehicles,
        cut_start(from, source, heading, skipped + 1) + if heading is :west { skipped } else { 0 },
      )
    }

    prove if @is_set(scene) {
      every track in 0..16 {
        @admits_cut(from, source, heading, skipped + 1, track)
          == (@admits_cut(from, source, heading, skipped, track) and not has(barred, track))
      }
    }

    proof sets_combine(still_open, barred)
    spec next = Move { source, heading, target, count: skipped + 1 }
    prove every move: Move {
      if goes(move, source, heading, target)
          and move.count > skipped
          and @can_take(from, move, open) {
        @can_take(from, next, open)
      }
    } by {
      shorter_cut_can_go(self, from, move, next, open)
    }

    if room < 0 or has(barred, target) { return }
    if still_open & barred != 0 {
      still_open &= ~barred
      if not has(@reach(source, heading, still_open), target) { return }
    }

    offer(Move { source, heading, target, count: skipped + 1 }, visit)
  }
}

// Returns the tracks that a train can get to without reversing, if it may pass over those in
// `open`.
inline fn Rules.reach(self, from: TrackId, heading: Heading, open: TrackSet) -> TrackSet {
  claim every to in 0..16 {
    if @has_path(from, heading, open, to) { has(result, to) }
  }

  var found = @next_to(from, heading), untried = open
  while found & untried != 0 {
    invariant @leads_into(from, heading, found)
    invariant every track in 0..16 {
      if has(open, track) and not has(untried, track) { @leads_into(track, heading, found) }
    }

    track = (found & untried).trailing_zeros()
    untried ^= only(track)
    found |= @next_to(track, heading)
  }

  proof paths_stay_inside(self, from, heading, open, found)
  found
}

inline fn Rules.next_to(self, track: TrackId, heading: Heading) -> TrackSet {
  if heading is :west { @to_west[track] } else { @to_east[track] }
}

inline fn only(track: TrackId) -> TrackSet { TrackSet(1) << track }

inline fn has(tracks: TrackSet, track: TrackId) -> Bool { tracks & only(track) != 0 }

inline fn tracks_where(test: fn(TrackId) -> Bool) -> TrackSet {
  claim every track in 0..16 { has(result, track) == test(track) }

  var tracks: TrackSet = 0
  for id in 0..16 {
    invariant every track in 0..16 { has(tracks, track) == (track < id and test(track)) }

    if test(id) { tracks |= only(id) }
  }

  tracks
}

inline fn take_first(edit tracks: TrackSet) -> TrackId {
  claim every track in 0..16 {
    has(old tracks, track) == (has(tracks, track) or track == result)
  } by bits

  first = tracks.trailing_zeros()
  tracks &= tracks - 1
  first
}
