// The rules of a move as the search's tables give them, and why `each_move` finds all that they
// allow.
part of moves

spec fn Rules.allows(self, from: Arrangement, move: Move) -> Bool {
  @is_playable(from) and any own: TrackId {
    has_engine_on(from, own)
      and (@allows_toward(from, own, :west, move) or @allows_toward(from, own, :east, move))
  }
}

// The engine is among the vehicles, which are all on the yard's tracks.
spec fn Rules.is_playable(self, from: Arrangement) -> Bool {
  engine_position(from) < sum_below(from.sizes, @track_count)
    and sum_below(from.sizes, 16) <= @vehicle_count
}

spec fn engine_position(from: Arrangement) -> Int {
  packed.first_position(from.vehicles, yard.engine)
}

spec fn has_engine_on(from: Arrangement, own: TrackId) -> Bool {
  from.is_valid()
    and sum_below(from.sizes, own) <= engine_position(from) < sum_below(from.sizes, own + 1)
}

// The engine sets off on this heading, to make the move with another track.
spec fn Rules.allows_toward(
  self,
  from: Arrangement,
  own: TrackId,
  heading: Heading,
  move: Move,
) -> Bool {
  far = far_end(own, move)
  (goes(move, own, heading, far) or goes(move, far, heading.opposite(), own))
    and far != own
    and @has_room_for(from, move)
    and (not has(@through, far) or @admits_ahead(from, own, heading, far))
    and @has_clear_path(from, own, heading, move)
}

spec fn Rules.has_clear_path(
  self,
  from: Arrangement,
  own: TrackId,
  heading: Heading,
  move: Move,
) -> Bool {
  opaque
  any via: List<TrackId> {
    @is_path(move.source, move.heading, via, move.target) and every track in via {
      has(@through, track)
        and from.size(track) == 0
        and @admits_ahead(from, own, heading, track)
        and @admits_cut(from, move.source, move.heading, move.count, track)
    }
  }
}

spec fn far_end(own: TrackId, move: Move) -> TrackId {
  if move.source == own { move.target } else { move.source }
}

spec fn goes(move: Move, source: TrackId, heading: Heading, target: TrackId) -> Bool {
  move.source == source and move.heading == heading and move.target == target
}

// The source has the cut, and the target can hold it.
spec fn Rules.has_room_for(self, from: Arrangement, move: Move) -> Bool {
  1 <= move.count <= from.size(move.source)
    and @room_after(from, move.source, move.heading, move.target, move.count) >= 0
    and @admits_cut(from, move.source, move.heading, move.count, move.target)
}

spec fn Rules.can_take(self, from: Arrangement, move: Move, open: TrackSet) -> Bool {
  @has_room_for(from, move) and @has_cut_path(from, move, open)
}

spec fn Rules.has_cut_path(self, from: Arrangement, move: Move, open: TrackSet) -> Bool {
  any via: List<TrackId> {
    @is_path(move.source, move.heading, via, move.target) and every track in via {
      has(open, track) and @admits_cut(from, move.source, move.heading, move.count, track)
    }
  }
}

spec fn cut_start(from: Arrangement, source: TrackId, heading: Heading, count: Int) -> Int {
  if heading is :west {
    sum_below(from.sizes, source)
  } else {
    sum_below(from.sizes, source + 1) - count
  }
}

spec fn Rules.room_after(
  self,
  from: Arrangement,
  source: TrackId,
  heading: Heading,
  target: TrackId,
  count: Int,
) -> Int {
  first = cut_start(from, source, heading, count)
  @track_length[target]
    - (
      @length_below(from, sum_below(from.sizes, target + 1))
        - @length_below(from, sum_below(from.sizes, target))
    )
    - (@length_below(from, first + count) - @length_below(from, first))
}

spec fn Rules.length_below(self, from: Arrangement, end: Int) -> Int {
  if end <= 0 {
    0
  } else {
    @length_below(from, end - 1) + @kind_length[item(from.vehicles, end - 1)]
  }
}

// None of the vehicles at these positions is barred from the track.
spec fn Rules.admits(self, from: Arrangement, first: Int, end: Int, track: TrackId) -> Bool {
  every at in first..end { not has(@barred_from[item(from.vehicles, at)], track) }
}

spec fn Rules.admits_cut(
  self,
  from: Arrangement,
  source: TrackId,
  heading: Heading,
  count: Int,
  track: TrackId,
) -> Bool {
  first = cut_start(from, source, heading, count)
  @admits(from, first, first + count, track)
}

spec fn Rules.admits_ahead(
  self,
  from: Arrangement,
  own: TrackId,
  heading: Heading,
  track: TrackId,
) -> Bool {
  match heading {
    :west => @admits(from, sum_below(from.sizes, own), engine_position(from) + 1, track)
    :east => @admits(from, engine_position(from), sum_below(from.sizes, own + 1), track)
  }
}

spec fn Rules.is_path(self, from: TrackId, heading: Heading, via: [TrackId], to: TrackId) -> Bool {
  opaque
  every i in 0..=via.size {
    @is_linked(via.get(i - 1) else from, heading, via.get(i) else to)
  }
}

spec fn Rules.is_linked(self, from: TrackId, heading: Heading, to: TrackId) -> Bool {
  has(@next_to(from, heading), to) and has(@next_to(to, heading.opposite()), from)
}

spec fn Rules.has_path(self, from: TrackId, heading: Heading, open: TrackSet, to: TrackId) -> Bool {
  any via: List<TrackId> {
    @is_path(from, heading, via, to) and every track in via { has(open, track) }
  }
}

spec fn Rules.leads_into(self, from: TrackId, heading: Heading, found: TrackSet) -> Bool {
  every next in 0..16 {
    if has(@next_to(from, heading), next) { has(found, next) }
  }
}

spec fn Rules.is_closed(
  self,
  from: TrackId,
  heading: Heading,
  open: TrackSet,
  found: TrackSet,
) -> Bool {
  @leads_into(from, heading, found) and every track in 0..16 {
    if has(open, track) and has(found, track) { @leads_into(track, heading, found) }
  }
}

spec fn Rules.is_set(self, scene: Scene) -> Bool {
  has_engine_on(scene.from, scene.own)
    and (every track in 0..16 {
      if has(@through, track) and scene.from.size(track) == 0 { has(scene.empty, track) }
    })
    and every at in 0..16 {
      at > sum_below(scene.from.sizes, 16)
        or scene.length_before[at] == @length_below(scene.from, at)
    }
}

proof fn paths_stay_inside(
  rules: Rules,
  from: TrackId,
  heading: Heading,
  open: TrackSet,
  found: TrackSet,
) {
  require rules.is_closed(from, heading, open, found)
  claim every to in 0..16 {
    if rules.has_path(from, heading, open, to) { has(found, to) }
  }

  prove every to: TrackId, via: List<TrackId> {
    if rules.is_path(from, heading, via, to) and every track in via { has(open, track) } {
      has(found, to)
    }
  } by {
    path_stays_inside(rules, from, heading, open, found, via, to, via.size)
  }
}

proof fn path_stays_inside(
  rules: Rules,
  from: TrackId,
  heading: Heading,
  open: TrackSet,
  found: TrackSet,
  via: [TrackId],
  to: TrackId,
  at: Int,
) {
  require rules.is_closed(from, heading, open, found), rules.is_path(from, heading, via, to)
  require 0 <= at <= via.size, every track in via { has(open, track) }
  claim has(found, via.get(at) else to)

  if at > 0 {
    path_stays_inside(rules, from, heading, open, found, via, to, at - 1)
  }
}

proof fn path_reverses(rules: Rules, from: TrackId, heading: Heading, via: [TrackId], to: TrackId) {
  require rules.is_path(from, heading, via, to)
  claim rules.is_path(to, heading.opposite(), via.reversed(), from)
}

proof fn lengths_grow(rules: Rules, from: Arrangement, low: Int, high: Int) {
  require low <= high
  claim rules.length_below(from, low) <= rules.length_below(from, high)
}

proof fn shorter_cut_can_go(
  rules: Rules,
  from: Arrangement,
  long: Move,
  short: Move,
  open: TrackSet,
) {
  require goes(short, long.source, long.heading, long.target), 1 <= short.count <= long.count
  require rules.can_take(from, long, open)
  claim rules.can_take(from, short, open)

  (start, end) = (sum_below(from.sizes, long.source), sum_below(from.sizes, long.source + 1))
  lengths_grow(rules, from, start + short.count, start + long.count)
  lengths_grow(rules, from, end - long.count, end - short.count)
  prove every track in 0..16 {
    if rules.admits_cut(from, long.source, long.heading, long.count, track) {
      rules.admits_cut(from, short.source, short.heading, short.count, track)
    }
  }
}

proof fn allowed_move_is_open(
  rules: Rules,
  scene: Scene,
  heading: Heading,
  move: Move,
  closed: TrackSet,
) {
  require rules.is_set(scene), rules.allows_toward(scene.from, scene.own, heading, move)
  require every track in 0..16 {
    if has(closed, track) {
      has(rules.through, track) and not rules.admits_ahead(scene.from, scene.own, heading, track)
    }
  }

  claim rules.can_take(scene.from, move, scene.empty & ~closed)
  claim rules.has_path(scene.own, heading, scene.empty & ~closed, far_end(scene.own, move))

  (from, own, open) = (scene.from, scene.own, scene.empty & ~closed)

  prove every via: List<TrackId> {
    if rules.is_path(move.source, move.heading, via, move.target)
        and every track in via { has(open, track) } {
      rules.has_path(own, heading, open, far_end(own, move))
    }
  } by {
    path_reverses(rules, move.source, move.heading, via, move.target)
  }
}

proof fn sets_combine(a: TrackSet, b: TrackSet) {
  claim every track in 0..16 { has(a | b, track) == (has(a, track) or has(b, track)) } by bits
  claim every track in 0..16 { has(a & b, track) == (has(a, track) and has(b, track)) } by bits
  claim every track in 0..16 { has(a & ~b, track) == (has(a, track) and not has(b, track)) } by bits
}

proof fn dead_end_allows_nothing(rules: Rules, from: Arrangement, own: TrackId, heading: Heading) {
  require rules.next_to(own, heading) == 0
  claim every move: Move { not rules.allows_toward(from, own, heading, move) }

  prove every via: List<TrackId>, far: TrackId {
    not rules.is_path(far, heading.opposite(), via, own)
  } by {
    path_reverses(rules, far, heading.opposite(), via, own)
  }
}
