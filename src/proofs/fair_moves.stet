// Why the search's tables allow each move that's fair by the referee's rules.
part of moves

spec fn Rules.describes(self, plan: Yard) -> Bool {
  @track_count == plan.tracks.size
    and @vehicle_count == plan.kinds.sum(kind => Int(kind.count))
    and (every id in 0..plan.tracks.size { has(@through, id) == not referee.is_spur(plan, id) })
    and (every id in 0..16 { @describes_track(plan, id) })
    and every id in 0..plan.kinds.size { @describes_kind(plan, id) }
}

spec fn Rules.describes_track(self, plan: Yard, id: Int) -> Bool {
  0 <= id < 16
    and (id >= plan.tracks.size or @track_length[id] == plan.tracks[id].length)
    and (every next in 0..16 {
      has(@to_east[id], next) == referee.are_joined(plan, id, :east, next)
    })
    and every next in 0..16 {
      has(@to_west[id], next) == referee.are_joined(plan, id, :west, next)
    }
}

spec fn Rules.describes_kind(self, plan: Yard, id: Int) -> Bool {
  0 <= id < min(16, plan.kinds.size)
    and @kind_length[id] == plan.kinds[id].length
    and every track in 0..16 {
      has(@barred_from[id], track) == plan.kinds[id].barred_from.has(track)
    }
}

spec fn has_one_engine(layout: Layout) -> Bool {
  any own in 0..layout.size {
    any place in 0..layout[own].size { is_engines_place(layout, own, place) }
  }
}

spec fn is_engines_place(layout: Layout, own: Int, place: Int) -> Bool {
  0 <= own < layout.size and 0 <= place < layout[own].size and every track, rake in layout {
    every at, kind in rake { (kind == yard.engine) == (track == own and at == place) }
  }
}

// The vehicles stand in the word in this order, from a position on.
spec fn stand_at(from: Arrangement, first: Int, vehicles: [KindId]) -> Bool {
  every i, kind in vehicles { item(from.vehicles, first + i) == kind }
}

proof fn track_stands_at_start(layout: Layout, from: Arrangement, track: TrackId) {
  require from.stands_for(layout), track < layout.size
  claim stand_at(from, sum_below(from.sizes, track), layout[track])
  claim from.size(track) == layout[track].size
  claim sum_below(from.sizes, track + 1) == sum_below(from.sizes, track) + layout[track].size
}

proof fn earlier_vehicles_are_wagons(
  layout: Layout,
  from: Arrangement,
  own: TrackId,
  place: Int,
  end: Int,
) {
  require from.stands_for(layout), is_engines_place(layout, own, place), 0 <= end <= own
  claim every at in 0..sum_below(from.sizes, end) { item(from.vehicles, at) != yard.engine }

  if end > 0 {
    earlier_vehicles_are_wagons(layout, from, own, place, end - 1)
    track_stands_at_start(layout, from, end - 1)
  }
}

proof fn engine_is_found(layout: Layout, from: Arrangement, own: TrackId, place: Int) {
  require from.stands_for(layout), is_engines_place(layout, own, place)
  claim engine_position(from) == sum_below(from.sizes, own) + place
  claim has_engine_on(from, own) and engine_position(from) < sum_below(from.sizes, layout.size)

  earlier_vehicles_are_wagons(layout, from, own, place, own)
  packed.sums_grow(from.sizes, own + 1, 16)
  start = sum_below(from.sizes, own)
  prove item(from.vehicles, start + place) == yard.engine
}

proof fn open_track_admits(
  rules: Rules,
  plan: Yard,
  from: Arrangement,
  first: Int,
  vehicles: [KindId],
  track: TrackId,
) {
  require rules.describes(plan),
    stand_at(from, first, vehicles),
    referee.is_open(plan, track, vehicles)
  claim rules.admits(from, first, first + vehicles.size, track)
}

spec fn length_of(plan: Yard, vehicles: [KindId]) -> Int {
  vehicles.sum(kind => Int(plan.kinds.get(kind)?.length else 1))
}

proof fn lengths_agree(
  rules: Rules,
  plan: Yard,
  from: Arrangement,
  first: Int,
  vehicles: [KindId],
) {
  require rules.describes(plan), first >= 0, stand_at(from, first, vehicles)
  require every kind in vehicles { kind < plan.kinds.size }
  claim rules.length_below(from, first + vehicles.size) - rules.length_below(from, first)
    == length_of(plan, vehicles)

  if vehicles.last() is some(kind) {
    lengths_agree(rules, plan, from, first, vehicles[..vehicles.size - 1])
  }
}

proof fn cut_stands_at_end(plan: Yard, layout: Layout, from: Arrangement, step: Step) {
  require from.stands_for(layout), referee.is_fair(plan, layout, step)
  claim stand_at(
    from,
    cut_start(from, step.move.source, step.move.heading, step.move.count),
    step.cut,
  )
  claim step.move.count == step.cut.size and 1 <= step.cut.size <= from.size(step.move.source)
}

proof fn fair_move_has_room(
  rules: Rules,
  plan: Yard,
  layout: Layout,
  from: Arrangement,
  step: Step,
) {
  require rules.describes(plan), from.stands_for(layout), referee.is_fair(plan, layout, step)
  claim rules.has_room_for(from, step.move)

  move = step.move
  first = cut_start(from, move.source, move.heading, move.count)
  (held, joined) = (layout[move.target], step.after[move.target])
  cut_stands_at_end(plan, layout, from, step)
  track_stands_at_start(layout, from, move.target)
  prove joined == step.cut + held or joined == held + step.cut
  prove referee.is_open(plan, move.target, step.cut) and referee.is_open(plan, move.target, held)
  open_track_admits(rules, plan, from, first, step.cut, move.target)
  lengths_agree(rules, plan, from, first, step.cut)
  sum_same(
    joined,
    kind => Int(plan.kinds.get(kind)?.length else 1),
    kind => Int(plan.kinds[kind].length),
  )
  prove rules.describes_track(plan, move.target)
}

// The way that the engine sets off.
spec fn outward(own: TrackId, move: Move) -> Heading {
  if move.source == own { move.heading } else { move.heading.opposite() }
}

spec fn ahead(rake: [KindId], place: Int, heading: Heading) -> [KindId] {
  require 0 <= place < rake.size

  if heading is :east { rake[place..] } else { rake[..place + 1] }
}

proof fn train_has_cut_and_all_ahead(
  plan: Yard,
  layout: Layout,
  step: Step,
  own: TrackId,
  place: Int,
) {
  require is_engines_place(layout, own, place), referee.is_fair(plan, layout, step)
  claim own == if step.job is :pick_up { step.move.target } else { step.move.source }
  claim every kind in step.cut { referee.train_of(layout, step).has(kind) }
  claim every kind in ahead(layout[own], place, outward(own, step.move)) {
    referee.train_of(layout, step).has(kind)
  }

  move = step.move
  (source, left) = (layout[move.source], step.after[move.source])
  is_east = move.heading is :east
  prove step.cut == if is_east { source[left.size..] } else { source[..move.count] }
  prove left == if is_east { source[..left.size] } else { source[move.count..] }
  prove layout[own].find(yard.engine) == place
}

proof fn train_is_admitted(
  rules: Rules,
  plan: Yard,
  layout: Layout,
  from: Arrangement,
  step: Step,
  own: TrackId,
  place: Int,
  track: TrackId,
) {
  require rules.describes(plan), from.stands_for(layout), is_engines_place(layout, own, place)
  require referee.is_fair(plan, layout, step),
    referee.is_open(plan, track, referee.train_of(layout, step))
  claim rules.admits_ahead(from, own, outward(own, step.move), track)
  claim rules.admits_cut(from, step.move.source, step.move.heading, step.move.count, track)

  move = step.move
  heading = outward(own, move)
  train_has_cut_and_all_ahead(plan, layout, step, own, place)
  cut_stands_at_end(plan, layout, from, step)
  open_track_admits(
    rules,
    plan,
    from,
    cut_start(from, move.source, move.heading, move.count),
    step.cut,
    track,
  )
  engine_is_found(layout, from, own, place)
  track_stands_at_start(layout, from, own)
  first = sum_below(from.sizes, own) + if heading is :east { place } else { 0 }
  open_track_admits(rules, plan, from, first, ahead(layout[own], place, heading), track)
}

proof fn fair_route_is_a_path(rules: Rules, plan: Yard, layout: Layout, step: Step) {
  require rules.describes(plan),
    referee.is_fair(plan, layout, step),
    layout.size == plan.tracks.size
  claim rules.is_path(step.move.source, step.move.heading, step.via, step.move.target)
  claim every track in step.via { has(rules.through, track) }

  (move, via) = (step.move, step.via)
  prove every i in 0..=via.size {
    referee.are_joined(
      plan,
      via.get(i - 1) else move.source,
      move.heading,
      via.get(i) else move.target,
    )
  }

  prove every i in 0..=via.size {
    rules.is_linked(via.get(i - 1) else move.source, move.heading, via.get(i) else move.target)
  }

  prove every i, track in via { has(rules.through, track) } by {
    prove referee.are_joined(plan, track, move.heading.opposite(), via.get(i - 1) else move.source)
    prove referee.are_joined(plan, track, move.heading, via.get(i + 1) else move.target)
    prove rules.describes_track(plan, track)
  }
}

proof fn fair_move_is_allowed_from(
  rules: Rules,
  plan: Yard,
  layout: Layout,
  from: Arrangement,
  step: Step,
  own: TrackId,
  place: Int,
) {
  require rules.describes(plan), from.stands_for(layout), layout.size == plan.tracks.size
  require is_engines_place(layout, own, place), referee.is_fair(plan, layout, step)
  claim rules.allows_toward(from, own, outward(own, step.move), step.move)

  move = step.move
  (heading, far) = (outward(own, move), far_end(own, move))
  train_has_cut_and_all_ahead(plan, layout, step, own, place)
  fair_move_has_room(rules, plan, layout, from, step)
  fair_route_is_a_path(rules, plan, layout, step)
  if has(rules.through, far) {
    train_is_admitted(rules, plan, layout, from, step, own, place, far)
  }

  prove every track in step.via {
    from.size(track) == 0
      and rules.admits_ahead(from, own, heading, track)
      and rules.admits_cut(from, move.source, move.heading, move.count, track)
  } by {
    track_stands_at_start(layout, from, track)
    train_is_admitted(rules, plan, layout, from, step, own, place, track)
  }
}

proof fn fair_move_is_allowed(
  rules: Rules,
  plan: Yard,
  layout: Layout,
  from: Arrangement,
  step: Step,
) {
  require rules.describes(plan), from.stands_for(layout), layout.size == plan.tracks.size
  require has_one_engine(layout), sum_below(from.sizes, 16) <= rules.vehicle_count
  require referee.is_fair(plan, layout, step)
  claim rules.allows(from, step.move)

  prove every own: TrackId, place: Int {
    if is_engines_place(layout, own, place) { rules.allows(from, step.move) }
  } by {
    engine_is_found(layout, from, own, place)
    fair_move_is_allowed_from(rules, plan, layout, from, step, own, place)
  }
}

proof fn through_is_not_spur(plan: Yard, id: TrackId) {
  require id < plan.tracks.size
  claim plan.is_through(id) == not referee.is_spur(plan, id)
}
