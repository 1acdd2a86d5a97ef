// Wagons that have different names, but that the search needn't tell apart.
import random
import ./packed { Arrangement }
import ./yard { Goal, Kind, KindId, Layout, Yard }

// A yard in which the kinds that the goal never names are merged, if they shunt alike. The same
// moves solve both yards, and merging n wagons makes the search up to n! times smaller.
//
// Kinds keep their ids. One that was merged into another is left with a count of 0.
pub type Merged { pub readonly plan: Yard, stand_in: List<KindId> }

pub fn Merged.of(plan: Yard, goal: Goal) -> Merged {
  // A kind is only merged into one that shunts alike, and never if it's the engine or in the goal.
  claim result.stand_in.size == plan.kinds.size
    and every id, other in result.stand_in { other == id or may_merge(plan, goal, id, other) }

  // All such kinds are merged, so that a deal doesn't take one card for two.
  claim every a in 0..plan.kinds.size {
    every b in 0..plan.kinds.size {
      if may_merge(plan, goal, a, b) { result.stand_in[a] == result.stand_in[b] }
    }
  }

  // Only the counts change, and each kind has just the vehicles that it stands in for.
  claim result.plan.tracks == plan.tracks and has_same_kinds(result.plan, plan)
  claim every id, kind in result.plan.kinds { kind.count == count_under(plan, result.stand_in, id) }

  stand_in = List.filled_by(plan.kinds.size, id => stand_in_for(plan, goal, id))
  var kinds = plan.kinds.map(kind => Kind { ..kind, count: 0 })
  for id, kind in plan.kinds {
    invariant kinds.size == plan.kinds.size
    invariant every i, other in kinds { other.count == count_under(plan, stand_in[..id], i) }
    invariant every i, other in kinds { other == Kind { ..plan.kinds[i], count: other.count } }

    kinds[stand_in[id]].count += kind.count
  }

  Merged { plan: Yard { ..plan, kinds }, stand_in }
}

// Returns the first kind that this one can be merged with, or else the kind itself.
fn stand_in_for(plan: Yard, goal: Goal, id: KindId) -> KindId {
  claim result == id or may_merge(plan, goal, id, result)
  claim every other in 0..result { not may_merge(plan, goal, id, other) }

  if id == yard.engine or is_named(plan, goal, id) { return id }
  for other in 1..id {
    if not is_named(plan, goal, other) and shunt_alike(plan.kinds[id], plan.kinds[other]) {
      return other
    }
  }

  id
}

fn is_named(plan: Yard, goal: Goal, id: KindId) -> Bool {
  plan.spare_count(goal, id) != plan.kinds[id].count
}

// Packs a layout of the original yard as an arrangement of the merged one.
pub fn Merged.pack(self, layout: Layout) -> Arrangement {
  Arrangement.of(layout.map(rake => rake.map(kind => @stand_in[kind])))
}

// Returns one of the original yard's layouts that pack to this arrangement, chosen at random.
pub fn Merged.unpack(
  self,
  original: Yard,
  arrangement: Arrangement,
  edit rng: random.Rng,
) -> Layout {
  var pools = List.filled(original.kinds.size, List<KindId>())
  for id, kind in original.kinds { pools[@stand_in[id]].grow_by(kind.count, id) }
  for edit pool in pools { rng.shuffle(edit pool) }

  arrangement.layout(original.tracks.size).map(rake => {
    rake.map(kind => pools[kind].pop() else panic("moves neither add nor lose vehicles"))
  })
}

// Returns the same puzzle with its wagons' parts recast at random. A kind only takes the place of
// one that shunts alike and is as many, so the same moves solve it, and its par is the same.
pub fn recast(plan: Yard, start: Layout, goal: Goal, edit rng: random.Rng) -> (Layout, Goal) {
  claim is_like_goal(plan, goal, result.1)

  cast = draw_cast(plan, edit rng)
  (
    start.map(rake => rake.map(id => cast[id])),
    goal.map(wanted => wanted.map(rake => rake.map(id => cast[id]))),
  )
}

// Returns the kind that takes each one's place.
fn draw_cast(plan: Yard, edit rng: random.Rng) -> List<KindId> {
  claim result.size == plan.kinds.size and result[0] == yard.engine and is_fair_cast(plan, result)

  var cast: List<KindId> = [yard.engine], unused = wagon_kinds(plan)
  for done, kind in plan.kinds[1..] {
    invariant cast.size == done + 1 and cast[0] == yard.engine and is_fair_cast(plan, cast)
    invariant every id in unused { id < plan.kinds.size and not cast.has(id) }

    fitting =
      unused.filter(id => plan.kinds[id].count == kind.count and shunt_alike(plan.kinds[id], kind))
    chosen =
      rng.choice(fitting) else panic("there are as many kinds like this one as there are parts")
    unused.retain(id => id != chosen)
    cast.push(chosen)
  }

  cast
}

// No rule can tell two such wagons apart.
fn shunt_alike(a: Kind, b: Kind) -> Bool {
  claim result == are_alike(a, b)

  a.length == b.length and Set.of(a.barred_from) == Set.of(b.barred_from)
}

fn wagon_kinds(plan: Yard) -> List<KindId> { List.filled_by(plan.kinds.size - 1, i => i + 1) }

// The rest of this file states what the claims above mean.

spec fn are_alike(a: Kind, b: Kind) -> Bool {
  a.length == b.length
    and (every track in a.barred_from { b.barred_from.has(track) })
    and every track in b.barred_from { a.barred_from.has(track) }
}

// The goals name the same tracks, and differ only in which of some like wagons has each place.
pub spec fn is_like_goal(plan: Yard, a: Goal, b: Goal) -> Bool {
  a.size == b.size and every track in 0..a.size {
    if a[track] is some(rake) {
      b[track] is some(other) and is_like_rake(plan, rake, other)
    } else {
      b[track] is none
    }
  }
}

spec fn is_like_rake(plan: Yard, a: [KindId], b: [KindId]) -> Bool {
  a.size == b.size and every i in 0..a.size {
    max(a[i], b[i]) < plan.kinds.size
      and (a[i] == yard.engine) == (b[i] == yard.engine)
      and are_alike(plan.kinds[a[i]], plan.kinds[b[i]])
      and plan.kinds[a[i]].count == plan.kinds[b[i]].count
  }
}

spec fn is_unnamed(plan: Yard, goal: Goal, id: Int) -> Bool {
  1 <= id < plan.kinds.size and every wanted in goal {
    if wanted is some(rake) {
      every kind in rake { kind != id }
    }
  }
}

spec fn may_merge(plan: Yard, goal: Goal, a: Int, b: Int) -> Bool {
  is_unnamed(plan, goal, a)
    and is_unnamed(plan, goal, b)
    and are_alike(plan.kinds[a], plan.kinds[b])
}

// Counts the yard's vehicles that have this stand-in.
spec fn count_under(plan: Yard, stand_in: [KindId], id: Int) -> Int {
  range_list(0, stand_in.size)
    .sum(i => if stand_in.get(i) == id { plan.kinds.get(i)?.count else 0 } else { 0 })
}

spec fn has_same_kinds(a: Yard, b: Yard) -> Bool {
  a.kinds.size == b.kinds.size
    and every id, kind in a.kinds { kind == Kind { ..b.kinds[id], count: kind.count } }
}

// Each kind's place is taken by a different one, which shunts alike and is as many.
spec fn is_fair_cast(plan: Yard, cast: [KindId]) -> Bool {
  cast.size <= plan.kinds.size and every id, other in cast {
    other < plan.kinds.size
      and are_alike(plan.kinds[id], plan.kinds[other])
      and plan.kinds[id].count == plan.kinds[other].count
      and not cast[..id].has(other)
  }
}
