// Wagons that have different names, but that the search needn't tell apart.
import random
import ./packed { Arrangement }
import ./yard { Goal, Kind, KindId, Layout, Yard }

// A yard in which the kinds that the goal never names are merged, if they shunt alike. The same
// moves solve both yards, and merging n wagons makes the search up to n! times smaller.
//
// Kinds keep their ids. One that was merged into another is left with a count of 0.
pub type Merged { pub readonly plan: Yard, stand_in: List<KindId> }

pub fn Merged.of(plan: Yard, goal: Goal) -> Merged {
  var merged = Merged { plan, stand_in: List.filled_by(plan.kinds.size, id => id) }
  unnamed = wagon_kinds(plan).filter(id => plan.spare_count(goal, id) == plan.kinds[id].count)
  for id in unnamed {
    first = unnamed.first_where(other => shunt_alike(plan.kinds[other], plan.kinds[id]))
      else panic("a kind is like itself")
    merged.stand_in[id] = first
    merged.plan.kinds[id].count -= plan.kinds[id].count
    merged.plan.kinds[first].count += plan.kinds[id].count
  }

  merged
}

// Packs a layout of the original yard as an arrangement of the merged one.
pub fn Merged.pack(self, layout: Layout) -> Arrangement {
  Arrangement.of(layout.map(rake => rake.map(kind => @stand_in[kind])))
}

// Returns one of the original yard's layouts that pack to this arrangement, chosen at random.
pub fn Merged.unpack(
  self,
  original: Yard,
  arrangement: Arrangement,
  edit rng: random.Rng,
) -> Layout {
  var pools = List.filled(original.kinds.size, List<KindId>())
  for id, kind in original.kinds { pools[@stand_in[id]].grow_by(kind.count, id) }
  for edit pool in pools { rng.shuffle(edit pool) }

  arrangement.layout(original.tracks.size).map(rake => {
    rake.map(kind => pools[kind].pop() else panic("moves neither add nor lose vehicles"))
  })
}

// Returns the same puzzle with its wagons' parts recast at random. A kind only takes the place of
// one that shunts alike and is as many, so the same moves solve it, and its par is the same.
pub fn recast(plan: Yard, start: Layout, goal: Goal, edit rng: random.Rng) -> (Layout, Goal) {
  var cast: List<KindId> = [yard.engine], unused = wagon_kinds(plan)
  for kind in plan.kinds[1..] {
    fitting =
      unused.filter(id => plan.kinds[id].count == kind.count and shunt_alike(plan.kinds[id], kind))
    chosen =
      rng.choice(fitting) else panic("there are as many kinds like this one as there are parts")
    unused.retain(id => id != chosen)
    cast.push(chosen)
  }

  (
    start.map(rake => rake.map(id => cast[id])),
    goal.map(wanted => wanted.map(rake => rake.map(id => cast[id]))),
  )
}

// No rule can tell two such wagons apart.
fn shunt_alike(a: Kind, b: Kind) -> Bool {
  a.length == b.length and Set.of(a.barred_from) == Set.of(b.barred_from)
}

fn wagon_kinds(plan: Yard) -> List<KindId> { List.filled_by(plan.kinds.size - 1, i => i + 1) }
