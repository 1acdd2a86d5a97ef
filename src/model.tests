// A slow model of shunting, written from the rules in README.md, and random yards to try it on.
// It uses the program's data types and none of its functions.
import random
import ./yard { Goal, Kind, KindId, Layout, Track, Yard }

// Returns every layout that's one move away.
pub fn neighbors(plan: Yard, layout: Layout) -> Set<Layout> {
  var found = Set.of(eastward(plan, layout))
  for next in eastward(mirrored(plan), flipped(layout)) { found.add(flipped(next)) }
  found
}

fn flipped(layout: Layout) -> Layout { layout.map(rake => rake.reversed()) }

fn mirrored(plan: Yard) -> Yard {
  var tracks = plan.tracks.map(track => Track { ..track, leads_to: [] })
  for from, track in plan.tracks {
    for to in track.leads_to { tracks[to].leads_to.push(from) }
  }

  Yard { tracks, kinds: plan.kinds }
}

// The moves in which the engine sets off to the east.
fn eastward(plan: Yard, layout: Layout) -> List<Layout> {
  own = layout.find_where(rake => rake.has(0)) else panic("there's an engine")
  here = layout[own]
  engine_at = here.find(0) else panic("there's an engine")
  var found = List<Layout>()
  for far, there in layout {
    if far == own { continue }

    // Each choice has the train, and then what's left on the two tracks.
    var choices = List<(List<KindId>, List<KindId>, List<KindId>)>()
    for left in 0..=engine_at {  // Run, and leave some wagons behind.
      choices.push((here[left..], here[..left], here[left..] + there))
    }

    for kept in engine_at + 1..here.size {  // Set out.
      choices.push((here[engine_at..], here[..kept], here[kept..] + there))
    }

    for taken in 1..=there.size {  // Pick up.
      choices.push((here[engine_at..] + there[..taken], here + there[..taken], there[taken..]))
    }

    is_spur = plan.tracks[far].leads_to.is_empty()
    for (train, on_own, on_far) in choices {
      var next = layout
      (next[own], next[far]) = (on_own, on_far)
      if is_legal(plan, next)
          and (is_spur or may_enter(plan, far, train))
          and can_travel(plan, layout, train, [own], far) {
        found.push(next)
      }
    }
  }

  found
}

fn can_travel(plan: Yard, layout: Layout, train: [KindId], path: List<Int>, to: Int) -> Bool {
  plan.tracks[path[path.size - 1]].leads_to.any(next => {
    next == to
      or (layout[next].is_empty()
        and not path.has(next)
        and may_enter(plan, next, train)
        and can_travel(plan, layout, train, path + [Int(next)], to))
  })
}

fn may_enter(plan: Yard, track: Int, vehicles: [KindId]) -> Bool {
  not vehicles.any(kind => plan.kinds[kind].barred_from.any(barred => barred == track))
}

pub fn is_legal(plan: Yard, layout: Layout) -> Bool {
  for track, rake in layout {
    var length = 0
    for kind in rake { length += plan.kinds[kind].length }
    if length > plan.tracks[track].length or not may_enter(plan, track, rake) { return false }
  }

  true
}

// Makes a yard with mixed lengths, bars, like wagons and any switches at all, even ones that make
// an oval, and a legal layout in it.
pub fn any_yard(edit rng: random.Rng, max_tracks: Int, max_wagons: Int) -> (Yard, Layout) {
  var tracks = List.filled_by(rng.between(2, max_tracks), i => Track { name: "t{i}", length: 1 })
  for id in 1..tracks.size {
    other = rng.below(id)
    (west, east) = if rng.chance(0.7) { (other, id) } else { (id, other) }
    _ = tracks[west].leads_to.push_unique(east)
    extra = rng.below(tracks.size)
    if extra != id and rng.chance(0.3) { _ = tracks[id].leads_to.push_unique(extra) }
  }

  var kinds: List<Kind> = [Kind { name: "engine", length: rng.between(1, 2) }]
  var layout: Layout = List.filled(tracks.size, [])
  layout[rng.below(tracks.size)].push(0)
  for _ in 0..rng.between(max_wagons / 2, max_wagons) {
    if kinds.size > 1 and rng.chance(0.25) {
      kinds[kinds.size - 1].count += 1
    } else {
      kinds.push(Kind { name: "w{kinds.size}", length: if rng.chance(0.25) { 2 } else { 1 } })
    }

    edit rake = layout[rng.below(tracks.size)]
    rake.insert(rng.between(0, rake.size), kinds.size - 1)
  }

  for id, rake in layout {
    tracks[id].length = max(1, rake.sum(kind => Int(kinds[kind].length)) + rng.below(4))
    for kind in 0..kinds.size {
      if not rake.has(kind) and rng.chance(0.1) { kinds[kind].barred_from.push(id) }
    }
  }

  var plan = Yard { tracks, kinds }
  while plan.tracks.size < max_tracks and rng.chance(0.4) {
    add_bridge(edit rng, edit plan)
    layout.push([])
  }

  if rng.chance(0.3) { stretch(edit plan) }
  (plan, layout)
}

// Puts an empty track between two that were joined, and bars a vehicle from it. A train's route
// then depends on what's in it, which is rare otherwise.
fn add_bridge(edit rng: random.Rng, edit plan: Yard) {
  bridge = plan.tracks.size
  joined = List.filled_by(bridge, id => id).filter(id => not plan.tracks[id].leads_to.is_empty())
  west = rng.choice(joined) else panic("the tracks are joined")
  east = replace(edit plan.tracks[west].leads_to[0], bridge)
  plan.tracks.push(Track { name: "t{bridge}", length: rng.between(1, 3), leads_to: [east] })
  plan.kinds[rng.below(plan.kinds.size)].barred_from.push(bridge)
}

// Changes the unit of length, so that the longest track or vehicle is about as long as one can be.
fn stretch(edit plan: Yard) {
  lengths = plan.tracks.map(track => track.length) + plan.kinds.map(kind => kind.length)
  factor = 1_000_000_000 / (lengths.max() else panic("there's an engine"))
  for edit track in plan.tracks { track.length *= factor }
  for edit kind in plan.kinds { kind.length *= factor }
}

// Returns the fewest moves to each layout that can be reached from an origin, in up to `most`.
pub fn distances(plan: Yard, origins: [Layout], most: Int = Int.max_value()) -> Map<Layout, Int> {
  var found = Map.of(origins, origin => (origin, 0)), queue = copy origins, at = 0
  while at < queue.size {
    distance = found.get(queue[at]) else panic("what's queued has been found")
    if distance == most { break }
    for next in neighbors(plan, queue[at]) {
      if not found.has(next) {
        found[next] = distance + 1
        queue.push(next)
      }
    }

    at += 1
  }

  found
}

// Returns every legal way to place the yard's vehicles, whether or not the engine can get there.
pub fn all_layouts(plan: Yard) -> List<Layout> {
  var layouts: Set<Layout> = Set.of([List.filled(plan.tracks.size, List<KindId>())])
  for id, kind in plan.kinds {
    for _ in 0..kind.count {
      var larger = Set<Layout>()
      for layout in layouts {
        for track, rake in layout {
          for at in 0..=rake.size {
            var next = copy layout
            next[track].insert(at, id)
            if is_legal(plan, next) { larger.add(next) }
          }
        }
      }

      layouts = larger
    }
  }

  layouts.keys()
}

pub fn meets(layout: Layout, goal: Goal) -> Bool {
  for track, wanted in goal {
    if wanted is some(rake) and layout[track] != rake { return false }
  }

  true
}

// Makes a goal that the layout meets, and that leaves some of the tracks free.
pub fn goal_like(edit rng: random.Rng, layout: Layout) -> Goal {
  layout.map(rake => if rng.chance(0.6) { some(rake) } else { none })
}

// Returns the par of every layout from which the goal can be reached.
pub fn pars(plan: Yard, goal: Goal) -> Map<Layout, Int> {
  distances(plan, all_layouts(plan).filter(layout => meets(layout, goal)))
}

// Returns what makes a start a different puzzle. A wagon that the goal names is known by its name,
// and any other only by its length and its bars.
pub fn puzzle_key(plan: Yard, goal: Goal, start: Layout) -> List<List<Text>> {
  start.map(rake => rake.map(id => {
    kind = plan.kinds[id]
    is_named = id == 0 or goal.any(wanted => wanted is some(vehicles) and vehicles.has(id))
    if is_named { kind.name } else { "{kind.length} {kind.barred_from.sorted()}" }
  }))
}

// Returns whether a session may ask for a layout, when it has stood in the earlier ones.
pub fn is_new_goal(pattern: Goal, earlier: [Layout], layout: Layout) -> Bool {
  var named = List<Int>()
  for track, wanted in pattern {
    places = wanted else continue
    if layout[track].size != places.size or layout[track].find(0) != places.find(0) { return false }
    named.push(track)
  }

  earlier.all(other => named.any(track => other[track] != layout[track]))
}

// Returns the goal that asks for a layout's train, and leaves the other tracks free.
pub fn open_goal(pattern: Goal, layout: Layout) -> Goal {
  var goal = pattern
  for track, rake in layout {
    if goal[track] is not none { goal[track] = rake }
  }

  goal
}
