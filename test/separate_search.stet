// A search that's written from the rules in README.md, to check the program's pars at full size. It
// shares only the yard's data types with the program, and keeps all that it reaches in one Set.
import parallel
import /src/yard { Goal, Heading, KindId, Layout, Rake, Yard }

// A layout as a number. From the top, each track has a 15 and then its vehicles, a half-byte each.
pub type Key = i128

const track_prefix = 15

// Like a rake, but with nothing to allocate.
type Row { size: Int = 0, kinds: [u8; 16] = [0; 16] }

fn Row.push(edit self, kind: u8) {
  @kinds[@size] = kind
  @size += 1
}

// `stand_ins` gives one number to all of the kinds that are alike and that the goal doesn't name.
pub type Puzzle { plan: Yard, goal: Goal, stand_ins: List<Int> }

pub fn Puzzle.new(plan: Yard, goal: Goal) -> Puzzle {
  labels = List.filled_by(plan.kinds.size, id => {
    kind = plan.kinds[id]
    is_named = id == 0 or goal.any(wanted => wanted is some(rake) and rake.has(KindId(id)))
    if is_named { kind.name } else { "{kind.length} {kind.barred_from.sorted()}" }
  })

  Puzzle { plan, goal, stand_ins: labels.map(label => labels.find(label) else panic("it's there")) }
}

pub fn Puzzle.key(self, layout: Layout) -> Key {
  var key: Key = 0
  for rake in layout {
    key = 16 * key + track_prefix
    for kind in rake { key = 16 * key + @stand_ins[kind] }
  }

  key
}

// Returns every legal layout that meets the goal, by adding the spare vehicles one at a time.
pub fn Puzzle.ends(self) -> List<Key> {
  var layouts = Set.of([@goal.map(wanted => wanted else Rake())])
  for id, kind in @plan.kinds {
    named = @goal.sum(wanted => wanted.map(rake => rake.count(other => other == id)) else 0)
    for _ in named..kind.count {
      var larger = Set<Layout>()
      for layout in layouts {
        for track, rake in layout {
          if @goal[track] is not none { continue }
          for at in 0..=rake.size {
            var next = copy layout
            next[track].insert(at, @stand_ins[id])
            if @fits(track, next[track].map(one => u8(one))) { larger.add(next) }
          }
        }
      }

      layouts = larger
    }
  }

  layouts.keys().map(layout => @key(layout))
}

// Visits each layout that's a move away.
pub inline fn Puzzle.each_neighbor(self, key: Key, visit: fn(Key)) {
  var rows = [Row {}; yard.max_tracks], own = 0
  track_count = @plan.tracks.size
  var left = key, track = track_count - 1
  while track >= 0 {
    symbol = u8(left & 15)
    left >>= 4
    if symbol == track_prefix {
      rows[track].kinds[..rows[track].size].reverse()
      track -= 1
    } else {
      rows[track].push(symbol)
      if symbol == 0 { own = track }
    }
  }

  for far in 0..track_count {
    if far == own { continue }
    @each_division(rows[..track_count], own, :east, far, visit)
    @each_division(rows[..track_count], own, :west, far, visit)
  }
}

// The two tracks' vehicles make one line. This tries every other way to divide it between them.
inline fn Puzzle.each_division(
  self,
  rows: [Row],
  own: Int,
  heading: Heading,
  far: Int,
  visit: fn(Key),
) {
  if not @can_travel(rows, [], own, heading, far, 1 << own) { return }

  (west, east) = if heading is :east { (own, far) } else { (far, own) }
  var joined = rows[west]
  for kind in rows[east].kinds[..rows[east].size] { joined.push(kind) }
  line = joined.kinds[..joined.size]
  (was, engine_at) = (rows[west].size, line.find(0) else panic("the engine is on its own track"))
  for divide in 0..=line.size {
    train = line[min(min(was, divide), engine_at)..max(max(was, divide), engine_at + 1)]
    if divide == was or not @fits(west, line[..divide]) or not @fits(east, line[divide..]) {
      continue
    }

    if not @may_enter(far, train) and not @is_spur(far) { continue }
    if not @can_travel(rows, train, own, heading, far, 1 << own) { continue }

    var key: Key = 0
    for track, row in rows {
      key = (key << 4) | track_prefix
      kinds = if track == west {
        line[..divide]
      } else if track == east {
        line[divide..]
      } else {
        row.kinds[..row.size]
      }

      for kind in kinds { key = (key << 4) | kind }
    }

    visit(key)
  }
}

// `passed` has a bit for each track that the train has been on.
fn Puzzle.can_travel(
  self,
  rows: [Row],
  train: [u8],
  from: Int,
  heading: Heading,
  to: Int,
  passed: Int,
) -> Bool {
  if @is_next(from, heading, to) { return true }
  for next, row in rows {
    is_clear = row.size == 0 and passed & (1 << next) == 0 and @may_enter(next, train)
    if is_clear
        and @is_next(from, heading, next)
        and @can_travel(rows, train, next, heading, to, passed | (1 << next)) {
      return true
    }
  }

  false
}

fn Puzzle.is_next(self, from: Int, heading: Heading, to: Int) -> Bool {
  (west, east) = if heading is :east { (from, to) } else { (to, from) }
  @plan.tracks[west].leads_to.any(next => next == east)
}

fn Puzzle.is_spur(self, track: Int) -> Bool {
  @plan.tracks[track].leads_to.is_empty()
    or @plan.tracks.all(other => other.leads_to.all(next => next != track))
}

fn Puzzle.fits(self, track: Int, kinds: [u8]) -> Bool {
  kinds.sum(kind => Int(@plan.kinds[kind].length)) <= @plan.tracks[track].length
    and @may_enter(track, kinds)
}

fn Puzzle.may_enter(self, track: Int, kinds: [u8]) -> Bool {
  kinds.all(kind => @plan.kinds[kind].barred_from.all(barred => barred != track))
}

// All that's within some moves of the origins. `sizes` says how many take each number of moves.
pub type Ball { reached: Set<Key>, rim: List<Key>, pub readonly sizes: List<Int> }

pub fn Ball.new(origins: [Key]) -> Ball {
  Ball { reached: Set.of(origins), rim: origins, sizes: [origins.size] }
}

pub fn Ball.grow(edit self, puzzle: Puzzle) {
  batches = parallel.map(@rim.chunks(1024).list(), batch => {
    var found = List<Key>()
    for key in batch {
      puzzle.each_neighbor(key, next => {
        if not @reached.has(next) { found.push(next) }
      })
    }

    found
  })

  @rim.clear()
  for batch in batches {
    for key in batch {
      if @reached.add(key) { @rim.push(key) }
    }
  }

  @sizes.push(@rim.size)
}

// Returns the fewest moves from a start to one of the origins, or none if the ball has the start
// or it can't get there.
pub fn Ball.moves_from(self, puzzle: Puzzle, start: Key) -> Int? {
  if @reached.has(start) { return none }

  var outward = Ball.new([start])
  while not outward.rim.is_empty() {
    for key in outward.rim {
      var has_met = false
      puzzle.each_neighbor(key, next => { has_met = has_met or @reached.has(next) })
      if has_met { return outward.sizes.size + @sizes.size - 1 }
    }

    outward.grow(puzzle)
  }

  none
}
