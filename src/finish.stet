// The arrangements that meet a goal. There may be many, since a goal can leave vehicles free.
import ./atlas { outline_of }
import ./packed { Arrangement }
import ./yard { Goal, KindId, Rake, TrackId, Yard }

// A goal, packed. Only the tracks that it names count.
pub type Wanted { strings: Arrangement, named: List<Int> }

pub fn Wanted.of(goal: Goal) -> Wanted {
  Wanted {
    strings: Arrangement.of(goal.map(rake => rake else Rake())),
    named: List.filled_by(goal.size, track => track).filter(track => goal[track] is not none),
  }
}

pub fn Wanted.has_sizes_of(self, candidate: Arrangement) -> Bool {
  @named.all(track => candidate.size(track) == @strings.size(track))
}

pub fn Wanted.is_met_by(self, candidate: Arrangement) -> Bool {
  @has_sizes_of(candidate)
    and @named.all(track => candidate.string(track) == @strings.string(track))
}

// Returns the goal for outlines, in which any wagon does for any other.
pub fn Wanted.outline(self) -> Wanted { Wanted { ..self, strings: outline_of(@strings) } }

// Returns the arrangement with all but the named tracks cleared.
pub fn Wanted.named_part(self, whole: Arrangement) -> Arrangement {
  var kept = Arrangement { vehicles: 0, sizes: 0 }
  for track in @named {
    kept.vehicles |= whole.string(track) << (4 * kept.start(track))
    kept.sizes |= u64(whole.size(track)) << (4 * track)
  }

  kept
}

// Returns the first of the candidates that meets the goal.
pub fn first_in(candidates: [Arrangement], goal: Goal) -> Arrangement? {
  wanted = Wanted.of(goal)
  candidates.first_where(candidate => wanted.is_met_by(candidate))
}

// Lists them all, or returns none if there are more than `budget`.
pub fn list(plan: Yard, goal: Goal, budget: Int) -> List<Arrangement>? {
  var lister = Lister.of(plan, goal)
  lister.list(budget)
}

// Bit i stands for a lister's spare vehicle i.
type SpareSet = Int where 0 <= it < 1 << (yard.max_wagons + 1)

// The track that's being filled, the room that it still has, and the vehicles that are left. The
// ways to finish depend on nothing else.
type Stage { track: TrackId, room: Int, left: SpareSet }

// It fills the tracks in order, each from west to east, and never follows a dead end. The cards
// that a seed deals depend on that order.
pub type Lister {
  plan: Yard,
  goal: Goal,
  spare: List<KindId> = [],  // the vehicles that the goal leaves free, sorted by kind

  // For each track and each SpareSet, the least length of those vehicles that the track has to
  // take, for the rest to have places on later tracks. It's over the track's room if none will do.
  least_loads: List<List<Int>>,
  counts: Map<Stage, Int> = Map(),  // of the ways to finish, as far as they've been counted
}

pub fn Lister.of(plan: Yard, goal: Goal) -> Lister {
  var lister = Lister { plan, goal, least_loads: List.filled(goal.size, []) }
  for id in 0..plan.kinds.size { lister.spare.grow_by(plan.spare_count(goal, id), id) }
  for track in reverse 0..goal.size { lister.find_least_loads(track) }
  lister
}

// Lists them all, or returns none if there are more than `budget`. They're counted first, and the
// counts are kept, so it's cheap to be refused again and again.
pub fn Lister.list(edit self, budget: Int) -> List<Arrangement>? {
  everything = (1 << @spare.size) - 1
  var listing = Listing {}
  if @can_place(0, everything) {
    listing.found.reserve(try @count(@first_stage(0, everything), budget))
    @begin_track(Arrangement { vehicles: 0, sizes: 0 }, 0, everything, edit listing)
  }

  take listing.found
}

// Those of the next track have to be known.
fn Lister.find_least_loads(edit self, track: TrackId) {
  for left in 0..1 << @spare.size {
    var least = 0
    if not @can_place(track + 1, left) {
      least = @room(track) + 1
      for i, kind in @spare {
        rest = @after_placing(track, left, i) else continue
        least = min(least, @plan.kinds[kind].length + @least_loads[track][rest])
      }
    }

    @least_loads[track].push(least)
  }
}

// Returns whether these vehicles can all stand on this track and the later ones.
fn Lister.can_place(self, track: Int, left: SpareSet) -> Bool {
  if track == @goal.size { left == 0 } else { @least_loads[track][left] <= @room(track) }
}

// A track that the goal names has no room for spare vehicles.
fn Lister.room(self, track: TrackId) -> Int {
  if @goal[track] is none { @plan.tracks[track].length } else { 0 }
}

// Returns what's left once spare vehicle i is put on a track, or none if it can't be the next one
// there. Vehicles of one kind are placed in their order, so that nothing is listed twice.
inline fn Lister.after_placing(self, track: TrackId, left: SpareSet, i: Int) -> SpareSet? {
  bit = 1 << i
  if left & bit == 0 { return none }
  if left & (bit >> 1) != 0 and @spare[i - 1] == @spare[i] { return none }
  if @plan.admits(track, [@spare[i]]) { left - bit } else { none }
}

fn Lister.first_stage(self, track: TrackId, left: SpareSet) -> Stage {
  Stage { track, room: @room(track), left }
}

// Puts spare vehicle i next on the track, or returns none if that's a dead end.
inline fn Lister.next_stage(self, stage: Stage, i: Int) -> Stage? {
  left = try @after_placing(stage.track, stage.left, i)
  room = stage.room - @plan.kinds[@spare[i]].length
  if @least_loads[stage.track][left] <= room { Stage { ..stage, room, left } } else { none }
}

// Counts the ways to finish, or returns none as soon as there are more than `budget`.
fn Lister.count(edit self, stage: Stage, budget: Int) -> Int? {
  known: Int? = if stage.left == 0 { 1 } else { @counts.get(stage) }
  if known is some(ways) {
    return if ways <= budget { ways } else { none }
  }

  var total = 0
  if @can_place(stage.track + 1, stage.left) {
    total = try @count(@first_stage(stage.track + 1, stage.left), budget)
  }

  for i in 0..@spare.size {
    if @next_stage(stage, i) is some(next) { total += try @count(next, budget - total) }
  }

  @counts[stage] = total
  total
}

fn Lister.begin_track(
  self,
  partial: Arrangement,
  track: Int,
  left: SpareSet,
  edit listing: Listing,
) {
  if track == @goal.size {
    listing.found.push(partial)
  } else if @goal[track] is some(rake) {
    var filled = partial
    for kind in rake { filled = filled.appended(track, kind) }
    @begin_track(filled, track + 1, left, edit listing)
  } else {
    @extend_track(partial, @first_stage(track, left), edit listing)
  }
}

fn Lister.extend_track(self, partial: Arrangement, stage: Stage, edit listing: Listing) {
  if listing.runs.get(stage) is some(run) {
    listing.repeat(run, partial)
    return
  }

  start = listing.found.size
  Stage { track, left, .. } = stage
  if @can_place(track + 1, left) { @begin_track(partial, track + 1, left, edit listing) }
  for i, kind in @spare {
    next = @next_stage(stage, i) else continue
    @extend_track(partial.appended(track, kind), next, edit listing)
  }

  listing.runs[stage] = Run { partial, start, end: listing.found.size }
}

// Many partial arrangements come to the same stage, so only the first is finished step by step.
type Listing { found: List<Arrangement> = [], runs: Map<Stage, Run> = Map() }

// Where the ways to finish a partial arrangement were listed.
type Run { partial: Arrangement, start: Size, end: Size }

// Finishes another partial arrangement in the same ways. Both have placed as many vehicles, so the
// rest stay in the same nibbles.
fn Listing.repeat(edit self, run: Run, partial: Arrangement) {
  for at in run.start..run.end {
    @found.push(Arrangement {
      vehicles: @found[at].vehicles - run.partial.vehicles + partial.vehicles,
      sizes: @found[at].sizes - run.partial.sizes + partial.sizes,
    })
  }
}
