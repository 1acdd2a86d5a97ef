// The arrangements that meet a goal. There may be many, since a goal can leave vehicles free.
import ./packed { Arrangement }
import ./yard { Goal, KindId, Rake, TrackId, Yard }

// A goal, packed. Only the tracks that it names count.
pub type Wanted { strings: Arrangement, named: List<Int> }

pub fn Wanted.of(goal: Goal) -> Wanted {
  Wanted {
    strings: Arrangement.of(goal.map(rake => rake else Rake())),
    named: List.filled_by(goal.size, track => track).filter(track => goal[track] is not none),
  }
}

pub fn Wanted.has_sizes_of(self, candidate: Arrangement) -> Bool {
  @named.all(track => candidate.size(track) == @strings.size(track))
}

pub fn Wanted.is_met_by(self, candidate: Arrangement) -> Bool {
  @has_sizes_of(candidate)
    and @named.all(track => candidate.string(track) == @strings.string(track))
}

// Returns the first of the candidates that meets the goal.
pub fn first_in(candidates: [Arrangement], goal: Goal) -> Arrangement? {
  wanted = Wanted.of(goal)
  candidates.first_where(candidate => wanted.is_met_by(candidate))
}

// Lists them all, or returns none if there are more than `budget`. Each attempt that leaves a
// vehicle with nowhere to go counts as one too, so that the budget also limits the time.
pub fn list(plan: Yard, goal: Goal, budget: Int) -> List<Arrangement>? {
  var lister = Lister { plan, goal, budget }
  for id, kind in plan.kinds {
    lister.spare.push(plan.spare_count(goal, id))
    lister.spare_length += lister.spare[id] * kind.length
  }

  for track, wanted in reverse goal {
    free = if wanted is none { Int(plan.tracks[track].length) } else { 0 }
    lister.room_from[track] = lister.room_from[track + 1] + free
  }

  lister.begin_track(Arrangement { vehicles: 0, sizes: 0 }, 0) catch OverBudget { .. } {
    return none
  }

  take lister.found
}

type OverBudget {}

// It fills the tracks in order, each from west to east.
type Lister {
  plan: read Yard,
  goal: read Goal,
  budget: Int,
  spare: List<Int> = [],  // how many of each kind are still to be placed
  spare_length: Int = 0,
  // on the free tracks, from this one on
  room_from: [Int; yard.max_tracks + 1] = [0; yard.max_tracks + 1],
  found: List<Arrangement> = [],
}

fn Lister.begin_track(edit self, partial: Arrangement, track: Int) {
  if @spare_length > @room_from[track] { return @spend() }
  if track == @goal.size {
    @spend()
    @found.push(partial)
  } else if @goal[track] is some(rake) {
    var filled = partial
    for kind in rake { filled = filled.appended(track, kind) }
    @begin_track(filled, track + 1)
  } else {
    @extend_track(partial, track, @plan.tracks[track].length)
  }
}

fn Lister.extend_track(edit self, partial: Arrangement, track: TrackId, room: Int) {
  var is_dead_end = @spare_length > @room_from[track + 1]
  if not is_dead_end { @begin_track(partial, track + 1) }
  for id in 0..@spare.size {
    length = @plan.kinds[id].length
    if @spare[id] == 0 or length > room or not @plan.admits(track, [KindId(id)]) { continue }
    is_dead_end = false
    @spare[id] -= 1
    @spare_length -= length
    @extend_track(partial.appended(track, id), track, room - length)
    @spare[id] += 1
    @spare_length += length
  }

  if is_dead_end { @spend() }
}

fn Lister.spend(edit self) {
  if @budget <= 0 { fail OverBudget {} }
  @budget -= 1
}
