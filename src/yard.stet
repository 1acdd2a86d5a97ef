// A yard and its rolling stock, in unpacked lists. Every track runs from west to east.

// The search numbers each track, and counts the vehicles on it, in half a byte.
pub const max_tracks = 16
pub const max_wagons = 14

// Lengths are in whatever unit the user chose.
pub type Length = Int where 1 <= it <= 1_000_000_000

// An index into a yard's tracks.
pub type TrackId = Int where 0 <= it < max_tracks

// An index into a yard's kinds. Vehicles of one kind are interchangeable.
pub type KindId = Int where 0 <= it <= max_wagons

pub const engine: KindId = 0

pub type Heading = west | east

pub fn Heading.opposite(self) -> Heading {
  if self is :west { :east } else { :west }
}

// `leads_to` has the tracks whose west ends can be reached from this track's east end.
pub data Track { name: Text, length: Length, leads_to: List<TrackId> = [] }

pub data Kind { name: Text, count: Size = 1, length: Length = 1, barred_from: List<TrackId> = [] }

pub data Yard { tracks: List<Track>, kinds: List<Kind> }

// The vehicles on one track, from west to east.
pub type Rake = List<KindId>

// What stands on each track.
pub type Layout = List<Rake>

// Exactly what has to stand on each track, or none where anything may.
pub type Goal = List<Rake?>

// Returns whether a train that leaves `from` on this heading can go straight into `to`.
pub fn Yard.joins(self, from: TrackId, heading: Heading, to: TrackId) -> Bool {
  match heading {
    :east => @tracks[from].leads_to.has(to)
    :west => @tracks[to].leads_to.has(from)
  }
}

// A through track has a switch at each end. Any other track is a spur.
pub fn Yard.is_through(self, track: TrackId) -> Bool {
  not @tracks[track].leads_to.is_empty() and @tracks.any(other => other.leads_to.has(track))
}

pub fn Yard.admits(self, track: TrackId, vehicles: [KindId]) -> Bool {
  vehicles.all(kind => not @kinds[kind].barred_from.has(track))
}

pub fn Yard.has_room(self, track: TrackId, vehicles: [KindId]) -> Bool {
  vehicles.sum(kind => Int(@kinds[kind].length)) <= @tracks[track].length
}

// Returns how many vehicles of this kind the goal leaves free to stand anywhere.
pub fn Yard.spare_count(self, goal: Goal, kind: KindId) -> Int {
  claim (result == @kinds[kind].count)
    == every wanted in goal { wanted is not some(rake) or not rake.has(kind) }

  var spare: Int = @kinds[kind].count
  for wanted in goal {
    invariant spare <= @kinds[kind].count

    if wanted is some(rake) { spare -= rake.count(other => other == kind) }
  }

  spare
}

// Every move has this form: `count` vehicles leave `source` by the end that `heading` points at,
// and join the near end of `target`.
pub data Move { source: TrackId, heading: Heading, target: TrackId, count: Size }

pub fn Move.undone(self) -> Move {
  Move { source: @target, heading: @heading.opposite(), target: @source, count: @count }
}
