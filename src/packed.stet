// A whole yard in two words. Each track is a string of half-bytes, or nibbles, one for each
// vehicle.
part proofs/packed

import ./yard { Heading, KindId, Layout, Move, TrackId }

// A position in a word, counted in nibbles from the low end, or a nibble's value.
pub type Nibble = Int where 0 <= it <= 15

// `vehicles` has every track's string, one after another, with a kind in each nibble. There are at
// most 15 vehicles, so its top nibble is 0. Nibble t of `sizes` is how many of them are on track t.
// The engine is always somewhere, so `sizes` isn't 0.
pub data Arrangement { vehicles: u64, sizes: u64 }

const ones: u64 = 0x1111_1111_1111_1111

pub fn Arrangement.of(layout: Layout) -> Arrangement {
  spec is_small = layout.size <= 16 and vehicles_in(layout) <= 15
  claim if is_small { result.stands_for(layout) and result.is_padded() }

  var packed = Arrangement { vehicles: 0, sizes: 0 }
  for track, rake in layout {
    invariant if is_small { has_packed(packed, layout[..track]) }

    for i, kind in rake {
      invariant if is_small { has_packed(packed, layout[..track] + [rake[..i]]) }

      packed = packed.appended(track, kind)
    }
  }

  packed
}

// Adds a vehicle at the east end of a track. All of the later tracks have to be empty.
pub fn Arrangement.appended(self, track: TrackId, kind: KindId) -> Arrangement {
  require (@sizes >> (4 * track)) < 15
  claim if @can_append(track) {
    result.is_padded()
      and sum_below(result.sizes, 16) == sum_below(@sizes, 16) + 1
      and every other in 0..16 {
        result.rake(other) == if other == track { @rake(other) + [kind] } else { @rake(other) }
      }
  }

  longer = Arrangement {
    vehicles: @vehicles | (u64(kind) << (4 * (@start(track) + @size(track)))),
    sizes: @sizes + (u64(1) << (4 * track)),
  }

  proof if @can_append(track) {
    ends_with_track(@sizes, track, 16)
    fills_nibble(@vehicles, sum_below(@sizes, 16), kind)
    adds_to_nibble(@sizes, track, 1)
    appending_extends_track(self, track, kind, longer)
  }

  longer
}

pub fn Arrangement.layout(self, track_count: Int) -> Layout {
  claim if @is_valid() and 0 <= track_count <= 16 {
    result.size == track_count and every track in 0..track_count { result[track] == @rake(track) }
  }

  List.filled_by(track_count, track => {
    List.filled_by(@size(track), i => KindId(@kind_at(@start(track) + i)))
  })
}

pub inline fn Arrangement.kind_at(self, at: Nibble) -> Nibble { nibble(@vehicles, at) }

pub inline fn Arrangement.size(self, track: TrackId) -> Nibble { nibble(@sizes, track) }

// Returns the position at which a track's string begins.
pub inline fn Arrangement.start(self, track: TrackId) -> Nibble {
  claim if @is_valid() { result == sum_below(@sizes, track) }

  nibble(running_totals(@sizes), track)
}

// Returns a track's string, shifted to the low end of a word.
pub inline fn Arrangement.string(self, track: TrackId) -> u64 {
  (@vehicles >> (4 * @start(track))) & low_nibbles(@size(track))
}

// Returns the kind of the vehicle that has `skipped` others between it and one end of its track.
pub inline fn Arrangement.kind_from_end(
  self,
  track: TrackId,
  end: Heading,
  skipped: Int,
) -> Nibble {
  @kind_at(@start(track) + if end is :west { skipped } else { @size(track) - 1 - skipped })
}

// If the engine has a home, a card starts with it there alone.
pub fn Arrangement.is_start(self, home: TrackId?) -> Bool {
  track = home else return true
  @size(track) == 1 and @string(track) == yard.engine
}

// The engine's kind is 0, and it comes before the zeros that pad the word.
pub inline fn Arrangement.engine_at(self) -> Nibble {
  claim result == first_position(@vehicles, yard.engine)

  first_zero(@vehicles)
}

// Uncouples the cut from one string and couples it to another. It doesn't ask whether that's fair.
pub inline fn Arrangement.after(self, move: Move) -> Arrangement {
  // Every track ends up as it would if the vehicles were moved between lists.
  claim if @can_cut(move) { @leads_to(move, result) }
  claim if @can_cut(move) { is_exchanged(self, move, result) }

  (low, middle, high) = @exchange(move)
  moved = Arrangement {
    vehicles: swap_strings(@vehicles, low, middle, high),
    sizes: resized(@sizes, move),
  }

  proof if @can_cut(move) { exchange_moves_the_cut(self, move, moved) }
  moved
}

// Undoing a move gives back the very same words.
pub proof fn undoing_restores(from: Arrangement, move: Move) {
  require from.can_cut(move)
  claim if from.after(move) returns next and next.after(move.undone()) returns back { back == from }

  if from.after(move) returns next {
    exchange_is_undone(from, move, next)
    if next.after(move.undone()) returns back {
      exchange_has_one_result(next, move.undone(), back, from)
    }
  }
}

inline fn resized(sizes: u64, move: Move) -> u64 {
  claim if has_cut(sizes, move) { is_resized(sizes, move, result) }

  count = u64(move.count)
  proof if has_cut(sizes, move) {
    tracks_are_apart(sizes, move.source, move.target)
    subtracts_from_nibble(sizes, move.source, count)
    adds_to_nibble(sizes - (count << (4 * move.source)), move.target, count)
  }

  sizes - (count << (4 * move.source)) + (count << (4 * move.target))
}

// Returns what a move does to `vehicles`, for any arrangement that has these sizes.
pub fn Arrangement.swap_for(self, move: Move) -> Swap {
  claim if @can_cut(move) { result.is_for(@sizes, move) }

  (low, middle, high) = @exchange(move)
  Swap.of(low, middle, high)
}

// Returns the two neighboring strings that a move exchanges.
inline fn Arrangement.exchange(self, move: Move) -> (Nibble, Nibble, Nibble) {
  claim if @can_cut(move) { result == strings_for(@sizes, move) }

  (source, target) = (@start(move.source), @start(move.target))
  (first, gap) = match move.heading {
    :east => (source + @size(move.source) - move.count, target)
    :west => (source, target + @size(move.target))
  }

  // The cut changes places with whatever lies between it and the gap.
  end = first + move.count
  if gap >= end { (first, end, gap) } else { (gap, first, end) }
}

// Exchanges the neighboring strings `low..middle` and `middle..high`.
inline fn swap_strings(word: u64, low: Nibble, middle: Nibble, high: Nibble) -> u64 {
  require low <= middle <= high

  // Both strings keep their order, and nothing else in the word changes.
  claim every i in 0..16 {
    nibble(result, i) == nibble(
      word,
      if i < low or i >= high {
        i
      } else if i < low + high - middle {
        i + middle - low
      } else {
        i + middle - high
      },
    )
  } by bits

  Swap.of(low, middle, high).apply(word)
}

// The masks of two neighboring strings, and how far each is shifted when they're exchanged.
pub type Swap { lower: u64, upper: u64, up: Bits, down: Bits }

type Bits = u8 where it < 64

inline fn Swap.of(low: Nibble, middle: Nibble, high: Nibble) -> Swap {
  require low <= middle <= high
  claim every word: u64 {
    every i in 0..16 {
      nibble(result.apply(word), i) == nibble(word, came_from(i, low, middle, high))
    }
  } by bits

  Swap {
    lower: low_nibbles(middle) ^ low_nibbles(low),
    upper: low_nibbles(high) ^ low_nibbles(middle),
    up: u8(4 * (high - middle)),
    down: u8(4 * (middle - low)),
  }
}

pub inline fn Swap.apply(self, word: u64) -> u64 {
  (lower, upper) = (word & @lower, word & @upper)
  (word ^ lower ^ upper) | (lower <<% Int(@up)) | (upper >> Int(@down))
}

// Returns, in each nibble, the sum of the nibbles below it. The total has to be at most 15, so that
// no sum carries into the next.
inline fn running_totals(word: u64) -> u64 {
  claim if sum_below(word, 16) <= 15 {
    every i in 0..16 { nibble(result, i) == sum_below(word, i) }
  }

  proof if sum_below(word, 16) <= 15 { totals_dont_carry(word, 15) }
  word *% (ones - 1)
}

// Returns the position of the lowest nibble that's 0. Subtracting 1 from every nibble borrows there
// first.
inline fn first_zero(word: u64) -> Nibble {
  require word >> 60 == 0
  claim nibble(word, result) == 0 by bits
  claim every i in 0..16 { i >= result or nibble(word, i) != 0 } by bits

  ((word -% ones) & ~word & (8 * ones)).trailing_zeros() / 4
}

// Returns the position of the first vehicle of a kind, which has to be in the word.
pub inline fn position_of(vehicles: u64, kind: KindId) -> Nibble {
  claim result == first_position(vehicles, kind)

  at = first_zero(vehicles ^ (u64(kind) * (ones >> 4)))
  proof {
    zeroes_just_the_kind(vehicles, kind)
    prove at == 15 or item(vehicles, at) == kind
    first = first_position(vehicles, kind)
    prove first == 15 or nibble(vehicles, first) == kind
    prove first >= at
  }

  at
}

// Turns every nibble that isn't 0 into a 1.
pub inline fn blanked(word: u64) -> u64 {
  claim every i in 0..16 { nibble(result, i) == min(nibble(word, i), 1) } by bits

  pairs = word | (word >> 2)
  (pairs | (pairs >> 1)) & ones
}

pub inline fn nibble(word: u64, at: Nibble) -> Nibble { Int((word >> (4 * at)) & 15) }

pub inline fn low_nibbles(count: Nibble) -> u64 { (u64(1) << (4 * count)) - 1 }

// The rest of this file says what the words stand for, for the claims above.

pub spec fn sum_below(word: u64, count: Int) -> Int {
  claim result >= 0

  if 1 <= count <= 16 { sum_below(word, count - 1) + nibble(word, count - 1) } else { 0 }
}

// There are at most 15 vehicles.
pub spec fn Arrangement.is_valid(self) -> Bool { sum_below(@sizes, 16) <= 15 }

// The vehicles on a track, from west to east.
pub spec fn Arrangement.rake(self, track: TrackId) -> [Int] {
  claim result.size == nibble(@sizes, track)
  claim every i in 0..result.size { result[i] == item(@vehicles, sum_below(@sizes, track) + i) }

  range_list(0, nibble(@sizes, track)).map(i => item(@vehicles, sum_below(@sizes, track) + i))
}

pub spec fn item(word: u64, at: Int) -> Nibble {
  if 0 <= at < 16 { nibble(word, at) } else { 0 }
}

pub spec fn Arrangement.can_cut(self, move: Move) -> Bool { has_cut(@sizes, move) }

pub spec fn has_cut(sizes: u64, move: Move) -> Bool {
  sum_below(sizes, 16) <= 15
    and move.source != move.target
    and move.count <= nibble(sizes, move.source)
}

pub spec fn Arrangement.leads_to(self, move: Move, next: Arrangement) -> Bool {
  @can_cut(move)
    and next.is_valid()
    and every track in 0..16 { next.rake(track) == @rake_after(move, track) }
}

// Nothing follows the last vehicle, so equal layouts have equal words.
pub spec fn Arrangement.is_padded(self) -> Bool {
  every at in sum_below(@sizes, 16)..16 { item(@vehicles, at) == 0 }
}

spec fn Arrangement.can_append(self, track: TrackId) -> Bool {
  @is_padded()
    and sum_below(@sizes, 16) < 15
    and every later in track + 1..16 { nibble(@sizes, later) == 0 }
}

pub spec fn Arrangement.stands_for(self, layout: [yard.Rake]) -> Bool {
  @is_valid() and layout.size <= 16 and every track in 0..16 {
    if track < layout.size { @rake(track) == layout[track] } else { nibble(@sizes, track) == 0 }
  }
}

// The cut leaves the leading end of its source, and joins the near end of its target.
pub spec fn Arrangement.rake_after(self, move: Move, track: TrackId) -> [Int] {
  require @can_cut(move)

  (here, source) = (@rake(track), @rake(move.source))
  left = source.size - move.count
  if track == move.source {
    if move.heading is :east { source[..left] } else { source[move.count..] }
  } else if track == move.target {
    if move.heading is :east { source[left..] + here } else { here + source[..move.count] }
  } else {
    here
  }
}

spec fn vehicles_in(layout: [yard.Rake]) -> Int { layout.sum(rake => rake.size) }

// Nibble i of `sources` says where the swap gets each word's nibble i from.
pub spec fn Swap.takes_from(self, sources: u64) -> Bool {
  every word: u64 {
    every i in 0..16 { item(@apply(word), i) == item(word, item(sources, i)) }
  }
}

pub spec fn has_kind(word: u64, kind: KindId) -> Bool {
  any at in 0..15 { item(word, at) == kind }
}

// It's 15 if the kind isn't there.
pub spec fn first_position(word: u64, kind: KindId) -> Int {
  claim 0 <= result <= 15 and (result == 15 or item(word, result) == kind)
  claim every at in 0..result { item(word, at) != kind }

  range_list(0, 15).find_where(at => item(word, at) == kind) else 15
}
