// A whole yard in two words. Each track is a string of half-bytes, or nibbles, one for each
// vehicle.
import ./yard { Heading, KindId, Layout, Move, TrackId }

// A position in a word, counted in nibbles from the low end, or a nibble's value.
pub type Nibble = Int where 0 <= it <= 15

// `vehicles` has every track's string, one after another, with a kind in each nibble. There are at
// most 15 vehicles, so its top nibble is 0. Nibble t of `sizes` is how many of them are on track t.
// The engine is always somewhere, so `sizes` isn't 0.
pub data Arrangement { vehicles: u64, sizes: u64 }

const ones: u64 = 0x1111_1111_1111_1111

pub fn Arrangement.of(layout: Layout) -> Arrangement {
  var packed = Arrangement { vehicles: 0, sizes: 0 }
  for track, rake in layout {
    for kind in rake { packed = packed.appended(track, kind) }
  }

  packed
}

// Adds a vehicle at the east end of a track. All of the later tracks have to be empty.
pub fn Arrangement.appended(self, track: TrackId, kind: KindId) -> Arrangement {
  require (@sizes >> (4 * track)) < 15

  Arrangement {
    vehicles: @vehicles | (u64(kind) << (4 * (@start(track) + @size(track)))),
    sizes: @sizes + (u64(1) << (4 * track)),
  }
}

pub fn Arrangement.layout(self, track_count: Int) -> Layout {
  List.filled_by(track_count, track => {
    List.filled_by(@size(track), i => KindId(@kind_at(@start(track) + i)))
  })
}

pub inline fn Arrangement.kind_at(self, at: Nibble) -> Nibble { nibble(@vehicles, at) }

pub inline fn Arrangement.size(self, track: TrackId) -> Nibble { nibble(@sizes, track) }

// Returns the position at which a track's string begins.
pub inline fn Arrangement.start(self, track: TrackId) -> Nibble {
  nibble(running_totals(@sizes), track)
}

// Returns a track's string, shifted to the low end of a word.
pub inline fn Arrangement.string(self, track: TrackId) -> u64 {
  (@vehicles >> (4 * @start(track))) & low_nibbles(@size(track))
}

// Returns the kind of the vehicle that has `skipped` others between it and one end of its track.
pub inline fn Arrangement.kind_from_end(
  self,
  track: TrackId,
  end: Heading,
  skipped: Int,
) -> Nibble {
  @kind_at(@start(track) + if end is :west { skipped } else { @size(track) - 1 - skipped })
}

// If the engine has a home, a card starts with it there alone.
pub fn Arrangement.is_start(self, home: TrackId?) -> Bool {
  track = home else return true
  @size(track) == 1 and @string(track) == yard.engine
}

// The engine's kind is 0, and it comes before the zeros that pad the word.
pub inline fn Arrangement.engine_at(self) -> Nibble { first_zero(@vehicles) }

// Uncouples the cut from one string and couples it to another. It doesn't ask whether that's fair.
pub inline fn Arrangement.after(self, move: Move) -> Arrangement {
  (low, middle, high) = @exchange(move)
  count = u64(move.count)
  Arrangement {
    vehicles: swap_strings(@vehicles, low, middle, high),
    sizes: @sizes - (count << (4 * move.source)) + (count << (4 * move.target)),
  }
}

// Returns what a move does to `vehicles`, for any arrangement that has these sizes.
pub fn Arrangement.swap_for(self, move: Move) -> Swap {
  (low, middle, high) = @exchange(move)
  Swap.of(low, middle, high)
}

// Returns the two neighboring strings that a move exchanges.
inline fn Arrangement.exchange(self, move: Move) -> (Nibble, Nibble, Nibble) {
  (source, target) = (@start(move.source), @start(move.target))
  (first, gap) = match move.heading {
    :east => (source + @size(move.source) - move.count, target)
    :west => (source, target + @size(move.target))
  }

  // The cut changes places with whatever lies between it and the gap.
  end = first + move.count
  if gap >= end { (first, end, gap) } else { (gap, first, end) }
}

// Exchanges the neighboring strings `low..middle` and `middle..high`.
inline fn swap_strings(word: u64, low: Nibble, middle: Nibble, high: Nibble) -> u64 {
  require low <= middle <= high

  // Both strings keep their order, and nothing else in the word changes.
  claim every i in 0..16 {
    nibble(result, i) == nibble(
      word,
      if i < low or i >= high {
        i
      } else if i < low + high - middle {
        i + middle - low
      } else {
        i + middle - high
      },
    )
  } by bits

  Swap.of(low, middle, high).apply(word)
}

// The masks of two neighboring strings, and how far each is shifted when they're exchanged.
pub type Swap { lower: u64, upper: u64, up: Bits, down: Bits }

type Bits = u8 where it < 64

inline fn Swap.of(low: Nibble, middle: Nibble, high: Nibble) -> Swap {
  require low <= middle <= high

  Swap {
    lower: low_nibbles(middle) ^ low_nibbles(low),
    upper: low_nibbles(high) ^ low_nibbles(middle),
    up: u8(4 * (high - middle)),
    down: u8(4 * (middle - low)),
  }
}

pub inline fn Swap.apply(self, word: u64) -> u64 {
  (lower, upper) = (word & @lower, word & @upper)
  (word ^ lower ^ upper) | (lower <<% Int(@up)) | (upper >> Int(@down))
}

// Returns, in each nibble, the sum of the nibbles below it. The total has to be at most 15, so that
// no sum carries into the next.
inline fn running_totals(word: u64) -> u64 { word *% (ones - 1) }

// Returns the position of the lowest nibble that's 0. Subtracting 1 from every nibble borrows there
// first.
inline fn first_zero(word: u64) -> Nibble {
  require word >> 60 == 0
  claim nibble(word, result) == 0 by bits
  claim every i in 0..16 { i >= result or nibble(word, i) != 0 } by bits

  ((word -% ones) & ~word & (8 * ones)).trailing_zeros() / 4
}

// Returns the position of the first vehicle of a kind, which has to be in the word.
pub inline fn position_of(vehicles: u64, kind: KindId) -> Nibble {
  first_zero(vehicles ^ (u64(kind) * (ones >> 4)))
}

// Turns every nibble that isn't 0 into a 1.
pub inline fn blanked(word: u64) -> u64 {
  claim every i in 0..16 { nibble(result, i) == min(nibble(word, i), 1) } by bits

  pairs = word | (word >> 2)
  (pairs | (pairs >> 1)) & ones
}

pub inline fn nibble(word: u64, at: Nibble) -> Nibble { Int((word >> (4 * at)) & 15) }

pub inline fn low_nibbles(count: Nibble) -> u64 { (u64(1) << (4 * count)) - 1 }
