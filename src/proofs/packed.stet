// Why the shifts and masks do what moving items between lists does.
part of packed

pub proof fn sums_grow(word: u64, low: Int, high: Int) {
  require 0 <= low <= high <= 16
  claim sum_below(word, low) <= sum_below(word, high)
}

// Each total is the one before it plus a nibble, and none of those additions carries.
proof fn totals_dont_carry(word: u64, last: Int) {
  require sum_below(word, 16) <= 15, 0 <= last < 16
  claim every i in 0..=last { nibble(word *% (ones - 1), i) == sum_below(word, i) }

  totals = word *% (ones - 1)

  // This is why one multiplication does it: the product is itself plus the word, a nibble higher.
  prove totals == (totals +% word) <<% 4 by bits
  if last > 0 {
    totals_dont_carry(word, last - 1)
    adds_without_carry(totals, word, last - 1)
  }
}

proof fn adds_without_carry(a: u64, b: u64, at: Nibble) {
  require at < 15, every i in 0..16 { i > at or nibble(a, i) + nibble(b, i) <= 15 }
  claim nibble((a +% b) <<% 4, at + 1) == nibble(a, at) + nibble(b, at) by bits
}

// The bounds of the cut and of what lies between it and its new place, from low to high.
spec fn strings_for(sizes: u64, move: Move) -> (Int, Int, Int) {
  is_east = move.heading is :east
  first = if is_east {
    sum_below(sizes, move.source + 1) - move.count
  } else {
    sum_below(sizes, move.source)
  }

  gap = sum_below(sizes, if is_east { move.target } else { move.target + 1 })
  if gap >= first + move.count {
    (first, first + move.count, gap)
  } else {
    (gap, first, first + move.count)
  }
}

// Where the nibble that ends up at a position was, before two strings were exchanged.
spec fn came_from(at: Int, low: Int, middle: Int, high: Int) -> Int {
  if at < low or at >= high {
    at
  } else if at < low + high - middle {
    at + middle - low
  } else {
    at + middle - high
  }
}

spec fn is_resized(before: u64, move: Move, after: u64) -> Bool {
  every track in 0..16 {
    nibble(after, track)
      == nibble(before, track)
        + if track == move.source {
          -move.count
        } else if track == move.target {
          move.count
        } else {
          0
        }
  }
}

proof fn starts_shift(before: u64, move: Move, after: u64, track: Int) {
  require move.source != move.target, is_resized(before, move, after), 0 <= track <= 16
  claim sum_below(after, track)
    == sum_below(before, track)
      + (if move.target < track { move.count } else { 0 })
      - (if move.source < track { move.count } else { 0 })

  if track > 0 { starts_shift(before, move, after, track - 1) }
}

pub proof fn tracks_are_apart(sizes: u64, a: TrackId, b: TrackId) {
  claim sum_below(sizes, a + 1) == sum_below(sizes, a) + nibble(sizes, a) <= sum_below(sizes, 16)
  claim sum_below(sizes, b + 1) == sum_below(sizes, b) + nibble(sizes, b) <= sum_below(sizes, 16)
  claim if a < b { sum_below(sizes, a + 1) <= sum_below(sizes, b) }
  claim if b < a { sum_below(sizes, b + 1) <= sum_below(sizes, a) }

  sums_grow(sizes, a + 1, 16)
  sums_grow(sizes, b + 1, 16)
}

pub spec fn is_exchanged(before: Arrangement, move: Move, after: Arrangement) -> Bool {
  (low, middle, high) = strings_for(before.sizes, move)
  is_resized(before.sizes, move, after.sizes) and every i in 0..16 {
    item(after.vehicles, i) == item(before.vehicles, came_from(i, low, middle, high))
  }
}

proof fn exchange_moves_the_cut(before: Arrangement, move: Move, after: Arrangement) {
  require before.can_cut(move), is_exchanged(before, move, after)
  claim before.leads_to(move, after)

  prove every track in 0..16 { after.rake(track) == before.rake_after(move, track) } by {
    exchange_on_track(before, move, after, track)
  }

  starts_shift(before.sizes, move, after.sizes, 16)
}

proof fn exchange_on_track(before: Arrangement, move: Move, after: Arrangement, track: TrackId) {
  require before.can_cut(move), is_exchanged(before, move, after)
  claim after.rake(track) == before.rake_after(move, track)

  starts_shift(before.sizes, move, after.sizes, track)
  tracks_are_apart(before.sizes, move.source, move.target)
  tracks_are_apart(before.sizes, move.source, track)
  tracks_are_apart(before.sizes, track, move.target)
  prove after.rake(track).size == before.rake_after(move, track).size
  prove every i in 0..after.rake(track).size {
    after.rake(track)[i] == before.rake_after(move, track)[i]
  }
}

proof fn adds_to_nibble(word: u64, at: Nibble, amount: u64) {
  require nibble(word, at) + amount <= 15
  claim word + (amount << (4 * at)) <= u64.max_value()
  claim every i in 0..16 {
    nibble(word +% (amount <<% (4 * at)), i) == nibble(word, i) + if i == at { amount } else { 0 }
  } by bits
}

proof fn subtracts_from_nibble(word: u64, at: Nibble, amount: u64) {
  require amount <= nibble(word, at)
  claim amount << (4 * at) <= word
  claim every i in 0..16 {
    nibble(word -% (amount <<% (4 * at)), i) == nibble(word, i) - if i == at { amount } else { 0 }
  } by bits
}

proof fn fills_nibble(word: u64, at: Nibble, value: Nibble) {
  require nibble(word, at) == 0
  claim every i in 0..16 {
    nibble(word | (u64(value) <<% (4 * at)), i) == if i == at { value } else { nibble(word, i) }
  } by bits
}

spec fn has_packed(packed: Arrangement, layout: [yard.Rake]) -> Bool {
  packed.stands_for(layout)
    and packed.is_padded()
    and sum_below(packed.sizes, 16) == vehicles_in(layout)
}

proof fn ends_with_track(sizes: u64, track: TrackId, end: Int) {
  require track < end <= 16, every later in track + 1..16 { nibble(sizes, later) == 0 }
  claim sum_below(sizes, end) == sum_below(sizes, track) + nibble(sizes, track)
}

proof fn starts_after_adding(before: u64, track: TrackId, after: u64, end: Int) {
  require 0 <= end <= 16,
    every i in 0..16 { nibble(after, i) == nibble(before, i) + Int(i == track) }
  claim sum_below(after, end) == sum_below(before, end) + Int(track < end)
}

proof fn appending_extends_track(
  before: Arrangement,
  track: TrackId,
  kind: KindId,
  after: Arrangement,
) {
  require before.can_append(track)
  require every i in 0..16 {
    nibble(after.sizes, i) == nibble(before.sizes, i) + Int(i == track)
  }

  require every i in 0..16 {
    item(after.vehicles, i)
      == if i == sum_below(before.sizes, 16) { kind } else { item(before.vehicles, i) }
  }

  claim after.is_padded() and sum_below(after.sizes, 16) == sum_below(before.sizes, 16) + 1
  claim every other in 0..16 {
    after.rake(other)
      == if other == track { before.rake(other) + [kind] } else { before.rake(other) }
  } by {
    starts_after_adding(before.sizes, track, after.sizes, other)
    tracks_are_apart(before.sizes, other, track)
  }

  ends_with_track(before.sizes, track, 16)
  starts_after_adding(before.sizes, track, after.sizes, 16)
}

pub proof fn same_nibbles_are_equal(a: u64, b: u64) {
  require every i in 0..16 { nibble(a, i) == nibble(b, i) }
  claim a == b by bits
}

pub proof fn exchange_is_undone(before: Arrangement, move: Move, after: Arrangement) {
  require before.can_cut(move), is_exchanged(before, move, after)
  claim after.can_cut(move.undone()) and is_exchanged(after, move.undone(), before)

  tracks_are_apart(before.sizes, move.source, move.target)
  starts_shift(before.sizes, move, after.sizes, move.source)
  starts_shift(before.sizes, move, after.sizes, move.source + 1)
  starts_shift(before.sizes, move, after.sizes, move.target)
  starts_shift(before.sizes, move, after.sizes, move.target + 1)
  (low, middle, high) = strings_for(before.sizes, move)
  (low_again, middle_again, high_again) = strings_for(after.sizes, move.undone())
  prove every i in 0..16 {
    came_from(came_from(i, low_again, middle_again, high_again), low, middle, high) == i
  }
}

pub proof fn exchange_has_one_result(
  before: Arrangement,
  move: Move,
  a: Arrangement,
  b: Arrangement,
) {
  require is_exchanged(before, move, a), is_exchanged(before, move, b)
  claim a == b

  same_nibbles_are_equal(a.vehicles, b.vehicles)
}

pub spec fn Swap.is_for(self, sizes: u64, move: Move) -> Bool {
  (low, middle, high) = strings_for(sizes, move)
  every word: u64 {
    every i in 0..16 {
      item(@apply(word), i) == item(word, came_from(i, low, middle, high))
    }
  }
}

// A swap treats every word alike, so one that's been exchanged shows what it does to any other.
pub proof fn swap_follows_example(
  swap: Swap,
  move: Move,
  from: Arrangement,
  to: Arrangement,
  word: u64,
) {
  require from.can_cut(move), is_exchanged(from, move, to), swap.is_for(from.sizes, move)
  claim Arrangement { ..from, vehicles: word }.leads_to(move, Arrangement {
    ..to,
    vehicles: swap.apply(word),
  })

  claim if blanked(word) == from.vehicles { blanked(swap.apply(word)) == to.vehicles }

  exchange_moves_the_cut(Arrangement { ..from, vehicles: word }, move, Arrangement {
    ..to,
    vehicles: swap.apply(word),
  })

  if blanked(word) == from.vehicles {
    prove every i in 0..16 { item(blanked(swap.apply(word)), i) == item(to.vehicles, i) } by {
      (low, middle, high) = strings_for(from.sizes, move)
      source = came_from(i, low, middle, high)
      prove nibble(from.vehicles, source) == min(nibble(word, source), 1)
    }

    same_nibbles_are_equal(blanked(swap.apply(word)), to.vehicles)
  }
}

// Exchanging an outline's nibbles leaves it an outline.
pub proof fn exchange_stays_blank(from: Arrangement, move: Move, to: Arrangement) {
  require is_exchanged(from, move, to), blanked(from.vehicles) == from.vehicles
  claim blanked(to.vehicles) == to.vehicles

  prove every i in 0..16 { item(blanked(to.vehicles), i) == item(to.vehicles, i) }
}

// Making a move on a word that numbers its nibbles shows where each one comes from.
pub proof fn numbers_show_sources(
  swap: Swap,
  move: Move,
  numbered: Arrangement,
  moved: Arrangement,
) {
  require numbered.can_cut(move),
    is_exchanged(numbered, move, moved),
    swap.is_for(numbered.sizes, move)
  require every i in 0..16 { item(numbered.vehicles, i) == i }
  claim swap.takes_from(moved.vehicles)

  tracks_are_apart(numbered.sizes, move.source, move.target)
}

pub proof fn blanking_twice(word: u64) { claim blanked(blanked(word)) == blanked(word) by bits }

proof fn zeroes_just_the_kind(word: u64, kind: KindId) {
  claim every i in 0..15 {
    (nibble(word ^ (u64(kind) * (ones >> 4)), i) == 0) == (nibble(word, i) == kind)
  } by bits
}
