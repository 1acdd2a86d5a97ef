// A Bloom filter of words, in which each word sets five bits of one slot. It never misses a word
// that was added. With four words to a slot, it takes about one in 200 of the others for one.
import masks
import cpu/simd

pub simd fn add(edit filter: [u64], words: [u64]) {
  claim every word in words { lets_through(filter, word) }
  claim only_gains(old filter, filter)

  var slots = [u64(0); 64], bits = [u64(0); 64]
  for start in 0..words.size by 64 {
    invariant only_gains(old filter, filter)
    invariant every i in 0..min(start, words.size) { lets_through(filter, words[i]) }

    chunk = words[start..min(start + 64, words.size)]
    for k in 0..64 by 8 { words.prefetch(start + 256 + k) }
    for k, word in chunk {
      invariant every j in 0..k { (slots[j], bits[j]) == place(chunk[j], filter.size) }

      (slots[k], bits[k]) = place(word, filter.size)
    }

    for k in 0..chunk.size {
      invariant only_gains(old filter, filter)
      invariant every i in 0..start + k { lets_through(filter, words[i]) }

      filter[slots[k]] |= bits[k]
    }
  }
}

pub inline fn prefetch(filter: [u64], word: u64) {
  filter.prefetch(Int(place(word, filter.size).0))
}

pub inline fn may_have(filter: [u64], word: u64) -> Bool {
  claim result == lets_through(filter, word)

  (slot, bits) = place(word, filter.size)
  filter[slot] & bits == bits
}

// Returns the position of each word in a range that the filter may have, once the word has been
// changed. It reads whole rows, so there has to be a row of padding after the range.
pub inline fn suspects(
  filter: [u64],
  words: [u64],
  start: Size,
  end: Size,
  change: fn(u64) -> u64,
) -> List<Size> {
  claim every i in start..end {
    if lets_through(filter, change(words[i])) { result.has(i) }
  }

  claim every i in result { start <= i < end }

  simd.enable_gathers()
  var positions = List<Size>()
  for at in start..end by 16 {
    invariant every i in start..min(at, end) {
      if lets_through(filter, change(words[i])) { positions.has(i) }
    }

    var found = row_suspects(filter, words, at, end, change)
    while found != 0 and at + masks.first_set_bit(found) < end {
      invariant every i in start..min(at + 16, end) {
        if lets_through(filter, change(words[i])) {
          positions.has(i) or (i >= at and has_bit(found, i - at))
        }
      }

      positions.push(at + masks.first_set_bit(found))
      found = masks.clear_first_set_bit(found)
    }
  }

  positions
}

// Returns a bit for each suspect in a row. Those past the end mean nothing.
inline fn row_suspects(
  filter: [u64],
  words: [u64],
  at: Size,
  end: Size,
  change: fn(u64) -> u64,
) -> u64 {
  claim every i in at..min(at + 16, end) {
    if lets_through(filter, change(words[i])) { has_bit(result, i - at) }
  }

  row = words[at..at + 16]
  words.prefetch(at + 128)
  words.prefetch(at + 136)
  var slots = [u64(0); 16], missing = [u64(0); 16]
  for k in 0..16 {
    (slot, bits) = place(change(row[k]), filter.size)
    (slots[k], missing[k]) = (if k < end - at { slot } else { 0 }, bits)
  }

  spec wanted = missing
  for k in 0..16 { missing[k] &= ~filter[Int(slots[k])] }

  prove every k in 0..min(16, end - at) {
    if lets_through(filter, change(row[k])) { missing[k] == 0 }
  } by {
    none_missing(filter[slots[k]], wanted[k])
  }

  u64(masks.bitmask_x16(k => missing[k] == 0))
}

// Returns a word's slot and its bits there.
inline fn place(word: u64, slot_count: Size) -> (u64, u64) {
  hash = (word ^ (word >> 31)) *% 0x9e37_79b9_7f4a_7c15
  (
    ((hash >> 32) * u64(min(slot_count, u32.max_value()))) >> 32,
    turned(0x81, hash >> 38) | turned(0x8_0001, hash >> 32) | turned(1, hash >> 26),
  )
}

inline fn turned(bits: u64, hash: u64) -> u64 { bits.rotate_left(Int(hash & 63)) }

// All of the word's bits are set in its slot.
pub spec fn lets_through(filter: [u64], word: u64) -> Bool {
  (slot, bits) = place(word, filter.size)
  filter.get(slot) is some(held) and held & bits == bits
}

// No bit has been cleared.
pub spec fn only_gains(before: [u64], after: [u64]) -> Bool {
  before.size == after.size and every i in 0..before.size { after[i] & before[i] == before[i] }
}

proof fn none_missing(held: u64, bits: u64) {
  claim (held & bits == bits) == (bits & ~held == 0) by bits
}
