// A Bloom filter of words, in which each word sets five bits of one slot. It never misses a word
// that was added. With four words to a slot, it takes about one in 200 of the others for one.
import masks
import cpu/simd

pub simd fn add(edit filter: [u64], words: [u64]) {
  var slots = [u64(0); 64], bits = [u64(0); 64]
  for start in 0..words.size by 64 {
    chunk = words[start..min(start + 64, words.size)]
    for k in 0..64 by 8 { words.prefetch(start + 256 + k) }
    for k, word in chunk { (slots[k], bits[k]) = place(word, filter.size) }
    for k in 0..chunk.size { filter[slots[k]] |= bits[k] }
  }
}

pub inline fn prefetch(filter: [u64], word: u64) {
  filter.prefetch(Int(place(word, filter.size).0))
}

pub inline fn may_have(filter: [u64], word: u64) -> Bool {
  (slot, bits) = place(word, filter.size)
  filter[slot] & bits == bits
}

// Visits the position of each word in a range that the filter may have, once the word has been
// changed. It reads whole rows, so there has to be a row of padding after the range.
pub inline fn each_suspect(
  filter: [u64],
  words: [u64],
  start: Size,
  end: Size,
  change: fn(u64) -> u64,
  visit: fn(Size),
) {
  simd.enable_gathers()
  for at in start..end by 16 {
    row = words[at..at + 16]
    words.prefetch(at + 128)
    words.prefetch(at + 136)
    var slots = [u64(0); 16], missing = [u64(0); 16]
    for k in 0..16 {
      (slot, bits) = place(change(row[k]), filter.size)
      (slots[k], missing[k]) = (if k < end - at { slot } else { 0 }, bits)
    }

    for k in 0..16 { missing[k] &= ~filter[Int(slots[k])] }

    var found = u64(masks.bitmask_x16(k => missing[k] == 0))
    while found != 0 and at + masks.first_set_bit(found) < end {
      visit(at + masks.first_set_bit(found))
      found = masks.clear_first_set_bit(found)
    }
  }
}

// Returns a word's slot and its bits there.
inline fn place(word: u64, slot_count: Size) -> (u64, u64) {
  hash = (word ^ (word >> 31)) *% 0x9e37_79b9_7f4a_7c15
  (
    ((hash >> 32) * u64(min(slot_count, u32.max_value()))) >> 32,
    turned(0x81, hash >> 38) | turned(0x8_0001, hash >> 32) | turned(1, hash >> 26),
  )
}

inline fn turned(bits: u64, hash: u64) -> u64 { bits.rotate_left(Int(hash & 63)) }
