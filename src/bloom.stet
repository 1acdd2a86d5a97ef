// A Bloom filter of words, in which each word sets four bits of one slot. It never misses a word
// that was added. With four words to a slot, it takes about one in 200 of the others for one.
import masks
import cpu/simd

pub simd fn add(edit filter: [u64], words: [u64]) {
  var slots = [u64(0); 64], bits = [u64(0); 64]
  for chunk in words.chunks(64) {
    for k, word in chunk { (slots[k], bits[k]) = place(word, filter.size) }
    for k in 0..chunk.size { filter[slots[k]] |= bits[k] }
  }
}

pub inline fn prefetch(filter: [u64], word: u64) {
  filter.prefetch(Int(place(word, filter.size).0))
}

pub inline fn may_have(filter: [u64], word: u64) -> Bool {
  (slot, bits) = place(word, filter.size)
  filter[slot] & bits == bits
}

// Visits the position of each word in a range that the filter may have, once the word has been
// changed. It reads whole rows, so there has to be a row of padding after the range.
pub inline fn each_suspect(
  filter: [u64],
  words: [u64],
  start: Size,
  end: Size,
  change: fn(u64) -> u64,
  visit: fn(Size),
) {
  simd.enable_gathers()
  for at in start..end by 16 {
    row = words[at..at + 16]
    var slots = [u64(0); 16], missing = [u64(0); 16]
    for k in 0..16 {
      (slot, bits) = place(change(row[k]), filter.size)
      (slots[k], missing[k]) = (if k < end - at { slot } else { 0 }, bits)
    }

    for k in 0..16 { missing[k] &= ~filter[Int(slots[k])] }

    var found = u64(masks.bitmask_x16(k => missing[k] == 0))
    while found != 0 and at + masks.first_set_bit(found) < end {
      visit(at + masks.first_set_bit(found))
      found = masks.clear_first_set_bit(found)
    }
  }
}

// Returns a word's slot and its bits there.
inline fn place(word: u64, slot_count: Size) -> (u64, u64) {
  first = word *% 0x9e37_79b9_7f4a_7c15
  second = (first ^ (first >> 32)) *% 0xd6e8_feb8_6659_fd93
  (
    ((first >> 32) * u64(min(slot_count, u32.max_value()))) >> 32,
    bit(second >> 58) | bit(second >> 52) | bit(second >> 46) | bit(second >> 40),
  )
}

inline fn bit(hash: u64) -> u64 { u64(1) << Int(hash & 63) }
