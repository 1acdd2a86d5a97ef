// A Bloom filter of words, in which each word sets four bits of one slot. It never misses a word
// that was added. With four words to a slot, it takes about one in 200 of the others for one.
import masks
import cpu/simd

pub simd fn add(edit filter: [u64], words: [u64]) {
  for word in words {
    (slot, bits) = place(word, filter.size)
    filter[slot] |= bits
  }
}

pub inline fn may_have(filter: [u64], word: u64) -> Bool {
  (slot, bits) = place(word, filter.size)
  filter[slot] & bits == bits
}

// Visits the position of each word that the filter may have, once the word has been changed.
pub inline fn each_suspect(filter: [u64], words: [u64], change: fn(u64) -> u64, visit: fn(Size)) {
  simd.enable_gathers()
  var at: Size = 0
  while at + 16 <= words.size {
    var slots = [u64(0); 16], missing = [u64(0); 16]
    for k in 0..16 {
      (slots[k], missing[k]) = place(change(words[at + k]), filter.size)
    }

    for k in 0..16 { missing[k] &= ~filter[Int(slots[k])] }

    var found = u64(masks.bitmask_x16(k => missing[k] == 0))
    while found != 0 {
      visit(at + masks.first_set_bit(found))
      found = masks.clear_first_set_bit(found)
    }

    at += 16
  }

  for i in at..words.size {
    if may_have(filter, change(words[i])) { visit(i) }
  }
}

// Returns a word's slot and its bits there.
inline fn place(word: u64, slot_count: Size) -> (u64, u64) {
  first = word *% 0x9e37_79b9_7f4a_7c15
  second = (first ^ (first >> 32)) *% 0xd6e8_feb8_6659_fd93
  (
    ((first >> 32) * u64(min(slot_count, u32.max_value()))) >> 32,
    bit(second >> 58) | bit(second >> 52) | bit(second >> 46) | bit(second >> 40),
  )
}

inline fn bit(hash: u64) -> u64 { u64(1) << Int(hash & 63) }
