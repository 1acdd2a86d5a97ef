// A hash table of arrangements, with open addressing. Each has a four-bit mark, which is kept in
// the spare nibble of its `vehicles`, so that a slot takes 16 bytes.
import ./packed { Arrangement, Nibble }

const initial_slots = 8
const prefetch_distance = 16
const slots_per_line = 4
const mark_shift = 60
const unmarked: u64 = (1 << mark_shift) - 1

// No real arrangement has 0 for its sizes.
const vacant = Arrangement { vehicles: 0, sizes: 0 }

// The number of slots is a power of two, and at least a quarter of them are vacant.
pub type Seen { slots: List<Arrangement>, size: Size } where slots.size > 0

pub fn Seen.new() -> Seen { Seen { slots: List.filled(initial_slots, vacant), size: 0 } }

// Mixes both words into both ends of the result. The table uses its low bits.
pub inline fn hash(key: Arrangement) -> u64 {
  fold(key.vehicles ^ fold(key.sizes, 0xd6e8_feb8_6659_fd93), 0x9e37_79b9_7f4a_7c15)
}

inline fn fold(word: u64, factor: u64) -> u64 { (word *% factor) ^ word.mul_high(factor) }

// Returns the mark that an arrangement was first added with.
pub inline fn Seen.mark(self, key: Arrangement) -> Nibble? {
  entry = @slots[find_slot(@slots, key)]
  if entry.sizes == 0 { none } else { Int(entry.vehicles >> mark_shift) }
}

// Adds the keys that are new, and pushes each of those onto `fresh`.
pub fn Seen.add_all(edit self, keys: [Arrangement], mark: Nibble, edit fresh: List<Arrangement>) {
  for key in keys.first_items(prefetch_distance) { prefetch(@slots, key) }
  for i, key in keys {
    if keys.get(i + prefetch_distance) is some(later) { prefetch(@slots, later) }

    slot = find_slot(@slots, key)
    if @slots[slot].sizes != 0 { continue }
    @slots[slot] = Arrangement { ..key, vehicles: key.vehicles | (u64(mark) << mark_shift) }
    fresh.push(key)
    @size += 1
    if @size > @slots.size / 4 * 3 { @grow() }
  }
}

fn Seen.grow(edit self) {
  var larger = List.filled(2 * @slots.size, vacant)
  for entry in @slots {
    if entry.sizes != 0 { larger[find_slot(larger, without_mark(entry))] = entry }
  }

  @slots = larger
}

// A search often runs on into the next cache line, so this fetches that too.
inline fn prefetch(slots: [Arrangement], key: Arrangement) {
  slot = home_slot(slots, key)
  slots.prefetch(slot)
  slots.prefetch((slot + slots_per_line) & (slots.size - 1))
}

// Returns the slot that holds the key, or else the vacant one where it belongs.
inline fn find_slot(slots: [Arrangement], key: Arrangement) -> Int {
  var slot = home_slot(slots, key)
  while slots[slot].sizes != 0 and without_mark(slots[slot]) != key {
    slot = (slot + 1) & (slots.size - 1)
  }

  slot
}

inline fn home_slot(slots: [Arrangement], key: Arrangement) -> Int {
  Int(hash(key) & u64(slots.size - 1))
}

inline fn without_mark(entry: Arrangement) -> Arrangement {
  Arrangement { ..entry, vehicles: entry.vehicles & unmarked }
}
