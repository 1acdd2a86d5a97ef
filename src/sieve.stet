// Scratch space in which the words of one shape are gathered, and their repeats dropped.
import hint
import ./atlas { Atlas, Gauge, Inlet }
import ./packed { Arrangement }

// It's larger than any position, so the smaller of a slot and a position is the first to arrive.
const vacant = u32.max_value()

// The lists only grow, so that they needn't be cleared.
pub type Sieve {
  pub readonly size: Size = 0,
  words: List<u64> = [],
  has_tags: Bool,
  tags: List<u16> = [],  // A word that comes several times ends up with the lowest of its tags.
  sifted: Size = 0,
  slots: List<u32> = [],  // a hash table of positions in `words`, with open addressing
  slot_bits: Int where 1 <= it <= 40 = 1,
  kept: List<u32> = [],  // the positions of the new words
  kept_count: Size = 0,
}

pub fn Sieve.new(has_tags: Bool) -> Sieve { Sieve { has_tags } }

pub inline fn Sieve.clear(edit self) { @size = 0 }

pub inline fn Sieve.add(edit self, words: [u64]) {
  @make_room(words.size)
  @words[@size..@size + words.size].copy_from(words)
  @size += words.size
}

// Adds what the words become by an inlet to this outline, leaving out those that can't take it.
pub inline fn Sieve.add_moved(
  edit self,
  atlas: Atlas,
  outline: Arrangement,
  inlet: Inlet,
  words: [u64],
  tags: [u16],
) {
  if words.is_empty() { return }

  @make_room(words.size)
  (low, middle, high) = inlet.exchange
  edit moved = @words[@size..@size + words.size]
  for i, word in words { moved[i] = packed.swap_strings(word, low, middle, high) }

  if @has_tags { @tags[@size..@size + words.size].copy_from(tags) }

  first = @size
  @size += words.size
  if inlet.may_not_fit {
    track = inlet.move.target
    gauge = atlas.gauges[track]
    (shift, padding) = (4 * outline.start(track), ~packed.low_nibbles(outline.size(track)))
    if outline.size(track) <= 4 {
      @retain(first, word => gauge.takes((word >> shift) | padding, 2))
    } else {
      @retain(first, word => gauge.takes((word >> shift) | padding, 8))
    }
  }

  if inlet.may_be_blocked {
    back = inlet.move.undone()
    @retain(first, vehicles => atlas.rules.has_route(Arrangement { ..outline, vehicles }, back))
  }
}

// Begins to drop repeats. The first `known` words have to be all different, and aren't new.
pub inline fn Sieve.start_sifting(edit self, known: Size) {
  @slot_bits = u64(@size).bit_width() + if @size < 1 << 15 { 3 } else { 1 }
  @slots.grow_to(1 << @slot_bits, vacant)
  @kept.grow_to(@size, 0)
  edit slots = @slots[..1 << @slot_bits]
  slots.fill(vacant)
  enter(@words[..known], edit slots, 64 - @slot_bits)
  @sifted = known
  @kept_count = 0
}

// Carries on up to a position, and returns how many of the words so far are new.
pub inline fn Sieve.sift(edit self, end: Size) -> Size {
  @kept_count += find_firsts(
    @words[..end],
    edit @tags[..if @has_tags { end } else { 0 }],
    @sifted,
    edit @slots[..1 << @slot_bits],
    64 - @slot_bits,
    edit @kept[@kept_count..],
  )
  @sifted = end
  @kept_count
}

// Pushes the new words in the order that they came, and their tags.
pub inline fn Sieve.pour(self, edit words: List<u64>, edit tags: List<u16>) {
  for at in @kept[..@kept_count] { words.push(@words[at]) }
  if @has_tags {
    for at in @kept[..@kept_count] { tags.push(@tags[at]) }
  }
}

type Shift = Int where 24 <= it < 64

simd fn enter(words: [u64], edit slots: [u32], shift: Shift) {
  require words.size < vacant

  for i, word in words {
    var slot = home_slot(word, shift)
    while slots[slot] != vacant { slot = (slot + 1) & (slots.size - 1) }
    slots[slot] = u32(i)
  }
}

// Whether a word is new can't be predicted, so the only branch here is for a collision.
simd fn find_firsts(
  words: [u64],
  edit tags: [u16],
  from: Size,
  edit slots: [u32],
  shift: Shift,
  edit kept: [u32],
) -> Size {
  require words.size < vacant

  hint.no_inline()

  var count = 0
  for i in from..words.size {
    word = words[i]
    var slot = home_slot(word, shift), first = min(slots[slot], u32(i))
    while words[first] != word {
      slot = (slot + 1) & (slots.size - 1)
      first = min(slots[slot], u32(i))
    }

    slots[slot] = first
    if tags.size == words.size { tags[first] = min(tags[first], tags[i]) }
    kept[count] = first
    count += Int(first == i)
  }

  count
}

inline fn home_slot(word: u64, shift: Shift) -> Int {
  Int((word *% 0x9e37_79b9_7f4a_7c15) >> shift)
}

inline fn Sieve.retain(edit self, first: Size, keep: fn(u64) -> Bool) {
  edit words = @words[first..@size]
  var count = 0
  for i in 0..words.size {
    word = words[i]
    words[count] = word
    if @has_tags { @tags[first + count] = @tags[first + i] }
    count += Int(keep(word))
  }

  @size = first + count
}

inline fn Sieve.make_room(edit self, more: Size) {
  if @size + more > @words.size {
    @words.grow_to(@size + more + 256, 0)
    if @has_tags { @tags.grow_to(@words.size, 0) }
  }
}
