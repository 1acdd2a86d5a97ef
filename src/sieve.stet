// Scratch space in which the words of one bin are gathered, and their repeats dropped.
part proofs/sieve

import ./atlas { Atlas, Inlet }
import ./packed { Arrangement }

// Words are copied a whole row at a time, since a short range then takes no unpredictable branch.
// So a list that's copied from needs this many items of padding at its end.
pub const row = 16

// It's larger than any position, so the smaller of a slot and a position is the first to arrive.
const vacant = u32.max_value()

// The lists only grow, so that they needn't be cleared.
pub type Sieve {
  pub readonly size: Size = 0,
  words: List<u64> = [],
  has_tags: Bool,
  tags: List<u16> = [],   // A word that comes several times ends up with the lowest of its tags.
  slots: List<u32> = [],  // a hash table of positions in `words`, with open addressing
}
  claim @size <= @words.size

pub spec fn Sieve.held(self) -> [u64] { @words[..@size] }

pub fn Sieve.new(has_tags: Bool) -> Sieve { Sieve { has_tags } }

pub inline fn Sieve.clear(edit self) { @size = 0 }

// Adds a range of words that are known already.
pub inline fn Sieve.add(edit self, words: [u64], start: Size, end: Size) {
  claim start <= end <= words.size and @held() == (old self).held() + words[start..end]

  @make_room(end - start)
  copy_rows(words[start..], edit @words[@size..], end - start, word => word)
  @size += end - start
}

// Adds what a range of words become by an inlet's move.
pub inline fn Sieve.add_moved(
  edit self,
  inlet: Inlet,
  words: [u64],
  tags: [u16],
  start: Size,
  end: Size,
) {
  claim start <= end <= words.size
    and @held() == (old self).held() + words[start..end].map(word => inlet.swap.apply(word))

  @make_room(end - start)
  exchange = inlet.swap
  copy_rows(words[start..], edit @words[@size..], end - start, word => exchange.apply(word))
  if @has_tags {
    copy_rows(tags[start..], edit @tags[@size..], end - start, tag => tag)
  }

  @size += end - start
}

// The words from `first` on came by an inlet to this outline. This drops those whose move was
// unfair.
pub simd fn Sieve.drop_unfair(
  edit self,
  first: Size,
  atlas: Atlas,
  outline: Arrangement,
  inlet: Inlet,
) {
  claim if first <= old @size { (old self).held()[..first].is_prefix_of(@held()) }
  claim every i in first..old @size {
    if arrives_fairly(atlas, outline, inlet, (old self).held()[i]) {
      first <= @size and @held()[first..].has((old self).held()[i])
    }
  }

  if inlet.may_not_fit {
    track = inlet.move.target
    gauge = atlas.gauges[track]
    (shift, padding) = (4 * outline.start(track), ~packed.low_nibbles(outline.size(track)))
    if outline.size(track) <= 4 {
      @retain(first, word => gauge.takes((word >> shift) | padding, 2))
    } else {
      @retain(first, word => gauge.takes((word >> shift) | padding, 8))
    }
  }

  if inlet.may_be_blocked {
    back = inlet.move.undone()
    @retain(first, vehicles => atlas.rules.has_route(Arrangement { ..outline, vehicles }, back))
  }
}

// Drops each word that has come before. The first `known` have to be all different, and the rest
// are in runs that finish at `ends`. Those are moved to where the runs finish afterward.
//
// It isn't inline, which keeps `sift_runs` out of its large caller. A survey is a third slower
// otherwise.
pub fn Sieve.sift(edit self, known: Size, edit ends: [Size]) {
  require ends.is_sorted()
    and known <= (ends.first() else known)
    and @size == (ends.last() else known)
  claim is_sifted((old self).held(), known, old ends, @held(), ends)

  // A collision costs more than a larger table does, while that's in the cache.
  slot_bits = u64(@size).bit_width() + if @size < 1 << 15 { 2 } else { 1 }
  @slots.grow_to(1 << slot_bits, vacant)
  edit slots = @slots[..1 << slot_bits]
  slots.fill(vacant)
  sift_runs(
    edit @words[..@size],
    edit @tags.first_items(@size),
    known,
    edit ends,
    edit slots,
    64 - slot_bits,
  )
  @size = ends.last() else known
}

// Pushes the words from `first` on, and their tags.
pub inline fn Sieve.pour(self, first: Size, edit words: List<u64>, edit tags: List<u16>) {
  claim first <= @size and words == old words + @held()[first..]

  words.extend(@words[first..@size])
  if @has_tags { tags.extend(@tags[first..@size]) }
}

type Shift = Int where 24 <= it < 64

simd fn sift_runs(
  edit words: [u64],
  edit tags: [u16],
  known: Size,
  edit ends: [Size],
  edit slots: [u32],
  shift: Shift,
) {
  require known <= words.size < vacant
  proved require are_runs(known, ends, words.size)
  claim (ends.last() else known) <= words.size
    and is_sifted(old words, known, old ends, words[..(ends.last() else known)], ends)

  for i in 0..known {
    var slot = home_slot(words[i], shift)
    while slots[slot] != vacant { slot = (slot + 1) & (slots.size - 1) }
    slots[slot] = u32(i)
  }

  if tags.size == words.size {
    keep_firsts(edit words, known, edit ends, edit slots, shift, (from, to, first) => {
      tag = tags[from]
      tags[to] = tag
      tags[first] = min(tags[first], tag)
    })
  } else {
    keep_firsts(edit words, known, edit ends, edit slots, shift, (_, _, _) => {})
  }
}

// Whether a word is new can't be predicted. So each is moved down as if it were, and the only
// branch is for a collision. `moved` is told where from, where to, and where the first like it is.
inline fn keep_firsts(
  edit words: [u64],
  known: Size,
  edit ends: [Size],
  edit slots: [u32],
  shift: Shift,
  moved: fn(Int, Int, Int),
) {
  proved require are_runs(known, ends, words.size)
  claim (ends.last() else known) <= words.size
    and is_sifted(old words, known, old ends, words[..(ends.last() else known)], ends)

  var start = known, count = known
  for run, edit end in ends {
    invariant start == run_start(known, old ends, run) and count == run_start(known, ends, run)
    invariant known <= count <= start <= words.size
    invariant has_sifted(old words, start, words, known, count)
    invariant every r in 0..run {
      stays_in_run(old words, known, old ends, words[..count], ends, r)
    }

    spec first_kept = count
    spec earlier = words
    for i in start..end {
      invariant words[..first_kept] == earlier[..first_kept]
      invariant has_sifted(old words, i, words, known, count)
      invariant every j in first_kept..count {
        any k in start..i { (old words)[k] == words[j] }
      }

      word = words[i]
      words[count] = word
      var slot = home_slot(word, shift), first = min(Int(slots[slot]), count)
      while words[first] != word {
        slot = (slot + 1) & (slots.size - 1)
        first = min(Int(slots[slot]), count)
      }

      slots[slot] = u32(first)
      moved(i, count, first)
      count += Int(first == count)
    }

    start = replace(edit end, count)
  }
}

inline fn home_slot(word: u64, shift: Shift) -> Int {
  Int((word *% 0x9e37_79b9_7f4a_7c15) >> shift)
}

// Copies at least `count` items.
inline fn copy_rows<T: Plain>(from: [T], edit to: [T], count: Size, change: fn(T) -> T) {
  claim count <= from.size
    and count <= to.size
    and every i in 0..count { identical(to[i], change(from[i])) }

  var at: Size = 0
  loop {
    invariant at <= from.size
      and at <= to.size
      and every i in 0..at { identical(to[i], change(from[i])) }

    source = from[at..at + row]
    edit target = to[at..at + row]
    for k in 0..row { target[k] = change(source[k]) }
    at += row
    if at >= count { return }
  }
}

inline fn Sieve.retain(edit self, first: Size, keep: fn(u64) -> Bool) {
  claim first <= old @size
    and @held() == (old self).held()[..first] + (old self).held()[first..].filter(keep)

  edit words = @words[first..@size]
  spec offered = words
  var count = 0
  for i in 0..words.size {
    invariant 0 <= count <= i
      and words[i..] == offered[i..]
      and words[..count] == offered[..i].filter(keep)

    word = words[i]
    words[count] = word
    if @has_tags { @tags[first + count] = @tags[first + i] }
    count += Int(keep(word))
  }

  @size = first + count
}

inline fn Sieve.make_room(edit self, more: Size) {
  if @size + more + row > @words.size { @grow(more) }
}

fn Sieve.grow(edit self, more: Size) {
  @words.grow_to(@size + more + 8 * row, 0)
  if @has_tags { @tags.grow_to(@words.size, 0) }
}

// The rest of this file states what the claims above mean.

// No word is lost, the known ones stay put, and each of the others is in a run that it came in.
pub spec fn is_sifted(
  before: [u64],
  known: Int,
  old_ends: [Size],
  after: [u64],
  ends: [Size],
) -> Bool {
  0 <= known <= min(before.size, after.size)
    and after[..known] == before[..known]
    and (every word in before { after.has(word) })
    and ends.size == old_ends.size
    and after.size == run_start(known, ends, ends.size)
    and every run in 0..ends.size { stays_in_run(before, known, old_ends, after, ends, run) }
}

spec fn stays_in_run(
  before: [u64],
  known: Int,
  old_ends: [Size],
  after: [u64],
  ends: [Size],
  run: Int,
) -> Bool {
  0 <= run < min(ends.size, old_ends.size)
    and 0 <= run_start(known, ends, run) <= ends[run] <= after.size
    and every i in run_start(known, ends, run)..ends[run] {
      any k in run_start(known, old_ends, run)..old_ends[run] { before.get(k) == after[i] }
    }
}

spec fn run_start(known: Int, ends: [Size], run: Int) -> Int { ends.get(run - 1) else known }

spec fn are_runs(known: Int, ends: [Size], size: Int) -> Bool {
  0 <= known <= size
    and size == run_start(known, ends, ends.size)
    and every run in 0..ends.size { run_start(known, ends, run) <= ends[run] <= size }
}

// The target of the inlet's move can hold what's on it now, and the train had a route.
pub spec fn arrives_fairly(atlas: Atlas, outline: Arrangement, inlet: Inlet, word: u64) -> Bool {
  opaque
  track = inlet.move.target
  gauge = atlas.gauges.get(track) else return false
  string = (word >> (4 * outline.start(track))) | ~packed.low_nibbles(outline.size(track))
  arrived = Arrangement { ..outline, vehicles: word }
  (not inlet.may_not_fit or gauge.takes(string, if outline.size(track) <= 4 { 2 } else { 8 }))
    and (not inlet.may_be_blocked
      or (atlas.rules.has_route(arrived, inlet.move.undone()) returns _
        and atlas.rules.has_route(arrived, inlet.move.undone())))
}
