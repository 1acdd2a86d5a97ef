// A quick search from one start, for the thousands of small trials that a deal makes.
//
// So few arrangements don't repay being grouped by shape or shared among cores. They're kept in one
// list, in the order that they were reached, and the memory is used again for the next trial.
import ./atlas { Atlas, Spot }

// It's larger than any position, so the smaller of a slot and a position is the first to arrive.
const vacant = u32.max_value()
const min_slot_bits = 12
const parents_per_step = 128

// Past this, a scout's table outgrows the cache.
const max_frontier = 10_000

pub type Scout {
  spots: List<Spot> = [],  // only the first `size` count, so that it needn't be cleared
  pub readonly size: Size = 0,
  layer_starts: List<Size> = [],
  slots: List<u32> = [],  // a hash table of positions in `spots`, with open addressing
  slot_bits: Int where 1 <= it <= 40 = min_slot_bits,
}

pub fn Scout.new() -> Scout { Scout {} }

pub fn Scout.begin(edit self, start: Spot) {
  @size = 0
  @layer_starts = [0]
  @spots.grow_to(1, start)
  @spots[0] = start
  @make_table(min_slot_bits)
  @keep_firsts(1)
}

pub fn Scout.depth(self) -> Size { @layer_starts.size - 1 }

pub fn Scout.layer(self, depth: Size) -> [Spot] {
  @spots[@layer_starts[depth]..(@layer_starts.get(depth + 1) else @size)]
}

pub fn Scout.frontier(self) -> [Spot] { @layer(@depth()) }

// Returns whether the frontier is still so sparse that grouping it by shape wouldn't pay.
pub fn Scout.is_quicker(self, atlas: Atlas) -> Bool {
  @frontier().size <= min(atlas.dials.scout_density * atlas.shapes.size / 100, max_frontier)
}

// Goes one move further.
pub fn Scout.advance(edit self, edit atlas: Atlas) {
  for spot in @frontier() { atlas.chart(spot.shape) }

  (parents_start, parents_end) = (@layer_starts[@depth()], @size)
  @layer_starts.push(@size)
  for start in parents_start..parents_end by parents_per_step {
    end = min(start + parents_per_step, parents_end)
    @spots.grow_to(@size + (end - start) * atlas.most_exits, @spots[0])
    total = @size + atlas.onward(@spots[..@size][start..end], edit @spots[@size..])
    if 3 * total > 1 << @slot_bits { @make_table(u64(total).bit_width() + 3) }
    @keep_firsts(total)
  }
}

fn Scout.make_table(edit self, slot_bits: Int) {
  @slot_bits = slot_bits
  @slots.grow_to(1 << slot_bits, vacant)
  @slots[..1 << slot_bits].fill(vacant)
  @keep_firsts(replace(edit @size, 0))
}

// Takes in the spots from `size` to `end`, dropping each that has come before.
simd fn Scout.keep_firsts(edit self, end: Size) {
  require end < vacant
  claim if old @size <= end {
    keeps_all(old @spots, end, @spots, @size) and @spots[..old @size] == (old @spots)[..old @size]
  }

  edit spots = @spots[..end]
  edit slots = @slots[..1 << @slot_bits]
  shift = 64 - @slot_bits
  var count = @size
  for i in @size..end {
    // A spot is only dropped once an equal one has been found among those that are kept.
    invariant if @size <= end { keeps_all(old @spots, i, spots, count) }

    spot = spots[i]
    spots[count] = spot
    var slot = Int(hash(spot) >> shift)
    var first = min(Int(slots[slot]), count)
    while differ(spots[first], spot) {
      slot = (slot + 1) & (slots.size - 1)
      first = min(Int(slots[slot]), count)
    }

    slots[slot] = u32(first)
    count += Int(first == count)
  }

  @size = count
}

inline fn hash(spot: Spot) -> u64 {
  spot.word *% 0x9e37_79b9_7f4a_7c15 +% u64(spot.shape) *% 0xd6e8_feb8_6659_fd93
}

inline fn differ(a: Spot, b: Spot) -> Bool {
  claim result == (a.word != b.word or a.shape != b.shape) by bits

  (a.word ^ b.word) | (a.shape ^ b.shape) != 0
}

// Each of the first `offered` spots is among the first `kept`, though perhaps with another line.
spec fn keeps_all(before: [Spot], offered: Int, after: [Spot], kept: Int) -> Bool {
  0 <= kept <= after.size and offered <= before.size and every i in 0..offered {
    any j in 0..kept {
      after[j].word == before[i].word and after[j].shape == before[i].shape
    }
  }
}
