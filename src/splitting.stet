// Splits a large layer's groups into bins, so that the work on one bin fits in the cache.
//
// A bin has the arrangements in which one or two marked wagons stand in the same places. A move
// takes a whole bin to another, so bins can be worked by themselves, just as shapes are. A bin's
// number has a nibble for each marked wagon, which is its position.
part of layer

const max_marks = 2
const sample_size = 500

// A marked wagon divides a group among about this many bins.
const bins_per_mark = 12

fn Layer.bin_count(self) -> Int { 1 << (4 * @marks.size) }

fn Layer.bin_of(self, word: u64) -> Int {
  var bin = 0
  for kind in @marks { bin = 16 * bin + packed.position_of(word, kind) }
  bin
}

// Returns the bin that an inlet's move takes to this one.
inline fn Layer.bin_before(self, inlet: Inlet, bin: Int) -> Int {
  var before = 0
  for i in 0..@marks.size {
    before += packed.nibble(inlet.old_positions, (bin >> (4 * i)) & 15) << (4 * i)
  }

  before
}

// Returns a wagon to mark, if the work on a typical bin has grown too large. It's the one that's
// most evenly scattered, out of those that are the only one of their kind.
fn Layer.next_mark(self, atlas: Atlas, targets: [Target]) -> KindId? {
  too_much = atlas.dials.bin_work * bins_per_mark.pow(@marks.size)
  heavy_work = targets.sum(target => if target.work > too_much { target.work } else { 0 })
  if @marks.size == max_marks or 2 * heavy_work <= work_of(targets) { return none }

  largest = try @blocks.max_by(block => block.size())
  words = largest.words[..largest.size()]
  var candidates = List<(Int, KindId)>()
  for id, kind in atlas.plan.kinds {
    if id == yard.engine or kind.count != 1 or @marks.has(KindId(id)) { continue }
    var counts = [0; 256]
    for i in 0..words.size by words.size.ceil_div(sample_size) {
      counts[16 * @bin_of(words[i]) + packed.position_of(words[i], id)] += 1
    }

    candidates.push((counts.sum(count => count * count), id))
  }

  (try candidates.min()).1
}

fn Layer.split(edit self, kind: KindId) {
  bin_count = @bin_count()
  @blocks.parallel_each((_, edit block) => block.split(bin_count, kind))
  @marks.push(kind)
}

// Sorts each bin by where a wagon is. Words stay in their runs, and in their order within them.
simd fn Block.split(edit self, bin_count: Int, kind: KindId) {
  old_bounds = replace(edit @bounds, [0])
  for edit group in @groups {
    (first_run, runs) = (replace(edit group.first_run, @bounds.size - 1), group.runs)
    for bin in 0..bin_count {
      bounds = old_bounds[first_run + bin * runs..][..=runs]
      (start, end) = (bounds[0], bounds[runs])
      words = copy @words[start..end]
      tags = copy @tags_in(start, end)

      // This counts each new run, and then says where its next word goes.
      var next: List<Size> = List.filled(16 * runs, 0)
      for run in 0..runs {
        for word in @words[bounds[run]..bounds[run + 1]] {
          next[packed.position_of(word, kind) * runs + run] += 1
        }
      }

      var total = start
      for edit place in next {
        total += replace(edit place, total)
        @bounds.push(total)
      }

      for run in 0..runs {
        for i in bounds[run] - start..bounds[run + 1] - start {
          edit place = next[packed.position_of(words[i], kind) * runs + run]
          @words[place] = words[i]
          if not tags.is_empty() { @tags[place] = tags[i] }
          place += 1
        }
      }
    }
  }
}
