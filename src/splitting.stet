// Splits a large layer's groups into bins, so that the work on one bin fits in the cache.
//
// One or two wagons are chosen as pivots, and a bin has the arrangements in which those stand in
// the same places. A move takes a whole bin to another, so bins can be worked by themselves, just
// as shapes are. A bin's number has a nibble for each pivot, which is its position.
part of layer

const max_pivots = 2
const sample_size = 500

// A pivot divides a group among about this many bins.
const bins_per_pivot = 12

fn Layer.bin_count(self) -> Int { 1 << (4 * @pivots.size) }

fn Layer.bin_of(self, word: u64) -> Int {
  claim if @pivots.size <= max_pivots and @pivots.all(kind => packed.has_kind(word, kind)) {
    is_in_bin(@pivots, word, result)
  }

  var bin = 0
  for kind in @pivots { bin = 16 * bin + packed.position_of(word, kind) }

  bin
}

// Returns the bin that an inlet's move takes to this one.
inline fn Layer.bin_before(self, inlet: Inlet, bin: Int) -> Int {
  claim if @pivots.size <= max_pivots
      and 0 <= bin < @bin_count()
      and inlet.swap.takes_from(inlet.old_positions) {
    every word: u64 {
      is_in_bin(@pivots, word, result) == is_in_bin(@pivots, inlet.swap.apply(word), bin)
    }
  }

  var before = 0
  for i in 0..@pivots.size {
    invariant if 0 <= bin < 256 and i <= 2 {
      before
        == (if i >= 1 { packed.item(inlet.old_positions, bin % 16) } else { 0 })
          + (if i == 2 { 16 * packed.item(inlet.old_positions, bin / 16) } else { 0 })
    }

    before += packed.nibble(inlet.old_positions, (bin >> (4 * i)) & 15) << (4 * i)
  }

  before
}

// Returns another pivot, if the work on a typical bin has grown too large. It's the wagon that's
// most evenly scattered, out of those that are the only one of their kind.
fn Layer.next_pivot(self, atlas: Atlas, targets: [Target]) -> KindId? {
  too_much = atlas.dials.bin_work * bins_per_pivot.pow(@pivots.size)
  heavy_work = targets.sum(target => if target.work > too_much { target.work } else { 0 })
  if @pivots.size == max_pivots or 2 * heavy_work <= work_of(targets) { return none }

  largest = try @blocks.max_by(block => block.size())
  words = largest.words[..largest.size()]
  var candidates = List<(Int, KindId)>()
  for id, kind in atlas.plan.kinds {
    if id == yard.engine or kind.count != 1 or @pivots.has(KindId(id)) { continue }
    var counts = [0; 256]
    for i in 0..words.size by words.size.ceil_div(sample_size) {
      counts[16 * @bin_of(words[i]) + packed.position_of(words[i], id)] += 1
    }

    candidates.push((counts.sum(count => count * count), id))
  }

  (try candidates.min()).1
}

fn Layer.split(edit self, kind: KindId) {
  bin_count = @bin_count()
  @blocks.parallel_each((_, edit block) => block.split(bin_count, kind))
  @pivots.push(kind)
}

// Sorts each bin by where a wagon is. Words stay in their runs, and in their order within them.
simd fn Block.split(edit self, bin_count: Int, kind: KindId) {
  old_bounds = replace(edit @bounds, [0])
  for id in 0..@groups.size {
    (first_run, runs) = (replace(edit @groups[id].first_run, @bounds.size - 1), @groups[id].runs)
    for bin in 0..bin_count {
      @split_bin(old_bounds[first_run + bin * runs..][..=runs], kind)
    }
  }
}

// `bounds` has where each of the bin's runs begins, and where the last one ends. This pushes the
// ends of the runs of sixteen new bins.
inline fn Block.split_bin(edit self, bounds: [Size], kind: KindId) {
  // Each word ends up in the run that it was in, of the new bin that it belongs to.
  claim every run in 0..bounds.size - 1 {
    every at in bounds[run]..bounds[run + 1] {
      at < (old @words).size
        and @has_placed((old @words)[at], kind, run, bounds.size - 1, bounds[0], (old @bounds).size)
    }
  }

  // The other bins are left alone.
  claim @words.size == (old @words).size and (old @bounds).is_prefix_of(@bounds)
  claim every at in 0..@words.size {
    bounds[0] <= at < bounds[bounds.size - 1] or @words[at] == (old @words)[at]
  }

  runs = bounds.size - 1
  (start, end) = (bounds[0], bounds[runs])
  var new_runs = List<u16>()
  for run in 0..runs {
    invariant new_runs.size == bounds[run] - start
    invariant every r in 0..run { is_labeled(new_runs, @words, bounds, r, bounds[r + 1], kind) }

    for word in @words[bounds[run]..bounds[run + 1]] {
      new_runs.push(u16(packed.position_of(word, kind) * runs + run))
    }
  }

  starts = run_starts(new_runs, 16 * runs)
  deal_out(edit @words[start..end], new_runs, starts)
  if not @tags.is_empty() { deal_out(edit @tags[start..end], new_runs, starts) }
  @bounds.append(starts[1..].map(later => start + later))
  prove every run in 0..runs {
    every at in bounds[run]..bounds[run + 1] {
      @has_placed((old @words)[at], kind, run, runs, start, (old @bounds).size)
    }
  } by {
    new_run = new_runs[at - start]
    prove is_between(@words[start..end], (old @words)[at], starts[new_run], starts[new_run + 1])
  }
}

// Returns where each run would begin, and where the last would end, if items were sorted by run.
fn run_starts(runs: [u16], run_count: Size) -> List<Size> {
  claim result.size == run_count + 1 and are_starts(result, runs)

  var starts: List<Size> = List.filled(run_count + 1, 0)
  for done, run in runs {
    invariant every i in 0..done { runs[i] < run_count }

    starts[run + 1] += 1
  }

  for run in 0..run_count {
    invariant starts.size == run_count + 1 and starts[0] == 0
    invariant every k in 0..run_count {
      starts[k + 1] == (if k < run { starts[k] } else { 0 }) + runs.count(other => other == k)
    }

    starts[run + 1] += starts[run]
  }

  starts
}

// Moves each item into its run. Those in a run stay in their order.
fn deal_out<T: Plain>(edit items: [T], runs: [u16], starts: [Size]) {
  require items.size == runs.size
  proved require are_starts(starts, runs)
  claim every i, run in runs {
    is_between(items, (old items)[i], starts[run], starts[run + 1])
  }

  var next = copy starts
  proof starts_grow(starts, runs)
  for i, item in copy items {
    invariant every k in 0..starts.size - 1 {
      next[k] == starts[k] + runs[..i].count(other => other == k) and next[k] <= starts[k + 1]
    }

    invariant every j in 0..i {
      is_between(items, (old items)[j], starts[runs[j]], next[runs[j]])
    }

    edit place = next[runs[i]]
    prove runs[..i].count(other => other == runs[i]) < runs.count(other => other == runs[i])
    items[place] = item
    place += 1
  }
}

// The rest of this file states what the claims above mean.

// Each pivot stands where the bin's number says.
spec fn is_in_bin(pivots: [KindId], word: u64, bin: Int) -> Bool {
  match pivots {
    [] => bin == 0
    [only] => 0 <= bin < 16 and packed.item(word, bin) == only
    [first, second] => 0 <= bin < 256
      and packed.item(word, bin / 16) == first
      and packed.item(word, bin % 16) == second
    else => false
  }
}

spec fn are_starts(starts: [Size], runs: [u16]) -> Bool {
  starts.get(0) == 0
    and (every run in runs { run + 1 < starts.size })
    and every k in 0..starts.size - 1 { starts[k + 1] == starts[k] + runs.count(run => run == k) }
}

spec fn is_between<T: Exact>(items: [T], item: T, start: Int, end: Int) -> Bool {
  any at in max(start, 0)..min(end, items.size) { identical(items[at], item) }
}

// The new bins have `runs` runs each, which begin at `start` and end at the bounds from `first_end`
// on.
spec fn Block.has_placed(
  self,
  word: u64,
  kind: KindId,
  run: Int,
  runs: Int,
  start: Int,
  first_end: Int,
) -> Bool {
  new_run = packed.first_position(word, kind) * runs + run
  end = @bounds.get(first_end + new_run) else return false
  is_between(
    @words,
    word,
    if new_run == 0 { start } else { @bounds.get(first_end + new_run - 1) else end },
    end,
  )
}
