// Makes a layer from the two before it. This is how a search by shapes goes one move further.
//
// Every move can be undone, so a move from one layer lands in that layer or a neighboring one. And
// two arrangements can only be equal if their shapes are. So there's no table of all that's been
// seen. Each shape's repeats are dropped by themselves, in a table that fits in the cache.
part of layer

// A block has at most this much work, unless it's a single shape.
const max_block_work = 1 << 20
const blocks_wanted = 16

// `work` is the most arrangements that could arrive in the shape.
type Target { shape: ShapeId, work: Int }

// Returns the layer after this one, or none if that has more than `room` arrangements.
pub fn Layer.next(edit self, edit atlas: Atlas, edit previous: Layer, room: Int) -> Layer? {
  targets = @targets(atlas)
  for target in targets { atlas.chart(target.shape) }
  if @next_pivot(atlas, targets) is some(kind) {
    @split(kind)
    previous.split(kind)
  }

  blocks = try @next_blocks(atlas, previous, share_out(atlas, targets), room)
  Layer { ..Layer.of_blocks(atlas, blocks, @has_tags), pivots: @pivots }
}

// Returns a block for each job, or none if they have more than `room` arrangements in all.
fn Layer.next_blocks(
  self,
  atlas: Atlas,
  previous: Layer,
  jobs: [[Target]],
  room: Int,
) -> List<Block>? {
  // Whatever arrives in one of these shapes is kept, unless it's been reached before.
  claim if result is some(made) {
    made.size == jobs.size
      and every i, job in jobs { @is_spread_into(made[i], atlas, previous, job) }
  }

  var blocks = List<Block>(), left = room
  while blocks.size < jobs.size and left >= 0 {
    invariant blocks.size <= jobs.size
      and every i, block in blocks { @is_spread_into(block, atlas, previous, jobs[i]) }

    more = parallel.map(wave(jobs[blocks.size..], left), job => @next_block(atlas, previous, job))
    left -= more.sum(block => Int(block.size()))
    blocks.append(more)
  }

  if left < 0 { none } else { blocks }
}

// The next layer can't be larger than this.
pub fn Layer.most_neighbors(self, atlas: Atlas) -> Int { work_of(@targets(atlas)) }

// Lists the shapes that are a move away.
fn Layer.targets(self, atlas: Atlas) -> List<Target> {
  claim every shape: ShapeId {
    if @is_near(atlas, shape) {
      any target in result { target.shape == shape }
    }
  }

  var work = List.filled(atlas.shapes.size, 0), shapes = List<ShapeId>()
  for b, block in @blocks {
    for g, group in block.groups {
      invariant every i in 0..b {
        every other in @blocks[i].groups { lists_neighbors(shapes, atlas, other) }
      }

      for n, inlet in atlas.shapes[group.shape].inlets {
        invariant every id in 0..work.size { work[id] == 0 or shapes.has(ShapeId(id)) }

        // The neighbors of the block's earlier groups are listed, and this one's so far.
        invariant every i in 0..g { lists_neighbors(shapes, atlas, block.groups[i]) }
        invariant every i in 0..n { shapes.has(atlas.shapes[group.shape].inlets[i].from) }

        if work[inlet.from] == 0 { shapes.push(inlet.from) }
        work[inlet.from] += group.size()
      }
    }
  }

  shapes.map(shape => Target { shape, work: work[shape] })
}

// Divides the targets into jobs, each of which makes a block.
fn share_out(atlas: Atlas, targets: [Target]) -> List<[Target]> {
  claim result.flat_map(job => job) == targets

  share = (work_of(targets) / blocks_wanted).clamp(atlas.dials.block_work, max_block_work)
  var jobs = List<[Target]>(), first = 0, work = 0
  for i, target in targets {
    invariant 0 <= first <= i and (i < targets.size or first == i)
    invariant jobs.flat_map(job => job) == targets[..first]

    work += target.work
    if work >= share or i + 1 == targets.size {
      jobs.push(targets[first..=i])
      (first, work) = (i + 1, 0)
    }
  }

  jobs
}

// Returns as many of the jobs as can be run at once without going far past the room that's left.
fn wave(jobs: [[Target]], room: Int) -> [[Target]] {
  var work = 0
  for i, job in jobs {
    if work > room and i >= blocks_wanted { return jobs[..i] }
    work += work_of(job)
  }

  jobs
}

fn work_of(targets: [Target]) -> Int { targets.sum(target => target.work) }

simd fn Layer.next_block(self, atlas: Atlas, previous: Layer, targets: [Target]) -> Block {
  claim @is_spread_into(result, atlas, previous, targets)

  var made = Block {}, sieve = Sieve.new(@has_tags), line_ends: [Size; 32] = [0; 32]
  made.words.reserve(work_of(targets) + row)
  if @has_tags { made.tags.reserve(work_of(targets) + row) }
  for done, target in targets {
    invariant @is_spread_into(made, atlas, previous, targets[..done])

    @add_group(atlas, previous, target.shape, edit sieve, edit line_ends, edit made)
  }

  made.close()
  made
}

// Adds a shape's group, a bin at a time.
inline fn Layer.add_group(
  self,
  atlas: Atlas,
  previous: Layer,
  shape: ShapeId,
  edit sieve: Sieve,
  edit line_ends: [Size; 32],
  edit made: Block,
) {
  proved require made.bounds.last() == made.words.size
  claim made.bounds.last() == made.words.size
  claim (old made).words.is_prefix_of(made.words) and (old made).groups.is_prefix_of(made.groups)
  claim every word: u64 {
    if @is_new(atlas, previous, shape, word) { made.has(shape, word) }
  }

  runs = atlas.shapes[shape].lines.size
  for bin in 0..@bin_count() {
    invariant made.bounds.size == (old made).bounds.size + bin * runs
    invariant every b in 0..bin {
      every word: u64 {
        if @is_new_in_bin(atlas, previous, shape, b, word) {
          is_between(made.words, word, (old made).words.size, made.words.size)
        }
      }
    }

    @add_bin(atlas, previous, shape, bin, edit sieve, edit line_ends[..runs], edit made)
  }

  made.close_group(shape, @bin_count(), runs)
}

// Adds one bin, which has a run for each of the shape's lines.
inline fn Layer.add_bin(
  self,
  atlas: Atlas,
  previous: Layer,
  shape: ShapeId,
  bin: Int,
  edit sieve: Sieve,
  edit ends: [Size],
  edit made: Block,
) {
  proved require made.bounds.last() == made.words.size
  claim made.bounds.last() == made.words.size and made.groups == (old made).groups
  claim (old made).words.is_prefix_of(made.words) and (old made).bounds.is_prefix_of(made.bounds)
  claim made.bounds.size == (old made).bounds.size + ends.size
  claim every word: u64 {
    if @is_new_in_bin(atlas, previous, shape, bin, word) {
      is_between(made.words, word, (old made).words.size, made.words.size)
    }
  }

  sieve.clear()
  previous.add_known(shape, bin, edit sieve)
  @add_known(shape, bin, edit sieve)
  known = sieve.size
  spec known_words = sieve.held()
  (outline, inlets) = (atlas.shapes[shape].outline, atlas.shapes[shape].inlets[..])
  for done, inlet in inlets {
    invariant known_words.is_prefix_of(sieve.held())
    invariant every i in 0..done {
      every word: u64 {
        if @delivers(atlas, outline, inlets[i], bin, word) { sieve.held().has(word) }
      }
    }

    @add_arrivals(atlas, outline, inlet, bin, edit sieve)
    ends[inlet.line] = sieve.size
  }

  prove every word: u64 {
    if @is_new_in_bin(atlas, previous, shape, bin, word) {
      sieve.held().has(word) and not known_words.has(word)
    }
  }

  if sieve.size > known { sieve.sift(known, edit ends) } else { ends.fill(known) }

  for i, end in ends {
    invariant (old made).bounds.is_prefix_of(made.bounds)
      and made.bounds.size == (old made).bounds.size + i

    made.bounds.push(made.words.size + end - known)
  }

  sieve.pour(known, edit made.words, edit made.tags)
}

inline fn Layer.add_known(self, shape: ShapeId, bin: Int, edit sieve: Sieve) {
  claim every word in sieve.held() {
    (old sieve).held().has(word) or @has_in_bin(shape, bin, word)
  }

  @with_group(shape, (block, group) => {
    bounds = block.bin_bounds(group, bin)
    sieve.add(block.words, bounds[0], bounds[group.runs])
  })
}

// Adds what an inlet brings to one bin of its shape, which has this outline.
inline fn Layer.add_arrivals(
  self,
  atlas: Atlas,
  outline: Arrangement,
  inlet: Inlet,
  bin: Int,
  edit sieve: Sieve,
) {
  claim (old sieve).held().is_prefix_of(sieve.held())
  claim every word: u64 {
    if @delivers(atlas, outline, inlet, bin, word) { sieve.held().has(word) }
  }

  first = sieve.size
  from_bin = @bin_before(inlet, bin)
  @arrivals(atlas, inlet, from_bin, (block, start, end) => {
    sieve.add_moved(inlet, block.words, block.tags, start, end)
  })

  prove every word: u64 {
    if @sends(atlas, inlet, from_bin, word) {
      is_between(sieve.held(), inlet.swap.apply(word), first, sieve.size)
    }
  }

  if (inlet.may_not_fit | inlet.may_be_blocked) & (sieve.size > first) {
    sieve.drop_unfair(first, atlas, outline, inlet)
  }
}

// Visits the ranges of a bin that are worth moving through an inlet. Those that were reached along
// the inlet's own line are left out, since all the rest of that line was reached with them.
inline fn Layer.arrivals(self, atlas: Atlas, inlet: Inlet, bin: Int, visit: fn(Block, Size, Size)) {
  @with_group(inlet.from, (block, group) => {
    bounds = block.bin_bounds(group, bin)
    if @is_first or atlas.has_barred_routes {
      visit(block, bounds[0], bounds[group.runs])
    } else {
      visit(block, bounds[0], bounds[inlet.from_line])
      visit(block, bounds[inlet.from_line + 1], bounds[group.runs])
    }
  })
}

// The rest of this file states what the claims above mean.

// The shape is a move from one that the layer has.
spec fn Layer.is_near(self, atlas: Atlas, shape: ShapeId) -> Bool {
  any block in @blocks {
    any group in block.groups {
      atlas.shapes.get(group.shape) is some(own) and any inlet in own.inlets { inlet.from == shape }
    }
  }
}

// The word is in this bin of the shape that the inlet comes from, and isn't in the run that's
// spared from going back along the inlet's line.
spec fn Layer.sends(self, atlas: Atlas, inlet: Inlet, bin: Int, word: u64) -> Bool {
  opaque
  (block, group) = @group_of(inlet.from) else return false
  first = group.first_run + bin * group.runs
  any at in 0..block.words.size {
    block.words[at] == word
      and block.is_between(at, first, first + group.runs)
      and (@is_first
        or atlas.has_barred_routes
        or not block.is_between(at, first + inlet.from_line, first + inlet.from_line + 1))
  }
}

spec fn Block.is_between(self, at: Int, first_run: Int, end_run: Int) -> Bool {
  0 <= first_run <= end_run < @bounds.size and @bounds[first_run] <= at < @bounds[end_run]
}

// The block has all that's new in each of the shapes.
spec fn Layer.is_spread_into(
  self,
  block: Block,
  atlas: Atlas,
  previous: Layer,
  targets: [Target],
) -> Bool {
  every target in targets {
    every word: u64 {
      if @is_new(atlas, previous, target.shape, word) { block.has(target.shape, word) }
    }
  }
}

// An inlet of the shape brings this word, which neither this layer nor the previous one has.
spec fn Layer.is_new(self, atlas: Atlas, previous: Layer, shape: ShapeId, word: u64) -> Bool {
  opaque
  any bin in 0..@bin_count() { @is_new_in_bin(atlas, previous, shape, bin, word) }
}

spec fn Layer.is_new_in_bin(
  self,
  atlas: Atlas,
  previous: Layer,
  shape: ShapeId,
  bin: Int,
  word: u64,
) -> Bool {
  opaque
  own = atlas.shapes.get(shape) else return false
  not @has_in_bin(shape, bin, word)
    and not previous.has_in_bin(shape, bin, word)
    and any inlet in own.inlets { @delivers(atlas, own.outline, inlet, bin, word) }
}

spec fn Layer.delivers(
  self,
  atlas: Atlas,
  outline: Arrangement,
  inlet: Inlet,
  bin: Int,
  word: u64,
) -> Bool {
  opaque
  arrives_fairly(atlas, outline, inlet, word)
    and @bin_before(inlet, bin) returns _
    and any parent: u64 {
      @sends(atlas, inlet, @bin_before(inlet, bin), parent) and inlet.swap.apply(parent) == word
    }
}

spec fn Layer.has_in_bin(self, shape: ShapeId, bin: Int, word: u64) -> Bool {
  (block, group) = @group_of(shape) else return false
  first = group.first_run + bin * group.runs
  any at in 0..block.words.size {
    block.words[at] == word and block.is_between(at, first, first + group.runs)
  }
}

spec fn Block.has(self, shape: ShapeId, word: u64) -> Bool {
  any group in @groups {
    group.shape == shape and is_between(@words, word, group.start, group.end)
  }
}
