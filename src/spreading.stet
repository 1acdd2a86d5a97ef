// Makes a layer from the two before it. This is the search's inner loop.
//
// Every move can be undone, so a move from one layer lands in that layer or a neighboring one. And
// two arrangements can only be equal if their shapes are. So there's no table of all that's been
// seen. Each shape's repeats are dropped by themselves, in a table that fits in the cache.
part of layer

// A block has at least this much work, so that it's worth a thread, and at most the larger amount,
// unless it's a single shape.
const min_block_work = 4096
const max_block_work = 1 << 20
const blocks_wanted = 16

// `work` is the most arrangements that could arrive in the shape.
type Target { shape: ShapeId, work: Int }

// Returns the layer after this one, or none if that has more than `room` arrangements.
pub fn Layer.next(edit self, edit atlas: Atlas, edit previous: Layer, room: Int) -> Layer? {
  targets = @targets(atlas)
  for target in targets { atlas.chart(target.shape) }
  if @next_mark(atlas, targets) is some(kind) {
    @split(kind)
    previous.split(kind)
  }

  jobs = share_out(targets)
  var blocks = List<Block>(), left = room
  while blocks.size < jobs.size and left >= 0 {
    for block in take parallel.map(
      wave(jobs[blocks.size..], left),
      job => @next_block(atlas, previous, job),
    ) {
      left -= block.size()
      blocks.push(block)
    }
  }

  if left < 0 { return none }
  Layer { ..Layer.of_blocks(atlas, blocks, @has_tags), marks: @marks }
}

// The next layer can't be larger than this.
pub fn Layer.most_neighbors(self, atlas: Atlas) -> Int { work_of(@targets(atlas)) }

// Lists the shapes that are a move away.
fn Layer.targets(self, atlas: Atlas) -> List<Target> {
  claim every shape: ShapeId {
    if @is_near(atlas, shape) {
      any target in result { target.shape == shape }
    }
  }

  var work = List.filled(atlas.shapes.size, 0), shapes = List<ShapeId>()
  for b, block in @blocks {
    invariant every id in 0..work.size { work[id] == 0 or shapes.has(ShapeId(id)) }
    invariant every i in 0..b {
      every group in @blocks[i].groups { lists_neighbors(shapes, atlas, group) }
    }

    for g, group in block.groups {
      invariant every id in 0..work.size { work[id] == 0 or shapes.has(ShapeId(id)) }
      invariant every i in 0..b {
        every other in @blocks[i].groups { lists_neighbors(shapes, atlas, other) }
      }

      invariant every i in 0..g { lists_neighbors(shapes, atlas, block.groups[i]) }

      for n, inlet in atlas.shapes[group.shape].inlets {
        invariant every id in 0..work.size { work[id] == 0 or shapes.has(ShapeId(id)) }
        invariant every i in 0..b {
          every other in @blocks[i].groups { lists_neighbors(shapes, atlas, other) }
        }

        invariant every i in 0..g { lists_neighbors(shapes, atlas, block.groups[i]) }
        invariant every i in 0..n { shapes.has(atlas.shapes[group.shape].inlets[i].from) }

        if work[inlet.from] == 0 { shapes.push(inlet.from) }
        work[inlet.from] += group.size()
      }
    }
  }

  shapes.map(shape => Target { shape, work: work[shape] })
}

// Divides the targets into jobs, each of which makes a block.
fn share_out(targets: [Target]) -> List<[Target]> {
  claim result.flat_map(job => job) == targets

  share = (work_of(targets) / blocks_wanted).clamp(min_block_work, max_block_work)
  var jobs = List<[Target]>(), first = 0, work = 0
  for i, target in targets {
    invariant 0 <= first <= i and (i < targets.size or first == i)
    invariant jobs.flat_map(job => job) == targets[..first]

    work += target.work
    if work >= share or i + 1 == targets.size {
      jobs.push(targets[first..=i])
      (first, work) = (i + 1, 0)
    }
  }

  jobs
}

// Returns as many of the jobs as can be run at once without going far past the room that's left.
fn wave(jobs: [[Target]], room: Int) -> [[Target]] {
  var work = 0
  for i, job in jobs {
    if work > room and i >= blocks_wanted { return jobs[..i] }
    work += work_of(job)
  }

  jobs
}

fn work_of(targets: [Target]) -> Int { targets.sum(target => target.work) }

simd fn Layer.next_block(self, atlas: Atlas, previous: Layer, targets: [Target]) -> Block {
  var made = Block {}, sieve = Sieve.new(@has_tags), line_ends: [Size; 32] = [0; 32]
  made.words.reserve(work_of(targets) + row)
  if @has_tags { made.tags.reserve(work_of(targets) + row) }
  for target in targets {
    shape = atlas.shapes[target.shape]
    for bin in 0..@bin_count() {
      sieve.clear()
      previous.with_bin(target.shape, bin, (words, start, end) => sieve.add(words, start, end))
      @with_bin(target.shape, bin, (words, start, end) => sieve.add(words, start, end))
      known = sieve.size
      for inlet in shape.inlets {
        first = sieve.size
        @arrivals(atlas, inlet, @bin_before(inlet, bin), (block, start, end) => {
          sieve.add_moved(inlet, block.words, block.tags, start, end)
        })

        if (inlet.may_not_fit | inlet.may_be_blocked) & (sieve.size > first) {
          sieve.drop_unfair(first, atlas, shape.outline, inlet)
        }

        line_ends[inlet.line] = sieve.size
      }

      edit ends = line_ends[..shape.lines.size]
      if sieve.size > known { sieve.sift(known, edit ends) }
      for end in ends { made.bounds.push(made.words.size + end - known) }
      sieve.pour(known, edit made.words, edit made.tags)
    }

    made.close_group(target.shape, @bin_count(), shape.lines.size)
  }

  made.close()
  made
}

// Visits the ranges of a bin that are worth moving through an inlet. Those that were reached along
// the inlet's own line are left out, since all the rest of that line was reached with them.
inline fn Layer.arrivals(self, atlas: Atlas, inlet: Inlet, bin: Int, visit: fn(Block, Size, Size)) {
  @with_group(inlet.from, (block, group) => {
    bounds = block.bin_bounds(group, bin)
    if @is_first or atlas.has_barred_routes {
      visit(block, bounds[0], bounds[group.runs])
    } else {
      visit(block, bounds[0], bounds[inlet.from_line])
      visit(block, bounds[inlet.from_line + 1], bounds[group.runs])
    }
  })
}

// The rest of this file states what the claims above mean.

// The shape is a move from one that the layer has.
spec fn Layer.is_near(self, atlas: Atlas, shape: ShapeId) -> Bool {
  any block in @blocks {
    any group in block.groups {
      atlas.shapes.get(group.shape) is some(own) and any inlet in own.inlets { inlet.from == shape }
    }
  }
}

// The word is in this bin of the shape that the inlet comes from, and isn't in the run that's
// spared from going back along the inlet's line.
spec fn Layer.sends(self, atlas: Atlas, inlet: Inlet, bin: Int, word: u64) -> Bool {
  opaque
  (block, group) = @group_of(inlet.from) else return false
  first = group.first_run + bin * group.runs
  any at in 0..block.words.size {
    block.words[at] == word
      and block.is_between(at, first, first + group.runs)
      and (@is_first
        or atlas.has_barred_routes
        or not block.is_between(at, first + inlet.from_line, first + inlet.from_line + 1))
  }
}

spec fn Block.is_between(self, at: Int, first_run: Int, end_run: Int) -> Bool {
  0 <= first_run <= end_run < @bounds.size and @bounds[first_run] <= at < @bounds[end_run]
}
