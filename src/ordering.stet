// Finds where arrangements would stand in a Sweep's frontier, without putting them all in order.
//
// A Sweep orders a frontier by the batch that each arrangement's first parent is in, then by shard,
// then by that parent's position, and then by the move. A batch and a shard together are a cell.
//
// Here each arrangement has a 16-bit tag, which is its rough position, shifted down. A later one
// never has a lower tag, and the batch that a tag gives is exact. A new layer inherits the lowest
// tag of its parents, and gets its own just before it's expanded. So tags settle nearly all of the
// order. A tie is only broken where it matters, by going back through the parents.
part of shape_sweep

type Shift = Int where 0 <= it <= 17

// Each batch needs a tag of its own. There are enough for a layer of 8 billion.
fn check_tags(dials: Dials, size: Size) {
  if size > 1 << (dials.tag_bits + dials.batch_bits) { fail Outgrown {} }
}

// Returns how far positions are shifted down in the tags of a layer of this size.
fn tag_shift(dials: Dials, size: Size) -> Shift {
  max(0, u64(max(size - 1, 0)).bit_width() - dials.tag_bits)
}

// What the tags that were inherited from a layer mean. A tag is shifted up by `shift` to give a
// position, and down by `batch_shift` to give a batch.
type Parents { count: Size, shift: Shift, batch_bits: Shift, batch_shift: Shift }

fn ShapeSweep.parents_of(self, atlas: Atlas, depth: Size) -> Parents {
  count = @layers[depth - 1].size
  (shift, batch_bits) = (tag_shift(atlas.dials, count), atlas.dials.batch_bits)
  Parents { count, shift, batch_bits, batch_shift: batch_bits - shift }
}

inline fn Parents.cell(self, child: Member) -> Int {
  (Int(child.tag) >> @batch_shift) * shard_count + shard_of(child.arrangement)
}

// Children are in the order of this key, as far as it tells them apart.
inline fn Parents.key(self, child: Member) -> Int { (@cell(child) << 16) + child.tag }

// Returns the arrangement at a position in the frontier, which has inherited tags.
fn ShapeSweep.select(edit self, atlas: Atlas, position: Size) -> Arrangement {
  parents = @parents_of(atlas, @depth())
  @count_cells(atlas, parents)
  cell = @cell_at(position)
  var members =
    parallel.map(@frontier().blocks, block => in_cell(atlas, parents, block, cell)).flatten()
  members.sort_by_int(child => child.tag)
  @nth(atlas, @depth(), members, position - @cell_starts[cell])
}

simd fn in_cell(atlas: Atlas, parents: Parents, block: Block, cell: Int) -> List<Member> {
  tags_per_batch = 1 << parents.batch_shift
  first_tag = cell / shard_count * tags_per_batch
  last_tag = min(first_tag + tags_per_batch - 1, u16.max_value())
  block.tagged(atlas, u16(first_tag), u16(last_tag), child => parents.cell(child) == cell)
}

// Returns the first of some arrangements at a depth, which have inherited tags.
fn ShapeSweep.first_of(self, atlas: Atlas, depth: Size, members: [Member]) -> Arrangement? {
  parents = @parents_of(atlas, depth)
  lowest = try members.map(child => parents.key(child)).min()
  @nth(atlas, depth, members.filter(child => parents.key(child) == lowest), 0)
}

// Returns the one that's truly at an index, of members that have been sorted by their keys.
fn ShapeSweep.nth(self, atlas: Atlas, depth: Size, members: [Member], index: Size) -> Arrangement {
  parents = @parents_of(atlas, depth)
  (start, end) = tie_around(members, index, child => parents.key(child))
  @break_tie(atlas, depth, members[start..end])[index - start]
}

// Returns the range of the sorted items whose key is that of the one at an index.
fn tie_around<T>(items: [T], index: Size, key: fn(T) -> Int) -> (Int, Int) {
  own = key(items[index])
  (items.partition_point(item => key(item) < own), items.partition_point(item => key(item) <= own))
}

// Puts members that have the same tag in order, by doing what a Sweep does to just their parents.
fn ShapeSweep.break_tie(self, atlas: Atlas, depth: Size, tied: [Member]) -> List<Arrangement> {
  var waiting = Set.of(tied.map(member => member.arrangement))
  if waiting.size == 1 { return waiting.keys() }
  if depth == 0 {
    alike = @origins.chunk_up_to(tied[0].tag, 1 << tag_shift(atlas.dials, @origins.size))
    return alike.filter(origin => waiting.has(origin))
  }

  var earliest = Set<Member>(), children = List<Member>()
  for child in waiting { earliest.extend(@earliest_parents(atlas, depth, child)) }
  by_tag = earliest.keys().sorted_by(parent => parent.tag)
  for alike in by_tag.chunks_by(parent => parent.tag) {
    for parent in @break_tie(atlas, depth - 1, alike) {
      atlas.rules.each_move(parent, move => {
        arrangement = parent.after(move)
        if waiting.swap_remove(arrangement) {
          children.push(Member { arrangement, tag: alike[0].tag })
        }
      })
    }
  }

  parents = @parents_of(atlas, depth)
  children.sorted_by(child => parents.cell(child)).map(child => child.arrangement)
}

// Returns the parents that have the lowest tag.
fn ShapeSweep.earliest_parents(
  self,
  atlas: Atlas,
  depth: Size,
  child: Arrangement,
) -> List<Member> {
  var found = List<Member>()
  atlas.rules.each_move(child, move => {
    if @layers[depth - 1].find(atlas, child.after(move)) is some(parent) { found.push(parent) }
  })

  lowest = found.map(parent => parent.tag).min()
  found.filter(parent => parent.tag == lowest)
}

// Works out where each of the frontier's cells begins, unless that's been done.
fn ShapeSweep.count_cells(edit self, atlas: Atlas, parents: Parents) {
  if not @cell_starts.is_empty() { return }

  blocks = @frontier().blocks
  counts = parallel.fold(
    blocks.size,
    min(blocks.size, 16),
    List.filled(parents.count.ceil_div(1 << parents.batch_bits) * shard_count, 0),
    (edit part, i) => count_block(atlas, parents, blocks[i], edit part),
    (edit total, take part) => {
      for cell, count in part { total[cell] += count }
    },
  )

  @cell_starts.push(0)
  for cell, count in counts { @cell_starts.push(@cell_starts[cell] + count) }
}

simd fn count_block(atlas: Atlas, parents: Parents, block: Block, edit counts: [Int]) {
  var cells = [u32(0); stretch]
  for group in block.groups {
    for start in group.start..group.end by stretch {
      count = find_cells(atlas, parents, block, group, start, edit cells)
      for cell in cells[..count] { counts[cell] += 1 }
    }
  }
}

// Cells are worked out for this many words at a time, in a loop of their own that's vectorized.
const stretch = 128

// Finds the cells of a group's words from `start` on, and returns how many it has done.
inline fn find_cells(
  atlas: Atlas,
  parents: Parents,
  block: Block,
  group: layer.Group,
  start: Size,
  edit cells: [u32; stretch],
) -> Size {
  count = min(stretch, group.end - start)
  (words, tags) = (block.words[start..start + count], block.tags[start..start + count])
  sizes = atlas.shapes[group.shape].outline.sizes
  for i in 0..stretch by 8 { block.words.prefetch(start + 2 * stretch + i) }
  for i in 0..count {
    cells[i] = u32(parents.cell(Member {
      arrangement: Arrangement { vehicles: words[i], sizes },
      tag: tags[i],
    }))
  }

  count
}

fn ShapeSweep.cell_at(self, position: Size) -> Int {
  @cell_starts.partition_point(start => start <= position) - 1
}

// A cell's members are taken to be spread as evenly as their parents are over a batch, so `slope`
// is its size over the batch's, in 65,536ths. That won't do for a cell in which a batch of the
// frontier begins. `border` is then its number among such cells.
type Cell { start: Size, slope: Size, border: u32? = none }

// Where a member of a border cell is kept, and its old and new tags.
type Borderer { block: u32, inherited: u16, tag: u16, at: Size }

// Replaces the frontier's inherited tags with its own.
fn ShapeSweep.retag_frontier(edit self, atlas: Atlas) {
  if @has_own_tags { return }

  check_tags(atlas.dials, @frontier().size)
  parents = @parents_of(atlas, @depth())
  @count_cells(atlas, parents)
  batch_size = 1 << parents.batch_bits
  var cells = List<Cell>(), borders = List<Int>()
  for id, start in @cell_starts[..@cell_starts.size - 1] {
    size = @cell_starts[id + 1] - start
    parent_count = min(batch_size, parents.count - id / shard_count * batch_size)
    cells.push(Cell { start, slope: (size << 16) / parent_count })
    if start % batch_size + size > batch_size {
      cells[id].border = u32(borders.size)
      borders.push(start)
    }
  }

  shift = tag_shift(atlas.dials, @frontier().size)
  edit blocks = @frontier().blocks
  var set_aside = List.filled(blocks.size, List.filled(borders.size, List<Borderer>()))
  parallel.each_index(blocks.size, i => {
    retag_block(atlas, parents, cells, shift, u32(i), edit blocks[i], edit set_aside[i])
  })

  corrections = parallel.filled_by(borders.size, border => {
    @misplaced(atlas, borders[border], set_aside.flat_map(lists => lists[border]))
  })

  for one in corrections.flatten() { @frontier().blocks[one.block].tags[one.at] = one.tag }
  @has_own_tags = true
}

simd fn retag_block(
  atlas: Atlas,
  parents: Parents,
  cells: [Cell],
  shift: Shift,
  number: u32,
  edit block: Block,
  edit set_aside: [List<Borderer>],
) {
  in_batch = (1 << parents.batch_bits) - 1
  old_shift = parents.shift
  var ids = [u32(0); stretch]
  for group in block.groups {
    for start in group.start..group.end by stretch {
      count = find_cells(atlas, parents, block, group, start, edit ids)
      for i, edit tag in block.tags[start..start + count] {
        (cell, inherited) = (cells[ids[i]], tag)
        tag = u16(
          (cell.start + ((((Int(inherited) << old_shift) & in_batch) * cell.slope) >> 16)) >> shift
        )
        if cell.border is some(border) {
          set_aside[border].push(Borderer { block: number, at: start + i, inherited, tag })
        }
      }
    }
  }
}

// Returns the members of a border cell whose new tags are in the wrong batch, each with the nearest
// tag in the right one. The cell begins at `start`.
fn ShapeSweep.misplaced(
  self,
  atlas: Atlas,
  start: Int,
  take borderers: List<Borderer>,
) -> List<Borderer> {
  batch_size = 1 << atlas.dials.batch_bits
  borderers.sort_by_int(one => one.inherited)
  for index in batch_size - start % batch_size..borderers.size by batch_size {
    (first, end) = tie_around(borderers, index, one => one.inherited)
    tied = borderers[first..end].map(one => @frontier().blocks[one.block].member_at(atlas, one.at))
    exact = @break_tie(atlas, @depth(), tied)
    borderers[first..end].sort_by_int(one => {
      exact.find(@frontier().blocks[one.block].member_at(atlas, one.at).arrangement)
        else panic("every arrangement has a parent")
    })
  }

  shift = tag_shift(atlas.dials, @frontier().size)
  var wrong = List<Borderer>()
  for i, one in borderers {
    batch_start = (start + i) & -batch_size
    tag = Int(one.tag).clamp(batch_start >> shift, (batch_start + batch_size - 1) >> shift)
    if tag != one.tag { wrong.push(Borderer { ..one, tag: u16(tag) }) }
  }

  wrong
}
