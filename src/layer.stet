// All of the arrangements that are the same number of moves from a search's origins, grouped by
// shape. The shape gives the sizes, so an arrangement takes only its word of vehicles.
part looking, splitting, spreading, proofs/looking, proofs/splitting

import masks
import parallel
import ./atlas { Atlas, Inlet, ShapeId, Spot }
import ./bloom
import ./packed { Arrangement }
import ./sieve { Sieve, arrives_fairly, row }
import ./yard { KindId }

pub type Layer {
  pub readonly size: Size = 0,
  pub blocks: List<Block> = [],
  pub readonly has_tags: Bool = false,
  pub readonly has_filters: Bool = false,
  is_first: Bool = false,     // then each group is one run, which is sorted
  pivots: List<KindId> = [],  // the wagons whose positions divide a group into bins
  places: List<Place?> = [],  // by shape
}

// The groups that one thread made, end to end. If the layer has tags, there's one for each word.
pub data Block {
  groups: List<Group> = [],
  words: List<u64> = [],
  tags: List<u16> = [],
  bounds: List<Size> = [0],
  filters: List<u64> = [],
}

// The arrangements that have one shape. Each of its bins has `runs` runs, one for each line by
// which arrangements were reached. The group's run i begins at `bounds[first_run + i]` in its
// block.
pub data Group {
  shape: ShapeId,
  start: Size,
  end: Size,
  first_run: Size,
  runs: Size,
  filter_start: Size = 0,
  filter_end: Size = 0,
}

// ordering.stet says what a tag means. It's 0 if the layer has none.
pub data Member { arrangement: Arrangement, tag: u16 }

type Place { block: u32, group: u32 }

pub fn Layer.empty() -> Layer { Layer {} }

// The origins have to be all different. Their tags, if any, are their positions shifted down.
pub fn Layer.of(edit atlas: Atlas, origins: [Arrangement], tag_shift: Int? = none) -> Layer {
  var by_shape = Map<ShapeId, List<(u64, u16)>>(), block = Block {}
  for i, origin in origins {
    tag = if tag_shift is some(shift) { u16(i >> shift) } else { 0 }
    by_shape.get_or_insert(atlas.add(origin), []).push((origin.vehicles, tag))
  }

  block.words.reserve(origins.size + row)
  for shape, edit members in by_shape {
    atlas.chart(shape)
    parallel.sort_by_int(edit members, ((word, _)) => Int(word))
    for (word, tag) in members {
      block.words.push(word)
      if tag_shift is not none { block.tags.push(tag) }
    }

    block.bounds.push(block.words.size)
    block.close_group(shape, 1, 1)
  }

  block.close()
  Layer { ..Layer.of_blocks(atlas, [block], tag_shift is not none), is_first: true }
}

// Sorts one of a scout's layers into groups and runs. It has no tags.
pub fn Layer.of_spots(edit atlas: Atlas, spots: [Spot]) -> Layer {
  var block = Block { words: List.filled(spots.size, 0) }
  var first_runs: List<u32?> = List.filled(atlas.shapes.size, none), sizes = List<Size>()
  runs_of_spots = spots.map(spot => {
    runs = atlas.shapes[spot.shape].lines.size
    first_run = first_runs[spot.shape] else u32(sizes.size)
    if first_run == sizes.size {
      atlas.chart(spot.shape)
      first_runs[spot.shape] = first_run
      block.groups.push(Group { shape: spot.shape, start: 0, end: 0, first_run, runs })
      sizes.grow_by(runs, 0)
    }

    run = first_run + if atlas.has_barred_routes { 0 } else { spot.line }
    sizes[run] += 1
    run
  })

  for run, size in sizes { block.bounds.push(block.bounds[run] + size) }
  for i, run in runs_of_spots {
    sizes[run] -= 1
    block.words[block.bounds[run] + sizes[run]] = spots[i].word
  }

  for edit group in block.groups {
    group.start = block.bounds[group.first_run]
    group.end = block.bounds[group.first_run + group.runs]
  }

  block.close()
  Layer.of_blocks(atlas, [block], false)
}

// Returns the members that pass a test, out of those whose outlines pass another.
pub fn Layer.members(
  self,
  atlas: Atlas,
  outline_test: pure fn(Arrangement) -> Bool,
  test: pure fn(Arrangement) -> Bool,
) -> List<Member> {
  parallel
    .map(@blocks, block => {
      var found = List<Member>()
      for group in block.groups {
        if not outline_test(atlas.shapes[group.shape].outline) { continue }
        block.each_member(atlas, group, member => {
          if test(member.arrangement) { found.push(member) }
        })
      }

      found
    })
    .flatten()
}

// Counts the arrangements whose shapes pass a test.
pub fn Layer.count(self, test: fn(ShapeId) -> Bool) -> Int {
  @blocks.sum(block => block.groups.sum(group => if test(group.shape) { group.size() } else { 0 }))
}

pub fn Group.size(self) -> Int { @end - @start }

fn Layer.of_blocks(atlas: Atlas, take blocks: List<Block>, has_tags: Bool) -> Layer {
  var places: List<Place?> = List.filled(atlas.shapes.size, none)
  for i, block in blocks {
    for j, group in block.groups { places[group.shape] = Place { block: u32(i), group: u32(j) } }
  }

  Layer { size: blocks.sum(block => block.size()), places, blocks, has_tags }
}

// Calls `visit` if the layer has any arrangements of this shape.
pub inline fn Layer.with_group(self, shape: ShapeId, visit: fn(Block, Group)) {
  if shape < @places.size and @places[shape] is some(place) {
    block = @blocks[place.block]
    visit(block, block.groups[place.group])
  }
}

pub inline fn Block.each_member(self, atlas: Atlas, group: Group, visit: fn(Member)) {
  sizes = atlas.shapes[group.shape].outline.sizes
  for at in group.start..group.end {
    visit(Member { arrangement: Arrangement { vehicles: @words[at], sizes }, tag: @tag_at(at) })
  }
}

pub fn Block.member_at(self, atlas: Atlas, at: Size) -> Member {
  @member_of(atlas, @groups[@groups.partition_point(group => group.end <= at)].shape, at)
}

inline fn Block.member_of(self, atlas: Atlas, shape: ShapeId, at: Size) -> Member {
  Member {
    arrangement: Arrangement { ..atlas.shapes[shape].outline, vehicles: @words[at] },
    tag: @tag_at(at),
  }
}

// Returns the members that pass a test, out of those whose tags are from `first` to `last`.
pub inline fn Block.tagged(
  self,
  atlas: Atlas,
  first: u16,
  last: u16,
  test: fn(Member) -> Bool,
) -> List<Member> {
  var members = List<Member>(), places = List<(Size, u16)>()
  for group in @groups {
    places.clear()
    tags = @tags[..group.end]
    var at = group.start
    while at + 64 <= tags.size {
      @tags.prefetch(at + 1024)
      @tags.prefetch(at + 1056)
      var found = masks.bitmask_x64(k => tags[at + k] -% first <= last -% first)
      while found != 0 {
        place = at + masks.first_set_bit(found)
        places.push((place, tags[place]))
        @words.prefetch(place)
        found = masks.clear_first_set_bit(found)
      }

      at += 64
    }

    for i in at..tags.size {
      if first <= tags[i] <= last { places.push((i, tags[i])) }
    }

    sizes = atlas.shapes[group.shape].outline.sizes
    for (place, tag) in places {
      member = Member { arrangement: Arrangement { vehicles: @words[place], sizes }, tag }
      if test(member) { members.push(member) }
    }
  }

  members
}

// Returns where each of a bin's runs begins, and where the last one ends.
inline fn Block.bin_bounds(self, group: Group, bin: Int) -> [Size] {
  first = group.first_run + bin * group.runs
  @bounds[first..=first + group.runs]
}

inline fn Block.bin_words(self, group: Group, bin: Int) -> [u64] {
  bounds = @bin_bounds(group, bin)
  @words[bounds[0]..bounds[group.runs]]
}

inline fn Block.tag_at(self, at: Size) -> u16 {
  if @tags.is_empty() { 0 } else { @tags[at] }
}

// Its lists have padding past this.
fn Block.size(self) -> Size { @bounds[@bounds.size - 1] }

fn Block.close(edit self) {
  @words.grow_by(row, 0)
  @words.shrink_to_fit()
  if not @tags.is_empty() { @tags.grow_by(row, 0) }
  @tags.shrink_to_fit()
}

// Makes a group of the last few bins, unless they're empty.
fn Block.close_group(edit self, shape: ShapeId, bins: Size, runs: Size) {
  first_run = @bounds.size - 1 - bins * runs
  if @bounds[first_run] == @words.size {
    @bounds.truncate(first_run + 1)
  } else {
    @groups.push(Group { shape, start: @bounds[first_run], end: @words.size, first_run, runs })
  }
}
