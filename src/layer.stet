// All of the arrangements that are the same number of moves from a search's origins, grouped by
// shape. The shape gives the sizes, so an arrangement takes only its word of vehicles.
part spreading

import parallel
import ./atlas { Atlas, Inlet, ShapeId }
import ./packed { Arrangement }
import ./sieve { Sieve }

pub type Layer {
  pub readonly size: Size = 0,
  pub readonly blocks: List<Block> = [],
  is_first: Bool = false,
  places: List<Place?> = [],  // by shape
}

// The groups that one thread made, end to end.
pub data Block { groups: List<Group> = [], words: List<u64> = [], bounds: List<Size> = [0] }

// The arrangements that have one shape. They're in runs, one for each line by which they were
// reached. Run i begins at `bounds[first_run + i]` in the group's block.
pub data Group { shape: ShapeId, start: Size, end: Size, first_run: Size, runs: Size }

type Place { block: u32, group: u32 }

pub fn Layer.empty() -> Layer { Layer {} }

// The origins have to be all different.
pub fn Layer.of(edit atlas: Atlas, origins: [Arrangement]) -> Layer {
  var by_shape = Map<ShapeId, List<u64>>(), block = Block {}
  for origin in origins {
    by_shape.get_or_insert(atlas.add(origin), []).push(origin.vehicles)
  }

  for shape, words in by_shape {
    atlas.chart(shape)
    block.words.extend(words)
    block.bounds.push(block.words.size)
    block.close_group(shape, 1)
  }

  Layer { ..Layer.of_blocks(atlas, [block]), is_first: true }
}

// Counts the arrangements whose shapes pass a test.
pub fn Layer.count(self, test: fn(ShapeId) -> Bool) -> Int {
  @blocks.sum(block => block.groups.sum(group => if test(group.shape) { group.size() } else { 0 }))
}

pub fn Group.size(self) -> Int { @end - @start }

fn Layer.of_blocks(atlas: Atlas, take blocks: List<Block>) -> Layer {
  var places: List<Place?> = List.filled(atlas.shapes.size, none)
  for i, block in blocks {
    for j, group in block.groups { places[group.shape] = Place { block: u32(i), group: u32(j) } }
  }

  Layer { size: blocks.sum(block => block.words.size), places, blocks }
}

// Calls `visit` if the layer has any arrangements of this shape.
pub inline fn Layer.with_group(self, shape: ShapeId, visit: fn(Block, Group)) {
  if shape < @places.size and @places[shape] is some(place) {
    block = @blocks[place.block]
    visit(block, block.groups[place.group])
  }
}

// Makes a group of the last few runs, unless they're empty.
fn Block.close_group(edit self, shape: ShapeId, runs: Size) {
  first_run = @bounds.size - 1 - runs
  if @bounds[first_run] == @words.size {
    @bounds.truncate(first_run + 1)
  } else {
    @groups.push(Group { shape, start: @bounds[first_run], end: @words.size, first_run, runs })
  }
}
