// A breadth-first search that keeps each layer grouped by shape. It finds all that a Sweep does.
part ordering

import parallel
import ./atlas { Atlas }
import ./dials { Dials }
import ./layer { Block, Layer, Member }
import ./packed { Arrangement }
import ./search { OverLimit }
import ./sweep { shard_count, shard_of }

pub type ShapeSweep {
  origins: List<Arrangement>,  // in order
  layers: List<Layer>,         // by depth
  size: Size,
  has_own_tags: Bool = true,    // whether the frontier does
  cell_starts: List<Int> = [],  // of the frontier, once they've been counted
}

// The origins have to be all different.
pub fn ShapeSweep.new(edit atlas: Atlas, unordered: [Arrangement]) -> ShapeSweep {
  var origins = copy unordered
  origins.parallel_chunks(1 << atlas.dials.batch_bits, (_, edit batch) => {
    batch.sort_by_int(origin => shard_of(origin))
  })

  shift = tag_shift(atlas.dials, origins.size)
  ShapeSweep { size: origins.size, layers: [Layer.of(edit atlas, origins, shift)], origins }
}

fn ShapeSweep.depth(self) -> Size { @layers.size - 1 }

fn ShapeSweep.frontier(self) -> edit Layer { @layers[@layers.size - 1] }

fn ShapeSweep.advance(edit self, edit atlas: Atlas, limit: Int) {
  @retag_frontier(atlas)
  nothing = Layer.empty()
  next = @frontier().next(edit atlas, @layers.get(@depth() - 1) else nothing, limit - @size)
    else fail OverLimit {}
  @size += next.size
  @layers.push(next)
  @cell_starts.clear()
  @has_own_tags = false
}
