// A breadth-first search that keeps each layer grouped by shape. It gives the same results as a
// Sweep, and is much faster in a cramped yard.
part ordering

import parallel
import random
import ./atlas { Atlas, Spot }
import ./dials { Dials }
import ./finish
import ./layer { Block, Layer, Member }
import ./lottery { Lottery }
import ./packed { Arrangement }
import ./scout { Scout }
import ./search { Opening, Ordering, Outgrown, OverLimit, Search, Trial }
import ./sweep { shard_count, shard_of }
import ./yard { Goal, Move, TrackId }

pub type ShapeSweep {
  origins: List<Arrangement>,  // in order
  layers: List<Layer>,         // by depth
  size: Size,
  scout: Scout = Scout.new(),
  has_own_tags: Bool = true,    // whether the frontier's inherited tags have been replaced
  cell_starts: List<Int> = [],  // of the frontier, once they've been counted

  // Where it met another search, if `close_in` saw that coming. Its last layer is then left empty.
  foreseen: Arrangement? = none,
}

pub ShapeSweep is Search {
  fn begin(edit atlas: Atlas, origins: [Arrangement], ordering: Ordering) -> ShapeSweep
      fails Outgrown {
    var sorted = copy origins
    sorted.parallel_chunks(1 << atlas.dials.batch_bits, (_, edit batch) => {
      batch.sort_by_int(origin => shard_of(origin))
    })

    first = match ordering {
      :ordered => {
        check_tags(atlas.dials, origins.size)
        Layer.of(edit atlas, sorted, tag_shift(atlas.dials, origins.size))
      }
      :unordered => Layer.of(edit atlas, sorted)
    }

    ShapeSweep { origins: sorted, layers: [first], size: origins.size }
  }

  fn depth(self) -> Size { @layers.size - 1 }
  fn size(self) -> Size { @size }
  fn frontier_size(self) -> Size { @frontier().size }

  fn advance(edit self, edit atlas: Atlas, limit: Int) fails OverLimit | Outgrown {
    if @is_ordered() { @retag_frontier(atlas) }
    var frontier = @layers.pop() else panic("there's a first layer"), nothing = Layer.empty()
    edit previous = @layers.last() else nothing
    next = frontier.next(edit atlas, edit previous, limit - @size) else fail OverLimit {}
    @layers.push(frontier)
    @size += next.size
    @layers.push(next)
    @cell_starts.clear()
    @has_own_tags = false
  }

  fn advance_toward(edit self, edit atlas: Atlas, edit other: ShapeSweep, limit: Int) -> Bool
      fails OverLimit | Outgrown {
    other.make_filters(atlas.dials.words_per_slot)
    @advance(edit atlas, limit)
    any_in_parallel(@frontier().blocks, block => {
      block.suspects(atlas, other.frontier())
        .any(suspect => other.is_in_frontier(atlas, suspect.arrangement))
    })
  }

  fn close_in(edit self, edit atlas: Atlas, edit other: ShapeSweep, limit: Int) -> Bool
      fails OverLimit | Outgrown {
    // Looking ahead asks a filter many times for each word in it, so these are twice the size.
    other.make_filters(atlas.dials.words_per_slot / 2)

    // The last layer is the largest. It needn't be made unless it might go over the limit.
    if @frontier().most_neighbors(atlas) > limit - @size {
      return @advance_toward(edit atlas, edit other, limit)
    }

    @foreseen = @look_ahead(atlas, other)
    if @foreseen is none { @advance(edit atlas, limit) } else { @layers.push(Layer.empty()) }
    @foreseen is not none
  }

  fn first_shared(self, edit atlas: Atlas, other: ShapeSweep) -> Arrangement
      fails OverLimit | Outgrown {
    if @foreseen is some(meeting) { return meeting }
    if not @is_ordered() {
      // Only an ordered search can tell which is first, so one retraces this one's steps.
      var again = ShapeSweep.begin(edit atlas, @origins, :ordered)
      for _ in 1..@depth() { again.advance(edit atlas, @size) }
      return again.look_ahead(atlas, other) else panic("the searches have met")
    }

    shared = parallel.map(@frontier().blocks, block => {
      block.suspects(atlas, other.frontier())
        .filter(suspect => other.is_in_frontier(atlas, suspect.arrangement))
    })

    @first_of(atlas, @depth(), shared.flatten()) else panic("the searches have met")
  }

  fn first_finish(self, atlas: Atlas, goal: Goal) -> Arrangement? {
    if @depth() == 0 { return finish.first_in(@origins, goal) }

    wanted = finish.Wanted.of(goal)
    @first_of(
      atlas,
      @depth(),
      @frontier()
        .members(atlas, outline => wanted.has_sizes_of(outline), found => wanted.is_met_by(found)),
    )
  }

  fn frontier_at(edit self, atlas: Atlas, position: Size) -> Arrangement {
    if @depth() == 0 { @origins[position] } else { @select(atlas, position) }
  }

  fn draw_starts(
    self,
    atlas: Atlas,
    home: TrackId?,
    taken: Set<Arrangement>,
    count: Size,
    edit rng: random.Rng,
  ) -> List<Arrangement> {
    if @depth() == 0 {
      return rng.sample(
        @origins.filter(found => found.is_start(home) and not taken.has(found)),
        count,
      )
    }

    var starts =
      @frontier().members(atlas, outline => outline.is_start(home), found => not taken.has(found))
    parents = @parents_of(atlas, @depth())
    parallel.sort_by_int(edit starts, start => parents.key(start))
    drawn = rng.sample(List.filled_by(starts.size, index => index), count)
    parallel.map(drawn, index => @nth(atlas, @depth(), starts, index))
  }

  fn draw_goal(self, atlas: Atlas, lottery: Lottery) -> Arrangement? {
    winners = parallel.map(@frontier().blocks, block => {
      lottery.winner(candidates_in(block, atlas, lottery))
    })

    lottery.winner(winners.filter_map(winner => winner))
  }

  fn new_trains(self, atlas: Atlas, lottery: Lottery) -> List<Arrangement> {
    trains = parallel.map(@frontier().blocks, block => {
      lottery.new_trains(candidates_in(block, atlas, lottery))
    })

    trains.flatten()
  }

  fn open_trial(
    edit self,
    edit atlas: Atlas,
    start: Arrangement,
    max_moves: Int,
    limit: Int,
  ) -> Opening<ShapeSweep> fails OverLimit {
    @make_filters(atlas.dials.words_per_slot)
    @scout.begin(atlas.spot(start))
    for depth in 0..=@depth() {
      if @any_at_depth(atlas, depth, @scout.frontier()) {
        return :settled(Trial { par: depth, size: 1 })
      }
    }

    var has_met = false
    while not has_met {
      if @scout.depth() + @depth() >= max_moves or @scout.frontier().is_empty() {
        return :settled(Trial { par: none, size: @scout.size })
      }

      if @scout.frontier().size > @frontier_size() or not @scout.is_quicker(atlas) {
        return :under_way(@take_over(edit atlas, start, @scout.depth()))
      }

      @scout.advance(edit atlas)
      if @scout.size > limit - @size { fail OverLimit {} }
      has_met = @any_at_depth(atlas, @depth(), @scout.frontier())
    }

    // A start that takes the most moves makes a card, and a scout can't trace its way.
    par = @scout.depth() + @depth()
    if par == max_moves {
      return :under_way(@take_over(edit atlas, start, @scout.depth() - 1))
    }

    :settled(Trial { par, size: @scout.size })
  }

  fn way_back(self, atlas: Atlas, from: Arrangement) -> List<Move> {
    var way = List<Move>(), at = from
    for depth in reverse 0..@depth() {
      move = atlas.rules.lightest_move(at, next => @is_at_depth(atlas, depth, next))
        else panic("every move can be undone")
      way.push(move)
      at = at.after(move)
    }

    way
  }
}

fn ShapeSweep.frontier(self) -> edit Layer { @layers[@layers.size - 1] }

// Returns the first arrangement of the next layer that's in the other search's frontier.
fn ShapeSweep.look_ahead(edit self, atlas: Atlas, other: ShapeSweep) -> Arrangement? {
  @retag_frontier(atlas)
  shared = @frontier()
    .neighbors_in(atlas, other.frontier(), suspect => other.is_in_frontier(atlas, suspect))
  @first_of(atlas, @depth() + 1, shared)
}

// Returns a search that has the scout's layers, as far as a depth. It's unordered, since only the
// few trials that make a card are asked for `first_shared`.
fn ShapeSweep.take_over(self, edit atlas: Atlas, start: Arrangement, depth: Size) -> ShapeSweep {
  var layers: List<Layer> = [Layer.of(edit atlas, [start])]
  for later in 1..=depth { layers.push(Layer.of_spots(edit atlas, @scout.layer(later))) }
  ShapeSweep { origins: [start], size: layers.sum(one => Int(one.size)), layers }
}

// A layer that already has filters keeps them.
fn ShapeSweep.make_filters(edit self, words_per_slot: Int) {
  for edit each_layer in @layers { each_layer.make_filters(words_per_slot) }
}

// The order is kept by tags, which each layer inherits from the one before.
fn ShapeSweep.is_ordered(self) -> Bool { @layers[0].has_tags }

fn ShapeSweep.is_in_frontier(self, atlas: Atlas, arrangement: Arrangement) -> Bool {
  @is_at_depth(atlas, @depth(), arrangement)
}

fn ShapeSweep.is_at_depth(self, atlas: Atlas, depth: Size, arrangement: Arrangement) -> Bool {
  shape = atlas.find(arrangement) else return false
  @any_at_depth(atlas, depth, [Spot { word: arrangement.vehicles, shape }])
}

// Returns whether any of the spots is at a depth. None may be at a lower one. The answer is exact,
// although the filters aren't: a suspect is only believed if it has a neighbor in the layer before.
fn ShapeSweep.any_at_depth(self, atlas: Atlas, depth: Size, spots: [Spot]) -> Bool {
  here = @layers[depth]
  for chunk in spots.chunks(64) {
    var suspects = here.suspect_mask(chunk)
    while suspects != 0 {
      spot = chunk[suspects.trailing_zeros()]
      is_here =
        here.quickly_has(atlas, spot) else @any_at_depth(atlas, depth - 1, atlas.neighbors(spot))
      if is_here { return true }
      suspects &= suspects - 1
    }
  }

  false
}

// Returns the block's arrangements that fit the lottery's pattern.
fn candidates_in(block: Block, atlas: Atlas, lottery: Lottery) -> List<Arrangement> {
  var candidates = List<Arrangement>()
  for group in block.groups {
    if not lottery.fits_pattern(atlas.shapes[group.shape].outline) { continue }
    block.each_member(atlas, group, member => candidates.push(member.arrangement))
  }

  candidates
}

// The items are few and slow, and an early one often passes, which doesn't suit
// `parallel.find_where`.
fn any_in_parallel<T: Any>(items: [T], test: pure fn(T) -> Bool) -> Bool {
  claim result == items.any(test)

  var start = 0
  while start < items.size {
    round = items[start..].first_items(max(4, start / 2))
    if parallel.map(round, test).has(true) { return true }
    start += round.size
  }

  false
}
