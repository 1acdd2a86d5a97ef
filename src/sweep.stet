// A breadth-first search that spreads out from some arrangements, a move at a time, on all cores.
//
// The arrangements are divided into shards by their hash. Each batch has two phases: threads first
// make moves and sort the results by shard, and then each shard takes in the results meant for it.
// No two threads write to one place, so the outcome is the same on any number of cores.
//
// The cards that a seed deals depend on the order of its frontiers, and so on the hash, the shards
// and the batch size. ordering.stet works out the same order.
import parallel
import random
import ./atlas { Atlas }
import ./dials { Dials }
import ./finish
import ./lottery { Lottery }
import ./moves { Rules }
import ./packed { Arrangement, Nibble }
import ./search { Opening, Ordering, OverLimit, Search, Trial }
import ./seen { Seen }
import ./yard { Goal, Move, TrackId }

const shard_bits = 6
pub const shard_count = 1 << shard_bits

const chunk_size = 4096

type Shard { seen: Seen, fresh: List<Arrangement> = [] }
type Outbox { by_shard: List<List<Arrangement>> }

// It holds everything that's within `depth` moves of an origin. `frontier` has those that take
// exactly that many.
pub type Sweep {
  batch_size: Size,  // keeps the outboxes small, since repeats stay until the second phase
  shards: List<Shard>,
  outboxes: List<Outbox> = [],
  pub readonly frontier: List<Arrangement> = [],
  pub readonly depth: Size = 0,
  pub readonly size: Size = 0,
  meeting: Int? = none,  // the first place in the frontier where it has met another sweep
}

pub fn Sweep.new(origins: [Arrangement], dials: Dials = Dials {}) -> Sweep {
  batch_size = 1 << dials.batch_bits
  var sweep = Sweep {
    batch_size,
    shards: List.filled_by(shard_count, _ => Shard { seen: Seen.new() }),
  }

  sweep.outboxes.push(Outbox.new())
  for batch in origins.chunks(batch_size) {
    sweep.outboxes[0].clear()
    for origin in batch { sweep.outboxes[0].post(origin) }
    sweep.collect(1)
  }

  sweep
}

// Goes one move further. If that takes it past `limit` arrangements, it fails partway through and
// can't be used again.
pub fn Sweep.advance(edit self, rules: Rules, limit: Int) {
  previous = replace(edit @frontier, [])
  @depth += 1
  for batch in previous.chunks(@batch_size) {
    chunk_count = batch.size.ceil_div(chunk_size)
    while @outboxes.size < chunk_count { @outboxes.push(Outbox.new()) }
    @outboxes[..chunk_count].parallel_each((i, edit outbox) => {
      outbox.fill(rules, batch.chunk_up_to(i, chunk_size))
    })

    @collect(chunk_count)
    if @size > limit { fail OverLimit {} }
  }
}

pub inline fn Sweep.has(self, arrangement: Arrangement) -> Bool { @mark(arrangement) is not none }

// Returns a shortest way to an origin, from an arrangement that the sweep has.
pub fn Sweep.way_back(self, rules: Rules, from: Arrangement) -> List<Move> {
  var way = List<Move>(), at = from
  loop {
    mark = @mark(at) else panic("the way back stays inside the sweep")
    if mark == origin_mark { return way }

    move = rules.lightest_move(at, next => @mark(next) is some(other) and is_nearer(other, mark))
      else panic("every move can be undone")
    way.push(move)
    at = at.after(move)
  }
}

pub Sweep is Search {
  // Its frontiers are always in order.
  fn begin(edit atlas: Atlas, origins: [Arrangement], _ordering: Ordering) -> Sweep {
    Sweep.new(origins, atlas.dials)
  }

  fn depth(self) -> Size { @depth }
  fn size(self) -> Size { @size }
  fn frontier_size(self) -> Size { @frontier.size }

  fn advance(edit self, edit atlas: Atlas, limit: Int) fails OverLimit {
    @advance(atlas.rules, limit)
  }

  fn advance_toward(edit self, edit atlas: Atlas, edit other: Sweep, limit: Int) -> Bool
      fails OverLimit {
    @advance(atlas.rules, limit)
    @meeting = parallel.find_where(@frontier, candidate => other.has(candidate))
    @meeting is not none
  }

  fn close_in(edit self, edit atlas: Atlas, edit other: Sweep, limit: Int) -> Bool fails OverLimit {
    @advance_toward(edit atlas, edit other, limit)
  }

  fn first_shared(self, edit _atlas: Atlas, _other: Sweep) -> Arrangement {
    @frontier[@meeting else panic("the searches have met")]
  }

  fn first_finish(self, _atlas: Atlas, goal: Goal) -> Arrangement? {
    finish.first_in(@frontier, goal)
  }

  fn frontier_at(edit self, _atlas: Atlas, position: Size) -> Arrangement { @frontier[position] }

  fn draw_starts(
    self,
    _atlas: Atlas,
    home: TrackId?,
    taken: Set<Arrangement>,
    count: Size,
    edit rng: random.Rng,
  ) -> List<Arrangement> {
    rng.sample(@frontier.filter(found => found.is_start(home) and not taken.has(found)), count)
  }

  fn draw_goal(self, _atlas: Atlas, lottery: Lottery) -> Arrangement? {
    winners = parallel.map(@frontier.chunks(@batch_size).list(), batch => lottery.winner(batch))
    lottery.winner(winners.filter_map(winner => winner))
  }

  fn new_trains(self, _atlas: Atlas, lottery: Lottery) -> List<Arrangement> {
    parallel.map(@frontier.chunks(@batch_size).list(), batch => lottery.new_trains(batch)).flatten()
  }

  fn open_trial(
    edit self,
    edit atlas: Atlas,
    start: Arrangement,
    _max_moves: Int,
    _limit: Int,
  ) -> Opening<Sweep> {
    if not @has(start) { return :under_way(Sweep.new([start], atlas.dials)) }
    :settled(Trial { par: @way_back(atlas.rules, start).size, size: 1 })
  }

  fn way_back(self, atlas: Atlas, from: Arrangement) -> List<Move> { @way_back(atlas.rules, from) }
}

// Moves the new arrangements from the first few outboxes into the shards and the frontier.
fn Sweep.collect(edit self, outbox_count: Int) {
  mark = mark_for(@depth)
  @shards.parallel_each((i, edit shard) => {
    shard.fresh.clear()
    for outbox in @outboxes[..outbox_count] {
      shard.seen.add_all(outbox.by_shard[i], mark, edit shard.fresh)
    }
  })

  for shard in @shards {
    @frontier.extend(shard.fresh)
    @size += shard.fresh.size
  }
}

inline fn Sweep.mark(self, arrangement: Arrangement) -> Nibble? {
  @shards[shard_of(arrangement)].seen.mark(arrangement)
}

// The depths of neighbors differ by at most 1, so a mark that cycles through three values is enough
// to find the way back, and nothing has to remember where it came from.
const origin_mark = 0

fn mark_for(depth: Size) -> Nibble {
  if depth == 0 { origin_mark } else { 1 + depth % 3 }
}

fn is_nearer(neighbor: Nibble, own: Nibble) -> Bool {
  neighbor == origin_mark or neighbor % 3 + 1 == own
}

// The marks pick out just the neighbors that are a move nearer to an origin.
claim every depth: Size, other: Size {
  if depth > 0 and depth - 1 <= other <= depth + 1 {
    is_nearer(mark_for(other), mark_for(depth)) == (other < depth)
  }
}

fn Outbox.new() -> Outbox { Outbox { by_shard: List.filled(shard_count, []) } }

fn Outbox.clear(edit self) {
  for edit results in @by_shard { results.clear() }
}

inline fn Outbox.post(edit self, arrangement: Arrangement) {
  @by_shard[shard_of(arrangement)].push(arrangement)
}

fn Outbox.fill(edit self, rules: Rules, arrangements: [Arrangement]) {
  @clear()
  for from in arrangements { rules.each_move(from, move => @post(from.after(move))) }
}

// It takes the hash's top bits, because the tables use the bottom ones.
pub inline fn shard_of(arrangement: Arrangement) -> Int {
  Int(seen.hash(arrangement) >> (64 - shard_bits))
}
