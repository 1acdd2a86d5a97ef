// The shapes that a yard can take, and the moves between them.
//
// A shape is an arrangement with its wagons' kinds blanked out, so it says only how many vehicles
// each track has and where the engine is. A move is the same shifts and masks for every arrangement
// of a shape, so it's worked out once here, when a search first comes near.
part proofs/atlas

import ./dials { Dials }
import ./moves { Rules }
import ./packed { Arrangement, Swap }
import ./yard { Kind, KindId, Move, TrackId, Yard }

// Shapes only pay where there are few of them, and each stands for many arrangements.
const max_shapes = 1 << 17
const min_orders = 100

const positions: u64 = 0xfedc_ba98_7654_3210

// An index into an atlas's shapes.
pub type ShapeId = u32

// Two tracks, as west and east. Their vehicles make one line, and a move between them only changes
// where that line is divided.
type Line = (TrackId, TrackId)

pub type Shape {
  pub readonly outline: Arrangement,      // every wagon in it is of kind 1
  pub readonly lines: List<Line>,         // those that its moves work, with the busiest first
  pub readonly inlets: List<Inlet> = [],  // in the order of their lines, once it's been charted
  exits: List<Exit> = [],                 // likewise, but in the order of Rules.each_move
  has_slow_checks: Bool = false,          // whether an exit needs more than four vehicles measured
}

// An arrangement, by its shape. `line` is the shape's line that it was reached by, if every other
// way to divide that line was reached along with it.
pub data Spot { word: u64, shape: ShapeId, line: u8 = no_line }

const no_line: u8 = 32

pub inline fn Spot.afresh(self) -> Spot { Spot { ..self, line: no_line } }

// A move that leads out of a shape.
type Exit {
  move: ProofOnly<Move>,
  swap: Swap,
  to: ShapeId,
  line: u8,
  to_line: u8,
  undone_by: u16,  // an inlet of the same shape

  // Most exits that aren't fair for every arrangement only need the first four vehicles on their
  // target to be measured. Every exit does that, since it costs less than a branch.
  target: u8,
  target_shift: u8 where it < 64,
  padding: u16,
}

// A move that leads into a shape.
pub data Inlet {
  from: ShapeId,
  line: u8,       // its place among the lines of the shape that it leads to
  from_line: u8,  // and of the shape that it comes from
  move: Move,
  swap: Swap,
  old_positions: u64,    // nibble i says where the vehicle that ends up at position i was
  may_not_fit: Bool,     // whether the target can take the cut depends on the wagons
  may_be_blocked: Bool,  // and so does whether the train has a route
}

pub type Atlas {
  pub readonly rules: Rules,
  pub readonly dials: Dials,
  pub readonly shapes: List<Shape> = [],
  pub readonly gauges: List<Gauge>,

  // Whether a wagon is barred from a through track. If none is, then every way to divide a line is
  // one move from every other.
  pub readonly has_barred_routes: Bool,
  pub readonly plan: Yard,
  pub readonly most_exits: Size = 0,  // of any shape that's been charted
  ids: Map<Arrangement, ShapeId> = Map(),
  outline_rules: Rules,
}
  claim every outline, id in @ids { id < @shapes.size and @shapes[id].outline == outline }
  claim every shape in @shapes { is_blank(shape.outline) }

  // The shifts and masks that were worked out for a shape are right for all of its arrangements.
  claim every shape in @shapes {
    every inlet in shape.inlets {
      inlet.from < @shapes.size and inlet.leads(@shapes[inlet.from].outline, shape.outline)
    }
  }

  claim every shape in @shapes {
    every exit in shape.exits {
      exit.to < @shapes.size and exit.leads(shape.outline, @shapes[exit.to].outline)
    }
  }

// Tells what fits on one track. A vehicle that's barred from it counts as too long.
pub type Gauge {
  length: Int,
  engine_length: Int,
  wagon_lengths: List<Int>,  // of every wagon in the yard, shortest first
  pair_lengths: [u32; 256],  // of the two vehicles in a byte. No kind is 15, so that one is 0
}

// Returns whether it's worth searching this yard by shapes.
fn Atlas.pays(self) -> Bool {
  order_count(@plan) >= min_orders and @shape_bound() <= max_shapes
}

// Returns how many arrangements a Sweep may reach before it's worth charting the shapes.
pub fn Atlas.sweep_allowance(self) -> Int {
  if @pays() { 10 * max(0, @shape_bound() - @dials.few_shapes) } else { Int.max_value() }
}

pub fn Atlas.of(plan: Yard, dials: Dials = Dials {}) -> Atlas {
  Atlas {
    rules: Rules.of(plan),
    dials,
    has_barred_routes: plan.kinds[1..].any(kind => kind.barred_from.any(id => plan.is_through(id))),
    plan,
    outline_rules: Rules.of(outline_yard(plan)),
    gauges: List.filled_by(plan.tracks.size, track => Gauge.of(plan, track)),
  }
}

// Returns the arrangement's shape, unless no search has come near it.
pub fn Atlas.find(self, arrangement: Arrangement) -> ShapeId? { @ids.get(outline_of(arrangement)) }

// Returns the arrangement's shape, which is added if it's new.
pub fn Atlas.add(edit self, arrangement: Arrangement) -> ShapeId {
  claim result < @shapes.size and @shapes[result].outline == outline_of(arrangement)
  claim (old @shapes).is_prefix_of(@shapes)

  if @find(arrangement) is some(known) { return known }

  outline = outline_of(arrangement)
  worked = @moves_from(outline).map(move => line_of(move))
  lines = Set.of(worked).keys().sorted_by(line => -worked.count(other => other == line))

  id = ShapeId(@shapes.size)
  proof packed.blanking_twice(arrangement.vehicles)
  @ids[outline] = id
  @shapes.push(Shape { outline, lines })
  id
}

pub fn Atlas.spot(edit self, arrangement: Arrangement) -> Spot {
  Spot { word: arrangement.vehicles, shape: @add(arrangement) }
}

pub inline fn Atlas.arrangement(self, spot: Spot) -> Arrangement {
  Arrangement { vehicles: spot.word, sizes: @shapes[spot.shape].outline.sizes }
}

// Works out a shape's exits and inlets, if that hasn't been done.
pub inline fn Atlas.chart(edit self, id: ShapeId) {
  if @shapes[id].exits.is_empty() { @add_moves(id) }
}

// Each inlet is an exit, undone.
fn Atlas.add_moves(edit self, id: ShapeId) {
  outline = @shapes[id].outline
  var inlets = List<Inlet>()
  for move in @moves_from(outline) {
    invariant every inlet in inlets { comes_from_one_of(@shapes, inlet, outline) }

    next = outline.after(move)
    proof if outline.is_valid() {
      packed.exchange_is_undone(outline, move, next)
      packed.exchange_stays_blank(outline, move, next)
    }

    from = @add(next)
    inlets.push(@inlet(from, move.undone(), id))
  }

  by_line = inlets.sorted_indexes((a, b) => a.line < b.line)
  @shapes[id].exits.reserve_exact(inlets.size)
  for i, inlet in inlets {
    invariant id < @shapes.size and @shapes[id].outline == outline
    invariant every other in inlets { comes_from_one_of(@shapes, other, outline) }

    (before, source) = (@shapes[inlet.from].outline, inlet.move.source)
    if inlet.may_be_blocked or (before.size(source) > 4 and @fit(before, source) is :sometimes) {
      @shapes[id].has_slow_checks = true
    }

    place = u16(by_line.find(i) else panic("sorting loses nothing"))
    exit = @exit(inlet, place, before, outline)
    @shapes[id].exits.push(exit)
  }

  @shapes[id].inlets = by_line.map(i => inlets[i])
  @most_exits = max(@most_exits, inlets.size)
}

fn Atlas.inlet(self, from: ShapeId, move: Move, to: ShapeId) -> Inlet {
  claim result.from == from and result.move == move
  claim if from < @shapes.size
      and to < @shapes.size
      and (not @shapes[to].outline.is_valid()
        or is_link(@shapes[from].outline, move, @shapes[to].outline)) {
    result.leads(@shapes[from].outline, @shapes[to].outline)
  }

  (before, outline) = (@shapes[from].outline, @shapes[to].outline)
  swap = before.swap_for(move)
  numbered = Arrangement { ..before, vehicles: positions }
  renumbered = numbered.after(move)
  proof if is_link(before, move, outline) {
    swap_carries_all(swap, move, before, outline)
    packed.numbers_show_sources(swap, move, numbered, renumbered)
  }

  Inlet {
    from,
    line: @shapes[to].place_of(line_of(move)),
    from_line: @shapes[from].place_of(line_of(move)),
    move,
    swap,
    old_positions: renumbered.vehicles,
    may_not_fit: @fit(outline, move.target) is :sometimes,
    may_be_blocked: @has_barred_routes and not @is_straight_to_spur(before, move),
  }
}

// Returns the exit that undoes an inlet, which leads from `before` to `outline`.
fn Atlas.exit(self, inlet: Inlet, place: u16, before: Arrangement, outline: Arrangement) -> Exit {
  claim result.to == inlet.from
  claim if not outline.is_valid() or is_link(before, inlet.move, outline) {
    result.leads(outline, before)
  }

  move = inlet.move.undone()
  swap = outline.swap_for(move)
  proof if is_link(before, inlet.move, outline) {
    packed.exchange_is_undone(before, inlet.move, outline)
    swap_carries_all(swap, move, outline, before)
  }

  Exit {
    move: proof_only(move),
    swap,
    to: inlet.from,
    line: inlet.line,
    to_line: if @has_barred_routes { no_line } else { inlet.from_line },
    target: u8(move.target),
    target_shift: u8(4 * before.start(move.target)),
    padding: u16.wrap(~packed.low_nibbles(before.size(move.target))),
    undone_by: place,
  }
}

// Writes what's a fair move from each of the spots, other than along the line that it was reached
// by, and returns how many there are. Their shapes have to be charted, and `found` needs room for
// every exit.
pub simd fn Atlas.onward(self, spots: [Spot], edit found: [Spot]) -> Size {
  var count = 0
  for spot in spots {
    shape = @shapes[spot.shape]
    if shape.has_slow_checks {
      count += @onward_slowly(spot, edit found[count..])
      continue
    }

    for exit in shape.exits {
      next = exit.take_from(spot)
      found[count] = next
      string = (next.word >> Int(exit.target_shift)) | exit.padding
      count += Int(@gauges[exit.target].takes(string, 2) & (exit.line != spot.line))
    }
  }

  count
}

fn Atlas.onward_slowly(self, spot: Spot, edit found: [Spot]) -> Size {
  shape = @shapes[spot.shape]
  var count = 0
  for exit in shape.exits {
    if exit.line == spot.line { continue }
    found[count] = exit.take_from(spot)
    (next, back) = (@arrangement(found[count]), shape.inlets[exit.undone_by])
    count += Int(
      @fits(next, back.move.source)
        and (not back.may_be_blocked or @rules.has_route(next, back.move))
    )
  }

  count
}

inline fn Exit.take_from(self, spot: Spot) -> Spot {
  Spot { word: @swap.apply(spot.word), shape: @to, line: @to_line }
}

pub fn Atlas.neighbors(self, spot: Spot) -> List<Spot> {
  var found = List.filled(@shapes[spot.shape].exits.size, spot)
  count = @onward([spot.afresh()], edit found)
  found.truncate(count)
  found
}

inline fn Atlas.fits(self, arrangement: Arrangement, track: TrackId) -> Bool {
  string = arrangement.string(track) | ~packed.low_nibbles(arrangement.size(track))
  gauge = @gauges[track]
  if arrangement.size(track) <= 4 { gauge.takes(string, 2) } else { gauge.takes(string, 8) }
}

// Returns whether an inlet's move is fair for an arrangement of the shape that it comes from.
pub fn Atlas.lets_in(self, inlet: Inlet, before: Arrangement) -> Bool {
  (not inlet.may_not_fit or @fits(before.after(inlet.move), inlet.move.target))
    and (not inlet.may_be_blocked or @rules.has_route(before, inlet.move))
}

// Returns whether a string fits on a track and is allowed there. Its unused nibbles have to be 15.
pub inline fn Gauge.takes(self, string: u64, byte_count: Int) -> Bool {
  var total = 0
  for at in 0..byte_count { total += @pair_lengths[u8.wrap(string >> (8 * at))] }
  total <= @length
}

// Lists the moves from a shape, which include every fair move from each of its arrangements.
fn Atlas.moves_from(self, outline: Arrangement) -> List<Move> {
  claim if outline.is_valid() {
    every move in result { outline.can_cut(move) }
  }

  var found = List<Move>()
  @outline_rules.each_move(outline, move => {
    invariant if outline.is_valid() {
      every other in found { outline.can_cut(other) }
    }

    if @fit(outline.after(move), move.target) is not :impossible { found.push(move) }
  })

  found
}

// Whether a track can hold what a shape puts on it, whichever wagons those are.
type Fit = impossible | sometimes | always

fn Atlas.fit(self, outline: Arrangement, track: TrackId) -> Fit {
  gauge = @gauges[track]
  wagons = outline.string(track).count_ones()
  room = gauge.length - (outline.size(track) - wagons) * gauge.engine_length
  if gauge.wagon_lengths.first_items(wagons).sum() > room {
    :impossible
  } else if gauge.wagon_lengths.last_items(wagons).sum() > room {
    :sometimes
  } else {
    :always
  }
}

fn Atlas.is_straight_to_spur(self, outline: Arrangement, move: Move) -> Bool {
  is_pick_up = outline.string(move.source).count_ones() == outline.size(move.source)
  @plan.joins(move.source, move.heading, move.target)
    and not @plan.is_through(if is_pick_up { move.source } else { move.target })
}

fn Gauge.of(plan: Yard, track: TrackId) -> Gauge {
  length: Int = plan.tracks[track].length
  var lengths = [0; 16], wagon_lengths = List<Int>(), pair_lengths = [u32(0); 256]
  for id, kind in plan.kinds {
    lengths[id] = if kind.barred_from.has(track) { length + 1 } else { kind.length }
    if id != yard.engine { wagon_lengths.grow_by(kind.count, lengths[id]) }
  }

  for pair in 0..256 {
    pair_lengths[pair] = u32(lengths[pair / 16] + lengths[pair % 16])
  }

  Gauge {
    length,
    engine_length: lengths[yard.engine],
    wagon_lengths: wagon_lengths.sorted(),
    pair_lengths,
  }
}

// The yard that outlines move in. Its wagons are all as short as the shortest, and have no bars.
fn outline_yard(plan: Yard) -> Yard {
  wagon = Kind {
    name: "wagon",
    count: wagon_count(plan),
    length: plan.kinds[1..].map(kind => kind.length).min() else 1,
  }

  Yard { tracks: plan.tracks, kinds: [plan.kinds[yard.engine], wagon] }
}

pub inline fn outline_of(arrangement: Arrangement) -> Arrangement {
  Arrangement { ..arrangement, vehicles: packed.blanked(arrangement.vehicles) }
}

fn line_of(move: Move) -> Line {
  if move.heading is :east { (move.source, move.target) } else { (move.target, move.source) }
}

fn Shape.place_of(self, line: Line) -> u8 {
  u8(@lines.find(line) else panic("a move and its undoing work the same line"))
}

fn wagon_count(plan: Yard) -> Int { plan.kinds[1..].sum(kind => Int(kind.count)) }

// Counts the different orders that the wagons can be put in.
fn order_count(plan: Yard) -> Int {
  var orders = 1, placed = 0
  for kind in plan.kinds[1..] {
    for alike in 1..=kind.count {
      placed += 1
      orders = orders * placed / alike
    }
  }

  orders
}

// Counts the shapes that fit the tracks, whether or not the engine can bring them about.
fn Atlas.shape_bound(self) -> Int {
  // Item n is the number of ways to put n wagons on the tracks so far.
  var without_engine = [0; 15], with_engine = [0; 15]
  without_engine[0] = 1
  total = wagon_count(@plan)
  for gauge in @gauges {
    (earlier_without, earlier_with) =
      (replace(edit without_engine, [0; 15]), replace(edit with_engine, [0; 15]))
    for here in 0..=total {
      room = gauge.length - gauge.wagon_lengths[..here].sum()
      if room < 0 { break }
      places = if room >= gauge.engine_length { here + 1 } else { 0 }
      for before in 0..=total - here {
        without_engine[before + here] += earlier_without[before]
        with_engine[before + here] += earlier_with[before] + places * earlier_without[before]
      }
    }
  }

  with_engine[total]
}

// The rest of this file says what an atlas's claims mean.

spec fn is_blank(outline: Arrangement) -> Bool {
  packed.blanked(outline.vehicles) == outline.vehicles
}

// For each arrangement of one shape, the swap makes the move, and gives one of the other shape.
spec fn carries(swap: Swap, move: Move, from: Arrangement, to: Arrangement) -> Bool {
  opaque
  every word: u64 {
    if packed.blanked(word) == from.vehicles {
      Arrangement { ..from, vehicles: word }.leads_to(move, Arrangement {
        ..to,
        vehicles: swap.apply(word),
      }) and packed.blanked(swap.apply(word)) == to.vehicles
    }
  }
}

spec fn Inlet.leads(self, from: Arrangement, to: Arrangement) -> Bool {
  opaque
  if to.is_valid() {
    carries(@swap, @move, from, to) and @swap.takes_from(@old_positions)
  }
}

// It also says where to find the first four vehicles on the move's target afterward.
spec fn Exit.leads(self, from: Arrangement, to: Arrangement) -> Bool {
  opaque
  if from.is_valid() {
    carries(@swap, @move, from, to)
      and @target == @move.target
      and @target_shift == 4 * packed.sum_below(to.sizes, @move.target)
      and every i in 0..4 {
        packed.nibble(u64(@padding), i) == if i < to.size(@move.target) { 0 } else { 15 }
      }
  }
}
