import random
import ./description
import ./model
import ./samples

test "the inlets let an arrangement make just its fair moves" (seed: u64, is_large: Bool) {
  var rng = random.new(seed)
  (plan, layout) =
    model.any_yard(edit rng, if is_large { 16 } else { 5 }, if is_large { 14 } else { 6 })
  start = Arrangement.of(layout)
  var atlas = Atlas.of(plan), fair = Set<Move>(), admitted = Set<Move>()
  atlas.rules.each_move(start, move => { fair.add(move) })

  own = atlas.add(start)
  atlas.chart(own)
  for next in atlas.shapes[own].inlets.map(inlet => inlet.from) {
    atlas.chart(next)
    for inlet in atlas.shapes[next].inlets {
      if inlet.from == own and atlas.lets_in(inlet, start) { admitted.add(inlet.move) }
    }
  }

  expect admitted == fair
}

test "a spot's neighbors are where its fair moves lead, however it was reached" (
  seed: u64,
  is_large: Bool,
) {
  var rng = random.new(seed)
  (plan, layout) =
    model.any_yard(edit rng, if is_large { 16 } else { 5 }, if is_large { 14 } else { 6 })
  var atlas = Atlas.of(plan), spot = atlas.spot(Arrangement.of(layout))
  for _ in 0..10 {
    atlas.chart(spot.shape)
    neighbors = atlas.neighbors(spot)
    expect Set.of(neighbors.map(next => atlas.arrangement(next).layout(layout.size)))
      == model.neighbors(plan, atlas.arrangement(spot).layout(layout.size))
    spot = rng.choice(neighbors) else return
  }
}

test "a yard has no more shapes than its bound" (seed: u64) {
  var rng = random.new(seed)
  (plan, _) = model.any_yard(edit rng, 4, 3)
  outlines = Set.of(model.all_layouts(plan).map(layout => outline_of(Arrangement.of(layout))))
  expect outlines.size <= Atlas.of(plan).shape_bound()
}

test "shapes suit a cramped yard, but not a roomy one or one whose wagons are all alike" {
  cramped = "track a 5\ntrack b 9\ntrack c 4\ngoal a:\n"
  more_tracks = List.filled_by(13, i => "track t{i} 9\n").join("")
  wagons = samples.fourteen_wagons(_ => 1)
  expect Atlas.of(description.parse("{cramped}{wagons}").yard).pays()
  expect not Atlas.of(description.parse("{cramped}{more_tracks}{wagons}").yard).pays()
  expect not Atlas.of(description.parse("{cramped}wagon coal count 14").yard).pays()
}
