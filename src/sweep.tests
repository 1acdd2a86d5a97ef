import random
import ./description
import ./model
import ./referee

test "each frontier is the model's, and each way back is a shortest one" (seed: u64) {
  var rng = random.new(seed)
  (plan, origin) = model.any_yard(edit rng, 4, 3)
  rules = Rules.of(plan)
  distances = model.distances(plan, [origin])
  var sweep = Sweep.new([Arrangement.of(origin)])
  while not sweep.frontier.is_empty() {
    for found in sweep.frontier {
      expect distances.get(found.layout(origin.size)) == sweep.depth
    }

    sweep.advance(rules, distances.size)
  }

  expect sweep.size == distances.size
  goal: yard.Goal = origin.map(rake => some(rake))
  for (layout, distance) in rng.sample(
    distances.map((layout, n) => (layout, n)),
    min(3, distances.size),
  ) {
    way = sweep.way_back(rules, Arrangement.of(layout))
    expect referee.replay(plan, layout, goal, way).par() == distance
  }
}

test "it fails once it's over its limit" {
  plan = description.parse("track a 1\ntrack b 1\ntrack c 1\nswitch a | b c\ngoal a:").yard
  var sweep = Sweep.new([Arrangement.of([[0], [], []])])
  expect sweep.advance(Rules.of(plan), 2) fails OverLimit {}
}

test "it keeps one of each origin, when there's more than a batch of them" {
  batch_size = 1 << Dials {}.batch_bits
  origins = List.filled_by(batch_size + 10, i => {
    Arrangement { vehicles: u64(i % (batch_size + 5)), sizes: 1 }
  })

  expect Sweep.new(origins).frontier.size == batch_size + 5
}
