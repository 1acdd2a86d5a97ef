import random
import ./finish
import ./model
import ./samples { no_limit }
import ./sweep { Sweep }
import ./untuned

test "each frontier has a Sweep's order" (seed: u64) {
  var rng = random.new(seed)
  (plan, layout) = model.any_yard(edit rng, 5, rng.between(3, 14))
  origins = finish.list(plan, model.goal_like(edit rng, layout), 100) else [Arrangement.of(layout)]
  dials = untuned.any_dials(edit rng)
  var atlas = Atlas.of(plan, dials), expected = Sweep.new(origins, dials)
  var found = ShapeSweep.begin(edit atlas, origins, :ordered)
  while not expected.frontier.is_empty() {
    for _ in 0..3 {
      position = rng.below(expected.frontier.size)
      expect found.frontier_at(atlas, position) == expected.frontier[position]
    }

    if expected.size > 500 or expected.depth > 12 { break }
    expected.advance(atlas.rules, no_limit)
    found.advance(edit atlas, no_limit)
  }
}
