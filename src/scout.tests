import random
import ./description
import ./model
import ./packed { Arrangement }
import ./samples { no_limit }
import ./sweep { Sweep }
import ./yard { Layout, Yard }

// Compares layers until the searches have reached more than `size` arrangements, and returns how
// many they have.
fn compare_with_sweep(edit scout: Scout, plan: Yard, origin: Layout, size: Int) -> Int {
  var atlas = Atlas.of(plan), expected = Sweep.new([Arrangement.of(origin)])
  scout.begin(atlas.spot(Arrangement.of(origin)))
  while expected.size <= size and not expected.frontier.is_empty() {
    expected.advance(atlas.rules, no_limit)
    scout.advance(edit atlas)
    expect scout.size == expected.size
    expect Set.of(scout.frontier().map(spot => atlas.arrangement(spot)))
      == Set.of(expected.frontier)
  }

  scout.size
}

test "each layer has just what a Sweep's frontier has" (seed: u64) {
  var rng = random.new(seed), scout = Scout.new()
  (plan, origin) = model.any_yard(edit rng, 6, rng.between(2, 14))
  _ = compare_with_sweep(edit scout, plan, origin, 500)
}

// Neither bridge takes both wagons, so it's two moves along the same line to bring them over.
test "it goes on along a line if bars kept it from reaching all of it at once" {
  parsed = description.parse("""
    track west 3
    track high 1
    track low 1
    track east 3
    switch west | high low
    switch high low | east
    wagon crane
    wagon tank
    bar crane from low
    bar tank from high
    goal east: crane engine tank
    """)
  var scout = Scout.new()
  _ = compare_with_sweep(edit scout, parsed.yard, [[1, 0, 2], [], [], []], 1000)
}

test "that's still so when its table has to grow, and when it's used again" {
  parsed = samples.inglenook()
  start = samples.start_of(parsed)
  var scout = Scout.new()
  for _ in 0..2 {
    expect compare_with_sweep(edit scout, parsed.yard, start, 20_000) > 20_000
  }
}
