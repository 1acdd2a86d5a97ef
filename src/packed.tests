import random

// Scatters the engine and up to 14 wagons over up to 16 tracks.
fn any_layout(edit rng: random.Rng) -> Layout {
  var layout: Layout = List.filled(rng.between(2, 16), [])
  var vehicles: yard.Rake = List.filled_by(rng.between(0, 14), _ => rng.between(1, 14))
  vehicles.push(yard.engine)
  rng.shuffle(edit vehicles)
  for kind in vehicles { layout[rng.below(layout.size)].push(kind) }
  layout
}

test "each track is a string of nibbles" {
  packed = Arrangement.of([[1, 0], [], [14, 2, 2]])
  expect packed == Arrangement { vehicles: 0x2_2e01, sizes: 0x302 }
  expect packed.string(2) == 0x22e and packed.string(1) == 0 and packed.engine_at() == 1
}

test "a layout is unchanged by packing and unpacking" (seed: u64) {
  var rng = random.new(seed)
  layout = any_layout(edit rng)
  expect Arrangement.of(layout).layout(layout.size) == layout
  expect Arrangement.of(layout).engine_at() == layout.flatten().find(yard.engine)
}

test "shifting and masking does what moving items between lists does" (
  seed: u64,
  heading: yard.Heading,
) {
  var rng = random.new(seed)
  before = any_layout(edit rng)
  for source, rake in before {
    for target in 0..before.size {
      if target == source { continue }
      var after = copy before
      for count in 1..=rake.size {
        match heading {
          :east => after[target].insert(0, after[source].remove(rake.size - count))
          :west => after[target].push(after[source].remove(0))
        }

        move = Move { source, heading, target, count }
        expect Arrangement.of(before).after(move) == Arrangement.of(after)
        expect Arrangement.of(after).after(move.undone()) == Arrangement.of(before)
      }
    }
  }
}

test "fifteen vehicles move to the sixteenth track" {
  var before: Layout = List.filled(16, []), after = copy before
  before[0] = List.filled_by(15, i => 14 - i)
  after[15] = before[0]
  move = Move { source: 0, heading: each(yard.Heading.all), target: 15, count: 15 }
  expect Arrangement.of(before).after(move).layout(16) == after
}

test "one multiplication adds up the sizes before each track" (
  places: [Nibble; 15],
  count: Nibble,
) {
  word = places[..count].sum(place => i128(1) << (4 * place))
  for i in 0..16 {
    expect nibble(running_totals(u64(word)), i) == places[..count].count(place => place < i)
  }
}
