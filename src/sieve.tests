import random
import ./description
import ./yard { Move }

// Its swap changes nothing, so that words can be added with their tags.
fn standing_inlet() -> Inlet {
  var atlas = Atlas.of(description.parse("track a 1\ntrack b 1\nswitch a | b\ngoal a:").yard)
  alone = Arrangement.of([[0], []])
  id = atlas.add(alone)
  atlas.chart(id)
  stand = Move { source: 0, heading: :east, target: 1, count: 0 }
  Inlet { ..atlas.shapes[id].inlets[0], swap: alone.swap_for(stand) }
}

// Sifts some runs of random words, which come from a range so small that many are repeated.
fn check_sifting(edit rng: random.Rng, run_size: Int) {
  var sieve = Sieve.new(true), lowest_tags = Map<u64, u16>()
  known = List.filled_by(rng.below(run_size), i => u64(3 * i))
  sieve.add(known + List.filled(row, u64(0)), 0, known.size)

  var ends = List<Size>(), expected_ends = List<Size>()
  for _ in 0..rng.between(3, 5) {
    words = List.filled_by(run_size + row, _ => u64(rng.below(3 * run_size)))
    tags = List.filled_by(run_size + row, _ => u16(rng.below(1 << 16)))
    sieve.add_moved(standing_inlet(), words, tags, 0, run_size)
    for i, word in words[..run_size] {
      if word % 3 == 0 and word / 3 < known.size { continue }
      edit lowest = lowest_tags.get_or_insert(word, tags[i])
      lowest = min(lowest, tags[i])
    }

    ends.push(sieve.size)
    expected_ends.push(known.size + lowest_tags.size)
  }

  var words = List<u64>(), tags = List<u16>()
  sieve.sift(known.size, edit ends)
  sieve.pour(known.size, edit words, edit tags)
  expect words == lowest_tags.keys() and tags == lowest_tags.values() and ends == expected_ends
}

test "it keeps the first of each new word, with its lowest tag" (seed: u64) {
  var rng = random.new(seed)
  check_sifting(edit rng, rng.between(1, 100))
}

test "it does the same with so many words that its table is fuller" {
  var rng = random.new(1)
  check_sifting(edit rng, 20_000)
}
