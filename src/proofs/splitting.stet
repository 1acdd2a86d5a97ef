// How far the loops in splitting.stet have got, and the lemma that they need.
part of layer

spec fn is_labeled(
  labels: [u16],
  words: [u64],
  bounds: [Size],
  run: Int,
  end: Int,
  kind: KindId,
) -> Bool {
  0 <= run < bounds.size
    and bounds[0] <= bounds[run] <= end <= min(words.size, bounds[0] + labels.size)
    and every at in bounds[run]..end {
      labels[at - bounds[0]] == packed.first_position(words[at], kind) * (bounds.size - 1) + run
    }
}

proof fn starts_grow(starts: [Size], runs: [u16]) {
  require are_starts(starts, runs)
  claim every high in 0..starts.size {
    every low in 0..=high { starts[low] <= starts[high] }
  }
}
