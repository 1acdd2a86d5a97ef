// The keys come from a small range, so that many are repeated, and use the top vehicle's nibble.
fn key_for(byte: u8) -> Arrangement {
  Arrangement { vehicles: u64(byte & 15) << 56, sizes: u64(byte >> 4) + 1 }
}

test "it agrees with a Map that keeps each key's first mark" (batches: List<(List<u8>, Nibble)>) {
  var table = Seen.new(), model = Map<Arrangement, Nibble>(), fresh = List<Arrangement>()
  for (bytes, mark) in batches {
    keys = bytes.map(byte => key_for(byte))
    table.add_all(keys, mark, edit fresh)
    for key in keys { _ = model.get_or_insert(key, mark) }
  }

  expect fresh == model.keys()
  for byte in 0..256 {
    expect table.mark(key_for(u8(byte))) == model.get(key_for(u8(byte)))
  }
}
