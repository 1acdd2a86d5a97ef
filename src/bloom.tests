test "it suspects every word that was added" (added: List<u64>, others: List<u64>, slots: u8) {
  var filter = List.filled(1 + Int(slots), u64(0))
  add(edit filter, added.map(word => ~word))
  words = added + others
  found = suspects(filter, words + List.filled(16, u64(0)), 0, words.size, word => ~word)
  for i, word in words {
    expect found.has(i) == (i < added.size or may_have(filter, ~word))
  }
}

test "it suspects few others, whichever nibbles they differ in" {
  shift = each(0, 20, 44)
  words = List.filled_by(12_000, i => u64(i) << shift)
  var filter = List.filled(500, u64(0))
  add(edit filter, words[..2000])
  expect words[2000..].count(word => may_have(filter, word)) < 100
}
