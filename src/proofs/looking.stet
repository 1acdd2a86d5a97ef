// How far each loop in looking.stet has got, and the lemmas that it needs.
part of layer

proof fn stays_filtered(before: [u64], after: [u64], words: [u64], group: Group) {
  require has_filter(before, words, group), bloom.only_gains(before, after)
  claim has_filter(after, words, group)
}

spec fn has_followed_word(
  atlas: Atlas,
  inlet: Inlet,
  word: u64,
  filter: [u64],
  found: [Member],
) -> Bool {
  every next: Arrangement {
    if bloom.lets_through(filter, inlet.swap.apply(word)) and brings(atlas, inlet, word, next) {
      names(found, next)
    }
  }
}

spec fn Layer.has_followed(
  self,
  atlas: Atlas,
  inlet: Inlet,
  bin: Int,
  filter: [u64],
  found: [Member],
) -> Bool {
  every word: u64 {
    if @sends(atlas, inlet, bin, word) { has_followed_word(atlas, inlet, word, filter, found) }
  }
}

proof fn joining_keeps_names(parts: [List<Member>]) {
  claim every next: Arrangement {
    if any part in parts { names(part, next) } { names(parts.flat_map(part => part), next) }
  }

  if parts.size > 0 {
    earlier = parts[..parts.size - 1]
    joining_keeps_names(earlier)
  }
}

spec fn lists_neighbors(shapes: [ShapeId], atlas: Atlas, group: Group) -> Bool {
  group.shape < atlas.shapes.size
    and every inlet in atlas.shapes[group.shape].inlets { shapes.has(inlet.from) }
}
