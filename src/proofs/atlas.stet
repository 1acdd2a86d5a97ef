// Why a move that's been worked out on an outline is right for all of its arrangements.
part of atlas

// The move leads from one outline to the other, unless they have too many vehicles.
spec fn is_link(from: Arrangement, move: Move, to: Arrangement) -> Bool {
  opaque
  from.can_cut(move) and packed.is_exchanged(from, move, to)
}

spec fn comes_from_one_of(shapes: [Shape], inlet: Inlet, outline: Arrangement) -> Bool {
  inlet.from < shapes.size
    and inlet.leads(shapes[inlet.from].outline, outline)
    and if outline.is_valid() { is_link(shapes[inlet.from].outline, inlet.move, outline) }
}

proof fn swap_carries_all(swap: Swap, move: Move, from: Arrangement, to: Arrangement) {
  require is_link(from, move, to), swap.is_for(from.sizes, move)
  claim carries(swap, move, from, to)

  prove every word: u64 {
    if packed.blanked(word) == from.vehicles {
      Arrangement { ..from, vehicles: word }.leads_to(move, Arrangement {
        ..to,
        vehicles: swap.apply(word),
      }) and packed.blanked(swap.apply(word)) == to.vehicles
    }
  } by {
    packed.swap_follows_example(swap, move, from, to, word)
  }
}
