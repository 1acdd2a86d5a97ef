import random
import ./model
import ./sweep { Sweep }

fn Layer.list(self, atlas: Atlas) -> List<Arrangement> {
  @blocks.flat_map(block => block.groups.flat_map(group => {
    outline = atlas.shapes[group.shape].outline
    block.words[group.start..group.end].map(vehicles => Arrangement { ..outline, vehicles })
  }))
}

test "each layer has just what the plain sweep's frontier has" (seed: u64) {
  var rng = random.new(seed)
  (plan, origin) = model.any_yard(edit rng, 6, rng.between(2, 14))
  origins = [Arrangement.of(origin)]
  var atlas = Atlas.of(plan), plain = Sweep.new(origins), previous = Layer.empty()
  var frontier = Layer.of(edit atlas, origins)
  while frontier.size > 0 and plain.size < 1000 and plain.depth < 12 {
    plain.advance(atlas.rules, Int.max_value())
    room = plain.frontier.size
    expect frontier.next(edit atlas, previous, room - 1) is none

    next = frontier.next(edit atlas, previous, room) else panic("there's just enough room")
    expect next.size == room and Set.of(next.list(atlas)) == Set.of(plain.frontier)
    previous = replace(edit frontier, next)
  }
}
