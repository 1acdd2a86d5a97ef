import random
import ./model
import ./samples { no_limit }
import ./sweep { Sweep }
import ./untuned { any_dials }

fn Layer.list(self, atlas: Atlas) -> List<Arrangement> {
  @blocks.flat_map(block => block.groups.flat_map(group => {
    outline = atlas.shapes[group.shape].outline
    block.words[group.start..group.end].map(vehicles => Arrangement { ..outline, vehicles })
  }))
}

test "each layer has just what a Sweep's frontier has" (seed: u64) {
  var rng = random.new(seed)
  (plan, origin) = model.any_yard(edit rng, 6, rng.between(2, 14))
  origins = [Arrangement.of(origin)]
  var atlas = Atlas.of(plan, any_dials(edit rng))
  var expected = Sweep.new(origins)
  var previous = Layer.empty()
  var frontier = Layer.of(edit atlas, origins)
  while frontier.size > 0 and expected.size < 1000 and expected.depth < 12 {
    expected.advance(atlas.rules, no_limit)
    room = expected.frontier.size
    expect frontier.next(edit atlas, edit previous, room - 1) is none

    var next = frontier.next(edit atlas, edit previous, room) else panic("there's just enough room")
    expect next.size == room and Set.of(next.list(atlas)) == Set.of(expected.frontier)

    // With no suspect refused, only a fair move can keep out what isn't a neighbor.
    next.make_filters(1000)
    ahead = Set.of(frontier.neighbors_in(atlas, next, _ => true).map(member => member.arrangement))
    var neighbors = Set<Arrangement>()
    for from in frontier.list(atlas) {
      atlas.rules.each_move(from, move => { neighbors.add(from.after(move)) })
    }

    expect ahead.has_all(Set.of(expected.frontier)) and neighbors.has_all(ahead)
    previous = replace(edit frontier, next)
  }
}
