import random
import ./model
import ./referee
import ./yard { Layout }

fn moves_from(plan: Yard, layout: Layout) -> List<Move> {
  var found = List<Move>()
  Rules.of(plan).each_move(Arrangement.of(layout), move => found.push(move))
  found
}

fn after(layout: Layout, move: Move) -> Layout {
  Arrangement.of(layout).after(move).layout(layout.size)
}

// Checks each layout on a random walk through a random yard, which is small or of the largest size.
fn walk(seed: u64, is_large: Bool, check: fn(Yard, Layout, [Move])) {
  var rng = random.new(seed)
  (plan, start) = if is_large {
    model.any_yard(edit rng, 16, 14)
  } else {
    model.any_yard(edit rng, 5, 6)
  }

  var layout = start
  for _ in 0..5 {
    found = moves_from(plan, layout)
    check(plan, layout, found)
    layout = after(layout, rng.choice(found) else return)
  }
}

test "it finds just the moves that the model does" (seed: u64, is_large: Bool) {
  walk(seed, is_large, (plan, layout, found) => {
    expect Set.of(found.map(move => after(layout, move))) == model.neighbors(plan, layout)
  })
}

test "every move can be undone" (seed: u64, is_large: Bool) {
  walk(seed, is_large, (plan, layout, found) => {
    for move in found {
      expect moves_from(plan, after(layout, move)).has(move.undone())
    }
  })
}

test "the referee allows these moves and no others" (seed: u64) {
  walk(seed, false, (plan, layout, found) => {
    for source, rake in layout {
      for target in 0..layout.size {
        for count in 1..=rake.size {
          for heading in Heading.all {
            move = Move { source, heading, target, count }
            played: Layout? = referee.play(plan, layout, move).after catch _ { none }
            expect played == if found.has(move) { some(after(layout, move)) } else { none }
          }
        }
      }
    }
  })
}
