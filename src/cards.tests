import ./description
import ./yard { Heading, Layout, Move }

// Four tracks in a straight line, so that a train from one end to the other passes over two.
const line = """
  track w 4
  track x 1
  track y 1
  track e 4
  switch w | x
  switch x | y
  switch y | e
  wagon a
  wagon b
  goal x:
  """

// Returns the line that's printed for a move between the ends, with its columns closed up.
fn wording(west: yard.Rake, east: yard.Rake, heading: Heading, count: Size) -> Text {
  parsed = description.parse(line)
  start: Layout = [west, [], [], east]
  (source, target) = if heading is :east { (0, 3) } else { (3, 0) }
  answer =
    referee.replay(parsed.yard, start, parsed.goal, [Move { source, heading, target, count }])
  moves(parsed.yard, "", answer).words().list().join(" ")
}

test wording {
  [1, 0], [2], :east, 1   => "1. Run east over x, y to e alone e: engine b"
  [2], [0, 1], :west, 1   => "1. Run west over y, x to w alone w: b engine"
  [1, 0, 2], [], :east, 3 => "1. Run east over x, y to e with a b e: a engine b"
  [], [2, 0, 1], :west, 2 => "1. Run west over y, x to w with b w: b engine"
  [0, 1, 2], [], :east, 2 => "1. Go east over x, y to e, set out a b w: engine"
  [], [1, 2, 0], :west, 1 => "1. Go west over y, x to w, set out a e: b engine"
  [0], [1, 2], :west, 2   => "1. Go east over x, y to e, pick up a b w: engine a b"
  [1, 2], [0], :east, 1   => "1. Go west over y, x to w, pick up b e: b engine"
}
