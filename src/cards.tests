import ./description
import ./samples
import ./yard { Heading, Layout, Move }

// Four tracks in a straight line, so that a train from one end to the other passes over two.
const line = """
  track w 4
  track x 1
  track y 1
  track e 4
  switch w | x
  switch x | y
  switch y | e
  wagon a
  wagon b
  goal x:
  """

// Returns the line that's printed for a move between the ends, with its columns closed up.
fn wording(west: yard.Rake, east: yard.Rake, heading: Heading, count: Size) -> Text {
  parsed = description.parse(line)
  start: Layout = [west, [], [], east]
  (source, target) = if heading is :east { (0, 3) } else { (3, 0) }
  answer =
    referee.replay(parsed.yard, start, parsed.goal, [Move { source, heading, target, count }])
  moves(parsed.yard, "", answer).words().list().join(" ")
}

test wording {
  [1, 0], [2], :east, 1   => "1. Run east over x, y to e alone e: engine b"
  [2], [0, 1], :west, 1   => "1. Run west over y, x to w alone w: b engine"
  [1, 0, 2], [], :east, 3 => "1. Run east over x, y to e with a b e: a engine b"
  [], [2, 0, 1], :west, 2 => "1. Run west over y, x to w with b w: b engine"
  [0, 1, 2], [], :east, 2 => "1. Go east over x, y to e, set out a b w: engine"
  [], [1, 2, 0], :west, 1 => "1. Go west over y, x to w, set out a e: b engine"
  [0], [1, 2], :west, 2   => "1. Go east over x, y to e, pick up a b w: engine a b"
  [1, 2], [0], :east, 1   => "1. Go west over y, x to w, pick up b e: b engine"
}

// Returns the card for a task that's already done, unless its description is refused.
fn card_for(wagon: Str, lines: Str) -> Text? {
  parsed = description.parse("track a 2\ntrack b 2\nwagon {wagon}\n{lines}") catch _ { return none }
  start = samples.start_of(parsed)
  card(parsed.yard, "Task", referee.replay(parsed.yard, start, parsed.goal, []))
}

test "a track with a wagon never reads like one without, whichever of a card's words names it" {
  sample = card_for("van", "start a: engine van\ngoal b:") else panic("van is a good name")
  for name in sample.words() {
    text =
      card_for(name, "start a: engine\nstart b: {name}\ngoal b: {name}\ntrack c 1") else continue
    [_, .., with_wagon, without, _] =
      text.lines().map(row => row.words().list()) else panic("it has rows")
    expect with_wagon[2] != without[2] and with_wagon[3] != without[3]
  }
}
