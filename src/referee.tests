import ./description

// lead - middle - far is a straight line, with a spur off the east end of the lead.
const line = """
  track lead 4
  track middle 3
  track far 3
  track spur 2
  switch lead | middle spur
  switch middle | far
  wagon a
  wagon b
  wagon c
  goal lead:
  """

const lead = 0
const middle = 1
const far = 2
const spur = 3

fn yard_with(lines: Str) -> Yard { description.parse("{line}\n{lines}").yard }

fn east(source: TrackId, target: TrackId, count: Size) -> Move {
  Move { source, heading: :east, target, count }
}

fn west(source: TrackId, target: TrackId, count: Size) -> Move {
  Move { source, heading: :west, target, count }
}

test "the engine sets out, picks up and runs" {
  plan = yard_with("")
  set_out = play(plan, [[0, 1, 2], [], [], [3]], east(lead, spur, 1))
  expect set_out.job is :set_out and set_out.after == [[0, 1], [], [], [2, 3]]

  pick_up = play(plan, set_out.after, west(spur, lead, 2))
  expect pick_up.job is :pick_up and pick_up.after == [[0, 1, 2, 3], [], [], []]

  run = play(plan, [[1, 2, 0], [], [3], []], east(lead, far, 2))
  expect run.job is :run and run.via == [middle] and run.after == [[1], [], [2, 0, 3], []]
}

test "a track can't be overfilled" {
  expect play(yard_with(""), [[0, 1, 2], [], [], [3]], east(lead, spur, 2)) fails :too_long
  expect play(
    yard_with("engine length 2"),
    [[0, 1, 2], [], [], [3]],
    west(spur, lead, 1),
  ) fails :too_long
}

test "wagons don't move by themselves" {
  expect play(yard_with(""), [[0], [1], [2], [3]], east(middle, far, 1)) fails :no_engine
}

test "a train can't pass a wagon, or leave the rails" {
  plan = yard_with("")
  expect play(plan, [[0, 1], [2], [], [3]], east(lead, far, 1)) fails :no_route
  expect play(plan, [[], [0, 1], [2], [3]], east(middle, spur, 1)) fails :no_route
  expect play(plan, [[0, 1], [2], [], [3]], west(lead, spur, 1)) fails :no_route
}

test "a move needs two tracks and something to move" {
  move = each(east(lead, lead, 1), east(lead, spur, 0), east(lead, spur, 3), east(lead, 9, 1))
  expect play(yard_with(""), [[0, 1], [2], [], [3]], move) fails :not_a_move
}

test "a barred vehicle can work a spur from outside, but can't enter a track" {
  plan = yard_with("bar engine from spur middle")
  layout: Layout = [[0, 1], [], [2], [3]]
  expect play(plan, layout, east(lead, spur, 1)).job is :set_out
  expect play(plan, [[0], [], [2], [3]], east(lead, spur, 1)) fails :barred
  expect play(plan, layout, east(lead, middle, 1)) fails :barred
  expect play(plan, layout, east(lead, far, 1)) fails :no_route
}

test "bars hold for the engine and the wagons that go back with it" {
  plan = yard_with("bar {each("engine", "a")} from middle")
  expect play(plan, [[0, 1, 2], [], [], [3]], east(lead, far, 1)) fails :no_route
  expect play(plan, [[0, 1], [], [2], [3]], west(far, lead, 1)) fails :no_route
  expect play(plan, [[0, 1, 2], [], [], [3]], east(lead, middle, 1)) fails :barred
  expect play(plan, [[0, 1], [2], [], [3]], west(middle, lead, 1)) fails :barred
}

test "bars don't hold for a wagon that's left behind the engine" {
  plan = yard_with("bar a from middle")
  expect play(plan, [[1, 0, 2], [], [], [3]], east(lead, far, 1)).job is :set_out
  expect play(plan, [[1, 0], [2], [], [3]], west(middle, lead, 1)).job is :pick_up
}

test "an answer has to end at the goal" {
  plan = yard_with("")
  start: Layout = [[0, 1], [2], [], [3]]
  goal: Goal = [none, none, none, [1, 3]]
  expect replay(plan, start, goal, [east(lead, spur, 1)]).par() == 1
  expect replay(plan, start, goal, []) fails :misses_goal
  expect replay(plan, start, goal, [east(lead, middle, 1)]) fails :misses_goal
}

test "an answer can't begin with an overfull track" {
  expect replay(
    yard_with(""),
    [[0], [], [], [1, 2, 3]],
    [none, none, none, none],
    [],
  ) fails :too_long
}

test "an answer has just the yard's own vehicles and tracks" {
  start = each<Layout>(
    [[0, 1], [2], [], []],
    [[0, 1], [2], [1], [3]],
    [[0, 1], [2], [], [2]],
    [[0, 1], [2], [0], [3]],
    [[0, 1], [2], [4], [3]],
    [[0, 1], [2], [3]],
  )
  expect replay(yard_with(""), start, [none, none, none, none], []) fails :wrong_stock
}
