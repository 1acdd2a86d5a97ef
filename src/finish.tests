import random
import ./description
import ./model
import ./samples { no_limit }

test "it lists and recognizes just the layouts that meet the goal" (seed: u64) {
  var rng = random.new(seed)
  (plan, layout) = model.any_yard(edit rng, 4, 4)
  goal = model.goal_like(edit rng, layout)
  layouts = model.all_layouts(plan)
  expected = layouts.filter(each_one => model.meets(each_one, goal))

  found = list(plan, goal, 1_000_000) else panic("the budget is ample")
  expect found.map(end => end.layout(goal.size)).sorted() == expected.sorted()
  expect list(plan, goal, expected.size) == found
  expect list(plan, goal, expected.size - 1) is none
  for other in layouts {
    expect (first_in([Arrangement.of(other)], goal) is not none) == model.meets(other, goal)
  }
}

// The cards that a seed deals depend on this.
test "it lists them in the order of their layouts" (seed: u64) {
  var rng = random.new(seed)
  (plan, layout) = model.any_yard(edit rng, rng.between(2, 16), rng.between(2, 14))
  goal = model.goal_like(edit rng, layout)
  found = list(plan, goal, 2000) else return
  layouts = found.map(end => end.layout(goal.size))
  expect layouts.has(layout)
  for i, other in layouts {
    expect model.is_legal(plan, other) and model.meets(other, goal)
    expect other.flatten().sorted() == layout.flatten().sorted()
    expect i == 0 or layouts[i - 1] < other
  }
}

test "a lister that's asked again and again refuses just the budgets that are too low" (seed: u64) {
  var rng = random.new(seed)
  (plan, layout) = model.any_yard(edit rng, 5, 5)
  goal = model.goal_like(edit rng, layout)
  expected = list(plan, goal, no_limit) else panic("the budget is ample")
  var lister = Lister.of(plan, goal)
  for budget in [0, rng.below(expected.size), expected.size - 1, expected.size, expected.size - 1] {
    expect lister.list(budget) == if budget < expected.size { none } else { some(expected) }
  }
}

test "a goal that's met in too many ways is refused without listing any" {
  wagons = samples.fourteen_wagons(_ => 1)
  parsed = description.parse("track a 20\ntrack b 20\n{wagons}goal b:")
  expect list(parsed.yard, parsed.goal, 10_000_000_000) is none
}

test "a goal that has billions of dead ends, and nothing else, has no arrangements" {
  wagons = samples.fourteen_wagons(_ => 1)
  parsed = description.parse("track a 20\ntrack b 20\n{wagons}bar w13 from a\ngoal b:")
  expect list(parsed.yard, parsed.goal, 1000) == []
}

test "a goal that leaves too little room for the other vehicles has no arrangements" {
  parsed = description.parse("track a 1\ntrack b 1\nwagon van\ngoal b:")
  expect list(parsed.yard, parsed.goal, 1) == []
  expect list(parsed.yard, parsed.goal, 0) == []
}
