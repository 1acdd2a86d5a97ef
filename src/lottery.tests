import ./description
import ./model

test "just the layouts that fit the pattern and have a new train can win" (seed: u64) {
  var rng = random.new(seed)
  (plan, layout) = model.any_yard(edit rng, 4, 4)
  pattern = model.goal_like(edit rng, layout)
  layouts = model.all_layouts(plan)
  used = rng.sample(layouts, rng.below(10))
  var lottery = Lottery.new(pattern)
  for earlier in used { lottery.rule_out(Arrangement.of(earlier)) }
  for other in layouts {
    expect (lottery.winner([Arrangement.of(other)]) is not none)
      == model.is_new_goal(pattern, used, other)
  }
}

test "every goal wins some draws, in whichever order they're offered" {
  parsed = description.parse("track a 4\ntrack b 1\nwagon x\nwagon y\nwagon z\ngoal b: x")
  var candidates = model.all_layouts(parsed.yard).map(layout => Arrangement.of(layout))
  var lottery = Lottery.new(parsed.goal), rng = random.new(1), wins = Map<Arrangement, Int>()
  for _ in 0..1800 {
    lottery.reissue_tickets(edit rng)
    winner = lottery.winner(candidates) else panic("no train is used")
    rng.shuffle(edit candidates)
    expect lottery.winner(candidates) == winner
    wins.increment(winner)
  }

  expect wins.size == 18 and wins.all((_, count) => 50 <= count <= 150)
}
