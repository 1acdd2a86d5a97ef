import ./model
import ./samples { no_limit }
import ./search { Outgrown, OverLimit }
import ./session { any_setting }
import ./untuned

test "an open goal is drawn at just the pars where the model has one" (seed: u64) {
  setting = any_setting(seed)
  var rng = random.new(seed), lottery = Lottery.new(setting.pattern)
  var atlas = Atlas.of(setting.plan, untuned.any_dials(edit rng))
  start = Arrangement.of(setting.start)
  lottery.rule_out(start)
  lottery.reissue_tickets(edit rng)
  draws = draw_goals(edit atlas, start, lottery, setting.pars, :open, no_limit)
  goals = setting.open_goals_after([setting.start])
  expect Set.of(draws.map(drawn => Int(drawn.way.size))) == Set.of(goals.values())
  for drawn in draws {
    end = drawn.goal.layout(setting.plan.tracks.size)
    expect goals.get(model.open_goal(setting.pattern, end)) == drawn.way.size
  }
}

fn unless_over_limit(draw: fn() -> List<Drawn> fails OverLimit | Outgrown) -> List<Drawn>? {
  draw() catch OverLimit { .. } { return none }
}

test "both searches draw the same goals and ways, card after card" (seed: u64) {
  var rng = random.new(seed)
  (plan, layout) = model.any_yard(edit rng, 5, rng.between(2, 14))
  var atlas = Atlas.of(plan, untuned.any_dials(edit rng)), start = Arrangement.of(layout)
  var lottery = Lottery.new(model.goal_like(edit rng, layout))
  (pars, limit) = (Pars { low: 1, high: rng.between(1, 9) }, rng.between(1, 3000))
  ending = each(Ending.all)
  for _ in 0..3 {
    lottery.rule_out(start)
    lottery.reissue_tickets(edit rng)
    expected = unless_over_limit(
      () => draw_goals_with<Sweep>(edit atlas, start, lottery, pars, ending, limit)
    )
    expect expected == unless_over_limit(
      () => draw_goals_with<ShapeSweep>(edit atlas, start, lottery, pars, ending, limit)
    )
    expect expected
      == unless_over_limit(() => draw_goals(edit atlas, start, lottery, pars, ending, limit))
    some([.., farthest]) = expected else return
    start = farthest.goal
  }
}
