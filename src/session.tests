import ./description
import ./model
import ./par_range { Pars }
import ./samples { no_limit }
import ./search { OverLimit }
import ./yard { Move }

pub data Setting { plan: Yard, start: Layout, pattern: Goal, pars: Pars, seed: u64 }

// The start needn't fit the pattern.
pub fn any_setting(seed: u64) -> Setting {
  var rng = random.new(seed)
  (plan, start) = model.any_yard(edit rng, 4, 3)
  other = rng.choice(model.distances(plan, [start]).keys()) else panic("it has the start")
  low = rng.between(1, 4)
  pars = Pars { low, high: low + rng.below(6) }
  Setting { plan, start, pattern: model.goal_like(edit rng, other), pars, seed }
}

fn Setting.deal(
  self,
  cards: Int,
  limit: Int = no_limit,
  last_ending: Ending = :exact,
) -> List<Answer> {
  var rng = random.new(@seed)
  deal(@plan, @start, @pattern, limit, Order { pars: @pars, cards, last_ending }, edit rng)
}

// Deals as many cards as it can, up to `most`.
fn Setting.deal_up_to(self, most: Int) -> List<Answer> {
  @deal(most) catch NoGoalLeft { card } {
    if card == 1 { List<Answer>() } else { @deal(card - 1) }
  }
}

// Returns the model's goals for the next card, with their pars.
fn Setting.goals_after(self, earlier: [Layout]) -> Map<Layout, Int> {
  var goals = model.distances(@plan, earlier.last_items(1), @pars.high)
  goals.retain((goal, par) => {
    @pars.low <= par <= @pars.high and model.is_new_goal(@pattern, earlier, goal)
  })

  goals
}

// The same for an open card. A goal's par is that of the nearest layout that meets it.
pub fn Setting.open_goals_after(self, earlier: [Layout]) -> Map<Goal, Int> {
  reached = model.distances(@plan, earlier.last_items(1), @pars.high)
  var goals = Map<Goal, Int>()
  for layout, moves in reached {
    if not model.is_new_goal(@pattern, earlier, layout) { continue }
    edit par = goals.get_or_insert(model.open_goal(@pattern, layout), moves)
    par = min(par, moves)
  }

  goals.retain((_, par) => par >= @pars.low)
  goals
}

fn check_against_model(setting: Setting, most: Int) {
  answers = setting.deal_up_to(most)
  var earlier: List<Layout> = [setting.start]
  for i, card in answers {
    end = card.goal.map(rake => rake else panic("a goal gives every track"))
    expect card.start == earlier[i] and setting.goals_after(earlier).get(end) == card.par()
    check_open_end(setting, answers[..i], earlier)
    earlier.push(end)
  }

  expect answers.size == most or setting.goals_after(earlier).is_empty()
  check_open_end(setting, answers, earlier)
}

// Deals the same cards again with an open one after them, which has to be as the model says.
fn check_open_end(setting: Setting, before: [Answer], earlier: [Layout]) {
  goals = setting.open_goals_after(earlier)
  count = before.size + 1
  answers = setting.deal(count, last_ending: :open) catch NoGoalLeft { card } {
    expect card == count and goals.is_empty()
    return
  }

  expect answers.size == count and answers[..before.size] == before
  last = answers[before.size]
  expect last.start == earlier[before.size] and goals.get(last.goal) == last.par()
}

test "each card has one of the model's goals at its par, until the model has none" (seed: u64) {
  check_against_model(any_setting(seed), 8)
}

test "so does each card at a low par, in a yard of any size" (seed: u64) {
  var rng = random.new(seed)
  (plan, start) = model.any_yard(edit rng, yard.max_tracks, yard.max_wagons)
  pattern = model.goal_like(edit rng, rng.choice(model.neighbors(plan, start).keys()) else start)
  check_against_model(Setting { plan, start, pattern, pars: Pars { low: 1, high: 2 }, seed }, 3)
}

test "a session needs just the limit that its largest card does" (seed: u64) {
  setting = any_setting(seed)
  answers = setting.deal_up_to(4)
  sizes = answers.map(card => {
    model.distances(setting.plan, [card.start]).count((_, par) => par <= setting.pars.high)
  })

  least = sizes.max() else return
  expect setting.deal(answers.size, least) == answers
  expect setting.deal(answers.size, least - 1) fails OverLimit {}
}

test "an open card needs the same limit as any other" (seed: u64) {
  setting = any_setting(seed)
  answers = setting.deal(1, last_ending: :open) catch NoGoalLeft { .. } { return }
  least = model.distances(setting.plan, [setting.start], setting.pars.high).size
  expect setting.deal(1, least, last_ending: :open) == answers
  expect setting.deal(1, least - 1, last_ending: :open) fails OverLimit {}
}

test "pars and trains vary with the seed" {
  parsed = samples.inglenook()
  start = samples.start_of(parsed)
  pars = Pars { low: 6, high: 8 }
  firsts = List.filled_by(30, seed => {
    Setting { plan: parsed.yard, start, pattern: parsed.goal, pars, seed: u64(seed) }.deal(1)[0]
  })

  expect Set.of(firsts.map(card => card.par())) == Set.of([6, 7, 8])
  expect Set.of(firsts.map(card => card.goal[1])).size >= 20
}

test "the last check refuses a card that has another par, or doesn't fit the pattern" {
  parsed = description.parse("track a 2\ntrack b 2\nswitch a | b\nwagon van\ngoal b: engine van")
  run = Move { source: 0, heading: :east, target: 1, count: 1 }
  card = referee.replay(parsed.yard, [[0], [1]], exactly([[], [0, 1]]), [run, run.undone(), run])
  pars = Pars { low: 3, high: 3 }
  expect is_as_ordered(card, parsed.goal, pars)
  expect not is_as_ordered(card, parsed.goal, Pars { low: 1, high: 2 })
  expect not is_as_ordered(card, parsed.goal, Pars { low: 4, high: 5 })
  expect not is_as_ordered(card, exactly([[], [1, 0]]), pars)
  expect not is_as_ordered(card, exactly([[1], [0]]), pars)
}
