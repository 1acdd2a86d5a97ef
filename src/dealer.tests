import random
import ./description
import ./dials { Dials }
import ./model
import ./samples { no_limit }
import ./untuned
import ./yard { Layout }

type Setting { plan: Yard, goal: Goal, home: TrackId?, pars: Map<Layout, Int> }

fn any_setting(edit rng: random.Rng) -> Setting {
  (plan, layout) = model.any_yard(edit rng, 4, 3)
  goal = model.goal_like(edit rng, layout)
  home: TrackId? = if rng.chance(0.5) { rng.below(layout.size) } else { none }
  Setting { plan, goal, home, pars: model.pars(plan, goal) }
}

// Counts the different puzzles that have a par.
fn Setting.puzzle_count(self, par: Int, home: TrackId?) -> Int {
  var puzzles = Set<List<List<Text>>>()
  for start, fewest in @pars {
    if fewest == par and (home is not some(track) or start[track] == [0]) {
      puzzles.add(model.puzzle_key(@plan, @goal, start))
    }
  }

  puzzles.size
}

test "a survey has the model's counts" (seed: u64) {
  var rng = random.new(seed), tallies = List<Tally>(), by_shapes = List<Tally>()
  setting = any_setting(edit rng)
  survey(setting.plan, setting.goal, setting.home, no_limit, tally => tallies.push(tally))
  highest = setting.pars.values().max() else panic("a layout meets the goal")
  expect tallies == List.filled_by(highest + 1, par => Tally {
    par,
    arrangements: setting.puzzle_count(par, none),
    starts: setting.puzzle_count(par, setting.home),
  })

  plan = Merged.of(setting.plan, setting.goal).plan
  survey_by_shapes(
    Atlas.of(plan),
    setting.goal,
    setting.home,
    no_limit,
    tally => by_shapes.push(tally),
  )
  expect by_shapes == tallies
}

test "a survey reaches its limit just when the model has more arrangements than that" (seed: u64) {
  var rng = random.new(seed)
  setting = any_setting(edit rng)
  (plan, goal) = (setting.plan, setting.goal)
  total = Set.of(setting.pars.map((start, _) => model.puzzle_key(plan, goal, start))).size
  survey(plan, goal, none, total, _ => {})
  expect survey(plan, goal, none, total - 1, _ => {}) fails OverLimit {}

  atlas = Atlas.of(Merged.of(plan, goal).plan)
  survey_by_shapes(atlas, goal, none, total, _ => {})
  expect survey_by_shapes(atlas, goal, none, total - 1, _ => {}) fails OverLimit {}
}

test "cards are different puzzles at the model's par, unless there are too few" (seed: u64) {
  var rng = random.new(seed)
  setting = any_setting(edit rng)
  (plan, goal, home) = (setting.plan, setting.goal, setting.home)
  highest = setting.pars.values().max() else panic("a layout meets the goal")
  for par in 1..=highest + 1 {
    available = setting.puzzle_count(par, home)
    expect deal(
      plan,
      goal,
      home,
      no_limit,
      Order { par, cards: available + 1 },
      edit rng,
    ) fails TooFew { available }
    if available == 0 { continue }

    cards = if rng.chance(0.2) { available } else { rng.between(1, min(available, 3)) }
    answers = deal(plan, goal, home, no_limit, Order { par, cards }, edit rng)
    expect Set.of(answers.map(answer => model.puzzle_key(plan, goal, answer.start))).size == cards
    expect answers.size == cards
    for answer in answers {
      expect answer.par() == par and setting.pars.get(answer.start) == par and answer.goal == goal
      if home is some(track) { expect answer.start[track] == [0] }
    }
  }
}

test "a shuffled card keeps its par, and has the yard's own wagons" (seed: u64) {
  var rng = random.new(seed)
  setting = any_setting(edit rng)
  plan = setting.plan
  par = setting.pars.values().max() else panic("a layout meets the goal")
  if par == 0 { return }

  order = Order { par, cards: 1, shuffle: true }
  [answer] =
    deal(plan, setting.goal, none, no_limit, order, edit rng) else panic("there's one card")
  expect answer.par() == par and model.pars(plan, answer.goal).get(answer.start) == par
}

test "the last check refuses a card that has another par, or doesn't begin at home" {
  parsed = description.parse("track a 2\ntrack b 2\nswitch a | b\nwagon van\ngoal b: engine van")
  run = Move { source: 0, heading: :east, target: 1, count: 1 }
  card = referee.replay(parsed.yard, [[0], [1]], parsed.goal, [run])
  order = Order { par: 1, cards: 1 }
  expect is_as_ordered(card, 0, order) and is_as_ordered(card, none, order)
  expect not is_as_ordered(card, 0, Order { ..order, par: 2 })
  expect not is_as_ordered(card, 1, order)

  coupled = referee.replay(parsed.yard, [[0, 1], []], parsed.goal, [Move { ..run, count: 2 }])
  expect not is_as_ordered(coupled, 0, order)
}

// Sweeping out to par 12 takes 270,868 arrangements, so under this limit only wandering can work.
test "cards that were found by wandering have the par that a full sweep gives them" {
  parsed = samples.inglenook()
  (plan, goal) = (parsed.yard, parsed.goal)
  var rng = random.new(1)
  answers = deal(plan, goal, parsed.home, 100_000, Order { par: 12, cards: 10 }, edit rng)

  merged = Merged.of(plan, goal)
  var full = Dealer<Sweep>.new(Atlas.of(merged.plan), goal, parsed.home, no_limit)
  for _ in 0..12 { full.inward.advance(full.atlas.rules, no_limit) }
  expect answers.size == 10
  for answer in answers { expect full.inward.frontier.has(merged.pack(answer.start)) }
}

type Outcome = dealt(List<(Arrangement, List<Move>)>, Int) | too_few(Int) | over_limit

// It includes the next random number, since the cards' wagons are drawn afterward.
fn outcome(
  seed: u64,
  pick: fn(edit random.Rng) -> Map<Arrangement, List<Move>> fails TooFew | OverLimit | Outgrown,
) -> Outcome {
  var rng = random.new(seed)
  picked = pick(edit rng) catch e {
    return match e {
      TooFew(few) => :too_few(few.available)
      OverLimit(_) => :over_limit
      Outgrown(_) => panic("the limit is below what the tags can order")
    }
  }

  :dealt(picked.map((start, way) => (start, way)), rng.below(1_000_000))
}

test "a seed deals what it did before the tuning" (seed: u64) {
  var rng = random.new(seed)
  (plan, layout) = model.any_yard(edit rng, 5, rng.between(2, 8))
  goal = model.goal_like(edit rng, layout)
  home: TrackId? = if rng.chance(0.3) { rng.below(layout.size) } else { none }
  order = Order { par: rng.between(1, 9), cards: rng.between(1, 12) }
  limit = rng.between(1, 3000)
  dials = untuned.any_dials(edit rng)
  expected =
    outcome(seed, (edit draws) => untuned.pick(plan, dials, goal, home, limit, order, edit draws))
  atlas = Atlas.of(plan, dials)
  expect expected
    == outcome(seed, (edit draws) => pick_with<Sweep>(atlas, goal, home, limit, order, edit draws))
  expect expected == outcome(
    seed,
    (edit draws) => pick_with<ShapeSweep>(atlas, goal, home, limit, order, edit draws),
  )
  expect expected
    == outcome(seed, (edit draws) => pick(atlas, goal, home, limit, order, edit draws))
}

test "a deal needs exactly the limit that it did before the tuning" {
  parsed = samples.wharf()
  (plan, goal, home) = (parsed.yard, parsed.goal, parsed.home)
  (seed, order) = (u64(each(1..=20)), Order { par: 9, cards: each(1, 2) })
  limits = List.filled_by(32_768, limit => limit)
  least = limits.partition_point(limit => {
    outcome(
      seed,
      (edit draws) => untuned.pick(plan, Dials {}, goal, home, limit, order, edit draws),
    ) is :over_limit
  })

  expect least < limits.size
  for limit in [least - 1, least] {
    found = outcome(
      seed,
      (edit draws) => pick_with<ShapeSweep>(Atlas.of(plan), goal, home, limit, order, edit draws),
    )
    expect (found is :over_limit) == (limit < least)
  }
}

// Returns the yard as a search sees it, with its goal and home.
fn merged_inglenook() -> (Yard, Goal, TrackId?) {
  parsed = samples.inglenook()
  (Merged.of(parsed.yard, parsed.goal).plan, parsed.goal, parsed.home)
}

test "a survey that changes its search partway has each row once, up to the limit" {
  (plan, goal, home) = merged_inglenook()
  atlas = Atlas.of(plan, Dials { few_shapes: 0 })
  expect 1000 < atlas.sweep_allowance() < 10_000

  var expected = List<Tally>(), found = List<Tally>()
  expect survey_by_sweep(plan, goal, home, 30_000, tally => expected.push(tally)) fails OverLimit {}
  expect tally_pars(atlas, goal, home, 30_000, tally => found.push(tally)) fails OverLimit {}
  expect found == expected and found.sum(tally => Int(tally.arrangements)) > 10_000
}

// Its frontiers take many chunks, and its tables grow many times.
test "the two searches give the same survey of the whole Inglenook" {
  (plan, goal, home) = merged_inglenook()
  var by_sweep = List<Tally>(), by_shapes = List<Tally>()
  survey_by_sweep(plan, goal, home, 1_000_000, tally => by_sweep.push(tally))
  survey_by_shapes(Atlas.of(plan), goal, home, 1_000_000, tally => by_shapes.push(tally))
  expect by_sweep == by_shapes
}

test "a goal that can't be met has no cards" {
  parsed = description.parse("track a 1\ntrack b 1\nswitch a | b\nwagon van\ngoal b:")
  (atlas, goal, order) = (Atlas.of(parsed.yard), parsed.goal, Order { par: 1, cards: 1 })
  expect outcome(
    1,
    (edit draws) => pick_with<Sweep>(atlas, goal, none, no_limit, order, edit draws),
  ) == :too_few(0)
  expect outcome(
    1,
    (edit draws) => pick_with<ShapeSweep>(atlas, goal, none, no_limit, order, edit draws),
  ) == :too_few(0)
}

test "a deal that outgrows its tags starts again, and is the same" {
  (plan, goal, home) = merged_inglenook()
  (dials, order) = (Dials { batch_bits: 2, tag_bits: 2 }, Order { par: 7, cards: 3 })
  expect outcome(
    1,
    (edit draws) => pick(Atlas.of(plan, dials), goal, home, no_limit, order, edit draws),
  )
    == outcome(
      1,
      (edit draws) => untuned.pick(plan, dials, goal, home, no_limit, order, edit draws),
    )
}

// Each spur takes only its own wagon. So of the billions of ways to fill the store, just the 40,320
// that have the other eight wagons meet the goal.
test "a yard whose spurs each take one wagon is dealt, whichever track comes first" {
  spurs = List.filled_by(6, i => "s{i}")
  var tracks = spurs.map(spur => "track {spur} 90\n")
  tracks.insert(each(0, spurs.size), "track store 700\n")
  var wagons = samples.fourteen_wagons(i => 70 + i)
  for i in 0..14 {
    others = spurs.filter(spur => spur != "s{i}")
    wagons.add("bar w{i} from {others.join(" ")}\n")
  }

  lead = "track lead 300\nswitch lead | store {spurs.join(" ")}\ngoal lead: engine\n"
  parsed = description.parse("{tracks.join("")}{wagons}{lead}")
  var rng = random.new(1)
  cards = deal(parsed.yard, parsed.goal, none, 1_000_000, Order { par: 2, cards: 1 }, edit rng)
  expect cards.map(card => card.par()) == [2]
}
