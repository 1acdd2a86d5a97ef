import random
import ./model
import ./yard { Layout }

const no_limit = Int.max_value()

type Setting { plan: Yard, goal: Goal, home: TrackId?, pars: Map<Layout, Int> }

fn any_setting(edit rng: random.Rng) -> Setting {
  (plan, layout) = model.any_yard(edit rng, 4, 3)
  goal = model.goal_like(edit rng, layout)
  home: TrackId? = if rng.chance(0.5) { rng.below(layout.size) } else { none }
  Setting { plan, goal, home, pars: model.pars(plan, goal) }
}

// Counts the different puzzles that have a par.
fn Setting.puzzle_count(self, par: Int, home: TrackId?) -> Int {
  var puzzles = Set<List<List<Text>>>()
  for start, fewest in @pars {
    if fewest == par and (home is not some(track) or start[track] == [0]) {
      puzzles.add(model.puzzle_key(@plan, @goal, start))
    }
  }

  puzzles.size
}

test "a survey has the model's counts" (seed: u64) {
  var rng = random.new(seed), tallies = List<Tally>()
  setting = any_setting(edit rng)
  survey(setting.plan, setting.goal, setting.home, no_limit, tally => tallies.push(tally))
  highest = setting.pars.values().max() else panic("a layout meets the goal")
  expect tallies == List.filled_by(highest + 1, par => Tally {
    par,
    arrangements: setting.puzzle_count(par, none),
    starts: setting.puzzle_count(par, setting.home),
  })
}
