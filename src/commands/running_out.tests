// Runs sessions that come to a card with no goal left, and checks their advice.
import random
import server/scenarios
import /src/main { refusal, shunt, with_tool }
import ./open_end { spare_yard }
import ./session { barred_yard, coal_yard }

with scenarios

// Its goal has no place for a wagon, so there's only one train.
const idle_yard = """
  track lead 3
  track main 3
  track spur 2
  switch lead | main spur
  wagon box
  wagon van
  start lead: engine
  start main: box van
  goal lead: engine
  """

// Its wagons are alike, so the start has the only train.
const twin_yard = """
  track lead 3
  track main 3
  track spur 2
  switch lead | main spur
  wagon coal count 2
  start lead: engine
  start main: coal
  start spur: coal
  goal lead: engine
  goal main: coal
  """

// Its tracks aren't joined.
const stuck_yard = "track a 2\ntrack b 2\nwagon van\nstart a: engine van\ngoal b: van"

const one_spur_yard = """
  track lead 3
  track main 3
  track spur 2
  switch lead | main spur
  wagon box
  wagon coal
  wagon van
  start lead: engine
  start main: box coal
  start spur: van
  goal spur: van
  """

test "a session that runs out prints no cards, and gives advice that suits the card" {
  first = "no goal is left for card 1. Widen the range of --par, or change the file's goal"
  third = "no goal is left for card 3. Widen the range of --par, or try another seed"
  open = ". Leaving out --open-end may also help"
  most = Int.max_value()
  with_tool(() => {
    expect shunt("session", idle_yard, "--par 1-20 --seed 1") == refusal(1, first)
    expect shunt("session", idle_yard, "-p 1-{most} -n {most}") == refusal(1, first)
    expect shunt("session", stuck_yard, "-p 1") == refusal(1, first)
    expect shunt("session", twin_yard, "--par 1-9 --seed 1") == refusal(1, first)
    expect shunt("session", coal_yard, "--par 6 --cards 3 --seed 1") == refusal(1, third)

    // These run out at the open card.
    expect shunt("session", idle_yard, "--par 1-20 --open-end --seed 1") == refusal(1, first + open)
    expect shunt("session", one_spur_yard, "--par 4 --open-end --seed 1")
      == refusal(1, first + open)
    expect shunt("session", spare_yard, "-p 4 --open-end") == refusal(1, first + open)
    expect shunt("session", coal_yard, "-p 6 -n 3 --open-end --seed 1") == refusal(1, third + open)

    // These run out before they come to it.
    expect shunt("session", twin_yard, "-p 1-9 -n 2 --open-end --seed 1") == refusal(1, first)
    expect shunt("session", coal_yard, "-p 6 -n 4 --open-end --seed 1") == refusal(1, third)
  })
}

test "a session's advice names nothing that can't help, nor hides --open-end" (seed: u64) {
  var rng = random.new(seed)
  file = rng.choice([coal_yard, barred_yard, spare_yard, twin_yard, one_spur_yard])
    else panic("there are some")
  (low, count) = (rng.between(1, 6), rng.between(1, 4))
  order = "--par {low}-{low + rng.below(3)} --seed {seed}"
  option = each("", " --open-end")
  with_tool(() => {
    stuck = shunt("session", file, "{order} -n {count}{option}")
    if stuck.exit_code == 0 { return }

    // A seed only chooses among the goals that there are, so it matters once a card has been dealt.
    has_drawn = count > 1 and shunt("session", file, "{order} -n 1").exit_code == 0
    expect stuck.stderr.contains("seed") == has_drawn

    // The option only changes the last card.
    came_to_last = count == 1 or shunt("session", file, "{order} -n {count - 1}").exit_code == 0
    if stuck.stderr.contains("--open-end") {
      expect came_to_last and not option.is_empty()
    } else {
      expect shunt("session", file, "{order} -n {count}") == stuck
    }
  })
}
