// Runs `deal` as a user would.
import server/scenarios
import /src/main { printed, refusal, shunt, with_tool }
import /src/samples { inglenook_file, wharf_file }

with scenarios

const fork_yard = """
  track lead 2
  track up 1
  track down 1
  switch lead | up down
  wagon van
  home lead
  goal down: van
  """

test "deal prints the cards, then their answers, then the seed" {
  expected = """
    ┌─────────────────────────────────────────┐
    │ Card 1                            Par 2 │
    ├─────────────────────────────────────────┤
    │ Track  Start (west to east)  Goal       │
    │ lead   engine                (anything) │
    │ up     van                   (anything) │
    │ down   (empty)               van        │
    └─────────────────────────────────────────┘

    Answer to card 1
      1. Go east to up, pick up van    lead: engine van
      2. Go east to down, set out van  lead: engine

    Dealt with --seed 7
    """
  with_tool(() => {
    expect shunt("deal", fork_yard, "--par 2 --seed 7") == printed(expected)
  })
}

test "the printed seed repeats a deal, and another seed doesn't" {
  with_tool(() => {
    first = shunt("deal", wharf_file, "-p 7 -n 3").stdout
    (_, some(seed)) = first.trim_end().cut_last(' ') else panic("it ends with the seed")
    expect first.count(" Par 7 │") == 3
    expect shunt("deal", wharf_file, "-p 7 -n 3 --seed {seed}").stdout == first

    (one, _) = shunt("deal", wharf_file, "-p 7 -n 3 --seed 1").stdout.cut_text("Dealt")
    expect not shunt("deal", wharf_file, "-p 7 -n 3 --seed 2").stdout.starts_with(one)
  })
}

test "deal prints no cards unless it has them all" {
  hint = "The survey command lists every par"
  with_tool(() => {
    expect shunt("deal", fork_yard, "-p 2 -n 2")
      == refusal(1, "this yard has 1 card at par 2. {hint}")
    expect shunt("deal", fork_yard, "-p 9223372036854775807")
      == refusal(1, "this yard has 0 cards at par 9223372036854775807. {hint}")
    expect shunt("deal", wharf_file, "-p 20 --limit 100").exit_code == 3
    for options in ["", "-p 0", "-p 2 -n 0", "-p 2 --limit 0"] {
      expect shunt("deal", fork_yard, options).exit_code == 2
    }
  })
}

test "cards have the file's goal, unless they're shuffled" {
  goal = "  box coal flat hopper van │"
  with_tool(() => {
    expect shunt("deal", inglenook_file, "-p 4 -n 3 --seed 1").stdout.count(goal) == 3
    shuffled = shunt("deal", inglenook_file, "-p 4 -n 3 --seed 1 --shuffle").stdout
    expect shuffled.count(goal) == 0 and shuffled.count(" Par 4 │") == 3
  })
}

test "a shuffled train can come up twice, and unlike wagons aren't shuffled" {
  with_tool(() => {
    pack = shunt("deal", inglenook_file, "--par 12 --cards 4 --shuffle --seed 305").stdout
    expect pack.count("  stock coal van box hopper │") == 2

    unlike = shunt("deal", wharf_file, "--par 5 --cards 4 --shuffle --seed 1").stdout
    for goal in ["tank engine", "milk", "coal coal", "van"] {
      expect unlike.count("  {goal.pad_end(11)} │") == 4
    }
  })
}

// It has just one card at par 5, since the tank can't stand on the spur.
pub const tank_yard = """
  track lead 4
  track main 3
  track spur 2
  switch lead | main spur
  wagon van
  wagon tank length 2
  bar tank from spur
  home lead
  goal lead: engine
  goal main: van tank
  """

test "the only card at a par is dealt, shuffled or not, and two are too many" {
  pack = """
    ┌─────────────────────────────────────────┐
    │ Card 1                            Par 5 │
    ├─────────────────────────────────────────┤
    │ Track  Start (west to east)  Goal       │
    │ lead   engine                engine     │
    │ main   tank van              van tank   │
    │ spur   (empty)               (anything) │
    └─────────────────────────────────────────┘

    Answer to card 1
      1. Go east to main, pick up tank van  lead: engine tank van
      2. Go east to spur, set out van       lead: engine tank
      3. Go east to main, set out tank      lead: engine
      4. Go east to spur, pick up van       lead: engine van
      5. Go east to main, set out van       lead: engine
    """
  with_tool(() => {
    expect shunt("deal", tank_yard, "--par 5 --seed 4") == printed("{pack}\n\nDealt with --seed 4")
    expect shunt("deal", tank_yard, "--par 5 --shuffle --seed 9")
      == printed("{pack}\n\nDealt with --seed 9")
    expect shunt("deal", tank_yard, "--par 5 --cards 2 --seed 4")
      == refusal(1, "this yard has 1 card at par 5. The survey command lists every par")
  })
}
