// Runs `survey` as a user would.
import server/scenarios { CommandResult }
import /src/main { printed, refusal, shunt, with_tool }
import ./deal { tank_yard }

with scenarios

test "survey counts the arrangements and the cards at each par" {
  spur_yard = "track a 2\ntrack b 1\nswitch a | b\nwagon van\nhome a\ngoal b: van"
  expected = """
    Par   Arrangements          Cards
      0              1              1
      1              1              0
    All              2              1
    """
  with_tool(() => { expect shunt("survey", spur_yard) == printed(expected) })
}

test "survey counts like wagons as the same, unless the goal names them" {
  shed_yard = """
    track lead 3
    track main 2
    track shed 1
    switch lead | main shed
    wagon van
    wagon box
    wagon flat
    bar engine from shed
    home lead
    goal shed: van
    """
  expected = """
    Par   Arrangements          Cards
      0              9              1
      1              3              0
      2              3              0
      3              2              1
      4              1              0
    All             18              2
    """
  with_tool(() => { expect shunt("survey", shed_yard) == printed(expected) })
}

test "a survey that reaches the limit keeps its rows, and has no total" {
  expected = """
    Par   Arrangements          Cards
      0              1              1
      1              3              0
      2              2              1
      3              2              0
    """
  over_limit = refusal(
    3,
    "the search needs more than 8 arrangements. Raise --limit, or name more tracks in the goal",
  )
  with_tool(() => {
    expect shunt("survey", tank_yard, "--limit 8")
      == CommandResult { ..over_limit, stdout: "{expected}\n" }
  })
}
