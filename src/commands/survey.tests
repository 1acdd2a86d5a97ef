// Runs `survey` as a user would.
import server/scenarios
import /src/main { printed, shunt, with_tool }

with scenarios

test "survey counts the arrangements and the cards at each par" {
  spur_yard = "track a 2\ntrack b 1\nswitch a | b\nwagon van\nhome a\ngoal b: van"
  expected = """
    Par   Arrangements          Cards
      0              1              1
      1              1              0
    All              2              1
    """
  with_tool(() => { expect shunt("survey", spur_yard) == printed(expected) })
}
