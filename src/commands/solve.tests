// Runs `solve` as a user would.
import server/scenarios
import /src/main { printed, refusal, shunt, with_tool }
import /src/samples { inglenook_file, wharf_file }
import ./deal { tank_yard }

with scenarios

test "solve prints a card and its answer" {
  loop_yard = """
    track lead 2
    track main 1
    track loop 1
    track stub 2
    track 倉庫 1
    switch lead | main loop
    switch main loop | stub
    switch loop | 倉庫
    wagon van
    start lead: engine
    start 倉庫: van
    goal stub: van engine
    """
  expected = """
    ┌─────────────────────────────────────────┐
    │ Task                              Par 4 │
    ├─────────────────────────────────────────┤
    │ Track  Start (west to east)  Goal       │
    │ lead   engine                (anything) │
    │ main   (empty)               (anything) │
    │ loop   (empty)               (anything) │
    │ stub   (empty)               van engine │
    │ 倉庫   van                   (anything) │
    └─────────────────────────────────────────┘

    Answer
      1. Go east over loop to 倉庫, pick up van  lead: engine van
      2. Go east to loop, set out van            lead: engine
      3. Run east over main to stub alone        stub: engine
      4. Go west to loop, pick up van            stub: van engine
    """
  with_tool(() => { expect shunt("solve", loop_yard) == printed(expected) })
}

test "an answer goes round a track that a wagon is barred from" {
  bridge_yard = """
    track west 3
    track bridge 1
    track loop 1
    track east 3
    switch west | bridge loop
    switch bridge loop | east
    wagon tank
    wagon van
    bar tank from bridge
    start west: engine tank
    start loop: van
    goal east: tank van
    """
  expected = """
    ┌──────────────────────────────────────────┐
    │ Task                               Par 2 │
    ├──────────────────────────────────────────┤
    │ Track   Start (west to east)  Goal       │
    │ west    engine tank           (anything) │
    │ bridge  (empty)               (anything) │
    │ loop    van                   (anything) │
    │ east    (empty)               tank van   │
    └──────────────────────────────────────────┘

    Answer
      1. Go east to loop, pick up van                 west: engine tank van
      2. Go east over loop to east, set out tank van  west: engine
    """
  with_tool(() => { expect shunt("solve", bridge_yard) == printed(expected) })
}

test "a start that meets the goal has par 0" {
  done_yard = """
    track lead 2
    track spur 2
    switch lead | spur
    wagon coal count 2
    start lead: engine coal
    start spur: coal
    goal spur: coal
    """
  expected = """
    ┌─────────────────────────────────────────┐
    │ Task                              Par 0 │
    ├─────────────────────────────────────────┤
    │ Track  Start (west to east)  Goal       │
    │ lead   engine coal           (anything) │
    │ spur   coal                  coal       │
    └─────────────────────────────────────────┘

    Answer
    The start already meets the goal.
    """
  wagonless_yard = "track a 1\nstart a: engine\ngoal a: engine"
  with_tool(() => {
    expect shunt("solve", done_yard) == printed(expected)
    expect shunt("solve", wagonless_yard).stdout
      .ends_with("Answer\nThe start already meets the goal.\n")
  })
}

test "the sample yards can be solved" {
  with_tool(() => {
    expect shunt("solve", inglenook_file).stdout.contains(" Par 12 │")
    expect shunt("solve", wharf_file).stdout.contains(" Par 18 │")
  })
}

test "solve says why it has no answer" {
  stuck_yard = "track a 2\ntrack b 2\nwagon van\nstart a: engine van\ngoal b: van"
  startless_yard = "track a 1\ngoal a: engine"
  with_tool(() => {
    expect shunt("solve", stuck_yard) == refusal(1, "no moves lead from the start to the goal")
    expect shunt("solve", startless_yard) == refusal(2, "solve needs start lines")
  })
}

test "solve says when it has reached the limit" {
  reversed_yard = "{tank_yard}\nstart lead: engine\nstart main: tank van"
  advice = "Raise --limit, or name more tracks in the goal"
  with_tool(() => {
    expect shunt("solve", inglenook_file, "--limit 1000")
      == refusal(3, "the search needs more than 1,000 arrangements. {advice}")
    expect shunt("solve", reversed_yard, "--limit 3")
      == refusal(3, "the search needs more than 3 arrangements. {advice}")
  })
}

test "a # inside a word is an ordinary character" {
  numbered_yard = """
    #Two tanks
    track lead 3 # the headshunt
    track spur#1 3
    track spur#2 3\t#by the depot
    switch lead | spur#1 spur#2
    wagon tank#7 length 2
    wagon tank#8 #length 9
    start lead: engine
    start spur#1: tank#7 tank#8
    goal spur#2: tank#8 tank#7
    """
  expected = """
    ┌─────────────────────────────────────────────┐
    │ Task                                  Par 4 │
    ├─────────────────────────────────────────────┤
    │ Track   Start (west to east)  Goal          │
    │ lead    engine                (anything)    │
    │ spur#1  tank#7 tank#8         (anything)    │
    │ spur#2  (empty)               tank#8 tank#7 │
    └─────────────────────────────────────────────┘

    Answer
      1. Go east to spur#1, pick up tank#7  lead: engine tank#7
      2. Go east to spur#2, set out tank#7  lead: engine
      3. Go east to spur#1, pick up tank#8  lead: engine tank#8
      4. Go east to spur#2, set out tank#8  lead: engine
    """
  with_tool(() => { expect shunt("solve", numbered_yard) == printed(expected) })
}

test "a # inside a word doesn't hide the rest of its line" {
  overfull_yard = """
    track lead 4
    track spur 2
    switch lead | spur
    wagon van
    wagon tank#7 length 2
    start lead: engine van tank#7
    goal spur: van tank#7
    """
  unspaced_yard = """
    track lead 3#headshunt
    track spur 2
    switch lead | spur
    wagon van
    start lead: engine van
    goal spur: van
    """
  with_tool(() => {
    expect shunt("solve", overfull_yard) == refusal(2, "y.yard:7: spur is too short for that")
    expect shunt("solve", unspaced_yard)
      == refusal(2, "y.yard:1: a length is a whole number from 1 to 1000000000")
  })
}
