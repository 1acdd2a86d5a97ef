// Runs `session --open-end` as a user would.
import server/scenarios
import /src/main { printed, shunt, with_tool }
import /src/samples { wharf_file }
import ./session { barred_yard, coal_yard }

with scenarios

test "an open end frees the spare wagons, and has no next start" {
  expected = """
    ┌─────────────────────────────────────────┐
    │ Card 1                            Par 6 │
    ├─────────────────────────────────────────┤
    │ Track  Start (west to east)  Goal       │
    │ lead   engine                engine     │
    │ main   coal coal             van        │
    │ spur   van                   (anything) │
    └─────────────────────────────────────────┘

    Answer to card 1
      1. Go east to spur, pick up van   lead: engine van
      2. Go east to main, pick up coal  lead: engine van coal
      3. Go east to spur, set out coal  lead: engine van
      4. Go east to main, pick up coal  lead: engine van coal
      5. Go east to spur, set out coal  lead: engine van
      6. Go east to main, set out van   lead: engine

    Dealt with --seed 1
    """
  with_tool(() => {
    expect shunt("session", coal_yard, "--par 6 --open-end --seed 1") == printed(expected)
  })
}

test "an open end leaves the earlier cards as they were" {
  expected = """
    ┌──────────────────────────────────────┐
    │ Card 1                         Par 3 │
    ├──────────────────────────────────────┤
    │ Track  Start (west to east)  Goal    │
    │ lead   engine                engine  │
    │ main   box                   box van │
    │ spur   van                   (empty) │
    └──────────────────────────────────────┘

    ┌─────────────────────────────────────────┐
    │ Card 2                            Par 5 │
    ├─────────────────────────────────────────┤
    │ Track  Start (west to east)  Goal       │
    │ lead   engine                engine     │
    │ main   box van               van box    │
    │ spur   (empty)               (anything) │
    └─────────────────────────────────────────┘

    Answer to card 1
      1. Go east to main, pick up box      lead: engine box
      2. Go east to spur, pick up van      lead: engine box van
      3. Go east to main, set out box van  lead: engine

    Answer to card 2
      1. Go east to main, pick up box van  lead: engine box van
      2. Go east to spur, set out van      lead: engine box
      3. Go east to main, set out box      lead: engine
      4. Go east to spur, pick up van      lead: engine van
      5. Go east to main, set out van      lead: engine

    Dealt with --seed 7
    """
  with_tool(() => {
    expect shunt("session", barred_yard, "-p 3-5 -n 2 --seed 7 --open-end") == printed(expected)
  })
}

test "an open end frees every track that the file's goal doesn't name" {
  expected = """
    ┌──────────────────────────────────────────┐
    │ Card 1                             Par 4 │
    ├──────────────────────────────────────────┤
    │ Track  Start (west to east)  Goal        │
    │ lead   (empty)               coal engine │
    │ dairy  coal van              van         │
    │ main   engine                (anything)  │
    │ loop   (empty)               (anything)  │
    │ stub   (empty)               (anything)  │
    │ quay   milk tank             milk tank   │
    │ shed   coal                  coal        │
    └──────────────────────────────────────────┘

    Answer to card 1
      1. Go west to dairy, pick up coal van  main: coal van engine
      2. Go west to lead, set out coal       main: van engine
      3. Go west to dairy, set out van       main: engine
      4. Run west to lead alone              lead: coal engine

    Dealt with --seed 3
    """
  with_tool(() => {
    expect shunt("session", wharf_file, "--open-end --par 4 --seed 3") == printed(expected)
  })
}

test "an open end frees no track if the file's goal names them all" {
  fully_named_yard = "{barred_yard}\ngoal spur:"
  expected = """
    ┌──────────────────────────────────────┐
    │ Card 1                         Par 3 │
    ├──────────────────────────────────────┤
    │ Track  Start (west to east)  Goal    │
    │ lead   engine                engine  │
    │ main   box                   box van │
    │ spur   van                   (empty) │
    └──────────────────────────────────────┘

    Answer to card 1
      1. Go east to main, pick up box      lead: engine box
      2. Go east to spur, pick up van      lead: engine box van
      3. Go east to main, set out box van  lead: engine

    Dealt with --seed 2
    """
  with_tool(() => {
    expect shunt("session", fully_named_yard, "--par 3 --open-end --seed 2") == printed(expected)
  })
}

// Either train takes two moves. It takes two more to move the spare wagon as well.
pub const spare_yard = """
  track lead 2
  track main 1
  track up 1
  track down 1
  switch lead | main up down
  wagon box
  wagon van
  start lead: engine
  start up: box
  start down: van
  goal lead: engine
  goal main: van
  """

test "moving the spare wagons doesn't count toward an open card's par" {
  with_tool(() => {
    expect shunt("session", spare_yard, "-p 4").stdout.contains(" Par 4 │")
    expect shunt("session", spare_yard, "-p 4 --open-end").exit_code == 1
    for seed in 0..8 {
      expect shunt("session", spare_yard, "-p 2-4 --open-end --seed {seed}").stdout
        .contains(" Par 2 │")
    }
  })
}
