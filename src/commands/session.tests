// Runs `session` as a user would. open_end.tests and running_out.tests have more.
import server/scenarios
import /src/main { printed, refusal, shunt, with_tool }
import /src/samples { inglenook_file, wharf_file }

with scenarios

pub const coal_yard = """
  track lead 3
  track main 3
  track spur 2
  switch lead | main spur
  wagon coal count 2
  wagon van
  start lead: engine
  start main: coal coal
  start spur: van
  goal lead: engine
  goal main: van
  """

test "session prints the cards, their answers, the next start and the seed" {
  expected = """
    ┌────────────────────────────────────────┐
    │ Card 1                           Par 6 │
    ├────────────────────────────────────────┤
    │ Track  Start (west to east)  Goal      │
    │ lead   engine                engine    │
    │ main   coal coal             van       │
    │ spur   van                   coal coal │
    └────────────────────────────────────────┘

    ┌───────────────────────────────────────┐
    │ Card 2                          Par 6 │
    ├───────────────────────────────────────┤
    │ Track  Start (west to east)  Goal     │
    │ lead   engine                engine   │
    │ main   van                   coal     │
    │ spur   coal coal             coal van │
    └───────────────────────────────────────┘

    Answer to card 1
      1. Go east to spur, pick up van   lead: engine van
      2. Go east to main, pick up coal  lead: engine van coal
      3. Go east to spur, set out coal  lead: engine van
      4. Go east to main, pick up coal  lead: engine van coal
      5. Go east to spur, set out coal  lead: engine van
      6. Go east to main, set out van   lead: engine

    Answer to card 2
      1. Go east to main, pick up van       lead: engine van
      2. Go east to spur, pick up coal      lead: engine van coal
      3. Go east to main, set out van coal  lead: engine
      4. Go east to spur, pick up coal      lead: engine coal
      5. Go east to main, pick up van       lead: engine coal van
      6. Go east to spur, set out coal van  lead: engine

    Next start
    start lead: engine
    start main: coal
    start spur: coal van

    Dealt with --seed 1
    """
  with_tool(() => {
    expect shunt("session", coal_yard, "--par 6 --cards 2 --seed 1") == printed(expected)
  })
}

pub const barred_yard = """
  track lead 3
  track main 2
  track spur 1
  switch lead | main spur
  wagon box
  wagon van
  bar box from spur
  home main
  start lead: engine
  start main: box
  start spur: van
  goal lead: engine
  goal main: box van
  """

test "a session ignores home, and only draws pars that have a new goal" {
  expected = """
    ┌──────────────────────────────────────┐
    │ Card 1                         Par 3 │
    ├──────────────────────────────────────┤
    │ Track  Start (west to east)  Goal    │
    │ lead   engine                engine  │
    │ main   box                   box van │
    │ spur   van                   (empty) │
    └──────────────────────────────────────┘

    ┌──────────────────────────────────────┐
    │ Card 2                         Par 5 │
    ├──────────────────────────────────────┤
    │ Track  Start (west to east)  Goal    │
    │ lead   engine                engine  │
    │ main   box van               van box │
    │ spur   (empty)               (empty) │
    └──────────────────────────────────────┘

    Answer to card 1
      1. Go east to main, pick up box      lead: engine box
      2. Go east to spur, pick up van      lead: engine box van
      3. Go east to main, set out box van  lead: engine

    Answer to card 2
      1. Go east to main, pick up box van  lead: engine box van
      2. Go east to spur, set out van      lead: engine box
      3. Go east to main, set out box      lead: engine
      4. Go east to spur, pick up van      lead: engine van
      5. Go east to main, set out van      lead: engine

    Next start
    start lead: engine
    start main: van box

    Dealt with --seed 7
    """
  with_tool(() => {
    expect shunt("session", barred_yard, "-p 3-5 -n 2 --seed 7") == printed(expected)
  })
}

test "unlike wagons can fill a session's pattern, which its start needn't fit" {
  expected = """
    ┌──────────────────────────────────────────┐
    │ Card 1                             Par 4 │
    ├──────────────────────────────────────────┤
    │ Track  Start (west to east)  Goal        │
    │ lead   (empty)               coal engine │
    │ dairy  coal van              van         │
    │ main   engine                (empty)     │
    │ loop   (empty)               (empty)     │
    │ stub   (empty)               (empty)     │
    │ quay   milk tank             milk tank   │
    │ shed   coal                  coal        │
    └──────────────────────────────────────────┘

    Answer to card 1
      1. Go west to dairy, pick up coal van  main: coal van engine
      2. Go west to lead, set out coal       main: van engine
      3. Go west to dairy, set out van       main: engine
      4. Run west to lead alone              lead: coal engine

    Next start
    start lead: coal engine
    start dairy: van
    start quay: milk tank
    start shed: coal

    Dealt with --seed 3
    """
  with_tool(() => {
    expect shunt("session", wharf_file, "--par 4 --seed 3") == printed(expected)
  })
}

test "the printed seed repeats a session, and another seed doesn't" {
  with_tool(() => {
    first = shunt("session", inglenook_file, "-p 4-6 -n 3").stdout
    (_, some(seed)) = first.trim_end().cut_last(' ') else panic("it ends with the seed")
    expect shunt("session", inglenook_file, "-p 4-6 -n 3 --seed {seed}").stdout == first

    (one, _) = shunt("session", inglenook_file, "-p 4-6 -n 3 --seed 1").stdout.cut_text("Dealt")
    expect not shunt("session", inglenook_file, "-p 4-6 -n 3 --seed 2").stdout.starts_with(one)
  })
}

test "a session that reaches the limit prints no cards, and says so" {
  with_tool(() => {
    for options in ["", "--open-end", "--cards 3 --seed 1"] {
      expect shunt("session", inglenook_file, "--par 14 --limit 20 {options}") == refusal(
        3,
        "a card's search needs more than 20 arrangements. Raise --limit, or lower the highest par",
      )
    }
  })
}

test "session refuses a mistake in the file or the command" {
  startless_yard = barred_yard.lines().filter(line => not line.starts_with("start")).join("\n")
  with_tool(() => {
    for options in ["--par 3", "--par 3 --open-end"] {
      expect shunt("session", startless_yard, options) == refusal(2, "session needs start lines")
    }

    for par in ["5-3", "0", "-3", "3-"] {
      expect shunt("session", barred_yard, "--par {par}") == refusal(
        2,
        "--par has to be a par of at least 1, or a range of them such as 8-12 (see --help)",
      )
    }

    for options in ["", "-p 3 -n 0", "-p 3 --limit 0", "-p 3 --shuffle"] {
      expect shunt("session", barred_yard, options).exit_code == 2
    }
  })
}
