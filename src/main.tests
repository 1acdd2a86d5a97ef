// These tests run the real main on a simulated machine.
import server/scenarios { CommandResult, run_command, write_file }

const inglenook: [u8] = embed "../yards/inglenook.yard"
const wharf: [u8] = embed "../yards/wharf.yard"

const coal_yard = """
  track lead 3
  track main 3
  track spur 2
  switch lead | main spur
  wagon coal count 2
  wagon van
  start lead: engine
  start main: coal coal
  start spur: van
  goal lead: engine
  goal main: van
  """

const barred_yard = """
  track lead 3
  track main 2
  track spur 1
  switch lead | main spur
  wagon box
  wagon van
  bar box from spur
  home main
  goal lead: engine
  goal main: box van
  """

// Its goal has no place for a wagon, so there's only one train.
const idle_yard = """
  track lead 3
  track main 3
  track spur 2
  switch lead | main spur
  wagon box
  wagon van
  start lead: engine
  start main: box van
  goal lead: engine
  """

// Either train takes two moves. It takes two more to move the spare wagon as well.
const spare_yard = """
  track lead 2
  track main 1
  track up 1
  track down 1
  switch lead | main up down
  wagon box
  wagon van
  start lead: engine
  start up: box
  start down: van
  goal lead: engine
  goal main: van
  """

// Its wagons are alike, so the start has the only train.
const twin_yard = """
  track lead 3
  track main 3
  track spur 2
  switch lead | main spur
  wagon coal count 2
  start lead: engine
  start main: coal
  start spur: coal
  goal lead: engine
  goal main: coal
  """

const one_spur_yard = """
  track lead 3
  track main 3
  track spur 2
  switch lead | main spur
  wagon box
  wagon coal
  wagon van
  start lead: engine
  start main: box coal
  start spur: van
  goal spur: van
  """

const stuck_yard = "track a 2\ntrack b 2\nwagon van\nstart a: engine van\ngoal b: van"

pub fn with_tool(scene: fn()) {
  started = "{barred_yard}\nstart lead: engine\nstart main: box\nstart spur: van"
  fully_named = "{started}\ngoal spur:"
  files: List<(Str, [u8])> = [
    ("inglenook", inglenook),
    ("wharf", wharf),
    ("coal", coal_yard.bytes),
    ("barred", started.bytes),
    ("barred_fully_named", fully_named.bytes),
    ("barred_startless", barred_yard.bytes),
    ("spare", spare_yard.bytes),
    ("idle", idle_yard.bytes),
    ("twin", twin_yard.bytes),
    ("one_spur", one_spur_yard.bytes),
    ("stuck", stuck_yard.bytes),
  ]

  scenarios.run(main, autostart: false, files: files, scene)
}

// Saves the yard as y.yard, and runs a command on it. This has to be inside `with_tool`.
pub fn shunt(command: Str, yard_file: [u8], options: Str = "") -> CommandResult {
  write_file("y.yard", yard_file)
  run_command("{command} y.yard {options}")
}

pub fn printed(lines: Str) -> CommandResult { CommandResult { stdout: "{lines}\n" } }

pub fn refusal(exit_code: u8, message: Str) -> CommandResult {
  CommandResult { exit_code, stderr: "shunt: {message}\n" }
}

test "a file that's missing or has a mistake is refused by name" with scenarios {
  with_tool(() => {
    expect run_command("solve missing") == refusal(2, "missing: no such file or folder")
    expect shunt("solve", "track a 1\ngoal b:")
      == refusal(2, "y.yard:2: no earlier line has a track named b")
  })
}

test "session prints the cards, their answers, the next start and the seed" with scenarios {
  expected = """
    ┌────────────────────────────────────────┐
    │ Card 1                           Par 6 │
    ├────────────────────────────────────────┤
    │ Track  Start (west to east)  Goal      │
    │ lead   engine                engine    │
    │ main   coal coal             van       │
    │ spur   van                   coal coal │
    └────────────────────────────────────────┘

    ┌───────────────────────────────────────┐
    │ Card 2                          Par 6 │
    ├───────────────────────────────────────┤
    │ Track  Start (west to east)  Goal     │
    │ lead   engine                engine   │
    │ main   van                   coal     │
    │ spur   coal coal             coal van │
    └───────────────────────────────────────┘

    Answer to card 1
      1. Go east to spur, pick up van   lead: engine van
      2. Go east to main, pick up coal  lead: engine van coal
      3. Go east to spur, set out coal  lead: engine van
      4. Go east to main, pick up coal  lead: engine van coal
      5. Go east to spur, set out coal  lead: engine van
      6. Go east to main, set out van   lead: engine

    Answer to card 2
      1. Go east to main, pick up van       lead: engine van
      2. Go east to spur, pick up coal      lead: engine van coal
      3. Go east to main, set out van coal  lead: engine
      4. Go east to spur, pick up coal      lead: engine coal
      5. Go east to main, pick up van       lead: engine coal van
      6. Go east to spur, set out coal van  lead: engine

    Next start
    start lead: engine
    start main: coal
    start spur: coal van

    Dealt with --seed 1
    """
  with_tool(() => {
    expect run_command("session coal --par 6 --cards 2 --seed 1")
      == CommandResult { stdout: "{expected}\n" }
  })
}

test "a session ignores home, and only draws pars that have a new goal" with scenarios {
  expected = """
    ┌──────────────────────────────────────┐
    │ Card 1                         Par 3 │
    ├──────────────────────────────────────┤
    │ Track  Start (west to east)  Goal    │
    │ lead   engine                engine  │
    │ main   box                   box van │
    │ spur   van                   (empty) │
    └──────────────────────────────────────┘

    ┌──────────────────────────────────────┐
    │ Card 2                         Par 5 │
    ├──────────────────────────────────────┤
    │ Track  Start (west to east)  Goal    │
    │ lead   engine                engine  │
    │ main   box van               van box │
    │ spur   (empty)               (empty) │
    └──────────────────────────────────────┘

    Answer to card 1
      1. Go east to main, pick up box      lead: engine box
      2. Go east to spur, pick up van      lead: engine box van
      3. Go east to main, set out box van  lead: engine

    Answer to card 2
      1. Go east to main, pick up box van  lead: engine box van
      2. Go east to spur, set out van      lead: engine box
      3. Go east to main, set out box      lead: engine
      4. Go east to spur, pick up van      lead: engine van
      5. Go east to main, set out van      lead: engine

    Next start
    start lead: engine
    start main: van box

    Dealt with --seed 7
    """
  with_tool(() => {
    expect run_command("session barred -p 3-5 -n 2 --seed 7")
      == CommandResult { stdout: "{expected}\n" }
  })
}

test "unlike wagons can fill a session's pattern, which its start needn't fit" with scenarios {
  expected = """
    ┌──────────────────────────────────────────┐
    │ Card 1                             Par 4 │
    ├──────────────────────────────────────────┤
    │ Track  Start (west to east)  Goal        │
    │ lead   (empty)               coal engine │
    │ dairy  coal van              van         │
    │ main   engine                (empty)     │
    │ loop   (empty)               (empty)     │
    │ stub   (empty)               (empty)     │
    │ quay   milk tank             milk tank   │
    │ shed   coal                  coal        │
    └──────────────────────────────────────────┘

    Answer to card 1
      1. Go west to dairy, pick up coal van  main: coal van engine
      2. Go west to lead, set out coal       main: van engine
      3. Go west to dairy, set out van       main: engine
      4. Run west to lead alone              lead: coal engine

    Next start
    start lead: coal engine
    start dairy: van
    start quay: milk tank
    start shed: coal

    Dealt with --seed 3
    """
  with_tool(() => {
    expect run_command("session wharf --par 4 --seed 3") == CommandResult { stdout: "{expected}\n" }
  })
}

test "the printed seed repeats a session, and another seed doesn't" with scenarios {
  with_tool(() => {
    first = run_command("session inglenook -p 4-6 -n 3").stdout
    (_, some(seed)) = first.trim_end().cut_last(' ') else panic("it ends with the seed")
    expect run_command("session inglenook -p 4-6 -n 3 --seed {seed}").stdout == first

    (one, _) = run_command("session inglenook -p 4-6 -n 3 --seed 1").stdout.cut_text("Dealt")
    expect not run_command("session inglenook -p 4-6 -n 3 --seed 2").stdout.starts_with(one)
  })
}

test "a session that runs out prints no cards, and gives advice that suits the card"
    with scenarios {
  first = "no goal is left for card 1. Widen the range of --par, or change the file's goal"
  third = "no goal is left for card 3. Widen the range of --par, or try another seed"
  open = ". Leaving out --open-end may also help"
  most = Int.max_value()
  with_tool(() => {
    expect run_command("session idle --par 1-20 --seed 1") == refusal(1, first)
    expect run_command("session idle -p 1-{most} -n {most}") == refusal(1, first)
    expect run_command("session stuck -p 1") == refusal(1, first)
    expect run_command("session twin --par 1-9 --seed 1") == refusal(1, first)
    expect run_command("session coal --par 6 --cards 3 --seed 1") == refusal(1, third)

    // These run out at the open card.
    expect run_command("session idle --par 1-20 --open-end --seed 1") == refusal(1, first + open)
    expect run_command("session one_spur --par 4 --open-end --seed 1") == refusal(1, first + open)
    expect run_command("session spare -p 4 --open-end") == refusal(1, first + open)
    expect run_command("session coal -p 6 -n 3 --open-end --seed 1") == refusal(1, third + open)

    // These run out before they come to it.
    expect run_command("session twin -p 1-9 -n 2 --open-end --seed 1") == refusal(1, first)
    expect run_command("session coal -p 6 -n 4 --open-end --seed 1") == refusal(1, third)
  })
}

test "a session's advice names nothing that can't help, nor hides --open-end" (seed: u64)
    with scenarios {
  var rng = random.new(seed)
  file = rng.choice(["coal", "barred", "spare", "twin", "one_spur"]) else panic("there are some")
  (low, count) = (rng.between(1, 6), rng.between(1, 4))
  order = "session {file} --par {low}-{low + rng.below(3)} --seed {seed}"
  option = each("", " --open-end")
  with_tool(() => {
    stuck = run_command("{order} -n {count}{option}")
    if stuck.exit_code == 0 { return }

    // A seed only chooses among the goals that there are, so it matters once a card has been dealt.
    has_drawn = count > 1 and run_command("{order} -n 1").exit_code == 0
    expect stuck.stderr.contains("seed") == has_drawn

    // The option only changes the last card.
    came_to_last = count == 1 or run_command("{order} -n {count - 1}").exit_code == 0
    if stuck.stderr.contains("--open-end") {
      expect came_to_last and not option.is_empty()
    } else {
      expect run_command("{order} -n {count}") == stuck
    }
  })
}

test "a session that reaches the limit prints no cards, and says so" with scenarios {
  with_tool(() => {
    for options in ["", "--open-end", "--cards 3 --seed 1"] {
      expect run_command("session inglenook --par 14 --limit 20 {options}") == refusal(
        3,
        "a card's search needs more than 20 arrangements. Raise --limit, or lower the highest par",
      )
    }
  })
}

test "session refuses a mistake in the file or the command" with scenarios {
  with_tool(() => {
    for options in ["--par 3", "--par 3 --open-end"] {
      expect run_command("session barred_startless {options}")
        == refusal(2, "session needs start lines")
    }

    for par in ["5-3", "0", "-3", "3-"] {
      expect run_command("session barred --par {par}") == refusal(
        2,
        "--par has to be a par of at least 1, or a range of them such as 8-12 (see --help)",
      )
    }

    for options in ["", "-p 3 -n 0", "-p 3 --limit 0", "-p 3 --shuffle"] {
      expect run_command("session barred {options}").exit_code == 2
    }
  })
}

test "an open end frees the spare wagons, and has no next start" with scenarios {
  expected = """
    ┌─────────────────────────────────────────┐
    │ Card 1                            Par 6 │
    ├─────────────────────────────────────────┤
    │ Track  Start (west to east)  Goal       │
    │ lead   engine                engine     │
    │ main   coal coal             van        │
    │ spur   van                   (anything) │
    └─────────────────────────────────────────┘

    Answer to card 1
      1. Go east to spur, pick up van   lead: engine van
      2. Go east to main, pick up coal  lead: engine van coal
      3. Go east to spur, set out coal  lead: engine van
      4. Go east to main, pick up coal  lead: engine van coal
      5. Go east to spur, set out coal  lead: engine van
      6. Go east to main, set out van   lead: engine

    Dealt with --seed 1
    """
  with_tool(() => {
    expect run_command("session coal --par 6 --open-end --seed 1")
      == CommandResult { stdout: "{expected}\n" }
  })
}

test "an open end leaves the earlier cards as they were" with scenarios {
  expected = """
    ┌──────────────────────────────────────┐
    │ Card 1                         Par 3 │
    ├──────────────────────────────────────┤
    │ Track  Start (west to east)  Goal    │
    │ lead   engine                engine  │
    │ main   box                   box van │
    │ spur   van                   (empty) │
    └──────────────────────────────────────┘

    ┌─────────────────────────────────────────┐
    │ Card 2                            Par 5 │
    ├─────────────────────────────────────────┤
    │ Track  Start (west to east)  Goal       │
    │ lead   engine                engine     │
    │ main   box van               van box    │
    │ spur   (empty)               (anything) │
    └─────────────────────────────────────────┘

    Answer to card 1
      1. Go east to main, pick up box      lead: engine box
      2. Go east to spur, pick up van      lead: engine box van
      3. Go east to main, set out box van  lead: engine

    Answer to card 2
      1. Go east to main, pick up box van  lead: engine box van
      2. Go east to spur, set out van      lead: engine box
      3. Go east to main, set out box      lead: engine
      4. Go east to spur, pick up van      lead: engine van
      5. Go east to main, set out van      lead: engine

    Dealt with --seed 7
    """
  with_tool(() => {
    expect run_command("session barred -p 3-5 -n 2 --seed 7 --open-end")
      == CommandResult { stdout: "{expected}\n" }
  })
}

test "an open end frees every track that the file's goal doesn't name" with scenarios {
  expected = """
    ┌──────────────────────────────────────────┐
    │ Card 1                             Par 4 │
    ├──────────────────────────────────────────┤
    │ Track  Start (west to east)  Goal        │
    │ lead   (empty)               coal engine │
    │ dairy  coal van              van         │
    │ main   engine                (anything)  │
    │ loop   (empty)               (anything)  │
    │ stub   (empty)               (anything)  │
    │ quay   milk tank             milk tank   │
    │ shed   coal                  coal        │
    └──────────────────────────────────────────┘

    Answer to card 1
      1. Go west to dairy, pick up coal van  main: coal van engine
      2. Go west to lead, set out coal       main: van engine
      3. Go west to dairy, set out van       main: engine
      4. Run west to lead alone              lead: coal engine

    Dealt with --seed 3
    """
  with_tool(() => {
    expect run_command("session wharf --open-end --par 4 --seed 3")
      == CommandResult { stdout: "{expected}\n" }
  })
}

test "an open end frees no track if the file's goal names them all" with scenarios {
  expected = """
    ┌──────────────────────────────────────┐
    │ Card 1                         Par 3 │
    ├──────────────────────────────────────┤
    │ Track  Start (west to east)  Goal    │
    │ lead   engine                engine  │
    │ main   box                   box van │
    │ spur   van                   (empty) │
    └──────────────────────────────────────┘

    Answer to card 1
      1. Go east to main, pick up box      lead: engine box
      2. Go east to spur, pick up van      lead: engine box van
      3. Go east to main, set out box van  lead: engine

    Dealt with --seed 2
    """
  with_tool(() => {
    expect run_command("session barred_fully_named --par 3 --open-end --seed 2")
      == CommandResult { stdout: "{expected}\n" }
  })
}

test "moving the spare wagons doesn't count toward an open card's par" with scenarios {
  with_tool(() => {
    expect run_command("session spare -p 4").stdout.contains(" Par 4 │")
    expect run_command("session spare -p 4 --open-end").exit_code == 1
    for seed in 0..8 {
      expect run_command("session spare -p 2-4 --open-end --seed {seed}").stdout
        .contains(" Par 2 │")
    }
  })
}

test "only session has --open-end, and it takes no value" with scenarios {
  with_tool(() => {
    expect run_command("session --help").stdout.contains("--open-end")
    for command in [
      "deal wharf --par 4 --open-end",
      "solve wharf --open-end",
      "survey wharf --open-end",
      "session wharf --par 4 --open-end=yes",
    ] {
      refused = run_command(command)
      expect refused.exit_code == 2 and refused.stdout == "" and refused.stderr.contains("open-end")
    }
  })
}
