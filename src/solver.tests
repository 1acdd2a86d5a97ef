import random
import ./description
import ./dials { Dials }
import ./model
import ./samples { no_limit }
import ./untuned

// The model searches forward only, so this doesn't rely on moves being reversible.
test "the par is the model's, and there's an answer just when the model has one" (seed: u64) {
  var rng = random.new(seed)
  (plan, start) = model.any_yard(edit rng, 4, 4)
  distances = model.distances(plan, [start])
  for ends in [distances.keys(), model.all_layouts(plan)] {
    goal = model.goal_like(edit rng, rng.choice(ends) else panic("the start is among them"))
    fewest = distances.filter_map((end, n) => if model.meets(end, goal) { n } else { none }).min()
    expect solve(plan, start, goal, no_limit).map(answer => answer.par()) == fewest
  }
}

// The goal is met some random moves from the start.
test "the answer is the untuned search's, and so is the limit" (seed: u64) {
  var rng = random.new(seed)
  (plan, layout) = model.any_yard(edit rng, 5, rng.between(2, 14))
  (start, dials, limit) =
    (Arrangement.of(layout), untuned.any_dials(edit rng), rng.between(1, 2000))
  atlas = Atlas.of(plan, dials)
  var end = start
  for _ in 0..rng.below(60) {
    var choices = List<Move>()
    atlas.rules.each_move(end, move => choices.push(move))
    end = end.after(rng.choice(choices) else break)
  }

  goal = model.goal_like(edit rng, end.layout(layout.size))
  expected = untuned.shortest_way(plan, dials, start, goal, limit) catch _ {
    expect shortest_way<Sweep>(atlas, start, goal, limit, limit) fails search.OverLimit {}
    expect shortest_way<ShapeSweep>(atlas, start, goal, limit, limit) fails search.OverLimit {}
    return
  }

  expect shortest_way<Sweep>(atlas, start, goal, limit, limit) == expected
  expect shortest_way<ShapeSweep>(atlas, start, goal, limit, limit) == expected

  // These tags are soon outgrown.
  few = Dials { ..dials, tag_bits: 1 }
  expect find_way(Atlas.of(plan, few), start, goal, limit) == expected
}

test "looking ahead doesn't take a wagon over a track that it's barred from" {
  parsed = description.parse("""
    track west 2
    track bridge 2
    track east 2
    switch west | bridge
    switch bridge | east
    wagon tank
    bar tank from bridge
    start west: engine tank
    goal east: tank
    """)
  start = Arrangement.of(samples.start_of(parsed))
  var atlas = Atlas.of(parsed.yard)
  var outward = ShapeSweep.begin(edit atlas, [start], :ordered)
  var inward = ShapeSweep.begin(edit atlas, [Arrangement.of([[0], [], [1]])], :ordered)
  expect way_between(edit atlas, edit outward, edit inward, no_limit) is none
}

fn par_of(text: Str, limit: Int = no_limit) -> Int? {
  parsed = description.parse(text)
  start = samples.start_of(parsed)
  solve(parsed.yard, start, parsed.goal, limit).map(answer => answer.par())
}

const fork = "track lead 3\ntrack up 2\ntrack down 2\nswitch lead | up down\n"

test "a start that meets the goal takes no moves" {
  expect par_of("{fork}start lead: engine\ngoal up:") == 0
}

test "interchangeable wagons aren't sorted among themselves" {
  start = "start lead: engine\nstart up:"
  expect par_of("{fork}wagon a\nwagon b\n{start} a b\ngoal down: b a") == 4
  expect par_of("{fork}wagon a count 2\n{start} a a\ngoal down: a a") == 2
}

test "the engine can only get to the other end of a wagon by running round it" {
  line = """
    track west 2
    track main 1
    track loop 1
    track east 2
    switch west | main loop
    switch main | east
    wagon van
    start west: engine van
    goal east: van engine
    """
  expect par_of(line) is none
  expect par_of("{line}\nswitch loop | east") == 3
}

// No two of its wagons are alike, and any track can hold them all. It has no goal yet.
fn roomy_yard() -> Text {
  tracks = "track a 200\ntrack b 200\ntrack c 200\nswitch a | b c\n"
  train = List.filled_by(14, i => "w{i}").join(" ")
  "{tracks}{samples.fourteen_wagons(i => i + 1)}start a: engine {train}\n"
}

test "a goal that can be met in billions of ways is solved without listing them" {
  expect par_of("{roomy_yard()}goal b: w3", limit: 100_000) == 2
}

test "the ways to meet a goal don't count toward the limit until it's searched from" {
  line = "track a 2\ntrack b 1\ntrack island 2\nswitch a | b\nwagon van\nstart a: engine van"
  expect par_of("{line}\ngoal b: van\ngoal island:", limit: 2) == 1
}

test "reaching the limit isn't mistaken for there being no answer" {
  puzzle = "{fork}wagon a\nwagon b\nstart lead: engine\nstart up: a b\ngoal down: b a"
  expect par_of(puzzle, limit: 5) fails search.OverLimit {}
}

test "a goal that leaves a wagon nowhere to stand has no answer, even in a large yard" {
  expect par_of("{roomy_yard()}bar w0 from b c\ngoal a: engine", limit: 100_000) is none
}
