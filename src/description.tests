import random
import ./model

const sample = """
  # A comment
  track lead 40
  track shed 25  # another
  switch lead|shed
  engine length 12
  wagon coal count 2 length 9
  wagon van
  bar van from shed
  home lead
  start lead: engine coal van
  start shed: coal
  goal shed : coal coal
  """

test "it reads every kind of line" {
  expect parse(sample) == Description {
    yard: Yard {
      tracks: [
        Track { name: "lead", length: 40, leads_to: [1] },
        Track { name: "shed", length: 25 },
      ],
      kinds: [
        Kind { name: "engine", length: 12 },
        Kind { name: "coal", count: 2, length: 9 },
        Kind { name: "van", barred_from: [1] },
      ],
    },
    home: 0,
    start: [[0, 1, 2], [1]],
    goal: [none, [1, 1]],
  }
}

fn written(file: Description) -> Text {
  (tracks, kinds) = (file.yard.tracks, file.yard.kinds)
  var text = "engine length {kinds[0].length}\n"
  for track in tracks { text.add("track {track.name} {track.length}\n") }
  for kind in kinds[1..] {
    text.add("wagon {kind.name} count {kind.count} length {kind.length}\n")
  }

  for kind in kinds {
    barred = kind.barred_from.map(id => tracks[id].name).join(" ")
    if not barred.is_empty() { text.add("bar {kind.name} from {barred}\n") }
  }

  for id, track in tracks {
    joined = track.leads_to.map(next => tracks[next].name).join(" ")
    if not joined.is_empty() { text.add("switch {track.name} | {joined}\n") }
    for (word, placed) in [("start", file.start.map(start => start[id])), ("goal", file.goal[id])] {
      if placed is some(rake) {
        text.add("{word} {track.name}: {rake.map(one => kinds[one].name).join(" ")}\n")
      }
    }
  }

  text
}

fn any_description(edit rng: random.Rng) -> Description {
  (plan, start) = model.any_yard(edit rng, 16, 14)
  var goal = model.goal_like(edit rng, start)
  goal[0] = start[0]
  Description { yard: plan, home: none, start, goal }
}

// The referee and the search both take the yard from here, so neither would notice a slip.
test "it reads back any yard that's written out" (seed: u64) {
  var rng = random.new(seed)
  file = any_description(edit rng)
  expect parse(written(file)) == file
}

// Any printable character but a colon or a bar, and most often a #.
fn any_character(edit rng: random.Rng) -> Char {
  drawn = Char(u8(rng.between(0x21, 0x7e)))
  if drawn is ':' | '|' or rng.chance(0.5) { '#' } else { drawn }
}

test "every name is read whole, whatever comments there are" (seed: u64) {
  var rng = random.new(seed), file = any_description(edit rng), text = ""
  for edit track in file.yard.tracks { track.name = "é{any_character(edit rng)}{track.name}" }
  for edit kind in file.yard.kinds[1..] { kind.name.add("-{any_character(edit rng)}") }
  uncommented = written(file)
  for line in uncommented.lines() {
    gap = rng.choice([" ", "\t", "\n", "\r\n", "\n  "]) else panic("there are some")
    text.add("{line}{gap}#{any_character(edit rng)} {line}\n")
  }

  expect parse(text) == file
}

test "nothing that's added to a word is ignored" (seed: u64) {
  var rng = random.new(seed)
  file = any_description(edit rng)
  var text = written(file), at = rng.between(1, text.size)
  while text[at - 1].is_space() { at -= 1 }
  text.insert(at, "{any_character(edit rng)}x")
  expect complaint(text) != "accepted" or parse(text) != file
}

test "it reads a file that was saved on Windows" {
  expect parse("\u{feff}" + sample.replace("\n", "\r\n")) == parse(sample)
}

fn complaint(text: Str) -> Text {
  _ = parse(text) catch e { return "{e.line else 0}: {e.message}" }
  "accepted"
}

test "a bad line is refused, with its number" {
  for (line, message) in [
    ("siding x 3", "a line begins with track, switch, engine, wagon, bar, home, start or goal"),
    ("track x", "expected: track NAME LENGTH"),
    ("track x 0", "a length is a whole number from 1 to 1000000000"),
    ("track x 2.5", "a length is a whole number from 1 to 1000000000"),
    ("track shed 3", "shed is already a track"),
    ("track a\u{1b}b 3", "a name can't have a colon, a bar or a control character in it"),
    ("switch lead shed", switch_usage),
    ("switch lead |", switch_usage),
    ("switch lead | lead", "a switch can't join a track to itself"),
    ("switch lead | quay", "no earlier line has a track named quay"),
    ("engine length 3", "the engine already has a length"),
    ("wagon engine", "engine is already a vehicle"),
    ("wagon tank count", wagon_usage),
    ("wagon tank count 0", "a count is at least 1"),
    ("wagon tank count 12", "a yard can have at most 14 wagons"),
    ("wagon tank count 9223372036854775807", "a yard can have at most 14 wagons"),
    ("bar tank from shed", "no earlier line has a wagon named tank"),
    ("bar van from", "expected: bar VEHICLE from TRACK..."),
    ("home shed", "the engine already has a home"),
    ("goal lead engine", "expected: goal TRACK: VEHICLE..."),
    ("goal shed:", "an earlier line says what stands on shed"),
    ("goal lead: coal", "the yard has only 2 coal"),
  ] {
    expect complaint("{sample}\n{line}") == "13: {message}"
  }
}

test "a start, a goal and a home have to obey the lengths and the bars" {
  expect complaint(sample.replace("shed 25", "shed 18")) == "accepted"
  expect complaint(sample.replace("shed 25", "shed 17")) == "12: shed is too short for that"
  expect complaint(sample.replace("lead 40", "lead 21")) == "10: lead is too short for that"
  expect complaint("{sample}\nbar van from lead") == "10: van is barred from lead"
  expect complaint("{sample}\nbar engine from lead") == "9: engine is barred from lead"
}

test "a description needs a goal, and a start has to be whole" {
  expect complaint("") == "0: there's no goal line"
  expect complaint("{sample}\nwagon tank") == "0: the start lines leave out tank"
}

test "sixteen tracks are accepted, and seventeen aren't" {
  tracks = List.filled_by(16, i => "track t{i} 1\n").join("")
  expect complaint("{tracks}goal t0:") == "accepted"
  expect complaint("{tracks}track more 1") == "17: a yard can have at most 16 tracks"
}

test "a damaged description is read or refused, and never panics" (at: u16, byte: u8?) {
  var text = copy sample.bytes
  index = Int(at) % text.size
  if byte is some(changed) { text[index] = changed } else { text.truncate(index) }
  _ = complaint(text.utf8_lossy())
}

test "a wagon can't have a name that a card uses for something else" {
  name = each("(empty)", "(anything)")
  expect complaint("track a 2\nwagon {name}\ngoal a:") == "2: {name} means something else on a card"
}
