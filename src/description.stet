// Reads the text that describes a yard. README.md has the format.
import ./cards
import ./yard { Goal, Kind, KindId, Layout, Length, Rake, Track, TrackId, Yard }

pub data Description {
  yard: Yard,
  home: TrackId?,  // where the engine stands alone at the start of a dealt card
  start: Layout?,
  goal: Goal,
}

// `line` is none if no single line is at fault.
pub data Mistake { line: Int?, message: Text }

// A `start` or `goal` line. It's checked at the end, since a later line may bar one of its wagons.
type Placing { line: Int, track: TrackId, rake: Rake }

type Reader {
  line: Int = 0,
  yard: Yard,
  has_engine_length: Bool = false,
  home: (Int, TrackId)? = none,
  start: List<Placing> = [],
  goal: List<Placing> = [],
}

pub fn parse(text: Str) -> Description {
  var reader = Reader { yard: Yard { tracks: [], kinds: [Kind { name: "engine" }] } }
  for line in text.trim_prefix("\u{feff}").lines() {
    reader.line += 1
    spaced = without_comment(line).replace(":", " : ").replace("|", " | ")
    reader.read_line(spaced.words().list())
  }

  reader.finish()
}

// A # begins a comment only at the start of a line or after white space.
fn without_comment(line: Str) -> Str {
  for at, byte in line.bytes {
    if byte == '#' and (at == 0 or line[at - 1].is_space()) { return line[..at] }
  }

  line
}

fn Reader.mistake(self, message: Str) -> Mistake { Mistake { line: @line, message } }

fn Reader.read_line(edit self, words: [Str]) {
  match words {
    [] => {}
    ["track", name, length] => @add_track(name, length)
    ["track", ..] => fail @mistake("expected: track NAME LENGTH")
    ["switch", ..] => @add_switch(words[1..])
    ["engine", "length", length] => {
      if @has_engine_length { fail @mistake("the engine already has a length") }
      @yard.kinds[yard.engine].length = @length(length)
      @has_engine_length = true
    }
    ["engine", ..] => fail @mistake("expected: engine length LENGTH")
    ["wagon", name, ..] => @add_wagon(name, words[2..])
    ["wagon"] => fail @mistake(wagon_usage)
    ["bar", name, "from", _, ..] => {
      kind = @kind(name)
      for track in @tracks(words[3..]) { @yard.kinds[kind].barred_from.push(track) }
    }
    ["bar", ..] => fail @mistake("expected: bar VEHICLE from TRACK...")
    ["home", name] => {
      if @home is not none { fail @mistake("the engine already has a home") }
      @home = (@line, @track(name))
    }
    ["home", ..] => fail @mistake("expected: home TRACK")
    ["start", name, ":", ..] => @start.push(@placing(name, words[3..]))
    ["goal", name, ":", ..] => @goal.push(@placing(name, words[3..]))
    ["start" | "goal", ..] => fail @mistake("expected: {words[0]} TRACK: VEHICLE...")
    else =>
      fail @mistake("a line begins with track, switch, engine, wagon, bar, home, start or goal")
  }
}

fn Reader.add_track(edit self, name: Str, length: Str) {
  @check_name(name)
  if @yard.tracks.any(track => track.name == name) { fail @mistake("{name} is already a track") }
  if @yard.tracks.size == yard.max_tracks {
    fail @mistake("a yard can have at most {yard.max_tracks} tracks")
  }

  @yard.tracks.push(Track { name, length: @length(length) })
}

fn Reader.add_switch(edit self, words: [Str]) {
  bar = words.find("|") else fail @mistake(switch_usage)
  (west, east) = (@tracks(words[..bar]), @tracks(words[bar + 1..]))
  if west.is_empty() or east.is_empty() { fail @mistake(switch_usage) }
  for from in west {
    if east.has(from) { fail @mistake("a switch can't join a track to itself") }
    for to in east { _ = @yard.tracks[from].leads_to.push_unique(to) }
  }
}

const switch_usage = "expected: switch WEST_TRACK... | EAST_TRACK..."
const wagon_usage = "expected: wagon NAME [count N] [length LENGTH]"

fn Reader.add_wagon(edit self, name: Str, options: [Str]) {
  @check_name(name)
  if name == cards.empty or name == cards.anything {
    fail @mistake("{name} means something else on a card")
  }

  if @yard.kinds.any(kind => kind.name == name) { fail @mistake("{name} is already a vehicle") }
  (count_word, length_word) = match options {
    [] => ("1", "1")
    ["count", n] => (n, "1")
    ["length", size] => ("1", size)
    ["count", n, "length", size] | ["length", size, "count", n] => (n, size)
    else => fail @mistake(wagon_usage)
  }

  count = count_word.to_int() else fail @mistake("a count is a whole number")
  if count < 1 { fail @mistake("a count is at least 1") }
  if count > yard.max_wagons - @yard.kinds[1..].sum(kind => Int(kind.count)) {
    fail @mistake("a yard can have at most {yard.max_wagons} wagons")
  }

  @yard.kinds.push(Kind { name, count, length: @length(length_word) })
}

// Names are printed on the cards, so they can't hold anything that would upset a terminal.
fn Reader.check_name(self, name: Str) {
  if name == ":" or name == "|" or name.char_list().any(c => c.is_unsafe_to_print()) {
    fail @mistake("a name can't have a colon, a bar or a control character in it")
  }
}

fn Reader.length(self, word: Str) -> Length {
  if word.to_int() is some(number) and Length.of(number) is some(length) { return length }
  fail @mistake("a length is a whole number from 1 to 1000000000")
}

fn Reader.track(self, name: Str) -> TrackId {
  @yard.tracks.find_where(track => track.name == name)
    else fail @mistake("no earlier line has a track named {name}")
}

fn Reader.tracks(self, names: [Str]) -> List<TrackId> { names.map(name => @track(name)) }

fn Reader.kind(self, name: Str) -> KindId {
  @yard.kinds.find_where(kind => kind.name == name)
    else fail @mistake("no earlier line has a wagon named {name}")
}

fn Reader.placing(self, track: Str, vehicles: [Str]) -> Placing {
  Placing { line: @line, track: @track(track), rake: vehicles.map(name => @kind(name)) }
}

fn Reader.finish(self) -> Description {
  if @goal.is_empty() { fail Mistake { line: none, message: "there's no goal line" } }
  if @home is some((line, track)) { @check_fit(Placing { line, track, rake: [yard.engine] }) }
  Description {
    yard: @yard,
    home: @home.map(home => home.1),
    start: @layout(),
    goal: @place(@goal),
  }
}

// A start has to place every vehicle, and the tracks that it doesn't name are empty.
fn Reader.layout(self) -> Layout? {
  if @start.is_empty() { return none }
  placed = @place(@start)
  for id, kind in @yard.kinds {
    if @yard.spare_count(placed, id) > 0 {
      fail Mistake { line: none, message: "the start lines leave out {kind.name}" }
    }
  }

  placed.map(rake => rake else Rake())
}

fn Reader.place(self, placings: [Placing]) -> Goal {
  var placed: Goal = List.filled(@yard.tracks.size, none)
  for placing in placings {
    if placed[placing.track] is not none {
      name = @yard.tracks[placing.track].name
      fail Mistake { line: placing.line, message: "an earlier line says what stands on {name}" }
    }

    placed[placing.track] = placing.rake
    for id, kind in @yard.kinds {
      if @yard.spare_count(placed, id) < 0 {
        fail Mistake { line: placing.line, message: "the yard has only {kind.count} {kind.name}" }
      }
    }

    @check_fit(placing)
  }

  placed
}

fn Reader.check_fit(self, placing: Placing) {
  track = @yard.tracks[placing.track].name
  for kind in placing.rake {
    if not @yard.admits(placing.track, [kind]) {
      name = @yard.kinds[kind].name
      fail Mistake { line: placing.line, message: "{name} is barred from {track}" }
    }
  }

  if not @yard.has_room(placing.track, placing.rake) {
    fail Mistake { line: placing.line, message: "{track} is too short for that" }
  }
}
