// Checks what the built program, $PROGRAM, prints, by separate working. Each card's par has to be
// what separate_search.stet finds, and its answer has to work when it's carried out from its words.
import error
import exec
import io
import parallel
import ./separate_search { Ball, Puzzle }
import /src/description { Description }
import /src/yard { Layout, Rake, Yard }

// A yard, less any start lines, and all that's within some moves of its goal.
pub data Audit { text: Text, file: Description, puzzle: Puzzle, near_goal: Ball }

pub fn Audit.new(yard_text: Str, radius: Int) -> Audit {
  text = without(yard_text, "start")
  file = description.parse(text)
  puzzle = Puzzle.new(file.yard, file.goal)
  var near_goal = Ball.new(puzzle.ends())
  for _ in 0..radius { near_goal.grow(puzzle) }
  Audit { text, file, puzzle, near_goal }
}

pub fn without(yard_text: Str, keyword: Str) -> Text {
  yard_text.lines().filter(line => not line.starts_with("{keyword} ")).join("\n")
}

pub fn program() -> Setting {
  Env.get("PROGRAM") else panic("PROGRAM names the built program")
}

pub fn Audit.deal(self, par: Int, count: Int) -> List<Card> {
  io.save("pack.yard", @text)
  cards =
    @read_cards(exec.output("{program()} deal pack.yard --par {par} --cards {count} --seed 1"))
  confirm(
    Set.of(cards.map(card => @puzzle.key(card.start))).size == count,
    "the cards are all different",
  )
  fewest = parallel.map(cards, card => @near_goal.moves_from(@puzzle, @puzzle.key(card.start)))
  for i, card in cards {
    confirm(card.par == par and fewest[i] == par, "card {i + 1} takes {par} moves, and no fewer")
    confirm(@file.home is some(home) and card.start[home] == [yard.engine], "it begins at home")
  }

  cards
}

// The cards' pars have been checked already.
pub fn Audit.solve(self, cards: [Card]) {
  plan = @file.yard
  for card in cards {
    var text = @text
    for track, rake in card.start {
      text.add("\nstart {plan.tracks[track].name}: {names(plan, rake)}")
    }

    io.save("card.yard", text)
    confirm(
      @read_cards(exec.output("{program()} solve card.yard")) == [card],
      "solving a card gives its par",
    )
  }
}

// Checks the rows as far as the separate search has gone.
pub fn Audit.survey(self) {
  io.save("pack.yard", @text)
  table = exec.output("{program()} survey pack.yard")
  rows = table.lines()
  for par, size in @near_goal.sizes {
    confirm(
      rows[par + 1].words().list()[..2] == ["{par}", size.with_commas()],
      "a survey has {size} at par {par}",
    )
  }
}

pub data Card { par: Int, start: Layout }

// Reads each box, and plays its answer.
pub fn Audit.read_cards(self, printed: Str) -> List<Card> {
  lines = printed.lines()
  var cards = List<Card>(), answers = List<List<Str>>()
  for at, line in lines {
    if line.starts_with("┌") {
      (_, some(par)) = lines[at + 1].trim_suffix(" │").cut_last(' ') else panic("a box has a par")
      rows = lines[at + 4..][..@file.yard.tracks.size]
      cards.push(Card {
        par: par.to_int() else panic("a par is a number"),
        start: rows.map(row => @rake(columns(row)[1])),
      })
    } else if line.starts_with("Answer") {
      answers.push(lines[at + 1..].split_where(other => other.is_empty()).first() else [])
    }
  }

  confirm(answers.size == cards.size, "each card has an answer")
  for i, card in cards { @play(card, answers[i]) }
  cards
}

fn Audit.play(self, card: Card, answer: [Str]) {
  var layout = card.start
  for line in answer {
    [instruction, outcome] = columns(line) else panic("a move's line has two columns")
    before = @puzzle.key(layout)
    @obey(instruction, edit layout)
    var is_fair = false
    @puzzle.each_neighbor(before, next => { is_fair = is_fair or next == @puzzle.key(layout) })
    confirm(is_fair, "{instruction} is a fair move")

    own = engine_track(layout)
    confirm(
      outcome == "{@file.yard.tracks[own].name}: {names(@file.yard, layout[own])}",
      "{instruction} leaves {outcome}",
    )
  }

  confirm(answer.size == card.par, "an answer has as many moves as its par")
  for track, wanted in @file.goal {
    confirm(wanted is none or wanted == layout[track], "an answer meets the goal")
  }
}

// Does what a line such as "3. Go west over main to dairy, set out milk" says.
fn Audit.obey(self, instruction: Str, edit layout: Layout) {
  words = instruction.words().list()
  to = words.find("to") else panic("a move goes to a track")
  far = @file.yard.tracks.find_where(track => track.name == words[to + 1].trim_suffix(","))
    else panic("the yard has that track")
  own = engine_track(layout)
  (source, is_eastward, target, wagons) = match words[to + 2..] {
    ["alone"] => (own, words[2] == "east", far, words[..0])
    ["with", ..] => (own, words[2] == "east", far, words[to + 3..])
    ["set", "out", ..] => (own, words[2] == "east", far, words[to + 4..])
    ["pick", "up", ..] => (far, words[2] == "west", own, words[to + 4..])
    else => panic("a move is a run, a set-out or a pick-up")
  }

  count = wagons.size + Int(words[1] == "Run")
  first = if is_eastward { layout[source].size - count } else { 0 }
  cut = copy layout[source][first..first + count]
  confirm(
    names(@file.yard, cut.filter(kind => kind != yard.engine)) == wagons.join(" "),
    "{instruction} names its wagons",
  )
  confirm(cut.has(yard.engine) == (words[1] == "Run"), "the engine stays away only after a run")
  layout[source].remove_range(first, first + count)
  there = replace(edit layout[target], [])
  layout[target] = if is_eastward { cut + there } else { there + cut }
}

fn Audit.rake(self, cell: Str) -> Rake {
  if cell == "(empty)" { return [] }
  cell.words().map(
    name => @file.yard.kinds.find_where(kind => kind.name == name)
      else panic("the yard has that wagon")
  )
}

pub fn columns(line: Str) -> List<Str> {
  line.trim_prefix("│")
    .split_text("  ")
    .map(cell => cell.trim())
    .filter(cell => not cell.is_empty())
}

fn engine_track(layout: Layout) -> Int {
  layout.find_where(rake => rake.has(yard.engine)) else panic("there's an engine")
}

fn names(plan: Yard, rake: Rake) -> Text { rake.map(kind => plan.kinds[kind].name).join(" ") }

pub fn confirm(is_true: Bool, fact: Str) {
  if not is_true { fail error.other("it should be that {fact}") }
}
