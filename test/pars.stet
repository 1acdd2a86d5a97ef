// Runs the built program, $PROGRAM, on its largest yards, and checks what it prints by separate
// working. Each card's par has to be what separate_search.stet finds, and its answer has to work
// when it's carried out from the printed words.
import error
import exec
import io
import parallel
import ./separate_search { Ball, Puzzle }
import /src/description { Description }
import /src/yard { Layout, Rake, Yard }

const junction: [u8] = embed "../yards/junction.yard"
const wharf: [u8] = embed "../yards/wharf8.yard"

// Its wagons are nearly all alike, so the program uses its plain search.
const colliery = """
  track a 9
  track b 9
  track c 9
  track d 9
  track e 9
  track f 9
  track g 9
  switch a b | c d
  switch c d | e f g
  wagon coal count 12
  wagon van
  bar van from c
  home b
  goal a: engine coal coal coal coal coal coal coal van
  goal g: coal coal coal coal coal
  """

fn main() {
  var audit = Audit.new(junction.utf8_lossy(), 8)
  hardest = audit.deal(17, 20)
  _ = audit.deal(16, 20)
  audit.solve(hardest)

  audit = Audit.new(wharf.utf8_lossy(), 24)
  audit.solve(audit.deal(40, 30))
  audit.survey()

  // The fast search works differently once a wagon is barred from a through track.
  audit = Audit.new("{wharf.utf8_lossy()}\nbar milk from loop\nbar flat from main\n", 24)
  audit.solve(audit.deal(40, 10))
  audit.survey()

  audit = Audit.new(colliery, 7)
  audit.solve(audit.deal(12, 10))
  audit.survey()
}

// A yard, less any start lines, and all that's within some moves of its goal.
type Audit { text: Text, file: Description, puzzle: Puzzle, near_goal: Ball }

fn Audit.new(yard_text: Str, radius: Int) -> Audit {
  text = yard_text.lines().filter(line => not line.starts_with("start ")).join("\n")
  file = description.parse(text)
  puzzle = Puzzle.new(file.yard, file.goal)
  var near_goal = Ball.new(puzzle.ends())
  for _ in 0..radius { near_goal.grow(puzzle) }
  Audit { text, file, puzzle, near_goal }
}

fn program() -> Setting {
  Env.get("PROGRAM") else panic("PROGRAM names the built program")
}

fn Audit.deal(self, par: Int, count: Int) -> List<Card> {
  io.save("pack.yard", @text)
  cards =
    @read_cards(exec.output("{program()} deal pack.yard --par {par} --cards {count} --seed 1"))
  confirm(
    Set.of(cards.map(card => @puzzle.key(card.start))).size == count,
    "the cards are all different",
  )
  fewest = parallel.map(cards, card => @near_goal.moves_from(@puzzle, @puzzle.key(card.start)))
  for i, card in cards {
    confirm(card.par == par and fewest[i] == par, "card {i + 1} takes {par} moves, and no fewer")
    confirm(@file.home is some(home) and card.start[home] == [yard.engine], "it begins at home")
  }

  cards
}

// The cards' pars have been checked already.
fn Audit.solve(self, cards: [Card]) {
  plan = @file.yard
  for card in cards {
    var text = @text
    for track, rake in card.start {
      text.add("\nstart {plan.tracks[track].name}: {names(plan, rake)}")
    }

    io.save("card.yard", text)
    confirm(
      @read_cards(exec.output("{program()} solve card.yard")) == [card],
      "solving a card gives its par",
    )
  }
}

// Checks the rows as far as the separate search has gone.
fn Audit.survey(self) {
  io.save("pack.yard", @text)
  table = exec.output("{program()} survey pack.yard")
  rows = table.lines()
  for par, size in @near_goal.sizes {
    confirm(
      rows[par + 1].words().list()[..2] == ["{par}", size.with_commas()],
      "a survey has {size} at par {par}",
    )
  }
}

data Card { par: Int, start: Layout }

// Reads each box, and plays its answer.
fn Audit.read_cards(self, printed: Str) -> List<Card> {
  lines = printed.lines()
  var cards = List<Card>(), answers = List<List<Str>>()
  for at, line in lines {
    if line.starts_with("┌") {
      (_, some(par)) = lines[at + 1].trim_suffix(" │").cut_last(' ') else panic("a box has a par")
      rows = lines[at + 4..][..@file.yard.tracks.size]
      cards.push(Card {
        par: par.to_int() else panic("a par is a number"),
        start: rows.map(row => @rake(columns(row)[1])),
      })
    } else if line.starts_with("Answer") {
      answers.push(lines[at + 1..].split_where(other => other.is_empty()).first() else [])
    }
  }

  confirm(answers.size == cards.size, "each card has an answer")
  for i, card in cards { @play(card, answers[i]) }
  cards
}

fn Audit.play(self, card: Card, answer: [Str]) {
  var layout = card.start
  for line in answer {
    [instruction, outcome] = columns(line) else panic("a move's line has two columns")
    before = @puzzle.key(layout)
    @obey(instruction, edit layout)
    var is_fair = false
    @puzzle.each_neighbor(before, next => { is_fair = is_fair or next == @puzzle.key(layout) })
    confirm(is_fair, "{instruction} is a fair move")

    own = engine_track(layout)
    confirm(
      outcome == "{@file.yard.tracks[own].name}: {names(@file.yard, layout[own])}",
      "{instruction} leaves {outcome}",
    )
  }

  confirm(answer.size == card.par, "an answer has as many moves as its par")
  for track, wanted in @file.goal {
    confirm(wanted is none or wanted == layout[track], "an answer meets the goal")
  }
}

// Does what a line such as "3. Go west over main to dairy, set out milk" says.
fn Audit.obey(self, instruction: Str, edit layout: Layout) {
  words = instruction.words().list()
  to = words.find("to") else panic("a move goes to a track")
  far = @file.yard.tracks.find_where(track => track.name == words[to + 1].trim_suffix(","))
    else panic("the yard has that track")
  own = engine_track(layout)
  (source, is_eastward, target, wagons) = match words[to + 2..] {
    ["alone"] => (own, words[2] == "east", far, words[..0])
    ["with", ..] => (own, words[2] == "east", far, words[to + 3..])
    ["set", "out", ..] => (own, words[2] == "east", far, words[to + 4..])
    ["pick", "up", ..] => (far, words[2] == "west", own, words[to + 4..])
    else => panic("a move is a run, a set-out or a pick-up")
  }

  count = wagons.size + Int(words[1] == "Run")
  first = if is_eastward { layout[source].size - count } else { 0 }
  cut = copy layout[source][first..first + count]
  confirm(
    names(@file.yard, cut.filter(kind => kind != yard.engine)) == wagons.join(" "),
    "{instruction} names its wagons",
  )
  confirm(cut.has(yard.engine) == (words[1] == "Run"), "the engine stays away only after a run")
  layout[source].remove_range(first, first + count)
  there = replace(edit layout[target], [])
  layout[target] = if is_eastward { cut + there } else { there + cut }
}

fn Audit.rake(self, cell: Str) -> Rake {
  if cell == "(empty)" { return [] }
  cell.words().map(
    name => @file.yard.kinds.find_where(kind => kind.name == name)
      else panic("the yard has that wagon")
  )
}

fn columns(line: Str) -> List<Str> {
  line.trim_prefix("│")
    .split_text("  ")
    .map(cell => cell.trim())
    .filter(cell => not cell.is_empty())
}

fn engine_track(layout: Layout) -> Int {
  layout.find_where(rake => rake.has(yard.engine)) else panic("there's an engine")
}

fn names(plan: Yard, rake: Rake) -> Text { rake.map(kind => plan.kinds[kind].name).join(" ") }

fn confirm(is_true: Bool, fact: Str) {
  if not is_true { fail error.other("it should be that {fact}") }
}
