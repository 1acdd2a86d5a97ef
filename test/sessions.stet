// Deals full-size sessions with the built program, $PROGRAM, and audits what it prints.
import exec
import io
import ./audit { Audit, columns, confirm, program, without }
import /src/description
import /src/yard { Goal, Layout }

const inglenook: [u8] = embed "../yards/inglenook.yard"
const junction: [u8] = embed "../yards/junction.yard"
const wharf: [u8] = embed "../yards/wharf.yard"
const wharf8: [u8] = embed "../yards/wharf8.yard"

// The fast search works differently once a wagon is barred from a through track.
const wharf8_extras = """
  bar milk from loop
  bar flat from main
  start lead: brake milk coal
  start main: engine
  start loop: tank
  start stub: coal fish
  start shed: van flat
  """

fn main() {
  check_session(inglenook.utf8_lossy(), low: 8, high: 14, count: 10)
  check_session(wharf.utf8_lossy(), low: 8, high: 14, count: 10)  // It's searched by a Sweep.
  check_session(junction.utf8_lossy(), low: 11, high: 11, count: 10)
  check_session(wharf8.utf8_lossy() + wharf8_extras, low: 20, high: 30, count: 5)
}

// It's dealt twice: with every track in each goal, and with an open end.
fn check_session(yard_text: Str, low: Int, high: Int, count: Int) {
  io.save("session.yard", yard_text)
  printed = deal(low, high, count, open_end: false)
  parts = printed.split_text("\n\n").list()
  file = description.parse(yard_text)
  var layouts: List<Layout> = [file.start else panic("a session has a start")]
  for i, box in parts[..count] {
    goal = check_card(yard_text, box, parts[count + i], layouts[i], low, high)
    layouts.push(goal.map(rake => rake else panic("every track has a goal line")))
  }

  trains = layouts.map(layout => train_standing_in(file.goal, layout))
  confirm(Set.of(trains).size == layouts.size, "every train is new")

  resumed = without(yard_text, "start") + parts[2 * count].trim_prefix("Next start")
  confirm(description.parse(resumed).start == layouts[count], "the next start is the last goal")

  printed_open = deal(low, high, count, open_end: true)
  open = printed_open.split_text("\n\n").list()
  last = count - 1
  confirm(open[..last] == parts[..last], "an open end keeps the earlier cards")
  confirm(open[count..][..last] == parts[count..][..last], "an open end keeps the earlier answers")
  confirm(open[2 * count..] == ["Dealt with --seed 1\n"], "an open end has no next start")

  open_goal = check_card(yard_text, open[last], open[count + last], layouts[last], low, high)
  confirm(outline(open_goal) == outline(file.goal), "an open goal has just the pattern's places")
  confirm(not trains[..count].has(open_goal), "an open goal's train is new")
}

fn deal(low: Int, high: Int, count: Int, open_end: Bool) -> Text {
  pars = exec.any_argument("{low}-{high}")
  if open_end {
    exec.output("{program()} session session.yard -p {pars} -n {count} --seed 1 --open-end")
  } else {
    exec.output("{program()} session session.yard -p {pars} -n {count} --seed 1")
  }
}

// Audits a card as a puzzle of its own, and returns the goal that's printed on it.
fn check_card(yard_text: Str, box: Str, answer: Str, start: Layout, low: Int, high: Int) -> Goal {
  var text = without(yard_text, "goal")
  for row in box.lines()[4..][..start.size] {
    [track, _, goal] = columns(row.trim_suffix("│")) else panic("a box has three columns")
    if goal != "(anything)" { text.add("\ngoal {track}: {goal.trim_prefix("(empty)")}") }
  }

  // An open goal can be met in many ways, so it's cheaper to do more of the search from the start.
  audit = Audit.new(text, if box.contains("(anything)") { low / 3 } else { low / 2 })
  [card] = audit.read_cards("{box}\n{answer}") else panic("it's one card")
  fewest = audit.near_goal.moves_from(audit.puzzle, audit.puzzle.key(card.start))
  title = columns(box.lines()[1])[0]
  confirm(low <= card.par <= high and fewest == card.par, "{title} has an ordered par")
  confirm(card.start == start, "{title} begins where the yard was left")
  audit.file.goal
}

fn train_standing_in(pattern: Goal, layout: Layout) -> Goal {
  List.filled_by(pattern.size, id => if pattern[id] is none { none } else { some(layout[id]) })
}

// Keeps only which places a goal has, and which of them is the engine's.
fn outline(goal: Goal) -> List<List<Bool>?> {
  goal.map(wanted => wanted.map(rake => rake.map(kind => kind == yard.engine)))
}
