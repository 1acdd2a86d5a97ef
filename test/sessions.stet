// Deals full-size sessions with the built program, $PROGRAM, and audits what it prints.
import exec
import io
import ./audit { Audit, columns, confirm, program, without }
import /src/description
import /src/yard { Layout }

const inglenook: [u8] = embed "../yards/inglenook.yard"
const junction: [u8] = embed "../yards/junction.yard"
const wharf: [u8] = embed "../yards/wharf.yard"
const wharf8: [u8] = embed "../yards/wharf8.yard"

// The fast search works differently once a wagon is barred from a through track.
const wharf8_extras = """
  bar milk from loop
  bar flat from main
  start lead: brake milk coal
  start main: engine
  start loop: tank
  start stub: coal fish
  start shed: van flat
  """

fn main() {
  check_session(inglenook.utf8_lossy(), low: 8, high: 14, count: 10)
  check_session(wharf.utf8_lossy(), low: 8, high: 14, count: 10)  // It takes the plain search.
  check_session(junction.utf8_lossy(), low: 11, high: 11, count: 10)
  check_session(wharf8.utf8_lossy() + wharf8_extras, low: 20, high: 30, count: 5)
}

// Each card is audited as a puzzle of its own, whose goal gives every track.
fn check_session(yard_text: Str, low: Int, high: Int, count: Int) {
  io.save("session.yard", yard_text)
  pars = "{low}-{high}"
  printed =
    exec.output("{program()} session session.yard -p {exec.any_argument(pars)} -n {count} --seed 1")
  parts = printed.split_text("\n\n").list()
  file = description.parse(yard_text)
  var layouts: List<Layout> = [file.start else panic("a session has a start")]
  for i, box in parts[..count] {
    var text = without(yard_text, "goal")
    for row in box.lines()[4..][..file.yard.tracks.size] {
      [track, _, goal] = columns(row.trim_suffix("│")) else panic("a box has three columns")
      text.add("\ngoal {track}: {goal.trim_prefix("(empty)")}")
    }

    audit = Audit.new(text, low / 2)
    [card] = audit.read_cards("{box}\n{parts[count + i]}") else panic("it's one card")
    fewest = audit.near_goal.moves_from(audit.puzzle, audit.puzzle.key(card.start))
    confirm(low <= card.par <= high and fewest == card.par, "card {i + 1} has an ordered par")
    confirm(card.start == layouts[i], "card {i + 1} begins where the yard was left")
    layouts.push(audit.file.goal.map(rake => rake else panic("every track has a goal line")))
  }

  named = List.filled_by(file.goal.size, id => id).filter(id => file.goal[id] is not none)
  trains = Set.of(layouts.map(layout => named.map(id => copy layout[id])))
  confirm(trains.size == layouts.size, "every train is new")

  resumed = without(yard_text, "start") + parts[2 * count].trim_prefix("Next start")
  confirm(description.parse(resumed).start == layouts[count], "the next start is the last goal")
}
