// Lays out task cards and their answers as text.
import unicode
import ./referee { Answer, Step }
import ./yard { Goal, KindId, Yard }

// What a card shows in place of a track's vehicles.
pub const empty = "(empty)"
pub const anything = "(anything)"

// Draws the task in a box, to be cut out.
pub fn card(plan: Yard, title: Str, answer: Answer) -> Text {
  var rows: List<List<Text>> = [["Track", "Start (west to east)", "Goal"]]
  for id, track in plan.tracks {
    goal: Text = if answer.goal[id] is some(rake) { names(plan, rake) } else { anything }
    rows.push([track.name, names(plan, answer.start[id]), goal])
  }

  body = unicode.format_table(rows, [])
  lines = body.lines()
  par = "Par {answer.par()}"
  width =
    max(lines.map(line => unicode.display_width(line)).max() else 0, title.size + 2 + par.size)
  rule = "─".repeat(width + 2)
  var text = "┌{rule}┐\n│ {title.pad_end(width - par.size)}{par} │\n├{rule}┤\n"
  for line in lines { text.add("│ {unicode.pad_end(line, width)} │\n") }
  "{text}└{rule}┘\n"
}

// Lists the moves. Each line ends with what then stands on the engine's track.
pub fn moves(plan: Yard, title: Str, answer: Answer) -> Text {
  if answer.steps.is_empty() { return "{title}\nThe start already meets the goal.\n" }

  var rows = List<List<Text>>()
  for i, step in answer.steps {
    own = if step.job is :set_out { step.move.source } else { step.move.target }
    rows.push([
      "{"{i + 1}".pad_start(3)}. {instruction(plan, step)}",
      "{plan.tracks[own].name}: {names(plan, step.after[own])}",
    ])
  }

  "{title}\n{unicode.format_table(rows, [])}"
}

// Lists the lines that make a yard's file start at this goal, which has to give every track.
pub fn next_start(plan: Yard, goal: Goal) -> Text {
  var text = "Next start\n"
  for id, track in plan.tracks {
    rake = goal[id] else panic("a session's goal gives every track")
    if not rake.is_empty() { text.add("start {track.name}: {names(plan, rake)}\n") }
  }

  text
}

fn instruction(plan: Yard, step: Step) -> Text {
  (source, target) = (plan.tracks[step.move.source].name, plan.tracks[step.move.target].name)
  wagons = step.cut.filter(kind => kind != yard.engine)
  cut = names(plan, wagons)

  // A pick-up is told as the engine goes out, which is against the way that the wagons travel.
  (heading, via) = if step.job is :pick_up {
    (step.move.heading.opposite(), step.via.reversed())
  } else {
    (step.move.heading, copy step.via)
  }

  over = if via.is_empty() { "" } else { " over {via.map(id => plan.tracks[id].name).join(", ")}" }
  match step.job {
    :run if wagons.is_empty() => "Run {heading.name}{over} to {target} alone"
    :run => "Run {heading.name}{over} to {target} with {cut}"
    :set_out => "Go {heading.name}{over} to {target}, set out {cut}"
    :pick_up => "Go {heading.name}{over} to {source}, pick up {cut}"
  }
}

fn names(plan: Yard, rake: [KindId]) -> Text {
  if rake.is_empty() { empty } else { rake.map(kind => plan.kinds[kind].name).join(" ") }
}
