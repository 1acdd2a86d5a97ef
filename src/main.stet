// The shunt command. This is the only module that reads or prints.
import cli
import cores
import io
import random
import system
import ./alike
import ./cards
import ./dealer
import ./description { Description }
import ./par_range { Pars }
import ./referee
import ./search
import ./session
import ./solver
import ./yard

// Solves and sets shunting puzzles for a model railroad yard.
data Options {
  limit: Positive = 100_000_000,  // give up after N arrangements, which can take 65 bytes each
  command: Command,
}

type Command =
  | solve(yard: cli.File)             // find the fewest moves from the yard's start to its goal
  | deal(yard: cli.File, Deal)        // deal task cards at a par, followed by their answers
  | session(yard: cli.File, Session)  // deal cards that each begin at the goal of the one before
  | survey(yard: cli.File)            // count the cards that there are at each par

data Deal {
  par: Positive,        // the fewest moves that each card takes
  cards: Positive = 1,  // how many to deal
  shuffle: Bool,        // draw the goal's wagons afresh for each card
  seed: u64?,           // repeat the deal that printed this seed
}

data Session {
  par: Pars,            // the fewest moves that each card takes, or a range such as 8-12
  cards: Positive = 1,  // how many to deal
  open_end: Bool,       // leave the spare wagons free on the last card
  seed: u64?,           // repeat the session that printed this seed
}

type Positive = Int where it >= 1, "has to be at least 1"

Options is cli.Cli { limit as "--limit N", command as "COMMAND" }

Deal is cli.Cli {
  par as "-p --par N", cards as "-n --cards N", seed as "--seed N"
}

Session is cli.Cli {
  par as "-p --par N", cards as "-n --cards N", seed as "--seed N"
}

table Trouble | exit_code: u8 {
  no_answer   | 1
  bad_input   | 2
  over_limit  | 3
}

data Failure { trouble: Trouble, message: Text }

fn main() -> u8 {
  cores.use_huge_pages()  // The search reads its tables at random.
  options = cli.read<Options>("shunt") catch e { return cli.report(e) }
  run(options) catch e {
    return match e {
      Failure(failure) => report(failure.trouble, failure.message)
      search.OverLimit(_) => report(
        :over_limit,
        "the search needs more than {options.limit.with_commas()} arrangements. Raise --limit, or name more tracks in the goal",
      )
    }
  }

  0
}

fn report(trouble: Trouble, message: Str) -> u8 {
  io.report(trouble.exit_code, "shunt: {system.unquoted_line(message)}")
}

fn run(options: Options) {
  match options.command {
    :solve(file) => solve(load(file), options.limit)
    :deal(file, request) => deal(load(file), request, options.limit)
    :session(file, request) => deal_session(load(file), request, options.limit)
    :survey(file) => survey(load(file), options.limit)
  }
}

fn load(file: cli.File) -> Description {
  text = io.read_text(file.path()) catch e {
    fail Failure { trouble: :bad_input, message: e.unquoted() }
  }

  description.parse(text) catch mistake {
    place = if mistake.line is some(line) { "{file.text()}:{line}" } else { "{file.text()}" }
    fail Failure { trouble: :bad_input, message: "{place}: {mistake.message}" }
  }
}

fn solve(puzzle: Description, limit: Int) {
  claim before cards.card(_, _, card) { card.start == puzzle.start and card.goal == puzzle.goal }
  claim before cards.card(plan, _, card) { plan == puzzle.yard and card.is_right_for(plan) }
  claim before cards.moves(plan, _, answer) { cards.card(plan, _, answer) called }

  start = puzzle.start else fail Failure { trouble: :bad_input, message: "solve needs start lines" }
  answer = solver.solve(puzzle.yard, start, puzzle.goal, limit)
    else fail Failure { trouble: :no_answer, message: "no moves lead from the start to the goal" }
  Console.print(cards.card(puzzle.yard, "Task", answer))
  Console.print(cards.moves(puzzle.yard, "Answer", answer).trim_end())
}

fn deal(puzzle: Description, request: Deal, limit: Int) {
  // Each card is what the command line and the file asked for.
  claim before cards.card(_, _, card) {
    card.steps.size == request.par
      and (puzzle.home is not some(track) or card.start.get(track) == [yard.engine])
      and if request.shuffle {
        alike.is_like_goal(puzzle.yard, puzzle.goal, card.goal)
      } else {
        card.goal == puzzle.goal
      }
  }

  claim before cards.card(plan, _, card) { plan == puzzle.yard and card.is_right_for(plan) }
  claim before cards.moves(plan, _, answer) { plan == puzzle.yard and answer.is_right_for(plan) }

  // The answers come in the same order as their cards.
  claim before cards.card(_, _, card) { was_dealt(card, cards.card.calls.size) }
  claim before cards.moves(_, _, answer) { was_dealt(answer, cards.moves.calls.size) }

  // It lays out every card and every answer, or prints nothing.
  claim dealer.deal.calls.size <= 1
  claim if succeeds {
    cards.card.calls.size == request.cards and cards.moves.calls.size == request.cards
  } else {
    Console.print never called
  }

  seed = request.seed else fresh_seed()
  var rng = random.new(seed)
  order = dealer.Order { par: request.par, cards: request.cards, shuffle: request.shuffle }
  answers = dealer.deal(
    puzzle.yard,
    puzzle.goal,
    puzzle.home,
    limit,
    order,
    edit rng,
  ) catch dealer.TooFew { available } {
    message = "this yard has {available.with_noun("card")} at par {order.par}. The survey command lists every par"
    fail Failure { trouble: :no_answer, message }
  }

  print_pack(puzzle.yard, answers)
  Console.print("Dealt with --seed {seed}")
}

spec fn was_dealt(card: referee.Answer, at: Int) -> Bool {
  any dealer.deal returned pack { pack.get(at) == card }
}

fn deal_session(puzzle: Description, request: Session, limit: Int) {
  // The cards are what the command line and the file asked for.
  claim before print_pack(plan, pack) {
    plan == puzzle.yard
      and pack.size == request.cards
      and puzzle.start is some(first)
      and session.is_chain(first, pack)
      and session.has_new_trains(puzzle.goal, first, pack)
      and session.gives_tracks(puzzle.goal, request.cards, request.open_end, pack)
      and every card in pack { session.is_good_card(plan, puzzle.goal, request.par, card) }
  }

  // The next start is the last card's goal.
  claim before cards.next_start(plan, goal) {
    plan == puzzle.yard and any print_pack(_, pack) returned _ { pack.last()?.goal == goal }
  }

  // It lays out all of that once, or prints nothing. An open end has no next start.
  claim if succeeds {
    print_pack.calls.size == 1
      and cards.next_start.calls.size == if request.open_end { 0 } else { 1 }
  }

  claim if fails { Console.print never called }

  start = puzzle.start
    else fail Failure { trouble: :bad_input, message: "session needs start lines" }
  seed = request.seed else fresh_seed()
  var rng = random.new(seed)
  order = session.Order {
    pars: request.par,
    cards: request.cards,
    last_ending: if request.open_end { :open } else { :exact },
  }

  answers = session.deal(puzzle.yard, start, puzzle.goal, limit, order, edit rng) catch e {
    fail match e {
      session.NoGoalLeft(stuck) => Failure {
        trouble: :no_answer,
        message: "no goal is left for card {stuck.card}. {advice(order, stuck.card)}",
      }
      search.OverLimit(_) => Failure {
        trouble: :over_limit,
        message: "a card's search needs more than {limit.with_commas()} arrangements. Raise --limit, or lower the highest par",
      }
    }
  }

  print_pack(puzzle.yard, answers)
  if not request.open_end {
    Console.print(cards.next_start(puzzle.yard, answers[answers.size - 1].goal))
  }

  Console.print("Dealt with --seed {seed}")
}

// Says what may help when a card has no goal. Card 1 has the same goals whatever the seed.
fn advice(order: session.Order, card: Int) -> Text {
  other = if card == 1 { "change the file's goal" } else { "try another seed" }
  hint = if order.ending(card) is :open { ". Leaving out --open-end may also help" } else { "" }
  "Widen the range of --par, or {other}{hint}"
}

fn fresh_seed() -> u64 { u64(Random.below(1_000_000_000)) }

fn print_pack(plan: yard.Yard, answers: [referee.Answer]) {
  claim before cards.card(shown, _, card) {
    shown == plan and answers.get(cards.card.calls.size) == card
  }

  claim before cards.moves(shown, _, card) {
    shown == plan and answers.get(cards.moves.calls.size) == card
  }

  claim cards.card.calls.size == answers.size and cards.moves.calls.size == answers.size

  for i, answer in answers { Console.print(cards.card(plan, "Card {i + 1}", answer)) }
  for i, answer in answers {
    Console.print(cards.moves(plan, "Answer to card {i + 1}", answer))
  }
}

fn survey(puzzle: Description, limit: Int) {
  var arrangements = 0, starts = 0
  print_row("Par", "Arrangements", "Cards")
  dealer.survey(puzzle.yard, puzzle.goal, puzzle.home, limit, tally => {
    print_row("{tally.par}", tally.arrangements.with_commas(), tally.starts.with_commas())
    arrangements += tally.arrangements
    starts += tally.starts
  })

  print_row("All", arrangements.with_commas(), starts.with_commas())
}

fn print_row(par: Str, arrangements: Str, starts: Str) {
  Console.print("{par.pad_start(3)}{arrangements.pad_start(15)}{starts.pad_start(15)}")

  // The survey may be stopped before its next row. Lost output is reported when the program exits.
  _ = Stdout.flush()
}
