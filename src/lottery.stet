// Draws a session's goals: arrangements that fit the file's pattern, and have a new train.
//
// Every arrangement has a ticket, and the lowest wins. So a draw doesn't depend on the order in
// which a search finds them. The cards that a seed deals do depend on how tickets are made.
import random
import ./atlas { outline_of }
import ./finish { Wanted }
import ./packed { Arrangement }
import ./yard { Goal }

pub type Lottery {
  pattern: Wanted,
  used_trains: Frozen<Set<Arrangement>> = Frozen.of(Set()),  // so that each card's copy is cheap
  salt: u64 = 0,
}

pub fn Lottery.new(pattern: Goal) -> Lottery { Lottery { pattern: Wanted.of(pattern).outline() } }

// No later winner has this arrangement's train.
pub fn Lottery.rule_out(edit self, arrangement: Arrangement) {
  train = @pattern.named_part(arrangement)
  @used_trains.edit_value((edit used) => { _ = used.add(train) })
}

// Gives every arrangement a new ticket.
pub fn Lottery.reissue_tickets(edit self, edit rng: random.Rng) { @salt = rng.next() }

// The answer is the same for all arrangements of one shape.
pub fn Lottery.fits_pattern(self, candidate: Arrangement) -> Bool {
  @pattern.is_met_by(outline_of(candidate))
}

// Returns none if there's no new goal among the candidates.
pub fn Lottery.winner(self, candidates: [Arrangement]) -> Arrangement? {
  goals = candidates.filter(candidate => @is_new_goal(candidate))
  goals.min_by(goal => @ticket(goal))
}

// Returns the trains of the new goals among the candidates, once each.
pub fn Lottery.new_trains(self, candidates: [Arrangement]) -> List<Arrangement> {
  goals = candidates.filter(candidate => @is_new_goal(candidate))
  Set.of(goals.map(goal => @pattern.named_part(goal))).keys()
}

fn Lottery.is_new_goal(self, candidate: Arrangement) -> Bool {
  @fits_pattern(candidate) and not @used_trains.has(@pattern.named_part(candidate))
}

// It ends with the arrangement itself, so that there are no ties.
fn Lottery.ticket(self, goal: Arrangement) -> (u64, u64, u64) {
  var rng = random.stream(@salt ^ goal.sizes, Int(goal.vehicles))
  (rng.next(), goal.vehicles, goal.sizes)
}
