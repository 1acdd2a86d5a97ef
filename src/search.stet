// What the solver, the dealer and a session need from a breadth-first search.
//
// A frontier's order decides which cards a seed deals, and which of the shortest answers is
// printed. sweep.stet defines that order, and every other search has to keep to it.
import random
import ./atlas { Atlas }
import ./lottery { Lottery }
import ./packed { Arrangement }
import ./yard { Goal, Move, TrackId }

// The search would have to reach more arrangements than it's allowed to.
pub data OverLimit {}

// A ShapeSweep can't keep so large a frontier in order. The job has to start again with a Sweep.
pub data Outgrown {}

// Whether a search keeps its frontiers in order, which costs time and memory. An unordered one
// can't be asked for `first_finish`, `frontier_at` or `draw_starts`, and may have to search again
// for `first_shared`.
pub type Ordering = ordered | unordered

// What came of solving a start during a deal. `par` is none if it's above the one that's wanted,
// and `size` is how many arrangements the search from the start reached.
pub data Trial { par: Int?, size: Int }

pub type Opening<S> = settled(Trial) | under_way(S)

// A search has reached all that's within `depth` moves of an origin. Its frontier has those that
// take exactly that many.
pub trait Search: Owned {
  type Failure

  // The origins have to be all different.
  begin(edit atlas: Atlas, origins: [Arrangement], ordering: Ordering) -> Self fails Self.Failure
  depth(self) -> Size
  size(self) -> Size
  frontier_size(self) -> Size

  // Goes one move further. If that takes it past `limit` arrangements, it fails and can't be used
  // again.
  advance(edit self, edit atlas: Atlas, limit: Int) fails Self.Failure

  // Advances, and returns whether it has met another search, which it mustn't have done yet.
  advance_toward(edit self, edit atlas: Atlas, edit other: Self, limit: Int) -> Bool
    fails Self.Failure

  // Does the same, but needn't make the frontier in which they meet. So once they have, it can only
  // be asked for its depth, `first_shared` and `way_back`.
  close_in(edit self, edit atlas: Atlas, edit other: Self, limit: Int) -> Bool fails Self.Failure

  // Returns the first arrangement in the frontier that's in the search which it has just met.
  first_shared(self, edit atlas: Atlas, other: Self) -> Arrangement fails Self.Failure

  // Returns the first arrangement in the frontier that meets the goal.
  first_finish(self, atlas: Atlas, goal: Goal) -> Arrangement?
  frontier_at(edit self, atlas: Atlas, position: Size) -> Arrangement

  // Draws from the frontier's starts that aren't taken. If there are too few, it returns them all.
  draw_starts(
    self,
    atlas: Atlas,
    home: TrackId?,
    taken: Set<Arrangement>,
    count: Size,
    edit rng: random.Rng,
  ) -> List<Arrangement>

  // Returns the lottery's winner, out of the whole frontier.
  draw_goal(self, atlas: Atlas, lottery: Lottery) -> Arrangement?

  // Returns the frontier's trains that could still win the lottery. Some may be listed again.
  new_trains(self, atlas: Atlas, lottery: Lottery) -> List<Arrangement>

  // Begins a search from a start toward this one, and may make some of the moves that
  // `solver.meet` would. It may settle the trial, unless that takes exactly `max_moves`.
  open_trial(
    edit self,
    edit atlas: Atlas,
    start: Arrangement,
    max_moves: Int,
    limit: Int,
  ) -> Opening<Self> fails Self.Failure

  // Returns a shortest way to an origin, from an arrangement in the frontier.
  way_back(self, atlas: Atlas, from: Arrangement) -> List<Move>
}
