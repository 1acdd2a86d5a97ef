# Notes

## Open questions about the spec
None.

## Rules that must always hold
1. No track ever holds more than its length.
2. Wagons move only when they're coupled to the engine.
3. No wagon passes through another, and none is lost or gained.
4. No vehicle enters a track that it's barred from, even to pass over it or to go back again.
5. Every card's answer leads from its start to its goal by legal moves, in exactly its par.
6. Nobody can beat any card's par, even by swapping interchangeable wagons.
7. A card from `deal` or `session` has a par that was ordered, and just the yard's own vehicles. One
   from `deal` begins at home.
8. However a player finishes a session's card, the yard then stands exactly as the next card begins.
9. No session asks for the same train twice, and it says that no goal is left only when none is.
10. With `--open-end`, the last card asks for nothing on a track that the file's goal leaves free, and
    every earlier card gives every track.
11. However loose the goal, `solve` isn't many times slower than a session that goes through the same
    arrangements.
12. No part of a yard's description is ignored, except a comment.

## Other rules

### Yards
- Lengths are whole numbers from 1 to 1,000,000,000, and names are case-sensitive.
- Only ASCII white space parts words or comes before a comment, so a no-break space doesn't. Nor does a
  comment begin straight after `:` or `|`. A name can't begin with `#`.
- A wagon can't be named `(empty)` or `(anything)`, which mean something else on a card.

### Moves
- A track's length limits only what stands on it after a move. A train may pass over an empty track
  that's shorter than it is, or call at one.
- There are no wyes or reversing loops, so a train is never turned round.
- A move always goes to another track, even on an oval.
- A train never ends a move across a switch.

### Solving, dealing and surveying
- `solve` prints the same one of the shortest answers on any number of cores. A `--limit` that's barely
  enough may give another of the same par.
- Two starts are the same card if they differ only in wagons that the goal never names and that have
  the same length and bars. `survey` counts such starts once.
- Two cards in a deal may have the same answer, if they differ in a wagon that's never moved.
- A deal prints all of the cards that were asked for, or none. Its par is at least 1, although `survey`
  counts the starts at par 0 as cards.
- A seed gives the same deal or session on any number of cores and in every later version. The cards at
  a par needn't be equally likely.
- A very loose goal may be slow to `deal` or `survey`, which begin by listing every way to meet it.
- `survey` writes each row as soon as it's counted, so the rows are kept however it's stopped.

### Sessions
- The goal lines have to be a legal goal, even though a session only uses them as a pattern.
- An open last card has no goal if every new train can be made in fewer moves than the lowest par.
- A session that runs out after card 1 always suggests another seed, even if none could deal it.
- A session that's resumed from `Next start` doesn't know the earlier evening's other trains.

### The limit
- Reaching `--limit` is never reported as there being no answer.
- The limit counts all that a search has reached, whether or not it's still kept, and nothing else. It's
  tested between batches of work, so a search may go past it before it stops, and a low one may take
  far more than 65 bytes each.
- If a session's card reaches the limit, nothing is dealt, even if a lower par had a new goal. So the
  limit never changes which session a seed gives.
- `solve` only searches from the goal once one move's new arrangements outnumber the ways to meet it.
  From then on both searches count toward the limit, so it may need a higher one than a session does.
