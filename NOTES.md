# Notes

## Open questions about the spec
- **What is one move?** The spec doesn't say. Here it's one run of the engine to another track, or
  one trip there and back to set out or pick up wagons. A trip counts once, as it usually does in an
  Inglenook puzzle. Someone who counts every change of direction will get higher numbers.
- **How small is a small yard?** Half-bytes in 64-bit words give 14 wagons, one engine and 16
  tracks. A larger yard is refused.
- **Are there wyes or reversing loops?** Not here. Every switch joins east ends to west ends, so a
  train is never turned round.
- **Does a seed have to deal the same cards in later versions?** Here it does, so that a club can
  reprint a pack. That makes a deal search exactly as far as the first version did, and keep its
  order. If seeds may change, large deals could be made faster and smaller again.
- **Does a track's length limit a train that only passes or calls?** Here it limits just what stands
  there after a move. A train may pass over an empty track that's shorter than it is, or call at one.
  If every train had to fit each track that it enters, some pars would be higher.
- **Should a very loose goal be dealt in a large yard?** `deal` and `survey` begin by listing every way
  to meet the goal. With nine unlike wagons left free, that can take 10 s and 4 GB even at par 3, and
  with more it reaches the limit. Drawing a few of the ways would avoid that, but change the seeds.

## Rules that must always hold
1. No track ever holds more than its length.
2. Wagons move only when they're coupled to the engine.
3. No wagon passes through another, and none is lost or gained.
4. No vehicle enters a track that it's barred from, even to pass over it or to go back again.
5. A card's answer leads from its start to its goal, in exactly its par.
6. Nobody can beat a card's par, even by swapping interchangeable wagons.
7. A dealt card has the par that was ordered, begins at home, and has just the yard's own vehicles.

## Other rules
- A move always goes to another track, even on an oval.
- A train never ends a move across a switch.
- Wagons on a spur are taken to stand at its mouth, which is why it can be worked from outside.
- Two starts are the same card if they differ only in wagons that the goal never names and that have
  the same length and bars. A deal never repeats a card, and `survey` counts such starts once.
- A deal prints all of the cards that were asked for, or none. Its par is at least 1.
- A seed gives the same deal on any number of cores and in every version. The cards at a par aren't
  equally likely.
- `solve` prints the same one of the shortest answers on any number of cores. A `--limit` that's barely
  enough may give another of the same par.
- Reaching `--limit` is never reported as there being no answer. The limit counts all that a search
  has reached, whether or not it's still kept, and nothing else. It's tested between batches of work,
  so a search may go past it before it stops.
- `survey` writes each row as soon as it's counted, so the rows are kept however it's stopped. It counts
  the starts at par 0 as cards, although they can't be dealt.
- Lengths are whole numbers from 1 to 1,000,000,000, and names are case-sensitive.
- A wagon can't be named `(empty)` or `(anything)`, which mean something else on a card.
