# Notes

## Open questions about the spec
- **What is one move?** The spec doesn't say. Here it's one run of the engine to another track, or
  one trip there and back to set out or pick up wagons. A trip counts once, as it usually does in an
  Inglenook puzzle. Someone who counts every change of direction will get higher numbers.
- **How small is a small yard?** Half-bytes in 64-bit words give 14 wagons, one engine and 16
  tracks. A larger yard is refused.
- **Are there wyes or reversing loops?** Not here. Every switch joins east ends to west ends, so a
  train is never turned round.

## Rules that must always hold
1. No track ever holds more than its length.
2. Wagons move only when they're coupled to the engine.
3. No wagon passes through another, and none is lost or gained.
4. No wagon enters a track that it's barred from.
5. A card's answer leads from its start to its goal, in exactly its par.
6. Nobody can beat a card's par, even by swapping interchangeable wagons.
