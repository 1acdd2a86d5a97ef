# Shunting yard puzzle setter

Describe a model railroad yard, and this command finds the fewest engine moves for a task, or deals
task cards at the par that you ask for, with move-by-move answers.

    stet build                                                       # writes tmp/main
    tmp/main solve yards/inglenook.yard                              # from the file's start to its goal
    tmp/main survey yards/inglenook.yard                             # how many cards each par has
    tmp/main deal yards/inglenook.yard --par 12 --cards 4 --shuffle  # a new train on each card
    tmp/main deal yards/wharf.yard --par 5 --seed 2

The last of those prints:

    ┌──────────────────────────────────────────┐
    │ Card 1                             Par 5 │
    ├──────────────────────────────────────────┤
    │ Track  Start (west to east)  Goal        │
    │ lead   (empty)               tank engine │
    │ dairy  (empty)               milk        │
    │ main   engine                (anything)  │
    │ loop   tank milk             (anything)  │
    │ stub   (empty)               (anything)  │
    │ quay   coal coal             coal coal   │
    │ shed   van                   van         │
    └──────────────────────────────────────────┘

    Answer to card 1
      1. Run east to stub alone                    stub: engine
      2. Go west to loop, pick up milk             stub: milk engine
      3. Go west over main to dairy, set out milk  stub: engine
      4. Go west to loop, pick up tank             stub: tank engine
      5. Run west over main to lead with tank      lead: tank engine

    Dealt with --seed 2

A deal keeps the file's goal and finds starts for it. With `--shuffle`, wagons that have the same
length, bars and count also trade places in the goal. The exit code is 1 if there's no answer or
there are too few cards, 2 for a mistake in the command or the file, and 3 if `--limit` was reached.

## Describing a yard
Every track runs from west to east, and vehicles are listed in that order. A name is one word, and
has to be declared before it's used. `#` begins a comment. There are three samples in yards/.

| Line | Meaning |
|-|-|
| `track lead 4` | A track and its length, in any unit. There can be 16. |
| `switch lead \| main upper` | Joins the east end of each track on the left to the west end of each on the right. |
| `engine length 2` | The engine's length, if it isn't 1. |
| `wagon coal count 3 length 2` | Three interchangeable wagons. Both numbers are 1 if left out. There can be 14 wagons. |
| `bar tank from shed quay` | Keeps a wagon, or `engine`, off those tracks. |
| `goal main: coal van` | The track has to end up with exactly this, which may be nothing. Other tracks may hold anything. |
| `start lead: engine van` | Where things begin, for `solve`. These lines have to place every vehicle. |
| `home lead` | Optional. Dealt cards begin with the engine alone on this track. |

## What a move is
The engine leaves by one end of its track, pushing all that's ahead of it. It may pass over empty
tracks on its way to another track, where it does one of these:
- **Runs** in and stays, with any number of the wagons that were behind it. The train has to fit.
- **Sets out** some wagons from the front of the train, and goes back to its own track.
- **Picks up** some of the nearest wagons, and goes back to its own track.

A spur, which has a switch at only one end, can be worked from outside: only what's left on it has
to fit and be allowed there. Any other track has to allow the whole of a train that calls or passes.

## What's proved, and what's tested
Before an answer is printed, a referee (src/referee.stet) plays it through, and the program stops if
the referee objects. So these rules are checked on every answer, and it's **proved** that the referee
passes none that breaks them:
- At the start and after each move, no track holds more than its length, or a vehicle that's barred.
- A move changes only two tracks, and the engine is on one of them.
- The vehicles that change tracks go from the end of one to the near end of the other, in order, over
  tracks that are joined, empty and open to them. So none is lost, or passes through another.
- The last move meets the goal.

Three small parts of the search are proved too: exchanging two strings of half-bytes, finding the
engine's half-byte, and telling from the stored marks which neighbor is a move nearer.

The rest is **only tested**, including that **the par is the fewest moves possible**, that an answer
is found whenever there is one, that bars also hold for the part of a train that goes back with the
engine, and the reading and printing. Moves, pars and counts are compared with a plain model
(src/model.tests) on random yards. test/full_size.py checks the whole Inglenook against a separate
search, and a survey of over 20 million arrangements against a count by formula.

## Speed and size
The yard is two 64-bit words: each track's string of half-bytes, end to end, and their sizes. A move
is a few shifts and masks. On four cores the search takes in about 14 million new arrangements a
second, at about 50 bytes each. An Inglenook is instant, and the par 17 task in the 14-wagon junction
takes about a second.

A search stops at 100 million arrangements, or about 5 GB, unless `--limit` says otherwise. Large
yards reach that at high pars, as does `deal` or `survey` if the goal leaves many unlike wagons free.
