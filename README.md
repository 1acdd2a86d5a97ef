# Shunting yard puzzle setter

This command sets shunting puzzles for a model railroad. You describe your yard and the train that
you want made up, and it deals task cards with move-by-move answers. Each card has a *par*, which is
the fewest engine moves that the task takes, and you choose it.

## A first card
Save this yard as sidings.yard:

    #   lead ──┬── main
    #          └── spur
    track lead 4
    track main 3
    track spur 2
    switch lead | main spur

    wagon van
    wagon tank length 2
    bar tank from spur

    home lead
    goal lead: engine
    goal main: van tank

It has three tracks and two wagons, and the tank may not enter the spur. Each card will begin with the
engine alone on the lead, and ask for the van and the tank on the main.

Build the program, which writes tmp/main, and deal a card that takes five moves:

    stet build
    tmp/main deal sidings.yard --par 5 --seed 4

That prints:

    ┌─────────────────────────────────────────┐
    │ Card 1                            Par 5 │
    ├─────────────────────────────────────────┤
    │ Track  Start (west to east)  Goal       │
    │ lead   engine                engine     │
    │ main   tank van              van tank   │
    │ spur   (empty)               (anything) │
    └─────────────────────────────────────────┘

    Answer to card 1
      1. Go east to main, pick up tank van  lead: engine tank van
      2. Go east to spur, set out van       lead: engine tank
      3. Go east to main, set out tank      lead: engine
      4. Go east to spur, pick up van       lead: engine van
      5. Go east to main, set out van       lead: engine

    Dealt with --seed 4

Stand the vehicles as the card's start shows, and try to reach its goal in par. Each line of the answer
ends with what then stands on the engine's track. The same seed always deals the same cards, and a
fresh one is drawn if you leave it out.

## The commands
There are four commands, which you can try on the sample yards in yards/.

    tmp/main deal yards/inglenook.yard --par 12 --cards 4 --shuffle
    tmp/main session yards/inglenook.yard --par 8-12 --cards 10
    tmp/main solve yards/inglenook.yard
    tmp/main survey yards/inglenook.yard

- `deal` keeps the file's goal, and finds starts that have the par. It never repeats a card.
- `session` deals cards that follow one another, so that the yard needn't be reset between them.
- `solve` finds the fewest moves from the file's start to its goal.
- `survey` counts the cards that there are at each par, and the *arrangements*, which are the ways
  that the vehicles can stand.

With `deal --shuffle`, wagons that have the same length, bars and count also trade places in the goal.
Each card has its own draw, so a train can come up twice. Nothing is shuffled where no two kinds of
wagon have the same length, bars and count, as in the sample wharf.

## Describing a yard
Every track runs from west to east, and vehicles are listed in that order. A name is one word, and
has to be declared before it's used. A yard can have up to 16 tracks and 14 wagons.

`#` begins a comment only at the start of a line or after white space. Anywhere else it's an ordinary
character, so `tank#7` and `tank#8` are different names, and `track lead 3#note` has a bad length.

| Line | Meaning |
|-|-|
| `track lead 4` | A track and its length, in any unit. |
| `switch lead \| main upper` | Joins the east end of each track on the left to the west end of each on the right. |
| `engine length 2` | The engine's length, if it isn't 1. |
| `wagon coal count 3 length 2` | Three interchangeable wagons. Both numbers are 1 if left out. |
| `bar tank from shed quay` | Keeps a wagon, or `engine`, off those tracks. |
| `goal main: coal van` | The track has to end up with exactly this, which may be nothing. Other tracks may hold anything. |
| `start lead: engine van` | Where things begin, for `solve` and `session`. These lines have to place every vehicle. |
| `home lead` | Optional. Cards from `deal` begin with the engine alone on this track. |

## What a move is
The engine leaves by one end of its track, pushing all that's ahead of it. It may pass over empty
tracks on its way to another track, where it does one of these:
- **Runs** in and stays, with any number of the wagons that were behind it. The train has to fit.
- **Sets out** some wagons from the front of the train, and goes back to its own track.
- **Picks up** some of the nearest wagons, and goes back to its own track.

A spur, which has a switch at only one end, can be worked from outside: only what's left on it has
to fit and be allowed there. Any other track has to allow the whole of a train that calls or passes.
**Players should stand a spur's wagons at its mouth,** so that they can be reached from outside.

## A session
A session is an evening's cards that the engine alone can work through. Card 1 begins at the file's
start, and each later card at the goal of the one before. `--par` is one par, or a range with both
ends included. `tmp/main session yards/inglenook.yard --par 3-5 --cards 2 --seed 1` prints:

    ┌────────────────────────────────────────────────────────────────┐
    │ Card 1                                                   Par 5 │
    ├────────────────────────────────────────────────────────────────┤
    │ Track  Start (west to east)        Goal                        │
    │ lead   engine                      engine                      │
    │ main   van tank stock milk hopper  flat tank stock milk hopper │
    │ upper  flat coal box               box                         │
    │ lower  (empty)                     van coal                    │
    └────────────────────────────────────────────────────────────────┘

    ┌────────────────────────────────────────────────────────────────┐
    │ Card 2                                                   Par 4 │
    ├────────────────────────────────────────────────────────────────┤
    │ Track  Start (west to east)         Goal                       │
    │ lead   engine                       engine                     │
    │ main   flat tank stock milk hopper  box tank stock milk hopper │
    │ upper  box                          (empty)                    │
    │ lower  van coal                     flat van coal              │
    └────────────────────────────────────────────────────────────────┘

    Answer to card 1
      1. Go east to upper, pick up flat coal  lead: engine flat coal
      2. Go east to lower, set out coal       lead: engine flat
      3. Go east to main, pick up van         lead: engine flat van
      4. Go east to lower, set out van        lead: engine flat
      5. Go east to main, set out flat        lead: engine

    Answer to card 2
      1. Go east to main, pick up flat   lead: engine flat
      2. Go east to lower, set out flat  lead: engine
      3. Go east to upper, pick up box   lead: engine box
      4. Go east to main, set out box    lead: engine

    Next start
    start lead: engine
    start main: box tank stock milk hopper
    start lower: flat van coal

    Dealt with --seed 1

The file's goal is only a pattern here. Each track that it names gets as many wagons as it lists, which
may be any that fit and aren't barred, and the engine just where it lists it. All other vehicles
stand on the other tracks. The train, which is all that stands on the pattern's tracks, always
differs from the start's and from every earlier card's. `home` plays no part. To resume another
evening, put the lines under `Next start` in place of the file's start lines.

If the layout is packed away afterward, add `--open-end`: the last card then shows `(anything)` on each
track that the file's goal doesn't name, and there's no `Next start`. The earlier cards stay the same,
but the last may have another train or par, since its par is the fewest moves to make the train,
wherever the other vehicles end up.

Cards are never taken back. If one has no new goal at any of the pars, nothing is printed and the exit
code is 1. A wider range may help. So may another goal in the file if it's card 1, another seed if it's
a later one, and leaving out `--open-end` if it's the open last card. `--limit` applies to each card
separately, and each card searches as far as the highest par in the range.

**In the sample junction, a session reaches par 11 at the default limit.** Ten cards at par 11 were
dealt for all 40 seeds that were tried. The first card reaches par 12 and no higher, but later ones
often don't: ten cards at par 12 were dealt for 1 seed of 20. A deal reaches further, since it knows
its goal and can search from both ends.

## Limits and exit codes
A search stops at 100 million arrangements unless `--limit` says otherwise. That usually takes 1 to
2 GB. It can take 4 to 6 GB if the goal can be met in tens of millions of ways, and over 6 GB in a very
roomy yard or one whose wagons are nearly all alike. Large yards reach the limit at high pars, as does
`deal` or `survey` if the goal leaves many unlike wagons free.

| Exit code | Meaning |
|-|-|
| 1 | There's no answer, there are too few cards, or a session has no goal left. |
| 2 | There's a mistake in the command or the file. |
| 3 | The search reached `--limit`. |
| 101 | The output couldn't be written, or a bug stopped the program. |
| 102 | Memory ran out. |

## Speed
These were all measured in one go on four cores, by `PROGRAM=tmp/main test/packs.py 10`. Each time is
the mean of ten rounds.

| Run | Time | Memory |
|-|-|-|
| Deal 20 cards at par 16 in the junction | 0.7 s | 450 MB |
| Deal 20 at par 17 | 1.9 s | 1,100 MB |
| Solve those 20, one after another | 1.5 s | 160 MB |
| Survey inglenook10 | 0.2 s | 140 MB |
| Survey wharf8 | 0.3 s | 110 MB |
| Deal 30 cards at par 40 in wharf8 | 0.6 s | 260 MB |
| A session of 10 cards at par 8-14 in the Inglenook | 0.1 s | 50 MB |
| The same in the wharf | 0.05 s | 20 MB |
| A session of 10 at par 11 in the junction | 1.4 s | 370 MB |

On a loose goal, which leaves most wagons free, `solve` usually takes up to twice as long as a session
that goes as far.

## What's proved, and what's only tested
What's *proved* holds in every yard, and the compiler checks the proof. What's *only tested* has held
in all the yards that were tried.

**Every answer passes a proved check that its moves are legal and reach the goal. That its par is the
fewest moves possible is only tested.**

### Proved
Before an answer is printed, a referee inside the program plays it through, and the program stops if
the referee objects. So these rules are checked on every answer, and it's proved that the referee
passes none that breaks them:
- At the start and after each move, the layout has just the yard's own vehicles, and no track holds
  more than its length, or a vehicle that's barred.
- A move changes only two tracks. The vehicles that change tracks go from the end of one to the near
  end of the other, in order, over tracks that are joined and empty. So none passes through another.
- The engine goes with them in a run, stays behind when it sets them out, and is there when they
  arrive if it picks them up.
- The whole train is allowed on each track that it passes over, and on any that it calls at, other
  than a spur. That includes the engine and the wagons that go back with it.
- The last move meets the goal.

These are also proved of `solve` and `deal`:
- Each card has passed the referee, in the file's yard.
- `solve`'s card has the file's start and goal, and a dealt card has the file's goal. If it's shuffled,
  each place in that goal has a wagon with the same length, bars and count as the file's.
- A deal has an answer for each card, in the same order.
- A deal has as many cards as were ordered. Each begins at home, and its answer has as many moves as
  the ordered par. These are checked on every deal, and the program stops if one is wrong.

And these are proved of a session:
- It has as many cards as were ordered, with their answers in the same order. Each has passed the
  referee, in the file's yard. A session that can't be dealt prints no cards.
- Card 1 begins at the file's start. However a player meets a card's goal, the yard then stands as the
  next card begins.
- Each goal gives every track, except that with `--open-end` the last gives just the pattern's.
- Each answer has as many moves as one of the ordered pars. Each goal fits the pattern, and its train
  differs from the file's start and from every earlier card's. These are checked on every card, and the
  program stops if one is wrong.
- `Next start` is made from the last card's goal, and is left out just when `--open-end` is given.

### Only tested
- Nobody can beat a card's par. The tests find the pars again by separately written searches, in small
  random yards and in large ones.
- The file and the command line are read correctly, and cards and answers are printed correctly. The
  proofs begin after the reading, and end before a card is turned into text.
- The program says that there's no answer, that there are too few cards or that no goal is left only
  when that's so.
- A deal never repeats a card, and a survey's counts are right.
- A seed always gives the same cards, and `--open-end` leaves all but the last the same.
- However loose the goal, `solve` isn't many times slower than a session that goes as far.

## For programmers
You don't need the rest of this page to use the program. To check a change, run
`stet prove --thorough` and then `stet test --thorough --scripts`. NOTES.md has the rules to keep.

### How it searches
An arrangement is two 64-bit words: each track's string of half-bytes, end to end, and their sizes. A
move is a few shifts and masks, which are the same for all arrangements of one *shape*: how many
vehicles each track has, and where the engine is.

There are two searches, which have to give the same results. A `Sweep` keeps all that it has reached
in a hash table. A `ShapeSweep` works a shape at a time, in the cache, and is much faster in a cramped
yard. src/strategy.stet chooses between them. Where there are many shapes, it tries a `Sweep` first in
case the job is small. It only uses a `Sweep` in a yard that has over 131,072 shapes, or whose wagons
are nearly all alike.

That choice isn't always the faster one. In a roomy yard, a job of about a second or less can take a few
times as long as a `Sweep` would, since working out the shapes doesn't repay itself. A large deal can
take twice as long where wagons are barred from through tracks.

| In src/ | Job |
|-|-|
| main, description, par_range, cards | Read the command line and the yard, and print the cards. |
| yard, referee | State the rules on unpacked lists, and check every answer against them. |
| solver, dealer, alike, finish | Solve, deal and survey, with like wagons merged, from the ways to meet a goal. |
| session, goal_setter, lottery | Chain a session's cards, and draw their goals whatever order a search finds them in. |
| search, strategy, dials | Say what a search has to do, and choose one. |
| packed, moves | Pack an arrangement, and list its moves. |
| sweep, seen | Search with a hash table. |
| shape_sweep, ordering, scout | Search by shapes, in the same order as a `Sweep`. |
| atlas | Work out each shape's moves once. |
| layer, spreading, splitting, sieve | Take a search by shapes one move further. |
| looking, bloom | Find where two searches by shapes meet. |
| proofs/ | Hold lemmas for the claims in the other files. None of it runs. |

### What's proved of the search
The referee can't see a par that's too high, which is what comes of losing a move or an arrangement.
So most of these proofs say that nothing is lost. They don't rule out a crash or an endless search.

A *layer* is all of the arrangements that are the same number of moves from where a search began. It
has a *group* for each shape, in which an arrangement is one *word*. Large groups are split into *bins*,
by where one or two wagons stand. A group's *filter* rules out most words that aren't in it, and the
rest are *suspects*. The *atlas* lists each shape's moves, and the *quick tests* say whether such a move
fits and has a route, given the actual wagons. A *scout* is a small search that tries a start for a deal.

| Part | What's proved | Where the proof stops |
|-|-|-|
| Rules | Every fair move from a legal layout can be undone by a fair move. | |
| Moves | The search's list of moves has every one that's fair by the referee's rules, given a layout with one engine and no more vehicles than the yard. | That it has no unfair one. |
| Packing | Packing and unpacking keep each track's vehicles. A packed move, with its running totals, does what moving them between lists does, and undoing it gives back the same words. | That the search only ever holds 15 vehicles or fewer, which these assume. |
| Atlas | The shifts and masks that it keeps for a move make that move on every arrangement of the shape, and give one of the shape that it names. | That a shape has all of its moves, and that the quick tests are right. |
| Sieve, scout | Dropping repeats loses no arrangement. | That every repeat is dropped, and how a scout makes its moves. |
| Bins | A move takes a bin to the bin that the search expects. Splitting a bin puts each word in the right new one. | The loop over a layer's bins, and the choice of wagons to split by. |
| Next layer | Whatever a move brings to a bin is kept, if it passes the quick tests and isn't in that bin of the last two layers. | Finding a shape's group in a layer, putting the blocks together, and that it's safe not to go back along the line that an arrangement came by. |
| Filters | A new filter has every word of its group, and the searches for suspects report every word that a filter has. | That it stays so when bins are split, and confirming a suspect. |
| Look ahead | It tries each move that the atlas has into each neighboring shape, and keeps all that pass the quick tests and the filter, and are confirmed. | As for the next layer. |
| Like wagons | Wagons with different names are searched as one just when they have the same length and bars and the goal names neither, and their counts add up. `--shuffle` only draws a wagon for the place of one with the same length, bars and count. | Putting those choices into the start, and making the same swaps in the start and the goal. |
| Sweep | The mark that it keeps for each depth tells which neighbor is a move nearer. | All the rest of it. |

No proof covers the table's last column, or the code that joins its parts: choosing the search, counting
and listing the ways to meet a goal, telling when two searches have met, and choosing cards. So it's
also only tested that the two searches give the same results.

### The tests
- src/commands/ runs each command as a user would, on a simulated machine.
- Moves, pars and counts are compared with a slow model (src/model.tests) on small random yards.
  So are a session's goals, the card at which they run out, and the limit that it needs, with and
  without `--open-end`.
- Both searches are compared with an untuned solver and dealer (src/untuned.tests) on random yards,
  with the sizes in src/dials.stet turned down so that small yards act like large ones.
- The `test/pars_*.stet` scripts find the par of every card in the timed deals by a separate search,
  and carry out each answer from its printed words. They do the same for a large yard with bars on its
  through tracks, and for one that takes a `Sweep`. They share only the reading of the yard's file with
  the program.
- test/sessions.stet does that for sessions in four yards, with and without `--open-end`, and reads
  back each `Next start`.
- test/full_size.py checks the whole Inglenook against another search, and a survey of over 20 million
  arrangements against a count by formula.
- test/loose_goals.py times `solve` against a session, on loose goals in crowded yards.
- test/survey_rows.py checks that a survey doesn't hold its rows back.
- test/packs.py checks that each timed run prints, to the byte, what its first version did.
