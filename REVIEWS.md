# Reviews

## 2027-01-08, at 05d3bbc
**No bug found.**

### What was tried
- About 7,800 random yards, against a separate search written for this review. They had 2 to 16 tracks,
  0 to 14 wagons, ovals, cut-off tracks, bars, like wagons and lengths up to a billion. Most were tiny,
  but over 1,000 had from a thousand to 3 million arrangements. Survey rows, pars, "no moves", too few
  cards, repeated cards, sessions, open ends and "no goal is left" all agreed, wherever the separate
  search could finish. Some 135,000 answers were carried out from their printed words.
- About 800 more with 9 to 14 wagons, for panics, time and memory. Wherever both finished, a seed dealt
  the same bytes as the untuned program (de6c5bf). A deal and a session in the junction were the same
  on 1, 2 and 4 cores.
- Odd names (wide, combining, invisible, keywords), with `Next start` read back. CR LF, a byte-order
  mark, a file given twice, one cut short at every character, a pipe, the program's own output as its
  input, and a full disk. The largest pars, counts, seeds and limits, and malformed ranges.

### For the owner to decide
Each of these was seen. All may be as wanted, but could catch a user out.
1. **Should `--shuffle` ever repeat a train?** README.md's example says "a new train on each card", and
   the help only that it's drawn afresh. That example with `--seed 305` asks for
   `stock coal van box hopper` on cards 1 and 4, from different starts. Of 120 packs of 20 cards, 5 had
   a repeat. In the wharf no two kinds are alike, so every card has the file's train, with no warning.
   Changing the draw would change what old seeds deal.
2. **Should `#` inside a name begin a comment?** `wagon tank#7 length 2` is silently read as `tank`, of
   length 1. With `goal b: van tank#7`, `solve` then put both on a track of length 2, and exited 0.
3. **Can a barred engine reach all of a spur?** Wagons are taken to stand at its mouth, so an engine that
   was barred from a spur of length 9 picked up both of its wagons, with none between to reach by. The
   card doesn't tell the player to stand them there. In the wharf, the engine works the quay this way.
4. **Should a resumed session avoid last time's trains?** After
   `session yards/wharf.yard -p 8-14 -n 5 --seed 1`, resuming from `Next start` with `--seed 3` opens
   with the trains of the earlier cards 2 and 1.
5. **Should a failed `--open-end` suggest dropping the option?** `session yards/inglenook.yard -p 18
   --seed 1` deals a card, but with the option it says only to widen the range or try another seed. No
   seed can help on card 1.
6. **Is a slower deal acceptable where wagons are barred from through tracks?** In two large random yards
   of that kind, 100 cards took about twice as long as before tuning (15 s against 7 s, and 32 s against
   16 s). README.md warns only of jobs of a second or less. In 15 other large yards it was faster. The
   second was `-p 13 -n 100 --seed 1`, with wagons named 1 to 14, and these lines:

       track a 5 / track b 10 / track c 6 / track d 10
       switch a | b c / switch b | d / switch c | a b / switch d | c
       bar 3 from d / bar 8 from d / bar 12 from d / bar 14 from c
       home b / goal a: 3 4 5 1 2 / goal c: 13 8 7 9 12

## 2027-01-08, at 63fcaa4
**One bug found.** No wrong answer was seen.

### Bug: `solve` takes minutes on a loose goal in a crowded yard
Take yards/wharf8.yard, put these lines in place of its goal lines, and run `solve` with no options:

    wagon box length 100
    wagon stock length 100
    start main: engine
    start lead: stock coal fish
    start dairy: box coal
    start loop: milk
    start quay: tank van
    start shed: brake flat
    goal shed: stock

**The right answer** is "no moves lead from the start to the goal", within seconds. The start reaches
63,611,708 arrangements, and a separate search found that none meets the goal. On the same file,
`session -p 1-999` goes through all of them in 0.7 s.

**The program** printed nothing for **12 min 51 s** on four idle cores, and then gave that answer. With
`goal dairy: stock` instead, it took **103 s** to give the right par, 149. Two other starts in this yard
were stopped unfinished after 4.5 and 8 minutes. A Timesaver with 12 wagons took 30 s, against a
session's 0.5 s. NOTES.md warns that a loose goal may be slow to `deal` or `survey`, but not to `solve`.

### What was tried
Yards were drawn from real plans: fans, ladders, Timesavers, run-rounds, zigzags, kickbacks and ovals.
- 70 with 3 to 40 million arrangements, against a separate search written for this review. Survey rows,
  solved and dealt pars, "no moves" and too few cards all agreed, as did four surveys of over 50 million.
- About 300 more for panics, time and memory, with packs of 365 cards ordered in 93 of the larger ones.
  In the samples, deals and a session of 1,000 cards. One survey of over a billion arrangements.
- 1,134 small ones, with each command at up to 15 limits. A limit never changed a par, deal, session or
  finished survey, and raising it never made a job fail. Mirroring a yard, renumbering its tracks and
  scaling its lengths kept its survey and par. Shuffled and session cards had the same par when given
  back to `solve`, and so did fully named ones in reverse.
- 141 with a goal of one line, of which 92 were small enough to check. These led to the bug.
- UTF-16, Latin-1, bare CR, tabs, no-break spaces, odd numerals, a 300-letter name, links and odd paths.

### For the owner to decide
Each of these was seen. The earlier review's six questions are still open.
1. **Are two cards different if they differ only in a wagon that's never touched?** By NOTES.md they are.
   `deal yards/inglenook.yard -p 6 -n 20 --seed 11` gives cards 9 and 17 the same answer, word for word.
   Only the idle `stock` stands elsewhere. Of 40 such packs, 26 repeated an answer at par 4, 5 at par 6,
   and none at par 8.
2. **Should a hopeless session say so?** The wharf has only 36 trains, but `-p 1-99 -n 37` says to widen
   the range or try another seed. The junction without its `goal main` line can never have a new train,
   but `-p 3-5` gives the same advice, and `-p 8-14` says to raise `--limit` or lower the par.
3. **Should a low `--limit` hold memory to the help's 65 bytes each?** `survey --limit 1000000` took
   585 MB, not 65, in a ladder of 14 sidings between two leads, all of length 15, with 14 unlike wagons.
4. **Is the warning about loose goals in `deal` enough?** With eight wagons of different lengths, seven
   roomy spurs and only the engine's track in the goal, `-p 1` took 68 s and 4.7 GB to reach the limit.
