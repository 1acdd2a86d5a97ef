# Reviews

## 2027-01-08, at 05d3bbc
**No bug found.**

### What was tried
- About 7,800 random yards, against a separate search written for this review. They had 2 to 16 tracks,
  0 to 14 wagons, ovals, cut-off tracks, bars, like wagons and lengths up to a billion. Most were tiny,
  but over 1,000 had from a thousand to 3 million arrangements. Survey rows, pars, "no moves", too few
  cards, repeated cards, sessions, open ends and "no goal is left" all agreed, wherever the separate
  search could finish. Some 135,000 answers were carried out from their printed words.
- About 800 more with 9 to 14 wagons, for panics, time and memory. Wherever both finished, a seed dealt
  the same bytes as the untuned program (de6c5bf). A deal and a session in the junction were the same
  on 1, 2 and 4 cores.
- Odd names (wide, combining, invisible, keywords), with `Next start` read back. CR LF, a byte-order
  mark, a file given twice, one cut short at every character, a pipe, the program's own output as its
  input, and a full disk. The largest pars, counts, seeds and limits, and malformed ranges.

### For the owner to decide
Each of these was seen. All may be as wanted, but could catch a user out.
1. **Should `--shuffle` ever repeat a train?** README.md's example says "a new train on each card", and
   the help only that it's drawn afresh. That example with `--seed 305` asks for
   `stock coal van box hopper` on cards 1 and 4, from different starts. Of 120 packs of 20 cards, 5 had
   a repeat. In the wharf no two kinds are alike, so every card has the file's train, with no warning.
   Changing the draw would change what old seeds deal.
2. **Should `#` inside a name begin a comment?** `wagon tank#7 length 2` is silently read as `tank`, of
   length 1. With `goal b: van tank#7`, `solve` then put both on a track of length 2, and exited 0.
3. **Can a barred engine reach all of a spur?** Wagons are taken to stand at its mouth, so an engine that
   was barred from a spur of length 9 picked up both of its wagons, with none between to reach by. The
   card doesn't tell the player to stand them there. In the wharf, the engine works the quay this way.
4. **Should a resumed session avoid last time's trains?** After
   `session yards/wharf.yard -p 8-14 -n 5 --seed 1`, resuming from `Next start` with `--seed 3` opens
   with the trains of the earlier cards 2 and 1.
5. **Should a failed `--open-end` suggest dropping the option?** `session yards/inglenook.yard -p 18
   --seed 1` deals a card, but with the option it says only to widen the range or try another seed. No
   seed can help on card 1.
6. **Is a slower deal acceptable where wagons are barred from through tracks?** In two large random yards
   of that kind, 100 cards took about twice as long as before tuning (15 s against 7 s, and 32 s against
   16 s). README.md warns only of jobs of a second or less. In 15 other large yards it was faster. The
   second was `-p 13 -n 100 --seed 1`, with wagons named 1 to 14, and these lines:

       track a 5 / track b 10 / track c 6 / track d 10
       switch a | b c / switch b | d / switch c | a b / switch d | c
       bar 3 from d / bar 8 from d / bar 12 from d / bar 14 from c
       home b / goal a: 3 4 5 1 2 / goal c: 13 8 7 9 12
