# Notes

## Open questions about the spec
None.

## Rules that must always hold
1. Every move that I'm shown is legal by my rules, and the sides take turns, across snapshots too.
2. The replay passes exactly through every snapshot, in the order that I wrote them.
3. A move is marked certain only if every shortest explanation that fits my notes has it. Any other
   is drawn dashed.
4. If a gap can be explained within the search's limits and in turn, it isn't cut. Between cuts I'm
   shown a shortest explanation, or told that the limits leave other ways open.
5. A gap with no explanation is a cut whose label says why. No moves are made up to cross it.
6. A mistake in my file is reported with its line, and never read as some other game.
7. Saving with `-o` never overwrites my record, however I passed it in, or any other file that has a
   `snapshot` heading. That word ends at anything but an ASCII letter or digit, so `snapshot:` counts.
   It counts after an unusual line break or a byte-order mark too, and in UTF-16.
8. However many blanks I indent my whole drawing by, I get the same list and the same SVG.
9. Every gap that isn't cut takes a number of turns that I allowed, and shows every move that I
   remembered, in my order.
10. If a gap gives no warning that other ways are open, higher limits never change its length or
    count, unless they explain a cut. So a gap warns, and gives no count, if an explanation beyond
    `--turns` or `--effort` might add a way across it, take one away, or by a tie have one of another
    length shown. The moves that such an explanation might replace are guesses. A `turns` note doesn't
    spare a gap the warning if its effort runs out, or if another gap's limits leave its turn order
    open. In a close case a gap may warn needlessly.
11. I'm shown the same moves, verdicts and cuts as if every gap had been searched to its limits.

## Other rules

### Reading a record
- A line ends with LF or CR LF. Any other line break inside one is a mistake, even in a comment.
- The spec's simple rules are steps, jumps and chains of jumps, with or without a capture. Pieces
  aren't promoted, dropped onto the board or slid any distance, and nobody passes.
- Any slant counts as a diagonal, and a jump's direction is from where it starts to where it lands.
- The lines in a drawn snapshot are ignored, and each row's spaces are read from left to right.
- All the words after `snapshot` are its label. It's a mistake for it to end like `next Fox`,
  `G at c1`, `turns 6` or `played G c3 c4`, with the game's own names, unless the lines below say the
  same. It may end like a note that isn't well formed, such as `turns 2000`.
- The numbers of a `turns` note are digits alone, with no sign. `turns 3 to 3` says the same as
  `turns 3`.

### Explaining the gaps
- It has to handle games with tens of pieces. A long game whose gaps are easy takes a few seconds at
  most at the default limits, whether or not a snapshot says who's next.
- Two equal snapshots take no turns, unless the turn order or the gap's notes need some.
- If a gap's explanations can't follow on from the turn order of the gaps before it, that later gap
  is the one that's cut. After a cut any side may move, unless the snapshot says who's next.
- If the effort runs out before a note is found not to fit, the cut says that the search gave up.
- A remembered chain with 18 or more jumps that could each pass either of two pieces may need a higher
  `--effort`, even if every move is given.

### Judging the moves
- Two moves are the same only if the same kind of piece takes the same path and captures the same
  kinds. Pieces of one kind aren't told apart.
- A remembered move is drawn and counted as certain, except in the two cases that README.md gives.
  Calling it certain changes no other move's verdict, and no gap's summary.
- README.md has to warn that higher limits may explain a cut, and so replace a certain move beside it.

### The picture
- The replay loops. A viewer that can't animate shows the first snapshot.
- A hop is drawn as an arc from where it starts to where it lands. A jump's arc goes by the piece
  that it jumps, even on a bent line or a ring. A guess's arc bends more than a certain move's.
- A caption's spaces and a heading's labels run left to right in the order played, whatever the
  script. Each name, label or title reads in the direction of its first letter. The list has no marks
  of direction added.
- A title or a label that's too long for its room is shrunk to fit, in capitals too. That goes by the
  widths in Helvetica or Arial, so a viewer that has neither may draw it a little wider. Beyond the
  Latin alphabet, a letter that isn't a capital is taken to be of average width.
