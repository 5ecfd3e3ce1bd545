# Notes

## Open questions about the spec
None.

## Rules that must always hold
1. Every move that I'm shown is legal by my rules, and the sides take turns, across snapshots too.
2. The replay passes exactly through every snapshot, in the order that I wrote them.
3. A move is marked certain only if every shortest explanation that fits my notes has it. Any other
   is drawn dashed.
4. If a gap can be explained within the search's limits and in turn, it isn't cut. Between cuts I'm
   shown a shortest explanation, or told that the limits leave other ways open.
5. A gap with no explanation is a cut whose label says why. No moves are made up to cross it.
6. A mistake in my file is reported with its line, and never read as some other game.
7. Saving a replay never overwrites my record, however I passed it in, or any other file that has a
   `snapshot` heading.
8. However many blanks I indent my whole drawing by, I get the same list and the same SVG.
9. Every gap that isn't cut takes a number of turns that I allowed, and shows every move that I
   remembered, in my order.
10. If a gap gives no warning that other ways are open, higher limits never change its length or
    count, unless they explain a cut.
11. I'm shown the same moves, verdicts and cuts as if every gap had been searched to its limits.

## Other rules
- A move that every shortest explanation plays in a gap, though at different turns, is "certain,
  order guessed".
- "Shortest" is over a whole stretch between cuts, so one gap may take longer than it would alone.
- A move beside a cut may be certain, though higher limits may explain the cut and replace the move.
  README.md has to warn of that.
- It has to handle games with tens of pieces. `--effort` bounds the steps and jumps tried in a gap,
  and not the time for each or the memory of all the gaps.
- A long game whose gaps are easy takes a few seconds at most at the default limits, whether or not a
  snapshot says who's next.
- The spec's simple rules are steps, jumps and chains of jumps, with or without a capture. Pieces
  aren't promoted, dropped onto the board or slid any distance, and nobody passes.
- If a gap's explanations can't follow on from the turn order of the gaps before it, that later gap
  is the one that's cut. After a cut any side may move, unless the snapshot says who's next.
- If an explanation beyond `--turns` or `--effort` could be as short overall as the one shown, the
  moves that it might replace are all guesses. The caption of each gap whose length or count it might
  change says that the limits leave other ways open, and gives no count. It might add a way, take one
  away, or by a tie have a way of another length shown. In a close case a gap may warn needlessly.
- Two moves are the same only if the same kind of piece takes the same path and captures the same
  kinds. Pieces of one kind aren't told apart.
- A move that's shown twice in a gap is certain only as many times as every explanation has it.
- Two equal snapshots take no turns, unless the turn order or the gap's notes need some.
- A remembered move that would be a guess is `certain, order guessed, remembered`, and is drawn and
  counted as certain, wherever rule 3 allows. That changes no other verdict, and no gap's summary.
- Where the limits leave a gap's own explanations unseen, a remembered move stays a guess if its piece's
  rules let it follow the same path over another space, or with other captures. Only a kind of which
  the later snapshot has fewer counts as one that might be captured.
- A remembered chain with 18 or more jumps that could each pass either of two pieces may need a higher
  `--effort`, even if every move is given.
- A gap with a `turns` note still says that other ways are open if its effort runs out, or if the
  limits of another gap leave its turn order open.
- If the effort runs out before a note is found not to fit, the cut says that the search gave up.
- The numbers of a `turns` note are digits alone, with no sign. `turns 3 to 3` says the same as
  `turns 3`.
- Any slant counts as a diagonal, and a jump's direction is from where it starts to where it lands.
- A hop is drawn as an arc from where it starts to where it lands. A jump's arc goes by the piece
  that it jumps, even on a bent line or a ring. A guess's arc bends more than a certain move's.
- The lines in a drawn snapshot are ignored, and each row's spaces are read from left to right.
- All the words after `snapshot` are its label. It's a mistake for it to end like `next Fox`,
  `G at c1`, `turns 6` or `played G c3 c4`, with the game's own names, unless the lines below say the
  same. It may end like a note that isn't well formed, such as `turns 2000`.
- A line ends with LF or CR LF. Any other line break inside one is a mistake, even in a comment.
- In the SVG, a caption's spaces and a heading's labels run left to right in the order played, whatever
  the script. Each name, label or title reads in the direction of its first letter. The list has no marks
  of direction added.
- A title or a label that's too long for its room is shrunk to fit, in capitals too. That goes by the
  widths in Helvetica or Arial, so a viewer that has neither may draw it a little wider. Beyond the
  Latin alphabet, a letter that isn't a capital is taken to be of average width.
- The replay loops. A viewer that can't animate shows the first snapshot.
- To `-o`, the word `snapshot` ends at anything but an ASCII letter or digit, so `snapshot:` counts. It
  counts after an unusual line break or a byte-order mark too, and in UTF-16.
