# Reviews

## 2027-01-08, at 42c8786

Two bugs. I saw no panic, no missed snapshot, and no certain move that a shortest explanation of its
stretch lacks.

### What I tried
- 55,000 random records against a brute-force solver of my own: one to three sides, two to four
  snapshots, rings, every rule, right and wrong notes, and low limits. It compared the moves, cuts,
  counts, verdicts and dashes. One record differed, and became bug 1.
- Checkers, halma up to 16 by 16 and a four-sided game, with 13 snapshots, with and without notes. The
  slowest took 14 s. Also `turns 1000`, `--turns 1000`, and limits of 0.
- Markup, control characters and 100,000 letters in names, the farthest coordinates, a record cut short
  at each byte, one given twice, the SVG piped back in, and `-o` through hard and soft links.
- Six SVGs in Chromium, with a cut in its second loop and a gap of 1,000 turns.

### Bug 1: a gap is called "one of 3 shortest explanations" when it isn't part of any

    board
      o-o-o-o-o-o-o-o
      o-o-o-o-o-o
      |/
      o
    side Red red
    side White white
    piece A ant of Red
      step
    piece B bee of White
      step
    snapshot S0
      A at a2
      B at a3
    snapshot S1
      A at a2
      B at b3
    snapshot S2
      A at f2
      B at g3
    snapshot S3
      A at f2
      B at h3

The list sums up the gaps like this, and at the default limits the SVG's captions say the same:

| Gap | At the default limits | With `--turns 11` or `--turns 1000` |
|-|-|-|
| S0 → S1 | **3 turns, one of 3 shortest explanations.** | 1 turn, the only shortest explanation. |
| S1 → S2 | 10 turns. The search's limits leave other ways open. | 11 turns, the only shortest explanation. |
| S2 → S3 | **1 turn, one of 2 shortest explanations.** | 1 turn, the only shortest explanation. |

**The right answer** at the default limits is for all three gaps to say that the limits leave other ways
open. NOTES.md says of an explanation beyond the limits: "The caption of each gap that it might change
says that the limits leave other ways open, and gives no count." The one shortest explanation takes
1 + 11 + 1 turns. So both counts are wrong, and so is the first gap's length, with no warning in either.

### Bug 2 (minor): play goes on after a side has lost its last piece

    board
      o-o-o-o
      o-o-o-o
    side Red red
    side White white
    side Blue blue
    piece A ant of Red
      step
      capture by step
    piece B bee of White
      step
    piece C cat of Blue
      step
    snapshot S0
      A at a1
      C at b1
      B at a2
    snapshot S1
      A at b1
      B at a2
    snapshot S2
      A at b1
      B at b2

The program shows `Red: ant a1 × b1, takes cat b1 (certain)`, which leaves Blue with nothing, and then
`White: bee a2 → b2 (certain)`.

**The right answer** is a cut from S1 to S2, since NOTES.md says that a side with "no pieces left, ends
the game". If the owner means that it ends only when that side's turn comes, NOTES.md is what's wrong.

### Known gaps, for the owner to decide
- **A remembered capture can be dashed though rule 3 allows "certain".** README.md describes this, and
  NOTES.md asks about it, but only as a clash with rule 3. In the record below, both captures are
  `(guess, remembered)`, as the gap loses two kinds. With `--turns 14`, both are certain, so every
  shortest explanation has them. The last ticket asked for "certain" there. Is dashed acceptable?

      board
        o-o-o-o-o-o-o
        o-o-o-o-o-o-o
        o-o-o
      side Red red
      side White white
      piece A ant of Red
        step
        capture by jump
      piece B bee of White
        step
      piece Q queen of White
        step
      snapshot S0
        next Red
        A at a1 a2
        B at b2 a3
        Q at b1
      snapshot S1
        played A a2 c2
        played A a1 c1
        A at c1 f2
        B at f3
      snapshot S2
        A at c1 f2
        B at g3

- **A cut gap's `turns` note doesn't settle who moves after it.** I wrote `next Red` at S0, and `turns 1`
  at S1, where a crowned piece made a cut. So White is next, but the following gap was one move by Red,
  "the only shortest explanation". With `next White` at S1 it takes three turns. Should the note count?
- **With three sides, the others can't play on once one is out.** Add to bug 2's record a snapshot with
  `A at c1` and `B at c2`. It's cut with "No explanation found keeps the order of turns", which doesn't
  hint at the reason, and README.md doesn't give the rule. Should a side that's out be skipped?
- **`-o` can replace a record that was changed on its way in.** `sed 's/S0/Start/' r.txt | tmp/main - -o
  r.txt` exits with 0, and r.txt is then the SVG. Rule 7 says "however I passed it in". Does that go for
  a record that passed through a filter?
- **Memory adds up over gaps,** as the owner has accepted, and it doesn't take a large game. Two pieces
  on an 8 by 8 board, with 20 gaps of `turns 300`, took 4.5 GB and 24 s.
