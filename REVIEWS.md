# Reviews

## 2027-01-08, at 42c8786

Two bugs. I saw no panic, no missed snapshot, and no certain move that a shortest explanation of its
stretch lacks.

### What I tried
- 55,000 random records against a brute-force solver of my own: one to three sides, two to four
  snapshots, rings, every rule, right and wrong notes, and low limits. It compared the moves, cuts,
  counts, verdicts and dashes. One record differed, and became bug 1.
- Checkers, halma up to 16 by 16 and a four-sided game, with 13 snapshots, with and without notes. The
  slowest took 14 s. Also `turns 1000`, `--turns 1000`, and limits of 0.
- Markup, control characters and 100,000 letters in names, the farthest coordinates, a record cut short
  at each byte, one given twice, the SVG piped back in, and `-o` through hard and soft links.
- Six SVGs in Chromium, with a cut in its second loop and a gap of 1,000 turns.

### Bug 1: a gap is called "one of 3 shortest explanations" when it isn't part of any

    board
      o-o-o-o-o-o-o-o
      o-o-o-o-o-o
      |/
      o
    side Red red
    side White white
    piece A ant of Red
      step
    piece B bee of White
      step
    snapshot S0
      A at a2
      B at a3
    snapshot S1
      A at a2
      B at b3
    snapshot S2
      A at f2
      B at g3
    snapshot S3
      A at f2
      B at h3

The list sums up the gaps like this, and at the default limits the SVG's captions say the same:

| Gap | At the default limits | With `--turns 11` or `--turns 1000` |
|-|-|-|
| S0 → S1 | **3 turns, one of 3 shortest explanations.** | 1 turn, the only shortest explanation. |
| S1 → S2 | 10 turns. The search's limits leave other ways open. | 11 turns, the only shortest explanation. |
| S2 → S3 | **1 turn, one of 2 shortest explanations.** | 1 turn, the only shortest explanation. |

**The right answer** at the default limits is for all three gaps to say that the limits leave other ways
open. NOTES.md says of an explanation beyond the limits: "The caption of each gap that it might change
says that the limits leave other ways open, and gives no count." The one shortest explanation takes
1 + 11 + 1 turns. So both counts are wrong, and so is the first gap's length, with no warning in either.

### Bug 2 (minor): play goes on after a side has lost its last piece

    board
      o-o-o-o
      o-o-o-o
    side Red red
    side White white
    side Blue blue
    piece A ant of Red
      step
      capture by step
    piece B bee of White
      step
    piece C cat of Blue
      step
    snapshot S0
      A at a1
      C at b1
      B at a2
    snapshot S1
      A at b1
      B at a2
    snapshot S2
      A at b1
      B at b2

The program shows `Red: ant a1 × b1, takes cat b1 (certain)`, which leaves Blue with nothing, and then
`White: bee a2 → b2 (certain)`.

**The right answer** is a cut from S1 to S2, since NOTES.md says that a side with "no pieces left, ends
the game". If the owner means that it ends only when that side's turn comes, NOTES.md is what's wrong.

### Known gaps, for the owner to decide
- **A remembered capture can be dashed though rule 3 allows "certain".** README.md describes this, and
  NOTES.md asks about it, but only as a clash with rule 3. In the record below, both captures are
  `(guess, remembered)`, as the gap loses two kinds. With `--turns 14`, both are certain, so every
  shortest explanation has them. The last ticket asked for "certain" there. Is dashed acceptable?

      board
        o-o-o-o-o-o-o
        o-o-o-o-o-o-o
        o-o-o
      side Red red
      side White white
      piece A ant of Red
        step
        capture by jump
      piece B bee of White
        step
      piece Q queen of White
        step
      snapshot S0
        next Red
        A at a1 a2
        B at b2 a3
        Q at b1
      snapshot S1
        played A a2 c2
        played A a1 c1
        A at c1 f2
        B at f3
      snapshot S2
        A at c1 f2
        B at g3

- **A cut gap's `turns` note doesn't settle who moves after it.** I wrote `next Red` at S0, and `turns 1`
  at S1, where a crowned piece made a cut. So White is next, but the following gap was one move by Red,
  "the only shortest explanation". With `next White` at S1 it takes three turns. Should the note count?
- **With three sides, the others can't play on once one is out.** Add to bug 2's record a snapshot with
  `A at c1` and `B at c2`. It's cut with "No explanation found keeps the order of turns", which doesn't
  hint at the reason, and README.md doesn't give the rule. Should a side that's out be skipped?
- **`-o` can replace a record that was changed on its way in.** `sed 's/S0/Start/' r.txt | tmp/main - -o
  r.txt` exits with 0, and r.txt is then the SVG. Rule 7 says "however I passed it in". Does that go for
  a record that passed through a filter?
- **Memory adds up over gaps,** as the owner has accepted, and it doesn't take a large game. Two pieces
  on an 8 by 8 board, with 20 gaps of `turns 300`, took 4.5 GB and 24 s.

## 2027-01-08, second review, at ea9ba94

Three more bugs, two of them minor. The code hasn't changed since the review above, so its two are
still open. I saw no panic, no lost record and no missed snapshot.

### What I tried
- Whole games of 60 to 240 turns, with up to 81 snapshots, and `next` on the first or on all of them.
- The last ticket's "same moves as before": 5,000 random records of 5 to 12 snapshots and one to five
  sides, against a build of 67d6df0. Only the verdicts that the ticket names changed, and the list and
  the trails always agreed on the guesses.
- 4,347 records with a no-break, zero-width or other odd character in each line in turn. Each was refused
  at a line, or gave the same moves and a well-formed SVG.
- Options in other orders, a record in UTF-16, a full disk, and `-o` to a FIFO, a folder, a dangling link
  and odd spellings of the record's path.
- In Chromium: right-to-left names, capitals, a board that wraps round, halma at 16 by 16, and where each
  piece stands at all 76 snapshots of a long replay, in its first, second and tenth loops.

### Bug 3: a long game with easy gaps takes minutes
This Python prints a game of 150 turns, written down after every round. Each side has 16 pieces, which
step along the rows and columns of an 8 by 8 board.

    import random
    random.seed(1)
    print("board\n" + "\n  | | | | | | | |\n".join(["  o-o-o-o-o-o-o-o"] * 8))
    print("side Red red\nside Blue blue\npiece A ant of Red\n  step\npiece B bee of Blue\n  step")
    at = {(x, y): "AB"[y > 1] for x in range(8) for y in (0, 1, 6, 7)}
    for turn in range(151):
        if turn % 2 == 0:
            print(f"snapshot T{turn}" + "\n  next Red" * (turn == 0))
            for y in range(7, -1, -1): print(" ", *(at.get((x, y), ".") for x in range(8)))
        a, b = random.choice([((x, y), b) for x, y in at if at[x, y] == "AB"[turn % 2]
            for b in [(x + 1, y), (x - 1, y), (x, y + 1), (x, y - 1)]
            if b not in at and 0 <= min(b) and max(b) < 8])
        at[b] = at.pop(a)

All four of these runs print the same list, byte for byte. Every gap is "2 turns, the only shortest
explanation", and every move is certain.

| With `--list` | Time |
|-|-|
| At the default limits | **141 s** |
| `--effort 50000` | 1.5 s |
| `--turns 4` | 0.02 s |
| At the default limits, with `next Red` under every snapshot | 0.01 s |

**The right answer** is that list within seconds. README.md allows a few seconds for "a hard gap", and
says that `next` can speed up the search. But each gap here is one step by each side, and the record
says who began. Another such game, written down every three turns, took 115 s, against 0.1 s with
`--turns 5`.

### Bug 4 (minor): right-to-left names make a caption's arrow point backward

    space 1 0 0
    space 2 1 0
    line 1 2
    side אדום red
    piece A שועל of אדום
      step
    snapshot בוקר
      A at 1
    snapshot ערב
      A at 2

The names are Hebrew: a red fox steps from 1 to 2, between "morning" and "evening". Four seconds into
the SVG, Chromium shows the move's caption with **`2 → 1`** in it. In the gap's heading, the arrow points
from "evening" to "morning". The trail on the board is right.

**The right answer** is for the arrows to point from 1 to 2, and from the earlier snapshot to the later.

### Bug 5 (minor): a long title in capitals runs off the picture
Give any record this title:

    title WEDNESDAY GAME GROUP: HOMEMADE WOLVES AND HOUNDS, SECOND ROUND

In Chromium, it's cut off at the picture's right edge, in the N of "ROUND". **The right answer** is the
whole title, shrunk to fit.

### For the owner to decide
- **A gap can be cut for want of a `next` that the notes already imply.** In bug 3's script, use seed 22
  and `range(27)`, take a snapshot every 13 turns, and put `turns 13` under the last two. The second gap
  is cut: "The search gave up while trying 13 turns." With `next Blue` under T13 it's explained, though
  nobody else could be next. Does rule 4 count that as "within the search's limits"?
- **`step diagonal up` lets a piece step backward.** Directions add up, so it means all four diagonals and
  straight up, and `b2 → a1` is shown as certain. It's a natural way to write a checkers man, and
  README.md says only that directions "limit" a rule. Should README.md say that they add up?
- **Eleven or more `played` lines are a cut at the default `--turns`,** unless there's a `turns` note too.
  I gave all 12 moves of a gap, and got "No explanation within 10 turns fits the notes." Should the lines
  raise the limit?
- **A line is drawn straight through spaces that it skips.** With `line a1 c1 e1` on a row that has no
  other links along it, b1 and d1 look joined to their neighbors, and the step from a1 to c1 looks like
  two. The link that closes a straight row into a ring can't be seen at all. Should such lines bend?
