# replay

`replay` is for a game designer who wrote down the board only every few turns of a playtest. You give
it a record of your board, your rules and those snapshots. It works out the moves in between, tells
you which must have happened and which are guesses, and draws them as an animated SVG.

## A first replay

This record is in examples/chase.txt. It has a board of eight spaces, a fox, two geese and two
snapshots. The spaces are named as in chess, with a1 at the bottom left.

    title Chase

    board
      o-o-o-o
      | | | |
      o-o-o-o

    side Fox orange
    side Geese white

    piece F fox of Fox
      step
      capture by jump chain
    piece G goose of Geese
      step left right

    snapshot Start
      next Fox
      F G . .
      . . G .

    snapshot After lunch
      F at d1
      G at a1

From the project's folder, build the program, save the replay, and list its moves:

    stet build
    tmp/main examples/chase.txt -o tmp/chase.svg
    tmp/main examples/chase.txt --list

The last command prints this:

    Chase

    Start → After lunch
      5 turns, one of 2 shortest explanations.
      1. Fox: fox a2 × c2, takes goose b2 (certain)
      2. Geese: goose c1 → b1 (certain)
      3. Fox: fox c2 → d2 (guess)
      4. Geese: goose b1 → a1 (certain)
      5. Fox: fox d2 → d1 (guess)

Open tmp/chase.svg in a browser to watch the same moves. There are two larger records in examples/.

## Reading a replay

The turns between one snapshot and the next are a **gap**, and an **explanation** is a series of legal
moves that crosses it. The program searches for the shortest explanations, and shows you one.

- A **certain** move is in every shortest explanation, and its trail is solid. If it could have come
  at another turn, it's "certain, order guessed".
- A **guess** is legal, and it fits, but the game may have gone another way. Its trail is dashed.
  Above, the fox could have reached d1 by way of either d2 or c1.
- A **gold frame** means that the board is just as you wrote it down.
- A **cut** is a gap for which no explanation was found. Its label says why.
- If a gap says that **the search's limits leave other ways open**, a longer search might change how
  many turns it takes, or how many explanations it has.

The sides take turns across snapshots too, so each **stretch** of gaps between cuts is explained as a
whole. Its shortest explanations are those with the fewest turns overall, and one gap may take longer
in them than it would alone.

## Options

| Option | What it does |
|-|-|
| `-o FILE` | Saves the output to a file, in place of printing it. It never replaces a record. |
| `--list` | Lists the moves as text, in place of the SVG. |
| `--turns N` | Sets the most turns in a gap, counting every side's. The default is 10, and it can be up to 1,000. |
| `--effort N` | Sets about how many steps and jumps to try in each gap. The default is 5000000. |

If a gap is cut or has other ways open, try a higher `--turns` or `--effort`. To read the record from
standard input, give `-` as its name.

The exit code is 0 for a replay, even one with cuts, and 1 for a mistake in the record. It's 2 for a
wrong option, a record that can't be read or an output that would overwrite a record. It's 3 if the
output can't be written.

## Writing a record

Headings begin at the margin, and what belongs to one is indented below it. A line that begins with
`#` is a comment.

**The board** is a drawing. Draw `o` for a space, join spaces with `-`, `|`, `/` and `\`, and use `*`
where two diagonals cross. For another shape, or to add to a drawing, write `space NAME X Y`, with whole
numbers and Y growing upward, and join spaces with `line NAME NAME ...`. A line that ends where it began
is a ring. Pieces step to the next space on a line, and jump over it to the one after that on the same
line.

**Sides** take turns in the order that they're listed. Each has a one-word name and a color: red,
orange, yellow, green, blue, purple, black or white. A side with no move or no pieces ends the game,
but only when its turn comes. It's never skipped.

**Pieces** have a capital letter or a digit, a one-word name, and at most one of each of these rules.
A turn moves one piece by one rule.

| Rule | What the piece does |
|-|-|
| `step` | It moves to an empty neighbor. |
| `jump` | It jumps over any piece to an empty space. |
| `capture by step` | It moves onto an enemy, and removes it. |
| `capture by jump` | It jumps over an enemy to an empty space, and removes it at once. |

More words can follow a rule:
- Directions limit it, as seen on the page: `up`, `down`, `left`, `right`, `up-left`, `up-right`,
  `down-left`, `down-right`, `straight` for the first four, or `diagonal` for the last four. They add
  up, so `diagonal up` allows all four diagonals and straight up. A checkers man is `up-left up-right`.
- `friends`, `enemies` or `anyone` changes whose pieces it jumps or captures.
- `chain` allows several jumps in one turn. A chain that doesn't capture can't return to a space.

With the heading `captures required`, a side has to capture if it can, and a chain of captures has
to go on while it can.

**Snapshots** have an optional label. Either draw each row of spaces, with `.` or `o` for an empty
one, or list the pieces with `at`. If you know whose turn it was, add `next SIDE`, which can speed up
the search and make more moves certain.

### Adding a space to a drawing

`0 0` is the drawing's bottom left corner, however far it's indented: its leftmost column of spaces, on
its last line. That's where a1 is, or would be. X grows by one for each character to the right, and Y
by one for each line upward, leaving out blank lines and comments. Either may be negative. Here b1 is
at `2 0` and a2 at `0 2`, so `home` is straight above b2, and `gate` is to the left of a1.

    board
      o-o-o
      | | |
      o-o-o
    space home 2 4
    space gate -2 0
    line b1 b2 home
    line gate a1 b1

Directions, the picture and the rows of a drawn snapshot all go by these places, so this board has
rows of one, three and four spaces. Two spaces can't be on one spot.

## What you remember of a gap

Two notes describe the gap that ends at a snapshot. They go anywhere among its lines, so long as it
isn't the first snapshot.

| Note | Meaning |
|-|-|
| `turns N` or `turns N to M` | The gap took that many turns, counting every side's. Both ends are included, and the numbers run from 0 to 1000. It replaces `--turns` for that gap. A snapshot has at most one. |
| `played LETTER SPACE SPACE ...` | In one turn, a piece of that kind started on the first space, landed on each of the others, and stopped. It fits whatever the move captured, but never just part of a chain. |

Several `played` lines are different turns, in the order written, and other turns may come before,
between and after them. Without its notes, this record comes back as two turns:

    title The long way round

    board
      o-o-o-o
      | | | |
      o-o-o-o

    side Geese white
    side Fox orange

    piece G goose of Geese
      step
    piece F fox of Fox
      step
      capture by jump chain

    snapshot Start
      . . . G
      F . G .

    snapshot First blood
      turns 6
      played G c1 c2
      played F a1 c1
      . . . G
      . . F .

With them, `--list` prints:

    The long way round

    Start → First blood
      6 turns, one of 4 shortest explanations.
      1. Geese: goose c1 → c2 (certain, remembered)
      2. Fox: fox a1 → b1 (guess)
      3. Geese: goose c2 → b2 (guess)
      4. Fox: fox b1 → a1 (guess)
      5. Geese: goose b2 → b1 (guess)
      6. Fox: fox a1 × c1, takes goose b1 (certain, remembered)

Only the explanations that fit your notes count toward "shortest" and "certain". So a note can
lengthen its gap, make guesses certain, or settle the turn order in other gaps. Each `played` line
marks the earliest turn that it can as `remembered`. Notes that no legal play fits make a cut, such as
"No explanation fits the notes." A cut gap's notes don't settle who's next. `played` lines don't raise
`--turns`, so give a `turns` note too if there are more of them than that.

Every explanation has to follow each path that you remember. So a remembered move is certain, with a
solid trail, even where the search's limits leave other ways open and the moves around it are guesses.
Unless the search shows that it came at just that turn, it's `(certain, order guessed, remembered)`.
The next section gives two exceptions.

## Limits that you'll rarely meet

**A remembered move can be a guess.** It's `(guess, remembered)`, and dashed, in just two cases, where
"certain" could say more than your note does:
- A `played` line doesn't say what was jumped or captured, and another explanation might follow the
  same path round the other side of a ring, or take another kind of piece, or none. If the limits hide
  some of the gap's explanations, this goes by the piece's rules and the kinds that the gap loses. So a
  capture is a guess if the gap loses two kinds that it could take, such as a man and a king. So is a
  step that could have been a capture, if the gap loses a piece that it could take. Higher limits or a
  `turns` note may settle those.
- The same move is also shown at a turn that you didn't remember, and is certain there, but not every
  explanation plays it once more. If you remember that turn too, give it a `played` line.

**A certain move beside a cut may change.** The turn order isn't carried across a cut, so if higher
limits explain the cut, they may replace the moves beside it.

**A hard gap takes time and memory.** One that uses up the default effort takes a few seconds, and up
to a few hundred MB. It takes longer with hundreds of pieces, and the memory of gaps with very many
explanations adds up. An easy gap is searched only as far as could change the replay, so a long game of
them takes seconds at most. But a slip in the order of turns can make the gaps around it hard, as any
of them might hide it. A gap may also run out of effort where a `next` would have saved it, even one
that the rest of the record implies.

**A `turns` note far above the shortest can use up the effort,** since spare turns can be spent in so
many ways. The gap is then cut, or the moves that you didn't remember may all be guesses. Add more
`played` lines, or raise `--effort`. If you give `turns N` and all N moves, the search tries no others,
so the default is enough, unless many of their jumps could each have passed either of two pieces, as
round a ring of four.

**`-o` knows a record only by the word `snapshot`.** It refuses any ordinary file that has a line
beginning, at the margin, with that word, even if the record has mistakes or isn't the one that was
read. So it refuses a saved list whose title or label begins with `snapshot`. It also refuses, with exit
code 3, a file that it isn't allowed to read. It replaces any other file, such as an earlier SVG, or a
draft whose snapshots are missing, misspelled or indented. It can't stop the shell's `>` from emptying
a file.

**A board's lines are drawn straight,** even through spaces that they skip.

## How sure is it?

### What's proved

These rules are proved for any board, rules, snapshots and limits. They're about the replay that's
worked out from the record, before it's drawn or listed, and they say nothing of a run that crashes.

- In each stretch, every move is legal, the sides take turns, and the moves pass exactly through each
  snapshot.
- A gap that isn't cut takes a number of turns that its `turns` note allows, and has each `played`
  move in order. Just those moves are marked as remembered, each at the earliest turn that fits it.
- No move is marked certain unless every shortest explanation plays it in that gap, even one beyond
  the search's limits. If its order isn't guessed, they all play it at that turn. If it's marked
  certain twice in a gap, they all play it at least twice. That goes for remembered moves too.
- If no gap of a stretch says that the search's limits leave other ways open, you're shown a shortest
  explanation.
- Playing a move puts the piece on its last space, empties the spaces that it left or captured on,
  and changes nothing else.

src/stories.stet states the first four. src/rules.stet says what a legal move is, and src/notes.stet
what it is to fit the notes.

On every run, a referee that's apart from the search also checks that every move is legal, that the
sides take turns, and that each explanation ends exactly on its snapshot. If that failed, the program
would stop with no replay.

### What's only tested

Many of these tests play random small games, and compare the program with a brute-force model that has
its own lines and directions. Their boards have diagonals, missing spaces and links, rings and bent
lines. They're played without notes, and with notes of which some are wrong.

- **A record is read as it's written, or refused at a line that's wrong.** A second reader judges
  records with a slip of one character, word or line. Each space's neighbors and jumps are compared
  with the model's.
- **Indenting a drawing changes neither the list nor the SVG.** This is tried on random boards with
  spaces added in and around the drawing, each of which has to be where it should.
- **A gap is cut only when it has to be, and its label gives the true reason.** The model checks both.
  The default effort also has to be enough for 1,000 remembered turns among 62 pieces.
- **A gap's count of explanations is right, and no move is called a guess needlessly.** The model
  checks these, and that a remembered move is a guess only in the two cases above.
- **Higher limits don't change the length or count of a gap that has no other ways open,** unless they
  explain a cut. This is tried on every record of three snapshots of a tiny game, and on random ones of
  up to eight. Random turn orders test that a gap warns needlessly only in a close case.
- **Stopping an easy gap's search early changes no move, verdict or cut.** Random records are compared
  with a full search, and long games of 32 pieces are timed.
- **The referee accepts the legal moves and no others.** It's compared with the model.
- **The SVG and the list show the replay that was worked out.** The tests read the SVG back, without a
  browser, at each moment that an animation begins or ends. They check where the pieces and trails
  are, and when each trail, cut, snapshot and caption is on screen. Each jump has to pass its piece,
  and no dashed trail may lie on a solid one. The list, the captions, the trails and the opening count
  have to agree on which moves are guesses.
- **Every label stays in its room, and no right-to-left name turns a caption round.** This is tried on
  random names, by the widths of Helvetica's letters.
- **`-o` never replaces a record.** The record is given by name, by a link, by redirection and through
  a pipe or a filter. Of random files, with several line ends and encodings, just those that have no
  `snapshot` heading are replaced.

To check all of this, run `stet prove --thorough` and then `stet test --thorough --scripts`. A module's
tests are beside it in src/. Those in src/main.tests and src/end_to_end/ run the whole command on a
simulated machine, and the scripts in test/ run the built program.
