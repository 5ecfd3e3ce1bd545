# replay

You wrote down the board only every few turns of a playtest. `replay` works out the moves in
between, and draws them as an animated SVG that plays in a browser.

- A **solid** trail is a certain move: every shortest explanation has it. If it could have come at
  another turn, its caption adds "order guessed".
- A **dashed** trail is a guess: it's legal, and it fits, but it may have gone another way.
- A **gold frame** means that the board is just as you wrote it down.
- A **cut** is a gap for which no explanation was found. Its label says why.

## Running it

    stet build
    tmp/main examples/fox-and-geese.txt -o fox.svg
    tmp/main examples/lily-pond.txt --list

| Option | Meaning |
|-|-|
| `-o FILE` | Save to a file, and don't print. |
| `--list` | List the moves as text, in place of the SVG. |
| `--turns N` | The most turns between two snapshots, counting every side's. It's 10 by default, and at most 1,000. A `turns` note replaces it for one gap. |
| `--effort N` | About how many steps and jumps to try in each gap. A hard gap that uses up the default of 5000000 takes a few seconds, and up to a few hundred MB. It takes longer with hundreds of pieces, and the memory of gaps with very many explanations adds up. |

An easy gap is searched only as far as could change the replay, so a long game of them takes seconds
at most. A slip in the order of turns can make the gaps around it hard, as any of them might hide it.

Name the record `-` to read standard input. The exit code is 0 for a replay, even one with cuts, 1
for a mistake in the record, 2 for a wrong option, a file that can't be read or an output that would
overwrite a record, and 3 if the output can't be written.

**`-o` never replaces a record.** It refuses any ordinary file that has a line beginning, at the
margin, with the word `snapshot`, even if that record has mistakes or isn't the one that was read. It
also refuses, with 3, a file that it isn't allowed to read. That word is all that it goes by. So it
replaces any other file, such as an earlier SVG, or a draft whose snapshots are missing, misspelled or
indented, and it refuses a saved list whose title or label begins with `snapshot`. It can't stop the
shell's `>` from emptying a file.

## Writing a record

    title Chase

    board
      o-o-o-o
      |\|/| |
      o-o-o-o

    side Fox orange
    side Geese white

    piece F fox of Fox
      step
      capture by jump chain
    piece G goose of Geese
      step left right

    snapshot Start
      next Fox
      F G . .
      . . . G

    snapshot After lunch
      F at c1
      G at d1

Headings begin at the margin, and what belongs to one is indented below it. A line that begins with
`#` is a comment.

**The board.** Draw `o` for a space, join spaces with `-`, `|`, `/` and `\`, and use `*` where two
diagonals cross. The spaces are named as in chess, with a1 at the bottom left. For another shape, or
to add to a drawing, write `space NAME X Y`, with whole numbers and Y growing upward, and join
spaces with `line NAME NAME ...`. A line that ends where it began is a ring. Pieces step to the next
space on a line, and jump over it to the one after that on the same line. Lines are drawn straight,
even through spaces that they skip.

**Adding a space to a drawing.** `0 0` is the drawing's bottom left corner, however far it's
indented: its leftmost column of spaces, on its last line. That's where a1 is, or would be. X grows
by one for each character to the right, and Y by one for each line upward, leaving out blank lines
and comments. Either may be negative. Here b1 is at `2 0` and a2 at `0 2`, so `home` is straight
above b2, and `gate` is to the left of a1.

    board
      o-o-o
      | | |
      o-o-o
    space home 2 4
    space gate -2 0
    line b1 b2 home
    line gate a1 b1

Directions, the picture and the rows of a drawn snapshot all go by these places, so this board has
rows of one, three and four spaces. Two spaces can't be on one spot.

**Sides** take turns in the order that they're listed. Each has a one-word name and a color: red,
orange, yellow, green, blue, purple, black or white. A side with no move or no pieces ends the game,
but only when its turn comes. It's never skipped.

**Pieces** have a capital letter or a digit, a one-word name, and at most one of each of these rules.
A turn moves one piece by one rule.

| Rule | The piece |
|-|-|
| `step` | moves to an empty neighbor. |
| `jump` | jumps over any piece to an empty space. |
| `capture by step` | moves onto an enemy, and removes it. |
| `capture by jump` | jumps over an enemy to an empty space, and removes it at once. |

More words can follow a rule:
- Directions limit it, as seen on the page: `up`, `down`, `left`, `right`, `up-left`, `up-right`,
  `down-left`, `down-right`, `straight` for the first four, or `diagonal` for the last four. They add
  up, so `diagonal up` allows all four diagonals and straight up. A checkers man is `up-left up-right`.
- `friends`, `enemies` or `anyone` changes whose pieces it jumps or captures.
- `chain` allows several jumps in one turn. A chain that doesn't capture can't return to a space.

With the heading `captures required`, a side has to capture if it can, and a chain of captures has
to go on while it can.

**Snapshots** have an optional label. Either draw each row of spaces, with `.` or `o` for an empty
one, or list the pieces with `at`. If you know whose turn it was, add `next SIDE`, which can speed up
the search and make more moves certain. A gap may run out of effort where a `next` would have saved it,
even one that the rest of the record implies.

## What you remember of a gap

Two notes describe the gap that ends at a snapshot. They go anywhere among its lines, so long as it
isn't the first snapshot.

| Note | Meaning |
|-|-|
| `turns N` or `turns N to M` | The gap took that many turns, counting every side's. Both ends are included, and the numbers run from 0 to 1000. It replaces `--turns` for that gap. A snapshot has at most one. |
| `played LETTER SPACE SPACE ...` | In one turn, a piece of that kind started on the first space, landed on each of the others, and stopped. It fits whatever the move captured, but never just part of a chain. |

Several `played` lines are different turns, in the order written, and other turns may come before,
between and after them. Without its notes, this record comes back as two turns:

    title The long way round

    board
      o-o-o-o
      | | | |
      o-o-o-o

    side Geese white
    side Fox orange

    piece G goose of Geese
      step
    piece F fox of Fox
      step
      capture by jump chain

    snapshot Start
      . . . G
      F . G .

    snapshot First blood
      turns 6
      played G c1 c2
      played F a1 c1
      . . . G
      . . F .

With them, `--list` prints:

    The long way round

    Start → First blood
      6 turns, one of 4 shortest explanations.
      1. Geese: goose c1 → c2 (certain, remembered)
      2. Fox: fox a1 → b1 (guess)
      3. Geese: goose c2 → b2 (guess)
      4. Fox: fox b1 → a1 (guess)
      5. Geese: goose b2 → b1 (guess)
      6. Fox: fox a1 × c1, takes goose b1 (certain, remembered)

Only the explanations that fit your notes count toward "shortest" and "certain". So a note can
lengthen its gap, make guesses certain, or settle the turn order in other gaps. Each `played` line
marks the earliest turn that it can as `remembered`. Notes that no legal play fits make a cut, such as
"No explanation fits the notes." A cut gap's notes don't settle who's next. `played` lines don't raise
`--turns`, so give a `turns` note too if there are more of them than that.

**How remembered moves are judged.** Every explanation has to follow each path that you remember. So
a remembered move is certain, with a solid trail, even where the search's limits leave other ways open
and the moves around it are guesses. Unless the search shows that it came at just that turn, it's
`(certain, order guessed, remembered)`. It's `(guess, remembered)`, and dashed, only where "certain"
could say more than your note does:
- A `played` line doesn't say what was jumped or captured, and another explanation might follow the
  same path round the other side of a ring, or take another kind of piece, or none. If the limits hide
  some of the gap's explanations, this goes by the piece's rules and the kinds that the gap loses. So a
  capture is a guess if the gap loses two kinds that it could take, such as a man and a king. So is a
  step that could have been a capture, if the gap loses a piece that it could take. Higher limits or a
  `turns` note may settle those.
- The same move is also shown at a turn that you didn't remember, and is certain there, but not every
  explanation plays it once more. If you remember that turn too, give it a `played` line.

**A count far above the shortest can use up the effort,** since spare turns can be spent in so many
ways. The gap is then cut, or the moves that you didn't remember may all be guesses. Add more `played`
lines, or raise `--effort`. If you give `turns N` and all N moves, the search tries no others, so the
default is enough, unless many of their jumps could each have passed either of two pieces, as round a
ring of four.

## How sure is it?

**Proved,** for any board, rules, snapshots and limits. Each stretch of snapshots between cuts is
explained as a whole, and its shortest explanations are those that fit your notes in the fewest turns
overall. The turn order isn't carried across a cut, so if higher limits explain the cut, even certain
moves beside it may change.
- In each stretch, every move is legal, the sides take turns, and the moves pass exactly through each
  snapshot.
- A gap that isn't cut takes a number of turns that its `turns` note allows, and has each `played`
  move in order. Just those moves are marked as remembered, each at the earliest turn that fits it.
- No move is marked certain unless every shortest explanation plays it in that gap, even one beyond
  the search's limits. If its order isn't guessed, they all play it at that turn. If it's marked
  certain twice in a gap, they all play it at least twice. That goes for remembered moves too.
- If no gap of a stretch says that the search's limits leave other ways open, you're shown a shortest
  explanation.
- Playing a move puts the piece on its last space, empties the spaces that it left or captured on,
  and changes nothing else.

src/stories.stet states the first four. src/rules.stet says what a legal move is, and src/notes.stet
what it is to fit the notes.

**Where the proofs stop.** They say nothing of a run that crashes, and these are only tested:
- Reading your record, which includes finding each space's neighbors and jumps, and drawing or listing
  the result.
- That a gap is cut, a move is called a guess, or other ways are left open only when need be.
- A gap's count, as in "one of 3 shortest explanations", and which gaps of a stretch say that other ways
  are open.

**Checked on every run** as well, by a referee that's apart from the search: every move is legal, the
sides take turns, and each explanation ends exactly on its snapshot. If that failed, the program would
stop with no replay.

**Tested**
- On random small games, against a brute-force model that has its own lines and directions. The
  boards have diagonals, missing spaces and links, rings and bent lines. This covers each space's
  neighbors and jumps, the legal moves, the referee, the count of explanations, that moves aren't
  called guesses needlessly, and that a gap is cut only when it has to be, with the true reason.
  The games are tried without notes, and with notes of which some are wrong.
- That a remembered move is a guess only in the two cases above, on those random games.
- That the default effort is enough for 1,000 remembered turns among 62 pieces, with long chains.
- That stopping a gap's search early changes no move, verdict or cut, on random records, and that long
  games of 32 pieces are quick.
- The captions, on every record of three snapshots of a tiny game, and on random ones of up to eight.
  Unless they explain a cut, higher limits change no gap's number of turns or explanations, if its
  caption doesn't say that other ways are open.
- The SVG, read back at each moment that an animation begins or ends: where pieces rest, travel and
  are lifted, where each trail runs and whether it's dashed, and when each trail, cut, snapshot and
  move's caption is on screen. Each jump passes its piece, and no dashed trail lies on a solid one.
  The list, the captions, the trails and the opening count agree on which moves are guesses.
  The tests read it themselves, and don't run a browser.
- That each right-to-left name is isolated in the SVG, so that it can't turn a caption round, and that
  every label stays in its room, by the widths of Helvetica's letters.
- Reading records, against a second reader, with slips of one character, word or line. Each such text
  is refused at a line that's wrong, or read as just what it says.
- Indenting, on random boards with spaces added in and around a drawing. Each space is where it
  should be, and indenting the drawing further changes neither the list nor the SVG.
- Saving, with the record given by name, by a link, by redirection or through a pipe or a filter.
  `-o` never replaces it. Of random files, with several line ends and encodings, it replaces just those
  that have no `snapshot` heading.
