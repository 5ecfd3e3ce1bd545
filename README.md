# replay

You wrote down the board only every few turns of a playtest. `replay` works out the moves in
between, and draws them as an animated SVG that plays in a browser.

- A **solid** trail is a certain move: every shortest explanation has it. If it could have come at
  another turn, its caption adds "order guessed".
- A **dashed** trail is a guess: it's legal, and it fits, but it may have gone another way.
- A **gold frame** means that the board is just as you wrote it down.
- A **cut** is a gap for which no explanation was found. Its label says why.

## Running it

    stet build
    tmp/main examples/fox-and-geese.txt -o fox.svg
    tmp/main examples/lily-pond.txt --list

| Option | Meaning |
|-|-|
| `-o FILE` | Save to a file, and don't print. |
| `--list` | List the moves as text, in place of the SVG. |
| `--turns N` | The most turns between two snapshots, counting every side's. It's 10 by default, and at most 1,000. |
| `--effort N` | About how many steps and jumps to try in each gap. A hard gap that uses up the default of 5000000 takes a few seconds, and up to a few hundred MB. |

Name the record `-` to read standard input. The exit code is 0 for a replay, even one with cuts, 1
for a mistake in the record, 2 for a wrong option or a file that can't be read, and 3 if the output
can't be written.

## Writing a record

    title Chase

    board
      o-o-o-o
      |\|/| |
      o-o-o-o

    side Fox orange
    side Geese white

    piece F fox of Fox
      step
      capture by jump chain
    piece G goose of Geese
      step left right

    snapshot Start
      next Fox
      F G . .
      . . . G

    snapshot After lunch
      F at c1
      G at d1

Headings begin at the margin, and what belongs to one is indented below it. A line that begins with
`#` is a comment.

**The board.** Draw `o` for a space, join spaces with `-`, `|`, `/` and `\`, and use `*` where two
diagonals cross. The spaces are named as in chess, with a1 at the bottom left. For another shape, or
to add to a drawing, write `space NAME X Y`, with whole numbers and Y growing upward, and join
spaces with `line NAME NAME ...`. A line that ends where it began is a ring. Pieces step to the next
space on a line, and jump over it to the one after that on the same line.

**Sides** take turns in the order that they're listed. Each has a one-word name and a color: red,
orange, yellow, green, blue, purple, black or white.

**Pieces** have a capital letter or a digit, a one-word name, and at most one of each of these rules.
A turn moves one piece by one rule.

| Rule | The piece |
|-|-|
| `step` | moves to an empty neighbor. |
| `jump` | jumps over any piece to an empty space. |
| `capture by step` | moves onto an enemy, and removes it. |
| `capture by jump` | jumps over an enemy to an empty space, and removes it at once. |

More words can follow a rule:
- Directions limit it, as seen on the page: `up`, `down`, `left`, `right`, `up-left`, `up-right`,
  `down-left`, `down-right`, `straight` for the first four, or `diagonal` for the last four.
- `friends`, `enemies` or `anyone` changes whose pieces it jumps or captures.
- `chain` allows several jumps in one turn. A chain that doesn't capture can't return to a space.

With the heading `captures required`, a side has to capture if it can, and a chain of captures has
to go on while it can.

**Snapshots** have an optional label. Either draw each row of spaces, with `.` or `o` for an empty
one, or list the pieces with `at`. If you know whose turn it was, add `next SIDE`, which can speed up
the search and make more moves certain.

## How sure is it?

**Proved**
- No move is marked certain unless it's in every explanation that the search hands over to be
  judged. That the search finds all the shortest ones, and hands them over, is only tested.
- Playing a move puts the piece on its last space, empties the spaces that it left or captured on,
  and changes nothing else.

**Checked on every run,** by a referee that's apart from the search: every move is legal, the sides
take turns, and each explanation ends exactly on its snapshot. If that failed, the program would
stop with no replay.

**Tested**
- On random small games, against a brute-force model: the legal moves, the referee, that
  explanations are shortest and are counted correctly, which moves are certain and at which turns,
  and that a gap is cut only when it has to be.
- That the animation stands exactly as in each snapshot, lifts each captured piece, dashes each guess
  and labels each cut.
- Reading records, and the messages for their mistakes.
