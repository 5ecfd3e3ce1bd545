// Reads the whole record of a playtest: the game, and the snapshots of its board.
import ./drawing
import ./game { Game, Position, SideIndex, Symbol, empty }
import ./notes { Notes, Played, TurnCount, TurnRange }
import ./outline { Line, Mistake, Section }
import ./rulebook

// `next` is the side whose turn it was, if that was written down. The notes are about the gap that
// ends here.
pub data Snapshot {
  label: Text,
  position: Position,
  next: SideIndex? = none,
  notes: Notes = Notes {},
}

pub data Record { title: Text, game: Game, snapshots: List<Snapshot> }

pub fn Snapshot.may_be_turn_of(self, side: SideIndex) -> Bool { @next is none or @next == side }

table Heading | has_body: Bool {
  title       | false
  board       | true
  space       | false
  line        | false
  side        | false
  piece       | true
  captures    | false
  snapshot    | true
}

pub fn parse(text: Str) -> Record {
  sections = outline.sections(text)
  for section in sections { check_heading(section) }
  game = rulebook.read_game(sections)
  var snapshots = List<Snapshot>()
  for index, section in outline.only(sections, "snapshot") {
    snapshot = read_snapshot(game, section, index + 1)
    check_label(game, snapshot, section.heading)
    snapshots.push(snapshot)
  }

  if snapshots.size < 2 {
    fail Mistake { line: none, message: "a replay needs two snapshots" }
  }

  title = outline.at_most_one(sections, "title")?.rest() else "Playtest replay"
  Record { title, game, snapshots }
}

fn check_heading(section: Section) {
  heading = Heading.from_name(section.keyword()) else {
    known = Heading.all.map(each => each.name).join(", ")
    fail section.heading.mistake("indent this line, or begin it with one of: {known}")
  }

  if section.body.first() is some(line) and not heading.has_body {
    fail line.mistake("nothing may be indented below {heading.name}")
  }
}

fn read_snapshot(game: Game, section: Section, number: Int) -> Snapshot {
  var next: SideIndex? = none, notes = Notes {}, lists = List<Line>(), rows = List<Line>()
  for line in section.body {
    match line.words() {
      ["next", side] if next is none => next = rulebook.find_side(game.sides, side, line)
      ["next", ..] => fail line.mistake("expected just one: next SIDE")
      ["turns" | "played", ..] if number == 1 =>
        fail line.mistake("no gap ends at the first snapshot, so put this note under a later one")
      ["turns", ..] if notes.turns is none => notes.turns = read_turns(line.words(), line)
      ["turns", ..] => fail line.mistake("this snapshot already has a turns note")
      ["played", ..] => notes.played.push(read_played(game, line.words(), line))
      [_, "at", ..] => lists.push(line)
      else => if not marks(line).is_empty() { rows.push(line) }
    }
  }

  if not lists.is_empty() and rows.first() is some(row) {
    fail row.mistake("either draw a snapshot or list its pieces, but not both")
  }

  Snapshot {
    label: if section.rest() == "" { "Snapshot {number}" } else { section.rest() },
    position: if lists.is_empty() {
      read_rows(game, section.heading, rows)
    } else {
      read_lists(game, lists)
    },
    next,
    notes,
  }
}

fn read_turns(words: [Text], line: Line) -> TurnRange {
  if words is not [_, _] | [_, _, "to", _] {
    fail line.mistake("expected: turns N, or turns N to M")
  }

  (fewest, most) = (read_count(words[1], line), read_count(words[words.size - 1], line))
  if fewest > most {
    fail line.mistake("put the lower number first: turns {most} to {fewest}")
  }

  TurnRange { fewest, most }
}

fn read_count(word: Str, line: Line) -> TurnCount {
  if word.parse_digits(10) is some(number) and TurnCount.of(number) is some(count) { return count }
  fail line.mistake("{word} isn't a number from 0 to 1000")
}

fn read_played(game: Game, words: [Text], line: Line) -> Played {
  expected = "expected: played LETTER SPACE SPACE ..."
  symbol = read_symbol(game, words.get(1) else fail line.mistake(expected), line)
  spaces = words[2..].map(name => rulebook.find_space(game.board, name, line))
  if spaces.size < 2 { fail line.mistake(expected) }
  Played { symbol, from: spaces[0], stops: spaces[1..] }
}

// A note that ends up in the label would otherwise be ignored.
fn check_label(game: Game, snapshot: Snapshot, heading: Line) {
  words = heading.words()
  for at in 1..words.size {
    if is_missing_note(game, snapshot, words[at..], heading) {
      fail heading.mistake("put {words[at..].join(" ")} on a line below, or reword the label")
    }
  }
}

// Whether the words would do as a line of the snapshot, and none of its lines says the same.
fn is_missing_note(game: Game, snapshot: Snapshot, words: [Text], heading: Line) -> Bool {
  match words {
    ["next", name] =>
      game.sides.find_where(side => side.name == name) is some(side) and snapshot.next != side
    ["turns", ..] => (snapshot.notes.turns != read_turns(words, heading)) catch _ { false }
    ["played", ..] => (not snapshot.notes.played.has(read_played(game, words, heading))) catch _ {
      false
    }
    [letter, "at", ..] if game.pieces.any(piece => letter.bytes == [piece.symbol]) => {
      spaces = words[2..].filter_map(name => game.board.find(name))
      spaces.size == words.size - 2 and spaces.any(space => snapshot.position[space] != letter[0])
    }
    else => false
  }
}

// Returns what a row shows on its spaces. A snapshot may be a copy of the board, lines and all.
fn marks(line: Line) -> List<u8> {
  line.text.bytes.filter(mark => not mark.is_space() and not drawing.is_line_mark(mark))
}

fn read_rows(game: Game, heading: Line, lines: [Line]) -> Position {
  rows = game.board.rows()
  if lines.size != rows.size {
    fail heading.mistake(
      "the board has {rows.size.with_noun("row", "rows")}, but this snapshot has {lines.size}"
    )
  }

  var position = List.filled(game.board.spaces.size, empty)
  for index, line in lines {
    symbols = marks(line).map(mark => {
      if drawing.is_space_mark(mark) { empty } else { read_symbol(game, [mark], line) }
    })

    row = rows[index]
    if symbols.size != row.size {
      fail line.mistake(
        "this row of the board has {row.size.with_noun("space", "spaces")}, and not {symbols.size}"
      )
    }

    for at, space in row { position[space] = symbols[at] }
  }

  position
}

fn read_lists(game: Game, lines: [Line]) -> Position {
  var position = List.filled(game.board.spaces.size, empty)
  for line in lines {
    words = line.words()
    symbol = read_symbol(game, words[0], line)
    for name in words[2..] {
      space = rulebook.find_space(game.board, name, line)
      if position[space] != empty { fail line.mistake("there's already a piece at {name}") }
      position[space] = symbol
    }
  }

  position
}

fn read_symbol(game: Game, word: [u8], line: Line) -> Symbol {
  if word is [symbol] and game.pieces.any(piece => piece.symbol == symbol) { return symbol }
  fail line.mistake("no piece is written as {word.utf8_lossy()}")
}
