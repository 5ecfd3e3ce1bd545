import ./proofreader

const base = """
  board
    o-o-o
    |
    o
  side Amber orange
  piece A ant of Amber
  snapshot
    A at a1
  """

fn second(snapshot: Str) -> Snapshot { parse("{base}\n{snapshot}").snapshots[1] }

test "a snapshot may be drawn, with or without the board's lines, or listed" {
  expected = Snapshot { label: "Snapshot 2", position: ".AA.".bytes }
  expect second("snapshot\n o-A-A\n |\n o") == expected
  expect second("snapshot\n . A A\n .") == expected
  expect second("snapshot\n A at c2\n A at b2") == expected
}

test "a snapshot may have a label, and say whose turn it is" {
  expect second("snapshot After lunch\n next Amber\n A at")
    == Snapshot { label: "After lunch", position: "....".bytes, next: 0 }
}

test "a snapshot may say how many turns its gap took" {
  (note, fewest, most) = each(("6", 6, 6), ("3 to 3", 3, 3), ("0 to 1000", 0, 1000))
  lines = each(" turns {note}\n A at a1", " A . .\n turns {note}\n .")
  expect second("snapshot\n{lines}").notes.turns is some(range)
    and range.fewest == fewest
    and range.most == most
}

test "a snapshot may say which moves were played in its gap, in order" {
  there = Played { symbol: 'A', from: 3, stops: [0, 2] }
  expect second(
    "snapshot\n played A a1 a2 c2\n A . .\n played A c2 b2\n .\n played A a1 a2 c2"
  ).notes.played == [there, Played { symbol: 'A', from: 2, stops: [1] }, there]
}

test "the title is optional" {
  expect parse("{base}\nsnapshot\n A at a2").title == "Playtest replay"
  expect parse("{base}\nsnapshot\n A at a2\ntitle Ant Farm").title == "Ant Farm"
}

test "each mistake is reported with its line" {
  for (snapshot, expected) in [
    ("", "a replay needs two snapshots"),
    ("snapshot", "line 9: the board has 2 rows, but this snapshot has 0"),
    ("snapshot\n A.\n .", "line 10: this row of the board has 3 spaces, and not 2"),
    ("snapshot\n A..\n B", "line 11: no piece is written as B"),
    ("snapshot\n AA at a1", "line 10: no piece is written as AA"),
    ("snapshot\n A at a1 a1", "line 10: there's already a piece at a1"),
    ("snapshot\n A at b1", "line 10: there's no space named b1"),
    (
      "snapshot\n A at a1\n ...",
      "line 11: either draw a snapshot or list its pieces, but not both",
    ),
    ("snapshot\n next Blue", "line 10: there's no side named Blue"),
    ("snapshot\n next Amber\n next Amber", "line 11: expected just one: next SIDE"),
    ("snapshot\n turns 1\n turns 1", "line 11: this snapshot already has a turns note"),
    ("snapshot\n turns", "line 10: expected: turns N, or turns N to M"),
    ("snapshot\n turns 1 or 2", "line 10: expected: turns N, or turns N to M"),
    ("snapshot\n turns -1", "line 10: -1 isn't a number from 0 to 1000"),
    ("snapshot\n turns 1 to 1001", "line 10: 1001 isn't a number from 0 to 1000"),
    ("snapshot\n turns 3 to 2", "line 10: put the lower number first: turns 2 to 3"),
    ("snapshot\n played", "line 10: expected: played LETTER SPACE SPACE ..."),
    ("snapshot\n played A a1", "line 10: expected: played LETTER SPACE SPACE ..."),
    ("snapshot\n played B a1 a2", "line 10: no piece is written as B"),
    ("snapshot\n played A a1 a2 z9", "line 10: there's no space named z9"),
    ("title Ants\n step", "line 10: nothing may be indented below title"),
  ] {
    expect parse("{base}\n{snapshot}") fails Mistake { .. }
    _ = parse("{base}\n{snapshot}") catch e { expect "{e}" == expected }
  }

  expect second("snapshot\nA..") fails Mistake { line: some(10), .. }
}

test "an unusual line break can't hide a line in a comment, a title or a label" {
  above = each("# House rule:", "title Ants", "snapshot Lunch")
  odd_break = each("\r", "\u{b}", "\u{c}", "\u{85}", "\u{2028}", "\u{2029}")
  expect parse("{base}\nsnapshot\n A at a2\n{above}{odd_break}captures required") fails Mistake {
    line: some(11),
    message: "this line has an unusual line break in it, so delete that and press Enter",
  }
}

test "an unusual line break isn't skipped as a blank line, which would drop a link from a drawing" {
  expect parse(base.replace("|", "\u{b}")) fails Mistake { line: some(3), .. }
}

test "a note of the turn, a piece or the gap isn't lost in a snapshot's label" {
  note = each("next Amber", "A at b2 c2", "turns 2", "turns 0 to 9", "played A a1 a2")
  expect second("snapshot Lunch {note}\n A at a2") fails Mistake { line: some(9), .. }
}

test "a label may use the words of a note, or repeat one of its snapshot's notes" {
  label =
    each("next Amber", "A at a2", "The next day", "The next Amber move", "A at last", "Met at b2")
  expect second("snapshot {label}\n next Amber\n A at a2").label == label
}

test "a label may end like a note of the gap only if it's ill formed, or a line says the same" {
  lines = " turns 3\n played A b2 c2\n played A a1 a2 b2\n A at a2"
  for label in [
    "turns 3", "turns 3 to 3", "turns 2000", "turns 5 to 4", "The tide turns", "played A a1 a2 b2",
    "played A a1", "played A a1 badly", "played B a1 a2",
  ] {
    expect second("snapshot {label}\n{lines}").label == label
  }

  for label in ["turns 4", "turns 3 to 4", "played A a1 a2", "played A c2 b2"] {
    expect second("snapshot {label}\n{lines}") fails Mistake { line: some(9), .. }
  }
}

// Lists all that a record holds, in the proofreader's words.
fn facts(record: Record) -> List<Text> {
  (game, board) = (record.game, record.game.board)
  var all: List<Text> = ["title {record.title}"]
  if game.must_capture { all.push("captures required") }
  for space, place in board.spaces {
    all.push("space {place.name} {place.x} {place.y}")
    for to in board.exits[space].neighbors { all.push("hop {place.name} {board.name(to)}") }
    for jump in board.exits[space].jumps {
      all.push("hop {place.name} {board.name(jump.over)} {board.name(jump.to)}")
    }
  }

  for index, side in game.sides { all.push("side {index} {side.name} {side.color}") }
  for piece in game.pieces {
    all.push("piece {Char(piece.symbol)} {piece.name} {game.sides[piece.side].name}")
    for rule in piece.rules {
      manner = "rule {Char(piece.symbol)} {rule.manner.words}:"
      for direction in rule.directions { all.push("{manner} {direction.word}") }
      all.push("{manner} {rule.whom}")
      if rule.chains { all.push("{manner} chain") }
    }
  }

  for index, snapshot in record.snapshots {
    expect snapshot.position.size == board.spaces.size
    all.push("snapshot {index} {snapshot.label}")
    if snapshot.next is some(side) { all.push("next {index} {game.sides[side].name}") }
    if snapshot.notes.turns is some(range) { all.push("turns {index} {range.fewest} {range.most}") }
    for at, played in snapshot.notes.played {
      path = ([played.from] + played.stops).map(space => "{board.name(space)}").join(" ")
      all.push("{index} {at + 1} played {Char(played.symbol)} {path}")
    }

    for space, symbol in snapshot.position {
      if symbol != empty { all.push("at {index} {board.name(space)} {Char(symbol)}") }
    }
  }

  Set.of(all).keys().sorted()
}

// A text with a mistake is refused at a line that's wrong, and any other is read as it's written.
fn check_reading(text: Str) {
  expected = proofreader.read(text)
  record = parse(text) catch mistake {
    if not expected.faults.has(mistake.line) { panic("wrongly refused, {mistake}:\n{text}") }
    return
  }

  if not expected.faults.is_empty() { panic("a mistake was missed:\n{text}") }
  expect facts(record) == expected.facts.keys().sorted()
}

test "damaged text is read as it's written, or refused at a line that's wrong" (
  place: u16,
  new_byte: u8?,
) {
  more = "piece B bee of Amber\n jump chain up\nspace den 9 9\nline den c2\n"
  var bytes = copy "{base}\n{more}snapshot\n next Amber\n B\n A-o-o\n .".bytes
  at = Int(place) % bytes.size
  if new_byte is some(byte) { bytes[at] = byte } else { bytes.truncate(at) }
  check_reading(bytes.utf8_lossy())
}

const every_feature = """
  title Ant Farm
  board
    o-o--o
    |*|
    o-o
  # The den is on a ring.
  space den 7 0
  line den c2 b1 den
  side Amber orange
  side Blue blue
  piece A ant of Amber
    step up diagonal
    capture by jump chain
  piece B bee of Blue
    jump friends up-left
    capture by step anyone straight
  captures required
  snapshot Start
    next Blue
    A-o--B
    |*|
    . B .
  snapshot
    A at a1 den
    turns 2 to 101
    played A a2 a1
    B at b2
    played B c2 b1 b2
  """

test "a record with one character dropped, doubled, swapped, added or mistyped isn't misread" {
  text = every_feature
  expect proofreader.read(text).faults.is_empty()
  for at in 0..text.size - 1 {
    (head, this, tail) = (text[..at], text[at..at + 1], text[at + 1..])
    for slip in ["", "{this}{this}"] { check_reading("{head}{slip}{tail}") }
    check_reading("{head}{tail[..1]}{this}{tail[1..]}")
    for key in " \t\r\n#o-|/*Aa1".chars {
      check_reading("{head}{key}{tail}")
      check_reading("{head}{key}{this}{tail}")
    }
  }
}

test "a record with one word dropped, added or replaced isn't misread" {
  words = Set.of(every_feature.words().map(word => "{word}") + [""])
  lines = every_feature.lines()
  for index, line in lines {
    (head, tail) = (lines[..index].join("\n"), lines[index + 1..].join("\n"))
    for at, word in line.split(' ').list() {
      if word == "" { continue }
      for slip in words.keys() + words.map(other => "{word} {other}") {
        var changed = line.split(' ').map(each => "{each}")
        changed[at] = slip
        check_reading("{head}\n{changed.join(" ")}\n{tail}")
      }
    }
  }
}

test "a record with one line dropped, or moved or copied to anywhere, isn't misread" {
  lines = every_feature.lines()
  for index, line in lines {
    without = lines[..index] + lines[index + 1..]
    check_reading(without.join("\n"))
    for others in [without, lines] {
      for at in 0..=others.size {
        check_reading((others[..at] + [line] + others[at..]).join("\n"))
      }
    }
  }
}

test "a snapshot whose lines run together is refused, or means what it did apart" {
  game = every_feature.cut_text("snapshot").0
  var lines: List<Text> = each(
    ["next Blue", "A at a1 den", "B at b2"],
    ["next Blue", "A . B", ". B ."],
    ["turns 2 to 3", "A at a1", "next Blue"],
    ["played A a2 a1", "A at a1", "turns 2"],
  )
  lines.swap(0, each(0..3))
  var apart = "{game}snapshot\n A at a1\nsnapshot{each("", " The next Blue attack")}"
  var together = copy apart
  for line in lines {
    apart.add("\n {line}")
    together.add("{each("", "\n")} {line}")
  }

  meant = parse(apart).snapshots[1]
  record = parse(together) catch _ { return }
  expect Snapshot { ..record.snapshots[1], label: meant.label } == meant
}
