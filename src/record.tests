const base = """
  board
    o-o-o
    |
    o
  side Amber orange
  piece A ant of Amber
  snapshot
    A at a1
  """

fn second(snapshot: Str) -> Snapshot { parse("{base}\n{snapshot}").snapshots[1] }

test "a snapshot may be drawn, with or without the board's lines, or listed" {
  expected = Snapshot { label: "Snapshot 2", position: ".AA.".bytes }
  expect second("snapshot\n o-A-A\n |\n o") == expected
  expect second("snapshot\n . A A\n .") == expected
  expect second("snapshot\n A at c2\n A at b2") == expected
}

test "a snapshot may have a label, and say whose turn it is" {
  expect second("snapshot After lunch\n next Amber\n A at")
    == Snapshot { label: "After lunch", position: "....".bytes, next: 0 }
}

test "the title is optional" {
  expect parse("{base}\nsnapshot\n A at a2").title == "Playtest replay"
  expect parse("{base}\nsnapshot\n A at a2\ntitle Ant Farm").title == "Ant Farm"
}

test "each mistake is reported with its line" {
  for (snapshot, expected) in [
    ("", "a replay needs two snapshots"),
    ("snapshot", "line 9: the board has 2 rows, but this snapshot has 0"),
    ("snapshot\n A.\n .", "line 10: this row of the board has 3 spaces, and not 2"),
    ("snapshot\n A..\n B", "line 11: no piece is written as B"),
    ("snapshot\n AA at a1", "line 10: no piece is written as AA"),
    ("snapshot\n A at a1 a1", "line 10: there's already a piece at a1"),
    ("snapshot\n A at b1", "line 10: there's no space named b1"),
    (
      "snapshot\n A at a1\n ...",
      "line 11: either draw a snapshot or list its pieces, but not both",
    ),
    ("snapshot\n next Blue", "line 10: there's no side named Blue"),
    ("snapshot\n next Amber\n next Amber", "line 11: expected just one: next SIDE"),
    ("title Ants\n step", "line 10: nothing may be indented below title"),
  ] {
    expect parse("{base}\n{snapshot}") fails Mistake { .. }
    _ = parse("{base}\n{snapshot}") catch e { expect "{e}" == expected }
  }

  expect second("snapshot\nA..") fails Mistake { line: some(10), .. }
}

test "damaged text is read or refused, and never panics" (place: u16, new_byte: u8?) {
  more = "piece B bee of Amber\n jump chain up\nspace den 9 9\nline den c2\n"
  var bytes = copy "{base}\n{more}snapshot\n next Amber\n B\n A-o-o\n .".bytes
  at = Int(place) % bytes.size
  if new_byte is some(byte) { bytes[at] = byte } else { bytes.truncate(at) }
  record = parse(bytes.utf8_lossy()) catch _ { return }
  expect record.snapshots.all(snapshot => snapshot.position.size == record.game.board.spaces.size)
}
