// Why giving each `played` line the earliest turn that it fits misses no explanation.
part of notes

// Whether the moves have the lines that are left, after `placed` have had their turn.
pub spec fn Notes.rest_fit(self, placed: Int, moves: [Move]) -> Bool {
  0 <= placed <= @played.size and are_among(@played[placed..], moves)
}

proof fn one_line_fewer(lines: [Played], moves: [Move]) {
  require lines.size > 0, are_among(lines, moves)
  decreases moves.size
  claim are_among(lines[1..], moves)

  if are_among(lines, moves[1..]) { one_line_fewer(lines, moves[1..]) }
}

pub proof fn earliest_will_do(notes: Notes, placed: Int, moves: [Move]) {
  require moves.size > 0, placed >= 0
  claim notes.rest_fit(placed, moves)
    == notes.rest_fit(placed + Int(notes.is_due(placed, moves[0])), moves[1..])

  if placed < notes.played.size and notes.rest_fit(placed, moves[1..]) {
    one_line_fewer(notes.played[placed..], moves[1..])
  }
}
