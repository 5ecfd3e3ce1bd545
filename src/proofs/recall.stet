// Why every explanation has each remembered move that's told by its path.
part of recall

spec fn has_same_path(one: Move, other: Move) -> Bool {
  one.symbol == other.symbol
    and one.from == other.from
    and one.hops.size == other.hops.size
    and every at, hop in one.hops { hop.to == other.hops[at].to }
}

spec fn takes_only(move: Move, kinds: [Symbol]) -> Bool {
  every hop in move.hops {
    if hop.capture is some(capture) { kinds.has(capture.symbol) }
  }
}

// Whether the rule would allow the hop if the pieces stood just right.
spec fn is_conceivable(game: Game, rule: Rule, prey: [Symbol], from: Space, hop: Hop) -> Bool {
  rules.is_linked(game.board, rule, from, hop) and match hop.capture {
    some(capture) =>
      rule.manner.captures and capture.space == (hop.over else hop.to) and prey.has(capture.symbol)
    none => not rule.manner.captures
  }
}

spec fn might_follow(game: Game, rule: Rule, prey: [Symbol], move: Move) -> Bool {
  (move.hops.size <= 1 or rule.chains) and every at, hop in move.hops {
    is_conceivable(game, rule, prey, rules.end_of(move.from, move.hops[..at]), hop)
  }
}

spec fn prey_of(game: Game, piece: Piece, rule: Rule, lost: [Symbol]) -> List<Symbol> {
  lost.filter(kind => rules.may_target(game, piece, rule, kind))
}

spec fn might_be_played(game: Game, lost: [Symbol], move: Move) -> Bool {
  any piece in game.pieces {
    piece.symbol == move.symbol and any rule in piece.rules {
      might_follow(game, rule, prey_of(game, piece, rule, lost), move)
    }
  }
}

spec fn has_no_lookalike(game: Game, lost: [Symbol], move: Move) -> Bool {
  every other: Move {
    if has_same_path(other, move) and might_be_played(game, lost, other) { other == move }
  }
}

spec fn covers_losses(lost: [Symbol], before: [Symbol], after: [Symbol]) -> Bool {
  every kind: Symbol {
    if after.count_of(kind) < before.count_of(kind) { lost.has(kind) }
  }
}

spec fn takes(move: Move, kind: Symbol) -> Bool {
  any hop in move.hops { hop.capture is some(capture) and capture.symbol == kind }
}

// Whether a piece of the move's kind starts it, and each that it captures is another that's there.
spec fn fits_position(position: [Symbol], move: Move) -> Bool {
  position.get(move.from) == move.symbol and every hop in move.hops {
    if hop.capture is some(capture) {
      capture.space != move.from
        and capture.symbol != '.'
        and position.get(capture.space) == capture.symbol
    }
  }
}

proof fn legal_move_fits(
  game: Game,
  position: [Symbol],
  side: SideIndex,
  move: Move,
  lost: [Symbol],
) {
  require rules.is_legal(game, position, side, move)
  claim fits_position(position, move)
  claim if takes_only(move, lost) { might_be_played(game, lost, move) }
}

// Among the first `size` spaces, a kind gains a piece only where the move ends.
proof fn count_after(position: [Symbol], move: Move, kind: Symbol, size: Int) {
  require fits_position(position, move), kind != '.', 0 <= size <= position.size
  decreases size

  spec is_taken = any hop in move.hops {
    hop.capture is some(capture) and capture.symbol == kind and capture.space < size
  }

  claim rules.after(position, move)[..size].count_of(kind)
      + Int(is_taken)
      + Int(move.symbol == kind and move.from < size)
    <= position[..size].count_of(kind)
      + Int(move.symbol == kind and rules.end_of(move.from, move.hops) < size)

  if size > 0 { count_after(position, move, kind, size - 1) }
}

// No move adds a piece, so there are fewer at the end of any kind that's captured.
proof fn captures_are_lost(
  game: Game,
  position: [Symbol],
  side: SideIndex,
  moves: [Move],
  target: [Symbol],
  kind: Symbol,
) {
  require rules.explains(game, position, side, moves, target), kind != '.'
  decreases moves.size
  claim target.count_of(kind) + Int(any move in moves { takes(move, kind) })
    <= position.count_of(kind)

  if moves.size == 0 { return }
  count_after(position, moves[0], kind, position.size)
  captures_are_lost(
    game,
    rules.after(position, moves[0]),
    rules.next_side(game, side),
    moves[1..],
    target,
    kind,
  )
}

proof fn all_might_be_played(
  game: Game,
  position: [Symbol],
  side: SideIndex,
  moves: [Move],
  target: [Symbol],
  lost: [Symbol],
) {
  require rules.explains(game, position, side, moves, target)
  require every kind: Symbol {
    if kind != '.' and any move in moves { takes(move, kind) } { lost.has(kind) }
  }

  decreases moves.size
  claim every move in moves { might_be_played(game, lost, move) }

  if moves.size == 0 { return }
  legal_move_fits(game, position, side, moves[0], lost)
  all_might_be_played(
    game,
    rules.after(position, moves[0]),
    rules.next_side(game, side),
    moves[1..],
    target,
    lost,
  )
}

// Each line that describes the move needs a turn of its own.
proof fn lines_are_played(lines: [Played], rival: [Move], move: Move) {
  require notes.are_among(lines, rival)
  require every other in rival {
    if has_same_path(other, move) { other == move }
  }

  decreases rival.size
  claim lines.count(line => line.describes(move)) <= certainty.plays(rival, move)

  if lines.size == 0 { return }
  if notes.are_among(lines, rival[1..]) {
    lines_are_played(lines, rival[1..], move)
  } else {
    lines_are_played(lines[1..], rival[1..], move)
  }
}

// Each turn that's remembered has a line of its own.
proof fn marks_have_lines(
  remembered: Notes,
  shown: [Move],
  marks: [Bool],
  verdicts: [Certainty],
  move: Move,
  size: Int,
) {
  require remembered.are_marked(shown, marks), verdicts.size == shown.size, 0 <= size <= shown.size
  require every turn, verdict in verdicts { verdict == :guess or marks[turn] }
  decreases size
  claim marks[..size].count_of(true) <= remembered.played.size
    and range_list(0, size).count(turn => certainty.is_called_certain(shown, verdicts, move, turn))
      <= remembered.played[..marks[..size].count_of(true)].count(line => line.describes(move))

  if size > 0 {
    marks_have_lines(remembered, shown, marks, verdicts, move, size - 1)
  }
}

proof fn rival_bears_out(
  game: Game,
  before: Snapshot,
  after: Snapshot,
  lost: [Symbol],
  shown: [Move],
  marks: [Bool],
  verdicts: [Certainty],
  first: SideIndex,
  rival: [Move],
) {
  require rules.explains(game, before.position, first, rival, after.position),
    after.notes.fit(rival)
  require covers_losses(lost, before.position, after.position)
  require after.notes.are_marked(shown, marks), verdicts.size == shown.size
  require every turn, verdict in verdicts {
    verdict == :guess
      or (verdict == :certain_in_some_order
        and marks[turn]
        and has_no_lookalike(game, lost, shown[turn]))
  }

  claim certainty.bears_out(rival, shown, verdicts)

  prove every kind: Symbol {
    if kind != '.' and any move in rival { takes(move, kind) } { lost.has(kind) }
  } by {
    captures_are_lost(game, before.position, first, rival, after.position, kind)
  }

  all_might_be_played(game, before.position, first, rival, after.position, lost)
  prove every move in shown {
    certainty.times_called_certain(shown, verdicts, move) <= certainty.plays(rival, move)
  } by {
    if has_no_lookalike(game, lost, move) {
      marks_have_lines(after.notes, shown, marks, verdicts, move, shown.size)
      lines_are_played(after.notes.played, rival, move)
    }
  }
}
