// What's remembered of a gap.
part proofs/notes

import ./board { Space }
import ./game { Move, Symbol }

pub type TurnCount = Int where 0 <= it <= 1000

// Both ends are included.
pub data TurnRange { fewest: TurnCount, most: TurnCount }

// A whole turn, in which a piece left `from` and landed on each of the `stops`.
pub data Played { symbol: Symbol, from: Space, stops: List<Space> } where stops.size > 0

pub data Notes { turns: TurnRange? = none, played: List<Played> = [] }

pub fn Played.fits(self, move: Move) -> Bool {
  claim result == @describes(move)

  move.from == @from and move.symbol == @symbol and move.hops.map(hop => hop.to) == @stops
}

// Returns how many of the `played` lines have a turn after this move, if `placed` had one before
// it. Each takes the earliest turn that it can, so there's just one way for any moves to fit them.
pub fn Notes.placed_after(self, placed: Size, move: Move) -> Size {
  claim result == placed + Int(@is_due(placed, move))

  if @played.get(placed) is some(line) and line.fits(move) { placed + 1 } else { placed }
}

// Says for each move whether a `played` line belongs to it.
pub fn Notes.remembered(self, moves: [Move]) -> List<Bool> {
  claim if are_among(@played, moves) { @are_marked(moves, result) }

  var marks = List<Bool>(), placed: Size = 0
  for at, move in moves {
    invariant marks.size == at and placed == marks.count_of(true) and placed <= @played.size
    invariant every turn in 0..at {
      marks[turn] == @is_due(marks[..turn].count_of(true), moves[turn])
    }

    invariant if are_among(@played, moves) { @rest_fit(placed, moves[at..]) }

    proof earliest_will_do(self, placed, moves[at..])
    after = @placed_after(placed, move)
    marks.push(after > placed)
    placed = after
  }

  marks
}

pub fn Notes.is_too_few(self, turns: Size) -> Bool {
  @turns is some(range) and turns < range.fewest
}

pub fn Notes.is_too_many(self, turns: Size) -> Bool { @turns is some(range) and turns > range.most }

// What README.md's notes mean, for claims to use.
pub spec fn Notes.fit(self, moves: [Move]) -> Bool {
  @allow(moves.size) and are_among(@played, moves)
}

pub spec fn Notes.allow(self, turns: Int) -> Bool {
  if @turns is some(range) { range.fewest <= turns <= range.most } else { true }
}

// Whether there's any way to give each line a turn of its own, in order.
pub spec fn are_among(lines: [Played], moves: [Move]) -> Bool {
  decreases moves.size
  claim if result { lines.size <= moves.size }

  if lines.size == 0 { return true }
  moves.size > 0
    and (are_among(lines, moves[1..])
      or (lines[0].describes(moves[0]) and are_among(lines[1..], moves[1..])))
}

// Whether the marked moves are the `played` lines, one each and in order, and none is marked late.
pub spec fn Notes.are_marked(self, moves: [Move], marks: [Bool]) -> Bool {
  marks.size == moves.size
    and marks.count_of(true) == @played.size
    and every turn, move in moves { marks[turn] == @is_due(marks[..turn].count_of(true), move) }
}

pub spec fn Notes.is_due(self, placed: Int, move: Move) -> Bool {
  0 <= placed < @played.size and @played[placed].describes(move)
}

pub spec fn Played.describes(self, move: Move) -> Bool {
  move.symbol == @symbol
    and move.from == @from
    and move.hops.size == @stops.size
    and every at, hop in move.hops { hop.to == @stops[at] }
}
