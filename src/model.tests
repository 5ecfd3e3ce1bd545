// A slow and plain model of the rules, written from README.md. It plays on a sketch of the board,
// and calls none of the program's logic. It also makes up random playtests.
import random { Rng }
import ./board { Direction }
import ./game {
  Capture, Color, Game, Hop, Manner, Move, Piece, Position, Rule, Side, SideIndex, Whom,
}
import ./notes { Notes, Played, TurnCount, TurnRange }
import ./outline
import ./record { Record, Snapshot }
import ./rulebook
import ./sketch { Sketch, random_sketch }

// The game's board is what the program reads from the sketch, and the model never looks at it.
pub data World { game: Game, sketch: Sketch }

// A move, and the position after it.
pub data Turn { move: Move, position: Position }

fn World.piece_on(self, position: [u8], space: Size) -> Piece? {
  try @game.pieces.first_where(piece => piece.symbol == position[space])
}

// Returns every turn that's one hop longer.
fn World.extend(self, turn: Turn, at: Size, rule: Rule) -> List<Turn> {
  mover = @piece_on(turn.position, at) else panic("a piece is moving")
  is_jump = rule.manner is :jump | :capture_by_jump
  is_capture = rule.manner is :capture_by_step | :capture_by_jump
  var longer = List<Turn>()
  for (near, to) in @sketch.walks(at, if is_jump { 2 } else { 1 }) {
    if not rule.directions.has(@sketch.heading(at, to)) { continue }
    if rule.manner != :step {
      other = @piece_on(turn.position, near) else continue
      if rule.whom == (if other.side == mover.side { :enemies } else { :friends }) { continue }
    }

    if rule.manner != :capture_by_step and turn.position[to] != '.' { continue }
    if not is_capture and (to == turn.move.from or turn.move.hops.any(hop => hop.to == to)) {
      continue
    }

    var next = turn, hop = Hop { to }
    if is_jump { hop.over = near }
    if is_capture {
      hop.capture = Capture { space: near, symbol: turn.position[near] }
      next.position[near] = '.'
    }

    next.position[at] = '.'
    next.position[to] = mover.symbol
    next.move.hops.push(hop)
    longer.push(next)
  }

  longer
}

fn World.finish(self, turn: Turn, rule: Rule) -> List<Turn> {
  if not rule.chains { return [turn] }
  longer = @extend(turn, turn.move.hops[turn.move.hops.size - 1].to, rule)
  finished = longer.flat_map(each => @finish(each, rule))
  must_go_on = @game.must_capture and rule.manner == :capture_by_jump and longer.size > 0
  if must_go_on { finished } else { finished + [turn] }
}

pub fn World.turns(self, position: [u8], side: SideIndex) -> List<Turn> {
  var turns = List<Turn>()
  for from in 0..position.size {
    piece = @piece_on(position, from) else continue
    if piece.side != side { continue }
    for rule in piece.rules {
      still = Turn { move: Move { symbol: piece.symbol, from, hops: [] }, position }
      for turn in @extend(still, from, rule) { turns.append(@finish(turn, rule)) }
    }
  }

  captures = turns.filter(turn => turn.move.hops[0].capture is not none)
  if @game.must_capture and captures.size > 0 { captures } else { turns }
}

// Returns every piece's moves in a game where anything goes. Many of them are nearly legal.
pub fn World.lawless_moves(self, position: [u8]) -> List<Move> {
  var lawless = copy self
  lawless.game.must_capture = false
  for edit piece in lawless.game.pieces {
    piece.side = 0
    piece.rules = Manner.all.map(manner => Rule { manner, whom: :anyone, chains: manner.jumps })
  }

  lawless.turns(position, 0).map(turn => turn.move)
}

// Tries every sequence of exactly this many turns.
pub fn World.explanations(
  self,
  from: [u8],
  to: [u8],
  side: SideIndex,
  turns: Size,
) -> List<List<Move>> {
  if turns == 0 {
    return if from == to { [[]] } else { [] }
  }

  var found = List<List<Move>>()
  for turn in @turns(from, side) {
    for rest in @explanations(turn.position, to, (side + 1) % @game.sides.size, turns - 1) {
      found.push([turn.move] + rest)
    }
  }

  found
}

pub fn note_of(move: Move) -> Played {
  Played { symbol: move.symbol, from: move.from, stops: move.hops.map(hop => hop.to) }
}

// Returns every move that a piece's rules might make along a path, wherever the other pieces stand,
// if only the kinds in `lost` are ever captured.
pub fn World.readings(self, line: Played, lost: [Piece]) -> List<Move> {
  piece = @game.pieces.first_where(each => each.symbol == line.symbol) else return []
  piece.rules.filter(rule => rule.chains or line.stops.size == 1).flat_map(rule => {
    var ways: List<List<Hop>> = [[]]
    for at, to in line.stops {
      hops = @conceivable_hops(piece, rule, line.stops.get(at - 1) else line.from, lost)
      ways = ways.flat_map(way => hops.filter(hop => hop.to == to).map(hop => way + [hop]))
    }

    ways.map(hops => Move { symbol: line.symbol, from: line.from, hops })
  })
}

fn World.conceivable_hops(self, mover: Piece, rule: Rule, at: Size, lost: [Piece]) -> List<Hop> {
  is_jump = rule.manner is :jump | :capture_by_jump
  var hops = List<Hop>()
  for (near, to) in @sketch.walks(at, if is_jump { 2 } else { 1 }) {
    if not rule.directions.has(@sketch.heading(at, to)) { continue }
    hop = Hop { to, over: if is_jump { near } else { none } }
    if rule.manner is :step | :jump {
      hops.push(hop)
      continue
    }

    for other in lost {
      if rule.whom == (if other.side == mover.side { :enemies } else { :friends }) { continue }
      hops.push(Hop { ..hop, capture: Capture { space: near, symbol: other.symbol } })
    }
  }

  hops
}

// Returns every way to give each line a turn of its own, in order.
pub fn placings(lines: [Played], moves: [Move]) -> List<List<Int>> {
  last = lines.last() else return [[]]
  var found = List<List<Int>>()
  for turn, move in moves {
    if note_of(move) != last { continue }
    for earlier in placings(lines[..lines.size - 1], moves[..turn]) { found.push(earlier + [turn]) }
  }

  found
}

pub fn fits(notes: Notes, moves: [Move]) -> Bool {
  if notes.turns is some(range) and not (range.fewest <= moves.size <= range.most) { return false }
  not placings(notes.played, moves).is_empty()
}

// Makes up a game for one to three sides, which may have two kinds of piece on a side.
pub fn random_world(edit rng: Rng) -> World {
  sketch = random_sketch(edit rng)
  board = rulebook.read_game(outline.sections("{sketch.text}side A red\npiece A ant of A")).board
  side_count = [1, 2, 2, 2, 3][rng.below(5)]
  var pieces = List<Piece>()
  for index in 0..side_count + rng.below(2) {
    var rules = List<Rule>()
    for manner in Manner.all {
      if not rng.chance(if manner == :step { 0.9 } else { 0.5 }) { continue }
      directions = Direction.all.filter(_ => rng.chance(0.85))
      chains = manner is :jump | :capture_by_jump and rng.chance(0.6)
      rules.push(Rule { manner, directions, whom: Whom.all[rng.below(3)], chains })
    }

    pieces.push(Piece { symbol: u8('A' + index), name: "piece", side: index % side_count, rules })
  }

  sides = List.filled_by(side_count, index => Side { name: "Side{index}", color: Color.all[index] })
  game = Game { board, sides, pieces, must_capture: rng.chance(0.3) }
  World { game, sketch }
}

pub fn World.random_position(self, edit rng: Rng) -> Position {
  pieces = @game.pieces
  var position = List.filled(@sketch.places.size, u8('.'))
  for index in 0..min(rng.between(2, 6), position.size - 1) {
    position[index] = pieces[index % pieces.size].symbol
  }

  rng.shuffle(edit position)
  position
}

// Plays up to this many random turns, and returns their moves. It stops early if a side is stuck.
pub fn World.wander(
  self,
  edit rng: Rng,
  edit position: Position,
  edit side: SideIndex,
  turns: Size,
) -> List<Move> {
  var moves = List<Move>()
  for _ in 0..turns {
    turn = rng.choice(@turns(position, side)) else break
    moves.push(turn.move)
    position = turn.position
    side = (side + 1) % @game.sides.size
  }

  moves
}

// Plays a random game, and writes the board down now and then. Some snapshots are from another
// game, and some of the gaps' notes are wrong.
pub fn World.playtest(self, edit rng: Rng, has_notes: Bool) -> Record {
  var position = @random_position(edit rng), side: SideIndex = 0
  var snapshots = List<Snapshot>(), notes = Notes {}
  for _ in 0..rng.between(2, 4) {
    next: SideIndex? = if rng.chance(0.3) { side } else { none }
    snapshots.push(Snapshot { label: "", position, next, notes })
    moves = @wander(edit rng, edit position, edit side, rng.below(5))
    if has_notes { notes = random_notes(edit rng, moves) }
    if rng.chance(0.1) { position = @random_position(edit rng) }
  }

  Record { title: "", game: @game, snapshots }
}

// A test that calls this runs without notes, and again with them.
pub fn World.each_playtest(self, edit rng: Rng) -> Record {
  @playtest(edit rng, has_notes: each(false, true))
}

fn random_notes(edit rng: Rng, moves: [Move]) -> Notes {
  var notes = Notes {}
  if rng.chance(0.5) {
    ends =
      List.filled_by(2, _ => TurnCount(if rng.chance(0.7) { moves.size } else { rng.below(5) }))
    notes.turns = TurnRange { fewest: min(ends[0], ends[1]), most: max(ends[0], ends[1]) }
  }

  share = [0.0, 0.5, 0.5, 1.0][rng.below(4)]
  notes.played = moves.filter(_ => rng.chance(share)).map(note_of)
  if notes.played.is_empty() { return notes }
  match rng.below(16) {
    0 => notes.played.reverse()
    1 => notes.played.push(notes.played[0])
    2 => notes.played[0].stops.truncate(1)
    3 => notes.played[0].symbol = 'A'
    else => {}
  }

  notes
}

test "the random games have each kind of hop that a square grid lacks" {
  var rng = random.new(1), seen = Set<Text>()
  for _ in 0..400 {
    world = random_world(edit rng)
    sketch = world.sketch
    for turn in world.turns(world.random_position(edit rng), 0) {
      (from, hop) = (turn.move.from, turn.move.hops[0])
      if sketch.heading(from, hop.to).is_diagonal { seen.add("diagonal") }
      over = hop.over else continue
      if sketch.heading(from, over) != sketch.heading(over, hop.to) { seen.add("bent") }
      if sketch.walks(from, 2).count(walk => walk.1 == hop.to) > 1 { seen.add("two ways round") }
      if sketch.lines.any(
        line => line[..2] == [over, hop.to] and line.last_items(2) == [from, over]
      ) {
        seen.add("over a ring's seam")
      }
    }
  }

  expect seen.keys().sorted() == ["bent", "diagonal", "over a ring's seam", "two ways round"]
}
