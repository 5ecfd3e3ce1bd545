// Why no position on the way to a snapshot is ruled out. Each piece of the snapshot is traced back
// through the moves, to where it began.
part of outlook

pub spec fn Outlook.is_for(self, game: Game, target: [Symbol]) -> Bool {
  opaque
  @side_count == game.sides.size
    and @musters.size == game.pieces.size
    and every index, muster in @musters {
      muster.is_for(game.board, game.pieces[index], target)
        and muster.symbol != '.'
        and every other in 0..index { @musters[other].symbol != muster.symbol }
    }
}

spec fn Muster.is_for(self, board: Board, piece: Piece, target: [Symbol]) -> Bool {
  @symbol == piece.symbol
    and @side == piece.side
    and never_overstates(board, piece, @nearest)
    and is_rising(@destinations.map(each => each.space))
    and every each in @destinations {
      target.get(each.space) == @symbol
        and is_within(@nearest, each.space, 0)
        and is_within(each.distances, each.space, 0)
        and never_overstates(board, piece, each.distances)
    }
}

spec fn is_rising(spaces: [Space]) -> Bool {
  every at in 0..spaces.size {
    every other in 0..at { spaces[other] < spaces[at] }
  }
}

// Where the piece that ends on this space was before the moves.
spec fn origin(moves: [Move], space: Space) -> Space {
  move = moves.first() else return space
  later = origin(moves[1..], space)
  if later == rules.end_of(move.from, move.hops) { move.from } else { later }
}

// How many of the moves that piece makes.
spec fn journey(moves: [Move], space: Space) -> Int {
  claim result >= 0

  move = moves.first() else return 0
  journey(moves[1..], space) + Int(origin(moves[1..], space) == rules.end_of(move.from, move.hops))
}

spec fn Muster.origins(self, moves: [Move]) -> List<Space> {
  @destinations.map(each => origin(moves, each.space))
}

spec fn Muster.turns_traveled(self, moves: [Move]) -> Int {
  @destinations.sum(each => journey(moves, each.space))
}

spec fn is_distinct(spaces: [Space]) -> Bool {
  every at in 0..spaces.size {
    every other in 0..at { spaces[other] != spaces[at] }
  }
}

// Whether each destination gets a piece of its own, which comes no faster than the distances say.
spec fn Muster.is_gathered(self, position: [Symbol], moves: [Move]) -> Bool {
  is_distinct(@origins(moves)) and every each in @destinations { @is_filled(each, position, moves) }
}

spec fn Muster.is_filled(
  self,
  destination: Destination,
  position: [Symbol],
  moves: [Move],
) -> Bool {
  (from, turns) = (origin(moves, destination.space), journey(moves, destination.space))
  position.get(from) == @symbol
    and is_within(@nearest, from, turns)
    and is_within(destination.distances, from, turns)
}

spec fn Muster.turns_taken(self, side: Int, moves: [Move]) -> Int {
  claim result >= 0

  if @side == side { @turns_traveled(moves) } else { 0 }
}

spec fn turns_taken(musters: [Muster], side: Int, moves: [Move]) -> Int {
  musters.sum(muster => muster.turns_taken(side, moves))
}

// Whether the side travels in no more turns than are its own.
spec fn Outlook.has_time(self, first: Int, side: Int, moves: [Move]) -> Bool {
  wait = if side >= first { side - first } else { side - first + @side_count }
  turns_taken(@musters, side, moves) * @side_count <= moves.size + @side_count - 1 - wait
}

spec fn Outlook.allows(self, position: [Symbol], first: SideIndex, moves: [Move]) -> Bool {
  first < @side_count
    and (every muster in @musters { muster.is_gathered(position, moves) })
    and every side in 0..@side_count { @has_time(first, side, moves) }
}

proof fn within_share(outlook: Outlook, first: Int, moves: [Move], order: Int, at: Int) {
  spec (count, musters) = (outlook.side_count, outlook.musters)

  require 0 <= first < count, 0 <= order < count, 0 <= at < musters.size
  require every side in 0..count { outlook.has_time(first, side, moves) }

  spec side = (first + order) % count
  claim turns_taken(musters[..at], side, moves) + musters[at].turns_taken(side, moves)
    <= (moves.size + count - 1 - order) / count

  prove side == if first + order < count { first + order } else { first + order - count }
  prove outlook.has_time(first, side, moves)
}

spec fn is_mover(board: Board, piece: Piece, position: [Symbol], move: Move) -> Bool {
  move.symbol == piece.symbol
    and position.get(move.from) == move.symbol
    and any rule in piece.rules { is_path(board, rule, move) }
}

// The place in the game's pieces of the one that makes a legal move.
spec fn mover(game: Game, position: [Symbol], side: SideIndex, move: Move) -> Int {
  opaque

  require rules.is_legal(game, position, side, move)
  claim 0 <= result < game.pieces.size
    and game.pieces[result].side == side
    and is_mover(game.board, game.pieces[result], position, move)

  prove every piece in game.pieces {
    every rule in piece.rules {
      if rules.follows(game, position, piece, rule, move) { is_path(game.board, rule, move) }
    }
  }

  game.pieces.find_where(
    piece => piece.side == side and is_mover(game.board, piece, position, move)
  ) else 0
}

// One more move at the start adds at most one turn, and only for the kind of piece that makes it.
proof fn one_move_earlier(
  muster: Muster,
  board: Board,
  piece: Piece,
  position: [Symbol],
  moves: [Move],
  target: [Symbol],
) {
  require moves.size > 0, muster.is_for(board, piece, target), muster.symbol != '.'
  require moves[0].symbol != muster.symbol or is_mover(board, piece, position, moves[0])
  require muster.is_gathered(rules.after(position, moves[0]), moves[1..])
  claim muster.is_gathered(position, moves)
  claim muster.turns_traveled(moves)
    <= muster.turns_traveled(moves[1..]) + Int(moves[0].symbol == muster.symbol)

  (move, rest) = (moves[0], moves[1..])
  end = rules.end_of(move.from, move.hops)
  prove every each in muster.destinations {
    if origin(rest, each.space) == end {
      move.symbol == muster.symbol
    } else {
      origin(rest, each.space) != move.from
        and position.get(origin(rest, each.space)) == muster.symbol
    }
  }

  prove every each in muster.destinations { muster.is_filled(each, position, moves) } by {
    prove muster.is_filled(each, rules.after(position, move), rest)
    if origin(rest, each.space) == end {
      prove gains_one(muster.nearest, move) and gains_one(each.distances, move)
    }
  }

  at_most_once(muster.origins(rest), end)
  journeys_add_up(muster.destinations, moves)
}

proof fn journeys_add_up(destinations: [Destination], moves: [Move]) {
  require moves.size > 0
  claim destinations.sum(each => journey(moves, each.space))
    == destinations.sum(each => journey(moves[1..], each.space))
      + destinations
        .map(each => origin(moves[1..], each.space))
        .count_of(rules.end_of(moves[0].from, moves[0].hops))

  if destinations.size > 0 {
    journeys_add_up(destinations[..destinations.size - 1], moves)
  }
}

proof fn at_most_once(spaces: [Space], space: Space) {
  require is_distinct(spaces)
  claim spaces.count_of(space) <= Int(spaces.has(space))

  if spaces.size > 0 { at_most_once(spaces[..spaces.size - 1], space) }
}

proof fn allows_explanation(
  outlook: Outlook,
  game: Game,
  position: [Symbol],
  first: SideIndex,
  moves: [Move],
  target: [Symbol],
) {
  require outlook.is_for(game, target), first < game.sides.size
  require rules.explains(game, position, first, moves, target)
  decreases moves.size
  claim outlook.allows(position, first, moves)

  unfold outlook.is_for(game, target)
  musters = outlook.musters
  if moves.size == 0 { return }

  (later, next, rest) = (rules.after(position, moves[0]), rules.next_side(game, first), moves[1..])
  allows_explanation(outlook, game, later, next, rest, target)
  moved = mover(game, position, first, moves[0])
  prove every index, muster in musters {
    muster.is_gathered(position, moves)
      and muster.turns_traveled(moves) <= muster.turns_traveled(rest) + Int(index == moved)
  } by {
    one_move_earlier(muster, game.board, game.pieces[index], position, moves, target)
  }

  prove every side in 0..outlook.side_count { outlook.has_time(first, side, moves) } by {
    one_turn_more(musters, side, moves, moved)
  }
}

proof fn one_turn_more(musters: [Muster], side: Int, moves: [Move], moved: Int) {
  require moves.size > 0, moved >= 0
  require every index, muster in musters {
    muster.turns_traveled(moves) <= muster.turns_traveled(moves[1..]) + Int(index == moved)
  }

  claim turns_taken(musters, side, moves)
    <= turns_taken(musters, side, moves[1..])
      + Int(moved < musters.size and musters[moved].side == side)

  if musters.size > 0 {
    one_turn_more(musters[..musters.size - 1], side, moves, moved)
  }
}

// What some different spaces add up to is at most what all of them do.
proof fn part_of_sum(part: [Space], all: [Space], weight: fn(Space) -> Int) {
  require is_distinct(part), every space in part { all.has(space) }
  require every space in all { weight(space) >= 0 }
  decreases part.size
  claim part.sum(weight) <= all.sum(weight)

  if part.last() is some(last) and all.find(last) is some(at) {
    part_of_sum(part[..part.size - 1], all.without(at), weight)
  }
}

proof fn enough_arrive(muster: Muster, position: [Symbol], moves: [Move], pieces: [Space]) {
  require muster.is_gathered(position, moves)
  require every space: Space {
    if position.get(space) == muster.symbol { pieces.has(space) }
  }

  claim distances_of(muster.nearest, pieces).size >= muster.destinations.size

  part_of_sum(
    muster.origins(moves),
    pieces,
    space => Int(distance_at(muster.nearest, space) is not none),
  )
  sums_by_space(muster.nearest, pieces, 0)
}

spec fn distance_at(distances: [Size?], space: Space) -> Size? {
  if space < distances.size { distances[space] } else { none }
}

spec fn distances_of(distances: [Size?], spaces: [Space]) -> List<Size> {
  spaces.filter_map(space => distance_at(distances, space))
}

// How much less than `cutoff` a distance is.
spec fn saving(distance: Size?, cutoff: Int) -> Int {
  if distance is some(turns) { max(cutoff - turns, 0) } else { 0 }
}

proof fn sums_by_space(distances: [Size?], spaces: [Space], cutoff: Int) {
  claim distances_of(distances, spaces).size
    == spaces.sum(space => Int(distance_at(distances, space) is not none))
  claim distances_of(distances, spaces).sum(turns => max(cutoff - turns, 0))
    == spaces.sum(space => saving(distance_at(distances, space), cutoff))

  if spaces.size > 0 { sums_by_space(distances, spaces[..spaces.size - 1], cutoff) }
}

// Against the farthest of them, the closest pieces save all that there is to save, and any others
// can only save part of it.
proof fn closest_arrive_soonest(
  muster: Muster,
  position: [Symbol],
  moves: [Move],
  pieces: [Space],
  journeys: [Size],
) {
  spec count = muster.destinations.size

  require muster.is_gathered(position, moves)
  require every space: Space {
    if position.get(space) == muster.symbol { pieces.has(space) }
  }

  require is_permutation(journeys, distances_of(muster.nearest, pieces))
  require journeys.size == count or (journeys.size > count and journeys.is_sorted())

  claim journeys[..count].sum() <= muster.turns_traveled(moves)

  cutoff = journeys[..count].max() else 0
  prove journeys[count..].sum(turns => max(cutoff - turns, 0)) == 0
  savings_of_closest(journeys[..count], cutoff)
  prove journeys.sum(turns => max(cutoff - turns, 0)) == count * cutoff - journeys[..count].sum()
  permutation_sum(journeys, distances_of(muster.nearest, pieces), turns => max(cutoff - turns, 0))
  sums_by_space(muster.nearest, pieces, cutoff)
  part_of_sum(
    muster.origins(moves),
    pieces,
    space => saving(distance_at(muster.nearest, space), cutoff),
  )
  savings_of_any(muster.nearest, muster.destinations, moves, cutoff)
}

proof fn savings_of_closest(journeys: [Size], cutoff: Int) {
  require every turns in journeys { turns <= cutoff }
  claim journeys.sum(turns => max(cutoff - turns, 0)) == journeys.size * cutoff - journeys.sum()

  if journeys.size > 0 { savings_of_closest(journeys[..journeys.size - 1], cutoff) }
}

proof fn savings_of_any(nearest: [Size?], destinations: [Destination], moves: [Move], cutoff: Int) {
  require every each in destinations {
    is_within(nearest, origin(moves, each.space), journey(moves, each.space))
  }

  claim destinations
      .map(each => origin(moves, each.space))
      .sum(space => saving(distance_at(nearest, space), cutoff))
    >= destinations.size * cutoff - destinations.sum(each => journey(moves, each.space))

  if destinations.size > 0 {
    savings_of_any(nearest, destinations[..destinations.size - 1], moves, cutoff)
  }
}
