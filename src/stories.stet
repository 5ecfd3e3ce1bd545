// What a replay promises, for claims to use. A story is one way to have played a stretch of gaps,
// however long it is, and whether or not the search could find it.
import ./certainty { Certainty }
import ./game { Game, Move, SideIndex }
import ./record { Record }
import ./replay { Gap }
import ./search

// How one gap went: who moved first, the moves, and whose turn came next.
pub data Passage { first: SideIndex, moves: List<Move>, next: SideIndex }

pub spec fn is_truthful(record: Record, gaps: [Gap]) -> Bool {
  gaps.size == record.snapshots.size - 1 and every from in 0..gaps.size {
    every to in 0..=gaps.size {
      if is_between_cuts(gaps, from, to) { holds_up(record, from, gaps[from..to]) }
    }
  }
}

// A gap that isn't cut takes a number of turns that its notes allow, and has each remembered move,
// in order and marked as remembered.
pub spec fn keeps_to_notes(record: Record, gaps: [Gap]) -> Bool {
  gaps.size == record.snapshots.size - 1 and every at, gap in gaps {
    notes = record.snapshots[at + 1].notes
    gap is :cut(_) or (notes.fit(moves_of(gap)) and notes.are_marked(moves_of(gap), marks_of(gap)))
  }
}

pub spec fn is_between_cuts(gaps: [Gap], from: Int, to: Int) -> Bool {
  0 <= from < to <= gaps.size
    and (every at in from..to { gaps[at] is :explained(_) })
    and (from == 0 or gaps[from - 1] is :cut(_))
    and (to == gaps.size or gaps[to] is :cut(_))
}

// What's shown is a story. It's a shortest one, unless a gap says that the limits leave other ways
// open. And every shortest story bears out every verdict.
pub spec fn holds_up(record: Record, from: Int, stretch: [Gap]) -> Bool {
  shown = stretch.map(gap => passage_of(record.game, gap))
  has_open_ways = any gap in stretch { gap is :explained(each) and each.has_open_ways }
  is_story(record, from, shown)
    and (has_open_ways or is_shortest(record, from, shown))
    and every rival: List<Passage> {
      if rival.size == stretch.size and is_shortest(record, from, rival) { agrees(rival, stretch) }
    }
}

pub spec fn agrees(rival: [Passage], stretch: [Gap]) -> Bool {
  rival.size == stretch.size and every at, gap in stretch {
    certainty.bears_out(rival[at].moves, moves_of(gap), verdicts_of(gap))
  }
}

// Whether it passes through each snapshot from this one on, by legal moves that fit the notes, and
// with the sides taking turns.
pub spec fn is_story(record: Record, from: Int, story: [Passage]) -> Bool {
  0 <= from
    and from + story.size < record.snapshots.size
    and (every at, passage in story { is_passage(record, from + at, passage) })
    and every at in 1..story.size { story[at - 1].next == story[at].first }
}

pub spec fn is_passage(record: Record, gap: Int, passage: Passage) -> Bool {
  0 <= gap < record.snapshots.size - 1
    and search.crosses(
      record.game,
      record.snapshots[gap],
      record.snapshots[gap + 1],
      passage.first,
      passage.moves,
      passage.next,
    )
}

pub spec fn is_shortest(record: Record, from: Int, story: [Passage]) -> Bool {
  is_story(record, from, story) and every other: List<Passage> {
    if other.size == story.size and is_story(record, from, other) { length(story) <= length(other) }
  }
}

pub spec fn length(story: [Passage]) -> Int { story.sum(passage => passage.moves.size) }

pub spec fn passage_of(game: Game, gap: Gap) -> Passage {
  first = if gap is :explained(each) { each.first } else { 0 }
  Passage {
    first,
    moves: moves_of(gap),
    next: (first + moves_of(gap).size) % max(game.sides.size, 1),
  }
}

pub spec fn moves_of(gap: Gap) -> List<Move> {
  if gap is :explained(each) { each.turns.map(turn => turn.move) } else { [] }
}

pub spec fn verdicts_of(gap: Gap) -> List<Certainty> {
  if gap is :explained(each) { each.turns.map(turn => turn.certainty) } else { [] }
}

pub spec fn marks_of(gap: Gap) -> List<Bool> {
  if gap is :explained(each) { each.turns.map(turn => turn.is_remembered) } else { [] }
}
