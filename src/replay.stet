// Explains a whole record, gap by gap.
part proofs/replay

import ./certainty { Certainty }
import ./doubt
import ./game { Game, Move, SideIndex, Symbol, play }
import ./notes { Notes }
import ./recall
import ./record { Record, Snapshot }
import ./referee
import ./search { Findings, Limits, Link }
import ./stories { Passage }
import ./survey { survey }
import ./turn_order { Choice }

pub data Turn { move: Move, certainty: Certainty, is_remembered: Bool = false }

pub data Explanation {
  first: SideIndex,
  turns: List<Turn>,
  count: Int?,  // how many shortest explanations were found, or none if they're beyond counting
  // Whether the search's limits leave other ways open: one beyond them, in this gap or another,
  // might change this gap's length or count.
  has_open_ways: Bool,
}

// Why a gap has no explanation.
pub type Cut =
  | piece_appears(Symbol)
  | too_far(turns: Size)
  | no_fit
  | no_fit_within(turns: Size)
  | gave_up(turns: Size)
  | out_of_turn

pub type Gap = explained(Explanation) | cut(Cut)

// Gap n lies between the snapshots n and n + 1.
pub type Replay { pub readonly record: Record, pub readonly gaps: List<Gap> }

pub fn infer(take record: Record, limits: Limits) -> Replay {
  claim is_faithful(result.record, result.gaps)
  claim identical(result.record, old record) and stories.is_truthful(result.record, result.gaps)
  claim stories.keeps_to_notes(result.record, result.gaps)

  gaps = explain_gaps(record, limits)
  if not is_faithful(record, gaps) { panic("the search proposed a replay that breaks the rules") }
  Replay { record, gaps }
}

// Checks that every move is legal, that each explanation ends on its snapshot, and that the sides
// take turns.
fn is_faithful(record: Record, gaps: [Gap]) -> Bool {
  if gaps.size != record.snapshots.size - 1 { return false }
  var turn_of: SideIndex? = none
  for index, gap in gaps {
    :explained(explanation) = gap else {
      turn_of = none
      continue
    }

    before = record.snapshots[index]
    after = record.snapshots[index + 1]
    var position = copy before.position, side = explanation.first
    if not before.may_be_turn_of(side) or (turn_of is some(due) and due != side) { return false }
    for turn in explanation.turns {
      if not referee.is_legal(record.game, position, side, turn.move) { return false }
      position = play(position, turn.move)
      side = record.game.side_after(side)
    }

    if position != after.position or not after.may_be_turn_of(side) { return false }
    turn_of = side
  }

  true
}

fn explain_gaps(record: Record, limits: Limits) -> List<Gap> {
  claim stories.is_truthful(record, result) and stories.keeps_to_notes(record, result)

  snapshots = record.snapshots
  findings = survey(record, limits)
  choices = turn_order.settle(findings.map(found => found.links), record.game.sides.size)
  has_open_ways = doubt.find_open_ways(choices, record.game.sides.size)
  gaps = List.filled_by(choices.size, gap => {
    if choices[gap] is some(choice) {
      return Gap.explained(explain(record, gap, findings[gap], choice, has_open_ways[gap]))
    }

    appeared = appearing_piece(record.game, snapshots[gap], snapshots[gap + 1])
    Gap.cut(
      if appeared is some(symbol) {
        :piece_appears(symbol)
      } else {
        why_cut(findings[gap], snapshots[gap + 1].notes, limits)
      }
    )
  })

  proof all_stretches_hold(record, findings, choices, gaps)
  proof all_notes_hold(record, findings, choices, gaps)
  gaps
}

fn explain(
  record: Record,
  gap: Size,
  found: Findings,
  choice: Choice,
  has_open_ways: Bool,
) -> Explanation {
  proved require is_searched(record, gap, found) and found.links.has(choice.shown)
  proved require has_open_ways or every link in choice.contenders { link.start is not none }
  claim is_explained(record, gap, found, choice, :explained(result))
  claim shows_remembered(record.snapshots[gap + 1].notes, :explained(result))

  before = record.snapshots[gap]
  after = record.snapshots[gap + 1]
  moves = found.routes.pick(choice.shown.start else panic("a link that's shown was found"))
  verdicts = if choice.contenders.any(link => not link.is_found()) {
    recall.judge(record.game, before, after, moves)
  } else {
    certainty.judge(found.routes, choice.contenders.filter_map(link => link.start), moves)
  }

  remembered = after.notes.remembered(moves)
  explanation = Explanation {
    first: choice.shown.first,
    turns: List.filled_by(moves.size, turn => Turn {
      move: moves[turn],
      certainty: verdicts[turn],
      is_remembered: remembered[turn],
    }),
    count: found.routes.count(choice.shortest.filter_map(link => link.start)),
    has_open_ways: has_open_ways,
  }

  prove stories.moves_of(:explained(explanation)) == moves
  prove stories.verdicts_of(:explained(explanation)) == verdicts
  prove stories.marks_of(:explained(explanation)) == remembered
  explanation
}

// No move adds a piece, so this is most likely a slip of the pen.
fn appearing_piece(game: Game, before: Snapshot, after: Snapshot) -> Symbol? {
  game.pieces.first_where(piece => {
    after.position.count(each => each == piece.symbol)
      > before.position.count(each => each == piece.symbol)
  })?.symbol
}

fn why_cut(found: Findings, notes: Notes, limits: Limits) -> Cut {
  if found.ending is :gave_up(turns) { return :gave_up(turns) }
  if found.links.any(link => link.is_found()) {
    :out_of_turn
  } else if notes.turns is not none {
    :no_fit
  } else if not notes.played.is_empty() {
    :no_fit_within(limits.turns)
  } else {
    :too_far(limits.turns)
  }
}
