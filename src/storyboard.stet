// Decides when everything in a replay is on screen. Times are in milliseconds from its start.
import ./board { Space }
import ./certainty { Certainty }
import ./game { Hop, Move, Symbol, empty }
import ./replay { Replay }

const snapshot_time = 1800
const ending_time = 3000
const cut_time = 3200
const unchanged_time = 600
const trail_time = 400  // A move's trail is seen for this long before its piece sets off.
const hop_time = 600
const lift_time = 900
const settle_time = 400

// It includes `from`, and not `until`.
pub data Span { from: Int, until: Int }

pub fn Span.length(self) -> Int { @until - @from }

pub type Action = rest(Space) | travel(from: Space, hop: Hop, certainty: Certainty) | lift(Space)

// A piece is drawn as a series of sprites, one for each thing that it does. That lets a moving
// piece be painted above all the resting ones.
pub data Sprite { symbol: Symbol, action: Action, span: Span }

// A gap, and each of its turns.
pub data Scene { span: Span, turns: List<Span> }

pub data Storyboard {
  snapshots: List<Span>,
  scenes: List<Scene>,
  sprites: List<Sprite>,
  length: Int,
}

pub fn Storyboard.new(replay: Replay) -> Storyboard {
  snapshots = replay.record.snapshots
  var stage = Stage { resting: List.filled(replay.record.game.board.spaces.size, none) }
  stage.set_up(snapshots[0].position)
  var holds = List<Span>(), scenes = List<Scene>()
  for index, gap in replay.gaps {
    holds.push(stage.wait(snapshot_time))
    from = stage.now
    var turns = List<Span>()
    match gap {
      :explained(explanation) => {
        for turn in explanation.turns { turns.push(stage.play(turn.move, turn.certainty)) }
        if turns.is_empty() { stage.now += unchanged_time }
      }
      :cut(_) => {
        stage.now += cut_time / 2
        stage.clear()
        stage.set_up(snapshots[index + 1].position)
        stage.now += cut_time / 2
      }
    }

    scenes.push(Scene { span: Span { from, until: stage.now }, turns })
  }

  holds.push(stage.wait(ending_time))
  stage.clear()
  Storyboard { snapshots: holds, scenes, sprites: take stage.sprites, length: stage.now }
}

// A gap's trails and captions stay up while the snapshot that it leads to is shown.
pub fn Storyboard.with_ending(self, gap: Size) -> Span {
  Span { from: @scenes[gap].span.from, until: @snapshots[gap + 1].until }
}

data Resting { symbol: Symbol, since: Int }

type Stage { resting: List<Resting?>, now: Int = 0, sprites: List<Sprite> = [] }

fn Stage.wait(edit self, time: Int) -> Span {
  @now += time
  Span { from: @now - time, until: @now }
}

fn Stage.set_up(edit self, position: [Symbol]) {
  for space, symbol in position {
    if symbol != empty { @resting[space] = Resting { symbol, since: @now } }
  }
}

fn Stage.clear(edit self) {
  for space in 0..@resting.size {
    if @resting[space] is not none { @pick_up(space, @now) }
  }
}

fn Stage.pick_up(edit self, space: Space, until: Int) {
  piece = @resting[space].take() else panic("a legal move only touches spaces that have pieces")
  @sprites.push(Sprite {
    symbol: piece.symbol,
    action: :rest(space),
    span: Span { from: piece.since, until },
  })
}

fn Stage.play(edit self, move: Move, certainty: Certainty) -> Span {
  from = @now
  @now += trail_time
  @pick_up(move.from, @now)
  var at = move.from, lifted_by = from
  for hop in move.hops {
    span = @wait(hop_time)
    @sprites.push(Sprite { symbol: move.symbol, action: :travel(at, hop, certainty), span })
    if hop.capture is some(capture) {
      hit = span.from + hop_time * 2 / 3
      lifted_by = hit + lift_time
      @pick_up(capture.space, hit)
      @sprites.push(Sprite {
        symbol: capture.symbol,
        action: :lift(capture.space),
        span: Span { from: hit, until: lifted_by },
      })
    }

    at = hop.to
  }

  @resting[at] = Resting { symbol: move.symbol, since: @now }
  @now = max(@now + settle_time, lifted_by)
  Span { from, until: @now }
}
