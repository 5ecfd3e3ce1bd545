// Draws a replay as an animated SVG.
import ./captions
import ./game { Color, Piece, Symbol }
import ./layout { Layout, center }
import ./lettering { Label }
import ./replay { Replay, Turn }
import ./storyboard { Span, Sprite, Storyboard }
import ./svg { number }
import ./wording { Names }

const width = 1000
const height = 760
const wood = "#eee1c3"
const groove = "#c2ad82"
const ease = "calcMode='spline' keyTimes='0;1' keySplines='.4 0 .3 1'"

pub fn draw(replay: Replay) -> Text {
  film = Storyboard(replay)
  names = lettering.isolated_names(replay.record)
  painter = Painter { replay, names, film, layout: Layout(replay.record.game.board) }
  [
    "<svg xmlns='http://www.w3.org/2000/svg' viewBox='0 0 {width} {height}'",
    " font-family='Helvetica, Arial, sans-serif'>\n",
    "<title>{svg.escape(replay.record.title)}</title>\n",
    painter.definitions(),
    svg.clock(film.length),
    "<rect width='{width}' height='{height}' fill='{svg.paper}'/>\n",
    "<g id='board'>{painter.board()}</g>\n",
    "<g id='trails' fill='none'>\n{painter.trails()}</g>\n",
    "<g id='pieces'>\n{painter.pieces()}</g>\n",
    "<g id='cuts'>\n{painter.cuts()}</g>\n",
    captions.draw(replay, names, film),
    "</svg>\n",
  ].join("")
}

type Painter { replay: read Replay, names: read Names, film: read Storyboard, layout: Layout }

fn Painter.during(self, span: Span, content: Str) -> Text {
  svg.during(span, @film.length, content)
}

fn Painter.color(self, symbol: Symbol) -> Color { @replay.record.game.side_of(symbol).color }

fn Painter.definitions(self) -> Text {
  game = @replay.record.game
  pieces = game.pieces.map(piece => @piece_shape(piece))
  arrowheads = Set.of(game.sides.map(side => side.color)).map(color => {
    size = "viewBox='0 0 10 10' refX='3' refY='5' markerWidth='3' markerHeight='3' orient='auto'"
    "<marker id='arrow-{color}' {size}><path d='M0 0L10 5L0 10z' fill='{color.trail}'/></marker>\n"
  })

  "<defs>\n{pieces.join("")}{arrowheads.join("")}</defs>\n"
}

// It's drawn with a radius of 100 around the origin, and then scaled.
fn Painter.piece_shape(self, piece: Piece) -> Text {
  color = @color(piece.symbol)
  letter = Label { size: 95.0, room: 200.0, anchor: :middle, fill: color.ink, is_bold: true }
  [
    "<g id='piece-{Char(piece.symbol)}' transform='scale({(@layout.radius / 100.0).to_fixed(5)})'>",
    "<circle cy='12' r='102' opacity='.22'/>",
    "<circle r='100' fill='{color.fill}' stroke='{svg.ink}' stroke-width='5'/>",
    "<circle r='76' fill='none' stroke='{color.ink}' stroke-width='4' opacity='.25'/>",
    letter.at(0.0, 34.0, "{Char(piece.symbol)}"),
    "</g>\n",
  ].join("")
}

fn Painter.board(self) -> Text {
  board = @replay.record.game.board
  radius = @layout.radius
  label = Label { size: radius * 0.46, room: radius, anchor: :middle, fill: svg.faint_ink }
  var lines = "", spaces = ""
  for space, point in @layout.points {
    for neighbor in board.exits[space].neighbors {
      if space < neighbor { lines.add("M{point}L{@layout.points[neighbor]}") }
    }

    spaces.add(
      "<circle cx='{number(point.x)}' cy='{number(point.y)}' r='{number(radius * 0.56)}'/>"
    )
    spaces.add("{label.at(point.x, point.y + radius * 0.16, @names.spaces[space])}\n")
  }

  [
    layout.square("fill='{wood}'"),
    "<path d='{lines}' stroke='{groove}' stroke-width='{number(radius / 12.0)}'/>\n",
    "<g fill='{svg.paper}'>{spaces}</g>",
  ].join("")
}

// A trail is bold during its move, and then faint for the rest of its gap.
fn Painter.trails(self) -> Text {
  var trails = ""
  for index, gap in @replay.gaps {
    :explained(explanation) = gap else continue
    ending = @film.with_ending(index).until
    for at, turn in explanation.turns {
      span = @film.scenes[index].turns[at]
      fade = "<set attributeName='opacity' to='.55' {svg.timing(Span { from: span.until, until: ending })}/>"
      trails.add(@during(Span { from: span.from, until: ending }, "{fade}{@trail(turn)}"))
    }
  }

  trails
}

fn Painter.trail(self, turn: Turn) -> Text {
  radius = @layout.radius
  color = @color(turn.move.symbol)
  style =
    "{svg.trail_stroke(color.trail, radius / 6.0, turn.certainty)} marker-end='url(#arrow-{color})'"
  var paths = "", from = turn.move.from
  for hop in turn.move.hops {
    arc = @layout.arc(from, hop, turn.certainty)
    paths.add("<path d='{arc.trimmed(radius * 0.6, radius * 1.35).path()}' {style}/>")
    from = hop.to
  }

  paths
}

fn Painter.pieces(self) -> Text {
  in_layers = @film.sprites.sorted_by(sprite => match sprite.action {
    :rest(_) => 0
    :travel(_, _, _) => 1
    :lift(_) => 2
  })

  in_layers.map(sprite => @during(sprite.span, @sprite(sprite))).join("")
}

fn Painter.sprite(self, sprite: Sprite) -> Text {
  piece = "<use href='#piece-{Char(sprite.symbol)}'/>"
  timing = svg.timing(sprite.span)
  grow = "<animateTransform attributeName='transform' type='scale' {timing}"
  match sprite.action {
    :rest(space) => "<g transform='translate({@layout.points[space]})'>{piece}</g>"
    :travel(from, hop, certainty) => {
      path = @layout.arc(from, hop, certainty).path()
      motion = "<animateMotion path='{path}' keyPoints='0;1' {ease} {timing}/>"
      "<g>{motion}<g>{grow} values='1;{if hop.over is none { 1.08 } else { 1.3 }};1'/>{piece}</g></g>"
    }
    :lift(space) => {
      start = @layout.points[space]
      rise = "<animateMotion path='M{start}v{number(-2.6 * @layout.radius)}' {timing}/>"
      fade = "<animate attributeName='opacity' values='1;.9;0' {timing}/>"
      "<g>{rise}{fade}<g>{grow} values='1;1.6'/>{piece}</g></g>"
    }
  }
}

// A curtain covers the board while the pieces are reset, so that nothing looks like a move.
fn Painter.cuts(self) -> Text {
  heading = Label { size: 54.0, room: 500.0, anchor: :middle, fill: svg.paper, is_bold: true }
  line = Label { size: 20.0, room: 500.0, anchor: :middle, fill: svg.paper }
  var cuts = ""
  for index, gap in @replay.gaps {
    :cut(cut) = gap else continue
    span = @film.scenes[index].span
    cuts.add(
      @during(
        span,
        [
          "<animate attributeName='opacity' values='0;1;1;0' keyTimes='0;.1;.9;1' {svg.timing(span)}/>",
          layout.square("fill='{svg.ink}'"),
          "<path d='M{layout.left} {center.y}h{layout.side}' stroke='{svg.alarm}' stroke-width='96'/>",
          heading.at(center.x, center.y + 19.0, "CUT"),
          line.at(center.x, center.y - 76.0, wording.gap_words(@names, index)),
          line.at(center.x, center.y + 90.0, wording.cut_words(@names, cut)),
        ].join(""),
      )
    )
  }

  cuts
}
