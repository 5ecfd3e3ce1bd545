// Draws what surrounds the board: the title, the panel of moves, its key, and the timeline.
import ./certainty { Certainty }
import ./game { Game }
import ./layout
import ./lettering { Label }
import ./replay { Explanation, Replay, Turn }
import ./storyboard { Span, Storyboard }
import ./svg { faint_ink, ink, number }
import ./wording { Names }

const full_width = 944.0
const panel_left = 612.0
const panel_width = 360.0
const text_left = panel_left + 18.0
const text_room = panel_width - 36.0
const first_row = layout.top + 72.0
const row_height = 41.0
const rows_per_page = 10
const timeline_y = 702.0
const gold = "#d9a520"

const heading = Label { size: 17.0, room: text_room, is_bold: true }
const note = Label { size: 13.0, room: text_room, fill: faint_ink }

pub fn draw(replay: Replay, names: Names, film: Storyboard) -> Text {
  title = Label { size: 28.0, room: full_width, is_bold: true }
  frame = "x='{panel_left}' y='{layout.top}' width='{panel_width}' height='{layout.side}' rx='18'"
  [
    title.at(layout.left, 50.0, names.title),
    "<rect {frame} fill='#fff' stroke='#e6dcc4'/>\n",
    key(),
    "<g id='snapshots'>\n{snapshot_banners(names, film)}</g>\n",
    svg.during(film.snapshots[0], film.length, overview(replay)),
    List.filled_by(replay.gaps.size, gap => gap_panel(replay, names, film, gap)).join(""),
    timeline(replay, names, film),
  ].join("")
}

// The board has a gold frame for just as long as it shows what was written down.
fn snapshot_banners(names: Names, film: Storyboard) -> Text {
  banner = Label { size: 18.0, room: full_width, is_bold: true }
  var banners = ""
  for index, name in names.snapshots {
    banners.add(
      svg.during(
        film.snapshots[index],
        film.length,
        [
          layout.square("fill='none' stroke='{gold}' stroke-width='5'"),
          banner.at(layout.left, 88.0, "◆ As written down: {name}"),
        ].join(""),
      )
    )
  }

  banners
}

fn overview(replay: Replay) -> Text {
  turns = replay.gaps.flat_map(gap => if gap is :explained(each) { each.turns } else { [] })
  guesses = turns.count(turn => turn.certainty == :guess)
  cuts = replay.gaps.count(gap => gap is :cut(_))
  var lines =
    heading.at(text_left, layout.top + 34.0, "From {replay.record.snapshots.size} snapshots")
  for row, line in [
    (turns.size - guesses).with_noun("certain move", "certain moves"),
    guesses.with_noun("guess", "guesses"),
    cuts.with_noun("cut", "cuts"),
  ] {
    lines.add(
      Label { size: 16.0, room: text_room }.at(text_left, first_row + 26.0 * F64(row), line)
    )
  }

  lines
}

fn key() -> Text {
  label = Label { ..note, room: text_room - 44.0 }
  y = layout.top + layout.side - 48.0
  [
    "<path d='M{text_left} {y - 18.0}h{text_room}' stroke='#e6dcc4'/>",
    swatch(text_left, y, ink, :certain),
    label.at(text_left + 44.0, y + 4.0, "certain: in every shortest explanation"),
    swatch(text_left, y + 24.0, ink, :guess),
    label.at(text_left + 44.0, y + 28.0, "guess: it may have gone another way"),
  ].join("")
}

fn swatch(x: F64, y: F64, color: Str, certainty: Certainty) -> Text {
  "<path d='M{x} {y}h32' {svg.trail_stroke(color, 4.0, certainty)}/>"
}

fn gap_panel(replay: Replay, names: Names, film: Storyboard, gap: Size) -> Text {
  game = replay.record.game
  (summary, rows) = match replay.gaps[gap] {
    :explained(each) => (wording.explanation_words(each), move_rows(game, names, each, film, gap))
    :cut(cut) => ("Cut. {wording.cut_words(names, cut)}", "")
  }

  svg.during(
    film.with_ending(gap),
    film.length,
    [
      heading.at(text_left, layout.top + 34.0, wording.gap_words(names, gap)),
      note.at(text_left, layout.top + 56.0, summary),
      "\n{rows}",
    ].join(""),
  )
}

// Each row appears as its move is made, and stays until its page is full.
fn move_rows(
  game: Game,
  names: Names,
  explanation: Explanation,
  film: Storyboard,
  gap: Size,
) -> Text {
  spans = film.scenes[gap].turns
  var rows = ""
  for at, turn in explanation.turns {
    y = first_row + row_height * F64(at % rows_per_page)
    next_page = (at + 1).round_up(rows_per_page)
    until = spans.get(next_page)?.from else film.with_ending(gap).until
    box = "x='{panel_left + 8.0}' y='{y}' width='{panel_width - 16.0}' height='{row_height}' rx='8'"
    rows.add(svg.during(spans[at], film.length, "<rect {box} fill='#f6eed8'/>"))
    rows.add(
      svg.during(
        Span { from: spans[at].from, until },
        film.length,
        move_row(game, names, turn, at + 1, y),
      )
    )
  }

  rows
}

fn move_row(game: Game, names: Names, turn: Turn, count: Int, y: F64) -> Text {
  color = game.side_of(turn.move.symbol).color
  (x, room) = (text_left + 68.0, text_room - 68.0)
  taken = wording.capture_words(names, turn.move).map(words => " · {words}") else ""
  [
    Label { ..note, room: 22.0, anchor: :end }.at(text_left + 16.0, y + 25.0, "{count}"),
    swatch(text_left + 26.0, y + 20.0, color.trail, turn.certainty),
    Label { size: 15.0, room }.at(
      x,
      y + 18.0,
      "{names.owners[turn.move.symbol]}: {wording.move_words(names, turn.move)}",
    ),
    Label { ..note, size: 12.0, room }.at(x, y + 34.0, "{wording.verdict_words(turn)}{taken}"),
  ].join("")
}

fn timeline(replay: Replay, names: Names, film: Storyboard) -> Text {
  game = replay.record.game
  var marks =
    "<path d='M{layout.left} {timeline_y}h{full_width}' stroke='#e6dcc4' stroke-width='2'/>\n"
  for index, gap in replay.gaps {
    scene = film.scenes[index]
    match gap {
      :explained(explanation) => for at, turn in explanation.turns {
        (x, length) = extent(film, scene.turns[at])
        color = game.side_of(turn.move.symbol).color

        // A short mark is thinner, so that a guess still has room for its dashes.
        stroke = svg.trail_stroke(color.trail, min(4.0, length / 7.0), turn.certainty)
        marks.add(
          "<path d='M{number(x + length * 0.08)} {timeline_y}h{number(length * 0.84)}' {stroke}/>\n"
        )
      }
      :cut(_) => {
        (x, length) = extent(film, scene.span)
        box = "x='{number(x)}' y='{timeline_y - 9.0}' width='{number(length)}' height='18' rx='4'"
        label = Label { size: 12.0, room: length, anchor: :middle, fill: svg.paper, is_bold: true }
        marks.add(
          "<rect {box} fill='{svg.alarm}'/>{label.at(x + length / 2.0, timeline_y + 4.0, "CUT")}\n"
        )
      }
    }
  }

  sweep =
    "<animateMotion path='M0 0h{full_width}' {svg.timing(Span { from: 0, until: film.length })}/>"
  playhead = "<path d='M{layout.left} {timeline_y - 11.0}l-6 -10h12z' fill='{ink}'>{sweep}</path>\n"
  "{marks}{snapshot_marks(names, film)}{playhead}"
}

fn snapshot_marks(names: Names, film: Storyboard) -> Text {
  var marks = "", labeled_to = 0.0
  for index, name in names.snapshots {
    (start, length) = extent(film, film.snapshots[index])
    x = start + length / 2.0
    size = number(min(length / 2.0, 8.0))
    outline = "M{number(x)} {timeline_y}m0 -{size}l{size} {size}l-{size} {size}l-{size} -{size}z"
    marks.add("<path d='{outline}' fill='{gold}'/>")

    // In a crowded timeline, a label is left out if it would run into the one before.
    room = min(110.0, 2.0 * min(x, 2.0 * layout.left + full_width - x) - 8.0)
    label = Label { ..note, size: 12.0, room, anchor: :middle }
    half = label.width(name) / 2.0
    if x - half >= labeled_to {
      marks.add("{label.at(x, timeline_y + 28.0, name)}\n")
      labeled_to = x + half + 6.0
    }
  }

  marks
}

// Returns where a span begins on the timeline, and how long it is there.
fn extent(film: Storyboard, span: Span) -> (F64, F64) {
  scale = full_width / F64(film.length)
  (layout.left + F64(span.from) * scale, F64(span.length()) * scale)
}
