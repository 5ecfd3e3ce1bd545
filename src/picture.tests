import random
import ./game { Game, Move, play }
import ./model
import ./record { Record }
import ./replay { Cut, Explanation }
import ./search { Limits }
import ./viewer { Curve, Frame, Trail }

// Watches the whole SVG, which has to show each snapshot in turn, with its gap between them.
fn check_picture(inferred: Replay) {
  (game, snapshots) = (inferred.record.game, inferred.record.snapshots)
  frames = viewer.watch(draw(inferred))
  expect frames[0].names == game.board.spaces.map(place => place.name)
  turns = inferred.gaps.flat_map(gap => if gap is :explained(each) { each.turns } else { [] })
  expect frames[0].key_and_timeline_dashes
    == [false, true] + turns.map(turn => turn.certainty == :guess)
  check_opening(frames[0].panel, wording.listing(inferred), turns)
  parts = frames.chunks_by(frame => frame.banner.is_empty()).list()
  expect parts.size == 2 * snapshots.size - 1
  for index, snapshot in snapshots {
    for frame in parts[2 * index] {
      expect frame.banner == ["◆ As written down: {snapshot.label}"]
      expect frame.resting == snapshot.position
      expect frame.moving.is_empty() and frame.lifted.is_empty() and frame.curtain.is_empty()
      expect frame.trails.all(trail => trail.is_faint)
      played = if inferred.gaps.get(index - 1) is some(:explained(each)) { each.turns } else { [] }
      check_trails(game, frame.trails, played)
      check_dashes_show(frame.trails)
    }
  }

  for index, gap in inferred.gaps {
    scene = parts[2 * index + 1]
    heading = "{snapshots[index].label} → {snapshots[index + 1].label}"
    expect scene.all(frame => frame.panel[0] == heading)
    expect scene[0].resting == snapshots[index].position
    expect scene[scene.size - 1].resting == snapshots[index + 1].position
    match gap {
      :explained(explanation) => check_moves(inferred.record, scene, explanation)
      :cut(cut) => check_cut(inferred.record, scene, heading, cut)
    }
  }
}

// The list calls the same moves guesses as the picture does, and the opening count goes by them.
fn check_opening(panel: [Text], listing: [Text], turns: [Turn]) {
  guesses = listing.filter(line => line.ends_with(")")).map(line => line.contains(" (guess"))
  expect guesses == turns.map(turn => turn.certainty == :guess)
  expect panel[1]
    == guesses.count(is_guess => not is_guess).with_noun("certain move", "certain moves")
  expect panel[2] == guesses.count(is_guess => is_guess).with_noun("guess", "guesses")
}

fn check_cut(playtest: Record, scene: [Frame], heading: Text, cut: Cut) {
  for at, frame in scene {
    expect frame.curtain == ["CUT", heading, wording.cut_words(wording.plain_names(playtest), cut)]
    expect frame.trails.is_empty() and frame.moving.is_empty() and frame.lifted.is_empty()
    if at > 0 and frame.resting != scene[at - 1].resting { expect frame.is_board_hidden }
  }
}

fn check_moves(playtest: Record, scene: [Frame], explanation: Explanation) {
  expect scene.all(frame => frame.curtain.is_empty())
  if explanation.turns.is_empty() {
    expect scene is [Frame { moving: [], lifted: [], trails: [], .. }]
    return
  }

  // A turn begins when its trail appears.
  turns = scene.chunks_by(frame => frame.trails.size).list()
  expect turns.size == explanation.turns.size
  var position = copy scene[0].resting
  for at, turn in explanation.turns {
    for frame in turns[at] {
      check_trails(playtest.game, frame.trails, explanation.turns[..at + 1])
      expect frame.trails.map(trail => trail.is_faint) == List.filled(at, true) + [false]
      check_caption(playtest, frame.panel.last_items(3), at + 1, turn)
      expect frame.panel_dashes.last() == (turn.certainty == :guess)
      expect frame.panel[1].ends_with("leave other ways open.") == explanation.has_open_ways
    }

    check_move(turns[at], position, turn.move)
    position = play(position, turn.move)
  }
}

fn legs(move: Move) -> List<(Size, Size)> {
  stops = [move.from] + move.hops.map(hop => hop.to)
  List.filled_by(move.hops.size, at => (stops[at], stops[at + 1]))
}

fn check_trails(game: Game, trails: [Trail], turns: [Turn]) {
  expect trails.size == turns.size
  for at, turn in turns {
    expect trails[at].strokes.map(stroke => (stroke.curve.from, stroke.curve.to)) == legs(turn.move)
    for stroke in trails[at].strokes {
      expect stroke.is_dashed == (turn.certainty == :guess)
      expect stroke.color == game.sides[game.piece(turn.move.symbol).side].color.trail
    }
  }
}

fn check_dashes_show(trails: [Trail]) {
  strokes = trails.flat_map(trail => trail.strokes)
  for stroke in strokes {
    if stroke.is_dashed {
      expect strokes.all(other => other.is_dashed or not stroke.lies_on(other))
    }
  }
}

fn check_caption(playtest: Record, row: [Text], count: Int, turn: Turn) {
  (game, names) = (playtest.game, wording.plain_names(playtest))
  side = game.sides[game.piece(turn.move.symbol).side]
  expect row[0] == "{count}" and row[1] == "{side.name}: {wording.move_words(names, turn.move)}"
  verdict = match turn.certainty {
    :certain => "certain"
    :certain_in_some_order => "certain, order guessed"
    :guess => "guess"
  }

  expect row[2].cut_text(" · ").0
    == verdict + (if turn.is_remembered { ", remembered" } else { "" })
}

// The piece travels along its trail, each one that it captures is lifted, and no other stirs.
fn check_move(frames: [Frame], before: [Symbol], move: Move) {
  after = play(before, move)
  expect frames[0].resting == before and frames[frames.size - 1].resting == after
  var traveled = List<(Size, Size)>(), lifted = List<(Size, Symbol)>(), others = copy before
  others[move.from] = '.'
  for frame in frames {
    for (symbol, curve) in frame.moving {
      if traveled.last() != (curve.from, curve.to) { traveled.push((curve.from, curve.to)) }
      expect symbol == move.symbol and frame.moving.size == 1
      expect frame.trails[frame.trails.size - 1].strokes[traveled.size - 1].curve.runs_along(curve)
      expect curve.stays_within(frame.board)
      if move.hops[traveled.size - 1].over is some(over) {
        check_passing(curve, over, frame.centers)
      }
    }

    for (space, symbol) in frame.lifted {
      if lifted.has((space, symbol)) { continue }
      expect move.hops[traveled.size - 1].capture?.space == space
      lifted.push((space, symbol))
      others[space] = '.'
    }

    expect frame.resting
      == if traveled.is_empty() { before } else if frame.moving.is_empty() { after } else { others }
  }

  expect traveled == legs(move)
  expect lifted == move.hops.filter_map(hop => hop.capture.map(each => (each.space, each.symbol)))
}

// A jump comes nearer to the space that it passes than halfway from there to any other.
fn check_passing(curve: Curve, over: Size, centers: [(F64, F64)]) {
  (x, y) = centers[over]
  miss = curve.distance((x, y))
  for space, other in centers {
    if space != over { expect miss < (other.0 - x).hypot(other.1 - y) / 2.0 }
  }
}

test "the SVG of a random playtest shows its snapshots, moves and cuts, and nothing else" (
  seed: u32,
) {
  var rng = random.new(seed)
  world = model.random_world(edit rng)
  var playtest = world.each_playtest(edit rng)
  for index, edit snapshot in playtest.snapshots { snapshot.label = "Shot {index}" }
  check_picture(replay.infer(playtest, Limits { turns: 4, effort: 100_000 }))
}

const examples = embed "../examples/"

test "the SVGs of the examples show their replays, with rings and chains of captures" {
  for (_, bytes) in examples {
    check_picture(replay.infer(record.parse(bytes.utf8_lossy()), Limits {
      turns: 10,
      effort: 100_000,
    }))
  }
}

test "the SVG shows a gap whose moves take a second page, and each kind of cut" {
  row = "board\n {"o-".repeat(9)}o\n"
  sides = ["A", "B"].map(name => "side {name} red\npiece {name} ant of {name}\n step\n").join("")
  shots = ["A........B", ".......A.B", "AA.......B", "A.A......B", "A..A.....B"]
  playtest = record.parse(row + sides + shots.map(shot => "snapshot\n {shot}\n").join(""))
  long = replay.infer(playtest, Limits { turns: 13, effort: 100_000 })
  expect long.gaps is [:explained(first), :cut(:piece_appears(_)), ..] and first.turns.size == 13
  short = replay.infer(playtest, Limits { turns: 1, effort: 100_000 })
  expect short.gaps is [:cut(:too_far(_)), _, _, :cut(:out_of_turn)]
  hurried = replay.infer(playtest, Limits { turns: 13, effort: 3 })
  expect hurried.gaps is [:cut(:gave_up(_)), ..]
  for inferred in [long, short, hurried] { check_picture(inferred) }
}

test "a jump round a ring passes the piece that it takes, and not one inside the ring" {
  pond = (examples.first_where(((name, _)) => name == "lily-pond.txt")
    else panic("no pond")).1.utf8_lossy()
  shots = "snapshot\n N at SE\n F at NE\n H at ne\nsnapshot\n N at N\n H at ne"
  playtest = record.parse("{pond.cut_text("snapshot").0}{shots}")
  frames = viewer.watch(draw(replay.infer(playtest, Limits { turns: 1, effort: 1000 })))
  last = frames[frames.size - 1]
  [to_frog, to_heron] = ["NE", "ne"].map(name => {
    last.trails[0].strokes[0].curve.distance(
      last.centers[last.names.find(name) else panic("no such space")]
    )
  }) else panic("two names")

  expect to_frog < to_heron
}

test "a jump along a line of any shape passes its piece, and stays on the board" {
  (x, y) = (each(-9, -1, 1, 4, 8, 10, 20), each(-20, -5, -1, 0, 1, 5, 20))
  board = "space a 0 0\nspace b {x} {y}\nspace c 9 0\nline a b c\n"
  shots = "snapshot\n A at a b\nsnapshot\n A at b c"
  playtest = record.parse("{board}side A red\npiece A ant of A\n jump\n{shots}")
  inferred = replay.infer(playtest, Limits { turns: 1, effort: 1000 })
  expect inferred.gaps is [:explained(_)]
  check_picture(inferred)
}

test "a guess that follows a certain move's path has a trail of its own" {
  board = "board\n o-o-o-o\n   | |\n   o-o\nside A black\n"
  pieces = "piece B bee of A\n step right\npiece A ant of A\n step right down\n"
  playtest = record.parse("{board}{pieces}snapshot\n AB..\n ..\nsnapshot\n ...B\n .A")
  frames = viewer.watch(draw(replay.infer(playtest, Limits { turns: 5, effort: 1000 })))
  strokes = frames[frames.size - 1].trails.flat_map(trail => trail.strokes)
  [bee, ant] = strokes.filter(each => each.curve is Curve { from: 1, to: 2, .. })
    else panic("both go from b2 to c2")
  expect ant.is_dashed and not bee.is_dashed
  expect not ant.lies_on(bee)
}

test "a guessed step or jump has its own trail, whether it goes with a certain one or against it" {
  rows = ["o-o-o-o-o-o-o", "    |   |", "    o   o", "    |   |", "    o-o-o"]
  (rule, posts) = each(("step", ""), ("jump", "b3 d3 f3 c2 e2 d1"))
  (way, from, to) = each(("right", "c3", "g3"), ("left", "g3", "c3"))
  var pieces: List<Text> = ["B bee of A\n {rule} {way}", "A ant of A\n {rule} right down"]

  // The piece that's listed first is moved first, and the bee mustn't block the ant's way right.
  if way == "left" { pieces.reverse() }
  board = "board\n {rows.join("\n ")}\n"
  side = "side A black\npiece P post of A\npiece {pieces.join("\npiece ")}\n"
  before = "snapshot\n A at a3\n B at {from}\n P at {posts}\n"
  after = "snapshot\n A at e1\n B at {to}\n P at {posts}\n"
  playtest = record.parse(board + side + before + after)
  inferred = replay.infer(playtest, Limits { turns: 10, effort: 100_000 })
  expect inferred.gaps is [:explained(gap)]
    and gap.turns.any(turn => turn.certainty == :guess and turn.move.to() == 4)
  check_picture(inferred)
}

test "a remembered move is solid among guesses, and is counted as certain" {
  pieces = ["A", "B"].map(name => "side {name} red\npiece {name} ant of {name}\n step\n").join("")
  shots = ["next A\n B...\n A...", "played B a2 b2\n .B..\n ..A.", ".B..\n ...A"]
  playtest =
    record.parse("board\n o-o-o-o\n o-o-o-o\n{pieces}snapshot\n {shots.join("\nsnapshot\n ")}")
  inferred = replay.infer(playtest, Limits { turns: 3, effort: 1000 })
  check_picture(inferred)
  frames = viewer.watch(draw(inferred))
  expect frames[0].panel[1..3] == ["2 certain moves", "4 guesses"]
  ending = frames.first_where(frame => frame.trails.size == 3) else panic("there are three turns")
  expect ending.trails.map(trail => trail.strokes[0].is_dashed) == [true, false, true]
  expect ending.panel.has("certain, order guessed, remembered")
}

// Draws a game that has each kind of caption. It has a name for the title, for each of two sides
// and their pieces, for three spaces, and then for four snapshots.
fn draw_with_names(names: [Text]) -> Text {
  [title, red, blue, ant, bee, a, b, c, ..] = names else panic("there are twelve names")
  board = "space {a} 0 0\nspace {b} 1 0\nspace {c} 2 0\nline {a} {b} {c}\n"
  sides = "side {red} red\nside {blue} blue\n"
  pieces = "piece A {ant} of {red}\n capture by jump\npiece B {bee} of {blue}\n step\n"
  var shots = ""
  for at, row in ["A.B", "..A", "A.B", "AB."] { shots.add("snapshot {names[8 + at]}\n {row}\n") }
  playtest = record.parse("title {title}\n{board}{sides}{pieces}{shots}")
  inferred = replay.infer(playtest, Limits { turns: 2, effort: 1000 })
  expect inferred.gaps is [:explained(_), :cut(:piece_appears(_)), :explained(_)]
  draw(inferred)
}

// Letters of Hebrew, Arabic, Thaana, N'Ko and Adlam, Arabic digits, presentation forms, and the
// controls that turn text round, which a name may leave open.
const right_to_left = "אשبيދߊ𞤀١٢שׁﻻ\u{200f}\u{202b}\u{202e}\u{2067}"

test "no name can turn round what's beside it, whatever its script" (seed: u32) {
  var rng = random.new(seed)
  turning = right_to_left.char_list()
  others = "a1!(\u{202c}\u{2066}\u{2069}".char_list()
  names = List.filled_by(12, index => {
    var chars = rng.sample(turning, rng.between(1, 2)) + rng.sample(others, rng.below(3))
    rng.shuffle(edit chars)
    "{chars.map(char => "{char}").join("")}{index}"
  })

  bare = names.map(name => name.char_list().filter(char => char is not '\u{2066}'..='\u{2069}'))
  plain = viewer.lines(draw_with_names(List.filled_by(12, index => "§{Char(u8('a' + index))}")))
  lines = viewer.lines(draw_with_names(names))
  expect lines.size == plain.size
  for at, line in lines {
    pieces = plain[at].split_text("§").list()
    (parts, rest) = viewer.isolates(line)
    expect parts.map(part => part.char_list()) == pieces[1..].map(piece => bare[piece[0] - 'a'])
    expect rest == pieces[0] + pieces[1..].map(piece => piece[1..]).join("")
  }
}

test "every label stays in its room, whatever its letters" (seed: u32) {
  var rng = random.new(seed)

  // A name has few kinds of letter, so that narrow ones don't make up for wide ones.
  names = List.filled_by(12, index => {
    letters = rng.sample(viewer.glyphs, 2).flat_map(glyph => glyph.0.replace(" ", "").char_list())
    chosen = List.filled_by(rng.between(1, 70), _ => "{letters[rng.below(letters.size)]}")
    "{chosen.join("")}{Char(u8('A' + index))}"
  })

  drawn = draw_with_names(names)
  lines = viewer.letterings(drawn)
  expect lines.size == viewer.lines(drawn).size
  var timeline_used_to = 0.0
  for line in lines {
    middle = (line.left + line.right) / 2.0
    (left, right) = if line.text is "A" | "B" {
      (-100.0, 100.0)  // a piece, before it's scaled
    } else if names[5..8].has(line.text) {
      (middle - 15.0, middle + 15.0)  // a space
    } else if line.y < layout.top {
      (28.0, 972.0)  // the title or a banner
    } else if line.y > 720.0 {
      (max(timeline_used_to, middle - 55.0), min(1000.0, middle + 55.0))  // the timeline's labels
    } else if line.y > layout.top + layout.side {
      (28.0, 972.0)  // a cut on the timeline
    } else if line.left < 612.0 {
      (58.0, 558.0)  // a cut's curtain
    } else {
      (620.0, 954.0)  // the panel
    }

    if line.y > 720.0 { timeline_used_to = line.right }

    // Places are written to two decimals.
    expect left - 0.01 <= line.left and line.right <= right + 0.01
  }
}
