// Reads the sections of a record that describe the game: its board, sides and pieces.
import ./board { Board, Coordinate, Direction, Place, Space }
import ./drawing
import ./game { Color, Game, Manner, Piece, Rule, Side, SideIndex, Whom }
import ./outline { Line, Mistake, Section }

pub fn read_game(sections: [Section]) -> Game {
  board = read_board(sections)
  sides = read_sides(sections)
  pieces = read_pieces(sections, sides)
  var must_capture = false
  for section in outline.only(sections, "captures") {
    if section.rest() != "required" { fail section.heading.mistake("expected: captures required") }
    must_capture = true
  }

  Game { board, sides, pieces, must_capture }
}

pub fn find_space(board: Board, name: Str, line: Line) -> Space {
  board.find(name) else fail line.mistake("there's no space named {name}")
}

pub fn find_side(sides: [Side], name: Str, line: Line) -> SideIndex {
  sides.find_where(side => side.name == name) else fail line.mistake("there's no side named {name}")
}

fn read_board(sections: [Section]) -> Board {
  var board = Board.new()
  if outline.at_most_one(sections, "board") is some(section) {
    if section.rest() != "" {
      fail section.heading.mistake("draw the board on the lines below")
    }

    board = drawing.read_board(section.body)
  }

  for section in outline.only(sections, "space") {
    place = read_place(section.heading)
    board.add_space(place) catch e { fail section.heading.mistake("{e}") }
  }

  for section in outline.only(sections, "line") {
    stops = section.heading.words()[1..].map(name => find_space(board, name, section.heading))
    board.add_line(stops) catch e { fail section.heading.mistake("{e}") }
  }

  if board.spaces.is_empty() {
    fail Mistake { line: none, message: "the board has no spaces" }
  }

  board
}

fn read_place(line: Line) -> Place {
  [_, name, x, y] = line.words() else fail line.mistake("expected: space NAME X Y")
  Place { name, x: read_coordinate(x, line), y: read_coordinate(y, line) }
}

fn read_coordinate(word: Str, line: Line) -> Coordinate {
  number = word.to_int() else fail line.mistake("{word} isn't a whole number")
  Coordinate.of(number) else fail line.mistake("{word} is too far out")
}

fn read_sides(sections: [Section]) -> List<Side> {
  var sides = List<Side>()
  for section in outline.only(sections, "side") {
    line = section.heading
    [_, name, word] = line.words() else fail line.mistake("expected: side NAME COLOR")
    color = Color.from_name(word)
      else fail line.mistake("choose a color from {Color.all.map(each => each.name).join(", ")}")

    if sides.any(side => side.name == name) { fail line.mistake("{name} is already a side") }
    sides.push(Side { name, color })
  }

  if sides.is_empty() {
    fail Mistake { line: none, message: "the game has no sides" }
  }

  sides
}

fn read_pieces(sections: [Section], sides: [Side]) -> List<Piece> {
  var pieces = List<Piece>()
  for section in outline.only(sections, "piece") {
    line = section.heading
    [_, letter, name, "of", side] =
      line.words() else fail line.mistake("expected: piece LETTER NAME of SIDE")

    if letter.size != 1 or letter[0] is not ('A'..='Z' | '0'..='9') {
      fail line.mistake("a piece is written as one capital letter or digit, and not as {letter}")
    }

    symbol = letter[0]
    if pieces.any(piece => piece.symbol == symbol) {
      fail line.mistake("{letter} is already a piece")
    }

    pieces.push(Piece {
      symbol,
      name,
      side: find_side(sides, side, line),
      rules: read_rules(section.body),
    })
  }

  for index, side in sides {
    if not pieces.any(piece => piece.side == index) {
      fail outline.only(sections, "side")[index].heading.mistake("no piece belongs to {side.name}")
    }
  }

  pieces
}

fn read_rules(lines: [Line]) -> List<Rule> {
  var rules = List<Rule>()
  for line in lines {
    rule = read_rule(line)

    // Two rules of one manner could list a move twice, and it would count as two explanations.
    if rules.any(other => other.manner == rule.manner) {
      fail line.mistake("this piece already has a rule for {rule.manner.words}")
    }

    rules.push(rule)
  }

  rules
}

fn read_rule(line: Line) -> Rule {
  words = line.words()
  opening = words.first_items(if words[0] == "capture" { 3 } else { 1 })
  manner = Manner.all.first_where(each => each.words == opening.join(" ")) else fail line.mistake(
    "a rule begins with one of: {Manner.all.map(each => each.words).join(", ")}"
  )

  var directions = List<Direction>(), whom: Whom? = none, chains = false
  for word in words[opening.size..] {
    named = directions_named(word)
    if not named.is_empty() {
      directions.extend(named)
    } else if word == "chain" and manner.jumps {
      chains = true
    } else if Whom.from_name(word) is some(chosen) and manner != :step and whom is none {
      whom = chosen
    } else {
      fail line.mistake("{word} doesn't belong in this rule for {manner.words}")
    }
  }

  Rule {
    manner,
    directions: if directions.is_empty() { Direction.all } else { directions },
    whom: whom else (if manner.captures { :enemies } else { :anyone }),
    chains,
  }
}

fn directions_named(word: Str) -> List<Direction> {
  Direction.all.filter(each => {
    word == each.word or word == (if each.is_diagonal { "diagonal" } else { "straight" })
  })
}
