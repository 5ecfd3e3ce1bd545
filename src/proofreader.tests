// A second reader of records, written from README.md and NOTES.md, which calls none of the program.
// It lists what a text says as plain facts, and notes every line that's wrong.

// A fault is a line's number, or none for something that's left out.
pub data Reading { facts: Set<Text> = Set(), faults: List<Int?> = [] }

data Row { number: Int, text: Text, words: List<Text>, below: List<Row> = [] }
data Spot { name: Text, x: Int, y: Int }

data Reader {
  reading: Reading = Reading {},
  spots: List<Spot> = [],
  sides: Map<Text, Int> = Map(),    // each one's line
  owners: Map<Text, Text> = Map(),  // each piece's side
}

// Each may use the names from those before it, wherever they are in the text.
const headings = ["title", "board", "space", "line", "side", "piece", "captures", "snapshot"]
const colors = ["red", "orange", "yellow", "green", "blue", "purple", "black", "white"]
const directions = ["up", "down", "left", "right", "up-left", "up-right", "down-left", "down-right"]

pub fn read(text: Str) -> Reading {
  var reader = Reader {}
  rows = reader.split(text)
  for heading in headings {
    found = rows.filter(row => row.words[0] == heading)
    for index, row in found { reader.section(row, index) }
    if heading == "title" and found.is_empty() { reader.note("title Playtest replay") }
    if heading == "snapshot" { reader.check(none, found.size >= 2) }
  }

  reader.check(none, reader.spots.size > 0 and reader.sides.size > 0)
  for side, line in copy reader.sides { reader.check(line, reader.owners.values().has(side)) }
  reader.reading
}

fn Reader.note(edit self, fact: Str) { @reading.facts.add(fact) }

fn Reader.check(edit self, line: Int?, is_right: Bool) {
  if not is_right { @reading.faults.push(line) }
}

fn Reader.split(edit self, text: Str) -> List<Row> {
  var rows = List<Row>()
  for index, line in text.split('\n').list() {
    row = Row {
      number: index + 1,
      text: line.trim_end(),
      words: line.words().map(word => "{word}"),
    }

    for odd_break in [
      "\r",
      "\u{b}",
      "\u{c}",
      "\u{1c}",
      "\u{1d}",
      "\u{1e}",
      "\u{85}",
      "\u{2028}",
      "\u{2029}",
    ] {
      @check(row.number, not row.text.contains(odd_break))
    }

    if line.is_blank() or row.words[0].starts_with("#") { continue }
    if line.starts_with(row.words[0]) {
      @check(row.number, headings.has(row.words[0]))
      rows.push(row)
    } else {
      @check(row.number, rows.size > 0)
      if rows.size > 0 { rows[rows.size - 1].below.push(row) }
    }
  }

  rows
}

fn Reader.section(edit self, row: Row, index: Int) {
  for line in row.below {
    @check(line.number, row.words[0] is "board" | "piece" | "snapshot")
  }

  match row.words {
    ["title", ..] if index == 0 => @note("title {row.words[1..].join(" ")}")
    ["board"] if index == 0 => @drawing(row.below)
    ["space", name, x, y] => match (x.to_int(), y.to_int()) {
      (some(across), some(up)) => @space(row.number, Spot { name, x: across, y: up })
      else => @check(row.number, false)
    }
    ["line", _, _, ..] => @line(row.number, row.words[1..])
    ["side", name, color] if colors.has(color) and not @sides.has(name) => {
      @sides[name] = row.number
      @note("side {index} {name} {color}")
    }
    ["piece", letter, name, "of", side] if @sides.has(side) and not @owners.has(letter) => {
      @check(row.number, letter.bytes is ['A'..='Z' | '0'..='9'])
      @owners[letter] = side
      @note("piece {letter} {name} {side}")
      for rule in row.below { @rule(letter, rule) }
    }
    ["captures", "required"] => @note("captures required")
    ["snapshot", ..] => @snapshot(row, index)
    else => @check(row.number, false)
  }
}

fn Reader.space(edit self, line: Int, take spot: Spot) {
  @check(line, i32.of(spot.x) is not none and i32.of(spot.y) is not none)
  @check(line, @spots.all(each => each.name != spot.name and (each.x, each.y) != (spot.x, spot.y)))
  @note("space {spot.name} {spot.x} {spot.y}")
  @spots.push(spot)
}

fn Reader.line(edit self, line: Int, names: [Text]) {
  is_ring = names.size > 3 and names[0] == names[names.size - 1]
  @check(line, Set.of(names).size == names.size - Int(is_ring))
  @check(line, names.all(name => @spots.any(spot => spot.name == name)))
  for way in [copy names, names.reversed()] {
    stops = if is_ring { way + [way[1]] } else { way }
    for at in 0..stops.size {
      for end in at + 2..=min(at + 3, stops.size) { @note("hop {stops[at..end].join(" ")}") }
    }
  }
}

const axes: [(Str, Int, Int)] = [("-", 1, 0), ("|", 0, 1), ("/*", 1, 1), (`\*`, 1, -1)]

fn Reader.drawing(edit self, rows: [Row]) {
  var marks = Map<(Int, Int), u8>(), names = Map<(Int, Int), Text>()
  for down, row in rows {
    for x, mark in row.text.bytes { marks[(x, -down)] = mark }
    @check(row.number, row.text.bytes.all(mark => ` o.-|/\*`.has(mark)))
  }

  spaces = marks.keys().filter(spot => marks[spot] is 'o' | '.')
  for (x, y) in spaces {
    column = Set.of(spaces.map(each => each.0)).count(each => each < x)
    name = "{Char(u8('a' + column))}{Set.of(spaces.map(each => each.1)).count(each => each <= y)}"
    names[(x, y)] = name
    left = spaces.map(each => each.0).min() else panic("this is one of them")
    @space(rows[-y].number, Spot { name, x: x - left, y: rows[-y + 1..].size })
  }

  for spot, mark in marks {
    for (links, right, up) in axes {
      ends = [1, -1].filter_map(way => {
        var end = (spot.0 + way * right, spot.1 + way * up), is_linked = links.has(mark)
        while marks.get(end) is some(next) and links.has(next) {
          (end, is_linked) = ((end.0 + way * right, end.1 + way * up), true)
        }

        if is_linked { "{try names.get(end)}" } else { none }
      })

      if links.has(mark) { @check(rows[-spot.1].number, ends.size == 2) }
      if ends is [one, other] {
        @line(0, if names.get(spot) is some(name) { [one, name, other] } else { ends })
      }
    }
  }
}

fn Reader.rule(edit self, letter: Str, row: Row) {
  captures = row.words is ["capture", "by", _, ..]
  words = row.words[if captures { 2 } else { 0 }..]
  manner = "rule {letter} {if captures { "capture by " } else { "" }}{words[0]}:"
  @check(row.number, words[0] is "step" | "jump")
  @check(row.number, not @reading.facts.any(fact => fact.starts_with(manner)))
  whom = words.filter(word => word is "friends" | "enemies" | "anyone")
  @check(row.number, whom.size <= Int(captures or words[0] == "jump"))
  for word in words[1..] {
    is_direction = directions.has(word) or word is "straight" | "diagonal"
    @check(row.number, is_direction or whom.has(word) or (word == "chain" and words[0] == "jump"))
  }

  named = directions.filter(each => {
    words.has(each) or words.has(if each.has('-') { "diagonal" } else { "straight" })
  })

  for each in directions {
    if named.is_empty() or named.has(each) { @note("{manner} {each}") }
  }

  @note("{manner} {whom.first() else (if captures { "enemies" } else { "anyone" })}")
  if words.has("chain") { @note("{manner} chain") }
}

fn Reader.snapshot(edit self, heading: Row, index: Int) {
  label = if heading.words.size > 1 { heading.words[1..].join(" ") } else { "Snapshot {index + 1}" }
  @note("snapshot {index} {label}")
  var drawn = List<(Int, List<u8>)>(), filled = Set<Text>(), has_next = false, is_listed = false
  var played = List<List<Text>>()
  for row in heading.below {
    marks = row.words.join("").bytes.filter(mark => not `-|/\*`.has(mark))
    if row.words[0] == "next" {
      @check(row.number, row.words is [_, side] and @sides.has(side) and not has_next)
      @note("next {index} {row.words[1..].join(" ")}")
      has_next = true
    } else if row.words[0] == "turns" {
      is_second = @reading.facts.any(fact => fact.starts_with("turns {index} "))
      @check(row.number, index > 0 and not is_second and turns(row.words, index) is not none)
      if turns(row.words, index) is some(fact) { @note(fact) }
    } else if row.words[0] == "played" {
      @check(row.number, index > 0 and @is_played(row.words))
      played.push(row.words)
      @note("{index} {played.size} {row.words.join(" ")}")
    } else if row.words is [letter, "at", ..] {
      @check(row.number, @owners.has(letter))
      is_listed = true
      for name in row.words[2..] {
        @check(row.number, @spots.any(spot => spot.name == name) and not filled.has(name))
        @note("at {index} {name} {letter}")
        filled.add(name)
      }
    } else if marks.size > 0 {
      drawn.push((row.number, marks))
    }
  }

  heights = Set.of(@spots.map(spot => spot.y)).keys().sorted().reversed()
  @check(heading.number, is_listed or drawn.size == heights.size)
  for at, (line, marks) in drawn {
    spots = @spots.filter(spot => spot.y == heights.get(at)).sorted_by(spot => spot.x)
    @check(line, not is_listed and marks.size == spots.size)
    for column, mark in marks {
      if mark is 'o' | '.' or column >= spots.size { continue }
      @check(line, @owners.has("{Char(mark)}"))
      @note("at {index} {spots[column].name} {Char(mark)}")
    }
  }

  @label(heading, index, played)
}

// Returns what a well-formed `turns` note says.
fn turns(words: [Text], index: Int) -> Text? {
  ends: List<Text> = match words {
    ["turns", count] => [count, count]
    ["turns", low, "to", high] => [low, high]
    else => return none
  }

  (low, high) = (try ends[0].to_int(), try ends[1].to_int())
  is_plain = ends.join("").bytes.all(mark => mark.is_digit())
  if is_plain and low <= high <= 1000 { "turns {index} {low} {high}" } else { none }
}

fn Reader.is_played(self, words: [Text]) -> Bool {
  words is ["played", letter, _, _, ..]
    and @owners.has(letter)
    and words[2..].all(name => @spots.any(spot => spot.name == name))
}

// A label may end like a line of its snapshot only if the snapshot says the same.
fn Reader.label(edit self, heading: Row, index: Int, played: [List<Text>]) {
  if heading.words.last_items(2) is ["next", side] and @sides.has(side) {
    @check(heading.number, @reading.facts.has("next {index} {side}"))
  }

  for from in 1..heading.words.size {
    ending = heading.words[from..]
    if @is_played(ending) { @check(heading.number, played.any(words => words == ending)) }
    fact = turns(ending, index) else continue
    @check(heading.number, @reading.facts.has(fact))
  }

  at = heading.words.find_last_where(word => word == "at") else return
  (letter, names) = (heading.words[at - 1], heading.words[at + 1..])
  if @owners.has(letter) and names.all(name => @spots.any(spot => spot.name == name)) {
    @check(heading.number, names.all(name => @reading.facts.has("at {index} {name} {letter}")))
  }
}
