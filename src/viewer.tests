// Reads an SVG back as a viewer would, into what's on screen from moment to moment. It knows
// nothing of the storyboard or the layout, and finds the spaces by the circles that are drawn.

data Element { tag: Text, attributes: Map<Text, Text>, text: Text, children: List<Element> = [] }

fn parse(svg: Str) -> Element {
  var open: List<Element> = [Element { tag: "", attributes: Map(), text: "" }]
  for piece in svg[1..].split('<') {
    (inside, some(text)) = piece.cut('>') else panic("a tag isn't closed")
    if not inside.starts_with("/") {
      (tag, rest) = inside.cut(' ')
      var attributes = Map<Text, Text>()
      for pair in (rest else "").split('\'').list().chunks(2) {
        if pair is [name, value] { attributes[name.trim().trim_suffix("=")] = value }
      }

      open.push(Element { tag, attributes, text })
    }

    if inside.starts_with("/") or inside.ends_with("/") {
      closed = open.pop() else panic("a tag isn't open")
      open[open.size - 1].children.push(closed)
    }
  }

  open[0].children[0]
}

fn Element.get(self, name: Str) -> Text { @attributes.get(name) else "" }

// Returns the elements at any depth, this one first.
fn Element.all(self) -> List<read Element> {
  var found: List<read Element> = [self]
  for child in @children { found.append(child.all()) }
  found
}

fn Element.find(self, tag: Str) -> Element? { try @all().first_where(each => each.tag == tag) }

fn Element.layer(self, id: Str) -> read Element {
  @children.first_where(child => child.get("id") == id) else panic("there's no layer {id}")
}

fn Element.words(self) -> List<Text> {
  @all().filter(each => each.tag == "text").map(each => each.text)
}

const separators = ascii_set_where(c => c is not ('0'..='9' | '.' | '-'))

fn Element.numbers(self, name: Str) -> List<F64> {
  @get(name).split_in(separators).filter_map(word => word.to_float())
}

const divider = "#e6dcc4"

// It's none for anything but a line that stands for a move.
fn Element.is_dashed(self) -> Bool? {
  if @tag != "path" or @get("stroke") == "" or @get("stroke") == divider { return none }
  @numbers("stroke-dasharray") is [_, gap] and gap > 0.0
}

// Returns when an animation begins and ends.
fn Element.times(self) -> (F64, F64)? {
  begin = try (try @attributes.get("begin")).strip_prefix("clock.begin+")
  from = try (try begin.strip_suffix("ms")).to_float()
  length = try (try @get("dur").strip_suffix("ms")).to_float()
  if length <= 0.0 {
    panic("a browser never ends an animation that has no length")
  }

  (from, from + length)
}

// Applies the animations that are running, and leaves out the others and all that's hidden.
fn Element.at(self, time: F64) -> Element? {
  var attributes = copy @attributes
  for child in @children {
    (from, until) = child.times() else continue
    if not from <= time < until { continue }
    if child.tag == "set" { attributes[child.get("attributeName")] = child.get("to") }
    if child.tag == "animate" {
      attributes[child.get("attributeName")] = "{child.value((time - from) / (until - from))}"
    }
  }

  if attributes.get("display") == "none" { return none }
  if @times() is some((from, until)) and not from <= time < until { return none }
  Element {
    tag: @tag,
    attributes,
    text: @text,
    children: @children.filter_map(each => each.at(time)),
  }
}

fn Element.value(self, share: F64) -> F64 {
  values = @numbers("values")
  var keys = @numbers("keyTimes")
  if keys.is_empty() {
    keys = List.filled_by(values.size, at => F64(at) / F64(values.size - 1))
  }

  at = keys.count(key => key <= share) - 1
  values[at] + (values[at + 1] - values[at]) * (share - keys[at]) / (keys[at + 1] - keys[at])
}

// A curve between two spaces. `points` has x and y for its start, its control point and its end.
pub data Curve { from: Size, to: Size, points: List<F64> }

fn Curve.point(self, share: F64) -> (F64, F64) {
  (a, b, c) = ((1.0 - share).powi(2), 2.0 * share * (1.0 - share), share.powi(2))
  (
    a * @points[0] + b * @points[2] + c * @points[4],
    a * @points[1] + b * @points[3] + c * @points[5],
  )
}

pub fn Curve.distance(self, point: (F64, F64)) -> F64 {
  var least = F64.infinity()
  for step in 0..1000 {
    (x, y) = @point(F64(step) / 1000.0)
    least = min(least, (point.0 - x).hypot(point.1 - y))
  }

  least
}

// The box is its x, y, width and height.
pub fn Curve.stays_within(self, box: [F64]) -> Bool {
  List.filled_by(100, step => @point(F64(step) / 100.0)).all(((x, y)) => {
    box[0] <= x <= box[0] + box[2] and box[1] <= y <= box[1] + box[3]
  })
}

// Whether its ends and its middle are within a pixel of the other curve.
pub fn Curve.runs_along(self, other: Curve) -> Bool {
  [0.0, 0.5, 1.0].all(share => other.distance(@point(share)) < 1.0)
}

pub data Stroke { curve: Curve, color: Text, width: F64, is_dashed: Bool }

// Whether no part of it stands clear of the other.
pub fn Stroke.lies_on(self, other: Stroke) -> Bool {
  [0.0, 0.25, 0.5, 0.75, 1.0].all(share => other.curve.distance(@curve.point(share)) < @width)
}

pub data Trail { strokes: List<Stroke>, is_faint: Bool }

// `resting` has a dot for an empty space, and `lifted` has spaces with their pieces.
pub data Frame {
  resting: List<u8>,
  moving: List<(u8, Curve)> = [],
  lifted: List<(Size, u8)> = [],
  trails: List<Trail>,
  board: List<F64>,
  names: List<Text>,
  centers: List<(F64, F64)>,
  banner: List<Text>,
  curtain: List<Text>,
  is_board_hidden: Bool,
  panel: List<Text>,
  panel_dashes: List<Bool>,
  key_and_timeline_dashes: List<Bool>,
}

// Returns a frame for each time that an animation begins or ends, through one loop of the replay.
pub fn watch(svg: Str) -> List<Frame> {
  root = parse(svg)
  clock = root.find("set") else panic("there's no clock")
  if clock.get("id") != "clock" or clock.get("begin") != "0s;clock.end" { panic("it doesn't loop") }
  var times = root.all().filter_map(each => each.times()).flat_map(span => [0.0, span.0, span.1])
  times.sort()
  times.dedup()
  if times.pop() != clock.numbers("dur")[0] { panic("the clock doesn't end with the replay") }
  times.map(time => frame(root.at(time) else panic("the picture is hidden")))
}

fn frame(screen: Element) -> Frame {
  circles = screen.layer("board").all().filter(each => each.tag == "circle")
  spaces = Spaces { centers: circles.map(each => (each.numbers("cx")[0], each.numbers("cy")[0])) }
  panels = screen.children.filter(each => each.tag == "g" and each.get("id") == "")
  wood = screen.layer("board").find("rect") else panic("there's no board")
  var seen = Frame {
    resting: List.filled(circles.size, u8('.')),
    trails: screen.layer("trails").children.map(group => spaces.trail(group)),
    board: ["x", "y", "width", "height"].map(name => wood.numbers(name)[0]),
    names: screen.layer("board").words(),
    centers: spaces.centers,
    banner: screen.layer("snapshots").words(),
    curtain: screen.layer("cuts").words(),
    is_board_hidden: is_board_hidden(screen),
    panel: panels.flat_map(each => each.words()),
    panel_dashes: panels.flat_map(panel => panel.all().filter_map(each => each.is_dashed())),
    key_and_timeline_dashes: screen.children.filter_map(each => each.is_dashed()),
  }

  for sprite in screen.layer("pieces").children { seen.add_piece(spaces, sprite) }
  seen
}

fn is_board_hidden(screen: Element) -> Bool {
  layers = screen.children.map(each => each.get("id")).filter(id => id is "pieces" | "cuts")
  layers == ["pieces", "cuts"] and screen.layer("cuts").children.any(curtain => {
    curtain.get("opacity") == "1" and ["x", "y", "width", "height"].all(name => {
      curtain.find("rect")?.get(name) == screen.layer("board").find("rect")?.get(name)
    })
  })
}

fn Frame.add_piece(edit self, spaces: Spaces, sprite: Element) {
  symbol = (sprite.find("use") else panic("there's no piece")).get("href").trim_prefix("#piece-")[0]
  motion = sprite.find("animateMotion") else {
    space = spaces.under(sprite.children[sprite.children.size - 1].numbers("transform"))
    if @resting[space] != '.' { panic("two pieces rest on one space") }
    @resting[space] = symbol
    return
  }

  points = motion.numbers("path")
  if motion.get("path").has('v') {
    if points[2] >= 0.0 { panic("a captured piece doesn't rise") }
    if sprite.find("animate")?.numbers("values").last() != 0.0 { panic("it doesn't fade away") }
    @lifted.push((spaces.under(points), symbol))
  } else {
    if motion.get("keyPoints") != "0;1" { panic("a piece doesn't go from end to end") }
    @moving.push(
      (symbol, Curve { from: spaces.under(points), to: spaces.under(points[4..]), points })
    )
  }
}

data Spaces { centers: List<(F64, F64)> }

fn Spaces.under(self, point: [F64]) -> Size {
  @centers.find((point[0], point[1])) else panic("a piece is off the spaces")
}

fn Spaces.nearest(self, point: [F64]) -> Size {
  @centers.find_min_by(((x, y)) => (x - point[0]).hypot(y - point[1])) else panic("no spaces")
}

fn Spaces.trail(self, group: Element) -> Trail {
  strokes = group.children.filter(each => each.tag == "path").map(path => {
    points = path.numbers("d")
    Stroke {
      curve: Curve { from: @nearest(points), to: @nearest(points[4..]), points },
      color: path.get("stroke"),
      width: path.numbers("stroke-width")[0],
      is_dashed: path.is_dashed() == true,
    }
  })

  Trail { strokes, is_faint: group.get("opacity") != "" }
}

// Returns every line of text, whenever it's shown.
pub fn lines(svg: Str) -> List<Text> { parse(svg).words() }

// Splits a line as Unicode's bidirectional algorithm does: into what's isolated, each part of which
// is laid out by itself, and the rest, in which a part counts as a neutral sign. The isolating
// characters are left out.
pub fn isolates(line: Str) -> (List<Text>, Text) {
  var parts = List<Text>(), rest = "", depth = 0
  for char in line.chars {
    match char {
      '\u{2066}'..='\u{2068}' => {
        if depth == 0 { parts.push("") }
        depth += 1
      }
      '\u{2069}' => depth = max(depth - 1, 0)
      else => if depth == 0 { rest.push_char(char) } else { parts[parts.size - 1].push_char(char) }
    }
  }

  (parts, rest)
}

// Regular and bold widths in thousandths of the font's size, as Chromium measures them in
// Liberation Sans, which has those of Helvetica and Arial.
pub const glyphs: List<(Text, Int, Int)> = [
  ("ijl", 222, 278),
  ("|", 260, 280),
  (" ,./I·", 278, 278),
  ("!:;[]ft", 278, 333),
  ("()-`", 333, 333),
  ("r", 333, 389),
  ("*", 389, 389),
  ("^", 469, 584),
  ("z", 500, 500),
  ("Jcksvxy", 500, 556),
  ("$0123456789_ae", 556, 556),
  ("?Lbdghnopqu", 556, 611),
  ("+=~×", 584, 584),
  ("FTZ", 611, 611),
  ("EPSVXYÉ", 667, 667),
  ("ABK", 667, 722),
  ("Д", 677, 712),
  ("CDHNRU", 722, 722),
  ("w", 722, 778),
  ("Ω", 748, 802),
  ("◆", 769, 769),
  ("GOQО", 778, 778),
  ("MΜ", 833, 833),
  ("m", 833, 889),
  ("Ψ", 835, 809),
  ("%", 889, 889),
  ("Ш", 917, 1005),
  ("Ж", 923, 904),
  ("Щ", 938, 1019),
  ("W", 944, 944),
  ("→ÆŒ", 1000, 1000),
  ("Ю", 1010, 1031),
  ("@", 1015, 975),
]

pub data Lettering { text: Text, left: F64, right: F64, y: F64, size: F64 }

// Returns where each line of text begins and ends, if its characters are all among the glyphs.
pub fn letterings(svg: Str) -> List<Lettering> {
  parse(svg).all().filter(each => each.tag == "text").filter_map(line => {
    var thousandths = 0
    for char in line.text.chars {
      (_, regular, bold) = try glyphs.first_where(glyph => glyph.0.contains("{char}"))
      thousandths += if line.get("font-weight") == "bold" { bold } else { regular }
    }

    size = line.numbers("font-size")[0]
    width = size * F64(thousandths) / 1000.0
    left = line.numbers("x")[0] - match line.get("text-anchor") {
      "middle" => width / 2.0
      "end" => width
      else => 0.0
    }

    Lettering { text: line.text, left, right: left + width, y: line.numbers("y")[0], size }
  })
}
