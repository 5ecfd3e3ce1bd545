// The board: its spaces, and the lines along which pieces step and jump.

// A space's place in Board.spaces.
pub type Space = Size

pub type Coordinate = i32

// x grows to the right, and y grows upward.
pub data Place { name: Text, x: Coordinate, y: Coordinate }

// A jump passes over a neighbor, to the next space on the same line.
pub data Jump { over: Space, to: Space }

pub data Exits { neighbors: List<Space> = [], jumps: List<Jump> = [] }

pub table Direction | word: Str    | is_diagonal: Bool {
  up                | "up"         | false
  down              | "down"       | false
  left              | "left"       | false
  right             | "right"      | false
  up_left           | "up-left"    | true
  up_right          | "up-right"   | true
  down_left         | "down-left"  | true
  down_right        | "down-right" | true
}

pub type BoardError = name_taken(Text) | spot_taken(Text) | line_repeats(Text) | line_too_short

BoardError is Shown {
  fn text(self) -> Text {
    match self {
      :name_taken(name) => "there's already a space named {name}"
      :spot_taken(name) => "the space {name} is already at that spot"
      :line_repeats(name) => "this line passes through {name} twice"
      :line_too_short => "a line needs two spaces, and a ring needs three"
    }
  }
}

pub type Board {
  pub readonly spaces: List<Place> = [],
  pub readonly exits: List<Exits> = [],
  by_name: Map<Text, Space> = Map(),
  by_spot: Map<(Coordinate, Coordinate), Space> = Map(),
}
  // Every line runs both ways.
  claim every from in 0..@exits.size {
    every to in @exits[from].neighbors { to < @exits.size and @exits[to].neighbors.has(from) }
  }
  claim every from in 0..@exits.size {
    every jump in @exits[from].jumps {
      jump.to < @exits.size and @exits[jump.to].jumps.has(Jump { over: jump.over, to: from })
    }
  }

pub fn Board.new() -> Board { Board {} }

pub fn Board.find(self, name: Str) -> Space? { try @by_name.get(name) }

pub fn Board.name(self, space: Space) -> Str { @spaces[space].name }

pub fn Board.add_space(edit self, take place: Place) {
  if @by_name.has(place.name) { fail BoardError.name_taken(place.name) }
  if @by_spot.get((place.x, place.y)) is some(other) { fail BoardError.spot_taken(@name(other)) }
  @by_name[place.name] = @spaces.size
  @by_spot[(place.x, place.y)] = @spaces.size
  @spaces.push(place)
  @exits.push(Exits {})
}

// Connects each space to the next, in both directions. A line that ends where it began is a ring.
pub fn Board.add_line(edit self, line: [Space]) {
  if line.size < 2 { fail BoardError.line_too_short }
  is_ring = line[0] == line[line.size - 1]
  stops = if is_ring { line[1..] } else { line }
  if is_ring and stops.size < 3 { fail BoardError.line_too_short }
  var seen = Set<Space>()
  for stop in stops {
    if seen.has(stop) { fail BoardError.line_repeats(@name(stop)) }
    seen.add(stop)
  }

  for at in 1..line.size {
    @exits[line[at - 1]].neighbors.push_unique(line[at])
    @exits[line[at]].neighbors.push_unique(line[at - 1])
  }

  for at in 2..line.size { @add_jump(line[at - 2], line[at - 1], line[at]) }
  if is_ring { @add_jump(line[line.size - 2], line[0], line[1]) }
}

fn Board.add_jump(edit self, one_end: Space, over: Space, other_end: Space) {
  @exits[one_end].jumps.push_unique(Jump { over, to: other_end })
  @exits[other_end].jumps.push_unique(Jump { over, to: one_end })
}

// Any slant counts as a diagonal. This is none from a space to itself.
pub fn Board.direction(self, from: Space, to: Space) -> Direction? {
  across = Int(@spaces[to].x) - @spaces[from].x
  rise = Int(@spaces[to].y) - @spaces[from].y
  match (across.sign(), rise.sign()) {
    (0, 1) => :up
    (0, -1) => :down
    (-1, 0) => :left
    (1, 0) => :right
    (-1, 1) => :up_left
    (1, 1) => :up_right
    (-1, -1) => :down_left
    (1, -1) => :down_right
    else => none
  }
}

// Returns the spaces as they're read on paper: from the top row down, and from left to right.
pub fn Board.rows(self) -> List<List<Space>> {
  var order = List.filled_by(@spaces.size, space => Space(space))
  order.sort_by(space => (-Int(@spaces[space].y), @spaces[space].x))
  order.group_by(space => @spaces[space].y).values()
}
