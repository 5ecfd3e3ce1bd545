// What's remembered of a gap.
import ./game { Move }

pub type TurnCount = Int where 0 <= it <= 1000

// Both ends are included.
pub data TurnRange { fewest: TurnCount, most: TurnCount }

pub data Notes { turns: TurnRange? = none }

pub fn Notes.is_too_few(self, turns: Size) -> Bool {
  @turns is some(range) and turns < range.fewest
}

pub fn Notes.is_too_many(self, turns: Size) -> Bool { @turns is some(range) and turns > range.most }

// What README.md's notes mean, for claims to use.
pub spec fn Notes.fit(self, moves: [Move]) -> Bool { @allow(moves.size) }

pub spec fn Notes.allow(self, turns: Int) -> Bool {
  if @turns is some(range) { range.fewest <= turns <= range.most } else { true }
}
