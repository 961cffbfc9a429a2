// The records that the ledger saves. Earlier releases have written all of them, so see
// `stet doc SCHEMAS` before you change one, or move it to another module.
part of ledger

// A new hotel is at version 0.
pub type Version = Int where it >= 0

// `base_version` is the version of the grid that its author was looking at.
pub data Instruction { base_version: Version, cells: Selection, change: Change }
pub Instruction is Json

// What became of each cell that an edit selected, at the time.
pub data Receipt {
  version: Version,
  applied: List<Selection>,
  held: List<Selection>,
  unpriced: List<Selection>,
}

pub Receipt is Json

// The part of an edit that's still held back.
pub data Collision { id: Code, version: Version, instruction: Instruction, held: List<Selection> }

pub spec fn Collision.holds(self, spot: Spot) -> Bool {
  @instruction.cells.includes(spot) and selection.any_includes(@held, spot)
}

pub fn Collision.spots(self) -> List<Spot> {
  claim every spot: Spot { result.has(spot) == selection.any_includes(@held, spot) }

  var found = List<Spot>()
  for done, range in @held {
    invariant every spot: Spot {
      found.has(spot) == selection.any_includes(@held[..done], spot)
    }

    found.append(range.spots())
  }

  found
}

// With no `cells`, it covers the whole collision.
pub data Settlement { base_version: Version, cells: Selection? = none, decision: grid.Decision }

pub fn Settlement.covers(self, spot: Spot) -> Bool {
  claim result == @includes(spot)

  cells = @cells else return true
  cells.has(spot)
}

pub spec fn Settlement.includes(self, spot: Spot) -> Bool {
  if @cells is some(named) { named.includes(spot) } else { true }
}

// Each Code is an edit's id.
pub type Cause =
  | catalog
  | paint(Code, Instruction)
  | settlement(Code, Settlement)
  | floors(Selection)

// The cells whose nights this may have repriced, or none if it could be any night.
pub fn Cause.reach(self) -> Selection? {
  match self {
    :catalog => none
    :paint(_, instruction) => instruction.cells
    :settlement(_, settlement) => settlement.cells
    :floors(cells) => cells
  }
}

// The `nonce` is random. It's none for a version that was saved before there were marks.
pub data Event { author: Text, at: Moment, cause: Cause, nonce: Text? = none }
