// One night of a hotel's grid, and how an edit that was made against an older grid merges into it.
import json { Json }
import ./catalog { Code }
import ./money { Amount, Money, Percent }

// An amount, and the version that wrote it. So a cell that was written again differs from its old
// self, even if its amount is the same. A cell that was emptied stays, with no amount, so that this
// holds for it too.
pub data Cell { amount: Amount?, version: Int }
pub Cell is Json { writes_null = true }

pub data Floor { amount: Amount, version: Int }
pub Floor is Json

// A painted room has no cell until it's first painted. Any room may have a floor.
pub data Night { cells: Map<Text, Cell> = Map(), floors: Map<Text, Floor> = Map() }

// With no amount, this removes the rooms' floors.
pub fn Night.set_floors(edit self, rooms: [Code], amount: Amount?, version: Int) {
  claim identical(@cells, old @cells)
  claim every room in rooms { @floors.get(room)?.amount == amount }
  claim every room: Text {
    @floors.get(room) == (old @floors).get(room) or any named in rooms { named == room }
  }

  for room in rooms {
    if amount is some(lowest) {
      @floors[room] = Floor { amount: lowest, version }
    } else {
      _ = @floors.swap_remove(room)
    }
  }
}

pub type Difference = Money where -1_000_000_000 <= it <= 1_000_000_000
pub type Raise = Percent where -100 < it <= 10_000
pub type Change = set(Amount) | add(Difference) | percent(Raise)
pub Change is Json

pub data OutOfRange {}

// Returns none if the change is relative and there's no amount to start from.
pub fn Change.applied_to(self, start: Amount?) -> Money? {
  claim match self {
    :set(amount) => result is some(new) and new == amount
    :add(difference) => if start is some(amount) {
      result is some(new) and new.units == amount.units + difference.units
    } else {
      result is none
    }
    :percent(raise) => if start is some(amount) {
      result is some(new)
        and money.is_nearest_cent(new.units, amount.units * (10_000 + raise.units))
    } else {
      result is none
    }
  }

  match self {
    :set(amount) => amount
    :add(difference) => (try start) + difference
    :percent(raise) => money.plus_percent(try start, raise)
  }
}

// What an edit does in one cell. The amount is the one that its author meant the cell to have.
pub type Outcome = applied(Amount) | held(Amount) | unpriced

// `seen` is the cell in the grid that the edit was made against.
fn decide(change: Change, seen: Cell?, current: Cell?) -> Outcome {
  meant = change.applied_to(seen?.amount) else return :unpriced
  amount = Amount.of(meant) else fail OutOfRange {}
  if current == seen { :applied(amount) } else { :held(amount) }
}

// Makes a change in those of `rooms` that nobody has touched since this night was `seen`. Returns
// each room's outcome, in order.
pub fn Night.merge(
  edit self,
  seen: Night,
  rooms: [Code],
  change: Change,
  version: Int,
) -> List<Outcome> {
  // Nothing is overwritten that the author didn't see, or didn't name.
  claim identical(@floors, old @floors)
  claim every room: Text {
    if @cells.get(room) != (old @cells).get(room) {
      (old @cells).get(room) == seen.cells.get(room) and any named in rooms { named == room }
    }
  }

  // A room is held back only if both edits touched it, and otherwise gets what its author meant.
  claim if succeeds {
    result.size == rooms.size and every i in 0..rooms.size {
      is_right(result[i], change, seen.cells.get(rooms[i]), (old @cells).get(rooms[i]))
        and is_carried_out(result[i], (old @cells).get(rooms[i]), @cells.get(rooms[i]), version)
    }
  }

  // It's refused only for an amount that's out of range, and then changes nothing.
  claim if fails { identical(self, old self) }
  claim if fails {
    any room in rooms {
      change.applied_to(seen.cells.get(room)?.amount) is some(meant)
        and not (0.01 <= meant <= 1_000_000_000)
    }
  }

  var outcomes = List<Outcome>()
  for at, room in rooms {
    invariant outcomes.size == at and every i in 0..at {
      is_right(outcomes[i], change, seen.cells.get(rooms[i]), @cells.get(rooms[i]))
    }

    outcomes.push(decide(change, seen.cells.get(room), @cells.get(room)))
  }

  for at, room in rooms {
    invariant every i in 0..rooms.size {
      if i < at or outcomes[i] is not :applied(_) {
        is_carried_out(outcomes[i], (old @cells).get(rooms[i]), @cells.get(rooms[i]), version)
      }
    }

    if outcomes[at] is :applied(amount) { @cells[room] = Cell { amount, version } }
  }

  outcomes
}

spec fn is_right(outcome: Outcome, change: Change, seen: Cell?, current: Cell?) -> Bool {
  meant = change.applied_to(seen?.amount) else return outcome is :unpriced
  match outcome {
    :applied(amount) => amount == meant and current == seen
    :held(amount) => amount == meant and current != seen
    :unpriced => false
  }
}

spec fn is_carried_out(outcome: Outcome, before: Cell?, after: Cell?, version: Int) -> Bool {
  match outcome {
    :applied(amount) => after == some(Cell { amount, version })
    :held(_) | :unpriced => after == before
  }
}

// Keeps the grid's amount, accepts the held edit's, or sets a third.
pub type Decision = keep | accept | set(Amount)

pub data Stale {}

// Settles `rooms`, where a `change` that was made against `seen` is held. `base_version` is the
// grid that the regional manager saw.
pub fn Night.settle(
  edit self,
  seen: Night,
  rooms: [Text],
  change: Change,
  decision: Decision,
  base_version: Int,
  version: Int,
) {
  // Only the chosen cells change.
  claim identical(@floors, old @floors)
  claim every room: Text {
    rooms.has(room) or @cells.get(room) == (old @cells).get(room)
  }

  // Each gets the amount that was decided.
  claim if succeeds {
    every room in rooms {
      @cells.get(room) is some(cell) and match decision {
        :keep => (old @cells).get(room) == some(cell)
        :accept => cell.version == version and is_meant(cell.amount, change, seen.cells.get(room))
        :set(amount) => cell == Cell { amount, version }
      }
    }
  }

  // It's refused just if one of them is newer than the manager saw, and then changes nothing.
  claim fails == any room in rooms {
    (old @cells).get(room) is some(cell) and cell.version > base_version
  }

  claim if fails { identical(self, old self) }

  for room in rooms {
    if @held_cell(room).version > base_version { fail Stale {} }
  }

  for room in rooms {
    amount = match decision {
      :keep => return
      :accept => seen.proposal(room, change)
      :set(other) => other
    }

    @cells[room] = Cell { amount, version }
  }
}

pub fn Night.held_cell(self, room: Str) -> Cell {
  @cells.get(room) else panic("a cell is only held if another edit has painted it")
}

// The amount that a held edit's author meant, if this is the night as they saw it.
pub fn Night.proposal(self, room: Str, change: Change) -> Amount {
  claim is_meant(result, change, @cells.get(room))

  meant = change.applied_to(@cells.get(room)?.amount) else panic("an unpriced cell is never held")
  Amount.of(meant) else panic("an edit that's out of range is never saved")
}

spec fn is_meant(amount: Amount?, change: Change, seen: Cell?) -> Bool {
  change.applied_to(seen?.amount) is some(meant) and amount is some(given) and given == meant
}
