// One night of a hotel's grid, and how an edit that was made against an older grid merges into it.
import json { Json }
import ./catalog { Code }
import ./money { Amount, Money, Percent }

// An amount, and the version that wrote it. So a cell that was written again differs from its old
// self, even if its amount is the same. A cell that was emptied stays, with no amount, so that this
// holds for it too.
pub data Cell { amount: Amount?, version: Int }
pub Cell is Json { writes_null = true }

pub data Floor { amount: Amount, version: Int }
pub Floor is Json

// A painted room has no cell until it's first painted. Any room may have a floor.
pub data Night { cells: Map<Text, Cell> = Map(), floors: Map<Text, Floor> = Map() }

// With no amount, this removes the rooms' floors.
pub fn Night.set_floors(edit self, rooms: [Code], amount: Amount?, version: Int) {
  claim identical(@cells, old @cells)
  claim every room in rooms { @floors.get(room)?.amount == amount }
  claim every room: Text {
    @floors.get(room) == (old @floors).get(room) or any named in rooms { named == room }
  }

  for room in rooms {
    if amount is some(lowest) {
      @floors[room] = Floor { amount: lowest, version }
    } else {
      _ = @floors.swap_remove(room)
    }
  }
}

pub type Difference = Money where -1_000_000_000 <= it <= 1_000_000_000
pub type Raise = Percent where -100 < it <= 10_000

// A change as it's sent and saved. An undo has the id of an earlier edit, which is its target.
pub type Change = set(Amount) | add(Difference) | percent(Raise) | undo(Code)
pub Change is Json

// How any edit but an undo works out a cell's amount.
pub type Formula = set(Amount) | add(Difference) | percent(Raise)

pub data OutOfRange {}

// Returns none if the formula is relative and there's no amount to start from.
pub fn Formula.applied_to(self, start: Amount?) -> Money? {
  claim match self {
    :set(amount) => result is some(new) and new == amount
    :add(difference) => if start is some(amount) {
      result is some(new) and new.units == amount.units + difference.units
    } else {
      result is none
    }
    :percent(raise) => if start is some(amount) {
      result is some(new)
        and money.is_nearest_cent(new.units, amount.units * (10_000 + raise.units))
    } else {
      result is none
    }
  }

  match self {
    :set(amount) => amount
    :add(difference) => (try start) + difference
    :percent(raise) => money.plus_percent(try start, raise)
  }
}

// What one write did to a cell's amount.
pub data Write { before: Amount?, after: Amount? }

// The cells that have been written since this night was `earlier`.
pub fn Night.writes_since(self, earlier: Night) -> Map<Text, Write> {
  claim every room: Text {
    result.has(room) == (@cells.has(room) and @cells.get(room) != earlier.cells.get(room))
  }

  claim every room, write in result {
    write.before == earlier.cells.get(room)?.amount and write.after == @cells.get(room)?.amount
  }

  var writes = Map<Text, Write>()
  for room, cell in @cells {
    replaced = earlier.cells.get(room)
    if replaced != some(cell) {
      writes[room] = Write { before: replaced?.amount, after: cell.amount }
    }
  }

  writes
}

// Where an edit's amounts come from. An undo has what its target wrote on the night, by room.
pub type Aim = paint(Formula) | undo(Map<Text, Write>)

// What an edit asks of one night. `seen` is that night in the grid that the edit was made against.
pub data Intent { aim: Aim, seen: Night }

// What an edit does in one cell. The amount is the one that its author meant the cell to have. A
// cell is `uncovered` by an undo whose target didn't write it.
pub type Outcome = applied(Amount?) | held(Amount?) | unpriced | uncovered

// What the edit does in a cell that's still as its author saw it.
fn Aim.outcome_in(self, room: Str, seen: Cell?) -> Outcome {
  match self {
    :paint(formula) => {
      meant = formula.applied_to(seen?.amount) else return :unpriced
      :applied(Amount.of(meant) else fail OutOfRange {})
    }
    :undo(writes) => {
      Write { before, after } = writes.get(room) else return :uncovered
      if seen?.amount == after { :applied(before) } else { :held(before) }
    }
  }
}

fn Intent.decide(self, room: Str, current: Cell?) -> Outcome {
  seen = @seen.cells.get(room)
  outcome = @aim.outcome_in(room, seen)
  if outcome is :applied(amount) and current != seen { :held(amount) } else { outcome }
}

// Makes a change in those of `rooms` that nobody has touched since its author saw this night.
// Returns each room's outcome, in order.
pub fn Night.merge(edit self, intent: Intent, rooms: [Code], version: Int) -> List<Outcome> {
  // Nothing is overwritten that the author didn't see, or didn't name.
  claim identical(@floors, old @floors)
  claim every room: Text {
    if @cells.get(room) != (old @cells).get(room) {
      (old @cells).get(room) == intent.seen.cells.get(room) and any named in rooms { named == room }
    }
  }

  // A room is held back only if both edits touched it, and otherwise gets what its author meant.
  claim if succeeds {
    result.size == rooms.size and every i in 0..rooms.size {
      is_right(result[i], intent, rooms[i], (old @cells).get(rooms[i]))
        and is_carried_out(result[i], (old @cells).get(rooms[i]), @cells.get(rooms[i]), version)
    }
  }

  // An undo takes away no amount but its target's, and puts back just what that replaced.
  claim if intent.aim is :undo(writes) {
    every room: Text {
      if @cells.get(room) != (old @cells).get(room) {
        writes.get(room) is some(write)
          and (old @cells).get(room)?.amount == write.after
          and @cells.get(room)?.amount == write.before
      }
    }
  }

  // It's refused only for an amount that's out of range, and then changes nothing.
  claim if fails { identical(self, old self) }
  claim if fails {
    intent.aim is :paint(formula) and any room in rooms {
      formula.applied_to(intent.seen.cells.get(room)?.amount) is some(meant)
        and not (0.01 <= meant <= 1_000_000_000)
    }
  }

  var outcomes = List<Outcome>()
  for at, room in rooms {
    invariant outcomes.size == at and every i in 0..at {
      is_right(outcomes[i], intent, rooms[i], @cells.get(rooms[i]))
    }

    outcomes.push(intent.decide(room, @cells.get(room)))
  }

  for at, room in rooms {
    invariant every i in 0..rooms.size {
      if i < at or outcomes[i] is not :applied(_) {
        is_carried_out(outcomes[i], (old @cells).get(rooms[i]), @cells.get(rooms[i]), version)
      }
    }

    if outcomes[at] is :applied(amount) { @cells[room] = Cell { amount, version } }
  }

  outcomes
}

spec fn is_right(outcome: Outcome, intent: Intent, room: Str, current: Cell?) -> Bool {
  match outcome {
    :applied(amount) => is_meant(amount, intent, room) and not collides(intent, room, current)
    :held(amount) => is_meant(amount, intent, room) and collides(intent, room, current)
    :unpriced =>
      intent.aim is :paint(:add(_) | :percent(_)) and intent.seen.cells.get(room)?.amount is none
    :uncovered => intent.aim is :undo(writes) and not writes.has(room)
  }
}

spec fn collides(intent: Intent, room: Str, current: Cell?) -> Bool {
  current != intent.seen.cells.get(room)
    or (intent.aim is :undo(writes) and writes.get(room)?.after != current?.amount)
}

spec fn is_carried_out(outcome: Outcome, before: Cell?, after: Cell?, version: Int) -> Bool {
  match outcome {
    :applied(amount) => after == some(Cell { amount, version })
    :held(_) | :unpriced | :uncovered => after == before
  }
}

// Keeps the grid's amount, accepts the held edit's, or sets a third.
pub type Decision = keep | accept | set(Amount)

pub data Stale {}

// Settles `rooms`, where `intent` is held. `base_version` is the grid that the regional manager
// saw.
pub fn Night.settle(
  edit self,
  intent: Intent,
  rooms: [Text],
  decision: Decision,
  base_version: Int,
  version: Int,
) {
  // Only the chosen cells change.
  claim identical(@floors, old @floors)
  claim every room: Text {
    rooms.has(room) or @cells.get(room) == (old @cells).get(room)
  }

  // Each gets the amount that was decided.
  claim if succeeds {
    every room in rooms {
      @cells.get(room) is some(cell) and match decision {
        :keep => (old @cells).get(room) == some(cell)
        :accept => cell.version == version and is_meant(cell.amount, intent, room)
        :set(amount) => cell == Cell { amount, version }
      }
    }
  }

  // It's refused just if one of them is newer than the manager saw, and then changes nothing.
  claim fails == any room in rooms {
    (old @cells).get(room) is some(cell) and cell.version > base_version
  }

  claim if fails { identical(self, old self) }

  for room in rooms {
    if @held_cell(room).version > base_version { fail Stale {} }
  }

  for room in rooms {
    amount: Amount? = match decision {
      :keep => return
      :accept => intent.proposal(room)
      :set(other) => other
    }

    @cells[room] = Cell { amount, version }
  }
}

pub fn Night.held_cell(self, room: Str) -> Cell {
  @cells.get(room) else panic("a cell is only held if another edit has painted it")
}

// The amount that a held edit's author meant.
pub fn Intent.proposal(self, room: Str) -> Amount? {
  claim is_meant(result, self, room)

  outcome = @aim.outcome_in(room, @seen.cells.get(room)) catch _ {
    panic("an edit that's out of range is never saved")
  }

  match outcome {
    :applied(amount) | :held(amount) => amount
    :unpriced | :uncovered => panic("a cell is only held if an amount was meant for it")
  }
}

spec fn is_meant(amount: Amount?, intent: Intent, room: Str) -> Bool {
  match intent.aim {
    :paint(formula) => {
      meant = formula.applied_to(intent.seen.cells.get(room)?.amount) else return false
      amount is some(given) and given == meant
    }
    :undo(writes) => writes.get(room) is some(write) and amount == write.before
  }
}
