// These tests break the ledger's rules on purpose. The routes never do, so nothing else would
// notice if a rule were weakened.
import ./grid { Cell }

const date = Date { year: 2027, month: 6, day: 1 }

fn instruction(base_version: Version) -> Instruction {
  Instruction {
    base_version,
    cells: Selection { rooms: ["twin"], from: date, through: date },
    change: :set(100),
  }
}

fn twin_at(version: Int) -> Map<Text, Cell> {
  Map.of_pairs([("twin", Cell { amount: 100, version })])
}

// Returns whether someone in `role` may make this edit as version 2, having seen `base_version`.
// Version 1 painted the twin, and has a collision.
fn is_allowed(role: Role, base_version: Version, make_edit: fn(edit Ledger)) -> Bool {
  var before = Ledger {}
  first = instruction(0)
  before.versions.put("inn", 1)
  before.nights.put(("inn", date, 1), Night { cells: twin_at(1) })
  before.receipts.put(("inn", "first"), Receipt { version: 1, applied: [], held: [], unpriced: [] })
  before.collisions.put(("inn", 1), Collision {
    id: "first",
    version: 1,
    instruction: first,
    held: [first.cells],
  })

  var after = copy before, tx = saved_state.fake_tx("ann", Moment.epoch())
  after.versions.put("inn", 2)
  cause: Cause = :paint("second", instruction(base_version))
  after.events.put(("inn", 2), Event { author: "ann", at: Moment.epoch(), cause })
  make_edit(edit after)
  after.guard_change(before, edit tx, _ => role)
  tx.broken_rule is none
}

fn repaint(edit book: Ledger) {
  book.nights.put(("inn", date, 2), Night { cells: twin_at(2) })
}

test "nobody overwrites a cell that they haven't seen" {
  expect is_allowed(:revenue_manager, 1, repaint)
  expect not is_allowed(:regional_manager, 0, repaint)
}

test "a past version never changes, and a receipt is kept" {
  expect not is_allowed(:regional_manager, 1, book => book.nights.remove(("inn", date, 1)))
  expect not is_allowed(:regional_manager, 1, book => book.catalogs.put(("inn", 1), Catalog()))
  expect not is_allowed(:regional_manager, 1, book => book.receipts.remove(("inn", "first")))
}

test "only a regional manager settles, sets floors and defines rates" {
  role = each(Role.all)
  may = role == :regional_manager
  floored = Night { cells: twin_at(1), floors: twin_at(2) }
  expect is_allowed(role, 1, book => book.collisions.remove(("inn", 1))) == may
  expect is_allowed(role, 1, book => book.nights.put(("inn", date, 2), floored)) == may
  expect is_allowed(role, 1, book => book.catalogs.put(("inn", 2), Catalog())) == may
}
