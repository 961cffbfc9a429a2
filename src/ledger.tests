// These tests break the ledger's rules on purpose. The routes never do, so nothing else would
// notice if a rule were weakened.
import server/saved_state
import ./access { Role }
import ./grid { Cell, Floor }
import ./money { Amount }
import ./state { State }

const date = Date { year: 2027, month: 6, day: 1 }

fn instruction(base_version: Version) -> Instruction {
  Instruction {
    base_version,
    cells: Selection { rooms: ["twin"], from: date, through: date },
    change: :set(100),
  }
}

fn twin_at(version: Int) -> Map<Text, Cell> {
  Map.of_pairs([("twin", Cell { amount: 100, version })])
}

fn twin_floor_at(version: Int) -> Map<Text, Floor> {
  Map.of_pairs([("twin", Floor { amount: 100, version })])
}

fn receipt_at(version: Version) -> Receipt {
  Receipt { version, applied: [], held: [], unpriced: [] }
}

fn record(edit book: Ledger, version: Version, cause: Cause) {
  book.versions.put("inn", version)
  book.events.put(("inn", version), Event { author: "ann", at: Moment.epoch(), cause })
}

// The rule that's broken if someone in `role` makes this edit as version 2, having seen
// `base_version`. Version 1 painted the twin, and has a collision.
fn broken_rule(role: Role?, base_version: Version, make_edit: fn(edit Ledger)) -> Text? {
  var before = Ledger {}
  first = instruction(0)
  before.versions.put("inn", 1)
  before.nights.put(("inn", date, 1), Night { cells: twin_at(1) })
  before.receipts.put(("inn", "first"), receipt_at(1))
  before.collisions.put(("inn", 1), Collision {
    id: "first",
    version: 1,
    instruction: first,
    held: [first.cells],
  })

  var after = copy before
  record(edit after, 2, :paint("second", instruction(base_version)))
  after.receipts.put(("inn", "second"), receipt_at(2))
  make_edit(edit after)

  var saved = State { ledger: before }, tx = saved_state.fake_tx("ann", Moment.epoch())
  saved.staff.put(("elsewhere", "ann"), :regional_manager)
  if role is some(held) { saved.staff.put(("inn", "ann"), held) }
  var changed = copy saved
  changed.ledger = after
  saved_state.run_rules(saved, changed, edit tx)
  tx.broken_rule.map(rule => "{rule}")
}

fn repaint(edit book: Ledger) {
  book.nights.put(("inn", date, 2), Night { cells: twin_at(2) })
}

fn redefine(edit book: Ledger) {
  record(edit book, 2, :catalog)
  book.catalogs.put(("inn", 2), Catalog())
}

// Removes the collision of the edit "first", as a settlement of the edit `id`.
fn close_collision(edit book: Ledger, id: Code) {
  record(edit book, 2, :settlement(id, Settlement { base_version: 1, decision: :keep }))
  book.collisions.remove(("inn", 1))
}

test "nobody overwrites a cell that they haven't seen" {
  expect broken_rule(:revenue_manager, 1, repaint) is none
  expect broken_rule(:regional_manager, 0, repaint)
    == "nobody overwrites a cell that they haven't seen"
}

test "a past version never changes, and a receipt is kept" {
  rule = "a past version never changes"
  expect broken_rule(:regional_manager, 1, book => book.nights.remove(("inn", date, 1))) == rule
  expect broken_rule(:regional_manager, 1, book => book.catalogs.put(("inn", 1), Catalog())) == rule
  expect broken_rule(:regional_manager, 1, book => book.receipts.remove(("inn", "first"))) == rule
  expect broken_rule(:regional_manager, 1, book => book.versions.put("inn", 0)) == rule
}

test "an edit's id paints at most once" {
  rule = "an edit's id paints at most once"
  (first, second) = (Cause.paint("first", instruction(1)), Cause.paint("second", instruction(1)))
  expect broken_rule(:revenue_manager, 1, book => record(edit book, 2, first)) == rule
  expect broken_rule(:revenue_manager, 1, book => record(edit book, 3, second)) == rule
  expect broken_rule(:revenue_manager, 1, book => book.receipts.remove(("inn", "second"))) == rule
}

test "a cell is held until it's settled" {
  rule = "a cell is held until it's settled"
  unsaved = Receipt { ..receipt_at(2), held: [instruction(1).cells] }
  expect broken_rule(:regional_manager, 1, book => book.receipts.put(("inn", "second"), unsaved))
    == rule
  expect broken_rule(:regional_manager, 1, book => book.collisions.remove(("inn", 1))) == rule
  expect broken_rule(:regional_manager, 1, book => close_collision(edit book, "another")) == rule
}

test "neither a sales system nor another hotel's manager can paint" {
  role: Role? = each(some(Role.sales), none)
  expect broken_rule(role, 1, repaint) == "only a hotel's managers change its rates"
}

test "only a regional manager settles, sets floors and defines rates" {
  role = each(Role.all)
  may = role == :regional_manager
  floors = Cause.floors(instruction(1).cells)
  expect (broken_rule(role, 1, book => record(edit book, 2, floors)) is none) == may
  floored = Night { cells: twin_at(1), floors: twin_floor_at(2) }
  expect (broken_rule(role, 1, book => close_collision(edit book, "first")) is none) == may
  expect (broken_rule(role, 1, book => book.nights.put(("inn", date, 2), floored)) is none) == may
  expect (broken_rule(role, 1, redefine) is none) == may
  expect broken_rule(:revenue_manager, 1, redefine)
    == "only a regional manager defines rooms and plans"
}

test "no price changes where a fetch of the changes wouldn't look" {
  rule = "a version's event covers all that it reprices"
  other = date.plus_days(each(-1, 1)) else panic("it's in 2027")
  night = Night { cells: twin_at(2) }
  expect broken_rule(:regional_manager, 1, book => book.nights.put(("inn", other, 2), night))
    == rule
  expect broken_rule(:regional_manager, 1, book => book.catalogs.put(("inn", 2), Catalog())) == rule
}

test "a new amount can't pass for another version's" {
  version = each(1, 3)
  amount: Amount? = each(some(50), none)
  misdated: Map<Text, Cell> = Map.of_pairs([("twin", Cell { amount, version })])
  night =
    each(Night { cells: misdated }, Night { cells: twin_at(1), floors: twin_floor_at(version) })
  expect broken_rule(:regional_manager, 1, book => book.nights.put(("inn", date, 2), night))
    == "each amount has the version that wrote it"
}

test "nobody accepts an edit whose undo they haven't seen" {
  (base_version, decision) = (each(0..=2), each(grid.Decision.accept, :keep, :set(330)))
  id: Code = each("slip", "another")
  undo = Instruction { ..instruction(0), change: :undo("slip") }
  var saved = State {}, tx = saved_state.fake_tx("ann", Moment.epoch())
  saved.staff.put(("inn", "ann"), :regional_manager)
  record(edit saved.ledger, 1, :paint("oops", undo))
  record(edit saved.ledger, 2, :paint("again", undo))

  var changed = copy saved
  record(edit changed.ledger, 3, :settlement(id, Settlement { base_version, decision }))
  saved_state.run_rules(saved, changed, edit tx)
  if id == "slip" and decision is :accept and base_version < 2 {
    expect tx.broken_rule is some(rule) and "{rule}".contains("whose undo")
  } else {
    expect tx.broken_rule is none
  }
}

test "no version is for cells that cover no night" {
  cells = Selection { ..instruction(1).cells, weekdays: [:fri] }
  cause = each(Cause.floors(cells), :paint("second", Instruction { ..instruction(1), cells }))
  expect broken_rule(:regional_manager, 1, book => record(edit book, 2, cause))
    == "a version's cells cover some night"
}
