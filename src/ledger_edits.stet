// What each edit leaves behind: its receipt and its undos, which are kept for good, and its
// collision, which is kept until it's settled.
part of ledger

pub fn Ledger.receipt(self, pass: Pass, id: Code) -> Receipt? { @receipts.get((pass.hotel, id)) }

pub spec fn Ledger.has_receipt(self, pass: Pass, id: Code) -> Bool {
  @receipts.row((pass.hotel, id)) is not none
}

// The instruction of the edit that has this receipt.
pub fn Ledger.instruction(self, pass: Pass, receipt: Receipt) -> Instruction {
  :paint(_, sent) = @event(pass, receipt.version).cause else panic("a receipt is for an edit")
  sent
}

pub fn Ledger.save_receipt(edit self, pass: Pass, id: Code, take receipt: Receipt) {
  @receipts.insert((pass.hotel, id), receipt)
}

pub data Undo { id: Code, version: Int }

// The latest undo of an edit, whatever came of it.
pub fn Ledger.latest_undo(self, pass: Pass, target: Code) -> Undo? {
  undos = @events.all_with_key(it => it.undos, (pass.hotel, target))
  ((_, version), event) = try undos.reversed().limit(1).to_list().first()
  :paint(id, _) = event.cause else panic("an undo is an edit")
  Undo { id, version }
}

pub fn Ledger.collision(self, pass: Pass, id: Code) -> Collision? {
  receipt = try @receipt(pass, id)
  found = try @collisions.get((pass.hotel, receipt.version))
  if found.id != id or found.version != receipt.version {
    panic("a collision is kept under its edit's version")
  }

  found
}

pub spec fn Ledger.holds(self, pass: Pass, id: Code, spot: Spot) -> Bool {
  @receipts.row((pass.hotel, id)) is some(receipt)
    and @collisions.row((pass.hotel, receipt.version)) is some(collision)
    and collision.holds(spot)
}

// The open collisions, oldest first.
pub fn Ledger.collision_page(self, pass: Pass, cursor: Str) -> store.Page<Collision> {
  @collisions.all().under(pass.hotel).page(cursor, 20, (_, collision) => collision)
}

// This only ever adds a row, unlike `update_collision`. That's how the proofs of `State.rules` know
// that an edit, which any manager may make, leaves every other collision alone.
pub fn Ledger.open_collision(edit self, pass: Pass, take collision: Collision) {
  @collisions.insert((pass.hotel, collision.version), collision)
}

// Saves what a settlement has left held, and removes the collision if that's nothing.
pub fn Ledger.update_collision(edit self, pass: Pass, take collision: Collision) {
  key: (Text, Int) = (pass.hotel, collision.version)
  if collision.held.is_empty() { @collisions.remove(key) } else { @collisions.put(key, collision) }
}
