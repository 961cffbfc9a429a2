// What each edit leaves behind: its receipt, which is kept for good, and its collision, which is
// kept until it's settled.
part of ledger

pub fn Ledger.receipt(self, pass: Pass, id: Code) -> Receipt? { @receipts.get((pass.hotel, id)) }

pub spec fn Ledger.has_receipt(self, pass: Pass, id: Code) -> Bool {
  @receipts.row((pass.hotel, id)) is not none
}

// The instruction of the edit that has this receipt.
pub fn Ledger.instruction(self, pass: Pass, receipt: Receipt) -> Instruction {
  :paint(_, sent) = @event(pass, receipt.version).cause else panic("a receipt is for an edit")
  sent
}

pub fn Ledger.save_receipt(edit self, pass: Pass, id: Code, take receipt: Receipt) {
  @receipts.insert((pass.hotel, id), receipt)
}

pub fn Ledger.collision(self, pass: Pass, id: Code) -> Collision? {
  receipt = try @receipt(pass, id)
  found = try @collisions.get((pass.hotel, receipt.version))
  if found.id != id or found.version != receipt.version {
    panic("a collision is kept under its edit's version")
  }

  found
}

pub spec fn Ledger.holds(self, pass: Pass, id: Code, spot: Spot) -> Bool {
  @receipts.row((pass.hotel, id)) is some(receipt)
    and @collisions.row((pass.hotel, receipt.version)) is some(collision)
    and collision.holds(spot)
}

// The open collisions, oldest first.
pub fn Ledger.collision_page(self, pass: Pass, cursor: Str) -> store.Page<Collision> {
  @collisions.all().under(pass.hotel).page(cursor, 20, (_, collision) => collision)
}

pub fn Ledger.open_collision(edit self, pass: Pass, take collision: Collision) {
  key: (Text, Int) = (pass.hotel, collision.version)
  if not collision.held.is_empty() { @collisions.insert(key, collision) }
}

pub fn Ledger.save_collision(edit self, pass: Pass, take collision: Collision) {
  key: (Text, Int) = (pass.hotel, collision.version)
  if collision.held.is_empty() { @collisions.remove(key) } else { @collisions.put(key, collision) }
}
