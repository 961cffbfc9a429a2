// What `State.rules` asks about a change to the ledger. In each function, `self` is the ledger
// after the change.
part of ledger

pub inline fn Ledger.keeps_history(self, before: Ledger) -> Bool {
  // A new table won't compile until it's listed here.
  Ledger { versions, events, catalogs, nights, receipts, collisions: _ } = self

  versions.all_changes(
    before.versions,
    (hotel, _, _) => before.version_of(hotel) < @version_of(hotel),
  )
    and events.all_old_rows(before.events, _ => false)
    and events.all_changes(
      before.events,
      ((hotel, version), _, _) => @is_new(before, hotel, version),
    )
    and receipts.all_old_rows(before.receipts, _ => false)
    and nights.all_changes(
      before.nights,
      ((hotel, _, version), _, _) => @is_new(before, hotel, version),
    )
    and catalogs.all_changes(
      before.catalogs,
      ((hotel, version), _, _) => @is_new(before, hotel, version),
    )
}

// A version that paints has to be the one that first gives its id a receipt. Receipts are kept for
// good, so no id has two such versions.
pub inline fn Ledger.paints_once(self, before: Ledger) -> Bool {
  @events.all_changes(before.events, ((hotel, version), _, event) => {
    some(:paint(id, _)) = event?.cause else return true
    not before.receipts.has((hotel, id))
      and @receipts.get((hotel, id)) is some(receipt)
      and receipt.version == version
  })
}

// What a new receipt reports as held is saved as a collision, and only a settlement of that edit
// changes it afterward.
pub inline fn Ledger.holds_until_settled(self, before: Ledger) -> Bool {
  is_saved = @receipts.all_changes(before.receipts, ((hotel, _), _, saved) => {
    receipt = saved else return true
    receipt.held.is_empty()
      or (@collisions.get((hotel, receipt.version)) is some(opened) and opened.held == receipt.held)
  })

  is_saved and @collisions.all_changes(before.collisions, ((hotel, _), earlier, _) => {
    collision = earlier else return true
    latest = @version_of(hotel)
    @is_new(before, hotel, latest)
      and @events.get((hotel, latest))?.cause is some(:settlement(id, _))
      and id == collision.id
  })
}

// This can't be part of a Selection's type, since earlier releases saved events that break it.
pub inline fn Ledger.covers_some_night(self, before: Ledger) -> Bool {
  @events.all_changes(before.events, (_, _, saved) => {
    event = saved else return true
    cells = event.cause.reach() else return true
    not cells.nights().is_empty()
  })
}

// Any new version needs a manager, of either kind. Each night or catalog that's saved takes one, so
// this covers those too.
pub inline fn Ledger.may_take_versions(self, before: Ledger, author: Author) -> Bool {
  @versions.all_changes(
    before.versions,
    (hotel, _, _) => author.role_at(hotel) is some(:regional_manager | :revenue_manager),
  )
}

pub inline fn Ledger.may_define(self, before: Ledger, author: Author) -> Bool {
  @catalogs.all_changes(
    before.catalogs,
    ((hotel, _), _, _) => author.role_at(hotel) is some(:regional_manager),
  )
}

pub inline fn Ledger.may_settle(self, before: Ledger, author: Author) -> Bool {
  @collisions.all_changes(before.collisions, ((hotel, _), earlier, _) => {
    earlier is none or author.role_at(hotel) is some(:regional_manager)
  })
}

// A version that isn't an edit or an undo needs a regional manager. This goes by its event, while
// `may_define`, `may_settle` and `may_set_floors` go by the rows that changed.
pub inline fn Ledger.may_do_more_than_paint(self, before: Ledger, author: Author) -> Bool {
  @events.all_changes(before.events, ((hotel, _), _, event) => {
    event?.cause is some(:paint(_, _)) or author.role_at(hotel) is some(:regional_manager)
  })
}

pub fn Ledger.may_set_floors(self, before: Ledger, author: Author) -> Bool {
  @nights.all_changes(before.nights, ((hotel, date, version), _, saved) => {
    author.role_at(hotel) is some(:regional_manager)
      or (saved is some(night) and night.floors == before.night_of(hotel, date, version).floors)
  })
}

pub fn Ledger.overwrites_only_seen_cells(self, before: Ledger) -> Bool {
  @nights.all_changes(before.nights, ((hotel, date, version), _, saved) => {
    night = saved else return false
    event = @events.get((hotel, version)) else return false
    before.night_of(hotel, date, version).cells.all((room, cell) => {
      cell.version <= event.cause.seen_version() or night.cells.get(room) == some(cell)
    })
  })
}

// The newest version whose cells this cause may overwrite.
fn Cause.seen_version(self) -> Version {
  match self {
    :catalog | :floors(_) => 0
    :paint(_, instruction) => instruction.base_version
    :settlement(_, settlement) => settlement.base_version
  }
}

// An undo doesn't write the cells that its target has held, so their versions can't show it.
pub fn Ledger.accepts_only_with_undos_seen(self, before: Ledger) -> Bool {
  @events.all_changes(before.events, ((hotel, _), _, event) => {
    some(:settlement(id, settlement)) = event?.cause else return true
    if settlement.decision is not :accept { return true }
    undos = before.events.all_with_key(it => it.undos, (hotel, id))
    undos.after((hotel, settlement.base_version)).count() == 0
  })
}

// A settlement goes by a cell's version to tell whether it was seen, and an explanation to tell who
// wrote it.
pub fn Ledger.stamps_each_write(self, before: Ledger) -> Bool {
  @nights.all_changes(before.nights, ((hotel, date, version), _, saved) => {
    night = saved else return false
    Night { cells, floors } = before.night_of(hotel, date, version)
    night.cells.all((room, cell) => cell.version == version or cells.get(room) == some(cell))
      and night.floors.all((room, set) => set.version == version or floors.get(room) == some(set))
  })
}

// A fetch of the changes only compares the nights that each version's event reaches.
pub fn Ledger.stays_within_reach(self, before: Ledger) -> Bool {
  @catalogs.all_changes(before.catalogs, (key, _, _) => {
    @events.get(key) is some(event) and event.cause.reach() is none
  })
    and @nights.all_changes(before.nights, ((hotel, date, version), _, _) => {
      event = @events.get((hotel, version)) else return false
      cells = event.cause.reach() else return true
      cells.from <= date <= cells.through
    })
}

fn Ledger.is_new(self, before: Ledger, hotel: Str, version: Int) -> Bool {
  before.version_of(hotel) < version <= @version_of(hotel)
}
