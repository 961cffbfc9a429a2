// Each hotel's rates, at every version that they've had.
//
// Each change gives its hotel the next version, and adds rows under that version. Those rows are
// never edited, so the rates at any version are the latest rows that aren't newer than it.
//
// The tables are private, and each key is built from a Pass, so a route can only reach a hotel to
// which its caller was admitted.
import server/saved_state { Tx }
import server/store { OnDisk, Table }
import ./access { Pass, Role }
import ./catalog { Catalog }

// A new hotel is at version 0.
pub type Version = Int where it >= 0

pub type Cause = catalog
pub data Event { author: Text, at: Moment, cause: Cause }

// Each key begins with the hotel.
pub type Ledger {
  versions: Table<Text, Version> = Table(),
  events: Table<(Text, Int), Event, OnDisk> = Table(),
  catalogs: Table<(Text, Int), Catalog, OnDisk> = Table(),
}

pub Ledger is store.Tables

pub fn Ledger.new() -> Ledger { Ledger {} }

pub fn Ledger.version(self, pass: Pass) -> Version { @version_of(pass.hotel) }

fn Ledger.version_of(self, hotel: Str) -> Version { @versions.get(hotel) else 0 }

// Starts the hotel's next version. The rows that this change saves go under it.
pub fn Ledger.advance(edit self, pass: Pass, at: Moment, take cause: Cause) -> Version {
  version = @version(pass) + 1
  @versions.put(pass.hotel, version)
  @events.insert((pass.hotel, version), Event { author: pass.member, at, cause })
  version
}

pub fn Ledger.catalog(self, pass: Pass, version: Version) -> Catalog {
  rows = @catalogs.all().under(pass.hotel).through((pass.hotel, version))
  rows.reversed().limit(1).values().first() else Catalog()
}

pub fn Ledger.save_catalog(edit self, pass: Pass, take catalog: Catalog) {
  @catalogs.insert((pass.hotel, @version(pass)), catalog)
}

// The ledger's part of `State.rules`. `role_at` gives the role at a hotel of whoever made the
// change.
pub fn Ledger.guard_change(self, before: Ledger, edit tx: Tx, role_at: fn(Str) -> Role?) {
  // A new table won't compile until it's listed here.
  Ledger { versions: _, events, catalogs } = self

  keeps_history = events.all_old_rows(before.events, _ => false)
    and catalogs.all_changes(
      before.catalogs,
      ((hotel, version), _, _) => @is_new(before, hotel, version),
    )
  tx.guard_rule("a past version never changes", keeps_history)

  may_define = catalogs.all_changes(
    before.catalogs,
    ((hotel, _), _, _) => role_at(hotel) is some(:regional_manager),
  )
  tx.guard_rule("only a regional manager defines rooms and plans", may_define)
}

fn Ledger.is_new(self, before: Ledger, hotel: Str, version: Int) -> Bool {
  before.version_of(hotel) < version <= @version_of(hotel)
}
