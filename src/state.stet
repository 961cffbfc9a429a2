// The stored data, and the rules that every change to it has to pass.
import server/saved_state { Tx }
import server/store
import ./access { Role }
import ./ledger { Ledger }

pub type HotelName = Text where 1 <= it.size <= 200
pub data Hotel { name: HotelName }

pub data StaffIndexes { member: store.Index<Text> }

pub StaffIndexes is store.Indexes<(Text, Text), Role> {
  fn add_keys(edit self, key: (Text, Text), _role: Role) { @member.add(key.1) }
}

pub type State {
  pub hotels: store.Table<Text, Hotel> = store.Table(),
  // By hotel and member.
  pub staff: store.Table<(Text, Text), Role, store.InMemory, StaffIndexes> = store.Table(),
  pub ledger: Ledger = Ledger(),
}

pub State is store.Tables

pub const database = saved_state.Database<State>.new()

pub State is saved_state.Stored {
  keeps_members = true

  // Every rule is checked on each change. Those that are written here are also proved of every
  // route, which takes a `proved require` in this very function.
  fn rules(before: State, after: State, edit tx: Tx) {
    State { hotels: _, staff, ledger: book } = after
    earlier = before.ledger
    author = Author { state: before, member: tx.user_id }

    // What has to stay as it was saved.
    kept_history = tx.keeps_rule("a past version never changes", book.keeps_history(earlier))
    proved require kept_history

    kept_once = tx.keeps_rule("an edit's id paints at most once", book.paints_once(earlier))
    proved require kept_once

    kept_held =
      tx.keeps_rule("a cell is held until it's settled", book.holds_until_settled(earlier))
    proved require kept_held

    // Who may make each kind of change.
    may_advance = book.may_take_versions(earlier, author)
    kept_may_advance = tx.keeps_rule("only a hotel's managers change its rates", may_advance)
    proved require kept_may_advance

    may_define = book.may_define(earlier, author)
    kept_may_define = tx.keeps_rule("only a regional manager defines rooms and plans", may_define)
    proved require kept_may_define

    may_settle = book.may_settle(earlier, author)
    kept_may_settle = tx.keeps_rule("only a regional manager settles a collision", may_settle)
    proved require kept_may_settle

    may_do_more = book.may_do_more_than_paint(earlier, author)
    kept_may_do_more = tx.keeps_rule("only a regional manager does more than paint", may_do_more)
    proved require kept_may_do_more

    by_admin = staff.all_changes(before.staff, (_, _, _) => tx.role >= access.admin_role)
    kept_by_admin = tx.keeps_rule("only an admin changes a hotel's staff", by_admin)
    proved require kept_by_admin

    // The rest aren't proved, and each says why.
    guard_nights(earlier, book, author, edit tx)
    guard_events(earlier, book, edit tx)
    guard_management(before, after, edit tx)
  }
}

// Whoever is making a change, with the state from before it.
pub type Author { state: read State, member: Text }

pub fn Author.role_at(self, hotel: Str) -> Role? { @state.staff.get((hotel, @member)) }

// These compare a new night with its latest row, and a proof doesn't know which row that is.
fn guard_nights(before: Ledger, after: Ledger, author: Author, edit tx: Tx) {
  tx.guard_rule("only a regional manager changes a floor", after.may_set_floors(before, author))
  is_seen = after.overwrites_only_seen_cells(before)
  tx.guard_rule("nobody overwrites a cell that they haven't seen", is_seen)
  tx.guard_rule("each amount has the version that wrote it", after.stamps_each_write(before))
}

fn guard_events(before: Ledger, after: Ledger, edit tx: Tx) {
  // This goes by an index on disk, and a proof doesn't know which rows have a key there.
  undos_seen = after.accepts_only_with_undos_seen(before)
  tx.guard_rule("nobody accepts an edit whose undo they haven't seen", undos_seen)

  // The invariant of the loops that save nights gives their version, but not their dates.
  tx.guard_rule("a version's event covers all that it reprices", after.stays_within_reach(before))

  // An undo or a settlement is refused for having no cell to change, and no claim ties that to its
  // nights.
  tx.guard_rule("a version's cells cover some night", after.covers_some_night(before))
}

// No route checks this itself, so an honest request can break it, and gets this message.
fn guard_management(before: State, after: State, edit tx: Tx) {
  is_managed = after.hotels.all_changes(before.hotels, (hotel, _, _) => after.is_managed(hotel))
    and after.staff.all_changes(before.staff, ((hotel, _), _, _) => after.is_managed(hotel))
  tx.guard_rule(
    "a hotel has a regional manager",
    is_managed,
    message: "A hotel needs a regional manager.",
  )
}

fn State.is_managed(self, hotel: Str) -> Bool {
  @staff.all().under(hotel).values().has(:regional_manager)
}
