// The stored data, and the rules that every change to it has to pass.
import server/saved_state { Tx }
import server/store
import ./access { Role }
import ./ledger { Ledger }

pub type HotelName = Text where 1 <= it.size <= 200
pub data Hotel { name: HotelName }

pub data StaffIndexes { member: store.Index<Text> }

pub StaffIndexes is store.Indexes<(Text, Text), Role> {
  fn add_keys(edit self, key: (Text, Text), _role: Role) { @member.add(key.1) }
}

pub type State {
  pub hotels: store.Table<Text, Hotel> = store.Table(),
  // By hotel and member.
  pub staff: store.Table<(Text, Text), Role, store.InMemory, StaffIndexes> = store.Table(),
  pub ledger: Ledger = Ledger(),
}

pub State is store.Tables

pub const database = saved_state.Database<State>.new()

pub State is saved_state.Stored {
  keeps_members = true

  fn rules(before: State, after: State, edit tx: Tx) {
    State { hotels, staff, ledger: book } = after
    earlier = before.ledger
    member = copy tx.user_id

    kept_history = tx.keeps_rule("a past version never changes", book.keeps_history(earlier))
    proved require kept_history

    kept_once = tx.keeps_rule("an edit's id paints at most once", book.paints_once(earlier))
    proved require kept_once

    kept_held =
      tx.keeps_rule("a cell is held until it's settled", book.holds_until_settled(earlier))
    proved require kept_held

    by_manager = book.is_by_manager(earlier, hotel => before.staff.get((hotel, member)))
    kept_by_manager = tx.keeps_rule("only a hotel's managers change its rates", by_manager)
    proved require kept_by_manager

    may_define = book.may_define(earlier, hotel => before.staff.get((hotel, member)))
    kept_may_define = tx.keeps_rule("only a regional manager defines rooms and plans", may_define)
    proved require kept_may_define

    may_settle = book.may_settle(earlier, hotel => before.staff.get((hotel, member)))
    kept_may_settle = tx.keeps_rule("only a regional manager settles a collision", may_settle)
    proved require kept_may_settle

    may_record = book.may_record(earlier, hotel => before.staff.get((hotel, member)))
    kept_may_record = tx.keeps_rule("only a regional manager does more than paint", may_record)
    proved require kept_may_record

    // These three aren't proved, since a proof doesn't know which row is a night's latest.
    may_set_floors = book.may_set_floors(earlier, hotel => before.staff.get((hotel, member)))
    tx.guard_rule("only a regional manager changes a floor", may_set_floors)

    is_seen = book.overwrites_only_seen_cells(earlier)
    tx.guard_rule("nobody overwrites a cell that they haven't seen", is_seen)

    tx.guard_rule("each amount has the version that wrote it", book.stamps_each_write(earlier))

    undos_seen = book.accepts_only_with_undos_seen(earlier)
    tx.guard_rule("nobody accepts an edit whose undo they haven't seen", undos_seen)

    tx.guard_rule("a version's event covers all that it reprices", book.stays_within_reach(earlier))

    tx.guard_rule("a version's cells cover some night", book.covers_some_night(earlier))

    by_admin = staff.all_changes(before.staff, (_, _, _) => tx.role >= access.admin_role)
    tx.guard_rule("only an admin changes a hotel's staff", by_admin)

    is_managed = hotels.all_changes(before.hotels, (hotel, _, _) => after.is_managed(hotel))
      and staff.all_changes(before.staff, ((hotel, _), _, _) => after.is_managed(hotel))
    tx.guard_rule(
      "a hotel has a regional manager",
      is_managed,
      message: "A hotel needs a regional manager.",
    )
  }
}

fn State.is_managed(self, hotel: Str) -> Bool {
  @staff.all().under(hotel).values().has(:regional_manager)
}
