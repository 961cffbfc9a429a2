// The stored data, and the rules that every change to it has to pass.
import server/saved_state { Tx }
import server/store
import ./access { Role }
import ./ledger { Ledger }

pub type HotelName = Text where 1 <= it.size <= 200
pub data Hotel { name: HotelName }

pub data StaffIndexes { member: store.Index<Text> }

pub StaffIndexes is store.Indexes<(Text, Text), Role> {
  fn add_keys(edit self, key: (Text, Text), _role: Role) { @member.add(key.1) }
}

pub type State {
  pub hotels: store.Table<Text, Hotel> = store.Table(),
  // By hotel and member.
  pub staff: store.Table<(Text, Text), Role, store.InMemory, StaffIndexes> = store.Table(),
  pub ledger: Ledger = Ledger(),
}

pub State is store.Tables

pub const database = saved_state.Database<State>.new()

pub State is saved_state.Stored {
  keeps_members = true

  fn rules(before: State, after: State, edit tx: Tx) {
    State { hotels: _, staff, ledger: _ } = after
    member = copy tx.user_id
    after.ledger.guard_change(before.ledger, edit tx, hotel => before.staff.get((hotel, member)))

    by_admin = staff.all_changes(before.staff, (_, _, _) => tx.role >= access.admin_role)
    tx.guard_rule("only an admin changes a hotel's staff", by_admin)

    is_managed = staff.all_changes(before.staff, ((hotel, _), _, _) => {
      staff.all().under(hotel).values().has(:regional_manager)
    })

    tx.guard_rule(
      "a hotel has a regional manager",
      is_managed,
      message: "A hotel needs a regional manager.",
    )
  }
}
