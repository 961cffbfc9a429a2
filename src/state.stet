// The stored data, and the rules that every change to it has to pass.
import server/saved_state { Tx }
import server/store

pub type HotelName = Text where 1 <= it.size <= 200
pub data Hotel { name: HotelName }

pub type State { pub hotels: store.Table<Text, Hotel> = store.Table() }
pub State is store.Tables

pub const database = saved_state.Database<State>.new()

pub State is saved_state.Stored {
  keeps_members = true

  fn rules(before: State, after: State, edit tx: Tx) {
    State { hotels } = after
    tx.guard_rule("a hotel is kept", hotels.all_old_rows(before.hotels, _ => false))
  }
}
