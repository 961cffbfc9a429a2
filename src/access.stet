// Who may do what at a hotel.
import error
import json { Json }
import server/http { SignedIn }
import server/saved_state { Tx }
import ./state { State }

// An admin creates hotels and assigns their staff. Every other role is held at one hotel.
pub const admin_role = 1

pub type Role = regional_manager | revenue_manager | sales
pub Role is Json

pub type Action = see_prices | see_workings | paint | settle | set_floors | define_rates

// `see_workings` covers all that lies behind a price: the grid, the floors, the collisions and the
// log.
table may(role: Role, action: Action) -> Bool {
  :regional_manager | _                                      => true
  :revenue_manager  | :see_prices or :see_workings or :paint => true
  :sales            | :see_prices                            => true
  _                 | _                                      => false
}

// Shows that a member was admitted to a hotel, for the length of one read or change.
pub check Pass { pub hotel: Text, pub member: Text }

// Admits the caller of a read.
pub fn admit(state: State, caller: SignedIn<Text>, hotel: Str, action: Action) -> Pass {
  admit_member(state, caller.id, hotel, action)
}

// Admits whoever is making a change. The proofs of `State.rules` only know them by `tx`.
pub fn admit_writer(state: State, tx: Tx, hotel: Str, action: Action) -> Pass {
  admit_member(state, tx.user_id, hotel, action)
}

// A hotel where the member doesn't work gets 404, as if it didn't exist.
fn admit_member(state: State, member: Str, hotel: Str, action: Action) -> Pass {
  claim if succeeds { result.hotel == hotel and result.member == member }

  // This doesn't call `may`, or a slip in that table would change the claim too.
  claim succeeds == match state.staff.row((hotel, member)) {
    none => false
    some(:sales) => action is :see_prices
    some(:revenue_manager) => action is :see_prices | :see_workings | :paint
    some(:regional_manager) => true
  }

  role = error.found(state.staff.get((hotel, member)))
  if not may(role, action) {
    fail error.forbidden("Your role can't do that.", code: "not_allowed")
  }

  Pass { hotel, member }
}

// Nothing calls this. It proves that a refusal depends on nothing saved but the member's own role
// there, so it can't give away a hotel's rates or its staff, or whether it exists.
pub fn refusal_keeps_secrets(
  one: State,
  other: State,
  member: Str,
  hotel: Str,
  action: Action,
) -> ProofOnly<Bool> fails nothing {
  claim result

  if one.staff.get((hotel, member)) != other.staff.get((hotel, member)) { return proof_only(true) }
  first = refusal(one, member, hotel, action)
  second = refusal(other, member, hotel, action)
  proof_only(identical(first, second))
}

fn refusal(state: State, member: Str, hotel: Str, action: Action) -> error.Error? {
  _ = admit_member(state, member, hotel, action) catch reason { return reason }
  none
}
