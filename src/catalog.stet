// A hotel's rooms and rate plans.
import error
import server/store
import ./pricing { Plan, Supplement }

pub const max_rooms = 50
pub const max_plans = 30

// The name of a room, a plan or an edit.
pub type Code = Text where is_code(it), "must be 1 to 40 letters, digits, hyphens or underscores"

fn is_code(text: Str) -> Bool {
  1 <= text.size <= 40 and text.bytes.all(c => c.is_letter() or c.is_digit() or c is '-' | '_')
}

// A room is either painted, or derived: it follows a painted `base` room, plus a supplement.
// Rooms that were saved without `inherits_floor` are read with its default, so changing that would
// move past prices.
pub data Room { base: Code? = none, supplement: Supplement = 0, inherits_floor: Bool = false }
  where base is not none or supplement == 0, "needs a base to have a supplement"

pub type Catalog {
  pub readonly rooms: Map<Text, Room> = Map(),
  pub readonly plans: Map<Text, Plan> = Map(),
}

pub Catalog is Equal
pub Catalog is store.Row

pub fn Catalog.new() -> Catalog { Catalog {} }

// A painted room stays painted, since other rooms and held edits rely on its cells.
pub fn Catalog.put_room(edit self, code: Code, room: Room) {
  if @rooms.get(code) is some(current) {
    if (current.base is none) != (room.base is none) {
      fail error.conflict("A room can't switch between painted and derived.", code: "room_kind")
    }
  } else if @rooms.size >= max_rooms {
    fail error.conflict("A hotel has at most {max_rooms} rooms.", code: "too_many_rooms")
  }

  if room.base is some(base) { @check_painted(base) }
  @rooms[code] = room
}

pub fn Catalog.put_plan(edit self, code: Code, plan: Plan) {
  if not @plans.has(code) and @plans.size >= max_plans {
    fail error.conflict("A hotel has at most {max_plans} plans.", code: "too_many_plans")
  }

  @plans[code] = plan
}

pub fn Catalog.remove_plan(edit self, code: Str) {
  if not @plans.has(code) { fail error.not_found() }
  @plans.retain((other, _) => other != code)
}

// The room whose cells this one's prices come from, which is itself unless it's derived.
pub fn Catalog.painted_room(self, room: Str) -> Str { @rooms.get(room)?.base else room }

pub fn Catalog.check_known(self, room: Str) {
  if not @rooms.has(room) {
    fail error.new(422, "The hotel has no such room.", code: "unknown_room")
  }
}

pub fn Catalog.check_painted(self, room: Str) {
  @check_known(room)
  if @rooms.get(room)?.base is not none {
    fail error.new(422, "That room is derived. Name its base room.", code: "derived_room")
  }
}
