// The routes that define a hotel's rooms and rate plans.
import error
import json { Json }
import server/http { Request, Response, SignedIn }
import server/verbs { Verbs }
import ./access
import ./catalog { Catalog, Code, Room }
import ./pricing { Plan, Supplement }
import ./state { database }

pub fn add_routes(edit router: http.Router<Text>) {
  router.read("GET /hotels/:hotel/rates", show)
  router.write("PUT /hotels/:hotel/rooms/:code", put_room)
  router.write("PUT /hotels/:hotel/plans/:code", put_plan)
  router.write("DELETE /hotels/:hotel/plans/:code", remove_plan)
}

// A room as it's put and shown. Unlike a saved one, a derived room that's put without
// `inherits_floor` does inherit.
data RoomView { base: Code? = none, supplement: Supplement = 0, inherits_floor: Bool? = none }
  where base is not none or supplement == 0, "needs a base to have a supplement",
    base is not none or inherits_floor != some(true), "needs a base to inherit a floor"

RoomView is Json

fn RoomView.of(room: Room) -> RoomView {
  inherits_floor: Bool? = if room.base is none { none } else { room.inherits_floor }
  RoomView { base: room.base, supplement: room.supplement, inherits_floor }
}

fn RoomView.to_room(self) -> Room {
  inherits_floor = @base is not none and (@inherits_floor else true)
  Room { base: @base, supplement: @supplement, inherits_floor }
}

data RatesView is Json { version: Int, rooms: Map<Text, RoomView>, plans: Map<Text, Plan> }

fn RatesView.of(version: Int, defined: Catalog) -> RatesView {
  rooms = Map.of_pairs(defined.rooms.map((code, room) => (copy code, RoomView.of(room))))
  RatesView { version, rooms, plans: defined.plans }
}

fn show(caller: SignedIn<Text>, request: Request, hotel: Str) -> RatesView {
  database.read(request, state => {
    pass = access.admit(state, caller, hotel, :see_workings)
    version = state.ledger.version(pass)
    RatesView.of(version, state.ledger.catalog(pass, version))
  })
}

fn put_room(
  caller: SignedIn<Text>,
  request: Request,
  hotel: Str,
  code: Code,
  room: RoomView,
) -> Response {
  revise(caller, request, hotel, draft => draft.put_room(code, room.to_room()))
}

fn put_plan(
  caller: SignedIn<Text>,
  request: Request,
  hotel: Str,
  code: Code,
  plan: Plan,
) -> Response {
  revise(caller, request, hotel, draft => draft.put_plan(code, plan))
}

fn remove_plan(caller: SignedIn<Text>, request: Request, hotel: Str, code: Code) -> Response {
  revise(caller, request, hotel, draft => draft.remove_plan(code))
}

fn revise(
  caller: SignedIn<Text>,
  request: Request,
  hotel: Str,
  change: fn(edit Catalog) fails error.Error,
) -> Response {
  database.write(request, caller, (state, tx) => {
    pass = access.admit_writer(state, tx, hotel, :define_rates)
    var draft = state.ledger.catalog(pass, state.ledger.version(pass))
    change(edit draft)
    version = state.ledger.advance(pass, tx.now, :catalog)
    state.ledger.save_catalog(pass, draft)
    http.json_of(200, RatesView.of(version, draft))
  })
}
