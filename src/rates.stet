// The routes that define a hotel's rooms and rate plans.
import error
import json { Json }
import server/http { Request, Response, SignedIn }
import server/verbs { Verbs }
import ./access
import ./catalog { Catalog, Code, Room }
import ./pricing { Plan }
import ./state { database }

pub fn add_routes(edit router: http.Router<Text>) {
  router.read("GET /hotels/:hotel/rates", show)
  router.write("PUT /hotels/:hotel/rooms/:code", put_room)
  router.write("PUT /hotels/:hotel/plans/:code", put_plan)
  router.write("DELETE /hotels/:hotel/plans/:code", remove_plan)
}

data RatesView is Json { version: Int, rooms: Map<Text, Room>, plans: Map<Text, Plan> }

fn show(caller: SignedIn<Text>, request: Request, hotel: Str) -> RatesView {
  database.read(request, state => {
    pass = access.admit(state, caller, hotel, :see_workings)
    version = state.ledger.version(pass)
    current = state.ledger.catalog(pass, version)
    RatesView { version, rooms: current.rooms, plans: current.plans }
  })
}

fn put_room(
  caller: SignedIn<Text>,
  request: Request,
  hotel: Str,
  code: Code,
  room: Room,
) -> Response {
  revise(caller, request, hotel, draft => draft.put_room(code, room))
}

fn put_plan(
  caller: SignedIn<Text>,
  request: Request,
  hotel: Str,
  code: Code,
  plan: Plan,
) -> Response {
  revise(caller, request, hotel, draft => draft.put_plan(code, plan))
}

fn remove_plan(caller: SignedIn<Text>, request: Request, hotel: Str, code: Code) -> Response {
  revise(caller, request, hotel, draft => draft.remove_plan(code))
}

fn revise(
  caller: SignedIn<Text>,
  request: Request,
  hotel: Str,
  change: fn(edit Catalog) fails error.Error,
) -> Response {
  database.write(request, caller, (state, tx) => {
    pass = access.admit_writer(state, tx, hotel, :define_rates)
    version = state.ledger.advance(pass, tx.now, :catalog)
    var draft = state.ledger.catalog(pass, version)
    change(edit draft)
    state.ledger.save_catalog(pass, draft)
    http.json_of(200, RatesView { version, rooms: draft.rooms, plans: draft.plans })
  })
}
