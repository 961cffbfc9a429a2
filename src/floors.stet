// The route through which regional managers set price floors.
import error
import json { Json }
import server/http { Request, Response, SignedIn }
import server/verbs { Verbs }
import ./access
import ./money { Amount }
import ./selection { Selection }
import ./state { database }

pub fn add_routes(edit router: http.Router<Text>) {
  router.write("POST /hotels/:hotel/floors", set_floors)
}

// A null amount removes the floors. It can't be left out, so that none is removed by mistake.
data NewFloors is Json { cells: Selection, amount: Amount?? }
data Saved is Json { version: Int }

fn set_floors(caller: SignedIn<Text>, request: Request, hotel: Str, new: NewFloors) -> Response {
  database.write(request, caller, (state, tx) => {
    pass = access.admit(state, caller, hotel, :set_floors)
    amount = error.check_field("amount", new.amount, "is needed")
    version = state.ledger.advance(pass, tx.now, :floors(new.cells))
    defined = state.ledger.catalog(pass, version)
    for room in new.cells.rooms { defined.check_known(room) }

    for date in new.cells.nights() {
      var night = state.ledger.night(pass, date, version)
      night.set_floors(new.cells.rooms, amount, version)
      state.ledger.save_night(pass, date, night)
    }

    http.json_of(200, Saved { version })
  })
}
