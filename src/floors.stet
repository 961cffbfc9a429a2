// The route through which regional managers set price floors.
import error
import json { Json }
import server/http { Request, Response, SignedIn }
import server/verbs { Verbs }
import ./access { Pass }
import ./ledger { Ledger }
import ./money { Amount }
import ./selection { Selection }
import ./state { database }

pub fn add_routes(edit router: http.Router<Text>) {
  router.write("POST /hotels/:hotel/floors", post_floors)
}

// A null amount removes the floors. It can't be left out, so that none is removed by mistake.
data NewFloors is Json { cells: Selection, amount: Amount?? }
data Saved is Json { version: Int }

fn post_floors(caller: SignedIn<Text>, request: Request, hotel: Str, new: NewFloors) -> Response {
  database.write(request, caller, (state, tx) => {
    pass = access.admit_writer(state, tx, hotel, :set_floors)
    amount = error.check_field("amount", new.amount, "is needed")
    http.json_of(200, set_floors(edit state.ledger, pass, tx.now, new.cells, amount))
  })
}

fn set_floors(
  edit book: Ledger,
  pass: Pass,
  now: Moment,
  cells: Selection,
  amount: Amount?,
) -> Saved {
  defined = book.catalog(pass, book.version(pass))
  for room in cells.rooms { defined.check_known(room) }
  cells.check_some_night()

  version = book.advance(pass, now, :floors(cells))
  spec start = book
  for date in cells.nights() {
    invariant book.only_saved_nights_since(start, pass)

    var night = book.night(pass, date, version)
    night.set_floors(cells.rooms, amount, version)
    book.save_night(pass, date, night)
  }

  Saved { version }
}
