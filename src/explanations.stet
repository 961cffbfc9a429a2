// The route that explains one price to the cent, as it is now or as it was at any version.
import error
import json { Json }
import time { Date }
import server/http { Request, SignedIn }
import server/verbs { Verbs }
import ./access { Pass }
import ./catalog { Code }
import ./grid { Cell, Change }
import ./ledger { Ledger, Version }
import ./money { Amount }
import ./pricing { Breakdown, Plan }
import ./sheet { Rate }
import ./state { database }

// Older entries are found by asking about an older version.
const max_history = 20

pub fn add_routes(edit router: http.Router<Text>) {
  router.read("GET /hotels/:hotel/prices/:date/:room/:plan", explain)
}

data Wanted is http.Query { version: Version? = none }

// One write of a cell. It has a `decision` if its author was settling that edit's collision.
data Entry {
  version: Int,
  amount: Amount??,  // This is never left out, and is null for an emptying.
  author: Text,
  at: Moment,
  edit_id: Text,
  base_version: Int,
  change: Change,
  decision: grid.Decision?,
}

// `room` is the one on which the floor was set.
data FloorView { room: Text, amount: Amount, version: Int, author: Text, at: Moment }

data Explanation is Json {
  version: Int,
  breakdown: Breakdown,
  plan: Plan,
  floor: FloorView?,
  painted_room: Text,
  history: List<Entry>,
}

fn explain(
  caller: SignedIn<Text>,
  request: Request,
  hotel: Str,
  date: Date,
  room: Code,
  plan: Code,
  wanted: Wanted,
) -> Explanation {
  database.read(request, state => {
    pass = access.admit(state, caller, hotel, :see_workings)
    book = state.ledger
    version = book.version_or_latest(pass, wanted.version)
    defined = book.catalog(pass, version)
    night = book.night(pass, date, version)
    breakdown = error.found(sheet.quote(defined, night, Rate { room, plan }))
    floor_room = sheet.floor_room(defined, night, room)
    floor = night.floors.get(floor_room).map(cell => {
      event = book.event(pass, cell.version)
      FloorView {
        room: floor_room,
        amount: cell.amount,
        version: cell.version,
        author: event.author,
        at: event.at,
      }
    })

    painted_room = defined.painted_room(room)
    Explanation {
      version,
      breakdown,
      plan: defined.plans.get(plan) else panic("a rate with a price has a plan"),
      floor,
      painted_room,
      history: history(book, pass, date, painted_room, version),
    }
  })
}

// A cell's latest writes as of `version`, newest first.
fn history(book: Ledger, pass: Pass, date: Date, room: Str, version: Version) -> List<Entry> {
  var entries = List<Entry>(), as_of = version
  while entries.size < max_history {
    cell = book.night(pass, date, as_of).cells.get(room) else break
    entries.push(entry_for(book, pass, cell))
    as_of = cell.version - 1
  }

  entries
}

fn entry_for(book: Ledger, pass: Pass, cell: Cell) -> Entry {
  event = book.event(pass, cell.version)
  id = match event.cause {
    :paint(edit_id, _) | :settlement(edit_id, _) => edit_id
    :catalog | :floors(_) => panic("only edits and settlements write cells")
  }

  receipt = book.receipt(pass, id) else panic("each edit has a receipt")
  instruction = book.instruction(pass, receipt)
  Entry {
    version: cell.version,
    amount: some(cell.amount),
    author: event.author,
    at: event.at,
    edit_id: id,
    base_version: instruction.base_version,
    change: instruction.change,
    decision: if event.cause is :settlement(_, settlement) { settlement.decision } else { none },
  }
}
