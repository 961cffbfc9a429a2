// The routes that show and settle the cells that edits had held back.
import error
import json { Json }
import time { Date }
import server/http { Request, Response, SignedIn }
import server/verbs { Verbs }
import ./access { Pass }
import ./catalog { Code }
import ./edits
import ./grid { Cell, Decision }
import ./ledger { Collision, Instruction, Ledger, Settlement, Version }
import ./marks { AsOf }
import ./money { Amount }
import ./selection { Selection, Spot }
import ./state { database }

pub fn add_routes(edit router: http.Router<Text>) {
  router.read("GET /hotels/:hotel/collisions", list)
  router.read("GET /hotels/:hotel/collisions/:id", show)
  router.with(edits.edit_and_settlement_limits, group => {
    group.write("POST /hotels/:hotel/collisions/:id/settle", post_settlement)
  })
}

data Wanted is http.Query { cursor: Text = "" }

data CollisionView is Json {
  id: Text,
  author: Text,
  at: Moment,
  instruction: Instruction,
  held: List<Selection>,
  undone_by: Code?,
}

data CollisionPage is Json { as_of: AsOf, collisions: List<CollisionView>, next: Text? }

fn list(caller: SignedIn<Text>, request: Request, hotel: Str, wanted: Wanted) -> CollisionPage {
  database.read(request, state => {
    pass = access.admit(state, caller, hotel, :see_workings)
    page = state.ledger.collision_page(pass, wanted.cursor)
    collisions = page.items.map((Collision { id, version, instruction, held }) => {
      event = state.ledger.event(pass, version)
      undone_by = state.ledger.latest_undo(pass, id)?.id
      CollisionView { id, author: event.author, at: event.at, instruction, held, undone_by }
    })

    as_of = marks.as_of(state.ledger, pass, state.ledger.version(pass))
    CollisionPage { as_of, collisions, next: page.next }
  })
}

data Choice { room: Text, night: Date, current: Cell, proposed: Amount? }
Choice is Json { writes_null = true }

data Choices is Json { as_of: AsOf, undone_by: Code?, cells: List<Choice> }

fn show(caller: SignedIn<Text>, request: Request, hotel: Str, id: Code) -> Choices {
  database.read(request, state => {
    pass = access.admit(state, caller, hotel, :see_workings)
    collision = error.found(state.ledger.collision(pass, id))
    version = state.ledger.version(pass)
    prepared = state.ledger.prepare(pass, collision.instruction)
    var cells = List<Choice>()
    for date, rooms in rooms_by_night(collision.spots()) {
      intent = prepared.intent_on(state.ledger, pass, date)
      night = state.ledger.night(pass, date, version)
      for room in rooms {
        proposed = intent.proposal(room)
        cells.push(Choice { room, night: date, current: night.held_cell(room), proposed })
      }
    }

    undone_by = state.ledger.latest_undo(pass, id)?.id
    Choices { as_of: marks.as_of(state.ledger, pass, version), undone_by, cells }
  })
}

// A settlement as it's sent. The `mark` is that of `base_version`, and isn't saved.
data NewSettlement is Json {
  base_version: Version,
  mark: Text? = none,
  cells: Selection? = none,
  decision: Decision,
}

data Settled is Json { version: Int, settled: List<Selection>, held: List<Selection> }

fn post_settlement(
  caller: SignedIn<Text>,
  request: Request,
  hotel: Str,
  id: Code,
  new: NewSettlement,
) -> Response {
  settlement = Settlement {
    base_version: new.base_version,
    cells: new.cells,
    decision: new.decision,
  }

  database.write(request, caller, (state, tx) => {
    pass = access.admit_writer(state, tx, hotel, :settle)
    http.json_of(200, settle(edit state.ledger, pass, tx.now, id, settlement, new.mark))
  })
}

fn settle(
  edit book: Ledger,
  pass: Pass,
  now: Moment,
  id: Code,
  settlement: Settlement,
  mark: Str?,
) -> Settled {
  // The held cells that it names are settled, and the rest stay held. The reply lists both.
  claim if succeeds {
    every spot: Spot {
      was_held = (old book).holds(pass, id, spot)
      book.holds(pass, id, spot) == (was_held and not settlement.includes(spot))
        and selection.any_includes(result.held, spot) == book.holds(pass, id, spot)
        and selection.any_includes(result.settled, spot) == (was_held and settlement.includes(spot))
    }
  }

  // Nothing is saved until the version and the mark that were sent have passed their check.
  claim before Ledger.advance {
    marks.check_base(version: settlement.base_version, mark: mark) returned _
  }

  collision = error.found(book.collision(pass, id))
  marks.check_base(book, pass, settlement.base_version, mark)
  if settlement.decision is :accept
      and book.latest_undo(pass, id) is some(undo)
      and undo.version > settlement.base_version {
    fail error.conflict("That edit has been undone since base_version. Look again.", code: "stale")
  }

  (chosen, rest) = split(collision.spots(), settlement)
  if chosen.is_empty() {
    fail error.conflict("None of those cells is held.", code: "not_held")
  }

  prepared = book.prepare(pass, collision.instruction)

  // A stale cell is found by going through the nights. A failure discards the whole change, so that
  // takes no version either.
  version = book.advance(pass, now, :settlement(id, settlement))
  spec start = book
  for date, rooms in rooms_by_night(chosen) {
    invariant book.only_saved_nights_since(start, pass)

    intent = prepared.intent_on(book, pass, date)
    var night = book.night(pass, date, version)
    night.settle(intent, rooms, settlement.decision, settlement.base_version, version) catch _ {
      fail error.conflict("A cell has changed since base_version. Look again.", code: "stale")
    }

    if settlement.decision is not :keep { book.save_night(pass, date, night) }
  }

  whole = collision.instruction.cells
  held = whole.ranges_of(rest)
  book.update_collision(pass, Collision { ..collision, held })
  Settled { version, settled: whole.ranges_of(chosen), held }
}

// The spots that a settlement covers, and the rest.
fn split(spots: [Spot], settlement: Settlement) -> (List<Spot>, List<Spot>) {
  claim every spot: Spot {
    result.0.has(spot) == (spots.has(spot) and settlement.includes(spot))
  }

  claim every spot: Spot {
    result.1.has(spot) == (spots.has(spot) and not settlement.includes(spot))
  }

  (spots.filter(spot => settlement.covers(spot)), spots.filter(spot => not settlement.covers(spot)))
}

fn rooms_by_night(spots: [Spot]) -> Map<Date, List<Text>> {
  claim every spot: Spot { has_spot(result, spot) == spots.has(spot) }

  in_order = spots.sorted_by(each => each.night)
  var rooms = Map<Date, List<Text>>()
  for done, spot in in_order {
    invariant every each: Spot { has_spot(rooms, each) == in_order[..done].has(each) }

    rooms.get_or_insert(spot.night, []).push(spot.room)
  }

  rooms
}

spec fn has_spot(rooms: Map<Date, List<Text>>, spot: Spot) -> Bool {
  rooms.get(spot.night) is some(listed) and listed.has(spot.room)
}
