// The routes through which managers read the grid, paint it and undo their edits.
import error
import json { Json }
import time { Date }
import server/http { Request, Response, SignedIn }
import server/rules
import server/verbs { Verbs }
import ./access { Pass }
import ./catalog { Code }
import ./grid { Cell, Change, Floor }
import ./ledger { Collision, Instruction, Ledger, Receipt, Version }
import ./marks { AsOf }
import ./selection { Selection, Spot }
import ./state { database }

// Every edit and settlement gets 10 s in place of the usual 1 s, since it may be of an undo. That
// reads what each of its target's settlements replaced. In the largest hotel, 50 of those with
// other edits between them take 5 s.
pub const edit_and_settlement_limits = http.Options { cpu: 10s }

pub fn add_routes(edit router: http.Router<Text>) {
  router.read("GET /hotels/:hotel/grid", show_grid)
  router.with(
    edit_and_settlement_limits,
    group => group.write("PUT /hotels/:hotel/edits/:id", put_edit),
  )
}

data Wanted is http.Query { from: Date, through: Date, version: Version? = none }
data NightView is Json { night: Date, cells: Map<Text, Cell>, floors: Map<Text, Floor> }
data GridView is Json { as_of: AsOf, nights: List<NightView> }

fn show_grid(caller: SignedIn<Text>, request: Request, hotel: Str, wanted: Wanted) -> GridView {
  database.read(request, state => {
    pass = access.admit(state, caller, hotel, :see_workings)
    version = state.ledger.version_or_latest(pass, wanted.version)
    nights = selection.span(wanted.from, wanted.through).map(date => {
      var night = state.ledger.night(pass, date, version)
      night.cells.retain((_, cell) => cell.amount is not none)
      NightView { night: date, cells: night.cells, floors: night.floors }
    })

    GridView { as_of: marks.as_of(state.ledger, pass, version), nights }
  })
}

// An edit's body. The `mark` is that of `base_version`. It isn't saved, so a retry may have any.
data EditBody is Json {
  base_version: Version,
  mark: Text? = none,
  cells: Selection? = none,
  change: Change,
}

// The same, once it's known to have the `cells` that it needs. Only an undo may leave them out.
data NewEdit { base_version: Version, mark: Text?, work: Work }
type Work = paint(Change, Selection) | undo(Code, Selection?)

fn NewEdit.of(body: EditBody) -> NewEdit {
  work: Work = match body.change {
    :undo(target) => :undo(target, body.cells)
    else => :paint(body.change, error.check_field("cells", body.cells, "is needed"))
  }

  NewEdit { base_version: body.base_version, mark: body.mark, work }
}

// What's saved of the edit. An undo without cells gets those of its target.
fn NewEdit.instruction(self, book: Ledger, pass: Pass) -> Instruction {
  match @work {
    :paint(change, cells) => Instruction { base_version: @base_version, cells, change }
    :undo(target, named) => {
      receipt = receipt_of_target(book, pass, target, @base_version)
      cells = named else book.instruction(pass, receipt).cells
      Instruction { base_version: @base_version, cells, change: :undo(target) }
    }
  }
}

fn receipt_of_target(book: Ledger, pass: Pass, target: Code, base_version: Version) -> Receipt {
  if book.receipt(pass, target) is some(receipt) and receipt.version <= base_version {
    return receipt
  }

  fail error.new(422, "The hotel had no such edit at base_version.", code: "unknown_edit")
}

// Whether this is the edit that has `receipt`, sent again by its author.
fn NewEdit.is_retry_of(self, book: Ledger, pass: Pass, receipt: Receipt) -> Bool {
  // An undo of an unknown edit is never saved, so it can't be a retry.
  sent = @instruction(book, pass) catch _ { return false }
  book.event(pass, receipt.version).author == pass.member
    and sent == book.instruction(pass, receipt)
}

// The client names the edit, and its receipt is kept for good. That takes the place of an
// idempotency key, which is optional and expires.
fn put_edit(
  caller: SignedIn<Text>,
  request: Request,
  hotel: Str,
  id: Code,
  body: EditBody,
) -> Response {
  new = NewEdit.of(body)
  database.write(request, rules.caller(caller).ignore_idempotency_key(), (state, tx) => {
    pass = access.admit_writer(state, tx, hotel, :paint)
    paint_once(edit state.ledger, pass, tx.now, id, new)
  })
}

fn paint_once(edit book: Ledger, pass: Pass, now: Moment, id: Code, new: NewEdit) -> Response {
  // An edit that's accepted has a receipt, and one that already had a receipt changes nothing.
  claim if succeeds { book.has_receipt(pass, id) }
  claim if (old book).has_receipt(pass, id) { identical(book, old book) }

  // No new edit is saved until the version and the mark that were sent have passed their check.
  claim before Ledger.advance {
    marks.check_base(version: new.base_version, mark: new.mark) returned _
  }

  if book.receipt(pass, id) is some(receipt) {
    if not new.is_retry_of(book, pass, receipt) {
      fail error.conflict("A different edit has that id.", code: "id_reused")
    }

    return http.json_of(200, receipt)
  }

  marks.check_base(book, pass, new.base_version, new.mark)
  instruction = new.instruction(book, pass)
  http.json_of(201, paint(edit book, pass, now, id, instruction))
}

fn paint(
  edit book: Ledger,
  pass: Pass,
  now: Moment,
  id: Code,
  instruction: Instruction,
) -> Receipt {
  cells = instruction.cells
  defined = book.catalog(pass, book.version(pass))
  for room in cells.rooms { defined.check_painted(room) }
  prepared = book.prepare(pass, instruction)

  // The other refusals are found by going through the nights. A failure discards the whole change,
  // so they take no version either.
  version = book.advance(pass, now, :paint(id, instruction))
  var applied = List<Spot>(), held = List<Spot>(), unpriced = List<Spot>()
  spec start = book
  for date in cells.nights() {
    invariant book.only_saved_nights_since(start, pass)

    intent = prepared.intent_on(book, pass, date)
    var night = book.night(pass, date, version)
    outcomes = night.merge(intent, cells.rooms, version) catch _ {
      fail error.new(422, "An amount would be outside 0.01 to 1,000,000,000.", code: "out_of_range")
    }

    for i, outcome in outcomes {
      spot = Spot { room: cells.rooms[i], night: date }
      match outcome {
        :applied(_) => applied.push(spot)
        :held(_) => held.push(spot)
        :unpriced => unpriced.push(spot)
        :uncovered => {}
      }
    }

    if outcomes.any(outcome => outcome is :applied(_)) { book.save_night(pass, date, night) }
  }

  // Refuse an edit that covers no cell. An undo covers only those that its target wrote.
  if instruction.change is not :undo(_) {
    cells.check_some_night()
  } else if applied.is_empty() and held.is_empty() {
    fail error.conflict("That edit wrote none of those cells.", code: "nothing_to_undo")
  }

  receipt = Receipt {
    version,
    applied: cells.ranges_of(applied),
    held: cells.ranges_of(held),
    unpriced: cells.ranges_of(unpriced),
  }

  book.save_receipt(pass, id, receipt)
  if not receipt.held.is_empty() {
    book.open_collision(pass, Collision { id, version, instruction, held: receipt.held })
  }

  receipt
}
