// The route that lists who changed a hotel's rates, and how.
import json { Json }
import server/http { Request, SignedIn }
import server/verbs { Verbs }
import ./access
import ./accounts
import ./grid { Decision }
import ./ledger { Event, Instruction, Version }
import ./marks { AsOf }
import ./selection { Selection }
import ./state { database }

pub fn add_routes(edit router: http.Router<Text>) {
  router.read("GET /hotels/:hotel/changes", list)
}

data Wanted is http.Query { version: Version? = none, cursor: Text = "" }

data Entry {
  version: Int,
  at: Moment,
  author: Text,
  author_name: Text,
  kind: Text,
  id: Text? = none,
  instruction: Instruction? = none,
  decision: Decision? = none,
  cells: Selection? = none,
}

fn Entry.of(version: Int, event: Event) -> Entry {
  author_name = accounts.name_of(event.author)
  plain = Entry { version, at: event.at, author: event.author, author_name, kind: "rates" }
  match event.cause {
    :catalog => plain
    :paint(id, instruction) => {
      kind = if instruction.change is :undo(_) { "undo" } else { "edit" }
      Entry { ..plain, kind, id, instruction }
    }
    :settlement(id, sent) => Entry { ..plain, kind: "settlement", id, decision: sent.decision }
    :floors(cells) => Entry { ..plain, kind: "floors", cells }
  }
}

data ChangePage is Json { as_of: AsOf, changes: List<Entry>, next: Text? }

fn list(caller: SignedIn<Text>, request: Request, hotel: Str, wanted: Wanted) -> ChangePage {
  (as_of, page) = database.read(request, state => {
    pass = access.admit(state, caller, hotel, :see_workings)
    book = state.ledger
    newest = book.version_or_latest(pass, wanted.version)
    (marks.as_of(book, pass, book.version(pass)), book.event_page(pass, newest, wanted.cursor))
  })

  changes = page.items.map(((version, event)) => Entry.of(version, event))
  ChangePage { as_of, changes, next: page.next }
}
