// The route from which sales systems fetch the prices that have changed since a version. A new
// hotel has no prices, so the changes since version 0 are all of them.
import error
import json { Json }
import time { Date }
import server/http { Request, SignedIn }
import server/verbs { Verbs }
import ./access { Pass }
import ./ledger { Ledger, Version }
import ./marks { AsOf }
import ./money { Money }
import ./sheet
import ./state { database }

// A page ends with the night on which it reaches either of these.
const page_prices = 5_000
const page_nights = 1_000

// For a client that's further behind than this, it's cheaper to compare every night.
const max_events_read = 1_000

const earliest_date = Date { year: 0, month: 1, day: 1 }
const latest_date = Date { year: 9999, month: 12, day: 31 }

pub fn add_routes(edit router: http.Router<Text>) {
  router.read("GET /hotels/:hotel/prices", fetch)
}

// The two versions and the nights to compare. A cursor holds all of it, so each page of a fetch is
// about the same `until`, whatever is edited meanwhile.
data Comparison { since: Version, until: Version, from: Date, through: Date }

// `mark` is that of `until`.
fn Comparison.cursor(self, mark: Str) -> Text { "{@since}_{@until}_{@from}_{@through}.{mark}" }

fn Comparison.parse(text: Str) -> Comparison? {
  [since, until, first, last] = text.split('_').list() else return none
  Comparison {
    since: try Version.of(try since.to_int()),
    until: try Version.of(try until.to_int()),
    from: try Date.parse(first),
    through: try Date.parse(last),
  }
}

data Wanted is http.Query {
  since: Version = 0,
  mark: Text? = none,
  from: Date = earliest_date,
  through: Date = latest_date,
  cursor: Text? = none,
}

data PriceView { night: Date, room: Text, plan: Text, price: Money? }
PriceView is Json { writes_null = true }

data PricePage is Json { as_of: AsOf, prices: List<PriceView>, next: Text? = none }

fn fetch(caller: SignedIn<Text>, request: Request, hotel: Str, wanted: Wanted) -> PricePage {
  database.read(request, state => {
    pass = access.admit(state, caller, hotel, :see_prices)
    asked = if wanted.cursor is some(cursor) {
      (text, mark) = cursor.cut('.')
      resumed = error.check_field("cursor", Comparison.parse(text), "isn't from an earlier page")
      marks.check_cursor(state.ledger, pass, resumed.until, mark)
      resumed
    } else {
      marks.check_since(state.ledger, pass, wanted.since, wanted.mark)
      until = state.ledger.version(pass)
      Comparison { since: wanted.since, until, from: wanted.from, through: wanted.through }
    }

    if asked.from > asked.through { fail error.bad_request("The dates must run forward.") }
    state.ledger.check_version(pass, max(asked.since, asked.until))
    page_of(state.ledger, pass, narrowed(state.ledger, pass, asked))
  })
}

// Leaves out the nights before and after all that was edited, so that a frequent poll reads little.
// If that leaves none, `from` is after `through`.
fn narrowed(book: Ledger, pass: Pass, asked: Comparison) -> Comparison {
  if asked.until - asked.since > max_events_read { return asked }
  var first = latest_date, last = earliest_date
  for version in asked.since + 1..=asked.until {
    cells = book.event(pass, version).cause.reach() else return asked
    if cells.from < first { first = cells.from }
    if cells.through > last { last = cells.through }
  }

  if asked.from > first { first = asked.from }
  if asked.through < last { last = asked.through }
  Comparison { ..asked, from: first, through: last }
}

fn page_of(book: Ledger, pass: Pass, asked: Comparison) -> PricePage {
  (old_catalog, new_catalog) = (book.catalog(pass, asked.since), book.catalog(pass, asked.until))
  same_catalog = old_catalog == new_catalog
  var page = PricePage { as_of: marks.as_of(book, pass, asked.until), prices: [] }
  var start = asked.from, nights_read = 0
  while book.first_night_from(pass, start) is some(date) and date <= asked.through {
    if page.prices.size >= page_prices or nights_read == page_nights {
      page.next = Comparison { ..asked, from: date }.cursor(page.as_of.value.mark)
      break
    }

    old_night = book.night(pass, date, asked.since)
    new_night = book.night(pass, date, asked.until)
    if not same_catalog or old_night != new_night {
      before = sheet.prices(old_catalog, old_night)
      for rate, price in sheet.changes(before, sheet.prices(new_catalog, new_night)) {
        page.prices.push(PriceView { night: date, room: rate.room, plan: rate.plan, price })
      }
    }

    nights_read += 1
    start = date.plus_days(1) else break
  }

  page
}
