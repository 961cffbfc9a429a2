// Helpers for the tests that run the real server on a simulated network, disk and clock.
import server/scenarios { Reply, TestClient, anonymous, as_user, kill, main_host, start }
import ./main

// --- The server and its members ---

pub fn with_server(scene: fn()) {
  scenarios.run(main.main, settings: ["ADMIN_NAME=admin", "ADMIN_PASSWORD=a long password"], scene)
}

pub fn restart() {
  kill()
  start([])
}

// The server's files, by their paths.
pub type Backup = Map<Text, List<u8>>

pub fn back_up() -> Backup { main_host().edit_disk(disk => copy disk.files) }

pub fn restore(backup: Backup) {
  kill()
  main_host().edit_disk(disk => { disk.files = backup })
  start([])
}

pub fn log_in_as(name: Str, password: Str = "a long password") -> Reply {
  anonymous().post("/login", "name={name}&password={password.percent_encode()}", :form)
}

pub fn log_in_admin() -> TestClient { as_user("admin").with_login(log_in_as("admin")) }

// Returns a new member's client and id.
pub fn sign_up(name: Str) -> (TestClient, Text) {
  joined = anonymous().post("/join", "name={name}&password=a+long+password", :form)
  (as_user(name).with_login(joined), joined.text_at("id"))
}

pub fn hire(admin: TestClient, path: Str, name: Str, role: Str) -> (TestClient, Text) {
  (client, id) = sign_up(name)
  expect admin.put("{path}/staff/{id}", object("'role':'{role}'")).status() == 200
  (client, id)
}

// --- Parts of a request ---

// A JSON object, from members that are written with single quotes.
pub fn object(members: Str) -> Text { "\{{members.replace("'", "\"")}}" }

pub fn in_june(day: Int) -> Text { "2027-06-{day.zero_pad(2)}" }
pub fn in_october(day: Int) -> Text { "2027-10-{day.zero_pad(2)}" }

// The "cells" of a request. With no `weekdays`, they're on every night.
pub fn cells_between(rooms: [Str], first: Str, last: Str, weekdays: [Str] = []) -> Text {
  days = if weekdays.is_empty() { "" } else { ",'weekdays':['{weekdays.join("','")}']" }
  object("'rooms':['{rooms.join("','")}'],'from':'{first}','through':'{last}'{days}")
}

// The same for some days of June 2027, whose first Saturday is the 5th.
pub fn june(rooms: [Str], first: Int, last: Int, weekdays: [Str] = []) -> Text {
  cells_between(rooms, in_june(first), in_june(last), weekdays)
}

// The same for some days of October 2027, whose first Saturday is the 2nd.
pub fn october(rooms: [Str], first: Int, last: Int, weekdays: [Str] = []) -> Text {
  cells_between(rooms, in_october(first), in_october(last), weekdays)
}

// This runs from a Monday through a Thursday.
pub const no_nights =
  `{"rooms":["double"],"from":"2027-10-04","through":"2027-10-07","weekdays":["fri","sat"]}`

// --- Hotels to start from ---

// A hotel's path, and a client for each role. Its edits and settlements send any `mark`, which is
// JSON.
pub data TestHotel {
  path: Text,
  regional: TestClient,
  ann: TestClient,
  bo: TestClient,
  sales: TestClient,
  mark: Text? = none,
}

// The same hotel, whose managers send the mark that came with this reply.
pub fn TestHotel.having_read(self, reply: Reply) -> TestHotel {
  TestHotel { ..self, mark: reply.json_at("mark") }
}

// The same hotel, whose regional manager sends this Idempotency-Key.
pub fn TestHotel.with_key(self, key: Str) -> TestHotel {
  TestHotel { ..self, regional: @regional.with_header("Idempotency-Key", key) }
}

pub fn staffed_hotel(name: Str = "seaview") -> TestHotel {
  admin = log_in_admin()
  path = "/hotels/{admin.post("/hotels", object("'name':'{name}'")).text_at("id")}"
  regional = hire(admin, path, "{name}-rita", "regional_manager").0
  ann = hire(admin, path, "{name}-ann", "revenue_manager").0
  bo = hire(admin, path, "{name}-bo", "revenue_manager").0
  sales = hire(admin, path, "{name}-sales", "sales").0
  TestHotel { path, regional, ann, bo, sales }
}

// The rooms and plans that the tests' hotels choose from.
pub table Definition | path: Str      | members: Str {
  double             | "rooms/double" | ""
  twin               | "rooms/twin"   | ""
  suite              | "rooms/suite"  | "'base':'double','supplement':45.50"
  flex               | "plans/flex"   | ""
  saver              | "plans/saver"  | "'discount_percent':12.5,'round_to':5,'rounding':'down'"
  corp               | "plans/corp"   | "'discount_percent':10,'round_to':1"
}

// A hotel with no prices. Each of its rooms and plans has taken one version.
pub fn hotel_with(definitions: [Definition], name: Str = "seaview") -> TestHotel {
  hotel = staffed_hotel(name)
  for definition in definitions { expect hotel.define(definition).status() == 200 }
  hotel
}

// A hotel at version 3, with one room and one plan, which sell at 100.00 from October 1 through 3.
pub fn small_hotel(name: Str = "seaview") -> TestHotel {
  hotel = hotel_with([:double, :flex], name)
  open = hotel.paint(hotel.ann, "open", 2, october(["double"], 1, 3), `{"set":100}`)
  expect open.int_at("version") == 3
  hotel
}

// A hotel at version 5, where the double is 12.00 on October 1, and nothing else is painted.
pub fn bargain_hotel() -> TestHotel {
  hotel = hotel_with([:double, :suite, :flex, :saver])
  expect hotel.paint(hotel.ann, "typo", 4, october(["double"], 1, 1), `{"set":12}`).status() == 201
  hotel
}

// A hotel at version 7, where Ann's "slip" has set the double to 12.00 from October 1 through 5.
// Before that, it was 120.00, 150.55, 120.00, 120.00 and empty.
pub fn slipped_hotel() -> TestHotel {
  hotel = hotel_with([:double, :twin, :suite, :flex])
  _ = hotel.paint(hotel.bo, "open", 4, october(["double"], 1, 4), `{"set":120}`)
  _ = hotel.paint(hotel.bo, "fair", 5, october(["double"], 2, 2), `{"set":150.55}`)
  slip = hotel.paint(hotel.ann, "slip", 6, october(["double"], 1, 5), `{"set":12}`)
  expect slip.int_at("version") == 7
  hotel
}

// A hotel at version 5, with three rooms, two plans and no prices.
pub fn furnished_hotel(name: Str = "seaview") -> TestHotel {
  hotel_with([:double, :twin, :suite, :flex, :saver], name)
}

// A hotel at version 6, where the double and the twin are 100.00 throughout June.
pub fn priced_hotel(name: Str = "seaview") -> TestHotel {
  hotel = furnished_hotel(name)
  opening = hotel.paint(hotel.ann, "opening", 5, june(["double", "twin"], 1, 30), `{"set":100}`)
  expect opening.status() == 201
  hotel
}

// A hotel at version 8, where Ann has set the double to 300.00 from June 12 through 18, and so Bo's
// "raise" of ten percent is held there.
pub fn disputed_hotel(name: Str = "seaview") -> TestHotel {
  hotel = priced_hotel(name)
  _ = hotel.paint(hotel.ann, "festival", 6, june(["double"], 12, 18), `{"set":300}`)
  raise = hotel.paint(hotel.bo, "raise", 6, june(["double", "twin"], 1, 30), `{"percent":10}`)
  expect raise.int_at("version") == 8
  hotel
}

// --- Changing a hotel ---

// Puts a room or a plan. A plan may be given a `cap`, which is JSON.
pub fn TestHotel.define(self, definition: Definition, cap: Str? = none) -> Reply {
  members = [copy definition.members, cap.map(given => "'cap':{given}") else ""]
  body = object(members.filter(member => not member.is_empty()).join(","))
  @regional.put("{@path}/{definition.path}", body)
}

pub fn TestHotel.paint(
  self,
  author: TestClient,
  id: Str,
  base: Int,
  cells: Str,
  change: Str,
) -> Reply {
  author.put("{@path}/edits/{id}", object("{@against(base)},'cells':{cells},'change':{change}"))
}

// This sends no `cells`.
pub fn TestHotel.undo(self, author: TestClient, id: Str, base: Int, target: Str) -> Reply {
  author.put("{@path}/edits/{id}", object("{@against(base)},'change':\{'undo':'{target}'}"))
}

// With no `cells`, this settles all that the edit still has held.
pub fn TestHotel.settle(self, id: Str, base: Int, decision: Str, cells: Str = "null") -> Reply {
  body = object("{@against(base)},'cells':{cells},'decision':{decision}")
  @regional.post("{@path}/collisions/{id}/settle", body)
}

// The members of a request that say what its sender saw.
fn TestHotel.against(self, base: Int) -> Text {
  "'base_version':{base}{@mark.map(mark => ",'mark':{mark}") else ""}"
}

pub fn TestHotel.set_floors(self, cells: Str, amount: Str) -> Reply {
  @regional.post("{@path}/floors", object("'cells':{cells},'amount':{amount}"))
}

// --- Reading a hotel ---

pub fn TestHotel.version(self) -> Int { @ann.get("{@path}/rates").int_at("version") }

// With no `version`, this and `explain` ask about the latest.
pub fn TestHotel.grid(self, first: Str, last: Str, version: Int? = none) -> Reply {
  as_of = version.map(number => "&version={number}") else ""
  @ann.get("{@path}/grid?from={first}&through={last}{as_of}")
}

// The amount that's painted in a room, or "empty" if no room has one that night.
pub fn TestHotel.amount(self, night: Str, room: Str) -> Text {
  shown = @grid(night, night)
  if shown.json_at("nights.0.cells") == `{}` { return "empty" }
  shown.json_at("nights.0.cells.{room}.amount")
}

pub fn TestHotel.explain(self, night: Str, room: Str, plan: Str, version: Int? = none) -> Reply {
  as_of = version.map(number => "?version={number}") else ""
  @ann.get("{@path}/prices/{night}/{room}/{plan}{as_of}")
}

// What a room sells at under a plan, if it's on sale.
pub fn TestHotel.price(self, night: Str, room: Str, plan: Str) -> Text? {
  why = @explain(night, room, plan)
  if why.status() == 404 { none } else { why.json_at("breakdown.price") }
}

// The sales system's request for a page of prices.
pub fn TestHotel.fetch(self, query: Str = "") -> Reply { @sales.get("{@path}/prices?{query}") }

pub fn TestHotel.changes_since(self, version: Int) -> List<Text> {
  lines(@fetch("since={version}"))
}

// A cursor for June 12 and 13, with the mark of the hotel's latest version.
pub fn TestHotel.cursor(self, from_version: Int, to_version: Int) -> Text {
  mark = @fetch("through=2000-01-01").text_at("mark")
  "{from_version}_{to_version}_2027-06-12_2027-06-13.{mark}"
}

pub fn TestHotel.name_of(self, member_id: Str) -> Text {
  listed = @ann.get("{@path}/staff")
  for i in 0..listed.int_at("staff.size") {
    if listed.text_at("staff.{i}.id") == member_id { return listed.text_at("staff.{i}.name") }
  }

  panic("nobody on the staff has that id")
}

// --- Reading a reply ---

// A reply's status and its error, as in "409 stale".
pub fn refusal(reply: Reply) -> Text { "{reply.status()} {reply.text_at("error")}" }

// An explanation's breakdown, from `painted` to `price`.
pub fn parts(why: Reply) -> List<Text> {
  names = ["painted", "supplement", "discount", "rounding", "cut_to_cap", "lift_to_floor", "price"]
  names.map(name => why.json_at("breakdown.{name}"))
}

// The query for the changes that follow a page of prices.
pub fn since(page: Reply) -> Text { "since={page.int_at("version")}&mark={page.text_at("mark")}" }

// A page's prices, each as in "2027-06-09 double flex 101.00".
pub fn lines(page: Reply) -> List<Text> {
  List.filled_by(page.int_at("prices.size"), i => {
    names = ["night", "room", "plan"].map(field => page.text_at("prices.{i}.{field}"))
    "{names.join(" ")} {page.json_at("prices.{i}.price")}"
  })
}

// The `lines` of a night on which these rooms have one price under both "flex" and "saver".
pub fn all_at(night: Str, rooms: [Str], price: Str) -> List<Text> {
  rooms.flat_map(room => ["flex", "saver"].map(plan => "{night} {room} {plan} {price}"))
}
