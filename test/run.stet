// Runs the largest hotel that the limits allow through each route of the built server, with a kill
// partway: 50 rooms under 30 plans, for 1,100 nights.
import exec
import json
import settings
import unix
import web

const room_count = 50
const plan_count = 30
const night_count = 1_100

// Starts the server, and waits until it says that it's ready.
fn start() -> exec.Child {
  program = settings.program("PROGRAM") else panic("PROGRAM isn't set")
  options = exec.Start {
    output: :pipe,
    error: :inherit,
    env: [
      exec.Variable { name: "ADMIN_NAME", value: "admin" },
      exec.Variable { name: "ADMIN_PASSWORD", value: "a long password" },
    ],
    overrides: exec.any_environment(),
  }

  :started(server) = exec.start(program, options) else panic("the server didn't start")
  if Exec.stream(server, :output)?.next() is none { panic("the server didn't start") }
  server
}

// `members` are those of a JSON object, written with single quotes.
fn send(api: web.Client, method: Str, path: Url, members: Str = "") -> json.Doc {
  body = "\{{members.replace("'", "\"")}}"
  json.parse(api.request(path, web.Request { method, body: :bytes("application/json", body) }).body)
}

fn get(api: web.Client, path: Url) -> json.Doc { json.parse(api.get(path).body) }

fn longest_code(number: Int) -> Text { number.zero_pad(40) }

fn count_prices(api: web.Client, hotel: Str, since: Int = 0, highest: F64 = 110.0) -> Int {
  var page = get(api, "/hotels/{hotel}/prices?since={since}"), count = 0
  loop {
    for item in page.at("prices").items() {
      if not (90.0 <= item.at("price").float() <= highest) { panic("a price is wrong") }
      count += 1
    }

    cursor = page.at("next").opt_text() else return count
    page = get(api, "/hotels/{hotel}/prices?cursor={cursor}")
  }
}

// Every cell is 110 and every floor is 90, so a cap of 80 brings each price down to its floor.
fn check_caps(api: web.Client, hotel: Str) {
  base = get(api, "/hotels/{hotel}/rates").at("version").int()
  for i in 0..plan_count {
    _ = send(
      api,
      "PUT",
      "/hotels/{hotel}/plans/{longest_code(i)}",
      "'discount_percent':{i},'cap':80",
    )
  }

  // The plans with over 18% off were at the floor already.
  if count_prices(api, hotel, base, 90.0) != room_count * 19 * night_count {
    panic("the caps changed the wrong prices")
  }
}

// Every cell is 110, since the raise was accepted.
fn check_undos(api: web.Client, hotel: Str) {
  log = get(api, "/hotels/{hotel}/changes")
  if log.at("changes").items().count() != 50 { panic("the log's page isn't full") }
  base = log.at("version").int()
  for (id, seen, target) in [("undo-raise", base, "raise"), ("undo-opening", base + 1, "opening")] {
    undo = "'base_version':{seen},'change':\{'undo':'{target}'}"
    _ = send(api, "PUT", "/hotels/{hotel}/edits/{id}", undo)
  }

  var count = 0
  held = get(api, "/hotels/{hotel}/collisions/undo-opening")
  for cell in held.at("cells").items() {
    if cell.at("current").at("amount").float() != 300.0 { panic("the raise wasn't undone") }
    count += 1
  }

  if count != room_count * night_count { panic("an undo's held cell is lost") }
  settlement = "'base_version':{base + 2},'mark':'{held.at("mark").text()}','decision':'accept'"
  _ = send(api, "POST", "/hotels/{hotel}/collisions/undo-opening/settle", settlement)
  if count_prices(api, hotel) != 0 { panic("an emptied cell is still sold") }
}

fn main() {
  url = settings.url("URL") else panic("URL isn't set")
  var api = web.Client { site: web.site(url) }, server = start()
  login = send(api, "POST", "/login", "'name':'admin','password':'a long password'")
  api.auth = web.bearer_from_secret(login.at("token").text(), url)
  hotel = send(api, "POST", "/hotels", "'name':'Grand'").at("id").text()

  rooms = List.filled_by(room_count, longest_code)
  for room in rooms { _ = send(api, "PUT", "/hotels/{hotel}/rooms/{room}") }
  for i in 0..plan_count {
    _ = send(api, "PUT", "/hotels/{hotel}/plans/{longest_code(i)}", "'discount_percent':{i}")
  }

  cells = "'cells':\{'rooms':{json.encode(rooms)},'from':'2027-01-01','through':'2030-01-04'}"
  _ = send(api, "POST", "/hotels/{hotel}/floors", "{cells},'amount':90")
  opening = send(
    api,
    "PUT",
    "/hotels/{hotel}/edits/opening",
    "{cells},'base_version':0,'change':\{'set':100}",
  )
  base = opening.at("version").int()
  _ = send(
    api,
    "PUT",
    "/hotels/{hotel}/edits/festival",
    "{cells},'base_version':{base},'change':\{'set':300}",
  )
  seen = get(api, "/hotels/{hotel}/grid?from=2027-01-01&through=2030-01-04&version={base}")
  raise = "{cells},'base_version':{base},'mark':'{seen.at("mark").text()}','change':\{'percent':10}"
  _ = send(api, "PUT", "/hotels/{hotel}/edits/raise", raise)

  mark = get(api, "/hotels/{hotel}/prices").at("mark").text()
  passwords = "'old_password':'a long password','new_password':'{"long".repeat(1_024)}'"
  api.auth =
    web.bearer_from_secret(send(api, "POST", "/password", passwords).at("token").text(), url)

  _ = exec.stop(server, :kill, 0s)
  server = start()
  unchanged = get(api, "/hotels/{hotel}/prices?since={base + 2}&mark={mark}")
  if unchanged.at("prices").items().count() != 0 { panic("a restart changed a price") }
  retry = send(api, "PUT", "/hotels/{hotel}/edits/raise", raise)
  if retry.at("version").int() != base + 2 { panic("the retry was taken for a new edit") }
  listed = get(api, "/hotels/{hotel}/collisions")
  if listed.at("collisions").items().count() != 1 { panic("the collision is lost") }
  held = get(api, "/hotels/{hotel}/collisions/raise")
  if held.at("cells").items().count() != room_count * night_count { panic("a held cell is lost") }

  settlement = "{cells},'base_version':{base + 2},'decision':'accept'"
  _ = send(api, "POST", "/hotels/{hotel}/collisions/raise/settle", settlement)
  grid = get(api, "/hotels/{hotel}/grid?from=2027-01-01&through=2030-01-04")
  if grid.at("nights").items().count() != night_count { panic("a night is missing") }
  if count_prices(api, hotel) != room_count * plan_count * night_count {
    panic("a price is missing")
  }

  why = get(api, "/hotels/{hotel}/prices/2030-01-04/{rooms[0]}/{longest_code(29)}")
  if why.at("breakdown").at("lift_to_floor").float() != 11.9 { panic("the explanation is wrong") }

  check_caps(api, hotel)
  check_undos(api, hotel)

  // On Windows, :term is a kill.
  stopped = exec.stop(server, :term, 10s)
  if stopped is not :exited(0) and Process.system() is not :windows {
    panic("the server didn't stop cleanly")
  }
}
