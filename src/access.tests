// The first two tests find every route by themselves, including any that's added later.
import server/access_test { Customer }
import server/request_search
import server/scenarios { Reply, TestClient, anonymous, as_user }
import ./scenes {
  TestHotel, disputed_hotel, hire, june, log_in_admin, object, priced_hotel, sign_up, since,
  with_server,
}

fn set_up_hotel(name: Str) -> Customer {
  (hotel, admin) = (disputed_hotel(name), log_in_admin())
  (spare, spare_id) = hire(admin, hotel.path, "{name}-spare", "regional_manager")
  marked = hotel.having_read(hotel.ann.get("{hotel.path}/collisions"))
  _ = marked.paint(hotel.ann, "{name}-edit", 8, june(["twin"], 1, 9, ["sat"]), `{"add":5}`)
  _ = hotel.regional.put("{hotel.path}/plans/{name}-plan", `{}`)
  for query in [since(hotel.fetch()), "cursor={hotel.cursor(6, 10)}"] {
    expect hotel.regional.get("{hotel.path}/prices?{query}").status() == 200
  }

  suite = `{"base":"double","supplement":45.50,"inherits_floor":true}`
  _ = hotel.regional.put("{hotel.path}/rooms/suite", suite)
  _ = hotel.set_floors(june(["suite", "twin"], 12, 18, ["sat", "sun"]), "140")
  undo = object("'undo':'{name}-edit'")
  expect hotel.paint(hotel.ann, "{name}-undo", 9, june(["twin"], 1, 9), undo).status() == 201
  for path in [
    "grid?from=2027-06-12&through=2027-06-13", "collisions/raise", "prices/2027-06-12/suite/saver",
    "changes?version=8",
  ] {
    expect hotel.regional.get("{hotel.path}/{path}").status() == 200
  }

  _ = hotel.settle("raise", 8, `"accept"`, june(["double"], 12, 12, ["sat"]))
  expect marked.settle("raise", 8, `"keep"`, june(["double"], 18, 18, ["fri"])).status() == 200
  passwords = `{"old_password":"a long password","new_password":"another long one"}`
  bo = as_user("{name}-bo").with_login(hotel.bo.post("/password", passwords))
  Customer {
    people: [hotel.regional, hotel.ann, bo, hotel.sales],
    staff: [admin],
    staff_only: ["POST /hotels", "PUT DELETE /hotels/:hotel/staff/:member"],
    refused: [
      (hotel.ann, "POST PUT DELETE /hotels/:hotel/* except /hotels/:hotel/edits/:id"),
      (hotel.sales, "/hotels/:hotel/* except /hotels/:hotel/prices"),
    ],
    leavers: [(spare, admin.new_request("DELETE", "{hotel.path}/staff/{spare_id}", ""))],
  }
}

test "each route keeps hotels apart, and each role to its own work" with scenarios {
  set_time_limit(5m)
  access_test.run(with_server, set_up_hotel)
}

test "no sequence of requests breaks a rule" (seed: request_search.Seed) with scenarios {
  request_search.run(with_server, seed, set_up_hotel)
}

// What a client is told by each route about a hotel's rates. Add any new route here. `two_worlds`
// would find them itself, but runs out of memory on this server.
fn replies_to(client: TestClient, hotel: TestHotel, cursor: Str) -> List<Text> {
  reads: List<Text> = [
    "rates",
    "grid?from=2027-06-12&through=2027-06-13",
    "grid?from=2027-06-12&through=2027-06-13&version=7",
    "collisions",
    "collisions/secret",
    "prices",
    "prices?since=6",
    "prices?since=7",
    "prices?cursor={cursor}",
    "prices?since=6&mark=junk",
    "prices/2027-06-12/double/saver",
    "staff",
    "changes",
    "changes?version=7",
  ]

  var replies = reads.map(rest => client.get("{hotel.path}/{rest}"))
  (posing, cells) = (TestHotel { ..hotel, regional: client }, june(["double"], 12, 13))
  for change in [`{"add":-80}`, `{"set":80}`, `{"percent":8}`, `{"undo":"sale"}`] {
    replies.push(hotel.paint(client, "secret", 7, cells, change))
  }

  replies.push(posing.settle("secret", 7, `"accept"`))
  replies.push(posing.set_floors(june(["loft"], 12, 13), "45"))
  replies.push(client.put("{hotel.path}/rooms/attic", `{"base":"loft"}`))
  replies.push(client.put("{hotel.path}/plans/flex", `{}`))
  replies.push(client.delete("{hotel.path}/plans/saver"))
  replies.map(reply => "{reply.status()} {with_mark_hidden(reply)}")
}

// No two hotels have the same marks, so only their sizes can be compared.
fn with_mark_hidden(reply: Reply) -> Text {
  if not reply.contains(`"mark"`) { return reply.body }
  mark = reply.text_at("mark")
  reply.body.replace(mark, "x".repeat(mark.size))
}

test "to an outsider, a hotel is like one that doesn't exist, whatever its rates" with scenarios {
  with_server(() => {
    (hotel, rival) = (priced_hotel(), priced_hotel("rival"))
    outsiders = [rival.regional, rival.sales, sign_up("stranger").0, anonymous()]
    cursor = hotel.cursor(5, 6)
    before = outsiders.map(client => replies_to(client, hotel, cursor))

    cells = june(["double"], 12, 13)
    expect hotel.paint(hotel.ann, "secret", 5, cells, `{"set":77}`).int_at("held.size") == 1
    expect hotel.paint(hotel.ann, "sale", 7, cells, `{"set":66}`).status() == 201
    expect hotel.regional.put("{hotel.path}/rooms/loft", `{}`).status() == 200
    expect hotel.regional.delete("{hotel.path}/plans/saver").status() == 200
    expect outsiders.map(client => replies_to(client, hotel, cursor)) == before

    nowhere = TestHotel { ..hotel, path: "/hotels/nowhere" }
    expect outsiders.map(client => replies_to(client, nowhere, cursor)) == before

    // Neither edits' ids nor versions are shared between hotels.
    expect rival.paint(rival.ann, "secret", 6, cells, `{"set":88}`).int_at("version") == 7
  })
}

test "a sales system can't tell what lies behind its prices" with scenarios {
  with_server(() => {
    (quiet, busy, cells) = (priced_hotel("quiet"), priced_hotel("busy"), june(["double"], 12, 13))
    _ = quiet.set_floors(cells, "null")
    quiet_cursor = quiet.cursor(6, 7)
    for _ in 0..2 { _ = quiet.set_floors(cells, "null") }

    // None of these moves a price.
    _ = busy.paint(busy.ann, "secret", 5, cells, `{"set":77}`)
    busy_cursor = busy.cursor(6, 7)
    _ = busy.set_floors(cells, "40")
    _ = busy.regional.put("{busy.path}/rooms/loft", `{}`)

    expect replies_to(quiet.sales, quiet, quiet_cursor) == replies_to(busy.sales, busy, busy_cursor)
    expect replies_to(quiet.ann, quiet, quiet_cursor).first()
      != replies_to(busy.ann, busy, busy_cursor).first()
  })
}
