import tasks
import server/scenarios
import ./scenes { disputed_hotel, june, with_server }

test "a collision is listed as a range, and shown night by night" with scenarios {
  with_server(() => {
    hotel = disputed_hotel()
    listed = hotel.regional.get("{hotel.path}/collisions")
    expect listed.int_at("collisions.size") == 1 and listed.text_at("collisions.0.id") == "raise"
    expect listed.json_at("collisions.0.held") == "[{june(["double"], 12, 18)}]"

    shown = hotel.regional.get("{hotel.path}/collisions/raise")
    expect shown.int_at("cells.size") == 7 and shown.text_at("cells.0.night") == "2027-06-12"
    expect shown.json_at("cells.0.current") == `{"amount":300.00,"version":7}`
    expect shown.json_at("cells.0.proposed") == "110.00"
    expect hotel.regional.get("{hotel.path}/collisions/festival").status() == 404
  })
}

test "a regional manager settles a collision in parts" with scenarios {
  with_server(() => {
    hotel = disputed_hotel()
    middle = hotel.settle("raise", 8, `{"set":330}`, june(["double", "twin"], 14, 15))
    expect middle.json_at("settled") == "[{june(["double"], 14, 15)}]"
    expect middle.json_at("held") == "[{june(["double"], 12, 13)},{june(["double"], 16, 18)}]"
    expect hotel.settle("raise", 9, `"accept"`, june(["double"], 14, 15)).text_at("error")
      == "not_held"
    expect hotel.settle("raise", 8, `"accept"`, june(["double"], 1, 13)).status() == 200
    expect hotel.settle("raise", 8, `"keep"`).json_at("held") == "[]"

    expect [13, 14, 16].map(night => hotel.amount("double", night))
      == ["110.00", "330.00", "300.00"]
    expect hotel.amount("twin", 14) == "110.00"
    expect hotel.regional.get("{hotel.path}/collisions").int_at("collisions.size") == 0
  })
}

test "a settlement doesn't overwrite a price that the regional manager hasn't seen" with scenarios {
  with_server(() => {
    hotel = disputed_hotel()
    _ = hotel.paint(hotel.ann, "finale", 8, june(["double"], 18, 18), `{"set":400}`)
    expect hotel.settle("raise", 8, `"accept"`).text_at("error") == "stale"
    expect hotel.amount("double", 12) == "300.00"
    expect hotel.settle("raise", 10, `"accept"`).text_at("error") == "unknown_version"
    expect hotel.settle("raise", 9, `"accept"`).status() == 200
    expect hotel.amount("double", 18) == "110.00"
  })
}

test "a revenue manager can't settle" with scenarios {
  with_server(() => {
    hotel = disputed_hotel()
    body = `{"base_version":8,"decision":"accept"}`
    expect hotel.bo.post("{hotel.path}/collisions/raise/settle", body).status() == 403
  })
}

test "of two settlements at once, just one takes effect" with scenarios {
  with_server(() => {
    hotel = disputed_hotel()
    decisions = [`"keep"`, `"accept"`]
    statuses = simulate(
      only: [],
      () => tasks.map_index(2, i => hotel.settle("raise", 8, decisions[i]).status()),
    )
    expect statuses.has(200) and statuses.has(404)
    expect hotel.amount("double", 12) == if statuses[0] == 200 { "300.00" } else { "110.00" }
  })
}
