import server/scenarios
import ./scenes {
  TestHotel, all_at, bargain_hotel, hire, june, log_in_admin, no_nights, object, october, parts,
  priced_hotel, refusal, restart, small_hotel, with_server,
}

test "a regional manager sets and removes floors" with scenarios {
  with_server(() => {
    hotel = priced_hotel()
    expect hotel.set_floors(june(["twin", "suite"], 1, 2), "90").int_at("version") == 7
    expect hotel.set_floors(june(["twin"], 2, 3), "null").int_at("version") == 8

    shown = hotel.grid("2027-06-01", "2027-06-03")
    expect shown.json_at("nights.0.floors.twin.amount") == "90.00"
    expect shown.json_at("nights.1.floors") == `{"suite":{"amount":90.00,"version":7}}`
    expect shown.json_at("nights.2.floors") == `{}`
  })
}

test "a floor needs a regional manager, a known room and an amount" with scenarios {
  with_server(() => {
    hotel = priced_hotel()
    (path, twin) = ("{hotel.path}/floors", june(["twin"], 1, 2))
    expect hotel.ann.post(path, object("'cells':{twin},'amount':null")).status() == 403
    expect hotel.regional.post(path, object("'cells':{twin}")).status() == 400
    expect refusal(hotel.set_floors(june(["loft"], 1, 2), "90")) == "422 unknown_room"
  })
}

test "a new floor doesn't collide with an edit" with scenarios {
  with_server(() => {
    hotel = priced_hotel()
    twin = june(["twin"], 1, 2)
    _ = hotel.set_floors(twin, "90")
    expect hotel.paint(hotel.ann, "sale", 6, twin, `{"set":50}`).json_at("applied") == "[{twin}]"
  })
}

test "a floor that's retried with its key doesn't undo a later one, even after a crash"
    with scenarios {
  with_server(() => {
    hotel = priced_hotel()
    (keyed, twin) = (hotel.with_key("low-floor"), june(["twin"], 1, 2))
    first = keyed.set_floors(twin, "90")
    _ = hotel.set_floors(twin, "120")
    restart()
    retry = keyed.set_floors(twin, "90")
    expect first.status() == 200 and retry.status() == 200 and retry.body == first.body
    expect refusal(keyed.set_floors(twin, "95")) == "409 key_reused"

    why = hotel.explain("2027-06-01", "twin", "flex")
    expect why.json_at("breakdown.price") == "120.00" and why.int_at("version") == 8
  })
}

test "a manager who is demoted or dismissed isn't sent a stored reply" with scenarios {
  (method, body) = each(("PUT", `{"role":"sales"}`), ("DELETE", ""))
  with_server(() => {
    (hotel, admin) = (priced_hotel(), log_in_admin())
    (sam, id) = hire(admin, hotel.path, "sam", "regional_manager")
    keyed = TestHotel { ..hotel, regional: sam }.with_key("floor")
    expect keyed.set_floors(june(["twin"], 1, 2), "90").status() == 200
    _ = admin.call(method, "{keyed.path}/staff/{id}", body)
    expect refusal(keyed.set_floors(june(["twin"], 1, 2), "90")) == "409 already_done"
  })
}

test "a suite is lifted to its base's floor, which the grid shows only on the base" with scenarios {
  with_server(() => {
    hotel = bargain_hotel()
    _ = hotel.set_floors(october(["double"], 1, 1), "90")
    expect hotel.changes_since(5) == all_at("2027-10-01", ["double", "suite"], "90.00")

    why = hotel.explain("2027-10-01", "suite", "saver")
    expect parts(why) == ["12.00", "45.50", "-7.19", "-0.31", "0.00", "40.00", "90.00"]
    expect why.text_at("floor.room") == "double" and why.int_at("floor.version") == 6
    then = hotel.explain("2027-10-01", "suite", "saver", version: 5)
    expect then.json_at("breakdown.price") == "50.00"

    shown = hotel.grid("2027-10-01", "2027-10-01")
    expect shown.json_at("nights.0.floors") == `{"double":{"amount":90.00,"version":6}}`
  })
}

test "a suite has the higher of its own floor and its current base's, while it inherits"
    with scenarios {
  with_server(() => {
    hotel = bargain_hotel()
    (rita, rooms, suite) = (hotel.regional, "{hotel.path}/rooms", october(["suite"], 1, 1))
    _ = hotel.set_floors(october(["double"], 1, 1), "90")
    _ = hotel.set_floors(suite, "90")
    expect hotel.changes_since(6).is_empty()
    why = hotel.explain("2027-10-01", "suite", "saver")
    expect why.text_at("floor.room") == "suite" and why.int_at("floor.version") == 7
    _ = hotel.set_floors(suite, "110")
    expect hotel.changes_since(7) == all_at("2027-10-01", ["suite"], "110.00")
    _ = hotel.set_floors(suite, "80")
    expect hotel.changes_since(8) == all_at("2027-10-01", ["suite"], "90.00")

    _ = rita.put("{rooms}/suite", `{"base":"double","supplement":45.50,"inherits_floor":false}`)
    expect hotel.changes_since(9) == all_at("2027-10-01", ["suite"], "80.00")

    _ = rita.put("{rooms}/twin", `{}`)
    _ = hotel.paint(hotel.ann, "twin", 11, october(["twin"], 1, 1), `{"set":20}`)
    expect rita.put("{rooms}/suite", `{"base":"twin","supplement":45.50}`).int_at("version") == 13
    expect hotel.changes_since(12).is_empty()
    _ = hotel.set_floors(october(["twin"], 1, 1), "100")
    expect hotel.changes_since(13) == all_at("2027-10-01", ["suite", "twin"], "100.00")
  })
}

test "a floor or an edit whose weekdays match none of its dates is refused" with scenarios {
  with_server(() => {
    hotel = small_hotel()
    for amount in ["90", "null"] {
      expect refusal(hotel.set_floors(no_nights, amount)) == "422 no_nights"
    }

    expect refusal(hotel.paint(hotel.ann, "weekend", 3, no_nights, `{"set":120}`))
      == "422 no_nights"
    undo = hotel.paint(hotel.ann, "oops", 3, no_nights, `{"undo":"open"}`)
    expect refusal(undo) == "409 nothing_to_undo" and hotel.version() == 3

    to_friday = no_nights.replace("10-07", "10-08")
    expect hotel.set_floors(to_friday, "90").int_at("version") == 4
    weekend = hotel.paint(hotel.ann, "weekend", 3, to_friday, `{"set":120}`)
    expect weekend.status() == 201 and weekend.int_at("version") == 5
    expect weekend.json_at("applied") == "[{to_friday.replace("10-04", "10-08")}]"
  })
}

test "any other refusal comes before no_nights" with scenarios {
  with_server(() => {
    hotel = bargain_hotel()
    (ann, change) = (hotel.ann, `{"percent":10}`)
    (loft, suite) = (no_nights.replace("double", "loft"), no_nights.replace("double", "suite"))
    expect refusal(hotel.set_floors(loft, "90")) == "422 unknown_room"
    expect refusal(hotel.paint(ann, "x", 5, loft, change)) == "422 unknown_room"
    expect refusal(hotel.paint(ann, "x", 5, suite, change)) == "422 derived_room"
    expect refusal(hotel.paint(ann, "x", 9, no_nights, change)) == "422 unknown_version"
    expect refusal(hotel.paint(ann, "typo", 5, no_nights, change)) == "409 id_reused"
  })
}
