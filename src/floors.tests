import server/scenarios { kill, start }
import ./scenes { TestHotel, hire, june, log_in_admin, object, priced_hotel, with_server }

test "a regional manager sets and removes floors" with scenarios {
  with_server(() => {
    hotel = priced_hotel()
    expect hotel.set_floors(june(["twin", "suite"], 1, 2), "90").int_at("version") == 7
    expect hotel.set_floors(june(["twin"], 2, 3), "null").int_at("version") == 8

    shown = hotel.ann.get("{hotel.path}/grid?from=2027-06-01&through=2027-06-03")
    expect shown.json_at("nights.0.floors.twin.amount") == "90.00"
    expect shown.json_at("nights.1.floors") == `{"suite":{"amount":90.00,"version":7}}`
    expect shown.json_at("nights.2.floors") == `{}`
  })
}

test "a floor needs a regional manager, a known room and an amount" with scenarios {
  with_server(() => {
    hotel = priced_hotel()
    (path, twin) = ("{hotel.path}/floors", june(["twin"], 1, 2))
    expect hotel.ann.post(path, object("'cells':{twin},'amount':null")).status() == 403
    expect hotel.regional.post(path, object("'cells':{twin}")).status() == 400
    expect hotel.set_floors(june(["loft"], 1, 2), "90").text_at("error") == "unknown_room"
  })
}

test "a new floor doesn't collide with an edit" with scenarios {
  with_server(() => {
    hotel = priced_hotel()
    twin = june(["twin"], 1, 2)
    _ = hotel.set_floors(twin, "90")
    expect hotel.paint(hotel.ann, "sale", 6, twin, `{"set":50}`).json_at("applied") == "[{twin}]"
  })
}

test "a floor that's retried with its key doesn't undo a later one, even after a crash"
    with scenarios {
  with_server(() => {
    hotel = priced_hotel()
    (keyed, twin) = (hotel.with_key("low-floor"), june(["twin"], 1, 2))
    first = keyed.set_floors(twin, "90")
    _ = hotel.set_floors(twin, "120")
    kill()
    start([])
    retry = keyed.set_floors(twin, "90")
    expect first.status() == 200 and retry.status() == 200 and retry.body == first.body
    expect keyed.set_floors(twin, "95").text_at("error") == "key_reused"

    why = hotel.ann.get("{hotel.path}/prices/2027-06-01/twin/flex")
    expect why.json_at("breakdown.price") == "120.00" and why.int_at("version") == 8
  })
}

test "a manager who is demoted or dismissed isn't sent a stored reply" with scenarios {
  (method, body) = each(("PUT", `{"role":"sales"}`), ("DELETE", ""))
  with_server(() => {
    (hotel, admin) = (priced_hotel(), log_in_admin())
    (sam, id) = hire(admin, hotel.path, "sam", "regional_manager")
    keyed = TestHotel { ..hotel, regional: sam }.with_key("floor")
    expect keyed.set_floors(june(["twin"], 1, 2), "90").status() == 200
    _ = admin.call(method, "{keyed.path}/staff/{id}", body)
    expect keyed.set_floors(june(["twin"], 1, 2), "90").text_at("error") == "already_done"
  })
}
