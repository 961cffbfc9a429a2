import server/scenarios
import ./scenes { june, object, priced_hotel, with_server }

test "a regional manager sets and removes floors" with scenarios {
  with_server(() => {
    hotel = priced_hotel()
    expect hotel.set_floors(june(["twin", "suite"], 1, 2), "90").int_at("version") == 7
    expect hotel.set_floors(june(["twin"], 2, 3), "null").int_at("version") == 8

    shown = hotel.ann.get("{hotel.path}/grid?from=2027-06-01&through=2027-06-03")
    expect shown.json_at("nights.0.floors.twin.amount") == "90.00"
    expect shown.json_at("nights.1.floors") == `{"suite":{"amount":90.00,"version":7}}`
    expect shown.json_at("nights.2.floors") == `{}`
  })
}

test "a floor needs a regional manager, a known room and an amount" with scenarios {
  with_server(() => {
    hotel = priced_hotel()
    (path, twin) = ("{hotel.path}/floors", june(["twin"], 1, 2))
    expect hotel.ann.post(path, object("'cells':{twin},'amount':null")).status() == 403
    expect hotel.regional.post(path, object("'cells':{twin}")).status() == 400
    expect hotel.set_floors(june(["loft"], 1, 2), "90").text_at("error") == "unknown_room"
  })
}

test "a new floor doesn't collide with an edit" with scenarios {
  with_server(() => {
    hotel = priced_hotel()
    twin = june(["twin"], 1, 2)
    _ = hotel.set_floors(twin, "90")
    expect hotel.paint(hotel.ann, "sale", 6, twin, `{"set":50}`).json_at("applied") == "[{twin}]"
  })
}
