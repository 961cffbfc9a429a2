// These two find every route by themselves, including any that's added later.
import server/access_test { Customer }
import server/request_search
import server/scenarios
import ./scenes { disputed_hotel, hire, june, log_in_admin, with_server }

fn set_up_hotel(name: Str) -> Customer {
  (hotel, admin) = (disputed_hotel(name), log_in_admin())
  (spare, spare_id) = hire(admin, hotel.path, "{name}-spare", "regional_manager")
  _ = hotel.paint(hotel.ann, "{name}-edit", 8, june(["twin"], 1, 9, ["sat"]), `{"add":5}`)
  _ = hotel.regional.put("{hotel.path}/plans/{name}-plan", `{}`)
  _ = hotel.regional.get("{hotel.path}/prices?cursor=6_9_2027-06-12_2027-06-13")
  _ = hotel.set_floors(june(["suite"], 12, 13), "140")
  for path in [
    "grid?from=2027-06-12&through=2027-06-13", "collisions/raise", "prices/2027-06-12/suite/saver",
  ] {
    expect hotel.regional.get("{hotel.path}/{path}").status() == 200
  }

  _ = hotel.settle("raise", 8, `"accept"`, june(["double"], 12, 12, ["sat"]))
  Customer {
    people: [hotel.regional, hotel.ann, hotel.bo, hotel.sales],
    staff: [admin],
    staff_only: ["POST /hotels", "PUT DELETE /hotels/:hotel/staff/:member"],
    refused: [
      (hotel.ann, "POST PUT DELETE /hotels/:hotel/* except /hotels/:hotel/edits/:id"),
      (hotel.sales, "/hotels/:hotel/* except /hotels/:hotel/prices"),
    ],
    leavers: [(spare, admin.new_request("DELETE", "{hotel.path}/staff/{spare_id}", ""))],
  }
}

test "each route keeps hotels apart, and each role to its own work" with scenarios {
  set_time_limit(5m)
  access_test.run(with_server, set_up_hotel)
}

test "no sequence of requests breaks a rule" (seed: request_search.Seed) with scenarios {
  request_search.run(with_server, seed, set_up_hotel)
}
