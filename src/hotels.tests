import server/scenarios { anonymous }
import ./scenes {
  back_up, hire, log_in_admin, october, restore, sign_up, small_hotel, staffed_hotel, with_server,
}

test "only an admin creates a hotel" with scenarios {
  with_server(() => {
    admin = log_in_admin()
    expect admin.post("/hotels", `{"name":"Seaview"}`).text_at("name") == "Seaview"
    expect admin.post("/hotels", `{"name":""}`).status() == 400
    expect anonymous().post("/hotels", `{"name":"Seaview"}`).status() == 401
    expect admin.get("/hotels").text_at("hotels.0.role") == "regional_manager"
    (bo, _) = sign_up("bo")
    expect bo.post("/hotels", `{"name":"Inn"}`).status() == 403
    expect bo.get("/hotels").int_at("hotels.size") == 0
  })
}

test "only an admin hires and dismisses" with scenarios {
  with_server(() => {
    (hotel, admin) = (staffed_hotel(), log_in_admin())
    (cy, id) = hire(admin, hotel.path, "cy", "revenue_manager")
    expect cy.get("{hotel.path}/staff").int_at("staff.size") == 6
    expect cy.put("{hotel.path}/staff/{id}", `{"role":"regional_manager"}`).status() == 403
    expect hotel.regional.delete("{hotel.path}/staff/{id}").status() == 403
    expect admin.put("{hotel.path}/staff/nobody", `{"role":"sales"}`).status() == 404
    expect admin.delete("{hotel.path}/staff/{id}").status() == 204
    expect cy.get("{hotel.path}/staff").status() == 404
  })
}

test "the last regional manager can't step down" with scenarios {
  with_server(() => {
    admin = log_in_admin()
    path = "/hotels/{admin.post("/hotels", `{"name":"Seaview"}`).text_at("id")}"
    id = admin.get("{path}/staff").text_at("staff.0.id")
    expect admin.delete("{path}/staff/{id}").status() == 409
    expect admin.put("{path}/staff/{id}", `{"role":"sales"}`).status() == 409
    _ = hire(admin, path, "sam", "regional_manager")
    expect admin.delete("{path}/staff/{id}").status() == 204
  })
}

test "a token is refused once its holder has logged out" with scenarios {
  with_server(() => {
    hotel = staffed_hotel()
    expect hotel.ann.get("{hotel.path}/staff").status() == 200
    _ = hotel.ann.post("/logout", "")
    expect hotel.ann.get("{hotel.path}/staff").status() == 401
  })
}

test "the 201st hotel and the 201st of the staff are on a second page" with scenarios {
  set_time_limit(120s)
  with_server(() => {
    admin = log_in_admin()
    path = "/hotels/{admin.post("/hotels", `{"name":"Seaview"}`).text_at("id")}"
    for i in 0..200 {
      _ = admin.post("/hotels", `{"name":"Inn"}`)
      _ = hire(admin, path, "agent{i}", "sales")
    }

    for (route, list) in [("/hotels", "hotels"), ("{path}/staff", "staff")] {
      first = admin.get(route)
      second = admin.get("{route}?cursor={first.text_at("next")}")
      expect first.int_at("{list}.size") == 200 and second.int_at("{list}.size") == 1
      expect not first.contains(second.text_at("{list}.0.id"))
    }
  })
}

test "a dismissal or a change of role has to be repeated after a restore" with scenarios {
  (method, body, status) = each(("DELETE", "", 404), ("PUT", `{"role":"sales"}`, 403))
  with_server(() => {
    (hotel, admin) = (small_hotel(), log_in_admin())
    (cy, id) = hire(admin, hotel.path, "cy", "revenue_manager")
    backup = back_up()
    _ = admin.call(method, "{hotel.path}/staff/{id}", body)
    expect hotel.paint(cy, "first", 3, october(["double"], 1, 1), `{"set":12}`).status() == status

    restore(backup)
    expect hotel.paint(cy, "second", 3, october(["double"], 1, 1), `{"set":12}`).status() == 201
    _ = admin.call(method, "{hotel.path}/staff/{id}", body)
    expect hotel.paint(cy, "third", 4, october(["double"], 1, 1), `{"set":12}`).status() == status
  })
}
