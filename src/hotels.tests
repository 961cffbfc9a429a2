import server/scenarios { anonymous }
import ./scenes { hire, sign_up, staffed_hotel, with_server }

test "a member creates a hotel" with scenarios {
  with_server(() => {
    (rita, _) = sign_up("rita")
    expect rita.post("/hotels", `{"name":"Seaview"}`).text_at("name") == "Seaview"
    expect rita.post("/hotels", `{"name":""}`).status() == 400
    expect anonymous().post("/hotels", `{"name":"Seaview"}`).status() == 401
    expect rita.get("/hotels").text_at("hotels.0.role") == "regional_manager"
    expect sign_up("bo").0.get("/hotels").int_at("hotels.size") == 0
  })
}

test "only a regional manager hires and dismisses" with scenarios {
  with_server(() => {
    hotel = staffed_hotel()
    (cy, id) = hire(hotel.regional, hotel.path, "cy", "revenue_manager")
    expect cy.get("{hotel.path}/staff").int_at("staff.size") == 5
    expect cy.put("{hotel.path}/staff/{id}", `{"role":"regional_manager"}`).status() == 403
    expect hotel.ann.delete("{hotel.path}/staff/{id}").status() == 403
    expect hotel.regional.put("{hotel.path}/staff/nobody", `{"role":"sales"}`).status() == 404
    expect hotel.regional.delete("{hotel.path}/staff/{id}").status() == 204
    expect cy.get("{hotel.path}/staff").status() == 404
  })
}

test "the last regional manager can't step down" with scenarios {
  with_server(() => {
    (rita, id) = sign_up("rita")
    path = "/hotels/{rita.post("/hotels", `{"name":"Seaview"}`).text_at("id")}"
    expect rita.delete("{path}/staff/{id}").status() == 409
    expect rita.put("{path}/staff/{id}", `{"role":"sales"}`).status() == 409
    _ = hire(rita, path, "sam", "regional_manager")
    expect rita.delete("{path}/staff/{id}").status() == 204
  })
}
