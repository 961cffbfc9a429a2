import server/scenarios
import ./scenes { furnished_hotel, object, refusal, with_server }

test "a regional manager defines rooms and plans" with scenarios {
  with_server(() => {
    hotel = furnished_hotel()
    rates = hotel.ann.get("{hotel.path}/rates")
    expect rates.int_at("version") == 5
    expect rates.json_at("rooms.suite")
      == `{"base":"double","supplement":45.50,"inherits_floor":true}`
    expect rates.json_at("rooms.double") == `{"supplement":0.00}`
    expect hotel.ann.put("{hotel.path}/plans/mine", `{}`).status() == 403
    expect hotel.sales.get("{hotel.path}/rates").status() == 403
    expect not hotel.regional.delete("{hotel.path}/plans/saver").contains("saver")
    expect hotel.regional.delete("{hotel.path}/plans/saver").status() == 404
  })
}

test "a room derives only from a painted one, so there's never a cycle" with scenarios {
  with_server(() => {
    hotel = furnished_hotel()
    (rita, rooms) = (hotel.regional, "{hotel.path}/rooms")
    expect refusal(rita.put("{rooms}/loft", `{"base":"loft"}`)) == "422 unknown_room"
    expect refusal(rita.put("{rooms}/loft", `{"base":"suite"}`)) == "422 derived_room"
    expect refusal(rita.put("{rooms}/double", `{"base":"twin"}`)) == "409 room_kind"
    expect refusal(rita.put("{rooms}/suite", `{}`)) == "409 room_kind"
    expect rita.put("{rooms}/loft", `{"supplement":5}`).status() == 400
  })
}

test "only a derived room can inherit a floor" with scenarios {
  with_server(() => {
    hotel = furnished_hotel()
    (rita, rooms) = (hotel.regional, "{hotel.path}/rooms")
    expect rita.put("{rooms}/twin", `{"inherits_floor":true}`).status() == 400
    expect rita.put("{rooms}/twin", `{"inherits_floor":false}`).json_at("rooms.twin")
      == `{"supplement":0.00}`
    for (sent, shown) in [("false", "false"), ("null", "true"), ("true", "true")] {
      reply = rita.put("{rooms}/suite", object("'base':'twin','inherits_floor':{sent}"))
      expect reply.json_at("rooms.suite.inherits_floor") == shown
    }
  })
}

test "a plan's numbers are checked" with scenarios {
  with_server(() => {
    hotel = furnished_hotel()
    for plan in [
      `{"discount_percent":100}`,
      `{"discount_percent":-1}`,
      `{"round_to":0}`,
      `{"round_to":1.005}`,
    ] {
      expect hotel.regional.put("{hotel.path}/plans/bad", plan).status() == 400
    }
  })
}
