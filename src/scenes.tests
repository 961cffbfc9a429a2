// Helpers for the tests that run the real server on a simulated network, disk and clock.
import server/scenarios { TestClient, anonymous, as_user }
import ./main

pub fn with_server(scene: fn()) { scenarios.run(main.main, scene) }

// Returns a new member's client and id.
pub fn sign_up(name: Str) -> (TestClient, Text) {
  joined = anonymous().post("/join", "name={name}&password=a+long+password", :form)
  (as_user(name).with_login(joined), joined.text_at("id"))
}

// A JSON object, from members that are written with single quotes.
pub fn object(members: Str) -> Text { "\{{members.replace("'", "\"")}}" }

// A hotel's path, and a client for each role.
pub data TestHotel {
  path: Text,
  regional: TestClient,
  ann: TestClient,
  bo: TestClient,
  sales: TestClient,
}

pub fn hire(regional: TestClient, path: Str, name: Str, role: Str) -> (TestClient, Text) {
  (client, id) = sign_up(name)
  expect regional.put("{path}/staff/{id}", object("'role':'{role}'")).status() == 200
  (client, id)
}

pub fn staffed_hotel(name: Str = "seaview") -> TestHotel {
  regional = sign_up("{name}-rita").0
  path = "/hotels/{regional.post("/hotels", object("'name':'{name}'")).text_at("id")}"
  ann = hire(regional, path, "{name}-ann", "revenue_manager").0
  bo = hire(regional, path, "{name}-bo", "revenue_manager").0
  sales = hire(regional, path, "{name}-sales", "sales").0
  TestHotel { path, regional, ann, bo, sales }
}

// A hotel at version 5, with three rooms, two plans and no prices.
pub fn furnished_hotel(name: Str = "seaview") -> TestHotel {
  hotel = staffed_hotel(name)
  definitions = [
    ("rooms/double", `{}`),
    ("rooms/twin", `{}`),
    ("rooms/suite", `{"base":"double","supplement":45.50}`),
    ("plans/flex", `{}`),
    ("plans/saver", `{"discount_percent":12.5,"round_to":5,"rounding":"down"}`),
  ]

  for (path, body) in definitions {
    expect hotel.regional.put("{hotel.path}/{path}", body).status() == 200
  }

  hotel
}
