// A plan's cap, through the routes. Each edit is of the double, in October 2027.
import server/scenarios { Reply }
import ./scenes { TestHotel, hotel_with, october, parts, restart, with_server }

// A hotel at version 6, where the double is 120.00, 300.00 and 120.00 from October 1 through 3.
fn festival_hotel() -> TestHotel {
  hotel = hotel_with([:double, :suite, :flex, :corp])
  _ = hotel.paint(hotel.ann, "open", 4, october(["double"], 1, 3), `{"set":120}`)
  fair = hotel.paint(hotel.ann, "fair", 5, october(["double"], 2, 2), `{"set":300}`)
  expect fair.int_at("version") == 6
  hotel
}

// The same at version 7, where "corp" has a cap of 149.50.
fn capped_hotel() -> TestHotel {
  hotel = festival_hotel()
  expect hotel.define(:corp, cap: "149.50").int_at("version") == 7
  hotel
}

const uncapped_corp = `{"discount_percent":10.00,"round_to":1.00,"rounding":"nearest"}`
const capped_corp = `{"discount_percent":10.00,"round_to":1.00,"rounding":"nearest","cap":149.50}`

test "a cap brings down just its own plan's higher prices, and outlasts a restart" with scenarios {
  restarts = each(false, true)
  with_server(() => {
    hotel = capped_hotel()
    if restarts { restart() }

    expect hotel.changes_since(6)
      == ["2027-10-02 double corp 149.50", "2027-10-02 suite corp 149.50"]
    all = hotel.changes_since(0)
    expect all.has("2027-10-01 double corp 108.00") and all.has("2027-10-01 suite corp 149.00")
    expect all.has("2027-10-02 double flex 300.00") and all.has("2027-10-02 suite flex 345.50")
    rates = hotel.ann.get("{hotel.path}/rates")
    expect rates.json_at("plans.corp") == capped_corp
    expect not rates.json_at("plans.flex").contains("cap")
  })
}

test "an explanation has the cut and the cap of its version" with scenarios {
  with_server(() => {
    hotel = capped_hotel()
    now = hotel.explain("2027-10-02", "suite", "corp")
    then = hotel.explain("2027-10-02", "suite", "corp", version: 6)
    expect parts(now) == ["300.00", "45.50", "-34.55", "0.05", "-161.50", "0.00", "149.50"]
    expect parts(then) == ["300.00", "45.50", "-34.55", "0.05", "0.00", "0.00", "311.00"]
    expect now.json_at("plan") == capped_corp and then.json_at("plan") == uncapped_corp
  })
}

test "a cap comes after the rounding, and may be off it" with scenarios {
  with_server(() => {
    hotel = festival_hotel()
    expect hotel.define(:corp, cap: "148.97").int_at("version") == 7
    expect parts(hotel.explain("2027-10-01", "suite", "corp"))
      == ["120.00", "45.50", "-16.55", "0.05", "-0.03", "0.00", "148.97"]
    expect hotel.define(:corp, cap: "149").int_at("version") == 8
    expect parts(hotel.explain("2027-10-01", "suite", "corp"))
      == ["120.00", "45.50", "-16.55", "0.05", "0.00", "0.00", "149.00"]
  })
}

test "edits work from the painted amount, and a price that stays at the cap isn't fetched"
    with scenarios {
  with_server(() => {
    hotel = capped_hotel()
    _ = hotel.paint(hotel.ann, "raise", 7, october(["double"], 2, 2), `{"percent":10}`)
    expect hotel.amount("2027-10-02", "double") == "330.00"
    expect hotel.changes_since(7)
      == ["2027-10-02 double flex 330.00", "2027-10-02 suite flex 375.50"]

    _ = hotel.paint(hotel.ann, "drop", 8, october(["double"], 2, 2), `{"set":150}`)
    expect hotel.changes_since(8) == [
      "2027-10-02 double flex 150.00",
      "2027-10-02 double corp 135.00",
      "2027-10-02 suite flex 195.50",
    ]
    expect hotel.undo(hotel.ann, "undo", 9, "drop").int_at("version") == 10
    expect hotel.changes_since(8).is_empty()
  })
}

test "a plan that's put without a cap, or with null, loses the one that it had" with scenarios {
  cap: Str? = each(none, some("null"))
  with_server(() => {
    hotel = capped_hotel()
    reply = hotel.define(:corp, cap: cap)
    expect reply.int_at("version") == 8 and reply.json_at("plans.corp") == uncapped_corp
    expect hotel.changes_since(7)
      == ["2027-10-02 double corp 270.00", "2027-10-02 suite corp 311.00"]
    expect hotel.changes_since(6).is_empty()
    log = hotel.ann.get("{hotel.path}/changes")
    expect [0, 1, 2].map(i => log.text_at("changes.{i}.kind")) == ["rates", "rates", "edit"]
  })
}

test "a cap needs a regional manager, and has to be an amount" with scenarios {
  with_server(() => {
    hotel = festival_hotel()
    for cap in ["0", "-5", "149.505", "1000000000.01", "1e30", `"149.505"`, `""`, "true", "[]"] {
      expect hotel.define(:corp, cap: cap).status() == 400
    }

    expect hotel.ann.put("{hotel.path}/plans/corp", capped_corp).status() == 403
    expect hotel.version() == 6
    expect hotel.define(:corp, cap: "1000000000").int_at("version") == 7
    expect hotel.changes_since(6).is_empty()
    expect hotel.define(:corp, cap: "0.01").json_at("plans.corp.cap") == "0.01"

    // Like any amount, it may be in quotes.
    expect hotel.define(:corp, cap: `"149.50"`).json_at("plans.corp") == capped_corp
  })
}

test "a floor above the cap wins, on just its own night" with scenarios {
  with_server(() => {
    hotel = capped_hotel()
    expect hotel.set_floors(october(["double"], 2, 2), "200").int_at("version") == 8
    expect hotel.changes_since(7)
      == ["2027-10-02 double corp 200.00", "2027-10-02 suite corp 200.00"]
    why = hotel.explain("2027-10-02", "suite", "corp")
    expect parts(why) == ["300.00", "45.50", "-34.55", "0.05", "-161.50", "50.50", "200.00"]
    expect why.text_at("floor.room") == "double"

    expect hotel.define(:corp, cap: "140").int_at("version") == 9
    expect hotel.changes_since(8)
      == ["2027-10-01 suite corp 140.00", "2027-10-03 suite corp 140.00"]
    _ = hotel.set_floors(october(["double"], 2, 2), "null")
    expect hotel.changes_since(9)
      == ["2027-10-02 double corp 140.00", "2027-10-02 suite corp 140.00"]
  })
}
