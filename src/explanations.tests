import server/scenarios
import ./scenes {
  TestHotel, disputed_hotel, in_june, june, october, parts, priced_hotel, small_hotel, with_server,
}

test "a price is explained from the first edit to the floor" with scenarios {
  with_server(() => {
    hotel = disputed_hotel()
    _ = hotel.settle("raise", 8, `"accept"`)
    _ = hotel.set_floors(june(["suite"], 12, 12), "137.25")
    why = hotel.explain("2027-06-12", "suite", "saver")
    expect parts(why) == ["110.00", "45.50", "-19.44", "-1.06", "0.00", "2.25", "137.25"]
    expect why.int_at("floor.version") == 10 and why.text_at("painted_room") == "double"
    expect why.int_at("history.size") == 3
    expect [0, 1, 2].map(i => why.text_at("history.{i}.edit_id"))
      == ["raise", "festival", "opening"]
    expect why.text_at("history.0.decision") == "accept"
    expect why.json_at("history.0.change") == `{"percent":10.00}`
    expect [0, 1, 2].map(i => why.int_at("history.{i}.base_version")) == [6, 6, 5]
    expect why.json_at("plan") == `{"discount_percent":12.50,"round_to":5.00,"rounding":"down"}`
    expect [0, 1, 2].map(i => hotel.name_of(why.text_at("history.{i}.author")))
      == ["seaview-rita", "seaview-ann", "seaview-ann"]
    expect why.text_at("history.0.author") == why.text_at("floor.author")
  })
}

test "an old price is explained by the plan as it was then" with scenarios {
  with_server(() => {
    hotel = priced_hotel()
    night = in_june(12)
    first = hotel.explain(night, "twin", "saver")
    _ = hotel.regional.put("{hotel.path}/plans/saver", `{"discount_percent":50}`)
    expect hotel.price(night, "twin", "saver") == "50.00"
    expect hotel.explain(night, "twin", "saver", version: 6).body == first.body
    expect hotel.explain(night, "twin", "saver", version: 5).status() == 404
    posing = TestHotel { ..hotel, ann: hotel.sales }
    expect posing.explain(night, "twin", "saver").status() == 403
  })
}

test "a long history is read twenty entries at a time" with scenarios {
  with_server(() => {
    hotel = priced_hotel()
    for base in 6..26 {
      _ = hotel.paint(hotel.ann, "e{base}", base, june(["twin"], 1, 1), `{"add":1}`)
    }

    latest = hotel.explain("2027-06-01", "twin", "flex")
    expect latest.int_at("history.size") == 20 and latest.int_at("history.19.version") == 7
    older = hotel.explain("2027-06-01", "twin", "flex", version: 6)
    expect older.text_at("history.0.edit_id") == "opening"
  })
}

test "a discount is rounded to the cent before the plan's rounding" with scenarios {
  with_server(() => {
    hotel = small_hotel()
    plan = `{"discount_percent":10,"round_to":1,"rounding":"down"}`
    expect hotel.regional.put("{hotel.path}/plans/flex", plan).int_at("version") == 4
    odd = hotel.paint(hotel.ann, "odd", 4, october(["double"], 1, 1), `{"set":111.11}`)
    expect odd.int_at("version") == 5
    expect parts(hotel.explain("2027-10-01", "double", "flex"))
      == ["111.11", "0.00", "-11.11", "0.00", "0.00", "0.00", "100.00"]
  })
}
