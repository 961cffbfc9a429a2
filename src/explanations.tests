import server/scenarios
import ./scenes { disputed_hotel, june, priced_hotel, with_server }

test "a price is explained from the first edit to the floor" with scenarios {
  with_server(() => {
    hotel = disputed_hotel()
    _ = hotel.settle("raise", 8, `"accept"`)
    _ = hotel.set_floors(june(["suite"], 12, 12), "137.25")
    why = hotel.ann.get("{hotel.path}/prices/2027-06-12/suite/saver")
    parts = ["painted", "supplement", "discount", "rounding", "lift_to_floor", "price"]
    expect parts.map(name => why.json_at("breakdown.{name}"))
      == ["110.00", "45.50", "-19.44", "-1.06", "2.25", "137.25"]
    expect why.int_at("floor.version") == 10 and why.text_at("painted_room") == "double"
    expect why.int_at("history.size") == 3
    expect [0, 1, 2].map(i => why.text_at("history.{i}.edit_id"))
      == ["raise", "festival", "opening"]
    expect why.text_at("history.0.decision") == "accept"
    expect why.json_at("history.0.change") == `{"percent":10.00}`
    expect [0, 1, 2].map(i => why.int_at("history.{i}.base_version")) == [6, 6, 5]
    expect why.json_at("plan") == `{"discount_percent":12.50,"round_to":5.00,"rounding":"down"}`
    expect [0, 1, 2].map(i => hotel.name_of(why.text_at("history.{i}.author")))
      == ["seaview-rita", "seaview-ann", "seaview-ann"]
    expect why.text_at("history.0.author") == why.text_at("floor.author")
  })
}

test "an old price is explained by the plan as it was then" with scenarios {
  with_server(() => {
    hotel = priced_hotel()
    path = "{hotel.path}/prices/2027-06-12/twin/saver"
    first = hotel.ann.get(path)
    _ = hotel.regional.put("{hotel.path}/plans/saver", `{"discount_percent":50}`)
    expect hotel.ann.get(path).json_at("breakdown.price") == "50.00"
    expect hotel.ann.get("{path}?version=6").body == first.body
    expect hotel.ann.get("{path}?version=5").status() == 404
    expect hotel.sales.get(path).status() == 403
  })
}

test "a long history is read twenty entries at a time" with scenarios {
  with_server(() => {
    hotel = priced_hotel()
    for base in 6..26 {
      _ = hotel.paint(hotel.ann, "e{base}", base, june(["twin"], 1, 1), `{"add":1}`)
    }

    path = "{hotel.path}/prices/2027-06-01/twin/flex"
    latest = hotel.ann.get(path)
    expect latest.int_at("history.size") == 20 and latest.int_at("history.19.version") == 7
    expect hotel.ann.get("{path}?version=6").text_at("history.0.edit_id") == "opening"
  })
}
