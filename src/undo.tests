// Undoing an edit, through the routes. Each write is of the double, in October 2027.
import tasks
import server/scenarios { Reply }
import ./scenes {
  TestHotel, in_october, object, october, refusal, restart, slipped_hotel, with_server,
}

// A cell's amounts, each after the version that wrote it.
fn history(hotel: TestHotel, day: Int) -> List<Text> {
  why = hotel.explain(in_october(day), "double", "flex")
  List.filled_by(why.int_at("history.size"), i => {
    "{why.int_at("history.{i}.version")}: {why.json_at("history.{i}.amount")}"
  })
}

fn amounts(hotel: TestHotel, days: [Int]) -> List<Text> {
  days.map(day => hotel.amount(in_october(day), "double"))
}

test "an undo gives each cell what it had, and takes a new night off sale" with scenarios {
  with_server(() => {
    hotel = slipped_hotel()
    first = hotel.undo(hotel.bo, "u1", 7, "slip")
    expect first.status() == 201
    expect first.body
      == object("'version':8,'applied':[{october(["double"], 1, 5)}],'held':[],'unpriced':[]")
    expect hotel.changes_since(6).is_empty()
    expect hotel.changes_since(7) == [
      "2027-10-01 double flex 120.00",
      "2027-10-01 suite flex 165.50",
      "2027-10-02 double flex 150.55",
      "2027-10-02 suite flex 196.05",
      "2027-10-03 double flex 120.00",
      "2027-10-03 suite flex 165.50",
      "2027-10-04 double flex 120.00",
      "2027-10-04 suite flex 165.50",
      "2027-10-05 double flex null",
      "2027-10-05 suite flex null",
    ]

    expect history(hotel, 2) == ["8: 150.55", "7: 12.00", "6: 150.55", "5: 120.00"]
    why = hotel.explain("2027-10-02", "double", "flex")
    expect why.text_at("history.0.edit_id") == "u1"
    expect why.json_at("history.0.change") == `{"undo":"slip"}`
    expect amounts(hotel, [5]) == ["empty"]
    expect hotel.explain("2027-10-05", "double", "flex").status() == 404
    then = hotel.explain("2027-10-05", "double", "flex", version: 7)
    expect then.json_at("breakdown.price") == "12.00"

    restart()
    retry = hotel.undo(hotel.bo, "u1", 7, "slip")
    expect retry.status() == 200 and retry.body == first.body
  })
}

test "edits are undone in turn, and so is an undo" with scenarios {
  with_server(() => {
    hotel = slipped_hotel()
    _ = hotel.undo(hotel.bo, "u1", 7, "slip")
    expect hotel.undo(hotel.bo, "u2", 8, "fair").json_at("applied")
      == "[{october(["double"], 2, 2)}]"
    expect amounts(hotel, [2]) == ["120.00"]

    redo = hotel.undo(hotel.regional, "u3", 9, "u1")
    expect redo.json_at("applied") == "[{october(["double"], 1, 1)},{october(["double"], 3, 5)}]"
    expect redo.json_at("held") == "[{october(["double"], 2, 2)}]"
    expect amounts(hotel, [1, 2, 3, 4, 5]) == ["12.00", "120.00", "12.00", "12.00", "12.00"]
    shown = hotel.ann.get("{hotel.path}/collisions/u3")
    expect shown.json_at("cells.0.current.amount") == "120.00"
    expect shown.json_at("cells.0.proposed") == "12.00"
    expect history(hotel, 5) == ["10: 12.00", "8: null", "7: 12.00"]
  })
}

test "a cell that has another amount is held, and accepting may empty it" with scenarios {
  with_server(() => {
    hotel = slipped_hotel()
    _ = hotel.paint(hotel.ann, "raise", 7, october(["double"], 4, 5), `{"percent":10}`)
    expect hotel.undo(hotel.bo, "u1", 8, "slip").json_at("applied")
      == "[{october(["double"], 1, 3)}]"
    listed = hotel.ann.get("{hotel.path}/collisions")
    expect listed.json_at("collisions.0.held") == "[{october(["double"], 4, 5)}]"
    expect listed.json_at("collisions.0.instruction.cells") == october(["double"], 1, 5)
    shown = hotel.ann.get("{hotel.path}/collisions/u1")
    expect [0, 1].map(i => shown.json_at("cells.{i}.current.amount")) == ["13.20", "13.20"]
    expect [0, 1].map(i => shown.json_at("cells.{i}.proposed")) == ["120.00", "null"]

    expect hotel.settle("u1", 9, `"accept"`).int_at("version") == 10
    expect hotel.changes_since(9) == [
      "2027-10-04 double flex 120.00",
      "2027-10-04 suite flex 165.50",
      "2027-10-05 double flex null",
      "2027-10-05 suite flex null",
    ]
  })
}

test "an undo of a part is held where a write wasn't seen, even of the same amount" with scenarios {
  with_server(() => {
    hotel = slipped_hotel()
    _ = hotel.paint(hotel.ann, "again", 7, october(["double"], 1, 1), `{"set":12}`)
    receipt = hotel.paint(hotel.bo, "u1", 7, october(["double"], 1, 2), `{"undo":"slip"}`)
    expect receipt.int_at("version") == 9
      and receipt.json_at("held") == "[{october(["double"], 1, 1)}]"
    expect receipt.json_at("applied") == "[{october(["double"], 2, 2)}]"
    expect amounts(hotel, [1, 2, 3, 4, 5]) == ["12.00", "150.55", "12.00", "12.00", "12.00"]
  })
}

test "an undo that's refused changes nothing, and leaves its id free" with scenarios {
  with_server(() => {
    hotel = slipped_hotel()
    (bo, undo) = (hotel.bo, `{"undo":"slip"}`)
    refusals = [
      (hotel.undo(bo, "u1", 7, "nope"), "422 unknown_edit"),
      (hotel.undo(bo, "u1", 7, "u1"), "422 unknown_edit"),
      (hotel.undo(bo, "u1", 6, "slip"), "422 unknown_edit"),
      (hotel.paint(bo, "u1", 6, october(["double"], 1, 5), undo), "422 unknown_edit"),
      (hotel.undo(bo, "u1", 8, "nope"), "422 unknown_version"),
      (hotel.undo(bo, "slip", 8, "nope"), "409 id_reused"),
      (hotel.paint(bo, "u1", 7, october(["double"], 6, 9), undo), "409 nothing_to_undo"),
      (hotel.paint(bo, "u1", 7, october(["twin"], 1, 1), undo), "409 nothing_to_undo"),
      (hotel.paint(bo, "u1", 7, october(["suite"], 1, 1), undo), "422 derived_room"),
      (hotel.paint(bo, "u1", 7, october(["loft"], 1, 1), undo), "422 unknown_room"),
      (bo.put("{hotel.path}/edits/u1", `{"base_version":7,"change":{"set":9}}`), "400 bad_request"),
    ]

    for (reply, expected) in refusals { expect refusal(reply) == expected }
    expect hotel.undo(bo, "u1", 7, "slip").int_at("version") == 8
  })
}

test "an undo covers the held cells that were accepted, and no others" with scenarios {
  with_server(() => {
    hotel = slipped_hotel()
    _ = hotel.paint(hotel.bo, "wide", 6, october(["double"], 2, 6), `{"set":200}`)
    _ = hotel.settle("wide", 8, `"accept"`, october(["double"], 2, 2))
    _ = hotel.settle("wide", 9, `{"set":180}`, october(["double"], 3, 3))
    _ = hotel.settle("wide", 10, `"keep"`, october(["double"], 4, 4))
    refused = hotel.paint(hotel.bo, "u1", 11, october(["double"], 3, 5), `{"undo":"wide"}`)
    expect refusal(refused) == "409 nothing_to_undo"

    receipt = hotel.undo(hotel.bo, "u1", 11, "wide")
    expect receipt.int_at("version") == 12 and receipt.json_at("held") == "[]"
    expect receipt.json_at("applied") == "[{october(["double"], 2, 2)},{october(["double"], 6, 6)}]"
    expect amounts(hotel, [2, 3, 4, 5, 6]) == ["12.00", "180.00", "12.00", "12.00", "empty"]
    listed = hotel.ann.get("{hotel.path}/collisions")
    expect listed.int_at("collisions.size") == 1 and listed.text_at("collisions.0.id") == "wide"
    expect listed.json_at("collisions.0.held") == "[{october(["double"], 5, 5)}]"
  })
}

test "an accepted cell gets back what the settlement replaced, unless that wasn't seen"
    with scenarios {
  with_server(() => {
    hotel = slipped_hotel()
    _ = hotel.paint(hotel.bo, "wide", 6, october(["double"], 2, 3), `{"set":200}`)
    _ = hotel.paint(hotel.ann, "meanwhile", 8, october(["double"], 2, 3), `{"set":77}`)
    _ = hotel.settle("wide", 9, `"accept"`, october(["double"], 2, 2))
    _ = hotel.settle("wide", 10, `"accept"`, october(["double"], 3, 3))
    expect hotel.undo(hotel.bo, "u1", 10, "wide").json_at("held") == "[{october(["double"], 3, 3)}]"
    expect amounts(hotel, [2, 3]) == ["77.00", "200.00"]
    expect hotel.ann.get("{hotel.path}/collisions/u1").json_at("cells.0.proposed") == "77.00"
  })
}

test "an emptying collides, even with an edit that saw the cell empty" with scenarios {
  with_server(() => {
    (hotel, fifth) = (slipped_hotel(), october(["double"], 5, 5))
    _ = hotel.undo(hotel.bo, "u1", 7, "slip")
    expect hotel.paint(hotel.ann, "late", 6, fifth, `{"set":99}`).json_at("held") == "[{fifth}]"
    shown = hotel.ann.get("{hotel.path}/collisions/late")
    expect shown.json_at("cells.0.current") == `{"amount":null,"version":8}`
    expect shown.json_at("cells.0.proposed") == "99.00"

    expect refusal(hotel.settle("late", 7, `"keep"`)) == "409 stale"
    expect hotel.settle("late", 9, `"keep"`).int_at("version") == 10
    expect hotel.changes_since(8).is_empty()
    raise = hotel.paint(hotel.ann, "raise", 10, fifth, `{"percent":10}`)
    expect raise.json_at("unpriced") == "[{fifth}]"
    expect hotel.paint(hotel.ann, "reopen", 11, fifth, `{"set":99}`).json_at("applied")
      == "[{fifth}]"
  })
}

test "floors aren't undone, and today's lift the restored amounts" with scenarios {
  with_server(() => {
    hotel = slipped_hotel()
    _ = hotel.set_floors(october(["double"], 1, 5), "130")
    expect hotel.undo(hotel.bo, "u1", 7, "slip").json_at("applied")
      == "[{october(["double"], 1, 5)}]"
    expect hotel.changes_since(8) == [
      "2027-10-01 suite flex 165.50",
      "2027-10-02 double flex 150.55",
      "2027-10-02 suite flex 196.05",
      "2027-10-03 suite flex 165.50",
      "2027-10-04 suite flex 165.50",
      "2027-10-05 double flex null",
      "2027-10-05 suite flex null",
    ]
    shown = hotel.grid("2027-10-05", "2027-10-05")
    expect shown.json_at("nights.0.floors") == `{"double":{"amount":130.00,"version":8}}`
  })
}

test "when two managers undo a slip at once, one applies and the other is held" with scenarios {
  with_server(() => {
    hotel = slipped_hotel()
    replies = simulate(only: [], () => tasks.map_index(2, i => {
      hotel.undo(if i == 0 { hotel.ann } else { hotel.bo }, "u{i}", 7, "slip")
    }))

    winner = if replies[0].int_at("version") == 8 { 0 } else { 1 }
    expect replies[winner].json_at("applied") == "[{october(["double"], 1, 5)}]"
    expect replies[1 - winner].json_at("held") == "[{october(["double"], 1, 5)}]"
    expect hotel.changes_since(6).is_empty()
  })
}
