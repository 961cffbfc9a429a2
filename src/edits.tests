import tasks
import server/scenarios { Reply, day, wait }
import ./scenes {
  TestHotel, back_up, furnished_hotel, in_june, june, object, october, priced_hotel, refusal,
  restart, restore, small_hotel, with_server,
}

fn raise(hotel: TestHotel) -> Reply {
  hotel.paint(
    hotel.bo,
    "raise",
    6,
    june(["double", "twin"], 1, 30, ["fri", "sat"]),
    `{"percent":10}`,
  )
}

test "a collision holds back only the nights and rooms that both edits touched" with scenarios {
  with_server(() => {
    hotel = priced_hotel()
    _ = hotel.paint(hotel.ann, "festival", 6, june(["double"], 12, 18), `{"set":300}`)
    expect raise(hotel).json_at("held") == "[{june(["double"], 12, 18, ["fri", "sat"])}]"
    expect [10, 11, 12, 18, 19].map(night => hotel.amount(in_june(night), "double"))
      == ["100.00", "110.00", "300.00", "300.00", "110.00"]
    expect hotel.amount("2027-06-12", "twin") == "110.00"

    earlier = hotel.grid("2027-06-12", "2027-06-12", version: 6)
    expect earlier.int_at("version") == 6
    expect earlier.json_at("nights.0.cells.double") == `{"amount":100.00,"version":6}`
  })
}

test "a retry gets the first receipt, even days later and after a crash" with scenarios {
  with_server(() => {
    hotel = priced_hotel()
    first = raise(hotel)
    wait(day * 2)
    restart()
    retry = raise(hotel)
    expect first.status() == 201 and retry.status() == 200 and retry.body == first.body
    expect hotel.amount("2027-06-05", "double") == "110.00"
  })
}

test "whatever fails, a percentage that's sent several times applies once" with scenarios {
  set_time_limit(120s)
  with_server(() => {
    hotel = priced_hotel()
    replies = simulate(() => tasks.map_index(2, _ => raise(hotel)))
    if replies.any(reply => reply.end is :status(200 | 201)) {
      expect hotel.amount("2027-06-05", "double") == "110.00"
    }

    retry = raise(hotel)
    expect retry.int_at("version") == 7 and retry.int_at("held.size") == 0
    expect hotel.amount("2027-06-05", "double") == "110.00"
      and hotel.amount("2027-06-26", "twin") == "110.00"
  })
}

test "when two managers paint at once, just one gets the night that they share" with scenarios {
  with_server(() => {
    hotel = priced_hotel()
    replies = simulate(only: [], () => tasks.map_index(2, i => {
      author = if i == 0 { hotel.ann } else { hotel.bo }
      hotel.paint(author, "edit{i}", 6, june(["twin"], 1 + i, 2 + i), object("'set':20{i}"))
    }))

    winner = if replies[0].int_at("version") == 7 { 0 } else { 1 }
    expect replies[winner].json_at("held") == "[]"
    expect replies[1 - winner].json_at("held") == "[{june(["twin"], 2, 2)}]"
    expect [1, 2, 3].map(night => hotel.amount(in_june(night), "twin"))
      == ["200.00", "20{winner}.00", "201.00"]
  })
}

test "an id can't be used for another instruction, or by another manager" with scenarios {
  with_server(() => {
    hotel = priced_hotel()
    cells = june(["double", "twin"], 1, 30)
    expect refusal(hotel.paint(hotel.ann, "opening", 5, cells, `{"set":90}`)) == "409 id_reused"
    for (base, named) in [(6, cells), (5, june(["twin"], 1, 30))] {
      reply = hotel.paint(hotel.ann, "opening", base, named, `{"set":100}`)
      expect refusal(reply) == "409 id_reused"
    }

    expect refusal(hotel.paint(hotel.bo, "opening", 5, cells, `{"set":100}`)) == "409 id_reused"
  })
}

test "a relative change reports the cells that had no price" with scenarios {
  with_server(() => {
    hotel = furnished_hotel()
    _ = hotel.paint(hotel.ann, "first", 5, june(["twin"], 1, 2), `{"set":100}`)
    receipt = hotel.paint(hotel.ann, "more", 6, june(["twin"], 1, 9), `{"add":7.5}`)
    expect receipt.json_at("applied") == "[{june(["twin"], 1, 2)}]"
    expect receipt.json_at("unpriced") == "[{june(["twin"], 3, 9)}]"
    expect hotel.amount("2027-06-02", "twin") == "107.50"
  })
}

test "an edit that's refused changes nothing" with scenarios {
  with_server(() => {
    hotel = priced_hotel()
    (ann, twin) = (hotel.ann, june(["twin"], 1, 9))
    _ = hotel.paint(ann, "cheap", 6, june(["twin"], 9, 9), `{"set":20}`)
    expect refusal(hotel.paint(ann, "x", 7, twin, `{"add":-20}`)) == "422 out_of_range"
    expect refusal(hotel.paint(ann, "x", 8, twin, `{"set":1}`)) == "422 unknown_version"
    expect refusal(hotel.paint(ann, "x", 7, june(["suite"], 1, 1), `{"set":1}`))
      == "422 derived_room"
    expect refusal(hotel.paint(ann, "x", 7, june(["loft"], 1, 1), `{"set":1}`))
      == "422 unknown_room"
    expect hotel.paint(ann, "x", 7, twin, `{"percent":-100}`).status() == 400
    expect hotel.paint(hotel.sales, "x", 7, twin, `{"set":1}`).status() == 403
    expect hotel.grid("2027-06-02", "2027-06-01").status() == 400
    expect hotel.version() == 7
    expect hotel.amount("2027-06-01", "twin") == "100.00"
  })
}

fn october_grid(hotel: TestHotel) -> Reply { hotel.grid("2027-10-01", "2027-10-03") }

fn raise_october_1(hotel: TestHotel) -> Reply {
  hotel.paint(hotel.ann, "raise", 4, october(["double"], 1, 1), `{"percent":10}`)
}

test "an edit against a version that a restore has lost is refused" with scenarios {
  with_server(() => {
    hotel = small_hotel()
    (backup, early) = (back_up(), hotel.having_read(october_grid(hotel)))
    _ = hotel.paint(hotel.ann, "third", 3, october(["double"], 3, 3), `{"set":105}`)
    misled = hotel.having_read(october_grid(hotel))
    restore(backup)
    expect refusal(raise_october_1(misled)) == "409 history_changed"

    gala = hotel.paint(hotel.bo, "gala", 3, october(["double"], 1, 1), `{"set":500}`)
    expect gala.int_at("version") == 4
    expect refusal(raise_october_1(misled)) == "409 history_changed"
    expect refusal(misled.undo(hotel.ann, "oops", 4, "gala")) == "409 history_changed"
    expect hotel.price("2027-10-01", "double", "flex") == "500.00" and hotel.version() == 4

    first = raise_october_1(hotel.having_read(october_grid(hotel)))
    expect first.status() == 201 and first.int_at("version") == 5
    for retry in [raise_october_1(misled), raise_october_1(hotel)] {
      expect retry.status() == 200 and retry.body == first.body
    }

    expect hotel.price("2027-10-01", "double", "flex") == "550.00"

    // A version that the backup had keeps its mark.
    late = early.paint(hotel.ann, "late", 3, october(["double"], 1, 2), `{"set":130}`)
    expect late.status() == 201 and late.int_at("version") == 6
    expect late.json_at("held") == "[{october(["double"], 1, 1)}]"
    expect late.json_at("applied") == "[{october(["double"], 2, 2)}]"
  })
}

test "the grid, the log and the collisions give their version's mark, as the prices do"
    with scenarios {
  with_server(() => {
    hotel = small_hotel()
    earlier = october_grid(hotel).text_at("mark")
    _ = hotel.paint(hotel.ann, "late", 2, october(["double"], 3, 3), `{"set":105}`)
    latest = october_grid(hotel).text_at("mark")
    expect latest != earlier
    for path in ["changes", "changes?version=3", "collisions", "collisions/late", "prices"] {
      shown = hotel.ann.get("{hotel.path}/{path}")
      expect shown.int_at("version") == 4 and shown.text_at("mark") == latest
    }

    past = hotel.grid("2027-10-01", "2027-10-01", version: 3)
    expect past.text_at("mark") == earlier
  })
}

test "a mark that's missing, null or empty isn't checked" with scenarios {
  mark: Text? = each(none, some("null"), some(`""`))
  with_server(() => {
    hotel = TestHotel { ..small_hotel(), mark }
    (ann, cells, change) = (hotel.ann, october(["double"], 1, 1), `{"set":120}`)
    expect refusal(hotel.paint(ann, "x", 9, cells, change)) == "422 unknown_version"
    expect hotel.paint(ann, "x", 3, cells, change).status() == 201
    expect hotel.paint(ann, "late", 3, cells, change).int_at("version") == 5
    expect refusal(hotel.settle("late", 9, `"keep"`)) == "422 unknown_version"
    expect hotel.settle("late", 5, `"keep"`).status() == 200
  })
}

test "a wrong mark is refused after the id is looked up, and before the rest" with scenarios {
  with_server(() => {
    hotel = TestHotel { ..small_hotel(), mark: `"nonsense"` }
    (ann, cells, change) = (hotel.ann, october(["double"], 1, 1), `{"set":120}`)
    expect refusal(hotel.paint(ann, "open", 3, cells, change)) == "409 id_reused"
    expect hotel.settle("open", 3, `"keep"`).status() == 404
    for base in [3, 9] {
      expect refusal(hotel.paint(ann, "x", base, cells, change)) == "409 history_changed"
    }

    expect refusal(hotel.undo(ann, "x", 3, "nothing")) == "409 history_changed"
    expect hotel.version() == 3
  })
}
