import tasks
import server/scenarios { Reply }
import ./scenes {
  TestHotel, back_up, disputed_hotel, in_june, in_october, june, october, priced_hotel, refusal,
  restart, restore, small_hotel, with_server,
}

test "a collision is listed as a range, and shown night by night" with scenarios {
  with_server(() => {
    hotel = disputed_hotel()
    listed = hotel.regional.get("{hotel.path}/collisions")
    expect listed.int_at("collisions.size") == 1 and listed.text_at("collisions.0.id") == "raise"
    expect hotel.name_of(listed.text_at("collisions.0.author")) == "seaview-bo"
    expect listed.json_at("collisions.0.instruction.change") == `{"percent":10.00}`
    expect listed.json_at("collisions.0.held") == "[{june(["double"], 12, 18)}]"

    shown = hotel.regional.get("{hotel.path}/collisions/raise")
    expect shown.int_at("cells.size") == 7 and shown.text_at("cells.0.night") == "2027-06-12"
    expect shown.json_at("cells.0.current") == `{"amount":300.00,"version":7}`
    expect shown.json_at("cells.0.proposed") == "110.00"
    expect hotel.regional.get("{hotel.path}/collisions/festival").status() == 404
  })
}

test "a summer of weekends is held as one range, whichever edit came first" with scenarios {
  summer = `{"rooms":["twin"],"from":"2027-06-01","through":"2027-08-31"}`
  weekends =
    `{"rooms":["twin"],"from":"2027-06-04","through":"2027-08-28","weekdays":["fri","sat"]}`
  (first, second) = each((summer, weekends), (weekends, summer))
  with_server(() => {
    hotel = priced_hotel()
    _ = hotel.paint(hotel.ann, "first", 6, first, `{"set":120}`)
    receipt = hotel.paint(hotel.bo, "second", 6, second, `{"set":130}`)
    expect receipt.int_at("held.size") == 1
    listed = hotel.regional.get("{hotel.path}/collisions")
    expect listed.json_at("collisions.0.held") == "[{weekends}]"
  })
}

test "a regional manager settles a collision in parts" with scenarios {
  with_server(() => {
    hotel = disputed_hotel()
    middle = hotel.settle("raise", 8, `{"set":330}`, june(["double", "twin"], 14, 15))
    expect middle.json_at("settled") == "[{june(["double"], 14, 15)}]"
    expect middle.json_at("held") == "[{june(["double"], 12, 13)},{june(["double"], 16, 18)}]"
    expect refusal(hotel.settle("raise", 9, `"accept"`, june(["double"], 14, 15))) == "409 not_held"
    expect hotel.settle("raise", 8, `"accept"`, june(["double"], 1, 13)).status() == 200
    expect hotel.settle("raise", 8, `"keep"`).json_at("held") == "[]"

    expect [13, 14, 16].map(night => hotel.amount(in_june(night), "double"))
      == ["110.00", "330.00", "300.00"]
    expect hotel.amount("2027-06-14", "twin") == "110.00"
    expect hotel.regional.get("{hotel.path}/collisions").int_at("collisions.size") == 0
  })
}

test "a settlement doesn't overwrite a price that the regional manager hasn't seen" with scenarios {
  with_server(() => {
    hotel = disputed_hotel()
    _ = hotel.paint(hotel.ann, "finale", 8, june(["double"], 18, 18), `{"set":400}`)
    expect refusal(hotel.settle("raise", 8, `"accept"`)) == "409 stale"
    expect hotel.amount("2027-06-12", "double") == "300.00"
    expect refusal(hotel.settle("raise", 10, `"accept"`)) == "422 unknown_version"
    expect hotel.settle("raise", 9, `"accept"`).status() == 200
    expect hotel.amount("2027-06-18", "double") == "110.00"
  })
}

test "a revenue manager can't settle" with scenarios {
  with_server(() => {
    hotel = disputed_hotel()
    body = `{"base_version":8,"decision":"accept"}`
    expect hotel.bo.post("{hotel.path}/collisions/raise/settle", body).status() == 403
  })
}

test "of two settlements at once, just one takes effect" with scenarios {
  with_server(() => {
    hotel = disputed_hotel()
    decisions = [`"keep"`, `"accept"`]
    statuses = simulate(
      only: [],
      () => tasks.map_index(2, i => hotel.settle("raise", 8, decisions[i]).status()),
    )
    expect statuses.has(200) and statuses.has(404)
    expect hotel.amount("2027-06-12", "double")
      == if statuses[0] == 200 { "300.00" } else { "110.00" }
  })
}

fn ids_in(page: Reply) -> List<Text> {
  List.filled_by(page.int_at("collisions.size"), i => page.text_at("collisions.{i}.id"))
}

test "the second page of collisions has the rest, even if the first has been settled"
    with scenarios {
  with_server(() => {
    (hotel, other) = (priced_hotel(), disputed_hotel("inn"))
    ids = List.filled_by(23, i => "late{i}")
    for id in ids {
      _ = hotel.paint(hotel.bo, id, 5, june(["twin"], 1, 1), `{"set":90}`)
    }

    first = hotel.ann.get("{hotel.path}/collisions")
    expect ids_in(first) == ids[..20]
    for id in ids[..20] { expect hotel.settle(id, 6, `"keep"`).status() == 200 }
    query = "collisions?cursor={first.text_at("next")}"
    second = hotel.ann.get("{hotel.path}/{query}")
    expect ids_in(second) == ids[20..] and not second.contains("next")
    expect not other.ann.get("{other.path}/{query}").contains("late2")
  })
}

test "a settlement that's retried with its key gets the first reply, even after a crash"
    with scenarios {
  with_server(() => {
    hotel = disputed_hotel()
    keyed = hotel.with_key("settle-raise")
    first = keyed.settle("raise", 8, `"accept"`)
    _ = hotel.paint(hotel.ann, "later", 9, june(["double"], 12, 12), `{"set":400}`)
    restart()
    retry = keyed.settle("raise", 8, `"accept"`)
    expect first.status() == 200 and retry.status() == 200 and retry.body == first.body
    expect hotel.amount("2027-06-12", "double") == "400.00" and hotel.version() == 10
    expect refusal(keyed.settle("raise", 8, `"keep"`)) == "409 key_reused"
    expect hotel.settle("raise", 8, `"accept"`).status() == 404
  })
}

test "whatever fails, a settlement that's sent several times with its key applies once"
    with scenarios {
  set_time_limit(120s)
  with_server(() => {
    hotel = disputed_hotel().with_key("settle-raise")
    _ = simulate(() => tasks.map_index(2, _ => hotel.settle("raise", 8, `"accept"`)))
    expect hotel.settle("raise", 8, `"accept"`).int_at("version") == 9
    expect hotel.amount("2027-06-18", "double") == "110.00" and hotel.version() == 9
  })
}

test "a settlement and an edit at once don't overwrite each other" with scenarios {
  with_server(() => {
    hotel = disputed_hotel()
    night = june(["double"], 18, 18)
    replies = simulate(only: [], () => tasks.map_index(2, i => {
      if i == 0 { return hotel.settle("raise", 8, `"accept"`) }
      hotel.paint(hotel.ann, "finale", 8, night, `{"set":400}`)
    }))

    is_settled = replies[1].int_at("version") == 10
    expect replies[0].status() == if is_settled { 200 } else { 409 }
    expect replies[1].json_at(if is_settled { "held" } else { "applied" }) == "[{night}]"
    expect hotel.amount("2027-06-18", "double") == if is_settled { "110.00" } else { "400.00" }
  })
}

// A hotel at version 5, where Ann's "slip" of 12 has applied on October 1, and is held on October
// 2, which sells at 300.00.
fn hotel_with_held_slip(name: Str = "seaview") -> TestHotel {
  hotel = small_hotel(name)
  _ = hotel.paint(hotel.bo, "festival", 3, october(["double"], 2, 2), `{"set":300}`)
  slip = hotel.paint(hotel.ann, "slip", 3, october(["double"], 1, 2), `{"set":12}`)
  expect slip.int_at("version") == 5 and slip.json_at("held") == "[{october(["double"], 2, 2)}]"
  hotel
}

test "a regional manager who looked before a slip was undone can't accept it" with scenarios {
  with_server(() => {
    hotel = hotel_with_held_slip()
    expect hotel.undo(hotel.ann, "oops", 5, "slip").int_at("version") == 6
    if each(false, true) { restart() }

    reply = hotel.settle("slip", 5, `"accept"`)
    expect hotel.price("2027-10-02", "double", "flex") == "300.00"
    expect refusal(reply) == "409 stale" and hotel.version() == 6

    listed = hotel.regional.get("{hotel.path}/collisions")
    expect listed.json_at("collisions.0.held") == "[{october(["double"], 2, 2)}]"
    expect listed.text_at("collisions.0.undone_by") == "oops"
    expect hotel.regional.get("{hotel.path}/collisions/slip").text_at("undone_by") == "oops"
  })
}

test "an undone slip may be kept out or repriced, or accepted once its undo is seen"
    with scenarios {
  (base, decision, price) =
    each((5, `"keep"`, "300.00"), (5, `{"set":330}`, "330.00"), (6, `"accept"`, "12.00"))
  with_server(() => {
    hotel = hotel_with_held_slip()
    _ = hotel.undo(hotel.ann, "oops", 5, "slip")
    expect hotel.settle("slip", base, decision).int_at("version") == 7
    expect hotel.price("2027-10-02", "double", "flex") == price
  })
}

test "a collision names its edit's latest undo, even one that's partial or undone" with scenarios {
  with_server(() => {
    (hotel, other) = (hotel_with_held_slip(), hotel_with_held_slip("inn"))
    _ = hotel.undo(hotel.ann, "oops", 5, "slip")
    expect hotel.undo(hotel.ann, "redo", 6, "oops").int_at("version") == 7
    expect hotel.ann.get("{hotel.path}/collisions/slip").text_at("undone_by") == "oops"

    again = hotel.paint(hotel.ann, "again", 7, october(["double"], 1, 1), `{"undo":"slip"}`)
    expect again.int_at("version") == 8
    expect hotel.ann.get("{hotel.path}/collisions/slip").text_at("undone_by") == "again"
    expect refusal(hotel.settle("slip", 7, `"accept"`)) == "409 stale"

    // The other hotel's slip has the same id, and no undo.
    for path in ["collisions", "collisions/slip"] {
      shown = other.ann.get("{other.path}/{path}")
      expect shown.status() == 200 and not shown.contains("undone_by")
    }

    expect other.settle("slip", 5, `"accept"`).status() == 200
  })
}

test "of an accept and an undo at once, the accept works only if it came first" with scenarios {
  with_server(() => {
    hotel = hotel_with_held_slip()
    replies = simulate(only: [], () => tasks.map_index(2, i => {
      if i == 0 { return hotel.settle("slip", 5, `"accept"`) }
      hotel.undo(hotel.ann, "oops", 5, "slip")
    }))

    is_accepted = replies[1].int_at("version") == 7
    expect replies[0].status() == if is_accepted { 200 } else { 409 }
    expect replies[1].json_at("held")
      == if is_accepted { "[{october(["double"], 2, 2)}]" } else { "[]" }
    expect hotel.price("2027-10-02", "double", "flex")
      == if is_accepted { "12.00" } else { "300.00" }
  })
}

test "a settlement against a version that a restore has lost is refused" with scenarios {
  with_server(() => {
    hotel = small_hotel()
    path = "{hotel.path}/collisions/late"
    _ = hotel.paint(hotel.ann, "late", 2, october(["double"], 1, 1), `{"set":120}`)
    backup = back_up()
    _ = hotel.paint(hotel.ann, "third", 4, october(["double"], 3, 3), `{"set":105}`)
    misled = hotel.having_read(hotel.regional.get(path))
    restore(backup)

    gala = hotel.paint(hotel.bo, "gala", 4, october(["double"], 1, 1), `{"set":500}`)
    expect gala.int_at("version") == 5
    for decision in [`"accept"`, `"keep"`, `{"set":330}`] {
      reply = misled.settle("late", 5, decision)
      expect hotel.price("2027-10-01", "double", "flex") == "500.00"
      expect refusal(reply) == "409 history_changed"
    }

    shown = hotel.regional.get(path)
    expect shown.text_at("cells.0.night") == "2027-10-01"
    expect hotel.having_read(shown).settle("late", 5, `"accept"`).int_at("version") == 6
    expect hotel.price("2027-10-01", "double", "flex") == "120.00"
  })
}

// A hotel at version 4, where "late" is held on all that it names, October 1 and 2.
fn hotel_with_late_edit() -> TestHotel {
  (hotel, cells) = (small_hotel(), october(["double"], 1, 2))
  late = hotel.paint(hotel.ann, "late", 2, cells, `{"set":120}`)
  expect late.int_at("version") == 4
  expect late.json_at("held") == "[{cells}]" and late.json_at("applied") == "[]"
  hotel
}

test "an edit that's wholly held has nothing to undo, and stays listed" with scenarios {
  with_server(() => {
    hotel = hotel_with_late_edit()
    expect refusal(hotel.undo(hotel.ann, "oops", 4, "late")) == "409 nothing_to_undo"
    expect hotel.version() == 4
    for path in ["collisions", "collisions/late"] {
      shown = hotel.ann.get("{hotel.path}/{path}")
      expect shown.status() == 200 and not shown.contains("undone_by")
    }

    expect ids_in(hotel.ann.get("{hotel.path}/collisions?cursor=junk")) == ["late"]
  })
}

test "a settlement ignores the cells that aren't held, even in an unknown room" with scenarios {
  with_server(() => {
    hotel = hotel_with_late_edit()
    expect refusal(hotel.settle("late", 4, `"accept"`, october(["loft"], 1, 1))) == "409 not_held"

    reply = hotel.settle("late", 4, `"accept"`, october(["loft", "double"], 2, 3))
    expect reply.status() == 200 and reply.int_at("version") == 5
    expect reply.json_at("settled") == "[{october(["double"], 2, 2)}]"
    expect reply.json_at("held") == "[{october(["double"], 1, 1)}]"
    expect [1, 2, 3].map(day => hotel.price(in_october(day), "double", "flex") else "unsold")
      == ["100.00", "120.00", "100.00"]
  })
}

test "a settlement's key covers its mark, and a settled collision is gone whatever the mark"
    with scenarios {
  with_server(() => {
    hotel = hotel_with_late_edit()
    marked = hotel.having_read(hotel.regional.get("{hotel.path}/collisions/late"))
    first = marked.with_key("once").settle("late", 4, `"accept"`)
    expect first.status() == 200 and first.int_at("version") == 5
    retry = marked.with_key("once").settle("late", 4, `"accept"`)
    expect retry.status() == 200 and retry.body == first.body

    expect refusal(hotel.with_key("once").settle("late", 4, `"accept"`)) == "409 key_reused"
    misled = TestHotel { ..hotel, mark: `"nonsense"` }
    expect misled.settle("late", 4, `"accept"`).status() == 404
  })
}

test "an accept from before an undo is stale even if it names no held cell" with scenarios {
  with_server(() => {
    hotel = small_hotel()
    slip = hotel.paint(hotel.ann, "slip", 2, october(["double"], 3, 4), `{"set":12}`)
    expect slip.int_at("version") == 4 and slip.json_at("held") == "[{october(["double"], 3, 3)}]"
    expect hotel.undo(hotel.ann, "oops", 4, "slip").int_at("version") == 5

    ninth = october(["double"], 9, 9)
    expect refusal(hotel.settle("slip", 4, `"accept"`, ninth)) == "409 stale"
    expect refusal(hotel.settle("slip", 5, `"accept"`, ninth)) == "409 not_held"
  })
}
