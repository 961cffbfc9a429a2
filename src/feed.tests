import tasks
import server/scenarios { Reply, checkpoint, move_clock }
import ./scenes {
  back_up, bargain_hotel, cells_between, furnished_hotel, june, lines, object, october,
  priced_hotel, refusal, restart, restore, since, small_hotel, staffed_hotel, with_server,
}

test "a sales system gets the derived prices that moved, and not those that rounding kept"
    with scenarios {
  with_server(() => {
    hotel = priced_hotel()
    expect hotel.fetch().int_at("prices.size") == 180
    expect hotel.fetch("from=2027-06-02&through=2027-06-03").int_at("prices.size") == 12
    mark = hotel.fetch().text_at("mark")
    expect hotel.fetch("since=6").body == object("'version':6,'mark':'{mark}','prices':[]")

    _ = hotel.paint(hotel.ann, "nudge", 6, june(["double"], 9, 9), `{"add":1}`)
    expect hotel.changes_since(6)
      == ["2027-06-09 double flex 101.00", "2027-06-09 suite flex 146.50"]

    _ = hotel.paint(hotel.ann, "undo", 7, june(["double"], 9, 9), `{"add":-1}`)
    expect hotel.changes_since(6).is_empty()
    expect hotel.changes_since(7).size == 2
  })
}

test "a floor lifts prices at once, and they go back when it's removed" with scenarios {
  with_server(() => {
    hotel = priced_hotel()
    _ = hotel.set_floors(june(["twin"], 9, 9), "92.34")
    expect hotel.changes_since(6) == ["2027-06-09 twin saver 92.34"]
    _ = hotel.set_floors(june(["twin"], 9, 9), "null")
    expect hotel.changes_since(7) == ["2027-06-09 twin saver 85.00"]
  })
}

test "a removed plan's prices are withdrawn" with scenarios {
  with_server(() => {
    hotel = priced_hotel()
    _ = hotel.regional.delete("{hotel.path}/plans/saver")
    withdrawn = hotel.changes_since(6)
    expect withdrawn.size == 90 and withdrawn.all(line => line.ends_with("saver null"))
  })
}

test "an edit between two pages is left for the next fetch" with scenarios {
  with_server(() => {
    hotel = furnished_hotel()
    years = `{"rooms":["twin"],"from":"9997-01-01","through":"9999-12-31"}`
    _ = hotel.paint(hotel.ann, "years", 5, years, `{"set":100}`)
    first = hotel.fetch("since=5")
    _ = hotel.paint(hotel.ann, "again", 6, years, `{"set":200}`)
    second = hotel.fetch("cursor={first.text_at("next")}")
    expect first.int_at("prices.size") + second.int_at("prices.size") == 2 * 1_095
    expect second.int_at("version") == 6 and not second.contains("next")
    expect second.json_at("prices.0.price") == "100.00"
    expect hotel.fetch("since=6").json_at("prices.0.price") == "200.00"
  })
}

test "a fetch from a version or a cursor that was never given out is refused" with scenarios {
  with_server(() => {
    hotel = priced_hotel()
    expect refusal(hotel.fetch("since=7")) == "422 unknown_version"
    expect refusal(hotel.fetch("cursor=0_7_2027-06-01_2027-06-30")) == "409 history_changed"
    expect refusal(hotel.fetch("cursor={hotel.cursor(7, 6)}")) == "422 unknown_version"
    expect hotel.fetch("cursor=junk").status() == 400
    expect hotel.fetch("from=2027-06-02&through=2027-06-01").status() == 400
  })
}

test "a sales system that's over a thousand versions behind gets just what changed" with scenarios {
  set_time_limit(120s)
  with_server(() => {
    hotel = priced_hotel()
    _ = hotel.paint(hotel.ann, "first", 6, june(["twin"], 1, 1), `{"add":1}`)
    for _ in 0..max_events_read { _ = hotel.set_floors(june(["twin"], 15, 15), "1") }
    _ = hotel.paint(hotel.ann, "last", 7, june(["twin"], 30, 30), `{"add":2}`)

    (first, last) = ("2027-06-01 twin flex 101.00", "2027-06-30 twin flex 102.00")
    expect hotel.fetch("since=6").int_at("version") == 8 + max_events_read
    expect hotel.changes_since(6) == [first, last]
    expect lines(hotel.fetch("since=6&through=2027-06-29")) == [first]
    expect lines(hotel.fetch("since=6&from=2027-06-02")) == [last]

    // These are on either side of the limit.
    expect hotel.changes_since(7) == [last]
    expect hotel.changes_since(8) == [last]
  })
}

test "an empty page leads on to the changes that come after it" with scenarios {
  with_server(() => {
    hotel = furnished_hotel()
    years = `{"rooms":["twin"],"from":"2024-07-01","through":"2027-06-30"}`
    _ = hotel.paint(hotel.ann, "years", 5, years, `{"set":100}`)
    _ = hotel.paint(hotel.ann, "same", 6, years, `{"set":100}`)
    _ = hotel.paint(hotel.ann, "nudge", 7, june(["twin"], 30, 30), `{"add":1}`)
    first = hotel.fetch("since=6")
    second = hotel.fetch("cursor={first.text_at("next")}")
    expect lines(first).is_empty()
    expect lines(second) == ["2027-06-30 twin flex 101.00"] and not second.contains("next")
  })
}

test "a later page keeps the first one's dates and plans" with scenarios {
  with_server(() => {
    hotel = furnished_hotel()
    years = `{"rooms":["twin"],"from":"2024-07-01","through":"2027-06-30"}`
    _ = hotel.paint(hotel.ann, "years", 5, years, `{"set":100}`)
    first = hotel.fetch("through=2027-03-28")  // the 1,001st night
    _ = hotel.regional.put("{hotel.path}/plans/saver", `{"discount_percent":50}`)
    expect lines(hotel.fetch("cursor={first.text_at("next")}"))
      == ["2027-03-28 twin flex 100.00", "2027-03-28 twin saver 85.00"]
  })
}

test "whatever fails, a version that was fetched isn't given to another change" with scenarios {
  set_time_limit(120s)
  with_server(() => {
    (hotel, night) = (priced_hotel(), june(["twin"], 9, 9))
    replies = simulate(() => tasks.map_index(2, i => {
      if i == 0 { _ = hotel.paint(hotel.ann, "nudge", 6, night, `{"add":1}`) }
      hotel.fetch("since=6")
    }))

    expect hotel.set_floors(night, "120").status() == 200
    for reply in replies.filter(sent => sent.end is :status(200)) {
      expect lines(hotel.fetch("since={reply.int_at("version")}"))
        == ["2027-06-09 twin flex 120.00", "2027-06-09 twin saver 120.00"]
    }
  })
}

test "a sales system that fetched a version which a restore lost is told to start again"
    with scenarios {
  with_server(() => {
    hotel = bargain_hotel()
    (backup, kept) = (back_up(), hotel.fetch())
    _ = hotel.set_floors(october(["double"], 1, 1), "90")
    lost = hotel.fetch(since(kept))

    restore(backup)
    expect refusal(hotel.fetch(since(lost))) == "409 history_changed"
    expect hotel.set_floors(october(["double"], 1, 1), "120").int_at("version") == 6
    expect refusal(hotel.fetch(since(lost))) == "409 history_changed"

    caught_up = hotel.fetch(since(kept))
    expect lines(caught_up).size == 4 and lines(caught_up).all(line => line.ends_with(" 120.00"))
    restart()
    expect lines(hotel.fetch(since(caught_up))).is_empty()
  })
}

test "a lost version is told from one by the same author in the same millisecond" with scenarios {
  with_server(() => {
    (hotel, backup) = (bargain_hotel(), back_up())
    noon = checkpoint().at + 3h.ms()
    var pages = List<Reply>(), times = List<Text>()
    for amount in ["90", "120"] {
      restore(backup)
      move_clock(Duration.from_ms(noon - checkpoint().at))
      _ = hotel.set_floors(october(["double"], 1, 1), amount)
      pages.push(hotel.fetch())
      times.push(hotel.explain("2027-10-01", "double", "flex").text_at("floor.at"))
    }

    expect times[0] == times[1]
    expect refusal(hotel.fetch(since(pages[0]))) == "409 history_changed"
  })
}

test "a mark is good for just its own version of its own hotel, even an empty one" with scenarios {
  with_server(() => {
    (hotel, rival) = (staffed_hotel(), staffed_hotel("rival"))
    empty = hotel.fetch()
    expect refusal(rival.fetch(since(empty))) == "409 history_changed"

    _ = hotel.regional.put("{hotel.path}/rooms/twin", `{}`)
    later = hotel.fetch(since(empty))
    expect later.int_at("version") == 1
    for query in [
      "since=1&mark={empty.text_at("mark")}",
      "mark={later.text_at("mark")}",
      "since=1&mark=junk",
    ] {
      expect refusal(hotel.fetch(query)) == "409 history_changed"
    }
  })
}

test "a fetch of a version that a restore lost can't go on to its next page" with scenarios {
  with_server(() => {
    hotel = furnished_hotel()
    years = `{"rooms":["twin"],"from":"2024-07-01","through":"2027-06-30"}`
    backup = back_up()
    _ = hotel.paint(hotel.ann, "years", 5, years, `{"set":100}`)
    next_page = "cursor={hotel.fetch().text_at("next")}"

    restore(backup)
    expect hotel.paint(hotel.ann, "years", 5, years, `{"set":200}`).int_at("version") == 6
    expect refusal(hotel.fetch(next_page)) == "409 history_changed"
  })
}

test "a night that's new to a sales system's dates comes only with a full fetch" with scenarios {
  with_server(() => {
    hotel = small_hotel()
    first = hotel.fetch("through=2027-10-01")
    expect first.int_at("prices.size") == 1
    expect hotel.fetch("through=2027-10-02&{since(first)}").int_at("prices.size") == 0

    full = hotel.fetch("through=2027-10-02")
    expect full.int_at("prices.size") == 2 and full.text_at("prices.1.night") == "2027-10-02"
    expect [0, 1].all(i => full.json_at("prices.{i}.price") == "100.00")
  })
}

test "an empty mark counts as none, and beside a cursor, since and mark are ignored"
    with scenarios {
  with_server(() => {
    hotel = small_hotel()
    unchanged = hotel.fetch("since=3&mark=")
    expect unchanged.status() == 200 and lines(unchanged).is_empty()

    years = cells_between(["double"], "2028-01-01", "2030-12-31")
    expect hotel.paint(hotel.ann, "years", 3, years, `{"set":100}`).int_at("version") == 4
    cursor = hotel.fetch().text_at("next")
    second = hotel.fetch("cursor={cursor}")
    expect lines(second).size == 99
    expect hotel.fetch("cursor={cursor}&since=9&mark=nonsense").body == second.body
  })
}
