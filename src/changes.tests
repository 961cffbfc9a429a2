import server/scenarios { Reply }
import ./scenes {
  log_in_admin, object, october, refusal, sign_up, slipped_hotel, staffed_hotel, with_server,
}

fn versions_in(page: Reply) -> List<Int> {
  List.filled_by(page.int_at("changes.size"), i => page.int_at("changes.{i}.version"))
}

fn countdown(first: Int, last: Int) -> List<Int> {
  List.filled_by(first - last + 1, i => first - i)
}

test "the log lists each version, newest first" with scenarios {
  with_server(() => {
    hotel = slipped_hotel()
    _ = hotel.paint(hotel.ann, "raise", 7, october(["double"], 4, 5), `{"percent":10}`)
    _ = hotel.undo(hotel.bo, "u1", 8, "slip")
    _ = hotel.settle("u1", 9, `"accept"`)
    log = hotel.ann.get("{hotel.path}/changes")
    expect log.int_at("version") == 10 and not log.contains(`"next"`)
    expect versions_in(log) == countdown(10, 1)
    expect List.filled_by(10, i => log.text_at("changes.{i}.kind")).join(" ")
      == "settlement undo edit edit edit edit rates rates rates rates"
    expect List.filled_by(6, i => log.text_at("changes.{i}.id"))
      == ["u1", "u1", "raise", "slip", "fair", "open"]
    expect List.filled_by(3, i => log.text_at("changes.{i}.author_name"))
      == ["seaview-rita", "seaview-bo", "seaview-ann"]
    expect log.text_at("changes.0.decision") == "accept"
    expect log.json_at("changes.1.instruction")
      == object("'base_version':8,'cells':{october(["double"], 1, 5)},'change':\{'undo':'slip'}")

    why = hotel.explain("2027-10-01", "double", "flex")
    expect log.text_at("changes.1.at") == why.text_at("history.0.at")

    _ = hotel.set_floors(october(["double"], 1, 2), "130")
    later = hotel.regional.get("{hotel.path}/changes")
    expect later.text_at("changes.0.kind") == "floors"
    expect later.json_at("changes.0.cells") == october(["double"], 1, 2)
  })
}

test "it starts at any version, and names an author who was dismissed" with scenarios {
  with_server(() => {
    hotel = slipped_hotel()
    path = "{hotel.path}/changes"
    author = hotel.bo.get(path).text_at("changes.0.author")
    expect log_in_admin().delete("{hotel.path}/staff/{author}").status() == 204
    expect hotel.undo(hotel.bo, "u1", 7, "slip").status() == 201

    log = hotel.bo.get("{path}?version=7")
    expect log.int_at("version") == 8 and versions_in(log) == countdown(7, 1)
    expect log.text_at("changes.0.id") == "slip"
    expect log.text_at("changes.0.author_name") == "seaview-ann"
    expect versions_in(hotel.bo.get("{path}?version=0")).is_empty()
    expect hotel.bo.get("{path}?version=9").status() == 422
    expect hotel.ann.get(path).status() == 404
  })
}

test "only a hotel's own managers read its log, or undo its edits" with scenarios {
  with_server(() => {
    (hotel, rival) = (slipped_hotel(), staffed_hotel("rival"))
    for (client, status) in [(hotel.sales, 403), (rival.ann, 404), (sign_up("stranger").0, 404)] {
      expect client.get("{hotel.path}/changes").status() == status
      expect hotel.undo(client, "u1", 7, "slip").status() == status
    }

    mark = rival.ann.get("{rival.path}/prices").text_at("mark")
    expect rival.ann.get("{rival.path}/changes").body
      == object("'version':0,'mark':'{mark}','changes':[]")
    expect refusal(rival.undo(rival.ann, "u1", 0, "slip")) == "422 unknown_edit"
  })
}

test "a change between pages causes no gap or repeat" with scenarios {
  with_server(() => {
    hotel = slipped_hotel()
    path = "{hotel.path}/changes"
    for base in 7..120 {
      _ = hotel.paint(hotel.ann, "e{base}", base, october(["double"], 1, 1), `{"add":1}`)
    }

    first = hotel.ann.get(path)
    expect versions_in(first) == countdown(120, 71)

    expect hotel.undo(hotel.bo, "u1", 120, "e119").status() == 201
    second = hotel.ann.get("{path}?cursor={first.text_at("next")}")
    expect versions_in(second) == countdown(70, 21)
    last = hotel.ann.get("{path}?cursor={second.text_at("next")}")
    expect versions_in(last) == countdown(20, 1) and not last.contains(`"next"`)

    cursor = hotel.ann.get("{path}?version=100").text_at("next")
    for query in ["cursor={cursor}", "version=100&cursor={cursor}"] {
      rest = hotel.ann.get("{path}?{query}")
      expect versions_in(rest) == countdown(50, 1) and not rest.contains(`"next"`)
    }

    expect versions_in(hotel.ann.get("{path}?cursor=junk")) == countdown(121, 72)
  })
}
