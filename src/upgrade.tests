// Opens journals that earlier releases wrote.
import server/scenarios { Reply, as_user }
import ./main
import ./scenes { TestHotel, all_at, log_in_as, no_nights, october, refusal, restore, since }

// These two are from before there were marks or inherited floors, and have the hotel of
// `scenes.bargain_hotel`. From there, one has a floor of 90 on the double as version 6, and the
// other a floor of 120.
const floor_90: [u8] = embed "../test/old_data/floor_90.journal"
const floor_120: [u8] = embed "../test/old_data/floor_120.journal"
const bargain_path = "/hotels/0664852a4e81c0be714d847a1aecf636"

// This is from before there were undos, and has the hotel of `scenes.slipped_hotel`. From there,
// "wide" set October 2 to 6 to 200 against version 6, and its October 2 was accepted as version 9.
const before_undo: [u8] = embed "../test/old_data/before_undo.journal"
const slipped_path = "/hotels/066485c8ba992021341edb790b7ff9b8"

// This is from before collisions had `undone_by`, and has two hotels that began as
// `scenes.small_hotel`. At "seaview", "slip" was held on October 2, and "oops" undid it as version
// 6. At "inn", versions 4 and 5 are the edit "weekend" and a floor, neither of which covers a
// night. That release wrote it in a scene, so its staff can log in here.
const before_undone_by: [u8] = embed "../test/old_data/before_undone_by.journal"
const seaview_path = "/hotels/0668a13e0986b855e596c7be03397b01"
const inn_path = "/hotels/0668a13e0b6f00a84e22774c8aaa9d48"

// The saved admin's password has a real hash, which a scene can't match, so this adds another
// admin.
fn with_upgraded_server(scene: fn()) {
  settings = ["DATA=data", "ADMIN_NAME=heir", "ADMIN_PASSWORD=a long password"]
  scenarios.run(main.main, autostart: false, settings: settings, scene)
}

fn open_hotel(journal: [u8], hotel_path: Str = bargain_path) -> TestHotel {
  restore(Map.of_pairs([("data/state.0", copy journal)]))
  login = log_in_as("heir")
  heir = as_user("heir").with_login(login)
  expect heir.put("{hotel_path}/staff/{login.text_at("id")}", `{"role":"regional_manager"}`)
      .status()
    == 200
  TestHotel { path: hotel_path, regional: heir, ann: heir, bo: heir, sales: heir }
}

fn open_staffed_hotel(name: Str, hotel_path: Str) -> TestHotel {
  restore(Map.of_pairs([("data/state.0", copy before_undone_by)]))
  staff = ["rita", "ann", "bo", "sales"].map(person => {
    as_user(person).with_login(log_in_as("{name}-{person}"))
  })

  TestHotel { path: hotel_path, regional: staff[0], ann: staff[1], bo: staff[2], sales: staff[3] }
}

test "an old version's mark lasts until a restore loses that version" with scenarios {
  with_upgraded_server(() => {
    query = since(open_hotel(floor_90).fetch())
    expect open_hotel(floor_90).fetch(query).int_at("prices.size") == 0
    expect refusal(open_hotel(floor_120).fetch(query)) == "409 history_changed"
  })
}

test "a fetch goes on across the upgrade, but not to a version that came after it" with scenarios {
  with_upgraded_server(() => {
    hotel = open_hotel(floor_90)
    expect hotel.set_floors(october(["double"], 1, 1), "120").int_at("version") == 7
    expect hotel.fetch("cursor=0_6_2027-10-01_9999-12-31").json_at("prices.0.price") == "90.00"
    expect refusal(hotel.fetch("cursor=0_7_2027-10-01_9999-12-31")) == "409 history_changed"
  })
}

test "the upgrade moves no price, and an old suite inherits once it's put again" with scenarios {
  with_upgraded_server(() => {
    hotel = open_hotel(floor_90)
    rates = hotel.ann.get("{hotel.path}/rates")
    expect rates.int_at("version") == 6 and rates.json_at("rooms.suite.inherits_floor") == "false"
    expect hotel.changes_since(0) == [
      "2027-10-01 double flex 90.00",
      "2027-10-01 double saver 90.00",
      "2027-10-01 suite flex 57.50",
      "2027-10-01 suite saver 50.00",
    ]

    _ = hotel.define(:suite)
    expect hotel.changes_since(6) == all_at("2027-10-01", ["suite"], "90.00")
    why = hotel.explain("2027-10-01", "suite", "saver", version: 6)
    expect why.json_at("breakdown.price") == "50.00" and not why.contains(`"floor"`)
  })
}

test "an old plan has no cap until it's put with one" with scenarios {
  with_upgraded_server(() => {
    hotel = open_hotel(floor_90)
    expect not hotel.ann.get("{hotel.path}/rates").json_at("plans").contains("cap")
    _ = hotel.set_floors(october(["double"], 1, 1), "null")
    _ = hotel.define(:flex, cap: "40")
    expect hotel.changes_since(7) == ["2027-10-01 suite flex 40.00"]
    why = hotel.explain("2027-10-01", "suite", "flex", version: 6)
    expect why.json_at("breakdown.cut_to_cap") == "0.00"
    expect why.json_at("breakdown.price") == "57.50"
  })
}

test "an old edit is in the log, and is undone along with its accepted cells" with scenarios {
  with_upgraded_server(() => {
    hotel = open_hotel(before_undo, slipped_path)
    log = hotel.ann.get("{hotel.path}/changes")
    expect log.int_at("changes.size") == 9 and log.text_at("changes.1.id") == "wide"
    expect log.text_at("changes.1.author_name") == "admin"

    expect hotel.undo(hotel.ann, "u1", 9, "wide").json_at("applied")
      == "[{october(["double"], 2, 2)},{october(["double"], 6, 6)}]"
    expect hotel.changes_since(7).is_empty()
    expect hotel.undo(hotel.ann, "u2", 10, "slip").json_at("applied")
      == "[{october(["double"], 1, 5)}]"
    expect hotel.changes_since(6).is_empty()
  })
}

test "an old undo shows on its target's collision, and makes an accept stale" with scenarios {
  with_upgraded_server(() => {
    hotel = open_staffed_hotel("seaview", seaview_path)
    expect hotel.ann.get("{hotel.path}/collisions").text_at("collisions.0.undone_by") == "oops"
    expect refusal(hotel.settle("slip", 5, `"accept"`)) == "409 stale"
    expect hotel.ann.get("{hotel.path}/collisions/slip").text_at("undone_by") == "oops"
    expect hotel.version() == 6 and hotel.price("2027-10-02", "double", "flex") == "300.00"
  })
}

test "an old edit and floor of no nights stay in the log, and the edit can be retried"
    with scenarios {
  with_upgraded_server(() => {
    hotel = open_staffed_hotel("inn", inn_path)
    retry = hotel.paint(hotel.ann, "weekend", 3, no_nights, `{"set":120}`)
    expect retry.status() == 200
    expect retry.body == `{"version":4,"applied":[],"held":[],"unpriced":[]}`
    expect refusal(hotel.undo(hotel.ann, "oops", 5, "weekend")) == "409 nothing_to_undo"
    expect hotel.set_floors(october(["double"], 1, 1), "90").int_at("version") == 6

    log = hotel.ann.get("{hotel.path}/changes")
    expect log.json_at("changes.1.cells") == no_nights
    expect log.json_at("changes.2.instruction.cells") == no_nights
  })
}
