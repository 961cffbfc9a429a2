// Opens data that was saved before there were marks or inherited floors. Each journal was written
// by that program, and has the hotel of `scenes.bargain_hotel`. From there, one has a floor of 90
// on the double as version 6, and the other a floor of 120.
import server/scenarios { Reply, as_user }
import ./main
import ./scenes { TestHotel, all_at, log_in_as, october_1, restore, since }

const floor_90: [u8] = embed "../test/old_data/floor_90.journal"
const floor_120: [u8] = embed "../test/old_data/floor_120.journal"
const path = "/hotels/0664852a4e81c0be714d847a1aecf636"

// The saved admin's password has a real hash, which a scene can't match, so this adds another
// admin.
fn with_upgraded_server(scene: fn()) {
  settings = ["DATA=data", "ADMIN_NAME=heir", "ADMIN_PASSWORD=a long password"]
  scenarios.run(main.main, autostart: false, settings: settings, scene)
}

fn open_hotel(journal: [u8]) -> TestHotel {
  restore(Map.of_pairs([("data/state.0", copy journal)]))
  login = log_in_as("heir")
  heir = as_user("heir").with_login(login)
  expect heir.put("{path}/staff/{login.text_at("id")}", `{"role":"regional_manager"}`).status()
    == 200
  TestHotel { path, regional: heir, ann: heir, bo: heir, sales: heir }
}

fn fetched(hotel: TestHotel, query: Str) -> Reply { hotel.sales.get("{path}/prices?{query}") }

test "an old version's mark lasts until a restore loses that version" with scenarios {
  with_upgraded_server(() => {
    query = since(fetched(open_hotel(floor_90), ""))
    expect fetched(open_hotel(floor_90), query).int_at("prices.size") == 0
    expect fetched(open_hotel(floor_120), query).text_at("error") == "history_changed"
  })
}

test "a fetch goes on across the upgrade, but not to a version that came after it" with scenarios {
  with_upgraded_server(() => {
    hotel = open_hotel(floor_90)
    expect hotel.set_floors(october_1("double"), "120").int_at("version") == 7
    expect fetched(hotel, "cursor=0_6_2027-10-01_9999-12-31").json_at("prices.0.price") == "90.00"
    expect fetched(hotel, "cursor=0_7_2027-10-01_9999-12-31").text_at("error") == "history_changed"
  })
}

test "the upgrade moves no price, and an old suite inherits once it's put again" with scenarios {
  with_upgraded_server(() => {
    hotel = open_hotel(floor_90)
    rates = hotel.ann.get("{path}/rates")
    expect rates.int_at("version") == 6 and rates.json_at("rooms.suite.inherits_floor") == "false"
    expect hotel.changes_since(0)
      == ["double flex 90.00", "double saver 90.00", "suite flex 57.50", "suite saver 50.00"]

    _ = hotel.regional.put("{path}/rooms/suite", `{"base":"double","supplement":45.50}`)
    expect hotel.changes_since(6) == all_at(["suite"], "90.00")
    why = hotel.ann.get("{path}/prices/2027-10-01/suite/saver?version=6")
    expect why.json_at("breakdown.price") == "50.00" and not why.contains(`"floor"`)
  })
}
