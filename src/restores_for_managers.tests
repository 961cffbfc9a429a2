// A manager looks at a hotel, and later writes against what they saw. Before and after they look,
// it's painted, restarted, and restored from its last few backups, including those of a history
// that another restore has lost.
import server/scenarios { Reply }
import ./scenes {
  TestHotel, back_up, in_october, object, october, refusal, restart, restore, small_hotel,
  with_server,
}
import ./timeline { Timeline }

type Day = Int where 1 <= it <= 3
type Few = Int where 0 <= it <= 2
type Step = paint(day: Day, level: Few) | restore(age: Few) | restart
type Steps = List<Step> where it.size <= 4

table View   | path: Str {
  grid       | "grid?from=2027-10-01&through=2027-10-03"
  log        | "changes"
  collisions | "collisions"
  collision  | "collisions/late"
}

type Write = raise | undo | accept | keep | reprice

fn Write.send(self, hotel: TestHotel, base: Int) -> Reply {
  match self {
    :raise => hotel.paint(hotel.ann, "raise", base, october(["double"], 1, 3), `{"percent":10}`)
    :undo => hotel.undo(hotel.ann, "oops", base, "open")
    :accept => hotel.settle("late", base, `"accept"`)
    :keep => hotel.settle("late", base, `"keep"`)
    :reprice => hotel.settle("late", base, `{"set":330}`)
  }
}

fn take_step(step: Step, hotel: TestHotel, edit timeline: Timeline) {
  match step {
    :paint(day, level) => {
      (base, cells) = (hotel.version(), october(["double"], day, day))
      change = object("'set':{500 + level}")
      expect hotel.paint(hotel.bo, "edit{base}", base, cells, change).status() == 201
      timeline.record_version()
    }
    :restore(age) => timeline.restore(age)
    :restart => restart()
  }
}

fn prices(hotel: TestHotel) -> List<Text?> {
  [1, 2, 3].map(day => hotel.price(in_october(day), "double", "flex"))
}

fn play(earlier: [Step], view: View, later: [Step], write: Write) {
  with_server(() => {
    hotel = small_hotel()
    _ = hotel.paint(hotel.ann, "late", 2, october(["double"], 1, 2), `{"set":120}`)
    var timeline = Timeline()
    for step in earlier { take_step(step, hotel, edit timeline) }

    shown = hotel.regional.get("{hotel.path}/{view.path}")
    (base, seen, seen_prices) = (shown.int_at("version"), timeline.latest(), prices(hotel))
    for step in later { take_step(step, hotel, edit timeline) }

    (backup, version, before) = (back_up(), hotel.version(), prices(hotel))
    reply = write.send(hotel.having_read(shown), base)
    for i, price in prices(hotel) { expect price == before[i] or before[i] == seen_prices[i] }

    if timeline.has(seen) {
      restore(backup)
      unmarked = write.send(hotel, base)
      expect reply.status() == unmarked.status() and reply.body == unmarked.body
    } else {
      expect refusal(reply) == "409 history_changed" and hotel.version() == version
    }
  })
}

test "a write with a mark replaces no unseen price, and is refused just if its version was lost" (
  earlier: Steps,
  view: View,
  age: Few,
  later: Steps,
  write: Write,
) with scenarios {
  set_time_limit(120s)
  play([Step.paint(3, 0)] + earlier, view, [Step.restore(age)] + later, write)
}

// Generated steps seldom come in this order.
test "that holds while a lost number is free, once it's used again, and if its version comes back"
    with scenarios {
  set_time_limit(120s)
  later: List<Step> = [:restore(1), :paint(1, 0), :restore(1)]
  play([:paint(3, 0)], :grid, later[..each(1..=3)], each(Write.all))
}
