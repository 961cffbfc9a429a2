// A sales system fetches a page at a time, while the hotel is changed, restarted, and restored from
// its last few backups, including those of a history that another restore has lost.
import json { Json }
import server/scenarios
import ./scenes {
  TestHotel, cells_between, hotel_with, refusal, restart, restore, since, with_server,
}
import ./timeline { Timeline }

// The changes to these two come on different pages.
const first_night = "2027-01-01"
const last_night = "2029-09-27"

type Few = Int where 0 <= it <= 2
type Step = set_floor(is_first: Bool, level: Few) | put_plan | restore(age: Few) | restart

// Each step is followed by a few pages.
type Steps = List<(Step, Few)> where it.size <= 10

type Prices = Map<Text, Int>  // by night

type Usd = Decimal(2)
data Price { night: Text, price: Usd }
data Page is Json { version: Int, prices: List<Price>, next: Text? }

data Sales {
  query: Text,
  prices: Prices,
  // The ids of the version that it has, and of the one that it's partway to.
  from: Int,
  to: Int? = none,
}

data World {
  hotel: TestHotel,
  timeline: Timeline,
  prices: List<Prices>,  // by the id of their version
  sales: Sales,
}

fn World.take_step(edit self, step: Step) {
  var prices = copy @prices[@timeline.latest()]
  match step {
    :set_floor(is_first, level) => {
      night = if is_first { first_night } else { last_night }
      prices[night] = 100 + level
      cells = cells_between(["twin"], night, night)
      expect @hotel.set_floors(cells, "{100 + level}").status() == 200
    }
    :put_plan => expect @hotel.define(:flex).status() == 200
    :restore(age) => return @timeline.restore(age)
    :restart => return restart()
  }

  @timeline.record_version()
  @prices.push(prices)
}

// A sales system that's up to date. To save time, it's given the latest version's prices, and
// fetches just one night, for its next query.
fn start_again(hotel: TestHotel, latest: Int, prices: Prices) -> Sales {
  Sales { query: since(hotel.fetch("through={first_night}")), prices, from: latest }
}

fn World.fetch_page(edit self) {
  reply = @hotel.fetch(@sales.query)
  latest = @timeline.latest()
  target = @sales.to else latest
  if not @timeline.has(@sales.from) or not @timeline.has(target) {
    expect refusal(reply) == "409 history_changed"
    @sales = start_again(@hotel, latest, @prices[latest])
    return
  }

  wanted = @prices[target]
  expect reply.status() == 200
  page = json.decode<Page>(reply.body)
  for Price { night, price } in page.prices {
    expect price.units != @sales.prices[night] * 100 and price.units == wanted[night] * 100
    @sales.prices[night] = wanted[night]
  }

  if page.next is some(cursor) {
    @sales = Sales { ..@sales, query: "cursor={cursor}", to: target }
  } else {
    expect @sales.prices == wanted
    @sales = Sales { query: since(reply), prices: wanted, from: target }
  }
}

fn play(steps: [(Step, Few)]) {
  with_server(() => {
    hotel = hotel_with([:twin, :flex])
    years = cells_between(["twin"], first_night, last_night)
    expect hotel.paint(hotel.ann, "years", 2, years, `{"set":100}`).status() == 201

    opening: Prices = Map.of_pairs([(first_night, 100), (last_night, 100)])
    sales = start_again(hotel, 0, opening)
    var world = World { hotel, timeline: Timeline(), prices: [opening], sales }
    for (step, pages) in steps {
      world.take_step(step)
      for _ in 0..pages { world.fetch_page() }
    }

    for _ in 0..2 { world.fetch_page() }
  })
}

test "a sales system gets just the changed prices, and is refused just if its version was lost" (
  steps: Steps,
) with scenarios {
  set_time_limit(120s)
  play(steps)
}

// Generated steps seldom come in this order.
test "that holds when a lost number is used again, or the lost version comes back" with scenarios {
  set_time_limit(120s)
  (pages, change) = (each(1, 2), each(Step.put_plan, Step.set_floor(false, 2)))
  var steps: List<(Step, Few)> = [
    (:set_floor(true, 1), 0),
    (:set_floor(false, 1), pages),
    (:restore(1), 0),
    (change, 0),
  ]

  if each(false, true) { steps.push((:restore(1), 0)) }
  play(steps)
}
