// A sales system fetches a page at a time, while the hotel is changed, restarted, and restored from
// its last few backups, including those of a history that another restore has lost.
import json { Json }
import server/scenarios
import ./scenes {
  Backup, TestHotel, back_up, cells_between, hotel_with, refusal, restart, restore, since,
  with_server,
}

// The changes to these two come on different pages.
const first_night = "2027-01-01"
const last_night = "2029-09-27"

type Few = Int where 0 <= it <= 2
type Step = set_floor(is_first: Bool, level: Few) | put_plan | restore(age: Few) | restart

// Each step is followed by a few pages.
type Steps = List<(Step, Few)> where it.size <= 10

// One version of the hotel. No two have the same `id`, even if they have the same number and
// prices.
data Snapshot { id: Int, prices: Map<Text, Int> }

type Usd = Decimal(2)
data Price { night: Text, price: Usd }
data Page is Json { version: Int, prices: List<Price>, next: Text? }

data Sales {
  query: Text,
  prices: Map<Text, Int>,
  // The ids of the version that it has, and of the one that it's partway to.
  from: Int,
  to: Int? = none,
}

data World {
  hotel: TestHotel,
  history: List<Snapshot>,
  backups: List<(Backup, List<Snapshot>)>,
  sales: Sales,
}

fn World.latest(self) -> Snapshot { @history.last() else panic("the history is never empty") }

fn World.find(self, id: Int) -> Snapshot? { @history.first_where(each => each.id == id) }

fn World.take_step(edit self, step: Step) {
  var prices = @latest().prices
  match step {
    :set_floor(is_first, level) => {
      night = if is_first { first_night } else { last_night }
      prices[night] = 100 + level
      cells = cells_between(["twin"], night, night)
      expect @hotel.set_floors(cells, "{100 + level}").status() == 200
    }
    :put_plan => expect @hotel.define(:flex).status() == 200
    :restore(age) => {
      (backup, history) = @backups[max(@backups.size - 1 - age, 0)]
      restore(backup)
      @history = history
      return
    }
    :restart => return restart()
  }

  @history.push(Snapshot { id: @backups.size, prices })
  @backups.push((back_up(), @history))
}

// A sales system that's up to date. To save time, it takes its prices from `latest`, and fetches
// just one night, for its next query.
fn start_again(hotel: TestHotel, latest: Snapshot) -> Sales {
  page = hotel.fetch("through={first_night}")
  Sales { query: since(page), prices: latest.prices, from: latest.id }
}

fn World.fetch_page(edit self) {
  reply = @hotel.fetch(@sales.query)
  (some(_), some(target)) = (@find(@sales.from), @find(@sales.to else @latest().id)) else {
    expect refusal(reply) == "409 history_changed"
    @sales = start_again(@hotel, @latest())
    return
  }

  expect reply.status() == 200
  page = json.decode<Page>(reply.body)
  for Price { night, price } in page.prices {
    expect price.units != @sales.prices[night] * 100 and price.units == target.prices[night] * 100
    @sales.prices[night] = target.prices[night]
  }

  if page.next is some(cursor) {
    @sales = Sales { ..@sales, query: "cursor={cursor}", to: target.id }
  } else {
    expect @sales.prices == target.prices
    @sales = Sales { query: since(reply), prices: target.prices, from: target.id }
  }
}

fn play(steps: [(Step, Few)]) {
  with_server(() => {
    hotel = hotel_with([:twin, :flex])
    years = cells_between(["twin"], first_night, last_night)
    expect hotel.paint(hotel.ann, "years", 2, years, `{"set":100}`).status() == 201

    opening = Snapshot { id: 0, prices: Map.of_pairs([(first_night, 100), (last_night, 100)]) }
    var world = World {
      hotel,
      history: [opening],
      backups: [(back_up(), [opening])],
      sales: start_again(hotel, opening),
    }

    for (step, pages) in steps {
      world.take_step(step)
      for _ in 0..pages { world.fetch_page() }
    }

    for _ in 0..2 { world.fetch_page() }
  })
}

test "a sales system gets just the changed prices, and is refused just if its version was lost" (
  steps: Steps,
) with scenarios {
  set_time_limit(120s)
  play(steps)
}

// Generated steps seldom come in this order.
test "that holds when a lost number is used again, or the lost version comes back" with scenarios {
  set_time_limit(120s)
  (pages, change) = (each(1, 2), each(Step.put_plan, Step.set_floor(false, 2)))
  var steps: List<(Step, Few)> = [
    (:set_floor(true, 1), 0),
    (:set_floor(false, 1), pages),
    (:restore(1), 0),
    (change, 0),
  ]

  if each(false, true) { steps.push((:restore(1), 0)) }
  play(steps)
}
