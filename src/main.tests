// Tests of the whole server, on a simulated network, disk and clock.
import json { Json }
import time { Date }
import server/scenarios { kill, start }
import ./model { Model, Place, Sold, Step, last_day }
import ./scenes { TestHotel, furnished_hotel, june, object, with_server }

type Day = Int where 1 <= it <= last_day
type Few = Int where 0 <= it <= 3
type Rooms = double | twin | both
data Block { rooms: Rooms, one_end: Day, other_end: Day, is_some_days: Bool }

fn Block.names(self) -> List<Str> {
  match @rooms {
    :double => ["double"]
    :twin => ["twin"]
    :both => ["twin", "double"]
  }
}

fn Block.cells(self) -> Text {
  weekdays: List<Str> = if @is_some_days { ["tue", "fri", "sat"] } else { [] }
  june(@names(), min(@one_end, @other_end), max(@one_end, @other_end), weekdays)
}

fn Block.places(self) -> List<Place> {
  places_in(@names(), min(@one_end, @other_end), max(@one_end, @other_end), @is_some_days)
}

fn places_in(rooms: [Str], first: Int, last: Int, is_some_days: Bool) -> List<Place> {
  var places = List<Place>()
  for day in first..=last {
    if is_some_days and day is not 1 | 4 | 5 | 8 { continue }
    for room in rooms { places.push((room, day)) }
  }

  places
}

table change_for(step: Step) -> Str {
  :set_150          => `{"set":150}`
  :set_99_99        => `{"set":99.99}`
  :add_3_33         => `{"add":3.33}`
  :up_10_percent    => `{"percent":10}`
  :down_7_5_percent => `{"percent":-7.5}`
}

// `behind` is how many versions old the grid is that the manager sees.
type Action =
  | paint(behind: Few, block: Block, step: Step)
  | settle(behind: Few, block: Block, accepts: Bool)
  | floor(room: Few, through: Day, is_set: Bool)
  | supplement(Few)
  | toggle_saver
  | retry_edits
  | crash

// The sales system fetches the changes after each action that's paired with true.
type Actions = List<(Action, Bool)> where it.size <= 16

type Usd = Decimal(2)
data Range { rooms: List<Text>, from: Date, through: Date, weekdays: List<Text>? }
data Listed { id: Text, held: List<Range> }
data Collisions is Json { version: Int, collisions: List<Listed> }
data Price { night: Date, room: Text, plan: Text, price: Usd? }
data Prices is Json { prices: List<Price> }

// The server beside its model, with the edits that were sent and what the sales system has.
data Pair {
  hotel: TestHotel,
  model: Model = Model {},
  sent: List<(Int, Block, Step)> = [],
  synced: Map<Sold, Int> = Map(),
  synced_version: Int = 0,
}

fn Pair.send_edit(self, number: Int) -> Int {
  (base, block, step) = @sent[number]
  @hotel.paint(@hotel.ann, "edit{number}", base, block.cells(), change_for(step)).status()
}

fn Pair.act(edit self, action: Action) {
  match action {
    :paint(behind, block, step) => {
      (number, base) = (@sent.size, @model.version() - behind)
      @sent.push((base, block, step))
      expect @send_edit(number) == 201
      @model.paint("edit{number}", base, block.places(), step)
    }
    :settle(behind, block, accepts) => {
      (id, _) = @model.held.keys().last() else return
      base = @model.version() - behind
      reply = @hotel.settle(id, base, if accepts { `"accept"` } else { `"keep"` }, block.cells())
      is_settled = @model.settle(id, base, block.places(), accepts)
      expect reply.status() == if is_settled { 200 } else { 409 }
    }
    :floor(number, through, is_set) => {
      room = model.all_rooms[number % 3]
      reply = @hotel.set_floors(june([room], 1, through), if is_set { "151.01" } else { "null" })
      expect reply.status() == 200
      for day in 1..=through {
        @model.floors[(room, day)] = if is_set { 15_101 } else { 0 }
      }

      @model.next_version([])
    }
    :supplement(whole) => {
      _ = @hotel.regional.put(
        "{@hotel.path}/rooms/suite",
        object("'base':'double','supplement':{whole}"),
      )
      @model.supplement = whole * 100
      @model.next_version([])
    }
    :toggle_saver => {
      (method, plan) = if @model.has_saver { ("DELETE", "") } else { ("PUT", scenes.saver) }
      _ = @hotel.regional.call(method, "{@hotel.path}/plans/saver", plan)
      @model.has_saver = not @model.has_saver
      @model.next_version([])
    }
    :retry_edits => for number in 0..@sent.size { expect @send_edit(number) == 200 }
    :crash => {
      kill()
      start([])
    }
  }
}

fn Pair.compare_collisions(self) {
  listed = json.decode<Collisions>(@hotel.ann.get("{@hotel.path}/collisions").body)
  var held = List<(Text, Place)>()
  for collision in listed.collisions {
    for range in collision.held {
      places = places_in(
        range.rooms.map(room => room[..]),
        range.from.day,
        range.through.day,
        range.weekdays is not none,
      )
      for place in places { held.push((collision.id, place)) }
    }
  }

  expect listed.version == @model.version()
  expect held.sorted() == @model.held.keys().sorted()
}

fn Pair.fetch_changes(edit self) {
  reply = @hotel.sales.get("{@hotel.path}/prices?since={@synced_version}")
  for change in json.decode<Prices>(reply.body).prices {
    sold: Sold = (change.room, change.night.day, change.plan)
    expect @synced.get(sold) != change.price?.units
    if change.price is some(price) {
      @synced[sold] = price.units
    } else {
      _ = @synced.swap_remove(sold)
    }
  }

  @synced_version = reply.int_at("version")
  expect @synced == @model.prices()
}

test "the server agrees with a plain model" (actions: Actions) with scenarios {
  set_time_limit(120s)
  with_server(() => {
    var pair = Pair { hotel: furnished_hotel() }
    for _ in 0..5 { pair.model.next_version([]) }

    // Start with a collision, and a day that has no price.
    week = Block { rooms: :both, one_end: 1, other_end: 7, is_some_days: false }
    pair.act(:paint(0, week, :set_99_99))
    pair.act(:paint(0, Block { ..week, is_some_days: true }, :set_150))
    pair.act(:paint(1, week, :up_10_percent))

    for (action, fetches) in actions {
      pair.act(action)
      pair.compare_collisions()
      if fetches { pair.fetch_changes() }
    }

    pair.fetch_changes()
  })
}
