// Tests of the whole server, on a simulated network, disk and clock.
import json { Json }
import time { Date }
import server/scenarios { Reply }
import ./model { Fates, Model, Place, Sold, Step, Verdict, last_day }
import ./scenes {
  Definition, TestHotel, furnished_hotel, in_june, june, object, refusal, restart, with_server,
}

type Day = Int where 1 <= it <= last_day
type Few = Int where 0 <= it <= 3
type Rooms = double | twin | both
data Block { rooms: Rooms, one_end: Day, other_end: Day, is_some_days: Bool }

fn Block.names(self) -> List<Str> {
  match @rooms {
    :double => ["double"]
    :twin => ["twin"]
    :both => ["twin", "double"]
  }
}

fn Block.weekdays(self) -> List<Str> {
  if @is_some_days { ["tue", "fri", "sat"] } else { [] }
}

fn Block.cells(self) -> Text { @cells_in(@names()) }

fn Block.cells_in(self, rooms: [Str]) -> Text {
  june(rooms, min(@one_end, @other_end), max(@one_end, @other_end), @weekdays())
}

fn Block.places(self) -> List<Place> {
  places_in(@names(), min(@one_end, @other_end), max(@one_end, @other_end), @weekdays())
}

// June 1 is a Tuesday.
const day_names: List<Text> = ["mon", "tue", "wed", "thu", "fri", "sat", "sun"]

// With no `weekdays`, these are on every day.
fn places_in(rooms: [Str], first: Int, last: Int, weekdays: [Str]) -> List<Place> {
  var places = List<Place>()
  for day in first..=last {
    if not weekdays.is_empty() and not weekdays.has(day_names[day % 7]) { continue }
    for room in rooms { places.push((room, day)) }
  }

  places
}

table change_for(step: Step) -> Str {
  :set_150          => `{"set":150}`
  :set_99_99        => `{"set":99.99}`
  :add_3_33         => `{"add":3.33}`
  :up_10_percent    => `{"percent":10}`
  :down_7_5_percent => `{"percent":-7.5}`
}

table decision_for(verdict: Verdict) -> Str {
  :keep       => `"keep"`
  :accept     => `"accept"`
  :set_123_45 => `{"set":123.45}`
}

// A floor or a cap.
table Level | amount: Str | cents: Int {
  removed   | "null"      | 0
  low       | "120"       | 12_000
  high      | "151.01"    | 15_101
}

// `behind` is how many versions old the grid is that the manager sees, and `age` is how many edits
// have followed an undo's target.
type Action =
  | paint(behind: Few, block: Block, step: Step)
  | undo(age: Few, behind: Few, block: Block?)
  | settle(collision: Few, behind: Few, block: Block?, verdict: Verdict)
  | floor(block: Block, is_suite: Bool, level: Level)
  | redefine_suite(follows_twin: Bool, supplement: Few, inherits: Bool?)
  | toggle_saver
  | cap(is_saver: Bool, level: Level)
  | look_back(behind: Few, day: Day)
  | retry_edits
  | crash

// The sales system fetches the changes after each action that's paired with true.
type Actions = List<(Action, Bool)> where it.size <= 16

type Usd = Decimal(2)
data Range { rooms: List<Text>, from: Date, through: Date, weekdays: List<Text>? }

data Receipt is Json {
  version: Int,
  applied: List<Range>,
  held: List<Range>,
  unpriced: List<Range>,
}

data Settled is Json { version: Int, settled: List<Range>, held: List<Range> }
data Listed { id: Text, held: List<Range>, undone_by: Text? }
data Collisions is Json { version: Int, collisions: List<Listed> }
data Price { night: Date, room: Text, plan: Text, price: Usd? }
data Prices is Json { prices: List<Price> }
data Painted { amount: Usd? }
data Choice { room: Text, night: Date, current: Painted, proposed: Usd? }
data Choices is Json { cells: List<Choice>, undone_by: Text? }

data Parts {
  painted: Usd,
  supplement: Usd,
  discount: Usd,
  rounding: Usd,
  cut_to_cap: Usd,
  lift_to_floor: Usd,
  price: Usd,
}

data Entry { version: Int, amount: Usd?, edit_id: Text, decision: json.RawJson? }
data Floor { room: Text, amount: Usd }
data Explanation is Json { breakdown: Parts, floor: Floor?, history: List<Entry> }

// These are in order, and a place that's in two ranges comes twice.
fn places_of(ranges: [Range]) -> List<Place> {
  places = ranges.flat_map(range => {
    rooms = range.rooms.map(room => room[..])
    weekdays = range.weekdays else []
    places_in(rooms, range.from.day, range.through.day, weekdays.map(name => name[..]))
  })

  places.sorted()
}

data Edit { id: Text, base: Int, block: Block, change: Text }

// The server beside its model, with the edits that were sent and what the sales system has.
data Pair {
  hotel: TestHotel,
  model: Model = Model {},
  past: Map<Int, Model> = Map(),  // by version
  sent: List<(Edit, Text)> = [],  // each with its first reply
  collided: List<Text> = [],
  synced: Map<Sold, Int> = Map(),
  synced_version: Int = 0,
}

fn Pair.send(self, sent: Edit) -> Reply {
  @hotel.paint(@hotel.ann, sent.id, sent.base, sent.block.cells(), sent.change)
}

fn Pair.paint(edit self, base: Int, block: Block, step: Step) {
  new = Edit { id: "edit{@sent.size}", base, block, change: change_for(step) }
  if block.places().is_empty() {
    expect refusal(@send(new)) == "422 no_nights"
    return
  }

  fates = @model.paint(new.id, base, block.places(), step)
  @compare_receipt(new, @send(new), fates)
}

// With no `block`, this sends no cells, but its retries send the target's.
fn Pair.undo(edit self, target: Edit, base: Int, block: Block?) {
  change = object("'undo':'{target.id}'")
  new = Edit { id: "edit{@sent.size}", base, block: block else target.block, change }
  reply = if block is none { @hotel.undo(@hotel.ann, new.id, base, target.id) } else { @send(new) }
  match @model.undo(new.id, base, new.block.places(), target.id) {
    :unknown_edit => expect refusal(reply) == "422 unknown_edit"
    :nothing_to_undo => expect refusal(reply) == "409 nothing_to_undo"
    :undone(fates) => @compare_receipt(new, reply, fates)
  }
}

fn Pair.compare_receipt(edit self, new: Edit, reply: Reply, fates: Fates) {
  expect reply.status() == 201
  receipt = json.decode<Receipt>(reply.body)
  expect receipt.version == @model.version()
  expect places_of(receipt.applied) == fates.applied
  expect places_of(receipt.held) == fates.held
  expect places_of(receipt.unpriced) == fates.unpriced
  @sent.push((new, reply.body))
  if not fates.held.is_empty() { @collided.push(new.id) }
}

fn Pair.settle(edit self, id: Str, base: Int, block: Block?, verdict: Verdict) {
  cells = block.map(named => named.cells()) else "null"
  reply = @hotel.settle(id, base, decision_for(verdict), cells)
  match @model.settle(id, base, block.map(named => named.places()), verdict) {
    :no_collision => expect reply.status() == 404
    :not_held => expect refusal(reply) == "409 not_held"
    :stale => expect refusal(reply) == "409 stale"
    :settled(places) => {
      expect reply.status() == 200
      outcome = json.decode<Settled>(reply.body)
      expect outcome.version == @model.version()
      expect places_of(outcome.settled) == places
      expect places_of(outcome.held) == @model.held_by(id)
    }
  }
}

fn Pair.set_floors(edit self, block: Block, is_suite: Bool, level: Level) {
  cells = if is_suite { block.cells_in(["suite"]) } else { block.cells() }
  reply = @hotel.set_floors(cells, level.amount)
  if block.places().is_empty() {
    expect refusal(reply) == "422 no_nights"
    return
  }

  expect reply.status() == 200
  for (room, day) in block.places() {
    place: Place = (if is_suite { "suite" } else { room }, day)
    @model.floors[place] = level.cents
  }

  @model.next_version([])
}

fn Pair.redefine_suite(edit self, follows_twin: Bool, supplement: Int, inherits: Bool?) {
  @model.suite_base = if follows_twin { "twin" } else { "double" }
  @model.supplement = supplement * 100
  @model.suite_inherits = inherits else true
  setting = inherits.map(given => ",'inherits_floor':{given}") else ""
  room = object("'base':'{@model.suite_base}','supplement':{supplement}{setting}")
  expect @hotel.regional.put("{@hotel.path}/rooms/suite", room).status() == 200
  @model.next_version([])
}

fn Pair.toggle_saver(edit self) {
  path = "{@hotel.path}/plans/saver"
  reply = if @model.has_saver { @hotel.regional.delete(path) } else { @hotel.define(:saver) }
  expect reply.status() == 200
  @model.has_saver = not @model.has_saver
  @model.caps["saver"] = none
  @model.next_version([])
}

fn Pair.cap(edit self, plan: Definition, level: Level) {
  expect @hotel.define(plan, cap: level.amount).status() == 200
  if plan is :saver { @model.has_saver = true }
  @model.caps[plan.name] = if level is :removed { none } else { level.cents }
  @model.next_version([])
}

fn Pair.retry_edits(self) {
  for (earlier, first_reply) in @sent {
    retry = @send(earlier)
    expect retry.status() == 200 and retry.body == first_reply
  }
}

fn Pair.act(edit self, action: Action) {
  match action {
    :paint(behind, block, step) => @paint(@model.version() - behind, block, step)
    :undo(age, behind, block) => {
      (target, _) = @sent[@sent.size - 1 - age % @sent.size]
      @undo(target, @model.version() - behind, block)
    }
    :settle(number, behind, block, verdict) => {
      @settle(@collided[number % @collided.size], @model.version() - behind, block, verdict)
    }
    :floor(block, is_suite, level) => @set_floors(block, is_suite, level)
    :redefine_suite(follows_twin, supplement, inherits) => {
      @redefine_suite(follows_twin, supplement, inherits)
    }
    :toggle_saver => @toggle_saver()
    :cap(is_saver, level) => @cap(if is_saver { :saver } else { :flex }, level)
    :look_back(behind, day) => if @past.get(@model.version() - behind) is some(then) {
      compare_explanations(@hotel, then, day)
    }
    :retry_edits => @retry_edits()
    :crash => restart()
  }

  @past[@model.version()] = @model
}

// Asks about each of a day's prices, as of the model's version.
fn compare_explanations(hotel: TestHotel, then: Model, day: Int) {
  for (room, _, plan) in model.rates_on(day) {
    reply = hotel.explain(in_june(day), room, plan, version: then.version())
    parts = then.parts((room, day, plan)) else {
      expect reply.status() == 404
      continue
    }

    why = json.decode<Explanation>(reply.body)
    Parts { painted, supplement, discount, rounding, cut_to_cap, lift_to_floor, price } =
      why.breakdown
    shown = [painted, supplement, discount, rounding, cut_to_cap, lift_to_floor]
    expect shown.map(part => part.units) == parts
    expect price.units == parts.sum()
    expect (why.floor?.room else room, why.floor?.amount.units else 0) == then.floor(room, day)

    writes = why.history.map((Entry { version, amount, edit_id, decision }) => {
      model.Write { version, cents: amount?.units, edit_id, is_settlement: decision is not none }
    })

    expect writes == then.history(room, day).first_items(20)
  }
}

fn Pair.compare_choices(self, id: Str) {
  shown = json.decode<Choices>(@hotel.ann.get("{@hotel.path}/collisions/{id}").body)
  var places = List<Place>()
  for choice in shown.cells {
    place: Place = (choice.room, choice.night.day)
    expect choice.current.amount?.units == @model.cents_at(@model.version(), place)
    expect choice.proposed?.units == @model.held[(id, place)]
    places.push(place)
  }

  expect places.sorted() == @model.held_by(id)
  expect shown.undone_by == @model.undos.get(id)?.0
}

fn Pair.compare_collisions(self) {
  listed = json.decode<Collisions>(@hotel.ann.get("{@hotel.path}/collisions").body)
  var held = List<(Text, Place)>()
  for collision in listed.collisions {
    for place in places_of(collision.held) { held.push((collision.id, place)) }
    expect collision.undone_by == @model.undos.get(collision.id)?.0
    @compare_choices(collision.id)
  }

  expect listed.version == @model.version()
  expect held.sorted() == @model.held.keys().sorted()
}

fn Pair.fetch_changes(edit self) {
  reply = @hotel.fetch("since={@synced_version}")
  for change in json.decode<Prices>(reply.body).prices {
    sold: Sold = (change.room, change.night.day, change.plan)
    expect @synced.get(sold) != change.price?.units
    if change.price is some(price) {
      @synced[sold] = price.units
    } else {
      _ = @synced.swap_remove(sold)
    }
  }

  @synced_version = reply.int_at("version")
  expect @synced == @model.prices()
}

const week = Block { rooms: :both, one_end: 1, other_end: 7, is_some_days: false }

// This has a collision, and a day that has no price.
fn opened_pair() -> Pair {
  var pair = Pair { hotel: furnished_hotel() }
  for _ in 0..5 { pair.model.next_version([]) }
  pair.act(:paint(0, week, :set_99_99))
  pair.act(:paint(0, Block { ..week, is_some_days: true }, :set_150))
  pair.act(:paint(1, week, :up_10_percent))
  pair
}

fn compare(actions: [(Action, Bool)]) {
  with_server(() => {
    var pair = opened_pair()
    for (action, fetches) in actions {
      pair.act(action)
      pair.compare_collisions()
      if fetches { pair.fetch_changes() }
    }

    pair.fetch_changes()
    for day in 1..=last_day { compare_explanations(pair.hotel, pair.model, day) }
  })
}

test "the server agrees with a plain model" (actions: Actions) with scenarios {
  set_time_limit(120s)
  compare(actions)
}

test "they agree on two collisions that share cells, however those are settled" with scenarios {
  verdict = each(Verdict.all)
  part = Block { ..week, rooms: :twin, other_end: 4 }
  actions: List<Action> = [
    :paint(2, Block { ..week, one_end: 4, other_end: 8 }, :add_3_33),
    :settle(0, 0, part, verdict),
    :settle(0, 0, part, verdict),
    :settle(1, 1, part, :accept),
    :settle(1, 0, none, verdict),
    :settle(1, 0, none, verdict),
    :settle(0, 0, none, :accept),
    :floor(part, true, :high),
    :look_back(2, 4),
    :retry_edits,
  ]

  compare(actions.map(action => (action, true)))
}

test "they agree on floors for some weekdays, and on a suite that changes its base" with scenarios {
  days = Block { ..week, other_end: last_day }
  actions: List<Action> = [
    :floor(Block { ..days, is_some_days: true }, each(false, true), :high),
    :paint(0, Block { ..days, rooms: :twin }, :set_99_99),
    :redefine_suite(true, 3, none),
    :look_back(1, last_day),
  ]

  compare(actions.map(action => (action, true)))
}

test "they agree on each pair of floors, as a suite stops inheriting and changes its base"
    with scenarios {
  doubles = Block { ..week, rooms: :double }
  actions: List<Action> = [
    :floor(doubles, false, each(Level.all)),
    :floor(doubles, true, each(Level.all)),
    :redefine_suite(false, 3, false),
    :look_back(1, 2),
    :redefine_suite(true, 3, true),
    :look_back(1, 2),
    :floor(Block { ..week, rooms: :twin }, false, :low),
  ]

  compare(actions.map(action => (action, true)))
}

test "they agree on each pair of a cap and a floor, and on a capped plan that's removed"
    with scenarios {
  level = each(Level.all)
  actions: List<Action> = [
    :cap(false, level),
    :floor(Block { ..week, rooms: :double, other_end: 4 }, false, each(Level.all)),
    :cap(true, level),
    :toggle_saver,
    :toggle_saver,
    :look_back(2, 4),
  ]

  compare(actions.map(action => (action, true)))
}

test "they agree on undoing an edit that was settled room by room, and on undoing that"
    with scenarios {
  set_time_limit(120s)
  days = Block { ..week, other_end: last_day }
  (twins, doubles) = (Block { ..days, rooms: :twin }, Block { ..days, rooms: :double })
  between: Action = each(:crash, :floor(twins, false, :low), :paint(0, days, :add_3_33))
  actions: List<Action> = [
    :paint(3, days, :set_150),
    :settle(1, 0, twins, :accept),
    between,
    :settle(1, 0, doubles, each(Verdict.all)),
    :settle(0, 0, twins, :accept),
    :undo(if between is :paint(_, _, _) { 1 } else { 0 }, 0, none),
    :settle(2, 0, none, :accept),
    :undo(0, 0, none),
    :look_back(1, last_day),
    :retry_edits,
  ]

  compare(actions.map(action => (action, true)))
}

test "they agree on emptying an empty cell, and on undoing that" with scenarios {
  actions: List<Action> = [
    :paint(0, Block { ..week, other_end: last_day }, :set_150),
    :undo(0, 0, none),
    :undo(1, 0, none),
    :settle(1, 0, none, :accept),
    :undo(0, 0, none),
    :undo(2, 0, none),
  ]

  compare(actions.map(action => (action, true)))
}

test "they agree on settling an edit whose undo was partial, held or undone" with scenarios {
  set_time_limit(120s)
  june_2 = Block { ..week, one_end: 2, other_end: 2 }
  undoing: List<Action> = each(
    [:undo(0, 0, june_2)],
    [:paint(0, june_2, :set_150), :undo(1, 0, june_2)],
    [:undo(0, 0, none), :undo(0, 0, none)],
  )

  verdict = each(Verdict.all)
  settling = [2, 1, 0].map(behind => Action.settle(0, behind, none, verdict))
  compare((undoing + settling).map(action => (action, true)))
}

test "they agree on each kind of change to some weekdays, which may be no night" with scenarios {
  day = each(1..=7)
  block = Block { rooms: :both, one_end: day, other_end: day, is_some_days: true }
  actions: List<Action> = [
    :settle(0, 0, block, :accept),
    :undo(0, 0, block),
    :floor(block, false, :high),
    :floor(block, true, :removed),
    :paint(0, block, :set_150),
    :paint(1, block, :up_10_percent),
  ]

  compare(actions.map(action => (action, true)))
}

type Prelude = List<Action> where it.size <= 6

// This goes by the prices alone, so it would catch a mistake that the model shares.
test "undoing a whole edit straight away leaves every price as it was" (
  prelude: Prelude,
  behind: Few,
  block: Block,
  step: Step,
) with scenarios {
  set_time_limit(120s)
  with_server(() => {
    var pair = opened_pair()
    for action in prelude { pair.act(action) }
    (hotel, version, target) = (pair.hotel, pair.hotel.version(), "edit{pair.sent.size}")
    before = hotel.changes_since(0)
    pair.act(:paint(behind, block, step))
    _ = hotel.undo(hotel.bo, "undo", version + 1, target)
    expect hotel.changes_since(0) == before and hotel.changes_since(version).is_empty()
  })
}
