// Blocks of the grid, as managers name them: some rooms, over a range of nights.
import error
import json { Json }
import time { Date }
import ./catalog { Code }

pub const max_nights = 1_100  // a little over three years

pub type Weekday = mon | tue | wed | thu | fri | sat | sun
pub type Weekdays = List<Weekday> where 1 <= it.size <= 7

pub type Rooms = List<Code>
  where 1 <= it.size <= catalog.max_rooms and Set.of(it).size == it.size,
    "must list 1 to 50 rooms, each of them once"

// Both `from` and `through` are included. With no `weekdays`, so is every night between them.
pub data Selection { rooms: Rooms, from: Date, through: Date, weekdays: Weekdays? = none }
  where is_span(from, through), "must run forward, for at most 1,100 nights"

pub Selection is Json

fn is_span(first: Date, last: Date) -> Bool { 0 <= time.days_between(first, last) < max_nights }

// The nights that a read asks for.
pub fn span(first: Date, last: Date) -> List<Date> {
  if not is_span(first, last) {
    fail error.bad_request("The dates must run forward, for at most 1,100 nights.")
  }

  first.through(last)
}

// One room on one night.
pub data Spot { room: Text, night: Date }

// What claims mean by a selection's spots. The code doesn't call it.
pub spec fn Selection.includes(self, spot: Spot) -> Bool {
  is_listed(@rooms, spot.room) and @includes_night(spot.night)
}

pub spec fn any_includes(ranges: [Selection], spot: Spot) -> Bool {
  any range in ranges { range.includes(spot) }
}

spec fn is_listed(rooms: [Code], room: Str) -> Bool {
  any named in rooms { named == room }
}

spec fn Selection.includes_night(self, night: Date) -> Bool {
  time.epoch_day(@from) <= time.epoch_day(night) <= time.epoch_day(@through)
    and falls_on(@weekdays, night)
}

spec fn falls_on(weekdays: Weekdays?, night: Date) -> Bool {
  days = weekdays else return true
  days.has(match night.weekday() {
    1 => :mon
    2 => :tue
    3 => :wed
    4 => :thu
    5 => :fri
    6 => :sat
    else => :sun
  })
}

// Whether these are all of its nights, each once and in order.
spec fn Selection.has_nights(self, nights: [Date]) -> Bool {
  (every night: Date { nights.has(night) == @includes_night(night) })
    and every j in 0..nights.size {
      every i in 0..j { time.epoch_day(nights[i]) < time.epoch_day(nights[j]) }
    }
}

pub fn Selection.nights(self) -> List<Date> {
  claim @has_nights(result)

  @from.through(@through).filter(night => @has_night(night))
}

pub fn Selection.check_some_night(self) {
  claim succeeds == any night: Date { @includes_night(night) }

  if @nights().is_empty() {
    fail error.new(422, "None of those dates falls on those weekdays.", code: "no_nights")
  }
}

pub fn Selection.spots(self) -> List<Spot> {
  claim every spot: Spot { result.has(spot) == @includes(spot) }

  nights = @nights()
  var found = List<Spot>()
  for done, night in nights {
    invariant every spot: Spot {
      found.has(spot) == (nights[..done].has(spot.night) and is_listed(@rooms, spot.room))
    }

    found.append(spots_on(@rooms, night))
  }

  found
}

fn spots_on(rooms: [Code], night: Date) -> List<Spot> {
  claim every spot: Spot {
    result.has(spot) == (spot.night == night and is_listed(rooms, spot.room))
  }

  rooms.map(room => Spot { room, night })
}

pub fn Selection.has(self, spot: Spot) -> Bool {
  claim result == @includes(spot)

  @has_night(spot.night) and @rooms.any(room => room == spot.room)
}

fn Selection.has_night(self, night: Date) -> Bool {
  claim result == @includes_night(night)

  if night < @from or night > @through { return false }
  weekdays = @weekdays else return true
  weekdays.has(weekday_of(night))
}

fn weekday_of(night: Date) -> Weekday { Weekday.all[night.weekday() - 1] }

// Describes some of this selection's spots as a few smaller selections, in order of date.
//
// A summer of weekends is one range and not thirteen, whether or not this selection names weekdays.
// Rooms that have the same range share an entry.
pub fn Selection.ranges_of(self, spots: [Spot]) -> List<Selection> {
  // No spot is lost, and none is added.
  claim every spot: Spot {
    any_includes(result, spot) == (@includes(spot) and spots.has(spot))
  }

  groups = @rooms_by_period(Set.of(spots))
  ranges = groups.map((period, rooms) => period.in_rooms(rooms))
  prove every spot: Spot { any_includes(ranges, spot) == is_grouped(groups, spot) }

  ranges.sorted_by(range => (range.from, range.through))
}

// A selection without its rooms.
data Period { from: Date, through: Date, weekdays: Weekdays? }

spec fn Period.includes(self, night: Date) -> Bool {
  time.epoch_day(@from) <= time.epoch_day(night) <= time.epoch_day(@through)
    and falls_on(@weekdays, night)
}

spec fn is_within(periods: [Period], night: Date) -> Bool {
  any period in periods { period.includes(night) }
}

fn Period.in_rooms(self, rooms: List<Code>) -> Selection {
  claim every spot: Spot {
    result.includes(spot) == (@includes(spot.night) and is_listed(rooms, spot.room))
  }

  Selection { rooms, from: @from, through: @through, weekdays: @weekdays }
}

// The periods in which each room is `wanted`, each with the rooms that have it.
fn Selection.rooms_by_period(self, wanted: Set<Spot>) -> Map<Period, List<Code>> {
  claim every spot: Spot {
    is_grouped(result, spot) == (@includes(spot) and wanted.has(spot))
  }

  nights = @nights()
  var groups = Map<Period, List<Code>>()
  for done, room in @rooms {
    invariant every spot: Spot {
      is_grouped(groups, spot)
        == (is_listed(@rooms[..done], spot.room) and nights.has(spot.night) and wanted.has(spot))
    }

    periods = @periods(nights, nights.map(night => wanted.has(Spot { room, night })))
    prove every night: Date {
      is_within(periods, night) == (nights.has(night) and wanted.has(Spot { room, night }))
    }

    add_room(edit groups, room, periods)
  }

  groups
}

fn add_room(edit groups: Map<Period, List<Code>>, room: Code, periods: [Period]) {
  claim every spot: Spot {
    is_grouped(groups, spot)
      == (is_grouped(old groups, spot) or (spot.room == room and is_within(periods, spot.night)))
  }

  for done, period in periods {
    invariant every spot: Spot {
      is_grouped(groups, spot)
        == (is_grouped(old groups, spot)
          or (spot.room == room and is_within(periods[..done], spot.night)))
    }

    groups.get_or_insert(period, []).push(room)
  }
}

spec fn is_grouped(groups: Map<Period, List<Code>>, spot: Spot) -> Bool {
  any period, rooms in groups { period.includes(spot.night) and is_listed(rooms, spot.room) }
}

// Two runs are easier to read as they are than as a list of weekdays.
const min_joined_runs = 3

// The marked nights. Each run of them is a period, unless several differ only by weekday.
fn Selection.periods(self, nights: [Date], marks: [Bool]) -> List<Period> {
  proved require @has_nights(nights), marks.size == nights.size
  claim every night: Date {
    is_within(result, night) == is_marked_in(nights, marks, 0, marks.size, night)
  }

  plain = runs(marks)
  var found = List<Period>(), first = 0
  spec var done = 0
  while first < plain.size {
    invariant done == if first == 0 { 0 } else { plain[first - 1].end }
    invariant every night: Date {
      is_within(found, night) == is_marked_in(nights, marks, 0, done, night)
    }

    Run { start, end } = plain[first]
    limit = end_of_pattern(nights, marks, start)
    var next = first
    while next < plain.size and plain[next].end <= limit { next += 1 }

    prove every at in done..start { not marks[at] }
    if next - first >= min_joined_runs {
      found.push(@weekly_period(nights, marks, start, plain[next - 1].end))
      first = next
    } else {
      found.push(@whole_period(nights, start, end))
      first += 1
    }

    spec done = plain[first - 1].end
  }

  found
}

spec fn is_marked_in(nights: [Date], marks: [Bool], start: Int, end: Int, night: Date) -> Bool {
  any at in start..end { nights[at] == night and marks[at] }
}

fn Selection.whole_period(self, nights: [Date], start: Int, end: Int) -> Period {
  proved require @has_nights(nights), 0 <= start < end <= nights.size
  claim every night: Date {
    result.includes(night) == any at in start..end { nights[at] == night }
  }

  Period { from: nights[start], through: nights[end - 1], weekdays: @weekdays }
}

fn Selection.weekly_period(self, nights: [Date], marks: [Bool], start: Int, end: Int) -> Period {
  proved require @has_nights(nights), marks.size == nights.size
  proved require 0 <= start < end <= nights.size, is_weekly(nights, marks, start, end)
  claim every night: Date {
    result.includes(night) == is_marked_in(nights, marks, start, end, night)
  }

  var seen = Set<Weekday>()
  for at in start..end {
    invariant every day: Weekday {
      seen.has(day) == any i in start..at { marks[i] and weekday_of(nights[i]) == day }
    }

    if marks[at] { seen.add(weekday_of(nights[at])) }
  }

  weekdays = Weekday.all.filter(day => seen.has(day))
  prove every day: Weekday { weekdays.has(day) == seen.has(day) }
  Period { ..@whole_period(nights, start, end), weekdays }
}

// Whether a night's weekday decides its mark, from `start` up to `end`.
spec fn is_weekly(nights: [Date], marks: [Bool], start: Int, end: Int) -> Bool {
  every i in start..end {
    every j in start..end {
      if nights[i].weekday() == nights[j].weekday() { marks[i] == marks[j] }
    }
  }
}

// The first position at which the marks from `start` on stop repeating each week.
fn end_of_pattern(nights: [Date], marks: [Bool], start: Int) -> Int {
  proved require 0 <= start <= nights.size, marks.size == nights.size
  claim start <= result <= nights.size and is_weekly(nights, marks, start, result)

  var by_weekday = Map<Int, Bool>()
  for at in start..nights.size {
    invariant every i in start..at { by_weekday.get(nights[i].weekday()) == some(marks[i]) }

    if by_weekday.get_or_insert(nights[at].weekday(), marks[at]) != marks[at] { return at }
  }

  nights.size
}

// The positions from `start` up to `end`, which isn't included.
data Run { start: Int, end: Int }

fn runs(marks: [Bool]) -> List<Run> {
  // The runs have all of the marked positions, and no others.
  claim every run in result { is_marked(marks, run) }
  claim every at in 0..marks.size {
    if marks[at] { is_covered(result, at) }
  }

  // No two overlap or could be joined.
  claim every j in 0..result.size {
    every i in 0..j { result[i].end < result[j].start }
  }

  var found = List<Run>(), start = 0
  for at, mark in marks {
    invariant 0 <= start <= at and every i in start..at { marks[i] }

    if not mark {
      if start < at { found.push(Run { start, end: at }) }
      start = at + 1
    }
  }

  if start < marks.size { found.push(Run { start, end: marks.size }) }
  found
}

spec fn is_marked(marks: [Bool], run: Run) -> Bool {
  0 <= run.start < run.end <= marks.size and every at in run.start..run.end { marks[at] }
}

spec fn is_covered(found: [Run], at: Int) -> Bool {
  any run in found { run.start <= at < run.end }
}
