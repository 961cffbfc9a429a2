// Blocks of the grid, as managers name them: some rooms, over a range of nights.
import error
import json { Json }
import time { Date }
import ./catalog { Code }

pub const max_nights = 1_100  // a little over three years

pub type Weekday = mon | tue | wed | thu | fri | sat | sun
pub type Weekdays = List<Weekday> where 1 <= it.size <= 7

pub type Rooms = List<Code>
  where 1 <= it.size <= catalog.max_rooms and Set.of(it).size == it.size,
    "must list 1 to 50 rooms, each of them once"

// Both `from` and `through` are included. With no `weekdays`, so is every night between them.
pub data Selection { rooms: Rooms, from: Date, through: Date, weekdays: Weekdays? = none }
  where is_span(from, through), "must run forward, for at most 1,100 nights"

pub Selection is Json

fn is_span(first: Date, last: Date) -> Bool { 0 <= time.days_between(first, last) < max_nights }

// The nights that a read asks for.
pub fn span(first: Date, last: Date) -> List<Date> {
  if not is_span(first, last) {
    fail error.bad_request("The dates must run forward, for at most 1,100 nights.")
  }

  first.through(last)
}

// One room on one night.
pub data Spot { room: Text, night: Date }

// What claims mean by a selection's spots. The code doesn't call it.
pub spec fn Selection.includes(self, spot: Spot) -> Bool {
  is_listed(@rooms, spot.room) and @includes_night(spot.night)
}

pub spec fn any_includes(ranges: [Selection], spot: Spot) -> Bool {
  any range in ranges { range.includes(spot) }
}

spec fn is_listed(rooms: [Code], room: Str) -> Bool {
  any named in rooms { named == room }
}

spec fn Selection.includes_night(self, night: Date) -> Bool {
  time.epoch_day(@from) <= time.epoch_day(night) <= time.epoch_day(@through)
    and falls_on(@weekdays, night)
}

spec fn falls_on(weekdays: Weekdays?, night: Date) -> Bool {
  days = weekdays else return true
  days.has(match night.weekday() {
    1 => :mon
    2 => :tue
    3 => :wed
    4 => :thu
    5 => :fri
    6 => :sat
    else => :sun
  })
}

// Whether these are all of its nights, each once and in order.
spec fn Selection.has_nights(self, nights: [Date]) -> Bool {
  (every night: Date { nights.has(night) == @includes_night(night) })
    and every j in 0..nights.size {
      every i in 0..j { time.epoch_day(nights[i]) < time.epoch_day(nights[j]) }
    }
}

pub fn Selection.nights(self) -> List<Date> {
  claim @has_nights(result)

  @from.through(@through).filter(night => @has_night(night))
}

pub fn Selection.spots(self) -> List<Spot> {
  claim every spot: Spot { result.has(spot) == @includes(spot) }

  nights = @nights()
  var found = List<Spot>()
  for done, night in nights {
    invariant every spot: Spot {
      found.has(spot) == (nights[..done].has(spot.night) and is_listed(@rooms, spot.room))
    }

    found.append(spots_on(@rooms, night))
  }

  found
}

fn spots_on(rooms: [Code], night: Date) -> List<Spot> {
  claim every spot: Spot {
    result.has(spot) == (spot.night == night and is_listed(rooms, spot.room))
  }

  rooms.map(room => Spot { room, night })
}

pub fn Selection.has(self, spot: Spot) -> Bool {
  claim result == @includes(spot)

  @has_night(spot.night) and @rooms.any(room => room == spot.room)
}

fn Selection.has_night(self, night: Date) -> Bool {
  claim result == @includes_night(night)

  if night < @from or night > @through { return false }
  weekdays = @weekdays else return true
  weekdays.has(Weekday.all[night.weekday() - 1])
}

// Describes some of this selection's spots as a few smaller selections, in order of date.
//
// Each keeps this one's weekdays, so a summer of weekends is one range and not thirteen. Rooms that
// have the same range share an entry.
pub fn Selection.ranges_of(self, spots: [Spot]) -> List<Selection> {
  // No spot is lost, and none is added.
  claim every spot: Spot {
    any_includes(result, spot) == (@includes(spot) and spots.has(spot))
  }

  nights = @nights()
  groups = rooms_by_run(@rooms, nights, Set.of(spots))
  ranges = groups.map((run, rooms) => @range(rooms, nights, run))
  prove every spot: Spot {
    any_includes(ranges, spot) == any at in 0..nights.size {
      nights[at] == spot.night and is_grouped(groups, spot.room, at)
    }
  }

  prove every spot: Spot {
    every at in 0..nights.size {
      if nights[at] == spot.night {
        is_grouped(groups, spot.room, at) == (is_listed(@rooms, spot.room) and spots.has(spot))
      }
    }
  }

  prove every spot: Spot {
    any_includes(ranges, spot) == (@includes(spot) and spots.has(spot))
  }

  ranges.sorted_by(range => (range.from, range.through))
}

fn Selection.range(self, rooms: List<Code>, nights: [Date], run: Run) -> Selection {
  proved require @has_nights(nights)
  claim result.rooms == rooms
  claim every night: Date {
    result.includes_night(night) == any at in run.start..run.end { nights[at] == night }
  }

  Selection { rooms, from: nights[run.start], through: nights[run.end - 1], weekdays: @weekdays }
}

// The runs of `nights` on which each room is `wanted`, each with the rooms that have it.
fn rooms_by_run(rooms: [Code], nights: [Date], wanted: Set<Spot>) -> Map<Run, List<Code>> {
  claim every run, _ in result { 0 <= run.start < run.end <= nights.size }
  claim every room: Text {
    every at, night in nights {
      is_grouped(result, room, at) == (is_listed(rooms, room) and wanted.has(Spot { room, night }))
    }
  }

  var groups = Map<Run, List<Code>>()
  for done, room in rooms {
    invariant every other: Text {
      every at, night in nights {
        is_grouped(groups, other, at)
          == (is_listed(rooms[..done], other) and wanted.has(Spot { room: other, night }))
      }
    }

    add_room(edit groups, room, runs(nights.map(night => wanted.has(Spot { room, night }))))
  }

  groups
}

fn add_room(edit groups: Map<Run, List<Code>>, room: Code, found: [Run]) {
  claim every run, _ in groups { (old groups).has(run) or found.has(run) }
  claim every other: Text {
    every at: Int {
      is_grouped(groups, other, at)
        == (is_grouped(old groups, other, at) or (other == room and is_covered(found, at)))
    }
  }

  for done, run in found {
    invariant every other: Text {
      every at: Int {
        is_grouped(groups, other, at)
          == (is_grouped(old groups, other, at)
            or (other == room and is_covered(found[..done], at)))
      }
    }

    groups.get_or_insert(run, []).push(room)
  }
}

spec fn is_grouped(groups: Map<Run, List<Code>>, room: Str, at: Int) -> Bool {
  any run, rooms in groups { run.start <= at < run.end and is_listed(rooms, room) }
}

// The positions from `start` up to `end`, which isn't included.
data Run { start: Int, end: Int }

fn runs(marks: [Bool]) -> List<Run> {
  // The runs have all of the marked positions, and no others.
  claim every run in result { is_marked(marks, run) }
  claim every at in 0..marks.size {
    if marks[at] { is_covered(result, at) }
  }

  // No two overlap or could be joined.
  claim every i in 1..result.size { result[i - 1].end < result[i].start }

  var found = List<Run>(), start = 0
  for at, mark in marks {
    invariant 0 <= start <= at and every i in start..at { marks[i] }

    if not mark {
      if start < at { found.push(Run { start, end: at }) }
      start = at + 1
    }
  }

  if start < marks.size { found.push(Run { start, end: marks.size }) }
  found
}

spec fn is_marked(marks: [Bool], run: Run) -> Bool {
  0 <= run.start < run.end <= marks.size and every at in run.start..run.end { marks[at] }
}

spec fn is_covered(found: [Run], at: Int) -> Bool {
  any run in found { run.start <= at < run.end }
}
