// Blocks of the grid, as managers name them: some rooms, over a range of nights.
import error
import json { Json }
import time { Date }
import ./catalog { Code }

pub const max_nights = 1_100  // a little over three years

pub type Weekday = mon | tue | wed | thu | fri | sat | sun
pub type Weekdays = List<Weekday> where 1 <= it.size <= 7

pub type Rooms = List<Code>
  where 1 <= it.size <= catalog.max_rooms and Set.of(it).size == it.size,
    "must list 1 to 50 rooms, each of them once"

// Both `from` and `through` are included. With no `weekdays`, so is every night between them.
pub data Selection { rooms: Rooms, from: Date, through: Date, weekdays: Weekdays? = none }
  where is_span(from, through), "must run forward, for at most 1,100 nights"

pub Selection is Json

fn is_span(first: Date, last: Date) -> Bool { 0 <= time.days_between(first, last) < max_nights }

// The nights that a read asks for.
pub fn span(first: Date, last: Date) -> List<Date> {
  if not is_span(first, last) {
    fail error.bad_request("The dates must run forward, for at most 1,100 nights.")
  }

  first.through(last)
}

// One room on one night.
pub data Spot { room: Text, night: Date }

pub fn Selection.nights(self) -> List<Date> {
  @from.through(@through).filter(night => @has_night(night))
}

pub fn Selection.spots(self) -> List<Spot> {
  @nights().flat_map(night => @rooms.map(room => Spot { room, night }))
}

pub fn Selection.has(self, spot: Spot) -> Bool {
  @has_night(spot.night) and @rooms.any(room => room == spot.room)
}

fn Selection.has_night(self, night: Date) -> Bool {
  if night < @from or night > @through { return false }
  weekdays = @weekdays else return true
  weekdays.has(Weekday.all[night.weekday() - 1])
}

// Describes some of this selection's spots as a few smaller selections, in order of date.
//
// Each keeps this one's weekdays, so a summer of weekends is one range and not thirteen. Rooms that
// have the same range share an entry.
pub fn Selection.ranges_of(self, spots: [Spot]) -> List<Selection> {
  nights = @nights()
  wanted = Set.of(spots)
  var rooms_by_run = Map<Run, List<Code>>()
  for room in @rooms {
    for run in runs(nights.map(night => wanted.has(Spot { room, night }))) {
      rooms_by_run.get_or_insert(run, []).push(room)
    }
  }

  ranges = rooms_by_run.map((run, rooms) => {
    Selection { rooms, from: nights[run.start], through: nights[run.end - 1], weekdays: @weekdays }
  })

  ranges.sorted_by(range => (range.from, range.through))
}

// The positions from `start` up to `end`, which isn't included.
data Run { start: Int, end: Int }

fn runs(marks: [Bool]) -> List<Run> {
  // The runs have all of the marked positions, and no others.
  claim every run in result { is_marked(marks, run) }
  claim every at in 0..marks.size {
    if marks[at] { is_covered(result, at) }
  }

  // No two overlap or could be joined.
  claim every i in 1..result.size { result[i - 1].end < result[i].start }

  var found = List<Run>(), start = 0
  for at, mark in marks {
    invariant 0 <= start <= at and every i in start..at { marks[i] }

    if not mark {
      if start < at { found.push(Run { start, end: at }) }
      start = at + 1
    }
  }

  if start < marks.size { found.push(Run { start, end: marks.size }) }
  found
}

spec fn is_marked(marks: [Bool], run: Run) -> Bool {
  0 <= run.start < run.end <= marks.size and every at in run.start..run.end { marks[at] }
}

spec fn is_covered(found: [Run], at: Int) -> Bool {
  any run in found { run.start <= at < run.end }
}
