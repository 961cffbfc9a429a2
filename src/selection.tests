fn june(day: Int) -> Date { Date.of(2027, 6, day) else panic("June has no such day") }

// The Saturdays are the 5th, 12th, 19th and 26th.
fn weekends() -> Selection {
  Selection { rooms: ["double", "twin"], from: june(1), through: june(30), weekdays: [:sat, :sun] }
}

fn spots_in(room: Str, days: [Int]) -> List<Spot> {
  days.map(day => Spot { room, night: june(day) })
}

test "a selection has its weekdays, and both of its ends" {
  expect weekends().nights().map(night => Int(night.day)) == [5, 6, 12, 13, 19, 20, 26, 27]
  expect Selection { rooms: ["twin"], from: june(1), through: june(2) }.nights()
    == [june(1), june(2)]
}

test "weekends in a row make one range, which rooms share" {
  spots = spots_in("double", [6, 12, 13, 26]) + spots_in("twin", [13, 12, 6])
  expect weekends().ranges_of(spots) == [
    Selection { ..weekends(), from: june(6), through: june(13) },
    Selection { ..weekends(), rooms: ["double"], from: june(26), through: june(26) },
  ]
  expect weekends().ranges_of([]).is_empty()
}

test "weekends around a festival week make three ranges" {
  summer = Selection {
    rooms: ["twin"],
    from: june(1),
    through: Date { year: 2027, month: 8, day: 31 },
  }

  festival = Selection { ..summer, from: june(21), through: june(27) }
  saturdays = Selection { ..summer, weekdays: [:sat] }
  expect summer.ranges_of(saturdays.spots() + festival.spots()) == [
    Selection { ..saturdays, from: june(5), through: june(19) },
    festival,
    Selection {
      ..saturdays,
      from: Date { year: 2027, month: 7, day: 3 },
      through: Date { year: 2027, month: 8, day: 28 },
    },
  ]
}

type JuneDay = Int where 1 <= it <= 30

test "each spot is in one range, and nothing else is in any" (
  doubles: List<JuneDay>,
  twins: List<JuneDay>,
  weekdays: Weekdays?,
) {
  whole = Selection { ..weekends(), weekdays }
  drawn =
    spots_in("double", doubles.map(day => Int(day))) + spots_in("twin", twins.map(day => Int(day)))
  spots = drawn.filter(spot => whole.has(spot))
  ranges = whole.ranges_of(spots)
  for room in whole.rooms {
    for night in june(1).through(june(30)) {
      spot = Spot { room, night }
      expect ranges.count(range => range.has(spot)) == if spots.has(spot) { 1 } else { 0 }
    }
  }
}

type DayOfYear = Int where 0 <= it < 365

// Its ends are counted from opposite ends of a year, so that small numbers make a long edit.
data Stroke { has_twin: Bool, from_start: DayOfYear, from_end: DayOfYear, weekdays: Weekdays? }
type Strokes = List<Stroke> where it.size <= 3

fn Stroke.cells(self) -> Selection {
  (first, last) = (min(@from_start, 364 - @from_end), max(@from_start, 364 - @from_end))
  Selection {
    rooms: if @has_twin { ["double", "twin"] } else { ["double"] },
    from: june(1).plus_days(first) else panic("it's within a year"),
    through: june(1).plus_days(last) else panic("it's within a year"),
    weekdays: @weekdays,
  }
}

test "what two edits share takes two ranges at most" (mine: Stroke, theirs: Stroke) {
  expect mine.cells().ranges_of(theirs.cells().spots()).size <= 2
}

test "ranges grow with the number of edits that are met, and not with their length" (
  mine: Stroke,
  others: Strokes,
  is_held: Bool,
) {
  (whole, met) = (mine.cells(), others.map(other => other.cells()))
  spots = whole.spots().filter(spot => met.any(other => other.has(spot)) == is_held)
  ranges = whole.ranges_of(spots)
  listed = ranges.flat_map(range => range.spots())
  expect listed.size == spots.size and Set.of(listed) == Set.of(spots)
  expect ranges.map(range => range.from).is_sorted()

  // Between the other edits' ends, each week is like the last. A room may take two ranges for each
  // such stretch, and one that crosses each end.
  ends = 2 * others.size
  for room in whole.rooms {
    expect ranges.count(range => range.rooms.has(room)) <= 2 * (ends + 1) + ends
  }
}

test "a selection that's empty, backward or too long, or repeats a room, is refused" {
  text = each(
    `{"rooms":[],"from":"2027-06-01","through":"2027-06-02"}`,
    `{"rooms":["a","a"],"from":"2027-06-01","through":"2027-06-02"}`,
    `{"rooms":["a"],"from":"2027-06-02","through":"2027-06-01"}`,
    `{"rooms":["a"],"from":"2027-01-01","through":"2030-01-05"}`,
    `{"rooms":["a"],"from":"2027-06-01","through":"2027-06-02","weekdays":[]}`,
  )

  expect json.try_decode<Selection>(text) is none
}

expect json.decode<Selection>(`{"rooms":["a"],"from":"2027-01-01","through":"2030-01-04"}`)
    .nights().size
  == 1_100

expect json.decode<Selection>(`{"rooms":["a"],"from":"9999-12-30","through":"9999-12-31"}`)
    .nights().size
  == 2
