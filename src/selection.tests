fn june(day: Int) -> Date { Date.of(2027, 6, day) else panic("June has no such day") }

// The Saturdays are the 5th, 12th, 19th and 26th.
fn weekends() -> Selection {
  Selection { rooms: ["double", "twin"], from: june(1), through: june(30), weekdays: [:sat, :sun] }
}

fn spots_in(room: Str, days: [Int]) -> List<Spot> {
  days.map(day => Spot { room, night: june(day) })
}

test "a selection has its weekdays, and both of its ends" {
  expect weekends().nights().map(night => Int(night.day)) == [5, 6, 12, 13, 19, 20, 26, 27]
  expect Selection { rooms: ["twin"], from: june(1), through: june(2) }.nights()
    == [june(1), june(2)]
}

test "weekends in a row make one range, which rooms share" {
  spots = spots_in("double", [6, 12, 13, 26]) + spots_in("twin", [13, 12, 6])
  expect weekends().ranges_of(spots) == [
    Selection { ..weekends(), from: june(6), through: june(13) },
    Selection { ..weekends(), rooms: ["double"], from: june(26), through: june(26) },
  ]
  expect weekends().ranges_of([]).is_empty()
}

type JuneDay = Int where 1 <= it <= 30

test "each spot is in one range, and nothing else is in any" (
  doubles: List<JuneDay>,
  twins: List<JuneDay>,
  weekdays: Weekdays?,
) {
  whole = Selection { ..weekends(), weekdays }
  drawn =
    spots_in("double", doubles.map(day => Int(day))) + spots_in("twin", twins.map(day => Int(day)))
  spots = drawn.filter(spot => whole.has(spot))
  ranges = whole.ranges_of(spots)
  for room in whole.rooms {
    for night in june(1).through(june(30)) {
      spot = Spot { room, night }
      expect ranges.count(range => range.has(spot)) == if spots.has(spot) { 1 } else { 0 }
    }
  }
}

test "a selection that's empty, backward or too long, or repeats a room, is refused" {
  text = each(
    `{"rooms":[],"from":"2027-06-01","through":"2027-06-02"}`,
    `{"rooms":["a","a"],"from":"2027-06-01","through":"2027-06-02"}`,
    `{"rooms":["a"],"from":"2027-06-02","through":"2027-06-01"}`,
    `{"rooms":["a"],"from":"2027-01-01","through":"2030-01-05"}`,
    `{"rooms":["a"],"from":"2027-06-01","through":"2027-06-02","weekdays":[]}`,
  )

  expect json.try_decode<Selection>(text) is none
}

expect json.decode<Selection>(`{"rooms":["a"],"from":"2027-01-01","through":"2030-01-04"}`)
    .nights().size
  == 1_100

expect json.decode<Selection>(`{"rooms":["a"],"from":"9999-12-30","through":"9999-12-31"}`)
    .nights().size
  == 2
