// A plain model of one hotel over a few days of June 2027, in whole cents. It's written from the
// spec and the README, and calls none of the server's code.

pub const last_day = 8
pub const all_rooms: List<Text> = ["double", "twin", "suite"]

pub type Place = (Text, Int)       // a room and a day
pub type Sold = (Text, Int, Text)  // a room, a day and a plan

pub type Step = set_150 | set_99_99 | add_3_33 | up_10_percent | down_7_5_percent
pub type Verdict = keep | accept | set_123_45

// What became of the places that an edit named.
pub data Fates { applied: List<Place> = [], held: List<Place> = [], unpriced: List<Place> = [] }

pub type Ruling = settled(List<Place>) | no_collision | not_held | stale

pub type Undoing = undone(Fates) | unknown_edit | nothing_to_undo

pub data Model {
  // The painted cents at each version, and the places that each version touched.
  grids: List<Map<Place, Int>> = [Map()],
  touched: List<List<Place>> = [[]],
  // The edit that each version painted or settled, and whether it settled it.
  edits: Map<Int, (Text, Bool)> = Map(),
  // The versions that settled an edit without accepting it.
  overruled: List<Int> = [],
  // The id and version of each edit's latest undo.
  undos: Map<Text, (Text, Int)> = Map(),
  // The cents that each edit wanted in each place where it's still held, or none to empty it.
  held: Map<(Text, Place), Int?> = Map(),
  floors: Map<Place, Int> = Map(),
  suite_base: Text = "double",
  supplement: Int = 4_550,
  suite_inherits: Bool = true,
  has_saver: Bool = true,
  caps: Map<Text, Int?> = Map(),  // by plan
}

pub fn Model.version(self) -> Int { @grids.size - 1 }

pub fn Model.next_version(edit self, writes: [(Place, Int?)]) {
  var next = copy @grids[@version()]
  for (place, cents) in writes {
    if cents is some(given) { next[place] = given } else { _ = next.swap_remove(place) }
  }

  @grids.push(next)
  @touched.push(writes.map(write => write.0))
}

fn Model.is_touched_since(self, base: Int, place: Place) -> Bool {
  @touched[base + 1..].any(places => places.has(place))
}

fn meant(step: Step, seen: Int?) -> Int? {
  match step {
    :set_150 => 15_000
    :set_99_99 => 9_999
    :add_3_33 => (try seen) + 333
    :up_10_percent => ((try seen) * 11 + 5) / 10
    :down_7_5_percent => ((try seen) * 37 + 20) / 40
  }
}

pub fn Model.paint(edit self, id: Str, base: Int, places: [Place], step: Step) -> Fates {
  var writes = List<(Place, Int?)>(), fates = Fates {}
  for place in places.sorted() {
    cents = meant(step, @grids[base].get(place)) else {
      fates.unpriced.push(place)
      continue
    }

    if @is_touched_since(base, place) {
      @held[(id, place)] = cents
      fates.held.push(place)
    } else {
      writes.push((place, cents))
      fates.applied.push(place)
    }
  }

  @next_version(writes)
  @edits[@version()] = (id, false)
  fates
}

pub fn Model.undo(edit self, id: Str, base: Int, places: [Place], target: Str) -> Undoing {
  versions = @edits.keys().filter(version => @edits[version].0 == target)
  if not versions.any(version => version <= base) { return :unknown_edit }

  var writes = List<(Place, Int?)>(), fates = Fates {}
  for place in places.sorted() {
    written = versions.first_where(version => {
      @touched[version].has(place) and not @overruled.has(version)
    }) else continue

    (earlier, given) = (@cents_at(written - 1, place), @cents_at(written, place))
    if @cents_at(@version(), place) == given and not @is_touched_since(base, place) {
      writes.push((place, earlier))
      fates.applied.push(place)
    } else {
      @held[(id, place)] = earlier
      fates.held.push(place)
    }
  }

  if fates == Fates {} { return :nothing_to_undo }
  @next_version(writes)
  @edits[@version()] = (id, false)
  @undos[target] = (id, @version())
  :undone(fates)
}

pub fn Model.cents_at(self, version: Int, place: Place) -> Int? { @grids[version].get(place) }

pub fn Model.held_by(self, id: Str) -> List<Place> {
  @held.keys().filter(key => key.0 == id).map(key => key.1).sorted()
}

// With no `places`, this settles all that the edit has held.
pub fn Model.settle(
  edit self,
  id: Str,
  base: Int,
  places: List<Place>?,
  verdict: Verdict,
) -> Ruling {
  var chosen = @held_by(id)
  if chosen.is_empty() { return :no_collision }
  if verdict is :accept and @undos.get(id) is some((_, undone)) and base < undone { return :stale }
  if places is some(named) { chosen.retain(place => named.has(place)) }
  if chosen.is_empty() { return :not_held }
  if chosen.any(place => @is_touched_since(base, place)) { return :stale }

  var writes = List<(Place, Int?)>()
  for place in chosen {
    wanted = @held.swap_remove((id, place)) else panic("each chosen place is held")
    match verdict {
      :keep => {}
      :accept => writes.push((place, wanted))
      :set_123_45 => writes.push((place, 12_345))
    }
  }

  @next_version(writes)
  @edits[@version()] = (id, true)
  if verdict is not :accept { @overruled.push(@version()) }
  :settled(chosen)
}

fn Model.source_of(self, room: Str, day: Int) -> Place {
  (if room == "suite" { @suite_base } else { room }, day)
}

// The room whose floor applies, and that floor, which is 0 if there's none.
pub fn Model.floor(self, room: Str, day: Int) -> (Text, Int) {
  own = @floors.get((room, day)) else 0
  inherited = if @suite_inherits { @floors.get(@source_of(room, day)) else 0 } else { 0 }
  if inherited > own { (@suite_base, inherited) } else { (room, own) }
}

// The painted amount, and what the supplement, discount, rounding, cap and floor each add to it.
// "saver" takes an eighth off, and rounds down to 5.00.
pub fn Model.parts(self, sold: Sold) -> List<Int>? {
  (room, day, plan) = sold
  if plan == "saver" and not @has_saver { return none }
  painted = try @grids[@version()].get(@source_of(room, day))
  full = if room == "suite" { painted + @supplement } else { painted }
  discounted = if plan == "saver" { (full * 7 + 4) / 8 } else { full }
  rounded = if plan == "saver" { discounted / 500 * 500 } else { discounted }
  cut = if @caps.get(plan) is some(some(cap)) and rounded > cap { cap - rounded } else { 0 }
  (_, floor) = @floor(room, day)
  lift = max(floor - (rounded + cut), 0)
  [painted, full - painted, discounted - full, rounded - discounted, cut, lift]
}

pub fn rates_on(day: Int) -> List<Sold> {
  var rates = List<Sold>()
  for room in all_rooms {
    for plan in ["flex", "saver"] { rates.push((room, day, plan)) }
  }

  rates
}

pub fn Model.prices(self) -> Map<Sold, Int> {
  var prices = Map<Sold, Int>()
  for day in 1..=last_day {
    for sold in rates_on(day) { prices[sold] = (@parts(sold) else continue).sum() }
  }

  prices
}

pub data Write { version: Int, cents: Int?, edit_id: Text, is_settlement: Bool }

// The writes that led to a room's price, newest first.
pub fn Model.history(self, room: Str, day: Int) -> List<Write> {
  place = @source_of(room, day)
  var writes = List<Write>()
  for version, places in reverse @touched {
    if not places.has(place) { continue }
    (edit_id, is_settlement) = @edits[version]
    writes.push(Write { version, cents: @cents_at(version, place), edit_id, is_settlement })
  }

  writes
}
