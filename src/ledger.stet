// Each hotel's rates, at every version that they've had.
//
// Each change gives its hotel the next version, and adds rows under that version. Those rows are
// never edited, so the rates at any version are the latest rows that aren't newer than it.
//
// The tables are private, and each key is built from a Pass, so a route can only reach a hotel to
// which its caller was admitted.
part ledger_rules

import codec
import error
import json { Json }
import sha256
import time { Date }
import server/store { OnDisk, Table }
import ./access { Pass, Role }
import ./catalog { Catalog, Code }
import ./grid { Change, Intent, Night, Write }
import ./selection { Selection, Spot }

// A new hotel is at version 0.
pub type Version = Int where it >= 0

// `base_version` is the version of the grid that its author was looking at.
pub data Instruction { base_version: Version, cells: Selection, change: Change }
pub Instruction is Json

// What became of each cell that an edit selected, at the time.
pub data Receipt {
  version: Version,
  applied: List<Selection>,
  held: List<Selection>,
  unpriced: List<Selection>,
}

pub Receipt is Json

// The part of an edit that's still held back.
pub data Collision { id: Code, version: Version, instruction: Instruction, held: List<Selection> }

pub spec fn Collision.holds(self, spot: Spot) -> Bool {
  @instruction.cells.includes(spot) and selection.any_includes(@held, spot)
}

pub fn Collision.spots(self) -> List<Spot> {
  claim every spot: Spot { result.has(spot) == selection.any_includes(@held, spot) }

  var found = List<Spot>()
  for done, range in @held {
    invariant every spot: Spot {
      found.has(spot) == selection.any_includes(@held[..done], spot)
    }

    found.append(range.spots())
  }

  found
}

// With no `cells`, it covers the whole collision.
pub data Settlement { base_version: Version, cells: Selection? = none, decision: grid.Decision }

pub fn Settlement.covers(self, spot: Spot) -> Bool {
  claim result == @includes(spot)

  cells = @cells else return true
  cells.has(spot)
}

pub spec fn Settlement.includes(self, spot: Spot) -> Bool {
  if @cells is some(named) { named.includes(spot) } else { true }
}

// Each Code is an edit's id.
pub type Cause =
  | catalog
  | paint(Code, Instruction)
  | settlement(Code, Settlement)
  | floors(Selection)

// The cells whose nights this may have repriced, or none if it could be any night.
pub fn Cause.reach(self) -> Selection? {
  match self {
    :catalog => none
    :paint(_, instruction) => instruction.cells
    :settlement(_, settlement) => settlement.cells
    :floors(cells) => cells
  }
}

// The `nonce` is random. It's none for a version that was saved before there were marks.
pub data Event { author: Text, at: Moment, cause: Cause, nonce: Text? = none }

// By hotel and edit, these find the settlements that accepted its held cells, and its undos.
pub data EventIndexes { accepts: store.Index<(Text, Text)>, undos: store.Index<(Text, Text)> }

pub EventIndexes is store.Indexes<(Text, Int), Event> {
  fn add_keys(edit self, key: (Text, Int), event: Event) {
    match event.cause {
      :settlement(id, Settlement { decision: :accept, .. }) => @accepts.add((key.0, id))
      :paint(_, Instruction { change: :undo(target), .. }) => @undos.add((key.0, target))
      else => {}
    }
  }
}

// Each key begins with the hotel.
pub type Ledger {
  versions: Table<Text, Version> = Table(),
  events: Table<(Text, Int), Event, OnDisk, EventIndexes> = Table(),
  catalogs: Table<(Text, Int), Catalog, OnDisk> = Table(),
  nights: Table<(Text, Date, Int), Night, OnDisk> = Table(),
  receipts: Table<(Text, Text), Receipt, OnDisk> = Table(),
  // By their edits' versions. Unlike the history above, these shrink and go as they're settled.
  collisions: Table<(Text, Int), Collision, OnDisk> = Table(),
}

pub Ledger is store.Tables

pub fn Ledger.new() -> Ledger { Ledger {} }

pub fn Ledger.version(self, pass: Pass) -> Version { @version_of(pass.hotel) }

fn Ledger.version_of(self, hotel: Str) -> Version { @versions.get(hotel) else 0 }

pub fn Ledger.check_version(self, pass: Pass, version: Version) {
  if version > @version(pass) {
    fail error.new(422, "The hotel hasn't reached that version.", code: "unknown_version")
  }
}

pub fn Ledger.version_or_latest(self, pass: Pass, wanted: Version?) -> Version {
  version = wanted else return @version(pass)
  @check_version(pass, version)
  version
}

// After a restore from a backup, the numbers of the lost versions are used again, but their marks
// aren't. A version is only ever kept along with all those before it, so its mark vouches for them
// too. The author and the time tell apart those that have no nonce, and the hash hides both.
pub fn Ledger.mark(self, pass: Pass, version: Version) -> Text {
  var identity = "{pass.hotel} {version}"
  if version > 0 {
    event = @event(pass, version)
    identity.add(" {event.author} {event.at.ms()} {event.nonce else ""}")
  }

  codec.hex(sha256.sha256(identity)[..16])
}

// Whether the hotel has the very version that `mark` came from. A client that was told of a version
// before there were marks has none, and then the version has to be that old.
pub fn Ledger.still_has(self, pass: Pass, version: Version, mark: Str?) -> Bool {
  if version > @version(pass) { return false }
  given = mark else return version == 0 or @event(pass, version).nonce is none
  given == @mark(pass, version)
}

// Checks the version that a manager says they saw. With no mark, or an empty one, its number is
// taken on trust.
pub fn Ledger.check_base(self, pass: Pass, version: Version, mark: Str?) {
  if mark is some(given) and not given.is_empty() and not @still_has(pass, version, given) {
    fail error.conflict(
      "The hotel doesn't have that version now. Look again.",
      code: "history_changed",
    )
  }

  @check_version(pass, version)
}

// Starts the hotel's next version. The rows that this change saves go under it.
pub fn Ledger.advance(edit self, pass: Pass, at: Moment, take cause: Cause) -> Version {
  version = @version(pass) + 1
  @versions.put(pass.hotel, version)
  nonce = codec.hex(Random.bytes(16))
  @events.insert((pass.hotel, version), Event { author: pass.member, at, cause, nonce })
  version
}

pub fn Ledger.event(self, pass: Pass, version: Int) -> Event {
  @events.get((pass.hotel, version)) else panic("each version has an event")
}

// Each version and its event, from `newest` back.
pub fn Ledger.event_page(
  self,
  pass: Pass,
  newest: Version,
  cursor: Str,
) -> store.Page<(Int, Event)> {
  rows = @events.all().under(pass.hotel).through((pass.hotel, newest))
  rows.reversed().page(cursor, 50, ((_, version), event) => (version, event))
}

pub fn Ledger.catalog(self, pass: Pass, version: Version) -> Catalog {
  rows = @catalogs.all().under(pass.hotel).through((pass.hotel, version))
  rows.reversed().limit(1).values().first() else Catalog()
}

pub fn Ledger.save_catalog(edit self, pass: Pass, take catalog: Catalog) {
  @catalogs.insert((pass.hotel, @version(pass)), catalog)
}

pub fn Ledger.night(self, pass: Pass, date: Date, version: Version) -> Night {
  @night_of(pass.hotel, date, version)
}

fn Ledger.night_of(self, hotel: Str, date: Date, version: Int) -> Night {
  rows = @nights.all().under((hotel, date)).through((hotel, date, version))
  rows.reversed().limit(1).values().first() else Night {}
}

// The first night, from `start` on, that has a row at any version.
pub fn Ledger.first_night_from(self, pass: Pass, start: Date) -> Date? {
  keys = @nights.all().under(pass.hotel).from((pass.hotel, start)).limit(1).keys()
  (try keys.first()).1
}

pub fn Ledger.save_night(edit self, pass: Pass, date: Date, take night: Night) {
  @nights.insert((pass.hotel, date, @version(pass)), night)
}

// What a loop that calls `save_night` keeps true, for the proofs of `State.rules`.
pub spec fn Ledger.only_saved_nights_since(self, start: Ledger, pass: Pass) -> Bool {
  @nights.has_same_origin(start.nights) and every key: (Text, Date, Int) {
    identical(@nights.row(key), start.nights.row(key))
      or (key.0 == pass.hotel and key.2 == start.version(pass))
  }
}

pub fn Ledger.receipt(self, pass: Pass, id: Code) -> Receipt? { @receipts.get((pass.hotel, id)) }

pub spec fn Ledger.has_receipt(self, pass: Pass, id: Code) -> Bool {
  @receipts.row((pass.hotel, id)) is not none
}

// The instruction of the edit that has this receipt.
pub fn Ledger.instruction(self, pass: Pass, receipt: Receipt) -> Instruction {
  :paint(_, sent) = @event(pass, receipt.version).cause else panic("a receipt is for an edit")
  sent
}

// The versions in which an undo's target wrote, oldest first: its own, and those that accepted its
// held cells. There are none for any other change.
pub fn Ledger.versions_undone_by(self, pass: Pass, change: Change) -> List<Int> {
  :undo(target) = change else return []
  receipt = @receipt(pass, target) else panic("an undo of an unknown edit is refused")
  accepts = @events.all_with_key(it => it.accepts, (pass.hotel, target)).keys()
  [receipt.version] + accepts.map(key => key.1)
}

pub data Undo { id: Code, version: Int }

// The latest undo of an edit, whatever came of it.
pub fn Ledger.latest_undo(self, pass: Pass, target: Code) -> Undo? {
  undos = @events.all_with_key(it => it.undos, (pass.hotel, target))
  ((_, version), event) = try undos.reversed().limit(1).to_list().first()
  :paint(id, _) = event.cause else panic("an undo is an edit")
  Undo { id, version }
}

// What an edit asks of one night. `versions` are the `versions_undone_by` its change.
pub fn Ledger.intent(self, pass: Pass, sent: Instruction, versions: [Int], date: Date) -> Intent {
  seen = @night(pass, date, sent.base_version)
  Intent { change: sent.change, seen, undone: @writes_in(pass.hotel, date, versions) }
}

// What one edit wrote on a night, in these `versions`. It writes no cell twice, so each unbroken
// run of its rows is compared as a whole. An edit that was accepted room by room then costs little
// more.
fn Ledger.writes_in(self, hotel: Str, date: Date, versions: [Int]) -> Map<Text, Write> {
  var writes = Map<Text, Write>(), left = versions
  while left.last() is some(last) {
    // Walk back from `last` to a row that another change saved, or else to the empty version 0.
    var has_run = false, before_run = 0
    for row in @nights.all().under((hotel, date)).through((hotel, date, last)).reversed() {
      version = row.key().2
      left = left[..left.partition_point(own => own <= version)]
      if left.last() != some(version) {
        before_run = version
        break
      }

      has_run = true
    }

    if has_run {
      run = @night_of(hotel, date, last).writes_since(@night_of(hotel, date, before_run))
      for room, write in run { writes[room] = write }
    }

    if before_run == 0 { break }
  }

  writes
}

pub fn Ledger.save_receipt(edit self, pass: Pass, id: Code, take receipt: Receipt) {
  @receipts.insert((pass.hotel, id), receipt)
}

pub fn Ledger.collision(self, pass: Pass, id: Code) -> Collision? {
  receipt = try @receipt(pass, id)
  found = try @collisions.get((pass.hotel, receipt.version))
  if found.id != id or found.version != receipt.version {
    panic("a collision is kept under its edit's version")
  }

  found
}

pub spec fn Ledger.holds(self, pass: Pass, id: Code, spot: Spot) -> Bool {
  @receipts.row((pass.hotel, id)) is some(receipt)
    and @collisions.row((pass.hotel, receipt.version)) is some(collision)
    and collision.holds(spot)
}

// The open collisions, oldest first.
pub fn Ledger.collision_page(self, pass: Pass, cursor: Str) -> store.Page<Collision> {
  @collisions.all().under(pass.hotel).page(cursor, 20, (_, collision) => collision)
}

pub fn Ledger.open_collision(edit self, pass: Pass, take collision: Collision) {
  key: (Text, Int) = (pass.hotel, collision.version)
  if not collision.held.is_empty() { @collisions.insert(key, collision) }
}

pub fn Ledger.save_collision(edit self, pass: Pass, take collision: Collision) {
  key: (Text, Int) = (pass.hotel, collision.version)
  if collision.held.is_empty() { @collisions.remove(key) } else { @collisions.put(key, collision) }
}
