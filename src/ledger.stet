// Each hotel's rates, at every version that they've had.
//
// Each change gives its hotel the next version, and adds rows under that version, which are never
// edited. This file has the tables and the versions, and each part says what it has.
//
// The tables are private, and each key is built from a Pass, so a route can only reach a hotel to
// which its caller was admitted.
part ledger_records, ledger_rates, ledger_edits, ledger_undos, ledger_rules

import codec
import error
import json { Json }
import sha256
import time { Date }
import server/store { OnDisk, Table }
import ./access { Pass, Role }
import ./catalog { Catalog, Code }
import ./grid { Change, Intent, Night, Write }
import ./selection { Selection, Spot }

// By hotel and edit, these find the settlements that accepted its held cells, and its undos.
pub data EventIndexes { accepts: store.Index<(Text, Text)>, undos: store.Index<(Text, Text)> }

pub EventIndexes is store.Indexes<(Text, Int), Event> {
  fn add_keys(edit self, key: (Text, Int), event: Event) {
    match event.cause {
      :settlement(id, Settlement { decision: :accept, .. }) => @accepts.add((key.0, id))
      :paint(_, Instruction { change: :undo(target), .. }) => @undos.add((key.0, target))
      else => {}
    }
  }
}

// Each key begins with the hotel.
pub type Ledger {
  versions: Table<Text, Version> = Table(),
  events: Table<(Text, Int), Event, OnDisk, EventIndexes> = Table(),
  catalogs: Table<(Text, Int), Catalog, OnDisk> = Table(),
  nights: Table<(Text, Date, Int), Night, OnDisk> = Table(),
  receipts: Table<(Text, Text), Receipt, OnDisk> = Table(),
  // By their edits' versions. Unlike the history above, these shrink and go as they're settled.
  collisions: Table<(Text, Int), Collision, OnDisk> = Table(),
}

pub Ledger is store.Tables

pub fn Ledger.new() -> Ledger { Ledger {} }

pub fn Ledger.version(self, pass: Pass) -> Version { @version_of(pass.hotel) }

fn Ledger.version_of(self, hotel: Str) -> Version { @versions.get(hotel) else 0 }

pub fn Ledger.check_version(self, pass: Pass, version: Version) {
  if version > @version(pass) {
    fail error.new(422, "The hotel hasn't reached that version.", code: "unknown_version")
  }
}

pub fn Ledger.version_or_latest(self, pass: Pass, wanted: Version?) -> Version {
  version = wanted else return @version(pass)
  @check_version(pass, version)
  version
}

// After a restore from a backup, the numbers of the lost versions are used again, but their marks
// aren't. A version is only ever kept along with all those before it, so its mark vouches for them
// too. The author and the time tell apart those that have no nonce, and the hash hides both.
pub fn Ledger.mark(self, pass: Pass, version: Version) -> Text {
  var identity = "{pass.hotel} {version}"
  if version > 0 {
    event = @event(pass, version)
    identity.add(" {event.author} {event.at.ms()} {event.nonce else ""}")
  }

  codec.hex(sha256.sha256(identity)[..16])
}

// Whether the hotel has the very version that `mark` came from. A client that was told of a version
// before there were marks has none, and then the version has to be that old.
pub fn Ledger.still_has(self, pass: Pass, version: Version, mark: Str?) -> Bool {
  if version > @version(pass) { return false }
  given = mark else return version == 0 or @event(pass, version).nonce is none
  given == @mark(pass, version)
}

// Checks the version that a manager says they saw. With no mark, or an empty one, its number is
// taken on trust.
pub fn Ledger.check_base(self, pass: Pass, version: Version, mark: Str?) {
  if mark is some(given) and not given.is_empty() and not @still_has(pass, version, given) {
    fail error.conflict(
      "The hotel doesn't have that version now. Look again.",
      code: "history_changed",
    )
  }

  @check_version(pass, version)
}

// Starts the hotel's next version. The rows that this change saves go under it.
pub fn Ledger.advance(edit self, pass: Pass, at: Moment, take cause: Cause) -> Version {
  version = @version(pass) + 1
  @versions.put(pass.hotel, version)
  nonce = codec.hex(Random.bytes(16))
  @events.insert((pass.hotel, version), Event { author: pass.member, at, cause, nonce })
  version
}

pub fn Ledger.event(self, pass: Pass, version: Int) -> Event {
  @events.get((pass.hotel, version)) else panic("each version has an event")
}

// Each version and its event, from `newest` back.
pub fn Ledger.event_page(
  self,
  pass: Pass,
  newest: Version,
  cursor: Str,
) -> store.Page<(Int, Event)> {
  rows = @events.all().under(pass.hotel).through((pass.hotel, newest))
  rows.reversed().page(cursor, 50, ((_, version), event) => (version, event))
}
