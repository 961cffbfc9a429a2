// Each hotel's rates, at every version that they've had.
//
// Each change gives its hotel the next version, and adds rows under that version, which are never
// edited. This file has the tables and the versions, and each part says what it has.
//
// The tables are private, and each key is built from a Pass, so a route can only reach a hotel to
// which its caller was admitted.
part ledger_records, ledger_rates, ledger_edits, ledger_intents, ledger_rules

import codec
import error
import json { Json }
import time { Date }
import server/store { OnDisk, Table }
import ./access { Pass }
import ./catalog { Catalog, Code }
import ./grid { Aim, Change, Formula, Intent, Night, Write }
import ./selection { Selection, Spot }
import ./state { Author }

// By hotel and edit, these find the settlements that accepted its held cells, and its undos.
pub data EventIndexes { accepts: store.Index<(Text, Text)>, undos: store.Index<(Text, Text)> }

pub EventIndexes is store.Indexes<(Text, Int), Event> {
  fn add_keys(edit self, key: (Text, Int), event: Event) {
    match event.cause {
      :settlement(id, Settlement { decision: :accept, .. }) => @accepts.add((key.0, id))
      :paint(_, Instruction { change: :undo(target), .. }) => @undos.add((key.0, target))
      else => {}
    }
  }
}

// Each key begins with the hotel.
pub type Ledger {
  versions: Table<Text, Version> = Table(),
  events: Table<(Text, Int), Event, OnDisk, EventIndexes> = Table(),
  catalogs: Table<(Text, Int), Catalog, OnDisk> = Table(),
  nights: Table<(Text, Date, Int), Night, OnDisk> = Table(),
  receipts: Table<(Text, Text), Receipt, OnDisk> = Table(),
  // By their edits' versions. Unlike the history above, these shrink and go as they're settled.
  collisions: Table<(Text, Int), Collision, OnDisk> = Table(),
}

pub Ledger is store.Tables

pub fn Ledger.new() -> Ledger { Ledger {} }

pub fn Ledger.version(self, pass: Pass) -> Version { @version_of(pass.hotel) }

fn Ledger.version_of(self, hotel: Str) -> Version { @versions.get(hotel) else 0 }

pub fn Ledger.check_version(self, pass: Pass, version: Version) {
  if version > @version(pass) {
    fail error.new(422, "The hotel hasn't reached that version.", code: "unknown_version")
  }
}

pub fn Ledger.version_or_latest(self, pass: Pass, wanted: Version?) -> Version {
  version = wanted else return @version(pass)
  @check_version(pass, version)
  version
}

// Starts the hotel's next version. The rows that this change saves go under it.
//
// Validate first where you can. But the store saves nothing of a change that fails, so even a
// refusal that comes after this takes no version.
pub fn Ledger.advance(edit self, pass: Pass, at: Moment, take cause: Cause) -> Version {
  version = @version(pass) + 1
  @versions.put(pass.hotel, version)
  nonce = codec.hex(Random.bytes(16))
  @events.insert((pass.hotel, version), Event { author: pass.member, at, cause, nonce })
  version
}

pub fn Ledger.event(self, pass: Pass, version: Int) -> Event {
  @events.get((pass.hotel, version)) else panic("each version has an event")
}

// Each version and its event, from `newest` back.
pub fn Ledger.event_page(
  self,
  pass: Pass,
  newest: Version,
  cursor: Str,
) -> store.Page<(Int, Event)> {
  rows = @events.all().under(pass.hotel).through((pass.hotel, newest))
  rows.reversed().page(cursor, 50, ((_, version), event) => (version, event))
}
