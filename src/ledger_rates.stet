// The catalog and the nights of each version. A row is only saved when it changes, so the one that
// holds at a version is the latest that isn't newer than it.
part of ledger

pub fn Ledger.catalog(self, pass: Pass, version: Version) -> Catalog {
  rows = @catalogs.all().under(pass.hotel).through((pass.hotel, version))
  rows.reversed().limit(1).values().first() else Catalog()
}

pub fn Ledger.save_catalog(edit self, pass: Pass, take catalog: Catalog) {
  @catalogs.insert((pass.hotel, @version(pass)), catalog)
}

pub fn Ledger.night(self, pass: Pass, date: Date, version: Version) -> Night {
  @night_of(pass.hotel, date, version)
}

fn Ledger.night_of(self, hotel: Str, date: Date, version: Int) -> Night {
  rows = @nights.all().under((hotel, date)).through((hotel, date, version))
  rows.reversed().limit(1).values().first() else Night {}
}

// The first night, from `start` on, that has a row at any version.
pub fn Ledger.first_night_from(self, pass: Pass, start: Date) -> Date? {
  keys = @nights.all().under(pass.hotel).from((pass.hotel, start)).limit(1).keys()
  (try keys.first()).1
}

pub fn Ledger.save_night(edit self, pass: Pass, date: Date, take night: Night) {
  @nights.insert((pass.hotel, date, @version(pass)), night)
}

// What a loop that calls `save_night` keeps true, for the proofs of `State.rules`.
pub spec fn Ledger.only_saved_nights_since(self, start: Ledger, pass: Pass) -> Bool {
  @nights.has_same_origin(start.nights) and every key: (Text, Date, Int) {
    identical(@nights.row(key), start.nights.row(key))
      or (key.0 == pass.hotel and key.2 == start.version(pass))
  }
}
