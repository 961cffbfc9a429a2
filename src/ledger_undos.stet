// Finds an edit's undos, and what an undo has to put back.
part of ledger

// The versions in which an undo's target wrote, oldest first: its own, and those that accepted its
// held cells. There are none for any other change.
pub fn Ledger.versions_undone_by(self, pass: Pass, change: Change) -> List<Int> {
  :undo(target) = change else return []
  receipt = @receipt(pass, target) else panic("an undo of an unknown edit is refused")
  accepts = @events.all_with_key(it => it.accepts, (pass.hotel, target)).keys()
  [receipt.version] + accepts.map(key => key.1)
}

pub data Undo { id: Code, version: Int }

// The latest undo of an edit, whatever came of it.
pub fn Ledger.latest_undo(self, pass: Pass, target: Code) -> Undo? {
  undos = @events.all_with_key(it => it.undos, (pass.hotel, target))
  ((_, version), event) = try undos.reversed().limit(1).to_list().first()
  :paint(id, _) = event.cause else panic("an undo is an edit")
  Undo { id, version }
}

// What an edit asks of one night. `versions` are the `versions_undone_by` its change.
pub fn Ledger.intent(self, pass: Pass, sent: Instruction, versions: [Int], date: Date) -> Intent {
  seen = @night(pass, date, sent.base_version)
  Intent { change: sent.change, seen, undone: @writes_in(pass.hotel, date, versions) }
}

// What one edit wrote on a night, in these `versions`. It writes no cell twice, so each unbroken
// run of its rows is compared as a whole. An edit that was accepted room by room then costs little
// more.
fn Ledger.writes_in(self, hotel: Str, date: Date, versions: [Int]) -> Map<Text, Write> {
  var writes = Map<Text, Write>(), left = versions
  while left.last() is some(last) {
    // Walk back from `last` to a row that another change saved, or else to the empty version 0.
    var has_run = false, before_run = 0
    for row in @nights.all().under((hotel, date)).through((hotel, date, last)).reversed() {
      version = row.key().2
      left = left[..left.partition_point(own => own <= version)]
      if left.last() != some(version) {
        before_run = version
        break
      }

      has_run = true
    }

    if has_run {
      run = @night_of(hotel, date, last).writes_since(@night_of(hotel, date, before_run))
      for room, write in run { writes[room] = write }
    }

    if before_run == 0 { break }
  }

  writes
}
