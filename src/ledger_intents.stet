// What an edit asks of each night. For an undo, that takes a search for what its target wrote.
part of ledger

// An edit that's ready to be carried out or settled, a night at a time.
pub type PreparedEdit { base_version: Version, source: Source }

// An undo has the versions in which its target wrote, so that they're found once for all its
// nights.
type Source = formula(Formula) | target_versions(List<Int>)

pub fn Ledger.prepare(self, pass: Pass, instruction: Instruction) -> PreparedEdit {
  source: Source = match instruction.change {
    :set(amount) => :formula(:set(amount))
    :add(difference) => :formula(:add(difference))
    :percent(raise) => :formula(:percent(raise))
    :undo(target) => :target_versions(@versions_written_by(pass, target))
  }

  PreparedEdit { base_version: instruction.base_version, source }
}

pub fn PreparedEdit.intent_on(self, book: Ledger, pass: Pass, date: Date) -> Intent {
  aim: Aim = match @source {
    :formula(formula) => :paint(formula)
    :target_versions(versions) => :undo(book.writes_in(pass.hotel, date, versions))
  }

  Intent { aim, seen: book.night(pass, date, @base_version) }
}

// An edit's own version, and then those that accepted its held cells, oldest first.
fn Ledger.versions_written_by(self, pass: Pass, id: Code) -> List<Int> {
  receipt = @receipt(pass, id) else panic("an undo of an unknown edit is refused")
  accepts = @events.all_with_key(it => it.accepts, (pass.hotel, id)).keys()
  [receipt.version] + accepts.map(key => key.1)
}

// What one edit wrote on a night, in these `versions`. It writes no cell twice, so each unbroken
// run of its rows is compared as a whole. An edit that was accepted room by room then costs little
// more.
fn Ledger.writes_in(self, hotel: Str, date: Date, versions: [Int]) -> Map<Text, Write> {
  var writes = Map<Text, Write>(), left = versions
  while left.last() is some(last) {
    // Walk back from `last` to a row that another change saved, or else to the empty version 0.
    var has_run = false, before_run = 0
    for row in @nights.all().under((hotel, date)).through((hotel, date, last)).reversed() {
      version = row.key().2
      left = left[..left.partition_point(own => own <= version)]
      if left.last() != some(version) {
        before_run = version
        break
      }

      has_run = true
    }

    if has_run {
      run = @night_of(hotel, date, last).writes_since(@night_of(hotel, date, before_run))
      for room, write in run { writes[room] = write }
    }

    if before_run == 0 { break }
  }

  writes
}
