// What an edit asks of each night. For an undo, that takes a search for what its target wrote.
part of ledger

// An edit that's ready to be carried out or settled, a night at a time.
pub type PreparedEdit { base_version: Version, source: Source }

// An undo has the versions in which its target wrote, so that they're found once for all its
// nights.
type Source = formula(Formula) | target_versions(List<Int>)

pub fn Ledger.prepare(self, pass: Pass, instruction: Instruction) -> PreparedEdit {
  source: Source = match instruction.change {
    :set(amount) => :formula(:set(amount))
    :add(difference) => :formula(:add(difference))
    :percent(raise) => :formula(:percent(raise))
    :undo(target) => :target_versions(@versions_written_by(pass, target))
  }

  PreparedEdit { base_version: instruction.base_version, source }
}

pub fn PreparedEdit.intent_on(self, book: Ledger, pass: Pass, date: Date) -> Intent {
  aim: Aim = match @source {
    :formula(formula) => :paint(formula)
    :target_versions(versions) => :undo(book.writes_in(pass.hotel, date, versions))
  }

  Intent { aim, seen: book.night(pass, date, @base_version) }
}

// An edit's own version, and then those that accepted its held cells, oldest first.
fn Ledger.versions_written_by(self, pass: Pass, id: Code) -> List<Int> {
  receipt = @receipt(pass, id) else panic("an undo of an unknown edit is refused")
  accepts = @events.all_with_key(it => it.accepts, (pass.hotel, id)).keys()
  [receipt.version] + accepts.map(key => key.1)
}

// What one edit wrote on a night, given the versions in which it wrote anywhere.
//
// A row has the whole night, so what it wrote is how it differs from the row before. An edit writes
// no cell twice, so a run of its rows with no other between them is compared as a whole. An edit
// that was accepted room by room then costs little more.
fn Ledger.writes_in(self, hotel: Str, date: Date, versions: [Int]) -> Map<Text, Write> {
  var writes = Map<Text, Write>(), unsearched = versions
  while unsearched.last() is some(newest) {
    run = @run_ending_at(hotel, date, newest, unsearched)
    if run.rows > 0 {
      (before, after) = (@night_of(hotel, date, run.follows), @night_of(hotel, date, newest))
      for room, write in after.writes_since(before) { writes[room] = write }
    }

    unsearched = up_to(unsearched, run.follows)
  }

  writes
}

// Some consecutive rows of a night. `follows` is the version of the row before them, or else 0.
data Run { rows: Int, follows: Int }

// Walks back through a night's rows from version `newest`, for as long as they're of `versions`.
fn Ledger.run_ending_at(self, hotel: Str, date: Date, newest: Int, versions: [Int]) -> Run {
  var rows = 0
  for row in @nights.all().under((hotel, date)).through((hotel, date, newest)).reversed() {
    version = row.key().2
    if up_to(versions, version).last() != some(version) { return Run { rows, follows: version } }
    rows += 1
  }

  Run { rows, follows: 0 }
}

// Those that aren't after `newest`. The versions have to be in order.
fn up_to(versions: [Int], newest: Int) -> [Int] {
  versions[..versions.partition_point(version => version <= newest)]
}
