// Backs up each version of a hotel, and knows which of them the server has after any restores.
import ./scenes { Backup, back_up, restore }

// A version's id is its position in `backups`. So no two versions have the same id, even if a
// restore has given them the same number.
pub type Timeline {
  history: List<Int> = [],  // the ids of the versions that the server has now, oldest first
  backups: List<(Backup, List<Int>)> = [],  // each with its history
}

// The hotel's present version gets the id 0.
pub fn Timeline.new() -> Timeline {
  var timeline = Timeline {}
  timeline.record_version()
  timeline
}

// Call this after each change to the hotel.
pub fn Timeline.record_version(edit self) {
  @history.push(@backups.size)
  @backups.push((back_up(), @history))
}

// An `age` of 0 is the newest backup. It may be of a history that another restore has lost.
pub fn Timeline.restore(edit self, age: Int) {
  (backup, history) = @backups[max(@backups.size - 1 - age, 0)]
  restore(backup)
  @history = history
}

pub fn Timeline.latest(self) -> Int { @history.last() else panic("the history is never empty") }

pub fn Timeline.has(self, id: Int) -> Bool { @history.has(id) }
