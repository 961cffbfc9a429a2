// Marks, which tell a client whether the hotel still has a version that they saw.
//
// After a restore from a backup, the numbers of the lost versions are used again, but their marks
// aren't. A version is only ever kept along with all those before it, so its mark vouches for them
// too.
//
// Each place where a mark is sent back has its own check below, since they differ in what a missing
// mark means and in what the client should do next.
import codec
import error
import format { Flat }
import json { Json }
import sha256
import ./access { Pass }
import ./ledger { Ledger, Version }

pub data VersionAndMark is Json { version: Int, mark: Text }

// What a reply is about. A field of this type is sent as the two members `version` and `mark`.
pub type AsOf = Flat<VersionAndMark>

pub fn as_of(book: Ledger, pass: Pass, version: Version) -> AsOf {
  Flat(VersionAndMark { version, mark: mark_of(book, pass, version) })
}

// The author and the time tell apart the versions that have no nonce, and the hash hides both.
fn mark_of(book: Ledger, pass: Pass, version: Version) -> Text {
  var identity = "{pass.hotel} {version}"
  if version > 0 {
    event = book.event(pass, version)
    identity.add(" {event.author} {event.at.ms()} {event.nonce else ""}")
  }

  codec.hex(sha256.sha256(identity)[..16])
}

// Checks a manager's `base_version`. With no mark, or an empty one, its number is taken on trust,
// so long as the hotel has reached it.
pub fn check_base(book: Ledger, pass: Pass, version: Version, mark: Str?) {
  if mark is some(given) and not given.is_empty() and not is_mark_of(book, pass, version, given) {
    fail history_changed(:manager)
  }

  book.check_version(pass, version)
}

// Checks a sales system's `since`. With no mark, its number is taken on trust. An empty mark in a
// query is read as none.
pub fn check_since(book: Ledger, pass: Pass, version: Version, mark: Str?) {
  if mark is some(given) and not is_mark_of(book, pass, version, given) {
    fail history_changed(:sales_system)
  }
}

// Checks the version that a cursor leads to. A cursor with no mark was given out before there were
// any, so that version has to be as old.
pub fn check_cursor(book: Ledger, pass: Pass, version: Version, mark: Str?) {
  is_kept = match mark {
    some(given) => is_mark_of(book, pass, version, given)
    none => predates_marks(book, pass, version)
  }

  if not is_kept { fail history_changed(:sales_system) }
}

fn is_mark_of(book: Ledger, pass: Pass, version: Version, mark: Str) -> Bool {
  version <= book.version(pass) and mark == mark_of(book, pass, version)
}

fn predates_marks(book: Ledger, pass: Pass, version: Version) -> Bool {
  version == 0 or (version <= book.version(pass) and book.event(pass, version).nonce is none)
}

type Client = manager | sales_system

fn history_changed(client: Client) -> error.Error {
  message: error.Sentence = match client {
    :manager => "The hotel doesn't have that version now. Look again."
    :sales_system =>
      "The hotel doesn't have that version now. Replace all your prices by a full fetch."
  }

  error.conflict(message, code: "history_changed")
}
