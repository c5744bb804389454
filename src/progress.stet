// How far one download has come, and which pieces may be added to it.
import json { Json }
import system

// One version of a file. `version` is whatever the helper says, such as an ETag.
pub data Edition { size: Size, version: Text }

pub data Piece { edition: Edition, offset: Size, bytes: List<u8> }
  where bytes.is_empty() or offset + bytes.size <= edition.size

// The first `have` bytes of this edition are safely on the disk.
pub data Partial { edition: Edition, have: Size } where have <= edition.size

// What a file looks like from outside. An edit changes one or the other.
pub data Stamp { size: Int, modified: system.FileTime }

pub type Stage =
  | size_unknown
  | fetching(Partial)
  | ready(at: Moment)
  | abandoned(at: Moment, reason: Reason)

pub table Reason | text: Str {
  missing        | "not found"
  keeps_changing | "keeps changing"
  removed        | "removed from files/"
}

const max_halvings = 10
type Halvings = Int where 0 <= it <= max_halvings

pub type Progress {
  pub readonly stage: Stage = :size_unknown,
  pub readonly failures: Size = 0,  // Since the last piece that arrived.
  pub readonly retry_at: Moment? = none,
  // Of a file that's ready, from before anyone could edit it.
  pub readonly delivered: Stamp? = none,
  halvings: Halvings = 0,
  restarts: Size = 0,
}

pub Progress is Json

// A file that's different at each call would otherwise use up the allowance and never be finished.
const max_restarts = 5

const first_retry = 30s
const slowest_retry = 15m

pub fn Progress.new() -> Progress { Progress {} }

pub fn Progress.have(self) -> Size {
  if @stage is :fetching(partial) { partial.have } else { 0 }
}

// The bytes still to fetch, or none if the size isn't known or the download is over.
pub fn Progress.remaining(self) -> Size? {
  if @stage is :fetching(partial) { partial.edition.size - partial.have } else { none }
}

// It goes by the whole file, however little of it is left.
pub fn Progress.is_large(self, small_file: Size) -> Bool {
  @stage is :fetching(partial) and partial.edition.size > small_file
}

pub fn Progress.ended_at(self) -> Moment? {
  match @stage {
    :ready(at) | :abandoned(at, _) => at
    :size_unknown | :fetching(_) => none
  }
}

pub fn Progress.can_join(self, piece: Piece) -> Bool {
  // Other claims rely on this answer, so it says for itself that versions are never joined.
  claim if result and (piece.offset > 0 or @have() > 0) {
    @stage is :fetching(kept)
      and kept.have == piece.offset
      and kept.edition.version == piece.edition.version
      and kept.edition.size == piece.edition.size
  }

  match @stage {
    :size_unknown => piece.offset == 0
    :fetching(partial) => {
      piece.offset == partial.have and (partial.have == 0 or partial.edition == piece.edition)
    }
    :ready(_) | :abandoned(_, _) => false
  }
}

// A piece that can't be joined is dropped with all that came before it.
pub fn Progress.add(edit self, piece: Piece, now: Moment) {
  claim if (old self).can_join(piece) {
    @stage is :fetching(after) and after.have == (old self).have() + piece.bytes.size
  }

  // Whatever is kept is either this piece alone, or this piece after earlier ones of its version.
  claim if @stage is :fetching(after) and after.have > 0 {
    after.edition == piece.edition
      and after.have == piece.offset + piece.bytes.size
      and (piece.offset == 0
        or (old @stage) is :fetching(before)
          and before.edition == piece.edition
          and before.have == piece.offset)
  }

  @failures = 0
  @retry_at = none
  if @can_join(piece) {
    @stage = :fetching(Partial { edition: piece.edition, have: piece.offset + piece.bytes.size })
  } else {
    @start_over(piece.edition, now)
  }
}

// Counts bytes that haven't arrived, so it's only for a forecast's copy.
pub fn Progress.count_on(edit self, bytes: Size) {
  if @stage is :fetching(partial) {
    @stage = :fetching(Partial { ..partial, have: partial.have + bytes })
  }
}

pub fn Progress.start_over(edit self, edition: Edition, now: Moment) {
  if @restarts >= max_restarts { return @abandon(:keeps_changing, now) }
  @restarts += 1
  @stage = :fetching(Partial { edition, have: 0 })
}

// Puts off the next try, for twice as long after each failure in a row.
pub fn Progress.note_failure(edit self, now: Moment) {
  @retry_at = now + min(first_retry * (1 << min(@failures, 10)), slowest_retry)
  @failures += 1
  if @halvings < max_halvings { @halvings += 1 }
}

pub fn Progress.note_quick_piece(edit self) {
  if @halvings > 0 { @halvings -= 1 }
}

// Each failure halves the piece, so that a line that's down costs little of the allowance. Only a
// quick piece doubles it again, or every other piece from a slow server would run out of time.
pub fn Progress.piece_size(self, whole: Size) -> Size {
  claim result <= whole

  whole.ceil_div(1 << @halvings)
}

// A retry that's further off than any pause was set by a wrong clock.
pub fn Progress.is_due(self, now: Moment) -> Bool {
  retry = @retry_at else return true
  now >= retry or retry - now > slowest_retry
}

pub fn Progress.abandon(edit self, reason: Reason, now: Moment) { @stage = :abandoned(now, reason) }

pub fn Progress.mark_ready(edit self, now: Moment, delivered: Stamp? = none) {
  require @remaining() == 0

  @stage = :ready(now)
  @delivered = delivered
}
