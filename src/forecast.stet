// Predicts which downloads need daytime data to be ready in time, and when each will be.
//
// Downloads are fetched in the order of their deadlines, but they book the line in the order that
// they were promised. So a newcomer never makes an earlier file late, or makes it use paid data.
import ./capacity { Capacity }
import ./downloads { Queue }
import ./tariffs

data Share { free: Size, paid: Size }

// Splits a download between the free and the paid bytes that can arrive before its deadline.
// Returns none if the two together are too few.
fn split(need: Size, room: Share) -> Share? {
  claim (result is none) == (need > room.free + room.paid)
  claim if result is some(share) { share.free + share.paid == need }

  // A file that fits in the free hours gets no paid data, and any other pays only for its
  // shortfall.
  claim if result is some(share) { share.paid == max(need - room.free, 0) }

  if need <= room.free { return Share { free: need, paid: 0 } }
  if need - room.free > room.paid { return none }
  Share { free: room.free, paid: need - room.free }
}

fn Share.minus(self, other: Share) -> Share {
  Share { free: @free - other.free, paid: @paid - other.paid }
}

type Turn {
  download: Int,
  due: Moment,
  share: Share,
  booked: Share,  // Its share, and as much of a cushion as there was room for.
  spare: Share,   // How many more bytes could go ahead of it without making it late.
}

fn insert(edit turns: List<Turn>, at: Size, take turn: Turn) {
  for edit later in turns[at..] { later.spare = later.spare.minus(turn.booked) }
  turns.insert(at, turn)
}

// Returns false if the download can't be ready by `due` in the room that the others have left.
fn book(
  edit turns: List<Turn>,
  download: Int,
  need: Size,
  due: Moment,
  by_then: Share,
  cushion: Size,
) -> Bool {
  at = turns.partition_point(turn => turn.due <= due)
  var unused = by_then
  for earlier in turns[..at] { unused = unused.minus(earlier.booked) }

  var room = unused
  for later in turns[at..] {
    room = Share { free: min(room.free, later.spare.free), paid: min(room.paid, later.spare.paid) }
  }

  share = split(need, room) else return false
  booked = Share { ..share, free: min(need + cushion, room.free) }
  insert(edit turns, at, Turn { download, due, share, booked, spare: unused.minus(booked) })
  true
}

// A late download gets only free hours, as early as the others can spare them.
fn book_late(edit turns: List<Turn>, download: Int, need: Size, now: Moment) {
  at = (turns.find_last_where(turn => turn.spare.free < need) else -1) + 1
  share = Share { free: need, paid: 0 }
  spare = Share { free: 0, paid: 0 }
  insert(edit turns, at, Turn { download, due: now, share, booked: share, spare })
}

// `free` and `paid` add up to the rest of the file. `ready_at` is none if it's beyond the horizon.
pub data Prediction { download: Int, free: Size, paid: Size, ready_at: Moment? }

fn time_turns(turns: [Turn], capacity: Capacity, now: Moment) -> List<Prediction> {
  var predictions = List<Prediction>(), free_used = i128(0), paid_used = 0
  for turn in turns {
    Share { free, paid } = turn.share
    free_done = if free == 0 { now } else { capacity.free.time_to_fetch(free_used + free) }
    paid_done = if paid == 0 { now } else { capacity.paid.time_to_fetch(paid_used + paid) }
    ready_at = if free_done is some(a) and paid_done is some(b) { max(a, b) } else { none }
    predictions.push(Prediction { download: turn.download, free, paid, ready_at })
    free_used += turn.booked.free
    paid_used += turn.booked.paid
  }

  predictions
}

pub data Forecast {
  predictions: List<Prediction>,  // For each unfinished download of known size, in fetching order.
  promised: List<Int>,  // The downloads that will be in time. Pass these to the next forecast.
}

pub fn predict(queue: Queue, promised: [Int], capacity: Capacity, now: Moment) -> Forecast {
  var candidates = Set.of(promised)
  candidates.extend(queue.downloads.keys())
  visitors = queue.requests.values().group_by(request => request.download)

  var turns = List<Turn>(), in_time = List<Int>(), late = List<(Size, Int)>()
  for id in candidates {
    download = queue.downloads.get(id) else continue
    need = download.progress.remaining() else continue

    // It's planned for the first of its visitors that it can be ready for.
    var is_booked = false
    for due in visitors[id].map(request => request.back).sorted() {
      // Free hours beyond the horizon aren't counted, and may be enough, so nothing is paid yet.
      paid = if due <= now + tariffs.horizon { capacity.paid.bytes_by(due) } else { 0 }
      by_then = Share { free: capacity.free.bytes_by(due), paid }
      is_booked = book(edit turns, id, need, due, by_then, capacity.cushion)
      if is_booked { break }
    }

    if is_booked { in_time.push(id) } else { late.push((need, id)) }
  }

  for (need, id) in late.sorted() { book_late(edit turns, id, need, now) }
  Forecast { predictions: time_turns(turns, capacity, now), promised: in_time }
}
