// Predicts which downloads need daytime data to be ready in time, and when each will be.
import ./capacity { Capacity }
import ./downloads { Queue }
import ./tariffs

// `spare` is how many more free bytes could go ahead of this download without costing it anything.
data Share { free: Size, paid: Size, spare: Size }

// Splits a download between the free and the paid bytes that can arrive before its deadline.
// Returns none if the two together are too few.
fn split(need: Size, free_room: Size, paid_room: Size) -> Share? {
  claim (result is none) == (need > free_room + paid_room)
  claim if result is some(share) {
    share.free + share.paid == need and share.free + share.spare == free_room
  }

  // A file that fits in the free hours gets no paid data, and any other pays only for its
  // shortfall.
  claim if result is some(share) { share.paid == max(need - free_room, 0) }

  if need <= free_room {
    return Share { free: need, paid: 0, spare: free_room - need }
  }

  if need - free_room > paid_room { return none }
  Share { free: free_room, paid: need - free_room, spare: 0 }
}

type Turn { download: Int, share: Share }

// The earliest deadline goes first. A download is planned for the first of its visitors that it can
// be ready for, and is left out if there's none.
fn turns_in_time(queue: Queue, capacity: Capacity, now: Moment) -> List<Turn> {
  var turns = List<Turn>(), planned = Set<Int>(), free_used = 0, paid_used = 0
  for request in queue.requests.values().sorted_by(request => request.back) {
    need = queue.downloads[request.download].progress.remaining() else continue
    if planned.has(request.download) { continue }

    // The free hours beyond the horizon aren't counted, and may be enough.
    may_pay = request.back <= now + tariffs.horizon
    paid_room = if may_pay { capacity.paid.bytes_by(request.back) - paid_used } else { 0 }
    share = split(need, capacity.free.bytes_by(request.back) - free_used, paid_room) else continue
    free_used += share.free
    paid_used += share.paid
    planned.add(request.download)
    turns.push(Turn { download: request.download, share })
  }

  turns
}

// A late download gets only free hours, as early as it can without making another late or costly.
fn insert_late(edit turns: List<Turn>, download: Int, need: Size) {
  at = (turns.find_last_where(turn => turn.share.spare < need) else -1) + 1
  for edit turn in turns[at..] { turn.share.spare -= need }
  turns.insert(at, Turn { download, share: Share { free: need, paid: 0, spare: 0 } })
}

// `paid` is how much of the rest of the file may be paid for. `ready_at` is none beyond the
// horizon.
pub data Prediction { download: Int, paid: Size, ready_at: Moment? }

// Covers the unfinished downloads whose sizes are known, in the order that they should be fetched.
pub fn predict(queue: Queue, capacity: Capacity, now: Moment) -> List<Prediction> {
  var turns = turns_in_time(queue, capacity, now)
  in_time = Set.of(turns.map(turn => turn.download))
  late = queue.downloads.filter_map((id, download) => {
    if in_time.has(id) { none } else { (try download.progress.remaining(), id) }
  })

  for (need, id) in late.sorted() { insert_late(edit turns, id, need) }

  var predictions = List<Prediction>(), free_used = i128(0), paid_used = 0
  for turn in turns {
    free_used += turn.share.free
    paid_used += turn.share.paid
    free_done = if turn.share.free == 0 { now } else { capacity.free.time_to_fetch(free_used) }
    paid_done = if turn.share.paid == 0 { now } else { capacity.paid.time_to_fetch(paid_used) }
    ready_at = if free_done is some(a) and paid_done is some(b) { max(a, b) } else { none }
    predictions.push(Prediction { download: turn.download, paid: turn.share.paid, ready_at })
  }

  predictions
}
