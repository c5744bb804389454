// Predicts which downloads need daytime data to be ready in time, and when each will be.
//
// Downloads are fetched in the order of their deadlines, but they book the line in the order that
// they were promised. So a newcomer never makes an earlier file late, or makes it use paid data.
part proofs/forecast

import ./capacity { Capacity, Lane, Volume }
import ./downloads { Queue, Request }
import ./tariffs

data Share { free: Volume, paid: Volume }

// Splits a download between the free and the paid bytes that can arrive before its deadline.
// Returns none if the two together are too few.
fn split(need: Size, room: Share) -> Share? {
  claim (result is none) == (need > room.free + room.paid)
  claim if result is some(share) { share.free + share.paid == need }

  // A file that fits in the free hours gets no paid data, and any other pays only for its
  // shortfall.
  claim if result is some(share) { share.paid == max(need - room.free, 0) }

  if need <= room.free { return Share { free: need, paid: 0 } }
  if need - room.free > room.paid { return none }
  Share { free: room.free, paid: need - room.free }
}

fn Share.minus(self, other: Share) -> Share {
  Share { free: @free - other.free, paid: @paid - other.paid }
}

type Turn {
  download: Int,
  due: Moment,
  share: Share,
  booked: Share,  // Its share, and as much of a cushion as there was room for.
  spare: Share,   // How many more bytes could go ahead of it without making it late.
}

fn insert(edit turns: List<Turn>, at: Size, take turn: Turn) {
  require at <= turns.size
  claim adds_turn(old turns, turns, turn.download, turn.share.free + turn.share.paid)
  claim turns.size == old turns.size + 1 and turns[at] == turn
  claim every i in 0..at { turns[i] == (old turns)[i] }
  claim every i in at + 1..turns.size {
    turns[i].due == (old turns)[i - 1].due
      and turns[i].spare.free == (old turns)[i - 1].spare.free - turn.booked.free
  }

  claim every time: Moment {
    booked_by(turns, time)
      == booked_by(old turns, time) + if turn.due <= time { turn.booked.free } else { 0 }
  }

  claim every id: Int {
    paid_for(turns, id)
      == paid_for(old turns, id) + if turn.download == id { turn.share.paid } else { 0 }
  }

  for edit later in turns[at..] { later.spare = later.spare.minus(turn.booked) }
  turns.insert(at, turn)
}

// Returns false if the download can't be ready by `due` in the room that the others have left.
fn book(
  edit turns: List<Turn>,
  download: Int,
  need: Size,
  due: Moment,
  capacity: Capacity,
  now: Moment,
) -> Bool {
  proved require is_in_order(turns), spares_all_it_can(turns, capacity.free)
  claim is_in_order(turns)
  claim spares_all_it_can(turns, capacity.free)
  claim if result { adds_turn(old turns, turns, download, need) } else { turns == old turns }
  claim every time: Moment {
    booked_by(turns, time)
      <= booked_by(old turns, time) + if due <= time { need + capacity.cushion } else { 0 }
  }

  claim every other: Int {
    other == download or paid_for(turns, other) == paid_for(old turns, other)
  }

  claim if result {
    need <= capacity.free.holds_by(due) + capacity.paid.holds_by(due)
      or paid_for(turns, download) == paid_for(old turns, download)
  }

  claim paid_for(turns, download) == paid_for(old turns, download) or any time: Moment {
    due <= time
      and paid_for(turns, download) - paid_for(old turns, download)
        <= need + booked_by(old turns, time) - capacity.free.holds_by(time)
  }

  at = turns.partition_point(turn => turn.due <= due)
  var unused = Share { free: capacity.free.bytes_by(due), paid: capacity.paid.bytes_by(due) }
  for done, earlier in turns[..at] {
    invariant unused.free == capacity.free.holds_by(due) - booked_by(turns[..done], due)

    unused = unused.minus(earlier.booked)
  }

  prove booked_by(turns[..at], due) <= booked_by(turns, due)

  var room = unused
  spec var tightest = due
  for later in turns[at..] {
    invariant due <= tightest
      and room.free >= capacity.free.holds_by(tightest) - booked_by(turns, tightest)

    spec tightest = if later.spare.free < room.free { later.due } else { tightest }
    room = Share { free: min(room.free, later.spare.free), paid: min(room.paid, later.spare.paid) }
  }

  // Free hours beyond the horizon aren't counted, and may be enough, so nothing is paid yet. The
  // paid room is still there for the others.
  if due > now + tariffs.horizon { room = Share { ..room, paid: 0 } }
  share = split(need, room) else return false
  booked = Share { ..share, free: min(need + capacity.cushion, room.free) }
  insert(edit turns, at, Turn { download, due, share, booked, spare: unused.minus(booked) })
  true
}

// A late download gets only free hours, as early as the others can spare them.
fn book_late(edit turns: List<Turn>, download: Int, need: Size, now: Moment) {
  claim adds_turn(old turns, turns, download, need)
  claim every id: Int { paid_for(turns, id) == paid_for(old turns, id) }

  at = (turns.find_last_where(turn => turn.spare.free < need) else -1) + 1
  share = Share { free: need, paid: 0 }
  spare = Share { free: 0, paid: 0 }
  insert(edit turns, at, Turn { download, due: now, share, booked: share, spare })
}

// `free` and `paid` add up to the rest of the file. `ready_at` is none if it's beyond the horizon.
pub data Prediction { download: Int, free: Size, paid: Size, ready_at: Moment? }

fn time_turns(turns: [Turn], capacity: Capacity, now: Moment) -> List<Prediction> {
  claim result.size == turns.size
  claim every id: Int {
    result.count(prediction => prediction.download == id) == turns_of(turns, id)
  }

  claim every at, turn in turns {
    result[at].download == turn.download
      and result[at].free == turn.share.free
      and result[at].paid == turn.share.paid
  }

  var predictions = List<Prediction>(), free_used = i128(0), paid_used = 0
  for turn in turns {
    Share { free, paid } = turn.share
    free_done = if free == 0 { now } else { capacity.free.time_to_fetch(free_used + free) }
    paid_done = if paid == 0 { now } else { capacity.paid.time_to_fetch(paid_used + paid) }
    ready_at = if free_done is some(a) and paid_done is some(b) { max(a, b) } else { none }
    predictions.push(Prediction { download: turn.download, free, paid, ready_at })
    free_used += turn.booked.free
    paid_used += turn.booked.paid
  }

  predictions
}

pub data Forecast {
  predictions: List<Prediction>,  // For each unfinished download of known size, in fetching order.
  promised: List<Int>,  // The downloads that will be in time. Pass these to the next forecast.
}

spec fn is_fetching(queue: Queue, id: Int) -> Bool {
  queue.downloads.get(id)?.progress.stage is some(:fetching(_))
}

spec fn rest_of(queue: Queue, id: Int) -> Int {
  if queue.downloads.get(id)?.progress.stage is some(:fetching(partial)) {
    partial.edition.size - partial.have
  } else {
    0
  }
}

// The most that these downloads may take of the free hours before this time.
spec fn demand(queue: Queue, ids: [Int], cushion: Int, time: Moment) -> Int {
  ids.sum(id => if is_wanted_by(queue, id, time) { rest_of(queue, id) + cushion } else { 0 })
}

spec fn is_wanted_by(queue: Queue, id: Int, time: Moment) -> Bool {
  any _, request in queue.requests { request.download == id and request.back <= time }
}

pub spec fn promised_before(promised: [Int], id: Int) -> [Int] {
  promised[..promised.find(id) else promised.size]
}

// Whether `after` has its downloads in the order of `before`, and any new ones last.
pub spec fn keeps_order(before: [Int], after: [Int]) -> Bool {
  every i in 0..after.size {
    every j in i..after.size { place_in(before, after[i]) <= place_in(before, after[j]) }
  }
}

spec fn place_in(ids: [Int], id: Int) -> Int { ids.find(id) else ids.size }

// Whether the free hours are at least `bytes` short for a visitor whom the line could serve in
// time. That is, by their return or a later deadline, they can't hold this download and those
// `ahead`.
pub spec fn is_short_by(queue: Queue, ahead: [Int], line: Capacity, id: Int, bytes: Int) -> Bool {
  any _, request in queue.requests {
    request.download == id
      and is_short_for(queue, ahead, line, rest_of(queue, id), request.back, bytes)
  }
}

spec fn is_short_for(
  queue: Queue,
  ahead: [Int],
  line: Capacity,
  need: Int,
  back: Moment,
  bytes: Int,
) -> Bool {
  need <= line.free.holds_by(back) + line.paid.holds_by(back) and any time: Moment {
    back <= time
      and line.free.holds_by(time) + bytes <= need + demand(queue, ahead, line.cushion, time)
  }
}

fn return_times(visitors: [Request]) -> List<Moment> {
  claim every due in result {
    any request in visitors { request.back == due }
  }

  visitors.map(request => request.back).sorted()
}

fn booking_order(queue: Queue, promised: [Int]) -> List<Int> {
  claim keeps_order(promised, result) and result.all_distinct(id => id)
  claim every id, _ in queue.downloads { result.has(id) }

  var candidates = Set.of(promised)
  prove keeps_order(promised, candidates.keys())
  spec kept = candidates.keys()
  candidates.extend(queue.downloads.keys())
  prove every at in 0..kept.size { candidates.keys()[at] == kept[at] }
  prove every at in kept.size..candidates.size { not promised.has(candidates.keys()[at]) }
  prove keeps_order(promised, candidates.keys())
  candidates.keys()
}

pub fn predict(queue: Queue, promised: [Int], capacity: Capacity, now: Moment) -> Forecast {
  // A download pays only for what won't fit in the free hours, beside those promised before it.
  claim every prediction in result.predictions {
    prediction.paid == 0
      or is_short_by(
        queue,
        promised_before(result.promised, prediction.download),
        capacity,
        prediction.download,
        prediction.paid,
      )
  }

  // Nothing gets ahead of a download that was promised before it.
  claim keeps_order(promised, result.promised)

  // Each unfinished download of known size is planned once, for just the bytes that it still needs.
  claim every id: Int {
    result.predictions.count(prediction => prediction.download == id)
      == if is_fetching(queue, id) { 1 } else { 0 }
  }

  claim every prediction in result.predictions {
    prediction.free + prediction.paid == rest_of(queue, prediction.download)
  }

  candidates = booking_order(queue, promised)
  visitors = queue.requests.values().group_by(request => request.download)

  var turns = List<Turn>(), in_time = List<Int>(), late = List<(Size, Int)>()
  for place, id in candidates {
    invariant is_in_order(turns) and spares_all_it_can(turns, capacity.free)
    invariant every time: Moment {
      booked_by(turns, time) <= demand(queue, in_time, capacity.cushion, time)
    }

    invariant every other: Int {
      is_planned(
        queue,
        turns,
        late,
        other,
        is_fetching(queue, other) and candidates[..place].has(other),
      )
    }

    invariant keeps_order(promised, in_time)
    invariant every earlier in in_time {
      place > 0 and place_in(promised, earlier) <= place_in(promised, candidates[place - 1])
    }

    invariant every other in in_time { candidates[..place].has(other) }
    invariant every other: Int {
      pays_fairly(queue, in_time, capacity, other, paid_for(turns, other))
    }

    download = queue.downloads.get(id) else continue
    need = download.progress.remaining() else continue

    // It's planned for the first of its visitors that it can be ready for.
    var is_booked = false
    spec before = turns
    prove need == rest_of(queue, id) and not in_time.has(id) and paid_for(turns, id) == 0
    for due in return_times(visitors[id]) {
      invariant turns == before and not is_booked

      prove any _, request in queue.requests { request.download == id and request.back == due }
      is_booked = book(edit turns, id, need, due, capacity, now)
      prove paid_for(turns, id) == 0
        or is_short_for(queue, in_time, capacity, need, due, paid_for(turns, id))
      prove paid_for(turns, id) == 0
        or is_short_by(queue, in_time, capacity, id, paid_for(turns, id))
      prove every time: Moment {
        booked_by(turns, time) <= demand(queue, in_time + [id], capacity.cushion, time)
      }

      prove every other: Int {
        pays_fairly(queue, in_time + [id], capacity, other, paid_for(turns, other))
      } by {
        later_promise_is_behind(in_time, id, other)
      }

      if is_booked { break }
    }

    if is_booked { in_time.push(id) } else { late.push((need, id)) }
  }

  spec timely = turns
  smallest_first = late.sorted()
  for done, (need, id) in smallest_first {
    invariant every other: Int {
      is_planned(queue, turns, smallest_first[done..], other, is_fetching(queue, other))
    }

    invariant every other: Int { paid_for(turns, other) == paid_for(timely, other) }

    book_late(edit turns, id, need, now)
  }

  proof each_turn_is_right(queue, in_time, capacity, turns)
  Forecast { predictions: time_turns(turns, capacity, now), promised: in_time }
}
