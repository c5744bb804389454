// Predicts which downloads need daytime data to be ready in time, and when each will be.
//
// Downloads are fetched in the order of their deadlines, but they book the line in the order that
// they were promised. Each promise is first booked as it stood, and all that's changed after that
// has to fit in the room that's left. So no visitor makes another's file late, or makes it use paid
// data.
part proofs/forecast

import ./capacity { Capacity, Lane, Volume }
import ./downloads { Queue, Request }
import ./tariffs

data Share { free: Volume, paid: Volume }

// Splits a download between the free and the paid bytes that can arrive before its deadline.
// Returns none if the two together are too few.
fn split(need: Size, room: Share) -> Share? {
  claim (result is none) == (need > room.free + room.paid)
  claim if result is some(share) { share.free + share.paid == need }

  // A file that fits in the free hours gets no paid data, and any other pays only for its
  // shortfall.
  claim if result is some(share) { share.paid == max(need - room.free, 0) }

  if need <= room.free { return Share { free: need, paid: 0 } }
  if need - room.free > room.paid { return none }
  Share { free: room.free, paid: need - room.free }
}

// Whether a file that's listed for the free hours may start to pay, to be in time for a late
// joiner.
pub type Joiners =
  | may_pay
  | just_joined  // It may, whatever other visitors do before the next forecast.
  | free_only    // It may not, since the room for that would come from another visitor's change.

// A download will be ready by `due`, which is the return of the first visitor that it's in time
// for.
pub data Promise {
  download: Int,
  due: Moment,
  shortfall: Volume = 0,  // What the free hours lack to hold the rest of the file and its cushion.
  joiners: Joiners = :may_pay,
}

type Turn {
  promise: Promise,
  share: Share,
  booked: Share,  // Its share, and as much of a cushion as there was room for.
  holds: Share,   // All that the line can bring in by its deadline.
}

fn Turn.need(self) -> Size { @share.free + @share.paid }

// What the other downloads leave for this promise, without being late themselves.
fn room_for(turns: [Turn], wanted: Promise, holds: Share) -> Share {
  var free = holds.free, paid = holds.paid, free_taken = 0, paid_taken = 0
  for turn in turns {
    if turn.promise.download == wanted.download { continue }
    free_taken += turn.booked.free
    paid_taken += turn.booked.paid
    free = min(free, max(holds.free, turn.holds.free) - free_taken)
    paid = min(paid, max(holds.paid, turn.holds.paid) - paid_taken)
  }

  Share { free, paid }
}

// Returns none if the download can't be ready in time, in the room that the others have left.
fn offer(turns: [Turn], wanted: Promise, need: Size, capacity: Capacity, now: Moment) -> Turn? {
  due = wanted.due
  holds = Share { free: capacity.free.bytes_by(due), paid: capacity.paid.bytes_by(due) }
  var room = room_for(turns, wanted, holds)

  // Free hours beyond the horizon aren't counted, and may be enough, so nothing is paid yet. The
  // paid room is still there for the others.
  if due > now + tariffs.horizon { room.paid = 0 }

  // The free bytes that it went without may be a later promise's, so it only takes them if it must.
  whole = need + capacity.cushion
  room.free = min(room.free, max(whole - wanted.shortfall, max(need - room.paid, 0)))
  share = try split(need, room)
  joiners = if share.paid > 0 { Joiners.may_pay } else { wanted.joiners }
  promise = Promise { ..wanted, shortfall: whole - room.free, joiners }
  Turn { promise, share, booked: Share { ..share, free: room.free }, holds }
}

fn unbook(edit turns: List<Turn>, download: Int) {
  _ = turns.remove(turns.find_where(turn => turn.promise.download == download) else return)
}

// Replaces any turn that the download has.
fn put(edit turns: List<Turn>, turn: Turn) {
  unbook(edit turns, turn.promise.download)
  turns.insert(turns.partition_point(other => other.promise.due <= turn.promise.due), turn)
}

fn book(
  edit turns: List<Turn>,
  wanted: Promise,
  need: Size,
  capacity: Capacity,
  now: Moment,
) -> Bool {
  put(edit turns, offer(turns, wanted, need, capacity, now) else return false)
  true
}

// A late download gets only free hours, as early as the others can spare them. `booked` is the sum
// of their free bytes.
fn book_late(edit turns: List<Turn>, download: Int, need: Size, booked: i128, now: Moment) {
  var at = turns.size, taken = booked
  while at > 0 and taken + need <= turns[at - 1].holds.free {
    at -= 1
    taken -= turns[at].booked.free
  }

  share = Share { free: need, paid: 0 }
  holds = Share { free: 0, paid: 0 }
  turns.insert(at, Turn { promise: Promise { download, due: now }, share, booked: share, holds })
}

// The downloads that have no turn are late, and go smallest first.
fn book_the_rest(edit turns: List<Turn>, queue: Queue, now: Moment) {
  in_time = Set.of(turns.map(turn => turn.promise.download))
  var late = List<(Size, Int)>()
  for id, download in queue.downloads {
    if download.progress.remaining() is some(need) and not in_time.has(id) { late.push((need, id)) }
  }

  var booked = turns.sum(turn => i128(turn.booked.free))
  for (need, id) in late.sorted() {
    book_late(edit turns, id, need, booked, now)
    booked += need
  }
}

// `free` and `paid` add up to the rest of the file. `ready_at` is none if it's beyond the horizon.
pub data Prediction { download: Int, free: Size, paid: Size, ready_at: Moment? }

fn time_turns(turns: [Turn], capacity: Capacity, now: Moment) -> List<Prediction> {
  claim result.size == turns.size
  claim every id: Int {
    result.count(prediction => prediction.download == id) == turns_of(turns, id)
  }

  claim every at, turn in turns {
    result[at].download == turn.promise.download
      and result[at].free == turn.share.free
      and result[at].paid == turn.share.paid
  }

  var predictions = List<Prediction>(), free_used = i128(0), paid_used = 0
  for turn in turns {
    Share { free, paid } = turn.share
    free_done = if free == 0 { now } else { capacity.free.time_to_fetch(free_used + free) }
    paid_done = if paid == 0 { now } else { capacity.paid.time_to_fetch(paid_used + paid) }
    ready_at = if free_done is some(a) and paid_done is some(b) { max(a, b) } else { none }
    predictions.push(Prediction { download: turn.promise.download, free, paid, ready_at })
    free_used += turn.booked.free
    paid_used += turn.booked.paid
  }

  predictions
}

pub data Forecast {
  predictions: List<Prediction>,  // For each unfinished download of known size, in fetching order.
  // For the downloads that will be in time. Pass these to the next forecast.
  promised: List<Promise>,
}

spec fn is_fetching(queue: Queue, id: Int) -> Bool {
  queue.downloads.get(id)?.progress.stage is some(:fetching(_))
}

spec fn rest_of(queue: Queue, id: Int) -> Int {
  if queue.downloads.get(id)?.progress.stage is some(:fetching(partial)) {
    partial.edition.size - partial.have
  } else {
    0
  }
}

// The most that the other promised downloads may take of the free hours before this time.
spec fn demand(queue: Queue, promised: [Promise], id: Int, cushion: Int, time: Moment) -> Int {
  promised.sum(other => {
    if other.download != id and other.due <= time {
      rest_of(queue, other.download) + cushion
    } else {
      0
    }
  })
}

// Whether the free hours are at least `bytes` short for a visitor whom the line could serve in
// time. That is, by their return or a later deadline, they can't hold this download and the others
// that are promised.
pub spec fn is_short_by(
  queue: Queue,
  promised: [Promise],
  line: Capacity,
  id: Int,
  bytes: Int,
) -> Bool {
  need = rest_of(queue, id)
  any _, request in queue.requests {
    request.download == id
      and need <= line.free.holds_by(request.back) + line.paid.holds_by(request.back)
      and any time: Moment {
        request.back <= time
          and line.free.holds_by(time) + bytes
            <= need + demand(queue, promised, id, line.cushion, time)
      }
  }
}

// Whether `after` has its downloads in the order of `before`, and any new ones last, unless a
// shared file has gone to another visitor's return.
pub spec fn keeps_order(before: [Promise], after: [Promise]) -> Bool {
  (any promise in after {
    any was in before { was.download == promise.download and was.due != promise.due }
  })
    or every i in 0..after.size {
      every j in i..after.size {
        place_in(before, after[i].download) <= place_in(before, after[j].download)
      }
    }
}

spec fn place_in(promised: [Promise], id: Int) -> Int {
  promised.find_where(promise => promise.download == id) else promised.size
}

fn return_times(visitors: [Request], from: Moment) -> List<Moment> {
  visitors.map(request => request.back).filter(back => back >= from).sorted()
}

// Books each promise as it stood, or for a later visitor if its download has fallen behind.
fn book_promised(queue: Queue, promised: [Promise], capacity: Capacity, now: Moment) -> List<Turn> {
  visitors = queue.requests.values().group_by(request => request.download)
  var turns = List<Turn>()
  for promise in promised {
    download = queue.downloads.get(promise.download) else continue
    need = download.progress.remaining() else continue
    if book(edit turns, promise, need, capacity, now) { continue }
    for due in return_times(visitors[promise.download], promise.due) {
      if book(edit turns, Promise { ..promise, due }, need, capacity, now) { break }
    }
  }

  // If a promise's visitor has canceled, the next visitor takes over its room.
  for turn in copy turns {
    promise = turn.promise
    if return_times(visitors[promise.download], promise.due).first() is some(due)
        and (due == promise.due
          or book(edit turns, Promise { ..promise, due }, turn.need(), capacity, now)) {
      continue
    }

    unbook(edit turns, promise.download)
  }

  turns
}

// Gives what's left of the free hours to the promised files that lack some.
fn top_up(edit turns: List<Turn>, ranked: [Turn], capacity: Capacity, now: Moment) {
  for turn in ranked {
    if turn.promise.shortfall == 0 or turn.booked.free == turn.holds.free { continue }
    wanted = Promise { ..turn.promise, shortfall: 0 }
    better =
      offer(turns, wanted, turn.need(), capacity, now) else panic("its own room is still there")
    if better.booked.free > turn.booked.free { put(edit turns, better) }
  }
}

// Tries the tickets that aren't in time yet, in order. If that moves a shared file to an earlier
// return, it stops and returns true, since promised files have first call on the room that it left.
// `kept_free` gets each file that could have paid for a joiner, and may not.
fn admit(
  edit turns: List<Turn>,
  edit kept_free: Set<Int>,
  queue: Queue,
  capacity: Capacity,
  now: Moment,
) -> Bool {
  var promises = Map.of(turns, turn => (turn.promise.download, turn.promise))
  for _, request in queue.requests {
    Request { download, back, .. } = request
    need = queue.downloads[download].progress.remaining() else continue
    held = promises.get(download)
    if held is some(promise) and promise.due <= back { continue }
    wanted = Promise { download, due: back, joiners: held?.joiners else :may_pay }
    turn = offer(turns, wanted, need, capacity, now) else continue
    if turn.share.paid > 0 and wanted.joiners is :free_only {
      kept_free.add(download)
      continue
    }

    put(edit turns, turn)
    if held is not none { return true }
    promises[download] = turn.promise
  }

  false
}

// A new deadline makes no difference to a file that stays free, and within the same free hours.
fn Turn.has_moved(self, was: Promise, capacity: Capacity) -> Bool {
  @promise.due != was.due and (@share.paid > 0 or @holds.free != capacity.free.bytes_by(was.due))
}

// Sorts the turns by who wins if the line falls short. Promises keep their order, and new ones
// follow by ticket. That includes a joiner's earlier return.
fn rank(turns: [Turn], queue: Queue, promised: [Promise], capacity: Capacity) -> List<Turn> {
  var places = Map<Int, Int>(), tickets = Map<(Int, Moment), Int>()
  for place, promise in promised { _ = places.get_or_insert(promise.download, place) }
  for ticket, request in queue.requests {
    _ = tickets.get_or_insert((request.download, request.back), ticket)
  }

  // After a move, a file that pays may have taken all that a later, free file had to spare. It goes
  // behind, or the slightest delay would make the free one pay.
  puts_free_first = turns.any(turn => {
    places.get(turn.promise.download) is some(place) and turn.has_moved(promised[place], capacity)
  })

  turns.sorted_by(turn => {
    Promise { download, due, .. } = turn.promise
    place = places.get(download) else promised.size
    is_joined = promised.get(place) is some(was) and due < was.due and turn.has_moved(was, capacity)
    (
      puts_free_first and turn.share.paid > 0,
      if is_joined { promised.size } else { place },
      tickets[(download, due)],
    )
  })
}

pub fn predict(queue: Queue, promised: [Promise], capacity: Capacity, now: Moment) -> Forecast {
  // A download pays only for what won't fit in the free hours, beside the others that are promised.
  claim every prediction in result.predictions {
    prediction.paid == 0
      or is_short_by(queue, result.promised, capacity, prediction.download, prediction.paid)
  }

  claim keeps_order(promised, result.promised)

  // Each unfinished download of known size is planned once, for just the bytes that it still needs.
  claim every id: Int {
    result.predictions.count(prediction => prediction.download == id)
      == if is_fetching(queue, id) { 1 } else { 0 }
  }

  claim every prediction in result.predictions {
    prediction.free + prediction.paid == rest_of(queue, prediction.download)
  }

  var turns = book_promised(queue, promised, capacity, now), kept_free = Set<Int>()
  loop {
    top_up(edit turns, rank(turns, queue, promised, capacity), capacity, now)
    if not admit(edit turns, edit kept_free, queue, capacity, now) { break }
  }

  in_time = rank(turns, queue, promised, capacity).map(turn => Promise {
    ..turn.promise,
    joiners: if kept_free.has(turn.promise.download) { :free_only } else { :may_pay },
  })

  book_the_rest(edit turns, queue, now)
  Forecast { predictions: time_turns(turns, capacity, now), promised: in_time }
}
