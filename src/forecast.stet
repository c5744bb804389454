// Predicts which downloads need daytime data to be ready in time, and when each will be.
//
// Downloads are fetched in the order of their deadlines, but they book the line in the order that
// they were promised. Each promise is first booked as it stood, and all that's changed after that
// has to fit in the room that's left. So no visitor makes another's file late, or makes it use paid
// data.
part proofs/forecast

import ./capacity { Capacity, Lane, Volume }
import ./downloads { Queue, Request }
import ./tariffs

data Share { free: Volume, paid: Volume }

// Splits a download between the free and the paid bytes that can arrive before its deadline.
// Returns none if the two together are too few.
fn split(need: Size, room: Share) -> Share? {
  claim (result is none) == (need > room.free + room.paid)
  claim if result is some(share) { share.free + share.paid == need }

  // A file that fits in the free hours gets no paid data, and any other pays only for its
  // shortfall.
  claim if result is some(share) { share.paid == max(need - room.free, 0) }

  if need <= room.free { return Share { free: need, paid: 0 } }
  if need - room.free > room.paid { return none }
  Share { free: room.free, paid: need - room.free }
}

// Whether a file that's listed for the free hours may start to pay, to be in time for a late
// joiner.
pub type Joiners =
  | may_pay
  | just_joined  // It may, whatever other visitors do before the next forecast.
  | free_only    // It may not, since the room for that would come from another visitor's change.

// A download will be ready by `due`, which is the return of the first visitor that it's in time
// for.
pub data Promise {
  download: Int,
  due: Moment,
  shortfall: Volume = 0,  // What the free hours lack to hold the rest of the file and its cushion.
  joiners: Joiners = :may_pay,
}

type Turn {
  promise: Promise,
  share: Share,
  booked: Share,  // Its share, and as much of a cushion as there was room for.
  holds: Share,   // All that the line can bring in by its deadline.
}

fn bytes_by(capacity: Capacity, due: Moment) -> Share {
  Share { free: capacity.free.bytes_by(due), paid: capacity.paid.bytes_by(due) }
}

// What the other downloads leave for this one, without being late themselves.
fn room_for(turns: [Turn], download: Int, due: Moment, capacity: Capacity) -> Share {
  proved require is_in_order(turns),
    every turn in turns {
      turn.holds.free == capacity.free.holds_by(turn.promise.due)
        and turn.holds.paid == capacity.paid.holds_by(turn.promise.due)
    }

  claim is_room(turns, capacity, download, due, :free, result.free)
  claim is_room(turns, capacity, download, due, :paid, result.paid)

  holds = bytes_by(capacity, due)
  var free = holds.free, paid = holds.paid, free_taken = 0, paid_taken = 0
  for done, turn in turns {
    invariant free_taken == all_others(turns[..done], download, :free)
    invariant paid_taken == all_others(turns[..done], download, :paid)
    invariant is_room(turns[..done], capacity, download, due, :free, free)
    invariant is_room(turns[..done], capacity, download, due, :paid, paid)

    proof room_after_turn(
      turns,
      done,
      capacity,
      download,
      due,
      :free,
      free,
      all_others(turns[..done + 1], download, :free),
    )
    proof room_after_turn(
      turns,
      done,
      capacity,
      download,
      due,
      :paid,
      paid,
      all_others(turns[..done + 1], download, :paid),
    )
    if turn.promise.download == download { continue }
    free_taken += turn.booked.free
    paid_taken += turn.booked.paid
    free = min(free, max(holds.free, turn.holds.free) - free_taken)
    paid = min(paid, max(holds.paid, turn.holds.paid) - paid_taken)
  }

  Share { free, paid }
}

// Returns none if the download can't be ready in time, in the room that the others have left.
fn offer(turns: [Turn], wanted: Promise, queue: Queue, capacity: Capacity, now: Moment) -> Turn? {
  proved require is_sound(turns, queue, capacity, now)
  claim if result is some(turn) {
    turn.promise.download == wanted.download
      and turn.promise.due == wanted.due
      and turn.is_right(queue, capacity, now)
      and turn.fits_in(turns, capacity)
  }

  claim if result is some(turn) and turn.share.paid > 0 and wanted.shortfall == 0 {
    is_room(turns, capacity, wanted.download, wanted.due, :free, turn.booked.free)
  }

  claim if result is some(turn) and turn.share.paid == 0 { turn.promise.joiners == wanted.joiners }
  claim if wanted.has_room(turns, queue, capacity, now) {
    result is some(turn) and turn.is_just(wanted, queue, capacity)
  }

  need = try (try queue.downloads.get(wanted.download)).progress.remaining()
  due = wanted.due
  var room = room_for(turns, wanted.download, due, capacity)

  // Free hours beyond the horizon aren't counted, and may be enough, so nothing is paid yet. The
  // paid room is still there for the others.
  if due > now + tariffs.horizon { room.paid = 0 }

  // The free bytes that it went without may be a later promise's, so it only takes them if it must.
  whole = need + capacity.cushion
  room.free = min(room.free, max(whole - wanted.shortfall, max(need - room.paid, 0)))
  share = try split(need, room)
  joiners = if share.paid > 0 { Joiners.may_pay } else { wanted.joiners }
  promise = Promise { ..wanted, shortfall: whole - room.free, joiners }
  Turn {
    promise,
    share,
    booked: Share { ..share, free: room.free },
    holds: bytes_by(capacity, due),
  }
}

fn unbook(edit turns: List<Turn>, download: Int) {
  proved require is_in_order(turns), turns_of(turns, download) <= 1
  claim is_in_order(turns)
  claim every turn in turns { (old turns).has(turn) and turn.promise.download != download }
  claim every turn in old turns { turn.promise.download == download or turns.has(turn) }
  claim every id: Int {
    turns_of(turns, id) == if id == download { 0 } else { turns_of(old turns, id) }
  }

  claim every hours: Hours {
    every time: Moment {
      booked_by(turns, hours, time) == others_by(old turns, download, hours, time)
        and booked_by(turns, hours, time) <= booked_by(old turns, hours, time)
    }
  }

  _ = turns.remove(turns.find_where(turn => turn.promise.download == download) else return)
}

// Replaces any turn that the download has.
fn put(edit turns: List<Turn>, turn: Turn) {
  proved require is_in_order(turns), turns_of(turns, turn.promise.download) <= 1
  claim replaces(old turns, turns, turn)

  unbook(edit turns, turn.promise.download)
  turns.insert(turns.partition_point(other => other.promise.due <= turn.promise.due), turn)
}

fn book(
  edit turns: List<Turn>,
  wanted: Promise,
  queue: Queue,
  capacity: Capacity,
  now: Moment,
) -> Bool {
  proved require is_sound(turns, queue, capacity, now)
  claim is_sound(turns, queue, capacity, now)
  claim if result {
    any turn in turns {
      turn.promise.download == wanted.download
        and turn.promise.due == wanted.due
        and replaces(old turns, turns, turn)
    }
  } else {
    turns == old turns
  }

  claim if wanted.has_room(old turns, queue, capacity, now)
      or not is_fetching(queue, wanted.download) {
    result == is_fetching(queue, wanted.download)
      and books_just(old turns, turns, wanted, queue, capacity)
  }

  turn = offer(turns, wanted, queue, capacity, now) else return false
  put(edit turns, turn)
  proof stays_sound(old turns, turns, turn, queue, capacity, now)
  true
}

// A late download gets only free hours, as early as the others can spare them. `booked` is the sum
// of their free bytes.
fn book_late(edit turns: List<Turn>, download: Int, need: Size, booked: i128, now: Moment) {
  claim every turn in old turns { turns.has(turn) }
  claim every id: Int {
    turns_of(turns, id) == turns_of(old turns, id) + if id == download { 1 } else { 0 }
  }

  claim every turn in turns {
    (old turns).has(turn)
      or turn.promise.download == download and turn.share == Share { free: need, paid: 0 }
  }

  var at = turns.size, taken = booked
  while at > 0 and taken + need <= turns[at - 1].holds.free {
    at -= 1
    taken -= turns[at].booked.free
  }

  share = Share { free: need, paid: 0 }
  holds = Share { free: 0, paid: 0 }
  turns.insert(at, Turn { promise: Promise { download, due: now }, share, booked: share, holds })
}

// The downloads that have no turn are late, and go smallest first.
fn book_the_rest(edit turns: List<Turn>, queue: Queue, now: Moment) {
  proved require every id: Int {
    turns_of(turns, id) <= if is_fetching(queue, id) { 1 } else { 0 }
  }

  claim every id: Int {
    turns_of(turns, id) == if is_fetching(queue, id) { 1 } else { 0 }
  }

  claim every turn in old turns { turns.has(turn) }
  claim every turn in turns { (old turns).has(turn) or turn.is_all_free(queue) }

  in_time = Set.of(turns.map(turn => turn.promise.download))
  prove every id: Int { in_time.has(id) == (turns_of(turns, id) > 0) }
  var late = List<(Size, Int)>()
  for id, download in queue.downloads {
    invariant every other: Int {
      if _rest.has(other) {
        late.count(waiting => waiting.1 == other) == 0
      } else {
        is_planned(queue, turns, late, other)
      }
    }

    invariant every waiting in late { waiting.0 == rest_of(queue, waiting.1) }

    if download.progress.remaining() is some(need) and not in_time.has(id) { late.push((need, id)) }
  }

  var booked = turns.sum(turn => i128(turn.booked.free))
  late.sort()
  for done, (need, id) in late {
    invariant every other: Int { is_planned(queue, turns, late[done..], other) }
    invariant every turn in old turns { turns.has(turn) }
    invariant every turn in turns { (old turns).has(turn) or turn.is_all_free(queue) }

    book_late(edit turns, id, need, booked, now)
    booked += need
  }
}

// `free` and `paid` add up to the rest of the file. `ready_at` is none if it's beyond the horizon.
pub data Prediction { download: Int, free: Size, paid: Size, ready_at: Moment? }

fn time_turns(turns: [Turn], capacity: Capacity, now: Moment) -> List<Prediction> {
  claim result.size == turns.size
  claim every id: Int {
    result.count(prediction => prediction.download == id) == turns_of(turns, id)
  }

  claim every at, turn in turns {
    result[at].download == turn.promise.download
      and result[at].free == turn.share.free
      and result[at].paid == turn.share.paid
  }

  var predictions = List<Prediction>(), free_used = i128(0), paid_used = 0
  for turn in turns {
    Share { free, paid } = turn.share
    free_done = if free == 0 { now } else { capacity.free.time_to_fetch(free_used + free) }
    paid_done = if paid == 0 { now } else { capacity.paid.time_to_fetch(paid_used + paid) }
    ready_at = if free_done is some(a) and paid_done is some(b) { max(a, b) } else { none }
    predictions.push(Prediction { download: turn.promise.download, free, paid, ready_at })
    free_used += turn.booked.free
    paid_used += turn.booked.paid
  }

  predictions
}

pub data Forecast {
  predictions: List<Prediction>,  // For each unfinished download of known size, in fetching order.
  // For the downloads that will be in time. Pass these to the next forecast.
  promised: List<Promise>,
}

spec fn is_fetching(queue: Queue, id: Int) -> Bool {
  queue.downloads.get(id)?.progress.stage is some(:fetching(_))
}

spec fn rest_of(queue: Queue, id: Int) -> Int {
  if queue.downloads.get(id)?.progress.stage is some(:fetching(partial)) {
    partial.edition.size - partial.have
  } else {
    0
  }
}

spec type Hours = free | paid

spec fn line_holds(line: Capacity, hours: Hours, time: Moment) -> Int {
  if hours is :free { line.free.holds_by(time) } else { line.paid.holds_by(time) }
}

spec fn Promise.takes_by(self, queue: Queue, line: Capacity, hours: Hours, time: Moment) -> Int {
  if time < @due or not is_fetching(queue, @download) { return 0 }
  need = rest_of(queue, @download)
  free = max(need + line.cushion - @shortfall, 0)
  if hours is :free { free } else { max(need - free, 0) }
}

spec fn promised_by(
  promised: [Promise],
  queue: Queue,
  line: Capacity,
  hours: Hours,
  time: Moment,
) -> Int {
  promised.sum(promise => promise.takes_by(queue, line, hours, time))
}

pub spec fn Promise.pays(self, line: Capacity) -> Int { max(@shortfall - line.cushion, 0) }

// Whether the line has room for all of these promises together.
pub spec fn can_keep(promised: [Promise], queue: Queue, line: Capacity, now: Moment) -> Bool {
  (every id: Int { promised.count(promise => promise.download == id) <= 1 })
    and (every promise in promised {
      promise.pays(line) == 0 or promise.due <= now + tariffs.horizon
    })
    and every time: Moment {
      promised_by(promised, queue, line, :free, time) <= line.free.holds_by(time)
        and promised_by(promised, queue, line, :paid, time) <= line.paid.holds_by(time)
    }
}

// Whether a visitor who's back within the horizon still counts on this promise.
pub spec fn Promise.is_owed(self, queue: Queue, now: Moment) -> Bool {
  is_fetching(queue, @download) and any _, request in queue.requests {
    request.download == @download and @due <= request.back <= now + tariffs.horizon
  }
}

// Whoever was in time still is. The file pays no more, unless that's to be in time for someone
// else.
pub spec fn Promise.honors(self, was: Promise, queue: Queue, line: Capacity) -> Bool {
  @download == was.download
    and (every _, request in queue.requests {
      if request.download == @download and was.due <= request.back { @due <= request.back }
    })
    and (@pays(line) <= was.pays(line) or @due < was.due)
}

pub spec fn honors_all(
  after: [Promise],
  before: [Promise],
  queue: Queue,
  line: Capacity,
  now: Moment,
) -> Bool {
  every was in before {
    if was.is_owed(queue, now) {
      any promise in after {
        promise.honors(was, queue, line) and (promise.pays(line) == 0 or not was.is_kept_free(line))
      }
    }
  }
}

// Nobody who was promised a file in time turns late, and no free file pays unless it was joined.
pub spec fn harms_nobody(
  before: [Promise],
  after: [Promise],
  joined: Int?,
  queue: Queue,
  line: Capacity,
  now: Moment,
) -> Bool {
  every was in before {
    if was.is_owed(queue, now) {
      any promise in after {
        promise.honors(was, queue, line)
          and (promise.pays(line) == 0 or was.pays(line) > 0 or joined == was.download)
      }
    }
  }
}

spec fn Promise.is_kept_free(self, line: Capacity) -> Bool {
  @pays(line) == 0 and @joiners is :free_only
}

// The most that the other promised downloads may take of the free hours before this time.
spec fn demand(queue: Queue, promised: [Promise], id: Int, cushion: Int, time: Moment) -> Int {
  promised.sum(other => {
    if other.download != id and other.due <= time {
      rest_of(queue, other.download) + cushion
    } else {
      0
    }
  })
}

// Whether the free hours are at least `bytes` short for a visitor whom the line could serve in
// time. That is, by their return or a later deadline, they can't hold this download and the others
// that are promised.
pub spec fn is_short_by(
  queue: Queue,
  promised: [Promise],
  line: Capacity,
  id: Int,
  bytes: Int,
) -> Bool {
  need = rest_of(queue, id)
  any _, request in queue.requests {
    request.download == id
      and need <= line.free.holds_by(request.back) + line.paid.holds_by(request.back)
      and any time: Moment {
        request.back <= time
          and line.free.holds_by(time) + bytes
            <= need + demand(queue, promised, id, line.cushion, time)
      }
  }
}

// Whether `after` has its downloads in the order of `before`, and any new ones last, unless a
// shared file has gone to another visitor's return.
pub spec fn keeps_order(before: [Promise], after: [Promise]) -> Bool {
  (any promise in after {
    any was in before { was.download == promise.download and was.due != promise.due }
  })
    or every i in 0..after.size {
      every j in i..after.size {
        place_in(before, after[i].download) <= place_in(before, after[j].download)
      }
    }
}

spec fn place_in(promised: [Promise], id: Int) -> Int {
  promised.find_where(promise => promise.download == id) else promised.size
}

fn visitors_by_download(queue: Queue) -> Map<Int, List<Request>> {
  claim are_visitors(result, queue)

  queue.requests.values().group_by(request => request.download)
}

fn return_times(visitors: [Request], from: Moment) -> List<Moment> {
  claim every due in result {
    from <= due and any request in visitors { request.back == due }
  }

  claim every request in visitors {
    if from <= request.back { result.size > 0 and result[0] <= request.back }
  }

  visitors.map(request => request.back).filter(back => back >= from).sorted()
}

// Books each promise as it stood, or for a later visitor if its download has fallen behind.
fn book_promised(queue: Queue, promised: [Promise], capacity: Capacity, now: Moment) -> List<Turn> {
  claim is_sound(result, queue, capacity, now)
  claim if can_keep(promised, queue, capacity, now) {
    are_rebooked(result, promised, queue, capacity)
  }

  visitors = visitors_by_download(queue)
  var turns = List<Turn>()
  proof line_grows(capacity, :free)
  proof line_grows(capacity, :paid)
  for done, promise in promised {
    invariant is_sound(turns, queue, capacity, now)
    invariant if can_keep(promised, queue, capacity, now) {
      are_rebooked(turns, promised[..done], queue, capacity)
    }

    spec before = turns
    proof next_has_room(turns, promised, done, queue, capacity, now)
    book_again(edit turns, promise, visitors.get(promise.download) else [], queue, capacity, now)
    prove if can_keep(promised, queue, capacity, now) {
      are_rebooked(turns, promised[..done + 1], queue, capacity)
    } by {
      one_more_rebooked(before, turns, promised, done, queue, capacity)
    }
  }

  turns
}

fn book_again(
  edit turns: List<Turn>,
  promise: Promise,
  visitors: [Request],
  queue: Queue,
  capacity: Capacity,
  now: Moment,
) {
  proved require is_sound(turns, queue, capacity, now)
  claim is_sound(turns, queue, capacity, now)
  claim if promise.has_room(old turns, queue, capacity, now)
      or not is_fetching(queue, promise.download) {
    books_just(old turns, turns, promise, queue, capacity)
  }

  if book(edit turns, promise, queue, capacity, now) { return }
  for due in return_times(visitors, promise.due) {
    invariant turns == old turns

    if book(edit turns, Promise { ..promise, due }, queue, capacity, now) { return }
  }
}

// If a turn's visitor has canceled, the next visitor takes over its room.
fn hand_over(edit turns: List<Turn>, queue: Queue, capacity: Capacity, now: Moment) {
  proved require is_sound(turns, queue, capacity, now)
  claim is_sound(turns, queue, capacity, now)
  claim every turn in turns { turn.has_visitor(queue) }
  claim every was: Promise {
    if is_held(old turns, was, capacity) and was.is_owed(queue, now) {
      is_kept(turns, was, queue, capacity)
    }
  }

  visitors = visitors_by_download(queue)
  booked = copy turns
  for done, turn in booked {
    invariant is_sound(turns, queue, capacity, now)
    invariant every other in turns { other.has_visitor(queue) or booked[done..].has(other) }
    invariant every other in booked[done..] { turns.has(other) }
    invariant every was: Promise {
      if is_held(booked[..done], was, capacity) and was.is_owed(queue, now) {
        is_kept(turns, was, queue, capacity)
      }
    }

    proof comes_once(booked, done)
    hand_over_one(edit turns, turn, visitors, queue, capacity, now)
  }
}

fn hand_over_one(
  edit turns: List<Turn>,
  turn: Turn,
  visitors: Map<Int, List<Request>>,
  queue: Queue,
  capacity: Capacity,
  now: Moment,
) {
  proved require is_sound(turns, queue, capacity, now),
    turns.has(turn),
    are_visitors(visitors, queue)
  claim is_sound(turns, queue, capacity, now)
    and changes_only(old turns, turns, turn.promise.download)
  claim every other in turns {
    other.promise.download != turn.promise.download or other.has_visitor(queue)
  }

  claim every was: Promise {
    if turn.matches(was, capacity) and turn.promise.due == was.due and was.is_owed(queue, now) {
      is_kept(turns, was, queue, capacity)
    }
  }

  promise = turn.promise
  prove every other in turns { other.promise.download != promise.download or other == turn }
  if return_times(visitors[promise.download], promise.due).first() is some(due) {
    prove any _, request in queue.requests {
      request.download == promise.download and request.back == due
    }

    prove every _, request in queue.requests {
      if request.download == promise.download and promise.due <= request.back {
        due <= request.back
      }
    }

    proof later_has_room(turns, turn, due, queue, capacity, now)
    if due == promise.due or book(edit turns, Promise { ..promise, due }, queue, capacity, now) {
      return
    }
  }

  prove not promise.is_owed(queue, now)
  unbook(edit turns, promise.download)
}

// Gives what's left of the free hours to the promised files that lack some.
fn top_up(edit turns: List<Turn>, ranked: [Turn], queue: Queue, capacity: Capacity, now: Moment) {
  proved require is_sound(turns, queue, capacity, now), is_permutation(ranked, turns)
  proved require every turn in turns { turn.has_visitor(queue) }
  claim is_sound(turns, queue, capacity, now) and pays_least(turns, capacity)
  claim keeps_as_much(old turns, turns, queue, capacity)
  claim every turn in turns { turn.has_visitor(queue) }

  prove every id: Int { turns_of(ranked, id) <= 1 }
  for done, turn in ranked {
    invariant is_sound(turns, queue, capacity, now)
    invariant every other in turns { other.has_visitor(queue) }
    invariant keeps_as_much(old turns, turns, queue, capacity)
    invariant every other in ranked[done..] { turns.has(other) }
    invariant every other in turns {
      other.share.paid == 0
        or is_full_by(turns, capacity, other.promise.due)
        or ranked[done..].has(other)
    }

    proof comes_once(ranked, done)
    top_up_one(edit turns, turn, queue, capacity, now)
  }
}

fn top_up_one(edit turns: List<Turn>, turn: Turn, queue: Queue, capacity: Capacity, now: Moment) {
  proved require is_sound(turns, queue, capacity, now), turns.has(turn)
  claim is_sound(turns, queue, capacity, now)
  claim keeps_as_much(old turns, turns, queue, capacity)
  claim every time: Moment {
    booked_by(turns, :free, time) >= booked_by(old turns, :free, time)
  }

  claim every other in old turns {
    other.promise.download == turn.promise.download or turns.has(other)
  }

  claim every other in turns {
    if other.promise.download == turn.promise.download {
      other.promise.due == turn.promise.due
        and (other.share.paid == 0 or is_full_by(turns, capacity, other.promise.due))
    } else {
      (old turns).has(other)
    }
  }

  proof others_and_own(turns, turn, :free)
  prove every other in turns {
    other.promise.download != turn.promise.download or other == turn
  }

  prove booked_by(turns, :free, turn.promise.due) >= turn.booked.free
  if turn.promise.shortfall == 0 or turn.booked.free == turn.holds.free { return }
  wanted = Promise { ..turn.promise, shortfall: 0 }
  better = offer(turns, wanted, queue, capacity, now) else panic("its own room is still there")
  if better.booked.free <= turn.booked.free { return }
  put(edit turns, better)
  proof stays_sound(old turns, turns, better, queue, capacity, now)
}

// Tries the tickets that aren't in time yet, in order. If that moves a shared file to an earlier
// return, it stops and returns true, since promised files have first call on the room that it left.
// `kept_free` gets each file that could have paid for a joiner, and may not.
fn admit(
  edit turns: List<Turn>,
  edit kept_free: Set<Int>,
  queue: Queue,
  capacity: Capacity,
  now: Moment,
) -> Bool {
  proved require is_sound(turns, queue, capacity, now), pays_least(turns, capacity)
  proved require every turn in turns { turn.has_visitor(queue) }
  claim is_sound(turns, queue, capacity, now) and (result or pays_least(turns, capacity))
  claim keeps_as_much(old turns, turns, queue, capacity)
  claim every turn in turns { turn.has_visitor(queue) }

  var promises = Map.of(turns, turn => (turn.promise.download, turn.promise))
  for _, request in queue.requests {
    invariant is_sound(turns, queue, capacity, now) and pays_least(turns, capacity)
    invariant keeps_as_much(old turns, turns, queue, capacity)
    invariant every other in turns {
      other.has_visitor(queue) and promises.get(other.promise.download) == other.promise
    }

    Request { download, back, .. } = request
    held = promises.get(download)
    if held is some(promise) and promise.due <= back { continue }
    wanted = Promise { download, due: back, joiners: held?.joiners else :may_pay }
    turn = offer(turns, wanted, queue, capacity, now) else continue
    if turn.share.paid > 0 and wanted.joiners is :free_only {
      kept_free.add(download)
      continue
    }

    spec before = turns
    put(edit turns, turn)
    proof stays_sound(before, turns, turn, queue, capacity, now)
    proof earlier_keeps_as_much(before, turns, turn, queue, capacity)
    if held is not none { return true }
    prove every time: Moment {
      others_by(before, download, :free, time) == booked_by(before, :free, time)
    }

    promises[download] = turn.promise
  }

  false
}

// A new deadline makes no difference to a file that stays free, and within the same free hours.
fn Turn.has_moved(self, was: Promise, capacity: Capacity) -> Bool {
  @promise.due != was.due and (@share.paid > 0 or @holds.free != capacity.free.bytes_by(was.due))
}

// Sorts the turns by who wins if the line falls short. Promises keep their order, and new ones
// follow by ticket. That includes a joiner's earlier return.
fn rank(turns: [Turn], queue: Queue, promised: [Promise], capacity: Capacity) -> List<Turn> {
  claim is_permutation(result, turns)
  claim keeps_order(promised, result.map(turn => turn.promise))

  var places = Map<Int, Int>(), tickets = Map<(Int, Moment), Int>()
  for place, promise in promised {
    invariant every id: Int {
      places.get(id) == promised[..place].find_where(other => other.download == id)
    }

    _ = places.get_or_insert(promise.download, place)
  }

  for ticket, request in queue.requests {
    _ = tickets.get_or_insert((request.download, request.back), ticket)
  }

  // After a move, a file that pays may have taken all that a later, free file had to spare. It goes
  // behind, or the slightest delay would make the free one pay.
  puts_free_first = turns.any(turn => {
    places.get(turn.promise.download) is some(place) and turn.has_moved(promised[place], capacity)
  })

  turns.sorted_by(turn => {
    Promise { download, due, .. } = turn.promise
    place = places.get(download) else promised.size
    is_joined = promised.get(place) is some(was) and due < was.due and turn.has_moved(was, capacity)
    (
      puts_free_first and turn.share.paid > 0,
      if is_joined { promised.size } else { place },
      tickets[(download, due)],
    )
  })
}

pub fn predict(queue: Queue, promised: [Promise], capacity: Capacity, now: Moment) -> Forecast {
  // A download pays only for what won't fit in the free hours, beside the others that are promised.
  claim every prediction in result.predictions {
    prediction.paid == 0
      or is_short_by(queue, result.promised, capacity, prediction.download, prediction.paid)
  }

  // The line has room for all that's promised, and a promise is kept for as long as that's so.
  claim can_keep(result.promised, queue, capacity, now)
  claim if can_keep(promised, queue, capacity, now) {
    honors_all(result.promised, promised, queue, capacity, now)
  }

  claim every promise in result.promised { promise.joiners is not :just_joined }

  // A promised file is listed to pay just what its promise says.
  claim every promise in result.promised {
    is_fetching(queue, promise.download) and every prediction in result.predictions {
      if prediction.download == promise.download { prediction.paid == promise.pays(capacity) }
    }
  }

  claim keeps_order(promised, result.promised)

  // Each unfinished download of known size is planned once, for just the bytes that it still needs.
  claim every id: Int {
    result.predictions.count(prediction => prediction.download == id)
      == if is_fetching(queue, id) { 1 } else { 0 }
  }

  claim every prediction in result.predictions {
    prediction.free + prediction.paid == rest_of(queue, prediction.download)
  }

  var turns = book_promised(queue, promised, capacity, now), kept_free = Set<Int>()
  hand_over(edit turns, queue, capacity, now)
  loop {
    invariant if can_keep(promised, queue, capacity, now) {
      keeps_all(turns, promised, queue, capacity, now)
    }

    invariant is_sound(turns, queue, capacity, now)
    invariant every turn in turns { turn.has_visitor(queue) }

    top_up(edit turns, rank(turns, queue, promised, capacity), queue, capacity, now)
    if not admit(edit turns, edit kept_free, queue, capacity, now) { break }
  }

  ranked = rank(turns, queue, promised, capacity)
  in_time = ranked.map(turn => Promise {
    ..turn.promise,
    joiners: if kept_free.has(turn.promise.download) { :free_only } else { :may_pay },
  })

  proof promises_match(turns, ranked, promised, in_time, queue, capacity, now)
  prove keeps_order(promised, in_time)
  prove every turn in turns {
    if turn.share.paid > 0 {
      is_short_by(queue, in_time, capacity, turn.promise.download, turn.share.paid)
    }
  } by {
    full_means_short(turns, turn, in_time, queue, capacity, now)
  }

  book_the_rest(edit turns, queue, now)
  prove every held in ranked {
    every turn in turns {
      turn.promise.download != held.promise.download or turn == held
    }
  } by {
    is_the_only(turns, held)
  }

  Forecast { predictions: time_turns(turns, capacity, now), promised: in_time }
}
