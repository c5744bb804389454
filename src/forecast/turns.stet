// Each download's turn on the line, in fetching order, and the room that's left for another.
part of forecast

data Share { free: Volume, paid: Volume }

// Splits a download between the free and the paid bytes that can arrive before its deadline.
// Returns none if the two together are too few.
fn split(need: Size, room: Share) -> Share? {
  claim (result is none) == (need > room.free + room.paid)
  claim if result is some(share) { share.free + share.paid == need }

  // A file that fits in the free hours gets no paid data, and any other pays only for its
  // shortfall.
  claim if result is some(share) { share.paid == max(need - room.free, 0) }

  if need <= room.free { return Share { free: need, paid: 0 } }
  if need - room.free > room.paid { return none }
  Share { free: room.free, paid: need - room.free }
}

// Bytes in each of the line's lanes. A large file's paid bytes are in both of the last two.
data Load { free: Volume, paid: Volume = 0, large: Volume = 0 }

type Turn {
  promise: Promise,
  share: Share,
  booked: Load,      // Its share, padded, and as much of a cushion as there was room for.
  holds: Load,       // All that the line can bring in by its deadline.
  charge: Cost = 0,  // What it takes of its payer's limit.
}

fn bytes_by(capacity: Capacity, due: Moment) -> Load {
  Load {
    free: capacity.free.bytes_by(due),
    paid: capacity.paid.bytes_by(due) + capacity.overhead,
    large: capacity.large.bytes_by(due) + capacity.overhead,
  }
}

// What the other downloads leave for this one, without being late themselves.
fn room_for(turns: [Turn], download: Int, due: Moment, capacity: Capacity) -> Load {
  proved require is_in_order(turns),
    every turn in turns {
      turn.holds.is_capacity_by(capacity, turn.promise.due)
        and turn.booked.large <= turn.booked.paid
    }

  claim is_room(turns, capacity, download, due, :free, result.free)
  claim is_room(turns, capacity, download, due, :paid, result.paid)
  claim is_room(turns, capacity, download, due, :large, result.large)

  holds = bytes_by(capacity, due)
  var free = holds.free, paid = holds.paid, large = holds.large
  var free_taken = 0, paid_taken = 0, large_taken = 0
  for done, turn in turns {
    invariant free_taken == all_others(turns[..done], download, :free)
    invariant paid_taken == all_others(turns[..done], download, :paid)
    invariant large_taken == all_others(turns[..done], download, :large)

    // In each lane, this is the room that the turns so far leave.
    invariant is_room(turns[..done], capacity, download, due, :free, free)
    invariant is_room(turns[..done], capacity, download, due, :paid, paid)
    invariant is_room(turns[..done], capacity, download, due, :large, large)

    proof room_after_turn(turns, done, capacity, download, due, :free, free)
    proof room_after_turn(turns, done, capacity, download, due, :paid, paid)
    proof room_after_turn(turns, done, capacity, download, due, :large, large)
    if turn.promise.download == download { continue }
    free_taken += turn.booked.free
    free = min(free, max(holds.free, turn.holds.free) - free_taken)
    if turn.booked.paid == 0 { continue }  // Most turns pay nothing, and this loop is the hot one.
    paid_taken += turn.booked.paid
    large_taken += turn.booked.large
    paid = min(paid, max(holds.paid, turn.holds.paid) - paid_taken)
    large = min(large, max(holds.large, turn.holds.large) - large_taken)
  }

  Load { free, paid, large }
}

// Returns none if the download can't be ready in time, in the room that the others have left.
fn offer(turns: [Turn], wanted: Promise, queue: Queue, capacity: Capacity, now: Moment) -> Turn? {
  proved require is_sound(turns, queue, capacity, now)
  claim if result is some(turn) {
    turn.promise.download == wanted.download
      and turn.promise.due == wanted.due
      and turn.is_right(queue, capacity, now)
      and turn.fits_lanes(turns, capacity)
      and turn.promise.payer == wanted.payer
  }

  claim if result is some(turn) and turn.share.paid > 0 and wanted.shortfall == 0 {
    is_room(turns, capacity, wanted.download, wanted.due, :free, turn.booked.free)
  }

  claim if result is some(turn) and turn.share.paid == 0 { turn.promise.permit == wanted.permit }
  claim if wanted.has_room(turns, queue, capacity, now) {
    result is some(turn) and turn.is_just(wanted, queue, capacity)
  }

  progress = (try queue.downloads.get(wanted.download)).progress
  need = try progress.remaining()
  is_large = progress.is_large(capacity.small_file)
  due = wanted.due
  left = room_for(turns, wanted.download, due, capacity)
  prove left.free <= supply_by(capacity, :free, due)
    and left.paid <= supply_by(capacity, :paid, due)
  paid_left = if is_large { min(left.paid, left.large) } else { left.paid }
  var room = Share { free: left.free, paid: max(paid_left - capacity.overhead, 0) }

  // Free hours beyond the horizon aren't counted, and may be enough, so nothing is paid yet. The
  // paid room is still there for the others.
  if due > now + tariffs.horizon { room.paid = 0 }

  // The free bytes that it went without may be a later promise's, so it only takes them if it must.
  whole = need + capacity.cushion
  room.free = min(room.free, max(whole - wanted.shortfall, max(need - room.paid, 0)))
  share = try split(need, room)
  permit = if share.paid > 0 { PayPermit.may_pay } else { wanted.permit }
  promise = Promise { ..wanted, shortfall: whole - room.free, permit, moves: none }
  paid = capacity.padded(share.paid)
  Turn {
    promise,
    share,
    booked: Load { free: room.free, paid, large: if is_large { paid } else { 0 } },
    holds: bytes_by(capacity, due),
    charge: if is_large and capacity.limits is some(monthly) {
      monthly.pricing.cost(share.paid)
    } else {
      0
    },
  }
}

fn unbook(edit turns: List<Turn>, download: Int) {
  proved require is_in_order(turns), turns_of(turns, download) <= 1
  claim is_in_order(turns)
  claim every turn in turns { (old turns).has(turn) and turn.promise.download != download }
  claim every turn in old turns { turn.promise.download == download or turns.has(turn) }
  claim every id: Int {
    turns_of(turns, id) == if id == download { 0 } else { turns_of(old turns, id) }
  }

  claim every supply: Supply {
    every time: Moment {
      booked_by(turns, supply, time) == others_by(old turns, download, supply, time)
        and booked_by(turns, supply, time) <= booked_by(old turns, supply, time)
    }
  }

  _ = turns.remove(turns.find_where(turn => turn.promise.download == download) else return)
}

// Replaces any turn that the download has.
fn put(edit turns: List<Turn>, turn: Turn) {
  proved require is_in_order(turns), turns_of(turns, turn.promise.download) <= 1
  claim replaces(old turns, turns, turn)

  unbook(edit turns, turn.promise.download)
  turns.insert(turns.partition_point(other => other.promise.due <= turn.promise.due), turn)
}

fn book(
  edit turns: List<Turn>,
  wanted: Promise,
  queue: Queue,
  capacity: Capacity,
  now: Moment,
) -> Bool {
  proved require is_sound(turns, queue, capacity, now)
  claim is_sound(turns, queue, capacity, now)
  claim if result {
    any turn in turns {
      turn.promise.download == wanted.download
        and turn.promise.due == wanted.due
        and replaces(old turns, turns, turn)
    }
  } else {
    turns == old turns
  }

  claim if wanted.has_room(old turns, queue, capacity, now)
      or not is_fetching(queue, wanted.download) {
    result == is_fetching(queue, wanted.download)
      and books_just(old turns, turns, wanted, queue, capacity)
  }

  turn = offer(turns, wanted, queue, capacity, now) else return false
  if not turn.can_be_paid(turns, capacity) { return false }
  put(edit turns, turn)
  proof stays_sound(old turns, turns, turn, queue, capacity, now)
  true
}

// A late download gets only free hours, as early as the others can spare them. `booked` is the sum
// of their free bytes.
fn book_late(edit turns: List<Turn>, download: Int, need: Size, booked: i128, now: Moment) {
  claim every turn in old turns { turns.has(turn) }
  claim every id: Int {
    turns_of(turns, id) == turns_of(old turns, id) + if id == download { 1 } else { 0 }
  }

  claim every turn in turns {
    (old turns).has(turn)
      or turn.promise.download == download and turn.share == Share { free: need, paid: 0 }
  }

  var at = turns.size, taken = booked
  while at > 0 and taken + need <= turns[at - 1].holds.free {
    at -= 1
    taken -= turns[at].booked.free
  }

  turns.insert(at, Turn {
    promise: Promise { download, due: now },
    share: Share { free: need, paid: 0 },
    booked: Load { free: need },
    holds: Load { free: 0 },
  })
}

// The downloads that have no turn are late, and go smallest first.
fn book_the_rest(edit turns: List<Turn>, queue: Queue, now: Moment) {
  proved require every id: Int {
    turns_of(turns, id) <= if is_fetching(queue, id) { 1 } else { 0 }
  }

  claim every id: Int {
    turns_of(turns, id) == if is_fetching(queue, id) { 1 } else { 0 }
  }

  claim every turn in old turns { turns.has(turn) }
  claim every turn in turns { (old turns).has(turn) or turn.is_all_free(queue) }

  in_time = Set.of(turns.map(turn => turn.promise.download))
  prove every id: Int { in_time.has(id) == (turns_of(turns, id) > 0) }
  var late = List<(Size, Int)>()
  for id, download in queue.downloads {
    invariant every other: Int {
      if _rest.has(other) {
        late.count(waiting => waiting.1 == other) == 0
      } else {
        is_planned(queue, turns, late, other)
      }
    }

    invariant every waiting in late { waiting.0 == rest_of(queue, waiting.1) }

    if download.progress.remaining() is some(need) and not in_time.has(id) { late.push((need, id)) }
  }

  var booked = turns.sum(turn => i128(turn.booked.free))
  late.sort()
  for done, (need, id) in late {
    invariant every other: Int { is_planned(queue, turns, late[done..], other) }

    book_late(edit turns, id, need, booked, now)
    booked += need
  }
}
