// The terms and the lemmas that carry the forecast's claims through its list of turns.
part of forecast

spec fn turns_of(turns: [Turn], id: Int) -> Int { turns.count(turn => turn.promise.download == id) }

spec fn Turn.booked_in(self, supply: Supply) -> Int {
  claim result >= 0

  match supply {
    :free => @booked.free
    :paid => @booked.paid
    :large => @booked.large
    :limit(key) => if @promise.payer?.key == key { Int(@charge) } else { 0 }
  }
}

spec fn Turn.takes_by(self, supply: Supply, time: Moment) -> Int {
  if @promise.due <= time { @booked_in(supply) } else { 0 }
}

// The bytes that are booked for deadlines up to this time.
spec fn booked_by(turns: [Turn], supply: Supply, time: Moment) -> Int {
  turns.sum(turn => turn.takes_by(supply, time))
}

spec fn others_by(turns: [Turn], id: Int, supply: Supply, time: Moment) -> Int {
  turns.sum(turn => if turn.promise.download == id { 0 } else { turn.takes_by(supply, time) })
}

// What the other downloads leave of the line by this time.
spec fn left_by(turns: [Turn], capacity: Capacity, id: Int, supply: Supply, time: Moment) -> Int {
  supply_by(capacity, supply, time) - others_by(turns, id, supply, time)
}

spec fn is_in_order(turns: [Turn]) -> Bool {
  every i in 0..turns.size {
    every j in i..turns.size { turns[i].promise.due <= turns[j].promise.due }
  }
}

spec fn Load.is_capacity_by(self, capacity: Capacity, due: Moment) -> Bool {
  @free == supply_by(capacity, :free, due)
    and @paid == supply_by(capacity, :paid, due)
    and @large == supply_by(capacity, :large, due)
}

spec fn Turn.is_right(self, queue: Queue, capacity: Capacity, now: Moment) -> Bool {
  need = rest_of(queue, @promise.download)
  is_fetching(queue, @promise.download)
    and @share.free + @share.paid == need
    and @booked.free == need + capacity.cushion - @promise.shortfall
    and @booked.paid == (if @share.paid == 0 { 0 } else { @share.paid + capacity.overhead })
    and @booked.large
      == (if is_large_file(queue, capacity, @promise.download) { @booked.paid } else { 0 })
    and @charge == charge_for(queue, capacity, @promise.download, @share.paid)
    and @share.paid == max(need - @booked.free, 0)
    and @holds.is_capacity_by(capacity, @promise.due)
    and need <= @holds.free + @holds.paid - capacity.overhead
    and (@share.paid == 0 or @promise.due <= now + tariffs.horizon and @promise.permit is :may_pay)
}

spec fn is_sound(turns: [Turn], queue: Queue, capacity: Capacity, now: Moment) -> Bool {
  is_in_order(turns)
    and (every id: Int { turns_of(turns, id) <= 1 })
    and (every turn in turns { turn.is_right(queue, capacity, now) })
    and every supply: Supply { is_within(turns, capacity, supply) }
}

spec fn is_within(turns: [Turn], capacity: Capacity, supply: Supply) -> Bool {
  every time: Moment {
    booked_by(turns, supply, time) <= supply_by(capacity, supply, time)
  }
}

// Whether `bytes` is just the most that the others leave, by the deadline and by every later time.
spec fn is_room(
  turns: [Turn],
  capacity: Capacity,
  id: Int,
  due: Moment,
  supply: Supply,
  bytes: Int,
) -> Bool {
  opaque

  (every time: Moment {
    if due <= time { bytes <= left_by(turns, capacity, id, supply, time) }
  })
    and any time: Moment {
      due <= time and bytes >= left_by(turns, capacity, id, supply, time)
    }
}

// Whether the free hours are all booked, by this deadline or a later one.
spec fn is_full_by(turns: [Turn], capacity: Capacity, due: Moment) -> Bool {
  any time: Moment {
    due <= time and booked_by(turns, :free, time) >= capacity.free.holds_by(time)
  }
}

proof fn room_after_turn(
  turns: [Turn],
  done: Int,
  capacity: Capacity,
  id: Int,
  due: Moment,
  supply: Supply,
  room: Int,
) {
  require 0 <= done < turns.size, is_in_order(turns)
  require is_room(turns[..done], capacity, id, due, supply, room)
  claim is_room(
    turns[..done + 1],
    capacity,
    id,
    due,
    supply,
    if turns[done].promise.download == id or turns[done].booked_in(supply) == 0 {
      room
    } else {
      min(
        room,
        max(supply_by(capacity, supply, due), supply_by(capacity, supply, turns[done].promise.due))
          - all_others(turns[..done + 1], id, supply),
      )
    },
  )

  spec last = turns[done]
  spec taken = all_others(turns[..done + 1], id, supply)
  spec from = max(due, last.promise.due)
  line_grows(capacity, supply)

  prove every time: Moment {
    if from <= time { others_by(turns[..done + 1], id, supply, time) == taken }
  }
}

spec fn all_others(turns: [Turn], id: Int, supply: Supply) -> Int {
  turns.sum(turn => if turn.promise.download == id { 0 } else { turn.booked_in(supply) })
}

proof fn line_grows(capacity: Capacity, supply: Supply) {
  claim every early: Moment {
    every late: Moment {
      if early <= late {
        0 <= supply_by(capacity, supply, early) <= supply_by(capacity, supply, late)
      }
    }
  }
}

// Whether a turn can take the place of any that its download has.
spec fn Turn.fits_in(self, turns: [Turn], capacity: Capacity) -> Bool {
  every supply: Supply { @fits(turns, capacity, supply) }
}

spec fn Turn.fits_lanes(self, turns: [Turn], capacity: Capacity) -> Bool {
  @fits(turns, capacity, :free) and @fits(turns, capacity, :paid) and @fits(turns, capacity, :large)
}

spec fn Turn.fits(self, turns: [Turn], capacity: Capacity, supply: Supply) -> Bool {
  every time: Moment {
    if @promise.due <= time {
      @booked_in(supply) <= left_by(turns, capacity, @promise.download, supply, time)
    }
  }
}

proof fn cheaper_fits(
  turns: [Turn],
  turn: Turn,
  better: Turn,
  queue: Queue,
  capacity: Capacity,
  now: Moment,
) {
  require is_sound(turns, queue, capacity, now), turns.has(turn)
  require better.is_right(queue, capacity, now), better.fits_lanes(turns, capacity)
  require better.promise.download == turn.promise.download, better.promise.due == turn.promise.due
  require better.promise.payer == turn.promise.payer, better.share.paid <= turn.share.paid
  claim better.fits_in(turns, capacity)

  others_and_own(turns, turn)
  if capacity.limits is some(monthly) {
    limits.fewer_cost_less(monthly.pricing, better.share.paid, turn.share.paid)
  }
}

spec fn Turn.has_visitor(self, queue: Queue) -> Bool {
  any _, request in queue.requests {
    request.download == @promise.download and request.back == @promise.due
  }
}

spec fn Turn.is_all_free(self, queue: Queue) -> Bool {
  @share.free == rest_of(queue, @promise.download) and @share.paid == 0
}

spec fn are_visitors(visitors: Map<Int, List<Request>>, queue: Queue) -> Bool {
  (every _, request in queue.requests {
    visitors.get(request.download) is some(group) and group.has(request)
  })
    and every id, group in visitors {
      every visitor in group {
        any _, request in queue.requests { request.download == id and request.back == visitor.back }
      }
    }
}

spec fn pays_least(turns: [Turn], capacity: Capacity) -> Bool {
  every turn in turns {
    turn.share.paid == 0 or is_full_by(turns, capacity, turn.promise.due)
  }
}

// A download that's being fetched has one turn, or is waiting for one among the late.
spec fn is_planned(queue: Queue, turns: [Turn], late: [(Size, Int)], id: Int) -> Bool {
  turns_of(turns, id) + late.count(waiting => waiting.1 == id)
    == if is_fetching(queue, id) { 1 } else { 0 }
}

proof fn others_and_own(turns: [Turn], turn: Turn) {
  require turns.has(turn), turns_of(turns, turn.promise.download) <= 1
  claim every supply: Supply {
    every time: Moment {
      booked_by(turns, supply, time)
        == others_by(turns, turn.promise.download, supply, time) + turn.takes_by(supply, time)
    }
  }
}

proof fn full_means_short(
  turns: [Turn],
  turn: Turn,
  in_time: [Promise],
  queue: Queue,
  capacity: Capacity,
  now: Moment,
) {
  require is_sound(turns, queue, capacity, now), turns.has(turn), turn.has_visitor(queue)
  require turn.share.paid > 0, is_full_by(turns, capacity, turn.promise.due)
  require every time: Moment {
    others_by(turns, turn.promise.download, :free, time)
      <= demand(queue, in_time, turn.promise.download, capacity.cushion, time)
  }

  claim is_short_by(queue, in_time, capacity, turn.promise.download, turn.share.paid)

  others_and_own(turns, turn)
}

spec fn replaces(before: [Turn], after: [Turn], turn: Turn) -> Bool {
  download = turn.promise.download
  is_in_order(after)
    and after.has(turn)
    and (every other in before { other.promise.download == download or after.has(other) })
    and (every other in after {
      if other.promise.download == download { other == turn } else { before.has(other) }
    })
    and (every id: Int {
      turns_of(after, id) == if id == download { 1 } else { turns_of(before, id) }
    })
    and every supply: Supply {
      every time: Moment {
        booked_by(after, supply, time)
          == others_by(before, download, supply, time) + turn.takes_by(supply, time)
      }
    }
}

proof fn stays_sound(
  before: [Turn],
  after: [Turn],
  turn: Turn,
  queue: Queue,
  capacity: Capacity,
  now: Moment,
) {
  require is_sound(before, queue, capacity, now), replaces(before, after, turn)
  require turn.is_right(queue, capacity, now), turn.fits_in(before, capacity)
  claim is_sound(after, queue, capacity, now)

  others_take_less(before, turn.promise.download)
}

proof fn promises_match(
  turns: [Turn],
  ranked: [Turn],
  promised: [Promise],
  in_time: [Promise],
  queue: Queue,
  capacity: Capacity,
  now: Moment,
) {
  require is_sound(turns, queue, capacity, now),
    is_permutation(ranked, turns),
    in_time.size == ranked.size
  require every at, turn in ranked {
    in_time[at] == Promise { ..turn.promise, permit: in_time[at].permit }
  }

  claim every id: Int {
    every time: Moment {
      others_by(turns, id, :free, time) <= demand(queue, in_time, id, capacity.cushion, time)
    }
  }

  claim can_keep(in_time, queue, capacity, now)
  claim if keeps_all(turns, promised, queue, capacity, now) {
    honors_all(in_time, promised, queue, capacity, now)
  }

  prove every turn in ranked { turn.is_right(queue, capacity, now) }
  prove every id: Int {
    in_time.count(promise => promise.download == id) == turns_of(ranked, id)
  }

  prove every supply: Supply {
    every time: Moment {
      promised_by(in_time, queue, capacity, supply, time) == booked_by(ranked, supply, time)
    }
  }

  prove every id: Int {
    every time: Moment {
      others_by(ranked, id, :free, time) <= demand(queue, in_time, id, capacity.cushion, time)
    }
  }
}

proof fn comes_once(turns: [Turn], at: Int) {
  require 0 <= at < turns.size, turns_of(turns, turns[at].promise.download) <= 1
  claim every earlier in turns[..at] { earlier.promise.download != turns[at].promise.download }
  claim every later in turns[at + 1..] { later.promise.download != turns[at].promise.download }
}

// Whether a turn has all that was promised, apart from the deadline.
spec fn Turn.matches(self, was: Promise, capacity: Capacity) -> Bool {
  @promise.download == was.download
    and @promise.pays(capacity) <= was.pays(capacity)
    and (@promise.is_kept_free(capacity) or not was.is_kept_free(capacity))
}

spec fn is_held(turns: [Turn], was: Promise, capacity: Capacity) -> Bool {
  any turn in turns { turn.matches(was, capacity) and turn.promise.due == was.due }
}

spec fn Turn.keeps(self, was: Promise, queue: Queue, capacity: Capacity) -> Bool {
  @promise.honors(was, queue, capacity)
    and (@promise.is_kept_free(capacity) or not was.is_kept_free(capacity))
}

spec fn is_kept(turns: [Turn], was: Promise, queue: Queue, capacity: Capacity) -> Bool {
  any turn in turns { turn.keeps(was, queue, capacity) }
}

spec fn keeps_all(
  turns: [Turn],
  promised: [Promise],
  queue: Queue,
  capacity: Capacity,
  now: Moment,
) -> Bool {
  every was in promised {
    if was.is_owed(queue, now) { is_kept(turns, was, queue, capacity) }
  }
}

spec fn keeps_as_much(before: [Turn], after: [Turn], queue: Queue, capacity: Capacity) -> Bool {
  every was: Promise {
    if is_kept(before, was, queue, capacity) { is_kept(after, was, queue, capacity) }
  }
}

spec fn Promise.has_room(
  self,
  turns: [Turn],
  queue: Queue,
  capacity: Capacity,
  now: Moment,
) -> Bool {
  is_fetching(queue, @download)
    and (@pays(capacity) == 0 or @due <= now + tariffs.horizon)
    and every supply: Supply {
      every time: Moment {
        if @due <= time {
          @takes_by(queue, capacity, supply, @due)
            <= left_by(turns, capacity, @download, supply, time)
        }
      }
    }
}

spec fn Turn.is_just(self, wanted: Promise, queue: Queue, capacity: Capacity) -> Bool {
  @matches(wanted, capacity) and every supply: Supply {
    @booked_in(supply) == wanted.takes_by(queue, capacity, supply, wanted.due)
  }
}

// Whether the turns are these promises as they stood, and no more.
spec fn are_rebooked(turns: [Turn], promised: [Promise], queue: Queue, capacity: Capacity) -> Bool {
  (every was in promised {
    if is_fetching(queue, was.download) { is_held(turns, was, capacity) }
  })
    and every supply: Supply {
      every time: Moment {
        booked_by(turns, supply, time) <= promised_by(promised, queue, capacity, supply, time)
      }
    }
}

proof fn next_has_room(
  turns: [Turn],
  promised: [Promise],
  at: Int,
  queue: Queue,
  capacity: Capacity,
  now: Moment,
) {
  require 0 <= at < promised.size
  claim if can_keep(promised, queue, capacity, now)
      and are_rebooked(turns, promised[..at], queue, capacity)
      and is_fetching(queue, promised[at].download) {
    promised[at].has_room(turns, queue, capacity, now)
  }
}

proof fn others_take_less(turns: [Turn], id: Int) {
  claim every supply: Supply {
    every time: Moment {
      others_by(turns, id, supply, time) <= booked_by(turns, supply, time)
    }
  }
}

// What `book` leaves, for a promise that has room or needs none.
spec fn books_just(
  before: [Turn],
  after: [Turn],
  wanted: Promise,
  queue: Queue,
  capacity: Capacity,
) -> Bool {
  if not is_fetching(queue, wanted.download) { return after == before }
  any turn in after {
    turn.promise.due == wanted.due
      and turn.is_just(wanted, queue, capacity)
      and replaces(before, after, turn)
  }
}

proof fn one_more_rebooked(
  before: [Turn],
  after: [Turn],
  promised: [Promise],
  at: Int,
  queue: Queue,
  capacity: Capacity,
) {
  require 0 <= at < promised.size,
    promised.count(promise => promise.download == promised[at].download) <= 1
  require are_rebooked(before, promised[..at], queue, capacity),
    books_just(before, after, promised[at], queue, capacity)
  claim are_rebooked(after, promised[..at + 1], queue, capacity)

  spec id = promised[at].download
  others_take_less(before, id)
}

proof fn later_has_room(
  turns: [Turn],
  turn: Turn,
  due: Moment,
  queue: Queue,
  capacity: Capacity,
  now: Moment,
) {
  require is_sound(turns, queue, capacity, now), turns.has(turn)
  claim if turn.promise.due <= due <= now + tariffs.horizon {
    Promise { ..turn.promise, due }.has_room(turns, queue, capacity, now)
  }

  others_and_own(turns, turn)
}

// Whether every other download has just the turn that it had.
spec fn changes_only(before: [Turn], after: [Turn], id: Int) -> Bool {
  (every turn in before { turn.promise.download == id or after.has(turn) })
    and every turn in after { turn.promise.download == id or before.has(turn) }
}

proof fn earlier_keeps_as_much(
  before: [Turn],
  after: [Turn],
  turn: Turn,
  queue: Queue,
  capacity: Capacity,
) {
  require replaces(before, after, turn), turn.has_visitor(queue)
  require every held in before {
    if held.promise.download == turn.promise.download {
      turn.promise.due < held.promise.due
        and (turn.promise.is_kept_free(capacity) or not held.promise.is_kept_free(capacity))
    }
  }

  claim keeps_as_much(before, after, queue, capacity)
}

proof fn is_the_only(turns: [Turn], turn: Turn) {
  require turns.has(turn), turns_of(turns, turn.promise.download) <= 1
  claim every other in turns {
    other.promise.download != turn.promise.download or other == turn
  }
}

// Promises still fit after a change to the queue that gives none of their files more to fetch.
proof fn can_still_keep(
  was: [Promise],
  promised: [Promise],
  before: Queue,
  after: Queue,
  capacity: Capacity,
  now: Moment,
) {
  require can_keep(was, before, capacity, now), differ_in_permits(was, promised)
  require every promise in was {
    not after.downloads.has(promise.download)
      or after.downloads.get(promise.download) == before.downloads.get(promise.download)
  }

  claim can_keep(promised, after, capacity, now)

  prove every id: Int {
    promised.count(promise => promise.download == id)
      == was.count(promise => promise.download == id)
  }
}

pub spec fn notes_just(before: [Promise], noted: [Promise], asked_for: Int?) -> Bool {
  noted.size == before.size and every at, was in before {
    noted[at]
      == Promise { ..was, permit: if asked_for == was.download { :just_asked } else { :free_only } }
  }
}

// After a visit the promises can still be kept, and any forecast that honors them harms nobody.
pub proof fn only_asked_for_pays(
  was: [Promise],
  noted: [Promise],
  asked_for: Int?,
  before: Queue,
  queue: Queue,
  capacity: Capacity,
  now: Moment,
) {
  require can_keep(was, before, capacity, now), notes_just(was, noted, asked_for)
  require every promise in was {
    not queue.downloads.has(promise.download)
      or queue.downloads.get(promise.download) == before.downloads.get(promise.download)
  }

  claim can_keep(noted, queue, capacity, now)
  claim every after: List<Promise> {
    if honors_all(after, noted, queue, capacity, now) {
      harms_nobody(was, after, asked_for, queue, capacity, now)
    }
  }

  can_still_keep(was, noted, before, queue, capacity, now)
}

proof fn newcomer_pays_least(before: [Turn], after: [Turn], turn: Turn, capacity: Capacity) {
  require replaces(before, after, turn), pays_least(before, capacity)
  require every other in before { other.promise.download != turn.promise.download }
  require turn.share.paid == 0
    or is_room(before, capacity, turn.promise.download, turn.promise.due, :free, turn.booked.free)
  claim pays_least(after, capacity)
}

pub spec fn have_same_deadlines(a: [Promise], b: [Promise]) -> Bool {
  a.size == b.size
    and every at in 0..a.size { a[at].download == b[at].download and a[at].due == b[at].due }
}

pub proof fn shortfalls_are_ignored(
  a: [Promise],
  b: [Promise],
  before: [Promise],
  queue: Queue,
  capacity: Capacity,
) {
  require have_same_deadlines(a, b), keeps_order(before, b)
  claim keeps_order(before, a)
  claim every id: Int {
    every bytes: Int {
      if is_short_by(queue, b, capacity, id, bytes) { is_short_by(queue, a, capacity, id, bytes) }
    }
  }
}

// A limit is the same at every time, so it's enough to add up all of the payer's turns.
proof fn fits_limit(turns: [Turn], turn: Turn, capacity: Capacity) {
  require is_in_order(turns), every supply: Supply { is_within(turns, capacity, supply) }
  claim if turn.fits_lanes(turns, capacity) {
    own = Supply.limit(turn.promise.payer?.key)
    turn.fits_in(turns, capacity)
      == (turn.charge == 0
        or all_others(turns, turn.promise.download, own) + turn.charge
          <= supply_by(capacity, own, turn.promise.due))
  }

  spec own = Supply.limit(turn.promise.payer?.key)
  spec id = turn.promise.download
  spec end = max(turn.promise.due, turns.last()?.promise.due else turn.promise.due)
  others_take_less(turns, id)
  prove others_by(turns, id, own, end) == all_others(turns, id, own)
  prove every time: Moment {
    others_by(turns, id, own, time) <= all_others(turns, id, own)
  }
}

spec fn is_settled(turns: [Turn], queue: Queue, capacity: Capacity, now: Moment) -> Bool {
  is_sound(turns, queue, capacity, now)
    and pays_least(turns, capacity)
    and every turn in turns { turn.has_visitor(queue) }
}

proof fn own_room_fits(turns: [Turn], turn: Turn, queue: Queue, capacity: Capacity, now: Moment) {
  require is_sound(turns, queue, capacity, now), turns.has(turn)
  claim turn.fits_in(turns, capacity) and turn.fits_lanes(turns, capacity)

  others_and_own(turns, turn)
}

proof fn payer_is_ignored(
  before: [Turn],
  after: [Turn],
  turn: Turn,
  next: Turn,
  queue: Queue,
  capacity: Capacity,
) {
  require before.has(turn),
    turns_of(before, turn.promise.download) <= 1,
    replaces(before, after, next)
  require next == Turn {
    ..turn,
    promise: Promise { ..turn.promise, ticket: next.promise.ticket, payer: next.promise.payer },
  }

  claim if pays_least(before, capacity) { pays_least(after, capacity) }
  claim keeps_as_much(before, after, queue, capacity)

  prove every time: Moment {
    booked_by(after, :free, time) == booked_by(before, :free, time)
  }
}

pub spec fn differ_in_permits(before: [Promise], after: [Promise]) -> Bool {
  after.size == before.size
    and every at, was in before { after[at] == Promise { ..was, permit: after[at].permit } }
}

// Whether nothing has changed, but that some visitors have more of their limit left.
pub spec fn only_widens(before: Capacity, after: Capacity) -> Bool {
  identical(after, Capacity { ..before, limits: after.limits })
    and after.limits?.pricing == before.limits?.pricing
    and if before.limits is some(narrow) and after.limits is some(wide) {
      every key: Text { narrow.holds_for(key) <= wide.holds_for(key) }
    }
}

pub proof fn wider_harms_nobody(
  was: [Promise],
  noted: [Promise],
  queue: Queue,
  narrow: Capacity,
  wide: Capacity,
  now: Moment,
) {
  require can_keep(was, queue, narrow, now), differ_in_permits(was, noted)
  claim if only_widens(narrow, wide) { can_keep(noted, queue, wide, now) }
  claim every after: List<Promise> {
    if only_widens(narrow, wide) and honors_all(after, noted, queue, wide, now) {
      makes_nobody_late(was, after, queue, narrow, now)
    }
  }

  if not only_widens(narrow, wide) { return }
  can_still_keep(was, noted, queue, queue, narrow, now)
  prove every supply: Supply {
    every time: Moment {
      promised_by(noted, queue, wide, supply, time)
        == promised_by(noted, queue, narrow, supply, time)
    }
  }
}

pub spec fn differ_in_backers(before: [Promise], after: [Promise]) -> Bool {
  after.size == before.size
    and every at, was in before { after[at] == Promise { ..was, backers: after[at].backers } }
}

pub proof fn backers_are_ignored(
  before: [Promise],
  after: [Promise],
  backed: [Promise],
  queue: Queue,
  capacity: Capacity,
  now: Moment,
) {
  require differ_in_backers(after, backed)
  claim if honors_all(after, before, queue, capacity, now) {
    honors_all(backed, before, queue, capacity, now)
  }
}
