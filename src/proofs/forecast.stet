// The terms and the lemmas that carry the forecast's claims through its list of turns.
part of forecast

spec fn turns_of(turns: [Turn], id: Int) -> Int { turns.count(turn => turn.promise.download == id) }

spec fn Turn.booked_in(self, supply: Supply) -> Int {
  claim result >= 0

  match supply {
    :free => @booked.free
    :paid => @booked.paid
    :large => @booked.large
    :limit(key) => if @promise.payer?.key == key { Int(@charge) } else { 0 }
  }
}

spec fn Turn.takes_by(self, supply: Supply, time: Moment) -> Int {
  if @promise.due <= time { @booked_in(supply) } else { 0 }
}

// The bytes that are booked for deadlines up to this time.
spec fn booked_by(turns: [Turn], supply: Supply, time: Moment) -> Int {
  turns.sum(turn => turn.takes_by(supply, time))
}

spec fn others_by(turns: [Turn], id: Int, supply: Supply, time: Moment) -> Int {
  turns.sum(turn => if turn.promise.download == id { 0 } else { turn.takes_by(supply, time) })
}

// What the other downloads leave of the line by this time.
spec fn left_by(turns: [Turn], line: Capacity, id: Int, supply: Supply, time: Moment) -> Int {
  line_holds(line, supply, time) - others_by(turns, id, supply, time)
}

spec fn is_in_order(turns: [Turn]) -> Bool {
  every i in 0..turns.size {
    every j in i..turns.size { turns[i].promise.due <= turns[j].promise.due }
  }
}

spec fn Load.is_line_by(self, line: Capacity, due: Moment) -> Bool {
  @free == line_holds(line, :free, due)
    and @paid == line_holds(line, :paid, due)
    and @large == line_holds(line, :large, due)
}

spec fn Turn.is_right(self, queue: Queue, line: Capacity, now: Moment) -> Bool {
  need = rest_of(queue, @promise.download)
  is_fetching(queue, @promise.download)
    and @share.free + @share.paid == need
    and @booked.free == need + line.cushion - @promise.shortfall
    and @booked.paid == (if @share.paid == 0 { 0 } else { @share.paid + line.overhead })
    and @booked.large
      == (if is_large_file(queue, line, @promise.download) { @booked.paid } else { 0 })
    and @charge == charge_for(queue, line, @promise.download, @share.paid)
    and @share.paid == max(need - @booked.free, 0)
    and @holds.is_line_by(line, @promise.due)
    and need <= @holds.free + @holds.paid - line.overhead
    and (@share.paid == 0 or @promise.due <= now + tariffs.horizon and @promise.permit is :may_pay)
}

spec fn is_sound(turns: [Turn], queue: Queue, line: Capacity, now: Moment) -> Bool {
  is_in_order(turns)
    and (every id: Int { turns_of(turns, id) <= 1 })
    and (every turn in turns { turn.is_right(queue, line, now) })
    and every supply: Supply { is_within(turns, line, supply) }
}

spec fn is_within(turns: [Turn], line: Capacity, supply: Supply) -> Bool {
  every time: Moment {
    booked_by(turns, supply, time) <= line_holds(line, supply, time)
  }
}

// Whether `bytes` is just the most that the others leave, by the deadline and by every later time.
spec fn is_room(
  turns: [Turn],
  line: Capacity,
  id: Int,
  due: Moment,
  supply: Supply,
  bytes: Int,
) -> Bool {
  opaque

  (every time: Moment {
    if due <= time { bytes <= left_by(turns, line, id, supply, time) }
  })
    and any time: Moment {
      due <= time and bytes >= left_by(turns, line, id, supply, time)
    }
}

// Whether the free hours are all booked, by this deadline or a later one.
spec fn is_full_by(turns: [Turn], line: Capacity, due: Moment) -> Bool {
  any time: Moment {
    due <= time and booked_by(turns, :free, time) >= line.free.holds_by(time)
  }
}

proof fn room_after_turn(
  turns: [Turn],
  done: Int,
  line: Capacity,
  id: Int,
  due: Moment,
  supply: Supply,
  room: Int,
) {
  require 0 <= done < turns.size, is_in_order(turns)
  require is_room(turns[..done], line, id, due, supply, room)
  claim is_room(
    turns[..done + 1],
    line,
    id,
    due,
    supply,
    if turns[done].promise.download == id or turns[done].booked_in(supply) == 0 {
      room
    } else {
      min(
        room,
        max(line_holds(line, supply, due), line_holds(line, supply, turns[done].promise.due))
          - all_others(turns[..done + 1], id, supply),
      )
    },
  )

  spec last = turns[done]
  spec taken = all_others(turns[..done + 1], id, supply)
  spec from = max(due, last.promise.due)
  line_grows(line, supply)

  prove every time: Moment {
    if from <= time { others_by(turns[..done + 1], id, supply, time) == taken }
  }
}

spec fn all_others(turns: [Turn], id: Int, supply: Supply) -> Int {
  turns.sum(turn => if turn.promise.download == id { 0 } else { turn.booked_in(supply) })
}

proof fn line_grows(line: Capacity, supply: Supply) {
  claim every early: Moment {
    every late: Moment {
      if early <= late {
        0 <= line_holds(line, supply, early) <= line_holds(line, supply, late)
      }
    }
  }
}

// Whether a turn can take the place of any that its download has.
spec fn Turn.fits_in(self, turns: [Turn], line: Capacity) -> Bool {
  every supply: Supply { @fits(turns, line, supply) }
}

spec fn Turn.fits_lanes(self, turns: [Turn], line: Capacity) -> Bool {
  @fits(turns, line, :free) and @fits(turns, line, :paid) and @fits(turns, line, :large)
}

spec fn Turn.fits(self, turns: [Turn], line: Capacity, supply: Supply) -> Bool {
  every time: Moment {
    if @promise.due <= time {
      @booked_in(supply) <= left_by(turns, line, @promise.download, supply, time)
    }
  }
}

proof fn cheaper_fits(
  turns: [Turn],
  turn: Turn,
  better: Turn,
  queue: Queue,
  line: Capacity,
  now: Moment,
) {
  require is_sound(turns, queue, line, now), turns.has(turn)
  require better.is_right(queue, line, now), better.fits_lanes(turns, line)
  require better.promise.download == turn.promise.download, better.promise.due == turn.promise.due
  require better.promise.payer == turn.promise.payer, better.share.paid <= turn.share.paid
  claim better.fits_in(turns, line)

  others_and_own(turns, turn)
  if line.limits is some(monthly) {
    limits.fewer_cost_less(monthly.pricing, better.share.paid, turn.share.paid)
  }
}

spec fn Turn.has_visitor(self, queue: Queue) -> Bool {
  any _, request in queue.requests {
    request.download == @promise.download and request.back == @promise.due
  }
}

spec fn Turn.is_all_free(self, queue: Queue) -> Bool {
  @share.free == rest_of(queue, @promise.download) and @share.paid == 0
}

spec fn are_visitors(visitors: Map<Int, List<Request>>, queue: Queue) -> Bool {
  (every _, request in queue.requests {
    visitors.get(request.download) is some(group) and group.has(request)
  })
    and every id, group in visitors {
      every visitor in group {
        any _, request in queue.requests { request.download == id and request.back == visitor.back }
      }
    }
}

spec fn pays_least(turns: [Turn], line: Capacity) -> Bool {
  every turn in turns {
    turn.share.paid == 0 or is_full_by(turns, line, turn.promise.due)
  }
}

// A download that's being fetched has one turn, or is waiting for one among the late.
spec fn is_planned(queue: Queue, turns: [Turn], late: [(Size, Int)], id: Int) -> Bool {
  turns_of(turns, id) + late.count(waiting => waiting.1 == id)
    == if is_fetching(queue, id) { 1 } else { 0 }
}

proof fn others_and_own(turns: [Turn], turn: Turn) {
  require turns.has(turn), turns_of(turns, turn.promise.download) <= 1
  claim every supply: Supply {
    every time: Moment {
      booked_by(turns, supply, time)
        == others_by(turns, turn.promise.download, supply, time) + turn.takes_by(supply, time)
    }
  }
}

proof fn full_means_short(
  turns: [Turn],
  turn: Turn,
  in_time: [Promise],
  queue: Queue,
  line: Capacity,
  now: Moment,
) {
  require is_sound(turns, queue, line, now), turns.has(turn), turn.has_visitor(queue)
  require turn.share.paid > 0, is_full_by(turns, line, turn.promise.due)
  require every time: Moment {
    others_by(turns, turn.promise.download, :free, time)
      <= demand(queue, in_time, turn.promise.download, line.cushion, time)
  }

  claim is_short_by(queue, in_time, line, turn.promise.download, turn.share.paid)

  others_and_own(turns, turn)
}

spec fn replaces(before: [Turn], after: [Turn], turn: Turn) -> Bool {
  download = turn.promise.download
  is_in_order(after)
    and after.has(turn)
    and (every other in before { other.promise.download == download or after.has(other) })
    and (every other in after {
      if other.promise.download == download { other == turn } else { before.has(other) }
    })
    and (every id: Int {
      turns_of(after, id) == if id == download { 1 } else { turns_of(before, id) }
    })
    and every supply: Supply {
      every time: Moment {
        booked_by(after, supply, time)
          == others_by(before, download, supply, time) + turn.takes_by(supply, time)
      }
    }
}

proof fn stays_sound(
  before: [Turn],
  after: [Turn],
  turn: Turn,
  queue: Queue,
  line: Capacity,
  now: Moment,
) {
  require is_sound(before, queue, line, now), replaces(before, after, turn)
  require turn.is_right(queue, line, now), turn.fits_in(before, line)
  claim is_sound(after, queue, line, now)

  others_take_less(before, turn.promise.download)
}

proof fn promises_match(
  turns: [Turn],
  ranked: [Turn],
  promised: [Promise],
  in_time: [Promise],
  queue: Queue,
  line: Capacity,
  now: Moment,
) {
  require is_sound(turns, queue, line, now),
    is_permutation(ranked, turns),
    in_time.size == ranked.size
  require every at, turn in ranked {
    in_time[at] == Promise { ..turn.promise, permit: in_time[at].permit }
  }

  claim every id: Int {
    every time: Moment {
      others_by(turns, id, :free, time) <= demand(queue, in_time, id, line.cushion, time)
    }
  }

  claim can_keep(in_time, queue, line, now)
  claim if keeps_all(turns, promised, queue, line, now) {
    honors_all(in_time, promised, queue, line, now)
  }

  prove every turn in ranked { turn.is_right(queue, line, now) }
  prove every id: Int {
    in_time.count(promise => promise.download == id) == turns_of(ranked, id)
  }

  prove every supply: Supply {
    every time: Moment {
      promised_by(in_time, queue, line, supply, time) == booked_by(ranked, supply, time)
    }
  }

  prove every id: Int {
    every time: Moment {
      others_by(ranked, id, :free, time) <= demand(queue, in_time, id, line.cushion, time)
    }
  }
}

proof fn comes_once(turns: [Turn], at: Int) {
  require 0 <= at < turns.size, turns_of(turns, turns[at].promise.download) <= 1
  claim every earlier in turns[..at] { earlier.promise.download != turns[at].promise.download }
  claim every later in turns[at + 1..] { later.promise.download != turns[at].promise.download }
}

// Whether a turn has all that was promised, apart from the deadline.
spec fn Turn.matches(self, was: Promise, line: Capacity) -> Bool {
  @promise.download == was.download
    and @promise.pays(line) <= was.pays(line)
    and (@promise.is_kept_free(line) or not was.is_kept_free(line))
}

spec fn is_held(turns: [Turn], was: Promise, line: Capacity) -> Bool {
  any turn in turns { turn.matches(was, line) and turn.promise.due == was.due }
}

spec fn Turn.keeps(self, was: Promise, queue: Queue, line: Capacity) -> Bool {
  @promise.honors(was, queue, line) and (@promise.is_kept_free(line) or not was.is_kept_free(line))
}

spec fn is_kept(turns: [Turn], was: Promise, queue: Queue, line: Capacity) -> Bool {
  any turn in turns { turn.keeps(was, queue, line) }
}

spec fn keeps_all(
  turns: [Turn],
  promised: [Promise],
  queue: Queue,
  line: Capacity,
  now: Moment,
) -> Bool {
  every was in promised {
    if was.is_owed(queue, now) { is_kept(turns, was, queue, line) }
  }
}

spec fn keeps_as_much(before: [Turn], after: [Turn], queue: Queue, line: Capacity) -> Bool {
  every was: Promise {
    if is_kept(before, was, queue, line) { is_kept(after, was, queue, line) }
  }
}

spec fn Promise.has_room(self, turns: [Turn], queue: Queue, line: Capacity, now: Moment) -> Bool {
  is_fetching(queue, @download)
    and (@pays(line) == 0 or @due <= now + tariffs.horizon)
    and every supply: Supply {
      every time: Moment {
        if @due <= time {
          @takes_by(queue, line, supply, @due) <= left_by(turns, line, @download, supply, time)
        }
      }
    }
}

spec fn Turn.is_just(self, wanted: Promise, queue: Queue, line: Capacity) -> Bool {
  @matches(wanted, line) and every supply: Supply {
    @booked_in(supply) == wanted.takes_by(queue, line, supply, wanted.due)
  }
}

// Whether the turns are these promises as they stood, and no more.
spec fn are_rebooked(turns: [Turn], promised: [Promise], queue: Queue, line: Capacity) -> Bool {
  (every was in promised {
    if is_fetching(queue, was.download) { is_held(turns, was, line) }
  })
    and every supply: Supply {
      every time: Moment {
        booked_by(turns, supply, time) <= promised_by(promised, queue, line, supply, time)
      }
    }
}

proof fn next_has_room(
  turns: [Turn],
  promised: [Promise],
  at: Int,
  queue: Queue,
  line: Capacity,
  now: Moment,
) {
  require 0 <= at < promised.size
  claim if can_keep(promised, queue, line, now)
      and are_rebooked(turns, promised[..at], queue, line)
      and is_fetching(queue, promised[at].download) {
    promised[at].has_room(turns, queue, line, now)
  }
}

proof fn others_take_less(turns: [Turn], id: Int) {
  claim every supply: Supply {
    every time: Moment {
      others_by(turns, id, supply, time) <= booked_by(turns, supply, time)
    }
  }
}

// What `book` leaves, for a promise that has room or needs none.
spec fn books_just(
  before: [Turn],
  after: [Turn],
  wanted: Promise,
  queue: Queue,
  line: Capacity,
) -> Bool {
  if not is_fetching(queue, wanted.download) { return after == before }
  any turn in after {
    turn.promise.due == wanted.due
      and turn.is_just(wanted, queue, line)
      and replaces(before, after, turn)
  }
}

proof fn one_more_rebooked(
  before: [Turn],
  after: [Turn],
  promised: [Promise],
  at: Int,
  queue: Queue,
  line: Capacity,
) {
  require 0 <= at < promised.size,
    promised.count(promise => promise.download == promised[at].download) <= 1
  require are_rebooked(before, promised[..at], queue, line),
    books_just(before, after, promised[at], queue, line)
  claim are_rebooked(after, promised[..at + 1], queue, line)

  spec id = promised[at].download
  others_take_less(before, id)
}

proof fn later_has_room(
  turns: [Turn],
  turn: Turn,
  due: Moment,
  queue: Queue,
  line: Capacity,
  now: Moment,
) {
  require is_sound(turns, queue, line, now), turns.has(turn)
  claim if turn.promise.due <= due <= now + tariffs.horizon {
    Promise { ..turn.promise, due }.has_room(turns, queue, line, now)
  }

  others_and_own(turns, turn)
}

// Whether every other download has just the turn that it had.
spec fn changes_only(before: [Turn], after: [Turn], id: Int) -> Bool {
  (every turn in before { turn.promise.download == id or after.has(turn) })
    and every turn in after { turn.promise.download == id or before.has(turn) }
}

proof fn earlier_keeps_as_much(
  before: [Turn],
  after: [Turn],
  turn: Turn,
  queue: Queue,
  line: Capacity,
) {
  require replaces(before, after, turn), turn.has_visitor(queue)
  require every held in before {
    if held.promise.download == turn.promise.download {
      turn.promise.due < held.promise.due
        and (turn.promise.is_kept_free(line) or not held.promise.is_kept_free(line))
    }
  }

  claim keeps_as_much(before, after, queue, line)
}

proof fn is_the_only(turns: [Turn], turn: Turn) {
  require turns.has(turn), turns_of(turns, turn.promise.download) <= 1
  claim every other in turns {
    other.promise.download != turn.promise.download or other == turn
  }
}

// Promises still fit after a change to the queue that gives none of their files more to fetch.
proof fn can_still_keep(
  was: [Promise],
  promised: [Promise],
  before: Queue,
  after: Queue,
  line: Capacity,
  now: Moment,
) {
  require can_keep(was, before, line, now), differ_in_permits(was, promised)
  require every promise in was {
    not after.downloads.has(promise.download)
      or after.downloads.get(promise.download) == before.downloads.get(promise.download)
  }

  claim can_keep(promised, after, line, now)

  prove every id: Int {
    promised.count(promise => promise.download == id)
      == was.count(promise => promise.download == id)
  }
}

pub spec fn notes_just(before: [Promise], noted: [Promise], asked_for: Int?) -> Bool {
  noted.size == before.size and every at, was in before {
    noted[at]
      == Promise { ..was, permit: if asked_for == was.download { :just_asked } else { :free_only } }
  }
}

// After a visit the promises can still be kept, and any forecast that honors them harms nobody.
pub proof fn only_asked_for_pays(
  was: [Promise],
  noted: [Promise],
  asked_for: Int?,
  before: Queue,
  queue: Queue,
  line: Capacity,
  now: Moment,
) {
  require can_keep(was, before, line, now), notes_just(was, noted, asked_for)
  require every promise in was {
    not queue.downloads.has(promise.download)
      or queue.downloads.get(promise.download) == before.downloads.get(promise.download)
  }

  claim can_keep(noted, queue, line, now)
  claim every after: List<Promise> {
    if honors_all(after, noted, queue, line, now) {
      harms_nobody(was, after, asked_for, queue, line, now)
    }
  }

  can_still_keep(was, noted, before, queue, line, now)
}

proof fn newcomer_pays_least(before: [Turn], after: [Turn], turn: Turn, line: Capacity) {
  require replaces(before, after, turn), pays_least(before, line)
  require every other in before { other.promise.download != turn.promise.download }
  require turn.share.paid == 0
    or is_room(before, line, turn.promise.download, turn.promise.due, :free, turn.booked.free)
  claim pays_least(after, line)
}

pub spec fn have_same_deadlines(a: [Promise], b: [Promise]) -> Bool {
  a.size == b.size
    and every at in 0..a.size { a[at].download == b[at].download and a[at].due == b[at].due }
}

pub proof fn shortfalls_are_ignored(
  a: [Promise],
  b: [Promise],
  before: [Promise],
  queue: Queue,
  line: Capacity,
) {
  require have_same_deadlines(a, b), keeps_order(before, b)
  claim keeps_order(before, a)
  claim every id: Int {
    every bytes: Int {
      if is_short_by(queue, b, line, id, bytes) { is_short_by(queue, a, line, id, bytes) }
    }
  }
}

// A limit is the same at every time, so it's enough to add up all of the payer's turns.
proof fn fits_limit(turns: [Turn], turn: Turn, line: Capacity) {
  require is_in_order(turns), every supply: Supply { is_within(turns, line, supply) }
  claim if turn.fits_lanes(turns, line) {
    own = Supply.limit(turn.promise.payer?.key)
    turn.fits_in(turns, line)
      == (turn.charge == 0
        or all_others(turns, turn.promise.download, own) + turn.charge
          <= line_holds(line, own, turn.promise.due))
  }

  spec own = Supply.limit(turn.promise.payer?.key)
  spec id = turn.promise.download
  spec end = max(turn.promise.due, turns.last()?.promise.due else turn.promise.due)
  others_take_less(turns, id)
  prove others_by(turns, id, own, end) == all_others(turns, id, own)
  prove every time: Moment {
    others_by(turns, id, own, time) <= all_others(turns, id, own)
  }
}

spec fn is_settled(turns: [Turn], queue: Queue, line: Capacity, now: Moment) -> Bool {
  is_sound(turns, queue, line, now)
    and pays_least(turns, line)
    and every turn in turns { turn.has_visitor(queue) }
}

proof fn own_room_fits(turns: [Turn], turn: Turn, queue: Queue, line: Capacity, now: Moment) {
  require is_sound(turns, queue, line, now), turns.has(turn)
  claim turn.fits_in(turns, line) and turn.fits_lanes(turns, line)

  others_and_own(turns, turn)
}

proof fn payer_is_ignored(
  before: [Turn],
  after: [Turn],
  turn: Turn,
  next: Turn,
  queue: Queue,
  line: Capacity,
) {
  require before.has(turn),
    turns_of(before, turn.promise.download) <= 1,
    replaces(before, after, next)
  require next == Turn {
    ..turn,
    promise: Promise { ..turn.promise, ticket: next.promise.ticket, payer: next.promise.payer },
  }

  claim if pays_least(before, line) { pays_least(after, line) }
  claim keeps_as_much(before, after, queue, line)

  prove every time: Moment {
    booked_by(after, :free, time) == booked_by(before, :free, time)
  }
}

pub spec fn differ_in_permits(before: [Promise], after: [Promise]) -> Bool {
  after.size == before.size
    and every at, was in before { after[at] == Promise { ..was, permit: after[at].permit } }
}

// Whether nothing has changed, but that some visitors have more of their limit left.
pub spec fn only_widens(before: Capacity, after: Capacity) -> Bool {
  identical(after, Capacity { ..before, limits: after.limits })
    and after.limits?.pricing == before.limits?.pricing
    and if before.limits is some(narrow) and after.limits is some(wide) {
      every key: Text { narrow.holds_for(key) <= wide.holds_for(key) }
    }
}

pub proof fn wider_harms_nobody(
  was: [Promise],
  noted: [Promise],
  queue: Queue,
  narrow: Capacity,
  wide: Capacity,
  now: Moment,
) {
  require can_keep(was, queue, narrow, now), differ_in_permits(was, noted)
  claim if only_widens(narrow, wide) { can_keep(noted, queue, wide, now) }
  claim every after: List<Promise> {
    if only_widens(narrow, wide) and honors_all(after, noted, queue, wide, now) {
      makes_nobody_late(was, after, queue, narrow, now)
    }
  }

  if not only_widens(narrow, wide) { return }
  can_still_keep(was, noted, queue, queue, narrow, now)
  prove every supply: Supply {
    every time: Moment {
      promised_by(noted, queue, wide, supply, time)
        == promised_by(noted, queue, narrow, supply, time)
    }
  }

  prove can_keep(noted, queue, wide, now)
}

pub spec fn differ_in_backers(before: [Promise], after: [Promise]) -> Bool {
  after.size == before.size
    and every at, was in before { after[at] == Promise { ..was, backers: after[at].backers } }
}

pub proof fn backers_are_ignored(
  before: [Promise],
  after: [Promise],
  backed: [Promise],
  queue: Queue,
  line: Capacity,
  now: Moment,
) {
  require differ_in_backers(after, backed)
  claim if honors_all(after, before, queue, line, now) {
    honors_all(backed, before, queue, line, now)
  }
}
