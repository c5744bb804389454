// Predicts which downloads need daytime data to be ready in time, and when each will be.
//
// Downloads are fetched in the order of their deadlines, but they book the line in the order that
// they were promised. Each promise is first booked as it stood, and all that's changed after that
// has to fit in the room that's left. So no visitor makes another's file late, or makes it use paid
// data.
part forecast/payers, forecast/promise, forecast/rules, forecast/turns, proofs/forecast

import json { Json }
import ./capacity { Capacity, Lane, Volume }
import ./downloads { Queue, Request }
import ./limits { Cost }
import ./tariffs { Tariff }
import ./visitor { Visitor }

// `free` and `paid` add up to the rest of the file. `ready_at` is none if it's beyond the horizon.
pub data Prediction { download: Int, free: Size, paid: Size, ready_at: Moment? }

fn later(a: Moment?, b: Moment?) -> Moment? { max(try a, try b) }

fn time_turns(turns: [Turn], capacity: Capacity, now: Moment) -> List<Prediction> {
  claim result.size == turns.size
  claim every id: Int {
    result.count(prediction => prediction.download == id) == turns_of(turns, id)
  }

  claim every at, turn in turns {
    result[at].download == turn.promise.download
      and result[at].free == turn.share.free
      and result[at].paid == turn.share.paid
  }

  var predictions = List<Prediction>(), free_used = i128(0), paid_used = 0, large_used = 0
  for turn in turns {
    Share { free, paid } = turn.share
    free_done = if free == 0 { now } else { capacity.free.time_to_fetch(free_used + free) }
    paid_done = if paid == 0 { now } else { capacity.paid.time_to_fetch(paid_used + paid) }
    large_done = if turn.booked.large == 0 {
      now
    } else {
      capacity.large.time_to_fetch(large_used + paid)
    }

    ready_at = later(free_done, later(paid_done, large_done))
    predictions.push(Prediction { download: turn.promise.download, free, paid, ready_at })
    free_used += turn.booked.free
    paid_used += turn.booked.paid
    large_used += turn.booked.large
  }

  predictions
}

pub data Forecast {
  predictions: List<Prediction>,  // For each unfinished download of known size, in fetching order.
  // For the downloads that will be in time. Pass these to the next forecast.
  promised: List<Promise>,
  over_limit: Set<Int>,     // The tickets that are late for that reason alone.
  setbacks: List<Promise>,  // The old promises that the line has no room to keep as they stood.
}

fn visitors_by_download(queue: Queue) -> Map<Int, List<Request>> {
  claim are_visitors(result, queue)

  queue.requests.values().group_by(request => request.download)
}

fn return_times(visitors: [Request], from: Moment) -> List<Moment> {
  claim every due in result {
    from <= due and any request in visitors { request.back == due }
  }

  claim every request in visitors {
    if from <= request.back { result.size > 0 and result[0] <= request.back }
  }

  visitors.map(request => request.back).filter(back => back >= from).sorted()
}

// Books each promise as it stood, or for a later visitor if its download has fallen behind.
fn book_promised(queue: Queue, promised: [Promise], capacity: Capacity, now: Moment) -> List<Turn> {
  claim is_sound(result, queue, capacity, now)
  claim if can_keep(promised, queue, capacity, now) {
    are_rebooked(result, promised, queue, capacity)
  }

  var turns = List<Turn>()
  for done, promise in promised {
    invariant if can_keep(promised, queue, capacity, now) {
      are_rebooked(turns, promised[..done], queue, capacity)
    }

    spec before = turns
    proof next_has_room(turns, promised, done, queue, capacity, now)
    book_again(edit turns, promise, queue, capacity, now)
    prove if can_keep(promised, queue, capacity, now) {
      are_rebooked(turns, promised[..done + 1], queue, capacity)
    } by {
      one_more_rebooked(before, turns, promised, done, queue, capacity)
    }
  }

  turns
}

// If it doesn't fit as it stood, the soonest return that fits leaves the fewest visitors late.
fn book_again(
  edit turns: List<Turn>,
  promise: Promise,
  queue: Queue,
  capacity: Capacity,
  now: Moment,
) {
  proved require is_sound(turns, queue, capacity, now)
  claim is_sound(turns, queue, capacity, now)
  claim if promise.has_room(old turns, queue, capacity, now)
      or not is_fetching(queue, promise.download) {
    books_just(old turns, turns, promise, queue, capacity)
  }

  if book(edit turns, promise, queue, capacity, now) { return }
  for next in promise.next_returns(queue) {
    for fallback in promise.fallbacks(next, queue) {
      if book(edit turns, fallback, queue, capacity, now) { return }
    }
  }
}

// The promises whose files weren't booked for the same return, or were free and now pay.
fn setbacks_in(
  turns: [Turn],
  queue: Queue,
  promised: [Promise],
  capacity: Capacity,
) -> List<Promise> {
  booked = Map.of(turns, turn => (turn.promise.download, (turn.promise.due, turn.share.paid)))
  promised.filter(was => {
    if queue.downloads.get(was.download)?.progress.stage is not some(:fetching(_)) { return false }
    (due, paid) = booked.get(was.download) else return true
    due != was.due or paid > 0 and was.shortfall <= capacity.cushion
  })
}

// Just that part of a forecast.
pub fn setbacks(
  queue: Queue,
  promised: [Promise],
  capacity: Capacity,
  now: Moment,
) -> List<Promise> {
  setbacks_in(book_promised(queue, promised, capacity, now), queue, promised, capacity)
}

// If a turn's visitor has canceled or rescheduled, its room goes to their earlier return, or else
// to the next that's later.
fn hand_over(edit turns: List<Turn>, queue: Queue, capacity: Capacity, now: Moment) {
  proved require is_sound(turns, queue, capacity, now)
  claim is_sound(turns, queue, capacity, now)
  claim every turn in turns { turn.has_visitor(queue) }
  claim every was: Promise {
    if is_held(old turns, was, capacity) and was.is_owed(queue, now) {
      is_kept(turns, was, queue, capacity)
    }
  }

  visitors = visitors_by_download(queue)
  booked = copy turns
  for done, turn in booked {
    invariant every other in turns { other.has_visitor(queue) or booked[done..].has(other) }
    invariant every other in booked[done..] { turns.has(other) }

    proof comes_once(booked, done)
    hand_over_one(edit turns, turn, visitors, queue, capacity, now)
  }
}

fn hand_over_one(
  edit turns: List<Turn>,
  turn: Turn,
  visitors: Map<Int, List<Request>>,
  queue: Queue,
  capacity: Capacity,
  now: Moment,
) {
  proved require is_sound(turns, queue, capacity, now),
    turns.has(turn),
    are_visitors(visitors, queue)
  claim is_sound(turns, queue, capacity, now)
    and changes_only(old turns, turns, turn.promise.download)
  claim every other in turns {
    other.promise.download != turn.promise.download or other.has_visitor(queue)
  }

  claim every was: Promise {
    if turn.matches(was, capacity) and turn.promise.due == was.due and was.is_owed(queue, now) {
      is_kept(turns, was, queue, capacity)
    }
  }

  if bring_forward(edit turns, turn, queue, capacity, now) { return }
  promise = turn.promise
  if return_times(visitors[promise.download], promise.due).first() is some(due) {
    prove any _, request in queue.requests {
      request.download == promise.download and request.back == due
    }

    proof later_has_room(turns, turn, due, queue, capacity, now)
    if due == promise.due or book(edit turns, Promise { ..promise, due }, queue, capacity, now) {
      return
    }
  }

  unbook(edit turns, promise.download)
}

// Returns false unless the turn's visitor is now back earlier, and the file can be ready by then.
fn bring_forward(
  edit turns: List<Turn>,
  turn: Turn,
  queue: Queue,
  capacity: Capacity,
  now: Moment,
) -> Bool {
  proved require is_sound(turns, queue, capacity, now), turns.has(turn)
  claim is_sound(turns, queue, capacity, now)
  claim if result {
    any next in turns {
      next.promise.download == turn.promise.download
        and next.promise.due < turn.promise.due
        and next.has_visitor(queue)
        and (next.promise.is_kept_free(capacity) or not turn.promise.is_kept_free(capacity))
        and replaces(old turns, turns, next)
    }
  } else {
    turns == old turns
  }

  was = turn.promise
  request = queue.requests.get(was.ticket) else return false
  if request.download != was.download or request.back >= was.due { return false }
  wanted = Promise { ..was, due: request.back }
  var next = offer(turns, wanted, queue, capacity, now) else return false

  // Someone else may be paying for them, but not for more than before.
  if next.share.paid > turn.share.paid {
    if was.permit is :free_only { return false }
    next.promise.payer = Visitor(request.name)
  }

  if not next.can_be_paid(turns, capacity) { return false }
  put(edit turns, next)
  proof stays_sound(old turns, turns, next, queue, capacity, now)
  true
}

// Gives what's left of the free hours to the promised files that lack some.
fn top_up(edit turns: List<Turn>, ranked: [Turn], queue: Queue, capacity: Capacity, now: Moment) {
  proved require is_sound(turns, queue, capacity, now), is_permutation(ranked, turns)
  proved require every turn in turns { turn.has_visitor(queue) }
  claim is_sound(turns, queue, capacity, now) and pays_least(turns, capacity)
  claim keeps_as_much(old turns, turns, queue, capacity)
  claim every turn in turns { turn.has_visitor(queue) }

  for done, turn in ranked {
    invariant every other in ranked[done..] { turns.has(other) }
    invariant every other in turns {
      other.share.paid == 0
        or is_full_by(turns, capacity, other.promise.due)
        or ranked[done..].has(other)
    }

    proof comes_once(ranked, done)
    top_up_one(edit turns, turn, queue, capacity, now)
  }
}

fn top_up_one(edit turns: List<Turn>, turn: Turn, queue: Queue, capacity: Capacity, now: Moment) {
  proved require is_sound(turns, queue, capacity, now), turns.has(turn)
  claim is_sound(turns, queue, capacity, now)
  claim keeps_as_much(old turns, turns, queue, capacity)
  claim every time: Moment {
    booked_by(turns, :free, time) >= booked_by(old turns, :free, time)
  }

  claim every other in old turns {
    other.promise.download == turn.promise.download or turns.has(other)
  }

  claim every other in turns {
    if other.promise.download == turn.promise.download {
      other.promise.due == turn.promise.due
        and (other.share.paid == 0 or is_full_by(turns, capacity, other.promise.due))
    } else {
      (old turns).has(other)
    }
  }

  proof others_and_own(turns, turn)
  prove every other in turns {
    other.promise.download != turn.promise.download or other == turn
  }

  prove booked_by(turns, :free, turn.promise.due) >= turn.booked.free
  if turn.promise.shortfall == 0 or turn.booked.free == turn.holds.free { return }
  wanted = Promise { ..turn.promise, shortfall: 0 }
  better = offer(turns, wanted, queue, capacity, now) else panic("its own room is still there")
  if better.booked.free <= turn.booked.free { return }
  proof cheaper_fits(turns, turn, better, queue, capacity, now)
  put(edit turns, better)
  proof stays_sound(old turns, turns, better, queue, capacity, now)
}

// Tries the tickets that aren't in time yet, in order. If that moves a shared file to an earlier
// return, it stops and returns true, since promised files have first call on the room that it left.
// `kept_free` gets each file that could have paid for a joiner, and may not.
fn admit(
  edit turns: List<Turn>,
  edit kept_free: Set<Int>,
  queue: Queue,
  capacity: Capacity,
  now: Moment,
) -> Bool {
  proved require is_sound(turns, queue, capacity, now), pays_least(turns, capacity)
  proved require every turn in turns { turn.has_visitor(queue) }
  claim is_sound(turns, queue, capacity, now) and (result or pays_least(turns, capacity))
  claim keeps_as_much(old turns, turns, queue, capacity)
  claim every turn in turns { turn.has_visitor(queue) }

  var promises = Map.of(turns, turn => (turn.promise.download, turn.promise))
  for ticket, request in queue.requests {
    invariant is_sound(turns, queue, capacity, now) and pays_least(turns, capacity)
    invariant keeps_as_much(old turns, turns, queue, capacity)
    invariant every other in turns {
      other.has_visitor(queue) and promises.get(other.promise.download) == other.promise
    }

    Request { download, back, .. } = request
    held: read Promise? = promises.get(download)
    if held is some(promise) and promise.due <= back { continue }
    wanted = Promise {
      download,
      due: back,
      permit: held?.permit else :may_pay,
      backers: held?.backers,
    }.passed_to(ticket, request)

    turn = offer(turns, wanted, queue, capacity, now) else continue
    if not turn.can_be_paid(turns, capacity) { continue }
    if turn.share.paid > 0 and wanted.permit is :free_only {
      kept_free.add(download)
      continue
    }

    spec before = turns
    put(edit turns, turn)
    proof stays_sound(before, turns, turn, queue, capacity, now)
    proof earlier_keeps_as_much(before, turns, turn, queue, capacity)
    if held is not none { return true }
    proof newcomer_pays_least(before, turns, turn, capacity)
    promises[download] = turn.promise
  }

  false
}

// A new deadline makes no difference to a file that stays free, and within the same free hours.
fn Turn.takes_other_room(self, was: Promise, capacity: Capacity) -> Bool {
  @promise.due != was.due and (@share.paid > 0 or @holds.free != capacity.free.bytes_by(was.due))
}

// Sorts the turns by who wins if the line falls short. Promises keep their order, and new ones
// follow by ticket. That includes a joiner's earlier return, and another return for a file whose
// old promise isn't `standing`.
fn rank(
  turns: [Turn],
  queue: Queue,
  promised: [Promise],
  standing: Set<Int>,
  capacity: Capacity,
) -> List<Turn> {
  claim is_permutation(result, turns)
  claim keeps_order(promised, result.map(turn => turn.promise))

  var places = Map<Int, Int>(), tickets = Map<(Int, Moment), Int>()
  for place, promise in promised {
    invariant every id: Int {
      places.get(id) == promised[..place].find_where(other => other.download == id)
    }

    _ = places.get_or_insert(promise.download, place)
  }

  for ticket, request in queue.requests {
    _ = tickets.get_or_insert((request.download, request.back), ticket)
  }

  // Once a file takes other room, one that pays may have all that a later, free file had to spare.
  // It goes behind, or the slightest delay would make the free one pay.
  puts_free_first = turns.any(turn => {
    places.get(turn.promise.download) is some(place)
      and turn.takes_other_room(promised[place], capacity)
  })

  turns.sorted_by(turn => {
    Promise { download, due, .. } = turn.promise
    place = places.get(download) else promised.size
    is_new = promised.get(place) is some(was)
      and if standing.has(download) {
        due < was.due and turn.takes_other_room(was, capacity)
      } else {
        due != was.due
      }

    (
      puts_free_first and turn.share.paid > 0,
      if is_new { promised.size } else { place },
      tickets[(download, due)],
    )
  })
}

pub fn predict(queue: Queue, promised: [Promise], capacity: Capacity, now: Moment) -> Forecast {
  // A download pays only for what won't fit in the free hours, beside the others that are promised.
  claim every prediction in result.predictions {
    prediction.paid == 0
      or is_short_by(queue, result.promised, capacity, prediction.download, prediction.paid)
  }

  // The line has room for all that's promised, and a promise is kept for as long as that's so.
  claim can_keep(result.promised, queue, capacity, now)
  claim if can_keep(promised, queue, capacity, now) {
    honors_all(result.promised, promised, queue, capacity, now)
  }

  claim every promise in result.promised { promise.permit is not :just_asked }

  // A promised file is listed to pay just what its promise says.
  claim every promise in result.promised {
    is_fetching(queue, promise.download) and every prediction in result.predictions {
      if prediction.download == promise.download { prediction.paid == promise.pays(capacity) }
    }
  }

  claim keeps_order(promised, result.promised)

  // Each unfinished download of known size is planned once, for just the bytes that it still needs.
  claim every id: Int {
    result.predictions.count(prediction => prediction.download == id)
      == if is_fetching(queue, id) { 1 } else { 0 }
  }

  claim every prediction in result.predictions {
    prediction.free + prediction.paid == rest_of(queue, prediction.download)
  }

  var turns = book_promised(queue, promised, capacity, now), kept_free = Set<Int>()
  standing = Set.of(turns.map(turn => turn.promise.download))
  set_back = setbacks_in(turns, queue, promised, capacity)
  hand_over(edit turns, queue, capacity, now)
  loop {
    // The line is never overbooked, and each turn is for the return of one of its visitors.
    invariant is_sound(turns, queue, capacity, now)
      and every turn in turns { turn.has_visitor(queue) }
    invariant if can_keep(promised, queue, capacity, now) {
      keeps_all(turns, promised, queue, capacity, now)
    }

    top_up(edit turns, rank(turns, queue, promised, standing, capacity), queue, capacity, now)
    change_payers(edit turns, queue, capacity, now)
    if not admit(edit turns, edit kept_free, queue, capacity, now) { break }
  }

  ranked = rank(turns, queue, promised, standing, capacity)
  in_time = ranked.map(turn => Promise {
    ..turn.promise,
    permit: if kept_free.has(turn.promise.download) { :free_only } else { :may_pay },
  })

  proof promises_match(turns, ranked, promised, in_time, queue, capacity, now)
  prove keeps_order(promised, in_time)
  prove every turn in turns {
    if turn.share.paid > 0 {
      is_short_by(queue, in_time, capacity, turn.promise.download, turn.share.paid)
    }
  } by {
    full_means_short(turns, turn, in_time, queue, capacity, now)
  }

  over_limit = find_over_limit(turns, queue, capacity, now)
  book_the_rest(edit turns, queue, now)
  prove every held in ranked {
    every turn in turns {
      turn.promise.download != held.promise.download or turn == held
    }
  } by {
    is_the_only(turns, held)
  }

  Forecast {
    predictions: time_turns(turns, capacity, now),
    promised: in_time,
    over_limit,
    setbacks: set_back,
  }
}

// Room that a delay has taken from a file should go back to it when the line catches up, and not to
// another that pays. So while the same promises stand, none is put on record with a larger
// shortfall. While the line lags, none gets a smaller one either, or the lag would never be made
// up.
pub fn with_steady_shortfalls(
  before: [Promise],
  after: [Promise],
  is_lagging: Bool,
) -> List<Promise> {
  claim have_same_deadlines(result, after)

  is_same = before.map(was => (was.download, was.due))
    == after.map(promise => (promise.download, promise.due))
  if not is_same { return copy after }
  List.filled_by(after.size, at => Promise {
    ..after[at],
    shortfall: if is_lagging {
      before[at].shortfall
    } else {
      min(before[at].shortfall, after[at].shortfall)
    },
  })
}
