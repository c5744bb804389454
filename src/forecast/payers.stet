// Who pays for each turn, and whether their limit has room for it.
part of forecast

// Whether its payer's limit has room for it, beside their other files.
fn Turn.can_be_paid(self, turns: [Turn], capacity: Capacity) -> Bool {
  proved require is_in_order(turns), every supply: Supply { is_within(turns, capacity, supply) }
  claim if @fits_lanes(turns, capacity) { result == @fits_in(turns, capacity) }

  proof fits_limit(turns, self, capacity)
  if @charge == 0 { return true }
  payer = @promise.payer else return false
  others = turns.sum(other => {
    if other.promise.download != @promise.download and other.promise.is_paid_by(payer.key) {
      i128(other.charge)
    } else {
      0
    }
  })

  capacity.limits is some(monthly) and others + @charge <= monthly.left_for(payer.key)
}

// Where a turn is no longer for its ticket's return, the visitor that it's now for takes over if
// their limit has room. Otherwise the payer stays, even one who has canceled.
fn change_payers(edit turns: List<Turn>, queue: Queue, capacity: Capacity, now: Moment) {
  proved require is_settled(turns, queue, capacity, now)
  claim is_settled(turns, queue, capacity, now) and keeps_as_much(old turns, turns, queue, capacity)

  booked = copy turns
  for done, turn in booked {
    proof comes_once(booked, done)
    if queue.requests.get(turn.promise.ticket)?.back != turn.promise.due {
      change_payer(edit turns, turn, queue, capacity, now)
    }
  }
}

fn change_payer(edit turns: List<Turn>, turn: Turn, queue: Queue, capacity: Capacity, now: Moment) {
  proved require is_settled(turns, queue, capacity, now), turns.has(turn)
  claim is_settled(turns, queue, capacity, now) and keeps_as_much(old turns, turns, queue, capacity)
  claim changes_only(old turns, turns, turn.promise.download)

  ticket = turn.promise.next_returns(queue).first()?.ticket else panic("every turn has a visitor")
  payer = Visitor(queue.requests[ticket].name)
  var next = Turn { ..turn, promise: Promise { ..turn.promise, ticket, payer } }
  proof own_room_fits(turns, turn, queue, capacity, now)
  if not next.can_be_paid(turns, capacity) { next.promise.payer = turn.promise.payer }
  prove next.fits_in(turns, capacity)
  put(edit turns, next)
  proof stays_sound(old turns, turns, next, queue, capacity, now)
  proof payer_is_ignored(old turns, turns, turn, next, queue, capacity)
}

// The tickets that only their visitor's limit keeps from being in time.
fn find_over_limit(turns: [Turn], queue: Queue, capacity: Capacity, now: Moment) -> Set<Int> {
  proved require is_sound(turns, queue, capacity, now)

  if capacity.limits is none { return Set() }
  dues = Map.of(turns, turn => (turn.promise.download, turn.promise.due))
  Set.of(queue.requests.filter_map((ticket, request) => {
    Request { download, back, .. } = request
    if dues.get(download) is some(due) and due <= back { return none }
    wanted = Promise { download, due: back }.passed_to(ticket, request)
    turn = try offer(turns, wanted, queue, capacity, now)
    if turn.can_be_paid(turns, capacity) { none } else { ticket }
  }))
}
