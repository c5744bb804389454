// The terms and the lemmas that carry the forecast's claims through its list of turns.
part of forecast

spec fn is_in_order(turns: [Turn]) -> Bool {
  every i in 0..turns.size {
    every j in i..turns.size { turns[i].due <= turns[j].due }
  }
}

// The free bytes that are booked for deadlines up to this time.
spec fn booked_by(turns: [Turn], time: Moment) -> Int {
  turns.sum(turn => if turn.due <= time { turn.booked.free } else { 0 })
}

spec fn spares_all_it_can(turns: [Turn], free: Lane) -> Bool {
  every turn in turns {
    turn.spare.free >= free.holds_by(turn.due) - booked_by(turns, turn.due)
  }
}

spec fn paid_for(turns: [Turn], id: Int) -> Int {
  turns.sum(turn => if turn.download == id { turn.share.paid } else { 0 })
}

spec fn turns_of(turns: [Turn], id: Int) -> Int { turns.count(turn => turn.download == id) }

spec fn planned_for(turns: [Turn], id: Int) -> Int {
  turns.sum(turn => if turn.download == id { turn.share.free + turn.share.paid } else { 0 })
}

spec fn adds_turn(before: [Turn], after: [Turn], download: Int, need: Int) -> Bool {
  every id: Int {
    turns_of(after, id) == turns_of(before, id) + (if id == download { 1 } else { 0 })
      and planned_for(after, id)
        == planned_for(before, id) + (if id == download { need } else { 0 })
  }
}

// Once a download has been considered, it has one turn or is waiting for one among the late.
spec fn is_planned(
  queue: Queue,
  turns: [Turn],
  late: [(Size, Int)],
  id: Int,
  is_considered: Bool,
) -> Bool {
  places = turns_of(turns, id) + late.count(waiting => waiting.1 == id)
  bytes = planned_for(turns, id) + late.sum(waiting => if waiting.1 == id { waiting.0 } else { 0 })
  if is_considered {
    places == 1 and bytes == rest_of(queue, id)
  } else {
    places == 0 and bytes == 0
  }
}

spec fn pays_fairly(queue: Queue, promised: [Int], line: Capacity, id: Int, bytes: Int) -> Bool {
  bytes == 0
    or promised.has(id) and is_short_by(queue, promised_before(promised, id), line, id, bytes)
}

proof fn later_promise_is_behind(promised: [Int], last: Int, id: Int) {
  claim if promised.has(id) {
    promised_before(promised + [last], id) == promised_before(promised, id)
  }

  claim if not promised.has(last) { promised_before(promised + [last], last) == promised }
}

proof fn each_turn_is_right(queue: Queue, in_time: [Int], capacity: Capacity, turns: [Turn]) {
  require every id: Int { is_planned(queue, turns, [], id, is_fetching(queue, id)) }
  require every id: Int {
    pays_fairly(queue, in_time, capacity, id, paid_for(turns, id))
  }

  claim every turn in turns {
    turn.share.free + turn.share.paid == rest_of(queue, turn.download)
  }

  claim every turn in turns {
    pays_fairly(queue, in_time, capacity, turn.download, turn.share.paid)
  }
}
