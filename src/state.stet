// All that has to outlast a power cut.
import json { Json }
import time
import ./config { Config }
import ./downloads { Queue }
import ./forecast { Move, Promise }
import ./incoming { Incoming, Outset }
import ./ledger { Ledger }
import ./progress { Progress }
import ./room { Room }
import ./tariffs { Tariff }
import ./visitor { Visitor }

pub data State {
  queue: Queue = Queue.new(),
  ledger: Ledger = Ledger.new(),
  promised: List<Promise> = [],  // From the last forecast.
  room: Room = Room {},
  last_call: Moment? = none,
  stuck_yield_until: Moment = Moment.epoch(),  // Until then, stuck downloads only get an idle line.
  incoming: Incoming? = none,                  // The last call's piece, until that call ends.
}

pub State is Json {
  is_saved = true
  version = 2

  // Each download took all the free hours that it could, for the first visitor that it could serve.
  fn upgrade(take old: StateV1) -> State {
    visitors = old.queue.requests.values().group_by(request => request.download)
    promised = old.promised.filter_map(download => {
      Promise { download, due: try (try visitors.get(download)).map(request => request.back).min() }
    })

    State {
      queue: old.queue,
      ledger: old.ledger,
      promised,
      room: old.room,
      last_call: old.last_call,
      stuck_yield_until: old.stuck_yield_until,
    }
  }
}

data StateV1 {
  queue: Queue = Queue.new(),
  ledger: Ledger = Ledger.new(),
  promised: List<Int> = [],
  room: Room = Room {},
  last_call: Moment? = none,
  stuck_yield_until: Moment = Moment.epoch(),
}

pub StateV1 is Json

pub fn State.promise_for(self, download: Int) -> edit Promise? {
  @promised.first_where(promise => promise.download == download)
}

pub type VisitKind = request | reschedule(ticket: Int) | cancel

// The ticket that the visit gives a return time, by the queue from before it.
fn VisitKind.ticket(self, before: Queue) -> Int? {
  match self {
    :request => before.next_ticket()
    :reschedule(ticket) => ticket
    :cancel => none
  }
}

// The download of the ticket that was made or rescheduled.
pub spec fn State.asked_for(self, before: State, kind: VisitKind) -> Int? {
  match kind {
    :request => @queue.requests.get(before.queue.last_ticket + 1)?.download
    :reschedule(ticket) => @queue.requests.get(ticket)?.download
    :cancel => none
  }
}

// Makes one visitor's change, and tells the next forecast which file may pay for it.
pub fn State.visit<R: Owned, E>(
  edit self,
  kind: VisitKind,
  apply: fn(edit Queue) -> R fails E,
) -> R {
  claim every id, download in (old @queue).downloads {
    if succeeds and download.progress.stage is :fetching(_) and @queue.downloads.has(id) {
      @queue.downloads.get(id) == download
    }
  }

  claim if succeeds and (every was in old @promised { was.permit is not :just_asked }) {
    forecast.notes_just(old @promised, @promised, @asked_for(old self, kind))
  }

  asking = kind.ticket(@queue)
  outcome = apply(edit @queue)
  asked_for: List<Int> = if asking is some(ticket)
      and @queue.requests.get(ticket) is some(request) {
    [request.download]
  } else {
    []
  }

  prove every id: Int { asked_for.has(id) == (@asked_for(old self, kind) == id) }

  note_visit(edit @promised, asked_for)
  outcome
}

// Like `visit`, for when no forecast can be made first.
pub fn State.visit_unplanned<R: Owned, E>(
  edit self,
  kind: VisitKind,
  now: Moment,
  apply: fn(edit Queue) -> R fails E,
) -> R {
  for edit promise in @promised { promise.release_missed_payer(@queue, now) }
  ticket = kind.ticket(@queue) else return @visit(kind, apply)
  move = Move { ticket, was: @queue.requests.get(ticket)?.back }
  outcome = @visit(kind, apply)
  if @queue.requests.get(ticket) is some(request) {
    if edit @promise_for(request.download) is some(promise) { promise.note_move(move) }
  }

  outcome
}

// A larger grant counts as asking again for each of the visitor's late tickets.
pub fn State.grant(edit self, config: Config, today: time.Date, visitor: Visitor, bytes: Size) {
  claim ledger.grants(old @ledger, @ledger, config, today, visitor.key, bytes)
  claim forecast.differ_in_permits(old @promised, @promised)

  month = tariffs.billing_month(config, today)
  is_larger = bytes > @ledger.account(visitor.key).extra(config, month)
  late = @queue.requests.values().filter(request => {
    is_larger
      and Visitor(request.name).key == visitor.key
      and @promised.any(
        promise => promise.download == request.download and request.back < promise.due
      )
  })

  @ledger.grant(today, visitor, bytes)
  note_visit(edit @promised, late.map(request => request.download))
}

fn note_visit(edit promised: List<Promise>, asked_for: [Int]) {
  claim promised.size == old promised.size
  claim every at, was in old promised {
    promised[at] == Promise {
      ..was,
      permit: if asked_for.has(was.download) or was.permit is :just_asked {
        :just_asked
      } else {
        :free_only
      },
    }
  }

  for edit promise in promised {
    if asked_for.has(promise.download) {
      promise.permit = :just_asked
    } else if promise.permit is :may_pay {
      promise.permit = :free_only
    }
  }
}

// A worker that was stopped never ends its call. One that wasn't needs time to store the piece.
const incoming_limit = tariffs.call_limit * 2

// While a piece is on its way, a forecast starts from when it should arrive.
pub fn State.outset(self, now: Moment) -> Outset {
  if @incoming is some(piece)
      and @last_call is some(began)
      and began <= now < began + incoming_limit {
    return Outset { at: max(piece.expected_at, now), piece }
  }

  Outset { at: now }
}

pub fn State.keep_backers(edit self, was: Promise) {
  claim identical(self, State { ..old self, promised: @promised })
  claim forecast.differ_in_backers(old @promised, @promised)

  if edit @promise_for(was.download) is some(promise) { promise.keep_backers(was) }
}

// This holds stuck downloads to a fifteenth of the line's time, where a forecast leaves a tenth.
const yield_factor = 14

// Records how a call went. If a stuck download has come right, the others may have too.
pub fn State.end_call(
  edit self,
  id: Int,
  tariff: Tariff,
  took: Duration,
  now: Moment,
  apply: fn(edit Progress),
) {
  @incoming = none
  had = (@queue.downloads.get(id) else return).progress.have()
  was_stuck = @queue.is_stuck(id)
  @queue.advance(id, apply)

  fetched = @queue.downloads[id].progress.have() - had
  if fetched > 0 {
    if edit @promise_for(id) is some(promise) { promise.note_arrival(fetched, tariff) }
  }

  if was_stuck {
    @stuck_yield_until = if @queue.is_stuck(id) { now + took * yield_factor } else { now }
  }
}

// After a power cut, a computer with a flat battery may start with any old date. That could pass
// for the free hours, or for a month with nothing spent.
pub fn State.is_clock_behind(self, now: Moment) -> Bool { now < (@last_call else now) }

// For when the clock is right, and it was the last call's time that was wrong.
pub fn State.trust_clock(edit self, config: Config, today: time.Date) {
  claim any month: time.YearMonth {
    tariffs.is_in_billing_month(config, today, month)
      and @ledger.total(config, month)
        == (old @ledger).total(config, month) + (old @ledger).total_after(config, month)
  }

  @last_call = none
  @stuck_yield_until = Moment.epoch()
  @ledger.bring_back(config, today)
}
