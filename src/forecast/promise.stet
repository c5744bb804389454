// What one forecast hands on to the next about a download that will be in time. Besides the promise
// itself, that's whatever happened between the two that the queue doesn't show.
part of forecast

// A download will be ready by `due`, which is the return of the first visitor that it's in time
// for.
pub data Promise {
  download: Int,
  due: Moment,
  shortfall: Volume = 0,  // What the free hours lack to hold the rest of the file and its cushion.
  permit: PayPermit = :may_pay,
  ticket: Int = 0,  // The one that it's planned for, or 0 if an older build didn't save that.
  // There's none if an older build didn't save one, or after `release_missed_payer`.
  payer: Visitor? = none,
  // Its tickets that were made or rescheduled while no forecast could be made, oldest first.
  moves: List<Move>? = none,
  // What it stood on before it was changed during a piece that hasn't arrived, newest first.
  backers: List<Backer>? = none,
}

// Whether a file that's listed for the free hours may start to pay, to serve a late ticket.
pub type PayPermit =
  | may_pay
  // It may, whatever other visitors do before the next forecast. A request, a reschedule and a late
  // visitor's larger grant all count as asking for the file.
  | just_asked
  // It may not, since the room for that would come from another visitor's change.
  | free_only

// state.json keeps the names from when only a joiner could ask.
pub Promise is Json { permit as "joiners" }
pub PayPermit is Json { just_asked as "just_joined" }

// `was` is the ticket's old return time, or none if the ticket is new.
pub data Move { ticket: Int, was: Moment? }

// In state.json, a new ticket's old time is written as the epoch.
pub data SavedMove { ticket: Int, was: Moment }

pub Move is StandIn {
  fn stand_in(self) -> SavedMove { SavedMove { ticket: @ticket, was: @was else Moment.epoch() } }

  fn from_stand_in(take saved: SavedMove) -> Move? {
    Move { ticket: saved.ticket, was: if saved.was == Moment.epoch() { none } else { saved.was } }
  }
}

// This visitor was paying to have the file ready by `due`.
pub data Backer { payer: Visitor, due: Moment }

fn Promise.is_paid_by(self, key: Str) -> Bool { @payer is some(payer) and payer.key == key }

fn Promise.has_payer_left(self, queue: Queue) -> Bool {
  not queue.requests.any((_, request) => {
    request.download == @download and @is_paid_by(Visitor(request.name).key)
  })
}

// A payer who has missed their return can't carry the file on to a later one by canceling. A
// forecast would have passed the file on by then, so this is for when none can be made.
pub fn Promise.release_missed_payer(edit self, queue: Queue, now: Moment) {
  if @due < now and not @has_payer_left(queue) { @payer = none }
}

pub fn Promise.note_move(edit self, move: Move) { @moves = (@moves else []) + [move] }

// A forecast counts on the piece that's on its way, so it may pass the file to a payer or a time
// that has no room for that piece again. `was` is its promise from before, to fall back on if it's
// lost.
pub fn Promise.keep_backers(edit self, was: Promise) {
  claim self == Promise { ..old self, backers: @backers }

  payer = was.payer else return
  @backers = if @payer == payer and @due == was.due {
    was.backers
  } else {
    [Backer { payer, due: was.due }] + (was.backers else [])
  }
}

pub fn Promise.note_arrival(edit self, bytes: Int, tariff: Tariff) {
  @backers = none

  // The free hours no longer lack what has been paid for.
  if tariff is :paid(_) { @shortfall = max(@shortfall - bytes, 0) }
}

// A promise that fell behind passes on by the old times, and never to a new ticket, or that visitor
// would get ahead of other files.
fn Promise.return_of(self, ticket: Int, request: Request) -> Moment? {
  moves = @moves else return request.back
  if moves.first_where(move => move.ticket == ticket) is some(move) {
    move.was
  } else {
    request.back
  }
}

data Return { ticket: Int, due: Moment }

// The returns of a promised download's visitors that are due with it or after it, in that order.
fn Promise.next_returns(self, queue: Queue) -> List<Return> {
  queue.requests
    .filter_map((ticket, request) => {
      if request.download != @download { return none }
      due = try @return_of(ticket, request)
      if due >= @due { Return { ticket, due } } else { none }
    })
    .sorted_by(next => next.due)
}

// The same promise, for this ticket and at its visitor's cost.
fn Promise.passed_to(self, ticket: Int, request: Request) -> Promise {
  Promise { ..self, ticket, payer: Visitor(request.name) }
}

// The ways to serve a return when the promise no longer fits as it stood, best first.
fn Promise.fallbacks(self, next: Return, queue: Queue) -> List<Promise> {
  claim every way in result { way.download == @download }

  put_off = Promise { ..self, due: next.due }
  passed = put_off.passed_to(next.ticket, queue.requests[next.ticket])
  var ways = List<Promise>()

  // A payer who has canceled goes on paying. That comes first, since the visitor's limit may be
  // promised to files that aren't booked yet. `change_payers` sees later if they have room.
  if @has_payer_left(queue) { ways.push(put_off) }

  // The usual way is for the visitor to pay for their own return.
  ways.push(passed)

  // A backer only pays if the visitor can't, and for no earlier return than they were paying for.
  for Backer { payer, due } in @backers else [] {
    if due <= next.due { ways.push(Promise { ..passed, payer }) }
  }

  ways
}
