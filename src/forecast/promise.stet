// What one forecast hands on to the next about a download that will be in time. Besides the promise
// itself, that's whatever happened between the two that the queue doesn't show.
part of forecast

// A download will be ready by `due`, which is the return of the first visitor that it's in time
// for.
pub data Promise {
  download: Int,
  due: Moment,
  shortfall: Volume = 0,  // What the free hours lack to hold the rest of the file and its cushion.
  joiners: Joiners = :may_pay,
  ticket: Int = 0,  // The one that it's planned for, or 0 if an older build didn't save that.
  // There's none if an older build didn't save one, or after `release_missed_payer`.
  payer: Visitor? = none,
  // Its tickets that were made or rescheduled while no forecast could be made, oldest first.
  moves: List<Move>? = none,
  // What it stood on before it was changed during a piece that hasn't arrived, newest first.
  backers: List<Backer>? = none,
}

// Whether a file that's listed for the free hours may start to pay, to be in time for a late
// joiner.
pub type Joiners =
  | may_pay
  | just_joined  // It may, whatever other visitors do before the next forecast.
  | free_only    // It may not, since the room for that would come from another visitor's change.

pub data Move { ticket: Int, was: Moment }

// This visitor was paying to have the file ready by `due`.
pub data Backer { payer: Visitor, due: Moment }

fn Promise.is_paid_by(self, key: Str) -> Bool { @payer is some(payer) and payer.key == key }

fn Promise.has_payer_left(self, queue: Queue) -> Bool {
  not queue.requests.any((_, request) => {
    request.download == @download and @is_paid_by(Visitor(request.name).key)
  })
}

// A payer who has missed their return can't carry the file on to a later one by canceling. A
// forecast would have passed the file on by then, so this is for when none can be made.
pub fn Promise.release_missed_payer(edit self, queue: Queue, now: Moment) {
  if @due < now and not @has_payer_left(queue) { @payer = none }
}

pub fn Promise.note_move(edit self, move: Move) { @moves = (@moves else []) + [move] }

// A forecast counts on the piece that's on its way, so it may pass the file to a payer or a time
// that has no room for that piece again. `was` is its promise from before, to fall back on if it's
// lost.
pub fn Promise.keep_backers(edit self, was: Promise) {
  claim self == Promise { ..old self, backers: @backers }

  payer = was.payer else return
  @backers = if @payer == payer and @due == was.due {
    was.backers
  } else {
    [Backer { payer, due: was.due }] + (was.backers else [])
  }
}

pub fn Promise.note_arrival(edit self, bytes: Int, tariff: Tariff) {
  @backers = none

  // The free hours no longer lack what has been paid for.
  if tariff is :paid(_) { @shortfall = max(@shortfall - bytes, 0) }
}

// A promise that fell behind passes on by the old times, or a new one would get ahead of other
// files.
fn Promise.return_of(self, ticket: Int, request: Request) -> Moment {
  moves = @moves else return request.back
  moves.first_where(move => move.ticket == ticket)?.was else request.back
}

// The tickets for a promised download that are due with it or after it, in that order.
fn Promise.next_tickets(self, queue: Queue) -> List<Int> {
  queue.requests
    .filter_map((ticket, request) => {
      if request.download == @download and @return_of(ticket, request) >= @due {
        ticket
      } else {
        none
      }
    })
    .sorted_by(ticket => @return_of(ticket, queue.requests[ticket]))
}

// The same promise, for this ticket's return and at its visitor's cost.
fn Promise.passed_to(self, ticket: Int, request: Request) -> Promise {
  Promise { ..self, due: @return_of(ticket, request), ticket, payer: Visitor(request.name) }
}
