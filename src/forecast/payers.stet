// Who pays for each turn.
part of forecast

// The same promise, for this ticket's return and at its visitor's cost.
fn Promise.passed_to(self, ticket: Int, request: Request) -> Promise {
  Promise { ..self, due: request.back, ticket, payer: Visitor(request.name) }
}

// The tickets for a promised download that are due with it or after it, in that order.
fn Promise.next_tickets(self, queue: Queue) -> List<Int> {
  queue.requests
    .filter_map((ticket, request) => {
      if request.download == @download and request.back >= @due { ticket } else { none }
    })
    .sorted_by(ticket => queue.requests[ticket].back)
}

// Where a turn's ticket was canceled, the visitor that it's now for becomes its payer.
fn change_payers(edit turns: List<Turn>, queue: Queue) {
  for turn in turns.filter(turn => not queue.requests.has(turn.promise.ticket)) {
    ticket = turn.promise.next_tickets(queue).first() else panic("every turn has a visitor")
    put(edit turns, Turn {
      ..turn,
      promise: turn.promise.passed_to(ticket, queue.requests[ticket]),
    })
  }
}
