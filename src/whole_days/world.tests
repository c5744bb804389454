// The tests in this folder play whole days against a model of the helper, with no files or
// processes. This is the telecenter that they share.
import time
import zone { Zone }
import ../config { Amount, Config }
import ../downloads { Queue }
import ../forecast { Forecast, Prediction }
import ../incoming { Outset }
import ../planner { Plan }
import ../progress { Edition, Piece }
import ../samples { hour, link, march, slow_config }
import ../schedule { Call }
import ../state { State, VisitKind }
import ../tariffs
import ../visitor { Visitor }
import ../visits

// A download's next calls fail this many times, and each takes this long.
pub data Fault { times: Int, takes: Duration }

pub data World {
  config: Config,
  now: Moment,
  delivers: Bool = false,  // The worker does, and a whole file then gives up its cushion.
  state: State = State {},
  sizes: Map<Int, Size> = Map(),
  faults: Map<Int, Fault> = Map(),
  paid: Map<Int, Int> = Map(),
  finished: Map<Int, Moment> = Map(),
}

// A night of ten minutes keeps a test quick, and makes the files compete. It brings in 378 kB.
pub fn short_night_config(allowance: Size, overhead: Size = 0) -> Config {
  Config {
    ..slow_config(allowance, overhead),
    free_until: time.TimeOfDay { ..hour(0), minute: 10 },
  }
}

// It's 23:40 before a short night, and the allowance renews before the second.
pub fn short_nights(allowance: Size) -> World {
  config = Config { ..short_night_config(allowance), renews_on: 3 }
  World { config, now: march(1, 23h + 40m), delivers: true }
}

// A line of 250 kB a second at 09:00, with the usual overhead. A piece is 3.75 MB.
pub fn morning(allowance: Size) -> World {
  config = Config { ..slow_config(allowance, overhead: 10_000), speed: Amount { bytes: 250_000 } }
  World { config, now: march(1, 9h), delivers: true }
}

// A file of 9 MB takes three calls, and so costs 9,030,000 bytes.
pub fn limited(limit: Size, allowance: Size = 100_000_000) -> World {
  var world = morning(allowance)
  world.config.visitor_limit = Amount { bytes: limit }
  world
}

// The first file is listed for the free hours. Its joiner is late, since the second has the
// allowance.
pub fn with_late_joiner() -> World {
  var world = short_nights(allowance: 100_000)
  world.ask_with_size(100_000, march(2, 9h))
  world.ask_with_size(100_000, march(1, 23h + 50m))
  world.join(1, march(1, 23h + 50m))
  expect world.payments() == [(1, 0), (2, 100_000)]
  world
}

// Each visit may come while the settings are broken, so that no forecast can be made for it.
fn World.visit<R: Owned>(
  edit self,
  kind: VisitKind,
  has_settings: Bool,
  apply: fn(edit Queue) -> R,
) -> R {
  config = if has_settings { @config } else { none }
  visits.change_queue(edit @state, config, Zone.new_utc(), @now, kind, apply)
}

// Asks for a new file. The worker has yet to look up its size.
pub fn World.ask(edit self, size: Size, back: Moment, name: Str = "Ana") {
  file = link("{@sizes.size}")
  ticket = @visit(:request, has_settings: true, (edit queue) => queue.request(name, file, back))
  @sizes[ticket] = size
}

pub fn World.learn_size(edit self, id: Int) {
  samples.learn_size(edit @state.queue, id, @sizes[id])
}

pub fn World.ask_with_size(edit self, size: Size, back: Moment, name: Str = "Ana") {
  @ask(size, back, name)
  @learn_size(@sizes.keys().max() else panic("it was just added"))
}

pub fn World.join(edit self, id: Int, back: Moment, name: Str = "Ana", has_settings: Bool = true) {
  file = @state.queue.downloads[id].link
  _ = @visit(:request, has_settings, (edit queue) => queue.request(name, file, back))
}

pub fn World.cancel(edit self, ticket: Int, has_settings: Bool = true) {
  name = copy @state.queue.requests.get(ticket)?.name else "Ana"
  _ = @visit(:cancel, has_settings, (edit queue) => queue.cancel(ticket, name))
}

pub fn World.reschedule(edit self, ticket: Int, back: Moment, has_settings: Bool = true) {
  name = copy @state.queue.requests[ticket].name
  _ = @visit(
    :reschedule(ticket),
    has_settings,
    (edit queue) => queue.reschedule(ticket, name, back),
  )
}

// Puts the list's promises on record, by a visit that changes nothing.
pub fn World.record_promises(edit self) {
  @visit(:cancel, has_settings: true, _ => {})
}

pub fn World.grant(edit self, name: Str, bytes: Size) {
  visits.grant(edit @state, @config, Zone.new_utc(), @now, Visitor(name), bytes)
}

pub fn World.begin(edit self) -> Call? {
  schedule.begin_call(edit @state, @config, Zone.new_utc(), @now)
}

pub fn World.begin_piece(edit self) -> Call { @begin() else panic("a piece is due") }

pub fn World.answer(edit self, call: Call) {
  took = Duration.from_ms(call.length * 1000 / call.speed)
  @now += took
  edition = Edition { size: @sizes[call.download], version: "v1" }
  piece = Piece { edition, offset: call.offset, bytes: List.filled(call.length, u8(0)) }
  now = @now
  @state.end_call(
    call.download,
    call.tariff,
    took,
    now,
    (edit progress) => progress.add(piece, now),
  )
  if call.tariff is :paid(_) { @paid.get_or_insert(call.download, 0) += call.length }
  if call.offset + call.length == edition.size {
    @finished[call.download] = now
    if @delivers {
      @state.queue.advance(call.download, (edit progress) => progress.mark_ready(now))
    }
  }
}

pub fn World.refuse(edit self, call: Call, takes: Duration) {
  @now += takes
  now = @now
  @state.end_call(
    call.download,
    call.tariff,
    takes,
    now,
    (edit progress) => progress.note_failure(now),
  )
}

pub fn World.fail_call(edit self) -> Call? {
  call = try @begin()
  @refuse(call, 0s)
  call
}

// The call fails, or the worker is killed. Either way it's about to try again.
pub fn World.lose(edit self, call: Call, is_killed: Bool) {
  if not is_killed { @refuse(call, 0s) }
  @now += 30s
  @state.incoming = none
}

pub fn World.serve(edit self, call: Call) {
  fault = @faults.get(call.download) else return @answer(call)
  if fault.times == 0 { return @answer(call) }
  @faults[call.download].times -= 1
  @refuse(call, fault.takes)
}

// Plays the worker. With no `gap` it loses no time at all. With one it's like the real worker: it
// takes that long between two calls, and looks for work every five seconds while it's idle.
pub fn World.run_until(edit self, end: Moment, gap: Duration? = none) {
  while @now < end {
    if @begin() is some(call) {
      @serve(call)
      @now += gap else 0s
      continue
    }

    windows = tariffs.windows(@config, Zone.new_utc(), @now)
    idle = min(end, windows.first_where(window => window.start > @now)?.start else end) - @now
    @now += if gap is none { idle } else { 5s * idle.ms().ceil_div(5000) }
  }
}

// The plan that the worker would make for a call now.
pub fn World.plan(self) -> Plan {
  planner.make_plan(@state, @config, Zone.new_utc(), Outset { at: @now })
}

pub fn World.listing(self) -> Forecast { planner.listing(@state, @config, Zone.new_utc(), @now) }

pub fn World.spent(self) -> Int {
  @state.ledger.spent(@config, time.YearMonth { year: 2027, month: 3 })
}

// All that each visitor has been charged, by their key.
pub fn World.charges(self) -> List<(Text, Int)> {
  @state.ledger.accounts
    .map((key, account) => (Text(key), account.charges.values().sum(bytes => Int(bytes))))
    .filter(charge => charge.1 > 0)
    .sorted()
}

pub fn World.was_ready_for(self, ticket: Int) -> Bool {
  request = @state.queue.requests[ticket]
  @finished.get(request.download) is some(at) and at <= request.back
}

// The prediction for each ticket whose unfinished file should be ready by its return. This goes by
// the time alone, so it includes a ticket that's only lucky, and has no promise.
pub fn World.predictions_before_return(self) -> Map<Int, Prediction> {
  var listed = Map<Int, Prediction>()
  for prediction in @listing().predictions {
    ready = prediction.ready_at else continue
    for ticket, request in @state.queue.requests {
      if request.download == prediction.download and ready <= request.back {
        listed[ticket] = prediction
      }
    }
  }

  listed
}

// The tickets that the list shows as finished in time, or as expected with no warning.
pub fn World.tickets_not_late(self) -> List<Int> {
  (expected, over) = (@predictions_before_return(), @over_limit())
  @state.queue.requests.keys().filter(ticket => {
    @was_ready_for(ticket) or expected.has(ticket) and not over.has(ticket)
  })
}

// Whether the forecast has set aside the hours and the data for this ticket's return.
pub fn World.has_room_promised(self, ticket: Int) -> Bool {
  request = @state.queue.requests.get(ticket) else return false
  @listing().promised
    .any(promise => promise.download == request.download and promise.due <= request.back)
}

// What each ticket that's in time is listed to pay.
pub fn World.payments(self) -> List<(Int, Int)> {
  @predictions_before_return().map((ticket, prediction) => (ticket, Int(prediction.paid))).sorted()
}

pub fn World.over_limit(self) -> List<Int> { @listing().over_limit.keys() }

// The worker does as the list says. A file only pays more if that gets it to a visitor who was
// late.
pub fn World.check_worker(edit self) {
  listed = @predictions_before_return()
  @paid.clear()
  @run_until(march(4, 9h))
  for ticket, prediction in listed {
    expect @finished.get(prediction.download) is some(at)
      and at <= @state.queue.requests[ticket].back
    has_caught_up = @state.queue.requests.any((other, request) => {
      request.download == prediction.download
        and not listed.has(other)
        and @finished[prediction.download] <= request.back
    })

    if not has_caught_up {
      expect (@paid.get(prediction.download) else 0) <= prediction.paid
    }
  }
}
