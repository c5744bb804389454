// Chooses the next call to the helper, and charges it to the allowance.
import time
import zone { Zone }
import ./capacity { Capacity }
import ./config { Config, Speed }
import ./downloads { Queue }
import ./forecast { Forecast, Prediction, Promise }
import ./incoming { Incoming }
import ./ledger { Purpose }
import ./limits { Limits }
import ./link { Link }
import ./state { State }
import ./tariffs { Tariff }
import ./visitor { Visitor }

// With a length of 0, it only asks for the file's size and version.
pub data Call {
  download: Int,
  link: Link,
  offset: Size,
  length: Size,
  speed: Speed,
  tariff: Tariff,
  ends_by: Moment,
}

// How long it takes at its speed.
pub fn Call.duration(self) -> Duration { Duration.from_ms((@length * 1000).ceil_div(@speed)) }

fn Call.piece(self, now: Moment) -> Incoming {
  paid = if @tariff is :free { 0 } else { @length }
  Incoming { download: @download, free: @length - paid, paid, expected_at: now + @duration() }
}

// A call that could be made now.
data Job { download: Int, length: Size }

fn limits_at(state: State, config: Config, local: Zone, now: Moment) -> Limits? {
  month = tariffs.billing_month(config, local.to_local(now).date)
  limits.find(config, state.ledger, month, state.room, now)
}

// The worker loses seconds with nothing going wrong. It's asleep as a window opens, looks up sizes
// and waits out a piece that came early. A file that only just fits would lose its promise for
// that, though each piece wins some back from the tenth that a forecast leaves. So a forecast may
// count this many seconds as still to come.
const max_lag = 30
type Lag = Int where 0 <= it <= max_lag

// The line as if its current or next window had begun `lag` seconds sooner.
fn line_at(state: State, config: Config, local: Zone, now: Moment, lag: Lag) -> Capacity {
  var windows = tariffs.windows(config, local, now)
  if edit windows.first() is some(window) { window.start -= 1s * lag }
  line = capacity.estimate(config, windows, state.ledger, state.room)
  Capacity { ..line, limits: limits_at(state, config, local, now) }
}

// The fewest seconds that undo the most setbacks. Any more would go to newcomers.
fn least_lag(setbacks: [Promise], now: Moment, setbacks_with: fn(Lag) -> List<Promise>) -> Lag {
  if setbacks.all(promise => promise.due <= now) { return 0 }
  hopeless = setbacks_with(max_lag).size
  if hopeless >= setbacks.size { return 0 }
  var least: Lag = 0, fewest = setbacks.size
  for lag in 1..=max_lag {
    left = Set.of(setbacks_with(lag).map(promise => promise.download))

    // It takes nine seconds to win one back, and a forecast rounds one away.
    made_up_at = now + 9s * (lag - 1)
    too_soon =
      setbacks.count(promise => promise.due <= made_up_at and not left.has(promise.download))
    if left.size + too_soon < fewest { (least, fewest) = (lag, left.size + too_soon) }
    if left.size <= hopeless { break }
  }

  least
}

data Plan { lag: Lag, line: Capacity, forecast: Forecast }

fn make_plan(
  queue: Queue,
  promised: [Promise],
  state: State,
  config: Config,
  local: Zone,
  now: Moment,
) -> Plan {
  claim identical(result.line, line_at(state, config, local, now, result.lag))
  claim identical(result.forecast, forecast.predict(queue, promised, result.line, now))

  line = line_at(state, config, local, now, 0)
  predicted = forecast.predict(queue, promised, line, now)
  lag = least_lag(predicted.setbacks, now, lag => {
    forecast.setbacks(queue, promised, line_at(state, config, local, now, lag), now)
  })

  if lag == 0 { return Plan { lag, line, forecast: predicted } }
  longer = line_at(state, config, local, now, lag)
  Plan { lag, line: longer, forecast: forecast.predict(queue, promised, longer, now) }
}

// The plan between two calls.
fn plan_now(state: State, config: Config, local: Zone, now: Moment) -> Plan {
  claim identical(result.forecast, forecast.predict(state.queue, state.promised, result.line, now))

  make_plan(state.queue, state.promised, state, config, local, now)
}

fn outlook(state: State, config: Config, local: Zone, now: Moment) -> Forecast {
  plan_now(state, config, local, now).forecast
}

// The plan for when this piece has arrived.
fn plan_after(piece: Incoming, state: State, config: Config, local: Zone) -> Plan {
  claim identical(result.forecast, outlook_after(piece, state, result.line))

  promised = piece.promises_after(state.promised)
  make_plan(piece.queue_after(state.queue), promised, state, config, local, piece.expected_at)
}

// The same forecast, on a given line.
fn outlook_after(piece: Incoming, state: State, line: Capacity) -> Forecast {
  claim forecast.can_keep(result.promised, piece.queue_after(state.queue), line, piece.expected_at)

  promised = piece.promises_after(state.promised)
  forecast.predict(piece.queue_after(state.queue), promised, line, piece.expected_at)
}

// The forecast that visitors see, at any moment.
pub fn listing(state: State, config: Config, local: Zone, now: Moment) -> Forecast {
  claim result.promised
    == plan_after(state.incoming_at(now), state, config, local).forecast.promised

  piece = state.incoming_at(now)
  var listed = plan_after(piece, state, config, local).forecast
  for edit plan in listed.predictions { plan = piece.prediction_before(plan) }
  listed
}

// The list can promise a file before the worker's next call puts that on record. So a visitor's
// change records the promises on both sides of it, or a late file that it revives could get ahead.
pub fn change_queue<R: Owned, E>(
  edit state: State,
  config: Config?,
  local: Zone,
  now: Moment,
  apply: fn(edit Queue) -> R fails E,
  rescheduled: Int? = none,
) -> R {
  claim if succeeds and config is some(settings) and not state.is_clock_behind(now) {
    piece = (old state).incoming_at(now)
    line = plan_after(piece, old state, settings, local).line
    forecast.harms_nobody(
      outlook_after(piece, old state, line).promised,
      piece.promises_after(state.promised),
      state.asked_for(old state, rescheduled),
      piece.queue_after(state.queue),
      line,
      piece.expected_at,
    )
  }

  settings = config else return state.visit_unplanned(apply, rescheduled, now)
  if state.is_clock_behind(now) { return state.visit_unplanned(apply, rescheduled, now) }
  piece = state.incoming_at(now)
  backed = state.promise_for(piece.download)
  Plan { line, forecast: listed, .. } = plan_after(piece, state, settings, local)
  state.promised = piece.promises_before(listed.promised)
  spec before = state
  spec was = piece.promises_after(state.promised)
  prove was == outlook_after(piece, old state, line).promised
  prove every promise in state.promised { promise.joiners is not :just_joined }
  outcome = state.visit(apply, rescheduled)
  spec noted = piece.promises_after(state.promised)
  spec joined = state.asked_for(old state, rescheduled)
  prove forecast.notes_just(before.promised, state.promised, joined)
  prove forecast.notes_just(was, noted, joined)
  proof forecast.can_still_keep(
    was,
    noted,
    piece.queue_after(before.queue),
    piece.queue_after(state.queue),
    line,
    piece.expected_at,
  )
  spec visited = state
  state.promised = piece.promises_before(outlook_after(piece, state, line).promised)
  prove piece.promises_after(state.promised) == outlook_after(piece, visited, line).promised
  proof forecast.only_joined_pays(
    outlook_after(piece, old state, line).promised,
    noted,
    piece.promises_after(state.promised),
    joined,
    piece.queue_after(state.queue),
    line,
    piece.expected_at,
  )
  spec planned = state
  state.keep_backers(backed)
  prove forecast.differ_in_backers(
    piece.promises_after(planned.promised),
    piece.promises_after(state.promised),
  )
  proof forecast.backers_are_ignored(
    outlook_after(piece, old state, line).promised,
    piece.promises_after(planned.promised),
    piece.promises_after(state.promised),
    joined,
    piece.queue_after(state.queue),
    line,
    piece.expected_at,
  )
  outcome
}

// Like a visitor's change, it records the promises on both sides of it.
pub fn grant(
  edit state: State,
  config: Config,
  local: Zone,
  now: Moment,
  visitor: Visitor,
  bytes: Size,
) {
  // A grant that's no smaller than the one that it replaces makes nobody late.
  claim if not state.is_clock_behind(now)
      and bytes >= (old state).ledger.granted_to(
        visitor.key,
        config,
        tariffs.billing_month(config, local.to_local(now).date),
      ) {
    piece = (old state).incoming_at(now)
    line = plan_after(piece, old state, config, local).line
    forecast.makes_nobody_late(
      outlook_after(piece, old state, line).promised,
      piece.promises_after(state.promised),
      piece.queue_after(state.queue),
      line,
      piece.expected_at,
    )
  }

  today = local.to_local(now).date
  if state.is_clock_behind(now) { return state.grant(config, today, visitor, bytes) }
  piece = state.incoming_at(now)
  backed = state.promise_for(piece.download)
  plan = plan_after(piece, state, config, local)
  var line = take plan.line
  state.promised = piece.promises_before(plan.forecast.promised)
  spec was = piece.promises_after(state.promised)
  prove was == outlook_after(piece, old state, line).promised
  spec narrower = line
  state.grant(config, today, visitor, bytes)
  line.limits = limits_at(state, config, local, piece.expected_at)
  spec noted = piece.promises_after(state.promised)
  prove if bytes
      >= (old state).ledger.granted_to(visitor.key, config, tariffs.billing_month(config, today)) {
    forecast.only_widens(narrower, line)
  }

  state.promised = piece.promises_before(outlook_after(piece, state, line).promised)
  proof forecast.wider_harms_nobody(
    was,
    noted,
    piece.promises_after(state.promised),
    piece.queue_after(state.queue),
    narrower,
    line,
    piece.expected_at,
  )
  spec planned = state
  state.keep_backers(backed)
  prove forecast.differ_in_backers(
    piece.promises_after(planned.promised),
    piece.promises_after(state.promised),
  )
  proof forecast.backers_are_ignored(
    was,
    piece.promises_after(planned.promised),
    piece.promises_after(state.promised),
    none,
    piece.queue_after(state.queue),
    narrower,
    piece.expected_at,
  )
}

// By day, a size has to be of use to a visitor who is still to return.
fn due_lookups(queue: Queue, tariff: Tariff, now: Moment) -> List<Job> {
  claim every job in result { job.length == 0 }

  waiting = queue.requests.values().filter(request => {
    progress = queue.downloads[request.download].progress
    progress.stage is :size_unknown
      and progress.is_due(now)
      and (tariff is :free or now < request.back)
  })

  waiting
    .sorted_by(request => (queue.downloads[request.download].progress.failures, request.back))
    .map(request => Job { download: request.download, length: 0 })
}

// A lookup's overhead comes out of the allowance, and the promised files may need all that's left.
fn can_spare_lookup(state: State, config: Config, local: Zone, now: Moment) -> Bool {
  var charged = copy state
  charged.ledger.charge(config, local.to_local(now).date, config.overhead.bytes, :small)
    and outlook(charged, config, local, now).promised == outlook(state, config, local, now).promised
}

// The most that a call may fetch now. It's less for a large file that has come up to the reserve.
data Longest { piece: Size, large_piece: Size, small_file: Size } where large_piece <= piece

// Returns none if not even a lookup can be paid for.
fn longest_now(state: State, config: Config, tariff: Tariff, speed: Speed) -> Longest? {
  var piece = capacity.piece_size(speed), large_piece = piece
  if tariff is :paid(month) {
    overhead = config.overhead.bytes
    piece = min(piece, try Size.of(state.ledger.left(config, month) - overhead))
    large_piece = min(piece, max(state.ledger.left_for_large(config, month) - overhead, 0))
  }

  Longest { piece, large_piece, small_file: config.small_file.bytes }
}

fn due_piece(queue: Queue, download: Int, wanted: Size, longest: Longest, now: Moment) -> Job? {
  progress = queue.downloads[download].progress
  limit = if progress.is_large(longest.small_file) { longest.large_piece } else { longest.piece }
  length = min(wanted, progress.piece_size(limit))
  if length > 0 and progress.is_due(now) { Job { download, length } } else { none }
}

fn due_pieces(
  queue: Queue,
  predicted: [Prediction],
  tariff: Tariff,
  longest: Longest,
  now: Moment,
) -> List<Job> {
  claim every job in result { job.length <= longest.piece }
  claim every job in result {
    tariff is :free or any prediction in predicted {
      prediction.download == job.download and job.length <= prediction.paid
    }
  }

  claim if result.is_empty() and tariff is :free and longest.large_piece > 0 {
    every prediction in predicted {
      prediction.free + prediction.paid == 0
        or not queue.downloads[prediction.download].progress.is_due(now)
    }
  }

  // If those who were promised the free hours can't use them, they go to bytes that would be paid.
  paid = predicted.filter_map(plan => { due_piece(queue, plan.download, plan.paid, longest, now) })
  if tariff is :paid(_) { return paid }
  predicted.filter_map(plan => due_piece(queue, plan.download, plan.free, longest, now)) + paid
}

// Takes the first job that isn't stuck, unless the stuck ones before it are owed a turn.
fn next_job(state: State, jobs: [Job], now: Moment) -> Job? {
  claim if result is some(job) { jobs.has(job) } else { jobs.is_empty() }

  healthy = jobs.find_where(job => not state.queue.is_stuck(job.download))
  if healthy is some(at) and (at == 0 or now < state.stuck_yield_until) { return jobs[at] }
  jobs[..healthy else jobs.size].min_by(
    job => state.queue.downloads[job.download].progress.failures
  )
}

fn choose(
  state: State,
  predicted: [Prediction],
  is_lagging: Bool,
  config: Config,
  local: Zone,
  now: Moment,
) -> Call? {
  claim if result is some(call) and call.tariff is :paid(_) and call.length > 0 {
    any plan in predicted { plan.download == call.download and call.length <= plan.paid }
  }

  claim if result is none and may_use_free_hours(state, config, local, now) {
    every plan in predicted {
      plan.free + plan.paid == 0 or not state.queue.downloads[plan.download].progress.is_due(now)
    }
  }

  window = copy try tariffs.windows(config, local, now).first()
  if window.start > now { return none }
  tariff = window.tariff
  speed = try state.room.speed_at(config, now)
  longest = try longest_now(state, config, tariff, speed)

  var lookups = due_lookups(state.queue, tariff, now)
  if tariff is :paid(_)
      and not lookups.is_empty()
      and predicted.any(plan => plan.paid > 0)
      and not can_spare_lookup(state, config, local, now) {
    lookups.clear()
  }

  // A lookup only adds to a lag.
  pieces = due_pieces(state.queue, predicted, tariff, longest, now)
  jobs = if is_lagging { pieces + lookups } else { lookups + pieces }
  Job { download: id, length } = try next_job(state, jobs, now)
  download = state.queue.downloads[id]
  Call {
    download: id,
    link: download.link,
    offset: download.progress.have(),
    length,
    speed,
    tariff,
    ends_by: now + tariffs.call_limit,
  }
}

fn purpose_of(call: Call, state: State, config: Config) -> Purpose {
  progress = state.queue.downloads[call.download].progress
  if not progress.is_large(config.small_file.bytes) { return :small }
  promise = state.promised.first_where(promise => promise.download == call.download)
  :large(promise?.payer else panic("a file only gets paid data for a visitor's return"))
}

pub spec fn Call.is_paid_and_large(self, queue: Queue, config: Config) -> Bool {
  @tariff is :paid(_)
    and queue.downloads.get(@download)?.progress.stage is some(:fetching(partial))
    and partial.edition.size > config.small_file.bytes
}

pub spec fn Call.is_charged_fairly(
  self,
  before: State,
  after: State,
  config: Config,
  day: time.Date,
) -> Bool {
  cost = @length + config.overhead.bytes
  any promise in after.promised {
    promise.download == @download
      and promise.payer is some(payer)
      and ledger.pays_for_large(before.ledger, after.ledger, config, day, cost, payer.key)
  }
}

spec fn may_use_free_hours(state: State, config: Config, local: Zone, now: Moment) -> Bool {
  tariffs.windows(config, local, now).first() is some(window)
    and window.start <= now
    and window.tariff is :free
    and state.room.speed_at(config, now) is not none
    and not state.is_clock_behind(now)
}

// Returns none if there's nothing to do for now. Save the state before making the call.
pub fn begin_call(edit state: State, config: Config, local: Zone, now: Moment) -> Call? {
  // A call is only labeled free in the free hours, and otherwise with the month that pays for it.
  // That holds from a minute before it starts until a minute after it has to be over.
  claim if result is some(call) and tariffs.is_in_calendar(now) {
    call.ends_by == now + 1m and tariffs.lasts(config, local, call.tariff, now - 1m, now + 2m)
  }

  // No call starts earlier than the last one did, as it could by a clock that has gone back.
  claim if result is not none {
    state.last_call == now and now >= ((old state).last_call else now)
  } else {
    state.last_call == (old state).last_call
  }

  // A paid call is on the ledger in full, and today's billing month is still within its allowance.
  claim if result is some(call) and call.tariff is :paid(_) {
    ledger.pays_for(
      (old state).ledger,
      state.ledger,
      config,
      local.to_local(now).date,
      call.length + config.overhead.bytes,
    )
  }

  // Only a paid call for a large file counts against a visitor or the reserve. It's charged in full
  // to the file's payer, and takes neither past their limit.
  claim if result is some(call) and call.is_paid_and_large((old state).queue, config) {
    call.is_charged_fairly(old state, state, config, local.to_local(now).date)
  } else {
    ledger.spares_visitors((old state).ledger, state.ledger, config)
  }

  // By day, a download gets no more than the forecast says that it has to pay for.
  claim if result is some(call) and call.tariff is :paid(_) and call.length > 0 {
    any prediction in plan_now(old state, config, local, now).forecast.predictions {
      prediction.download == call.download and call.length <= prediction.paid
    }
  }

  // So a file that's listed for the free hours gets no paid bytes at all.
  claim if result is some(call) and call.tariff is :paid(_) {
    every prediction in plan_now(old state, config, local, now).forecast.predictions {
      prediction.download != call.download or call.length <= prediction.paid
    }
  }

  // Whatever the forecast says, bytes are only paid for if the free hours are that many short.
  claim if result is some(call) and call.tariff is :paid(_) and call.length > 0 {
    forecast.is_short_by(
      state.queue,
      state.promised,
      plan_now(old state, config, local, now).line,
      call.download,
      call.length,
    )
  }

  // The free hours aren't left idle while any file has a piece that could be fetched.
  claim if result is none and may_use_free_hours(old state, config, local, now) {
    every _, download in state.queue.downloads {
      (download.progress.remaining() else 0) == 0 or not download.progress.is_due(now)
    }
  }

  claim if result is not none { forecast.keeps_order((old state).promised, state.promised) }

  // While the room is busy, a call keeps to the slower speed in the settings, and asks for no more
  // than 15 seconds of it.
  claim if result is some(call)
      and state.room.people >= config.busy_people
      and now < state.room.until {
    call.speed <= min(config.busy_speed?.bytes else config.speed.bytes / 5, config.speed.bytes)
      and call.length <= min(15 * call.speed, 16_000_000)
  }

  claim ledger.keeps_charges((old state).ledger, state.ledger)

  if state.is_clock_behind(now) { return none }
  Plan { lag, line, forecast: planned } = plan_now(state, config, local, now)
  Forecast { predictions, promised, .. } = planned
  prove identical(planned, forecast.predict(state.queue, state.promised, line, now))
  prove forecast.keeps_order((old state).promised, promised)
  prove every id: Int { predictions.count(plan => plan.download == id) <= 1 }
  state.incoming = none  // There's only one worker, so any that's still on record was cut off.
  state.promised = forecast.without_setbacks(state.promised, promised, lag > 0)
  proof forecast.shortfalls_are_ignored(
    state.promised,
    promised,
    (old state).promised,
    state.queue,
    line,
  )
  prove every id, download in state.queue.downloads {
    if download.progress.stage is :fetching(_) {
      predictions.count(plan => plan.download == id) == 1
    }
  }

  prove every plan in predictions {
    if state.queue.downloads.get(plan.download)?.progress.stage is some(:fetching(partial)) {
      plan.free + plan.paid == partial.edition.size - partial.have
    }
  }

  prove may_use_free_hours(state, config, local, now)
    == may_use_free_hours(old state, config, local, now)
  call = try choose(state, predictions, lag > 0, config, local, now)
  if call.tariff is :paid(_) {
    prove every plan in predictions { plan.download != call.download or call.length <= plan.paid }
    cost = call.length + config.overhead.bytes
    purpose = purpose_of(call, state, config)
    if not state.ledger.charge(config, local.to_local(now).date, cost, purpose) { return none }
  }

  state.last_call = now
  if call.length > 0 { state.incoming = call.piece(now) }
  call
}
