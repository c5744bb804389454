// Chooses the next call to the helper, and charges it to the allowance.
import time
import zone { Zone }
import ./capacity
import ./config { Config, Speed }
import ./downloads { Queue }
import ./forecast { Forecast, Prediction }
import ./incoming { Incoming, Outset }
import ./ledger { Purpose }
import ./link { Link }
import ./planner { Plan }
import ./state { State }
import ./tariffs { Tariff }

// With a length of 0, it only asks for the file's size and version.
pub data Call {
  download: Int,
  link: Link,
  offset: Size,
  length: Size,
  speed: Speed,
  tariff: Tariff,
  ends_by: Moment,
}

// How long it takes at its speed.
pub fn Call.duration(self) -> Duration { Duration.from_ms((@length * 1000).ceil_div(@speed)) }

fn Call.piece(self, now: Moment) -> Incoming {
  paid = if @tariff is :free { 0 } else { @length }
  Incoming { download: @download, free: @length - paid, paid, expected_at: now + @duration() }
}

// A call that could be made now.
data Job { download: Int, length: Size }

// By day, a size has to be of use to a visitor who is still to return.
fn due_lookups(queue: Queue, tariff: Tariff, now: Moment) -> List<Job> {
  claim every job in result { job.length == 0 }

  waiting = queue.requests.values().filter(request => {
    progress = queue.downloads[request.download].progress
    progress.stage is :size_unknown
      and progress.is_due(now)
      and (tariff is :free or now < request.back)
  })

  waiting
    .sorted_by(request => (queue.downloads[request.download].progress.failures, request.back))
    .map(request => Job { download: request.download, length: 0 })
}

// A lookup's overhead comes out of the allowance, and the promised files may need all that's left.
fn can_spare_lookup(state: State, config: Config, local: Zone, now: Moment) -> Bool {
  outset = Outset { at: now }
  var charged = copy state
  charged.ledger.charge(config, local.to_local(now).date, config.overhead.bytes, :small)
    and planner.make_plan(charged, config, local, outset).forecast.promised
      == planner.make_plan(state, config, local, outset).forecast.promised
}

// The most that a call may fetch now. It's less for a large file that has come up to the reserve.
data Longest { piece: Size, large_piece: Size, small_file: Size } where large_piece <= piece

// Returns none if not even a lookup can be paid for.
fn longest_now(state: State, config: Config, tariff: Tariff, speed: Speed) -> Longest? {
  var piece = capacity.piece_size(speed), large_piece = piece
  if tariff is :paid(month) {
    overhead = config.overhead.bytes
    piece = min(piece, try Size.of(state.ledger.left(config, month) - overhead))
    large_piece = min(piece, max(state.ledger.left_for_large(config, month) - overhead, 0))
  }

  Longest { piece, large_piece, small_file: config.small_file.bytes }
}

fn due_piece(queue: Queue, download: Int, wanted: Size, longest: Longest, now: Moment) -> Job? {
  progress = queue.downloads[download].progress
  limit = if progress.is_large(longest.small_file) { longest.large_piece } else { longest.piece }
  length = min(wanted, progress.piece_size(limit))
  if length > 0 and progress.is_due(now) { Job { download, length } } else { none }
}

fn due_pieces(
  queue: Queue,
  predicted: [Prediction],
  tariff: Tariff,
  longest: Longest,
  now: Moment,
) -> List<Job> {
  claim every job in result { job.length <= longest.piece }
  claim every job in result {
    tariff is :free or any prediction in predicted {
      prediction.download == job.download and job.length <= prediction.paid
    }
  }

  claim if result.is_empty() and tariff is :free and longest.large_piece > 0 {
    every prediction in predicted {
      prediction.free + prediction.paid == 0
        or not queue.downloads[prediction.download].progress.is_due(now)
    }
  }

  // If those who were promised the free hours can't use them, they go to bytes that would be paid.
  paid = predicted.filter_map(prediction => {
    due_piece(queue, prediction.download, prediction.paid, longest, now)
  })

  if tariff is :paid(_) { return paid }
  predicted.filter_map(
    prediction => due_piece(queue, prediction.download, prediction.free, longest, now)
  ) + paid
}

// Takes the first job that isn't stuck, unless the stuck ones before it are owed a turn.
fn next_job(state: State, jobs: [Job], now: Moment) -> Job? {
  claim if result is some(job) { jobs.has(job) } else { jobs.is_empty() }

  healthy = jobs.find_where(job => not state.queue.is_stuck(job.download))
  if healthy is some(at) and (at == 0 or now < state.stuck_yield_until) { return jobs[at] }
  jobs[..healthy else jobs.size].min_by(
    job => state.queue.downloads[job.download].progress.failures
  )
}

fn choose(
  state: State,
  predicted: [Prediction],
  is_lagging: Bool,
  config: Config,
  local: Zone,
  now: Moment,
) -> Call? {
  claim if result is some(call) and call.tariff is :paid(_) and call.length > 0 {
    any prediction in predicted {
      prediction.download == call.download and call.length <= prediction.paid
    }
  }

  claim if result is none and may_use_free_hours(state, config, local, now) {
    every prediction in predicted {
      prediction.free + prediction.paid == 0
        or not state.queue.downloads[prediction.download].progress.is_due(now)
    }
  }

  window = copy try tariffs.windows(config, local, now).first()
  if window.start > now { return none }
  tariff = window.tariff
  speed = try state.room.speed_at(config, now)
  longest = try longest_now(state, config, tariff, speed)

  var lookups = due_lookups(state.queue, tariff, now)
  if tariff is :paid(_)
      and not lookups.is_empty()
      and predicted.any(prediction => prediction.paid > 0)
      and not can_spare_lookup(state, config, local, now) {
    lookups.clear()
  }

  // A lookup only adds to a lag.
  pieces = due_pieces(state.queue, predicted, tariff, longest, now)
  jobs = if is_lagging { pieces + lookups } else { lookups + pieces }
  Job { download: id, length } = try next_job(state, jobs, now)
  download = state.queue.downloads[id]
  Call {
    download: id,
    link: download.link,
    offset: download.progress.have(),
    length,
    speed,
    tariff,
    ends_by: now + tariffs.call_limit,
  }
}

fn purpose_of(call: Call, state: State, config: Config) -> Purpose {
  progress = state.queue.downloads[call.download].progress
  if not progress.is_large(config.small_file.bytes) { return :small }
  promise = state.promise_for(call.download)
  :large(promise?.payer else panic("a file only gets paid data for a visitor's return"))
}

pub spec fn Call.is_paid_and_large(self, queue: Queue, config: Config) -> Bool {
  @tariff is :paid(_)
    and queue.downloads.get(@download)?.progress.stage is some(:fetching(partial))
    and partial.edition.size > config.small_file.bytes
}

pub spec fn Call.is_charged_fairly(
  self,
  before: State,
  after: State,
  config: Config,
  day: time.Date,
) -> Bool {
  cost = @length + config.overhead.bytes
  any promise in after.promised {
    promise.download == @download
      and promise.payer is some(payer)
      and ledger.pays_for_large(before.ledger, after.ledger, config, day, cost, payer.key)
  }
}

spec fn may_use_free_hours(state: State, config: Config, local: Zone, now: Moment) -> Bool {
  tariffs.windows(config, local, now).first() is some(window)
    and window.start <= now
    and window.tariff is :free
    and state.room.speed_at(config, now) is not none
    and not state.is_clock_behind(now)
}

// Returns none if there's nothing to do for now. Save the state before making the call.
pub fn begin_call(edit state: State, config: Config, local: Zone, now: Moment) -> Call? {
  // A call is only labeled free in the free hours, and otherwise with the month that pays for it.
  // That holds from a minute before it starts until a minute after it has to be over.
  claim if result is some(call) and tariffs.is_in_calendar(now) {
    call.ends_by == now + 1m and tariffs.lasts(config, local, call.tariff, now - 1m, now + 2m)
  }

  // No call starts earlier than the last one did, as it could by a clock that has gone back.
  claim if result is not none {
    state.last_call == now and now >= ((old state).last_call else now)
  } else {
    state.last_call == (old state).last_call
  }

  // A paid call is on the ledger in full, and today's billing month is still within its allowance.
  claim if result is some(call) and call.tariff is :paid(_) {
    ledger.pays_for(
      (old state).ledger,
      state.ledger,
      config,
      local.to_local(now).date,
      call.length + config.overhead.bytes,
    )
  }

  // Only a paid call for a large file counts against a visitor or the reserve. It's charged in full
  // to the file's payer, and takes neither past their limit.
  claim if result is some(call) and call.is_paid_and_large((old state).queue, config) {
    call.is_charged_fairly(old state, state, config, local.to_local(now).date)
  } else {
    ledger.spares_visitors((old state).ledger, state.ledger, config)
  }

  // By day, a download gets no more than the forecast says that it has to pay for.
  claim if result is some(call) and call.tariff is :paid(_) and call.length > 0 {
    plan = planner.make_plan(old state, config, local, Outset { at: now })
    any prediction in plan.forecast.predictions {
      prediction.download == call.download and call.length <= prediction.paid
    }
  }

  // So a file that's listed for the free hours gets no paid bytes at all.
  claim if result is some(call) and call.tariff is :paid(_) {
    plan = planner.make_plan(old state, config, local, Outset { at: now })
    every prediction in plan.forecast.predictions {
      prediction.download != call.download or call.length <= prediction.paid
    }
  }

  // Whatever the forecast says, bytes are only paid for if the free hours are that many short.
  claim if result is some(call) and call.tariff is :paid(_) and call.length > 0 {
    forecast.is_short_by(
      state.queue,
      state.promised,
      planner.make_plan(old state, config, local, Outset { at: now }).capacity,
      call.download,
      call.length,
    )
  }

  // The free hours aren't left idle while any file has a piece that could be fetched.
  claim if result is none and may_use_free_hours(old state, config, local, now) {
    every _, download in state.queue.downloads {
      (download.progress.remaining() else 0) == 0 or not download.progress.is_due(now)
    }
  }

  claim if result is not none { forecast.keeps_order((old state).promised, state.promised) }

  // While the room is busy, a call keeps to the slower speed in the settings, and asks for no more
  // than 15 seconds of it.
  claim if result is some(call)
      and state.room.people >= config.busy_people
      and now < state.room.until {
    call.speed <= min(config.busy_speed?.bytes else config.speed.bytes / 5, config.speed.bytes)
      and call.length <= min(15 * call.speed, 16_000_000)
  }

  claim ledger.keeps_charges((old state).ledger, state.ledger)

  if state.is_clock_behind(now) { return none }
  Plan { lag, capacity, forecast: planned } =
    planner.make_plan(state, config, local, Outset { at: now })
  Forecast { predictions, promised, .. } = planned
  prove identical(planned, forecast.predict(state.queue, state.promised, capacity, now))
  prove forecast.keeps_order((old state).promised, promised)
  prove every id: Int {
    predictions.count(prediction => prediction.download == id) <= 1
  }

  state.incoming = none  // There's only one worker, so any that's still on record was cut off.
  state.promised = forecast.with_steady_shortfalls(state.promised, promised, lag > 0)
  proof forecast.shortfalls_are_ignored(
    state.promised,
    promised,
    (old state).promised,
    state.queue,
    capacity,
  )
  prove every id, download in state.queue.downloads {
    if download.progress.stage is :fetching(_) {
      predictions.count(prediction => prediction.download == id) == 1
    }
  }

  prove every prediction in predictions {
    if state.queue.downloads.get(prediction.download)?.progress.stage is some(:fetching(partial)) {
      prediction.free + prediction.paid == partial.edition.size - partial.have
    }
  }

  prove may_use_free_hours(state, config, local, now)
    == may_use_free_hours(old state, config, local, now)
  call = try choose(state, predictions, lag > 0, config, local, now)
  if call.tariff is :paid(_) {
    prove every prediction in predictions {
      prediction.download != call.download or call.length <= prediction.paid
    }

    cost = call.length + config.overhead.bytes
    purpose = purpose_of(call, state, config)
    if not state.ledger.charge(config, local.to_local(now).date, cost, purpose) { return none }
  }

  state.last_call = now
  if call.length > 0 { state.incoming = call.piece(now) }
  call
}
