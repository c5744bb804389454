// Makes the plan: what the line can bring in, and the forecast that follows from that.
import zone { Zone }
import ./capacity { Capacity }
import ./config { Config }
import ./forecast { Forecast, Promise }
import ./incoming { Outset }
import ./limits { Limits }
import ./state { State }
import ./tariffs

pub fn limits_at(state: State, config: Config, local: Zone, now: Moment) -> Limits? {
  month = tariffs.billing_month(config, local.to_local(now).date)
  limits.find(config, state.ledger, month, state.room, now)
}

// The worker loses seconds with nothing going wrong. It's asleep as a window opens, looks up sizes
// and waits out a piece that came early. A file that only just fits would lose its promise for
// that, though each piece wins some back from the tenth that a forecast leaves. So a forecast may
// count this many seconds as still to come.
const max_lag = 30
type Lag = Int where 0 <= it <= max_lag

// The capacity as if the current or next window had begun `lag` seconds sooner.
fn capacity_at(state: State, config: Config, local: Zone, now: Moment, lag: Lag) -> Capacity {
  var windows = tariffs.windows(config, local, now)
  if edit windows.first() is some(window) { window.start -= 1s * lag }
  estimated = capacity.estimate(config, windows, state.ledger, state.room)
  Capacity { ..estimated, limits: limits_at(state, config, local, now) }
}

// The fewest seconds that undo the most setbacks. Any more would go to newcomers.
fn least_lag(setbacks: [Promise], now: Moment, setbacks_with: fn(Lag) -> List<Promise>) -> Lag {
  if setbacks.all(promise => promise.due <= now) { return 0 }
  hopeless = setbacks_with(max_lag).size
  if hopeless >= setbacks.size { return 0 }
  var least: Lag = 0, fewest = setbacks.size
  for lag in 1..=max_lag {
    left = Set.of(setbacks_with(lag).map(promise => promise.download))

    // It takes nine seconds to win one back, and a forecast rounds one away.
    made_up_at = now + 9s * (lag - 1)
    too_soon =
      setbacks.count(promise => promise.due <= made_up_at and not left.has(promise.download))
    if left.size + too_soon < fewest { (least, fewest) = (lag, left.size + too_soon) }
    if left.size <= hopeless { break }
  }

  least
}

pub data Plan { lag: Lag, capacity: Capacity, forecast: Forecast }

pub fn make_plan(state: State, config: Config, local: Zone, outset: Outset) -> Plan {
  claim identical(result.capacity, capacity_at(state, config, local, outset.at, result.lag))
  claim identical(result.forecast, forecast_with(state, outset, result.capacity))
  claim if outset.piece is none {
    identical(
      result.forecast,
      forecast.predict(state.queue, state.promised, result.capacity, outset.at),
    )
  }

  // With no piece on its way, nothing needs copying.
  Outset { at: now, piece } = outset
  queue = if piece is none { state.queue } else { outset.queue_from(state.queue) }
  promised = if piece is none { state.promised } else { outset.promises_from(state.promised) }
  capacity = capacity_at(state, config, local, now, 0)
  predicted = forecast.predict(queue, promised, capacity, now)
  lag = least_lag(predicted.setbacks, now, lag => {
    forecast.setbacks(queue, promised, capacity_at(state, config, local, now, lag), now)
  })

  if lag == 0 { return Plan { lag, capacity, forecast: predicted } }
  longer = capacity_at(state, config, local, now, lag)
  Plan { lag, capacity: longer, forecast: forecast.predict(queue, promised, longer, now) }
}

// A plan's forecast, for a capacity that's already been chosen.
pub fn forecast_with(state: State, outset: Outset, capacity: Capacity) -> Forecast {
  claim forecast.can_keep(result.promised, outset.queue_from(state.queue), capacity, outset.at)

  promised = outset.promises_from(state.promised)
  forecast.predict(outset.queue_from(state.queue), promised, capacity, outset.at)
}

// The forecast that visitors see, at any moment.
pub fn listing(state: State, config: Config, local: Zone, now: Moment) -> Forecast {
  claim result.promised == make_plan(state, config, local, state.outset(now)).forecast.promised

  outset = state.outset(now)
  var listed = make_plan(state, config, local, outset).forecast
  for edit prediction in listed.predictions { prediction = outset.prediction_to_list(prediction) }
  listed
}
