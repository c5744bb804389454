// When data is free, and which month's allowance pays for it otherwise.
import time { TimeOfDay, YearMonth }
import zone { LocalTime, Zone }
import ./config { Config }

// A billing month is named for the month that it begins in.
pub type Tariff = free | paid(YearMonth)

// A call that starts from `start` until `end` is over before the tariff changes.
pub data Window { start: Moment, end: Moment, tariff: Tariff }

// The longest that a call to the helper may take.
pub const call_limit = 60s

// The provider's clock may differ from ours, so nothing is fetched this close to a change of
// tariff.
const clock_margin = 60s

// How far ahead the worker looks.
pub const horizon = 24h * 62

// If the free hours begin and end at the same time, there are none.
fn is_free(config: Config, clock: TimeOfDay) -> Bool {
  from = config.free_from.ms_since_midnight()
  until = config.free_until.ms_since_midnight()
  now = clock.ms_since_midnight()
  if from <= until { from <= now < until } else { from <= now or now < until }
}

// In a month that's too short for `renews_on`, the allowance renews on the last day.
pub fn billing_month(config: Config, date: time.Date) -> YearMonth {
  month = date.year_month()
  if date.day >= date.with_day(config.renews_on).day { return month }
  month.plus_months(-1) else panic("the clock isn't in the year 0")
}

fn tariff_at(config: Config, wall: LocalTime) -> Tariff {
  if is_free(config, wall.time) { :free } else { :paid(billing_month(config, wall.date)) }
}

// The tariff can only change at midnight, at either end of the free hours or with the zone's
// offset.
fn next_boundary(config: Config, local: Zone, after: Moment) -> Moment {
  now = local.to_local(after).time.ms_since_midnight()
  var next = 24h.ms()
  for edge in [config.free_from.ms_since_midnight(), config.free_until.ms_since_midnight()] {
    if now < edge < next { next = edge }
  }

  boundary = after.round_down(1ms) + Duration.from_ms(next - now)
  if local.next_change(after) is some(change) { min(change, boundary) } else { boundary }
}

// Lists the windows from now to the horizon, in order. If one is open, it starts at `now`.
pub fn windows(config: Config, local: Zone, now: Moment) -> List<Window> {
  var found = List<Window>(), at = now - clock_margin
  while at < now + horizon {
    tariff = tariff_at(config, local.to_local(at))
    start = at + clock_margin
    while at < now + horizon and tariff_at(config, local.to_local(at)) == tariff {
      at = next_boundary(config, local, at)
    }

    end = at - clock_margin - call_limit
    if start < end { found.push(Window { start, end, tariff }) }
  }

  found
}
