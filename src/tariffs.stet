// When data is free, and which month's allowance pays for it otherwise.
import time { TimeOfDay, YearMonth }
import zone { LocalTime, Zone }
import ./config { Config }

// A billing month is named for the month that it begins in.
pub type Tariff = free | paid(YearMonth)

// A call that starts from `start` until `end` is over before the tariff changes.
pub data Window { start: Moment, end: Moment, tariff: Tariff }

// The longest that a call to the helper may take.
pub const call_limit = 60s

// The provider's clock may differ from ours, so nothing is fetched this close to a change of
// tariff.
const clock_margin = 60s

// How far ahead the worker looks.
pub const horizon = 24h * 62

// These say how the provider bills. They call none of the code below, so that they can judge it.
pub spec fn is_billed_as(config: Config, wall: LocalTime, tariff: Tariff) -> Bool {
  from = config.free_from.ms_since_midnight()
  free_length = (config.free_until.ms_since_midnight() - from).floor_mod(86_400_000)
  is_in_free_hours = (wall.time.ms_since_midnight() - from).floor_mod(86_400_000) < free_length
  match tariff {
    :free => is_in_free_hours
    :paid(month) => not is_in_free_hours and is_in_billing_month(config, wall.date, month)
  }
}

pub spec fn is_in_billing_month(config: Config, date: time.Date, month: YearMonth) -> Bool {
  is_renewed = date.day >= config.renews_on or date.day == time.month_length(date.year, date.month)
  date.year * 12 + date.month == month.year * 12 + month.month + if is_renewed { 0 } else { 1 }
}

pub spec fn is_after_billing_month(config: Config, date: time.Date, month: YearMonth) -> Bool {
  date.year * 12 + date.month > month.year * 12 + month.month
    and not is_in_billing_month(config, date, month)
}

// The calendar stops at the years 0 and 9999, so the claims leave out those two.
pub spec fn is_in_calendar(moment: Moment) -> Bool { is_clear_of_ends(moment, 24h * 365) }

spec fn is_clear_of_ends(moment: Moment, margin: Duration) -> Bool {
  time.min_millis + margin.ms() <= moment.ms() <= time.max_millis - margin.ms()
}

// If the free hours begin and end at the same time, there are none.
fn is_free(config: Config, clock: TimeOfDay) -> Bool {
  from = config.free_from.ms_since_midnight()
  until = config.free_until.ms_since_midnight()
  now = clock.ms_since_midnight()
  if from <= until { from <= now < until } else { from <= now or now < until }
}

// In a month that's too short for `renews_on`, the allowance renews on the last day.
fn has_renewed(config: Config, date: time.Date) -> Bool {
  date.day >= date.with_day(config.renews_on).day
}

pub fn billing_month(config: Config, date: time.Date) -> YearMonth {
  claim is_in_billing_month(config, date, result)

  month = date.year_month()
  if has_renewed(config, date) { return month }
  month.plus_months(-1) else panic("the clock isn't in the year 0")
}

// This is 0 for a date in that billing month, and negative for an earlier one.
pub fn renewals_since(config: Config, month: YearMonth, date: time.Date) -> Int {
  claim (result == 0) == is_in_billing_month(config, date, month)
  claim (result > 0) == is_after_billing_month(config, date, month)

  month.months_until(date.year_month()) - if has_renewed(config, date) { 0 } else { 1 }
}

fn tariff_at(config: Config, wall: LocalTime) -> Tariff {
  claim is_billed_as(config, wall, result)

  if is_free(config, wall.time) { :free } else { :paid(billing_month(config, wall.date)) }
}

// Whether two times are on one day, with neither end of the free hours between them.
spec fn is_same_stretch(config: Config, a: LocalTime, b: LocalTime) -> Bool {
  from = config.free_from.ms_since_midnight()
  until = config.free_until.ms_since_midnight()
  a.date == b.date
    and (a.time.ms_since_midnight() < from) == (b.time.ms_since_midnight() < from)
    and (a.time.ms_since_midnight() < until) == (b.time.ms_since_midnight() < until)
}

// The tariff can only change at midnight, at either end of the free hours or with the zone's
// offset.
fn next_boundary(config: Config, local: Zone, after: Moment) -> Moment {
  claim after <= result <= after + 24h
  claim every later: Moment {
    if is_clear_of_ends(after, 24h * 100) and after <= later < result {
      is_same_stretch(config, local.to_local(after), local.to_local(later))
    }
  }

  now = local.to_local(after).time.ms_since_midnight()
  var next = 24h.ms()
  for edge in [config.free_from.ms_since_midnight(), config.free_until.ms_since_midnight()] {
    if now < edge < next { next = edge }
  }

  boundary = after.round_down(1ms) + Duration.from_ms(next - now)
  if local.next_change(after) is some(change) { min(change, boundary) } else { boundary }
}

// Whether every moment from `start` until `end` is billed at this tariff.
pub spec fn lasts(config: Config, local: Zone, tariff: Tariff, start: Moment, end: Moment) -> Bool {
  every moment: Moment {
    if start <= moment < end { is_billed_as(config, local.to_local(moment), tariff) }
  }
}

// Lists the windows from now to the horizon, in order. If one is open, it starts at `now`.
pub fn windows(config: Config, local: Zone, now: Moment) -> List<Window> {
  // A window's tariff holds from a minute before its first call to a minute after its last is over.
  claim if is_in_calendar(now) {
    every window in result {
      now <= window.start < window.end
        and lasts(config, local, window.tariff, window.start - 1m, window.end + 2m)
    }
  }

  var found = List<Window>(), at = now - clock_margin
  while at < now + horizon {
    tariff = tariff_at(config, local.to_local(at))
    start = at + clock_margin
    while at < now + horizon and tariff_at(config, local.to_local(at)) == tariff {
      invariant now - 1m <= at
      invariant if is_in_calendar(now) { lasts(config, local, tariff, start - 1m, at) }

      at = next_boundary(config, local, at)
    }

    end = at - clock_margin - call_limit
    if start < end { found.push(Window { start, end, tariff }) }
  }

  found
}
