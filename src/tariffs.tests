import ./samples { hour, march, slow_config }

fn month(number: time.Month) -> YearMonth { YearMonth { year: 2027, month: number } }

test "windows keep clear of each change of tariff" {
  expect windows(slow_config(), Zone.new_utc(), march(1, 9h))[..2] == [
    Window { start: march(1, 9h), end: march(1, 23h + 58m), tariff: :paid(month(3)) },
    Window { start: march(2, 1m), end: march(2, 5h + 58m), tariff: :free },
  ]
}

test "free hours can cross midnight, and follow the local clock" {
  config = Config { ..slow_config(), free_from: hour(23) }
  brasilia = zone.parse_posix("<-03>3") else panic("not a zone")
  expect windows(config, brasilia, march(1, 12h))[1]
    == Window { start: march(2, 2h + 1m), end: march(2, 8h + 58m), tariff: :free }
}

test "the allowance renews on its day, or on the last of a short month" {
  config = Config { ..slow_config(), renews_on: 31 }
  expect billing_month(config, time.date(march(-1, 0h))) == month(1)
  expect billing_month(config, time.date(march(0, 0h))) == month(2)
  expect billing_month(config, time.date(march(30, 0h))) == month(2)
  expect billing_month(config, time.date(march(31, 0h))) == month(3)
}

// Works out the tariff as the provider would, from the hour and the day.
fn billed_as(config: Config, wall: LocalTime) -> Tariff {
  hours_open = (config.free_until.hour - config.free_from.hour).floor_mod(24)
  if (wall.time.hour - config.free_from.hour).floor_mod(24) < hours_open { return :free }
  :paid(month(if wall.date.day < config.renews_on { wall.date.month - 1 } else { wall.date.month }))
}

test "a call that starts in a window is billed at its tariff, even as the clocks change" (
  from: time.Hour,
  until: time.Hour,
  renews_on: u8,
  minute: u16,
) {
  config = Config {
    ..slow_config(),
    free_from: hour(from),
    free_until: hour(until),
    renews_on: Int(renews_on) % 28 + 1,
  }

  // Summer time begins in March and ends in April, both at midnight.
  local = zone.parse_posix("<-03>3<-02>,M3.3.0/0,M4.3.0/0") else panic("not a zone")
  for window in windows(config, local, march(1, 1m * Int(minute))) {
    var at = window.start - 1m
    while at < window.end {
      expect billed_as(config, local.to_local(at)) == window.tariff
      at += 30m
    }

    expect billed_as(config, local.to_local(window.end + 119s)) == window.tariff
  }
}

// The clocks go from 02:00 to 03:00 on 14 March, and from 03:00 back to 02:00 on 21 March.
fn changeable() -> Zone {
  zone.parse_posix("<-03>3<-02>,M3.2.0/2,M3.3.0/3") else panic("not a zone")
}

test "a night is an hour shorter or longer if the clocks change in the middle of it" {
  expect windows(slow_config(), changeable(), march(13, 12h))[1]
    == Window { start: march(14, 3h + 1m), end: march(14, 7h + 58m), tariff: :free }
  expect windows(slow_config(), changeable(), march(20, 12h))[1]
    == Window { start: march(21, 2h + 1m), end: march(21, 8h + 58m), tariff: :free }
}

// The claims would allow a free night to be left out, and a file would then pay for no reason.
test "no minute is left out of the windows unless the tariff changes near it" {
  (from, until) = each((0, 6), (22, 3), (2, 1), (5, 5))
  config = Config { ..slow_config(), free_from: hour(from), free_until: hour(until), renews_on: 14 }
  local = changeable()
  found = windows(config, local, march(13, 0h))
  for day in [13, 14, 21, 73] {
    for minute in 0..24 * 60 {
      at = march(day, 1m * minute + 30s)
      near = [-1m, 0s, 1m, 2m].map(step => billed_as(config, local.to_local(at + step)))
      expect found.first_where(window => window.start <= at < window.end)?.tariff
        == if near.all(tariff => tariff == near[0]) { near[0] } else { none }
    }
  }
}
