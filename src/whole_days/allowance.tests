// Calls and size lookups keep within the allowance, and spare what's promised of it.
import time
import ../samples { march, slow_config }
import ./world { World }

test "with no allowance, even a size waits for the night" {
  var world = World { config: slow_config(allowance: 0, overhead: 10), now: march(1, 9h) }
  world.ask(1000, march(1, 12h))
  world.run_until(march(2, 9h))
  expect world.finished[1] == march(2, 1m + 1s) and world.spent() == 0
}

test "looking up a newcomer's size doesn't use the allowance that a promised file needs" {
  var world = World { config: slow_config(allowance: 1015, overhead: 10), now: march(1, 9h) }
  world.ask_with_size(1000, march(1, 12h))
  world.ask(1000, march(2, 9h))
  world.run_until(march(2, 9h))
  expect world.finished == Map.of_pairs([(1, march(1, 9h + 1s)), (2, march(2, 1m + 1s))])
}

test "sizes are looked up by day for just as long as the allowance can spare it" (
  spare: u8,
  links: u8,
) {
  var world = World {
    config: slow_config(allowance: 1010 + spare % 60, overhead: 10),
    now: march(1, 9h),
  }

  world.ask_with_size(1000, march(1, 12h))
  for _ in 0..links % 6 { world.ask(1000, march(2, 9h)) }
  world.run_until(march(1, 12h))
  expect world.finished.has(1)
  expect world.spent() == 1010 + 10 * Int(min(links % 6, spare % 60 / 10))
}

test "the overhead of a newcomer's short piece doesn't come out of a promised file's allowance" {
  (allowance, finished) = each((2019, 1), (2020, 2))
  var world = World { config: slow_config(allowance, overhead: 10), now: march(1, 9h) }
  world.ask_with_size(1000, march(1, 12h))
  world.ask_with_size(1000, march(1, 11h))
  world.run_until(march(1, 12h))
  expect world.finished.has(1) and world.finished.size == finished
}

data Purchase { days_later: u8, renews_on: time.Day }
type Purchases = List<Purchase> where it.size <= 12

// Walks back through the calendar to the day when the provider last renewed the allowance.
fn last_renewal(renews_on: time.Day, now: Moment) -> Moment {
  var day = time.date(now).start_of_day()
  loop {
    date = time.date(day)
    if date.day == min(renews_on, date.year_month().last_day().day) { return day }
    day -= 24h
  }
}

test "however the day of renewal changes, a call is made just if the provider's month has room" (
  purchases: Purchases,
) {
  // The allowance pays for two calls.
  var world = World { config: slow_config(allowance: 20, overhead: 10), now: march(1, 9h) }
  var bill = List<Moment>()
  world.ask(1000, march(900, 9h))
  for Purchase { days_later, renews_on } in purchases {
    world.now += 24h * (days_later % 20) + 15m
    world.config.renews_on = renews_on
    renewed = last_renewal(renews_on, world.now)
    is_made = world.fail_call() is not none
    expect is_made == (bill.count(at => at >= renewed) < 2)
    if is_made { bill.push(world.now) }
  }
}
