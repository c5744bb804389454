// When the worker makes a call, and how fast.
import time
import ../config { Amount, Config }
import ../room { Room }
import ../samples { hour, march, slow_config }
import ./world { World }

test "an urgent file is fetched by day, and a patient one at night" {
  var world = World { config: slow_config(overhead: 10), now: march(1, 9h) }
  world.ask(40_000, march(2, 9h))
  world.ask(20_000, march(1, 10h))
  world.run_until(march(2, 9h))
  expect world.finished == Map.of_pairs([(1, march(2, 1m + 40s)), (2, march(1, 9h + 20s))])
  expect world.spent() == 20_000 + 4 * 10  // Two lookups and two pieces.
}

test "a busy speed of nothing pauses the work, once there are enough people" {
  config = Config { ..slow_config(), busy_speed: Amount { bytes: 0 }, busy_people: 3 }
  var world = World { config, now: march(1, 9h) }
  world.ask(1000, march(1, 12h))
  world.state.room = Room { people: 3, until: march(1, 10h) }
  expect world.begin() is none
  world.state.room.people = 2
  expect world.begin()?.speed == 1000
}

test "nothing is fetched while the clock is behind the last call" {
  var world = World { config: slow_config(), now: march(1, 9h) }
  world.ask(1000, march(1, 12h))
  world.answer(world.begin() else panic("the size is looked up"))
  world.now = each(march(1, 3h), Moment.epoch() + 9h)
  expect world.begin() is none
}

test "once a clock that ran ahead is trusted again, its charges count for this month" {
  var world = World { config: slow_config(overhead: 10), now: march(400, 9h) }
  world.ask(1000, march(401, 12h))
  expect world.fail_call() is not none
  world.now = march(1, 9h)
  world.state.trust_clock(world.config, time.date(world.now))
  expect world.spent() == 10 and world.begin() is not none
}

test "a clock that ran ahead doesn't leave a stuck download waiting for that date" {
  var world = World { config: slow_config(), now: march(400, 9h) }
  world.ask(1000, march(401, 12h))
  for _ in 0..4 {
    expect world.fail_call() is not none
    world.now += 15m
  }

  world.now = march(1, 9h)
  world.state.trust_clock(world.config, time.date(world.now))
  world.ask(1000, march(1, 12h))
  world.learn_size(2)
  expect world.begin()?.download == 1
}

test "the fastest line that the settings allow can be forecast" {
  config = Config { ..slow_config(), speed: Amount { bytes: 100_000_000_000 } }
  var world = World { config, now: march(1, 9h) }
  world.ask(1000, march(60, 9h))
  world.learn_size(1)
  world.run_until(march(2, 9h))
  expect world.finished[1] == march(2, 1m)
}

test "every file is planned in full at the limits of the settings" {
  config = Config {
    ..slow_config(allowance: each(0, Size.largest()), overhead: each(0, Size.largest())),
    speed: Amount { bytes: each(1, 100_000_000_000) },
    free_until: hour(each(0, 23)),
    visitor_limit: each(none, Amount { bytes: Size.largest() }),
  }

  size = each(1, Size.largest())
  var world = World { config, now: march(1, 9h) }
  for day in [62, 2, 900] {
    world.ask(size, march(day, 9h))
    world.learn_size(world.sizes.size)
  }

  planned = world.plan().forecast.predictions

  expect planned.map(prediction => prediction.free + prediction.paid) == [size, size, size]
  _ = world.begin()
  expect world.spent() <= config.allowance.bytes
}
