// A download whose calls fail is tried again, and holds up no other.
import ../config { Config }
import ../samples { hour, march, slow_config }
import ../tariffs
import ./world { Fault, World }

test "failed pieces are charged and shrink, and stop when the file can't be afforded" {
  var world = World { config: slow_config(allowance: 58_000), now: march(1, 9h) }
  world.ask(30_000, march(1, 23h))
  world.answer(world.begin() else panic("the size is looked up"))
  var lengths = List<Int>()
  while world.fail_call() is some(call) {
    lengths.push(call.length)
    expect world.begin() is none
    world.now += 15m
  }

  expect lengths == [15_000, 7500, 3750, 1875] and world.spent() == 28_125
}

test "a dead link holds up no other file, and costs nothing once its visitor has been" {
  var world = World { config: slow_config(overhead: 10), now: march(1, 9h) }
  world.ask(1000, march(1, 12h))
  for _ in 0..3 {
    expect world.fail_call()?.download == 1
    world.now += 15m
  }

  world.ask(1000, march(1, 13h))
  world.faults[1] = Fault { times: 999, takes: 0s }
  while world.begin() is some(call) { world.serve(call) }
  expect world.finished == Map.of_pairs([(2, march(1, 9h + 45m + 1s))])
  world.now = march(1, 12h)
  expect world.begin() is none
}

test "a file that's waiting to be tried again holds up no other" {
  var world = World { config: slow_config(), now: march(1, 9h) }
  for back in [12h, 13h] {
    world.ask(1000, march(1, back))
    world.answer(world.begin() else panic("the size is looked up"))
  }

  expect world.fail_call()?.download == 1
  expect world.begin()?.download == 2
}

test "a form whose size couldn't be looked up is tried again while a video is on its way" {
  var world = World { config: slow_config(), now: march(1, 9h) }
  world.ask(1000, march(1, 10h))
  world.ask(5_000_000, march(1, 18h))
  world.faults[1] = Fault { times: 3, takes: 1s }
  world.run_until(march(1, 9h + 5m))
  expect world.finished.has(1)
}

test "a course on a server that hangs doesn't take the whole night from another file" {
  var world = World { config: slow_config(allowance: 0), now: march(1, 23h) }
  for lesson in 1..=20 {
    world.ask(1000, march(2, 8h))
    world.answer(world.begin() else panic("the size is looked up"))
    world.faults[lesson] = Fault { times: 999, takes: tariffs.call_limit }
  }

  world.ask(100_000, march(2, 9h))
  world.run_until(march(2, 5h))
  expect world.finished.has(21)
}

test "after an outage, an urgent file goes first again as soon as its own pause is over" {
  var world = World { config: slow_config(), now: march(1, 9h) }
  world.ask(1000, march(1, 10h))
  world.ask(5_000_000, march(1, 18h))
  for id in [1, 2] { world.learn_size(id) }

  // The form's call is the last to hang, and the video's is the first to be answered.
  world.faults[1] = Fault { times: 4, takes: 60s }
  world.faults[2] = Fault { times: 3, takes: 60s }
  while world.faults[1].times > 0 { world.run_until(world.now + 5s) }
  world.run_until(world.now + 4m + 16s)
  expect world.finished.has(1) and world.paid[2] > 0
}

test "a file doesn't pay by day for want of free hours that nobody was using" {
  // The first file is promised the whole night, and then its server goes down.
  var world = World { config: slow_config(), now: march(2, 1m) }
  world.ask(20_000_000, march(2, 18h))
  world.ask(100_000, march(2, 18h))
  for id in [1, 2] { world.learn_size(id) }
  world.faults[1] = Fault { times: 999, takes: 1s }
  world.run_until(march(2, 18h))
  expect world.finished.has(2) and not world.paid.has(2)
}

data Trouble { has_size: Bool, times: u8, hangs: Bool, copies: u8 }
type Troubles = List<Trouble> where it.size <= 2

test "files that fail and a file that doesn't never keep the line from each other" (
  troubles: Troubles,
) {
  // The video alone would fill the rest of this day, which is nearly all free.
  var world = World { config: Config { ..slow_config(), free_until: hour(23) }, now: march(1, 1h) }
  var first_tries = 0s, later_tries = 0s
  for Trouble { has_size, times, hangs, copies } in troubles {
    fault = Fault { times: times % 7, takes: if hangs { 60s } else { 1s } }
    for _ in 0..copies % 4 {
      world.ask(1, march(2, 9h))
      if has_size { world.learn_size(world.sizes.size) }
      world.faults[world.sizes.size] = fault
      first_tries += fault.takes * min(fault.times, 3)
      later_tries += fault.takes * max(fault.times - 3, 0)
    }
  }

  world.ask(80_000_000, march(9, 9h))
  (video, started) = (world.sizes.size, world.now)
  while world.finished.size < video - 1 {
    world.run_until(world.now + 5m)
    elapsed = world.now - started
    lost = elapsed - 1ms * world.state.queue.downloads[video].progress.have()

    // After three tries each, failures take a fifteenth of the line's time, give or take one call.
    expect lost <= first_tries + elapsed / 15 + 61s

    // Six pauses come to half an hour, and after those a file only waits for that fifteenth.
    expect elapsed <= 40m + first_tries + later_tries * 15
  }
}
