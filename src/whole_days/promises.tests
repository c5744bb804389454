// A promised file is ready in time, and pays no more than was forecast.
import ../samples { march }
import ./world { World, short_night_config }

type Wishes = List<(u8, u8)> where it.size <= 5

// Each wish is a size and a deadline. No file may be later, or pay more, than was first forecast.
fn check_first_forecast(wishes: Wishes, allowance: u8) {
  config = short_night_config(allowance * 4000)
  var world = World { config, now: march(1, 23h + 40m) }
  for (size, back) in wishes {
    world.ask(size * 2000 + 1, world.now + 10m * (Int(back) + 1))
    world.answer(world.begin() else panic("the size is looked up"))
  }

  predictions = world.plan().forecast.predictions

  world.run_until(march(9, 0h))
  expect world.finished.size == wishes.size and world.spent() <= config.allowance.bytes
  for prediction in predictions {
    back = world.state.queue.requests[prediction.download].back
    if prediction.ready_at is some(ready) and ready <= back {
      expect world.finished[prediction.download] <= back
      expect (world.paid.get(prediction.download) else 0) <= prediction.paid
    }
  }
}

test "the first forecast is kept" (wishes: Wishes, allowance: u8) {
  check_first_forecast(wishes, allowance)
}

test "a late file that catches up doesn't push out one that was promised" {
  check_first_forecast([(150, 2), (228, 146), (45, 146)], 0)
}

test "a promised file isn't squeezed out of the end of the night" {
  check_first_forecast([(36, 2), (0, 4), (174, 3)], 9)
}

test "a file that only just fits in the free hours pays nothing" {
  check_first_forecast([(33, 147), (188, 2), (149, 146)], 1)
  check_first_forecast([(167, 146), (189, 2), (8, 2)], 8)
}

type Event = ask(size: u8, back: u8) | cancel(ticket: u8) | pass(minutes: u8)
type Events = List<Event> where it.size <= 10

// Visitors come and go all evening. Once a file has been expected in time for free, it stays so.
fn check_free_promises(events: Events, allowance: u8) {
  config = short_night_config(allowance * 4000 + 1000, overhead: 10)
  var world = World { config, now: march(1, 23h + 40m), delivers: true }
  var paid_when_promised = Map<Int, Int>()
  for event in events {
    match event {
      :ask(size, back) => {
        world.ask(size * 2000 + 1, world.now + 10m * (Int(back) + 1))
        if world.begin() is some(call) { world.answer(call) }
      }
      :cancel(ticket) => world.cancel(ticket % 4)
      :pass(minutes) => world.run_until(world.now + 1m * (minutes % 30))
    }

    for prediction in world.plan().forecast.predictions {
      id = prediction.download
      back = world.state.queue.requests[id].back
      if prediction.paid == 0
          and prediction.ready_at is some(ready)
          and ready <= back
          and not paid_when_promised.has(id) {
        paid_when_promised[id] = world.paid.get(id) else 0
      }
    }
  }

  world.run_until(march(4, 0h))
  for id, paid in paid_when_promised {
    expect (world.paid.get(id) else 0) == paid
    if world.state.queue.requests.get(id) is some(request) {
      expect world.finished.get(id) is some(at) and at <= request.back
    }
  }
}

test "other people's requests and cancellations don't make a free file pay" (
  events: Events,
  allowance: u8,
) {
  check_free_promises(events, allowance)
}

test "a late file that a cancellation revives doesn't get ahead of one that was just listed" {
  check_free_promises([:ask(0, 2), :ask(241, 2), :ask(244, 146), :ask(0, 146), :cancel(1)], 54)
}

test "a file with no room for a cushion is in time, once the one ahead of it is delivered" {
  check_free_promises([:ask(30, 0), :ask(0, 2), :ask(188, 2), :pass(1)], 1)
}
