// Joining or leaving a shared file takes no room from anyone else's.
import random
import ../samples { march }
import ./world { World, short_nights, with_late_joiner }

test "room that opens up goes to a promised file that pays, and then to late tickets in order" {
  var world = short_nights(allowance: 100_000)
  world.ask_with_size(300_000, march(4, 9h))
  for size in [275_000, 200_000, 150_000] { world.ask_with_size(size, march(2, 9h)) }
  world.join(1, march(2, 9h))
  expect world.payments() == [(1, 0), (2, 0), (3, 100_000)]
  world.cancel(2)
  expect world.payments() == [(1, 0), (3, 0), (4, 0)]
}

test "a joiner who needs no more room costs the file neither its night nor its place" {
  var world = short_nights(allowance: 900_000)
  for _ in 0..2 { world.ask_with_size(150_000, march(2, 9h)) }
  world.ask_with_size(300_000, march(2, 9h))
  world.join(1, march(2, 8h))
  expect world.payments() == [(1, 0), (2, 0), (3, 228_000), (4, 0)]
  world.now = march(2, 5m)
  expect world.payments() == [(1, 0), (2, 141_000), (3, 300_000), (4, 0)]
}

test "after a shared file has moved into another's night, an outage falls on the shared file" {
  (first, second, size) = each(
    (march(3, 9h), march(2, 9h), 100_000),
    (march(3, 9h), march(2, 9h), 250_000),
    (march(1, 23h + 50m), march(2, 9h), 250_000),
  )
  var world = short_nights(allowance: 900_000)
  world.ask_with_size(size, first)
  world.ask_with_size(250_000, march(2, 9h))
  world.join(1, second)
  world.cancel(1)
  world.now = march(2, 3m)
  expect world.payments() == [(2, 0), (3, size - 17_000)]
  world.check_worker()
}

test "a shared file that misses its urgent visitor doesn't take another's night for the next" {
  var world = short_nights(allowance: 900_000)
  world.ask_with_size(250_000, march(1, 23h + 50m))
  world.ask_with_size(250_000, march(2, 9h))
  world.join(1, march(2, 9h))
  world.now = march(1, 23h + 55m)
  expect world.payments() == [(2, 0), (3, 125_000)]
}

test "canceling another file doesn't make a free file pay for its late joiner, until they ask again" {
  var world = with_late_joiner()
  world.cancel(2)
  expect world.payments() == [(1, 0)]
  for _ in 0..3 { expect world.begin() is none }
  world.join(1, march(1, 23h + 50m))
  expect world.payments() == [(1, 100_000), (3, 100_000), (4, 100_000)]
}

test "a larger allowance serves a late joiner, whoever has asked for something else meanwhile" {
  var world = with_late_joiner()
  world.ask(1000, march(4, 9h))
  world.config.allowance.bytes = 200_000
  expect world.payments() == [(1, 100_000), (2, 100_000), (3, 100_000)]
}

// A visitor asks, joins or cancels. Nobody turns late, and only a file that was joined pays more.
fn World.check_visit(edit self, edit rng: random.Rng) {
  // Few times and round sizes make for ties, and for files that only just fit.
  returns = [
    march(1, 23h + 50m),
    march(2, 5m),
    march(2, 14m),
    march(2, 9h),
    march(3, 14m),
    march(4, 9h),
  ]
  back = returns[rng.below(returns.size)]
  before = @predictions_before_return()
  tickets = @state.queue.requests.keys()
  var joined: Int? = none
  match (rng.below(5), tickets.get(rng.below(max(tickets.size, 1)))) {
    (0, some(ticket)) => @cancel(ticket)
    (1 | 2, some(ticket)) => {
      id = @state.queue.requests[ticket].download
      @join(id, back)
      joined = id
    }
    else => @ask_with_size(63_000 * (1 + rng.below(7)) - 1000 * rng.below(4), back)
  }

  after = @predictions_before_return()
  for ticket, was in before {
    if not @state.queue.requests.has(ticket) { continue }
    expect after.has(ticket)

    // A file that's paying already may pay more, for one of its own visitors who was late.
    is_joined = joined == was.download
      or was.paid > 0
        and after.any(
          (other, prediction) => prediction.download == was.download and not before.has(other)
        )
    if not is_joined { expect after[ticket].paid <= was.paid }
  }
}

fn check_shared_files(seed: u32) {
  var rng = random.new(seed)
  var world = short_nights(allowance: 126_000 * rng.below(6))
  for _ in 0..14 {
    world.check_visit(edit rng)
    if rng.below(6) == 0 { world.run_until(world.now + 8m) }
  }

  world.check_worker()
}

test "whoever joins or leaves a shared file, the list keeps its word to the others" (seed: u32) {
  check_shared_files(seed)
}

test "an evening when a cancellation would have made a free file pay" { check_shared_files(127) }

test "an evening when rounding wore a shared file's night away" {
  check_shared_files(2_106_593_114)
}
