// These tests play whole days against a model of the helper, with no files or processes.
import random
import ./samples { hour, limit_every_file, link, march, slow_config }
import ./whole_days/world {
  Fault, World, limited, morning, short_night_config, short_nights, with_late_joiner,
}

// A visitor asks, joins or cancels. Nobody turns late, and only a file that was joined pays more.
fn World.check_visit(edit self, edit rng: random.Rng) {
  // Few times and round sizes make for ties, and for files that only just fit.
  returns = [
    march(1, 23h + 50m),
    march(2, 5m),
    march(2, 14m),
    march(2, 9h),
    march(3, 14m),
    march(4, 9h),
  ]
  back = returns[rng.below(returns.size)]
  before = @predictions_before_return()
  tickets = @state.queue.requests.keys()
  var joined: Int? = none
  match (rng.below(5), tickets.get(rng.below(max(tickets.size, 1)))) {
    (0, some(ticket)) => @cancel(ticket)
    (1 | 2, some(ticket)) => {
      id = @state.queue.requests[ticket].download
      @join(id, back)
      joined = id
    }
    else => @ask_with_size(63_000 * (1 + rng.below(7)) - 1000 * rng.below(4), back)
  }

  after = @predictions_before_return()
  for ticket, was in before {
    if not @state.queue.requests.has(ticket) { continue }
    expect after.has(ticket)

    // A file that's paying already may pay more, for one of its own visitors who was late.
    is_joined = joined == was.download
      or was.paid > 0
        and after.any(
          (other, prediction) => prediction.download == was.download and not before.has(other)
        )
    if not is_joined { expect after[ticket].paid <= was.paid }
  }
}

fn check_shared_files(seed: u32) {
  var rng = random.new(seed)
  var world = short_nights(allowance: 126_000 * rng.below(6))
  for _ in 0..14 {
    world.check_visit(edit rng)
    if rng.below(6) == 0 { world.run_until(world.now + 8m) }
  }

  world.check_worker()
}

// The worker does as the list says. A file only pays more if that gets it to a visitor who was
// late.
fn World.check_worker(edit self) {
  listed = @predictions_before_return()
  @paid.clear()
  @run_until(march(4, 9h))
  for ticket, prediction in listed {
    expect @finished.get(prediction.download) is some(at)
      and at <= @state.queue.requests[ticket].back
    has_caught_up = @state.queue.requests.any((other, request) => {
      request.download == prediction.download
        and not listed.has(other)
        and @finished[prediction.download] <= request.back
    })

    if not has_caught_up {
      expect (@paid.get(prediction.download) else 0) <= prediction.paid
    }
  }
}

test "whoever joins or leaves a shared file, the list keeps its word to the others" (seed: u32) {
  check_shared_files(seed)
}

test "room that opens up goes to a promised file that pays, and then to late tickets in order" {
  var world = short_nights(allowance: 100_000)
  world.ask_with_size(300_000, march(4, 9h))
  for size in [275_000, 200_000, 150_000] { world.ask_with_size(size, march(2, 9h)) }
  world.join(1, march(2, 9h))
  expect world.payments() == [(1, 0), (2, 0), (3, 100_000)]
  world.cancel(2)
  expect world.payments() == [(1, 0), (3, 0), (4, 0)]
}

test "a joiner who needs no more room costs the file neither its night nor its place" {
  var world = short_nights(allowance: 900_000)
  for _ in 0..2 { world.ask_with_size(150_000, march(2, 9h)) }
  world.ask_with_size(300_000, march(2, 9h))
  world.join(1, march(2, 8h))
  expect world.payments() == [(1, 0), (2, 0), (3, 228_000), (4, 0)]
  world.now = march(2, 5m)
  expect world.payments() == [(1, 0), (2, 141_000), (3, 300_000), (4, 0)]
}

test "after a shared file has moved into another's night, an outage falls on the shared file" {
  (first, second, size) = each(
    (march(3, 9h), march(2, 9h), 100_000),
    (march(3, 9h), march(2, 9h), 250_000),
    (march(1, 23h + 50m), march(2, 9h), 250_000),
  )
  var world = short_nights(allowance: 900_000)
  world.ask_with_size(size, first)
  world.ask_with_size(250_000, march(2, 9h))
  world.join(1, second)
  world.cancel(1)
  world.now = march(2, 3m)
  expect world.payments() == [(2, 0), (3, size - 17_000)]
  world.check_worker()
}

test "a shared file that misses its urgent visitor doesn't take another's night for the next" {
  var world = short_nights(allowance: 900_000)
  world.ask_with_size(250_000, march(1, 23h + 50m))
  world.ask_with_size(250_000, march(2, 9h))
  world.join(1, march(2, 9h))
  world.now = march(1, 23h + 55m)
  expect world.payments() == [(2, 0), (3, 125_000)]
}

test "canceling another file doesn't make a free file pay for its late joiner, until they ask again" {
  var world = with_late_joiner()
  world.cancel(2)
  expect world.payments() == [(1, 0)]
  for _ in 0..3 { expect world.begin() is none }
  world.join(1, march(1, 23h + 50m))
  expect world.payments() == [(1, 100_000), (3, 100_000), (4, 100_000)]
}

test "a larger allowance serves a late joiner, whoever has asked for something else meanwhile" {
  var world = with_late_joiner()
  world.ask(1000, march(4, 9h))
  world.config.allowance.bytes = 200_000
  expect world.payments() == [(1, 100_000), (2, 100_000), (3, 100_000)]
}

test "an evening when a cancellation would have made a free file pay" { check_shared_files(127) }

test "an evening when rounding wore a shared file's night away" {
  check_shared_files(2_106_593_114)
}

test "another file's later return doesn't make a free file pay, until its late joiner asks again" {
  var world = with_late_joiner()
  world.reschedule(2, march(2, 9h))
  expect world.payments() == [(1, 0), (2, 0)]
  world.reschedule(3, march(1, 23h + 50m))
  expect world.payments() == [(1, 100_000), (2, 0), (3, 100_000)]
}

test "a rescheduled file keeps its night from one that pays or is late" {
  is_paying = each(true, false)
  var world = short_nights(allowance: if is_paying { 225_000 } else { 0 })
  world.ask(300_000, march(2, 9h))
  world.ask_with_size(300_000, march(2, 9h))
  world.reschedule(2, march(2, 9h))
  world.learn_size(1)
  world.reschedule(2, march(2, each(8h, 9h, 10h)), has_settings: each(true, false))
  expect world.payments() == if is_paying { [(1, 225_000), (2, 0)] } else { [(2, 0)] }
}

test "an earlier return keeps the part of its night that it can use, and pays for the rest" {
  var world = short_nights(allowance: 900_000)
  for _ in 0..2 { world.ask_with_size(300_000, march(2, 9h)) }
  world.reschedule(1, march(2, 5m))
  expect world.payments() == [(1, 84_000), (2, 138_000)]
  world.check_worker()
}

test "an earlier return takes no other file's night, and is late if it can't pay" {
  can_pay = each(true, false)
  var world = short_nights(allowance: if can_pay { 225_000 } else { 224_999 })
  for day in [3, 2] { world.ask_with_size(300_000, march(day, 9h)) }
  expect world.begin() is none  // The worker's next turn puts the second promise on record.
  world.reschedule(1, march(2, 8h), has_settings: each(true, false))
  expect world.payments() == if can_pay { [(1, 225_000), (2, 0)] } else { [(2, 0)] }
  world.run_until(march(2, 0h))
  expect world.paid.has(1) == can_pay

  // The night brings in more than was counted on, so even the late file then catches up.
  world.check_worker()
  expect world.was_ready_for(1) and not world.paid.has(2)
}

test "a visitor who missed their return gets only the room that's left" {
  var world = short_nights(allowance: 900_000)
  for day in [2, 3] { world.ask_with_size(300_000, march(day, 9h)) }
  world.join(1, march(2, 10h))

  // The worker was stopped all night.
  world.now = march(2, 11h)
  (ticket, has_settings) = (each(1, 3), each(true, false))
  for back in [7h, 8h] { world.reschedule(ticket, march(3, back), has_settings) }
  expect world.payments() == [(ticket, 225_000), (2, 0)].sorted()
  _ = world.begin_piece()
  expect world.state.promised.all(promise => promise.moves is none)
}

// The worker is off for a while, and then visitors come while no forecast can be made. Whoever was
// promised on record and still in time stays so, and no other file that was free pays.
fn check_unplanned_visits(seed: u32) {
  var rng = random.new(seed)
  var world = short_nights(allowance: 126_000 * rng.below(6))
  limit_every_file(edit world.config, 0)
  names = ["ana", "bia", "caio"]
  for name in names { world.grant(name, [0, 200_000, 900_000][rng.below(3)]) }

  returns = [march(1, 23h + 50m), march(2, 5m), march(2, 9h), march(3, 9h), march(4, 9h)]
  for _ in 0..5 {
    (name, back) = (names[rng.below(3)], returns[rng.below(5)])
    if rng.below(3) == 0 and rng.choice(world.sizes.keys()) is some(id) {
      world.join(id, back, name)
    } else {
      world.ask_with_size(63_000 * (1 + rng.below(6)), back, name)
    }
  }

  world.record_promises()
  tickets = world.state.queue.requests.keys()
  var owed = tickets.filter(ticket => world.has_room_promised(ticket))
  var free =
    world.predictions_before_return().filter((_, prediction) => prediction.paid == 0).keys()
  world.now = [march(1, 23h + 49m), march(1, 23h + 55m), march(2, 4m), march(2, 11h)][rng.below(4)]

  // A promise that the list has made since then isn't on record.
  listed = world.listing().promised
  owed.retain(ticket => {
    id = world.state.queue.requests[ticket].download
    listed.any(
      promise => promise.download == id and promise.due == world.state.promise_for(id)?.due
    )
  })

  free.retain(ticket => world.predictions_before_return().get(ticket)?.paid == 0)

  for _ in 0..=rng.below(3) {
    ticket = rng.choice(world.state.queue.requests.keys()) else panic("there are several")
    download = world.state.queue.requests[ticket].download
    (visitor, back, kind) = (names[rng.below(3)], march(3 + rng.below(2), 9h), rng.below(4))
    free.retain(other => world.state.queue.requests[other].download != download)
    if kind < 2 { owed.retain(other => other != ticket) }
    match kind {
      0 => world.reschedule(ticket, back, has_settings: false)
      1 => world.cancel(ticket, has_settings: false)
      else => world.join(download, back, visitor, has_settings: false)
    }
  }

  for ticket in owed {
    expect world.has_room_promised(ticket)
    if free.has(ticket) { expect world.predictions_before_return()[ticket].paid == 0 }
  }
}

test "after an outage, no visit with broken settings makes anyone else late, or makes them pay" (
  seed: u32,
) {
  for n in 0..8 { check_unplanned_visits(seed +% u32(n)) }
}

test "a request with broken settings doesn't get a missed promise's place in the line" {
  var world = short_nights(allowance: 0)
  for day in [2, 3] { world.ask_with_size(180_000, march(day, 9h)) }
  expect world.begin() is none  // The worker's next turn puts the second promise on record.
  world.now = march(2, 11h)
  world.join(1, march(3, 9h), "Caio", has_settings: false)
  expect world.begin() is none and world.payments() == [(2, 0), (3, 0)]
  world.now = march(3, 3m)
  expect world.tickets_not_late() == [2]
}

test "a payer who missed their return and cancels with broken settings takes nobody's night" {
  var world = short_nights(allowance: 900_000)
  limit_every_file(edit world.config, 0)
  world.grant("Ana", 900_000)
  world.ask_with_size(500_000, march(2, 9h), "Ana")
  world.ask_with_size(300_000, march(3, 9h), "Bia")
  world.join(1, march(3, 9h), "Caio")
  world.now = march(2, 11h)
  expect world.tickets_not_late() == [2]
  world.cancel(1, has_settings: false)
  expect world.tickets_not_late() == [2]
}
