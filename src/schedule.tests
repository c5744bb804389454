// These tests play whole days against a model of the helper, with no files or processes.
import random
import time
import ./config { Amount }
import ./room { Room }
import ./samples { hour, limit_every_file, link, march, slow_config }
import ./visitor { Visitor }
import ./whole_days/world {
  Fault, World, limited, morning, short_night_config, short_nights, with_late_joiner,
}

// A visitor asks, joins or cancels. Nobody turns late, and only a file that was joined pays more.
fn World.check_visit(edit self, edit rng: random.Rng) {
  // Few times and round sizes make for ties, and for files that only just fit.
  returns = [
    march(1, 23h + 50m),
    march(2, 5m),
    march(2, 14m),
    march(2, 9h),
    march(3, 14m),
    march(4, 9h),
  ]
  back = returns[rng.below(returns.size)]
  before = @predictions_before_return()
  tickets = @state.queue.requests.keys()
  var joined: Int? = none
  match (rng.below(5), tickets.get(rng.below(max(tickets.size, 1)))) {
    (0, some(ticket)) => @cancel(ticket)
    (1 | 2, some(ticket)) => {
      id = @state.queue.requests[ticket].download
      @join(id, back)
      joined = id
    }
    else => @ask_with_size(63_000 * (1 + rng.below(7)) - 1000 * rng.below(4), back)
  }

  after = @predictions_before_return()
  for ticket, was in before {
    if not @state.queue.requests.has(ticket) { continue }
    expect after.has(ticket)

    // A file that's paying already may pay more, for one of its own visitors who was late.
    is_joined = joined == was.download
      or was.paid > 0
        and after.any(
          (other, prediction) => prediction.download == was.download and not before.has(other)
        )
    if not is_joined { expect after[ticket].paid <= was.paid }
  }
}

fn check_shared_files(seed: u32) {
  var rng = random.new(seed)
  var world = short_nights(allowance: 126_000 * rng.below(6))
  for _ in 0..14 {
    world.check_visit(edit rng)
    if rng.below(6) == 0 { world.run_until(world.now + 8m) }
  }

  world.check_worker()
}

// The worker does as the list says. A file only pays more if that gets it to a visitor who was
// late.
fn World.check_worker(edit self) {
  listed = @predictions_before_return()
  @paid.clear()
  @run_until(march(4, 9h))
  for ticket, prediction in listed {
    expect @finished.get(prediction.download) is some(at)
      and at <= @state.queue.requests[ticket].back
    has_caught_up = @state.queue.requests.any((other, request) => {
      request.download == prediction.download
        and not listed.has(other)
        and @finished[prediction.download] <= request.back
    })

    if not has_caught_up {
      expect (@paid.get(prediction.download) else 0) <= prediction.paid
    }
  }
}

test "whoever joins or leaves a shared file, the list keeps its word to the others" (seed: u32) {
  check_shared_files(seed)
}

test "room that opens up goes to a promised file that pays, and then to late tickets in order" {
  var world = short_nights(allowance: 100_000)
  world.ask_with_size(300_000, march(4, 9h))
  for size in [275_000, 200_000, 150_000] { world.ask_with_size(size, march(2, 9h)) }
  world.join(1, march(2, 9h))
  expect world.payments() == [(1, 0), (2, 0), (3, 100_000)]
  world.cancel(2)
  expect world.payments() == [(1, 0), (3, 0), (4, 0)]
}

test "a joiner who needs no more room costs the file neither its night nor its place" {
  var world = short_nights(allowance: 900_000)
  for _ in 0..2 { world.ask_with_size(150_000, march(2, 9h)) }
  world.ask_with_size(300_000, march(2, 9h))
  world.join(1, march(2, 8h))
  expect world.payments() == [(1, 0), (2, 0), (3, 228_000), (4, 0)]
  world.now = march(2, 5m)
  expect world.payments() == [(1, 0), (2, 141_000), (3, 300_000), (4, 0)]
}

test "after a shared file has moved into another's night, an outage falls on the shared file" {
  (first, second, size) = each(
    (march(3, 9h), march(2, 9h), 100_000),
    (march(3, 9h), march(2, 9h), 250_000),
    (march(1, 23h + 50m), march(2, 9h), 250_000),
  )
  var world = short_nights(allowance: 900_000)
  world.ask_with_size(size, first)
  world.ask_with_size(250_000, march(2, 9h))
  world.join(1, second)
  world.cancel(1)
  world.now = march(2, 3m)
  expect world.payments() == [(2, 0), (3, size - 17_000)]
  world.check_worker()
}

test "a shared file that misses its urgent visitor doesn't take another's night for the next" {
  var world = short_nights(allowance: 900_000)
  world.ask_with_size(250_000, march(1, 23h + 50m))
  world.ask_with_size(250_000, march(2, 9h))
  world.join(1, march(2, 9h))
  world.now = march(1, 23h + 55m)
  expect world.payments() == [(2, 0), (3, 125_000)]
}

test "canceling another file doesn't make a free file pay for its late joiner, until they ask again" {
  var world = with_late_joiner()
  world.cancel(2)
  expect world.payments() == [(1, 0)]
  for _ in 0..3 { expect world.begin() is none }
  world.join(1, march(1, 23h + 50m))
  expect world.payments() == [(1, 100_000), (3, 100_000), (4, 100_000)]
}

test "a larger allowance serves a late joiner, whoever has asked for something else meanwhile" {
  var world = with_late_joiner()
  world.ask(1000, march(4, 9h))
  world.config.allowance.bytes = 200_000
  expect world.payments() == [(1, 100_000), (2, 100_000), (3, 100_000)]
}

test "an evening when a cancellation would have made a free file pay" { check_shared_files(127) }

test "an evening when rounding wore a shared file's night away" {
  check_shared_files(2_106_593_114)
}

test "a film stays out of the reserve, and a form that's due before it can still be fetched" {
  var world = morning(allowance: 12_050_000)
  world.config.reserve.bytes = 3_020_000  // The form's cost, and the overhead that the film keeps.
  for size in [9_000_001, 9_000_000] { world.ask_with_size(size, march(1, 18h)) }
  world.ask_with_size(3_000_000, march(1, 9h + 20s))
  expect world.payments() == [(2, 9_000_000), (3, 3_000_000)]
  world.run_until(march(1, 18h))
  expect world.finished.keys() == [3, 2] and not world.paid.has(1)
}

test "small files may use more than the reserve, but none of what's promised" {
  var world = morning(allowance: 15_000_000)
  world.config.reserve.bytes = 1_000_000
  world.ask_with_size(9_000_000, march(1, 18h))
  for size in [5_000_000, 1_000_000] { world.ask_with_size(size, march(1, 10h)) }
  expect world.payments() == [(1, 9_000_000), (2, 5_000_000)]
}

test "a film that needs two months' data waits at the reserve, and loses none of it to a form" {
  var world = morning(allowance: 15_000_000)
  world.config = Config {
    ..world.config,
    reserve: Amount { bytes: 4_000_000 },
    renews_on: 2,
    free_until: hour(0),
  }

  world.ask_with_size(21_900_000, march(2, 18h))

  // The second form is promised once the film has reached the reserve. It may then still go first.
  (first_back, first_done) = each((17h, 2), (19h, 3))
  for back in [first_back, 17h] { world.ask_with_size(3_000_000, march(2, back)) }
  expect world.payments() == [(1, 21_900_000), (2, 3_000_000)]
  expect world.predictions_before_return()[1].ready_at is some(at) and at > march(2, 0h)
  world.run_until(march(1, 23h))
  expect world.finished.keys() == [first_done] and world.paid[1] == 11_000_000 - 3 * 10_000
  world.run_until(march(2, 17h))
  expect world.finished.size == 3
}

test "a large file is charged to its visitor with its overhead and failures, and nothing else is" {
  var world = morning(allowance: 100_000_000)
  world.ask_with_size(5_000_001, march(1, 18h), "Ana")
  _ = world.fail_call()
  world.now += 1m
  world.ask(5_000_000, march(1, 18h), "Bia")
  world.ask(9_000_000, march(2, 18h), "Caio")
  world.run_until(march(2, 18h))
  expect world.finished.size == 3
  expect world.charges() == [("ana", 3_750_000 + 5_000_001 + 4 * 10_000)]
}

test "an earlier joiner pays for the rest of a file, and any other pays nothing" {
  var world = morning(allowance: 100_000_000)
  world.ask_with_size(9_000_000, march(1, 18h), "Ana")
  call = world.begin_piece()
  back = each(17h, 18h, 19h)
  world.join(1, march(1, back), "Bia")
  world.answer(call)
  world.run_until(march(1, 17h))
  expect world.charges()
    == if back < 18h { [("ana", 3_760_000), ("bia", 5_270_000)] } else { [("ana", 9_030_000)] }
}

test "when the payer cancels, the next visitor pays for the rest" {
  var world = morning(allowance: 100_000_000)
  world.ask_with_size(9_000_000, march(1, 18h), "Ana")
  world.join(1, march(1, 20h), "Caio")
  world.join(1, march(1, each(18h, 19h)), "Bia")
  world.answer(world.begin_piece())
  world.cancel(1)
  world.run_until(march(1, 17h))
  expect world.charges() == [("ana", 3_760_000), ("bia", 5_270_000)]
}

test "a visitor's files share their limit to the byte, and the first promised wins" {
  fits = each(true, false)
  var world = limited(if fits { 18_060_000 } else { 18_059_999 })
  world.ask_with_size(9_000_000, march(1, 18h), "Ana")
  world.ask_with_size(9_000_000, march(1, 12h), " ANA")
  world.ask_with_size(5_000_000, march(1, 12h), "Ana")
  world.ask_with_size(9_000_000, march(1, 12h), "Bia")
  expect world.over_limit() == if fits { [] } else { [2] }
  world.run_until(march(2, 9h))
  expect world.finished.size == 4
  expect world.charges() == [("ana", if fits { 18_060_000 } else { 9_030_000 }), ("bia", 9_030_000)]
}

test "a ticket isn't over the limit if the reserve or the time would stop it too" {
  var world = limited(1_000_000)
  world.config.reserve.bytes = 90_000_000
  world.ask_with_size(11_000_000, march(1, 18h))
  world.ask_with_size(9_000_000, march(1, 9h + 30s))
  world.ask_with_size(9_000_000, march(1, 18h))
  world.ask_with_size(9_000_000, march(2, 18h))
  expect world.over_limit() == [3] and world.payments() == [(4, 0)]
}

test "a forecast doesn't count on next month's limit" {
  var world = limited(5_000_000)
  world.config.free_until = hour(0)
  world.ask_with_size(9_000_000, march(40, 18h))
  expect world.over_limit() == [1] and world.begin() is none
}

test "a busy room's smaller pieces count against the limit before any is paid for" {
  // Four pieces of 750 kB come in the busy minute, and two more after it.
  limit = each(9_059_999, 9_060_000)
  var world = limited(limit)
  world.state.room = Room { people: 1, until: world.now + 1m }
  world.ask_with_size(9_000_000, march(1, 18h))
  world.run_until(march(1, 18h))
  expect world.spent() == if limit == 9_060_000 { limit } else { 0 }
}

test "an earlier joiner whose limit is taken is late, and pays nothing for the shared file" {
  var world = limited(9_030_000)
  world.ask_with_size(9_000_000, march(1, 18h), "Ana")
  world.ask_with_size(9_000_000, march(1, 19h), "Bia")
  world.join(1, march(1, 12h), "Bia")
  expect world.over_limit() == [3]
  world.run_until(march(1, 18h))
  expect world.charges() == [("ana", 9_030_000), ("bia", 9_030_000)]
}

test "one who cancels goes on paying if the next visitor can't, even for a file that fell behind" {
  var world = limited(9_030_000)
  world.ask_with_size(9_000_000, march(1, 12h), "Ana")
  world.ask_with_size(6_000_000, march(1, 19h), "Bia")
  for back in [each(12h, 13h), 18h] { world.join(1, march(1, back), "Bia") }
  world.cancel(1)
  world.now = march(1, each(9h, 14h))
  world.ask_with_size(9_000_000, march(1, 17h), "Ana")
  expect world.over_limit() == [5]
  world.run_until(march(1, 18h))
  expect world.finished.keys() == [1, 2]
  expect world.charges() == [("ana", 9_030_000), ("bia", 6_020_000)]
}

test "a file that falls behind for its payer is only paid for by a visitor who's still to come" {
  var world = limited(9_030_000)
  world.ask_with_size(9_000_000, march(1, 19h), "Bia")
  world.ask_with_size(9_000_000, march(1, 12h), "Ana")
  world.join(2, march(1, 17h), "Bia")
  world.join(2, march(1, 18h), "Caio")
  world.now = march(1, 13h)
  world.run_until(march(1, 18h))
  expect world.charges() == [("bia", 9_030_000), ("caio", 9_030_000)]
}

test "a larger grant gets only the room that's left, though its ticket came first" {
  var world = limited(8_000_000, allowance: 10_000_000)
  world.ask_with_size(9_000_000, march(1, 12h), "Ana")
  world.ask_with_size(6_000_000, march(1, 18h), "Bia")
  world.grant("Ana", 9_000_000)
  expect world.payments() == [(2, 6_000_000)] and world.over_limit() == []
}

test "only a late joiner's own, larger grant lets a free file pay for them" {
  var world = with_late_joiner()
  limit_every_file(edit world.config, 100_000)
  world.grant("Ana", 2)
  world.cancel(2)
  for (name, bytes) in [("Bia", 9), ("Ana", 2), ("Ana", 1)] { world.grant(name, bytes) }
  expect world.payments() == [(1, 0)]
  world.grant("ana", 2)
  expect world.payments() == [(1, 100_000), (3, 100_000)]
}

test "a smaller grant stops the visitor's last promised file, and takes nobody's night" {
  var world = short_nights(allowance: 900_000)
  limit_every_file(edit world.config, 100_000)
  world.grant("Ana", 125_000)
  world.ask_with_size(250_000, march(2, 9h), "Bia")
  world.ask_with_size(100_000, march(1, 23h + 50m))
  world.ask_with_size(250_000, march(2, 9h))
  world.grant("Ana", 125_000)
  world.state.promised.push(world.state.promised.remove(0))  // Bia's file now books the night last.
  expect world.payments() == [(1, 0), (2, 100_000), (3, 125_000)]
  world.grant("Ana", 124_999)
  expect world.payments() == [(1, 0), (2, 100_000)] and world.over_limit() == [3]
}

// Visitors ask, join, cancel and get larger grants, often while a piece is on its way. Nobody turns
// late, then or later, unless they reschedule, and the limits hold.
fn check_fair_shares(seed: u32, reschedules: Bool = false) {
  var rng = random.new(seed)
  var world = short_nights(allowance: 126_000 * (1 + rng.below(6)))
  limit = 63_000 * rng.below(5)
  world.config.visitor_limit = Amount { bytes: limit }
  world.config.small_file.bytes = 63_000
  world.config.reserve.bytes = 63_000 * rng.below(4)
  world.config.overhead.bytes = 100 * rng.below(3)

  returns = [march(1, 23h + 50m), march(1, 23h + 58m), march(2, 14m), march(2, 9h), march(3, 9h)]
  var grants = Map<Text, Size>(), under_way: Call? = none
  for _ in 0..16 {
    name = ["ana", "bia", "caio"][rng.below(3)]
    back = returns[rng.below(returns.size)]
    tickets = world.state.queue.requests.keys()
    before = world.tickets_not_late()
    if rng.below(3) == 0 {
      if under_way is some(call) { world.answer(call) }
      under_way = world.begin()
    }

    match (rng.below(7), tickets.get(rng.below(max(tickets.size, 1)))) {
      (0, some(ticket)) => world.cancel(ticket)
      (1 | 2, some(ticket)) => {
        id = world.state.queue.requests[ticket].download
        if not world.finished.has(id) { world.join(id, back, name) }
      }
      (3, _) => {
        grants.get_or_insert(name, 0) += 63_000
        world.grant(name, grants[name])
      }
      else => world.ask_with_size(63_000 * (1 + rng.below(5)) - 1000 * rng.below(4), back, name)
    }

    after = world.tickets_not_late()
    expect before.all(ticket => after.has(ticket) or not world.state.queue.requests.has(ticket))
    if reschedules and rng.choice(world.state.queue.requests.keys()) is some(ticket) {
      world.check_reschedule(ticket, returns[rng.below(returns.size)], rng.below(3) > 0)
    }
  }

  listed = world.tickets_not_late()
  if under_way is some(call) { world.answer(call) }
  world.run_until(march(2, 23h))
  for (name, bytes) in world.charges() { expect bytes <= limit + (grants.get(name) else 0) }
  large = world.paid.filter_map((id, bytes) => if world.sizes[id] > 63_000 { bytes } else { none })
  expect large.sum()
    <= world.charges().sum(charge => charge.1)
    <= max(world.config.allowance.bytes - world.config.reserve.bytes, 0)

  // The month ends, and the attendant renews the grants.
  world.now = march(3, 0h)
  for name, bytes in grants {
    world.state.ledger.grant(time.date(world.now), Visitor(name), bytes)
  }

  world.run_until(march(3, 9h))
  expect listed.all(ticket => world.was_ready_for(ticket))
}

test "whoever asks, cancels or gets a grant, the limits hold and nobody else turns late" (
  seed: u32,
) {
  check_fair_shares(seed)
}

test "another file's later return doesn't make a free file pay, until its late joiner asks again" {
  var world = with_late_joiner()
  world.reschedule(2, march(2, 9h))
  expect world.payments() == [(1, 0), (2, 0)]
  world.reschedule(3, march(1, 23h + 50m))
  expect world.payments() == [(1, 100_000), (2, 0), (3, 100_000)]
}

test "a rescheduled file keeps its night from one that pays or is late" {
  is_paying = each(true, false)
  var world = short_nights(allowance: if is_paying { 225_000 } else { 0 })
  world.ask(300_000, march(2, 9h))
  world.ask_with_size(300_000, march(2, 9h))
  world.reschedule(2, march(2, 9h))
  world.learn_size(1)
  world.reschedule(2, march(2, each(8h, 9h, 10h)), has_settings: each(true, false))
  expect world.payments() == if is_paying { [(1, 225_000), (2, 0)] } else { [(2, 0)] }
}

test "an earlier return keeps the part of its night that it can use, and pays for the rest" {
  var world = short_nights(allowance: 900_000)
  for _ in 0..2 { world.ask_with_size(300_000, march(2, 9h)) }
  world.reschedule(1, march(2, 5m))
  expect world.payments() == [(1, 84_000), (2, 138_000)]
  world.check_worker()
}

test "an earlier return takes no other file's night, and is late if it can't pay" {
  can_pay = each(true, false)
  var world = short_nights(allowance: if can_pay { 225_000 } else { 224_999 })
  for day in [3, 2] { world.ask_with_size(300_000, march(day, 9h)) }
  expect world.begin() is none  // The worker's next turn puts the second promise on record.
  world.reschedule(1, march(2, 8h), has_settings: each(true, false))
  expect world.payments() == if can_pay { [(1, 225_000), (2, 0)] } else { [(2, 0)] }
  world.run_until(march(2, 0h))
  expect world.paid.has(1) == can_pay

  // The night brings in more than was counted on, so even the late file then catches up.
  world.check_worker()
  expect world.was_ready_for(1) and not world.paid.has(2)
}

test "the rest is charged to the visitor that a rescheduled file is now planned for" {
  (ticket, back, passes_on) = each(
    (1, 11h, false),
    (1, 13h, false),
    (1, 14h, false),
    (1, 15h, true),
    (1, 9h + 20s, true),  // The file can't be ready by then.
    (2, 11h, true),
    (2, 12h, false),
  )
  var world = morning(allowance: 100_000_000)
  world.ask_with_size(9_000_000, march(1, 12h), "Ana")
  world.join(1, march(1, 14h), "Bia")
  call = world.begin_piece()
  world.reschedule(ticket, march(1, back), has_settings: each(true, false))
  world.answer(call)
  world.run_until(march(1, 11h))
  expect world.charges()
    == if passes_on { [("ana", 3_760_000), ("bia", 5_270_000)] } else { [("ana", 9_030_000)] }
}

// Ana pays for the first file. Bia has joined it by ticket 3, and her limit has no room for it.
fn with_carried_joiner() -> World {
  var world = limited(9_030_000)
  world.ask_with_size(9_000_000, march(1, 12h), "Ana")
  world.ask_with_size(9_000_000, march(1, 19h), "Bia")
  world.join(1, march(1, 14h), "Bia")
  world
}

test "a payer who moves away goes on paying for a joiner whose limit is taken" {
  var world = with_carried_joiner()
  world.reschedule(1, each(march(5, 9h), march(1, 9h + 1s)))
  expect world.tickets_not_late().has(3)
  world.run_until(march(1, 14h))
  expect world.was_ready_for(3) and world.charges() == [("ana", 9_030_000), ("bia", 9_030_000)]
}

test "one who canceled pays to the end, wherever the next visitor moves to at no more cost" {
  var world = with_carried_joiner()
  world.cancel(1)
  world.grant("Bia", each(0, 9_030_000))
  world.reschedule(3, march(1, each(13h, 14h, 15h)))
  world.run_until(march(1, 13h))
  expect world.charges() == [("ana", 9_030_000), ("bia", 9_030_000)]
}

test "one who canceled stops paying once the file is planned for a third visitor who has room" {
  var world = with_carried_joiner()
  world.join(1, march(1, 16h), "Caio")
  world.cancel(1)
  if each(true, false) { world.reschedule(3, march(1, 17h)) } else { world.now = march(1, 15h) }
  world.run_until(march(1, 16h))
  expect world.charges() == [("bia", 9_030_000), ("caio", 9_030_000)]
}

test "one who canceled doesn't pay for a new time that needs more paid data" {
  has_room = each(true, false)
  var world = with_carried_joiner()
  world.cancel(1)
  world.reschedule(3, march(2, 9h))
  if has_room { world.grant("Bia", 9_030_000) }
  world.reschedule(3, march(1, 14h))
  expect world.over_limit() == if has_room { [] } else { [3] }
  world.run_until(march(1, 14h))
  expect world.charges() == [("bia", if has_room { 18_060_000 } else { 9_030_000 })]
}

test "a visitor who missed their return gets only the room that's left" {
  var world = short_nights(allowance: 900_000)
  for day in [2, 3] { world.ask_with_size(300_000, march(day, 9h)) }
  world.join(1, march(2, 10h))

  // The worker was stopped all night.
  world.now = march(2, 11h)
  (ticket, has_settings) = (each(1, 3), each(true, false))
  for back in [7h, 8h] { world.reschedule(ticket, march(3, back), has_settings) }
  expect world.payments() == [(ticket, 225_000), (2, 0)].sorted()
  _ = world.begin_piece()
  expect world.state.promised.all(promise => promise.moves is none)
}

// Nobody else turns late, nor does one who moves later, and no other file that was free pays.
fn World.check_reschedule(edit self, ticket: Int, back: Moment, has_settings: Bool) {
  @cancel(0)  // There's no such ticket, so this only puts the list's promises on record.
  (before, listed, predictions) =
    (copy @state.queue, @tickets_not_late(), @predictions_before_return())
  moved = before.requests[ticket]
  @reschedule(ticket, back, has_settings)
  expect @state.queue.downloads == before.downloads

  (still_listed, new_predictions) = (@tickets_not_late(), @predictions_before_return())
  for other in listed.filter(other => other != ticket or back >= moved.back) {
    expect still_listed.has(other)
    if predictions.get(other) is some(prediction)
        and prediction.download != moved.download
        and prediction.paid == 0 {
      expect new_predictions[other].paid == 0
    }
  }
}

test "whoever reschedules, the limits hold and nobody else turns late" (seed: u32) {
  check_fair_shares(seed, reschedules: true)
}

// The worker is off for a while, and then visitors come while no forecast can be made. Whoever was
// promised on record and still in time stays so, and no other file that was free pays.
fn check_unplanned_visits(seed: u32) {
  var rng = random.new(seed)
  var world = short_nights(allowance: 126_000 * rng.below(6))
  limit_every_file(edit world.config, 0)
  names = ["ana", "bia", "caio"]
  for name in names { world.grant(name, [0, 200_000, 900_000][rng.below(3)]) }

  returns = [march(1, 23h + 50m), march(2, 5m), march(2, 9h), march(3, 9h), march(4, 9h)]
  for _ in 0..5 {
    (name, back) = (names[rng.below(3)], returns[rng.below(5)])
    if rng.below(3) == 0 and rng.choice(world.sizes.keys()) is some(id) {
      world.join(id, back, name)
    } else {
      world.ask_with_size(63_000 * (1 + rng.below(6)), back, name)
    }
  }

  world.record_promises()
  tickets = world.state.queue.requests.keys()
  var owed = tickets.filter(ticket => world.has_room_promised(ticket))
  var free =
    world.predictions_before_return().filter((_, prediction) => prediction.paid == 0).keys()
  world.now = [march(1, 23h + 49m), march(1, 23h + 55m), march(2, 4m), march(2, 11h)][rng.below(4)]

  // A promise that the list has made since then isn't on record.
  listed = world.listing().promised
  owed.retain(ticket => {
    id = world.state.queue.requests[ticket].download
    listed.any(
      promise => promise.download == id and promise.due == world.state.promise_for(id)?.due
    )
  })

  free.retain(ticket => world.predictions_before_return().get(ticket)?.paid == 0)

  for _ in 0..=rng.below(3) {
    ticket = rng.choice(world.state.queue.requests.keys()) else panic("there are several")
    download = world.state.queue.requests[ticket].download
    (visitor, back, kind) = (names[rng.below(3)], march(3 + rng.below(2), 9h), rng.below(4))
    free.retain(other => world.state.queue.requests[other].download != download)
    if kind < 2 { owed.retain(other => other != ticket) }
    match kind {
      0 => world.reschedule(ticket, back, has_settings: false)
      1 => world.cancel(ticket, has_settings: false)
      else => world.join(download, back, visitor, has_settings: false)
    }
  }

  for ticket in owed {
    expect world.has_room_promised(ticket)
    if free.has(ticket) { expect world.predictions_before_return()[ticket].paid == 0 }
  }
}

test "after an outage, no visit with broken settings makes anyone else late, or makes them pay" (
  seed: u32,
) {
  for n in 0..8 { check_unplanned_visits(seed +% u32(n)) }
}

test "a request with broken settings doesn't get a missed promise's place in the line" {
  var world = short_nights(allowance: 0)
  for day in [2, 3] { world.ask_with_size(180_000, march(day, 9h)) }
  expect world.begin() is none  // The worker's next turn puts the second promise on record.
  world.now = march(2, 11h)
  world.join(1, march(3, 9h), "Caio", has_settings: false)
  expect world.begin() is none and world.payments() == [(2, 0), (3, 0)]
  world.now = march(3, 3m)
  expect world.tickets_not_late() == [2]
}

test "a payer who missed their return and cancels with broken settings takes nobody's night" {
  var world = short_nights(allowance: 900_000)
  limit_every_file(edit world.config, 0)
  world.grant("Ana", 900_000)
  world.ask_with_size(500_000, march(2, 9h), "Ana")
  world.ask_with_size(300_000, march(3, 9h), "Bia")
  world.join(1, march(3, 9h), "Caio")
  world.now = march(2, 11h)
  expect world.tickets_not_late() == [2]
  world.cancel(1, has_settings: false)
  expect world.tickets_not_late() == [2]
}
