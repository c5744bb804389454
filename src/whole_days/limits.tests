// The reserve, visitors' limits and grants.
import random
import time
import ../config { Amount, Config }
import ../room { Room }
import ../samples { hour, limit_every_file, march }
import ../schedule { Call }
import ../visitor { Visitor }
import ./world { World, limited, morning, short_nights, with_late_joiner }

test "a film stays out of the reserve, and a form that's due before it can still be fetched" {
  var world = morning(allowance: 12_050_000)
  world.config.reserve.bytes = 3_020_000  // The form's cost, and the overhead that the film keeps.
  for size in [9_000_001, 9_000_000] { world.ask_with_size(size, march(1, 18h)) }
  world.ask_with_size(3_000_000, march(1, 9h + 20s))
  expect world.payments() == [(2, 9_000_000), (3, 3_000_000)]
  world.run_until(march(1, 18h))
  expect world.finished.keys() == [3, 2] and not world.paid.has(1)
}

test "small files may use more than the reserve, but none of what's promised" {
  var world = morning(allowance: 15_000_000)
  world.config.reserve.bytes = 1_000_000
  world.ask_with_size(9_000_000, march(1, 18h))
  for size in [5_000_000, 1_000_000] { world.ask_with_size(size, march(1, 10h)) }
  expect world.payments() == [(1, 9_000_000), (2, 5_000_000)]
}

test "a film that needs two months' data waits at the reserve, and loses none of it to a form" {
  var world = morning(allowance: 15_000_000)
  world.config = Config {
    ..world.config,
    reserve: Amount { bytes: 4_000_000 },
    renews_on: 2,
    free_until: hour(0),
  }

  world.ask_with_size(21_900_000, march(2, 18h))

  // The second form is promised once the film has reached the reserve. It may then still go first.
  (first_back, first_done) = each((17h, 2), (19h, 3))
  for back in [first_back, 17h] { world.ask_with_size(3_000_000, march(2, back)) }
  expect world.payments() == [(1, 21_900_000), (2, 3_000_000)]
  expect world.predictions_before_return()[1].ready_at is some(at) and at > march(2, 0h)
  world.run_until(march(1, 23h))
  expect world.finished.keys() == [first_done] and world.paid[1] == 11_000_000 - 3 * 10_000
  world.run_until(march(2, 17h))
  expect world.finished.size == 3
}

test "a visitor's files share their limit to the byte, and the first promised wins" {
  fits = each(true, false)
  var world = limited(if fits { 18_060_000 } else { 18_059_999 })
  world.ask_with_size(9_000_000, march(1, 18h), "Ana")
  world.ask_with_size(9_000_000, march(1, 12h), " ANA")
  world.ask_with_size(5_000_000, march(1, 12h), "Ana")
  world.ask_with_size(9_000_000, march(1, 12h), "Bia")
  expect world.over_limit() == if fits { [] } else { [2] }
  world.run_until(march(2, 9h))
  expect world.finished.size == 4
  expect world.charges() == [("ana", if fits { 18_060_000 } else { 9_030_000 }), ("bia", 9_030_000)]
}

test "a ticket isn't over the limit if the reserve or the time would stop it too" {
  var world = limited(1_000_000)
  world.config.reserve.bytes = 90_000_000
  world.ask_with_size(11_000_000, march(1, 18h))
  world.ask_with_size(9_000_000, march(1, 9h + 30s))
  world.ask_with_size(9_000_000, march(1, 18h))
  world.ask_with_size(9_000_000, march(2, 18h))
  expect world.over_limit() == [3] and world.payments() == [(4, 0)]
}

test "a forecast doesn't count on next month's limit" {
  var world = limited(5_000_000)
  world.config.free_until = hour(0)
  world.ask_with_size(9_000_000, march(40, 18h))
  expect world.over_limit() == [1] and world.begin() is none
}

test "a busy room's smaller pieces count against the limit before any is paid for" {
  // Four pieces of 750 kB come in the busy minute, and two more after it.
  limit = each(9_059_999, 9_060_000)
  var world = limited(limit)
  world.state.room = Room { people: 1, until: world.now + 1m }
  world.ask_with_size(9_000_000, march(1, 18h))
  world.run_until(march(1, 18h))
  expect world.spent() == if limit == 9_060_000 { limit } else { 0 }
}

test "a larger grant gets only the room that's left, though its ticket came first" {
  var world = limited(8_000_000, allowance: 10_000_000)
  world.ask_with_size(9_000_000, march(1, 12h), "Ana")
  world.ask_with_size(6_000_000, march(1, 18h), "Bia")
  world.grant("Ana", 9_000_000)
  expect world.payments() == [(2, 6_000_000)] and world.over_limit() == []
}

test "only a late joiner's own, larger grant lets a free file pay for them" {
  var world = with_late_joiner()
  limit_every_file(edit world.config, 100_000)
  world.grant("Ana", 2)
  world.cancel(2)
  for (name, bytes) in [("Bia", 9), ("Ana", 2), ("Ana", 1)] { world.grant(name, bytes) }
  expect world.payments() == [(1, 0)]
  world.grant("ana", 2)
  expect world.payments() == [(1, 100_000), (3, 100_000)]
}

test "a smaller grant stops the visitor's last promised file, and takes nobody's night" {
  var world = short_nights(allowance: 900_000)
  limit_every_file(edit world.config, 100_000)
  world.grant("Ana", 125_000)
  world.ask_with_size(250_000, march(2, 9h), "Bia")
  world.ask_with_size(100_000, march(1, 23h + 50m))
  world.ask_with_size(250_000, march(2, 9h))
  world.grant("Ana", 125_000)
  world.state.promised.push(world.state.promised.remove(0))  // Bia's file now books the night last.
  expect world.payments() == [(1, 0), (2, 100_000), (3, 125_000)]
  world.grant("Ana", 124_999)
  expect world.payments() == [(1, 0), (2, 100_000)] and world.over_limit() == [3]
}

// Visitors ask, join, cancel and get larger grants, often while a piece is on its way. Nobody turns
// late, then or later, unless they reschedule, and the limits hold.
fn check_fair_shares(seed: u32, reschedules: Bool = false) {
  var rng = random.new(seed)
  var world = short_nights(allowance: 126_000 * (1 + rng.below(6)))
  limit = 63_000 * rng.below(5)
  world.config.visitor_limit = Amount { bytes: limit }
  world.config.small_file.bytes = 63_000
  world.config.reserve.bytes = 63_000 * rng.below(4)
  world.config.overhead.bytes = 100 * rng.below(3)

  returns = [march(1, 23h + 50m), march(1, 23h + 58m), march(2, 14m), march(2, 9h), march(3, 9h)]
  var grants = Map<Text, Size>(), under_way: Call? = none
  for _ in 0..16 {
    name = ["ana", "bia", "caio"][rng.below(3)]
    back = returns[rng.below(returns.size)]
    tickets = world.state.queue.requests.keys()
    before = world.tickets_not_late()
    if rng.below(3) == 0 {
      if under_way is some(call) { world.answer(call) }
      under_way = world.begin()
    }

    match (rng.below(7), tickets.get(rng.below(max(tickets.size, 1)))) {
      (0, some(ticket)) => world.cancel(ticket)
      (1 | 2, some(ticket)) => {
        id = world.state.queue.requests[ticket].download
        if not world.finished.has(id) { world.join(id, back, name) }
      }
      (3, _) => {
        grants.get_or_insert(name, 0) += 63_000
        world.grant(name, grants[name])
      }
      else => world.ask_with_size(63_000 * (1 + rng.below(5)) - 1000 * rng.below(4), back, name)
    }

    after = world.tickets_not_late()
    expect before.all(ticket => after.has(ticket) or not world.state.queue.requests.has(ticket))
    if reschedules and rng.choice(world.state.queue.requests.keys()) is some(ticket) {
      world.check_reschedule(ticket, returns[rng.below(returns.size)], rng.below(3) > 0)
    }
  }

  listed = world.tickets_not_late()
  if under_way is some(call) { world.answer(call) }
  world.run_until(march(2, 23h))
  for (name, bytes) in world.charges() { expect bytes <= limit + (grants.get(name) else 0) }
  large = world.paid.filter_map((id, bytes) => if world.sizes[id] > 63_000 { bytes } else { none })
  expect large.sum()
    <= world.charges().sum(charge => charge.1)
    <= max(world.config.allowance.bytes - world.config.reserve.bytes, 0)

  // The month ends, and the attendant renews the grants.
  world.now = march(3, 0h)
  for name, bytes in grants {
    world.state.ledger.grant(time.date(world.now), Visitor(name), bytes)
  }

  world.run_until(march(3, 9h))
  expect listed.all(ticket => world.was_ready_for(ticket))
}

// Nobody else turns late, nor does one who moves later, and no other file that was free pays.
fn World.check_reschedule(edit self, ticket: Int, back: Moment, has_settings: Bool) {
  @cancel(0)  // There's no such ticket, so this only puts the list's promises on record.
  (before, listed, predictions) =
    (copy @state.queue, @tickets_not_late(), @predictions_before_return())
  moved = before.requests[ticket]
  @reschedule(ticket, back, has_settings)
  expect @state.queue.downloads == before.downloads

  (still_listed, new_predictions) = (@tickets_not_late(), @predictions_before_return())
  for other in listed.filter(other => other != ticket or back >= moved.back) {
    expect still_listed.has(other)
    if predictions.get(other) is some(prediction)
        and prediction.download != moved.download
        and prediction.paid == 0 {
      expect new_predictions[other].paid == 0
    }
  }
}

test "whoever asks, cancels or gets a grant, the limits hold and nobody else turns late" (
  seed: u32,
) {
  check_fair_shares(seed)
}

test "whoever reschedules, the limits hold and nobody else turns late" (seed: u32) {
  check_fair_shares(seed, reschedules: true)
}
