// A rescheduled file keeps the room that it can use, and takes none from the others.
import ../samples { march }
import ./world { short_nights, with_late_joiner }

test "another file's later return doesn't make a free file pay, until its late joiner asks again" {
  var world = with_late_joiner()
  world.reschedule(2, march(2, 9h))
  expect world.payments() == [(1, 0), (2, 0)]
  world.reschedule(3, march(1, 23h + 50m))
  expect world.payments() == [(1, 100_000), (2, 0), (3, 100_000)]
}

test "a rescheduled file keeps its night from one that pays or is late" {
  is_paying = each(true, false)
  var world = short_nights(allowance: if is_paying { 225_000 } else { 0 })
  world.ask(300_000, march(2, 9h))
  world.ask_with_size(300_000, march(2, 9h))
  world.reschedule(2, march(2, 9h))
  world.learn_size(1)
  world.reschedule(2, march(2, each(8h, 9h, 10h)), has_settings: each(true, false))
  expect world.payments() == if is_paying { [(1, 225_000), (2, 0)] } else { [(2, 0)] }
}

test "an earlier return keeps the part of its night that it can use, and pays for the rest" {
  var world = short_nights(allowance: 900_000)
  for _ in 0..2 { world.ask_with_size(300_000, march(2, 9h)) }
  world.reschedule(1, march(2, 5m))
  expect world.payments() == [(1, 84_000), (2, 138_000)]
  world.check_worker()
}

test "an earlier return takes no other file's night, and is late if it can't pay" {
  can_pay = each(true, false)
  var world = short_nights(allowance: if can_pay { 225_000 } else { 224_999 })
  for day in [3, 2] { world.ask_with_size(300_000, march(day, 9h)) }
  expect world.begin() is none  // The worker's next turn puts the second promise on record.
  world.reschedule(1, march(2, 8h), has_settings: each(true, false))
  expect world.payments() == if can_pay { [(1, 225_000), (2, 0)] } else { [(2, 0)] }
  world.run_until(march(2, 0h))
  expect world.paid.has(1) == can_pay

  // The night brings in more than was counted on, so even the late file then catches up.
  world.check_worker()
  expect world.was_ready_for(1) and not world.paid.has(2)
}

test "a visitor who missed their return gets only the room that's left" {
  var world = short_nights(allowance: 900_000)
  for day in [2, 3] { world.ask_with_size(300_000, march(day, 9h)) }
  world.join(1, march(2, 10h))

  // The worker was stopped all night.
  world.now = march(2, 11h)
  (ticket, has_settings) = (each(1, 3), each(true, false))
  for back in [7h, 8h] { world.reschedule(ticket, march(3, back), has_settings) }
  expect world.payments() == [(ticket, 225_000), (2, 0)].sorted()
  _ = world.begin_piece()
  expect world.state.promised.all(promise => promise.moves is none)
}
