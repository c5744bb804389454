// Who is charged for a large file, as its visitors join, cancel and reschedule.
import ../samples { march }
import ./world { World, limited, morning }

test "a large file is charged to its visitor with its overhead and failures, and nothing else is" {
  var world = morning(allowance: 100_000_000)
  world.ask_with_size(5_000_001, march(1, 18h), "Ana")
  _ = world.fail_call()
  world.now += 1m
  world.ask(5_000_000, march(1, 18h), "Bia")
  world.ask(9_000_000, march(2, 18h), "Caio")
  world.run_until(march(2, 18h))
  expect world.finished.size == 3
  expect world.charges() == [("ana", 3_750_000 + 5_000_001 + 4 * 10_000)]
}

test "an earlier joiner pays for the rest of a file, and any other pays nothing" {
  var world = morning(allowance: 100_000_000)
  world.ask_with_size(9_000_000, march(1, 18h), "Ana")
  call = world.begin_piece()
  back = each(17h, 18h, 19h)
  world.join(1, march(1, back), "Bia")
  world.answer(call)
  world.run_until(march(1, 17h))
  expect world.charges()
    == if back < 18h { [("ana", 3_760_000), ("bia", 5_270_000)] } else { [("ana", 9_030_000)] }
}

test "an earlier joiner whose limit is taken is late, and pays nothing for the shared file" {
  var world = limited(9_030_000)
  world.ask_with_size(9_000_000, march(1, 18h), "Ana")
  world.ask_with_size(9_000_000, march(1, 19h), "Bia")
  world.join(1, march(1, 12h), "Bia")
  expect world.over_limit() == [3]
  world.run_until(march(1, 18h))
  expect world.charges() == [("ana", 9_030_000), ("bia", 9_030_000)]
}

test "when the payer cancels, the next visitor pays for the rest" {
  var world = morning(allowance: 100_000_000)
  world.ask_with_size(9_000_000, march(1, 18h), "Ana")
  world.join(1, march(1, 20h), "Caio")
  world.join(1, march(1, each(18h, 19h)), "Bia")
  world.answer(world.begin_piece())
  world.cancel(1)
  world.run_until(march(1, 17h))
  expect world.charges() == [("ana", 3_760_000), ("bia", 5_270_000)]
}

test "one who cancels goes on paying if the next visitor can't, even for a file that fell behind" {
  var world = limited(9_030_000)
  world.ask_with_size(9_000_000, march(1, 12h), "Ana")
  world.ask_with_size(6_000_000, march(1, 19h), "Bia")
  for back in [each(12h, 13h), 18h] { world.join(1, march(1, back), "Bia") }
  world.cancel(1)
  world.now = march(1, each(9h, 14h))
  world.ask_with_size(9_000_000, march(1, 17h), "Ana")
  expect world.over_limit() == [5]
  world.run_until(march(1, 18h))
  expect world.finished.keys() == [1, 2]
  expect world.charges() == [("ana", 9_030_000), ("bia", 6_020_000)]
}

test "a file that falls behind for its payer is only paid for by a visitor who's still to come" {
  var world = limited(9_030_000)
  world.ask_with_size(9_000_000, march(1, 19h), "Bia")
  world.ask_with_size(9_000_000, march(1, 12h), "Ana")
  world.join(2, march(1, 17h), "Bia")
  world.join(2, march(1, 18h), "Caio")
  world.now = march(1, 13h)
  world.run_until(march(1, 18h))
  expect world.charges() == [("bia", 9_030_000), ("caio", 9_030_000)]
}

test "the rest is charged to the visitor that a rescheduled file is now planned for" {
  (ticket, back, passes_on) = each(
    (1, 11h, false),
    (1, 13h, false),
    (1, 14h, false),
    (1, 15h, true),
    (1, 9h + 20s, true),  // The file can't be ready by then.
    (2, 11h, true),
    (2, 12h, false),
  )
  var world = morning(allowance: 100_000_000)
  world.ask_with_size(9_000_000, march(1, 12h), "Ana")
  world.join(1, march(1, 14h), "Bia")
  call = world.begin_piece()
  world.reschedule(ticket, march(1, back), has_settings: each(true, false))
  world.answer(call)
  world.run_until(march(1, 11h))
  expect world.charges()
    == if passes_on { [("ana", 3_760_000), ("bia", 5_270_000)] } else { [("ana", 9_030_000)] }
}

// Ana pays for the first file. Bia has joined it by ticket 3, and her limit has no room for it.
fn with_carried_joiner() -> World {
  var world = limited(9_030_000)
  world.ask_with_size(9_000_000, march(1, 12h), "Ana")
  world.ask_with_size(9_000_000, march(1, 19h), "Bia")
  world.join(1, march(1, 14h), "Bia")
  world
}

test "a payer who moves away goes on paying for a joiner whose limit is taken" {
  var world = with_carried_joiner()
  world.reschedule(1, each(march(5, 9h), march(1, 9h + 1s)))
  expect world.tickets_not_late().has(3)
  world.run_until(march(1, 14h))
  expect world.was_ready_for(3) and world.charges() == [("ana", 9_030_000), ("bia", 9_030_000)]
}

test "one who canceled pays to the end, wherever the next visitor moves to at no more cost" {
  var world = with_carried_joiner()
  world.cancel(1)
  world.grant("Bia", each(0, 9_030_000))
  world.reschedule(3, march(1, each(13h, 14h, 15h)))
  world.run_until(march(1, 13h))
  expect world.charges() == [("ana", 9_030_000), ("bia", 9_030_000)]
}

test "one who canceled stops paying once the file is planned for a third visitor who has room" {
  var world = with_carried_joiner()
  world.join(1, march(1, 16h), "Caio")
  world.cancel(1)
  if each(true, false) { world.reschedule(3, march(1, 17h)) } else { world.now = march(1, 15h) }
  world.run_until(march(1, 16h))
  expect world.charges() == [("bia", 9_030_000), ("caio", 9_030_000)]
}

test "one who canceled doesn't pay for a new time that needs more paid data" {
  has_room = each(true, false)
  var world = with_carried_joiner()
  world.cancel(1)
  world.reschedule(3, march(2, 9h))
  if has_room { world.grant("Bia", 9_030_000) }
  world.reschedule(3, march(1, 14h))
  expect world.over_limit() == if has_room { [] } else { [3] }
  world.run_until(march(1, 14h))
  expect world.charges() == [("bia", if has_room { 18_060_000 } else { 9_030_000 })]
}
