// A piece that's on its way costs no file its promise, whether it arrives or is lost.
import random
import ../samples { limit_every_file, march, slow_config }
import ./world { World, limited, morning, short_nights }

test "a request while a paid piece is on its way doesn't give its file's room to a late one" {
  var world = morning(allowance: 10_000_000)
  for size in [9_000_000, 5_000_000] { world.ask_with_size(size, march(1, 18h)) }
  call = world.begin_piece()
  expect world.payments() == [(1, 9_000_000)]
  world.now += each(0s, 10s, 59s)
  world.ask(1000, march(3, 9h))
  expect world.payments() == [(1, 9_000_000)]
  world.answer(call)
  expect world.payments() == [(1, 5_250_000)]
  world.run_until(march(1, 18h))
  expect world.finished.keys() == [1] and not world.paid.has(2)
}

test "the time that a free piece takes is neither lost to its file nor promised to another" {
  var world = short_nights(allowance: 0)
  for size in [378_000, 9000] { world.ask_with_size(size, march(2, 9h)) }
  world.now = march(2, 1m)
  _ = world.begin_piece()
  world.now += each(0s, 14s, 16s)
  world.ask(1000, march(4, 9h))
  expect world.payments() == [(1, 0)]
}

test "whether a paid piece arrives or fails after a request, a later file keeps its night" {
  var world = short_nights(allowance: 900_000)
  world.ask_with_size(250_000, march(2, 9h))
  world.ask_with_size(250_000, march(2, 9h))
  call = world.begin_piece()
  world.state.promised.reverse()  // The file that pays now books the night first.
  world.ask(1000, march(4, 9h))
  arrives = each(true, false)
  if arrives { world.answer(call) } else { world.refuse(call, 1s) }
  expect world.payments() == [(1, 0), (2, if arrives { 110_000 } else { 125_000 })]
}

test "a piece on its way doesn't give its visitor's limit to their next file" {
  var world = limited(10_000_000)
  for size in [9_000_000, 6_000_000] { world.ask_with_size(size, march(1, 18h)) }
  call = world.begin_piece()
  world.ask(1000, march(3, 9h), "Bia")
  world.answer(call)
  expect world.payments() == [(1, 5_250_000)] and world.over_limit() == [2]
}

test "a piece that was cut off isn't counted on for long" {
  var world = morning(allowance: 10_000_000)
  world.ask_with_size(9_000_000, march(1, 18h))
  _ = world.begin_piece()
  if each(true, false) { world.now += 2m } else { expect world.begin() is none }
  expect world.payments() == []
}

// Ana pays for a file of two pieces, and Bia has joined it with no room in her limit.
test "one who leaves during the last piece goes on paying if it's lost" {
  var world = limited(1_000_000)
  world.grant("Ana", 20_000_000)
  world.ask_with_size(7_000_000, march(1, 14h), "Ana")
  world.join(1, march(1, 16h), "Bia")
  world.answer(world.begin_piece())
  call = world.begin_piece()
  world.now += 2s
  match each(none, march(4, 10h), world.now + 20s) {
    some(back) => world.reschedule(1, back)
    none => world.cancel(1)
  }

  // The piece fails, or the worker is killed and starts again.
  if each(true, false) { world.refuse(call, 2s) } else { world.now += each(10s, 3m) }
  expect world.tickets_not_late().has(2)
  end = world.now + 1m
  world.run_until(world.now + 30s, gap: 0s)
  world.run_until(end, gap: 0s)
  expect world.was_ready_for(2) and world.charges().map(charge => charge.0) == ["ana"]
}

test "one who left during a piece only pays again if it's lost and the next visitor has no room" {
  // Two pieces are left of three. The limit has room for the last, or for both.
  (limit, arrives) = (each(1_510_000, 9_000_000), each(true, false))
  var world = limited(limit)
  world.grant("Ana", 20_000_000)
  world.ask_with_size(9_000_000, march(1, 14h), "Ana")
  world.join(1, march(1, 16h), "Bia")
  world.answer(world.begin_piece())
  call = world.begin_piece()
  world.cancel(1)
  if arrives { world.answer(call) } else { world.refuse(call, 1s) }
  expect (world.state.promised[0].backers is none) == arrives
  world.now += 30s
  world.run_until(march(1, 16h))
  expect world.was_ready_for(2)
  expect world.charges().any(charge => charge.0 == "bia") == (arrives or limit == 9_000_000)
}

// Visitors share files of a few pieces, within tight limits. Some cancel or reschedule during a
// piece that's then lost. Anyone else who'd have stayed promised without that still is.
fn check_lost_piece(seed: u32) {
  var rng = random.new(seed)
  var world = World { config: slow_config(overhead: 10), now: march(1, 9h), delivers: true }
  limit_every_file(edit world.config, 0)
  names = ["ana", "bia", "caio", "davi"]
  for name in names {
    world.grant(name, [0, 0, 16_000, 31_000, 200_000][rng.below(5)])
  }

  returns = [march(1, 12h), march(1, 14h), march(1, 16h), march(2, 9h)]
  for _ in 0..6 {
    (name, back) = (names[rng.below(4)], returns[rng.below(4)])
    if rng.below(4) > 0 and rng.choice(world.sizes.keys()) is some(id) {
      world.join(id, back, name)
    } else {
      world.ask_with_size(14_000 * (1 + rng.below(3)), back, name)
    }
  }

  if rng.below(3) == 0 { world.cancel(1) }
  for _ in 0..rng.below(3) { world.answer(world.begin() else break) }
  call = world.begin() else return
  payer = world.state.promise_for(call.download)?.payer
  tickets = world.state.queue.requests.keys()
  var promised = tickets.filter(ticket => world.has_room_promised(ticket)), undisturbed = copy world
  for _ in 0..=rng.below(3) {
    ticket = rng.choice(world.state.queue.requests.keys()) else panic("there are several")
    promised.retain(other => other != ticket)
    match rng.below(4) {
      0 => world.reschedule(ticket, world.now + 10s * (1 + rng.below(6)))
      1 => world.reschedule(ticket, returns[rng.below(4)])
      else => world.cancel(ticket)
    }
  }

  is_killed = rng.below(2) == 0
  world.lose(call, is_killed)
  undisturbed.lose(call, is_killed)

  // If the payer has no room to try again, it's the loss that stops the file.
  undisturbed.record_promises()
  if undisturbed.state.promise_for(call.download)?.payer != payer { return }
  for ticket in promised.filter(ticket => undisturbed.has_room_promised(ticket)) {
    if world.state.queue.requests[ticket].download == call.download {
      expect world.has_room_promised(ticket)
    }
  }
}

test "whoever leaves or moves during a piece that's lost, its download goes on for the others" (
  seed: u32,
) {
  for n in 0..8 { check_lost_piece(seed +% u32(n)) }
}
