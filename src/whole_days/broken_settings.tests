// A visit for which no forecast can be made costs no other file a promise on record.
import random
import ../samples { limit_every_file, march }
import ./world { short_nights }

test "a request with broken settings doesn't get a missed promise's place in the line" {
  var world = short_nights(allowance: 0)
  for day in [2, 3] { world.ask_with_size(180_000, march(day, 9h)) }
  expect world.begin() is none  // The worker's next turn puts the second promise on record.
  world.now = march(2, 11h)
  world.join(1, march(3, 9h), "Caio", has_settings: false)
  expect world.begin() is none and world.payments() == [(2, 0), (3, 0)]
  world.now = march(3, 3m)
  expect world.tickets_not_late() == [2]
}

test "a payer who missed their return and cancels with broken settings takes nobody's night" {
  var world = short_nights(allowance: 900_000)
  limit_every_file(edit world.config, 0)
  world.grant("Ana", 900_000)
  world.ask_with_size(500_000, march(2, 9h), "Ana")
  world.ask_with_size(300_000, march(3, 9h), "Bia")
  world.join(1, march(3, 9h), "Caio")
  world.now = march(2, 11h)
  expect world.tickets_not_late() == [2]
  world.cancel(1, has_settings: false)
  expect world.tickets_not_late() == [2]
}

// The worker is off for a while, and then visitors come while no forecast can be made. Whoever was
// promised on record and still in time stays so, and no other file that was free pays.
fn check_unplanned_visits(seed: u32) {
  var rng = random.new(seed)
  var world = short_nights(allowance: 126_000 * rng.below(6))
  limit_every_file(edit world.config, 0)
  names = ["ana", "bia", "caio"]
  for name in names { world.grant(name, [0, 200_000, 900_000][rng.below(3)]) }

  returns = [march(1, 23h + 50m), march(2, 5m), march(2, 9h), march(3, 9h), march(4, 9h)]
  for _ in 0..5 {
    (name, back) = (names[rng.below(3)], returns[rng.below(5)])
    if rng.below(3) == 0 and rng.choice(world.sizes.keys()) is some(id) {
      world.join(id, back, name)
    } else {
      world.ask_with_size(63_000 * (1 + rng.below(6)), back, name)
    }
  }

  world.record_promises()
  tickets = world.state.queue.requests.keys()
  var owed = tickets.filter(ticket => world.has_room_promised(ticket))
  var free =
    world.predictions_before_return().filter((_, prediction) => prediction.paid == 0).keys()
  world.now = [march(1, 23h + 49m), march(1, 23h + 55m), march(2, 4m), march(2, 11h)][rng.below(4)]

  // A promise that the list has made since then isn't on record.
  listed = world.listing().promised
  owed.retain(ticket => {
    id = world.state.queue.requests[ticket].download
    listed.any(
      promise => promise.download == id and promise.due == world.state.promise_for(id)?.due
    )
  })

  free.retain(ticket => world.predictions_before_return().get(ticket)?.paid == 0)

  for _ in 0..=rng.below(3) {
    ticket = rng.choice(world.state.queue.requests.keys()) else panic("there are several")
    download = world.state.queue.requests[ticket].download
    (visitor, back, kind) = (names[rng.below(3)], march(3 + rng.below(2), 9h), rng.below(4))
    free.retain(other => world.state.queue.requests[other].download != download)
    if kind < 2 { owed.retain(other => other != ticket) }
    match kind {
      0 => world.reschedule(ticket, back, has_settings: false)
      1 => world.cancel(ticket, has_settings: false)
      else => world.join(download, back, visitor, has_settings: false)
    }
  }

  for ticket in owed {
    expect world.has_room_promised(ticket)
    if free.has(ticket) { expect world.predictions_before_return()[ticket].paid == 0 }
  }
}

test "after an outage, no visit with broken settings makes anyone else late, or makes them pay" (
  seed: u32,
) {
  for n in 0..8 { check_unplanned_visits(seed +% u32(n)) }
}
