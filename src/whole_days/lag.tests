// A promise outlasts the seconds that the worker loses between calls.
import random
import zone { Zone }
import ../capacity
import ../config { Config }
import ../progress { Edition }
import ../room { Room }
import ../samples { hour, march }
import ../tariffs
import ./world { World, limited, short_nights }

test "a file that fills the night keeps it from a late one, wherever the worker's pause falls" {
  (from, until, allowance, size, back) =
    each((22, 8, 5_000_000_000, 8_070_000_000, 8h), (0, 6, 11_000_000, 4_830_000_000, 10h))
  var world = limited(500_000_000, allowance)
  world.config = Config { ..world.config, free_from: hour(from), free_until: hour(until) }
  night = if from == 0 { march(2, 0h) } else { march(1, 22h) }
  world.now = night - 3m - 10s + 1s * each(0..5)
  world.ask(size, march(2, back), "Ana")
  world.ask(3_000_000_000, march(2, back), "Bia")
  world.run_until(night, gap: 20ms)
  expect world.payments() == [(1, 0)] and world.paid[1] == 10_500_000
  world.run_until(night + 4m, gap: 20ms)
  expect world.payments() == [(1, 0)] and world.state.queue.downloads[2].progress.have() == 0
}

test "a promise only waits for seconds that the line can make up before the return" {
  (late_by, back, is_kept) =
    each((30s, 9h, true), (31s, 9h, false), (6s, 2m, true), (10s, 2m, false))
  var world = short_nights(allowance: 0)
  world.ask_with_size(if back == 9h { 378_000 } else { 54_000 }, march(2, back))
  expect world.begin() is none  // This puts the promise on record.
  world.now = march(2, 1m) + late_by
  expect world.tickets_not_late().has(1) == is_kept
}

test "a later promise that's lost anyway doesn't keep one that can't be in time" {
  var world = short_nights(allowance: 0)
  world.ask_with_size(54_000, march(2, 2m))
  world.ask_with_size(300_000, march(2, 9h))
  expect world.begin() is none and world.payments() == [(1, 0), (2, 0)]
  world.state.queue.advance(2, (edit progress) => {
    progress.start_over(Edition { size: 900_000, version: "v2" }, march(2, 0h))
  })

  world.now = march(2, 1m + 20s)
  expect world.tickets_not_late() == []
}

test "what each piece wins back goes to a lag, and not to a file that pays" {
  var world = short_nights(allowance: 900_000)
  world.ask_with_size(330_000, march(2, 9h))
  world.ask_with_size(250_000, march(2, 10h))
  world.record_promises()

  // The file that pays now books the night first, and the other has no cushion.
  world.state.promised.reverse()
  world.state.promised[1].shortfall = 3000
  world.now = march(2, 1m + 10s)
  expect world.plan().lag == 7
  world.run_until(march(2, 5m), gap: 1s)
  expect world.plan().lag == 0
}

test "size lookups wait while a promise lags, and no longer" {
  var world = short_nights(allowance: 0)
  world.ask_with_size(378_000, march(2, 9h))
  world.ask(1000, march(4, 9h))
  world.now = march(2, 1m + 4s)
  var calls = List<Int>()
  for _ in 0..5 {
    call = world.begin_piece()
    calls.push(call.download)
    world.answer(call)
  }

  expect calls == [1, 1, 1, 2, 1]
}

// A size that takes all or nearly all that the promised files leave by then.
fn World.tight_size(self, back: Moment, edit rng: random.Rng) -> Size {
  windows = tariffs.windows(@config, Zone.new_utc(), @now)
  estimated = capacity.estimate(@config, windows, @state.ledger, @state.room)
  taken = @predictions_before_return()
    .values()
    .sum(prediction => prediction.free + prediction.paid + estimated.cushion)
  paid = [0, 20_000, estimated.paid.bytes_by(back)][rng.below(3)]
  max(estimated.free.bytes_by(back) + paid - taken - 900 * rng.below(3), 1)
}

// Nothing fails, slows or changes, and visitors only ask for new files, around the start of a
// night. Whatever the list promises at any of those moments is kept, though the worker has its
// usual gaps.
fn check_promises_with_gaps(seed: u32) {
  var rng = random.new(seed)
  var world = short_nights(allowance: [0, 21_000, 900_000][rng.below(3)])
  world.now = march(1, 23h + 55m) + 1ms * rng.below(300_000)

  // A busy room does slow the line, so it empties in time to make up for its last piece, and its
  // smaller pieces cost no more.
  if rng.below(3) == 0 {
    world.state.room = Room { people: 1, until: march(2, 1s * rng.below(90)) }
  } else {
    world.config.overhead.bytes = 10
  }

  gap = [20ms, 300ms][rng.below(2)]
  returns = [march(2, 5m), march(2, 10m), march(2, 13m), march(2, 9h), march(3, 10m)]
  var paid_when_promised = Map<Int, Int>(), promised = Set<Int>()
  for _ in 0..8 {
    back = returns[rng.below(returns.size)]
    match rng.below(4) {
      0 => for _ in world.sizes.size..rng.below(60) { world.ask(1 + rng.below(500), back) }
      1 => world.ask(100_000, back)
      else => world.ask(world.tight_size(back, edit rng), back)
    }

    world.run_until(world.now + 1s * (1 + rng.below(60)), gap)
    world.record_promises()
    listed = world.predictions_before_return()
    for promise in world.state.promised {
      id = promise.download
      promised.add(id)
      if listed.get(id)?.paid == 0 and not paid_when_promised.has(id) {
        paid_when_promised[id] = world.paid.get(id) else 0
      }
    }
  }

  world.run_until(march(3, 10m), gap)
  expect promised.all(ticket => world.was_ready_for(ticket))
  expect paid_when_promised.all((id, paid) => (world.paid.get(id) else 0) == paid)
}

test "the worker's own gaps cost no file its promise, and make no free file pay" (seed: u32) {
  check_promises_with_gaps(seed)
}
