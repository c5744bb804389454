import zone { Zone }
import ./samples { march, slow_config }

fn from(
  now: Moment,
  config: Config,
  ledger: Ledger = Ledger.new(),
  room: Room = Room {},
) -> Capacity {
  estimate(config, tariffs.windows(config, Zone.new_utc(), now), ledger, room)
}

// The window runs from 00:01 to 05:58, at 900 dependable bytes a second.
const night = 357 * 60 * 900

test "the free lane only moves at night" {
  free = from(march(1, 9h), slow_config()).free
  expect free.bytes_by(march(1, 23h)) == 0
  expect free.bytes_by(march(2, 1m + 10s)) == 9000
  expect free.bytes_by(march(3, 12h)) == 2 * night
  expect free.time_to_fetch(night) == march(2, 5h + 58m)
  expect free.time_to_fetch(night + 1) == march(3, 1m + 1s)
  expect free.time_to_fetch(night * 100) is none
}

test "the paid lane stops at what's left of the allowance, until it renews" {
  var ledger = Ledger.new()
  expect ledger.charge(slow_config(), time.date(march(1, 0h)), 4000, :small)
  paid = from(march(1, 9h), slow_config(allowance: 5000), ledger).paid
  expect paid.bytes_by(march(31, 23h)) == 1000
  expect paid.bytes_by(march(32, 12h)) == 6000
}

test "a busy room slows the line until its count runs out" {
  paid = from(march(1, 9h), slow_config(), room: Room { people: 1, until: march(1, 10h) }).paid
  expect paid.bytes_by(march(1, 11h)) == 3600 * 180 + 3600 * 900
}

test "overhead comes out of the allowance" {
  // That's two whole pieces of 15,000 bytes, and one of 700.
  expect from(march(1, 9h), slow_config(allowance: 31_000, overhead: 100)).paid
      .bytes_by(march(9, 0h))
    == 30_700
}

test "what the allowance buys doesn't depend on where a night cuts in" {
  paid =
    from(march(1, 23h + 57m) + 1s * each(0..60), slow_config(allowance: 61_000, overhead: 100)).paid
  expect paid.bytes_by(march(9, 0h)) == 60_500
}

test "the bytes that are due by a time are fetched by then" (
  allowance: u32,
  overhead: u16,
  at: u16,
) {
  capacity = from(march(1, 9h), slow_config(allowance, overhead))
  deadline = march(1, 1m * Int(at))
  for lane in [capacity.free, capacity.paid] {
    bytes = lane.bytes_by(deadline)
    if bytes > 0 {
      expect lane.time_to_fetch(bytes) is some(done) and done <= deadline
    }
  }
}
