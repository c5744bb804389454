// Values and setup that several modules' tests share.
import time { TimeOfDay }
import ./config { Amount, Config }
import ./downloads { Queue }
import ./link { Link }
import ./progress { Edition, Piece }

pub fn link(name: Str) -> Link { Link.read("https://a.br/{name}") else panic("not a link") }

// A time in UTC, counted from the midnight that begins that day of March 2027.
pub fn march(day: Int, clock: Duration) -> Moment {
  first = time.Date { year: 2027, month: 3, day: 1 }
  first.start_of_day() + 24h * (day - 1) + clock
}

pub fn hour(number: time.Hour) -> TimeOfDay {
  TimeOfDay { hour: number, minute: 0, second: 0, ms: 0 }
}

// A line of 1 kB a second, which is free from midnight to 06:00.
pub fn slow_config(allowance: Size = 1_000_000_000, overhead: Size = 0) -> Config {
  Config {
    allowance: Amount { bytes: allowance },
    free_from: hour(0),
    free_until: hour(6),
    speed: Amount { bytes: 1000 },
    overhead: Amount { bytes: overhead },
  }
}

// Gives each visitor this limit, with no file small enough to be let off.
pub fn limit_every_file(edit config: Config, limit: Size) {
  config.small_file = Amount { bytes: 0 }
  config.visitor_limit = Amount { bytes: limit }
}

// Leaves a download as if its size had been looked up, and `have` bytes fetched.
pub fn learn_size(edit queue: Queue, id: Int, size: Size, have: Size = 0) {
  piece = Piece {
    edition: Edition { size, version: "v1" },
    offset: 0,
    bytes: List.filled(have, u8(0)),
  }

  queue.advance(id, (edit progress) => progress.add(piece, march(1, 9h)))
}

// Ana asks for a file of known size.
pub fn queue_file(edit queue: Queue, file: Str, size: Size, back: Moment, have: Size = 0) {
  ticket = queue.request("Ana", link(file), back)
  learn_size(edit queue, queue.requests[ticket].download, size, have)
}
