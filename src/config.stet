// The operator's settings.json, which describes the connection and its plan.
import json { Json }
import settings
import time

// A number of bytes, which is written as "20GB" or "250kB".
pub data Amount { bytes: Size }

pub Amount is Shown, FromText {
  misfit = "must be a size, such as 250kB or 20GB"

  fn text(self) -> Text { "{@bytes}" }

  fn read(text: Str) -> Amount? {
    Amount { bytes: try Size.of(try settings.SizeBase.decimal.parse_size(text)) }
  }
}

// Bytes a second. The top is far above any line, and keeps a forecast's sums in range.
pub type Speed = Int where 1 <= it <= 100_000_000_000

type People = Int where it >= 1

pub data Config {
  allowance: Amount,  // The paid bytes that the worker may use in a month.
  renews_on: time.Day = 1,
  free_from: time.TimeOfDay,
  free_until: time.TimeOfDay,
  speed: Amount,
  busy_speed: Amount? = none,
  busy_people: People = 1,
  overhead: Amount = Amount { bytes: 10_000 },  // What a call costs besides the file's own bytes.
  small_file: Amount = Amount { bytes: 5_000_000 },
  reserve: Amount = Amount { bytes: 0 },  // The part of the allowance that large files can't use.
  // The paid bytes that one visitor's large files may use in a month.
  visitor_limit: Amount? = none,
} where 1 <= speed.bytes <= 100_000_000_000, "speed must be from 1 byte to 100GB"

pub Config is Json

pub fn Config.speed_when_busy(self) -> Size {
  min(@busy_speed?.bytes else @speed.bytes / 5, @speed.bytes)
}

pub fn Config.large_allowance(self) -> Size { max(@allowance.bytes - @reserve.bytes, 0) }
