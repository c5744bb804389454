// How many bytes the line can bring in, and by when.
part proofs/capacity

import time { YearMonth }
import ./config { Config, Speed }
import ./ledger { Ledger }
import ./limits { Limits }
import ./room { Room }
import ./tariffs { Window }

// A piece is small enough that little is lost with it, and that the worker soon decides again.
const piece_seconds = 15
const max_piece_bytes = 16_000_000

pub fn piece_size(speed: Speed) -> Size { min(speed * piece_seconds, max_piece_bytes) }

// A forecast leaves a tenth of the line's time for retries and for the gaps between pieces.
fn dependable(speed: Speed) -> Speed { (speed * 9).ceil_div(10) }

// What the fastest line brings in by the horizon is too much for a Size.
pub type Volume = Int where it >= 0

type Run { start: Moment, speed: Speed, bytes: Volume }

// The free hours or the paid ones, used from now on without a break.
pub type Lane { runs: List<Run> = [] }

pub spec fn Lane.holds_by(self, deadline: Moment) -> Int {
  @runs.sum(run => run.holds_by(deadline))
}

spec fn Run.holds_by(self, deadline: Moment) -> Int {
  min(@bytes, max(min(deadline - @start, tariffs.horizon).seconds(), 0) * @speed)
}

pub fn Lane.bytes_by(self, deadline: Moment) -> Int {
  claim result == @holds_by(deadline)

  @runs.sum(run => {
    seconds = (deadline - run.start).clamp(0s, tariffs.horizon).seconds()
    min(run.bytes, seconds * run.speed)
  })
}

// Returns none if that's beyond the horizon.
pub fn Lane.time_to_fetch(self, bytes: i128) -> Moment? {
  var left = bytes
  for run in @runs {
    if left <= run.bytes {
      return run.start + Duration.from_seconds(Int(left).ceil_div(run.speed))
    }

    left -= run.bytes
  }

  none
}

// A download books a few seconds more than it needs, so that others can't squeeze it out of the end
// of the night.
const cushion_seconds = 3

pub data Capacity {
  free: Lane,
  paid: Lane,
  large: Lane,  // The most that large files may have of the paid lane.
  cushion: Size,
  overhead: Size,
  small_file: Size,
  limits: Limits? = none,
}

// The paid lane allows for one short piece, but every file ends with its own. So each books an
// overhead more than it needs, and the line is taken to hold one more.
pub fn Capacity.padded(self, paid: Volume) -> Volume {
  if paid == 0 { 0 } else { paid + @overhead }
}

// How much of a file a budget pays for, once each piece's overhead is taken out.
fn affordable(budget: Size, piece: Size, overhead: Size) -> Size {
  max(budget - budget.ceil_div(piece + overhead) * overhead, 0)
}

// `prepaid` is what the runs so far have left of their last piece.
data Purse { left: Size, prepaid: Size = 0 }

// Adds as much of the run as the purse pays for. A piece isn't cut short where a run ends, so what
// the purse buys in all doesn't change as time passes.
fn Lane.buy(edit self, run: Run, edit purse: Purse, piece: Size, overhead: Size) {
  pieces = max(run.bytes - purse.prepaid, 0).ceil_div(piece)
  cost = Size(min(i128(pieces) * (piece + overhead), purse.left))
  bought = purse.prepaid + affordable(cost, piece, overhead)
  bytes = min(run.bytes, bought)
  purse = Purse { left: purse.left - cost, prepaid: bought - bytes }
  @runs.push(Run { ..run, bytes })
}

data Budget { paid: Purse, large: Purse }

// A small file is fetched straight away. So one that counted on a later month's reserve would use
// the data that a large file was promised in an earlier month.
fn budget_for(ledger: Ledger, config: Config, month: YearMonth, earlier_large: Lane) -> Budget {
  large = ledger.left_for_large(config, month)
  counts_reserve = earlier_large.runs.all(run => run.bytes == 0)
  paid = if counts_reserve { ledger.left(config, month) } else { large }
  Budget { paid: Purse { left: paid }, large: Purse { left: large } }
}

// Cuts a window in two where the room's count runs out, so that each part has one speed.
fn cut_at(window: Window, moment: Moment) -> List<Window> {
  claim result == parts_of(window, moment)

  if not (window.start < moment < window.end) { return [window] }
  [Window { ..window, end: moment }, Window { ..window, start: moment }]
}

// What the free windows bring in by a deadline, at nine tenths of the speed that the room allows.
pub spec fn free_bytes_by(config: Config, windows: [Window], room: Room, deadline: Moment) -> Int {
  windows.sum(window => free_in(config, window, room, deadline))
}

spec fn free_in(config: Config, window: Window, room: Room, deadline: Moment) -> Int {
  if window.tariff is :paid(_) { return 0 }
  quiet_from = max(window.start, min(room.until, window.end))
  brought_in(config, room, window.start, min(quiet_from, deadline))
    + brought_in(config, room, quiet_from, min(window.end, deadline))
}

spec fn brought_in(config: Config, room: Room, start: Moment, end: Moment) -> Int {
  seconds = max(min(end - start, tariffs.horizon).seconds(), 0)
  seconds * (((room.speed_at(config, start) else 0) * 9 + 9) / 10)
}

pub fn estimate(config: Config, windows: [Window], ledger: Ledger, room: Room) -> Capacity {
  claim result.cushion == 3 * config.speed.bytes
  claim every deadline: Moment {
    result.free.holds_by(deadline) == free_bytes_by(config, windows, room, deadline)
  } by {
    parts_add_up(config, windows, room, deadline)
  }

  var free = Lane {}, paid = Lane {}, large = Lane {}, budgets = Map<YearMonth, Budget>()
  parts = windows.flat_map(window => cut_at(window, room.until))
  prove parts == windows.flat_map(window => parts_of(window, room.until))
  for done, window in parts {
    invariant every deadline: Moment {
      free.holds_by(deadline)
        == parts[..done].sum(part => free_in_part(config, part, room, deadline))
    }

    line_speed = room.speed_at(config, window.start) else continue
    speed = dependable(line_speed)
    bytes = (window.end - window.start).seconds() * speed
    prove every deadline: Moment {
      window.tariff is :paid(_)
        or bytes < 0
        or bytes > Int.max_value()
        or Run { start: window.start, speed, bytes }.holds_by(deadline)
          == free_in_part(config, window, room, deadline)
    }

    run = Run { start: window.start, speed, bytes }
    match window.tariff {
      :free => free.runs.push(run)
      :paid(month) => {
        edit budget =
          budgets.get_or_insert_by(month, () => budget_for(ledger, config, month, large))
        paid.buy(run, edit budget.paid, piece_size(line_speed), config.overhead.bytes)
        large.buy(run, edit budget.large, piece_size(line_speed), config.overhead.bytes)
      }
    }
  }

  Capacity {
    free,
    paid,
    large,
    cushion: cushion_seconds * config.speed.bytes,
    overhead: config.overhead.bytes,
    small_file: config.small_file.bytes,
  }
}
