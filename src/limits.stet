// What's left of each visitor's limit this month, and what a large file's paid bytes take of it.
import time { YearMonth }
import ./capacity { Volume }
import ./config { Config }
import ./ledger { Ledger }
import ./room { Room }
import ./tariffs

pub type Cost = i128 where it >= 0
type PieceSize = Int where it >= 1

// The first `busy_bytes` come while the room is busy, in smaller pieces.
pub type Pricing { overhead: Size, piece: PieceSize, busy_piece: PieceSize, busy_bytes: Volume }

fn Pricing.new(config: Config, room: Room, now: Moment) -> Pricing {
  speed = room.speed_at(config, now) else config.speed.bytes
  busy_piece = capacity.piece_size(speed)
  seconds = (room.until - now).clamp(0s, tariffs.horizon).ms().ceil_div(1000)
  Pricing {
    overhead: config.overhead.bytes,
    piece: capacity.piece_size(config.speed.bytes),
    busy_piece,
    busy_bytes: (seconds * speed).round_up(busy_piece),
  }
}

pub spec fn Pricing.price(self, bytes: Int) -> Int {
  opaque

  claim result >= 0 and (bytes > 0 or result == 0)

  if bytes <= 0 { 0 } else { bytes + @calls_for(bytes) * @overhead }
}

spec fn Pricing.calls_for(self, bytes: Int) -> Int {
  min(bytes, @busy_bytes).ceil_div(@busy_piece) + max(bytes - @busy_bytes, 0).ceil_div(@piece)
}

pub proof fn fewer_cost_less(pricing: Pricing, fewer: Int, more: Int) {
  claim if fewer <= more { pricing.price(fewer) <= pricing.price(more) }
}

pub fn Pricing.cost(self, bytes: Volume) -> Cost {
  claim result == @price(bytes)

  busy = min(bytes, @busy_bytes)
  calls = busy.ceil_div(@busy_piece) + (bytes - busy).ceil_div(@piece)
  bytes + i128(calls) * @overhead
}

pub type Limits {
  pub readonly pricing: Pricing,
  whole: Size,              // For a visitor who has no account.
  left: Map<Text, Volume>,  // By each account's key.
}

// Returns none if visitors have no limit.
pub fn find(config: Config, ledger: Ledger, month: YearMonth, room: Room, now: Moment) -> Limits? {
  claim result?.pricing == config.visitor_limit.map(_ => Pricing(config, room, now))
  claim if result is some(found) and config.visitor_limit is some(limit) {
    every key: Text {
      found.holds_for(key) == max(
        limit.bytes + ledger.granted_to(key, config, month) - ledger.charged_to(key, config, month),
        0,
      )
    }
  }

  whole = (try config.visitor_limit).bytes
  var left = Map<Text, Volume>()
  for key, account in ledger.accounts {
    left[key] = max(whole + account.extra(config, month) - account.used(config, month), 0)
  }

  Limits { pricing: Pricing(config, room, now), whole, left }
}

pub spec fn Limits.holds_for(self, key: Text) -> Int { @left.get(key) else @whole }

pub fn Limits.left_for(self, key: Str) -> Volume {
  claim result == @holds_for(key)

  @left.get(key) else @whole
}
