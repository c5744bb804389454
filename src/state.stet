// All that has to outlast a power cut.
import json { Json }
import time
import ./config { Config }
import ./downloads { Queue }
import ./ledger { Ledger }
import ./progress { Progress }
import ./room { Room }

pub data State {
  queue: Queue = Queue.new(),
  ledger: Ledger = Ledger.new(),
  promised: List<Int> = [],  // From the last forecast.
  room: Room = Room {},
  last_call: Moment? = none,
  stuck_yield_until: Moment = Moment.epoch(),  // Until then, stuck downloads only get an idle line.
}

pub State is Json { is_saved = true }

// This holds stuck downloads to a fifteenth of the line's time, where a forecast leaves a tenth.
const yield_factor = 14

// Records how a call went. If a stuck download has come right, the others may have too.
pub fn State.end_call(edit self, id: Int, took: Duration, now: Moment, apply: fn(edit Progress)) {
  was_stuck = @queue.is_stuck(id)
  @queue.advance(id, apply)
  if was_stuck {
    @stuck_yield_until = if @queue.is_stuck(id) { now + took * yield_factor } else { now }
  }
}

// After a power cut, a computer with a flat battery may start with any old date. That could pass
// for the free hours, or for a month with nothing spent.
pub fn State.is_clock_behind(self, now: Moment) -> Bool { now < (@last_call else now) }

// For when the clock is right, and it was the last call's time that was wrong.
pub fn State.trust_clock(edit self, config: Config, today: time.Date) {
  @last_call = none
  @stuck_yield_until = Moment.epoch()
  @ledger.bring_back(config, today)
}
