// All that has to outlast a power cut.
import json { Json }
import time
import ./config { Config }
import ./downloads { Queue }
import ./ledger { Ledger }
import ./room { Room }

pub data State {
  queue: Queue = Queue.new(),
  ledger: Ledger = Ledger.new(),
  promised: List<Int> = [],  // From the last forecast.
  room: Room = Room {},
  last_call: Moment? = none,
}

pub State is Json { is_saved = true }

// After a power cut, a computer with a flat battery may start with any old date. That could pass
// for the free hours, or for a month with nothing spent.
pub fn State.is_clock_behind(self, now: Moment) -> Bool { now < (@last_call else now) }

// For when the clock is right, and it was the last call's time that was wrong.
pub fn State.trust_clock(edit self, config: Config, today: time.Date) {
  @last_call = none
  @ledger.bring_back(config, today)
}
