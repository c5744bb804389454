// All that has to outlast a power cut.
import json { Json }
import ./downloads { Queue }
import ./ledger { Ledger }

pub data State {
  queue: Queue = Queue.new(),
  ledger: Ledger = Ledger.new(),
  promised: List<Int> = [],  // From the last forecast.
}

pub State is Json { is_saved = true }
