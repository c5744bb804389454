// All that has to outlast a power cut.
import json { Json }
import ./downloads { Queue }

pub data State { queue: Queue = Queue.new() }

pub State is Json { is_saved = true }
