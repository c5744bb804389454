// The telecenter's folder. The worker and the commands share its state, and take turns to change
// it.
import error
import io
import json
import settings
import time
import ./config { Config }
import ./state { State }

pub data Folder { top: Path }

pub fn Folder.config(self) -> Config { settings.json_file<Config>("{@top}/settings.json") }

pub fn Folder.load(self) -> State {
  path: Path = "{@top}/state.json"
  saved = io.read(path) catch io.Error { reason: :missing, .. } { return State {} }
  json.decode_saved<State>(saved) catch e { fail error.other("state.json is damaged: {e}") }
}

// When this returns, the change is on the disk. If `apply` fails, nothing is changed.
pub fn Folder.change<R: Owned, E>(self, apply: fn(edit State) -> R fails E) -> R {
  // No command and no turn of the worker gives back bytes that were charged.
  claim before Folder.save(_, saved) {
    last Folder.load returned was
      and every day: time.Date { saved.ledger.spent_on(day) >= was.ledger.spent_on(day) }
  }

  _lock = io.lock("{@top}/")
  before = @load()
  var state = copy before
  outcome = apply(edit state)
  if state != before { @save(state) }
  outcome
}

fn Folder.save(self, state: State) { io.save("{@top}/state.json", json.encode(state)) }
