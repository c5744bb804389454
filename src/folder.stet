// The telecenter's folder. The worker and the commands share its state, and take turns to change
// it.
import error
import io
import json
import settings
import ./config { Config }
import ./ledger
import ./shelf
import ./state { State }

pub data Folder { top: Path }

pub fn Folder.config(self) -> Config { settings.json_file<Config>("{@top}/settings.json") }

// A full disk has no room for a new state.json, but an empty file needs none. So until the next
// save, one such note stands for each ticket that was canceled.
fn Folder.note(self, ticket: Int) -> Path { "{@top}/canceled-{ticket}" }

fn Folder.noted_tickets(self) -> List<Int> {
  names = io.list_names(@top) catch io.Error { reason: :missing, .. } { return [] }
  names.filter_map(name => (try name.strip_prefix("canceled-")).to_int())
}

pub fn Folder.load(self) -> State {
  // The notes are read first, since a save may clear them away. Their writer may have been killed
  // before its sync.
  canceled = @noted_tickets()
  if not canceled.is_empty() { io.sync(@top) }

  path: Path = "{@top}/state.json"
  saved = io.read(path) catch io.Error { reason: :missing, .. } { return State {} }
  var state = json.decode_saved<State>(saved) catch e {
    fail error.other("state.json is damaged: {e}")
  }

  for ticket in canceled { state.visit(:cancel, (edit queue) => queue.remove(ticket)) }
  state
}

// When this returns, the change is on the disk. If `apply` fails, nothing is changed.
pub fn Folder.change<R: Owned, E>(self, apply: fn(edit State) -> R fails E) -> R {
  // No command and no turn of the worker gives back bytes that were charged.
  claim before Folder.save(_, saved) {
    last Folder.load returned was and ledger.keeps_charges(was.ledger, saved.ledger)
  }

  _lock = io.lock("{@top}/")
  before = @load()
  var state = copy before
  outcome = apply(edit state)
  if state != before { @save(state) }
  outcome
}

// Like `change`, for an `apply` that cancels this ticket. It also clears away the pieces that
// nobody wants any more, and works on a full disk.
pub fn Folder.cancel<E>(self, ticket: Int, apply: fn(edit State) fails E) {
  claim before Folder.save(_, saved) {
    last Folder.load returned was and ledger.keeps_charges(was.ledger, saved.ledger)
  }

  _lock = io.lock("{@top}/")
  var state = @load()
  apply(edit state)

  // If it can be, it's put on record first, or a power cut could leave a ticket without its pieces.
  is_saved = finds_room(() => @save(state))
  is_noted = not is_saved and finds_room(() => { _ = io.open_to_write(@note(ticket)) })
  shelf.remove_parts_except(self, state.queue.being_fetched()) catch e {
    Log.line("can't clear away old pieces: {e}")
  }

  if is_noted { _ = finds_room(() => @save(state)) } else if not is_saved { @save(state) }
}

// Returns false if the disk is too full.
fn finds_room(write: fn() fails io.Error) -> Bool {
  write() catch io.Error { reason: :full, .. } { return false }
  true
}

fn Folder.save(self, state: State) {
  io.save("{@top}/state.json", json.encode(state))

  // A note that's left does no harm, since no ticket is given out twice.
  {
    for ticket in @noted_tickets() { io.remove(@note(ticket)) }
  } catch _ {}
}
