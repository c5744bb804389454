// The worker, which fetches pieces and posts the list at the same time. It keeps nothing in memory
// between calls, so it can be stopped at any moment.
import error
import io
import system
import tasks
import zone { Zone }
import ./board
import ./config { Config }
import ./downloads { Download, Queue }
import ./folder { Folder }
import ./helper { Reply }
import ./ledger
import ./progress { Piece, Progress }
import ./schedule { Call }
import ./shelf
import ./tariffs

// How often an idle worker looks for new requests, and how often the list is brought up to date.
const idle_pause = 5s

// How long to wait after trouble with the disk or the settings, which someone may put right.
const trouble_pause = 30s

pub data CannotStart { reason: Text }

pub fn run(folder: Folder, program: system.Setting, local: Zone) {
  // The system releases the lock however this process ends.
  _lock = io.lock("{folder.top}/worker.lock", 0s) catch io.Error { reason: :busy, .. } {
    fail error.other("another worker is using this folder")
  }

  _ = folder.config()
  _ = folder.load()
  tasks.cancel_when(() => keep_fetching(folder, program, local), () => keep_posting(folder, local))
}

// The list stays fresh while a piece is on its way, and trouble with it doesn't stop the downloads.
fn keep_posting(folder: Folder, local: Zone) {
  var posted = ""
  loop {
    pause = {
      list = board.render(folder.load(), folder.config(), local, Clock.now())
      if list != posted { io.save("{folder.top}/list.txt", list) }
      posted = list
      idle_pause
    } catch e {
      if not tasks.is_canceled() { Log.line("can't post the list: {e}") }
      trouble_pause
    }

    if tasks.sleep(pause) is not :woke { return }
  }
}

fn keep_fetching(folder: Folder, program: system.Setting, local: Zone) {
  loop {
    pause = take_turn(folder, program, local) catch e {
      if e is CannotStart(cause) { fail error.other("the helper can't be run: {cause.reason}") }
      Log.line("can't go on for now: {e}")
      trouble_pause
    }

    if tasks.sleep(pause) is not :woke { return }
  }
}

// Makes at most one call to the helper, and returns how long to wait before the next turn.
fn take_turn(folder: Folder, program: system.Setting, local: Zone) -> Duration {
  // The helper only makes the call that was just charged, once, and after the charge was saved.
  claim before helper.fetch(_, made) { last charge_call returned some(charged) and charged == made }
  claim helper.fetch.calls.size <= 1
  claim never uses programs except [helper.fetch]

  // The call's tariff is right by the settings and the time that were just read.
  claim before helper.fetch(_, made) {
    last Folder.config returned config
      and last Clock.now returned now
      and if tariffs.is_in_calendar(now) {
        made.ends_by == now + 1m and tariffs.lasts(config, local, made.tariff, now - 1m, now + 2m)
      }
  }

  // The worker never drops or alters the request of a visitor who's still waiting.
  claim before Folder.save(_, saved) {
    last Folder.load returned was and every ticket, request in was.queue.requests {
      if was.queue.downloads[request.download].progress.stage is :size_unknown | :fetching(_) {
        saved.queue.requests.get(ticket) == request
      }
    }
  }

  tidy(folder)
  call = charge_call(folder, folder.config(), local) else return idle_pause

  started = Clock.monotonic()
  reply = helper.fetch(program, call)
  record(folder, call, reply, Clock.monotonic() - started)
  if reply is :cannot_start(reason) { fail CannotStart { reason } }

  // This keeps to the speed even if the helper doesn't.
  max(started + call.duration() - Clock.monotonic(), 0s)
}

fn charge_call(folder: Folder, config: Config, local: Zone) -> Call? {
  // A paid call's whole cost is added to the ledger on the disk, which stays within the allowance.
  claim if succeeds and result is some(call) and call.tariff is :paid(_) {
    call.length + config.overhead.bytes == 0
      or last Folder.load returned was
        and last Folder.save(_, saved) returned _
        and last Clock.now returned now
        and ledger.pays_for(
          was.ledger,
          saved.ledger,
          config,
          local.to_local(now).date,
          call.length + config.overhead.bytes,
        )
  }

  // A large file's is also on its payer's account there, within their limit and outside the
  // reserve.
  claim if succeeds and result is some(call) and call.length > 0 {
    last Folder.load returned was
      and if call.is_paid_and_large(was.queue, config) {
        last Folder.save(_, saved) returned _
          and last Clock.now returned now
          and call.is_charged_fairly(was, saved, config, local.to_local(now).date)
      }
  }

  folder.change((edit state) => schedule.begin_call(edit state, config, local, Clock.now()))
}

fn record(folder: Folder, call: Call, reply: Reply, took: Duration) {
  id = call.download
  folder.change(
    (edit state) => state.end_call(id, call.tariff, took, Clock.now(), (edit progress) => {
      match reply {
        :piece(piece) => {
          store(folder, id, edit progress, piece)
          if took < tariffs.call_limit / 3 { progress.note_quick_piece() }
        } catch e {
          Log.line("download {id}: can't store a piece: {e}")
          progress.note_failure(Clock.now())
        }
        :missing => {
          Log.line("download {id}: there's no such file")
          progress.abandon(:missing, Clock.now())
        }
        :failed(reason) | :cannot_start(reason) => {
          Log.line("download {id}: the helper failed: {reason}")
          progress.note_failure(Clock.now())
        }
      }
    })
  )
}

fn store(folder: Folder, id: Int, edit progress: Progress, piece: Piece) {
  // A piece is only written after the earlier pieces of its own version.
  claim before shelf.write(_, _, written) { (old progress).can_join(written) }

  // The record only counts a piece once it's safely on the disk.
  claim if fails { progress == old progress }
  claim if succeeds and progress.have() > 0 {
    last shelf.write(_, target, written) returned true and target == id and written == piece
  }

  if not progress.can_join(piece) {
    Log.line("download {id}: the file has changed")
  } else if not shelf.write(folder, id, piece) {
    Log.line("download {id}: its earlier pieces are gone")
    return progress.start_over(piece.edition, Clock.now())
  }

  progress.add(piece, Clock.now())
}

// Brings the queue and the shelf into line with each other.
fn tidy(folder: Folder) {
  // The pieces of a download that's still going are never cleared away.
  claim before shelf.remove_parts_except(_, kept) {
    last Folder.load returned was and every id, download in was.queue.downloads {
      if download.progress.stage is :fetching(partial) and partial.have < partial.edition.size {
        kept.has(id)
      }
    }
  }

  folder.change((edit state) => {
    // This comes first, since there may be no room to save until it's done.
    shelf.remove_parts_except(folder, state.queue.being_fetched())
    state.queue.expire(Clock.now())
    settle_all(folder, edit state.queue)
  })
}

// Trouble with one file counts as that download's failure, so that it holds up no other.
fn settle_all(folder: Folder, edit queue: Queue) {
  claim identical(queue.requests, (old queue).requests)
  claim every id, was in (old queue).downloads {
    if (was.progress.remaining() else 0) > 0 { queue.downloads.get(id) == was }
  }

  for id, download in copy queue.downloads {
    invariant every other, was in (old queue).downloads {
      if (was.progress.remaining() else 0) > 0 { queue.downloads.get(other) == was }
    }

    queue.advance(id, (edit progress) => {
      settle(folder, id, download, edit progress) catch e {
        Log.line("download {id}: trouble with its file: {e}")
        progress.note_failure(Clock.now())
      }
    })
  }
}

// Hands over a file that's whole, and notices one that was taken away.
fn settle(folder: Folder, id: Int, download: Download, edit progress: Progress) {
  // A file isn't touched until it's whole, and it's only called ready once it's in files/.
  claim if (download.progress.remaining() else 0) > 0 { succeeds and progress == old progress }
  claim before Progress.mark_ready(_, _, _) {
    last shelf.deliver(_, delivered, _) returned true and delivered == id
  }

  if not progress.is_due(Clock.now()) { return }
  match download.progress.stage {
    :fetching(partial) if partial.have == partial.edition.size => {
      stamp = shelf.stamp_before_delivery(folder, id)
      if not shelf.deliver(folder, id, download) {
        return progress.start_over(partial.edition, Clock.now())
      }

      progress.mark_ready(Clock.now(), stamp)
      Log.line("download {id}: ready")
    }
    :ready(_) => shelf.notice_removal(folder, id, download, edit progress)
    else => {}
  }
}
