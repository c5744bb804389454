// telecenter [--folder FOLDER] COMMAND
import cli
import error
import io
import system
import time
import unicode
import zone { LocalTime, Zone }
import ./board
import ./config { Amount, Config }
import ./downloads { Queue, Request }
import ./folder { Folder }
import ./link { Link }
import ./room { Room }
import ./schedule
import ./shelf
import ./tariffs
import ./usage
import ./visitor { Visitor }
import ./visits
import ./worker

// There's no other way to start a program or to write a piece, so those functions' claims cover
// all.
claim never uses programs except [worker.take_turn]
claim never uses shelf.write except [worker.store]

// A request only shares a download that has just been found untouched.
claim before Queue.request(queue, _, link, _, may_share) {
  not may_share
    or last shelf.is_untouched(_, id, download) returned true
      and queue.find_download(link) == id
      and queue.downloads.get(id) == download
}

// Tariffs and deadlines go by the machine's own zone.
claim before schedule.begin_call(_, _, local, _) { is_machines_zone(local) }
claim before request(_, local, _, _, _) { is_machines_zone(local) }
claim before reschedule(_, local, _, _, _) { is_machines_zone(local) }
claim before trust_clock(_, local) { is_machines_zone(local) }

spec fn is_machines_zone(local: Zone) -> Bool {
  any zone.local(rules) returned found {
    identical(found, local) and any system.time_zone returned setting { setting == rules }
  }
}

// Fetches a community's files over one capped connection, in the free hours where it can.
data Options {
  folder: cli.File,  // where the queue and the files are kept
  command: Command,
}

type Command =
  | request(name: Text, url: Text, Visit)  // ask for a file, and get a ticket
  | reschedule(name: Text, ticket: Int, Visit)  // change when a visitor will return
  | cancel(name: Text, ticket: Int)  // withdraw a request, or clear one that was collected
  | room(people: Size, Count)  // say how many people are using the computers
  | list  // show the expected and the finished files
  | usage  // show who has used this month's paid data
  | grant(name: Text, size: Amount)  // set a visitor's extra limit for this month
  | run(Work)  // fetch the files, until it's stopped
  | trust_clock  // go on after a clock that ran ahead has been put right

data Visit {
  back: ReturnTime,  // when the visitor will return, as in 2027-03-02T14:00
}

// A LocalTime would take a date alone for the midnight that begins it.
data ReturnTime { wall: LocalTime }

ReturnTime is Shown, FromText {
  misfit = "must be a date and time with no zone, such as 2026-01-02T03:04"

  fn text(self) -> Text { @wall.text() }

  fn read(text: Str) -> ReturnTime? {
    has_time = text.chars.any(char => char is 'T' | 't' | ' ')
    if has_time { ReturnTime { wall: try LocalTime.read(text) } } else { none }
  }
}

data Count {
  lasts: Lasting = 1h,  // how long the count holds, unless there's a newer one
}

type Lasting = Duration where it > 0s

data Work {
  helper: cli.Setting,  // the program that fetches a piece
}

Options is cli.Cli { folder as "-f --folder FOLDER", command as "COMMAND" }
Count is cli.Cli { lasts as "--for DURATION" }
Work is cli.Cli { helper as "--helper PROGRAM" }
Visit is cli.Cli { back as "--back TIME" }

// Visitors are served even if the settings can't be read. There's no list then, so no new promise.
fn config_if_readable(folder: Folder) -> Config? {
  folder.config() catch _ { none }
}

// Whether a new request may have the link's download. The worker may not have looked at files/ for
// hours.
fn check_for_sharing(folder: Folder, edit queue: Queue, link: Link) -> Bool {
  claim every id, was in (old queue).downloads {
    if was.progress.stage is not :ready(_) { queue.downloads.get(id) == was }
  }

  id = queue.find_download(link) else return false
  download = queue.downloads[id]
  if shelf.is_untouched(folder, id, download) { return true }
  queue.advance(id, (edit progress) => shelf.notice_removal(folder, id, download, edit progress))
  false
}

fn check_name(name: Str) {
  if unicode.trim(name).is_empty() { fail error.other("the name is blank") }
}

// Whether this is the first moment when the clocks show the visitor's time, if they ever do.
spec fn Visit.is_first_at(self, local: Zone, back: Moment) -> Bool {
  every moment: Moment {
    if 0 < @back.wall.date.year < 9999 and local.shows(moment, @back.wall) {
      back <= moment and local.shows(back, @back.wall)
    }
  }
}

fn Visit.deadline(self, local: Zone) -> Moment {
  // If the clocks change at that time, the earlier reading keeps the file from being late.
  back = match local.to_moment(@back.wall) {
    :unique(moment) | :ambiguous(moment, _) | :skipped(moment, _) => moment
  }

  if back <= Clock.now() { fail error.other("that time has already passed") }
  back
}

fn no_such_ticket(ticket: Int) -> error.Error { error.other("that name has no ticket {ticket}") }

fn request(folder: Folder, local: Zone, name: Str, url: Str, visit: Visit) {
  claim before Queue.request(_, _, _, back, _) { visit.is_first_at(local, back) }

  check_name(name)
  link = Link.read(url) else fail error.other("that isn't an http or https address")
  if link.is_too_long() { fail error.other("that address is too long") }
  back = visit.deadline(local)
  config = config_if_readable(folder)
  ticket = folder.change((edit state) => {
    visits.change_queue(edit state, config, local, Clock.now(), :request, (edit queue) => {
      // If the file can't even be looked at, it's fetched again.
      may_share = check_for_sharing(folder, edit queue, link) catch _ { false }
      queue.request(name, link, back, may_share)
    })
  })

  Console.print("Ticket {ticket}")
}

fn reschedule(folder: Folder, local: Zone, name: Str, ticket: Int, visit: Visit) {
  claim before Queue.reschedule(_, _, _, back) { visit.is_first_at(local, back) }

  // Only the visitor's own ticket is moved, and every download is saved just as it was.
  claim before Folder.save(_, saved) {
    last Folder.load returned loaded
      and last Visit.deadline returned due
      and loaded.queue.requests.get(ticket) is some(held)
      and Visitor(held.name).key == Visitor(name).key
      and saved.queue.requests.get(ticket) == Request { ..held, back: due }
      and identical(saved.queue.downloads, loaded.queue.downloads)
      and every other: Int {
        other == ticket or saved.queue.requests.get(other) == loaded.queue.requests.get(other)
      }
  }

  // That save is all that it writes, so it loses no piece, and a refusal changes nothing.
  claim never uses files except [files.read, io.lock, io.sync, Folder.save]

  back = visit.deadline(local)
  config = config_if_readable(folder)
  was = folder.change((edit state) => {
    visits.change_queue(
      edit state,
      config,
      local,
      Clock.now(),
      :reschedule(ticket),
      (edit queue) => {
        queue.reschedule(ticket, name, back) else fail no_such_ticket(ticket)
      },
    )
  })

  // The same time again needs no save, but the run that saved it may have been killed before its
  // sync.
  io.sync(folder.top)
  Console.print(
    "Ticket {ticket}: back {board.time_text(local, back)}, was {board.time_text(local, was)}"
  )
}

fn cancel(folder: Folder, local: Zone, name: Str, ticket: Int) {
  // Nobody else loses a piece.
  claim before shelf.remove_parts_except(_, kept) {
    last Folder.load returned was and every other, request in was.queue.requests {
      if other != ticket and was.queue.downloads[request.download].progress.stage is :fetching(_) {
        kept.has(request.download)
      }
    }
  }

  config = config_if_readable(folder)
  folder.cancel(ticket, (edit state) => {
    visits.change_queue(edit state, config, local, Clock.now(), :cancel, (edit queue) => {
      if not queue.cancel(ticket, name) { fail no_such_ticket(ticket) }
    })
  })
}

fn trust_clock(folder: Folder, local: Zone) {
  // All that was charged to later months is added to the allowance that today is billed to.
  claim before Folder.save(_, saved) {
    last Folder.config returned config
      and last Folder.load returned was
      and last Clock.now returned now
      and any month: time.YearMonth {
        tariffs.is_in_billing_month(config, local.to_local(now).date, month)
          and saved.ledger.total(config, month)
            == was.ledger.total(config, month) + was.ledger.total_after(config, month)
      }
  }

  config = folder.config()
  folder.change((edit state) => {
    now = Clock.now()
    if not state.is_clock_behind(now) { fail error.other("the clock isn't behind") }
    state.trust_clock(config, local.to_local(now).date)
  })
}

fn grant(folder: Folder, local: Zone, name: Str, size: Amount) {
  check_name(name)
  config = folder.config()
  if config.visitor_limit is none { fail error.other("settings.json has no visitor_limit") }
  folder.change((edit state) => {
    visits.grant(edit state, config, local, Clock.now(), Visitor(name), size.bytes)
  })
}

fn show_usage(folder: Folder, local: Zone) {
  config = folder.config()
  month = tariffs.billing_month(config, local.to_local(Clock.now()).date)
  io.write_stdout(usage.render(folder.load().ledger, config, month))
}

fn perform(folder: Folder, command: Command) {
  local = zone.local(system.time_zone())
  match command {
    :request(name, url, visit) => request(folder, local, name, url, visit)
    :reschedule(name, ticket, visit) => reschedule(folder, local, name, ticket, visit)
    :cancel(name, ticket) => cancel(folder, local, name, ticket)
    :room(people, count) => folder.change((edit state) => {
      state.room = Room { people, until: Clock.now() + count.lasts }
    })
    :list => io.write_stdout(board.render(folder.load(), folder.config(), local, Clock.now()))
    :usage => show_usage(folder, local)
    :grant(name, size) => grant(folder, local, name, size)
    :run(work) => worker.run(folder, work.helper.setting(), local)
    :trust_clock => trust_clock(folder, local)
  }
}

pub fn main() -> u8 {
  options = cli.read<Options>("telecenter") catch e { return cli.report(e) }
  perform(Folder { top: options.folder.path() }, options.command) catch e {
    return io.report(1, "telecenter: {e}")
  }

  0
}
