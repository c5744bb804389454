import time
import ./progress { Edition, Piece }
import ./samples { limit_every_file, link, march, slow_config }
import ./visitor { Visitor }

const now = march(1, 9h)

fn ask(edit state: State, file: Str, back: Moment, size: Size?, have: Size = 0) {
  ticket = state.queue.request("Ana", link(file), back)
  edition = Edition { size: size else return, version: "v1" }
  piece = Piece { edition, offset: 0, bytes: List.filled(have, u8(0)) }
  state.queue.advance(ticket, (edit progress) => progress.add(piece, now))
}

test "the list has a line for each ticket" {
  var state = State {}
  ask(edit state, "video.mp4", march(2, 9h), 5_400_000, have: 54_000)
  ask(edit state, "form.pdf", march(1, 10h), 90_000)
  ask(edit state, "video.mp4", march(1, 9h + 5m), none)
  ask(edit state, "new.pdf?key=secret", march(1, 10h), none)
  ask(edit state, "huge.iso", march(9, 9h), 9_000_000_000)
  ask(edit state, "done.pdf", march(1, 10h), 3, have: 3)
  ask(edit state, "typo.pdf", march(1, 10h), none)
  state.queue.advance(4, (edit progress) => progress.note_failure(now))
  state.queue.advance(6, (edit progress) => progress.mark_ready(now))
  state.queue.advance(7, (edit progress) => progress.abandon(:missing, now))
  expect render(state, slow_config(), Zone.new_utc(), now) == """
    Downloads at 2027-03-01 09:00
    Paid data left this month: 1.0 GB of 1.0 GB

    Expected
    Ticket  File       Size     Done  Ready by          Data
    1       video.mp4  5.4 MB   1%    2027-03-02 01:40  free hours
    2       form.pdf   90.0 kB  0%    2027-03-01 09:02  90.0 kB paid
    3       video.mp4  5.4 MB   1%    2027-03-02 01:40  free hours, LATE
    4       new.pdf    ?        0%    not known yet     ?                 retrying
    5       huge.iso   9.0 GB   0%    not soon          free hours, LATE

    Finished
    Ticket  File              Since
    6       files/6-done.pdf  2027-03-01 09:00

    Can't be fetched
    Ticket  File      Why
    7       typo.pdf  not found

    """
}

test "the list says why a wrong clock has stopped the work" {
  expect render(State { last_call: now + 1h }, slow_config(), Zone.new_utc(), now)
    .contains("STOPPED")
}

test "an over-limit joiner isn't called late if the file should be ready by their return" {
  // The file takes 100 seconds, which the list rounds up. No limit would help in less.
  (back, warning) = each(
    (1m, "LATE"),
    (1m + 50s, "LATE, over limit"),
    (2m, "not promised, over limit"),
    (5h, "not promised, over limit"),
  )
  var config = slow_config()
  limit_every_file(edit config, 0)
  var state = State {}
  state.grant(config, time.date(now), Visitor("Ana"), 90_000)
  ask(edit state, "video.mp4", march(1, 18h), 90_000)
  _ = state.queue.request("Bia", link("video.mp4"), now + back)
  list = render(state, config, Zone.new_utc(), now)
  expect list.contains("09:02  90.0 kB paid\n2 ")
  expect list.ends_with("09:02  90.0 kB paid, {warning}\n")
}
