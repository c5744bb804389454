import time
import ./samples { limit_every_file, link, march, queue_file, slow_config }
import ./visitor { Visitor }

const now = march(1, 9h)

test "the list has a line for each ticket" {
  var state = State {}
  queue_file(edit state.queue, "video.mp4", 5_400_000, march(2, 9h), have: 54_000)
  queue_file(edit state.queue, "form.pdf", 90_000, march(1, 10h))
  _ = state.queue.request("Ana", link("video.mp4"), march(1, 9h + 5m))
  _ = state.queue.request("Ana", link("new.pdf?key=secret"), march(1, 10h))
  queue_file(edit state.queue, "huge.iso", 9_000_000_000, march(9, 9h))
  queue_file(edit state.queue, "done.pdf", 3, march(1, 10h), have: 3)
  _ = state.queue.request("Ana", link("typo.pdf"), march(1, 10h))
  state.queue.advance(4, (edit progress) => progress.note_failure(now))
  state.queue.advance(6, (edit progress) => progress.mark_ready(now))
  state.queue.advance(7, (edit progress) => progress.abandon(:missing, now))
  expect render(state, slow_config(), Zone.new_utc(), now) == """
    Downloads at 2027-03-01 09:00
    Paid data left this month: 1.0 GB of 1.0 GB

    Expected
    Ticket  File       Size     Done  Ready by          Data
    1       video.mp4  5.4 MB   1%    2027-03-02 01:40  free hours
    2       form.pdf   90.0 kB  0%    2027-03-01 09:02  90.0 kB paid
    3       video.mp4  5.4 MB   1%    2027-03-02 01:40  free hours, LATE
    4       new.pdf    ?        0%    not known yet     ?                 retrying
    5       huge.iso   9.0 GB   0%    not soon          free hours, LATE

    Finished
    Ticket  File              Since
    6       files/6-done.pdf  2027-03-01 09:00

    Can't be fetched
    Ticket  File      Why
    7       typo.pdf  not found

    """
}

test "the list says why a wrong clock has stopped the work" {
  expect render(State { last_call: now + 1h }, slow_config(), Zone.new_utc(), now)
    .contains("STOPPED")
}

test "an over-limit joiner isn't called late if the file should be ready by their return" {
  // The file takes 100 seconds, which the list rounds up. No limit would help in less.
  (back, warning) = each(
    (1m, "LATE"),
    (1m + 50s, "LATE, over limit"),
    (2m, "not promised, over limit"),
    (5h, "not promised, over limit"),
  )
  var config = slow_config()
  limit_every_file(edit config, 0)
  var state = State {}
  state.grant(config, time.date(now), Visitor("Ana"), 90_000)
  queue_file(edit state.queue, "video.mp4", 90_000, march(1, 18h))
  _ = state.queue.request("Bia", link("video.mp4"), now + back)
  list = render(state, config, Zone.new_utc(), now)
  expect list.contains("09:02  90.0 kB paid\n2 ")
  expect list.ends_with("09:02  90.0 kB paid, {warning}\n")
}
