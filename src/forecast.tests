import zone { Zone }
import ./ledger { Ledger }
import ./room { Room }
import ./samples { march, queue_file, slow_config }
import ./tariffs

const now = march(1, 9h)
const night = 357 * 60 * 900  // What a night's window dependably brings in.

data Wish { file: Text, size: Size, back: Moment }

fn wish(file: Str, size: Size, back: Moment) -> Wish { Wish { file, size, back } }

fn predicted(wishes: [Wish], allowance: Size = 1_000_000_000) -> List<Prediction> {
  var queue = Queue.new()
  for Wish { file, size, back } in wishes { queue_file(edit queue, file, size, back) }

  config = slow_config(allowance)
  windows = tariffs.windows(config, Zone.new_utc(), now)
  predict(queue, [], capacity.estimate(config, windows, Ledger.new(), Room {}), now).predictions
}

fn payments(wishes: [Wish], allowance: Size = 1_000_000_000) -> List<(Int, Int)> {
  predicted(wishes, allowance).map(prediction => (prediction.download, prediction.paid))
}

test "a file waits for the night if it can, and is paid for if it can't" {
  expect predicted([wish("video", 9000, march(2, 9h)), wish("form", 900, march(1, 10h))]) == [
    Prediction { download: 2, free: 0, paid: 900, ready_at: now + 1s },
    Prediction { download: 1, free: 9000, paid: 0, ready_at: march(2, 1m + 10s) },
  ]
}

test "only what doesn't fit in the night is paid for" {
  expect payments([wish("a", night, march(2, 9h))]) == [(1, 0)]
  expect payments([wish("a", night + 1, march(2, 9h))]) == [(1, 1)]

  // The first file also books a cushion of 3,000 bytes.
  expect payments([wish("a", night - 3005, march(2, 9h)), wish("b", 7, march(2, 9h))])
    == [(1, 0), (2, 2)]
}

test "a file that can't be ready in time gets no paid data, and leaves the night to others" {
  expect payments([wish("a", night * 9, march(2, 8h)), wish("b", night, march(2, 9h))])
    == [(2, 0), (1, 0)]
  expect payments([wish("a", 101, march(1, 12h)), wish("b", 100, march(1, 13h))], allowance: 100)
    == [(2, 100), (1, 0)]
}

test "a newcomer with an earlier deadline can't take the night from a file that needs it" {
  wishes = [wish("a", night * 2, march(3, 9h)), wish("b", 900, march(2, 9h))]
  expect payments(wishes) == [(2, 900), (1, 0)]
  expect payments(wishes, allowance: 0) == [(1, 0), (2, 0)]
}

test "a shared file is planned for the first visitor that it can be ready for" {
  gone = wish("a", 9000, march(1, 8h))
  expect payments([gone]) == [(1, 0)]
  expect payments([gone, wish("a", 9000, march(5, 9h)), wish("a", 9000, march(1, 10h))])
    == [(1, 9000)]
}

test "a shared file that pays for an urgent visitor leaves its night to a later one" {
  patient = [wish("a", 9000, march(2, 9h)), wish("b", night, march(2, 9h))]
  expect payments([patient[0], patient[1], wish("a", 9000, march(1, 10h))]) == [(1, 9000), (2, 0)]
  expect payments(patient) == [(1, 0), (2, 9000 + 3000)]
}

test "a late file goes ahead of one that can spare the time" {
  late = wish("late", 9000, march(1, 8h))
  expect payments([wish("a", night * 3, march(20, 9h)), late]) == [(2, 0), (1, 0)]
  expect payments([wish("a", night, march(2, 9h)), late]) == [(1, 0), (2, 0)]
}

test "late files go smallest first" {
  gone = march(1, 8h)
  expect payments([wish("a", 20, gone), wish("b", 10, gone), wish("c", 30, gone)])
    == [(2, 0), (1, 0), (3, 0)]
}

test "nothing is paid for a deadline beyond the horizon" {
  expect predicted([wish("a", night * 63, march(900_000, 0h))])
    == [Prediction { download: 1, free: night * 63, paid: 0, ready_at: none }]
}

test "a visitor who returns beyond the horizon doesn't stop an urgent file, whoever asked first" {
  (far, urgent) = (wish("video", 300, march(93, 0h)), wish("form", 200, march(1, 10h)))
  expect payments([urgent, far]) == [(1, 200), (2, 0)]
  expect payments([far, urgent]) == [(2, 200), (1, 0)]
}

test "an empty file that's due after all the others changes nobody's payments" (
  drawn: List<(u8, u8)>,
  day: u8,
  place: u8,
) {
  var wishes = List.filled_by(
    drawn.size,
    n => wish("{n}", drawn[n].0 * (night / 40), march(1, 1h * Int(drawn[n].1))),
  )
  without = payments(wishes).map(payment => payment.1).filter(paid => paid > 0)
  wishes.insert(Int(place) % (drawn.size + 1), wish("empty", 0, march(30 + Int(day), 12h)))
  expect payments(wishes).map(payment => payment.1).filter(paid => paid > 0) == without
}

test "the largest sizes don't overflow" {
  wishes = List.filled_by(200, n => wish("{n}", Size.largest(), march(2, 9h)))
  expect predicted(wishes).all(prediction => prediction.ready_at is none)
}

test "paid data goes only to a file that it makes ready in time" (
  drawn: List<(u8, u8)>,
  allowance: u8,
) {
  unit = night / 40
  wishes =
    List.filled_by(drawn.size, n => wish("{n}", drawn[n].0 * unit, march(1, 1h * Int(drawn[n].1))))
  predictions = predicted(wishes, allowance * unit)
  expect predictions.size == wishes.size
  expect predictions.sum(prediction => prediction.paid) <= allowance * unit
  for prediction in predictions.filter(prediction => prediction.paid > 0) {
    expect prediction.ready_at is some(ready) and ready <= wishes[prediction.download - 1].back
  }
}
