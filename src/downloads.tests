import ./samples { link }

const noon = Moment.epoch() + 12h

test "identical requests share a download" {
  var queue = Queue.new()
  for name in ["a", "b", "a"] { _ = queue.request("Ana", link(name), noon) }
  expect queue.requests.values().map(request => request.download) == [1, 2, 1]
  expect queue.downloads.size == 2
}

test "a download goes on until its last request is canceled, even if two visitors share a name" {
  var queue = Queue.new()
  for _ in 0..2 { _ = queue.request("Maria", link("a"), noon) }
  expect queue.cancel(1, "maria")
  expect queue.requests.keys() == [2] and queue.downloads.keys() == [1]
  expect queue.cancel(2, "Maria")
  expect queue.downloads.is_empty()
  expect queue.request("Maria", link("a"), noon) == 3
}

test "a name that's only like the visitor's cancels nothing" {
  var queue = Queue.new()
  _ = queue.request("Ana Maria", link("a"), noon)
  expect not queue.cancel(1, each("", "Ana", "Maria", "Ana Mariana"))
}

test "a new request tries an abandoned link again" {
  var queue = Queue.new()
  _ = queue.request("Ana", link("a"), noon)
  queue.advance(1, (edit progress) => progress.abandon(:missing, noon))
  expect queue.request("Bia", link("a"), noon) == 2
  expect queue.downloads[2].progress.stage is :size_unknown
}

test "a ticket expires a week after its visitor was due, but never before its download ends" {
  var queue = Queue.new()
  _ = queue.request("Ana", link("a"), noon)
  _ = queue.request("Bia", link("a"), noon + 24h)
  _ = queue.request("Caio", link("b"), noon)
  queue.advance(1, (edit progress) => progress.abandon(:missing, noon - 1h))
  queue.expire(noon + 24h * 7 - 1s)
  expect queue.requests.keys() == [1, 2, 3]
  queue.expire(noon + 24h * 7)
  expect queue.requests.keys() == [2, 3] and queue.downloads.keys() == [1, 3]
  queue.expire(noon + 24h * 700)
  expect queue.requests.keys() == [3] and queue.downloads.keys() == [3]
}

test "progress goes to one download, and doesn't bring back one that was canceled" {
  var queue = Queue.new()
  for name in ["a", "b", "c"] { _ = queue.request("Ana", link(name), noon) }
  expect queue.cancel(1, "Ana")
  for id in [1, 2] {
    queue.advance(id, (edit progress) => progress.note_failure(noon))
  }

  expect queue.downloads.map((id, download) => (id, download.progress.failures)) == [(2, 1), (3, 0)]
}
