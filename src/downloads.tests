fn link(name: Str) -> Link { Link.read("https://a.br/{name}") else panic("not a link") }

const noon = Moment.epoch() + 12h

test "identical requests share a download" {
  var queue = Queue.new()
  for name in ["a", "b", "a"] { _ = queue.request("Ana", link(name), noon) }
  expect queue.requests.values().map(request => request.download) == [1, 2, 1]
  expect queue.downloads.size == 2
}
