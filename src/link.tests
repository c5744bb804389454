fn link(text: Str) -> Link { Link.read(text) else panic("not a link") }

test "spellings of one address are the same link" {
  expect link("HTTPS://Example.ORG/a.pdf#page=2") == link("https://example.org/a.pdf")
  expect link("https://example.org/A.pdf") != link("https://example.org/a.pdf")
  expect link("https://example.org/a?id=1") != link("https://example.org/a?id=2")
}

test "an address may have accents" {
  expect Link.read("https://a.br/lição.mp4") == link("https://a.br/li%C3%A7%C3%A3o.mp4")
  expect Text(link("https://a.br/é%201?q=é#seção")) == "https://a.br/%C3%A9%201?q=%C3%A9"

  // A host is encoded another way, so it has to be given in its xn-- form.
  expect Link.read("https://ação.br/a") is none
}

test "only web addresses are links" {
  text = each("", "a.pdf", "file:///etc/passwd", "ftp://a/b", "https://", "https://a/b c", "-o")
  expect Link.read(text) is none
}

test "a file's name is readable, and can't leave its folder" {
  expect link("https://a.br/curso/li%C3%A7%C3%A3o%201.mp4?t=a/b").file_name() == "lição_1.mp4"
  expect link("https://a.br/..%2F..%2Fx%0A").file_name() == ".._.._x_"
  expect link("https://a.br/").file_name() == "a.br"
  expect link("https://a.br/{"x".repeat(300)}.pdf").file_name() == "{"x".repeat(196)}.pdf"
}

test "a file's name doesn't give away a password" {
  expect link("https://ana:secret@a.br/?file=7").file_name() == "a.br"
}

test "no sign-in or query has any part in a file's name" {
  place = each("a.br", "a.br:8080", "[::1]") + each("", "/", "//", "/a", "/a/", "/a@2x.png")
  sign_in = each("", "ana@", "ana:se%2Fcr%40et@")
  query = each("", "?key=secret", "?key=se/cr@et")
  expect link("https://{sign_in}{place}{query}").file_name() == link("https://{place}").file_name()
}
