// The address of a file, in one spelling, so that identical requests can be recognized.
import unicode
import url

// Only the web is allowed, so that a visitor can't have the helper read this machine's files.
pub type Link = distinct Text where it.starts_with("http://") or it.starts_with("https://")

const ascii = ascii_set_where(_ => true)

// Ignores the case of the scheme and the host, and the fragment, since none of them changes the
// file. Letters outside ASCII are encoded as a browser sends them.
pub fn Link.read(text: Str) -> Link? {
  if text.chars.any(char => char.is_space() or char.is_unsafe_to_print()) { return none }
  encoded = text.percent_encode(ascii)
  parts = try url.parse(encoded)
  scheme = try parts.normalized_scheme()
  host = try parts.normalized_host()
  if host.is_empty() { return none }
  Link.of(try url.Parts { ..parts, raw_scheme: scheme, raw_host: host, fragment: none }.text())
}

const max_size = 8000

// It's counted as the helper gets it. This isn't part of the type, since older builds queued such
// addresses.
pub fn Link.is_too_long(self) -> Bool { Text(self).size > max_size }

// Leaves room for a number in front, within the 255 bytes that a disk allows for a name.
const max_name_bytes = 200

// The last part of the path, or else the host, made safe to show and to use as a file's name.
pub fn Link.file_name(self) -> Text {
  (address, _) = Text(self).cut('?')
  parts = address.split('/').filter(part => not part.is_empty())
  var last = parts.last() else panic("it has a scheme")
  if parts.size == 2 and last.cut_last('@') is (_, some(host)) { last = host }
  var name = ""
  for char in (last.percent_decode() else last).chars {
    is_safe = unicode.is_letter(char) or char.is_digit() or char is '.' | '-'
    name.push_char(if is_safe { char } else { '_' })
  }

  name.last_bytes(max_name_bytes)
}
