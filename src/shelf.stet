// The downloaded bytes. A file grows in parts/, and moves to files/ when it's whole. Only the
// worker changes either folder.
import io
import ./downloads { Download }
import ./folder { Folder }
import ./progress { Piece }

fn part(folder: Folder, id: Int) -> Path { "{folder.top}/parts/{id}" }

pub fn finished_name(id: Int, download: Download) -> Text { "{id}-{download.link.file_name()}" }

fn finished(folder: Folder, id: Int, download: Download) -> Path {
  "{folder.top}/files/{finished_name(id, download)}"
}

// Returns false if the bytes before this piece are no longer there.
pub fn write(folder: Folder, id: Int, piece: Piece) -> Bool {
  io.make_folders("{folder.top}/parts")
  file = io.open_to_write(part(folder, id))
  if file.size() < piece.offset { return false }

  // Anything further on is from an interrupted piece, or from another version.
  file.resize(piece.offset)
  file.write_at(piece.offset, piece.bytes)
  file.sync()
  true
}

// Returns false if the bytes are no longer there. An interrupted run may have moved them already.
pub fn deliver(folder: Folder, id: Int, download: Download) -> Bool {
  size = download.progress.have()
  if io.stat(part(folder, id))?.size == size {
    io.make_folders("{folder.top}/files")
    io.rename(part(folder, id), finished(folder, id, download))
  }

  io.stat(finished(folder, id, download))?.size == size
}

pub fn has_finished(folder: Folder, id: Int, download: Download) -> Bool {
  io.exists(finished(folder, id, download))
}

pub fn remove_parts_except(folder: Folder, wanted: [Int]) {
  names = io.list_names("{folder.top}/parts") catch io.Error { reason: :missing, .. } { return }
  for id in names.filter_map(name => name.to_int()) {
    if not wanted.has(id) { io.remove(part(folder, id)) }
  }
}
