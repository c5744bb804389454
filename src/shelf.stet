// The downloaded bytes. A file grows in parts/, and moves to files/ when it's whole. Only the
// worker changes either folder, except that a cancellation clears away its pieces.
import io
import ./downloads { Download }
import ./folder { Folder }
import ./progress { Piece, Progress, Stamp }

fn part(folder: Folder, id: Int) -> Path { "{folder.top}/parts/{id}" }

pub fn finished_name(id: Int, download: Download) -> Text { "{id}-{download.link.file_name()}" }

fn finished(folder: Folder, id: Int, download: Download) -> Path {
  "{folder.top}/files/{finished_name(id, download)}"
}

fn stamp(path: Path) -> Stamp? {
  found = try io.stat(path)
  Stamp { size: found.size, modified: found.modified }
}

// A file keeps this stamp as it moves to files/. One that's taken there could be of an edit.
pub fn stamp_before_delivery(folder: Folder, id: Int) -> Stamp? { stamp(part(folder, id)) }

// Returns false if the bytes before this piece are no longer there.
pub fn write(folder: Folder, id: Int, piece: Piece) -> Bool {
  // The piece goes at its own offset, with no gap before it and nothing left after it.
  claim before io.File.write_at(_, at, bytes) {
    at == piece.offset
      and bytes == piece.bytes
      and last io.File.size returned size
      and size >= at
      and last io.File.resize(_, cut) returned _
      and cut == at
  }

  claim before io.File.sync(_) { io.File.write_at returned _ }
  claim if succeeds and result { io.File.sync returned _ and io.File.write_at.calls.size == 1 }

  io.make_folders("{folder.top}/parts")
  file = io.open_to_write(part(folder, id))
  if file.size() < piece.offset { return false }

  // Anything further on is from an interrupted piece, or from another version.
  file.resize(piece.offset)
  file.write_at(piece.offset, piece.bytes)
  file.sync()
  true
}

// Returns false if the bytes are no longer there. An interrupted run may have moved them already.
pub fn deliver(folder: Folder, id: Int, download: Download) -> Bool {
  // The answer is what's in files/ in the end, whether or not this run put it there.
  claim if succeeds {
    last io.stat(path) returned found
      and path.display() == finished(folder, id, download).display()
      and result == (found?.size == download.progress.have())
  }

  size = download.progress.have()

  // A file that has changed to an empty one gets no piece to clear away the old version's bytes.
  if size == 0 and io.exists(part(folder, id)) { io.save(part(folder, id), "") }
  if io.stat(part(folder, id))?.size == size {
    io.make_folders("{folder.top}/files")
    io.rename(part(folder, id), finished(folder, id, download))
  }

  if io.stat(finished(folder, id, download))?.size != size { return false }

  // If an earlier move was interrupted before its sync, a power cut could still undo it.
  io.sync_parent(finished(folder, id, download))
  true
}

// Gives up a finished download whose file was taken away, so that it's no longer shared.
pub fn notice_removal(folder: Folder, id: Int, download: Download, edit progress: Progress) {
  claim (old progress).stage is :ready(_) or progress == old progress

  if progress.stage is :ready(_) and not io.exists(finished(folder, id, download)) {
    progress.abandon(:removed, Clock.now())
  }
}

// Returns false if the file has changed since it was delivered, or if there's no telling.
pub fn is_untouched(folder: Folder, id: Int, download: Download) -> Bool {
  claim if succeeds and result and download.progress.stage is :ready(_) {
    last io.stat(path) returned some(found)
      and path.display() == finished(folder, id, download).display()
      and download.progress.delivered == Stamp { size: found.size, modified: found.modified }
  }

  if download.progress.stage is :ready(_) {
    delivered = download.progress.delivered else return false
    return stamp(finished(folder, id, download)) == delivered
  }

  // An interrupted run may have moved a whole file without putting that on record.
  download.progress.remaining() != 0 or not io.exists(finished(folder, id, download))
}

pub fn remove_parts_except(folder: Folder, wanted: [Int]) {
  names = io.list_names("{folder.top}/parts") catch io.Error { reason: :missing, .. } { return }
  for id in names.filter_map(name => name.to_int()) {
    if wanted.has(id) { continue }
    io.remove(part(folder, id)) catch e { Log.line("can't clear away old pieces: {e}") }
  }
}
