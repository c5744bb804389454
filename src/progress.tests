import ./samples { march }

const noon = march(1, 12h)

fn piece(version: Str, offset: Size, bytes: Str, size: Size = 6) -> Piece {
  Piece { edition: Edition { size, version }, offset, bytes: copy bytes.bytes }
}

test "pieces of one version add up" {
  var progress = Progress.new()
  for next in [piece("a", 0, ""), piece("a", 0, "12"), piece("a", 2, "3456")] {
    progress.add(next, noon)
  }

  expect progress.have() == 6 and progress.remaining() == 0
}

test "another version or another size starts the file over" {
  var progress = Progress.new()
  progress.add(piece("a", 0, "12"), noon)
  other = each(piece("b", 2, "34"), piece("a", 2, "34", size: 7), piece("b", 2, "", size: 1))
  progress.add(other, noon)
  expect progress.stage == :fetching(Partial { edition: other.edition, have: 0 })
}

test "a file that keeps changing is abandoned" {
  var progress = Progress.new()
  for round in 0..6 {
    expect progress.stage is not :abandoned(_, _)
    progress.add(piece("first {round}", 0, "12"), noon)
    progress.add(piece("second {round}", 2, "34"), noon)
  }

  expect progress.stage == :abandoned(noon, :keeps_changing)
}

test "retries slow down, until a piece arrives" {
  var progress = Progress.new()
  for pause in [30s, 1m, 2m, 4m, 8m, 15m, 15m] {
    progress.note_failure(noon)
    expect progress.is_due(noon + pause) and not progress.is_due(noon + pause - 1s)
  }

  progress.add(piece("a", 0, "12"), noon)
  expect progress.is_due(noon) and progress.failures == 0
}
