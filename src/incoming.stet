// The piece that the helper is fetching. Its cost and its time are already spent, so a forecast
// that left out its bytes would count them twice.
import ./downloads { Queue }
import ./forecast { Prediction, Promise }

// Its bytes are all free or all paid. The defaults are only part of state.json's format.
pub data Incoming { download: Int = 0, free: Size = 0, paid: Size = 0, expected_at: Moment }

// The moment that a forecast starts from, and any piece that it counts as having arrived by then.
pub data Outset { at: Moment, piece: Incoming? = none }

// This is only for a forecast, and is never saved.
pub fn Outset.queue_from(self, take queue: Queue) -> Queue {
  if @piece is some(piece) {
    queue.advance(piece.download, (edit progress) => progress.count_on(piece.free + piece.paid))
  }

  queue
}

fn Outset.paid_for(self, download: Int) -> Size {
  if @piece is some(piece) and piece.download == download { piece.paid } else { 0 }
}

pub fn Outset.promises_from(self, recorded: [Promise]) -> List<Promise> {
  recorded.map(promise => Promise {
    ..promise,
    shortfall: max(promise.shortfall - @paid_for(promise.download), 0),
  })
}

// The piece may yet fail, so the promises that go on record still lack it.
pub fn Outset.promises_to_record(self, promised: [Promise]) -> List<Promise> {
  claim @promises_from(result) == promised

  promised.map(promise => Promise {
    ..promise,
    shortfall: promise.shortfall + @paid_for(promise.download),
  })
}

// The list shows the piece as still to come.
pub fn Outset.prediction_to_list(self, prediction: Prediction) -> Prediction {
  piece = @piece else return prediction
  if prediction.download != piece.download { return prediction }
  Prediction {
    ..prediction,
    free: prediction.free + piece.free,
    paid: prediction.paid + piece.paid,
  }
}
