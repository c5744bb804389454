// The piece that the helper is fetching. Its cost and its time are already spent, so a forecast
// that left out its bytes would count them twice.
import ./downloads { Queue }
import ./forecast { Prediction, Promise }

// Its bytes are all free or all paid. With neither, nothing is on its way.
pub data Incoming { download: Int = 0, free: Size = 0, paid: Size = 0, expected_at: Moment }

// This is only for a forecast, and is never saved.
pub fn Incoming.queue_after(self, take queue: Queue) -> Queue {
  queue.advance(@download, (edit progress) => progress.count_on(@free + @paid))
  queue
}

fn Incoming.paid_for(self, download: Int) -> Size {
  if download == @download { @paid } else { 0 }
}

pub fn Incoming.promises_after(self, promised: [Promise]) -> List<Promise> {
  promised.map(promise => Promise {
    ..promise,
    shortfall: max(promise.shortfall - @paid_for(promise.download), 0),
  })
}

// The piece may yet fail, so the promises that go on record still lack it.
pub fn Incoming.promises_before(self, promised: [Promise]) -> List<Promise> {
  claim @promises_after(result) == promised

  promised.map(promise => Promise {
    ..promise,
    shortfall: promise.shortfall + @paid_for(promise.download),
  })
}

pub fn Incoming.prediction_before(self, plan: Prediction) -> Prediction {
  if plan.download != @download { return plan }
  Prediction { ..plan, free: plan.free + @free, paid: plan.paid + @paid }
}
