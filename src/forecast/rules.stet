// What visitors can rely on in a forecast, as terms for the claims.
part of forecast

pub spec fn is_fetching(queue: Queue, id: Int) -> Bool {
  queue.downloads.get(id)?.progress.stage is some(:fetching(_))
}

spec fn rest_of(queue: Queue, id: Int) -> Int {
  if queue.downloads.get(id)?.progress.stage is some(:fetching(partial)) {
    partial.edition.size - partial.have
  } else {
    0
  }
}

spec fn is_large_file(queue: Queue, capacity: Capacity, id: Int) -> Bool {
  queue.downloads.get(id)?.progress.stage is some(:fetching(partial))
    and partial.edition.size > capacity.small_file
}

// All that files compete for. A limit goes by its payer's key, and there's none without a payer.
spec type Supply = free | paid | large | limit(Text?)

spec fn supply_by(capacity: Capacity, supply: Supply, time: Moment) -> Int {
  match supply {
    :free => capacity.free.holds_by(time)
    :paid => capacity.paid.holds_by(time) + capacity.overhead
    :large => capacity.large.holds_by(time) + capacity.overhead
    :limit(payer) => if payer is some(key) and capacity.limits is some(monthly) {
      monthly.holds_for(key)
    } else {
      0
    }
  }
}

spec fn charge_for(queue: Queue, capacity: Capacity, id: Int, paid: Int) -> Int {
  if is_large_file(queue, capacity, id) and capacity.limits is some(monthly) {
    monthly.pricing.price(paid)
  } else {
    0
  }
}

spec fn Promise.takes_by(
  self,
  queue: Queue,
  capacity: Capacity,
  supply: Supply,
  time: Moment,
) -> Int {
  claim result >= 0

  if time < @due or not is_fetching(queue, @download) { return 0 }
  need = rest_of(queue, @download)
  free = max(need + capacity.cushion - @shortfall, 0)
  paid = max(need - free, 0)
  padded = if paid == 0 { 0 } else { paid + capacity.overhead }
  match supply {
    :free => free
    :paid => padded
    :large => if is_large_file(queue, capacity, @download) { padded } else { 0 }
    :limit(key) => if @payer?.key == key { charge_for(queue, capacity, @download, paid) } else { 0 }
  }
}

spec fn promised_by(
  promised: [Promise],
  queue: Queue,
  capacity: Capacity,
  supply: Supply,
  time: Moment,
) -> Int {
  promised.sum(promise => promise.takes_by(queue, capacity, supply, time))
}

pub spec fn Promise.pays(self, capacity: Capacity) -> Int { max(@shortfall - capacity.cushion, 0) }

// Whether the line has room for all of these promises together.
pub spec fn can_keep(promised: [Promise], queue: Queue, capacity: Capacity, now: Moment) -> Bool {
  (every id: Int { promised.count(promise => promise.download == id) <= 1 })
    and (every promise in promised {
      promise.pays(capacity) == 0 or promise.due <= now + tariffs.horizon
    })
    and every supply: Supply {
      every time: Moment {
        promised_by(promised, queue, capacity, supply, time) <= supply_by(capacity, supply, time)
      }
    }
}

// Whether a visitor who's back within the horizon still counts on this promise.
pub spec fn Promise.is_owed(self, queue: Queue, now: Moment) -> Bool {
  is_fetching(queue, @download) and any _, request in queue.requests {
    request.download == @download and @due <= request.back <= now + tariffs.horizon
  }
}

// Whoever was in time still is. The file pays no more, unless that's to be in time for someone
// else.
pub spec fn Promise.honors(self, was: Promise, queue: Queue, capacity: Capacity) -> Bool {
  @download == was.download
    and (every _, request in queue.requests {
      if request.download == @download and was.due <= request.back { @due <= request.back }
    })
    and (@pays(capacity) <= was.pays(capacity) or @due < was.due)
}

pub spec fn honors_all(
  after: [Promise],
  before: [Promise],
  queue: Queue,
  capacity: Capacity,
  now: Moment,
) -> Bool {
  opaque

  every was in before {
    if was.is_owed(queue, now) {
      any promise in after {
        promise.honors(was, queue, capacity)
          and (promise.pays(capacity) == 0 or not was.is_kept_free(capacity))
      }
    }
  }
}

// Nobody who was promised a file in time turns late, and no free file pays unless it was asked for.
pub spec fn harms_nobody(
  before: [Promise],
  after: [Promise],
  asked_for: Int?,
  queue: Queue,
  capacity: Capacity,
  now: Moment,
) -> Bool {
  opaque

  every was in before {
    if was.is_owed(queue, now) {
      any promise in after {
        promise.honors(was, queue, capacity)
          and (promise.pays(capacity) == 0 or was.pays(capacity) > 0 or asked_for == was.download)
      }
    }
  }
}

pub spec fn makes_nobody_late(
  before: [Promise],
  after: [Promise],
  queue: Queue,
  capacity: Capacity,
  now: Moment,
) -> Bool {
  opaque

  every was in before {
    if was.is_owed(queue, now) {
      any promise in after { promise.honors(was, queue, capacity) }
    }
  }
}

spec fn Promise.is_kept_free(self, capacity: Capacity) -> Bool {
  @pays(capacity) == 0 and @permit is :free_only
}

// The most that the other promised downloads may take of the free hours before this time.
spec fn demand(queue: Queue, promised: [Promise], id: Int, cushion: Int, time: Moment) -> Int {
  promised.sum(other => {
    if other.download != id and other.due <= time {
      rest_of(queue, other.download) + cushion
    } else {
      0
    }
  })
}

// Whether the free hours are at least `bytes` short for a visitor whom the line could serve in
// time. That is, by their return or a later deadline, they can't hold this download and the others
// that are promised.
pub spec fn is_short_by(
  queue: Queue,
  promised: [Promise],
  capacity: Capacity,
  id: Int,
  bytes: Int,
) -> Bool {
  need = rest_of(queue, id)
  any _, request in queue.requests {
    request.download == id
      and need <= capacity.free.holds_by(request.back) + capacity.paid.holds_by(request.back)
      and any time: Moment {
        request.back <= time
          and capacity.free.holds_by(time) + bytes
            <= need + demand(queue, promised, id, capacity.cushion, time)
      }
  }
}

// Whether `after` has its downloads in the order of `before`, and any new ones last, unless a
// shared file has gone to another visitor's return.
pub spec fn keeps_order(before: [Promise], after: [Promise]) -> Bool {
  (any promise in after {
    any was in before { was.download == promise.download and was.due != promise.due }
  })
    or every i in 0..after.size {
      every j in i..after.size {
        place_in(before, after[i].download) <= place_in(before, after[j].download)
      }
    }
}

spec fn place_in(promised: [Promise], id: Int) -> Int {
  promised.find_where(promise => promise.download == id) else promised.size
}
