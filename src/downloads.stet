// Who has asked for what. Each visitor has a request, and requests for one link share a download.
import json { Json }
import ./link { Link }
import ./progress { Progress }
import ./visitor { Visitor }

// `back` is when the visitor will return.
pub data Request { name: Text, back: Moment, download: Int }

pub data Download { link: Link, progress: Progress = Progress.new() }

// Requests are kept by their ticket, and a download by the ticket that first asked for it.
pub type Queue {
  pub readonly requests: Map<Int, Request> = Map(),
  pub readonly downloads: Map<Int, Download> = Map(),
  pub readonly last_ticket: Size = 0,
}
  // Every request has its download, and every download is still wanted by someone.
  claim every _, request in @requests { @downloads.has(request.download) }
  // allow(slow-guard): old tickets expire, and even 10,000 are read in a twentieth of a second.
  claim every id, _ in @downloads {
    any _, request in @requests { request.download == id }
  }
  claim every ticket, _ in @requests { ticket <= @last_ticket }
  claim every id, _ in @downloads { id <= @last_ticket }

pub Queue is Json

pub fn Queue.new() -> Queue { Queue {} }

pub fn Queue.next_ticket(self) -> Int { @last_ticket + 1 }

// Returns the visitor's ticket.
pub fn Queue.request(
  edit self,
  name: Str,
  link: Link,
  back: Moment,
  may_share: Bool = true,
) -> Int {
  claim result == (old self).next_ticket()
  claim not (old @requests).has(result)
  claim @requests.get(result) is some(added) and added.name == name and added.back == back
  claim @downloads[@requests[result].download].link == link
  claim @requests[result].download
    == if may_share { (old self).find_download(link) else result } else { result }

  // Nobody else's request or download is changed.
  claim every ticket, request in old @requests { @requests.get(ticket) == request }
  claim every id, download in old @downloads { @downloads.get(id) == download }

  shared = if may_share { @find_download(link) } else { none }
  @last_ticket += 1
  if shared is none { @downloads[@last_ticket] = Download { link } }
  @requests[@last_ticket] = Request { name, back, download: shared else @last_ticket }
  @last_ticket
}

// Finds the link's latest download. One that was abandoned doesn't count, so that it's tried again.
pub fn Queue.find_download(self, link: Link) -> Int? {
  @downloads
    .filter_map((id, download) => {
      if download.link == link and download.progress.stage is not :abandoned(_, _) {
        id
      } else {
        none
      }
    })
    .max()
}

// Returns false unless the ticket is this visitor's, so that a mistyped number cancels nothing.
pub fn Queue.cancel(edit self, ticket: Int, name: Str) -> Bool {
  claim result == ((old @requests).get(ticket) is some(held) and is_same_name(held.name, name))
  claim if result { not @requests.has(ticket) } else { identical(self, old self) }

  // Everyone else keeps their request, and its download is just as it was.
  claim every other, request in old @requests {
    if other != ticket {
      @requests.get(other) == request
        and @downloads.get(request.download) == (old @downloads).get(request.download)
    }
  }

  held = @requests.get(ticket) else return false
  if not is_same_name(held.name, name) { return false }
  @remove(ticket)
  true
}

// Returns the old time, or none unless the ticket is this visitor's.
pub fn Queue.reschedule(edit self, ticket: Int, name: Str, back: Moment) -> Moment? {
  claim if (old @requests).get(ticket) is some(held) and is_same_name(held.name, name) {
    result == held.back and @requests.get(ticket) == Request { ..held, back }
  } else {
    result is none and identical(self, old self)
  }

  // Nothing else changes.
  claim identical(@downloads, old @downloads) and @last_ticket == old @last_ticket
  claim every other: Int {
    other == ticket or @requests.get(other) == (old @requests).get(other)
  }

  held = copy try @requests.get(ticket)
  if not is_same_name(held.name, name) { return none }
  @requests[ticket] = Request { ..held, back }
  held.back
}

pub fn Queue.remove(edit self, ticket: Int) {
  claim not @requests.has(ticket)
  claim every other: Int {
    other == ticket or @requests.get(other) == (old @requests).get(other)
  }

  claim every other, download in @downloads { (old @downloads).get(other) == download }

  id = (@requests.get(ticket) else return).download
  @requests.retain((other, _) => other != ticket)
  if not @requests.any((_, request) => request.download == id) {
    @downloads.retain((other, _) => other != id)
  }
}

const time_on_list = 24h * 7

// Drops a ticket a week after its download has ended and its visitor was due back.
pub fn Queue.expire(edit self, now: Moment) {
  claim every ticket, request in old @requests {
    @requests.has(ticket) == match (old @downloads)[request.download].progress.stage {
      :size_unknown | :fetching(_) => true
      :ready(at) | :abandoned(at, _) => now < at + 168h or now < request.back + 168h
    }
  }

  // Whoever stays has their request and its download just as they were.
  claim every ticket, request in @requests { (old @requests).get(ticket) == request }
  claim every id, download in @downloads { (old @downloads).get(id) == download }

  // However overdue its visitors are, a download that's still going is kept.
  claim every id, download in old @downloads {
    if download.progress.stage is :size_unknown | :fetching(_) { @downloads.get(id) == download }
  }

  expired = @requests.filter_map((ticket, request) => {
    ended = try @downloads[request.download].progress.ended_at()
    if now >= max(ended, request.back) + time_on_list { ticket } else { none }
  })

  for done, ticket in expired {
    invariant every other: Int {
      @requests.get(other)
        == if expired[..done].has(other) { none } else { (old @requests).get(other) }
    }

    invariant every id, download in @downloads { (old @downloads).get(id) == download }

    @remove(ticket)
  }
}

fn is_same_name(a: Str, b: Str) -> Bool { Visitor(a).key == Visitor(b).key }

pub fn Queue.being_fetched(self) -> List<Int> {
  claim every id, download in @downloads {
    if download.progress.stage is :fetching(_) { result.has(id) }
  }

  @downloads.filter_map((id, download) => download.progress.remaining().map(_ => id))
}

// A download is stuck once it has failed this many times in a row.
const stuck_after = 3

pub fn Queue.is_stuck(self, id: Int) -> Bool {
  @downloads.get(id) is some(download) and download.progress.failures >= stuck_after
}

// Does nothing if the download's last request has been canceled in the meantime.
pub fn Queue.advance<E>(edit self, id: Int, apply: fn(edit Progress) fails E) {
  // Whatever `apply` does, nothing changes but this download's progress.
  claim identical(@requests, old @requests) and @last_ticket == old @last_ticket
  claim every other: Int {
    other == id or @downloads.get(other) == (old @downloads).get(other)
  }

  claim @downloads.get(id)?.link == (old @downloads).get(id)?.link

  var download = copy @downloads.get(id) else return
  apply(edit download.progress)
  @downloads[id] = download
}
