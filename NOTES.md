# Notes
README.md explains the terms, such as forecast, promise and payer.

## Rules that must always hold
1. No paid call takes the month past its allowance, a visitor past their limit, or large files into the
   reserve. A piece that failed or was cut off counts in full.
2. A file that's expected to finish in free hours before its visitor is back uses no paid data.
3. A file is one version from start to end, and never pieces of two.
4. Nobody else's request, cancellation, reschedule or larger grant stops a promised download or makes its
   ticket late, even in the middle of a piece. If a file is listed in time for the free hours, no request,
   cancellation or reschedule for another file makes it pay.
5. A promised file keeps its night unless something fails, slows or changes. A piece that's on its way
   never costs a file its promise.
6. A power cut loses no accepted request, no new time that has been printed, and no more than the piece
   that was being fetched.
7. A reschedule loses no piece and changes no other ticket's return time. A refused one changes nothing.
8. While the room is busy, downloads keep to the slower speed.
9. A new request never gets a file that someone has already edited.
10. A visitor can cancel their download even when it has filled the disk.
11. No address stops the worker.

## Other rules

### Requests
- Every request gets its own ticket.
- Only http and https addresses are accepted. Two are identical if they differ only in the fragment,
  in the case of the scheme or the host, or in having `ç` for `%C3%A7`. A host with accents has to be
  given in its `xn--` form.

### The forecast
- A forecast looks 62 days ahead, and nothing is paid for a deadline beyond that.
- A file that needs paid data gets it straight away, and not just before its deadline.
- A file that even paid data can't make ready in time gets none. It's fetched in free hours, and listed
  as late, as is one that falls behind partway. With no free hours, it waits until it's asked for again.
- Late files go smallest first, as early as the others can spare the free hours.
- A forecast counts a piece that's on its way as if it will arrive. If the worker was stopped, that ends
  two minutes after the call began, or when the worker starts again.
- While the line lags by seconds that it can make up, a promised file pays nothing extra for them, and
  its "Ready by" may be that much early.
- Each file that pays keeps one `overhead` from the others, since its last piece may be a short one.
- Against a visitor's limit, a forecast counts each call's `overhead`, as if each of their files had the
  smaller pieces for as long as the room is busy.
- A later month's reserve isn't counted on while large files can still use an earlier month's data.

### When there isn't enough for everyone
- The file that was first found able to be in time wins. A newcomer with an earlier deadline is fetched
  first, but only in the room that's left.
- Room that opens up goes first to promised files that pay, and then to late tickets in their order,
  whether they joined a file or asked for a new one.
- If another file's cancellation or reschedule would let a free file pay for its late joiner, it stays
  free until it's asked for again or they get a larger grant. Rescheduling one of its tickets, even to
  the same time, counts as asking. A file that's late for all its visitors pays as soon as that helps.
- If the line falls short, a file that was joined or rescheduled for an earlier night, or pays for such
  an earlier return, ranks as a newcomer. Whenever a file has moved like that, or back, files that pay
  rank after free ones.

### Shared and rescheduled files
- A shared file is planned for the first of its visitors that it can be ready for. A joiner's earlier
  return gets only the room that the promised files leave, so the shared file may pay for it.
- If the urgent visitor cancels a shared file, or it falls behind for them, it keeps its pieces and its
  room. It takes what's left of the free hours before the next visitor's return, and pays for the rest.
- A rescheduled file keeps as much of its room as the new time can use. Any more comes from the room
  that the promised files leave, as for a joiner.

### Payers and grants
- Of visitors who return at the same time, the first ticket that the file can be promised to pays. If
  it's a reschedule that makes the tie, the payer stays.
- A joiner who's back before the payer counts as earlier, even if the file should be ready by then. One
  who's listed as "not promised, over limit" counts as late in every other way.
- A joiner who's over their limit takes over once the rest fits in it, if they can still be in time.
- One who canceled or moved away, and goes on paying, does so to the end, even once the rest would fit in
  the next visitor's limit. It's only decided again when the file is planned for yet another ticket, or
  when that visitor moves to a time that needs more paid data. Then all the rest has to fit in their own
  limit.
- If a shared file falls behind for its payer, or no longer fits in their limit, the first later
  visitor whose limit has room pays. A smaller grant can so make a shared file late, but takes no free
  hours from another file.
- If a file passes to another payer or time during a piece that's then lost, its old payer only steps in
  within their limit, for visitors who were in time before, and if no piece of it has arrived since.
- A grant belongs to the local day that it was given on. A grant of 0 doesn't set how a name is spelled.

### Broken settings
- Visitors can ask, reschedule and cancel even while settings.json is broken. Only the promises that are
  on record then come first, which leaves out one that the list has made since the worker's last turn.
- A promise that has fallen behind doesn't pass to a ticket from that time, which counts as a newcomer.
- A payer who has missed their return and cancels then doesn't go on paying.

### Calls and failures
- A file's size is looked up at once, even by day. It only waits for the free hours if the allowance
  can't spare its `overhead` from the promised files. It also waits for a promised file to make up a lag.
- A piece is 15 seconds of data, and at most 16 MB. One that's on its way is left to finish when the
  room fills up or its request is canceled.
- The speed limits count a file's bytes, and not a call's `overhead`.
- After a failure, a file is tried again in 30 seconds, doubling to 15 minutes, with smaller pieces.
  It's never given up for that. Once its visitors are overdue, it's only tried in free hours.
- Files that have failed three times in a row share a fifteenth of the line's time while others are
  waiting, so a call that hangs puts off their next try by 14 minutes. The one that has failed least
  goes first.
- A file that changes starts over. At its sixth restart it's given up.
- The worker waits out trouble with the disk or the settings, but exits if the helper can't be run.
  Trouble with one file counts as a failure of that download, and holds up no other. That includes a
  queued address that's too long for the system to pass to the helper.

### The calendar
- No call starts in the two minutes before the tariff or the billing month changes, or in the minute
  after.
- If `free_from` equals `free_until`, there are no free hours. In a month that's too short for
  `renews_on`, the allowance renews on the last day.
- A call is charged to the local day that it starts on, so a change of `renews_on` recounts the month.
  In a state.json from before days were kept, each month's total counts on that month's last day.
- `trust-clock` leaves the bytes on the later months too, so each further use counts them again. It
  brings back no grant, so the attendant has to give that again.

### The list, finished files and the disk
- The list is in English. It shows tickets and file names, and never visitors' names or whole addresses.
- A ticket leaves the list a week after its download has ended and its visitor was due back. The
  worker never removes a finished file.
- A finished file is shared, without a check for a newer version, while it's on the list and untouched
  in files/. A new request for one that was edited, removed or given up starts a new download, which
  later ones share. An edited file stays with the tickets that had it.
- A file is also fetched again if there's no telling whether it changed: if it can't be looked at, if
  an older build delivered it, or if the worker was stopped between moving it and recording that. In
  that last case, one whose size has changed before it's listed as finished is replaced.
- Once a file has filled the disk, requests, reschedules and other downloads wait until its last ticket
  is canceled.
- A damaged state.json is reported and never replaced, since it holds the month's paid bytes.
