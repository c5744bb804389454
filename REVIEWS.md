# Reviews
Bugs 1 to 4 below have since been fixed, and a date with no time is refused.

## 2027-01-08, at 9f8212b
Two bugs, both seen on the built program with its own commands and the real clock. Unless a case says
otherwise, `speed` is 250kB, the free hours are 00:00 to 06:00, and it's about 10:00.

### Bug 1. A cancellation or a reschedule during the last piece can stop another's shared download
**Input.** `allowance` is 5GB and `visitor_limit` is 1MB. x.mp4 has 7,000,000 bytes, which is two pieces.

    grant Ana 20MB
    request Ana https://e.org/x.mp4 --back 2027-01-08T14:00
    request Bia https://e.org/x.mp4 --back 2027-01-08T16:00

Run the worker with demo/helper, except that the first call for offset 3750000 waits 4 seconds and exits
with 1. During that call, run `cancel Ana 1`.

**Right answer.** Ana goes on paying, the piece is tried again, and Bia has her file a minute later. That
is what happens if Ana cancels just before that call or just after it. SPEC.md says that one person's
cancellation never stops another's shared download. See also rules 4, 9 and 11 of NOTES.md, and
"Otherwise the old payer goes on paying" in README.md.

**What it did.** The worker made no further call, with 4.9 GB of the allowance left. Bia's ticket read:

    2  x.mp4  7.0 MB  53%  2027-01-09 00:02  free hours, LATE, over limit  retrying

It also left Bia late, at 53%, in each of these:
- With `reschedule Ana 1 --back 2027-01-11T10:00` in place of the cancellation.
- With the worker killed during that call, and Ana canceling 10 seconds later, before its restart.
- With no grant, and a limit of 20MB that Bia had used up on another file.

### Bug 2. While the settings are broken, a request can take another file's promised night
**Input.** The free hours are 10:17 to 10:22, to make a short night, and `allowance` is 0. p.mp4 and q.mp4
have 20,000,000 bytes each.

    request Ana https://e.org/p.mp4 --back 2027-01-08T10:20
    request Bia https://e.org/q.mp4 --back 2027-01-09T12:00

Run the worker for 2 seconds at 10:18:01, so that both promises are on record, and leave it off, as after
a power cut. Just after 10:20, Ana is LATE, and Bia is in time for tomorrow's free hours. Replace
settings.json with `{`, run this, and put the settings back:

    request Caio https://e.org/p.mp4 --back 2027-01-09T14:00

**Right answer.** Bia keeps her night, and Caio is late, or pays if there's an allowance. That is what
happens with readable settings. NOTES.md says that nobody else's request makes a ticket late or a free file
pay (rule 9), and that promises on record come first while the settings are broken.

**What it did.** Caio got the night, and Bia's ticket read `2027-01-10 10:19  free hours, LATE`. With an
`allowance` of 5GB it read `10.0 MB paid`, and the worker began charging her.

### For the owner to decide
Each of these was seen, and could hurt a user. README.md or NOTES.md allows it, or doesn't say.
- **A corrected room count can cost a promise for good.** With 4.5GB to spend, Ana's 4 GB file had half an
  hour to spare, and Bia's was late. After `room 5`, one turn of the worker and `room 0` a second later,
  Bia had the allowance and Ana was LATE.
- **So can a mistyped reschedule.** Ana gave today for tomorrow, and put it right at once. Her night had
  gone to a late ticket, and she was LATE. This is an open question in NOTES.md.
- **A date with no time is accepted as the start of that day.** `--back 2027-01-09` began paying for all of
  a 4 GB file that the night would have brought by 04:58. `request` doesn't print the time that it read.
- **A payer who moves away can go on paying.** Ana moved five days on, and stayed the payer of 3.9 GB for
  Bia, whose limit had no room. This is the other open question.
- **A file that falls seconds behind stops altogether.** It waits for the night, though it would have been
  ready within a minute of the return. A server that ran at 100kB had the same effect.
- **One "no such file" from the helper throws away every piece,** and the ticket isn't tried again.
- **A finished file is shared without a check for a newer version** while any ticket for it is listed, and
  a reschedule can extend that without limit. An edit that keeps its size and time is shared too.
- **A late joiner stays late after a cancellation makes room,** until they reschedule to the same time.
  The list doesn't tell them that this would help.
- **A missing state.json is taken as a new folder, with no warning.** The month's paid bytes start from 0,
  and the new ticket 1 overwrote an edited files/1-form.pdf. A damaged one is refused, which may tempt an
  operator to delete it.
- **If files/ is a link out of the folder, nothing is delivered.** The ticket stays at 100%, "retrying".
- **A wrong clock or zone that shows the free hours** fetched data by day with an allowance of 0.
- **José and Jose each get a limit.**
- **An address that ends in `f.pdf;jsessionid=SECRET`** puts that secret on the posted list.

### What else was tried, with no bug found
- 1,000 random runs of up to 40 requests, reschedules, cancellations, grants and outages, with the list
  compared across each change, and the settings broken for about a quarter of them. Sizes and outages
  were written into state.json, and a forecast was saved after each outage.
- Five visitors at once for 90 seconds, with 273 kills of the worker, failing calls and changing files.
  Every printed time was kept, the ledger matched the helper's calls, and no file mixed two versions.
- Odd times, ticket numbers, names and addresses, and the minute where "not promised" begins.
- A helper that hangs, a file that changes between two reschedules, pieces and a state.json that were cut
  short, a folder reached through a link, and a busy room with a limit that only just fits.
- A reschedule among 10,000 unfinished tickets took 0.3 seconds.

A real power cut, a full disk and older builds weren't tried.

## 2027-01-08, at 5f0cf06
Two more bugs, both seen on the built program with its own commands and the real clock. The code is as it
was for the review above, so bugs 1 and 2 weren't tried again. The defaults are the same, and TZ set the
time of day.

### Bug 3. A promised file can lose its whole night as the free hours begin, with nothing going wrong
**Input.** The free hours are 22:00 to 08:00, `allowance` is 5GB and `visitor_limit` is 500MB. course.zip
has 8,070,000,000 bytes, which is a little more than the night holds, and film.mp4 has 3,000,000,000.
Sparse files will do. Just before 21:57, run these, and leave the worker running with demo/helper:

    request Ana https://e.org/course.zip --back 2027-01-09T08:00
    request Bia https://e.org/film.mp4 --back 2027-01-09T08:00

Ana pays 10.5 MB. At 22:00 she's listed for `2027-01-09 07:58  free hours`, and Bia is LATE.

**Right answer.** Ana gets the night, as she does without Bia's request. No call failed or was slow, and
nothing was changed. NOTES.md says that the file that was first found able to be in time wins, and that
nobody else's request makes a ticket late (rule 9). README.md says that the worker keeps its promises.

**What it did.** From the night's first call, just after 22:01, the worker fetched Bia's file:

    1  course.zip  8.0 GB  0%  2027-01-10 01:44  free hours, LATE
    2  film.mp4    3.0 GB  0%  2027-01-09 01:43  free hours

So Ana paid for nothing, and is a night late. It happened in 8 runs of 8, started a second apart, and in
none of 5 without Bia.

It also happens to a visitor who's back well after the night, if the allowance is nearly spent. With free
hours of 00:00 to 06:00, an `allowance` of 11MB, 4,830,000,000 bytes for Ana and both back at 10:00, she
lost the night in one run of two. She kept it in a run with 1GB.

### Bug 4. One very long address stops the worker for everyone
**Input.** `allowance` is 5GB, and lesson.mp4 has 40,000,000 bytes. Run these, and then the worker:

    request Bia https://e.org/lesson.mp4 --back 2027-01-08T12:00
    request Ana "https://e.org/f.pdf?q=$(python3 -c 'print("ç" * 22000)')" --back 2027-01-09T14:00

It takes a prank or a bad paste, but any visitor can do it.

**Right answer.** The address is refused, or just that download fails, and Bia has her file in three
minutes. The helper is fine. NOTES.md says that trouble with one file holds up no other.

**What it did.** Ana got ticket 2. The worker exited at once with 1 and `the helper can't be run: "it's too
large"`, before any of Bia's bytes. Restarted, it exited again after 30 seconds, and then after 60. The
list gives no sign that it has stopped, and still shows a "Ready by" for Bia.

### For the owner to decide
Each of these was seen, and could hurt a user. README.md or NOTES.md allows it, or doesn't say.
- **Links to a server that hangs go ahead of an urgent file.** Ana's 40 MB needed three minutes, and she
  was back in six. Bia asked for two such links for next week. Looking up their sizes took the next six
  minutes, and Ana was LATE at 9%. README.md warns of slow servers, but rule 9 makes no exception.
- **A payer's cancellation stops the download for a joiner who's "not promised".** The file was three
  minutes from done, and she was back in four hours. It stopped at 18% until the night. She counts as
  late, as the ticket asks, but SPEC.md says that a cancellation never stops a shared download.
- **A promise counts on a grant that's about to end.** With a limit of 10MB and a grant of 100MB, a 60 MB
  file was promised for just after the renewal. Ana paid 30 MB, and at midnight was "LATE, over limit".
- **A file that grows takes a later file's night.** Ana's changed on the server from 1 GB to 3 GB, and
  Bia's went from "free hours" to "1.3 GB paid".
- **A finished file that's out of files/ for a few seconds is given up for good.** Once it was put back,
  both its tickets still read "Can't be fetched". So if one visitor moves a shared file to their own drive,
  it isn't fetched again for the other, even one who's back in two days.
- **`trust-clock` keeps a room count from the wrong clock.** With the count and the last call dated a year
  ahead in state.json, the room stayed busy, and a file for tomorrow was 15 days late. The list never
  says that the room is busy.
- **Local addresses are accepted,** such as `http://192.168.0.1/config.bin` and `http://127.0.0.1/admin`.
  Only the helper could keep a visitor from fetching the router's pages.
- **`request` gives a ticket in any folder that exists,** even one with no settings.json, so a mistyped
  `-f` loses the request without a warning.
- **`grant Ana 1.500MB` is 1.5 MB,** where a Brazilian means 1,500, and `grant Ana 500` is 500 bytes. It
  prints nothing.

### What else was tried, with no bug found
- 6,000 random evenings in the tests' model of the worker, each played on for a day and a half, with
  limits, a reserve, a busy room and a renewal. With no time between turns, no promised ticket was late.
  Seven free files went on to pay, each for a late joiner. With pauses like the real worker's, 20 evenings
  of 500 left a promised ticket late, which led to bug 3.
- Folders that four older builds left in mid-download. Each kept its pieces and its paid bytes, could be
  rescheduled, and gave the right file.
- A full disk, by making the built program's writes fail. Both sharers could cancel, the pieces stayed
  until the second had, and no call was made without its charge.
- The order of the worker's writes and syncs, by strace.
- Returns in the year 9999, very long room counts, mistyped settings and zones, and a parts/ that's a link.

A real power cut and a real connection weren't tried.
