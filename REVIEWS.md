# Reviews

## 2027-01-08, at 9f8212b
Two bugs, both seen on the built program with its own commands and the real clock. Unless a case says
otherwise, `speed` is 250kB, the free hours are 00:00 to 06:00, and it's about 10:00.

### Bug 1. A cancellation or a reschedule during the last piece can stop another's shared download
**Input.** `allowance` is 5GB and `visitor_limit` is 1MB. x.mp4 has 7,000,000 bytes, which is two pieces.

    grant Ana 20MB
    request Ana https://e.org/x.mp4 --back 2027-01-08T14:00
    request Bia https://e.org/x.mp4 --back 2027-01-08T16:00

Run the worker with demo/helper, except that the first call for offset 3750000 waits 4 seconds and exits
with 1. During that call, run `cancel Ana 1`.

**Right answer.** Ana goes on paying, the piece is tried again, and Bia has her file a minute later. That
is what happens if Ana cancels just before that call or just after it. SPEC.md says that one person's
cancellation never stops another's shared download. See also rules 4, 9 and 11 of NOTES.md, and
"Otherwise the old payer goes on paying" in README.md.

**What it did.** The worker made no further call, with 4.9 GB of the allowance left. Bia's ticket read:

    2  x.mp4  7.0 MB  53%  2027-01-09 00:02  free hours, LATE, over limit  retrying

It also left Bia late, at 53%, in each of these:
- With `reschedule Ana 1 --back 2027-01-11T10:00` in place of the cancellation.
- With the worker killed during that call, and Ana canceling 10 seconds later, before its restart.
- With no grant, and a limit of 20MB that Bia had used up on another file.

### Bug 2. While the settings are broken, a request can take another file's promised night
**Input.** The free hours are 10:17 to 10:22, to make a short night, and `allowance` is 0. p.mp4 and q.mp4
have 20,000,000 bytes each.

    request Ana https://e.org/p.mp4 --back 2027-01-08T10:20
    request Bia https://e.org/q.mp4 --back 2027-01-09T12:00

Run the worker for 2 seconds at 10:18:01, so that both promises are on record, and leave it off, as after
a power cut. Just after 10:20, Ana is LATE, and Bia is in time for tomorrow's free hours. Replace
settings.json with `{`, run this, and put the settings back:

    request Caio https://e.org/p.mp4 --back 2027-01-09T14:00

**Right answer.** Bia keeps her night, and Caio is late, or pays if there's an allowance. That is what
happens with readable settings. NOTES.md says that nobody else's request makes a ticket late or a free file
pay (rule 9), and that promises on record come first while the settings are broken.

**What it did.** Caio got the night, and Bia's ticket read `2027-01-10 10:19  free hours, LATE`. With an
`allowance` of 5GB it read `10.0 MB paid`, and the worker began charging her.

### For the owner to decide
Each of these was seen, and could hurt a user. README.md or NOTES.md allows it, or doesn't say.
- **A corrected room count can cost a promise for good.** With 4.5GB to spend, Ana's 4 GB file had half an
  hour to spare, and Bia's was late. After `room 5`, one turn of the worker and `room 0` a second later,
  Bia had the allowance and Ana was LATE.
- **So can a mistyped reschedule.** Ana gave today for tomorrow, and put it right at once. Her night had
  gone to a late ticket, and she was LATE. This is an open question in NOTES.md.
- **A date with no time is accepted as the start of that day.** `--back 2027-01-09` began paying for all of
  a 4 GB file that the night would have brought by 04:58. `request` doesn't print the time that it read.
- **A payer who moves away can go on paying.** Ana moved five days on, and stayed the payer of 3.9 GB for
  Bia, whose limit had no room. This is the other open question.
- **A file that falls seconds behind stops altogether.** It waits for the night, though it would have been
  ready within a minute of the return. A server that ran at 100kB had the same effect.
- **One "no such file" from the helper throws away every piece,** and the ticket isn't tried again.
- **A finished file is shared without a check for a newer version** while any ticket for it is listed, and
  a reschedule can extend that without limit. An edit that keeps its size and time is shared too.
- **A late joiner stays late after a cancellation makes room,** until they reschedule to the same time.
  The list doesn't tell them that this would help.
- **A missing state.json is taken as a new folder, with no warning.** The month's paid bytes start from 0,
  and the new ticket 1 overwrote an edited files/1-form.pdf. A damaged one is refused, which may tempt an
  operator to delete it.
- **If files/ is a link out of the folder, nothing is delivered.** The ticket stays at 100%, "retrying".
- **A wrong clock or zone that shows the free hours** fetched data by day with an allowance of 0.
- **José and Jose each get a limit.**
- **An address that ends in `f.pdf;jsessionid=SECRET`** puts that secret on the posted list.

### What else was tried, with no bug found
- 1,000 random runs of up to 40 requests, reschedules, cancellations, grants and outages, with the list
  compared across each change, and the settings broken for about a quarter of them. Sizes and outages
  were written into state.json, and a forecast was saved after each outage.
- Five visitors at once for 90 seconds, with 273 kills of the worker, failing calls and changing files.
  Every printed time was kept, the ledger matched the helper's calls, and no file mixed two versions.
- Odd times, ticket numbers, names and addresses, and the minute where "not promised" begins.
- A helper that hangs, a file that changes between two reschedules, pieces and a state.json that were cut
  short, a folder reached through a link, and a busy room with a limit that only just fits.
- A reschedule among 10,000 unfinished tickets took 0.3 seconds.

A real power cut, a full disk and older builds weren't tried.
