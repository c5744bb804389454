# Notes

## Open questions
- **Is asking for a file's size "using paid data"?** Nothing can be predicted without the size, so
  the worker asks at once, even by day. That fetches none of the file, but its `overhead` is charged
  to the allowance.
- **What if even paid data can't make a file ready in time?** It gets none, so that the allowance is
  kept for visitors whom it can help. It's fetched in free hours, and listed as late.
- **How does the worker know that the room is busy?** The spec doesn't say, so an attendant or a
  login script tells it, with the `room` command.
- **What does the supplied helper look like?** The spec doesn't say, so README.md defines it.

## Rules that must always hold
1. We never pay for more than the month's allowance, counting pieces that failed or were cut off.
2. A file that's expected to finish in free hours before I'm back uses no paid data.
3. My file is one version from start to end, and never pieces of two.
4. Somebody else's cancellation never stops my download.
5. A power cut loses no accepted request, and no more than the piece that was being fetched.
6. While the room is busy, downloads keep to the slower speed.
