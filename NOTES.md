# Notes

## Rules that must always hold
1. The timeline never goes backward, and what I've read from it is the same on every replay. A read never skips a message. It gives just what it would have given with no trimming, or is refused because it asks for a part that has been trimmed.
2. Every read of the timeline shows only published messages, from where I asked it to begin, in order of time. Ties go by producer's name and then by sequence number, whichever arrived first.
3. While any producer is active, a message is published as soon as every active producer has passed its time, and never before. If they've all signed off, the frontier moves no further than just past the timeline's last message.
4. A message that the server confirmed is kept exactly once, through retries and crashes, until it's trimmed, and then no retry brings it back. Reading page by page shows it once, in the late queue or when it's published.
5. An idle producer's message goes to the late queue if its time has been published, and only then.
6. My committed position is always a published one or the base, so I can always read on from it. It never moves back, and lasts until I'm forgotten.
7. A producer is never forgotten, and its count of messages and its watermark never go down. So a deleted message's sequence number stays used.
8. A message is deleted only if it's published, is earlier than a time given to `TRIM`, and every consumer has committed it or a later one. So none is deleted while a consumer's committed position is `start`.
9. The horizon never goes back. A trim takes effect whole and at once, and no reply depends on how much of its space has come back.
10. A disk that's too full for `SEND` never stops me publishing, reading and trimming the confirmed messages, or a known consumer committing them. This holds within the limit on small disks that README.md gives.

## Other rules
- A watermark that's lower than the last one is confirmed and ignored, so an upload can be replayed whole.
- Only `IDLE` makes a producer idle, so a closed connection doesn't. Only `RESUME` makes it active again, and its messages and watermarks are taken meanwhile.
- Nothing more is published while every producer is idle. So the order of the last `IDLE`s can delay a message, but loses none.
- A new producer's watermark is 0. One that joins or resumes behind the frontier holds it still until it catches up, and its messages from before the frontier are late. So join every producer before the first watermark.
- Names are compared by their bytes. A producer and a consumer may share one, even `start`.
- A number in a request may have leading zeros, and one in a reply has none.
- A listing may begin after a name or a number that isn't there.
- A consumer replays by reading from an earlier position, since it can't commit one. Positions in the late queue aren't committed.
- A read from a time is as quick near the end of a timeline of millions as at its start.
- A waiting read is answered early if the server is stopping or the client closes its sending side.
- A trim that a consumer held back isn't remembered, so the rest waits for another `TRIM`.
- `ERR trimmed` for a place doesn't depend on whether a message was ever there, and comes before `ERR backward` and `ERR quota`.
- Trimming millions of messages delays no reply by more than a second. While its space is coming back, `SEND`s share that work, and are a little slower. Under a steady load that's committed and trimmed, the folder stops growing.
- If the disk is too full even for the requests that work on a full one, they're tried again for a few seconds before they get `ERR unavailable`.
- The server exits with code 1 if its port is taken, 2 if `DATA_THERE` is set and the folder is missing, and 3 if another server has the folder.
