# Notes

## Open questions
- Does rule 14 have to hold on a disk of under 500 MB with tens of thousands of consumers? The store sizes its reserve for the rows as they were when the disk filled. If 50,000 or more positions then each grow by 60 bytes, as from `start` to a producer with the longest name, about 200,000 commits or more can use it up, and only a larger disk helps. README.md asks for 500 MB, where 100,000 such consumers made 1.6 million commits and the server recovered.

## Rules that must always hold
1. The timeline never goes backward, and what I've read from it is the same on every replay. Only a replay of deleted messages is refused.
2. Messages are in order of time. Ties go by producer's name and then by sequence number, whichever arrived first.
3. While any producer is active, a message is published as soon as every active producer has passed its time, and never before.
4. A message that the server confirmed is kept exactly once, through retries and crashes, until it's trimmed. Reading page by page shows it once, in the late queue or when it's published.
5. An idle producer's message goes to the late queue if its time has been published, and only then.
6. My committed position is always a published one or the base, and never moves back. It lasts until I'm forgotten.
7. A producer is never forgotten, and its count of messages and its watermark never go down.
8. While all active producers have signed off, the frontier moves no further than just past the timeline's last message.
9. A message is deleted only if it's published, is earlier than a time given to `TRIM`, and every consumer has committed it or a later one.
10. A read gives just what it would have given with no trimming, or is refused. It never skips a message, and I can always read on from my committed position.
11. A deleted message's sequence number stays used, so no retry brings it back.
12. The horizon never goes back. A trim takes effect whole and at once, and no reply depends on how much of its space has come back.
13. A read from a time shows only published messages, in the timeline's order, and none that's earlier than that time.
14. A disk that's too full for `SEND` never stops me publishing, reading and trimming the confirmed messages, or a known consumer committing them.
15. No message is deleted while a consumer's committed position is `start`.

## Other rules
- A message at exactly a watermark's time is still allowed, so that time isn't published yet.
- A message that's earlier than its producer's own watermark is refused, unless the producer is idle and the time is published.
- A refused message doesn't use up its sequence number. Messages and watermarks that count it get `ERR gap` until the producer fills that number.
- A watermark that's lower than the last one is confirmed and ignored, so an upload can be replayed whole.
- Only `IDLE` makes a producer idle, and only `RESUME` makes it active again. Its messages and watermarks are taken meanwhile.
- Nothing more is published while every producer is idle. So the order of the last `IDLE`s can delay a message, but loses none.
- A new producer's watermark is 0. One that joins or resumes behind the frontier holds it still until it catches up, and its messages from before the frontier are late. So join every producer before the first watermark.
- Any client may act under any name.
- Names are compared by their bytes. If several producers have the lowest watermark, `BLOCKER` names the first.
- A data folder opens with the frontier that it was saved with, even the highest.
- A consumer replays by reading from an earlier position, since it can't commit one. Positions in the late queue aren't committed.
- A read from a time is as quick near the end of a timeline of millions as at its start.
- A waiting read is answered early if the server is stopping or the client closes its sending side.
- Only a consumer that has committed holds a trim back. One that has only read doesn't.
- A trim that a consumer held back isn't remembered, so the rest waits for another `TRIM`.
- A position that's earlier than the horizon, and isn't the base, gets `ERR trimmed` whether or not a message was ever there. That comes before `ERR backward` and `ERR quota`, as it does for `start` once a message has been deleted.
- Trimming millions of messages delays no reply by more than a second, and a server that's never trimmed pays nothing for it.
- If the disk is too full even for the requests that work on a full one, they're tried again for a few seconds before they get `ERR unavailable`.
- Under a steady load that's committed and trimmed, the folder stops growing. While trimmed space is coming back, `SEND`s share that work, and are a little slower.
- There's room for 100,000 producers and 100,000 consumers, counting those at `start`, and for as many messages as the disk holds.
- A connection is closed after five minutes of silence, or if one line takes 30 seconds to arrive. That doesn't make its producer idle.
