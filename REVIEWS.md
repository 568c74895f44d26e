# Reviews

## 2027-01-06, at 06d5142 (after `READ @time`)

**No bug found.**

### What I tried
All of it was on the built server.

- About 225,000 random requests of every kind, alone and pipelined, across 331 kills, against a new model of README.md and NOTES.md. They had ties among similar names, the highest times, sign-offs, retries, and reads at the base and the horizon. Every reply matched.
- Six producers, three readers from a time and a trimming consumer at once, with 1.3 million messages in ties of 24, and 15 kills or stops. No page was wrong, and no count or horizon went back.
- Odd text after `@`, extreme numbers, the longest lines, bad UTF-8, and payloads that look like HTTP or like replies.
- 10 million short messages, and 6 GB of long ones. A page from a time took 6 ms or less at the start, the middle and the end. While half was trimmed, the slowest reply took 0.63 s, and the space came back within a minute.
- Up to 10,000 readers waiting for a later time while earlier messages were published. None was answered early. Each wakes when the frontier moves, so 1,000 of them fill a core at about 80 moves a second.
- A folder reached through a link works. A second server on it, a table file cut short, and a write after the folder was replaced are all refused.

Just after a spell that filled a core, 1,000 new connections waited up to 10 s for their first reply, while open ones got theirs at once. I take that for the server library's way of holding off callers.

I didn't try a full disk or a power cut.

### For the owner to decide
Each of these follows the rules as written, but could hurt a user. TOP stands for 9223372036854775807.

1. **One message in the wrong unit can end the timeline.** Send `JOIN a`, `JOIN b`, `WATERMARK a 0 TOP`, `IDLE b`, `SEND b 1 1800000000000000000 x` and `RESUME b`. Then `SEND b 2 1800000000000 y` gets `OK late`, and the frontier can never come back to milliseconds. README.md warns only of a *watermark* in the wrong unit. Should it warn of a message too?
2. **A consumer at `start` can't hold a trim back.** `COMMIT new start` gets `ERR invalid`. So a `TRIM` before its first commit deletes messages that it hasn't read, and its `READ start` gets `ERR trimmed`. Should it be able to commit `start`?
3. **Nothing deletes a late message.** After `TRIM TOP`, `LATE 0 10` still shows a payload from before the horizon. Late payloads outlive any retention period, and take disk for good. Should there be a way to drop them?
4. **A read from a trimmed time is refused.** With messages at 10 and 20, after `TRIM 15`, `READ @0 10` and `READ @10 10` get `ERR trimmed`, and `READ @11 10` is answered. This is the open question in NOTES.md. I'd keep it, since an audit would otherwise miss events with no warning.
5. **`ERR trimmed` can hide a reused sequence number.** After that trim, `SEND a 1 12 different` gets the reply that a true retry would. A producer that has lost its count, and takes that as delivered, loses the message. README.md says how to avoid it.

The owner has already accepted three more gaps, which are unchanged:
- A watermark in the wrong unit can't be taken back.
- Any client may act under any name. Since that was accepted, it has come to include `FORGET` and `TRIM`, so any client can now delete the published timeline.
- A journal that was cut short opens with an earlier timeline, even with `DATA_THERE=1`. Mine lost 25 of 50 confirmed messages, with only a line in the log.
