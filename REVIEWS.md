# Reviews

## 2027-01-07, at c627d0d (a second look)

**One bug found.** TOP stands for 9223372036854775807.

### Bug: if unpublished messages fill the disk, no request can get the server going again
**Input.** On a fresh server with a 300 MB disk, send `JOIN a` and `JOIN b`. Leave `b` silent. Have `a` send 60,000-byte random payloads at times 1, 2, 3 and so on, with a watermark after every 20. When it gets `ERR unavailable`, have it connect and retry every 2 s, as README.md says, until nothing has been accepted for over a minute. That's about 4,600 messages. Then send `IDLE b` and `TRIM TOP`, each on a connection of its own.

**The right answer.** `IDLE b` gives `OK idle 0 0`, which publishes the backlog, so that it can be read and trimmed, and `SEND` works again. README.md says "If a producer falls silent, declare it idle, and the timeline goes on without it", and that a full disk recovers. The ticket that added `TRIM` (33f4528) asks that it "let the server recover". A silent producer is the very case that SPEC.md is about, and it's also what makes the disk fill, since a nightly trim can't pass the frontier.

**What it did.**

    BLOCKER            OK 0 b 0
    IDLE b             ERR unavailable
    WATERMARK b 0 4000 ERR unavailable
    READ start 1       OK 0
    TRIM TOP           OK 0

So the confirmed messages can't be published, read or trimmed, even if `b` comes back. The disk still had 31 MB free. It was the same with 1,000-byte payloads on 600 MB, and with long ones on 1,000 MB.

Each of the first restarts freed a few MB, so an `IDLE b` that came before `a`'s retries got through. Once `a` had taken that room twice, neither four minutes' wait nor four more starts helped. Making the disk 10 MB larger did, and the backlog was then published.

The full disk was simulated. I ran the built server under a small ptrace wrapper, which failed `pwrite` and `fallocate` with ENOSPC past a quota on the folder, and made `fstatfs` agree.

### What else I tried
All of it was on the built server, and nothing else was wrong.

- Disks of 1.2 and 2 GB, filled with *published* messages, one with a kill while it was full. After a trim of half, `SEND` worked within 5 s, and every remaining message was right.
- Removing, emptying and flipping a bit in each file but the reserves, after a stop and after a kill, 120 times in all. The server refused to start, answered `ERR unavailable`, or gave the same data.
- A folder from the build before `TRIM`. It opens unchanged, and the old build opens it again until it's trimmed, and then refuses.
- 100,000 producers tied at each time, with 100,000 consumers and a kill.
- Two million messages in random order, a full retry of them and two million late ones, with a memory limit of 128 MB.
- Trimming one message from 6 GB, which erased its payload and rewrote under 200 MB. Trimming all of three million while every active producer had signed off, which held a reply up by about 0.3 s at most.
- A bad or oversized line behind megabytes of unread replies, a half-close in the middle of a line, an upload behind a waiting read, and clients that send or read slowly for over a minute.

I didn't try a power cut or a backup.

### For the owner to decide
1. **A consumer can't commit on a full disk.** Say that `audit` has committed `1:a:1`, that's been trimmed, and later messages fill the disk. It can read them, but its `COMMIT` gets `ERR unavailable`, so `TRIM TOP` still gives `OK 2 audit`. README.md says "Wait for it or `FORGET` it", and here waiting doesn't help. `FORGET` does, but then only the operator's choice of time protects what it hasn't read. Should a known consumer's `COMMIT` work on a full disk?
2. **A producer's name is never given back.** After 100,000 names have joined, a new one gets `ERR quota`, even if nearly all of them are idle. Producers that take a new name at each start, as containers do, would use the timeline up for good. Should README.md warn of that, or should there be a way to retire one?

## 2027-01-06, at 06d5142 (after `READ @time`)

**No bug found.**

### What I tried
All of it was on the built server.

- About 225,000 random requests of every kind, alone and pipelined, across 331 kills, against a new model of README.md and NOTES.md. They had ties among similar names, the highest times, sign-offs, retries, and reads at the base and the horizon. Every reply matched.
- Six producers, three readers from a time and a trimming consumer at once, with 1.3 million messages in ties of 24, and 15 kills or stops. No page was wrong, and no count or horizon went back.
- Odd text after `@`, extreme numbers, the longest lines, bad UTF-8, and payloads that look like HTTP or like replies.
- 10 million short messages, and 6 GB of long ones. A page from a time took 6 ms or less at the start, the middle and the end. While half was trimmed, the slowest reply took 0.63 s, and the space came back within a minute.
- Up to 10,000 readers waiting for a later time while earlier messages were published. None was answered early. Each wakes when the frontier moves, so 1,000 of them fill a core at about 80 moves a second.
- A folder reached through a link works. A second server on it, a table file cut short, and a write after the folder was replaced are all refused.

Just after a spell that filled a core, 1,000 new connections waited up to 10 s for their first reply, while open ones got theirs at once. I take that for the server library's way of holding off callers.

I didn't try a full disk or a power cut.

### For the owner to decide
Each of these follows the rules as written, but could hurt a user. TOP stands for 9223372036854775807.

1. **One message in the wrong unit can end the timeline.** Send `JOIN a`, `JOIN b`, `WATERMARK a 0 TOP`, `IDLE b`, `SEND b 1 1800000000000000000 x` and `RESUME b`. Then `SEND b 2 1800000000000 y` gets `OK late`, and the frontier can never come back to milliseconds. README.md warns only of a *watermark* in the wrong unit. Should it warn of a message too?
2. **A consumer at `start` can't hold a trim back.** `COMMIT new start` gets `ERR invalid`. So a `TRIM` before its first commit deletes messages that it hasn't read, and its `READ start` gets `ERR trimmed`. Should it be able to commit `start`?
3. **Nothing deletes a late message.** After `TRIM TOP`, `LATE 0 10` still shows a payload from before the horizon. Late payloads outlive any retention period, and take disk for good. Should there be a way to drop them?
4. **A read from a trimmed time is refused.** With messages at 10 and 20, after `TRIM 15`, `READ @0 10` and `READ @10 10` get `ERR trimmed`, and `READ @11 10` is answered. This is the open question in NOTES.md. I'd keep it, since an audit would otherwise miss events with no warning.
5. **`ERR trimmed` can hide a reused sequence number.** After that trim, `SEND a 1 12 different` gets the reply that a true retry would. A producer that has lost its count, and takes that as delivered, loses the message. README.md says how to avoid it.

The owner has already accepted three more gaps, which are unchanged:
- A watermark in the wrong unit can't be taken back.
- Any client may act under any name. Since that was accepted, it has come to include `FORGET` and `TRIM`, so any client can now delete the published timeline.
- A journal that was cut short opens with an earlier timeline, even with `DATA_THERE=1`. Mine lost 25 of 50 confirmed messages, with only a line in the log.
