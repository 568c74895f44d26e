# mergelog

mergelog is a TCP server that merges many producers' messages into one timeline, in the order that they happened. The timeline is the same on every replay, however slowly each producer uploads.

Producers send timestamped messages, and *watermarks*, which are promises to send nothing earlier than a given time. The server keeps the messages on disk, and publishes those that are earlier than every active producer's watermark. The time that publishing has reached is the *frontier*. If a producer falls silent, declare it *idle*, and the timeline goes on without it. What it then sends from before the frontier goes to a *late queue*.

Consumers read the timeline, and *commit* how far they've got. You can *trim* away what they've all committed. The timeline's messages that are earlier than the *horizon* have been deleted, and the *base* is the position of the last of those, or `start` if there are none.

## Running it

Build the server and start it:

```sh
stet build
tmp/main --listen 127.0.0.1:7400 --data data
```

Once it says that it's listening, paste this into bash in a second terminal. Bash itself is the client here, and any that sends lines will do.

```bash
exec 3<>/dev/tcp/127.0.0.1/7400
cat >&3 <<'END'
JOIN web
JOIN db
SEND web 1 100 ann logs in
WATERMARK web 1 200
BLOCKER
SEND db 1 90 ann is added
WATERMARK db 1 150
READ start 10
END
head -n 10 <&3
```

`BLOCKER` shows that `db` is holding the timeline back. Once it has caught up, the last two lines are the merged timeline, with its earlier message first:

```text
OK active 0 0
OK active 0 0
OK timeline
OK active 1 200
OK 0 db 0
OK timeline
OK active 1 150
OK 2
90:db:1 ann is added
100:web:1 ann logs in
```

## The protocol

A request is a line of UTF-8, with one space between words. Replies come in order, and a write is confirmed only once it's on disk. For speed, send many requests without waiting for each reply.

- A **name** has ASCII letters, digits, `-`, `_` or `.`.
- A **time** is a whole number, in any unit that the producers agree on.
- Each producer gives its messages the **sequence** numbers 1, 2, 3 and so on. Their times may be in any order.
- A **payload** is the rest of the line, with no CR.
- A **position** is `time:producer:sequence`, and the timeline is sorted by those three in turn.
- A **place** is a position or `start`, which comes before every message.
- A **listing** is `OK n` and then n lines. Ask again from its last line until you get `OK 0`.

| Request | Reply | What it does |
|-|-|-|
| `JOIN producer` | `OK status received watermark` | Adds an active producer, or tells a known one where it left off. |
| `SEND producer sequence time payload` | `OK timeline` or `OK late` | Says where the message went. A retry stores nothing, and gets the same reply until it's trimmed. |
| `WATERMARK producer sent time` | as for `JOIN` | Promises that no message after the first `sent` is earlier than `time`. |
| `IDLE producer`, `RESUME producer` | as for `JOIN` | Stops waiting for a producer, or starts again. |
| `BLOCKER` | `OK frontier [producer watermark]` | Names the active producer with the lowest watermark, if any. |
| `PRODUCERS [after]` | listing of `producer status received watermark` | Lists them by name. |
| `READ place count [wait]` | listing of `position payload` | Reads after that place. If there's nothing yet, it waits up to `wait` ms. |
| `READ @time count [wait]` | the same | Begins with the first published message at `time` or later. Earlier ones don't end its wait. |
| `LATE after count` | listing of `number position payload` | Reads the late queue after that number, or 0 to begin. |
| `COMMIT consumer place` | `OK` | Saves how far a consumer has got. |
| `POSITION consumer` | `OK place` | Gives its commit, or `start` if it has none. |
| `CONSUMERS [after]` | listing of `consumer place` | Lists those that have committed, by name. |
| `FORGET consumer` | `OK` | Makes it as if the consumer had never committed. |
| `TRIM time` | `OK horizon [consumer]` | Deletes the timeline's messages from before `time`, as far as the consumers allow. |
| `HORIZON` | `OK horizon base` | Says how far the timeline has been trimmed. |

### Errors

A rejected request gets `ERR word` and changes nothing. The last three here close the connection.

| Word | Meaning |
|-|-|
| `invalid` | An argument is malformed or out of range. |
| `unknown` | No producer of that name has joined. |
| `quota` | There's no room for another producer, or another consumer. |
| `gap` | One of the producer's earlier messages hasn't been received. Send that number first. |
| `conflict` | That sequence number was used for a different message. |
| `promise` | The message is earlier than its producer's own watermark. Only an idle producer's late messages are excused. |
| `unpublished` | The timeline has no message at that position. |
| `backward` | The consumer has already committed a later place. |
| `trimmed` | The place is earlier than the horizon and isn't the base, or `READ @time` would skip a deleted message. Read from the base to get all that's left. For `SEND`, see the warnings. |
| `syntax` | The line isn't a request with the right number of words. |
| `too_long` | The line is over the limit. |
| `unavailable` | The server is full or its disk failed. After this or no reply, a write may have been saved, so connect and send it again. |

### Signing off

A producer that has no more to send *signs off* with the highest watermark, 9223372036854775807. While there are active producers and all have signed off, every buffered message is published, whoever sent it. The frontier goes to just past the timeline's last message, if it has one and that's later, so a producer that joins or resumes can carry on. Meanwhile an idle producer's message is published at once if it's on time, and its next is late unless it has a later time.

### Trimming

The horizon starts at 0 and never goes back. `TRIM` moves it to the lowest of the given time, the frontier, and the time of the first published message after each consumer's place. If a consumer keeps it short, the reply names the one with the earliest place, and of several, the first by name. Wait for it or `FORGET` it, and trim again.

A consumer holds trims back only once it has committed. So a new one should ask `HORIZON`, commit the base, even if that's `start`, and read on from there.

A trim takes effect at once, and its space comes back in the background, even across a restart.

## Operating it

### Limits

| What | Limit |
|-|-|
| A name | It has 1 to 64 characters. |
| A message's time | It's from 0 to 2^63 - 2. A watermark, `TRIM` and `READ @time` may go one higher. |
| A payload | It has up to 65,536 bytes, and its line up to 65,792. |
| A listing | It ends at 1,000 lines or about 256 KB of payloads. |
| A read's wait | It's at most 60,000 ms. |
| Producers | There's room for 100,000 names in the timeline's whole life. |
| Consumers | There's room for 100,000 at a time, counting those at `start`. |
| Messages | There's room for as many as the disk holds. |
| Pipelining | You can send 64 MB before you read a reply, or less if memory is short. Beyond that the connection stalls, and is reset after a minute. |
| A connection | It's closed after five minutes of silence, or if one line takes 30 seconds to arrive. |
| The disk | The store reserves about a tenth of the data's size, up to 350 MB. With tens of thousands of consumers, give it a disk of at least 500 MB. On a smaller one, if their positions get much longer while it's full, a few hundred thousand commits can use the reserve up. |

### Warnings

- **Listen only where every client is trusted.** There's no sign-in or encryption. Any client may act under any name, and can delete the timeline with `FORGET` and `TRIM`.
- **Set `DATA_THERE=1` after the first start,** so that the server refuses a missing or mistyped folder and doesn't begin a new timeline.
- **A partial copy of the folder may open with an earlier timeline,** since a journal that was cut short looks like a crash.
- **Check the unit of every time.** Each is trusted, however far ahead, and can't be taken back. If one watermark is in nanoseconds and the rest are in milliseconds, the frontier goes there for good once the rest are idle or have signed off. One such message does the same once all the active producers have signed off. After that, no message in milliseconds can reach the timeline.
- **A producer should keep its name when it restarts,** and ask `JOIN` where it left off. No name is ever given back, even an idle one's.
- **`ERR trimmed` can hide a reused sequence number.** A `SEND` with a used number and a time before the horizon can't be compared with the original, so it gets that error, unless the late queue has its position. If it was a retry, count it as delivered. If you aren't sure, ask `JOIN` how many were received, and give a new message the next number.
- **Late messages take space for good.** The late queue is never trimmed, and takes messages from before the horizon too. If it fills the disk, only a larger disk helps.
- **Deleted payloads linger in the files** for a few seconds, plus about ten for each million messages or gigabyte, and longer while the server is busy, stopped or unable to write. Even if it never catches up with the trims, each is erased within a day of its row's removal. Backups and freed disk blocks aren't wiped.
- **Don't let another program take the reserve,** which the store lets go of when the disk fills.
- **Older builds may refuse the folder.** One from before `TRIM` won't open it once it's been trimmed, and one from before `COMMIT` took `start` may not once that's been committed.

### Recovering from a full disk

A full disk gives `ERR unavailable` to a `SEND`, a new producer's `JOIN`, a new consumer's first `COMMIT`, and maybe to whatever is pipelined with one. Every other request still works, so take these steps on a connection of their own:

1. **Publish the backlog.** Ask `BLOCKER`, and have that producer send a `WATERMARK`, or declare it `IDLE`. Repeat as needed, and if no producer is active, `RESUME` one. A watermark can count only the messages that `JOIN` says were received, and mustn't pass one that's still to be sent.
2. **Let the consumers read and `COMMIT`,** and then `TRIM`.
3. **Send again.** That works once enough space has come back, usually within seconds.

## What's proved

The proofs cover the code that changes the stored data and builds pages from it, on calls that don't panic. They assume that the store library works as documented. A rule marked † is proved for data that began as an empty folder, and nothing checks an existing folder against it.

A *command* is a `JOIN`, `SEND`, `WATERMARK`, `IDLE`, `RESUME` or `COMMIT`. A *sweep* clears trimmed messages out of the store.

**Writing**
- Only one short function writes to the store. That it only runs commands, trims, `FORGET`s and sweeps is only tested.
- Commands that are saved together run once each and in order. Each is accepted exactly when the rules here and in NOTES.md allow it, and a rejected one changes nothing.
- No write moves the frontier or the horizon back, edits a stored message, or adds one to the part that's published. Only the timeline's messages from before the horizon are ever removed.
- A confirmed message is stored where its reply says. A new one is late exactly if its time is published.
- A retry of a confirmed `SEND` gets the same reply until its message is deleted, and never brings a deleted one back. †
- A producer's sequence number never has two messages, and an unused one has none. Until a trim deletes something, each used one has its message. †

**Publishing**
- A command moves the frontier only if some producer is active and all the active ones have passed that time. It goes only to the watermark of an active producer that hasn't signed off, or just past a message on the timeline.
- While any producer is active, every message that all the active ones have passed is published. The frontier keeps up with their lowest watermark, unless they've all signed off. †
- The blocker is the active producer with the lowest watermark, and of several, the first by name.

**Producers and consumers**
- Commands record a producer's status, count and watermark, and a consumer's place, just as asked. A producer is never forgotten, and no command moves a count, a watermark or a place back.
- A committed place is always a published message's or the base, and can be read on from. †
- `FORGET` removes just the consumers that it names, and deletes no message. That it leaves the frontier and the producers alone is only tested.

**Trimming**
- Only `TRIM` moves the horizon, and it edits no message, producer or consumer. It goes forward to the lower of the given time and the frontier, and stops short only once it has reached a message that the slowest consumer hasn't committed. That consumer is then named.
- A message is deleted only if it's published and earlier than the given time, and the base is the last that was deleted. †
- No trim deletes a message while a consumer has committed `start`.
- A sweep clears only messages from before the horizon. While any are left, the saved data says that another is due. †

**Reading**
- A page of the timeline has only published messages, in order of time, name and sequence. It skips none, and ends only when it's full or none is left.
- A read from a time begins with the first published message at that time or later, even in a tie. It's refused exactly if the base is at that time or later.
- A read from a place is accepted exactly if that's the base or a published message that hasn't been deleted. It begins just after it, but finding the place among different producers' tied messages is only tested.
- No read begins before the base, and a read from a time never shows a deleted message. †

## What's checked at run time

- Each page of the late queue is checked to have the next numbers and not to end early, or the read panics. It's proved that a page which passes skips no message. †
- Each trim checks that its base is in the range that it searched, and isn't past the slowest consumer's message, or it panics and deletes nothing. It's proved that a trim which passes costs no consumer a message. †
- Before it saves a write, the store checks again that the frontier, the horizon, the producers and the consumers haven't gone back, and that no message has changed, or gone unless it's from before the horizon.

## What's only tested

- The tests alone check parsing, batching, replying in order, waiting reads, timeouts, startup, shutdown, and the limits on sizes and counts.
- No reply's text is proved but an accepted `SEND`'s. Nor is which `ERR` is given, or that each request asks for and prints what's proved above. `PRODUCERS` and `CONSUMERS` have no proof.
- It's only tested that confirmed writes survive crashes and disk faults, that no reply depends on sweeping, and that trimmed space comes back. So is what works on a full disk, and that the server recovers.
- The delays during a large trim, the folder's size under a steady load, how long the reserve lasts, and the speed of reading from a time were only measured by hand.

The tests compare every request with a slow model, including on the running server across kills, power cuts and a full disk. They also simulate races and disk faults, and load the built program. To run everything, use `stet prove --thorough` and `stet test --thorough --scripts`.

## The code

In src/, **talk** handles a connection, **protocol** parses its lines, and **commands**, **retention** and **queries** answer them. **saving** makes every write and deals with a full disk, and **sweeper** gives trimmed space back. **state** has the tables, built on **message**, **place** and **producer**, and state/ has their code and claims by subject.

The slow model is model.tests. main.tests and scenes/ run the server on a simulated machine, and the scripts in test/ run the real build.
