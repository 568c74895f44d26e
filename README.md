# mergelog

A TCP server that merges many producers' messages into one replayable timeline.

Producers send timestamped messages, and *watermarks*, which are promises to send nothing earlier than a given time. The server keeps the messages on disk, and publishes those that are earlier than every active producer's watermark. The time that publishing has reached is the *frontier*. If a producer falls silent, declare it idle, and the timeline goes on without it. What it then sends from before the frontier goes to a late queue.

## Running it

    stet build
    tmp/main --listen 127.0.0.1:7400 --data data

After the first start, set `DATA_THERE=1`, so that the server refuses a missing or mistyped folder and doesn't begin a new timeline.

A partial copy of the folder may hold an earlier timeline. The server can't tell a journal that was cut short from a write that a crash left unfinished, so it starts with what's there.

There's no sign-in or encryption, so listen only where every client is trusted. Connect with any line-based client, and type what's on the left:

    JOIN web                    OK active 0 0
    JOIN db                     OK active 0 0
    SEND web 1 100 ann logs in  OK timeline
    WATERMARK web 1 200         OK active 1 200
    BLOCKER                     OK 0 db 0
    SEND db 1 90 ann is added   OK timeline
    WATERMARK db 1 150          OK active 1 150
    READ start 10               OK 2
                                90:db:1 ann is added
                                100:web:1 ann logs in
    COMMIT audit 100:web:1      OK
    IDLE db                     OK idle 1 150
    SEND db 2 170 ann is moved  OK late
    LATE 0 10                   OK 1
                                1 170:db:2 ann is moved

## The protocol

A request is a line of UTF-8, with one space between words. Replies come in order, and a write is confirmed only once it's on disk. For speed, send many requests without waiting for each reply. You can send 64 MB of them before you read any, or less if the server is short of memory. To send more, read the replies as you go, or the connection stalls and is reset after a minute.

- A **name** is 1 to 64 ASCII letters, digits, `-`, `_` or `.`.
- A **time** is a whole number from 0 to 2^63 - 2, in any unit that the producers agree on. A watermark may be one higher, which signs its producer off.
- Each producer gives its messages the **sequence** numbers 1, 2, 3 and so on. Their times may be in any order.
- A **payload** is the rest of the line, up to 65,536 bytes, with no CR.
- A **position** is `time:producer:sequence`, and the timeline is sorted by those three in turn.

| Request | Reply | |
|-|-|-|
| `JOIN producer` | `OK status received watermark` | Adds an active producer, or tells a known one where it left off. |
| `SEND producer sequence time payload` | `OK timeline` or `OK late` | Says where the message went. Sending it again gets the same reply, and stores nothing. |
| `WATERMARK producer sent time` | as for `JOIN` | Promises that no message after the first `sent` is earlier than `time`. |
| `IDLE producer`, `RESUME producer` | as for `JOIN` | Stops waiting for a producer, or starts again. |
| `BLOCKER` | `OK frontier producer watermark` | Names the active producer with the lowest watermark. With none active, it's `OK frontier`. |
| `PRODUCERS [after]` | lines of `producer status received watermark` | Lists them by name. |
| `READ after count [wait]` | lines of `position payload` | `after` is a position or `start`. If there's nothing yet, it waits for up to `wait` ms (60,000 at most). |
| `LATE after count` | lines of `number position payload` | `after` is a number, or 0 to begin. |
| `COMMIT consumer position` | `OK` | Saves the last position that a consumer has dealt with. |
| `POSITION consumer` | `OK position` or `OK start` | Says where it should read on from. |
| `CONSUMERS [after]` | lines of `consumer position` | Lists those that have committed, by name. |
| `FORGET consumer` | `OK` | Makes it as if the consumer had never committed. |
| `TRIM time` | `OK horizon [consumer]` | Deletes the timeline's messages from before `time`, as far as the consumers allow. |
| `HORIZON` | `OK horizon base` | Says how far the timeline has been trimmed. |

A listing is `OK n` and then n lines. It ends at 1,000 lines or about 256 KB of payloads, so ask again until you get `OK 0`.

A rejected request gets `ERR word` and changes nothing. [src/rejection.stet](src/rejection.stet) explains each word but two: `too_long` is for an oversized line, and `unavailable` means that the server is full or its disk failed. Those two and `syntax` close the connection. After `ERR unavailable` or no reply, a write may or may not have been saved, so connect and send it again.

## Signing off

A producer that has no more to send *signs off* with the highest watermark, 9223372036854775807. It then holds nothing back, but it names no time for the frontier to go to.

While there are active producers and all of them have signed off, every buffered message is published, whoever sent it. The frontier goes to one more than the time of the timeline's last message, unless it's already later or the timeline is empty. So a producer that joins or resumes can carry on from there. If an idle producer gets a message into the timeline meanwhile, that's published at once, and its next one is late unless it has a later time.

**Every other watermark is trusted, however far ahead, and can't be taken back.** So check the unit. If a producer promises nanoseconds where the rest use milliseconds, the frontier goes there for good as soon as the rest are idle or have signed off. From then on, no message that's dated in milliseconds can reach the timeline.

## What's proved

The proofs begin at a parsed request, and end at the stored state or at a page of messages. They assume that the store library works as documented, and they're about calls that don't panic. Four of them hold for data that began as an empty folder, and nothing checks an existing folder against them: that messages are kept once, that a retry gets its first reply, that publishing never lags, and that the late queue's numbers lead to every message in it.

**Writing**
- Only one function writes to the store, and a batch's commands run once each and in order. That this one-line function does nothing but run a batch is only tested.
- A command is accepted exactly when the rules above and in NOTES.md allow it. A rejected one changes nothing.
- No batch moves the frontier back, edits or removes a stored message, or adds one to the part that's published.
- No command moves the frontier to a time that an active producer hasn't passed, or moves it with none active. It moves only to the watermark of an active producer that hasn't signed off, or to just past a message on the timeline.
- While any producer is active, no message that they've all passed is left unpublished. Nor does the frontier lag behind their lowest watermark, unless they've all signed off.
- The blocker is the active producer with the lowest watermark, and of several, the first by name.
- A producer's status, count and watermark are recorded as asked, and nothing else changes them. It's never forgotten, and its count and watermark never go down.
- A confirmed message is stored where its reply says, and a retry gets the same reply. A new one goes to the late queue exactly if its time is published.
- Each used sequence number has one message, in just one of the log and the late queue, and there are no other messages.
- An accepted commit is saved, and nothing else moves a consumer. A committed position is a published message's, and never moves back.

**Reading**
- Positions are ordered by time, then name, then sequence.
- A page of the timeline has only published messages, in that order. It starts just after the given position, skips nothing, and ends only when it's full or no published message is left. One case is only tested: that the store finds the right place to start among different producers' messages with the same time.
- A read is refused exactly if its position isn't a published message's.

## What's checked at run time

- Each page of the late queue is checked, as it's read, to have the next numbers and not to end early, since a proof can't see into an index on disk. If that fails, the read panics and no page is sent. It's proved that a page which passes skips no message.
- Before it saves a batch, the store checks again that the frontier, the producers and the consumers haven't gone back, and that no stored or published message has changed.

## What's only tested

- Parsing, gathering pipelined lines into a batch, and sending the replies in order, even to a client that's still writing.
- The text of the replies, apart from those to an accepted `SEND`. That includes which `ERR` is given, and that `READ`, `LATE`, `BLOCKER` and `POSITION` ask for and print what's proved above. `PRODUCERS` and `CONSUMERS` have no proof.
- The limits on a page's lines and bytes, and on the number of producers and consumers.
- Waiting reads, timeouts and shutdown.
- That confirmed writes survive crashes and disk faults.

The tests compare every command and query with a slow model, alone and in batches, and on the running server across kills and power cuts. They also simulate races and disk faults, and load the built program.

## The code

In src/, **talk** handles a connection, **protocol** parses its lines, and **commands** and **queries** answer them. **state** has the tables and the rules for changing them, on top of the types in **message** and **producer**. Its part **pages** reads them, and **ledger** says how they always agree.
