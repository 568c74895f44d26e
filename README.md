# mergelog

A TCP server that merges many producers' messages into one replayable timeline.

Producers send timestamped messages, and *watermarks*, which are promises to send nothing earlier than a given time. The server keeps the messages on disk, and publishes those that are earlier than every active producer's watermark. The time that publishing has reached is the *frontier*. If a producer falls silent, declare it idle, and the timeline goes on without it. What it then sends from before the frontier goes to a late queue.

## Running it

    stet build
    tmp/main --listen 127.0.0.1:7400 --data data

There's no sign-in or encryption, so listen only where every client is trusted. Connect with any line-based client, and type what's on the left:

    JOIN web                    OK active 0 0
    JOIN db                     OK active 0 0
    SEND web 1 100 ann logs in  OK timeline
    WATERMARK web 1 200         OK active 1 200
    BLOCKER                     OK 0 db 0
    SEND db 1 90 ann is added   OK timeline
    WATERMARK db 1 150          OK active 1 150
    READ start 10               OK 2
                                90:db:1 ann is added
                                100:web:1 ann logs in
    COMMIT audit 100:web:1      OK
    IDLE db                     OK idle 1 150
    SEND db 2 170 ann is moved  OK late
    LATE 0 10                   OK 1
                                1 170:db:2 ann is moved

## The protocol

A request is a line of UTF-8, with one space between words. Replies come in order, and a write is confirmed only once it's on disk. For speed, send many requests without waiting for each reply.

- A **name** is 1 to 64 ASCII letters, digits, `-`, `_` or `.`.
- A **time** is a whole number from 0 to 2^63 - 2, in any unit that the producers agree on. A watermark may be one higher.
- Each producer gives its messages the **sequence** numbers 1, 2, 3 and so on. Their times may be in any order.
- A **payload** is the rest of the line, up to 65,536 bytes, with no CR.
- A **position** is `time:producer:sequence`, and the timeline is sorted by those three in turn.

| Request | Reply | |
|-|-|-|
| `JOIN producer` | `OK status received watermark` | Adds an active producer, or tells a known one where it left off. |
| `SEND producer sequence time payload` | `OK timeline` or `OK late` | Says where the message went. Sending it again gets the same reply, and stores nothing. |
| `WATERMARK producer sent time` | as for `JOIN` | Promises that no message after the first `sent` is earlier than `time`. |
| `IDLE producer`, `RESUME producer` | as for `JOIN` | Stops waiting for a producer, or starts again. |
| `BLOCKER` | `OK frontier producer watermark` | Names the active producer with the lowest watermark. With none active, it's `OK frontier`. |
| `PRODUCERS [after]` | lines of `producer status received watermark` | Lists them by name. |
| `READ after count [wait]` | lines of `position payload` | `after` is a position or `start`. If there's nothing yet, it waits for up to `wait` ms (60,000 at most). |
| `LATE after count` | lines of `number position payload` | `after` is a number, or 0 to begin. |
| `COMMIT consumer position` | `OK` | Saves the last position that a consumer has dealt with. |
| `POSITION consumer` | `OK position` or `OK start` | Says where it should read on from. |

A listing is `OK n` and then n lines. It ends at 1,000 lines or about 256 KB of payloads, so ask again until you get `OK 0`.

A rejected request gets `ERR word` and changes nothing. [src/rejection.stet](src/rejection.stet) explains each word but two: `too_long` is for an oversized line, and `unavailable` means that the server is full or its disk failed. Those two and `syntax` close the connection. After `ERR unavailable` or no reply, a write may or may not have been saved, so connect and send it again.

## What's proved

These are about the stored state, and assume that the store library works as documented.

- No batch of commands moves the frontier back, edits or removes a stored message, or adds one to the part that's published.
- Positions are ordered by time, then name, then sequence. Each page of the timeline is in that order, and has only published messages.
- A watermark or a change of status takes the frontier as far as every active producer has passed, and no further. The blocker is an active producer with the lowest watermark.
- A producer's next message is stored if it keeps the promise, or if the producer is idle and the time is published. It goes to the late queue exactly if its time is published. A sequence number that the state counts as used stores nothing.
- A committed position is a published message's, and never moves back.
- A rejected command changes nothing.

The rest is only tested. That includes parsing and the wording of replies, that each request calls the right function, that a producer's watermark, status and count are recorded as asked, that paging skips and repeats nothing, that a retry gets its first reply, waiting reads, and that confirmed writes survive crashes and disk faults. The tests compare the server with a slow model, simulate races and failures, and load the built program.

## The code

In src/, **talk** handles a connection, **protocol** parses its lines, and **commands** and **queries** answer them. **state** has the tables and the rules for changing them, on top of the types in **message** and **producer**. Its part **pages** reads them.
