# mergelog

A TCP server that merges many producers' messages into one replayable timeline.

Producers send timestamped messages, and *watermarks*, which are promises to send nothing earlier than a given time. The server keeps the messages on disk, and publishes those that are earlier than every active producer's watermark. The time that publishing has reached is the *frontier*. If a producer falls silent, declare it idle, and the timeline goes on without it. What it then sends from before the frontier goes to a late queue.

## Running it

    stet build
    tmp/main --listen 127.0.0.1:7400 --data data

After the first start, set `DATA_THERE=1`, so that the server refuses a missing or mistyped folder and doesn't begin a new timeline.

A partial copy of the folder may hold an earlier timeline. The server can't tell a journal that was cut short from a write that a crash left unfinished, so it starts with what's there.

There's no sign-in or encryption, so listen only where every client is trusted. Connect with any line-based client, and type what's on the left:

    JOIN web                    OK active 0 0
    JOIN db                     OK active 0 0
    SEND web 1 100 ann logs in  OK timeline
    WATERMARK web 1 200         OK active 1 200
    BLOCKER                     OK 0 db 0
    SEND db 1 90 ann is added   OK timeline
    WATERMARK db 1 150          OK active 1 150
    READ start 10               OK 2
                                90:db:1 ann is added
                                100:web:1 ann logs in
    READ @95 10                 OK 1
                                100:web:1 ann logs in
    COMMIT audit 100:web:1      OK
    IDLE db                     OK idle 1 150
    SEND db 2 170 ann is moved  OK late
    LATE 0 10                   OK 1
                                1 170:db:2 ann is moved

## The protocol

A request is a line of UTF-8, with one space between words. Replies come in order, and a write is confirmed only once it's on disk. For speed, send many requests without waiting for each reply. You can send 64 MB of them before you read any, or less if the server is short of memory. To send more, read the replies as you go, or the connection stalls and is reset after a minute.

- A **name** is 1 to 64 ASCII letters, digits, `-`, `_` or `.`.
- A **time** is a whole number from 0 to 2^63 - 2, in any unit that the producers agree on. A watermark may be one higher, which signs its producer off.
- Each producer gives its messages the **sequence** numbers 1, 2, 3 and so on. Their times may be in any order.
- A **payload** is the rest of the line, up to 65,536 bytes, with no CR.
- A **position** is `time:producer:sequence`, and the timeline is sorted by those three in turn.

| Request | Reply | |
|-|-|-|
| `JOIN producer` | `OK status received watermark` | Adds an active producer, or tells a known one where it left off. |
| `SEND producer sequence time payload` | `OK timeline` or `OK late` | Says where the message went. Sending it again stores nothing, and gets the same reply until it's trimmed. |
| `WATERMARK producer sent time` | as for `JOIN` | Promises that no message after the first `sent` is earlier than `time`. |
| `IDLE producer`, `RESUME producer` | as for `JOIN` | Stops waiting for a producer, or starts again. |
| `BLOCKER` | `OK frontier producer watermark` | Names the active producer with the lowest watermark. With none active, it's `OK frontier`. |
| `PRODUCERS [after]` | lines of `producer status received watermark` | Lists them by name. |
| `READ after count [wait]` | lines of `position payload` | `after` is a position or `start`. If there's nothing yet, it waits for up to `wait` ms (60,000 at most). |
| `READ @time count [wait]` | the same | Begins with the first published message at `time` or later. |
| `LATE after count` | lines of `number position payload` | `after` is a number, or 0 to begin. |
| `COMMIT consumer position` | `OK` | Saves the last position that a consumer has dealt with, or `start` if nothing has been deleted. |
| `POSITION consumer` | `OK position` or `OK start` | Says where it should read on from. |
| `CONSUMERS [after]` | lines of `consumer position` | Lists those that have committed, by name. |
| `FORGET consumer` | `OK` | Makes it as if the consumer had never committed. |
| `TRIM time` | `OK horizon [consumer]` | Deletes the timeline's messages from before `time`, as far as the consumers allow. |
| `HORIZON` | `OK horizon base` | Says how far the timeline has been trimmed. |

**A producer should keep its name when it restarts,** and ask `JOIN` where it left off. There's room for 100,000 producers' names in the timeline's whole life, and none is ever given back. After that a new one gets `ERR quota`, even if all the others are idle.

A listing is `OK n` and then n lines. It ends at 1,000 lines or about 256 KB of payloads, so ask again until you get `OK 0`.

A rejected request gets `ERR word` and changes nothing. [src/rejection.stet](src/rejection.stet) explains each word but two: `too_long` is for an oversized line, and `unavailable` means that the server is full or its disk failed. Those two and `syntax` close the connection. After `ERR unavailable` or no reply, a write may or may not have been saved, so connect and send it again.

## Reading from a time

`READ @time count [wait]` takes any time that a watermark may have, and no message has to be at exactly that time. If several share the time, the page begins with the first of them in the timeline's order. To go on, read from the last position on the page.

A time that the frontier hasn't reached gets `OK 0`. With `wait`, the read waits until a message at that time or later is published, and earlier ones don't end the wait. `COMMIT` and `LATE` don't take this form.

If a message at that time or later has been trimmed, the read gets `ERR trimmed` rather than skip it. To read all that's left, ask `HORIZON`, and read from the horizon's time.

## Signing off

A producer that has no more to send *signs off* with the highest watermark, 9223372036854775807. It then holds nothing back, but it names no time for the frontier to go to.

While there are active producers and all of them have signed off, every buffered message is published, whoever sent it. The frontier goes to one more than the time of the timeline's last message, unless it's already later or the timeline is empty. So a producer that joins or resumes can carry on from there. If an idle producer gets a message into the timeline meanwhile, that's published at once, and its next one is late unless it has a later time.

**Every other watermark is trusted, however far ahead, and can't be taken back.** So check the unit. If a producer promises nanoseconds where the rest use milliseconds, the frontier goes there for good as soon as the rest are idle or have signed off. From then on, no message that's dated in milliseconds can reach the timeline.

**So is every message's time.** Once all the active producers have signed off, a single message that's dated in nanoseconds takes the frontier past every millisecond, also for good. The server can't tell that from a true time, so check the unit before you send.

## Trimming

`TRIM time` deletes the start of the timeline, and takes any time that a watermark may have. The *horizon* starts at 0 and never goes back, and the timeline's messages that are earlier than it are deleted. The *base* is the position of the last of those, or `start` if there are none.

The horizon moves to the lowest of the given time, the frontier, and the time of the first published message after each consumer's committed position. If that's short of both the given time and the frontier, the reply names the consumer with the earliest committed position, and of several, the first by name. Wait for it or `FORGET` it, and trim again.

**Consumers.** `READ` and `COMMIT` take the base as they would a published position. Any other position that's earlier than the horizon gets `ERR trimmed`, and so does `start` once a message has been deleted, and `READ @time` if the base is at that time or later. A consumer holds trims back only once it has committed. So a new one should ask `HORIZON`, commit the base, and read on from there.

While `start` is the base, it's committed like any other position, even on an empty timeline. It's earlier than every message's, so it holds the horizon at the first published message's time, and a consumer that has committed a message gets `ERR backward` for it. `POSITION` gives `OK start` for a consumer that has never committed too, but `CONSUMERS` doesn't list that one.

**Producers.** A `SEND` with a used sequence number and a time before the horizon can't be compared with the original, so the server can't tell a retry from a different message. It gets `ERR trimmed` and stores nothing, unless the late queue has a message at that position. If it was a retry, count it as delivered and go on to the next number. If you aren't sure, ask `JOIN` how many messages were received, and give a new message the number after that.

The late queue isn't trimmed, and still takes messages from before the horizon.

**The disk.** A trim takes effect at once. Its space comes back in the background, with no further request, and a restart carries that on. Deleted payloads linger in the folder's files until then, which is a few seconds plus about ten for each million messages or gigabyte. That takes longer while the server is busy, stopped or unable to write. If trims come so often that it never catches up, the store still erases each payload within a day of removing its row. Backups and freed disk blocks aren't wiped.

Once a folder has been trimmed, a build from before `TRIM` won't open it. Once `start` has been committed, a build from before that was allowed may not either.

## Recovering from a full disk

A full disk gives `ERR unavailable` to a `SEND`, a new producer's `JOIN`, a new consumer's first `COMMIT`, and maybe to whatever is pipelined with one of those. Every other request still works, because the store holds up to 350 MB of the disk in reserve. So take these steps on a connection of their own:

1. **Publish the backlog.** Ask `BLOCKER`, and have that producer send a `WATERMARK`, or declare it `IDLE`. Repeat until the frontier is far enough on. If no producer is active, `RESUME` one. A watermark can count only the messages that `JOIN` says were received, and mustn't pass the time of one that's still to be sent.
2. **Let the consumers read and `COMMIT`.**
3. **`TRIM`.** If the reply names a consumer, wait for it or `FORGET` it, and trim again.
4. **Send again.** `SEND` works once enough of the space has come back, usually within seconds.

**Late messages take space for good.** They can fill the disk too, and no trim deletes them, so only a larger disk cures that.

The store lets go of the reserve when the disk fills, so don't let another program take that space. The reserve is about a tenth of the data, so give the server at least 500 MB if it has tens of thousands of consumers. On a smaller disk, if their positions get much longer while it's full, a few hundred thousand commits can use the reserve up.

## What's proved

The proofs are about the code that changes the stored data and builds pages from it. The code that passes it a request and sends back its answer is only tested. They assume that the store library works as documented, and they're about calls that don't panic.

A rule marked † is proved for data that began as an empty folder, and nothing checks an existing folder against it. A *command* is a `JOIN`, `SEND`, `WATERMARK`, `IDLE`, `RESUME` or `COMMIT`. A *sweep* is the background work that clears trimmed messages out of the store.

**Writing**
- Only one short function writes to the store. That it does nothing but run a batch, a `TRIM`, a `FORGET` or a sweep is only tested.
- Commands that are saved together, as a *batch*, run once each and in order.
- A command is accepted exactly when the rules above and in NOTES.md allow it. A rejected one changes nothing.
- No write moves the frontier or the horizon back, edits a stored message, or adds one to the part that's published. The only messages ever removed are the timeline's from before the horizon.
- A confirmed message is stored where its reply says. A new one goes to the late queue exactly if its time is published.
- A retry of a confirmed `SEND` gets the same reply until its message is deleted. †
- A producer's sequence number never has two messages, and an unused one has none. Until a trim deletes something, each used one has its message. †

**Publishing**
- No command moves the frontier to a time that an active producer hasn't passed, or moves it with none active.
- A command moves it only to the watermark of an active producer that hasn't signed off, or to just past a message on the timeline.
- While any producer is active, every message that all the active ones have passed is published. The frontier keeps up with their lowest watermark, unless they've all signed off. †
- The blocker is the active producer with the lowest watermark, and of several, the first by name.

**Producers and consumers**
- A producer's status, count and watermark are recorded as asked, and no other command changes them. It's never forgotten, and its count and watermark never go down.
- An accepted commit is saved, and no other command moves a consumer. A committed position never moves back.
- A committed position is always a published message's or the base, which may be `start`. †
- `FORGET` removes just the consumers that it names, and deletes no message. That it leaves the frontier and the producers alone is only tested.

**Trimming**
- Only `TRIM` moves the horizon. It goes forward to the lower of the given time and the frontier. It stops short only once it has reached a message that the slowest consumer hasn't committed, and then that consumer is named.
- A trim edits no message, producer or consumer.
- A message is deleted only if it's published and earlier than the given time, and the base is the last that was deleted. † That it's no later than any message that a consumer has committed is checked on every trim, as below.
- No trim deletes a message while a consumer's committed position is `start`.
- No `SEND` from before the horizon enters the timeline, so no retry brings a deleted message back. †
- A sweep clears only messages from before the horizon. While any are left, the saved data says that another sweep is due. †

**Reading**
- Positions are ordered by time, then name, then sequence.
- A page of the timeline has only published messages, in that order. It skips none, and ends only when it's full or no published message is left.
- A read from a time begins with the first published message at that time or later, even in a tie. It's refused exactly if the base is at that time or later.
- A read from a position begins just after it. Where different producers have messages at that position's time, finding the place among them is only tested.
- A read from a position is accepted exactly if that's the base, or the position of a published message that hasn't been deleted.
- A consumer can always read on from its committed position. No read begins before the base, and a read from a time never shows a deleted message. †

## What's checked at run time

- Each page of the late queue is checked, as it's read, to have the next numbers and not to end early, since a proof can't see into an index on disk. If that fails, the read panics and no page is sent. It's proved that a page which passes skips no message. †
- Each trim checks that its base is in the range that it asked the store for, and that it isn't past the slowest consumer's message, since a proof can't follow the store's search among tied messages. If that fails, the trim panics and deletes nothing. It's proved that a trim which passes costs no consumer a message. †
- Before it saves a write, the store checks again that the frontier, the horizon, the producers and the consumers haven't gone back, and that no stored or published message has changed, or gone unless it's from before the horizon.

## What's only tested

- Parsing, gathering pipelined lines into a batch, and sending the replies in order, even to a client that's still writing.
- The text of the replies, apart from those to an accepted `SEND`. That includes which `ERR` is given, and that `READ`, `LATE`, `BLOCKER`, `POSITION`, `TRIM` and `HORIZON` ask for and print what's proved above. `PRODUCERS` and `CONSUMERS` have no proof.
- The limits on a page's lines and bytes, and on the number of producers and consumers.
- Waiting reads, including that earlier messages don't end a wait for a time.
- Timeouts and shutdown.
- That a read from a time is as quick at the end of a long timeline as at its start, which was only measured by hand.
- That confirmed writes survive crashes and disk faults.
- That no reply depends on how far sweeping has got, and that the space comes back. The delays during a large trim, and the folder's size under a steady load, were only measured by hand.
- Which requests work on a full disk, that a batch which is too large for it is saved in pieces and in order, and that the server recovers. How long the reserve lasts with 100,000 producers and consumers was only measured by hand.

The tests compare every command and query with a slow model, alone and in batches, and on the running server across kills, power cuts and a full disk. They also simulate races and disk faults, and load the built program.

## The code

In src/, **talk** handles a connection, **protocol** parses its lines, and **commands**, **retention** and **queries** answer them. **sweeper** gives trimmed space back. **state** has the tables and the rules for changing them, on top of the types in **message** and **producer**. Its part **pages** reads them, **trimming** deletes from them, and **ledger** says how they always agree.
