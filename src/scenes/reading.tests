// Where a read or a listing may begin, and reads that wait for a message.
import tasks
import server/fakes
import server/scenarios { kill, send_sigterm, start, wait }
import ../helpers { top }
import ./harness { check_exchanges, publish_two, publish_with_a_tie, receive, send, with_server }

with scenarios

test "a listing may begin after something that isn't there, and a wait of 0 ends at once" {
  with_server(() => {
    check_exchanges("client", [
      ("JOIN a", "OK active 0 0"),
      ("JOIN c", "OK active 0 0"),
      ("COMMIT a start", "OK"),
      ("COMMIT c start", "OK"),
      ("PRODUCERS b", "OK 1\nc active 0 0"),
      ("CONSUMERS b", "OK 1\nc start"),
      ("PRODUCERS c", "OK 0"),
      ("LATE {top} {top}", "OK 0"),
      ("READ start 1 0", "OK 0"),
    ])
  })
}

// ## Reading from a time

test "a read from a time begins with the first published message that's no earlier" {
  with_server(() => {
    publish_with_a_tie()
    check_exchanges("audit", [
      ("READ @20 10", "OK 3\n20:a:2 q\n20:b:1 r\n30:a:3 s"),
      ("READ @11 10", "OK 3\n20:a:2 q\n20:b:1 r\n30:a:3 s"),
      ("READ @21 10", "OK 1\n30:a:3 s"),
      ("READ @0 1", "OK 1\n10:a:1 p"),
      ("READ @20 1", "OK 1\n20:a:2 q"),
      ("READ 20:a:2 1", "OK 1\n20:b:1 r"),
      ("READ @31 10", "OK 0"),
      ("READ @50 10", "OK 0"),
      ("READ @60 10", "OK 0"),
      ("READ @{top} 10", "OK 0"),
    ])
  })
}

test "a read from a time includes the earliest position that the time can have" {
  with_server(() => {
    check_exchanges("audit", [
      ("READ @0 10", "OK 0"),
      ("JOIN -", "OK active 0 0"),
      ("SEND - 1 5 x", "OK timeline"),
      ("SEND - 2 0 y", "OK timeline"),
      ("WATERMARK - 2 6", "OK active 2 6"),
      ("READ @5 10", "OK 1\n5:-:1 x"),
      ("READ @0 10", "OK 2\n0:-:2 y\n5:-:1 x"),
    ])
  })
}

test "after a kill, a read from a time shows all that's published since, and no late message" {
  with_server(() => {
    publish_with_a_tie()
    upload = "SEND a 4 70 u\nWATERMARK a 4 71\nWATERMARK b 2 71\nIDLE b\nSEND b 3 25 v"
    expect send("setup", upload).ends_with("OK idle 2 71\nOK late")
    kill()
    start([])
    expect send("after", "READ @21 10") == "OK 3\n30:a:3 s\n60:b:2 t\n70:a:4 u"
  })
}

test "a read from a time is refused only if it asks for a deleted message, swept or not" {
  with_server(() => {
    publish_with_a_tie()
    expect send("operator", "TRIM 25") == "OK 25"
    wait(each(0s, 5s))
    check_exchanges("audit", [
      ("READ @0 10", "ERR trimmed"),
      ("READ @20 10", "ERR trimmed"),
      ("READ @20 10 60000", "ERR trimmed"),
      ("READ @21 10", "OK 1\n30:a:3 s"),
      ("READ @25 10", "OK 1\n30:a:3 s"),
    ])
  })
}

test "only READ takes a time, and only a valid one" {
  with_server(() => {
    publish_with_a_tie()
    check_exchanges("audit", [
      ("READ @ 10", "ERR invalid"),
      ("READ @-1 10", "ERR invalid"),
      ("READ @9223372036854775808 10", "ERR invalid"),
      ("READ @20:a:2 10", "ERR invalid"),
      ("READ @20 0", "ERR invalid"),
      ("READ 20 10", "ERR invalid"),
      ("COMMIT audit @20", "ERR invalid"),
      ("LATE @0 10", "ERR invalid"),
      ("READ @20", "ERR syntax"),
    ])
  })
}

// ## Waiting

fn begin_waiting_read() {
  expect send("audit", "POSITION audit\nREAD start 9 30000") == "OK start"
}

test "a waiting read is answered as soon as a message is published" {
  with_server(() => {
    begin_waiting_read()
    expect send("web", "JOIN web\nSEND web 1 10 x\nWATERMARK web 1 10").ends_with("OK active 1 10")
    expect receive("audit") == ""

    expect send("web", "WATERMARK web 1 11") == "OK active 1 11"
    expect receive("audit") == "OK 1\n10:web:1 x\n"
    expect send("audit", "READ start 9 60000") == "OK 1\n10:web:1 x"
    expect send("audit", "READ 9:web:1 9 60000") == "ERR unpublished"
  })
}

test "a waiting read gets an empty page when its time is up" {
  with_server(() => {
    begin_waiting_read()
    wait(29s)
    expect receive("audit") == ""
    wait(1s)
    expect receive("audit") == "OK 0\n"
  })
}

test "the longest wait is served in full, and the requests behind it are then answered" {
  with_server(() => {
    expect send("audit", "POSITION audit\nREAD start 9 60000\nBLOCKER") == "OK start"
    wait(59s)
    expect receive("audit") == ""
    wait(1s)
    expect receive("audit") == "OK 0\nOK 0\n"
  })
}

test "a shutdown answers a waiting read" {
  with_server(() => {
    begin_waiting_read()
    send_sigterm()
    expect receive("audit") == "OK 0\n"
  })
}

test "every waiting read is answered early once its client has closed its sending side" {
  with_server(() => {
    reads = each(1, 3)
    started = Clock.monotonic()
    requests = "READ start 9 30000\n".repeat(reads)
    (replies, ended) = fakes.send_request(8090, requests, half_close: true, read_delay_ms: 0)
    expect replies == "OK 0\n".repeat(reads)
    expect ended - started < 1s
  })
}

test "a wait for a time ends with a message at that time, and not with an earlier one" {
  with_server(() => {
    publish_with_a_tie()
    expect send("waiter", "READ @70 10 60000") == ""
    check_exchanges("setup", [
      ("SEND a 4 70 u", "OK timeline"),
      ("WATERMARK a 4 70", "OK active 4 70"),
      ("WATERMARK b 2 70", "OK active 2 70"),
      ("READ 30:a:3 10", "OK 1\n60:b:2 t"),
    ])
    expect receive("waiter") == ""

    expect send("setup", "WATERMARK a 4 71\nWATERMARK b 2 71") == "OK active 4 71\nOK active 2 71"
    expect receive("waiter") == "OK 1\n70:a:4 u\n"
  })
}

test "a wait for a time runs its course, though earlier messages are published and trimmed" {
  with_server(() => {
    time = each(21, top)
    expect send("audit", "POSITION audit\nREAD @{time} 9 30000") == "OK start"
    publish_two()
    expect send("operator", "TRIM 30") == "OK 30"
    wait(28s)
    expect receive("audit") == ""
    wait(2s)
    expect receive("audit") == "OK 0\n"
  })
}

// ## Races

test "a waiting read that races a trim gets the next message or is refused, and skips nothing" {
  with_server(() => {
    expect send("web", "JOIN a\nSEND a 1 10 x\nSEND a 2 20 y").ends_with("OK timeline")
    (seen, replies) = simulate(
      only: [],
      () => tasks.all(
        () => send("audit", "READ start 1 5000"),
        () => send("web", "WATERMARK a 2 30\nTRIM 20"),
      ),
    )
    expect replies == "OK active 2 30\nOK 20"
    expect seen == "OK 1\n10:a:1 x" or seen == "ERR trimmed"
  })
}

test "reads that wait for different times race a trim, and none skips a message or ends early" {
  with_server(() => {
    upload = "JOIN a\nSEND a 1 10 x\nSEND a 2 20 y\nSEND a 3 40 z"
    expect send("web", upload).ends_with("OK timeline")
    (seen, replies) = simulate(
      only: [],
      () => tasks.all(
        () => tasks.map([10, 11, 21], time => send("audit-{time}", "READ @{time} 1 5000")),
        () => send("web", "WATERMARK a 3 30\nTRIM 20\nWATERMARK a 3 50"),
      ),
    )
    expect replies == "OK active 3 30\nOK 20\nOK active 3 50"
    expect seen[0] == "OK 1\n10:a:1 x" or seen[0] == "ERR trimmed"
    expect seen[1] == "OK 1\n20:a:2 y" and seen[2] == "OK 1\n40:a:3 z"
  })
}
