// Trimming the timeline, and the consumers that hold it back.
import tasks
import server/scenarios { count_files_containing, kill, power_loss, set_disk_fault, start, wait }
import ../helpers { top }
import ./harness { check_exchanges, publish_two, publish_with_a_tie, receive, send, with_server }

with scenarios

// Here audit is partway through the tie, and billing has committed all that's published.
fn publish_for_two_consumers() {
  publish_with_a_tie()
  expect send("setup", "COMMIT audit 20:a:2\nCOMMIT billing 30:a:3") == "OK\nOK"
}

// ## How far a trim goes

test "a fresh server has nothing to trim" {
  with_server(() => {
    check_exchanges("operator", [
      ("TRIM 100", "OK 0"),
      ("CONSUMERS", "OK 0"),
      ("TRIM -1", "ERR invalid"),
      ("TRIM 9223372036854775808", "ERR invalid"),
      ("FORGET a:b", "ERR invalid"),
      ("TRIM", "ERR syntax"),
    ])
  })
}

test "a trim stops at a tie until the slowest consumer has committed all of it" {
  with_server(() => {
    publish_for_two_consumers()
    check_exchanges("operator", [
      ("HORIZON", "OK 0 start"),
      ("TRIM 10", "OK 10"),
      ("HORIZON", "OK 10 start"),
      ("READ start 1", "OK 1\n10:a:1 p"),
      ("TRIM 20", "OK 20"),
      ("TRIM 25", "OK 20 audit"),
      ("HORIZON", "OK 20 10:a:1"),
      ("READ start 10", "ERR trimmed"),
      ("READ 10:a:1 10", "OK 3\n20:a:2 q\n20:b:1 r\n30:a:3 s"),
    ])

    check_exchanges("operator", [
      ("COMMIT audit 20:b:1", "OK"),
      ("TRIM 25", "OK 25"),
      ("TRIM 0", "OK 25"),
      ("HORIZON", "OK 25 20:b:1"),
      ("POSITION audit", "OK 20:b:1"),
      ("READ 20:b:1 10", "OK 1\n30:a:3 s"),
      ("READ 20:a:2 10 60000", "ERR trimmed"),
      ("COMMIT new 10:a:1", "ERR trimmed"),
      ("READ 25:a:9 10", "ERR unpublished"),
      ("COMMIT billing 20:b:1", "ERR backward"),
      ("COMMIT new 20:b:1", "OK"),
    ])
  })
}

test "a trim names each consumer that holds it back, until they've been forgotten" {
  with_server(() => {
    publish_for_two_consumers()
    expect send("setup", "COMMIT audit 20:b:1\nTRIM 25\nCOMMIT new 20:b:1") == "OK\nOK 25\nOK"
    check_exchanges("operator", [
      ("CONSUMERS", "OK 3\naudit 20:b:1\nbilling 30:a:3\nnew 20:b:1"),
      ("CONSUMERS billing", "OK 1\nnew 20:b:1"),
      ("TRIM 100", "OK 30 audit"),
      ("FORGET audit", "OK"),
      ("TRIM 100", "OK 30 new"),
      ("FORGET new", "OK"),
      ("FORGET new", "OK"),
      ("TRIM 100", "OK 50"),
      ("POSITION audit", "OK start"),
    ])
  })
}

test "even the last message can be trimmed, once it's published and no consumer needs it" {
  with_server(() => {
    publish_for_two_consumers()
    expect send("setup", "FORGET audit\nTRIM 100") == "OK\nOK 50"
    kill()
    start([])
    expect send("after", "IDLE a\nSEND a 4 15 u") == "OK idle 3 50\nOK late"

    expect send("billing", "READ 30:a:3 10 60000") == ""
    expect send("after", "WATERMARK b 2 {top}") == "OK active 2 {top}"
    expect receive("billing") == "OK 1\n60:b:2 t\n"
    check_exchanges("after", [
      ("TRIM {top}", "OK 60 billing"),
      ("FORGET billing", "OK"),
      ("TRIM {top}", "OK 61"),
      ("HORIZON", "OK 61 60:b:2"),
      ("READ 60:b:2 10", "OK 0"),
      ("BLOCKER", "OK 61 b {top}"),
    ])
  })
}

// ## Consumers at the start, and forgotten ones

test "a consumer may commit start on an empty timeline, and that keeps the first message" {
  with_server(() => {
    check_exchanges("setup", [
      ("COMMIT new start", "OK"),
      ("CONSUMERS", "OK 1\nnew start"),
      ("POSITION new", "OK start"),
      ("JOIN a", "OK active 0 0"),
      ("WATERMARK a 0 5", "OK active 0 5"),
      ("TRIM {top}", "OK 5"),
      ("SEND a 1 10 p", "OK timeline"),
      ("SEND a 2 20 q", "OK timeline"),
      ("WATERMARK a 2 30", "OK active 2 30"),
      ("COMMIT audit 10:a:1", "OK"),
    ])

    kill()
    start([])
    check_exchanges("after", [
      ("TRIM {top}", "OK 10 new"),
      ("HORIZON", "OK 10 start"),
      ("READ start 10", "OK 2\n10:a:1 p\n20:a:2 q"),
      ("COMMIT audit start", "ERR backward"),
      ("COMMIT new start", "OK"),
      ("COMMIT extra start", "OK"),
      ("TRIM {top}", "OK 10 extra"),
    ])
  })
}

test "once no consumer is at the start, the first message can go, and start is then refused" {
  with_server(() => {
    publish_two()
    check_exchanges("setup", [
      ("COMMIT new start", "OK"),
      ("COMMIT extra start", "OK"),
      ("COMMIT audit 10:a:1", "OK"),
      ("TRIM {top}", "OK 10 extra"),
    ])

    kill()
    start([])
    check_exchanges("after", [
      ("FORGET extra", "OK"),
      ("COMMIT new 20:a:2", "OK"),
      ("TRIM {top}", "OK 20 audit"),
      ("HORIZON", "OK 20 10:a:1"),
      ("COMMIT extra start", "ERR trimmed"),
      ("COMMIT audit start", "ERR trimmed"),
      ("CONSUMERS", "OK 2\naudit 10:a:1\nnew 20:a:2"),
    ])
  })
}

test "a late or unpublished message doesn't hold a trim back for a consumer at the start" {
  with_server(() => {
    check_exchanges("client", [
      ("JOIN a", "OK active 0 0"),
      ("WATERMARK a 0 10", "OK active 0 10"),
      ("IDLE a", "OK idle 0 10"),
      ("SEND a 1 5 x", "OK late"),
      ("SEND a 2 40 y", "OK timeline"),
      ("COMMIT new start", "OK"),
      ("TRIM {top}", "OK 10"),
      ("WATERMARK a 2 50", "OK idle 2 50"),
      ("RESUME a", "OK active 2 50"),
      ("TRIM {top}", "OK 40 new"),
      ("HORIZON", "OK 40 start"),
      ("LATE 0 9", "OK 1\n1 5:a:1 x"),
      ("COMMIT new 5:a:1", "ERR trimmed"),
    ])
  })
}

test "a producer and a consumer may share a name, even start" {
  with_server(() => {
    check_exchanges("client", [
      ("JOIN start", "OK active 0 0"),
      ("SEND start 1 5 x", "OK timeline"),
      ("WATERMARK start 1 9", "OK active 1 9"),
      ("COMMIT start start", "OK"),
      ("CONSUMERS", "OK 1\nstart start"),
      ("TRIM 9", "OK 5 start"),
      ("FORGET start", "OK"),
      ("PRODUCERS", "OK 1\nstart active 1 9"),
      ("TRIM 9", "OK 9"),
      ("HORIZON", "OK 9 5:start:1"),
    ])
  })
}

test "a consumer that's forgotten can begin again from an earlier position, in the same write" {
  with_server(() => {
    publish_two()
    check_exchanges("audit", [
      ("COMMIT audit 20:a:2", "OK"),
      ("COMMIT billing 20:a:2", "OK"),
      ("FORGET audit", "OK"),
      ("FORGET nobody", "OK"),
      ("FORGET billing", "OK"),
      ("COMMIT audit 10:a:1", "OK"),
      ("POSITION billing", "OK start"),
    ])

    power_loss()
    start([])
    expect send("after", "CONSUMERS") == "OK 1\naudit 10:a:1"
  })
}

test "pipelined FORGETs share a write to a slow disk" {
  with_server(() => {
    publish_two()
    _ = send("setup", List.filled_by(50, i => "COMMIT {i} 10:a:1").join("\n"))
    set_disk_fault(:slow(1s))
    expect send("setup", List.filled_by(50, i => "FORGET {i}").join("\n")).count("OK") == 50
    expect send("setup", "CONSUMERS") == "OK 0"
  })
}

// ## What a trim leaves behind

test "after a trim and a kill, no retry brings a message back, and the late queue still works" {
  with_server(() => {
    publish_for_two_consumers()
    expect send("setup", "FORGET audit\nTRIM 100") == "OK\nOK 50"
    kill()
    start([])
    check_exchanges("after", [
      ("HORIZON", "OK 50 30:a:3"),
      ("JOIN a", "OK active 3 50"),
      ("SEND a 3 30 s", "ERR trimmed"),
      ("SEND a 3 70 s", "ERR conflict"),
      ("SEND b 2 60 t", "OK timeline"),
      ("IDLE a", "OK idle 3 50"),
      ("SEND a 4 15 u", "OK late"),
      ("TRIM 100", "OK 50"),
      ("SEND a 4 15 u", "OK late"),
      ("SEND a 4 15 v", "ERR conflict"),
      ("LATE 0 10", "OK 1\n1 15:a:4 u"),
    ])
  })
}

test "a deleted payload leaves the files within seconds, though the server is killed at once" {
  with_server(() => {
    publish_two()
    expect send("operator", "TRIM 20") == "OK 20"
    expect count_files_containing("first payload") > 0
    kill()
    start([])
    wait(5s)
    expect count_files_containing("first payload") == 0
    expect count_files_containing("second payload") > 0
    expect send("audit", "READ 10:a:1 9") == "OK 1\n20:a:2 second payload"
  })
}

// ## Races and faults

test "a first commit that races a trim either holds it back or is refused" {
  with_server(() => {
    publish_two()
    replies = simulate(
      only: [],
      () => tasks.all(
        () => send("audit", "COMMIT audit 10:a:1"),
        () => send("operator", "TRIM 30"),
      ),
    )

    rest = send("audit", "READ 10:a:1 9")
    if replies.0 == "OK" {
      expect replies.1 == "OK 20 audit" and rest == "OK 1\n20:a:2 second payload"
    } else {
      expect replies == ("ERR trimmed", "OK 30") and rest == "ERR trimmed"
    }
  })
}

test "a commit of start that races a trim either keeps every message or is refused" {
  with_server(() => {
    publish_two()
    replies = simulate(
      only: [],
      () => tasks.all(() => send("audit", "COMMIT audit start"), () => send("operator", "TRIM 30")),
    )

    first = send("audit", "READ start 1")
    if replies.0 == "OK" {
      expect replies.1 == "OK 10 audit" and first == "OK 1\n10:a:1 first payload"
    } else {
      expect replies == ("ERR trimmed", "OK 30") and first == "ERR trimmed"
    }
  })
}

test "writers that race the sweep are answered as if the rows were gone already" {
  with_server(() => {
    publish_two()
    expect send("operator", "TRIM 30") == "OK 30"
    names = ["b", "c", "d"]
    replies = simulate(only: [], () => tasks.map(names, name => {
      send(name, "JOIN {name}\nSEND {name} 1 40 x\nSEND a 2 20 second payload")
    }))

    expect replies.all(reply => reply == "OK active 0 0\nOK timeline\nERR trimmed")
  })
}

test "whatever fails, a trim happens whole or not at all, and is kept once it's confirmed" {
  with_server(() => {
    publish_two()
    expect send("audit", "COMMIT audit 10:a:1") == "OK"
    replies = simulate(() => {
      seen = send("operator", "FORGET audit\nTRIM 30")
      wait(2s)  // The rows are swept in this time.
      seen
    })

    found = send("check", "HORIZON\nREAD start 9")
    if replies == "OK\nOK 30"
        or found != "OK 0 start\nOK 2\n10:a:1 first payload\n20:a:2 second payload" {
      expect found == "OK 30 20:a:2\nERR trimmed"
    }

    expect send("retry", "FORGET audit\nTRIM 30") == "OK\nOK 30"
    power_loss()
    start([])
    expect send("replay", "SEND a 2 20 second payload\nREAD 20:a:2 9") == "ERR trimmed\nOK 0"
  })
}
