// These tests run the real main on a simulated network, disk and clock.
import tasks
import server/fakes
import server/scenarios {
  becomes_true, checkpoint, close, count_files_containing, kill, main_host, power_loss,
  send_sigterm, set_disk_fault, start, wait, write_bytes, write_bytes_until,
}
import ./helpers { top }
import ./scenes/harness {
  check_exchanges, is_closed, publish_two, publish_with_a_tie, receive, send, with_server,
}

with scenarios

test "after a power failure, JOIN tells a producer where it left off" {
  with_server(() => {
    expect send("before", "JOIN web") == "OK active 0 0"
    expect send("before", "JOIN w:b") == "ERR invalid"
    expect send("before", "SEND web 1 10 login") == "OK timeline"

    power_loss()
    start([])
    expect send("after", "JOIN web") == "OK active 1 0"
    expect send("after", "SEND web 1 10 login") == "OK timeline"
    expect send("after", "SEND web 1 10 logout") == "ERR conflict"
  })
}

test "a line that isn't a command closes the connection" {
  with_server(() => {
    reply = write_bytes("stranger", "HELLO\nJOIN web\n", 1s)
    expect reply.bytes() == "ERR syntax\n"
    expect reply.is_closed()
    expect send("client", "PRODUCERS") == "OK 0"
  })
}

test "a shutdown doesn't wait for a silent client" {
  with_server(() => {
    expect send("a", "JOIN web") == "OK active 0 0"
    since = checkpoint()
    send_sigterm()
    expect since.exit_codes() == [0]
    elapsed_ms = checkpoint().at - since.at
    expect elapsed_ms < 1000
  })
}

test "pipelined requests are answered in order, around those that are rejected" {
  with_server(() => {
    check_exchanges(
      "client",
      exchanges: [
        ("JOIN web", "OK active 0 0"),
        ("SEND web 1 10 x", "OK timeline"),
        ("SEND web 3 10 z", "ERR gap"),
        ("SEND web 2 -1 y", "ERR invalid"),
        ("WATERMARK web 1 11", "OK active 1 11"),
        ("READ start 9", "OK 1\n10:web:1 x"),
        ("COMMIT audit 10:web:1", "OK"),
      ],
      line_end: each("\n", "\r\n"),
    )
  })
}

test "pipelined commands share a write to a slow disk" {
  with_server(() => {
    expect send("web", "JOIN web") == "OK active 0 0"
    set_disk_fault(:slow(1s))
    replies = send("web", List.filled_by(50, i => "SEND web {i + 1} 10 x").join("\n"))
    expect replies.count("OK timeline") == 50
  })
}

// The simulated network holds 64 KB each way, so both the requests and the replies overflow it.
test "a producer can send a whole backlog before it reads any reply" {
  with_server(() => {
    expect send("web", "JOIN web") == "OK active 0 0"
    backlog = List.filled_by(20_000, i => "SEND web {i + 1} {i} ann logs in\n").join("")
    (replies, _) = fakes.send_request(8090, backlog, half_close: true, read_delay_ms: 0)
    expect replies.count("OK timeline\n") == 20_000
    expect send("check", "JOIN web") == "OK active 20000 0"
  })
}

test "a message that's cut off by a disconnection isn't stored" {
  with_server(() => {
    expect write_bytes("web", "JOIN web\nSEND web 1 10 half of", 1s).bytes() == "OK active 0 0\n"
    close("web")
    expect send("web", "JOIN web") == "OK active 0 0"
  })
}

test "a line that's too long closes the connection" {
  with_server(() => {
    reply = write_bytes("web", "JOIN web\nSEND web 1 10 {"x".repeat(70_000)}\n", 1s)
    expect reply.bytes() == "OK active 0 0\nERR too_long\n"
    expect reply.is_closed()
  })
}

test "a connection is closed after five minutes of silence, and its producer stays active" {
  with_server(() => {
    expect send("web", "JOIN web") == "OK active 0 0"
    wait(299s)
    expect send("web", "JOIN web") == "OK active 0 0"

    wait(299s)
    expect not is_closed("web")
    wait(2s)
    expect is_closed("web")
    expect send("operator", "BLOCKER") == "OK 0 web 0"
  })
}

test "a connection is closed if a line takes 30 seconds to arrive, however it trickles in" {
  with_server(() => {
    expect write_bytes("web", "JOIN", 15s).bytes() == ""
    expect not write_bytes("web", " web", 14s).is_closed()
    wait(2s)
    expect is_closed("web")
    expect send("operator", "PRODUCERS") == "OK 0"
  })
}

// ## Signing off

test "the timeline goes on after an outage, though the only other producer had signed off" {
  with_server(() => {
    expect send("import", "JOIN import\nJOIN web") == "OK active 0 0\nOK active 0 0"
    expect send("import", "SEND import 1 100 old") == "OK timeline"
    expect send("import", "WATERMARK import 1 {top}") == "OK active 1 {top}"
    expect send("web", "SEND web 1 120 login") == "OK timeline"
    expect send("web", "WATERMARK web 1 110") == "OK active 1 110"
    expect send("web", "BLOCKER") == "OK 110 web 110"
    expect send("operator", "IDLE web") == "OK idle 1 110"
    expect send("operator", "READ start 10") == "OK 2\n100:import:1 old\n120:web:1 login"
    expect send("operator", "BLOCKER") == "OK 121 import {top}"

    kill()
    start([])
    expect send("after", "BLOCKER") == "OK 121 import {top}"
    expect send("after", "RESUME web") == "OK active 1 110"
    expect send("after", "SEND web 2 500 logout") == "OK timeline"
    expect send("after", "READ 120:web:1 10") == "OK 0"
    expect send("after", "WATERMARK web 2 600") == "OK active 2 600"
    expect send("after", "READ 120:web:1 10") == "OK 1\n500:web:2 logout"
    expect send("after", "BLOCKER") == "OK 600 web 600"

    // With nobody to wait for, each message is published before the batch's next one is judged.
    expect send("after", "IDLE web\nBLOCKER") == "OK idle 2 600\nOK 600 import {top}"
    expect send("audit", "READ 500:web:2 10 60000") == ""
    batch = "SEND web 3 700 x\nSEND web 4 700 y\nSEND web 3 700 x\nSEND import 2 800 z"
    expect send("after", batch) == "OK timeline\nOK late\nOK timeline\nERR promise"
    expect receive("audit") == "OK 1\n700:web:3 x\n"
    expect send("after", "BLOCKER") == "OK 701 import {top}"
  })
}

// ## Races

test "a message that races its producer's IDLE is either published or late, as its reply says" {
  with_server(() => {
    expect send("web", "JOIN db\nJOIN web\nSEND web 1 20 y\nWATERMARK web 1 30").ends_with("1 30")
    (reply, seen) = simulate(
      only: [],
      () => tasks.all(
        () => send("db", "SEND db 1 10 x"),
        () => send("operator", "IDLE db\nREAD start 9"),
      ),
    )

    (timeline, late) = (send("audit", "READ start 9"), send("audit", "LATE 0 9"))
    expect seen.ends_with(timeline)
    if reply == "OK late" {
      expect timeline == "OK 1\n20:web:1 y" and late == "OK 1\n1 10:db:1 x"
    } else {
      expect reply == "OK timeline"
      expect timeline == "OK 2\n10:db:1 x\n20:web:1 y" and late == "OK 0"
    }
  })
}

test "when all have signed off, one of two messages that race for a time is published at once" {
  with_server(() => {
    setup = "JOIN import\nWATERMARK import 0 {top}\nJOIN a\nJOIN b\nIDLE a\nIDLE b\nBLOCKER"
    expect send("operator", setup).ends_with("OK 0 import {top}")
    names = ["a", "b"]
    replies = simulate(only: [], () => tasks.map(names, name => send(name, "SEND {name} 1 7 x")))
    expect replies.sorted() == ["OK late", "OK timeline"]

    (first, second) = if replies[0] == "OK timeline" { ("a", "b") } else { ("b", "a") }
    expect send("audit", "READ start 9") == "OK 1\n7:{first}:1 x"
    expect send("audit", "LATE 0 9") == "OK 1\n1 7:{second}:1 x"
    expect send("audit", "BLOCKER") == "OK 8 import {top}"
  })
}

test "producers that send at once get the same timeline in every order" {
  with_server(() => {
    names = ["c", "a", "b"]
    for name in names { expect send(name, "JOIN {name}") == "OK active 0 0" }

    _ = simulate(
      only: [],
      () => tasks.map(names, name => send(name, "SEND {name} 1 7 x\nWATERMARK {name} 1 8")),
    )
    expect send("audit", "READ start 9") == "OK 3\n7:a:1 x\n7:b:1 x\n7:c:1 x"
  })
}

test "when two connections use one sequence number at once, only one message is confirmed" {
  with_server(() => {
    expect send("web", "JOIN web") == "OK active 0 0"
    replies = simulate(only: [], () => tasks.map_index(2, i => send("web-{i}", "SEND web 1 {i} x")))
    expect replies.sorted() == ["ERR conflict", "OK timeline"]
  })
}

// ## Failures

// This runs many times, with a crash, a power loss, a full disk or a failed sync at each write.
test "whatever fails, what was confirmed or read is kept, and a retry stores nothing twice" {
  with_server(() => {
    expect send("setup", "JOIN db\nJOIN web") == "OK active 0 0\nOK active 0 0"
    upload = "SEND web 1 20 y\nSEND web 2 10 x\nWATERMARK web 2 30\nIDLE db"
    follow_up = "SEND db 1 15 z\nCOMMIT audit 10:web:2"
    confirmation = "OK timeline\nOK timeline\nOK active 2 30\nOK idle"
    (timeline, late) = ("OK 2\n10:web:2 x\n20:web:1 y", "OK 1\n1 15:db:1 z")

    (was_published, last_replies) = simulate(() => {
      (reply, seen) = tasks.all(() => send("web", upload), () => send("audit", "READ start 9 1000"))
      is_published = reply.starts_with(confirmation) or seen == timeline
      (is_published, if is_published { send("db", follow_up) } else { "" })
    })

    if was_published { expect send("check", "READ start 9") == timeline }
    if last_replies.starts_with("OK late") { expect send("check", "LATE 0 9") == late }
    if last_replies.ends_with("\nOK") { expect send("check", "POSITION audit") == "OK 10:web:2" }

    expect send("retry", upload).starts_with(confirmation)
    expect send("retry", follow_up) == "OK late\nOK"
    power_loss()
    start([])
    expect send("replay", "READ start 9") == timeline
    expect send("replay", "LATE 0 9") == late
    expect send("replay", "POSITION audit") == "OK 10:web:2"
    expect send("replay", "BLOCKER") == "OK 30 web 30"
  })
}
