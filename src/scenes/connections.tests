// How a connection takes its lines, answers them in order, and ends.
import server/fakes
import server/scenarios { close, set_disk_fault, wait, write_bytes }
import ./harness { check_exchanges, is_closed, send, with_server }

with scenarios

// ## Pipelining

test "pipelined requests are answered in order, around those that are rejected" {
  with_server(() => {
    check_exchanges(
      "client",
      exchanges: [
        ("JOIN web", "OK active 0 0"),
        ("SEND web 1 10 x", "OK timeline"),
        ("SEND web 3 10 z", "ERR gap"),
        ("SEND web 2 -1 y", "ERR invalid"),
        ("WATERMARK web 1 11", "OK active 1 11"),
        ("READ start 9", "OK 1\n10:web:1 x"),
        ("COMMIT audit 10:web:1", "OK"),
      ],
      line_end: each("\n", "\r\n"),
    )
  })
}

test "pipelined commands share a write to a slow disk" {
  with_server(() => {
    expect send("web", "JOIN web") == "OK active 0 0"
    set_disk_fault(:slow(1s))
    replies = send("web", List.filled_by(50, i => "SEND web {i + 1} 10 x").join("\n"))
    expect replies.count("OK timeline") == 50
  })
}

// The simulated network holds 64 KB each way, so both the requests and the replies overflow it.
test "a producer can send a whole backlog before it reads any reply" {
  with_server(() => {
    expect send("web", "JOIN web") == "OK active 0 0"
    backlog = List.filled_by(20_000, i => "SEND web {i + 1} {i} ann logs in\n").join("")
    (replies, _) = fakes.send_request(8090, backlog, half_close: true, read_delay_ms: 0)
    expect replies.count("OK timeline\n") == 20_000
    expect send("check", "JOIN web") == "OK active 20000 0"
  })
}

// ## Lines

test "numbers may have leading zeros, and replies have none" {
  with_server(() => {
    check_exchanges("client", [
      ("JOIN a", "OK active 0 0"),
      ("SEND a 001 010 x", "OK timeline"),
      ("SEND a 1 10 x", "OK timeline"),
      ("WATERMARK a 01 011", "OK active 1 11"),
      ("READ @010 010", "OK 1\n10:a:1 x"),
      ("COMMIT c 010:a:01", "OK"),
      ("POSITION c", "OK 10:a:1"),
    ])
  })
}

test "a line that isn't a command closes the connection" {
  with_server(() => {
    reply = write_bytes("stranger", "HELLO\nJOIN web\n", 1s)
    expect reply.bytes() == "ERR syntax\n"
    expect reply.is_closed()
    expect send("client", "PRODUCERS") == "OK 0"
  })
}

test "a line that's too long closes the connection" {
  with_server(() => {
    reply = write_bytes("web", "JOIN web\nSEND web 1 10 {"x".repeat(70_000)}\n", 1s)
    expect reply.bytes() == "OK active 0 0\nERR too_long\n"
    expect reply.is_closed()
  })
}

test "the longest line has 65,792 bytes before its LF" {
  with_server(() => {
    expect send("client", "JOIN a") == "OK active 0 0"
    longest = "SEND a 1 1 ".pad_end(65_792, 'x')
    expect send("client", longest) == "ERR invalid"
    expect send("client", "JOIN a") == "OK active 0 0"

    reply = write_bytes("client", "{longest}x\n", 1s)
    expect reply.bytes() == "ERR too_long\n"
    expect reply.is_closed()
  })
}

test "a message that's cut off by a disconnection isn't stored" {
  with_server(() => {
    expect write_bytes("web", "JOIN web\nSEND web 1 10 half of", 1s).bytes() == "OK active 0 0\n"
    close("web")
    expect send("web", "JOIN web") == "OK active 0 0"
  })
}

// ## Timeouts

test "a connection is closed after five minutes of silence, and its producer stays active" {
  with_server(() => {
    expect send("web", "JOIN web") == "OK active 0 0"
    wait(299s)
    expect send("web", "JOIN web") == "OK active 0 0"

    wait(299s)
    expect not is_closed("web")
    wait(2s)
    expect is_closed("web")
    expect send("operator", "BLOCKER") == "OK 0 web 0"
  })
}

test "a connection is closed if a line takes 30 seconds to arrive, however it trickles in" {
  with_server(() => {
    expect write_bytes("web", "JOIN", 15s).bytes() == ""
    expect not write_bytes("web", " web", 14s).is_closed()
    wait(2s)
    expect is_closed("web")
    expect send("operator", "PRODUCERS") == "OK 0"
  })
}
