// These tests run the real main on a simulated network, disk and clock.
import server/scenarios {
  checkpoint, close, power_loss, send_sigterm, set_disk_fault, start, wait, write_bytes,
}

with scenarios

fn with_server(scenario: fn()) {
  scenarios.run(main, settings: ["--listen", "127.0.0.1:8090"], scenario)
}

// Sends lines on the named connection, which stays open. Returns the replies, or "" if none came.
fn send(connection: Str, lines: Str) -> Text {
  write_bytes(connection, "{lines}\n", 10s).bytes().utf8_lossy().trim_end()
}

test "after a power failure, JOIN tells a producer where it left off" {
  with_server(() => {
    expect send("before", "JOIN web") == "OK active 0 0"
    expect send("before", "JOIN w:b") == "ERR invalid"
    expect send("before", "SEND web 1 10 login") == "OK timeline"

    power_loss()
    start([])
    expect send("after", "JOIN web") == "OK active 1 0"
    expect send("after", "SEND web 1 10 login") == "OK timeline"
    expect send("after", "SEND web 1 10 logout") == "ERR conflict"
  })
}

test "a line that isn't a command closes the connection" {
  with_server(() => {
    reply = write_bytes("stranger", "HELLO\nJOIN web\n", 1s)
    expect reply.bytes() == "ERR syntax\n"
    expect reply.is_closed()
    expect send("client", "PRODUCERS") == "OK 0"
  })
}

test "a shutdown doesn't wait for a silent client" {
  with_server(() => {
    expect send("a", "JOIN web") == "OK active 0 0"
    since = checkpoint()
    send_sigterm()
    expect since.exit_codes() == [0]
    elapsed_ms = checkpoint().at - since.at
    expect elapsed_ms < 1000
  })
}

test "pipelined requests are answered in order, around those that are rejected" {
  with_server(() => {
    exchanges = [
      ("JOIN web", "OK active 0 0"),
      ("SEND web 1 10 x", "OK timeline"),
      ("SEND web 3 10 z", "ERR gap"),
      ("SEND web 2 -1 y", "ERR invalid"),
      ("WATERMARK web 1 11", "OK active 1 11"),
      ("READ start 9", "OK 1\n10:web:1 x"),
      ("COMMIT audit 10:web:1", "OK"),
    ]
    requests = exchanges.map(exchange => exchange.0).join(each("\n", "\r\n"))
    expect send("client", requests) == exchanges.map(exchange => exchange.1).join("\n")
  })
}

test "pipelined commands share a write to a slow disk" {
  with_server(() => {
    expect send("web", "JOIN web") == "OK active 0 0"
    set_disk_fault(:slow(1s))
    replies = send("web", List.filled_by(50, i => "SEND web {i + 1} 10 x").join("\n"))
    expect replies.count("OK timeline") == 50
  })
}

test "a message that's cut off by a disconnection isn't stored" {
  with_server(() => {
    expect write_bytes("web", "JOIN web\nSEND web 1 10 half of", 1s).bytes() == "OK active 0 0\n"
    close("web")
    expect send("web", "JOIN web") == "OK active 0 0"
  })
}

test "a line that's too long closes the connection" {
  with_server(() => {
    reply = write_bytes("web", "JOIN web\nSEND web 1 10 {"x".repeat(70_000)}\n", 1s)
    expect reply.bytes() == "OK active 0 0\nERR too_long\n"
    expect reply.is_closed()
  })
}

// Returns what arrives on the named connection within a tenth of a second.
fn receive(connection: Str) -> Text { write_bytes(connection, "", 100ms).bytes().utf8_lossy() }

fn begin_waiting_read() {
  expect send("audit", "POSITION audit\nREAD start 9 30000") == "OK start"
}

test "a waiting read is answered as soon as a message is published" {
  with_server(() => {
    begin_waiting_read()
    expect send("web", "JOIN web\nSEND web 1 10 x\nWATERMARK web 1 10").ends_with("OK active 1 10")
    expect receive("audit") == ""

    expect send("web", "WATERMARK web 1 11") == "OK active 1 11"
    expect receive("audit") == "OK 1\n10:web:1 x\n"
    expect send("audit", "READ start 9 60000") == "OK 1\n10:web:1 x"
    expect send("audit", "READ 9:web:1 9 60000") == "ERR unpublished"
  })
}

test "a waiting read gets an empty page when its time is up" {
  with_server(() => {
    begin_waiting_read()
    wait(29s)
    expect receive("audit") == ""
    wait(1s)
    expect receive("audit") == "OK 0\n"
  })
}

test "a shutdown answers a waiting read" {
  with_server(() => {
    begin_waiting_read()
    send_sigterm()
    expect receive("audit") == "OK 0\n"
  })
}
